// What the proofs take on trust: that changes to an award take turns, and are saved whole and once.
import keys
import tasks
import time
import server/scenarios { becomes_true, checkpoint, set_peer, wait }
import ./scene {
  add_person, award_json, balance, balances, change, new_category, office, reply, transfer_json,
  with_server, withdraw,
}

with scenarios
with Keys, keys.KeyChecks = scene.test_keys()

test "transfers sent at once can't slip past the threshold together" {
  with_server(() => {
    at = office()
    statuses = tasks.map_index(6, _ => at.send("salaries", "travel", "4000").text_at("status"))
    expect statuses.sorted() == ["applied", "applied", "pending", "pending", "pending", "pending"]
    expect balances(at) == "participants 10000.00, salaries 77000.00, travel 13000.00"
  })
}

test "transfers sent at once can't overdraw a category together" {
  with_server(() => {
    at = office()
    statuses = tasks.map_index(4, _ => at.send("travel", "salaries", "2000").status())
    expect statuses.sorted() == [201, 201, 409, 409]
    expect balances(at) == "participants 10000.00, salaries 89000.00, travel 1000.00"
  })
}

test "when replies and a withdrawal race, one of them wins" {
  with_server(() => {
    at = office()
    id = at.send("salaries", "travel", "20000").int_at("id")
    first = each(0..4)
    replies = tasks.map_index(4, index => match (first + index) % 4 {
      0 | 1 => reply(at.oz.client, :transfer(id), "approve")
      2 => reply(at.oz.client, :transfer(id), "deny")
      else => withdraw(at.ann.client, :transfer(id))
    })

    expect replies.map(answer => answer.status()).sorted() == [200, 409, 409, 409]
    status = at.show(:transfer(id)).text_at("status")
    expect replies.any(answer => answer.status() == 200 and answer.text_at("status") == status)
    expect balance(at, "travel") == if status == "approved" { "25000.00" } else { "5000.00" }
  })
}

test "an officer's reply that races their replacement counts in full or not at all" {
  with_server(() => {
    (at, pat) = (office(), add_person("pat", "officer"))
    id = at.send("salaries", "travel", "20000").int_at("id")

    // With no head start, the reply seldom wins in the few orders that are tried.
    has_head_start = each(false, true)
    (named, answer) = simulate(only: [], () => {
      tasks.all(
        () => {
          if has_head_start { wait(1ms) }
          scene.name_officer(at, pat.id)
        },
        () => reply(at.oz.client, :transfer(id), "approve"),
      )
    })

    expect named.status() == 204
    shown = pat.client.get("/transfers/{id}")
    if answer.status() == 200 {
      expect shown.int_at("closed_by") == at.oz.id and balance(at, "travel") == "25000.00"
    } else {
      expect answer.status() == 404
      expect shown.text_at("status") == "pending" and balance(at, "travel") == "5000.00"
    }
  })
}

type Change = record | approve | deny | withdraw

test "changes that race are dated in the order in which they took effect" {
  with_server(() => {
    at = office()
    changes = [each(Change.all), each(Change.all), each(Change.all)]
    ids = changes.map(_ => at.send("salaries", "travel", "20000").int_at("id"))

    // Each change now takes a while, so the order of the answers is that of the commits.
    set_peer("sql", :slow(20ms))
    dated = tasks.map_index(changes.size, index => {
      answer = match changes[index] {
        :record => at.send("salaries", "travel", "1")
        :approve | :deny => reply(at.oz.client, :transfer(ids[index]), changes[index].name)
        :withdraw => withdraw(at.ann.client, :transfer(ids[index]))
      }

      (
        Clock.now(),
        answer.text_at(if changes[index] is :record { "recorded_at" } else { "closed_at" }),
      )
    })

    times = dated.sorted().map(((_, text)) => time.parse(text) else panic("it's a time"))
    expect times[0] < times[1] < times[2]
  })
}

test "whatever fails, a retried award is opened once, with all of its categories" {
  set_time_limit(5m)
  with_server(() => {
    ann = add_person("ann", "administrator").client.with_header("idempotency-key", "reefs")
    body = award_json(add_person("oz", "officer").id)
    first = simulate(() => ann.post("/awards", body))

    retried = ann.post("/awards", body)
    expect retried.status() == 201
    if first.end is :status(201) { expect retried.body == first.body }
    expect ann.get("/awards").int_at("items.size") == 1
    expect ann.get("/awards/{retried.int_at("id")}").body == retried.body
  })
}

test "whatever fails, a retried transfer is recorded once and its officer is asked" {
  set_time_limit(5m)
  with_server(() => {
    (at, since) = (office(), checkpoint())
    ann = at.ann.client.with_header("idempotency-key", "boat")
    (path, body) = ("{at.award}/transfers", transfer_json("salaries", "travel", "20000"))
    simulate(() => {
      _ = ann.post(path, body)
      wait(1s)  // The mail is sent in this time.
    })

    expect ann.post(path, body).text_at("status") == "pending"
    expect ann.get("/transfers").int_at("items.size") == 1
    expect becomes_true(15m, () => not since.outgoing_calls("MAIL oz@example.org").is_empty())
  })
}

test "whatever fails, an approval and its money are saved together" {
  set_time_limit(5m)
  with_server(() => {
    at = office()
    id = at.send("salaries", "travel", "20000").int_at("id")
    answer = simulate(() => reply(at.oz.client, :transfer(id), "approve"))

    if at.show(:transfer(id)).text_at("status") == "pending" {
      expect answer.end is not :status(200)
      expect balances(at) == "participants 10000.00, salaries 85000.00, travel 5000.00"
      expect reply(at.oz.client, :transfer(id), "approve").status() == 200
    }

    expect balances(at) == "participants 10000.00, salaries 65000.00, travel 25000.00"
  })
}

// ## Amendments

test "of amendments sent at once, one waits" {
  with_server(() => {
    at = office()
    answers = tasks.map_index(3, index => at.amend("Mod {index}", [change("travel", "1")]))
    expect answers.count(answer => answer.status() == 201) == 1
    expect answers.count(answer => answer.contains("amendment_pending")) == 2
  })
}

test "a cut and a transfer that race can't both have the same money" {
  with_server(() => {
    at = office()
    (cut, sent) = simulate(
      only: [],
      () => tasks.all(
        () => at.amend("Mod 1", [change("travel", "-3000")]),
        () => at.send("travel", "salaries", "3000"),
      ),
    )

    expect [cut.status(), sent.status()].sorted() == [201, 409]
    expect cut.contains("insufficient_funds") or sent.contains("insufficient_funds")
  })
}

test "a transfer that races a cut's approval is judged by the total at its own time" {
  with_server(() => {
    at = office()
    id = at.amend("Mod 1", [change("salaries", "-50000")]).int_at("id")
    set_peer("sql", :slow(20ms))
    first = each(0, 1)
    answers = tasks.map_index(2, index => {
      if index != first { wait(1ms) }
      if index == 0 {
        reply(at.oz.client, :amendment(id), "approve")
      } else {
        at.send("salaries", "travel", "8000")
      }
    })

    cut_at = time.parse(answers[0].text_at("closed_at")) else panic("it's a time")
    sent_at = time.parse(answers[1].text_at("recorded_at")) else panic("it's a time")
    expect answers[1].text_at("status") == if sent_at < cut_at { "applied" } else { "pending" }
  })
}

test "of a restriction and a large transfer into its category that race, just one waits" {
  with_server(() => {
    at = office()
    set_peer("sql", :slow(20ms))
    first = each(0, 1)
    answers = tasks.map_index(2, index => {
      if index != first { wait(1ms) }
      if index == 0 {
        at.amend("Mod 1", restrict: ["travel"])
      } else {
        at.send("salaries", "travel", "20000")
      }
    })

    expect answers[first].text_at("status") == "pending"
    expect answers[1 - first].text_at("code") == ["restriction_pending", "transfer_pending"][first]
  })
}

test "a small transfer that races a restriction applies only if it came first" {
  with_server(() => {
    at = office()
    set_peer("sql", :slow(20ms))
    is_transfer_first = each(true, false)
    (restriction, sent) = tasks.all(
      () => {
        if is_transfer_first { wait(1ms) }
        at.amend("Mod 1", restrict: ["travel"])
      },
      () => {
        if not is_transfer_first { wait(1ms) }
        at.send("salaries", "travel", "1000")
      },
    )

    asked_at = time.parse(restriction.text_at("recorded_at")) else panic("it's a time")
    if is_transfer_first {
      sent_at = time.parse(sent.text_at("recorded_at")) else panic("it's a time")
      expect sent_at < asked_at and balance(at, "travel") == "6000.00"
    } else {
      expect sent.text_at("code") == "restriction_pending" and balance(at, "travel") == "5000.00"
    }
  })
}

test "a transfer that races a restriction's approval is refused, whichever comes first" {
  with_server(() => {
    at = office()
    id = at.amend("Mod 1", restrict: ["travel"]).int_at("id")
    set_peer("sql", :slow(20ms))
    is_transfer_first = each(true, false)
    (approved, sent) = tasks.all(
      () => {
        if is_transfer_first { wait(1ms) }
        reply(at.oz.client, :amendment(id), "approve")
      },
      () => {
        if not is_transfer_first { wait(60ms) }
        at.send("salaries", "travel", "1000")
      },
    )

    expect approved.text_at("status") == "approved" and balance(at, "travel") == "5000.00"
    expect sent.text_at("code")
      == if is_transfer_first { "restriction_pending" } else { "restricted_category" }
  })
}

test "when replies to an amendment and its withdrawal race, one of them wins" {
  with_server(() => {
    at = office()
    id = at.amend("Mod 1", [change("travel", "1000")]).int_at("id")
    first = each(0..4)
    replies = tasks.map_index(4, index => match (first + index) % 4 {
      0 | 1 => reply(at.oz.client, :amendment(id), "approve")
      2 => reply(at.oz.client, :amendment(id), "deny")
      else => withdraw(at.ann.client, :amendment(id))
    })

    expect replies.map(answer => answer.status()).sorted() == [200, 409, 409, 409]
    status = at.show(:amendment(id)).text_at("status")
    expect replies.any(answer => answer.status() == 200 and answer.text_at("status") == status)
    expect balance(at, "travel") == if status == "approved" { "6000.00" } else { "5000.00" }
  })
}

test "whatever fails, a retried amendment is recorded once and its officer is asked" {
  set_time_limit(5m)
  with_server(() => {
    (at, since) = (office(), checkpoint())
    ann = at.ann.client.with_header("idempotency-key", "year two")
    (path, body) =
      ("{at.award}/amendments", scene.amendment_json("Mod 1", [change("travel", "1")], []))
    _ = simulate(() => ann.post(path, body))

    expect ann.post(path, body).int_at("changes.size") == 1
    expect ann.get("/amendments").int_at("items.size") == 1
    expect becomes_true(15m, () => not since.outgoing_calls("MAIL oz@example.org").is_empty())
  })
}

test "whatever fails, an amendment's approval and all of its lines are saved together" {
  set_time_limit(5m)
  with_server(() => {
    at = office()
    id = at.amend("Mod 1", [change("travel", "1000")], [new_category("vessels", "500")], restrict: [
      "salaries",
    ]).int_at("id")
    before = at.ann.client.get(at.award).body
    answer = simulate(() => reply(at.oz.client, :amendment(id), "approve"))

    if at.show(:amendment(id)).text_at("status") == "pending" {
      expect answer.end is not :status(200) and at.ann.client.get(at.award).body == before
      expect reply(at.oz.client, :amendment(id), "approve").status() == 200
    }

    award = at.ann.client.get(at.award)
    expect award.json_at("total") == "101500.00"
      and award.json_at("categories.1.is_restricted") == "true"
    expect balances(at)
      == "participants 10000.00, salaries 85000.00, travel 6000.00, vessels 500.00"
  })
}
