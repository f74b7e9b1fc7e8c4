import keys
import server/scenarios {
  PeerResponse, move_clock, becomes_true, checkpoint, consistently, day, kill, last_as_reply,
  set_peer, start, wait,
}
import server/test_db
import ./scene { Shows, change, office, reply, shows, with_server, withdraw }

with scenarios
with Keys, keys.KeyChecks = scene.test_keys()

test "a request outlasts a restart and days with no relay, unless it was withdrawn" {
  with_server(() => {
    (at, since) = (office(), checkpoint())
    set_peer("smtp", :down)
    id = at.send("salaries", "travel", "20000").int_at("id")
    withdrawn = at.send("salaries", "travel", "30000").int_at("id")
    expect withdraw(at.ann.client, :transfer(withdrawn)).status() == 200

    kill()
    wait(day * 5)
    start([])
    wait(1m)
    expect shows(at, :transfer(id)) != :asked

    set_peer("smtp", :ok)
    expect becomes_true(15m, () => shows(at, :transfer(id)) == :asked)
    expect consistently(1m, () => since.outgoing_calls("MAIL").size == 1)
    expect shows(at, :transfer(withdrawn)) != :asked
  })
}

test "a mail that's still waiting goes once to the new officer, and not to the one replaced" {
  with_server(() => {
    (at, pat, since) = (office(), scene.add_person("pat", "officer"), checkpoint())
    set_peer("smtp", :down)
    id = at.send("salaries", "travel", "20000").int_at("id")
    wait(10s)
    expect scene.name_officer(at, pat.id).status() == 204

    set_peer("smtp", :ok)
    expect becomes_true(15m, () => test_db.rows("select id from st_jobs").is_empty())
    expect shows(at, :transfer(id)) == :asked
      and since.outgoing_calls("MAIL pat@example.org").size == 1
    expect since.outgoing_calls("MAIL oz@example.org").is_empty()
  })
}

type Event = send | withdraw_last | name_oz | name_pat
type Events = List<Event> where it.size <= 6

test "after an outage, each pending transfer gets one mail, to its award's officer" (
  events: Events,
) {
  with_server(() => {
    (at, pat) = (office(), scene.add_person("pat", "officer"))
    other = scene.add_award(at.ann, scene.add_person("quin", "officer"))
    since = checkpoint()
    set_peer("smtp", :down, optional: true)

    _ = other.send("salaries", "travel", "11000")
    var pending = List<Int>(), officer: Str = "oz"
    for event in events {
      match event {
        :send => pending.push(at.send("salaries", "travel", "11000").int_at("id"))
        :withdraw_last => if pending.pop() is some(id) {
          expect withdraw(at.ann.client, :transfer(id)).status() == 200
        }
        :name_oz | :name_pat => {
          officer = if event is :name_oz { "oz" } else { "pat" }
          expect scene.name_officer(at, if event is :name_oz { at.oz.id } else { pat.id }).status()
            == 204
        }
      }
    }

    set_peer("smtp", :ok)
    expect becomes_true(15m, () => test_db.rows("select id from st_jobs").is_empty())
    expect since.outgoing_calls("MAIL").size == pending.size + 1
    expect since.outgoing_calls("MAIL quin@example.org").size == 1
    mails = since.outgoing_calls("MAIL {officer}@example.org")
    for id in pending {
      expect mails.count(mail => mail.text.contains("/transfers/{id}/reply")) == 1
    }
  })
}

// ## What a transfer shows of its mail

// Oz is the first officer. The relay refuses whenever the mail is for Yan.
test "a transfer shows whether its present officer was reached" {
  with_server(() => {
    (at, yan, zoe) =
      (office(), scene.add_person("yan", "officer"), scene.add_person("zoe", "officer"))
    first = at.send("salaries", "travel", "20000").int_at("id")
    denied = at.send("salaries", "travel", "20000").int_at("id")
    expect becomes_true(
      20s,
      () => shows(at, :transfer(first)) == :asked and shows(at, :transfer(denied)) == :asked,
    )
    as_denied = reply(at.oz.client, :transfer(denied), "deny").body

    // Naming an officer clears a pending transfer at once, and a relay that's down sets nothing.
    set_peer("smtp", :down)
    expect scene.name_officer(at, yan.id).status() == 204
    expect shows(at, :transfer(first)) == :neither
    expect consistently(2m, () => shows(at, :transfer(first)) == :neither)
    expect at.show(:transfer(denied)).body == as_denied

    // A refusal is shown, and the money stays held.
    set_peer("smtp", :status(550))
    expect becomes_true(15m, () => shows(at, :transfer(first)) == :refused)
    listed = at.ann.client.get("/transfers?status=pending")
    expect listed.int_at("items.size") == 1
      and listed.json_at("items.0") == at.show(:transfer(first)).body
    award = at.ann.client.get(at.award)
    expect award.json_at("categories.1.balance") == "85000.00"
    expect award.json_at("categories.1.held") == "20000.00"

    // The officer can still reply, and the closed transfer keeps its refusal.
    approved = at.send("salaries", "travel", "15000").int_at("id")
    expect becomes_true(20s, () => shows(at, :transfer(approved)) == :refused)
    as_approved = reply(yan.client, :transfer(approved), "approve")
    expect as_approved.text_at("status") == "approved"
    expect as_approved.is_time_near("mail_refused_at", 0s)
    expect scene.balances(at) == "participants 10000.00, salaries 70000.00, travel 20000.00"

    set_peer("smtp", :ok)
    since = checkpoint()
    expect scene.name_officer(at, zoe.id).status() == 204
    expect becomes_true(20s, () => shows(at, :transfer(first)) == :asked)
    expect at.show(:transfer(first)).is_time_near("asked_at", 0s)
    expect since.outgoing_calls("MAIL zoe@example.org").size == 1
    expect at.show(:transfer(approved)).body == as_approved.body

    // The relay has all of Zoe's mail when Yan is named, and then says that it's taken.
    set_peer("smtp", :slow(5s))
    overtaken = at.send("salaries", "travel", "1000").int_at("id")
    wait(2s)
    expect shows(at, :transfer(overtaken)) == :neither
    set_peer("smtp", :status(550))
    expect scene.name_officer(at, yan.id).status() == 204
    wait(10s)
    expect since.outgoing_calls("MAIL zoe@example.org").size == 2
    expect shows(at, :transfer(overtaken)) == :refused

    withdrawn = withdraw(at.ann.client, :transfer(overtaken))
    expect withdrawn.text_at("status") == "withdrawn"
      and shows(at, :transfer(overtaken)) == :refused
  })
}

table Relay | response: PeerResponse {
  takes     | :ok
  refuses   | :status(550)
  puts_off  | :status(451)
  is_down   | :down
}

type Step = send | deny_last | withdraw_last | name_oz | name_pat
type Steps = List<(Step, Relay)> where it.size <= 5

// The model: a pending transfer that shows neither field gets the relay's next final answer.
data Modeled { id: Int, is_pending: Bool = true, shows: Shows = :neither }

// Gives the relay time to answer each mail that's waiting, if it's going to.
fn let_relay_answer(relay: Relay, edit model: List<Modeled>) {
  set_peer("smtp", relay.response, optional: true)
  move_clock(10m)  // the longest wait between tries
  if relay is :puts_off | :is_down { return wait(2s) }
  for edit transfer in model {
    if transfer.is_pending and transfer.shows is :neither {
      transfer.shows = if relay is :takes { :asked } else { :refused }
    }
  }

  expect becomes_true(15m, () => test_db.rows("select id from st_jobs").is_empty())
}

test "a transfer shows the last word on its mail since the officer was named, and no money moves" (
  steps: Steps,
) {
  set_time_limit(5m)
  with_server(() => {
    (at, pat) = (office(), scene.add_person("pat", "officer"))
    other = scene.add_award(at.ann, at.oz)
    elsewhere = other.send("salaries", "travel", "11000").int_at("id")
    var model: List<Modeled> = [Modeled { id: at.send("salaries", "travel", "11000").int_at("id") }]
    let_relay_answer(:takes, edit model)

    var officer = copy at.oz
    for (step, relay) in steps {
      set_peer("smtp", :down, optional: true)  // So no mail goes out in the middle of a step.
      match step {
        :send => model.push(Modeled { id: at.send("salaries", "travel", "11000").int_at("id") })
        :deny_last | :withdraw_last => if edit model.last_where(transfer => transfer.is_pending)
            is some(last) {
          closed = if step is :deny_last {
            reply(officer.client, :transfer(last.id), "deny")
          } else {
            withdraw(at.ann.client, :transfer(last.id))
          }

          expect closed.status() == 200
          last.is_pending = false
        }
        :name_oz | :name_pat => {
          officer = if step is :name_oz { at.oz } else { pat }
          expect scene.name_officer(at, officer.id).status() == 204
          for edit transfer in model {
            if transfer.is_pending { transfer.shows = :neither }
          }
        }
      }

      let_relay_answer(relay, edit model)
      for transfer in model {
        expect shows(at, :transfer(transfer.id)) == transfer.shows
        expect at.show(:transfer(transfer.id)).body.contains(`"status":"pending"`)
          == transfer.is_pending
      }

      held = 11_000 * model.count(transfer => transfer.is_pending)
      expect scene.held(at, "salaries") == "{held}.00"
      expect scene.balances(at) == "participants 10000.00, salaries 85000.00, travel 5000.00"
      expect shows(at, :transfer(elsewhere)) == :asked
    }
  })
}

// ## Amendments
// Their mail shares its queue and its sending with the transfers', and even their ids.

test "naming an officer asks again about their pending amendment, and leaves the others as they are" {
  with_server(() => {
    (at, pat) = (office(), scene.add_person("pat", "officer"))
    other = scene.add_award(at.ann, at.oz)
    elsewhere = other.amend("Mod 1", [change("travel", "1")]).int_at("id")
    denied = at.amend("Mod 1", [change("travel", "1")]).int_at("id")
    expect becomes_true(
      20s,
      () => [elsewhere, denied].all(id => shows(at, :amendment(id)) == :asked),
    )
    _ = reply(at.oz.client, :amendment(denied), "deny")

    (relay, verdict) = each((Relay.takes, Shows.asked), (Relay.refuses, Shows.refused))
    set_peer("smtp", relay.response, optional: true)
    id = at.amend("Mod 1", [change("travel", "1")]).int_at("id")
    expect becomes_true(20s, () => shows(at, :amendment(id)) == verdict)

    since = checkpoint()
    set_peer("smtp", :down)
    for officer in [at.oz, pat] { expect scene.name_officer(at, officer.id).status() == 204 }
    expect shows(at, :amendment(id)) == :neither
    expect [elsewhere, denied].all(kept => shows(at, :amendment(kept)) == :asked)

    wait(10s)
    set_peer("smtp", :ok)
    expect becomes_true(15m, () => test_db.rows("select id from st_jobs").is_empty())
    expect shows(at, :amendment(id)) == :asked and since.outgoing_calls("MAIL").size == 1
    expect since.outgoing_calls("MAIL pat@example.org").size == 1
  })
}

test "an amendment whose new officer's mail is refused shows that, and can still be answered" {
  with_server(() => {
    (at, yan, since) = (office(), scene.add_person("yan", "officer"), checkpoint())
    id = at.amend("Mod 1", [change("travel", "-1000")]).int_at("id")
    expect becomes_true(20s, () => shows(at, :amendment(id)) == :asked)
    expect last_as_reply(since.outgoing_calls("MAIL")).contains("Change of -1,000.00 to: travel")

    set_peer("smtp", :status(550))
    expect scene.name_officer(at, yan.id).status() == 204
    expect becomes_true(1m, () => shows(at, :amendment(id)) == :refused)
    expect since.was_logged("amendment {id}: the mail was refused")
    expect reply(yan.client, :amendment(id), "deny").text_at("status") == "denied"
  })
}
