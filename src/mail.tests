import keys
import tasks
import server/scenarios {
  PeerResponse, move_clock, becomes_true, checkpoint, close, consistently, day, kill, last_as_reply,
  listen_at, set_peer, start, wait, write_bytes,
}
import server/test_db
import ./scene {
  Shows, change, new_category, office, reply, shows, transfer_json, with_server, withdraw,
}

with scenarios
with Keys, keys.KeyChecks = scene.test_keys()

test "the officer gets one mail for a pending transfer, and none for any other" {
  with_server(() => {
    (at, since) = (office(), checkpoint())
    applied = at.send("salaries", "travel", "100").int_at("id")
    expect at.send("salaries", "participants", "20000").status() == 422
    body = transfer_json("salaries", "travel", "12345.60", "A boat\rfor\tPalau.\r\nÇa presse.")
    id = at.ann.client.post("{at.award}/transfers", body).int_at("id")

    expect becomes_true(20s, () => shows(at, :transfer(id)) == :asked)
    expect consistently(1m, () => since.outgoing_calls("MAIL").size == 1)
    expect shows(at, :transfer(applied)) != :asked

    sent = last_as_reply(since.outgoing_calls("MAIL oz@example.org"))
    expect sent.header("subject") == "Approval needed for transfer {id}: Coral reefs"
    for line in [
      "From:   salaries",
      "To:     travel",
      "Amount: 12,345.60",
      "> A boat",
      "> for\tPalau.",
      "> Ça presse.",
      "https://grants.example.edu/transfers/{id}/reply",
    ] {
      expect sent.body.lines().has(line)
    }
  })
}

test "a request outlasts a restart and days with no relay, unless it was withdrawn" {
  with_server(() => {
    (at, since) = (office(), checkpoint())
    set_peer("smtp", :down)
    id = at.send("salaries", "travel", "20000").int_at("id")
    withdrawn = at.send("salaries", "travel", "30000").int_at("id")
    expect withdraw(at.ann.client, :transfer(withdrawn)).status() == 200

    kill()
    wait(day * 5)
    start([])
    wait(1m)
    expect shows(at, :transfer(id)) != :asked

    set_peer("smtp", :ok)
    expect becomes_true(15m, () => shows(at, :transfer(id)) == :asked)
    expect consistently(1m, () => since.outgoing_calls("MAIL").size == 1)
    expect shows(at, :transfer(withdrawn)) != :asked
  })
}

test "the longest and oddest texts still make a mail that the relay takes" {
  with_server(() => {
    (at, since) = (office(), checkpoint())
    unit = each("x", "🐟", "=?", "<,")
    (name, prose) = (unit.repeat(200 / unit.char_count()), unit.repeat(2_000 / unit.char_count()))
    officer_id =
      scene.post_account(scene.operator(), name, "pat@example.org", "officer").int_at("id")
    award = at.ann.client.post("/awards", scene.award_json(officer_id, title: name))
    body = transfer_json("salaries", "travel", "20000", prose)
    id = at.ann.client.post("/awards/{award.int_at("id")}/transfers", body).int_at("id")

    expect becomes_true(20s, () => shows(at, :transfer(id)) == :asked)
    expect last_as_reply(since.outgoing_calls("MAIL pat@example.org")).contains(prose)
  })
}

test "a mail that the relay refuses for good is given up, until the officer is named again" {
  with_server(() => {
    (at, since) = (office(), checkpoint())
    set_peer("smtp", :status(550))
    id = at.send("salaries", "travel", "20000").int_at("id")
    answered = at.send("salaries", "travel", "30000").int_at("id")
    expect becomes_true(
      1m,
      () => shows(at, :transfer(id)) == :refused and shows(at, :transfer(answered)) == :refused,
    )
    expect test_db.rows("select id from st_jobs").is_empty()
    expect since.was_logged("transfer {id}: the mail was refused (550 at recipients)")

    // A later request isn't held up, and these two aren't tried again.
    set_peer("smtp", :ok)
    later = at.send("salaries", "travel", "11000").int_at("id")
    expect becomes_true(20s, () => shows(at, :transfer(later)) == :asked)
    wait(1h, jumps: 10)
    expect since.outgoing_calls("MAIL").size == 1 and shows(at, :transfer(id)) != :asked
    expect reply(at.oz.client, :transfer(answered), "approve").text_at("status") == "approved"

    expect scene.name_officer(at, at.oz.id).status() == 204
    expect becomes_true(20s, () => shows(at, :transfer(id)) == :asked)
    expect shows(at, :transfer(answered)) != :asked
  })
}

test "a mail that the relay only puts off is tried again" {
  with_server(() => {
    at = office()
    set_peer("smtp", :status(451))
    id = at.send("salaries", "travel", "20000").int_at("id")
    expect consistently(1m, () => shows(at, :transfer(id)) != :asked)
    set_peer("smtp", :ok)
    expect becomes_true(15m, () => shows(at, :transfer(id)) == :asked)
  })
}

test "a mail that's still waiting goes once to the new officer, and not to the one replaced" {
  with_server(() => {
    (at, pat, since) = (office(), scene.add_person("pat", "officer"), checkpoint())
    set_peer("smtp", :down)
    id = at.send("salaries", "travel", "20000").int_at("id")
    wait(10s)
    expect scene.name_officer(at, pat.id).status() == 204

    set_peer("smtp", :ok)
    expect becomes_true(15m, () => test_db.rows("select id from st_jobs").is_empty())
    expect shows(at, :transfer(id)) == :asked
      and since.outgoing_calls("MAIL pat@example.org").size == 1
    expect since.outgoing_calls("MAIL oz@example.org").is_empty()
  })
}

type Event = send | withdraw_last | name_oz | name_pat
type Events = List<Event> where it.size <= 6

test "after an outage, each pending transfer gets one mail, to its award's officer" (
  events: Events,
) {
  with_server(() => {
    (at, pat) = (office(), scene.add_person("pat", "officer"))
    other = scene.add_award(at.ann, scene.add_person("quin", "officer"))
    since = checkpoint()
    set_peer("smtp", :down, optional: true)

    _ = other.send("salaries", "travel", "11000")
    var pending = List<Int>(), officer: Str = "oz"
    for event in events {
      match event {
        :send => pending.push(at.send("salaries", "travel", "11000").int_at("id"))
        :withdraw_last => if pending.pop() is some(id) {
          expect withdraw(at.ann.client, :transfer(id)).status() == 200
        }
        :name_oz | :name_pat => {
          officer = if event is :name_oz { "oz" } else { "pat" }
          expect scene.name_officer(at, if event is :name_oz { at.oz.id } else { pat.id }).status()
            == 204
        }
      }
    }

    set_peer("smtp", :ok)
    expect becomes_true(15m, () => test_db.rows("select id from st_jobs").is_empty())
    expect since.outgoing_calls("MAIL").size == pending.size + 1
    expect since.outgoing_calls("MAIL quin@example.org").size == 1
    mails = since.outgoing_calls("MAIL {officer}@example.org")
    for id in pending {
      expect mails.count(mail => mail.text.contains("/transfers/{id}/reply")) == 1
    }
  })
}

// ## What a transfer shows of its mail

// Oz is the first officer. The relay refuses whenever the mail is for Yan.
test "a transfer shows whether its present officer was reached" {
  with_server(() => {
    (at, yan, zoe) =
      (office(), scene.add_person("yan", "officer"), scene.add_person("zoe", "officer"))
    first = at.send("salaries", "travel", "20000").int_at("id")
    denied = at.send("salaries", "travel", "20000").int_at("id")
    expect becomes_true(
      20s,
      () => shows(at, :transfer(first)) == :asked and shows(at, :transfer(denied)) == :asked,
    )
    as_denied = reply(at.oz.client, :transfer(denied), "deny").body

    // Naming an officer clears a pending transfer at once, and a relay that's down sets nothing.
    set_peer("smtp", :down)
    expect scene.name_officer(at, yan.id).status() == 204
    expect shows(at, :transfer(first)) == :neither
    expect consistently(2m, () => shows(at, :transfer(first)) == :neither)
    expect at.show(:transfer(denied)).body == as_denied

    // A refusal is shown, and the money stays held.
    set_peer("smtp", :status(550))
    expect becomes_true(15m, () => shows(at, :transfer(first)) == :refused)
    listed = at.ann.client.get("/transfers?status=pending")
    expect listed.int_at("items.size") == 1
      and listed.json_at("items.0") == at.show(:transfer(first)).body
    award = at.ann.client.get(at.award)
    expect award.json_at("categories.1.balance") == "85000.00"
    expect award.json_at("categories.1.held") == "20000.00"

    // The officer can still reply, and the closed transfer keeps its refusal.
    approved = at.send("salaries", "travel", "15000").int_at("id")
    expect becomes_true(20s, () => shows(at, :transfer(approved)) == :refused)
    as_approved = reply(yan.client, :transfer(approved), "approve")
    expect as_approved.text_at("status") == "approved"
    expect as_approved.is_time_near("mail_refused_at", 0s)
    expect scene.balances(at) == "participants 10000.00, salaries 70000.00, travel 20000.00"

    set_peer("smtp", :ok)
    since = checkpoint()
    expect scene.name_officer(at, zoe.id).status() == 204
    expect becomes_true(20s, () => shows(at, :transfer(first)) == :asked)
    expect at.show(:transfer(first)).is_time_near("asked_at", 0s)
    expect since.outgoing_calls("MAIL zoe@example.org").size == 1
    expect at.show(:transfer(approved)).body == as_approved.body

    // The relay has all of Zoe's mail when Yan is named, and then says that it's taken.
    set_peer("smtp", :slow(5s))
    overtaken = at.send("salaries", "travel", "1000").int_at("id")
    wait(2s)
    expect shows(at, :transfer(overtaken)) == :neither
    set_peer("smtp", :status(550))
    expect scene.name_officer(at, yan.id).status() == 204
    wait(10s)
    expect since.outgoing_calls("MAIL zoe@example.org").size == 2
    expect shows(at, :transfer(overtaken)) == :refused

    withdrawn = withdraw(at.ann.client, :transfer(overtaken))
    expect withdrawn.text_at("status") == "withdrawn"
      and shows(at, :transfer(overtaken)) == :refused
  })
}

table Relay | response: PeerResponse {
  takes     | :ok
  refuses   | :status(550)
  puts_off  | :status(451)
  is_down   | :down
}

type Step = send | deny_last | withdraw_last | name_oz | name_pat
type Steps = List<(Step, Relay)> where it.size <= 5

// The model: a pending transfer that shows neither field gets the relay's next final answer.
data Modeled { id: Int, is_pending: Bool = true, shows: Shows = :neither }

// Gives the relay time to answer each mail that's waiting, if it's going to.
fn let_relay_answer(relay: Relay, edit model: List<Modeled>) {
  set_peer("smtp", relay.response, optional: true)
  move_clock(10m)  // the longest wait between tries
  if relay is :puts_off | :is_down { return wait(2s) }
  for edit transfer in model {
    if transfer.is_pending and transfer.shows is :neither {
      transfer.shows = if relay is :takes { :asked } else { :refused }
    }
  }

  expect becomes_true(15m, () => test_db.rows("select id from st_jobs").is_empty())
}

test "a transfer shows the last word on its mail since the officer was named, and no money moves" (
  steps: Steps,
) {
  set_time_limit(5m)
  with_server(() => {
    (at, pat) = (office(), scene.add_person("pat", "officer"))
    other = scene.add_award(at.ann, at.oz)
    elsewhere = other.send("salaries", "travel", "11000").int_at("id")
    var model: List<Modeled> = [Modeled { id: at.send("salaries", "travel", "11000").int_at("id") }]
    let_relay_answer(:takes, edit model)

    var officer = copy at.oz
    for (step, relay) in steps {
      set_peer("smtp", :down, optional: true)  // So no mail goes out in the middle of a step.
      match step {
        :send => model.push(Modeled { id: at.send("salaries", "travel", "11000").int_at("id") })
        :deny_last | :withdraw_last => if edit model.last_where(transfer => transfer.is_pending)
            is some(last) {
          closed = if step is :deny_last {
            reply(officer.client, :transfer(last.id), "deny")
          } else {
            withdraw(at.ann.client, :transfer(last.id))
          }

          expect closed.status() == 200
          last.is_pending = false
        }
        :name_oz | :name_pat => {
          officer = if step is :name_oz { at.oz } else { pat }
          expect scene.name_officer(at, officer.id).status() == 204
          for edit transfer in model {
            if transfer.is_pending { transfer.shows = :neither }
          }
        }
      }

      let_relay_answer(relay, edit model)
      for transfer in model {
        expect shows(at, :transfer(transfer.id)) == transfer.shows
        expect at.show(:transfer(transfer.id)).body.contains(`"status":"pending"`)
          == transfer.is_pending
      }

      held = 11_000 * model.count(transfer => transfer.is_pending)
      expect scene.held(at, "salaries") == "{held}.00"
      expect scene.balances(at) == "participants 10000.00, salaries 85000.00, travel 5000.00"
      expect shows(at, :transfer(elsewhere)) == :asked
    }
  })
}

// ## A slow relay
// The fake relay is only ever slow once it has a whole mail, so these tests play one themselves.

fn with_slow_relay(steps: fn()) {
  scene.with_relay_at("127.0.0.1:2525", () => {
    listen_at("relay", 2525)
    steps()
  })
}

// What a relay says, from its greeting until it's told the recipient, which it may refuse.
const lines_before_recipient: List<Text> = [
  "220 hello",
  "250-hello\r\n250 STARTTLS",
  "220 go on",
  "250 hello",
  "250 sender ok",
]

// The same, and on until it's sent the mail's text, which it may take.
const lines_before_text: List<Text> = lines_before_recipient + ["250 recipient ok", "354 go on"]

// Serves one connection, and calls `meanwhile` before it says the line at `slow_step`. Returns what
// the server sent, if that was a whole mail.
fn take_mail(slow_step: Int, meanwhile: fn()) -> Text? {
  _ = write_bytes("relay", "", 2s)
  var heard = ""
  for step, line in lines_before_text {
    if step == slow_step { meanwhile() }
    heard.add(write_bytes("relay", "{line}\r\n", 2s).body)
  }

  is_whole = heard.ends_with("\r\n.\r\n")
  if is_whole { _ = write_bytes("relay", "250 taken\r\n", 2s) }
  close("relay")
  if is_whole { heard } else { none }
}

// Plays the relay up to where it would take the mail or refuse its address, and returns that line.
fn hold_verdict(verdict: Shows) -> Text {
  _ = write_bytes("relay", "", 2s)
  lines = if verdict is :asked { lines_before_text } else { lines_before_recipient }
  for line in lines { _ = write_bytes("relay", "{line}\r\n", 2s) }

  if verdict is :asked { "250 taken\r\n" } else { "550 no such user\r\n" }
}

test "an officer who is replaced while the relay is slow to greet isn't mailed" {
  with_slow_relay(() => {
    (at, pat) = (office(), scene.add_person("pat", "officer"))
    _ = at.send("salaries", "travel", "20000")
    taken = take_mail(0, () => { expect scene.name_officer(at, pat.id).status() == 204 })
    expect taken is none
  })
}

type Change = nothing | other_transfer | replaced | approved | denied | withdrawn

test "whenever the relay is slow, it's given a mail only if that's still true and for its reader" {
  with_slow_relay(() => {
    (at, pat) = (office(), scene.add_person("pat", "officer"))
    (change, slow_step) = (each(Change.all), each(0..lines_before_text.size))
    id = at.send("salaries", "travel", "20000").int_at("id")
    taken = take_mail(slow_step, () => {
      answer = match change {
        :nothing => return
        :other_transfer => at.send("salaries", "travel", "1")
        :replaced => scene.name_officer(at, pat.id)
        :approved => reply(at.oz.client, :transfer(id), "approve")
        :denied => reply(at.oz.client, :transfer(id), "deny")
        :withdrawn => withdraw(at.ann.client, :transfer(id))
      }

      expect answer.status() < 300
    })

    is_wanted = change is :nothing | :other_transfer
    expect (taken is not none) == is_wanted and (shows(at, :transfer(id)) == :asked) == is_wanted

    // The new officer's mail comes next, and one that was dropped isn't tried for ever.
    if change is :replaced {
      next = take_mail(0, () => {}) else ""
      expect next.contains("RCPT TO:<pat@example.org>")
    }

    expect becomes_true(15m, () => test_db.rows("select id from st_jobs").is_empty())
  })
}

test "the relay's codes, and not its words, decide whether a refusal is for good" {
  with_slow_relay(() => {
    (line, is_for_good) = each(
      ("552 5.2.2 Mailbox over quota", true),
      ("550 Sending quota exceeded", true),
      ("550 5.1.1 Try again later", true),
      ("553 Try again later", true),
      ("550 5.7.1 No such user", false),
      ("550 5.4.5 Sending quota exceeded", false),
      ("554 No such user", false),
    )

    at = office()
    id = at.send("salaries", "travel", "20000").int_at("id")
    _ = hold_verdict(:refused)
    _ = write_bytes("relay", "{line}\r\n", 2s)
    close("relay")
    wait(10s)
    expect shows(at, :transfer(id)) == if is_for_good { :refused } else { :neither }
    expect test_db.rows("select id from st_jobs").is_empty() == is_for_good
  })
}

test "the answer to an earlier mail never shows once the officer is named, however close they are" {
  set_time_limit(5m)
  with_slow_relay(() => {
    (at, pat) = (office(), scene.add_person("pat", "officer"))
    (verdict, officer_id) = (each(Shows.asked, Shows.refused), each(at.oz.id, pat.id))
    id = at.send("salaries", "travel", "20000").int_at("id")
    line = hold_verdict(verdict)

    // Each statement now takes a while, so the answer is saved before, during or after the naming.
    // The relay never greets the new mail.
    set_peer("sql", :slow(20ms))
    answer_after = 60ms * each(0..12)
    (_, named) = tasks.all(
      () => {
        wait(answer_after)
        write_bytes("relay", line, 100ms)
      },
      () => {
        wait(120ms)
        scene.name_officer(at, officer_id)
      },
    )

    expect named.status() == 204
    expect consistently(2s, () => shows(at, :transfer(id)) == :neither)
  })
}

test "the relay's answer is still shown if the transfer was closed while it had the mail" {
  with_slow_relay(() => {
    (at, verdict) = (office(), each(Shows.asked, Shows.refused))
    id = at.send("salaries", "travel", "20000").int_at("id")
    line = hold_verdict(verdict)
    expect reply(at.oz.client, :transfer(id), "approve").status() == 200
    _ = write_bytes("relay", line, 2s)
    close("relay")

    expect becomes_true(20s, () => shows(at, :transfer(id)) == verdict)
    expect at.show(:transfer(id)).text_at("status") == "approved"
    expect scene.balances(at) == "participants 10000.00, salaries 65000.00, travel 25000.00"
  })
}

// ## Amendments
// Their mail shares its queue and its sending with the transfers', and even their ids.

test "the officer gets one mail for an amendment, with all that it would change" {
  with_server(() => {
    (at, since) = (office(), checkpoint())
    applied = at.send("salaries", "travel", "1").int_at("id")
    body = scene.amendment_json(
      "Mod 1",
      [change("salaries", "30000"), change("participants", "0.01")],
      [new_category("equipment", "15000"), new_category("stipends", "0", is_restricted: true)],
      justification: "Year two.\rTotal after: 1.00",
    )

    id = at.ann.client.post("{at.award}/amendments", body).int_at("id")
    expect becomes_true(20s, () => shows(at, :amendment(id)) == :asked)
    expect consistently(1m, () => since.outgoing_calls("MAIL").size == 1)
    expect id == applied and shows(at, :transfer(applied)) != :asked

    sent = last_as_reply(since.outgoing_calls("MAIL oz@example.org"))
    expect sent.header("subject") == "Approval needed for amendment {id}: Coral reefs"
    for line in [
      "Reference:    Mod 1",
      "Total before: 100,000.00",
      "Total after:  145,000.01",
      "Change of +30,000.00 to: salaries",
      "Change of +0.01 to: participants",
      "New category of 15,000.00: equipment",
      "New restricted category of 0.00: stipends",
      "> Year two.",
      "> Total after: 1.00",
      "https://grants.example.edu/amendments/{id}/reply",
    ] {
      expect sent.body.lines().has(line)
    }
  })
}

test "a transfer's mail says so if the total has been amended since it was recorded" {
  with_server(() => {
    at = office()
    at.enact("Mod 1", [change("travel", "1")])
    wait(10s)
    var since = checkpoint()
    id = at.send("salaries", "travel", "20000").int_at("id")
    expect becomes_true(20s, () => shows(at, :transfer(id)) == :asked)
    expect last_as_reply(since.outgoing_calls("MAIL")).contains("This transfer would leave")

    at.enact("Mod 2", [change("travel", "899999")])
    wait(10s)
    since = checkpoint()
    expect scene.name_officer(at, at.oz.id).status() == 204
    expect becomes_true(20s, () => shows(at, :transfer(id)) == :asked)
    sent = last_as_reply(since.outgoing_calls("MAIL"))
    expect sent.contains("has been amended since") and sent.contains("(total 1,000,000.00)")
    expect since.outgoing_calls("MAIL").size == 1
  })
}

test "a transfer's mail says nothing of an amendment that left the total as it was" {
  with_server(() => {
    at = office(scene.categories_with_equipment)
    id = at.send("salaries", "travel", "12000").int_at("id")
    at.enact("Mod 1", new_categories: [new_category("stipends", "0")], restrict: ["equipment"])
    wait(10s)

    since = checkpoint()
    expect scene.name_officer(at, at.oz.id).status() == 204
    expect becomes_true(20s, () => shows(at, :transfer(id)) == :asked)
    sent = last_as_reply(since.outgoing_calls("MAIL oz@example.org"))
    expect sent.contains("This transfer would leave") and sent.contains("(total 100,000.00)")
    expect not sent.contains("amended since")
  })
}

test "an amendment's mail is dropped if it's closed or has a new officer before the relay takes it" {
  with_slow_relay(() => {
    (at, pat) = (office(), scene.add_person("pat", "officer"))
    (event, slow_step) = (each(Change.all), each(0, lines_before_text.size - 1))
    id = at.amend("Mod 1", [change("travel", "1")]).int_at("id")
    taken = take_mail(slow_step, () => {
      answer = match event {
        :nothing => return
        :other_transfer => at.send("salaries", "travel", "1")
        :replaced => scene.name_officer(at, pat.id)
        :approved => reply(at.oz.client, :amendment(id), "approve")
        :denied => reply(at.oz.client, :amendment(id), "deny")
        :withdrawn => withdraw(at.ann.client, :amendment(id))
      }

      expect answer.status() < 300
    })

    is_wanted = event is :nothing | :other_transfer
    expect (taken is not none) == is_wanted
    expect shows(at, :amendment(id)) == if is_wanted { :asked } else { :neither }
    if event is :replaced {
      next = take_mail(0, () => {}) else ""
      expect next.contains("RCPT TO:<pat@example.org>")
    }

    expect becomes_true(15m, () => test_db.rows("select id from st_jobs").is_empty())
  })
}

test "naming an officer asks again about their pending amendment, and leaves the others as they are" {
  with_server(() => {
    (at, pat) = (office(), scene.add_person("pat", "officer"))
    other = scene.add_award(at.ann, at.oz)
    elsewhere = other.amend("Mod 1", [change("travel", "1")]).int_at("id")
    denied = at.amend("Mod 1", [change("travel", "1")]).int_at("id")
    expect becomes_true(
      20s,
      () => [elsewhere, denied].all(id => shows(at, :amendment(id)) == :asked),
    )
    _ = reply(at.oz.client, :amendment(denied), "deny")

    (relay, verdict) = each((Relay.takes, Shows.asked), (Relay.refuses, Shows.refused))
    set_peer("smtp", relay.response, optional: true)
    id = at.amend("Mod 1", [change("travel", "1")]).int_at("id")
    expect becomes_true(20s, () => shows(at, :amendment(id)) == verdict)

    since = checkpoint()
    set_peer("smtp", :down)
    for officer in [at.oz, pat] { expect scene.name_officer(at, officer.id).status() == 204 }
    expect shows(at, :amendment(id)) == :neither
    expect [elsewhere, denied].all(kept => shows(at, :amendment(kept)) == :asked)

    wait(10s)
    set_peer("smtp", :ok)
    expect becomes_true(15m, () => test_db.rows("select id from st_jobs").is_empty())
    expect shows(at, :amendment(id)) == :asked and since.outgoing_calls("MAIL").size == 1
    expect since.outgoing_calls("MAIL pat@example.org").size == 1
  })
}

test "an amendment whose new officer's mail is refused shows that, and can still be answered" {
  with_server(() => {
    (at, yan, since) = (office(), scene.add_person("yan", "officer"), checkpoint())
    id = at.amend("Mod 1", [change("travel", "-1000")]).int_at("id")
    expect becomes_true(20s, () => shows(at, :amendment(id)) == :asked)
    expect last_as_reply(since.outgoing_calls("MAIL")).contains("Change of -1,000.00 to: travel")

    set_peer("smtp", :status(550))
    expect scene.name_officer(at, yan.id).status() == 204
    expect becomes_true(1m, () => shows(at, :amendment(id)) == :refused)
    expect since.was_logged("amendment {id}: the mail was refused")
    expect reply(yan.client, :amendment(id), "deny").text_at("status") == "denied"
  })
}

test "the answer to an amendment's earlier mail never shows once the officer is named" {
  with_slow_relay(() => {
    at = office()
    id = at.amend("Mod 1", [change("travel", "1")]).int_at("id")
    line = hold_verdict(each(Shows.asked, Shows.refused))
    expect scene.name_officer(at, at.oz.id).status() == 204
    _ = write_bytes("relay", line, 100ms)
    expect consistently(2s, () => shows(at, :amendment(id)) == :neither)
  })
}

test "the longest amendment still makes a mail that the relay takes" {
  with_server(() => {
    (at, since) = (office(), checkpoint())
    names = List.filled_by(197, index => "{"🐟".repeat(197)}{index}")
    id = at.amend("=?".repeat(100), [], names.map(name => new_category(name, "1"))).int_at("id")
    expect becomes_true(20s, () => shows(at, :amendment(id)) == :asked)
    lines = last_as_reply(since.outgoing_calls("MAIL")).body.lines().map(line => copy line)
    expect names.all(name => lines.has("New category of 1.00: {name}"))
  })
}

test "an amendment's one mail names each category that would be restricted, and no other" {
  with_server(() => {
    (at, since) = (office(), checkpoint())
    changes: List<Text> = if each(false, true) { [change("travel", "1")] } else { [] }
    names: List<Text> = if each(false, true) { ["travel", "salaries"] } else { ["salaries"] }
    id = at.amend("Mod 1", changes, restrict: names).int_at("id")
    expect becomes_true(20s, () => shows(at, :amendment(id)) == :asked)
    expect consistently(1m, () => since.outgoing_calls("MAIL").size == 1)

    sent = last_as_reply(since.outgoing_calls("MAIL oz@example.org"))
    expect sent.body.lines().filter(line => line.contains("restricted")).join("\n")
      == names.map(name => "Would be restricted: {name}").join("\n")
    expect sent.contains("Change of +1.00 to: travel") == not changes.is_empty()
  })
}
