import keys
import tasks
import server/scenarios {
  becomes_true, checkpoint, close, consistently, listen_at, set_peer, wait, write_bytes,
}
import server/test_db
import ./scene { Shows, change, office, reply, shows, with_server, withdraw }

with scenarios
with Keys, keys.KeyChecks = scene.test_keys()

test "a mail that the relay refuses for good is given up, until the officer is named again" {
  with_server(() => {
    (at, since) = (office(), checkpoint())
    set_peer("smtp", :status(550))
    id = at.send("salaries", "travel", "20000").int_at("id")
    answered = at.send("salaries", "travel", "30000").int_at("id")
    expect becomes_true(
      1m,
      () => shows(at, :transfer(id)) == :refused and shows(at, :transfer(answered)) == :refused,
    )
    expect test_db.rows("select id from st_jobs").is_empty()
    expect since.was_logged("transfer {id}: the mail was refused (550 at recipients)")

    // A later request isn't held up, and these two aren't tried again.
    set_peer("smtp", :ok)
    later = at.send("salaries", "travel", "11000").int_at("id")
    expect becomes_true(20s, () => shows(at, :transfer(later)) == :asked)
    wait(1h, jumps: 10)
    expect since.outgoing_calls("MAIL").size == 1 and shows(at, :transfer(id)) != :asked
    expect reply(at.oz.client, :transfer(answered), "approve").text_at("status") == "approved"

    expect scene.name_officer(at, at.oz.id).status() == 204
    expect becomes_true(20s, () => shows(at, :transfer(id)) == :asked)
    expect shows(at, :transfer(answered)) != :asked
  })
}

test "a mail that the relay only puts off is tried again" {
  with_server(() => {
    at = office()
    set_peer("smtp", :status(451))
    id = at.send("salaries", "travel", "20000").int_at("id")
    expect consistently(1m, () => shows(at, :transfer(id)) != :asked)
    set_peer("smtp", :ok)
    expect becomes_true(15m, () => shows(at, :transfer(id)) == :asked)
  })
}

// ## A slow relay
// The fake relay is only ever slow once it has a whole mail, so these tests play one themselves.

fn with_slow_relay(steps: fn()) {
  scene.with_relay_at("127.0.0.1:2525", () => {
    listen_at("relay", 2525)
    steps()
  })
}

// What a relay says, from its greeting until it's told the recipient, which it may refuse.
const lines_before_recipient: List<Text> = [
  "220 hello",
  "250-hello\r\n250 STARTTLS",
  "220 go on",
  "250 hello",
  "250 sender ok",
]

// The same, and on until it's sent the mail's text, which it may take.
const lines_before_text: List<Text> = lines_before_recipient + ["250 recipient ok", "354 go on"]

// Serves one connection, and calls `meanwhile` before it says the line at `slow_step`. Returns what
// the server sent, if that was a whole mail.
fn take_mail(slow_step: Int, meanwhile: fn()) -> Text? {
  _ = write_bytes("relay", "", 2s)
  var heard = ""
  for step, line in lines_before_text {
    if step == slow_step { meanwhile() }
    heard.add(write_bytes("relay", "{line}\r\n", 2s).body)
  }

  is_whole = heard.ends_with("\r\n.\r\n")
  if is_whole { _ = write_bytes("relay", "250 taken\r\n", 2s) }
  close("relay")
  if is_whole { heard } else { none }
}

// Plays the relay up to where it would take the mail or refuse its address, and returns that line.
fn hold_verdict(verdict: Shows) -> Text {
  _ = write_bytes("relay", "", 2s)
  lines = if verdict is :asked { lines_before_text } else { lines_before_recipient }
  for line in lines { _ = write_bytes("relay", "{line}\r\n", 2s) }

  if verdict is :asked { "250 taken\r\n" } else { "550 no such user\r\n" }
}

test "an officer who is replaced while the relay is slow to greet isn't mailed" {
  with_slow_relay(() => {
    (at, pat) = (office(), scene.add_person("pat", "officer"))
    _ = at.send("salaries", "travel", "20000")
    taken = take_mail(0, () => { expect scene.name_officer(at, pat.id).status() == 204 })
    expect taken is none
  })
}

type Change = nothing | other_transfer | replaced | approved | denied | withdrawn

test "whenever the relay is slow, it's given a mail only if that's still true and for its reader" {
  with_slow_relay(() => {
    (at, pat) = (office(), scene.add_person("pat", "officer"))
    (change, slow_step) = (each(Change.all), each(0..lines_before_text.size))
    id = at.send("salaries", "travel", "20000").int_at("id")
    taken = take_mail(slow_step, () => {
      answer = match change {
        :nothing => return
        :other_transfer => at.send("salaries", "travel", "1")
        :replaced => scene.name_officer(at, pat.id)
        :approved => reply(at.oz.client, :transfer(id), "approve")
        :denied => reply(at.oz.client, :transfer(id), "deny")
        :withdrawn => withdraw(at.ann.client, :transfer(id))
      }

      expect answer.status() < 300
    })

    is_wanted = change is :nothing | :other_transfer
    expect (taken is not none) == is_wanted and (shows(at, :transfer(id)) == :asked) == is_wanted

    // The new officer's mail comes next, and one that was dropped isn't tried for ever.
    if change is :replaced {
      next = take_mail(0, () => {}) else ""
      expect next.contains("RCPT TO:<pat@example.org>")
    }

    expect becomes_true(15m, () => test_db.rows("select id from st_jobs").is_empty())
  })
}

test "the relay's codes, and not its words, decide whether a refusal is for good" {
  with_slow_relay(() => {
    (line, is_for_good) = each(
      ("552 5.2.2 Mailbox over quota", true),
      ("550 Sending quota exceeded", true),
      ("550 5.1.1 Try again later", true),
      ("553 Try again later", true),
      ("550 5.7.1 No such user", false),
      ("550 5.4.5 Sending quota exceeded", false),
      ("554 No such user", false),
    )

    at = office()
    id = at.send("salaries", "travel", "20000").int_at("id")
    _ = hold_verdict(:refused)
    _ = write_bytes("relay", "{line}\r\n", 2s)
    close("relay")
    wait(10s)
    expect shows(at, :transfer(id)) == if is_for_good { :refused } else { :neither }
    expect test_db.rows("select id from st_jobs").is_empty() == is_for_good
  })
}

test "the answer to an earlier mail never shows once the officer is named, however close they are" {
  set_time_limit(5m)
  with_slow_relay(() => {
    (at, pat) = (office(), scene.add_person("pat", "officer"))
    (verdict, officer_id) = (each(Shows.asked, Shows.refused), each(at.oz.id, pat.id))
    id = at.send("salaries", "travel", "20000").int_at("id")
    line = hold_verdict(verdict)

    // Each statement now takes a while, so the answer is saved before, during or after the naming.
    // The relay never greets the new mail.
    set_peer("sql", :slow(20ms))
    answer_after = 60ms * each(0..12)
    (_, named) = tasks.all(
      () => {
        wait(answer_after)
        write_bytes("relay", line, 100ms)
      },
      () => {
        wait(120ms)
        scene.name_officer(at, officer_id)
      },
    )

    expect named.status() == 204
    expect consistently(2s, () => shows(at, :transfer(id)) == :neither)
  })
}

test "the relay's answer is still shown if the transfer was closed while it had the mail" {
  with_slow_relay(() => {
    (at, verdict) = (office(), each(Shows.asked, Shows.refused))
    id = at.send("salaries", "travel", "20000").int_at("id")
    line = hold_verdict(verdict)
    expect reply(at.oz.client, :transfer(id), "approve").status() == 200
    _ = write_bytes("relay", line, 2s)
    close("relay")

    expect becomes_true(20s, () => shows(at, :transfer(id)) == verdict)
    expect at.show(:transfer(id)).text_at("status") == "approved"
    expect scene.balances(at) == "participants 10000.00, salaries 65000.00, travel 25000.00"
  })
}

test "an amendment's mail is dropped if it's closed or has a new officer before the relay takes it" {
  with_slow_relay(() => {
    (at, pat) = (office(), scene.add_person("pat", "officer"))
    (event, slow_step) = (each(Change.all), each(0, lines_before_text.size - 1))
    id = at.amend("Mod 1", [change("travel", "1")]).int_at("id")
    taken = take_mail(slow_step, () => {
      answer = match event {
        :nothing => return
        :other_transfer => at.send("salaries", "travel", "1")
        :replaced => scene.name_officer(at, pat.id)
        :approved => reply(at.oz.client, :amendment(id), "approve")
        :denied => reply(at.oz.client, :amendment(id), "deny")
        :withdrawn => withdraw(at.ann.client, :amendment(id))
      }

      expect answer.status() < 300
    })

    is_wanted = event is :nothing | :other_transfer
    expect (taken is not none) == is_wanted
    expect shows(at, :amendment(id)) == if is_wanted { :asked } else { :neither }
    if event is :replaced {
      next = take_mail(0, () => {}) else ""
      expect next.contains("RCPT TO:<pat@example.org>")
    }

    expect becomes_true(15m, () => test_db.rows("select id from st_jobs").is_empty())
  })
}

test "the answer to an amendment's earlier mail never shows once the officer is named" {
  with_slow_relay(() => {
    at = office()
    id = at.amend("Mod 1", [change("travel", "1")]).int_at("id")
    line = hold_verdict(each(Shows.asked, Shows.refused))
    expect scene.name_officer(at, at.oz.id).status() == 204
    _ = write_bytes("relay", line, 100ms)
    expect consistently(2s, () => shows(at, :amendment(id)) == :neither)
  })
}
