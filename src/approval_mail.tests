import keys
import server/scenarios {
  becomes_true, checkpoint, consistently, day, kill, last_as_reply, set_peer, start, wait,
}
import ./scene { Office, office, transfer_json, with_server }

with scenarios
with Keys, keys.KeyChecks = scene.test_keys()

fn was_asked(at: Office, id: Int) -> Bool {
  at.ann.client.get("/transfers/{id}").contains("asked_at")
}

test "the officer gets one mail for a pending transfer, and none for any other" {
  with_server(() => {
    (at, since) = (office(), checkpoint())
    applied = at.send("salaries", "travel", "100").int_at("id")
    expect at.send("salaries", "participants", "20000").status() == 422
    body = transfer_json("salaries", "travel", "12345.60", "A boat\rfor\tPalau.\r\nÇa presse.")
    id = at.ann.client.post("{at.award}/transfers", body).int_at("id")

    expect becomes_true(20s, () => was_asked(at, id))
    expect consistently(1m, () => since.outgoing_calls("MAIL").size == 1)
    expect not was_asked(at, applied)

    sent = last_as_reply(since.outgoing_calls("MAIL oz@example.org"))
    expect sent.header("subject") == "Approval needed for transfer {id}: Coral reefs"
    for line in [
      "From:   salaries",
      "To:     travel",
      "Amount: 12,345.60",
      "> A boat",
      "> for\tPalau.",
      "> Ça presse.",
      "https://grants.example.edu/transfers/{id}/reply",
    ] {
      expect sent.body.lines().has(line)
    }
  })
}

test "a request outlasts a restart and days with no relay, unless it was withdrawn" {
  with_server(() => {
    (at, since) = (office(), checkpoint())
    set_peer("smtp", :down)
    id = at.send("salaries", "travel", "20000").int_at("id")
    withdrawn = at.send("salaries", "travel", "30000").int_at("id")
    expect at.ann.client.post("/transfers/{withdrawn}/withdraw", "").status() == 200

    kill()
    wait(day * 5)
    start([])
    wait(1m)
    expect not was_asked(at, id)

    set_peer("smtp", :ok)
    expect becomes_true(15m, () => was_asked(at, id))
    expect consistently(1m, () => since.outgoing_calls("MAIL").size == 1)
    expect not was_asked(at, withdrawn)
  })
}

test "the longest and oddest texts still make a mail that the relay takes" {
  with_server(() => {
    (at, since) = (office(), checkpoint())
    unit = each("x", "🐟", "=?", "<,")
    (name, prose) = (unit.repeat(200 / unit.char_count()), unit.repeat(2_000 / unit.char_count()))
    officer_id =
      scene.post_account(scene.operator(), name, "pat@example.org", "officer").int_at("id")
    award = at.ann.client.post("/awards", scene.award_json(officer_id).replace("Coral reefs", name))
    body = transfer_json("salaries", "travel", "20000", prose)
    id = at.ann.client.post("/awards/{award.int_at("id")}/transfers", body).int_at("id")

    expect becomes_true(20s, () => was_asked(at, id))
    expect last_as_reply(since.outgoing_calls("MAIL pat@example.org")).contains(prose)
  })
}
