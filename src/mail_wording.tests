import keys
import server/scenarios { becomes_true, checkpoint, consistently, last_as_reply, wait }
import ./scene { change, new_category, office, shows, transfer_json, with_server }

with scenarios
with Keys, keys.KeyChecks = scene.test_keys()

// ## Transfers

test "the officer gets one mail for a pending transfer, and none for any other" {
  with_server(() => {
    (at, since) = (office(), checkpoint())
    applied = at.send("salaries", "travel", "100").int_at("id")
    expect at.send("salaries", "participants", "20000").status() == 422
    body = transfer_json("salaries", "travel", "12345.60", "A boat\rfor\tPalau.\r\nÇa presse.")
    id = at.ann.client.post("{at.award}/transfers", body).int_at("id")

    expect becomes_true(20s, () => shows(at, :transfer(id)) == :asked)
    expect consistently(1m, () => since.outgoing_calls("MAIL").size == 1)
    expect shows(at, :transfer(applied)) != :asked

    sent = last_as_reply(since.outgoing_calls("MAIL oz@example.org"))
    expect sent.header("subject") == "Approval needed for transfer {id}: Coral reefs"
    for line in [
      "From:   salaries",
      "To:     travel",
      "Amount: 12,345.60",
      "> A boat",
      "> for\tPalau.",
      "> Ça presse.",
      "https://grants.example.edu/transfers/{id}/reply",
    ] {
      expect sent.body.lines().has(line)
    }
  })
}

test "a transfer's mail says so if the total has been amended since it was recorded" {
  with_server(() => {
    at = office()
    at.enact("Mod 1", [change("travel", "1")])
    wait(10s)
    var since = checkpoint()
    id = at.send("salaries", "travel", "20000").int_at("id")
    expect becomes_true(20s, () => shows(at, :transfer(id)) == :asked)
    expect last_as_reply(since.outgoing_calls("MAIL")).contains("This transfer would leave")

    at.enact("Mod 2", [change("travel", "899999")])
    wait(10s)
    since = checkpoint()
    expect scene.name_officer(at, at.oz.id).status() == 204
    expect becomes_true(20s, () => shows(at, :transfer(id)) == :asked)
    sent = last_as_reply(since.outgoing_calls("MAIL"))
    expect sent.contains("has been amended since") and sent.contains("(total 1,000,000.00)")
    expect since.outgoing_calls("MAIL").size == 1
  })
}

test "a transfer's mail says nothing of an amendment that left the total as it was" {
  with_server(() => {
    at = office(scene.categories_with_equipment)
    id = at.send("salaries", "travel", "12000").int_at("id")
    at.enact("Mod 1", new_categories: [new_category("stipends", "0")], restrict: ["equipment"])
    wait(10s)

    since = checkpoint()
    expect scene.name_officer(at, at.oz.id).status() == 204
    expect becomes_true(20s, () => shows(at, :transfer(id)) == :asked)
    sent = last_as_reply(since.outgoing_calls("MAIL oz@example.org"))
    expect sent.contains("This transfer would leave") and sent.contains("(total 100,000.00)")
    expect not sent.contains("amended since")
  })
}

test "the longest and oddest texts still make a mail that the relay takes" {
  with_server(() => {
    (at, since) = (office(), checkpoint())
    unit = each("x", "🐟", "=?", "<,")
    (name, prose) = (unit.repeat(200 / unit.char_count()), unit.repeat(2_000 / unit.char_count()))
    officer_id =
      scene.post_account(scene.operator(), name, "pat@example.org", "officer").int_at("id")
    award = at.ann.client.post("/awards", scene.award_json(officer_id, title: name))
    body = transfer_json("salaries", "travel", "20000", prose)
    id = at.ann.client.post("/awards/{award.int_at("id")}/transfers", body).int_at("id")

    expect becomes_true(20s, () => shows(at, :transfer(id)) == :asked)
    expect last_as_reply(since.outgoing_calls("MAIL pat@example.org")).contains(prose)
  })
}

// ## Amendments

test "the officer gets one mail for an amendment, with all that it would change" {
  with_server(() => {
    (at, since) = (office(), checkpoint())
    applied = at.send("salaries", "travel", "1").int_at("id")
    body = scene.amendment_json(
      "Mod 1",
      [change("salaries", "30000"), change("participants", "0.01")],
      [new_category("equipment", "15000"), new_category("stipends", "0", is_restricted: true)],
      justification: "Year two.\rTotal after: 1.00",
    )

    id = at.ann.client.post("{at.award}/amendments", body).int_at("id")
    expect becomes_true(20s, () => shows(at, :amendment(id)) == :asked)
    expect consistently(1m, () => since.outgoing_calls("MAIL").size == 1)
    expect id == applied and shows(at, :transfer(applied)) != :asked

    sent = last_as_reply(since.outgoing_calls("MAIL oz@example.org"))
    expect sent.header("subject") == "Approval needed for amendment {id}: Coral reefs"
    for line in [
      "Reference:    Mod 1",
      "Total before: 100,000.00",
      "Total after:  145,000.01",
      "Change of +30,000.00 to: salaries",
      "Change of +0.01 to: participants",
      "New category of 15,000.00: equipment",
      "New restricted category of 0.00: stipends",
      "> Year two.",
      "> Total after: 1.00",
      "https://grants.example.edu/amendments/{id}/reply",
    ] {
      expect sent.body.lines().has(line)
    }
  })
}

test "an amendment's one mail names each category that would be restricted, and no other" {
  with_server(() => {
    (at, since) = (office(), checkpoint())
    changes: List<Text> = if each(false, true) { [change("travel", "1")] } else { [] }
    names: List<Text> = if each(false, true) { ["travel", "salaries"] } else { ["salaries"] }
    id = at.amend("Mod 1", changes, restrict: names).int_at("id")
    expect becomes_true(20s, () => shows(at, :amendment(id)) == :asked)
    expect consistently(1m, () => since.outgoing_calls("MAIL").size == 1)

    sent = last_as_reply(since.outgoing_calls("MAIL oz@example.org"))
    expect sent.body.lines().filter(line => line.contains("restricted")).join("\n")
      == names.map(name => "Would be restricted: {name}").join("\n")
    expect sent.contains("Change of +1.00 to: travel") == not changes.is_empty()
  })
}

test "the longest amendment still makes a mail that the relay takes" {
  with_server(() => {
    (at, since) = (office(), checkpoint())
    names = List.filled_by(197, index => "{"🐟".repeat(197)}{index}")
    id = at.amend("=?".repeat(100), [], names.map(name => new_category(name, "1"))).int_at("id")
    expect becomes_true(20s, () => shows(at, :amendment(id)) == :asked)
    lines = last_as_reply(since.outgoing_calls("MAIL")).body.lines().map(line => copy line)
    expect names.all(name => lines.has("New category of 1.00: {name}"))
  })
}
