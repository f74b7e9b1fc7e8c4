// Amendments that add money or categories, or cut money. restrictions.tests has those that
// restrict.
import keys
import server/scenarios { wait }
import ./scene {
  Office, add_award, add_person, amendment_json, balance, balances, categories, change,
  equal_categories, expect_no_amendment_stored, held, new_category, office, operator, refusal,
  reply, totals, with_server, withdraw,
}

with scenarios
with Keys, keys.KeyChecks = scene.test_keys()

// ## Recording

test "an amendment is shown as it was sent, and waits" {
  with_server(() => {
    at = office()
    recorded = at.amend(
      "Mod \"1\"",
      [change("travel", "0.01"), change("participants", "5000")],
      [new_category("stipends", "0", is_restricted: true), new_category("équipement", "15000.5")],
    )

    expect recorded.status() == 201 and recorded.is_time_near("recorded_at", 0s)
    expect recorded.body
      == `{"id":1,"award_id":1,"reference":"Mod \"1\"","justification":"The sponsor's notice.",`
        + `"changes":[{"category":"travel","amount":0.01},`
        + `{"category":"participants","amount":5000.00}],`
        + `"new_categories":[{"name":"stipends","amount":0.00,"is_restricted":true},`
        + `{"name":"équipement","amount":15000.50,"is_restricted":false}],`
        + `"restrict":[],"total_before":100000.00,"total_after":120000.51,"status":"pending",`
        + `"recorded_by":1,"recorded_at":`
        + "{recorded.json_at("recorded_at")}}"
    expect at.oz.client.get("/amendments/1").json_at("changes") == recorded.json_at("changes")
    expect at.ann.client.get("/amendments/2").status() == 404
    expect balances(at) == "participants 10000.00, salaries 85000.00, travel 5000.00"
  })
}

test "either list may be left out, and a cut counts in what's held" {
  with_server(() => {
    at = office()
    _ = at.send("salaries", "travel", "20000")
    cut = at.amend("Mod 1", [change("salaries", "-65000")])
    expect cut.json_at("new_categories") == "[]" and cut.json_at("total_after") == "35000.00"
    expect at.oz.client.get(at.award).json_at("categories.1.held") == "85000.00"
    expect at.send("salaries", "travel", "0.01").text_at("code") == "insufficient_funds"

    added = add_award(at.ann, at.oz).amend("Mod 1", new_categories: [new_category("rent", "0")])
    expect added.json_at("changes") == "[]" and added.json_at("total_after") == "100000.00"
  })
}

test "a malformed amendment gets 400" {
  with_server(() => {
    at = office()
    body = amendment_json("Mod 1", [change("travel", "11")], [new_category("rent", "22")])
    for sent in [
      amendment_json("Mod 1", [], []),
      `{"reference":"Mod 1","justification":"No lines."}`,
      amendment_json("Mod 1", List.filled(201, change("travel", "1")), []),
      amendment_json("Mod 1", [], List.filled_by(201, index => new_category("{index}", "0"))),
      body.replace("11", "0"),
      body.replace("11", "-0.00"),
      body.replace("11", "0.001"),
      body.replace("11", "1000000000000"),
      body.replace("11", "-1000000000000"),
      body.replace("22", "-0.01"),
      body.replace("rent", "rent "),
      body.replace(`,"is_restricted":false`, ""),
      body.replace("Mod 1", ""),
      body.replace("Mod 1", `Mod\n1`),
      body.replace("Mod 1", "m".repeat(201)),
      body.replace("The sponsor's notice.", " "),
      body.replace("The sponsor's notice.", "a".repeat(2_001)),
    ] {
      expect at.ann.client.post("{at.award}/amendments", sent).status() == 400
    }

    expect_no_amendment_stored()
  })
}

test "an amendment that the budget refuses leaves no trace" {
  with_server(() => {
    at = office()
    most = List.filled_by(200, index => new_category("{index}", "999999999999.99"))
    expect at.amend("Mod 1", [change("a\u{0}", "1")]).text_at("code") == "unknown_category"
    expect at.amend("Mod 1", [change("travel", "-5000.01")]).text_at("code") == "insufficient_funds"
    expect at.amend("Mod 1", [], most[..197]).text_at("code") == "total_out_of_range"
    expect at.amend("Mod 1", [], most).text_at("code") == "too_many_categories"
    expect_no_amendment_stored()
  })
}

test "an amendment's lines have to go one way, name each category once and keep the total in range" {
  with_server(() => {
    (at, cut, dollar) = (office(), change("salaries", "-1000"), change("salaries", "1"))
    at.enact("Mod 1", [change("salaries", "-10000")])
    expect refusal(at.amend("Mod 2", [cut, change("participants", "1000")]))
      == "422 mixed_amendment"
    expect refusal(at.amend("Mod 2", [cut], [new_category("rent", "1000")]))
      == "422 mixed_amendment"
    expect refusal(at.amend("Mod 2", [change("Travel", "1")])) == "422 unknown_category"
    expect refusal(at.amend("Mod 2", [], [new_category("Participants", "1")]))
      == "422 duplicate_category"
    expect refusal(at.amend("Mod 2", [dollar, dollar])) == "422 duplicate_category"
    expect refusal(at.amend("Mod 2", [change("salaries", "999999910000")]))
      == "422 total_out_of_range"
    expect at.amend("Mod 2", [change("salaries", "0")]).status() == 400
    expect at.amend("Mod 2", []).status() == 400
    expect at.ann.client.get("/amendments").int_at("items.size") == 1
  })
}

test "only an administrator records an amendment, and only on an award that exists" {
  with_server(() => {
    (at, body) = (office(), amendment_json("Mod 1", [change("travel", "1")], []))
    expect at.oz.client.post("{at.award}/amendments", body).status() == 403
    expect operator().post("{at.award}/amendments", body).status() == 403
    expect at.ann.client.post("/awards/99/amendments", body).status() == 404
    expect operator().get("/amendments").status() == 403
  })
}

// ## New money

// Transfer 1 is applied and 2 waits. So does amendment 1, which adds 50,000.
fn office_with_a_pending_supplement() -> Office {
  at = office()
  expect at.send("salaries", "travel", "8000").text_at("status") == "applied"
  expect at.send("salaries", "travel", "4000").text_at("status") == "pending"
  recorded = at.amend(
    "Mod 1",
    [change("salaries", "30000"), change("participants", "5000")],
    [new_category("equipment", "15000")],
  )

  expect recorded.status() == 201 and recorded.text_at("status") == "pending"
  expect recorded.json_at("total_before") == "100000.00"
  expect recorded.json_at("total_after") == "150000.00"
  at
}

fn status_of(at: Office, transfer_id: Int) -> Text {
  at.show(:transfer(transfer_id)).text_at("status")
}

test "a supplement changes nothing while it waits, and no other amendment can wait beside it" {
  with_server(() => {
    at = office_with_a_pending_supplement()
    expect totals(at) == "100000.00 100000.00 10000.00 8000.00" and categories(at).size == 3
    expect refusal(at.send("salaries", "equipment", "1")) == "422 unknown_category"
    expect refusal(at.amend("Mod 2", [change("travel", "1")])) == "409 amendment_pending"
  })
}

test "an approved supplement raises the total and the threshold, once" {
  with_server(() => {
    at = office_with_a_pending_supplement()
    approved = reply(at.oz.client, :amendment(1), "approve")
    expect approved.text_at("status") == "approved" and approved.int_at("closed_by") == at.oz.id
    expect approved.is_time_near("closed_at", 0s)
    expect refusal(reply(at.oz.client, :amendment(1), "approve")) == "409 not_pending"
    expect totals(at) == "150000.00 100000.00 15000.00 8000.00"
    expect categories(at) == [
      "equipment 0.00 15000.00 15000.00 0.00",
      "participants 10000.00 5000.00 15000.00 0.00",
      "salaries 85000.00 30000.00 107000.00 4000.00",
      "travel 5000.00 0.00 13000.00 0.00",
    ]

    expect status_of(at, 2) == "pending"
    expect refusal(at.send("salaries", "participants", "1")) == "422 restricted_category"
    expect at.send("salaries", "equipment", "7000").text_at("status") == "applied"
    expect balances(at)
      == "equipment 22000.00, participants 15000.00, salaries 100000.00, travel 13000.00"
  })
}

// ## Cuts

// The supplement is approved, and transfer 3 has applied. Salaries has 100,000, with 4,000 held.
fn supplemented_office() -> Office {
  at = office_with_a_pending_supplement()
  at.answer(at.show(:amendment(1)), "approve")
  _ = at.send("salaries", "equipment", "7000")
  at
}

test "a cut has to fit beside what's held, and holds its own money until it's withdrawn" {
  with_server(() => {
    at = supplemented_office()
    expect refusal(at.amend("Mod 2", [change("salaries", "-96000.01")])) == "409 insufficient_funds"
    expect at.amend("Mod 2", [change("salaries", "-96000")]).text_at("status") == "pending"
    expect categories(at)[2] == "salaries 85000.00 30000.00 100000.00 100000.00"
    expect refusal(at.send("salaries", "travel", "0.01")) == "409 insufficient_funds"

    expect withdraw(at.ann.client, :amendment(2)).text_at("status") == "withdrawn"
    expect categories(at)[2] == "salaries 85000.00 30000.00 100000.00 4000.00"
  })
}

test "an approved cut lowers the threshold, and what was applied or is waiting stands" {
  with_server(() => {
    at = supplemented_office()
    at.enact("Mod 2", [change("salaries", "-40000"), change("equipment", "-20000")])
    expect totals(at) == "90000.00 100000.00 9000.00 15000.00"
    expect categories(at)[0] == "equipment 0.00 -5000.00 2000.00 0.00"
    expect categories(at)[2] == "salaries 85000.00 -10000.00 60000.00 4000.00"
    expect status_of(at, 1) == "applied" and status_of(at, 3) == "applied"

    expect at.send("travel", "salaries", "0.01").text_at("status") == "pending"
    expect reply(at.oz.client, :transfer(2), "approve").status() == 200
    expect categories(at)[2..]
      == ["salaries 85000.00 -10000.00 56000.00 0.00", "travel 5000.00 0.00 17000.00 0.01"]
    expect totals(at) == "90000.00 100000.00 9000.00 19000.00"
  })
}

test "while a cut waits, a transfer is judged by the old total" {
  with_server(() => {
    at = office(scene.categories_with_equipment)
    expect at.send("salaries", "travel", "12000").text_at("status") == "pending"
    at.enact("Mod 1", new_categories: [new_category("stipends", "0")], restrict: ["equipment"])
    cut = at.amend("Mod 2", [change("salaries", "-50000")])
    expect cut.text_at("status") == "pending" and held(at, "salaries") == "62000.00"
    expect totals(at) == "100000.00 100000.00 10000.00 0.00"
    expect at.send("salaries", "travel", "10000").text_at("status") == "applied"

    at.answer(cut, "approve")
    expect totals(at) == "50000.00 100000.00 5000.00 10000.00"
    expect balance(at, "salaries") == "20000.00" and held(at, "salaries") == "12000.00"
    expect balance(at, "travel") == "15000.00"
  })
}

// ## Who answers

test "only the award's own officer sees an amendment or replies to it" {
  with_server(() => {
    (at, yan) = (office_with_a_pending_supplement(), add_person("yan", "officer"))
    expect yan.client.get("/amendments/1").status() == 404
    expect reply(yan.client, :amendment(1), "approve").status() == 404
    expect yan.client.get("/amendments").int_at("items.size") == 0
    expect reply(at.ann.client, :amendment(1), "approve").status() == 403
  })
}

test "a new officer takes over a pending amendment, and their denial changes nothing" {
  with_server(() => {
    (at, yan) = (office(), add_person("yan", "officer"))
    before = at.ann.client.get(at.award)
    stipends = new_category("stipends", "0", is_restricted: true)
    expect at.amend("Mod 1", [change("travel", "-1000")], [stipends]).int_at("id") == 1
    expect scene.name_officer(at, yan.id).status() == 204
    expect at.oz.client.get("/amendments/1").status() == 404
    expect reply(at.oz.client, :amendment(1), "approve").status() == 404

    wait(10s)  // for the mail, which changes what's shown
    denied = reply(yan.client, :amendment(1), "deny", note: "Not this year.")
    expect denied.text_at("status") == "denied"
      and denied.text_at("closed_note") == "Not this year."
    expect yan.client.get("/amendments/1").body == denied.body
    expect totals(at) == "100000.00 100000.00 10000.00 0.00"
    expect at.ann.client.get(at.award).json_at("categories") == before.json_at("categories")
  })
}

// ## References

test "a notice can't be recorded again under a reference that looks like its approved one" {
  with_server(() => {
    at = office()
    supplement: List<Text> = [change("travel", "4000")]
    at.enact("Mod 1", supplement)
    for reference in ["Mod 1", "mod 1", "MOD1", "Mod  1", "Mod\u{a0}1", "Mod 1\u{200b}"] {
      expect refusal(at.amend(reference, supplement)) == "409 duplicate_reference"
    }

    // Another spelling of the number is another reference, and a withdrawn one is free again.
    id = at.amend("Mod 01", supplement).int_at("id")
    expect withdraw(at.ann.client, :amendment(id)).status() == 200
    again = at.amend("MOD 01", supplement)
    expect again.status() == 201 and again.text_at("reference") == "MOD 01"
    at.answer(again, "deny")
    expect totals(at) == "104000.00 100000.00 10400.00 0.00"
    expect categories(at)[2] == "travel 5000.00 4000.00 9000.00 0.00"

    expect add_award(at.ann, at.oz).amend("mod 1", supplement).status() == 201
  })
}

// ## Limits

test "an award can be cut to one cent, and a repeated request is recorded once" {
  with_server(() => {
    at = office(equal_categories(["salaries"], 100))
    expect refusal(at.amend("Mod 1", [change("salaries", "-100.00")])) == "422 total_out_of_range"

    keyed = at.ann.client.with_header("idempotency-key", "cut")
    body = amendment_json("Mod 1", [change("salaries", "-99.99")], [])
    first = keyed.post("{at.award}/amendments", body)
    again = keyed.post("{at.award}/amendments", body)
    expect again.status() == 201 and again.body == first.body
    expect at.ann.client.get("/amendments").int_at("items.size") == 1

    oz = at.oz.client.with_header("idempotency-key", "yes")
    for _ in 0..2 { expect reply(oz, :amendment(1), "approve").status() == 200 }
    expect totals(at) == "0.01 100.00 0.00 0.00"
  })
}

test "an award may reach 200 categories and 100 amendments, and no more" {
  set_time_limit(2m)
  with_server(() => {
    at = office(equal_categories(List.filled_by(199, index => "part {index}"), 100))
    at.enact("Mod 1", [], [new_category("rent", "0")])
    expect refusal(at.amend("Mod 2", [], [new_category("boats", "0")])) == "409 too_many_categories"
    expect at.amend("Mod 2", [change("rent", "1")]).status() == 201

    busy = add_award(at.ann, at.oz, equal_categories(["salaries"], 100))
    for _ in 0..100 {
      id = busy.amend("Mod 1", [change("salaries", "1")]).int_at("id")
      expect withdraw(at.ann.client, :amendment(id)).status() == 200
    }

    expect refusal(busy.amend("Mod 1", [change("salaries", "1")])) == "409 too_many_amendments"
  })
}

test "what a category has been given may pass the largest total, if it was moved on and cut" {
  with_server(() => {
    (at, most) = (office(equal_categories(["salaries", "travel"], 100)), "999999999000")
    for round in 0..2 {
      at.enact("Supplement {round}", [change("salaries", most)])
      id = at.send("salaries", "travel", most).int_at("id")
      _ = reply(at.oz.client, :transfer(id), "approve")
      at.enact("Cut {round}", [change("travel", "-{most}")])
    }

    expect categories(at) == [
      "salaries 100.00 1999999998000.00 100.00 0.00",
      "travel 100.00 -1999999998000.00 100.00 0.00",
    ]
  })
}
