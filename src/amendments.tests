import json
import keys
import server/scenarios { Reply, becomes_true, checkpoint, last_as_reply, set_peer, wait }
import server/test_db
import ./scene {
  Office, add_award, add_person, amendment_json, balances, categories, categories_with_equipment,
  change, equal_categories, new_category, office, operator, refusal, reply, restricted, shows,
  totals, with_server, withdraw,
}

with scenarios
with Keys, keys.KeyChecks = scene.test_keys()

test "an amendment is shown as it was sent, and waits" {
  with_server(() => {
    at = office()
    recorded = at.amend(
      "Mod \"1\"",
      [change("travel", "0.01"), change("participants", "5000")],
      [new_category("stipends", "0", is_restricted: true), new_category("équipement", "15000.5")],
    )

    expect recorded.status() == 201 and recorded.is_time_near("recorded_at", 0s)
    expect recorded.body
      == `{"id":1,"award_id":1,"reference":"Mod \"1\"","justification":"The sponsor's notice.",`
        + `"changes":[{"category":"travel","amount":0.01},`
        + `{"category":"participants","amount":5000.00}],`
        + `"new_categories":[{"name":"stipends","amount":0.00,"is_restricted":true},`
        + `{"name":"équipement","amount":15000.50,"is_restricted":false}],`
        + `"restrict":[],"total_before":100000.00,"total_after":120000.51,"status":"pending",`
        + `"recorded_by":1,"recorded_at":`
        + "{recorded.json_at("recorded_at")}}"
    expect at.oz.client.get("/amendments/1").json_at("changes") == recorded.json_at("changes")
    expect at.ann.client.get("/amendments/2").status() == 404
    expect balances(at) == "participants 10000.00, salaries 85000.00, travel 5000.00"
  })
}

test "either list may be left out, and a cut counts in what's held" {
  with_server(() => {
    at = office()
    _ = at.send("salaries", "travel", "20000")
    cut = at.amend("Mod 1", [change("salaries", "-65000")])
    expect cut.json_at("new_categories") == "[]" and cut.json_at("total_after") == "35000.00"
    expect at.oz.client.get(at.award).json_at("categories.1.held") == "85000.00"
    expect at.send("salaries", "travel", "0.01").text_at("code") == "insufficient_funds"

    added = add_award(at.ann, at.oz).amend("Mod 1", new_categories: [new_category("rent", "0")])
    expect added.json_at("changes") == "[]" and added.json_at("total_after") == "100000.00"
  })
}

fn expect_nothing_stored() {
  expect test_db.rows("select id from amendment").is_empty()
  expect test_db.rows("select name from proposed_change").is_empty()
  expect test_db.rows("select name from proposed_restriction").is_empty()
}

test "a malformed amendment gets 400" {
  with_server(() => {
    at = office()
    body = amendment_json("Mod 1", [change("travel", "11")], [new_category("rent", "22")])
    for sent in [
      amendment_json("Mod 1", [], []),
      `{"reference":"Mod 1","justification":"No lines."}`,
      amendment_json("Mod 1", List.filled(201, change("travel", "1")), []),
      amendment_json("Mod 1", [], List.filled_by(201, index => new_category("{index}", "0"))),
      body.replace("11", "0"),
      body.replace("11", "-0.00"),
      body.replace("11", "0.001"),
      body.replace("11", "1000000000000"),
      body.replace("11", "-1000000000000"),
      body.replace("22", "-0.01"),
      body.replace("rent", "rent "),
      body.replace(`,"is_restricted":false`, ""),
      body.replace("Mod 1", ""),
      body.replace("Mod 1", `Mod\n1`),
      body.replace("Mod 1", "m".repeat(201)),
      body.replace("The sponsor's notice.", " "),
      body.replace("The sponsor's notice.", "a".repeat(2_001)),
    ] {
      expect at.ann.client.post("{at.award}/amendments", sent).status() == 400
    }

    expect_nothing_stored()
  })
}

test "an amendment that the budget refuses leaves no trace" {
  with_server(() => {
    at = office()
    most = List.filled_by(200, index => new_category("{index}", "999999999999.99"))
    expect at.amend("Mod 1", [change("a\u{0}", "1")]).text_at("code") == "unknown_category"
    expect at.amend("Mod 1", [change("travel", "-5000.01")]).text_at("code") == "insufficient_funds"
    expect at.amend("Mod 1", [], most[..197]).text_at("code") == "total_out_of_range"
    expect at.amend("Mod 1", [], most).text_at("code") == "too_many_categories"
    expect_nothing_stored()
  })
}

test "only an administrator records an amendment, and only on an award that exists" {
  with_server(() => {
    (at, body) = (office(), amendment_json("Mod 1", [change("travel", "1")], []))
    expect at.oz.client.post("{at.award}/amendments", body).status() == 403
    expect operator().post("{at.award}/amendments", body).status() == 403
    expect at.ann.client.post("/awards/99/amendments", body).status() == 404
    expect operator().get("/amendments").status() == 403
  })
}

// ## An award's life, from the ticket's cases 1 to 6

fn status_of(at: Office, transfer_id: Int) -> Text {
  at.show(:transfer(transfer_id)).text_at("status")
}

// Transfer 1 is applied, and 2 waits.
fn record_a_supplement(at: Office, other_officer: scene.Person) {
  expect at.send("salaries", "travel", "8000").text_at("status") == "applied"
  expect at.send("salaries", "travel", "4000").text_at("status") == "pending"
  recorded = at.amend(
    "Mod 1",
    [change("salaries", "30000"), change("participants", "5000")],
    [new_category("equipment", "15000")],
  )

  expect recorded.status() == 201 and recorded.text_at("status") == "pending"
  expect recorded.json_at("total_before") == "100000.00"
  expect recorded.json_at("total_after") == "150000.00"
  expect totals(at) == "100000.00 100000.00 10000.00 8000.00" and categories(at).size == 3
  expect refusal(at.send("salaries", "equipment", "1")) == "422 unknown_category"
  expect refusal(at.amend("Mod 2", [change("travel", "1")])) == "409 amendment_pending"

  expect other_officer.client.get("/amendments/1").status() == 404
  expect reply(other_officer.client, :amendment(1), "approve").status() == 404
  expect other_officer.client.get("/amendments").int_at("items.size") == 0
  expect reply(at.ann.client, :amendment(1), "approve").status() == 403
}

fn approve_the_supplement(at: Office) {
  approved = reply(at.oz.client, :amendment(1), "approve")
  expect approved.text_at("status") == "approved" and approved.int_at("closed_by") == at.oz.id
  expect approved.is_time_near("closed_at", 0s)
  expect refusal(reply(at.oz.client, :amendment(1), "approve")) == "409 not_pending"
  expect totals(at) == "150000.00 100000.00 15000.00 8000.00"
  expect categories(at) == [
    "equipment 0.00 15000.00 15000.00 0.00",
    "participants 10000.00 5000.00 15000.00 0.00",
    "salaries 85000.00 30000.00 107000.00 4000.00",
    "travel 5000.00 0.00 13000.00 0.00",
  ]

  expect status_of(at, 2) == "pending"
  expect refusal(at.send("salaries", "participants", "1")) == "422 restricted_category"
  expect at.send("salaries", "equipment", "7000").text_at("status") == "applied"
  expect balances(at)
    == "equipment 22000.00, participants 15000.00, salaries 100000.00, travel 13000.00"
}

fn withdraw_a_cut(at: Office) {
  expect refusal(at.amend("Mod 2", [change("salaries", "-96000.01")])) == "409 insufficient_funds"
  expect at.amend("Mod 2", [change("salaries", "-96000")]).text_at("status") == "pending"
  expect categories(at)[2] == "salaries 85000.00 30000.00 100000.00 100000.00"
  expect refusal(at.send("salaries", "travel", "0.01")) == "409 insufficient_funds"

  expect withdraw(at.oz.client, :amendment(2)).status() == 403
  withdrawn = withdraw(at.ann.client, :amendment(2))
  expect withdrawn.text_at("status") == "withdrawn" and withdrawn.int_at("closed_by") == at.ann.id
  expect categories(at)[2] == "salaries 85000.00 30000.00 100000.00 4000.00"
}

fn approve_a_cut(at: Office) {
  at.enact("Mod 2", [change("salaries", "-40000"), change("equipment", "-20000")])
  expect totals(at) == "90000.00 100000.00 9000.00 15000.00"
  expect categories(at)[0] == "equipment 0.00 -5000.00 2000.00 0.00"
  expect categories(at)[2] == "salaries 85000.00 -10000.00 60000.00 4000.00"
  expect status_of(at, 1) == "applied" and status_of(at, 3) == "applied"

  expect at.send("travel", "salaries", "0.01").text_at("status") == "pending"
  expect reply(at.oz.client, :transfer(2), "approve").status() == 200
  expect categories(at)[2..]
    == ["salaries 85000.00 -10000.00 56000.00 0.00", "travel 5000.00 0.00 17000.00 0.01"]
  expect totals(at) == "90000.00 100000.00 9000.00 19000.00"
}

fn try_wrong_amendments(at: Office) {
  (cut, dollar) = (change("salaries", "-1000"), change("salaries", "1"))
  expect refusal(at.amend("Mod 3", [cut, change("participants", "1000")])) == "422 mixed_amendment"
  expect refusal(at.amend("Mod 3", [cut], [new_category("rent", "1000")])) == "422 mixed_amendment"
  expect refusal(at.amend("Mod 3", [change("Travel", "1")])) == "422 unknown_category"
  expect refusal(at.amend("Mod 3", [], [new_category("Participants", "1")]))
    == "422 duplicate_category"
  expect refusal(at.amend("Mod 3", [dollar, dollar])) == "422 duplicate_category"
  expect refusal(at.amend("Mod 1", [dollar])) == "409 duplicate_reference"
  expect refusal(at.amend("Mod 3", [change("salaries", "999999910000")]))
    == "422 total_out_of_range"
  expect at.amend("Mod 3", [change("salaries", "0")]).status() == 400
  expect at.amend("Mod 3", []).status() == 400
  expect at.ann.client.get("/amendments").int_at("items.size") == 3
}

fn deny_under_a_new_officer(at: Office, yan: scene.Person) {
  wait(10s)
  since = checkpoint()
  stipends = new_category("stipends", "0", is_restricted: true)
  expect at.amend("Mod 3", [change("travel", "-1000")], [stipends]).int_at("id") == 4
  expect becomes_true(20s, () => shows(at, :amendment(4)) == :asked)
  expect last_as_reply(since.outgoing_calls("MAIL")).contains("Change of -1,000.00 to: travel")

  set_peer("smtp", :status(550))
  expect scene.name_officer(at, yan.id).status() == 204
  expect becomes_true(1m, () => shows(at, :amendment(4)) == :refused)
  expect since.was_logged("amendment 4: the mail was refused")
  expect at.oz.client.get("/amendments/4").status() == 404
  expect reply(at.oz.client, :amendment(4), "approve").status() == 404

  denied = reply(yan.client, :amendment(4), "deny", note: "Not this year.")
  expect denied.text_at("status") == "denied" and denied.text_at("closed_note") == "Not this year."
  expect yan.client.get("/amendments/4").body == denied.body
  expect totals(at) == "90000.00 100000.00 9000.00 19000.00"
  expect categories(at)[3..] == ["travel 5000.00 0.00 17000.00 0.01"]
}

test "an award is supplemented and then cut, with transfers in between" {
  with_server(() => {
    (at, yan) = (office(), add_person("yan", "officer"))
    record_a_supplement(at, yan)
    approve_the_supplement(at)
    withdraw_a_cut(at)
    approve_a_cut(at)
    try_wrong_amendments(at)
    deny_under_a_new_officer(at, yan)
  })
}

// ## Limits

test "an award can be cut to one cent, and a repeated request is recorded once" {
  with_server(() => {
    at = office(equal_categories(["salaries"], 100))
    expect refusal(at.amend("Mod 1", [change("salaries", "-100.00")])) == "422 total_out_of_range"

    keyed = at.ann.client.with_header("idempotency-key", "cut")
    body = amendment_json("Mod 1", [change("salaries", "-99.99")], [])
    first = keyed.post("{at.award}/amendments", body)
    again = keyed.post("{at.award}/amendments", body)
    expect again.status() == 201 and again.body == first.body
    expect at.ann.client.get("/amendments").int_at("items.size") == 1

    oz = at.oz.client.with_header("idempotency-key", "yes")
    for _ in 0..2 { expect reply(oz, :amendment(1), "approve").status() == 200 }
    expect totals(at) == "0.01 100.00 0.00 0.00"
  })
}

test "an award may reach 200 categories and 100 amendments, and no more" {
  set_time_limit(2m)
  with_server(() => {
    at = office(equal_categories(List.filled_by(199, index => "part {index}"), 100))
    at.enact("Mod 1", [], [new_category("rent", "0")])
    expect refusal(at.amend("Mod 2", [], [new_category("boats", "0")])) == "409 too_many_categories"
    expect at.amend("Mod 2", [change("rent", "1")]).status() == 201

    busy = add_award(at.ann, at.oz, equal_categories(["salaries"], 100))
    for _ in 0..100 {
      id = busy.amend("Mod 1", [change("salaries", "1")]).int_at("id")
      expect withdraw(at.ann.client, :amendment(id)).status() == 200
    }

    expect refusal(busy.amend("Mod 1", [change("salaries", "1")])) == "409 too_many_amendments"
  })
}

test "what a category has been given may pass the largest total, if it was moved on and cut" {
  with_server(() => {
    (at, most) = (office(equal_categories(["salaries", "travel"], 100)), "999999999000")
    for round in 0..2 {
      at.enact("Supplement {round}", [change("salaries", most)])
      id = at.send("salaries", "travel", most).int_at("id")
      _ = reply(at.oz.client, :transfer(id), "approve")
      at.enact("Cut {round}", [change("travel", "-{most}")])
    }

    expect categories(at) == [
      "salaries 100.00 1999999998000.00 100.00 0.00",
      "travel 100.00 -1999999998000.00 100.00 0.00",
    ]
  })
}

// ## Restricting a category

fn restrict_equipment(at: Office) {
  expect at.send("salaries", "equipment", "2000").text_at("status") == "applied"
  recorded = at.ann.client.post(
    "{at.award}/amendments",
    `{"reference":"Mod 1","justification":"The audit.","restrict":["equipment"]}`,
  )

  expect recorded.status() == 201 and recorded.text_at("status") == "pending"
  expect recorded.json_at("restrict") == `["equipment"]` and recorded.json_at("changes") == "[]"
  expect recorded.json_at("total_before") == "100000.00"
  expect recorded.json_at("total_after") == "100000.00"
  expect restricted(at) == ["participants"]

  at.answer(recorded, "approve")
  expect restricted(at) == ["equipment", "participants"]
  expect categories(at)[0] == "equipment 5000.00 0.00 7000.00 0.00"
  expect totals(at) == "100000.00 100000.00 10000.00 2000.00"
  expect refusal(at.send("salaries", "equipment", "0.01")) == "422 restricted_category"
  expect at.send("equipment", "travel", "1000").text_at("status") == "applied"
  expect categories(at)[0] == "equipment 5000.00 0.00 6000.00 0.00"
  expect categories(at)[3] == "travel 5000.00 0.00 6000.00 0.00"
}

fn withdraw_and_deny_a_restriction(at: Office) {
  id = at.amend("Mod 2", restrict: ["travel"]).int_at("id")
  expect withdraw(at.ann.client, :amendment(id)).json_at("restrict") == `["travel"]`
  at.answer(at.amend("Mod 2", restrict: ["travel"]), "deny")
  expect restricted(at) == ["equipment", "participants"]
  expect at.send("salaries", "travel", "500").text_at("status") == "applied"
}

fn try_wrong_restrictions(at: Office) {
  expect refusal(at.amend("Mod 2", restrict: ["Salaries"])) == "422 unknown_category"
  expect refusal(at.amend("Mod 2", [], [new_category("stipends", "0")], restrict: ["stipends"]))
    == "422 unknown_category"
  expect refusal(at.amend("Mod 2", restrict: ["salaries", "salaries"])) == "422 duplicate_category"
  expect refusal(at.amend("Mod 2", restrict: ["participants"])) == "409 already_restricted"
  expect refusal(at.amend("Mod 2", restrict: ["equipment"])) == "409 already_restricted"
  expect at.amend("Mod 2", restrict: []).status() == 400
  expect at.amend("Mod 2", restrict: List.filled(201, "travel")).status() == 400
  expect at.ann.client.get("/amendments").int_at("items.size") == 3
}

fn restrict_with_money(at: Office) {
  at.enact("Mod 2", [change("travel", "4000")], restrict: ["travel"])
  expect totals(at) == "104000.00 100000.00 10400.00 3500.00"
  expect categories(at)[3] == "travel 5000.00 4000.00 10500.00 0.00"
  expect restricted(at) == ["equipment", "participants", "travel"]

  at.enact("Mod 3", [change("salaries", "-7500")], restrict: ["salaries"])
  expect totals(at) == "96500.00 100000.00 9650.00 3500.00"
  expect categories(at)[2] == "salaries 80000.00 -7500.00 70000.00 0.00"
  expect restricted(at) == ["equipment", "participants", "salaries", "travel"]
}

test "an award's categories are restricted one by one, each only by an approval" {
  with_server(() => {
    at = office(categories_with_equipment)
    restrict_equipment(at)
    withdraw_and_deny_a_restriction(at)
    try_wrong_restrictions(at)
    restrict_with_money(at)
  })
}

test "the names to restrict are shown as they were sent, even those that mean something in SQL" {
  with_server(() => {
    names: List<Text> = ["travel", "NULL", "\{a,b}", `back\slash`, `"it's"`, "équipement 🐟"]
    at = office()
    at.enact("Mod 1", [], names[1..].map(name => new_category(name, "0")))
    expect refusal(at.amend("Mod 2", restrict: ["a\u{0}"])) == "422 unknown_category"

    at.enact("Mod 2", restrict: names)
    expect at.oz.client.get("/amendments").json_at("items.1.restrict") == json.encode(names)
    expect restricted(at).sorted() == (names + ["participants"]).sorted()
  })
}

test "a restriction and a transfer into its category never wait together" {
  with_server(() => {
    at = office()
    waiting = at.send("salaries", "travel", "20000").int_at("id")
    expect refusal(at.amend("Mod 1", restrict: ["travel"])) == "409 transfer_pending"
    expect_nothing_stored()
    expect withdraw(at.ann.client, :transfer(waiting)).status() == 200

    recorded = at.amend("Mod 1", restrict: ["travel"])
    expect refusal(at.send("salaries", "travel", "10000.01")) == "409 restriction_pending"
    expect at.send("participants", "salaries", "10000").text_at("status") == "applied"
    leaving = at.send("travel", "salaries", "1").int_at("id")
    at.answer(recorded, "approve")
    expect reply(at.oz.client, :transfer(leaving), "approve").status() == 200
    expect balances(at) == "participants 0.00, salaries 95001.00, travel 4999.00"
  })
}

// ## Slips that are refused, one after another on the same award

fn send_a_notice_again(at: Office) {
  supplement = [change("travel", "4000")]
  at.enact("Mod 1", supplement)
  for reference in ["mod 1", "MOD1", "Mod  1", "Mod\u{a0}1", "Mod 1\u{200b}"] {
    expect refusal(at.amend(reference, supplement)) == "409 duplicate_reference"
  }

  id = at.amend("Mod 01", supplement).int_at("id")
  expect withdraw(at.ann.client, :amendment(id)).status() == 200
  again = at.amend("MOD 01", supplement)
  expect again.status() == 201 and again.text_at("reference") == "MOD 01"
  at.answer(again, "deny")
  expect totals(at) == "104000.00 100000.00 10400.00 0.00"
  expect categories(at)[3] == "travel 5000.00 4000.00 9000.00 0.00"

  other = add_award(at.ann, at.oz)
  expect other.amend("mod 1", supplement).status() == 201
}

// Returns the id of the amendment that's left waiting.
fn try_to_beat_a_restriction(at: Office) -> Int {
  id = at.amend("Mod 2", restrict: ["equipment"]).int_at("id")
  for amount in ["0.01", "10000", "10400.01"] {
    expect refusal(at.send("salaries", "equipment", amount)) == "409 restriction_pending"
  }

  expect at.ann.client.get("/transfers").int_at("items.size") == 0
  expect categories(at)[0] == "equipment 5000.00 0.00 5000.00 0.00"
  expect restricted(at) == ["participants"]
  expect at.send("equipment", "travel", "1000").text_at("status") == "applied"
  id
}

fn withdraw_and_then_restrict(at: Office, id: Int) {
  expect withdraw(at.ann.client, :amendment(id)).status() == 200
  expect at.send("salaries", "equipment", "500").text_at("status") == "applied"
  at.enact("Mod 2", restrict: ["equipment"])
  expect restricted(at) == ["equipment", "participants"]
  expect categories(at) == [
    "equipment 5000.00 0.00 4500.00 0.00",
    "participants 10000.00 0.00 10000.00 0.00",
    "salaries 80000.00 0.00 79500.00 0.00",
    "travel 5000.00 4000.00 10000.00 0.00",
  ]

  expect totals(at) == "104000.00 100000.00 10400.00 1500.00"
  expect refusal(at.send("salaries", "equipment", "0.01")) == "422 restricted_category"
}

// Sends the text in each field that has to show something.
fn expect_refused_everywhere(at: Office, pending_id: Int, text: Str) {
  ann = at.ann.client
  (amendments, dollar) = ("{at.award}/amendments", [change("travel", "1")])
  answers = [
    ann.post("{at.award}/transfers", scene.transfer_json("salaries", "travel", "1", text)),
    reply(at.oz.client, :transfer(pending_id), "approve", note: text),
    ann.post(amendments, amendment_json(text, dollar, [])),
    ann.post(amendments, amendment_json("Mod 3", dollar, justification: text)),
    ann.post(amendments, amendment_json("Mod 3", [], [new_category(text, "1")])),
    ann.post("/awards", scene.award_json(at.oz.id, title: text)),
    ann.post("/awards", scene.award_json(at.oz.id, sponsor: text)),
    ann.post("/awards", scene.award_json(at.oz.id, equal_categories(["salaries", text], 100))),
    scene.post_account(operator(), text, "bo@example.edu", "administrator"),
  ]

  for refused in answers { expect refused.status() == 400 }
}

// Returns the id of the transfer that's left waiting.
fn send_blank_texts(at: Office) -> Int {
  id = at.send("salaries", "travel", "12000").int_at("id")
  for text in ["\u{2800}", "\u{fff9}", "\u{fffa}", "\u{fffb}", "\u{1d159}", "\u{2800}\u{200b}"] {
    expect_refused_everywhere(at, id, text)
  }

  expect status_of(at, id) == "pending"
  for text in ["\u{2801}", "a\u{2800}"] {
    body = scene.transfer_json("salaries", "travel", "1", text)
    sent = at.ann.client.post("{at.award}/transfers", body)
    expect sent.text_at("status") == "applied" and sent.text_at("justification") == text
  }

  id
}

fn withdraw_with_a_note(at: Office, transfer_id: Int) {
  (ann, note) = (at.ann.client, `{"note":"Entered twice."}`)
  expect withdraw(ann, :transfer(transfer_id), note).status() == 400
  expect status_of(at, transfer_id) == "pending"
  expect categories(at)[2] == "salaries 80000.00 0.00 79498.00 12000.00"
  expect withdraw(ann, :transfer(transfer_id), `{}`).status() == 200
  expect categories(at)[2] == "salaries 80000.00 0.00 79498.00 0.00"

  id = at.amend("Mod 3", [change("travel", "1")]).int_at("id")
  expect withdraw(ann, :amendment(id), note).status() == 400
  expect withdraw(ann, :amendment(id)).status() == 200
}

fn mistype_filters(at: Office) {
  for client in [at.ann.client, at.oz.client] {
    for query in ["award=1", "award_id=", "status=", "state=pending"] {
      expect client.get("/transfers?{query}").status() == 400
      expect client.get("/amendments?{query}").status() == 400
    }
  }

  path = "/transfers?award_id=1&status=applied&limit=3"
  first = at.ann.client.get(path)
  last = at.ann.client.get("{path}&after={first.text_at("next").percent_encode()}")
  expect first.int_at("items.size") == 3 and last.int_at("items.size") == 1
  expect last.text_at("items.0.justification") == "a\u{2800}"
  expect json.parse(last.body).at("next").opt_text() is none
}

test "an administrator's slips are refused, and leave the award as it was" {
  with_server(() => {
    at = office(categories_with_equipment)
    send_a_notice_again(at)
    restriction = try_to_beat_a_restriction(at)
    withdraw_and_then_restrict(at, restriction)
    transfer = send_blank_texts(at)
    withdraw_with_a_note(at, transfer)
    mistype_filters(at)
  })
}
