import keys
import server/scenarios
import server/test_db
import ./scene {
  Office, add_award, add_person, amendment_json, balances, change, new_category, office, operator,
  with_server,
}

with scenarios
with Keys, keys.KeyChecks = scene.test_keys()

test "an amendment is shown as it was sent, and waits" {
  with_server(() => {
    at = office()
    recorded = at.amend(
      "Mod \"1\"",
      [change("travel", "0.01"), change("participants", "5000")],
      [new_category("stipends", "0", is_restricted: true), new_category("équipement", "15000.5")],
    )

    expect recorded.status() == 201 and recorded.is_time_near("recorded_at", 0s)
    expect recorded.body
      == `{"id":1,"award_id":1,"reference":"Mod \"1\"","justification":"The sponsor's notice.",`
        + `"changes":[{"category":"travel","amount":0.01},`
        + `{"category":"participants","amount":5000.00}],`
        + `"new_categories":[{"name":"stipends","amount":0.00,"is_restricted":true},`
        + `{"name":"équipement","amount":15000.50,"is_restricted":false}],`
        + `"total_before":100000.00,"total_after":120000.51,"status":"pending",`
        + `"recorded_by":1,"recorded_at":`
        + "{recorded.json_at("recorded_at")}}"
    expect at.oz.client.get("/amendments/1").json_at("changes") == recorded.json_at("changes")
    expect at.ann.client.get("/amendments/2").status() == 404
    expect balances(at) == ["10000.00", "85000.00", "5000.00"]
  })
}

test "either list may be left out, and a cut counts in what's held" {
  with_server(() => {
    at = office()
    _ = at.send("salaries", "travel", "20000")
    body = amendment_json("Mod 1", [change("salaries", "-65000")], [])
    cut = at.ann.client.post("{at.award}/amendments", body.replace(`,"new_categories":[]`, ""))
    expect cut.json_at("new_categories") == "[]" and cut.json_at("total_after") == "35000.00"
    expect at.oz.client.get(at.award).json_at("categories.1.held") == "85000.00"
    expect at.send("salaries", "travel", "0.01").text_at("code") == "insufficient_funds"

    only_new = amendment_json("Mod 1", [], [new_category("rent", "0")]).replace(`,"changes":[]`, "")
    added = at.ann.client.post("{add_award(at.ann, at.oz)}/amendments", only_new)
    expect added.json_at("changes") == "[]" and added.json_at("total_after") == "100000.00"
  })
}

fn expect_nothing_stored() {
  expect test_db.rows("select id from amendment").is_empty()
  expect test_db.rows("select name from proposed_change").is_empty()
}

test "a malformed amendment gets 400" {
  with_server(() => {
    at = office()
    body = amendment_json("Mod 1", [change("travel", "11")], [new_category("rent", "22")])
    for sent in [
      amendment_json("Mod 1", [], []),
      `{"reference":"Mod 1","justification":"No lines."}`,
      amendment_json("Mod 1", List.filled(201, change("travel", "1")), []),
      amendment_json("Mod 1", [], List.filled_by(201, index => new_category("{index}", "0"))),
      body.replace("11", "0"),
      body.replace("11", "-0.00"),
      body.replace("11", "0.001"),
      body.replace("11", "1000000000000"),
      body.replace("11", "-1000000000000"),
      body.replace("22", "-0.01"),
      body.replace("rent", "rent "),
      body.replace(`,"is_restricted":false`, ""),
      body.replace("Mod 1", ""),
      body.replace("Mod 1", `Mod\n1`),
      body.replace("Mod 1", "m".repeat(201)),
      body.replace("The sponsor's notice.", " "),
      body.replace("The sponsor's notice.", "a".repeat(2_001)),
    ] {
      expect at.ann.client.post("{at.award}/amendments", sent).status() == 400
    }

    expect_nothing_stored()
  })
}

test "an amendment that the budget refuses leaves no trace" {
  with_server(() => {
    at = office()
    most = List.filled_by(200, index => new_category("{index}", "999999999999.99"))
    expect at.amend("Mod 1", [change("a\u{0}", "1")]).text_at("code") == "unknown_category"
    expect at.amend("Mod 1", [change("travel", "-5000.01")]).text_at("code") == "insufficient_funds"
    expect at.amend("Mod 1", [], most[..197]).text_at("code") == "total_out_of_range"
    expect at.amend("Mod 1", [], most).text_at("code") == "too_many_categories"
    expect_nothing_stored()
  })
}

test "only an administrator records an amendment, and only on an award that exists" {
  with_server(() => {
    (at, body) = (office(), amendment_json("Mod 1", [change("travel", "1")], []))
    expect at.oz.client.post("{at.award}/amendments", body).status() == 403
    expect operator().post("{at.award}/amendments", body).status() == 403
    expect at.ann.client.post("/awards/99/amendments", body).status() == 404
    expect operator().get("/amendments").status() == 403
  })
}
