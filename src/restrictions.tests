// Amendments that restrict a category.
import json
import keys
import server/scenarios
import ./scene {
  balances, categories, categories_with_equipment, change, expect_no_amendment_stored, new_category,
  office, refusal, reply, restricted, totals, with_server, withdraw,
}

with scenarios
with Keys, keys.KeyChecks = scene.test_keys()

test "a category is restricted by the approval, and then keeps its money and only gives" {
  with_server(() => {
    at = office(categories_with_equipment)
    expect at.send("salaries", "equipment", "2000").text_at("status") == "applied"
    recorded = at.amend("Mod 1", restrict: ["equipment"])
    expect recorded.status() == 201 and recorded.text_at("status") == "pending"
    expect recorded.json_at("restrict") == `["equipment"]` and recorded.json_at("changes") == "[]"
    expect recorded.json_at("total_before") == "100000.00"
    expect recorded.json_at("total_after") == "100000.00"
    expect restricted(at) == ["participants"]

    at.answer(recorded, "approve")
    expect restricted(at) == ["equipment", "participants"]
    expect categories(at)[0] == "equipment 5000.00 0.00 7000.00 0.00"
    expect totals(at) == "100000.00 100000.00 10000.00 2000.00"
    expect refusal(at.send("salaries", "equipment", "0.01")) == "422 restricted_category"
    expect at.send("equipment", "travel", "1000").text_at("status") == "applied"
    expect categories(at)[0] == "equipment 5000.00 0.00 6000.00 0.00"
    expect categories(at)[3] == "travel 5000.00 0.00 6000.00 0.00"
  })
}

test "a restriction that's withdrawn or denied restricts nothing, and lifts no other" {
  with_server(() => {
    at = office(categories_with_equipment)
    at.enact("Mod 1", restrict: ["equipment"])
    id = at.amend("Mod 2", restrict: ["travel"]).int_at("id")
    expect withdraw(at.ann.client, :amendment(id)).json_at("restrict") == `["travel"]`
    at.answer(at.amend("Mod 2", restrict: ["travel"]), "deny")
    expect restricted(at) == ["equipment", "participants"]
    expect at.send("salaries", "travel", "500").text_at("status") == "applied"
  })
}

test "a restriction has to name one of the award's unrestricted categories exactly, and once" {
  with_server(() => {
    at = office(categories_with_equipment)
    at.enact("Mod 1", restrict: ["equipment"])
    expect refusal(at.amend("Mod 2", restrict: ["Salaries"])) == "422 unknown_category"
    expect refusal(at.amend("Mod 2", [], [new_category("stipends", "0")], restrict: ["stipends"]))
      == "422 unknown_category"
    expect refusal(at.amend("Mod 2", restrict: ["salaries", "salaries"]))
      == "422 duplicate_category"
    expect refusal(at.amend("Mod 2", restrict: ["participants"])) == "409 already_restricted"
    expect refusal(at.amend("Mod 2", restrict: ["equipment"])) == "409 already_restricted"
    expect at.amend("Mod 2", [], [], restrict: []).status() == 400
    expect at.amend("Mod 2", restrict: List.filled(201, "travel")).status() == 400
    expect at.ann.client.get("/amendments").int_at("items.size") == 1
  })
}

test "a restriction goes with new money or a cut for its category, until all are restricted" {
  with_server(() => {
    at = office(categories_with_equipment)
    _ = at.send("salaries", "travel", "1500")
    at.enact("Mod 1", restrict: ["equipment"])

    at.enact("Mod 2", [change("travel", "4000")], restrict: ["travel"])
    expect totals(at) == "104000.00 100000.00 10400.00 1500.00"
    expect categories(at)[3] == "travel 5000.00 4000.00 10500.00 0.00"
    expect restricted(at) == ["equipment", "participants", "travel"]

    at.enact("Mod 3", [change("salaries", "-7500")], restrict: ["salaries"])
    expect totals(at) == "96500.00 100000.00 9650.00 1500.00"
    expect categories(at)[2] == "salaries 80000.00 -7500.00 71000.00 0.00"
    expect restricted(at) == ["equipment", "participants", "salaries", "travel"]
  })
}

test "the names to restrict are shown as they were sent, even those that mean something in SQL" {
  with_server(() => {
    names: List<Text> = ["travel", "NULL", "\{a,b}", `back\slash`, `"it's"`, "équipement 🐟"]
    at = office()
    at.enact("Mod 1", [], names[1..].map(name => new_category(name, "0")))
    expect refusal(at.amend("Mod 2", restrict: ["a\u{0}"])) == "422 unknown_category"

    at.enact("Mod 2", restrict: names)
    expect at.oz.client.get("/amendments").json_at("items.1.restrict") == json.encode(names)
    expect restricted(at).sorted() == (names + ["participants"]).sorted()
  })
}

test "a restriction and a transfer into its category never wait together" {
  with_server(() => {
    at = office()
    waiting = at.send("salaries", "travel", "20000").int_at("id")
    expect refusal(at.amend("Mod 1", restrict: ["travel"])) == "409 transfer_pending"
    expect_no_amendment_stored()
    expect withdraw(at.ann.client, :transfer(waiting)).status() == 200

    recorded = at.amend("Mod 1", restrict: ["travel"])
    expect refusal(at.send("salaries", "travel", "10000.01")) == "409 restriction_pending"
    expect at.send("participants", "salaries", "10000").text_at("status") == "applied"
    leaving = at.send("travel", "salaries", "1").int_at("id")
    at.answer(recorded, "approve")
    expect reply(at.oz.client, :transfer(leaving), "approve").status() == 200
    expect balances(at) == "participants 0.00, salaries 95001.00, travel 4999.00"
  })
}

test "while its restriction waits, a category gives money and takes no transfer of any size" {
  with_server(() => {
    at = office(categories_with_equipment)
    id = at.amend("Mod 1", restrict: ["equipment"]).int_at("id")
    for amount in ["0.01", "10000", "10000.01"] {
      expect refusal(at.send("salaries", "equipment", amount)) == "409 restriction_pending"
    }

    expect at.ann.client.get("/transfers").int_at("items.size") == 0
    expect categories(at)[0] == "equipment 5000.00 0.00 5000.00 0.00"
    expect restricted(at) == ["participants"]
    expect at.send("equipment", "travel", "1000").text_at("status") == "applied"

    // Once that's withdrawn it takes transfers again, until another is approved.
    expect withdraw(at.ann.client, :amendment(id)).status() == 200
    expect at.send("salaries", "equipment", "500").text_at("status") == "applied"
    at.enact("Mod 1", restrict: ["equipment"])
    expect restricted(at) == ["equipment", "participants"]
    expect categories(at) == [
      "equipment 5000.00 0.00 4500.00 0.00",
      "participants 10000.00 0.00 10000.00 0.00",
      "salaries 80000.00 0.00 79500.00 0.00",
      "travel 5000.00 0.00 6000.00 0.00",
    ]

    expect totals(at) == "100000.00 100000.00 10000.00 1500.00"
    expect refusal(at.send("salaries", "equipment", "0.01")) == "422 restricted_category"
  })
}
