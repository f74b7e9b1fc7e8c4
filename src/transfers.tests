// Recording transfers, and the officer's replies to them.
import keys
import server/scenarios
import ./scene {
  Office, add_person, balance, balances, office, operator, reply, transfer_json, with_server,
}

with scenarios
with Keys, keys.KeyChecks = scene.test_keys()

test "a transfer within the threshold is saved with its justification, and moves money" {
  with_server(() => {
    at = office()
    recorded = at.send("salaries", "travel", "2500.50")
    expect recorded.status() == 201 and recorded.text_at("status") == "applied"
    expect recorded.json_at("amount") == "2500.50" and recorded.int_at("recorded_by") == at.ann.id
    expect recorded.text_at("justification") == "Fieldwork moved to Palau."
    expect recorded.is_time_near("recorded_at", 0s)
    expect at.oz.client.get("/transfers/{recorded.int_at("id")}").body == recorded.body
    expect balances(at) == "participants 10000.00, salaries 82499.50, travel 7500.50"
  })
}

test "a transfer past the threshold is pending, and its money is held" {
  with_server(() => {
    at = office()
    expect at.send("salaries", "travel", "10000").text_at("status") == "applied"
    expect at.send("salaries", "travel", "0.01").text_at("status") == "pending"
    expect balances(at) == "participants 10000.00, salaries 75000.00, travel 15000.00"

    award = at.ann.client.get(at.award)
    expect award.json_at("moved") == "10000.00" and award.json_at("threshold") == "10000.00"
    expect award.json_at("categories.1.held") == "0.01"
    expect award.json_at("categories.2.held") == "0.00"
  })
}

test "a transfer that's refused leaves no trace" {
  with_server(() => {
    at = office()
    for (from_category, to_category, amount, status, code) in [
      ("salaries", "participants", "1", 422, "restricted_category"),
      ("salaries", "salaries", "1", 422, "same_category"),
      ("salaries", "rent", "1", 422, "unknown_category"),
      (`a\u0000`, "travel", "1", 422, "unknown_category"),
      ("travel", "salaries", "5000.01", 409, "insufficient_funds"),
    ] {
      refused = at.send(from_category, to_category, amount)
      expect refused.status() == status and refused.text_at("code") == code
    }

    for amount in ["0", "-1", "0.001", "1e30", "null"] {
      expect at.send("salaries", "travel", amount).text_at("field") == "amount"
    }

    for justification in ["", " \n", "\u{200b}", "a\u{0}b", "a".repeat(2_001)] {
      body = transfer_json("salaries", "travel", "1", justification)
      expect at.ann.client.post("{at.award}/transfers", body).text_at("field") == "justification"
    }

    expect at.ann.client.get("/transfers").int_at("items.size") == 0
    expect balances(at) == "participants 10000.00, salaries 85000.00, travel 5000.00"
  })
}

test "only an administrator records a transfer, and only on an award that exists" {
  with_server(() => {
    (at, body) = (office(), transfer_json("salaries", "travel", "1"))
    expect at.oz.client.post("{at.award}/transfers", body).status() == 403
    expect operator().post("{at.award}/transfers", body).status() == 403
    expect at.ann.client.post("/awards/99/transfers", body).status() == 404
  })
}

test "an approval is recorded, moves the money once, and doesn't lift the threshold" {
  with_server(() => {
    at = office()
    id = at.send("salaries", "travel", "20000").int_at("id")
    approved = reply(at.oz.client, :transfer(id), "approve", note: "Fine.")
    expect approved.text_at("status") == "approved" and approved.text_at("closed_note") == "Fine."
    expect approved.int_at("closed_by") == at.oz.id and approved.is_time_near("closed_at", 0s)

    for decision in ["approve", "deny"] {
      expect reply(at.oz.client, :transfer(id), decision).text_at("code") == "not_pending"
    }

    expect at.send("salaries", "travel", "0.01").text_at("status") == "pending"
    expect balances(at) == "participants 10000.00, salaries 65000.00, travel 25000.00"
    expect at.ann.client.get(at.award).json_at("moved") == "20000.00"
  })
}

test "a denial is final, changes no balance, and frees the money that was held" {
  with_server(() => {
    at = office()
    id = at.send("salaries", "travel", "85000").int_at("id")
    expect at.send("salaries", "travel", "1").text_at("code") == "insufficient_funds"

    expect reply(at.oz.client, :transfer(id), "deny").text_at("status") == "denied"
    expect reply(at.oz.client, :transfer(id), "approve").status() == 409
    expect balances(at) == "participants 10000.00, salaries 85000.00, travel 5000.00"
    expect at.send("salaries", "travel", "1").text_at("status") == "applied"
  })
}

test "only the award's own officer replies, and only to a pending transfer" {
  with_server(() => {
    (at, pat) = (office(), add_person("pat", "officer"))
    applied = at.send("salaries", "travel", "10000").int_at("id")
    pending = at.send("salaries", "travel", "1").int_at("id")

    expect reply(at.ann.client, :transfer(pending), "approve").status() == 403
    expect reply(operator(), :transfer(pending), "approve").status() == 403
    expect reply(pat.client, :transfer(pending), "approve").body
      == reply(pat.client, :transfer(99), "approve").body
    expect reply(pat.client, :transfer(pending), "approve").status() == 404
    expect reply(at.oz.client, :transfer(pending), "maybe").status() == 400
    expect reply(at.oz.client, :transfer(applied), "deny").text_at("code") == "not_pending"
    expect balances(at) == "participants 10000.00, salaries 75000.00, travel 15000.00"
  })
}

// Transfer 1, of 12,000 from salaries to travel, still waits after a cut. Salaries has 20,000 and
// travel 15,000.
fn office_with_a_pending_transfer() -> Office {
  at = office(scene.categories_with_equipment)
  _ = at.send("salaries", "travel", "12000")
  _ = at.send("salaries", "travel", "10000")
  at.enact("Mod 1", [scene.change("salaries", "-50000")])
  at
}

test "a reply's note may have 2,000 characters, however many bytes they take" {
  with_server(() => {
    (at, longest) = (office_with_a_pending_transfer(), "é".repeat(2_000))
    refused = reply(at.oz.client, :transfer(1), "approve", note: "{longest}é")
    expect refused.status() == 400 and refused.text_at("field") == "note"

    keyed = at.oz.client.with_header("idempotency-key", "yes")
    approved = reply(keyed, :transfer(1), "approve", note: longest)
    expect approved.text_at("status") == "approved" and approved.text_at("closed_note") == longest
    expect balance(at, "salaries") == "8000.00" and balance(at, "travel") == "27000.00"
  })
}

test "a replaced officer who repeats a reply under its key gets the same answer, and nothing else" {
  with_server(() => {
    (at, yan) = (office_with_a_pending_transfer(), add_person("yan", "officer"))
    (keyed, note) = (at.oz.client.with_header("idempotency-key", "yes"), "é".repeat(2_000))
    first = reply(keyed, :transfer(1), "approve", note)
    before = balances(at)
    expect scene.name_officer(at, yan.id).status() == 204

    again = reply(keyed, :transfer(1), "approve", note)
    expect again.status() == 200 and again.body == first.body
    expect reply(at.oz.client, :transfer(1), "approve", note).status() == 404
    expect at.oz.client.get("/transfers/1").status() == 404
    expect balances(at) == before
  })
}
