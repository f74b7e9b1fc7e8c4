// Withdrawing a pending transfer or amendment.
import error
import json
import keys
import server/http
import server/scenarios { wait }
import ./fields { require_no_fields }
import ./scene {
  Item, add_person, all_shown, balances, categories, change, held, office, office_with_two_awards,
  reply, with_server, withdraw,
}

with scenarios
with Keys, keys.KeyChecks = scene.test_keys()

test "withdrawing a pending transfer frees its money, and it can't then be approved" {
  with_server(() => {
    (at, bo) = (office(), add_person("bo", "administrator"))
    id = at.send("salaries", "travel", "85000").int_at("id")
    expect withdraw(at.oz.client, :transfer(id)).status() == 403

    withdrawn = withdraw(bo.client, :transfer(id))
    expect withdrawn.text_at("status") == "withdrawn" and withdrawn.int_at("closed_by") == bo.id
    expect reply(at.oz.client, :transfer(id), "approve").text_at("code") == "not_pending"
    expect balances(at) == "participants 10000.00, salaries 85000.00, travel 5000.00"

    applied = at.send("salaries", "travel", "1").int_at("id")
    expect withdraw(bo.client, :transfer(applied)).text_at("code") == "not_pending"
  })
}

test "only an administrator withdraws an amendment, and its reference can then be approved" {
  with_server(() => {
    at = office()
    id = at.amend("Mod 1", [change("salaries", "-1000")]).int_at("id")
    expect withdraw(at.oz.client, :amendment(id)).status() == 403
    withdrawn = withdraw(at.ann.client, :amendment(id))
    expect withdrawn.text_at("status") == "withdrawn" and withdrawn.int_at("closed_by") == at.ann.id
    expect held(at, "salaries") == "0.00"
    at.enact("Mod 1", [change("salaries", "-1000")])
  })
}

test "a withdrawal that's repeated under its key gets the same answer, and otherwise 409" {
  with_server(() => {
    at = office()
    _ = at.send("salaries", "travel", "10000")
    transfer = at.send("travel", "salaries", "1").int_at("id")
    amendment = at.amend("Mod 1", [change("travel", "1")]).int_at("id")
    for item in [Item.transfer(transfer), :amendment(amendment)] {
      keyed = at.ann.client.with_header("idempotency-key", item.path())
      (first, again) = (withdraw(keyed, item), withdraw(keyed, item))
      expect first.status() == 200 and first.text_at("status") == "withdrawn"
      expect again.status() == 200 and again.body == first.body
      expect scene.refusal(withdraw(at.ann.client, item)) == "409 not_pending"
    }
  })
}

// ## A withdrawal's body

test "a withdrawal with a note is refused, and its money stays held" {
  with_server(() => {
    (at, note) = (office(), `{"note":"Entered twice."}`)
    transfer = Item.transfer(at.send("salaries", "travel", "12000").int_at("id"))
    expect withdraw(at.ann.client, transfer, note).status() == 400
    expect at.show(transfer).text_at("status") == "pending"
    expect categories(at)[1] == "salaries 85000.00 0.00 85000.00 12000.00"
    expect withdraw(at.ann.client, transfer, `{}`).status() == 200
    expect categories(at)[1] == "salaries 85000.00 0.00 85000.00 0.00"

    amendment = Item.amendment(at.amend("Mod 1", [change("travel", "1")]).int_at("id"))
    expect withdraw(at.ann.client, amendment, note).status() == 400
    expect withdraw(at.ann.client, amendment).status() == 200
  })
}

test "a withdrawal takes no body or an empty object, and any other changes nothing" {
  with_server(() => {
    at = office_with_two_awards()
    wait(10s)
    (ann, before) = (at.ann.client, all_shown(at))
    odd: List<Text> = [
      "null",
      "[]",
      `""`,
      `{"note":null}`,
      `{"":{}}`,
      " ",
      `{`,
      `{}{}`,
      "note=Twice.",
    ]
    for item in [Item.transfer(2), :amendment(2)] {
      for body in odd {
        for kind in [scenarios.BodyType.json, :form, :text] {
          expect ann.post("{item.path()}/withdraw", body, kind).status() == 400
        }
      }
    }

    expect all_shown(at) == before
    for (id, body) in [(2, ""), (4, " \{ }\n")] {
      for item in [Item.transfer(id), :amendment(id)] {
        expect withdraw(ann, item, body).text_at("status") == "withdrawn"
      }
    }
  })
}

test "of all JSON, a withdrawal takes just the empty object" (sample: json.Sample) {
  text = json.encode(sample.tree())
  body = http.Body { bytes: text.bytes }
  if text == `{}` {
    require_no_fields(body)
  } else {
    expect require_no_fields(body) fails error.Error { status: 400, .. }
  }
}
