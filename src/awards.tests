// Opening and showing awards, and replacing their officers.
import json
import keys
import tasks
import server/scenarios { anonymous, becomes_true, checkpoint, consistently, wait }
import server/test_db
import ./scene {
  Opening, add_award, add_person, award_json, equal_categories, office, operator, reply,
  with_server,
}

with scenarios
with Keys, keys.KeyChecks = scene.test_keys()

test "an award is shown as it was opened" {
  with_server(() => {
    (ann, oz) = (add_person("ann", "administrator"), add_person("oz", "officer"))
    opened = ann.client.post("/awards", award_json(oz.id))
    expect opened.status() == 201
    expect opened.body
      == `{"id":1,"title":"Coral reefs","sponsor":"NSF","total":100000.00,`
        + `"original_total":100000.00,"threshold":10000.00,"moved":0.00,"officer_id":2,"categories":[`
        + `{"name":"participants","starting":10000.00,"amended":0.00,"balance":10000.00,"held":0.00,`
        + `"is_restricted":true},`
        + `{"name":"salaries","starting":85000.00,"amended":0.00,"balance":85000.00,"held":0.00,`
        + `"is_restricted":false},`
        + `{"name":"travel","starting":5000.00,"amended":0.00,"balance":5000.00,"held":0.00,`
        + `"is_restricted":false}]}`
    expect ann.client.get("/awards/1").body == opened.body
    expect ann.client.get("/awards/2").status() == 404
  })
}

test "an award that's wrong is refused, and nothing is saved" {
  with_server(() => {
    (ann, oz) = (add_person("ann", "administrator"), add_person("oz", "officer"))
    post = award_json(oz.id)
    for (body, code) in [
      (post.replace("100000", "100000.01"), "total_mismatch"),
      (post.replace("travel", "salaries"), "duplicate_category"),
      (award_json(ann.id), "unknown_officer"),
      (award_json(99), "unknown_officer"),
    ] {
      refused = ann.client.post("/awards", body)
      expect refused.status() == 422 and refused.text_at("code") == code
    }

    for body in [
      post.replace("100000", "0"),
      post.replace("100000", "1000000000000"),
      post.replace("85000", "-85000"),
      post.replace("85000", "85000.001"),
      post.replace(`,"is_restricted":true`, ""),
    ] {
      expect ann.client.post("/awards", body).status() == 400
    }

    expect test_db.rows("select id from award").is_empty()
  })
}

test "an award with two categories that look alike is refused, whatever their restrictions" {
  with_server(() => {
    (ann, oz) = (add_person("ann", "administrator"), add_person("oz", "officer"))
    for (name, twin) in [
      ("participants", "Participants"),
      ("participants", "participants\u{200b}"),
      ("participant support", "participant\u{a0}support"),
      ("participant support", "participant  support"),
      ("participant support", "participantsupport"),
      ("caf\u{e9}", "CAFE\u{301}"),
    ] {
      for (is_restricted, is_twin_restricted) in [(true, false), (false, false), (true, true)] {
        categories: List<Opening> = [
          Opening { name: "salaries", starting: 85_000 },
          Opening { name: twin, starting: 5_000, is_restricted: is_twin_restricted },
          Opening { name, starting: 10_000, is_restricted },
        ]

        refused = ann.client.post("/awards", award_json(oz.id, categories))
        expect refused.status() == 422 and refused.text_at("code") == "duplicate_category"
      }
    }

    expect test_db.rows("select id from award").is_empty()
  })
}

test "names that differ in any other way are kept as typed, and have to be given exactly" {
  with_server(() => {
    at = office()
    names: List<Text> = [
      "Sea  Time",
      "cafe",
      "caf\u{e9}",
      "the\u{301}",
      "travel",
      "travel (foreign)",
    ]
    opened = add_award(at.ann, at.oz, equal_categories(names, 1))
    shown = at.ann.client.get(opened.award)
    for index, name in names { expect shown.text_at("categories.{index}.name") == name }

    for name in ["Travel", "Sea Time", "th\u{e9}"] {
      refused = opened.send("cafe", name, "0.01")
      expect refused.status() == 422 and refused.text_at("code") == "unknown_category"
    }

    expect opened.send("cafe", "travel", "0.01").status() == 201
  })
}

test "administrators see every award, and an officer only their own" {
  with_server(() => {
    (ann, bo) = (add_person("ann", "administrator"), add_person("bo", "administrator"))
    (oz, pat) = (add_person("oz", "officer"), add_person("pat", "officer"))
    (of_oz, of_pat) = (add_award(ann, oz).award, add_award(ann, pat).award)

    expect bo.client.get("/awards").int_at("items.size") == 2
    expect oz.client.get("/awards").int_at("items.size") == 1
    expect oz.client.get(of_oz).status() == 200 and oz.client.get(of_pat).status() == 404
    expect operator().get(of_oz).status() == 403 and anonymous().get(of_oz).status() == 401
    expect oz.client.post("/awards", award_json(oz.id)).status() == 403
  })
}

test "a new officer takes over the pending transfers, and the last one loses the award" {
  with_server(() => {
    (at, pat) = (office(), add_person("pat", "officer"))
    denied = at.send("salaries", "travel", "20000").int_at("id")
    pending = at.send("salaries", "travel", "30000").int_at("id")
    expect reply(at.oz.client, :transfer(denied), "deny").status() == 200
    wait(10s)

    (path, since) = ("{at.award}/officer", checkpoint())
    to_pat = json.object().put("officer_id", pat.id).finish()
    to_ann = json.object().put("officer_id", at.ann.id).finish()
    for person in [at.ann, at.oz, pat] { expect person.client.put(path, to_pat).status() == 403 }
    expect operator().put(path, to_ann).text_at("code") == "unknown_officer"
    expect operator().put("/awards/99/officer", to_pat).status() == 404
    expect operator().put(path, to_pat).status() == 204

    expect becomes_true(20s, () => since.outgoing_calls("MAIL pat@example.org").size == 1)
    expect consistently(20s, () => since.outgoing_calls("MAIL").size == 1)
    expect at.oz.client.get(at.award).status() == 404
    expect reply(at.oz.client, :transfer(pending), "approve").status() == 404
    expect reply(pat.client, :transfer(pending), "approve").int_at("closed_by") == pat.id
    expect pat.client.get("/transfers/{denied}").int_at("closed_by") == at.oz.id
  })
}

test "an award may have 200 categories, and not 201" {
  with_server(() => {
    (ann, oz) = (add_person("ann", "administrator"), add_person("oz", "officer"))
    names = List.filled_by(201, index => "part {index}")
    refused = ann.client.post("/awards", award_json(oz.id, equal_categories(names, 1)))
    expect refused.status() == 400 and refused.text_at("field") == "categories"
    expect test_db.rows("select id from award").is_empty()

    largest = add_award(ann, oz, equal_categories(names[..200], 1))
    expect ann.client.get(largest.award).int_at("categories.size") == 200
  })
}

test "a repeated request opens one award, and its key is good for no other" {
  with_server(() => {
    (ann, bo) = (add_person("ann", "administrator"), add_person("bo", "administrator"))
    body = award_json(add_person("oz", "officer").id)
    keyed = ann.client.with_header("idempotency-key", "reefs")
    at_once = tasks.map_index(3, _ => keyed.post("/awards", body))
    again = keyed.post("/awards", body)
    expect again.status() == 201
    expect at_once.all(answer => answer.body == again.body)

    expect keyed.post("/awards", body.replace("Coral reefs", "Kelp")).text_at("code")
      == "key_reused"
    expect ann.client.get("/awards").int_at("items.size") == 1

    // Someone else's key is their own, even if it's spelled the same.
    other = bo.client.with_header("idempotency-key", "reefs").post("/awards", body)
    expect other.int_at("id") != again.int_at("id")
  })
}
