// Paging through the lists, and filtering them.
import json
import keys
import server/scenarios { TestClient }
import ./scene { Office, add_person, office, office_with_two_awards, with_server, withdraw }

with scenarios
with Keys, keys.KeyChecks = scene.test_keys()

// ## Pages

// The ids on each page of a list. `path` ends where another parameter can follow.
fn pages(client: TestClient, path: Str) -> List<List<Int>> {
  var found = List<List<Int>>(), page = client.get(path)
  loop {
    found.push(List.filled_by(page.int_at("items.size"), index => page.int_at("items.{index}.id")))
    next = json.parse(page.body).at("next").opt_text() else return found
    page = client.get("{path}after={next.percent_encode()}")
  }
}

test "a list has 100 items, and the rest are on the next page" {
  with_server(() => {
    at = office()
    ids = List.filled_by(101, _ => at.send("salaries", "travel", "1").int_at("id"))
    expect pages(at.ann.client, "/transfers?") == [copy ids[..100], copy ids[100..]]
  })
}

test "every page keeps to the filter, and to what the caller may see" {
  with_server(() => {
    (at, pat) = (office(), add_person("pat", "officer"))
    _ = add_person("quin", "officer")

    // Oz has the odd awards and Pat the even ones. Each gets an applied transfer, then a pending
    // one.
    for officer in [pat, at.oz, pat, at.oz] { _ = scene.add_award(at.ann, officer) }
    for id in 1..=5 {
      for amount in ["1", "20000"] {
        body = scene.transfer_json("salaries", "travel", amount)
        _ = at.ann.client.post("/awards/{id}/transfers", body)
      }
    }

    expect pages(at.ann.client, "/awards?limit=2&") == [[1, 2], [3, 4], [5]]
    expect pages(at.oz.client, "/awards?limit=2&") == [[1, 3], [5]]
    expect pages(at.oz.client, "/transfers?limit=4&") == [[1, 2, 5, 6], [9, 10]]
    expect pages(at.oz.client, "/transfers?status=pending&limit=2&") == [[2, 6], [10]]
    expect pages(pat.client, "/transfers?award_id=2&limit=1&") == [[3], [4]]
    expect pages(at.ann.client, "/officers?limit=2&") == [[2, 3], [4]]
    expect pages(scene.operator(), "/accounts?limit=3&") == [[1, 2, 3], [4]]

    // Each award also gets a withdrawn amendment, and then a pending one.
    for id in 1..=5 {
      award = Office { ..at, award: "/awards/{id}" }
      withdrawn = award.amend("Mod 1", [scene.change("travel", "1")]).int_at("id")
      _ = withdraw(at.ann.client, :amendment(withdrawn))
      _ = award.amend("Mod 1", [scene.change("travel", "1")])
    }

    expect pages(at.ann.client, "/amendments?status=withdrawn&limit=3&") == [[1, 3, 5], [7, 9]]
    expect pages(at.oz.client, "/amendments?limit=4&") == [[1, 2, 5, 6], [9, 10]]
    expect pages(at.oz.client, "/amendments?status=pending&limit=2&") == [[2, 6], [10]]
    expect pages(pat.client, "/amendments?award_id=2&limit=1&") == [[3], [4]]
    expect pat.client.get("/amendments?award_id=1").int_at("items.size") == 0

    // Nor does an administrator's cursor show an officer any more.
    next = at.ann.client.get("/awards?limit=2").text_at("next")
    borrowed = pat.client.get("/awards?after={next.percent_encode()}")
    expect borrowed.int_at("items.size") == 1 and borrowed.int_at("items.0.id") == 4
    expect pat.client.get("/awards?after=nonsense").status() == 400
  })
}

// ## Filters

test "transfers are listed by award and status, and an officer sees only their own" {
  with_server(() => {
    (at, pat) = (office(), add_person("pat", "officer"))
    other = scene.add_award(at.ann, pat)
    _ = at.send("salaries", "travel", "10000")
    _ = at.send("salaries", "travel", "1")
    elsewhere = other.send("salaries", "travel", "1")
    expect elsewhere.text_at("status") == "applied"

    expect at.ann.client.get("/transfers").int_at("items.size") == 3
    expect at.ann.client.get("/transfers?award_id=1").int_at("items.size") == 2
    expect at.oz.client.get("/transfers?status=pending").int_at("items.0.id") == 2
    expect pat.client.get("/transfers").int_at("items.size") == 1
    expect pat.client.get("/transfers?award_id=1").int_at("items.size") == 0
    expect pat.client.get("/transfers/1").status() == 404
  })
}

// Each parameter that's right, with its name and the ids that it lets through.
const right_parameters: List<(Text, Text, List<Int>)> = [
  ("award_id=1", "award_id", [1, 2]),
  ("award%5Fid=%32", "award_id", [3, 4]),
  ("status=pending", "status", [2, 4]),
  ("status=denied", "status", []),
  ("limit=100", "limit", [1, 2, 3, 4]),
  ("after=", "after", [1, 2, 3, 4]),
]

// Each name with a character missing, doubled or in capitals, and other ways to get a filter wrong.
fn wrong_parameters() -> List<Text> {
  var wrong: List<Text> = ["=1", "1", "x=", "limit=", "%ff=1", "%=1", "?award_id=1", "award_id%3D1"]
  for (name, value) in [("award_id", "1"), ("status", "pending"), ("limit", "1"), ("after", "")] {
    for at in 0..name.size {
      wrong.push("{name[..at]}{name[at + 1..]}={value}")
      wrong.push("{name[..at + 1]}{name[at..]}={value}")
    }

    wrong += ["{name.upper_ascii()}={value}", "{name}[]={value}", "{name}+={value}"]
  }

  for name in ["award_id", "status"] {
    for rest in ["", "=", "=+", "=%20", "=%00", "=null", "=all", "=1,2", "=1;status=pending"] {
      wrong.push("{name}{rest}")
    }
  }

  wrong
}

test "a list keeps to every parameter that it's sent, or else refuses the request" {
  with_server(() => {
    (ann, list) = (office_with_two_awards().ann.client, each("/transfers", "/amendments"))
    for (one, name, ids) in right_parameters {
      for (other, other_name, other_ids) in right_parameters {
        path = "{list}?{one}&{other}&"

        // An empty `after` counts as left out, so that one isn't given twice.
        if name == other_name and name != "after" {
          expect ann.get(path).status() == 400
        } else {
          expect pages(ann, path) == [ids.filter(id => other_ids.has(id))]
        }
      }
    }

    for wrong in wrong_parameters() {
      for query in [wrong, "{wrong}&limit=5", "award_id=1&{wrong}"] {
        expect ann.get("{list}?{query}").status() == 400
      }
    }
  })
}

test "a mistyped or empty filter is refused, for an officer as for an administrator" {
  with_server(() => {
    at = office_with_two_awards()
    for client in [at.ann.client, at.oz.client] {
      for query in ["award=1", "award_id=", "status=", "state=pending"] {
        expect client.get("/transfers?{query}").status() == 400
        expect client.get("/amendments?{query}").status() == 400
      }
    }
  })
}

test "a list takes all four of its parameters at once" {
  with_server(() => {
    at = office()
    for amount in ["1", "1", "12000", "1", "1"] { _ = at.send("salaries", "travel", amount) }
    expect pages(at.ann.client, "/transfers?award_id=1&status=applied&limit=3&") == [[1, 2, 4], [5]]
  })
}

test "the other routes ignore a parameter that they don't know" {
  with_server(() => {
    at = office_with_two_awards()
    for path in ["/awards", "/awards/1", "/officers", "/transfers/1", "/amendments/1"] {
      expect at.ann.client.get("{path}?award=1&status=").status() == 200
    }
  })
}

test "the refusal of another parameter names just those that a list takes" {
  with_server(() => {
    refused = office().ann.client.get("/transfers?filter=1")
    expect refused.status() == 400 and refused.text_at("field") == "filter"
    [.., last] = parameter_names else panic("a list has parameters")
    others = parameter_names[..parameter_names.size - 1].join(", ")
    expect refused.text_at("error").ends_with("only takes {others} and {last}")
  })
}
