// Tests of all the routes together.
import json
import keys
import server/access_test { Customer }
import server/scenarios { TestClient, anonymous, checkpoint, kill, start, wait }
import server/two_worlds
import ./scene { Office, add_person, office, reply, with_server }

with scenarios
with Keys, keys.KeyChecks = scene.test_keys()

// ## A plain model, from SPEC.md and NOTES.md
// It counts in whole dollars, on the award that `office` opens.

type Pot = participants | salaries | travel

// Sizes that reach the threshold and empty a category in a few steps.
table Sum | dollars: Int {
  small   | 1
  half    | 5_000
  tenth   | 10_000
  large   | 40_000
}

type Action = send(Pot, Pot, Sum) | approve(u8) | deny(u8) | withdraw(u8) | crash
type Actions = List<Action> where it.size <= 16

data Entry { source: Pot, target: Pot, dollars: Int, status: Text }
data Model { entries: List<Entry> = [] }

fn Model.total(self, is_counted: fn(Entry) -> Bool) -> Int {
  @entries.filter(is_counted).sum(entry => entry.dollars)
}

fn Entry.has_moved(self) -> Bool { @status == "applied" or @status == "approved" }

fn Model.balance(self, pot: Pot) -> Int {
  [10_000, 85_000, 5_000][Int(pot)]
    + @total(entry => entry.has_moved() and entry.target == pot)
    - @total(entry => entry.has_moved() and entry.source == pot)
}

fn Model.held(self, pot: Pot) -> Int {
  @total(entry => entry.status == "pending" and entry.source == pot)
}

// Each of these returns the HTTP status that the server should give.
fn Model.send(edit self, source: Pot, target: Pot, dollars: Int) -> Int {
  if target == :participants or source == target { return 422 }
  if dollars > @balance(source) - @held(source) { return 409 }
  status = if @total(Entry.has_moved) + dollars > 10_000 { "pending" } else { "applied" }
  @entries.push(Entry { source, target, dollars, status })
  201
}

fn Model.close(edit self, id: Int, status: Str) -> Int {
  edit entry = @entries.get(id - 1) else return 404
  if entry.status != "pending" { return 409 }
  entry.status = status
  200
}

// Picks a transfer's id, or the one after the last.
fn Model.pick(self, choice: u8) -> Int { Int(choice) % (@entries.size + 1) + 1 }

test "the server agrees with a plain model" (actions: Actions) {
  with_server(() => {
    at = office()
    var model = Model {}
    for action in actions {
      match action {
        :send(source, target, sum) => {
          sent = at.send(source.name, target.name, "{sum.dollars}")
          expect sent.status() == model.send(source, target, sum.dollars)
        }
        :approve(choice) => {
          id = model.pick(choice)
          expect reply(at.oz.client, id, "approve").status() == model.close(id, "approved")
        }
        :deny(choice) => {
          id = model.pick(choice)
          expect reply(at.oz.client, id, "deny").status() == model.close(id, "denied")
        }
        :withdraw(choice) => {
          id = model.pick(choice)
          withdrawn = at.ann.client.post("/transfers/{id}/withdraw", "")
          expect withdrawn.status() == model.close(id, "withdrawn")
        }
        :crash => {
          kill()
          start([])
        }
      }

      expect_same(at, model)
    }
  })
}

fn expect_same(at: Office, model: Model) {
  award = at.ann.client.get(at.award)
  expect award.json_at("moved") == "{model.total(Entry.has_moved)}.00"
  for pot in Pot.all {
    expect award.json_at("categories.{Int(pot)}.balance") == "{model.balance(pot)}.00"
    expect award.json_at("categories.{Int(pot)}.held") == "{model.held(pot)}.00"
  }

  listed = at.ann.client.get("/transfers")
  expect listed.int_at("items.size") == model.entries.size
  for index, entry in model.entries {
    expect listed.text_at("items.{index}.status") == entry.status
  }
}

// ## Pages

// The ids on each page of a list. `path` ends where another parameter can follow.
fn pages(client: TestClient, path: Str) -> List<List<Int>> {
  var found = List<List<Int>>(), page = client.get(path)
  loop {
    found.push(List.filled_by(page.int_at("items.size"), index => page.int_at("items.{index}.id")))
    next = json.parse(page.body).at("next").opt_text() else return found
    page = client.get("{path}after={next.percent_encode()}")
  }
}

test "a list has 100 items, and the rest are on the next page" {
  with_server(() => {
    at = office()
    ids = List.filled_by(101, _ => at.send("salaries", "travel", "1").int_at("id"))
    expect pages(at.ann.client, "/transfers?") == [copy ids[..100], copy ids[100..]]
  })
}

test "every page keeps to the filter, and to what the caller may see" {
  with_server(() => {
    (at, pat) = (office(), add_person("pat", "officer"))
    _ = add_person("quin", "officer")

    // Oz has the odd awards and Pat the even ones. Each gets an applied transfer, then a pending
    // one.
    for officer in [pat, at.oz, pat, at.oz] { _ = scene.add_award(at.ann, officer) }
    for id in 1..=5 {
      for amount in ["1", "20000"] {
        body = scene.transfer_json("salaries", "travel", amount)
        _ = at.ann.client.post("/awards/{id}/transfers", body)
      }
    }

    expect pages(at.ann.client, "/awards?limit=2&") == [[1, 2], [3, 4], [5]]
    expect pages(at.oz.client, "/awards?limit=2&") == [[1, 3], [5]]
    expect pages(at.oz.client, "/transfers?limit=4&") == [[1, 2, 5, 6], [9, 10]]
    expect pages(at.oz.client, "/transfers?status=pending&limit=2&") == [[2, 6], [10]]
    expect pages(pat.client, "/transfers?award_id=2&limit=1&") == [[3], [4]]
    expect pages(at.ann.client, "/officers?limit=2&") == [[2, 3], [4]]
    expect pages(scene.operator(), "/accounts?limit=3&") == [[1, 2, 3], [4]]

    // Nor does an administrator's cursor show an officer any more.
    next = at.ann.client.get("/awards?limit=2").text_at("next")
    borrowed = pat.client.get("/awards?after={next.percent_encode()}")
    expect borrowed.int_at("items.size") == 1 and borrowed.int_at("items.0.id") == 4
    expect pat.client.get("/awards?after=nonsense").status() == 400
  })
}

// ## Access

// A sponsor's officer is the customer, and the university's administrators are the staff.
fn set_up_sponsor(name: Str) -> Customer {
  (ann, officer) = (add_person("clerk", "administrator"), add_person(name, "officer"))
  award = ann.client.post("/awards", scene.award_json(officer.id).replace("Coral", name))
  body = scene.transfer_json("salaries", "travel", "11000", "A boat for {name}.")
  ids = [0, 1, 2, 3].map(_ => {
    ann.client.post("/awards/{award.int_at("id")}/transfers", body).int_at("id")
  })

  _ = reply(officer.client, ids[0], "approve")
  at = Office { ann, oz: officer, award: "/awards/{award.int_at("id")}" }
  at.enact("Mod for {name}", [scene.change("travel", "1")], [scene.new_category(name, "1")])
  _ = at.amend("Cut for {name}", [scene.change("travel", "-1")])
  Customer {
    people: [officer.client],
    staff: [ann.client],
    staff_only: [
      "GET /officers",
      "POST /awards",
      "POST /awards/:award_id/transfers",
      "POST /transfers/:id/withdraw",
      "POST /awards/:award_id/amendments",
      "POST /amendments/:id/withdraw",
    ],
  }
}

// This finds each route by itself, including any that's added later.
test "each route keeps sponsors apart" {
  set_time_limit(5m)
  access_test.run(with_server, set_up_sponsor, [
    // Only the operator can call these, which accounts.tests and awards.tests try.
    :untested("/accounts/*"),
    :untested("PUT /awards/:id/officer"),
  ])
}

// Ids count up, so the secret comes last. NOTES.md says what their gaps give away.
test "an officer can't tell that another sponsor's award or transfer exists" {
  set_time_limit(5m)
  two_worlds.run(with_server, worlds => {
    (at, pat) = (office(), add_person("pat", "officer"))
    _ = at.send("salaries", "travel", "20000")
    wait(10s)
    _ = worlds.secretly(owner: pat.client, outsiders: [at.oz.client, anonymous()], () => {
      award = scene.add_award(at.ann, pat)
      at.ann.client.post("{award}/transfers", scene.transfer_json("salaries", "travel", "30000"))
    })

    _ = reply(at.oz.client, 2, "approve")
    worlds.also_get(["/awards/2", "/awards?limit=1", "/transfers?limit=1", "/transfers?award_id=2"])
  })
}

test "an officer who has been replaced can't tell how the next one replied" {
  set_time_limit(5m)
  two_worlds.run(with_server, worlds => {
    (at, pat) = (office(), add_person("pat", "officer"))
    answered = at.send("salaries", "travel", "20000").int_at("id")
    pending = at.send("salaries", "travel", "30000").int_at("id")
    _ = reply(at.oz.client, answered, "deny")
    expect scene.name_officer(at, pat.id).status() == 204
    _ = worlds.secretly_either(
      owner: pat.client,
      outsiders: [at.oz.client],
      () => reply(pat.client, pending, "approve"),
      () => reply(pat.client, pending, "deny"),
    )

    expect reply(at.oz.client, pending, "approve").status() == 404
    expect at.oz.client.get("/transfers").int_at("items.size") == 0
    worlds.also_get(["/transfers?status=approved", "/transfers?award_id=1"])
  })
}

test "tokens are never stored or logged, and a justification goes only to its officer" {
  with_server(() => {
    (since, at) = (checkpoint(), office())
    token = scene.operator().post("/accounts/{at.oz.id}/token", "").text_at("token")
    id = at.send("salaries", "travel", "20000").int_at("id")
    expect at.send("salaries", "participants", "1").status() == 422
    wait(10s)
    expect reply(scene.with_token("oz", token), id, "deny").status() == 200
    since.check_places_reached([("a token", token), ("a justification", "Fieldwork moved")], """
      a token: nowhere
      a justification: mail to oz@example.org
      a justification: peer sql
      """)
  })
}
