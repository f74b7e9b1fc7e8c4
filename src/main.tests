// Tests of all the routes together.
import json
import keys
import server/access_test { Customer }
import server/scenarios { TestClient, anonymous, checkpoint, kill, start, wait }
import server/two_worlds
import ./scene { Item, Office, add_person, office, reply, with_server, withdraw }

with scenarios
with Keys, keys.KeyChecks = scene.test_keys()

// ## A plain model, from SPEC.md and NOTES.md
// It counts in whole dollars, on the award that `office` opens. Only an amendment can add vessels.

type Pot = participants | salaries | travel | vessels

// Sizes that reach the threshold and empty a category in a few steps.
table Sum | dollars: Int {
  small   | 1
  half    | 5_000
  tenth   | 10_000
  large   | 40_000
}

type Ending = approved | denied | withdrawn

// An amendment changes up to two categories, and may add vessels with no money.
data Draft {
  is_cut: Bool = false,
  first: (Pot, Sum)? = none,
  second: (Pot, Sum)? = none,
  vessels_are_restricted: Bool? = none,
  restrict: Pots = [],
}

type Pots = List<Pot> where it.size <= 2

// Ways to type a notice's reference, before its number. They all look alike.
table Spelling | prefix: Str {
  plain        | "Mod "
  capitals     | "MOD "
  run_together | "mod"
  odd_spaces   | "M\u{200b}od\u{a0} "
}

// `enact` is an amendment that's approved at once, and `restrict` is one that does nothing else.
// `resend` adds a dollar under a reference that may have been used.
type Action =
  | send(Pot, Pot, Sum)
  | approve(u8)
  | deny(u8)
  | withdraw(u8)
  | amend(Draft)
  | enact(Draft)
  | restrict(Pot)
  | resend(u8, Spelling)
  | end_amendment(Ending)
  | crash

type Actions = List<Action> where it.size <= 32

data Entry { source: Pot, target: Pot, dollars: Int, status: Text }
data Amended { number: Int, draft: Draft, status: Text }
data Model { entries: List<Entry> = [], amendments: List<Amended> = [] }

fn Draft.lines(self) -> List<(Pot, Int)> {
  var lines = List<(Pot, Sum)>()
  if @first is some(line) { lines.push(line) }
  if @second is some(line) { lines.push(line) }
  lines.map(((pot, sum)) => (pot, if @is_cut { -sum.dollars } else { sum.dollars }))
}

// The net of a category's lines in the amendments that have this status.
fn Model.amended(self, pot: Pot, status: Str) -> Int {
  @amendments
    .filter(amended => amended.status == status)
    .flat_map(amended => amended.draft.lines())
    .sum(((named, dollars)) => if named == pot { dollars } else { 0 })
}

fn Model.award_total(self) -> Int { 100_000 + Pot.all.sum(pot => @amended(pot, "approved")) }

// Whether an amendment that has this status names the category in its `restrict`.
fn Model.restricts(self, pot: Pot, status: Str) -> Bool {
  @amendments.any(amended => amended.status == status and amended.draft.restrict.has(pot))
}

// It's none if the award has no such category.
fn Model.is_restricted(self, pot: Pot) -> Bool? {
  if @restricts(pot, "approved") { return true }
  if pot != :vessels { return pot == :participants }
  @amendments
    .filter(amended => amended.status == "approved")
    .filter_map(amended => amended.draft.vessels_are_restricted)
    .first()
}

fn Model.total(self, is_counted: fn(Entry) -> Bool) -> Int {
  @entries.filter(is_counted).sum(entry => entry.dollars)
}

fn Entry.has_moved(self) -> Bool { @status == "applied" or @status == "approved" }

fn Model.balance(self, pot: Pot) -> Int {
  [10_000, 85_000, 5_000, 0][Int(pot)]
    + @amended(pot, "approved")
    + @total(entry => entry.has_moved() and entry.target == pot)
    - @total(entry => entry.has_moved() and entry.source == pot)
}

fn Model.held(self, pot: Pot) -> Int {
  @total(entry => entry.status == "pending" and entry.source == pot)
    - min(@amended(pot, "pending"), 0)
}

// Each of these returns the HTTP status that the server should give.
fn Model.send(edit self, source: Pot, target: Pot, dollars: Int) -> Int {
  if @is_restricted(source) is none or @is_restricted(target) != some(false) { return 422 }
  if source == target { return 422 }
  if dollars > @balance(source) - @held(source) { return 409 }
  if @restricts(target, "pending") { return 409 }
  is_past = 10 * (@total(Entry.has_moved) + dollars) > @award_total()
  status = if is_past { "pending" } else { "applied" }
  @entries.push(Entry { source, target, dollars, status })
  201
}

fn Model.close(edit self, id: Int, status: Str) -> Int {
  edit entry = @entries.get(id - 1) else return 404
  if entry.status != "pending" { return 409 }
  entry.status = status
  200
}

// Returns every refusal that fits, since the server may give any of them.
fn Model.amend(edit self, number: Int, draft: Draft) -> List<Text> {
  lines = draft.lines()
  adds_twin = draft.vessels_are_restricted is not none and @is_restricted(:vessels) is not none
  restrict = draft.restrict
  is_awaited = @entries.any(entry => entry.status == "pending" and restrict.has(entry.target))
  is_counted = @amendments.any(amended => amended.status == "approved" and amended.number == number)
  reasons: List<(Text, Bool)> = [
    ("duplicate_reference", is_counted),
    ("unknown_category", lines.any(((pot, _)) => @is_restricted(pot) is none)),
    ("duplicate_category", adds_twin or (lines.size == 2 and lines[0].0 == lines[1].0)),
    ("total_out_of_range", @award_total() + lines.sum(line => line.1) <= 0),
    ("insufficient_funds", lines.any(((pot, dollars)) => -dollars > @balance(pot) - @held(pot))),
    ("amendment_pending", @amendments.any(amended => amended.status == "pending")),
    ("unknown_category", restrict.any(pot => @is_restricted(pot) is none)),
    ("duplicate_category", restrict.size == 2 and restrict[0] == restrict[1]),
    ("already_restricted", restrict.any(pot => @is_restricted(pot) == some(true))),
    ("transfer_pending", is_awaited),
  ]

  codes = reasons.filter(reason => reason.1).map(reason => reason.0)
  if codes.is_empty() {
    @amendments.push(Amended { number, draft, status: "pending" })
  }

  codes
}

// Its reference has a new number, unless it's given one.
fn try_amendment(at: Office, edit model: Model, draft: Draft, typed: (Int, Spelling)? = none) {
  (number, spelling) = typed else (model.amendments.size, Spelling.plain)
  changes = draft.lines().map(((pot, dollars)) => scene.change(pot.name, "{dollars}"))
  var added = List<Text>()
  if draft.vessels_are_restricted is some(is_restricted) {
    added.push(scene.new_category("vessels", "0", is_restricted))
  }

  names = draft.restrict.map(pot => Text(pot.name))
  sent = at.amend("{spelling.prefix}{number}", changes, added, restrict: names)
  if changes.is_empty() and added.is_empty() and names.is_empty() {
    expect sent.status() == 400
    return
  }

  codes = model.amend(number, draft)
  expect if codes.is_empty() { sent.status() == 201 } else { codes.has(sent.text_at("code")) }
}

// Tries to end the last amendment, which is the only one that may be pending.
fn end_amendment(at: Office, edit model: Model, ending: Ending) {
  id = model.amendments.size
  status = match ending {
    :approved => reply(at.oz.client, :amendment(id), "approve").status()
    :denied => reply(at.oz.client, :amendment(id), "deny").status()
    :withdrawn => withdraw(at.ann.client, :amendment(id)).status()
  }

  edit last = model.amendments.last() else {
    expect status == 404
    return
  }

  expect status == if last.status == "pending" { 200 } else { 409 }
  if status == 200 { last.status = ending.name }
}

// Picks a transfer's id, or the one after the last.
fn Model.pick(self, choice: u8) -> Int { Int(choice) % (@entries.size + 1) + 1 }

test "the server agrees with a plain model" (actions: Actions) {
  set_time_limit(5m)
  with_server(() => {
    at = office()
    var model = Model {}
    for action in actions {
      match action {
        :send(source, target, sum) => {
          sent = at.send(source.name, target.name, "{sum.dollars}")
          expect sent.status() == model.send(source, target, sum.dollars)
        }
        :approve(choice) => {
          id = model.pick(choice)
          expect reply(at.oz.client, :transfer(id), "approve").status()
            == model.close(id, "approved")
        }
        :deny(choice) => {
          id = model.pick(choice)
          expect reply(at.oz.client, :transfer(id), "deny").status() == model.close(id, "denied")
        }
        :withdraw(choice) => {
          id = model.pick(choice)
          withdrawn = withdraw(at.ann.client, :transfer(id))
          expect withdrawn.status() == model.close(id, "withdrawn")
        }
        :amend(draft) => try_amendment(at, edit model, draft)
        :enact(draft) => {
          try_amendment(at, edit model, draft)
          end_amendment(at, edit model, :approved)
        }
        :restrict(pot) => try_amendment(at, edit model, Draft { restrict: [pot] })
        :resend(choice, spelling) => {
          number = Int(choice) % (model.amendments.size + 1)
          try_amendment(at, edit model, Draft { first: (:travel, :small) }, (number, spelling))
        }
        :end_amendment(ending) => end_amendment(at, edit model, ending)
        :crash => {
          kill()
          start([])
        }
      }

      expect_same(at, model)
    }
  })
}

fn expect_same(at: Office, model: Model) {
  award = at.ann.client.get(at.award)
  expect award.json_at("moved") == "{model.total(Entry.has_moved)}.00"
  expect award.json_at("total") == "{model.award_total()}.00"
  expect award.json_at("original_total") == "100000.00"
  pots = Pot.all.filter(pot => model.is_restricted(pot) is not none)
  expect award.int_at("categories.size") == pots.size
  for pot in pots {
    expect award.json_at("categories.{Int(pot)}.amended") == "{model.amended(pot, "approved")}.00"
    expect award.json_at("categories.{Int(pot)}.balance") == "{model.balance(pot)}.00"
    expect award.json_at("categories.{Int(pot)}.held") == "{model.held(pot)}.00"
    expect award.json_at("categories.{Int(pot)}.is_restricted")
      == "{model.is_restricted(pot) == some(true)}"
  }

  listed = at.ann.client.get("/transfers")
  expect listed.int_at("items.size") == model.entries.size
  for index, entry in model.entries {
    expect listed.text_at("items.{index}.status") == entry.status
  }

  amendments = at.ann.client.get("/amendments")
  expect amendments.int_at("items.size") == model.amendments.size
  for index, amended in model.amendments {
    expect amendments.text_at("items.{index}.status") == amended.status
    expect amendments.json_at("items.{index}.restrict")
      == json.encode(amended.draft.restrict.map(pot => Text(pot.name)))
  }
}

// ## Pages

// The ids on each page of a list. `path` ends where another parameter can follow.
fn pages(client: TestClient, path: Str) -> List<List<Int>> {
  var found = List<List<Int>>(), page = client.get(path)
  loop {
    found.push(List.filled_by(page.int_at("items.size"), index => page.int_at("items.{index}.id")))
    next = json.parse(page.body).at("next").opt_text() else return found
    page = client.get("{path}after={next.percent_encode()}")
  }
}

test "a list has 100 items, and the rest are on the next page" {
  with_server(() => {
    at = office()
    ids = List.filled_by(101, _ => at.send("salaries", "travel", "1").int_at("id"))
    expect pages(at.ann.client, "/transfers?") == [copy ids[..100], copy ids[100..]]
  })
}

test "every page keeps to the filter, and to what the caller may see" {
  with_server(() => {
    (at, pat) = (office(), add_person("pat", "officer"))
    _ = add_person("quin", "officer")

    // Oz has the odd awards and Pat the even ones. Each gets an applied transfer, then a pending
    // one.
    for officer in [pat, at.oz, pat, at.oz] { _ = scene.add_award(at.ann, officer) }
    for id in 1..=5 {
      for amount in ["1", "20000"] {
        body = scene.transfer_json("salaries", "travel", amount)
        _ = at.ann.client.post("/awards/{id}/transfers", body)
      }
    }

    expect pages(at.ann.client, "/awards?limit=2&") == [[1, 2], [3, 4], [5]]
    expect pages(at.oz.client, "/awards?limit=2&") == [[1, 3], [5]]
    expect pages(at.oz.client, "/transfers?limit=4&") == [[1, 2, 5, 6], [9, 10]]
    expect pages(at.oz.client, "/transfers?status=pending&limit=2&") == [[2, 6], [10]]
    expect pages(pat.client, "/transfers?award_id=2&limit=1&") == [[3], [4]]
    expect pages(at.ann.client, "/officers?limit=2&") == [[2, 3], [4]]
    expect pages(scene.operator(), "/accounts?limit=3&") == [[1, 2, 3], [4]]

    // Each award also gets a withdrawn amendment, and then a pending one.
    for id in 1..=5 {
      award = Office { ..at, award: "/awards/{id}" }
      withdrawn = award.amend("Mod 1", [scene.change("travel", "1")]).int_at("id")
      _ = withdraw(at.ann.client, :amendment(withdrawn))
      _ = award.amend("Mod 1", [scene.change("travel", "1")])
    }

    expect pages(at.ann.client, "/amendments?status=withdrawn&limit=3&") == [[1, 3, 5], [7, 9]]
    expect pages(at.oz.client, "/amendments?limit=4&") == [[1, 2, 5, 6], [9, 10]]
    expect pages(at.oz.client, "/amendments?status=pending&limit=2&") == [[2, 6], [10]]
    expect pages(pat.client, "/amendments?award_id=2&limit=1&") == [[3], [4]]
    expect pat.client.get("/amendments?award_id=1").int_at("items.size") == 0

    // Nor does an administrator's cursor show an officer any more.
    next = at.ann.client.get("/awards?limit=2").text_at("next")
    borrowed = pat.client.get("/awards?after={next.percent_encode()}")
    expect borrowed.int_at("items.size") == 1 and borrowed.int_at("items.0.id") == 4
    expect pat.client.get("/awards?after=nonsense").status() == 400
  })
}

// ## Filters

// Each award gets a withdrawn transfer and amendment, and then pending ones. So in either list, 1
// and 2 are the first award's, and 2 and 4 are pending.
fn office_with_two_awards() -> Office {
  first = office()
  for at in [first, scene.add_award(first.ann, first.oz)] {
    for is_withdrawn in [true, false] {
      id = at.send("salaries", "travel", "20000").int_at("id")
      _ = at.amend("Mod 1", [scene.change("travel", "1")])
      if not is_withdrawn { continue }
      for item in [Item.transfer(id), :amendment(id)] { _ = withdraw(at.ann.client, item) }
    }
  }

  first
}

// Each parameter that's right, with its name and the ids that it lets through.
const right_parameters: List<(Text, Text, List<Int>)> = [
  ("award_id=1", "award_id", [1, 2]),
  ("award%5Fid=%32", "award_id", [3, 4]),
  ("status=pending", "status", [2, 4]),
  ("status=denied", "status", []),
  ("limit=100", "limit", [1, 2, 3, 4]),
  ("after=", "after", [1, 2, 3, 4]),
]

// Each name with a character missing, doubled or in capitals, and other ways to get a filter wrong.
fn wrong_parameters() -> List<Text> {
  var wrong: List<Text> = ["=1", "1", "x=", "limit=", "%ff=1", "%=1", "?award_id=1", "award_id%3D1"]
  for (name, value) in [("award_id", "1"), ("status", "pending"), ("limit", "1"), ("after", "")] {
    for at in 0..name.size {
      wrong.push("{name[..at]}{name[at + 1..]}={value}")
      wrong.push("{name[..at + 1]}{name[at..]}={value}")
    }

    wrong += ["{name.upper_ascii()}={value}", "{name}[]={value}", "{name}+={value}"]
  }

  for name in ["award_id", "status"] {
    for rest in ["", "=", "=+", "=%20", "=%00", "=null", "=all", "=1,2", "=1;status=pending"] {
      wrong.push("{name}{rest}")
    }
  }

  wrong
}

test "a list keeps to every parameter that it's sent, or else refuses the request" {
  with_server(() => {
    (ann, list) = (office_with_two_awards().ann.client, each("/transfers", "/amendments"))
    for (one, name, ids) in right_parameters {
      for (other, other_name, other_ids) in right_parameters {
        path = "{list}?{one}&{other}&"

        // An empty `after` counts as left out, so that one isn't given twice.
        if name == other_name and name != "after" {
          expect ann.get(path).status() == 400
        } else {
          expect pages(ann, path) == [ids.filter(id => other_ids.has(id))]
        }
      }
    }

    for wrong in wrong_parameters() {
      for query in [wrong, "{wrong}&limit=5", "award_id=1&{wrong}"] {
        expect ann.get("{list}?{query}").status() == 400
      }
    }
  })
}

test "the other routes still ignore a parameter that they don't know" {
  with_server(() => {
    at = office_with_two_awards()
    for path in ["/awards", "/awards/1", "/officers", "/transfers/1", "/amendments/1"] {
      expect at.ann.client.get("{path}?award=1&status=").status() == 200
    }
  })
}

// ## Bodies

// All that the routes show of the two awards.
fn all_shown(at: Office) -> List<Text> {
  ["/awards", "/awards/1", "/awards/2", "/transfers", "/amendments"].map(
    path => at.ann.client.get(path).body
  )
}

test "no change to an award goes through with a field that it would drop" {
  with_server(() => {
    (at, denial) = (office_with_two_awards(), `{"decision":"deny"}`)
    (ann, oz, empty) = (at.ann.client, at.oz.client, Text(`{}`))
    transfer = scene.transfer_json("salaries", "travel", "1")
    amendment = scene.amendment_json("Mod 2", [scene.change("travel", "1")], [])
    officer = json.object().put("officer_id", at.oz.id).finish()
    for (client, method, path, body) in [
      (ann, "POST", "/awards", scene.award_json(at.oz.id)),
      (ann, "POST", "/awards/1/transfers", transfer),
      (oz, "POST", "/transfers/2/reply", Text(denial)),
      (oz, "POST", "/amendments/2/reply", Text(denial)),
      (ann, "POST", "/transfers/4/withdraw", empty),
      (ann, "POST", "/amendments/4/withdraw", empty),
      (ann, "POST", "/awards/1/amendments", amendment),
      (scene.operator(), "PUT", "/awards/1/officer", officer),
    ] {
      wait(10s)  // for the mail, which changes what's shown
      before = all_shown(at)
      with_reason = `{"reason":"Why."` + if body == empty { "}" } else { ",{body[1..]}" }
      expect client.call(method, path, with_reason).status() == 400 and all_shown(at) == before
      expect client.call(method, path, body).status() < 300
    }
  })
}

test "a withdrawal takes no body or an empty object, and any other changes nothing" {
  with_server(() => {
    at = office_with_two_awards()
    wait(10s)
    (ann, before) = (at.ann.client, all_shown(at))
    odd: List<Text> = [
      "null",
      "[]",
      `""`,
      `{"note":null}`,
      `{"":{}}`,
      " ",
      `{`,
      `{}{}`,
      "note=Twice.",
    ]
    for item in [Item.transfer(2), :amendment(2)] {
      for body in odd {
        for kind in [scenarios.BodyType.json, :form, :text] {
          expect ann.post("{item.path()}/withdraw", body, kind).status() == 400
        }
      }
    }

    expect all_shown(at) == before
    for (id, body) in [(2, ""), (4, " \{ }\n")] {
      for item in [Item.transfer(id), :amendment(id)] {
        expect withdraw(ann, item, body).text_at("status") == "withdrawn"
      }
    }
  })
}

// ## Access

// A sponsor's officer is the customer, and the university's administrators are the staff.
fn set_up_sponsor(name: Str) -> Customer {
  (ann, officer) = (add_person("clerk", "administrator"), add_person(name, "officer"))
  at = scene.add_award(ann, officer, title: "{name} reefs")
  body = scene.transfer_json("salaries", "travel", "11000", "A boat for {name}.")
  ids = [0, 1, 2, 3].map(_ => ann.client.post("{at.award}/transfers", body).int_at("id"))

  _ = reply(officer.client, :transfer(ids[0]), "approve")
  at.enact("Mod for {name}", [scene.change("travel", "1")], [scene.new_category(name, "1")])
  _ = at.amend("Cut for {name}", [scene.change("travel", "-1")], restrict: [name, "salaries"])
  Customer {
    people: [officer.client],
    staff: [ann.client],
    staff_only: [
      "GET /officers",
      "POST /awards",
      "POST /awards/:award_id/transfers",
      "POST /transfers/:id/withdraw",
      "POST /awards/:award_id/amendments",
      "POST /amendments/:id/withdraw",
    ],
  }
}

// This finds each route by itself, including any that's added later.
test "each route keeps sponsors apart" {
  set_time_limit(5m)
  access_test.run(with_server, set_up_sponsor, [
    // Only the operator can call these, which accounts.tests and awards.tests try.
    :untested("/accounts/*"),
    :untested("PUT /awards/:id/officer"),
  ])
}

// Ids count up, so the secret comes last. NOTES.md says what their gaps give away.
test "an officer can't tell that another sponsor's award, transfer or amendment exists" {
  set_time_limit(5m)
  two_worlds.run(with_server, worlds => {
    (at, pat) = (office(), add_person("pat", "officer"))
    _ = at.send("salaries", "travel", "20000")
    _ = at.amend("Mod 1", [scene.change("travel", "1")])
    wait(10s)
    _ = worlds.secretly(owner: pat.client, outsiders: [at.oz.client, anonymous()], () => {
      secret = scene.add_award(at.ann, pat)
      _ = secret.amend("Mod 2", [scene.change("travel", "2")])
      secret.send("salaries", "travel", "30000")
    })

    _ = reply(at.oz.client, :transfer(2), "approve")
    worlds.also_get(["/awards/2", "/awards?limit=1", "/transfers?limit=1", "/transfers?award_id=2"])
    _ = reply(at.oz.client, :amendment(2), "approve")
    worlds.also_get(["/amendments/2", "/amendments?limit=1", "/amendments?award_id=2"])
  })
}

test "an officer who has been replaced can't tell how the next one replied" {
  set_time_limit(5m)
  two_worlds.run(with_server, worlds => {
    (at, pat) = (office(), add_person("pat", "officer"))
    answered = at.send("salaries", "travel", "20000").int_at("id")
    pending = at.send("salaries", "travel", "30000").int_at("id")
    _ = reply(at.oz.client, :transfer(answered), "deny")
    expect scene.name_officer(at, pat.id).status() == 204
    _ = worlds.secretly_either(
      owner: pat.client,
      outsiders: [at.oz.client],
      () => reply(pat.client, :transfer(pending), "approve"),
      () => reply(pat.client, :transfer(pending), "deny"),
    )

    expect reply(at.oz.client, :transfer(pending), "approve").status() == 404
    expect at.oz.client.get("/transfers").int_at("items.size") == 0
    worlds.also_get(["/transfers?status=approved", "/transfers?award_id=1"])
  })
}

test "tokens are never stored or logged, and a justification goes only to its officer" {
  with_server(() => {
    (since, at) = (checkpoint(), office())
    token = scene.operator().post("/accounts/{at.oz.id}/token", "").text_at("token")
    id = at.send("salaries", "travel", "20000").int_at("id")
    expect at.send("salaries", "participants", "1").status() == 422
    amendment =
      scene.amendment_json("Mod 1", [scene.change("travel", "1")], justification: "A second year.")
    expect at.ann.client.post("{at.award}/amendments", amendment).status() == 201
    wait(10s)
    expect reply(scene.with_token("oz", token), :transfer(id), "deny").status() == 200
    since.check_places_reached(
      [
        ("a token", token),
        ("a justification", "Fieldwork moved"),
        ("an amendment's", "A second year"),
      ],
      """
        a token: nowhere
        a justification: mail to oz@example.org
        a justification: peer sql
        an amendment's: mail to oz@example.org
        an amendment's: peer sql
        """,
    )
  })
}
