// The server against a plain model, from SPEC.md and NOTES.md. The model counts in whole dollars,
// on the award that `office` opens. Only an amendment can add vessels.
import json
import keys
import server/scenarios { kill, start }
import ./scene { Office, office, reply, with_server, withdraw }

with scenarios
with Keys, keys.KeyChecks = scene.test_keys()

type Pot = participants | salaries | travel | vessels

// Sizes that reach the threshold and empty a category in a few steps.
table Sum | dollars: Int {
  small   | 1
  half    | 5_000
  tenth   | 10_000
  large   | 40_000
}

type Ending = approved | denied | withdrawn

// An amendment changes up to two categories, and may add vessels with no money.
data Draft {
  is_cut: Bool = false,
  first: (Pot, Sum)? = none,
  second: (Pot, Sum)? = none,
  vessels_are_restricted: Bool? = none,
  restrict: Pots = [],
}

type Pots = List<Pot> where it.size <= 2

// Ways to type a notice's reference, before its number. They all look alike.
table Spelling | prefix: Str {
  plain        | "Mod "
  capitals     | "MOD "
  run_together | "mod"
  odd_spaces   | "M\u{200b}od\u{a0} "
}

// `enact` is an amendment that's approved at once, and `restrict` is one that does nothing else.
// `resend` adds a dollar under a reference that may have been used.
type Action =
  | send(Pot, Pot, Sum)
  | approve(u8)
  | deny(u8)
  | withdraw(u8)
  | amend(Draft)
  | enact(Draft)
  | restrict(Pot)
  | resend(u8, Spelling)
  | end_amendment(Ending)
  | crash

type Actions = List<Action> where it.size <= 32

data Entry { source: Pot, target: Pot, dollars: Int, status: Text }
data Amended { number: Int, draft: Draft, status: Text }
data Model { entries: List<Entry> = [], amendments: List<Amended> = [] }

fn Draft.lines(self) -> List<(Pot, Int)> {
  var lines = List<(Pot, Sum)>()
  if @first is some(line) { lines.push(line) }
  if @second is some(line) { lines.push(line) }
  lines.map(((pot, sum)) => (pot, if @is_cut { -sum.dollars } else { sum.dollars }))
}

// The net of a category's lines in the amendments that have this status.
fn Model.amended(self, pot: Pot, status: Str) -> Int {
  @amendments
    .filter(amended => amended.status == status)
    .flat_map(amended => amended.draft.lines())
    .sum(((named, dollars)) => if named == pot { dollars } else { 0 })
}

fn Model.award_total(self) -> Int { 100_000 + Pot.all.sum(pot => @amended(pot, "approved")) }

// Whether an amendment that has this status names the category in its `restrict`.
fn Model.restricts(self, pot: Pot, status: Str) -> Bool {
  @amendments.any(amended => amended.status == status and amended.draft.restrict.has(pot))
}

// It's none if the award has no such category.
fn Model.is_restricted(self, pot: Pot) -> Bool? {
  if @restricts(pot, "approved") { return true }
  if pot != :vessels { return pot == :participants }
  @amendments
    .filter(amended => amended.status == "approved")
    .filter_map(amended => amended.draft.vessels_are_restricted)
    .first()
}

fn Model.total(self, is_counted: fn(Entry) -> Bool) -> Int {
  @entries.filter(is_counted).sum(entry => entry.dollars)
}

fn Entry.has_moved(self) -> Bool { @status == "applied" or @status == "approved" }

fn Model.balance(self, pot: Pot) -> Int {
  [10_000, 85_000, 5_000, 0][Int(pot)]
    + @amended(pot, "approved")
    + @total(entry => entry.has_moved() and entry.target == pot)
    - @total(entry => entry.has_moved() and entry.source == pot)
}

fn Model.held(self, pot: Pot) -> Int {
  @total(entry => entry.status == "pending" and entry.source == pot)
    - min(@amended(pot, "pending"), 0)
}

// Each of these returns the HTTP status that the server should give.
fn Model.send(edit self, source: Pot, target: Pot, dollars: Int) -> Int {
  if @is_restricted(source) is none or @is_restricted(target) != some(false) { return 422 }
  if source == target { return 422 }
  if dollars > @balance(source) - @held(source) { return 409 }
  if @restricts(target, "pending") { return 409 }
  is_past = 10 * (@total(Entry.has_moved) + dollars) > @award_total()
  status = if is_past { "pending" } else { "applied" }
  @entries.push(Entry { source, target, dollars, status })
  201
}

fn Model.close(edit self, id: Int, status: Str) -> Int {
  edit entry = @entries.get(id - 1) else return 404
  if entry.status != "pending" { return 409 }
  entry.status = status
  200
}

// Returns every refusal that fits, since the server may give any of them.
fn Model.amend(edit self, number: Int, draft: Draft) -> List<Text> {
  lines = draft.lines()
  adds_twin = draft.vessels_are_restricted is not none and @is_restricted(:vessels) is not none
  restrict = draft.restrict
  is_awaited = @entries.any(entry => entry.status == "pending" and restrict.has(entry.target))
  is_counted = @amendments.any(amended => amended.status == "approved" and amended.number == number)
  reasons: List<(Text, Bool)> = [
    ("duplicate_reference", is_counted),
    ("unknown_category", lines.any(((pot, _)) => @is_restricted(pot) is none)),
    ("duplicate_category", adds_twin or (lines.size == 2 and lines[0].0 == lines[1].0)),
    ("total_out_of_range", @award_total() + lines.sum(line => line.1) <= 0),
    ("insufficient_funds", lines.any(((pot, dollars)) => -dollars > @balance(pot) - @held(pot))),
    ("amendment_pending", @amendments.any(amended => amended.status == "pending")),
    ("unknown_category", restrict.any(pot => @is_restricted(pot) is none)),
    ("duplicate_category", restrict.size == 2 and restrict[0] == restrict[1]),
    ("already_restricted", restrict.any(pot => @is_restricted(pot) == some(true))),
    ("transfer_pending", is_awaited),
  ]

  codes = reasons.filter(reason => reason.1).map(reason => reason.0)
  if codes.is_empty() {
    @amendments.push(Amended { number, draft, status: "pending" })
  }

  codes
}

// Its reference has a new number, unless it's given one.
fn try_amendment(at: Office, edit model: Model, draft: Draft, typed: (Int, Spelling)? = none) {
  (number, spelling) = typed else (model.amendments.size, Spelling.plain)
  changes = draft.lines().map(((pot, dollars)) => scene.change(pot.name, "{dollars}"))
  var added = List<Text>()
  if draft.vessels_are_restricted is some(is_restricted) {
    added.push(scene.new_category("vessels", "0", is_restricted))
  }

  names = draft.restrict.map(pot => Text(pot.name))
  sent = at.amend("{spelling.prefix}{number}", changes, added, restrict: names)
  if changes.is_empty() and added.is_empty() and names.is_empty() {
    expect sent.status() == 400
    return
  }

  codes = model.amend(number, draft)
  expect if codes.is_empty() { sent.status() == 201 } else { codes.has(sent.text_at("code")) }
}

// Tries to end the last amendment, which is the only one that may be pending.
fn end_amendment(at: Office, edit model: Model, ending: Ending) {
  id = model.amendments.size
  status = match ending {
    :approved => reply(at.oz.client, :amendment(id), "approve").status()
    :denied => reply(at.oz.client, :amendment(id), "deny").status()
    :withdrawn => withdraw(at.ann.client, :amendment(id)).status()
  }

  edit last = model.amendments.last() else {
    expect status == 404
    return
  }

  expect status == if last.status == "pending" { 200 } else { 409 }
  if status == 200 { last.status = ending.name }
}

// Picks a transfer's id, or the one after the last.
fn Model.pick(self, choice: u8) -> Int { Int(choice) % (@entries.size + 1) + 1 }

test "the server agrees with a plain model" (actions: Actions) {
  set_time_limit(5m)
  with_server(() => {
    at = office()
    var model = Model {}
    for action in actions {
      match action {
        :send(source, target, sum) => {
          sent = at.send(source.name, target.name, "{sum.dollars}")
          expect sent.status() == model.send(source, target, sum.dollars)
        }
        :approve(choice) => {
          id = model.pick(choice)
          expect reply(at.oz.client, :transfer(id), "approve").status()
            == model.close(id, "approved")
        }
        :deny(choice) => {
          id = model.pick(choice)
          expect reply(at.oz.client, :transfer(id), "deny").status() == model.close(id, "denied")
        }
        :withdraw(choice) => {
          id = model.pick(choice)
          withdrawn = withdraw(at.ann.client, :transfer(id))
          expect withdrawn.status() == model.close(id, "withdrawn")
        }
        :amend(draft) => try_amendment(at, edit model, draft)
        :enact(draft) => {
          try_amendment(at, edit model, draft)
          end_amendment(at, edit model, :approved)
        }
        :restrict(pot) => try_amendment(at, edit model, Draft { restrict: [pot] })
        :resend(choice, spelling) => {
          number = Int(choice) % (model.amendments.size + 1)
          try_amendment(at, edit model, Draft { first: (:travel, :small) }, (number, spelling))
        }
        :end_amendment(ending) => end_amendment(at, edit model, ending)
        :crash => {
          kill()
          start([])
        }
      }

      expect_same(at, model)
    }
  })
}

fn expect_same(at: Office, model: Model) {
  award = at.ann.client.get(at.award)
  expect award.json_at("moved") == "{model.total(Entry.has_moved)}.00"
  expect award.json_at("total") == "{model.award_total()}.00"
  expect award.json_at("original_total") == "100000.00"
  pots = Pot.all.filter(pot => model.is_restricted(pot) is not none)
  expect award.int_at("categories.size") == pots.size
  for pot in pots {
    expect award.json_at("categories.{Int(pot)}.amended") == "{model.amended(pot, "approved")}.00"
    expect award.json_at("categories.{Int(pot)}.balance") == "{model.balance(pot)}.00"
    expect award.json_at("categories.{Int(pot)}.held") == "{model.held(pot)}.00"
    expect award.json_at("categories.{Int(pot)}.is_restricted")
      == "{model.is_restricted(pot) == some(true)}"
  }

  listed = at.ann.client.get("/transfers")
  expect listed.int_at("items.size") == model.entries.size
  for index, entry in model.entries {
    expect listed.text_at("items.{index}.status") == entry.status
  }

  amendments = at.ann.client.get("/amendments")
  expect amendments.int_at("items.size") == model.amendments.size
  for index, amended in model.amendments {
    expect amendments.text_at("items.{index}.status") == amended.status
    expect amendments.json_at("items.{index}.restrict")
      == json.encode(amended.draft.restrict.map(pot => Text(pot.name)))
  }
}
