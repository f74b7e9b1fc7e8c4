fn award_of(total: PositiveAmount) -> Award {
  Award { title: "Coral reefs", sponsor: "NSF", total, officer_id: 7 }
}

fn line(name: Str, starting: Amount) -> Line { Line { name, starting, is_restricted: false } }

test "an award opens with its starting budget as its balances" {
  budget = open(award_of(100), [line("salaries", 99.99), line("travel", 0.01), line("other", 0)])
  expect budget.categories.values().map(category => category.balance) == [99.99, 0.01, 0]
  expect rules.is_sound(budget)
}

test "the starting budget has to equal the total, to the cent" {
  lines = [line("salaries", 60), line("travel", 40)]
  expect open(award_of(99.99), lines) fails :total_mismatch
  expect open(award_of(100.01), lines) fails :total_mismatch
  expect open(award_of(100), []) fails :total_mismatch
}

test "a category can't be listed twice" {
  expect open(award_of(100), [line("travel", 0), line("travel", 100)]) fails :duplicate_category
}

const administrator: Actor = :administrator(3)

// Its total is 1,000, so its threshold is 100.
fn sample() -> Budget {
  open(award_of(1_000), [
    line("salaries", 850),
    line("travel", 50),
    Line { name: "participants", starting: 100, is_restricted: true },
  ])
}

fn Budget.send(edit self, from_category: Str, to_category: Str, amount: PositiveAmount) -> Status {
  request = TransferRequest { from_category, to_category, amount }
  status = @record_transfer(request, administrator, Moment.epoch())
  expect rules.is_sound(self)
  status
}

fn Budget.balances(self) -> List<Usd> { @categories.values().map(category => category.balance) }

test "transfers apply at once up to exactly ten percent, and wait from the next cent" {
  var budget = sample()
  expect budget.send("salaries", "travel", 60) == :applied
  expect budget.send("salaries", "travel", 40) == :applied
  expect budget.send("salaries", "travel", 0.01) == :pending
  expect budget.balances() == [750, 150, 100]
}

test "the transfer that would cross the threshold waits, and doesn't count as movement" {
  var budget = sample()
  expect budget.send("salaries", "travel", 100.01) == :pending
  expect budget.balances() == [850, 50, 100]
  expect budget.send("salaries", "travel", 100) == :applied
}

test "a threshold between two cents isn't rounded up" {
  var budget = open(award_of(0.19), [line("salaries", 0.19), line("travel", 0)])
  expect budget.send("salaries", "travel", 0.02) == :pending
  expect budget.send("salaries", "travel", 0.01) == :applied
}

test "moving money back counts as movement" {
  var budget = sample()
  expect budget.send("salaries", "travel", 60) == :applied
  expect budget.send("travel", "salaries", 60) == :pending
}

test "a restricted category gives money, and never takes even its own back" {
  var budget = sample()
  expect budget.send("participants", "travel", 10) == :applied
  expect budget.send("travel", "participants", 10) fails :restricted_category
  expect budget.send("salaries", "participants", 500) fails :restricted_category
  expect budget.balances() == [850, 60, 90]
}

test "a category can be emptied, but not overdrawn" {
  var budget = sample()
  expect budget.send("travel", "salaries", 50.01) fails :insufficient_funds
  expect budget.send("travel", "salaries", 50) == :applied
  expect budget.balances() == [900, 0, 100]
}

test "a pending transfer's money can't be used at either end" {
  var budget = sample()
  expect budget.send("salaries", "travel", 840) == :pending
  expect budget.send("salaries", "travel", 10.01) fails :insufficient_funds
  expect budget.send("travel", "salaries", 50.01) fails :insufficient_funds
  expect budget.send("salaries", "travel", 10) == :applied
}

test "a transfer needs two of the award's categories" {
  var budget = sample()
  expect budget.send("travel", "travel", 1) fails :same_category
  expect budget.send("travel", "Salaries", 1) fails :unknown_category
  expect budget.send("rent", "travel", 1) fails :unknown_category
  expect budget == sample()
}

test "a budget takes a reply only from its own officer" {
  var budget = sample()
  expect budget.send("salaries", "travel", 200) == :pending
  id = maps.last_key(budget.transfers)
  for other in [administrator, :administrator(7), :officer(8), :operator] {
    expect budget.reply_to_transfer(id, :approve, other, Moment.epoch()) fails :not_the_officer
  }

  budget.reply_to_transfer(id, :approve, :officer(7), Moment.epoch())
  expect budget.balances() == [650, 250, 100]
}

test "only a pending transfer is withdrawn, and that moves no money" {
  var budget = sample()
  expect budget.send("salaries", "travel", 10) == :applied
  applied = maps.last_key(budget.transfers)
  expect budget.send("salaries", "travel", 200) == :pending
  id = maps.last_key(budget.transfers)
  expect budget.withdraw_transfer(
    applied,
    administrator,
    Moment.epoch(),
  ) fails :transfer_not_pending
  expect budget.withdraw_transfer(99, administrator, Moment.epoch()) fails :unknown_transfer

  budget.withdraw_transfer(id, administrator, Moment.epoch())
  expect budget.transfers[id].status == :withdrawn and budget.held_cents("salaries") == 0
  expect budget.balances() == [840, 60, 100]
}

test "nobody does another role's job" {
  var budget = sample()
  request = TransferRequest { from_category: "salaries", to_category: "travel", amount: 200 }
  expect budget.record_transfer(request, administrator, Moment.epoch()) == :pending
  id = maps.last_key(budget.transfers)
  for other in [Actor.officer(7), :operator] {
    expect budget.record_transfer(request, other, Moment.epoch()) fails :wrong_role
    expect budget.withdraw_transfer(id, other, Moment.epoch()) fails :wrong_role
  }

  expect budget.replace_officer(8, each(administrator, :officer(7))) fails :wrong_role
}

// ## Amendments

fn change(category: Str, amount: SignedAmount, target: Target = :existing) -> NoticeLine {
  NoticeLine { category, change: Change { target, amount } }
}

// Returns the amendment's id.
fn Budget.propose(edit self, lines: List<NoticeLine>, reference: Str = "Mod 1") -> Int {
  @amend(Notice { reference, lines }, administrator, Moment.epoch())
  expect rules.is_sound(self)
  maps.last_key(@amendments)
}

test "a pending amendment's money and categories can't be used, and the threshold stays" {
  var budget = sample()
  id = budget.propose([change("travel", 1_000), change("equipment", 500, :new_unrestricted)])
  expect budget.amendments[id].total_before == 1_000 and budget.amendments[id].total_after == 2_500
  expect budget.award == sample().award and budget.categories == sample().categories

  expect budget.send("travel", "salaries", 50.01) fails :insufficient_funds
  expect budget.send("salaries", "equipment", 1) fails :unknown_category
  expect budget.send("salaries", "travel", 100.01) == :pending
  expect budget.propose([change("travel", 1)], "Mod 2") fails :amendment_pending
}

test "a cut and a pending transfer can't hold the same money, whichever comes first" {
  var budget = sample()
  expect budget.send("salaries", "travel", 200) == :pending
  expect budget.propose([change("salaries", -650.01)]) fails :insufficient_funds
  expect budget.propose([change("travel", -50.01)]) fails :insufficient_funds

  _ = budget.propose([change("salaries", -640)])
  expect budget.held_cents("salaries") == 84_000 and budget.balances() == [850, 50, 100]
  expect budget.send("salaries", "travel", 10.01) fails :insufficient_funds
  expect budget.send("salaries", "travel", 10) == :applied
}

test "an amendment that's refused changes nothing" {
  var budget = sample()
  (cut, stipends) = (change("salaries", -1), change("stipends", 1, :new_restricted))
  expect budget.propose([cut, change("participants", 1)]) fails :mixed_amendment
  expect budget.propose([stipends, cut]) fails :mixed_amendment
  expect budget.propose([change("Travel", 1)]) fails :unknown_category
  expect budget.propose([stipends, change("stipends", 1)]) fails :unknown_category
  expect budget.propose([cut, cut]) fails :duplicate_category
  expect budget.propose([
    change(each("travel", "Tra vel"), 0, :new_restricted),
  ]) fails :duplicate_category
  expect budget.propose([
    stipends,
    change("STIPENDS", 1, :new_unrestricted),
  ]) fails :duplicate_category
  expect budget.propose([change("rent", -1, :new_unrestricted)]) fails :insufficient_funds
  expect budget.propose([change("salaries", 999_999_999_000)]) fails :total_out_of_range
  expect budget.propose([
    change("salaries", -850),
    change("travel", -50),
    change("participants", -100),
  ]) fails :total_out_of_range
  expect budget.amend(
    Notice { reference: "Mod 1", lines: [cut] },
    each(Actor.officer(7), :operator),
    Moment.epoch(),
  ) fails :wrong_role
  expect budget == sample()
}

test "an amendment may reach the largest total and 200 categories" {
  var budget = sample()
  added = List.filled_by(198, index => change("part {index}", 0, :new_unrestricted))
  expect budget.propose(added) fails :too_many_categories
  id = budget.propose(added[1..] + [change("salaries", 999_999_998_999.99)])
  expect budget.amendments[id].total_after == 999_999_999_999.99
}

fn Budget.answer(edit self, id: Int, decision: Decision) {
  @reply_to_amendment(id, decision, :officer(7), Moment.epoch())
  expect rules.is_sound(self)
}

fn Budget.enact(edit self, lines: List<NoticeLine>) {
  id = @propose(lines, "Mod {@amendments.size + 1}")
  @answer(id, :approve)
}

test "an approval carries out every line once, and restrictions stay" {
  var budget = sample()
  budget.enact([
    change("participants", 50),
    change("equipment", 150, :new_unrestricted),
    change("stipends", 0, :new_restricted),
  ])

  expect budget.answer(
    maps.last_key(budget.amendments),
    each(Decision.all),
  ) fails :amendment_not_pending
  expect budget.award.total == 1_200 and budget.original_cents() == 100_000
  expect budget.categories.values()[2..] == [
    Category { starting: 100, amended: 50, balance: 150, is_restricted: true },
    Category { starting: 0, amended: 150, balance: 150, is_restricted: false },
    Category { starting: 0, amended: 0, balance: 0, is_restricted: true },
  ]

  expect budget.send("salaries", each("participants", "stipends"), 1) fails :restricted_category
  expect budget.propose([change("travel", 1)], each("Mod 1", "mod 1")) fails :duplicate_reference
  _ = budget.propose([change("travel", 1)], "Mod 01")
}

test "the threshold follows the total, and what was applied or is waiting stays so" {
  var budget = sample()
  expect budget.send("salaries", "travel", 100) == :applied
  expect budget.send("salaries", "travel", 10) == :pending
  transfers = budget.transfers

  budget.enact([change("salaries", 200)])
  expect budget.transfers == transfers and budget.moved_cents() == 10_000
  expect budget.send("salaries", "travel", 20.01) == :pending
  expect budget.send("salaries", "travel", 20) == :applied

  budget.enact([change("salaries", -800)])
  expect budget.moved_cents() == 12_000 and budget.threshold_cents() == 4_000
  expect budget.send("travel", "salaries", 0.01) == :pending
}

test "a denial or a withdrawal frees the cut and the reference, and changes nothing else" {
  var budget = sample()
  lines: List<NoticeLine> = [change("travel", -50), change("stipends", 0, :new_restricted)]
  for count in 0..100 {
    id = budget.propose(lines)
    if count % 2 == 0 {
      budget.answer(id, :deny)
    } else {
      budget.withdraw_amendment(id, administrator, Moment.epoch())
    }

    expect Budget { ..budget, amendments: Map() } == sample()
    expect budget.withdraw_amendment(id, administrator, Moment.epoch()) fails :amendment_not_pending
  }

  expect budget.propose(lines) fails :too_many_amendments
}

test "only its own officer answers an amendment, and only an administrator withdraws it" {
  var budget = sample()
  id = budget.propose([change("travel", 1)])
  for other in [administrator, :administrator(7), :officer(8), :operator] {
    expect budget.reply_to_amendment(id, :approve, other, Moment.epoch()) fails :not_the_officer
  }

  expect budget.withdraw_amendment(
    id,
    each(Actor.officer(7), :operator),
    Moment.epoch(),
  ) fails :wrong_role
  expect budget.answer(99, :approve) fails :unknown_amendment
}

// ## Restricting a category

// Returns the amendment's id.
fn Budget.restrict(edit self, names: List<Text>, lines: List<NoticeLine> = []) -> Int {
  notice = Notice { reference: "Mod {@amendments.size + 1}", lines, restrict: names }
  @amend(notice, administrator, Moment.epoch())
  expect rules.is_sound(self)
  maps.last_key(@amendments)
}

fn Budget.restricted(self) -> List<Text> {
  @categories.keys().filter(name => @categories[name].is_restricted)
}

test "a category that's restricted keeps the money that it took before, and then only gives" {
  var budget = sample()
  expect budget.send("salaries", "travel", 20) == :applied
  before = budget.categories
  id = budget.restrict(["travel"])
  expect budget.amendments[id].total_after == 1_000 and budget.categories == before

  budget.answer(id, :approve)
  expect budget.restricted() == ["travel", "participants"] and budget.balances() == [830, 70, 100]
  expect budget.send("salaries", "travel", each(0.01, 500)) fails :restricted_category
  expect budget.send("travel", "salaries", 10) == :applied

  budget.enact([change("travel", 5)])
  expect budget.restricted() == ["travel", "participants"] and budget.balances() == [840, 65, 100]
}

test "a restriction goes with new money, a cut or a new category" {
  var budget = sample()
  amount: SignedAmount = each(-50, 50)
  id = budget.restrict(["travel"], [change("travel", amount), change("rent", 0, :new_unrestricted)])
  budget.answer(id, :approve)
  expect budget.restricted() == ["travel", "participants"]
  expect budget.balances() == [850, 50 + amount, 100, 0]
}

test "a restriction that's denied or withdrawn is forgotten" {
  var budget = sample()
  id = budget.restrict(["travel", "salaries"])
  if each(true, false) {
    budget.answer(id, :deny)
  } else {
    budget.withdraw_amendment(id, administrator, Moment.epoch())
  }

  expect Budget { ..budget, amendments: Map() } == sample()
  budget.enact([change("travel", 1)])
  expect budget.restricted() == ["participants"]
}

test "a restriction has to name an unrestricted category exactly, and once" {
  var budget = sample()
  expect budget.restrict(["travel", each("Salaries", "")]) fails :unknown_category
  expect budget.restrict(["rent"], [change("rent", 0, :new_unrestricted)]) fails :unknown_category
  expect budget.restrict(["travel", "salaries", "travel"]) fails :duplicate_category
  expect budget.restrict(["travel", "participants"]) fails :already_restricted
  expect budget == sample()
}

test "a category can't be restricted while a transfer into it waits" {
  var budget = sample()
  expect budget.send("salaries", "travel", 200) == :pending
  transfer = maps.last_key(budget.transfers)
  expect budget.restrict(["salaries", "travel"]) fails :transfer_pending

  // The category that it's from can be, and the transfer can still be approved.
  id = budget.restrict(["salaries"])
  budget.answer(id, :approve)
  budget.reply_to_transfer(transfer, each(Decision.all), :officer(7), Moment.epoch())
  last = budget.restrict(["travel"])
  budget.answer(last, :approve)
  expect budget.restricted().size == 3
}

test "a category whose restriction waits gives money, and takes none" {
  var budget = sample()
  id = budget.restrict(["travel"])
  expect budget.send("salaries", "travel", each(0.01, 100, 100.01)) fails :restriction_pending
  expect budget.send("participants", "salaries", 90) == :applied
  expect budget.send("travel", "salaries", 10) == :applied
  expect budget.send("travel", "salaries", 1) == :pending

  budget.answer(id, :deny)
  expect budget.send("salaries", "travel", 100.01) == :pending
}
