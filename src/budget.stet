// One award's budget as a plain value, and the changes that can be made to it. rules.stet says what
// every change has to keep true.
part budget_amendments

import json { Json }
import maps
import sql { Row }
import ./text_rules { look_key }
import ./rules

pub type Usd = Decimal(2)

// Fourteen digits, so that any JSON reader gets an amount exactly.
pub type Amount = Usd where 0 <= it <= 999_999_999_999.99
pub type PositiveAmount = Usd where 0.01 <= it <= 999_999_999_999.99

// `officer_id` is the account of the sponsor's officer.
pub data Award { title: Text, sponsor: Text, total: PositiveAmount, officer_id: Int }
pub Award is Row

// `balance` has no range, so that an overdraft is a failed proof and not a panic. `amended` is the
// net of the category's approved lines. Transfers can refill or drain it, so that may pass any
// total.
pub data Category { starting: Amount, amended: Usd = 0, balance: Usd, is_restricted: Bool }
pub Category is Row

// The transfer that an administrator asks for.
pub data TransferRequest { from_category: Text, to_category: Text, amount: PositiveAmount }

pub TransferRequest is Row

// An `applied` transfer was within the threshold, and moved its money with no approval.
pub type Status = applied | pending | approved | denied | withdrawn
pub Status is Json
pub Status is Row

// The `closed_` fields say who ended a pending transfer's wait, and when. Its justification and the
// officer's note are left in the database, since every change to the award would load them all.
pub data Transfer {
  request: TransferRequest,
  recorded_by: Int,
  recorded_at: Moment,
  status: Status,
  closed_by: Int? = none,
  closed_at: Moment? = none,
}

pub Transfer is Row

// A category's key is its name, and a transfer's or an amendment's is its id. `proposed` has what
// the pending amendment would do to each category's money, and `restricting` has the categories
// that it would restrict. Both are empty if there's none.
pub data Budget {
  award: Award,
  categories: Map<Text, Category> = Map(),
  transfers: Map<Int, Transfer> = Map(),
  amendments: Map<Int, Amendment> = Map(),
  proposed: Map<Text, Change> = Map(),
  restricting: Map<Text, Restriction> = Map(),
}

// Who makes a change, with their account's id.
pub type Actor = officer(Int) | administrator(Int) | operator

pub type Refusal =
  | duplicate_category
  | total_mismatch
  | unknown_category
  | same_category
  | restricted_category
  | insufficient_funds
  | too_many_transfers
  | unknown_transfer
  | transfer_not_pending
  | unknown_amendment
  | amendment_not_pending
  | mixed_amendment
  | total_out_of_range
  | amendment_pending
  | duplicate_reference
  | too_many_categories
  | too_many_amendments
  | already_restricted
  | transfer_pending
  | restriction_pending
  | not_the_officer
  | wrong_role

// Each change loads all of its award's transfers, so they need a limit.
pub const max_transfers = 2_000

// ## Totals

// The total that the award was opened with, since a category that's added later starts at zero.
pub fn Budget.original_cents(self) -> i128 {
  maps.sum(@categories, category => category.starting.units)
}

// The award's cumulative movement. Money that's moved back counts again.
pub fn Budget.moved_cents(self) -> i128 {
  maps.sum(@transfers, transfer => {
    if transfer.status is :applied | :approved { transfer.request.amount.units } else { 0 }
  })
}

// The most that can move with no approval. Rounding down loses nothing, as amounts are whole cents.
pub fn Budget.threshold_cents(self) -> Int { @award.total.units / 10 }

// How much of a category's balance is promised to pending transfers and a pending cut. Nothing else
// may take that money, so that whatever the sponsor approves can be carried out.
pub fn Budget.held_cents(self, name: Str) -> i128 {
  cut = if @proposed.get(name) is some(change) and change.amount < 0 {
    -change.amount.units
  } else {
    0
  }

  cut + maps.sum(@transfers, transfer => {
    is_held = transfer.status is :pending and transfer.request.from_category == name
    if is_held { transfer.request.amount.units } else { 0 }
  })
}

// ## Opening an award

// A line of the sponsor's budget.
pub data Line { name: Text, starting: Amount, is_restricted: Bool }

pub fn open(award: Award, lines: [Line]) -> Budget {
  claim if succeeds { rules.is_sound(result) and rules.has_no_twins(result) }

  // It's accepted whenever no two of its lines' names look alike, and they add up to its total.
  claim succeeds == (has_distinct_names(lines) and starting_cents(lines) == award.total.units)

  // It has the categories that were asked for, and nothing else.
  claim if succeeds {
    result.award == award and every line in lines { has_line(result.categories, line) }
  }

  claim if succeeds {
    result.categories.size == lines.size
      and result.transfers.is_empty()
      and result.amendments.is_empty()
  }

  var categories = Map<Text, Category>(), keys = Set<Text>()
  for at, line in lines {
    invariant every done in lines[..at] { has_line(categories, done) }
    invariant every _, category in categories {
      category.balance == category.starting and category.amended == 0
    }

    invariant every name, _ in categories {
      any done in lines[..at] { done.name == name }
    }

    invariant every done in lines[..at] { keys.has(look_key(done.name)) }
    invariant every key in keys {
      any done in lines[..at] { look_key(done.name) == key }
    }

    invariant has_distinct_names(lines[..at]) and categories.size == at
    invariant maps.sum(categories, category => category.balance.units)
      == starting_cents(lines[..at])
    invariant rules.original_cents(categories) == starting_cents(lines[..at])

    if not keys.add(look_key(line.name)) { fail Refusal.duplicate_category }
    categories[line.name] = Category {
      starting: line.starting,
      balance: line.starting,
      is_restricted: line.is_restricted,
    }
  }

  if maps.sum(categories, category => category.balance.units) != award.total.units {
    fail Refusal.total_mismatch
  }

  Budget { award, categories }
}

spec fn has_distinct_names(lines: [Line]) -> Bool {
  every at in 0..lines.size {
    every before in 0..at { look_key(lines[before].name) != look_key(lines[at].name) }
  }
}

spec fn starting_cents(lines: [Line]) -> Int { lines.sum(line => line.starting.units) }

spec fn has_line(categories: Map<Text, Category>, line: Line) -> Bool {
  categories.get(line.name) is some(category)
    and category.starting == line.starting
    and category.is_restricted == line.is_restricted
}

// ## The officer

// Administrators can't do this, or they could take a pending transfer to a more willing officer.
pub fn Budget.replace_officer(edit self, officer_id: Int, by: Actor) {
  claim succeeds == (by is :operator)
  claim if succeeds { @award.officer_id == officer_id }

  if by is not :operator { fail Refusal.wrong_role }
  @award.officer_id = officer_id
}

// ## Transfers

// Moves the money at once, unless that would take the award's movement past its threshold.
pub fn Budget.record_transfer(
  edit self,
  request: TransferRequest,
  by: Actor,
  now: Moment,
) -> Status {
  claim if succeeds and rules.is_sound(old self) { rules.is_sound(self) }
  claim succeeds == (by is :administrator(_) and is_acceptable_transfer(old self, request))
  claim if succeeds {
    movement = rules.movement_cents(old self) + request.amount.units
    result == if 10 * movement > @award.total.units { :pending } else { :applied }
  }

  // It adds one transfer, which is the one that was asked for.
  claim if succeeds { @transfers.size == (old @transfers).size + 1 }
  claim every id, added in @transfers {
    if not (old @transfers).has(id) {
      succeeds
        and by is :administrator(recorded_by)
        and added == Transfer { request, recorded_by, recorded_at: now, status: result }
    }
  }

  // It leaves the others alone, though its caller would be allowed to withdraw one.
  claim every id: Int {
    if (old @transfers).get(id) is some(was) { @transfers.get(id) == some(was) }
  }

  // Once an award is past ten percent, recording a transfer never moves money.
  claim if 10 * rules.movement_cents(old self) > @award.total.units {
    identical(@categories, old @categories)
  }

  :administrator(recorded_by) = by else fail Refusal.wrong_role
  source = @categories.get(request.from_category) else fail Refusal.unknown_category
  target = @categories.get(request.to_category) else fail Refusal.unknown_category
  if target.is_restricted { fail Refusal.restricted_category }
  if request.from_category == request.to_category { fail Refusal.same_category }
  if @restricting.has(request.to_category) { fail Refusal.restriction_pending }

  cents = request.amount.units
  if @held_cents(request.from_category) + cents > source.balance.units {
    fail Refusal.insufficient_funds
  }

  if @transfers.size >= max_transfers { fail Refusal.too_many_transfers }

  status: Status = if @moved_cents() + cents > @threshold_cents() { :pending } else { :applied }
  if status is :applied { move_money(edit @categories, request) }
  transfer = Transfer { request, recorded_by, recorded_at: now, status }
  maps.add(edit @transfers, transfer)

  // Each category's sums grow by just this transfer's part, which keeps the rules about them.
  prove every name, _ in @categories {
    rules.net_transferred_cents(@transfers, name)
      == rules.net_transferred_cents(old @transfers, name) + rules.effect_on(name, transfer)
  }

  prove every name, _ in @categories {
    rules.pending_cents(@transfers, name)
      == rules.pending_cents(old @transfers, name) + rules.pending_from(name, transfer)
  }

  prove (old self).held_cents(request.from_category)
    == rules.pending_cents(old @transfers, request.from_category)
      + rules.cut_cents(old self, request.from_category)
  prove if rules.is_sound(old self) { rules.adds_up(self) }
  prove if rules.is_sound(old self) { rules.total_follows_amendments(self) }
  prove if rules.is_sound(old self) { rules.respects_restrictions(self) }
  prove if rules.is_sound(old self) { rules.unapproved_is_within_threshold(self) }
  prove if rules.is_sound(old self) { rules.balances_follow_transfers(self) }
  prove if rules.is_sound(old self) { rules.pending_is_covered(self) }
  prove if rules.is_sound(old self) { rules.has_no_overdraft(self) }
  prove if rules.is_sound(old self) { rules.proposal_fits_categories(self) }
  status
}

spec fn is_acceptable_transfer(budget: Budget, request: TransferRequest) -> Bool {
  budget.categories.get(request.from_category) is some(source)
    and budget.categories.get(request.to_category) is some(target)
    and request.from_category != request.to_category
    and not target.is_restricted
    and not budget.restricting.has(request.to_category)
    and request.amount.units
      <= source.balance.units
        - rules.pending_cents(budget.transfers, request.from_category)
        - rules.cut_cents(budget, request.from_category)
    and budget.transfers.size < 2_000  // from NOTES.md, so that a slip in `max_transfers` shows
}

pub type Decision = approve | deny
pub Decision is Json

// Records the sponsor's reply to a pending transfer, and moves the money if it's an approval.
pub fn Budget.reply_to_transfer(edit self, id: Int, decision: Decision, by: Actor, now: Moment) {
  // The officer can always answer a pending transfer, and nobody else ever can.
  claim succeeds
    == (by == :officer(@award.officer_id) and (old @transfers).get(id)?.status == some(:pending))
  claim if succeeds {
    status: Status = if decision is :approve { :approved } else { :denied }
    is_transfer_closed(old self, self, id, status, @award.officer_id, now)
  }

  claim if decision is :deny { identical(@categories, old @categories) }

  if by != :officer(@award.officer_id) { fail Refusal.not_the_officer }
  @close_transfer(
    id,
    if decision is :approve { :approved } else { :denied },
    @award.officer_id,
    now,
  )
}

// Takes back a transfer that the sponsor hasn't answered, which frees the money that it held.
pub fn Budget.withdraw_transfer(edit self, id: Int, by: Actor, now: Moment) {
  claim succeeds == (by is :administrator(_) and (old @transfers).get(id)?.status == some(:pending))
  claim if succeeds and by is :administrator(closed_by) {
    is_transfer_closed(old self, self, id, :withdrawn, closed_by, now)
  }

  claim identical(@categories, old @categories)

  :administrator(closed_by) = by else fail Refusal.wrong_role
  @close_transfer(id, :withdrawn, closed_by, now)
}

// This transfer has ended in this way, and every other is as it was.
spec fn is_transfer_closed(
  before: Budget,
  after: Budget,
  id: Int,
  status: Status,
  by: Int,
  now: Moment,
) -> Bool {
  before.transfers.get(id) is some(was)
    and after.transfers.get(id) == some(Transfer { ..was, status, closed_by: by, closed_at: now })
    and every other: Int {
      other == id or after.transfers.get(other) == before.transfers.get(other)
    }
}

type ClosedStatus = Status where it is :approved | :denied | :withdrawn

fn Budget.close_transfer(edit self, id: Int, status: ClosedStatus, by: Int, now: Moment) {
  claim if succeeds and rules.is_sound(old self) { rules.is_sound(self) }

  transfer = @transfers.get(id) else fail Refusal.unknown_transfer
  if transfer.status is not :pending { fail Refusal.transfer_not_pending }

  if status is :approved { move_money(edit @categories, transfer.request) }
  @transfers[id] = Transfer { ..transfer, status, closed_by: by, closed_at: now }

  // The amount leaves the pending sum as it leaves the balance. That sum was covered and stays at
  // or above zero, so there's no overdraft.
  prove every name, _ in @categories {
    rules.net_transferred_cents(@transfers, name)
      == rules.net_transferred_cents(old @transfers, name) + rules.effect_on(name, @transfers[id])
  }

  prove every name, _ in @categories {
    rules.pending_cents(@transfers, name)
      == rules.pending_cents(old @transfers, name) - rules.pending_from(name, old @transfers[id])
  }

  prove every name, _ in @categories { rules.pending_cents(@transfers, name) >= 0 }
  prove if rules.is_sound(old self) { rules.adds_up(self) }
  prove if rules.is_sound(old self) { rules.respects_restrictions(self) }
  prove if rules.is_sound(old self) { rules.unapproved_is_within_threshold(self) }
  prove if rules.is_sound(old self) { rules.balances_follow_transfers(self) }
  prove if rules.is_sound(old self) { rules.pending_is_covered(self) }
  prove if rules.is_sound(old self) { rules.has_no_overdraft(self) }
}

fn move_money(edit categories: Map<Text, Category>, request: TransferRequest) {
  categories[request.from_category].balance -= request.amount
  categories[request.to_category].balance += request.amount
}
