// The rules of NOTES.md, stated over a Budget. They use budget.stet's types and none of its
// functions, so that a slip there can't change the rules too.
//
// To find a rule, search for its number, as in "Rule 4.". It heads the rule's claims in `keep`,
// about how a budget may change, and again the rule's functions, such as its parts of `is_sound`.
// Rules 12 and 13 aren't about a Budget, so they aren't here.
import maps
import ./budget { Actor, Amendment, Award, Budget, Category, Refusal, Status, Transfer }
import ./text_rules { look_key }

// Every change to a stored budget is made through this, so its claims are proved of each one.
pub fn keep(
  edit budget: Budget,
  actor: Actor,
  time: Moment,
  change: pure fn(edit Budget, Actor, Moment) fails Refusal,
) {
  // ## Rule 1. Balances add up, and Rule 2. No overdraft

  // This has the whole of those two rules, and parts of rules 3 to 7.
  claim if succeeds and is_sound(old budget) { is_sound(budget) }

  // ## Rule 3. The threshold

  // A new transfer waits, unless the movement is still within ten percent once it's counted.
  claim every id: Int {
    if succeeds and new_transfer(old budget, budget, id) is some(new) {
      new.status is :pending
        or (new.status is :applied and 10 * movement_cents(budget) <= budget.award.total.units)
    }
  }

  // ## Rule 4. No transfer into a restricted category

  // No transfer is recorded or approved into a category that's restricted, or is waiting to be.
  claim every id: Int {
    if succeeds
        and is_sound(old budget)
        and budget.transfers.get(id) is some(now)
        and (old budget).transfers.get(id) != some(now) {
      is_open_to_transfers(budget, now.request.to_category)
    }
  }

  // From when a restriction is asked for, its category's balance never rises but by the sponsor's
  // own amendment.
  claim if succeeds and is_sound(old budget) {
    every name, was in (old budget).categories {
      now = budget.categories[name]
      is_open_to_transfers(budget, name)
        or now.balance.units - was.balance.units <= now.amended.units - was.amended.units
    }
  }

  // ## Rule 5. Restrictions are approved and final

  // No restriction is lifted. One comes with the approval of an amendment that names its category,
  // and in no other way.
  claim every name: Text {
    if succeeds and (old budget).categories.get(name) is some(was) {
      budget.categories.get(name) is some(now)
        and now.is_restricted
          == (was.is_restricted
            or (approves(old budget, budget) and (old budget).restricting.has(name)))
    }
  }

  // ## Rule 6. Money moves once

  // An amendment's line counts when it's approved, and at no other time.
  // `balances_follow_transfers` ties each balance to that and to the transfers.
  claim every name: Text {
    if succeeds and (old budget).categories.get(name) is some(was) {
      budget.categories.get(name) is some(now)
        and now.amended.units
          == was.amended.units
            + if approves(old budget, budget) { proposed_cents(old budget, name) } else { 0 }
    }
  }

  // ## Rule 7. Only approved amendments change the total

  // Every new amendment waits.
  claim every id: Int {
    if succeeds and new_amendment(old budget, budget, id) is some(new) { new.status is :pending }
  }

  // Only an amendment's approval changes the total, and it leaves the one that the officer was
  // shown.
  claim if succeeds and not approves(old budget, budget) {
    budget.award.total == (old budget).award.total
  }

  claim every id: Int {
    if succeeds and is_approved_between(old budget, budget, id) {
      budget.award.total == (old budget).amendments[id].total_after
    }
  }

  // No category goes, and one comes only with the approval of an amendment that names it.
  claim every name: Text {
    if succeeds {
      budget.categories.has(name)
        == ((old budget).categories.has(name)
          or (approves(old budget, budget) and (old budget).proposed.has(name)))
    }
  }

  // A new category starts at zero, with its line's money and restriction.
  claim every name: Text {
    if succeeds
        and not (old budget).categories.has(name)
        and budget.categories.get(name) is some(new) {
      (old budget).proposed.get(name) is some(line)
        and new.starting == 0
        and new.amended == line.amount
        and new.is_restricted == (line.target is :new_restricted)
    }
  }

  // No amendment moves money. If its approval lowers any balance, it raises none.
  claim if succeeds and is_sound(old budget) and approves(old budget, budget) {
    (every name: Text {
      balance_cents(budget, name) >= balance_cents(old budget, name)
    })
      or every name: Text {
        balance_cents(budget, name) <= balance_cents(old budget, name)
      }
  }

  // ## Rule 8. The record is never rewritten

  // The award stays as it was opened, apart from its officer and its total.
  claim if succeeds {
    budget.award == Award {
      ..(old budget).award,
      officer_id: budget.award.officer_id,
      total: budget.award.total,
    }
  }

  claim if succeeds {
    original_cents(budget.categories) == original_cents((old budget).categories)
  }

  claim every name: Text {
    if succeeds and (old budget).categories.get(name) is some(was) {
      budget.categories.get(name) is some(now) and now.starting == was.starting
    }
  }

  // A transfer is never removed or rewritten. All that can happen to one is that it's closed while
  // it's pending, at this time, by someone who may close it and in their own name.
  claim every id: Int {
    if succeeds and (old budget).transfers.get(id) is some(was) {
      budget.transfers.get(id) is some(now)
        and transfer_may_become(was, now, actor, time, (old budget).award.officer_id)
    }
  }

  // An amendment is never removed or rewritten, and is closed just as a transfer is.
  claim every id: Int {
    if succeeds and (old budget).amendments.get(id) is some(was) {
      budget.amendments.get(id) is some(now)
        and amendment_may_become(was, now, actor, time, (old budget).award.officer_id)
    }
  }

  // Its lines stay as they are for as long as it waits.
  claim every id: Int {
    if succeeds
        and is_sound(old budget)
        and is_pending_amendment(old budget, id)
        and is_pending_amendment(budget, id) {
      identical(budget.proposed, (old budget).proposed)
        and identical(budget.restricting, (old budget).restricting)
    }
  }

  // ## Rule 9. Each change has a name and a time

  // Only an administrator records a transfer, in their own name and at this time, and it doesn't
  // say that anyone has closed it. `is_proper_closing` has the name and time of a reply or a
  // withdrawal.
  claim every id: Int {
    if succeeds and new_transfer(old budget, budget, id) is some(new) {
      actor == :administrator(new.recorded_by)
        and new.recorded_at == time
        and new.closed_by is none
        and new.closed_at is none
    }
  }

  // The same goes for an amendment.
  claim every id: Int {
    if succeeds and new_amendment(old budget, budget, id) is some(new) {
      actor == :administrator(new.recorded_by)
        and new.recorded_at == time
        and new.closed_by is none
        and new.closed_at is none
    }
  }

  // ## Rule 10. No look-alikes

  // No category that's added looks like another.
  claim if succeeds and proposes_no_twin(old budget) { proposes_no_twin(budget) }
  claim if succeeds and is_sound(old budget) and proposes_no_twin(old budget) {
    every name, _ in budget.categories {
      (old budget).categories.has(name) or every other, _ in budget.categories {
        name == other or look_key(name) != look_key(other)
      }
    }
  }

  // No notice counts twice, so no new amendment's reference looks like an approved one's. Stored
  // ones may look alike, which is why `is_sound` doesn't ask this.
  claim every id: Int {
    if succeeds and new_amendment(old budget, budget, id) is some(new) {
      every _, other in budget.amendments {
        other.status is not :approved or look_key(other.reference) != look_key(new.reference)
      }
    }
  }

  // ## Rule 11. An award has one officer

  // Only the operator replaces the officer.
  claim if succeeds and actor is not :operator {
    budget.award.officer_id == (old budget).award.officer_id
  }

  // Another award's officer gets the same refusal whatever this budget holds, and so learns
  // nothing.
  claim if actor is :officer(id) and id != (old budget).award.officer_id { fails :not_the_officer }

  if actor is :officer(id) and id != budget.award.officer_id { fail Refusal.not_the_officer }
  change(edit budget, actor, time)
}

// What's true of every stored budget.
pub fn is_sound(budget: Budget) -> Bool {
  adds_up(budget)
    and total_follows_amendments(budget)
    and has_no_overdraft(budget)
    and respects_restrictions(budget)
    and unapproved_is_within_threshold(budget)
    and balances_follow_transfers(budget)
    and pending_is_covered(budget)
    and proposal_is_pending(budget)
    and proposal_fits_categories(budget)
    and proposal_goes_one_way(budget)
    and restrictions_fit_categories(budget)
}

// ## Rule 1. Balances add up

pub fn adds_up(budget: Budget) -> Bool {
  maps.sum(budget.categories, category => category.balance.units) == budget.award.total.units
}

// The total is the starting budgets, changed once by each approved amendment and by no other.
pub fn total_follows_amendments(budget: Budget) -> Bool {
  amended = maps.sum(budget.amendments, amendment => {
    if amendment.status is :approved {
      amendment.total_after.units - amendment.total_before.units
    } else {
      0
    }
  })

  budget.award.total.units == original_cents(budget.categories) + amended
}

pub fn original_cents(categories: Map<Text, Category>) -> i128 {
  maps.sum(categories, category => category.starting.units)
}

// ## Rule 2. No overdraft

pub fn has_no_overdraft(budget: Budget) -> Bool {
  every _, category in budget.categories { category.balance >= 0 }
}

// The sponsor could approve everything that's pending, in any order, with no overdraft.
pub fn pending_is_covered(budget: Budget) -> Bool {
  every name, category in budget.categories {
    pending_cents(budget.transfers, name) + cut_cents(budget, name) <= category.balance.units
  }
}

pub fn cut_cents(budget: Budget, name: Str) -> Int { max(-proposed_cents(budget, name), 0) }

pub fn pending_cents(transfers: Map<Int, Transfer>, name: Str) -> i128 {
  maps.sum(transfers, transfer => pending_from(name, transfer))
}

pub fn pending_from(name: Str, transfer: Transfer) -> Int {
  request = transfer.request
  is_pending = transfer.status is :pending and request.from_category == name
  if is_pending { request.amount.units } else { 0 }
}

// ## Rule 3. The threshold

// All that has moved with no approval is at most ten percent of the total, or of an earlier one,
// since applied transfers stand after a cut.
pub fn unapproved_is_within_threshold(budget: Budget) -> Bool {
  unapproved = maps.sum(budget.transfers, transfer => {
    if transfer.status is :applied { transfer.request.amount.units } else { 0 }
  })

  unapproved <= budget.award.total.units / 10 or any _, amendment in budget.amendments {
    amendment.status is :approved and unapproved <= amendment.total_before.units / 10
  }
}

pub fn movement_cents(budget: Budget) -> i128 {
  maps.sum(budget.transfers, transfer => {
    if took_effect(transfer) { transfer.request.amount.units } else { 0 }
  })
}

// ## Rule 4. No transfer into a restricted category

// No pending transfer is into a category that's restricted, or is waiting to be. One that's closed
// may be from before the restriction.
pub fn respects_restrictions(budget: Budget) -> Bool {
  every _, transfer in budget.transfers {
    budget.categories.has(transfer.request.from_category)
      and budget.categories.get(transfer.request.to_category) is some(target)
      and (transfer.status is not :pending
        or not (target.is_restricted or budget.restricting.has(transfer.request.to_category)))
  }
}

spec fn is_open_to_transfers(budget: Budget, name: Text) -> Bool {
  budget.categories.get(name) is some(category)
    and not category.is_restricted
    and not budget.restricting.has(name)
}

// ## Rule 5. Restrictions are approved and final

// What's waiting to be restricted is there, and isn't restricted yet.
pub fn restrictions_fit_categories(budget: Budget) -> Bool {
  every name, _ in budget.restricting {
    budget.categories.get(name) is some(category) and not category.is_restricted
  }
}

// ## Rule 6. Money moves once

// A balance is its starting budget as amended, changed once by each transfer that took effect and
// by no other.
pub fn balances_follow_transfers(budget: Budget) -> Bool {
  every name, category in budget.categories {
    category.balance.units
      == net_transferred_cents(budget.transfers, name)
        + category.starting.units
        + category.amended.units
  }
}

pub fn net_transferred_cents(transfers: Map<Int, Transfer>, name: Str) -> i128 {
  maps.sum(transfers, transfer => effect_on(name, transfer))
}

pub fn effect_on(name: Str, transfer: Transfer) -> Int {
  if not took_effect(transfer) { return 0 }
  request = transfer.request
  received = if request.to_category == name { request.amount.units } else { 0 }
  given = if request.from_category == name { request.amount.units } else { 0 }
  received - given
}

// ## Rule 7. Only approved amendments change the total

// The proposed changes belong to the one pending amendment, whose totals say what they'd do.
pub fn proposal_is_pending(budget: Budget) -> Bool {
  sum = maps.sum(budget.proposed, change => change.amount.units)
  waiting = maps.count(budget.amendments, amendment => amendment.status is :pending)
  (waiting == 1 or (waiting == 0 and budget.proposed.is_empty() and budget.restricting.is_empty()))
    and every _, amendment in budget.amendments {
      amendment.status is not :pending
        or (amendment.total_before == budget.award.total
          and amendment.total_after.units == budget.award.total.units + sum)
    }
}

// A change is to a category that's there, and a new category replaces none and isn't overdrawn.
pub fn proposal_fits_categories(budget: Budget) -> Bool {
  every name, change in budget.proposed {
    if change.target is :existing {
      budget.categories.has(name)
    } else {
      not budget.categories.has(name) and change.amount >= 0
    }
  }
}

pub fn proposal_goes_one_way(budget: Budget) -> Bool {
  (every _, change in budget.proposed { change.amount >= 0 })
    or every _, change in budget.proposed { change.amount <= 0 }
}

spec fn balance_cents(budget: Budget, name: Text) -> Int {
  if budget.categories.get(name) is some(category) { category.balance.units } else { 0 }
}

// ## Rule 8. The record is never rewritten

// It's as it was, or it was pending and has only been closed.
spec fn transfer_may_become(
  was: Transfer,
  now: Transfer,
  actor: Actor,
  time: Moment,
  officer_id: Int,
) -> Bool {
  Transfer { status, closed_by, closed_at, .. } = now
  now == was
    or (was.status is :pending
      and now == Transfer { ..was, status, closed_by, closed_at }
      and is_proper_closing(status, closed_by, closed_at, actor, time, officer_id))
}

spec fn amendment_may_become(
  was: Amendment,
  now: Amendment,
  actor: Actor,
  time: Moment,
  officer_id: Int,
) -> Bool {
  Amendment { status, closed_by, closed_at, .. } = now
  now == was
    or (was.status is :pending
      and now == Amendment { ..was, status, closed_by, closed_at }
      and is_proper_closing(status, closed_by, closed_at, actor, time, officer_id))
}

// ## Rule 9. Each change has a name and a time

// An administrator withdraws a transfer or an amendment, and the award's officer approves or denies
// it. Each does so in their own name, and at this time.
spec fn is_proper_closing(
  status: Status,
  closed_by: Int?,
  closed_at: Moment?,
  actor: Actor,
  time: Moment,
  officer_id: Int,
) -> Bool {
  closed_at == some(time) and match status {
    :withdrawn => actor is :administrator(id) and closed_by == some(id)
    :approved | :denied => actor == :officer(officer_id) and closed_by == some(officer_id)
    :applied | :pending => false
  }
}

// ## Rule 10. No look-alikes

// This is only asked of a new budget, since an older one may have twins and has to keep working.
pub spec fn has_no_twins(budget: Budget) -> Bool {
  every name, _ in budget.categories {
    every other, _ in budget.categories { name == other or look_key(name) != look_key(other) }
  }
}

// No category that's waiting to be added looks like another, whether that's there or waiting too.
pub spec fn proposes_no_twin(budget: Budget) -> Bool {
  every name, change in budget.proposed {
    change.target is :existing
      or ((every other, _ in budget.categories { look_key(name) != look_key(other) })
        and every other, _ in budget.proposed {
          name == other or look_key(name) != look_key(other)
        })
  }
}

// ## Terms that several rules use

// The transfer with this id, if the change from one budget to the other adds it.
spec fn new_transfer(before: Budget, after: Budget, id: Int) -> Transfer? {
  if before.transfers.has(id) { none } else { after.transfers.get(id) }
}

spec fn new_amendment(before: Budget, after: Budget, id: Int) -> Amendment? {
  if before.amendments.has(id) { none } else { after.amendments.get(id) }
}

fn took_effect(transfer: Transfer) -> Bool { transfer.status is :applied | :approved }

pub spec fn is_pending_amendment(budget: Budget, id: Int) -> Bool {
  budget.amendments.get(id)?.status == some(:pending)
}

spec fn is_approved_between(before: Budget, after: Budget, id: Int) -> Bool {
  is_pending_amendment(before, id) and after.amendments.get(id)?.status == some(:approved)
}

// Whether the change from one budget to the other approves an amendment.
spec fn approves(before: Budget, after: Budget) -> Bool {
  any id: Int { is_approved_between(before, after, id) }
}

pub fn proposed_cents(budget: Budget, name: Str) -> Int {
  if budget.proposed.get(name) is some(change) { change.amount.units } else { 0 }
}
