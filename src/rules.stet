// The rules of NOTES.md, stated over a Budget. They use budget.stet's types and none of its
// functions, so that a slip there can't change the rules too.
import maps
import ./budget { Budget, Refusal, Transfer }

// Every change to a stored budget is made through this, so its claims are proved of each one.
pub fn keep(edit budget: Budget, change: pure fn(edit Budget) fails Refusal) {
  claim if succeeds and is_sound(old budget) { is_sound(budget) }

  change(edit budget)
}

// What's true of every stored budget.
pub fn is_sound(budget: Budget) -> Bool {
  adds_up(budget)
    and has_no_overdraft(budget)
    and respects_restrictions(budget)
    and unapproved_is_within_threshold(budget)
    and balances_follow_transfers(budget)
    and pending_is_covered(budget)
}

fn adds_up(budget: Budget) -> Bool {
  maps.sum(budget.categories, category => category.balance.units) == budget.award.total.units
}

fn has_no_overdraft(budget: Budget) -> Bool {
  every _, category in budget.categories { category.balance >= 0 }
}

// Not even a pending transfer is into a restricted category.
fn respects_restrictions(budget: Budget) -> Bool {
  every _, transfer in budget.transfers {
    budget.categories.has(transfer.request.from_category)
      and budget.categories.get(transfer.request.to_category) is some(target)
      and not target.is_restricted
  }
}

// All that has moved with no approval is at most ten percent of the total.
fn unapproved_is_within_threshold(budget: Budget) -> Bool {
  unapproved = maps.sum(budget.transfers, transfer => {
    if transfer.status is :applied { transfer.request.amount.units } else { 0 }
  })

  unapproved <= budget.award.total.units / 10
}

// A balance is its starting budget, changed once by each transfer that took effect and by no other.
fn balances_follow_transfers(budget: Budget) -> Bool {
  every name, category in budget.categories {
    net = maps.sum(budget.transfers, transfer => effect_on(name, transfer))
    category.balance.units == category.starting.units + net
  }
}

fn took_effect(transfer: Transfer) -> Bool { transfer.status is :applied }

fn effect_on(name: Str, transfer: Transfer) -> Int {
  if not took_effect(transfer) { return 0 }
  request = transfer.request
  received = if request.to_category == name { request.amount.units } else { 0 }
  given = if request.from_category == name { request.amount.units } else { 0 }
  received - given
}

// The sponsor could approve every pending transfer, in any order, with no overdraft.
fn pending_is_covered(budget: Budget) -> Bool {
  every name, category in budget.categories {
    maps.sum(budget.transfers, transfer => pending_from(name, transfer)) <= category.balance.units
  }
}

fn pending_from(name: Str, transfer: Transfer) -> Int {
  request = transfer.request
  if transfer.status is :pending and request.from_category == name {
    request.amount.units
  } else {
    0
  }
}
