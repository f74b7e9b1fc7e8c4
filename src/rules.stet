// The rules of NOTES.md, stated over a Budget. They use budget.stet's types and none of its
// functions, so that a slip there can't change the rules too.
import maps
import ./budget { Budget }

// What's true of every stored budget.
pub fn is_sound(budget: Budget) -> Bool { adds_up(budget) and has_no_overdraft(budget) }

fn adds_up(budget: Budget) -> Bool {
  maps.sum(budget.categories, category => category.balance.units) == budget.award.total.units
}

fn has_no_overdraft(budget: Budget) -> Bool {
  every _, category in budget.categories { category.balance >= 0 }
}
