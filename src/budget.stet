// One award's budget as a plain value, and the changes that can be made to it. rules.stet says what
// every change has to keep true.
import maps
import sql { Row }

pub type Usd = Decimal(2)

// Fourteen digits, so that any JSON reader gets an amount exactly.
pub type Amount = Usd where 0 <= it <= 999_999_999_999.99
pub type PositiveAmount = Usd where 0.01 <= it <= 999_999_999_999.99

// `officer_id` is the account of the sponsor's officer.
pub data Award { title: Text, sponsor: Text, total: PositiveAmount, officer_id: Int }
pub Award is Row

// `balance` has no range, so that an overdraft is a failed proof and not a panic.
pub data Category { starting: Amount, balance: Usd, is_restricted: Bool }
pub Category is Row

// A category's key is its name.
pub data Budget { award: Award, categories: Map<Text, Category> }

pub type Refusal = duplicate_category | total_mismatch

// ## Opening an award

// A line of the sponsor's budget.
pub data Line { name: Text, starting: Amount, is_restricted: Bool }

pub fn open(award: Award, lines: [Line]) -> Budget {
  var categories = Map<Text, Category>()
  for line in lines {
    if categories.has(line.name) { fail Refusal.duplicate_category }
    categories[line.name] = Category {
      starting: line.starting,
      balance: line.starting,
      is_restricted: line.is_restricted,
    }
  }

  if maps.sum(categories, category => category.balance.units) != award.total.units {
    fail Refusal.total_mismatch
  }

  Budget { award, categories }
}
