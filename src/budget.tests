import ./rules

fn award_of(total: PositiveAmount) -> Award {
  Award { title: "Coral reefs", sponsor: "NSF", total, officer_id: 7 }
}

fn line(name: Str, starting: Amount) -> Line { Line { name, starting, is_restricted: false } }

test "an award opens with its starting budget as its balances" {
  budget = open(award_of(100), [line("salaries", 99.99), line("travel", 0.01), line("other", 0)])
  expect budget.categories.values().map(category => category.balance) == [99.99, 0.01, 0]
  expect rules.is_sound(budget)
}

test "the starting budget has to equal the total, to the cent" {
  lines = [line("salaries", 60), line("travel", 40)]
  expect open(award_of(99.99), lines) fails :total_mismatch
  expect open(award_of(100.01), lines) fails :total_mismatch
  expect open(award_of(100), []) fails :total_mismatch
}

test "a category can't be listed twice" {
  expect open(award_of(100), [line("travel", 0), line("travel", 100)]) fails :duplicate_category
}
