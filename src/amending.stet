// How the sponsor changes an award's total and adds categories.
part of budget

pub const max_categories = 200
pub const max_amendments = 100

// A positive amount adds money, and a negative one cuts it.
pub type SignedAmount = Usd where -999_999_999_999.99 <= it <= 999_999_999_999.99

// Whether a change is to one of the award's categories, or adds one.
pub type Target = existing | new_unrestricted | new_restricted
pub Target is Row

// What an amendment does to one category.
pub data Change { target: Target, amount: SignedAmount }
pub Change is Row

pub data NoticeLine { category: Text, change: Change }
pub NoticeLine is Row

// The sponsor's notice, as an administrator enters it.
pub data Notice { reference: Text, lines: List<NoticeLine> }

// It's never `applied`. Only one waits at a time, so `total_before` stays true until it's closed.
// Its lines are in `Budget.proposed` while it waits. The lasting copy of them is left in the
// database with its texts, since every change to the award would load up to 20,000 long names.
pub data Amendment {
  reference: Text,
  total_before: PositiveAmount,
  total_after: PositiveAmount,
  recorded_by: Int,
  recorded_at: Moment,
  status: Status = :pending,
  closed_by: Int? = none,
  closed_at: Moment? = none,
}

pub Amendment is Row

// Records an amendment, which waits for the officer however small it is.
pub fn Budget.amend(edit self, notice: Notice, by: Actor, now: Moment) {
  :administrator(recorded_by) = by else fail Refusal.wrong_role
  if @amendments.any((_, other) => other.status is :pending) { fail Refusal.amendment_pending }
  if @amendments.size >= max_amendments { fail Refusal.too_many_amendments }
  if @amendments.any(
    (_, other) => other.status is :approved and other.reference == notice.reference
  ) {
    fail Refusal.duplicate_reference
  }

  // With both, an amendment could move money with no regard for restrictions or the threshold.
  proposed = by_category(@categories, notice.lines)
  if proposed.any((_, change) => change.amount > 0)
      and proposed.any((_, change) => change.amount < 0) {
    fail Refusal.mixed_amendment
  }

  added = maps.count(proposed, change => change.target is not :existing)
  if added > 0 and @categories.size + added > max_categories { fail Refusal.too_many_categories }

  total_cents = @award.total.units + maps.sum(proposed, change => change.amount.units)
  total_after = PositiveAmount.of(Usd.units(Int(total_cents))) else fail Refusal.total_out_of_range

  // A new category has nothing to cut.
  for name, change in proposed {
    if change.amount >= 0 { continue }
    category = @categories.get(name) else fail Refusal.insufficient_funds
    if @held_cents(name) - change.amount.units > category.balance.units {
      fail Refusal.insufficient_funds
    }
  }

  @proposed = proposed
  maps.add(edit @amendments, Amendment {
    reference: notice.reference,
    total_before: @award.total,
    total_after,
    recorded_by,
    recorded_at: now,
  })
}

// A change has to name its category exactly, even if the award has a twin of it.
fn by_category(categories: Map<Text, Category>, lines: [NoticeLine]) -> Map<Text, Change> {
  var changes = Map<Text, Change>(), keys = Set<Text>()
  for name, _ in categories { keys.add(look_key(name)) }
  for line in lines {
    if line.change.target is :existing {
      if not categories.has(line.category) { fail Refusal.unknown_category }
      if changes.has(line.category) { fail Refusal.duplicate_category }
    } else if not keys.add(look_key(line.category)) {
      fail Refusal.duplicate_category
    }

    changes[line.category] = line.change
  }

  changes
}

// Records the sponsor's reply to the pending amendment, and carries it out if it's an approval.
pub fn Budget.reply_to_amendment(edit self, id: Int, decision: Decision, by: Actor, now: Moment) {
  if by != :officer(@award.officer_id) { fail Refusal.not_the_officer }
  @close_amendment(
    id,
    if decision is :approve { :approved } else { :denied },
    @award.officer_id,
    now,
  )
}

pub fn Budget.withdraw_amendment(edit self, id: Int, by: Actor, now: Moment) {
  :administrator(closed_by) = by else fail Refusal.wrong_role
  @close_amendment(id, :withdrawn, closed_by, now)
}

fn Budget.close_amendment(edit self, id: Int, status: Outcome, by: Int, now: Moment) {
  amendment = @amendments.get(id) else fail Refusal.unknown_amendment
  if amendment.status is not :pending { fail Refusal.amendment_not_pending }

  if status is :approved {
    apply_changes(edit @categories, @proposed)
    @award.total = amendment.total_after
  }

  @proposed.clear()
  @amendments[id] = Amendment { ..amendment, status, closed_by: by, closed_at: now }
}

fn apply_changes(edit categories: Map<Text, Category>, changes: Map<Text, Change>) {
  for name, change in changes {
    edit category = categories.get_or_insert(name, Category {
      starting: 0,
      balance: 0,
      is_restricted: change.target is :new_restricted,
    })

    category.amended += change.amount
    category.balance += change.amount
  }
}
