// The part of a budget that's about amendments, by which the sponsor changes an award's total, and
// adds or restricts categories.
part of budget

pub const max_categories = 200
pub const max_amendments = 100

// A positive amount adds money, and a negative one cuts it.
pub type SignedAmount = Usd where -999_999_999_999.99 <= it <= 999_999_999_999.99

// Whether a change is to one of the award's categories, or adds one.
pub type Target = existing | new_unrestricted | new_restricted
pub Target is Row

// What an amendment does to one category.
pub data Change { target: Target, amount: SignedAmount }
pub Change is Row

pub data NoticeLine { category: Text, change: Change }
pub NoticeLine is Row

// A group keeps its rows in Maps and not Sets, and this row has nothing but its key.
pub data Restriction {}
pub Restriction is Row

// The sponsor's notice, as an administrator enters it. `restrict` names existing categories.
pub data Notice { reference: Text, lines: List<NoticeLine>, restrict: List<Text> = [] }

// It's never `applied`. Only one waits at a time, so `total_before` stays true until it's closed.
// Its lines are in `Budget.proposed` and `Budget.restricting` while it waits. The lasting copy of
// them is left in the database with its texts, since every change to the award would load up to
// 40,000 long names.
pub data Amendment {
  reference: Text,
  total_before: PositiveAmount,
  total_after: PositiveAmount,
  recorded_by: Int,
  recorded_at: Moment,
  status: Status = :pending,
  closed_by: Int? = none,
  closed_at: Moment? = none,
}

pub Amendment is Row

// Records an amendment, which waits for the officer however small it is.
pub fn Budget.amend(edit self, notice: Notice, by: Actor, now: Moment) {
  claim if succeeds and rules.is_sound(old self) { rules.is_sound(self) }
  claim if succeeds { rules.proposes_no_twin(self) }
  claim if rules.is_sound(old self) {
    succeeds == (by is :administrator(_) and is_amendable(old self, notice))
  }

  // What waits is what was sent, and nothing else changes.
  claim if succeeds { has_lines(@proposed, notice.lines) }
  claim if succeeds { has_names(@restricting, notice.restrict) }
  claim identical(self, Budget {
    ..old self,
    amendments: @amendments,
    proposed: @proposed,
    restricting: @restricting,
  })

  claim if succeeds { @amendments.size == (old @amendments).size + 1 }
  claim every id: Int {
    if (old @amendments).get(id) is some(was) { @amendments.get(id) == some(was) }
  }

  claim every id, added in @amendments {
    if not (old @amendments).has(id) {
      succeeds
        and added.reference == notice.reference
        and added.total_before == @award.total
        and added.total_after.units == @award.total.units + net_change_cents(notice.lines)
    }
  }

  :administrator(recorded_by) = by else fail Refusal.wrong_role
  if @amendments.any((_, other) => other.status is :pending) { fail Refusal.amendment_pending }
  if @amendments.size >= max_amendments { fail Refusal.too_many_amendments }

  key = look_key(notice.reference)
  if @amendments.any((_, other) => other.status is :approved and look_key(other.reference) == key) {
    fail Refusal.duplicate_reference
  }

  // With both, an amendment could move money with no regard for restrictions or the threshold.
  proposed = by_category(@categories, notice.lines)
  if proposed.any((_, change) => change.amount > 0)
      and proposed.any((_, change) => change.amount < 0) {
    fail Refusal.mixed_amendment
  }

  added = maps.count(proposed, change => change.target is not :existing)
  if added > 0 and @categories.size + added > max_categories { fail Refusal.too_many_categories }

  total_cents = @award.total.units + maps.sum(proposed, change => change.amount.units)
  total_after = PositiveAmount.of(Usd.units(Int(total_cents))) else fail Refusal.total_out_of_range

  // A cut has to fit beside what's held. No other cut is waiting, and a new category has nothing.
  for name, change in proposed {
    if change.amount >= 0 { continue }
    prove if rules.is_sound(old self) { @proposed.is_empty() }
    prove if rules.is_sound(old self) { @held_cents(name) == rules.pending_cents(@transfers, name) }
    prove if is_amendable(old self, notice) { is_affordable(old self, name, change) }
    category = @categories.get(name) else fail Refusal.insufficient_funds
    if @held_cents(name) - change.amount.units > category.balance.units {
      fail Refusal.insufficient_funds
    }
  }

  prove if rules.is_sound(old self) {
    every name, change in proposed { is_affordable(old self, name, change) }
  }

  // A pending transfer can always be approved, so its category can't be restricted first.
  restricting = restrictions(@categories, notice.restrict)
  if @transfers.any(
    (_, transfer) => transfer.status is :pending and restricting.has(transfer.request.to_category)
  ) {
    fail Refusal.transfer_pending
  }

  @proposed = proposed
  @restricting = restricting
  maps.add(edit @amendments, Amendment {
    reference: notice.reference,
    total_before: @award.total,
    total_after,
    recorded_by,
    recorded_at: now,
  })

  prove if rules.is_sound(old self) { rules.total_follows_amendments(self) }
  prove if rules.is_sound(old self) { rules.unapproved_is_within_threshold(self) }
  prove if rules.is_sound(old self) { rules.pending_is_covered(self) }
  prove if rules.is_sound(old self) { rules.proposal_is_pending(self) }
  prove if rules.is_sound(old self) { rules.proposal_fits_categories(self) }
  prove if rules.is_sound(old self) { rules.proposal_goes_one_way(self) }
}

// The limits are written out from NOTES.md, so that a slip in a constant shows.
spec fn is_amendable(budget: Budget, notice: Notice) -> Bool {
  Notice { reference, lines, restrict } = notice
  budget.amendments.size < 100
    and (every _, other in budget.amendments {
      other.status is not :pending
        and (other.status is not :approved or look_key(other.reference) != look_key(reference))
    })
    and names_fit(budget.categories, lines)
    and not (lines.any(line => line.change.amount > 0)
      and lines.any(line => line.change.amount < 0))
    and (new_count(lines) == 0 or budget.categories.size + new_count(lines) <= 200)
    and 1 <= budget.award.total.units + net_change_cents(lines) <= 99_999_999_999_999
    and (every line in lines { is_affordable(budget, line.category, line.change) })
    and can_restrict(budget.categories, restrict)
    and every _, transfer in budget.transfers {
      transfer.status is not :pending or not restrict.has(transfer.request.to_category)
    }
}

spec fn is_affordable(budget: Budget, name: Text, change: Change) -> Bool {
  change.amount >= 0
    or (budget.categories.get(name) is some(category)
      and -change.amount.units
        <= category.balance.units - rules.pending_cents(budget.transfers, name))
}

spec fn new_count(lines: [NoticeLine]) -> Int {
  lines.count(line => line.change.target is not :existing)
}

// A change has to name its category exactly, even if the award has a twin of it.
fn by_category(categories: Map<Text, Category>, lines: [NoticeLine]) -> Map<Text, Change> {
  claim succeeds == names_fit(categories, lines)
  claim if succeeds { has_lines(result, lines) }
  claim if succeeds {
    maps.sum(result, change => change.amount.units) == net_change_cents(lines)
  }

  claim if succeeds {
    maps.count(result, change => change.target is not :existing) == new_count(lines)
  }

  var changes = Map<Text, Change>(), keys = Set<Text>()
  for name, _ in categories { keys.add(look_key(name)) }
  for at, line in lines {
    invariant names_fit(categories, lines[..at]) and has_lines(changes, lines[..at])
    invariant maps.sum(changes, change => change.amount.units) == net_change_cents(lines[..at])
    invariant maps.count(changes, change => change.target is not :existing)
      == new_count(lines[..at])
    invariant every name, _ in categories { keys.has(look_key(name)) }
    invariant every done in lines[..at] { keys.has(look_key(done.category)) }
    invariant every key in keys {
      (any name, _ in categories { look_key(name) == key })
        or any done in lines[..at] { look_key(done.category) == key }
    }

    if line.change.target is :existing {
      if not categories.has(line.category) { fail Refusal.unknown_category }
      if changes.has(line.category) { fail Refusal.duplicate_category }
    } else if not keys.add(look_key(line.category)) {
      fail Refusal.duplicate_category
    }

    changes[line.category] = line.change
  }

  changes
}

// Each change names a different category, and each new name looks like no other.
spec fn names_fit(categories: Map<Text, Category>, lines: [NoticeLine]) -> Bool {
  every at in 0..lines.size {
    name = lines[at].category
    if lines[at].change.target is :existing {
      categories.has(name) and every before in 0..at { lines[before].category != name }
    } else {
      (every other, _ in categories { look_key(other) != look_key(name) })
        and every before in 0..at { look_key(lines[before].category) != look_key(name) }
    }
  }
}

spec fn has_lines(changes: Map<Text, Change>, lines: [NoticeLine]) -> Bool {
  (every line in lines { changes.get(line.category) == some(line.change) })
    and every name, _ in changes {
      any line in lines { line.category == name }
    }
}

spec fn net_change_cents(lines: [NoticeLine]) -> Int { lines.sum(line => line.change.amount.units) }

fn restrictions(categories: Map<Text, Category>, names: [Text]) -> Map<Text, Restriction> {
  claim succeeds == can_restrict(categories, names)
  claim if succeeds { has_names(result, names) }

  var restricting = Map<Text, Restriction>()
  for at, name in names {
    invariant can_restrict(categories, names[..at]) and has_names(restricting, names[..at])

    category = categories.get(name) else fail Refusal.unknown_category
    if category.is_restricted { fail Refusal.already_restricted }
    if restricting.has(name) { fail Refusal.duplicate_category }
    restricting[name] = Restriction {}
  }

  restricting
}

// Each name is exactly that of a different category, which isn't restricted yet.
spec fn can_restrict(categories: Map<Text, Category>, names: [Text]) -> Bool {
  every at in 0..names.size {
    categories.get(names[at]) is some(category)
      and not category.is_restricted
      and every before in 0..at { names[before] != names[at] }
  }
}

spec fn has_names(restricting: Map<Text, Restriction>, names: [Text]) -> Bool {
  (every name in names { restricting.has(name) })
    and every name, _ in restricting { names.has(name) }
}

// Records the sponsor's reply to the pending amendment, and carries it out if it's an approval.
pub fn Budget.reply_to_amendment(edit self, id: Int, decision: Decision, by: Actor, now: Moment) {
  // The officer can always answer a pending amendment, and nobody else ever can.
  claim succeeds == (by == :officer(@award.officer_id) and rules.is_pending_amendment(old self, id))
  claim if succeeds {
    @amendments.get(id)?.status == some(if decision is :approve { :approved } else { :denied })
  }

  claim identical(@transfers, old @transfers)

  if by != :officer(@award.officer_id) { fail Refusal.not_the_officer }
  @close_amendment(
    id,
    if decision is :approve { :approved } else { :denied },
    @award.officer_id,
    now,
  )
}

pub fn Budget.withdraw_amendment(edit self, id: Int, by: Actor, now: Moment) {
  claim succeeds == (by is :administrator(_) and rules.is_pending_amendment(old self, id))
  claim if succeeds { @amendments.get(id)?.status == some(:withdrawn) }
  claim identical(@transfers, old @transfers)

  :administrator(closed_by) = by else fail Refusal.wrong_role
  @close_amendment(id, :withdrawn, closed_by, now)
}

fn Budget.close_amendment(edit self, id: Int, status: ClosedStatus, by: Int, now: Moment) {
  claim if succeeds and rules.is_sound(old self) { rules.is_sound(self) }

  amendment = @amendments.get(id) else fail Refusal.unknown_amendment
  if amendment.status is not :pending { fail Refusal.amendment_not_pending }

  if status is :approved {
    apply_restrictions(edit @categories, @restricting)
    apply_changes(edit @categories, @proposed)
    @award.total = amendment.total_after
  }

  @proposed.clear()
  @restricting.clear()
  @amendments[id] = Amendment { ..amendment, status, closed_by: by, closed_at: now }

  // It was the only one waiting.
  prove if rules.is_sound(old self) {
    maps.count(@amendments, other => other.status is :pending) == 0
  }

  prove if rules.is_sound(old self) {
    every _, other in @amendments { other.status is not :pending }
  }

  // A cut was covered along with the pending transfers, and no transfer names a new category.
  prove every name, _ in @categories { rules.pending_cents(@transfers, name) >= 0 }
  prove if rules.is_sound(old self) {
    every _, transfer in @transfers {
      (old @categories).has(transfer.request.from_category)
        and (old @categories).has(transfer.request.to_category)
    }
  }

  prove if rules.is_sound(old self) {
    every name, _ in @categories {
      (old @categories).has(name)
        or (rules.net_transferred_cents(@transfers, name) == 0
          and rules.pending_cents(@transfers, name) == 0)
    }
  }

  prove if rules.is_sound(old self) { rules.adds_up(self) }
  prove if rules.is_sound(old self) { rules.total_follows_amendments(self) }
  prove if rules.is_sound(old self) { rules.respects_restrictions(self) }
  prove if rules.is_sound(old self) { rules.unapproved_is_within_threshold(self) }
  prove if rules.is_sound(old self) { rules.balances_follow_transfers(self) }
  prove if rules.is_sound(old self) { rules.pending_is_covered(self) }
  prove if rules.is_sound(old self) { rules.has_no_overdraft(self) }
  prove if rules.is_sound(old self) { rules.proposal_is_pending(self) }
}

fn apply_changes(edit categories: Map<Text, Category>, changes: Map<Text, Change>) {
  claim every name: Text {
    match changes.get(name) {
      some(change) =>
        categories.get(name) is some(now) and is_changed((old categories).get(name), now, change)
      none => categories.get(name) == (old categories).get(name)
    }
  }

  claim rules.original_cents(categories) == rules.original_cents(old categories)
  claim maps.sum(categories, category => category.balance.units)
    == maps.sum(old categories, category => category.balance.units)
      + maps.sum(changes, change => change.amount.units)

  for name, change in changes {
    invariant every other: Text {
      if changes.get(other) is some(done) and not _rest.has(other) {
        categories.get(other) is some(now) and is_changed((old categories).get(other), now, done)
      } else {
        categories.get(other) == (old categories).get(other)
      }
    }

    invariant rules.original_cents(categories) == rules.original_cents(old categories)
    invariant maps.sum(categories, category => category.balance.units)
        + _rest.entry_list().sum(line => line.value.amount.units)
      == maps.sum(old categories, category => category.balance.units)
        + maps.sum(changes, line => line.amount.units)

    edit category = categories.get_or_insert(name, Category {
      starting: 0,
      balance: 0,
      is_restricted: change.target is :new_restricted,
    })

    category.amended += change.amount
    category.balance += change.amount
  }
}

spec fn is_changed(before: Category?, after: Category, change: Change) -> Bool {
  was = before
    else Category { starting: 0, balance: 0, is_restricted: change.target is :new_restricted }
  after.starting == was.starting
    and after.is_restricted == was.is_restricted
    and after.amended.units == was.amended.units + change.amount.units
    and after.balance.units == was.balance.units + change.amount.units
}

fn apply_restrictions(edit categories: Map<Text, Category>, names: Map<Text, Restriction>) {
  claim every name: Text {
    categories.get(name) == restricted_if((old categories).get(name), names.has(name))
  }

  claim rules.original_cents(categories) == rules.original_cents(old categories)
  claim maps.sum(categories, category => category.balance.units)
    == maps.sum(old categories, category => category.balance.units)

  for name, _ in names {
    invariant every other: Text {
      is_done = names.has(other) and not _rest.has(other)
      categories.get(other) == restricted_if((old categories).get(other), is_done)
    }

    invariant rules.original_cents(categories) == rules.original_cents(old categories)
    invariant maps.sum(categories, category => category.balance.units)
      == maps.sum(old categories, category => category.balance.units)

    categories[name].is_restricted = true
  }
}

spec fn restricted_if(category: Category?, is_named: Bool) -> Category? {
  was = try category
  Category { ..was, is_restricted: was.is_restricted or is_named }
}
