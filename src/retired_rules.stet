// Rules that Postgres no longer holds. database.stet drops each in a later step, after adding its
// successor. They're only kept because a step that has run can't be changed or removed.
import server/db
import server/db_rules

// Replaced by `award_is_fixed_unless_amended`.
pub const award_is_fixed: db.Step = db_rules.on_update(
  "award_is_fixed",
  "award",
  "(new.id, new.title, new.sponsor, new.total) = (old.id, old.title, old.sponsor, old.total)",
)

// Replaced by `category_is_fixed_unless_amended`.
pub const category_is_fixed: db.Step = db_rules.on_update(
  "category_is_fixed",
  "category",
  """
    (new.award_id, new.name, new.starting, new.is_restricted)
      = (old.award_id, old.name, old.starting, old.is_restricted)
    """,
)

// Replaced by `balances_follow_transfers_and_amendments`.
pub const balances_follow_transfers: db.Step = db_rules.always(
  "balances_follow_transfers",
  "category",
  """
    balance = starting
      + (select coalesce(sum(amount), 0) from transfer
        where award_id = category.award_id and to_category = category.name
          and status in ('applied', 'approved'))
      - (select coalesce(sum(amount), 0) from transfer
        where award_id = category.award_id and from_category = category.name
          and status in ('applied', 'approved'))
    """,
)

// Replaced by `holds_are_covered_beside_a_cut`.
pub const holds_are_covered: db.Step = db_rules.on_insert(
  "holds_are_covered",
  "transfer",
  """
    (select balance from category where award_id = new.award_id and name = new.from_category)
      >= (select coalesce(sum(amount), 0) from transfer
        where award_id = new.award_id and from_category = new.from_category
          and status = 'pending')
    """,
)

// Replaced by `lines_add_up_one_way_or_only_restrict`.
pub const lines_add_up_one_way: db.Step = db_rules.always(
  "lines_add_up_one_way",
  "amendment",
  """
    total_after - total_before
      = (select sum(amount) from amendment_line where amendment_id = amendment.id)
      and (select min(amount) >= 0 or max(amount) <= 0
        from amendment_line where amendment_id = amendment.id)
    """,
)
