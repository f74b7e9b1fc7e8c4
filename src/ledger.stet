// Keeps budgets in the database. Every write to an award goes through here.
import sql { Row }
import server/db { Tx }
import server/db_group
import server/http
import server/row
import ./access { Administrator, Author, Viewer }
import ./budget {
  Actor, Amendment, Award, Budget, Category, Notice, NoticeLine, Refusal, Restriction, Transfer,
}
import ./refusals
import ./rules

// For the routes that load a whole budget. Its sums take a step for each pair of a category and a
// transfer. For the largest award, that can pass the usual limit of 250 ms on a busy machine.
pub const route_options = http.Options { cpu: 2s }

data CategoryRow is Row { award_id: Int, name: Text, category: Category }
data TransferRow is Row { id: Int, transfer: Transfer }
data AmendmentRow is Row { id: Int, amendment: Amendment }
data ProposedRow is Row { name: Text, change: budget.Change }
data LineRow is Row { award_id: Int, amendment_id: Int, position: Int, line: NoticeLine }

// Saves a new award, and returns its id.
pub fn open(edit tx: Tx, by: Administrator, opened: Budget) -> Int {
  proved require rules.is_sound(opened) and rules.has_no_twins(opened)

  award = opened.award
  award_id = row.required(tx.execute_one<Int>("""
    insert into {access.new_awards(by)} (title, sponsor, total, officer_id)
    values ({award.title}, {award.sponsor}, {award.total}, {award.officer_id}) returning id
    """))
  rows = opened.categories.map((name, category) => CategoryRow { award_id, name, category })
  _ = tx.insert_all(access.new_categories(by), rows)
  award_id
}

// Reads a budget without locking it. It's none if the viewer can't see the award.
pub fn find(edit tx: Tx, viewer: Viewer, award_id: Int) -> Budget? {
  award = try tx.one<Award>("select * from {access.awards(viewer)} where id = {award_id}")
  categories =
    tx.all<CategoryRow>("select * from {access.categories(viewer)} where award_id = {award_id}")
  transfers = tx.all<TransferRow>("""
    select id, from_category, to_category, amount, recorded_by, recorded_at, status, closed_by,
      closed_at
    from {access.transfers(viewer)} where award_id = {award_id}
    """)
  amendments = tx.all<AmendmentRow>("""
    select id, reference, total_before, total_after, recorded_by, recorded_at, status, closed_by,
      closed_at
    from {access.amendments(viewer)} where award_id = {award_id}
    """)
  proposed = tx.all<ProposedRow>(
    "select * from {access.proposed_changes(viewer)} where award_id = {award_id}"
  )
  restricting = tx.all<Text>(
    "select name from {access.proposed_restrictions(viewer)} where award_id = {award_id}"
  )
  Budget {
    award,
    categories: Map.of(categories, row => (row.name, row.category)),
    transfers: Map.of(transfers, row => (row.id, row.transfer)),
    amendments: Map.of(amendments, row => (row.id, row.amendment)),
    proposed: Map.of(proposed, row => (row.name, row.change)),
    restricting: Map.of(restricting, name => (name, Restriction {})),
  }
}

// Locks an award with its categories, transfers and amendments, makes the change, and returns the
// budget as it's now stored. `change` is told who makes it and when. It has to use that name and
// time, and refuse an actor who may not make it, or rules.stet isn't proved.
pub fn update(
  edit tx: Tx,
  author: Author,
  award_id: Int,
  change: pure fn(edit Budget, Actor, Moment) fails Refusal,
) -> Budget {
  // The change goes through the rules, as the caller's own.
  claim if succeeds { rules.keep returned _ }
  claim before rules.keep(_, actor, _, _) { actor == author.actor }

  now = wait_for_turn(edit tx, award_id)
  key = db_group.key(["{award_id}"])
  (_, saved) = db_group.update(edit tx, key, unloaded(), declare_tables, rules.is_sound, stored => {
    rules.keep(edit stored, author.actor, now, change) catch refusal {
      fail refusals.to_error(refusal)
    }
  })

  saved
}

// Returns the time at which this change got its turn, so that an award's changes are dated in the
// order in which they take effect. db_group can't read a clock under its own lock, so this one
// comes first. The clock is the database's, which every copy of the server shares.
fn wait_for_turn(edit tx: Tx, award_id: Int) -> Moment {
  _ = tx.one<Int>(
    "select id from {access.awards_for_ledger()} where id = {award_id} for no key update"
  )
  row.required(tx.one<Moment>("select clock_timestamp()"))
}

// The stored award replaces this one, and if there's none the update fails with 404.
fn unloaded() -> Budget {
  Budget { award: Award { title: "", sponsor: "", total: 1, officer_id: 0 } }
}

fn declare_tables(edit stored: Budget, edit tables: db_group.Tables) {
  tables.required_row("award (id)", edit stored.award)
  tables.rows_by_text("category (award_id, name)", edit stored.categories)
  tables.rows("transfer (award_id, id)", edit stored.transfers)
  tables.rows("amendment (award_id, id)", edit stored.amendments)
  tables.rows_by_text("proposed_change (award_id, name)", edit stored.proposed)
  tables.rows_by_text("proposed_restriction (award_id, name)", edit stored.restricting)
}

// The database refuses to commit a new transfer until this has been called for it.
pub fn add_transfer_justification(edit tx: Tx, transfer_id: Int, text: Str) {
  tx.must_change(
    "update {access.transfers_for_ledger()} set justification = {text} where id = {transfer_id}"
  )
}

// The database refuses this unless the same transaction recorded the reply.
pub fn add_transfer_note(edit tx: Tx, transfer_id: Int, text: Str) {
  tx.must_change(
    "update {access.transfers_for_ledger()} set closed_note = {text} where id = {transfer_id}"
  )
}

// Saves the parts of a new amendment that a budget doesn't keep.
pub fn complete_amendment(
  edit tx: Tx,
  award_id: Int,
  amendment_id: Int,
  justification: Str,
  notice: Notice,
) {
  tx.must_change("""
    update {access.amendments_for_ledger()}
    set justification = {justification}, restrict = {notice.restrict}::text[]
    where id = {amendment_id}
    """)
  rows = List.filled_by(notice.lines.size, position => {
    LineRow { award_id, amendment_id, position, line: notice.lines[position] }
  })

  _ = tx.insert_all(access.lines_for_ledger(), rows)
}

pub fn add_amendment_note(edit tx: Tx, amendment_id: Int, text: Str) {
  tx.must_change(
    "update {access.amendments_for_ledger()} set closed_note = {text} where id = {amendment_id}"
  )
}
