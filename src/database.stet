// The tables, and the rules that Postgres holds them to. Every rule that's written out here is in
// force today. One that's dropped moves to retired_rules.stet, and only its place in the order
// stays. database.tests lists those in force by subject, and checks that against Postgres.
import server/db
import server/db_group
import server/db_rules
import server/idempotency_sql
import server/jobs_sql
import ./retired_rules

pub type Migrations {}

// At startup the server runs any of these that it hasn't run before. To change a table, add a list
// of steps at the end, and never edit a step that has run. stored_data.tests starts from the lists
// that earlier builds had.
pub Migrations is db.Schema {
  steps = transfer_steps + amendment_steps + restriction_steps + pending_restriction_steps
}

// ## Accounts, awards and transfers

pub const transfer_steps: List<db.Step> = [
  db.app_id("1231f315cbd5037d"),
  idempotency_sql.create_table,
  db.step(
    "create_account",
    """
      create table account (
        id bigserial primary key,
        name text not null,
        email text not null,
        role text not null check (role in ('administrator', 'officer')),
        token_hash bytea unique)
      """,
  ),
  db.step(
    "create_award",
    """
      create table award (
        id bigserial primary key,
        title text not null,
        sponsor text not null,
        total numeric(14, 2) not null check (total > 0),
        officer_id bigint not null references account);
      create index award_by_officer on award (officer_id, id);
      create table category (
        award_id bigint not null references award,
        name text not null,
        starting numeric(14, 2) not null check (starting >= 0),
        balance numeric(14, 2) not null constraint no_overdraft check (balance >= 0),
        is_restricted boolean not null,
        primary key (award_id, name))
      """,
  ),
  db_rules.always(
    "award_adds_up",
    "award",
    "total = (select sum(balance) from category where award_id = award.id)",
  ),
  db_group.create_table,
  db.step(
    "create_transfer",
    """
      create table transfer (
        id bigserial primary key,
        award_id bigint not null references award,
        from_category text not null,
        to_category text not null check (to_category <> from_category),
        amount numeric(14, 2) not null check (amount > 0),
        justification text not null,
        recorded_by bigint not null references account,
        recorded_at timestamptz not null,
        status text not null,
        foreign key (award_id, from_category) references category,
        foreign key (award_id, to_category) references category);
      create index transfer_by_award on transfer (award_id, id);
      create index transfer_by_status on transfer (status, id)
      """,
  ),
  db.step(
    "add_replies",
    """
      alter table transfer
        add closed_by bigint references account,
        add closed_at timestamptz,
        add closed_note text
      """,
  ),
  jobs_sql.create_calls_table,
  db.step("add_asked_at", "alter table transfer add asked_at timestamptz"),

  // A transfer's row is inserted first, and gets its justification before the commit.
  db.step("justify_later", "alter table transfer alter justification set default ''"),
  db_rules.always("transfer_is_justified", "transfer", "justification <> ''"),
  db_rules.on_update(
    "transfer_texts_are_final",
    "transfer",
    """
      (old.justification = '' or new.justification = old.justification)
        and (old.closed_note is null or new.closed_note = old.closed_note)
      """,
  ),

  // The proofs don't cover a plain statement or another program, so these repeat the main rules.
  // First, the record is never rewritten.
  db_rules.on_delete("award_is_kept", "award", "false"),
  db_rules.on_delete("category_is_kept", "category", "false"),
  db_rules.on_delete("transfer_is_kept", "transfer", "false"),
  retired_rules.award_is_fixed,
  retired_rules.category_is_fixed,
  db_rules.on_update(
    "transfer_is_fixed",
    "transfer",
    """
      (new.id, new.award_id, new.from_category, new.to_category, new.amount)
        = (old.id, old.award_id, old.from_category, old.to_category, old.amount)
        and (new.recorded_by, new.recorded_at) = (old.recorded_by, old.recorded_at)
      """,
  ),
  db_rules.on_update(
    "transfer_closes_once",
    "transfer",
    """
      (old.status = 'pending' and new.status in ('approved', 'denied', 'withdrawn'))
        or (new.status, new.closed_by, new.closed_at)
          is not distinct from (old.status, old.closed_by, old.closed_at)
      """,
  ),
  db.step(
    "check_closed_fields",
    """
      alter table transfer add constraint closed_fields_fit_status check (case
        when status in ('applied', 'pending') then num_nonnulls(closed_by, closed_at, closed_note) = 0
        when status in ('approved', 'denied') then num_nulls(closed_by, closed_at) = 0
        else status = 'withdrawn' and num_nulls(closed_by, closed_at) = 0 and closed_note is null
      end) not valid
      """,
  ),
  db.step(
    "validate_closed_fields",
    "alter table transfer validate constraint closed_fields_fit_status",
  ),

  retired_rules.balances_follow_transfers,

  // A transfer moves money only if it's within the threshold or the officer approved it, and never
  // into a restricted category.
  db_rules.on_insert(
    "new_transfer_waits",
    "transfer",
    """
      new.status = 'pending' or (new.status = 'applied'
        and (select total from award where id = new.award_id) >= 10 * (
          select sum(amount) from transfer
          where award_id = new.award_id and status in ('applied', 'approved')))
      """,
  ),
  db_rules.on_insert(
    "restricted_never_receives",
    "transfer",
    """
      not (select is_restricted from category
        where award_id = new.award_id and name = new.to_category)
      """,
  ),
  db_rules.on_update(
    "reply_names_the_officer",
    "transfer",
    """
      old.status <> 'pending' or new.status not in ('approved', 'denied')
        or new.closed_by = (select officer_id from award where id = new.award_id)
      """,
  ),

  // A note is saved just after its reply, in another statement. So each row keeps the id of the
  // transaction that closed it, which is the only one that may add a note. This is a trigger of
  // its own because db_rules can't ask for that id.
  db.step(
    "note_comes_with_reply",
    """
      alter table transfer add closed_in xid8;
      create function note_comes_with_reply() returns trigger language plpgsql as $$
        begin
          new.closed_in := case
            when old.status = 'pending' and new.status <> 'pending' then pg_current_xact_id()
            else old.closed_in
          end;
          if old.status in ('approved', 'denied')
              and old.closed_note is null and new.closed_note is not null
              and new.closed_in is distinct from pg_current_xact_id() then
            raise check_violation using constraint = 'note_comes_with_reply';
          end if;
          return new;
        end $$;
      create trigger note_comes_with_reply before insert or update on transfer
        for each row execute function note_comes_with_reply()
      """,
  ),

  retired_rules.holds_are_covered,
  db.step(
    "add_mail_refused_at",
    """
      alter table transfer
        add mail_refused_at timestamptz,
        add constraint mail_has_one_outcome check (asked_at is null or mail_refused_at is null)
          not valid
      """,
  ),
  db.step(
    "validate_mail_has_one_outcome",
    "alter table transfer validate constraint mail_has_one_outcome",
  ),
]

// ## Amendments

pub const amendment_steps: List<db.Step> = [
  // `amendment_line` is the record of what was sent. `proposed_change` repeats the pending
  // amendment's lines, so that a change to the award needn't load the others'. An older build
  // would let a transfer take a cut's money, so it mustn't start.
  db.step(
    "create_amendment",
    """
      create table amendment (
        id bigserial primary key,
        award_id bigint not null references award,
        reference text not null,
        justification text not null default '',
        total_before numeric(14, 2) not null,
        total_after numeric(14, 2) not null check (total_after > 0),
        recorded_by bigint not null references account,
        recorded_at timestamptz not null,
        status text not null,
        asked_at timestamptz,
        mail_refused_at timestamptz,
        closed_by bigint references account,
        closed_at timestamptz,
        closed_note text);
      create index amendment_by_award on amendment (award_id, id);
      create index amendment_by_status on amendment (status, id);
      create unique index one_amendment_waits on amendment (award_id) where status = 'pending';
      create table amendment_line (
        award_id bigint not null references award,
        amendment_id bigint not null references amendment,
        position integer not null,
        category text not null,
        target text not null check (target in ('existing', 'new_unrestricted', 'new_restricted')),
        amount numeric(14, 2) not null,
        primary key (amendment_id, position));
      create table proposed_change (
        award_id bigint not null references award,
        name text not null,
        target text not null,
        amount numeric(14, 2) not null,
        primary key (award_id, name))
      """,
  ).block_rollback(),

  // A hundred amendments of the largest size need two more digits than one amount.
  db.step("add_amended", "alter table category add amended numeric(16, 2) not null default 0"),

  // The total and the balances follow approved amendments. The starting budgets add up to
  // the original total, so they can't grow before an approval, by the second rule, or after one.
  db_rules.always(
    "total_follows_amendments",
    "award",
    """
      total = (select sum(starting) from category where award_id = award.id)
        + (select coalesce(sum(total_after - total_before), 0) from amendment
          where award_id = award.id and status = 'approved')
      """,
  ),
  db_rules.on_update(
    "award_is_fixed_unless_amended",
    "award",
    """
      (new.id, new.title, new.sponsor) = (old.id, old.title, old.sponsor)
        and (new.total = old.total
          or exists (select 1 from amendment where award_id = new.id and status = 'approved'))
      """,
  ),
  db_rules.on_insert(
    "added_category_starts_at_zero",
    "category",
    """
      new.starting = 0
        or not exists (select 1 from amendment where award_id = new.award_id and status = 'approved')
      """,
  ),
  db_rules.drop("award_is_fixed"),

  // One approval can change 200 categories, so these two check a whole award in one pass.
  db_rules.always(
    "balances_follow_transfers_and_amendments",
    "award",
    """
      not exists (select 1 from (
          select name, starting + amended - balance as amount from category where award_id = award.id
          union all select to_category, amount from transfer
            where award_id = award.id and status in ('applied', 'approved')
          union all select from_category, -amount from transfer
            where award_id = award.id and status in ('applied', 'approved')) part
        group by part.name collate "C" having sum(part.amount) <> 0)
      """,
  ),
  db_rules.always(
    "amended_follows_lines",
    "award",
    """
      not exists (select 1 from (
          select name, -amended as amount from category where award_id = award.id
          union all select category, amount from amendment_line
            where award_id = award.id and amendment_id = any(array(
              select id from amendment where award_id = award.id and status = 'approved'))) part
        group by part.name collate "C" having sum(part.amount) <> 0)
      """,
  ),
  db_rules.drop("balances_follow_transfers"),

  // An amendment's record is kept as a transfer's is.
  db.step(
    "check_amendment_fields",
    """
      alter table amendment
        add closed_in xid8,
        add constraint mail_has_one_outcome check (asked_at is null or mail_refused_at is null),
        add constraint closed_fields_fit_status check (case
          when status = 'pending' then num_nonnulls(closed_by, closed_at, closed_note) = 0
          when status in ('approved', 'denied') then num_nulls(closed_by, closed_at) = 0
          else status = 'withdrawn' and num_nulls(closed_by, closed_at) = 0 and closed_note is null
        end);
      create unique index reference_is_approved_once on amendment (award_id, reference)
        where status = 'approved';
      create trigger note_comes_with_reply before insert or update on amendment
        for each row execute function note_comes_with_reply()
      """,
  ),
  db_rules.on_insert("new_amendment_waits", "amendment", "new.status = 'pending'"),
  db_rules.always("amendment_is_justified", "amendment", "justification <> ''"),
  db_rules.on_delete("amendment_is_kept", "amendment", "false"),
  db_rules.on_update(
    "amendment_is_fixed",
    "amendment",
    """
      (new.id, new.award_id, new.reference, new.total_before, new.total_after)
        = (old.id, old.award_id, old.reference, old.total_before, old.total_after)
        and (new.recorded_by, new.recorded_at) = (old.recorded_by, old.recorded_at)
        and (old.justification = '' or new.justification = old.justification)
        and (old.closed_note is null or new.closed_note = old.closed_note)
      """,
  ),
  db_rules.on_update(
    "amendment_closes_once",
    "amendment",
    """
      old.status = 'pending'
        or (new.status, new.closed_by, new.closed_at) = (old.status, old.closed_by, old.closed_at)
      """,
  ),
  db_rules.on_update(
    "amendment_reply_names_the_officer",
    "amendment",
    """
      old.status <> 'pending' or new.status not in ('approved', 'denied')
        or new.closed_by = (select officer_id from award where id = new.award_id)
      """,
  ),
  db_rules.on_delete("line_is_kept", "amendment_line", "false"),
  db_rules.on_update("line_is_fixed", "amendment_line", "false"),
  db_rules.on_insert(
    "line_needs_a_pending_amendment",
    "amendment_line",
    """
      exists (select 1 from amendment
        where id = new.amendment_id and award_id = new.award_id and status = 'pending')
      """,
  ),

  retired_rules.lines_add_up_one_way,

  // What the officer is shown is what an approval does.
  db_rules.always(
    "proposal_is_the_pending_lines",
    "award",
    """
      array(select (name, target, amount) from proposed_change where award_id = award.id order by name)
        = array(select (line.category, line.target, line.amount)
          from amendment join amendment_line line on line.amendment_id = amendment.id
          where amendment.award_id = award.id and line.award_id = award.id
            and amendment.status = 'pending'
          order by line.category)
        and not exists (select 1 from amendment
          where award_id = award.id and status = 'pending' and total_before <> award.total)
      """,
  ),
  db_rules.on_update(
    "approval_adds_its_categories",
    "amendment",
    """
      old.status <> 'pending' or new.status <> 'approved'
        or not exists (select 1 from amendment_line line
          where line.amendment_id = new.id and line.target <> 'existing'
            and not exists (select 1 from category
              where award_id = new.award_id and name = line.category
                and is_restricted = (line.target = 'new_restricted')))
      """,
  ),

  // Only a new transfer or a new cut can uncover a hold. An approval lowers the hold as much as the
  // balance.
  db_rules.on_insert(
    "holds_are_covered_beside_a_cut",
    "transfer",
    """
      (select balance from category where award_id = new.award_id and name = new.from_category)
        + (select coalesce(sum(amount), 0) from proposed_change
          where award_id = new.award_id and name = new.from_category and amount < 0)
        >= (select coalesce(sum(amount), 0) from transfer
          where award_id = new.award_id and from_category = new.from_category
            and status = 'pending')
      """,
  ),
  db_rules.drop("holds_are_covered"),
  db_rules.on_insert(
    "cut_is_covered",
    "amendment",
    """
      not exists (select 1 from (
          select name, balance as amount from category where award_id = new.award_id
          union all select name, amount from proposed_change
            where award_id = new.award_id and amount < 0
          union all select from_category, -amount from transfer
            where award_id = new.award_id and status = 'pending') part
        group by part.name collate "C" having sum(part.amount) < 0)
      """,
  ),
]

// ## Restricting a category

pub const restriction_steps: List<db.Step> = [
  // `restrict` is the record of what was sent, and `proposed_restriction` repeats the pending
  // amendment's. An older build would approve one and restrict nothing, so it mustn't start.
  db.step(
    "add_restrictions",
    """
      alter table amendment add restrict text[] not null default array[]::text[];
      create table proposed_restriction (
        award_id bigint not null references award,
        name text not null,
        primary key (award_id, name),
        foreign key (award_id, name) references category)
      """,
  ).block_rollback(),

  // Only an approved amendment restricts a category, and nothing lifts a restriction.
  db_rules.on_update(
    "category_is_fixed_unless_amended",
    "category",
    """
      (new.award_id, new.name, new.starting) = (old.award_id, old.name, old.starting)
        and (new.is_restricted = old.is_restricted
          or (new.is_restricted and exists (select 1 from amendment
            where award_id = new.award_id and status = 'approved' and new.name = any(restrict))))
      """,
  ),
  db_rules.drop("category_is_fixed"),

  // An amendment moves no money between categories. One that restricts a category needs no line.
  db_rules.always(
    "lines_add_up_one_way_or_only_restrict",
    "amendment",
    """
      (select case count(*)
          when 0 then amendment.total_after = amendment.total_before
            and cardinality(amendment.restrict) > 0
          else amendment.total_after - amendment.total_before = sum(amount)
            and (min(amount) >= 0 or max(amount) <= 0)
        end
        from amendment_line where amendment_id = amendment.id)
      """,
  ),
  db_rules.drop("lines_add_up_one_way"),

  // The list is saved with the justification. What it shows is what an approval restricts.
  db_rules.on_update(
    "restrict_is_fixed",
    "amendment",
    "old.justification = '' or new.restrict = old.restrict",
  ),
  db_rules.always(
    "restrictions_are_the_pending_list",
    "award",
    """
      array(select name from proposed_restriction where award_id = award.id order by name collate "C")
        = array(select name from unnest((select restrict from amendment
            where award_id = award.id and status = 'pending')) name
          order by name collate "C")
      """,
  ),
  db_rules.on_update(
    "approval_restricts_its_categories",
    "amendment",
    """
      new.status <> 'approved' or new.restrict
        <@ array(select name from category where award_id = new.award_id and is_restricted)
      """,
  ),

  // Only a new transfer's category is tested above, and it may now be restricted afterwards.
  db_rules.always(
    "waiting_transfer_meets_no_restriction",
    "award",
    """
      not exists (
        select to_category from transfer where award_id = award.id and status = 'pending'
        intersect (select name from category where award_id = award.id and is_restricted
          union all select name from proposed_restriction where award_id = award.id))
      """,
  ),
]

// ## Restrictions that are pending

const pending_restriction_steps: List<db.Step> = [
  // This is only asked of a new transfer, so the ones that are stored stand.
  db_rules.on_insert(
    "new_transfer_meets_no_restriction",
    "transfer",
    """
      not exists (select 1 from proposed_restriction
        where award_id = new.award_id and name = new.to_category)
      """,
  ),
]
