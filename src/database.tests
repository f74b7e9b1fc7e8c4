// What Postgres refuses by itself, whichever program asks.
import keys
import sql
import server/db { Db }
import server/scenarios
import server/test_db
import ./budget { Usd }
import ./scene { Office, balances, change, new_category, office, reply, with_server, withdraw }

with scenarios
with Keys, keys.KeyChecks = scene.test_keys()

// The name of the rule or constraint by which the scene's database refuses these as one
// transaction, or "" if it takes them.
fn refusal_of(statements: [sql.Statement]) -> Text {
  with db.Pool = db.new_pool(), Db = test_db.of_scene() {
    db.transaction(tx => for statement in statements { tx.execute(statement) }) catch e {
      if e.cause is :constraint(name) { return name }
      return "{e.detail()}".trim_prefix("it broke the rule ")
    }
  }

  ""
}

fn expect_refused(rule: Str, statements: [sql.Statement]) {
  for statement in statements { expect refusal_of([statement]) == rule }
}

// The rules of server/db_rules that hold today. The tables also have constraints, and the trigger
// note_comes_with_reply.
const rules_in_force: List<Text> = [
  // Awards and categories
  "award_is_kept",
  "award_is_fixed_unless_amended",
  "category_is_kept",
  "category_is_fixed_unless_amended",
  "added_category_starts_at_zero",

  // Sums
  "award_adds_up",
  "total_follows_amendments",
  "balances_follow_transfers_and_amendments",
  "amended_follows_lines",
  "holds_are_covered_beside_a_cut",
  "cut_is_covered",

  // Transfers
  "new_transfer_waits",
  "transfer_is_justified",
  "transfer_is_kept",
  "transfer_is_fixed",
  "transfer_texts_are_final",
  "transfer_closes_once",
  "reply_names_the_officer",

  // Amendments
  "new_amendment_waits",
  "amendment_is_justified",
  "amendment_is_kept",
  "amendment_is_fixed",
  "amendment_closes_once",
  "amendment_reply_names_the_officer",
  "line_is_kept",
  "line_is_fixed",
  "line_needs_a_pending_amendment",
  "lines_add_up_one_way_or_only_restrict",
  "proposal_is_the_pending_lines",
  "approval_adds_its_categories",

  // Restrictions
  "restricted_never_receives",
  "new_transfer_meets_no_restriction",
  "waiting_transfer_meets_no_restriction",
  "restrict_is_fixed",
  "restrictions_are_the_pending_list",
  "approval_restricts_its_categories",
]

// The library names a rule's triggers st_rule_NAME_0 and so on.
test "the database has just the rules that are listed as in force" {
  with_server(() => {
    found = test_db.rows("""
      select distinct substring(tgname from '^st_rule_(.*)_[0-9]+$') from pg_trigger
      where tgname like 'st_rule_%'
      """)
    expect found.filter_map(row => row[0]).sorted() == rules_in_force.sorted()
  })
}

test "the database refuses another program's overdraft, or balances that don't add up" {
  with_server(() => {
    at = office()
    expect refusal_of(["update category set balance = balance + 1"]) == "award_adds_up"
    expect refusal_of([
      "update category set balance = 90001 where name = 'salaries'",
      "update category set balance = -1 where name = 'travel'",
    ]) == "no_overdraft"
    expect balances(at) == "participants 10000.00, salaries 85000.00, travel 5000.00"
  })
}

test "the database refuses a transfer with no justification, and a text that's rewritten" {
  with_server(() => {
    at = office()
    id = at.send("salaries", "travel", "20000").int_at("id")
    _ = reply(at.oz.client, :transfer(id), "deny", note: "No.")

    expect refusal_of(["update transfer set justification = 'Other.'"])
      == "transfer_texts_are_final"
    expect refusal_of(["update transfer set closed_note = null"]) == "transfer_texts_are_final"
    unjustified: sql.Statement = """
      insert into transfer
        (award_id, from_category, to_category, amount, recorded_by, recorded_at, status)
      values (1, 'salaries', 'travel', 1, 1, now(), 'pending')
      """
    expect refusal_of([unjustified]) == "transfer_is_justified"
  })
}

// Ann's account is 1 and Oz's is 2. Transfer 1 is applied, 2 is pending, 3 is approved, 4 is denied
// and 5 is withdrawn.
fn office_with_each_status() -> Office {
  at = office()
  _ = at.send("salaries", "travel", "1000")
  for _ in 0..4 { _ = at.send("salaries", "travel", "10000") }
  _ = reply(at.oz.client, :transfer(3), "approve")
  _ = reply(at.oz.client, :transfer(4), "deny")
  _ = withdraw(at.ann.client, :transfer(5))
  expect test_db.rows("select status from transfer order by id")
    == [["applied"], ["pending"], ["approved"], ["denied"], ["withdrawn"]]
  at
}

test "the database refuses to delete anything of an award, or to change its terms" {
  with_server(() => {
    _ = office()
    expect refusal_of(["delete from category", "delete from award"]) == "award_is_kept"
    expect refusal_of([
      "insert into category values (1, 'rent', 0, 0, false)",
      "delete from category where name = 'rent'",
    ]) == "category_is_kept"
    expect_refused("award_is_fixed_unless_amended", [
      "update award set title = 'Kelp'",
      "update award set sponsor = 'NIH'",
    ])
    expect_refused("category_is_fixed_unless_amended", [
      "update category set is_restricted = false",
      "update category set name = 'trips' where name = 'travel'",
    ])

    // These leave the sums right.
    expect refusal_of([
      "update award set total = total * 2",
      "update category set starting = starting * 2, balance = balance * 2",
    ]) == "award_is_fixed_unless_amended"
  })
}

test "the database refuses to delete a transfer, or to change what was asked for" {
  with_server(() => {
    _ = office_with_each_status()
    expect_refused("transfer_is_kept", ["delete from transfer where id = 4"])
    expect_refused("transfer_is_fixed", [
      "update transfer set amount = 1 where id = 2",
      "update transfer set from_category = 'participants' where id = 2",
      "update transfer set to_category = 'participants' where id = 2",
      "update transfer set recorded_by = 2 where id = 2",
      "update transfer set recorded_at = recorded_at - interval '1 day' where id = 2",
      "update transfer set id = 99 where id = 2",
    ])
  })
}

test "the database lets a transfer be closed once, with a name and a time" {
  with_server(() => {
    _ = office_with_each_status()
    expect_refused("transfer_closes_once", [
      "update transfer set status = 'withdrawn' where id = 4",
      "update transfer set status = 'denied' where id = 5",
      "update transfer set status = 'pending', closed_by = null, closed_at = null where id = 4",
      "update transfer set closed_by = 1 where id = 3",
      "update transfer set closed_at = closed_at - interval '1 day' where id = 3",
    ])
    expect_refused("closed_fields_fit_status", [
      "update transfer set status = 'denied', closed_by = 2 where id = 2",
      "update transfer set status = 'withdrawn', closed_at = now() where id = 2",
      "update transfer set status = 'lost', closed_by = 1, closed_at = now() where id = 2",
      "update transfer set closed_by = 2 where id = 2",
      "update transfer set closed_note = 'Soon.' where id = 2",
      "update transfer set closed_note = 'Sorry.' where id = 5",
    ])
  })
}

// These are the statements that would record a transfer from salaries, and move its money.
fn insert_transfer(to_category: Str, amount: Usd, status: Str) -> sql.Statement {
  """
    insert into transfer
      (award_id, from_category, to_category, amount, justification, recorded_by, recorded_at, status)
    values (1, 'salaries', {to_category}, {amount}, 'A boat.', 1, now(), {status})
    """
}

fn move_to_travel(amount: Usd) -> sql.Statement {
  """
    update category set balance = balance + case name when 'travel' then 1 else -1 end * {amount}
    where name in ('salaries', 'travel')
    """
}

test "the database refuses money with no transfer, and a transfer with no money" {
  with_server(() => {
    at = office()
    _ = at.send("salaries", "travel", "20000")
    approve: sql.Statement =
      "update transfer set status = 'approved', closed_by = 2, closed_at = now()"
    expect_refused("balances_follow_transfers_and_amendments", [
      move_to_travel(20_000),
      insert_transfer("travel", 1, "applied"),
      approve,
    ])
    expect refusal_of([approve, move_to_travel(20_000)]) == ""
  })
}

test "the database refuses a transfer into a restricted category, or unapproved past the threshold" {
  with_server(() => {
    at = office()
    _ = at.send("salaries", "travel", "4000")
    expect_refused("restricted_never_receives", [insert_transfer("participants", 1, "pending")])
    expect refusal_of([insert_transfer("travel", 6_000.01, "applied"), move_to_travel(6_000.01)])
      == "new_transfer_waits"
    expect refusal_of([insert_transfer("travel", 6_000, "applied"), move_to_travel(6_000)]) == ""

    born_approved: sql.Statement = """
      insert into transfer (award_id, from_category, to_category, amount, justification,
        recorded_by, recorded_at, status, closed_by, closed_at)
      values (1, 'salaries', 'travel', 1, 'A boat.', 1, now(), 'approved', 1, now())
      """
    expect refusal_of([born_approved, move_to_travel(1)]) == "new_transfer_waits"
  })
}

test "the database refuses to hold more than a category has" {
  with_server(() => {
    _ = office().send("salaries", "travel", "80000")
    expect_refused("holds_are_covered_beside_a_cut", [
      insert_transfer("travel", 5_000.01, "pending"),
    ])
    expect refusal_of([insert_transfer("travel", 5_000, "pending")]) == ""
  })
}

test "the database refuses a reply in any name but the officer's" {
  with_server(() => {
    _ = office().send("salaries", "travel", "20000")
    status = each("approved", "denied")
    amount: Usd = if status == "approved" { 20_000 } else { 0 }
    expect refusal_of([
      "update transfer set status = {status}, closed_by = 1, closed_at = now()",
      move_to_travel(amount),
    ]) == "reply_names_the_officer"
  })
}

test "the database refuses a note that's added after its reply" {
  with_server(() => {
    at = office_with_each_status()
    expect_refused("note_comes_with_reply", [
      "update transfer set closed_note = 'On one condition.' where id = 3",
      "update transfer set closed_note = 'Try again.' where id = 4",
      "update transfer set closed_note = 'Forged.', closed_in = pg_current_xact_id() where id = 3",
    ])

    // The mail may be taken after the reply, and that's still recorded.
    expect refusal_of(["update transfer set asked_at = now() where id = 3"]) == ""
    denied = reply(at.oz.client, :transfer(2), "deny", note: "No.")
    expect denied.text_at("closed_note") == "No."
  })
}

test "the database refuses a mail that was both taken and refused" {
  with_server(() => {
    _ = office().send("salaries", "travel", "20000")
    expect_refused("mail_has_one_outcome", [
      "update transfer set asked_at = now(), mail_refused_at = now()",
    ])
  })
}

// What another program might write. Sizes are in thousands, on an award of 100 with 85 in salaries.
type Thousands = Int where 1 <= it <= 90
type Write = add_pending(Thousands) | add_applied(Thousands) | approve_all | deny_all
type Writes = List<Write> where it.size <= 6

fn statements_for(write: Write) -> List<sql.Statement> {
  close: sql.Statement = """
    update transfer set status = {if write is :approve_all { "approved" } else { "denied" }},
      closed_by = 2, closed_at = now()
    where status = 'pending'
    """
  move_pending: sql.Statement = """
    update category set balance = balance + case name when 'travel' then 1 else -1 end
      * (select coalesce(sum(amount), 0) from transfer where status = 'pending')
    where name in ('salaries', 'travel')
    """
  match write {
    :add_pending(size) => [insert_transfer("travel", Usd.units(size * 100_000), "pending")]
    :add_applied(size) => {
      amount = Usd.units(size * 10_000)  // a tenth as much, so that it may fit the threshold
      [insert_transfer("travel", amount, "applied"), move_to_travel(amount)]
    }
    :approve_all => [move_pending, close]
    :deny_all => [close]
  }
}

test "whatever transfers the database lets another program write, the award still works" (
  writes: Writes,
) {
  with_server(() => {
    at = office()
    _ = at.send("salaries", "travel", "80000")
    for write in writes {
      _ = refusal_of(statements_for(write))

      // This loads the budget, and is saved only if that keeps every rule.
      expect scene.name_officer(at, at.oz.id).status() == 204
    }
  })
}

// ## Amendments

// Amendment 1 is approved, 2 is denied, 3 is withdrawn and 4 is pending. The total is 101,000.
fn office_with_amendments() -> Office {
  at = office()
  at.enact("Mod 1", [change("travel", "1000")])
  _ = at.amend("Mod 2", [change("travel", "2")])
  _ = reply(at.oz.client, :amendment(2), "deny")
  _ = at.amend("Mod 3", [change("travel", "3")])
  _ = withdraw(at.ann.client, :amendment(3))
  _ = at.amend("Mod 4", [change("salaries", "-80000")], [new_category("rent", "0")])
  expect test_db.rows("select status from amendment order by id")
    == [["approved"], ["denied"], ["withdrawn"], ["pending"]]
  at
}

test "the database refuses to delete or rewrite an amendment" {
  with_server(() => {
    _ = office_with_amendments()
    expect refusal_of([
      "delete from amendment_line where amendment_id = 2",
      "delete from amendment where id = 2",
    ]) == "amendment_is_kept"
    expect_refused("line_is_kept", ["delete from amendment_line where category = 'rent'"])
    expect_refused("line_is_fixed", [
      "update amendment_line set category = 'salaries' where amendment_id = 2",
    ])
    expect_refused("line_needs_a_pending_amendment", [
      "insert into amendment_line values (1, 1, 1, 'boats', 'new_restricted', 0)",
    ])
    expect_refused("amendment_is_fixed", [
      "update amendment set reference = 'Mod 9' where id = 4",
      "update amendment set justification = 'Other.' where id = 4",
      "update amendment set total_before = 1, total_after = 3 where id = 2",
      "update amendment set recorded_by = 2 where id = 4",
      "update amendment set recorded_at = recorded_at - interval '1 day' where id = 4",
    ])
    expect_refused("amendment_closes_once", [
      "update amendment set status = 'withdrawn' where id = 2",
      "update amendment set closed_by = 1 where id = 1",
      "update amendment set closed_at = closed_at - interval '1 day' where id = 1",
    ])
    expect_refused("closed_fields_fit_status", [
      "update amendment set status = 'applied' where id = 4",
      "update amendment set status = 'denied', closed_by = 2 where id = 4",
      "update amendment set closed_note = 'Sorry.' where id = 3",
    ])
    expect_refused("note_comes_with_reply", [
      "update amendment set closed_note = 'If.' where id = 1",
    ])
    expect_refused("mail_has_one_outcome", [
      "update amendment set asked_at = now(), mail_refused_at = now()",
    ])
  })
}

test "the database refuses a total or a balance that no approved amendment explains" {
  with_server(() => {
    _ = office()
    raise: sql.Statement = "update award set total = total + 1"
    add_funded: sql.Statement = "insert into category values (1, 'boats', 1, 1, false)"
    expect refusal_of([raise, add_funded]) == "award_is_fixed_unless_amended"
    expect refusal_of([
      "update category set amended = 1, balance = balance + 1 where name = 'participants'",
      "update category set amended = -1, balance = balance - 1 where name = 'travel'",
    ]) == "amended_follows_lines"
  })
}

test "the database takes an approval only in the officer's name, and with all of its effects" {
  with_server(() => {
    _ = office_with_amendments()
    approver = each(1, 2)
    approval: List<sql.Statement> = [
      "update amendment set status = 'approved', closed_by = {approver}, closed_at = now() where id = 4",
      "update award set total = 21000",
      "update category set amended = -80000, balance = 5000 where name = 'salaries'",
      "delete from proposed_change",
      "insert into category values (1, 'rent', 0, 0, false)",
    ]
    if approver == 1 {
      expect refusal_of(approval) == "amendment_reply_names_the_officer"
      return
    }

    for left_out in 0..approval.size {
      expect refusal_of(approval[..left_out] + approval[left_out + 1..]) != ""
    }

    expect refusal_of(approval) == ""
    expect refusal_of([
      "update award set total = total + 1",
      "insert into category values (1, 'boats', 1, 1, false)",
    ]) == "added_category_starts_at_zero"
  })
}

// These would record amendment 1, with a line for salaries and one for participants.
fn insert_amendment(salaries: Usd, participants: Usd, total_after: Usd) -> List<sql.Statement> {
  [
    """
      insert into amendment (id, award_id, reference, justification, total_before, total_after,
        recorded_by, recorded_at, status)
      values (1, 1, 'Mod 1', 'A notice.', 100000, {total_after}, 1, now(), 'pending')
      """,
    """
      insert into amendment_line values (1, 1, 0, 'salaries', 'existing', {salaries}),
        (1, 1, 1, 'participants', 'existing', {participants})
      """,
    "insert into proposed_change select award_id, category, target, amount from amendment_line",
  ]
}

test "the database refuses an amendment that moves money, or isn't what it shows" {
  with_server(() => {
    _ = office()
    expect refusal_of(insert_amendment(-1, 1, 100_000)) == "lines_add_up_one_way_or_only_restrict"
    expect refusal_of(insert_amendment(1, 1, 100_001)) == "lines_add_up_one_way_or_only_restrict"
    expect refusal_of(insert_amendment(1, 2, 100_003)) == ""
    expect_refused("proposal_is_the_pending_lines", [
      "update proposed_change set amount = 3 - amount",
      "update proposed_change set name = 'travel' where name = 'salaries'",
      "delete from proposed_change",
    ])
  })
}

test "the database won't let a cut and a transfer hold the same money" {
  with_server(() => {
    _ = office().send("salaries", "travel", "80000")
    expect refusal_of(insert_amendment(-5_000.01, -1, 94_998.99)) == "cut_is_covered"
    expect refusal_of(insert_amendment(-4_000, -1, 95_999)) == ""
    expect_refused("holds_are_covered_beside_a_cut", [
      insert_transfer("travel", 1_000.01, "pending"),
    ])
    expect refusal_of([insert_transfer("travel", 1_000, "pending")]) == ""
  })
}

// ## Restrictions

test "the database lets only an approved amendment restrict a category, and lifts no restriction" {
  with_server(() => {
    at = office()
    _ = at.amend("Mod 1", restrict: ["salaries"])
    _ = reply(at.oz.client, :amendment(1), "deny")
    _ = at.amend("Mod 1", restrict: ["travel"])
    expect_refused("category_is_fixed_unless_amended", [
      "update category set is_restricted = true where name = 'salaries'",
      "update category set is_restricted = true where name = 'travel'",
    ])

    approval: List<sql.Statement> = [
      "update amendment set status = 'approved', closed_by = 2, closed_at = now() where id = 2",
      "delete from proposed_restriction",
      "update category set is_restricted = true where name = 'travel'",
    ]
    expect refusal_of(approval[..2]) == "approval_restricts_its_categories"
    expect refusal_of(approval + ["update category set is_restricted = true"])
      == "category_is_fixed_unless_amended"
    expect refusal_of(approval) == ""
    expect_refused("category_is_fixed_unless_amended", [
      "update category set is_restricted = false where name = 'travel'",
    ])
  })
}

test "the database keeps an amendment's list to restrict as it was sent" {
  with_server(() => {
    _ = office().amend("Mod 1", restrict: ["travel"])
    add_salaries: sql.Statement = "insert into proposed_restriction values (1, 'salaries')"
    expect refusal_of(["update amendment set restrict = array['travel', 'salaries']", add_salaries])
      == "restrict_is_fixed"
    expect_refused("restrictions_are_the_pending_list", [
      add_salaries,
      "update proposed_restriction set name = 'salaries'",
      "delete from proposed_restriction",
      "update amendment set status = 'denied', closed_by = 2, closed_at = now()",
    ])
  })
}

// These would record amendment 1, with no line but its restrictions.
fn insert_restriction(names: List<Text>, total_after: Usd = 100_000) -> List<sql.Statement> {
  [
    """
      insert into amendment (id, award_id, reference, justification, total_before, total_after,
        recorded_by, recorded_at, status, restrict)
      values (1, 1, 'Mod 1', 'A notice.', 100000, {total_after}, 1, now(), 'pending', {names}::text[])
      """,
    "insert into proposed_restriction select award_id, unnest(restrict) from amendment",
  ]
}

test "the database refuses an amendment with no lines, unless it restricts and keeps the total" {
  with_server(() => {
    _ = office()
    expect refusal_of(insert_restriction([])) == "lines_add_up_one_way_or_only_restrict"
    expect refusal_of(insert_restriction(["travel"], 100_001))
      == "lines_add_up_one_way_or_only_restrict"
    expect refusal_of(insert_restriction(["travel"])) == ""
  })
}

test "the database won't let a restriction and a transfer into its category wait together" {
  with_server(() => {
    _ = office()
    (restriction, transfer) =
      (insert_restriction(["travel"]), [insert_transfer("travel", 1, "pending")])
    is_transfer_first = each(true, false)
    expect refusal_of(if is_transfer_first { transfer } else { restriction }) == ""
    expect refusal_of(if is_transfer_first { restriction } else { transfer })
      == "waiting_transfer_meets_no_restriction"
  })
}

test "the database refuses even a small transfer into a category, until its restriction is withdrawn" {
  with_server(() => {
    at = office()
    _ = at.amend("Mod 1", restrict: ["travel"])
    transfer = [insert_transfer("travel", 0.01, "applied"), move_to_travel(0.01)]
    expect refusal_of(transfer) == "new_transfer_meets_no_restriction"
    _ = withdraw(at.ann.client, :amendment(1))
    expect refusal_of(transfer) == ""
  })
}
