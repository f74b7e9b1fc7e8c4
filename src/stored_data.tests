// What earlier builds stored still works, even where this one would refuse it.
import keys
import sql
import server/db { Db, Schema }
import server/scenarios { Checkpoint, becomes_true, checkpoint, consistently, move_clock, set_peer }
import server/test_db
import ./database
import ./scene {
  Item, Office, balances, categories, change, new_category, office, refusal, reply, restricted,
  shows, totals, with_server,
}

with scenarios
with Keys, keys.KeyChecks = scene.test_keys()

// The migrations that earlier builds had.
const before_amendments: List<db.Step> = database.transfer_steps
const before_restrictions: List<db.Step> = before_amendments + database.amendment_steps
const before_pending_restrictions: List<db.Step> = before_restrictions + database.restriction_steps

// Starts the server on a database that has had only these steps. It has Ann's account as 1, Oz's as
// 2, and the rows of their award 1. Those are in a `do` block, which makes them one transaction.
fn with_stored_office(steps: [db.Step], rows: Sql, check: fn(Office)) {
  accounts: Sql = """
    insert into account (name, email, role) values
      ('ann', 'ann@example.org', 'administrator'), ('oz', 'oz@example.org', 'officer')
    """
  scene.with_stored(steps, [accounts, rows], () => {
    check(Office { ann: scene.sign_in("ann", 1), oz: scene.sign_in("oz", 2), award: "/awards/1" })
  })
}

// ## From before amendments

// It has twins, an applied transfer and a pending one.
const stored_award: Sql = """
  do $$ begin
    insert into award (title, sponsor, total, officer_id) values ('Coral reefs', 'NSF', 1000, 2);
    insert into category values
      (1, 'participants', 900, 800, true), (1, 'Participants', 100, 200, false);
    insert into transfer
      (award_id, from_category, to_category, amount, justification, recorded_by, recorded_at, status)
    values (1, 'participants', 'Participants', 100, 'A boat.', 1, now(), 'applied'),
      (1, 'participants', 'Participants', 700, 'A ship.', 1, now(), 'pending');
  end $$
  """

test "an award that was stored before amendments can be amended, even with twins" {
  with_stored_office(before_amendments, stored_award, at => {
    expect totals(at) == "1000.00 1000.00 100.00 100.00"
    expect categories(at)
      == ["Participants 100.00 0.00 200.00 0.00", "participants 900.00 0.00 800.00 700.00"]

    expect refusal(at.amend("Mod 1", [], [new_category("PARTICIPANTS", "1")]))
      == "422 duplicate_category"
    at.enact(
      "Mod 1",
      [change("participants", "1"), change("Participants", "2")],
      [new_category("rent", "0")],
    )
    at.enact("Mod 2", [change("participants", "-101")])
    expect reply(at.oz.client, :transfer(2), "approve").status() == 200
    expect totals(at) == "902.00 1000.00 90.20 800.00"
    expect balances(at) == "Participants 902.00, participants 0.00, rent 0.00"
  })
}

// ## From before restrictions

// It has twins, and its amendment adds to one of them.
const stored_amendment: Sql = """
  do $$ begin
    insert into award (title, sponsor, total, officer_id) values ('Coral reefs', 'NSF', 1000, 2);
    insert into category values (1, 'participants', 800, 800, true),
      (1, 'travel', 100, 100, false), (1, 'Travel', 100, 100, false);
    insert into amendment
      (award_id, reference, justification, total_before, total_after, recorded_by, recorded_at, status)
    values (1, 'Mod 1', 'A notice.', 1000, 1050, 1, now(), 'pending');
    insert into amendment_line values (1, 1, 0, 'travel', 'existing', 50);
    insert into proposed_change values (1, 'travel', 'existing', 50);
  end $$
  """

test "an amendment that was stored before restrictions restricts nothing" {
  with_stored_office(before_restrictions, stored_amendment, at => {
    stored = at.oz.client.get("/amendments/1")
    expect stored.json_at("restrict") == "[]"
    at.answer(stored, "approve")
    expect restricted(at) == ["participants"]
    expect balances(at) == "Travel 100.00, participants 800.00, travel 150.00"

    left_out = at.amend("Mod 2", [change("travel", "1")])
    expect left_out.json_at("restrict") == "[]"
    at.answer(left_out, "approve")
    at.enact("Mod 3", restrict: ["Travel"])
    expect restricted(at) == ["Travel", "participants"]
  })
}

// ## What would be refused now

// Each amendment adds 4,000 to travel. The first two are approved, and the third waits.
const stored_references: Sql = """
  do $$ begin
    insert into award (title, sponsor, total, officer_id) values ('Coral reefs', 'NSF', 100000, 2);
    insert into category values (1, 'travel', 100000, 100000, false);
    for n in 1..3 loop
      insert into amendment
        (award_id, reference, justification, total_before, total_after, recorded_by, recorded_at, status)
      values (1, (array['Mod 1', 'mod 1', 'MOD 1'])[n], 'A notice.',
        96000 + 4000 * n, 100000 + 4000 * n, 1, now(), 'pending');
      insert into amendment_line values (1, n, 0, 'travel', 'existing', 4000);
      insert into proposed_change values (1, 'travel', 'existing', 4000);
      set constraints all immediate;
      set constraints all deferred;
      exit when n = 3;

      update amendment set status = 'approved', closed_by = 2, closed_at = now() where id = n;
      update award set total = total + 4000;
      update category set amended = amended + 4000, balance = balance + 4000;
      delete from proposed_change;
    end loop;
  end $$
  """

test "stored references that look alike still show, and the one that waits is approved" {
  with_stored_office(before_pending_restrictions, stored_references, at => {
    expect reply(at.oz.client, :amendment(3), "approve").status() == 200
    listed = at.oz.client.get("/amendments")
    for index, reference in ["Mod 1", "mod 1", "MOD 1"] {
      expect listed.text_at("items.{index}.reference") == reference
      expect listed.text_at("items.{index}.status") == "approved"
    }

    expect totals(at) == "112000.00 100000.00 11200.00 0.00"
    expect refusal(at.amend("Mod1", [change("travel", "4000")])) == "409 duplicate_reference"
  })
}

// 10,000 went into equipment while its restriction was waiting, and that still waits.
const stored_leak: Sql = """
  do $$ begin
    insert into award (title, sponsor, total, officer_id) values ('Coral reefs', 'NSF', 100000, 2);
    insert into category values
      (1, 'salaries', 95000, 85000, false), (1, 'equipment', 5000, 15000, false);
    insert into amendment (award_id, reference, justification, total_before, total_after,
      recorded_by, recorded_at, status, restrict)
    values (1, 'Mod 1', 'The audit.', 100000, 100000, 1, now(), 'pending', array['equipment']);
    insert into proposed_restriction values (1, 'equipment');
    insert into transfer
      (award_id, from_category, to_category, amount, justification, recorded_by, recorded_at, status)
    values (1, 'salaries', 'equipment', 10000, 'A boat.', 1, now(), 'applied');
  end $$
  """

test "a stored transfer that beat a restriction stands, and the restriction is approved" {
  with_stored_office(before_pending_restrictions, stored_leak, at => {
    expect reply(at.oz.client, :amendment(1), "approve").status() == 200
    expect restricted(at) == ["equipment"] and at.show(:transfer(1)).text_at("status") == "applied"
    expect categories(at)[0] == "equipment 5000.00 0.00 15000.00 0.00"
  })
}

// Its title, its officer's name, a category's name and its pending transfer's justification are all
// U+2800.
const stored_blanks: Sql = """
  do $$ declare blank text := chr(10240); begin
    update account set name = blank where id = 2;
    insert into award (title, sponsor, total, officer_id) values (blank, 'NSF', 100000, 2);
    insert into category values (1, 'salaries', 95000, 95000, false), (1, blank, 5000, 5000, false);
    insert into transfer
      (award_id, from_category, to_category, amount, justification, recorded_by, recorded_at, status)
    values (1, 'salaries', blank, 12000, blank, 1, now(), 'pending');
  end $$
  """

test "stored blank texts are still shown and mailed, and a blank category takes money" {
  with_stored_office(before_pending_restrictions, stored_blanks, at => {
    (blank, since, award) = ("\u{2800}", checkpoint(), at.oz.client.get(at.award))
    expect award.text_at("title") == blank and award.text_at("categories.1.name") == blank
    expect at.oz.client.get("/transfers/1").text_at("justification") == blank

    expect scene.name_officer(at, at.oz.id).status() == 204
    expect becomes_true(20s, () => since.outgoing_calls("MAIL oz@example.org").size == 1)
    expect reply(at.oz.client, :transfer(1), "approve").text_at("status") == "approved"
    expect at.send("salaries", blank, "1").status() == 201
    at.enact("Mod 1", [change(blank, "4000")])
    expect categories(at)[1] == "{blank} 5000.00 4000.00 21000.00 0.00"
  })
}

test "an award that's already stored with twins still works" {
  with_server(() => {
    at = office()
    with db.Pool = db.new_pool(), Db = test_db.of_scene() {
      _ = db.execute("insert into category values (1, 'Participants', 0, 0, false)")
    }

    expect at.send("salaries", "Participants", "1").status() == 201
    expect at.send("salaries", "participants", "1").text_at("code") == "restricted_category"
    shown = at.ann.client.get(at.award)
    expect shown.text_at("categories.0.name") == "Participants"
    expect shown.text_at("categories.1.name") == "participants"
  })
}

test "a stored category can be used, even if its name would no longer be accepted" {
  with_server(() => {
    (at, blank) = (office(), "\u{200b}")
    with db.Pool = db.new_pool(), Db = test_db.of_scene() {
      _ = db.execute("insert into category values (1, {blank}, 0, 0, false)")
    }

    expect at.send("salaries", blank, "1").status() == 201
    expect at.send(blank, "travel", "1").status() == 201
  })
}

// ## Mail

// Transfer 1 and amendment 1 wait, and so does the mail for each, since the relay was down. The
// rows of st_call are the queue's, with the name and the values that earlier builds saved.
const stored_mail: Sql = """
  do $$ declare ms bigint := extract(epoch from now()) * 1000; begin
    insert into award (title, sponsor, total, officer_id) values ('Coral reefs', 'NSF', 100000, 2);
    insert into category values (1, 'salaries', 95000, 95000, false), (1, 'travel', 5000, 5000, false);
    insert into transfer
      (award_id, from_category, to_category, amount, justification, recorded_by, recorded_at, status)
    values (1, 'salaries', 'travel', 12000, 'A boat.', 1, now(), 'pending');
    insert into amendment
      (award_id, reference, justification, total_before, total_after, recorded_by, recorded_at, status)
    values (1, 'Mod 1', 'A notice.', 100000, 100050, 1, now(), 'pending');
    insert into amendment_line values (1, 1, 0, 'travel', 'existing', 50);
    insert into proposed_change values (1, 'travel', 'existing', 50);
    insert into st_call (queue, key, owner, body, added, next, tries, last_error, failing_since) values
      ('approval_requests/', gen_random_uuid(), '1', '1', ms, ms, 2, 'refused', ms),
      ('approval_requests/', gen_random_uuid(), '1', 'amendment 1', ms, ms, 2, 'refused', ms);
  end $$
  """

test "mail that an earlier build left waiting is sent once, and what it asks can be approved" {
  with_stored_office(database.Migrations.steps, stored_mail, at => {
    items = [Item.transfer(1), :amendment(1)]
    expect becomes_true(20s, () => items.all(item => shows(at, item) == :asked))
    since_start = Checkpoint {}
    expect consistently(1m, () => since_start.outgoing_calls("MAIL").size == 2)
    for item in items {
      mails = since_start.outgoing_calls("MAIL oz@example.org")
      expect mails.count(mail => mail.contains("{item.path()}/reply")) == 1
      expect reply(at.oz.client, item, "approve").text_at("status") == "approved"
    }

    expect balances(at) == "salaries 83000.00, travel 17050.00"
  })
}

// An earlier build left `asked_at` as it was when it queued a mail to a new officer.
test "a stored transfer keeps an earlier officer's time only until its waiting mail is refused" {
  with_server(() => {
    at = office()
    set_peer("smtp", :status(451))
    id = at.send("salaries", "travel", "20000").int_at("id")
    with db.Pool = db.new_pool(), Db = test_db.of_scene() {
      _ = db.execute("update transfer set asked_at = now()")
    }

    expect consistently(10s, () => shows(at, :transfer(id)) == :asked)
    set_peer("smtp", :status(550))
    move_clock(10m)
    expect becomes_true(15m, () => shows(at, :transfer(id)) == :refused)
  })
}
