# Reviews

## 2027-01-07, at 9396710
One small bug. I found none in balances, approvals, restrictions or who sees what.

### Bug: a justification, a note or a name can be blank
- **Input:** as an administrator, on an award with salaries 80,000 and travel 5,000 of 100,000, send
  `POST /awards/:id/transfers` with
  `{"from_category":"salaries","to_category":"travel","amount":2000,"justification":"\u2800"}`.
- **Right answer:** 400, as `"\u200b"` gets. SPEC.md has each transfer recorded with a justification.
  NOTES.md says that a name, a reference, a justification or a note "needs a character that shows",
  and README.md lists U+2800, U+FFF9 to U+FFFB and U+1D159 among the characters that don't show.
- **What it did:** 201 and `applied`, with a blank justification that can never be rewritten. For
  12,000 it waits, and the officer's mail has a blank line under "The university's justification:".
  All five characters are also accepted alone as a reply's note, an amendment's reference and
  justification, a new category's name and an account's name. U+2800 opened an award with a blank
  title, sponsor and category.

### For the owner to decide
README.md or NOTES.md allows each of these. I saw each one, and it could hurt a user.
1. **A category can be filled while its restriction waits.** After the officer was mailed about
   restricting equipment, 10,000 moved into it with no approval. The approval then restricted it at
   15,000, where it had been 5,000. The officer got no second mail.
2. **A pending transfer keeps a restriction from being recorded** (NOTES.md's open question). With
   10,001 pending into equipment, an amendment that restricts it gets 409 `transfer_pending`. Nothing
   then records the sponsor's term, and another 10,000 went into equipment at once.
3. **One notice can be counted twice.** "Mod 1", "mod 1", "Mod 1" with two spaces and "Mod 1" followed
   by U+200B were each recorded and approved, so one supplement of 4,000 added 16,000. Only the
   officer's attention stops that. Category names that differ in these ways are refused.
4. **A restricted category can get a twin.** An amendment added "participants" with a Cyrillic "а",
   unrestricted, and it then took 5,000. The officer's mail shows only "New category of 0.00" and
   the name. Another program can add such a twin with no approval, and that took 5,000 too.
5. **Withdrawn amendments use up the limit.** After 100 were recorded and withdrawn, the award could
   never again take a sponsor's supplement, cut or restriction.
6. **An officer who has been shut out still gets mail.** After their token was replaced, they were
   picked for a new award and mailed about its transfer.
7. **A full mailbox ends a request for good.** "552 5.2.2 Mailbox over quota" and a plain "550 Sending
   quota exceeded" both set `mail_refused_at`, so only the operator can have it sent again. A reader
   of NOTES.md's "a spent quota" may expect a retry, which "550 5.4.5" does get.

### What I tried
I ran the built program on Postgres, with a relay that spoke SMTP over TLS.
- Odd amounts, bodies, ids and filters. Names that mean something in SQL, JSON or a mail, through an
  amendment, its mail and its approval. Odd addresses.
- The routes for one award, transfer or amendment with no token, a wrong one, each role and another
  award's officer.
- 16 callers on two copies, with about 37,000 transfers, amendments, replies, withdrawals, new
  officers and reads. There was no 5xx, and every read added up. Replaying each award's record in
  order of time gave its balances, total and restrictions.
- An `Idempotency-Key` repeated at once, and with another body, award or caller. 600 retried transfers
  while the copies were killed and the database's connections cut: each was recorded once, and all
  500 that waited were mailed.
- Some twenty refusals from the relay. A bad address didn't hold up another officer's mail.
- An award taken to 200 categories, 100 amendments and 2,000 transfers by the routes alone, with the
  longest texts. The slowest request took 0.4 s.
- Ten direct writes that README.md says Postgres refuses. It refused them all.

I didn't try an upgrade from an older build, or a database whose collation isn't C.

## 2027-01-07, second review, at c3711b2
I found no new bug. No code has changed since the review above, so its bug is still open.

### For the owner to decide
I saw each of these, and none breaks SPEC.md, README.md or NOTES.md. The first five are on an award of
100,000 with salaries 80,000 and travel 5,000.
1. **A denied transfer can go through as a smaller one.** The officer denied 12,000 from salaries to
   travel. 10,000 between the same categories then applied at once, and that sends no mail.
2. **While a cut waits, the old threshold can be used up.** After the officer was mailed about a cut
   of 70,000, 10,000 moved with no approval. The cut was approved, which left a third of the new total
   moved, against a threshold of 3,000.
3. **An administrator can approve their own transfer, given a second account.** The operator could add
   an officer with an administrator's name and email address. That administrator picked it for a new
   award, and it approved their transfer of 80,000. Nothing ties an officer to the award's sponsor.
4. **A pending transfer keeps a sponsor's cut from being recorded.** With all of salaries held, a cut
   of 1,000 got 409 `insufficient_funds`. It's like the restriction in NOTES.md's open question.
5. **Withdrawn transfers use up the limit,** as amendments do. After 2,000 were recorded and withdrawn,
   an award on which nothing had moved refused a transfer of 1.00, and always will.
6. **An award can't be ended.** A cut of its whole total gets `total_out_of_range`. So one that the
   sponsor cancels, or that's sent twice with no `Idempotency-Key`, stays in the lists for good.
7. **Two slips get no warning,** though the other routes refuse an unknown field in a body. A `note`
   sent with a transfer's withdrawal gets 200 and is dropped. `GET /transfers?award=1`, or an empty
   `?award_id=`, lists the transfers of every award that the caller may see.

### What I tried
I ran the built program on Postgres 15, and looked where the review above didn't.
- **Upgrades** from ea4d48e, 9f98acc, fc5c32f and 258ffd0, with two new copies starting at once. They
  had transfers of every status, queued mail and used keys, and where the build allowed them, twin
  categories or a pending cut. Nothing was lost, no retry was recorded twice, pending transfers and the
  cut could be approved, and the old build then refused to start. The duplicate mails that ea4d48e
  queued for a replaced officer were still sent.
- 258ffd0 left running, against README.md's advice. It got 500 when it tried to approve a restriction,
  or to have a transfer wait to go into that category.
- **Another collation.** I couldn't create a database, so I gave every text column ICU's en-US instead.
  The role had another time zone, date style and isolation level, and ids passed 2^31. 9,000 random
  steps on 60 awards, with odd names and amounts at each edge, agreed with a model of my own.
- `pg_dump` and `pg_restore` of that data. The awards, transfers and amendments read the same, and all
  67 that waited could be approved. Postgres refuses `truncate` too.
- **30,000 awards with 900,000 transfers.** The slowest request took 0.25 s. Upgrading that many from
  ea4d48e took 30 s, with one copy killed partway.
- **Names that look alike,** against Python's Unicode tables. All 4,780 pairs that differ in case or
  composition were refused. Of 76,000 other characters, in groups of 200, the only clashes were in
  groups with one that doesn't show.
- **Twenty mails to one officer that the relay put off, refused or hung on,** in ten ways. Another
  officer's mail went at once, except after a 530, when it took up to a minute. Also a relay that needs
  a login, long and odd subjects, and a total that changed while the relay had a transfer's mail.
- 60 callers at once, two thirds of them on an award with 200 categories and 1,700 pending transfers.
  There was no 5xx, and the slowest took 1.4 s. A copy that was frozen in the middle of its transfers
  held up their award for 12 s, and each retry was recorded once.
- Misspelled, null and repeated fields, long keys, a key repeated with a new token, a replaced token
  on the other copy, and README.md's example as it's written.

I didn't try a pooler, a failover, or any other version of Postgres.
