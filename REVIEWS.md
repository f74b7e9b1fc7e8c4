# Reviews

## 2027-01-07, at 9396710
One small bug. I found none in balances, approvals, restrictions or who sees what.

### Bug: a justification, a note or a name can be blank
- **Input:** as an administrator, on an award with salaries 80,000 and travel 5,000 of 100,000, send
  `POST /awards/:id/transfers` with
  `{"from_category":"salaries","to_category":"travel","amount":2000,"justification":"\u2800"}`.
- **Right answer:** 400, as `"\u200b"` gets. SPEC.md has each transfer recorded with a justification.
  NOTES.md says that a name, a reference, a justification or a note "needs a character that shows",
  and README.md lists U+2800, U+FFF9 to U+FFFB and U+1D159 among the characters that don't show.
- **What it did:** 201 and `applied`, with a blank justification that can never be rewritten. For
  12,000 it waits, and the officer's mail has a blank line under "The university's justification:".
  All five characters are also accepted alone as a reply's note, an amendment's reference and
  justification, a new category's name and an account's name. U+2800 opened an award with a blank
  title, sponsor and category.

### For the owner to decide
README.md or NOTES.md allows each of these. I saw each one, and it could hurt a user.
1. **A category can be filled while its restriction waits.** After the officer was mailed about
   restricting equipment, 10,000 moved into it with no approval. The approval then restricted it at
   15,000, where it had been 5,000. The officer got no second mail.
2. **A pending transfer keeps a restriction from being recorded** (NOTES.md's open question). With
   10,001 pending into equipment, an amendment that restricts it gets 409 `transfer_pending`. Nothing
   then records the sponsor's term, and another 10,000 went into equipment at once.
3. **One notice can be counted twice.** "Mod 1", "mod 1", "Mod 1" with two spaces and "Mod 1" followed
   by U+200B were each recorded and approved, so one supplement of 4,000 added 16,000. Only the
   officer's attention stops that. Category names that differ in these ways are refused.
4. **A restricted category can get a twin.** An amendment added "participants" with a Cyrillic "а",
   unrestricted, and it then took 5,000. The officer's mail shows only "New category of 0.00" and
   the name. Another program can add such a twin with no approval, and that took 5,000 too.
5. **Withdrawn amendments use up the limit.** After 100 were recorded and withdrawn, the award could
   never again take a sponsor's supplement, cut or restriction.
6. **An officer who has been shut out still gets mail.** After their token was replaced, they were
   picked for a new award and mailed about its transfer.
7. **A full mailbox ends a request for good.** "552 5.2.2 Mailbox over quota" and a plain "550 Sending
   quota exceeded" both set `mail_refused_at`, so only the operator can have it sent again. A reader
   of NOTES.md's "a spent quota" may expect a retry, which "550 5.4.5" does get.

### What I tried
I ran the built program on Postgres, with a relay that spoke SMTP over TLS.
- Odd amounts, bodies, ids and filters. Names that mean something in SQL, JSON or a mail, through an
  amendment, its mail and its approval. Odd addresses.
- The routes for one award, transfer or amendment with no token, a wrong one, each role and another
  award's officer.
- 16 callers on two copies, with about 37,000 transfers, amendments, replies, withdrawals, new
  officers and reads. There was no 5xx, and every read added up. Replaying each award's record in
  order of time gave its balances, total and restrictions.
- An `Idempotency-Key` repeated at once, and with another body, award or caller. 600 retried transfers
  while the copies were killed and the database's connections cut: each was recorded once, and all
  500 that waited were mailed.
- Some twenty refusals from the relay. A bad address didn't hold up another officer's mail.
- An award taken to 200 categories, 100 amendments and 2,000 transfers by the routes alone, with the
  longest texts. The slowest request took 0.4 s.
- Ten direct writes that README.md says Postgres refuses. It refused them all.

I didn't try an upgrade from an older build, or a database whose collation isn't C.
