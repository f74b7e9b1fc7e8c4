# Notes

## Open questions about the spec
1. **Does the transfer that crosses ten percent need approval itself?** SPEC.md says that "further
   transfers" wait once movement has passed the line. Read to the letter, one first transfer could
   move a whole award with no approval. So the safer reading is built: a transfer waits if it would
   take movement past the line. One that lands exactly on the line doesn't wait.
2. **Is cumulative movement gross or net?** It's gross here: the sum of every transfer that has
   changed balances, approved ones included. Moving money back counts again, and an approval doesn't
   reset the count. Pending, denied and withdrawn transfers don't count.
3. **May a sponsor learn how busy the university is?** Awards, transfers and accounts are numbered in
   order, so the gaps between an officer's own ids show how many others there are, though nothing
   else about them. That's accepted here. Hiding it would take random ids.
4. **Should an officer belong to a sponsor?** An award's sponsor is only a name, so an administrator
   may open an NSF award with any officer, who then sees it and approves its transfers. The
   alternative is for the operator to give each officer a sponsor, which the award has to match.
5. **Should the operator be able to close an account?** Discarding an officer's token stops them from
   signing in, but they're still mailed each request, with its amount and justification, until
   they're replaced on every award. The operator can't list awards, so an administrator has to find
   those. Administrators can also still pick that officer for a new award.
6. **Who should hear that an officer wasn't reached?** A mail that the relay refuses for good is only
   logged, and its transfer holds money until someone notices. `asked_at` stays as it was, so after
   a replacement it may be the time of the last officer's mail. The alternative is to show the
   failure on the transfer.
7. **Should names that look alike count as one category?** They're compared exactly. So an award can
   have a restricted "participants" beside an unrestricted "Participants", or one that differs only
   by a character that doesn't show, and the second takes money. The alternative is to refuse such
   an award.
8. **Is 2,000 transfers enough for an award's whole life?** Denied and withdrawn ones count, so a
   client that's stuck in a loop can use them up, and that award can never be rebudgeted again.
   Lifting the limit would take running totals, since each change loads all of the transfers.
9. **Will other programs write to the database?** It's assumed that any which do are trusted. One can
   add an empty category, which then takes money, or make any account an award's officer. To stop
   that, give them a database role that can't write those tables.

## Rules that must always hold
1. An award's category balances always add up to its total.
2. No transfer leaves a category below zero.
3. A restricted category never receives money.
4. Past ten percent of the total, money moves only with the recorded approval of the award's own
   sponsor officer.
5. A transfer that's pending, denied or withdrawn never changes a balance, and any other takes effect
   just once.
6. The record is never rewritten: a transfer keeps its amount and its justification, and the
   sponsor's reply is final. A note comes with its reply or not at all.
7. A sponsor's officer sees only their own awards.
8. A transfer, a reply or a withdrawal is recorded with its time, in the name of whoever made it.
   An award's changes are dated in the order in which they took effect.

## Other rules
- A pending transfer *holds* its amount in the category that it's from. The balance doesn't change,
  but no other transfer can take that money, so an approval never finds it gone. Money on its way
  in can't be used until it's approved.
- While a large transfer is pending, a smaller one that still fits under the threshold applies at
  once.
- A pending transfer never expires. Any administrator may withdraw it, which is final.
- An award's total, categories and restrictions are fixed when it's opened. There are no amendments,
  and nothing is ever deleted.
- Category names are compared exactly, so "Travel" isn't "travel".
- All administrators work on all awards, and whoever opens one picks its officer. After that only
  the operator can replace the officer, who then gets one mail for each pending transfer. Naming the
  same officer again sends those mails again.
- An account has one role and one token. To shut someone out, issue a new token and discard it, and
  replace an officer on each of their awards.
- An officer who has been replaced and repeats a reply under its `Idempotency-Key` gets the answer
  that they got the first time.
- A request for approval is retried until the relay takes it, unless the relay refuses it for good
  or the transfer stops being pending. Until the moment that the relay takes it, closing the transfer
  or replacing its officer stops it. After a crash it may arrive twice. The officer can reply
  whether or not it arrived.
- An award has at most 200 categories and 2,000 transfers of any status. An amount is whole cents,
  up to 999,999,999,999.99. A name has up to 200 characters, and a justification or a note 2,000.
  Each needs a character that shows, and can't have control characters or marks that change the
  direction of text. A justification or a note may have line breaks and tabs.
