# Notes

## Rules that must always hold
1. An award's category balances always add up to its total, which is its original total plus its
   approved amendments.
2. No transfer or amendment leaves a category below zero. Everything that's pending can be approved,
   in any order, even if it was stored by an earlier build and would be refused now.
3. A restricted category never receives a transfer, even one that was asked for before it was
   restricted. Only the sponsor's own money goes there, as its starting budget or by an approved
   amendment.
4. Past ten percent of the total as it then stands, money moves only with the recorded approval of
   the award's own sponsor officer.
5. A transfer or an amendment that's pending, denied or withdrawn never changes a balance, and any
   other takes effect just once.
6. The record is never rewritten: a transfer keeps its amount, an amendment its reference, lines and
   totals, and each its justification. The sponsor's reply is final. A note comes with its reply or
   not at all.
7. A sponsor's officer sees only their own awards.
8. A transfer, an amendment, a reply or a withdrawal is recorded with its time, in the name of
   whoever made it. An award's changes are dated in the order in which they took effect.
9. The `asked_at` and `mail_refused_at` of a pending transfer or amendment tell only of mail that was
   sent since its award's officer was last named. None shows both.
10. What happens to a mail never changes a balance, a hold or a status.
11. No new award has two categories that look alike, as README.md defines that, and no amendment
    adds one that looks like another.
12. Only an amendment that the award's own officer approved changes the total or adds a category.
    All its lines take effect together.
13. No amendment moves money from one category to another.
14. Only an amendment that the award's own officer approved restricts an existing category, and just
    the ones that it names.
15. No restriction is ever lifted.
16. No amendment is recorded whose reference looks like that of an approved amendment of its award.
17. No transfer is recorded into a category that a pending amendment would restrict.

## Other rules
- A transfer waits if it would take the award's movement past ten percent, so the one that crosses
  the line waits too. One that lands exactly on the line doesn't.
- Movement is gross: the sum of every transfer that has changed balances, approved ones included.
  Moving money back counts again, and nothing resets the count. Pending, denied and withdrawn
  transfers don't count.
- A pending transfer *holds* its amount in the category that it's from. The balance doesn't change,
  but no other transfer can take that money, so an approval never finds it gone. Money on its way
  in can't be used until it's approved.
- While a large transfer is pending, a smaller one that still fits under the threshold applies at
  once.
- A pending transfer never expires. Any administrator may withdraw it, which is final.
- Every amendment waits for the officer, however small, and an award has at most one waiting. What
  these notes say of a pending transfer's withdrawal, reply and mail holds for an amendment too.
- An amendment adds money or cuts it, and never both. A new category of zero or a restriction goes
  with either, or alone.
- A reference is stored and shown as typed. A denied or withdrawn amendment's can be used again.
- A pending cut holds its money as a pending transfer does. New money and new categories can't be
  used until they're approved, and until then transfers are judged by the old total.
- The threshold follows the total. An amendment isn't movement, and resets nothing. Applied transfers
  stand even if a cut leaves the movement above the threshold, and pending ones still wait even if
  they'd now fit. If the total has changed since a transfer was recorded, its mail says so.
- A category's starting budget never changes, and one that an amendment adds starts at zero. Nothing
  is ever deleted.
- A category that an amendment restricts keeps its balance, and the transfers that it has had stand.
  From the approval on, it works like one that was restricted from the start.
- A restriction and a transfer into the same category never wait together. While such a transfer is
  pending, the amendment gets 409 `transfer_pending`, until the transfer is answered or withdrawn.
  While the restriction is pending, a transfer of any amount into the category gets 409
  `restriction_pending`. The category shows as unrestricted until the approval, and can still give money.
- Category names are stored and shown as typed, and a transfer or an amendment's change or restriction
  has to give them exactly, so "Travel" isn't "travel". An award that's already stored with names that
  look alike works as any other does.
- A name that's malformed by itself, as with a space at its end, gets 400 even if it has a twin.
- All administrators work on all awards, and whoever opens one picks its officer. After that only
  the operator can replace the officer, who then gets one mail for each pending transfer. Naming the
  same officer again sends those mails again.
- An officer belongs to no sponsor. An award's sponsor is only a name, so any officer may be picked.
- An account has one role and one token, and is never closed. To shut someone out, issue a new token
  and discard it, and replace an officer on each of their awards. They're mailed until then, and can
  still be picked for a new award. The operator can't list awards, so an administrator finds those.
- Awards, transfers, amendments and accounts are each numbered in order. So the gaps between an
  officer's own ids show how many others there are, though nothing else about them.
- An officer who has been replaced and repeats a reply under its `Idempotency-Key` gets the answer
  that they got the first time.
- A request for approval is retried until the relay takes it, unless the relay refuses it for good
  or the transfer stops being pending. Until the moment that the relay takes it, closing the transfer
  or replacing its officer stops it. After a crash it may arrive twice. The officer can reply
  whether or not it arrived.
- The relay's codes, and not its words, decide whether a refusal is for good. It's for good if they're
  those for a bad address or message, such as a plain 550, "550 5.1.1" or 553. So "552 5.2.2" for a
  full mailbox is for good, and so is a plain 550 whose words blame a quota. One with other codes,
  such as "550 5.7.1", "550 5.4.5" or a plain 554, is logged and retried, and sets neither time.
- A relay that's down, slow or puts a mail off sets neither `asked_at` nor `mail_refused_at`. After a
  refusal, the transfer stays pending and holds its money, and the relay's reason is logged.
- Naming an award's officer, even the same one, clears both times on its pending transfers at once,
  and no answer to an earlier mail is then recorded. Closed transfers keep what they show. If a
  transfer is closed while the relay has its mail, the relay's answer is still recorded.
- A transfer that was stored before `mail_refused_at` existed may show an earlier officer's
  `asked_at`, or no sign of a refusal. Naming the award's officer again puts a pending one right.
- An award has at most 200 categories, and 2,000 transfers and 100 amendments in its whole life.
  Denied and withdrawn ones count, and an award that has used them all can't have another.
- An amount is whole cents, up to 999,999,999,999.99. That's also the most for a cut, and for a total,
  which is at least 0.01. `moved` and `amended` are running sums, and may be larger.
- A name, a title, a sponsor or a reference has up to 200 characters, and a justification or a note
  2,000. Each needs a character that shows, as README.md defines that, and can't have control
  characters or marks that change the direction of text. A justification or a note may have line
  breaks and tabs.
- What an earlier build stored stays as it is and still works, even if it would be refused now, as
  with a blank text or two references that look alike.
- At every limit at once, a request takes under a second.
- Other programs that write to the database are trusted. One can add an empty category, which then
  takes money, or make any account an award's officer.
