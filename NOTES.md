# Notes

## Open questions about the spec
1. **Is every 5xx from the relay a refusal for good?** Here it's only one that blames the address or
   the message, such as a plain 550, "550 5.1.1" or 553. One that may mean a spent quota or a wrong
   setting, such as "550 5.7.1" or a plain 554, is logged and retried, and its transfer shows neither
   time. Counting those would show them, but one bad setting would then end every waiting request,
   until the operator had named each award's officer again.

## Rules that must always hold
1. An award's category balances always add up to its total.
2. No transfer leaves a category below zero.
3. A restricted category never receives money.
4. Past ten percent of the total, money moves only with the recorded approval of the award's own
   sponsor officer.
5. A transfer that's pending, denied or withdrawn never changes a balance, and any other takes effect
   just once.
6. The record is never rewritten: a transfer keeps its amount and its justification, and the
   sponsor's reply is final. A note comes with its reply or not at all.
7. A sponsor's officer sees only their own awards.
8. A transfer, a reply or a withdrawal is recorded with its time, in the name of whoever made it.
   An award's changes are dated in the order in which they took effect.
9. A pending transfer's `asked_at` and `mail_refused_at` tell only of mail that was sent since its
   award's officer was last named. No transfer shows both.
10. What happens to a mail never changes a balance, a hold or a status.
11. No new award has two categories that look alike, as README.md defines that.

## Other rules
- A transfer waits if it would take the award's movement past ten percent, so the one that crosses
  the line waits too. One that lands exactly on the line doesn't.
- Movement is gross: the sum of every transfer that has changed balances, approved ones included.
  Moving money back counts again, and nothing resets the count. Pending, denied and withdrawn
  transfers don't count.
- A pending transfer *holds* its amount in the category that it's from. The balance doesn't change,
  but no other transfer can take that money, so an approval never finds it gone. Money on its way
  in can't be used until it's approved.
- While a large transfer is pending, a smaller one that still fits under the threshold applies at
  once.
- A pending transfer never expires. Any administrator may withdraw it, which is final.
- An award's total, categories and restrictions are fixed when it's opened. There are no amendments,
  and nothing is ever deleted.
- Category names are stored and shown as typed, and a transfer has to give them exactly, so "Travel"
  isn't "travel". An award that's already stored with names that look alike works as any other does.
- A name that's malformed by itself, as with a space at its end, gets 400 even if it has a twin.
- All administrators work on all awards, and whoever opens one picks its officer. After that only
  the operator can replace the officer, who then gets one mail for each pending transfer. Naming the
  same officer again sends those mails again.
- An officer belongs to no sponsor. An award's sponsor is only a name, so any officer may be picked.
- An account has one role and one token, and is never closed. To shut someone out, issue a new token
  and discard it, and replace an officer on each of their awards. They're mailed until then, and can
  still be picked for a new award. The operator can't list awards, so an administrator finds those.
- Awards, transfers and accounts are numbered in order. So the gaps between an officer's own ids show
  how many others there are, though nothing else about them.
- An officer who has been replaced and repeats a reply under its `Idempotency-Key` gets the answer
  that they got the first time.
- A request for approval is retried until the relay takes it, unless the relay refuses it for good
  or the transfer stops being pending. Until the moment that the relay takes it, closing the transfer
  or replacing its officer stops it. After a crash it may arrive twice. The officer can reply
  whether or not it arrived.
- A relay that's down, slow or puts a mail off sets neither `asked_at` nor `mail_refused_at`. After a
  refusal, the transfer stays pending and holds its money, and the relay's reason is logged.
- Naming an award's officer, even the same one, clears both times on its pending transfers at once,
  and no answer to an earlier mail is then recorded. Closed transfers keep what they show. If a
  transfer is closed while the relay has its mail, the relay's answer is still recorded.
- A transfer that was stored before `mail_refused_at` existed may show an earlier officer's
  `asked_at`, or no sign of a refusal. Naming the award's officer again puts a pending one right.
- An award has at most 200 categories, and 2,000 transfers in its whole life. Denied and withdrawn
  ones count, and an award that has used them all can't be rebudgeted again.
- An amount is whole cents, up to 999,999,999,999.99. A name has up to 200 characters, and a
  justification or a note 2,000. Each needs a character that shows, and can't have control characters
  or marks that change the direction of text. A justification or a note may have line breaks and tabs.
- Other programs that write to the database are trusted. One can add an empty category, which then
  takes money, or make any account an award's officer.
