# Notes

## Rules that must always hold
1. **Balances add up.** An award's category balances add up to its total, which is its original total
   plus its approved amendments.
2. **No overdraft.** No transfer or amendment leaves a category below zero. Everything that's pending
   can be approved, in any order.
3. **The threshold.** Past ten percent of the total as it then stands, money moves only with the
   recorded approval of the award's own officer.
4. **No transfer into a restricted category.** A category takes no transfer once it's restricted, or
   while a pending amendment would restrict it, even one that was asked for earlier. Only the sponsor's
   own money goes there, as its starting budget or by an approved amendment.
5. **Restrictions are approved and final.** Only an amendment that the award's own officer approved
   restricts an existing category, and just the ones that it names. No restriction is ever lifted.
6. **Money moves once.** A transfer or an amendment that's pending, denied or withdrawn never changes
   a balance, and any other takes effect just once.
7. **Only approved amendments change the total.** Only an amendment that the award's own officer
   approved changes the total or adds a category. All its lines take effect together, and it never
   moves money from one category to another.
8. **The record is never rewritten.** Nothing is deleted. An award keeps its title, sponsor and starting
   budgets, a transfer its amount and categories, an amendment its reference, lines and totals, and
   the last two their justifications. A reply or a withdrawal is final. A note comes with its reply
   or not at all.
9. **Each change has a name and a time.** A transfer, an amendment, a reply or a withdrawal is recorded
   with its time, in the name of whoever made it. An award's changes are dated in the order in which
   they took effect.
10. **No look-alikes.** No category is opened or added that looks like another of its award, as README.md
    defines that. No amendment is recorded whose reference looks like an approved one's of its award.
11. **An award has one officer.** A sponsor's officer sees and answers for only their own awards, and
    only the operator can replace them.
12. **Mail only reports.** What happens to a mail never changes a balance, a hold or a status. A pending
    transfer or amendment shows at most one of `asked_at` and `mail_refused_at`, and only for mail that
    was sent since its award's officer was last named.
13. **Stored data keeps working.** What an earlier build stored stays as it is and still works, even if
    it would be refused now, as with a blank text or two names or references that look alike. What it
    left pending is still mailed, and can be approved. One exception to rule 12 comes of this: a
    transfer from before `mail_refused_at` existed may show an earlier officer's `asked_at`, or no sign
    of a refusal. Naming the award's officer again puts a pending one right.

## Other rules

### Transfers
- Money or a category that's on its way in can't be used until it's approved.
- While a large transfer is pending, a smaller one that still fits under the threshold applies at
  once.
- A pending transfer or amendment never expires. Any administrator may withdraw it.

### Amendments
- The threshold follows the total, so transfers are judged by the old total while an amendment waits.
  An amendment isn't movement, and resets nothing. Applied transfers stand even if a cut leaves the
  movement above the threshold, and pending ones still wait even if they'd now fit.
- A new category of zero or a restriction goes with new money, with a cut, or alone. A new category's
  starting budget is zero, and its money shows as `amended`.
- A denied or withdrawn amendment's reference can be used again.
- While its restriction waits, a category shows as unrestricted and can still give money. After the
  approval it keeps its balance and the transfers that it has had, and works like one that was
  restricted from the start.

### Accounts and officers
- All administrators work on all awards, and whoever opens one picks its officer. An officer belongs
  to no sponsor. An award's sponsor is only a name, so any officer may be picked.
- An account has one role and one token, and is never closed. `POST /accounts/:id/token` ignores its
  body and any `Idempotency-Key`, so each call makes a new token.
- To shut someone out, issue a new token and discard it, and replace an officer on each of their
  awards. They're mailed until then, and can still be picked for a new award. The operator can't list
  awards, so an administrator finds those.
- An officer who has been replaced and repeats a reply under its `Idempotency-Key` gets the answer
  that they got the first time.
- Awards, transfers, amendments and accounts are each numbered in order. So the gaps between an
  officer's own ids show how many others there are, though nothing else about them.
- Other programs that write to the database are trusted. One can add an empty category, which then
  takes money, or make any account an award's officer.

### Mail
- A request for approval is retried until the relay takes it or refuses it for good, and shows neither
  time until then. After a crash it may arrive twice. The officer can reply whether or not it arrived.
- The relay's codes, and not its words, decide whether a refusal is for good. It's for good if they're
  those for a bad address or message, such as a plain 550, "550 5.1.1" or 553. So "552 5.2.2" for a
  full mailbox is for good, and so is a plain 550 whose words blame a quota. One with other codes,
  such as "550 5.7.1", "550 5.4.5" or a plain 554, is retried. Either way, the reason is logged.
- Closing a transfer or an amendment, or replacing its officer, stops its mail until the moment that
  the relay takes it. If it's closed while the relay has the mail, the relay's answer is still recorded.
- Naming an award's officer, even the same one, sends one new mail for each pending transfer and
  amendment. No answer to an earlier mail is then recorded. Closed ones keep the time that they show.
- If the total has changed since a transfer was recorded, its mail says so.

### Names and limits
- Category names and references are stored and shown as typed. A transfer or an amendment has to give
  an existing category's name exactly, so "Travel" isn't "travel".
- A name, a title, a sponsor or a reference is one line of up to 200 characters, with no space around
  it. A justification or a note has up to 2,000, and may have line breaks and tabs. Each needs a
  character that shows, as README.md defines that, and can't have other control characters or marks
  that change the direction of text.
- An award has at most 200 categories, and 2,000 transfers and 100 amendments in its whole life.
  Denied and withdrawn ones count, and an award that has used them all can't have another.
- An amount is whole cents, up to 999,999,999,999.99, which is also the most for a cut or a total.
  A total is at least 0.01. `moved` and `amended` are running sums, and may be larger.
- At every limit at once, a request takes under a second.
