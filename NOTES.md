# Notes

## Open questions about the spec
1. **Does the transfer that crosses ten percent need approval itself?** SPEC.md says that "further
   transfers" wait once movement has passed the line. Read to the letter, one first transfer could
   move a whole award with no approval. So the safer reading is built: a transfer waits if it would
   take movement past the line. One that lands exactly on the line doesn't wait.
2. **Is cumulative movement gross or net?** It's gross here: the sum of every transfer that has
   changed balances, approved ones included. Moving money back counts again, and an approval doesn't
   reset the count. Pending and denied transfers don't count.

## Rules that must always hold
1. An award's category balances always add up to its total.
2. No transfer leaves a category below zero.
3. A restricted category never receives money.
4. Past ten percent of the total, money moves only with the recorded approval of the award's own
   sponsor officer.
5. A transfer that's pending or denied never changes a balance, and any other changes it just once.
6. The record is never rewritten: a transfer keeps its amount and its justification, and the
   sponsor's reply is final.
7. A sponsor's officer sees only their own awards.
