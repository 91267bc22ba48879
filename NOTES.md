# Notes

## Open questions
SPEC.md is a brief, so these were decided here. Each changes what a bank owes.

1. **What does the carryover limit limit?** Here, what a period may carry *out*: a share of that
   period's own requirement. So an amendment that raises a requirement also raises the limit, and a
   bank with plenty to spare can then carry more than before. One that lowers a requirement lowers
   the limit, so correcting deposits *down* can put a later period in breach.
2. **What is carried between periods of different lengths?** Here, money-days: a surplus of 100 held
   for 7 days covers a deficit of 50 for 14 days. Carrying the average would let a short period's
   surplus cover more than was ever held.
3. **Does a breach that an amendment reveals count as an offense?** Here it does, as of its own
   period, just as a cleared one stops counting. It can raise penalties that were already paid.
4. **Do corrections bear interest, or is there a fine for misreporting?** Here, neither.
5. **What came before a bank's first period?** Here, no surplus and no breach. Supply the history
   from far enough back.

## Rules that must always hold
1. A carried surplus is used once: later periods never draw more from a period than it carried out,
   and it never carries out more than its surplus or its limit.
2. A carried surplus is used only after it was earned, and within its allowed periods.
3. No bank is fined for a period in which it held enough, or had enough surplus left to cover it.
4. A repeat-offense rate counts only the breaches in the corrected history, so a cleared breach
   stops counting.
5. Undoing an amendment restores every earlier figure to the cent.
6. Nothing is paid twice: a correction is exactly what's due less what was already paid.
7. An amendment changes no period before the one that it amends.

## Other rules
- A requirement is rounded once, to the cent, as a daily average. Each period's penalty and interest
  are rounded once too. A half goes up. The carryover limit is rounded down.
- There's no tolerance: a cent short for a day is a breach and counts as an offense, even if its
  penalty rounds to nothing.
- Carried surplus is applied automatically, even if it covers only part of a deficit. What lapses
  soonest is spent first, and then the oldest. A deficit is never carried.
- A surplus keeps the limit and lifetime of the period that earned it. A breach is judged by the
  scale and lookback of its own period, and counts breaches from earlier regimes too.
- Interest is paid on what was really held, even in a breach. A surplus earns none where it's used.
- Negative holdings and rates, a penalty scale that falls, and annual rates above 100% a day are
  refused.
- A report has to list exactly the categories that have ratios, with 0 for an empty one.
- An amendment changes deposits only. Its id has to be unique in a case file. In the library, an id
  is free again after an undo.
- An undo doesn't take back a payment. If the amendment was settled, the opposite correction is due.
