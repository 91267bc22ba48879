# Notes

## Open questions
SPEC.md is a brief, so these were decided here. Each changes a bank's findings or what it owes.

1. **What does the carryover limit limit?** Here, what a period may carry *out*: a share of that
   period's own requirement, so an amendment moves the limit too. For a bank with plenty to spare,
   correcting deposits *up* can clear a later breach, and correcting them *down* can cause one.
2. **What is carried between periods of different lengths?** Here, money-days: a surplus of 100 held
   for 7 days covers a deficit of 50 for 14 days. Carrying the average would let a short period's
   surplus cover more than was ever held.
3. **Does a breach that an amendment reveals count as an offense?** Here it does, as of its own
   period, just as a cleared one stops counting. It can raise penalties that were already paid.
4. **Do corrections bear interest, or is there a fine for misreporting?** Here, neither.
5. **What came before a bank's first period?** Here, no surplus and no breach. Supply the history
   from far enough back.
6. **Does an undo take back a payment?** Here it doesn't. If the amendment was settled, the findings
   are restored, and the opposite correction is due.
7. **Is a finding compared with the first filing, or with the last settlement?** Here, the first
   filing. So a breach that an amendment revealed is still "new" once it's paid for. If a second
   amendment clears it, the penalty is refunded, but the outcome is "compliant" and not "cleared".
8. **Does a correction cover only what an amendment changed?** Here it covers any difference from
   what was paid. So a penalty that was waived, or left out of `paid`, is charged again.
9. **Is there a tolerance?** Here, none: a cent short for a day is a breach. Even if its penalty
   rounds to nothing, it makes the next one a repeat offense.
10. **May a bank save its surplus?** Here it's spent automatically, even on a deficit that it can't
    cover. That can make two offenses where saving it for the next period would have made one.
11. **Can a balance or a rate be negative?** Here both are refused, so a bank that was overdrawn for
    a day can't be assessed. That day could count as 0, or be taken off the period's total.

## Rules that must always hold
1. A carried surplus is used once: later periods never draw more from a period than it carried out,
   and it never carries out more than its surplus or its limit.
2. A carried surplus is used only after it was earned, and within its allowed periods.
3. No bank is fined for a period in which it held enough, or had enough surplus left to cover it.
4. A repeat-offense rate counts only the breaches in the corrected history, so a cleared breach
   stops counting.
5. Undoing an amendment restores every earlier figure to the cent, apart from payments made since.
6. Nothing is paid twice: a correction is exactly what's due less what was already paid.
7. An amendment changes no period before the one that it amends.

## Other rules
- A requirement is rounded once, to the cent, as a daily average. Each period's penalty and interest
  are rounded once too. A half goes up. The carryover limit is rounded down.
- The surplus that lapses soonest is spent first, and then the oldest. A deficit is never carried.
- A surplus keeps the limit and lifetime of the period that earned it. A breach is judged by the
  scale and lookback of its own period, and counts breaches from earlier regimes too.
- Interest is paid on what was really held, even in a breach. A surplus earns none where it's used.
- A penalty scale that falls, and annual rates above 100% a day, are refused.
- A report has to list exactly the categories that have ratios, with 0 for an empty one.
- An amendment changes deposits only. Its id has to be unique in a case file. In the library, an id
  is free again after an undo.
- The text report has an "as filed" row wherever a finding changed. If only the source of its
  carried surplus did, the two rows look the same, and `--json` shows the difference.
