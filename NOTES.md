# Notes

## Open questions
None.

## Rules that must always hold
1. A carried surplus is used once: later periods never draw more from a period than it carried out,
   and it never carries out more than its surplus or its limit.
2. A carried surplus is used only after it was earned, and within its allowed periods.
3. No bank is fined for a period in which it held enough, or had enough surplus left to cover it.
4. A repeat-offense rate counts only the breaches in the corrected history, so a cleared breach
   stops counting. A bank's recorded breaches are its history for the periods that it hasn't filed.
   They never overrule the finding for one that it has.
5. Undoing an amendment restores every earlier figure to the cent, apart from payments made since.
   It never changes what a settlement paid. Everything else is worked out as if that amendment had
   never been made.
6. Nothing is paid twice: a correction is exactly what's due less what was already paid.
7. An amendment changes no period before the one that it amends.
8. A statement adds up to the cent, across and down. Its penalty and interest balances are exactly
   the counted periods' open corrections. On a settlement's date, with nothing undone, every balance
   is zero.
9. A statement can be reprinted: no amendment, settlement or period that doesn't count on its date
   changes any figure in it.
10. Recorded breaches change only offense numbers, their rates and penalties, and the sums that
    follow from those. They never change a requirement, a carried surplus, a shortfall or the
    interest on reserves. No period counts twice.
11. A recorded breach changes no figure of its own period or an earlier one, of a period whose
    lookback doesn't reach it, or of another bank.
12. A warning appears exactly when its rule in README.md says so, and changes no figure or exit
    code. A run that succeeds writes nothing else on standard error, and a refused one prints only
    its refusal.

## Other rules
### Findings
- A requirement is rounded once, to the cent, as a daily average. Each period's penalty and interest
  are rounded once too. A half goes up. The carryover limit is rounded down.
- The carryover limit is on what a period carries *out*, as a share of its own requirement, so an
  amendment moves it too. Correcting deposits up can clear a later breach, and down can cause one.
- A surplus is carried in money-days: 100 held for 7 days covers a deficit of 50 for 14 days.
- A surplus is spent automatically, even on a deficit that it can't cover. The one that lapses
  soonest is spent first, and then the oldest. A deficit is never carried.
- A surplus keeps the limit and lifetime of the period that earned it. A breach is judged by the
  scale and lookback of its own period, and counts breaches from earlier regimes too.
- Before a bank's first filing, there's no surplus, and no breach but those in `recorded_breaches`.
  They count as filed and as revised, and the lookback counts the policy's periods, filed or not.
- There's no tolerance. A cent short for a day is a breach, and an offense even if its penalty
  rounds to nothing.
- A breach that an amendment reveals is an offense as of its own period, so it can raise penalties
  that were already paid.
- Interest is paid on what was really held, even in a breach. A surplus earns none where it's used.
- The ordinary report compares a finding with the first filing, and not with the last settlement. So
  a revealed breach is still "new" once it's paid for, and "compliant" if it's then cleared.
- The text report has an "as filed" row wherever a finding changed. If only the source of its
  carried surplus did, the two rows look the same, and `--json` shows the difference.

### Corrections, settlements and statements
- A correction covers any difference from what was paid. So a penalty that was waived, or left out
  of `paid`, is charged again.
- Corrections bear late interest, both ways and not compounded. There's no fine for misreporting.
- On a date, what counts is the filed periods that ended before it, and the amendments and
  settlements dated on or before it. Within a day, amendments come first, as listed.
- A filing has no date, so every period that has ended is to be filed before a settlement is
  recorded. The settlement isn't refused for a missing filing. But the library refuses that filing
  afterward, and a case file that gains it is refused if it changes the settlement's amount.
- A settlement pays exactly what's open on its date, with every amendment in place. If one that it
  paid for is undone, the opposite correction is due.
- A statement compares an amendment with those before it. In text, each breach has its own word, as
  in "new 2026-01-19, new 2026-01-26".

### Warnings
- They're written before the report, so they still appear if it's cut short or can't be written.
- In the library, a missing filing is looked for in the policy that's given to `statement_warnings`.
  The periods before the first filing are those of the policy that came with that filing.
- A statement's warnings are refused, as it is, if an amendment or a settlement is undated.

### What's refused
- A negative balance or rate. An overdrawn day is entered as 0, since an overdraft is a loan that's
  charged elsewhere.
- A penalty scale that falls.
- A report that doesn't list exactly the categories that have ratios, with 0 for an empty one.
- A recorded breach on a date that starts no period in the policy. In the library, also a first
  filing whose own policy lacks an earlier recorded period, since the lookback can't be counted.
- An amendment changes deposits only. Its id has to be unique in a case file. In the library, an id
  is free again after an undo.
- An amendment received on or before its period's last day, or before any dated one above it. In
  the library, also one received on or before the date of a settlement that's already recorded.
- A settlement that isn't dated after the one before it.
- A statement or a dated settlement for a bank with an undated amendment, even if the statement is
  for a date before that period, or for one that has been settled with no date. Undoing the undated
  amendments allows a statement. It doesn't allow a case file's settlements, which are checked first.
- A statement with a figure that doesn't fit in 64-bit cents, or a settlement that pays one.
