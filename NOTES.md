# Notes

## Rules that must always hold
1. A carried surplus is used once, only after it was earned, and within its allowed periods. Later
   periods never draw more than a period carried out, which is never more than its surplus or limit.
2. No bank is fined for a period in which it held enough, or had enough surplus left to cover it.
3. A repeat-offense rate counts only the breaches in the corrected history, and no period twice, so
   a cleared breach stops counting. A bank's recorded breaches are its history for the periods that
   it hasn't filed. They never overrule the finding for one that it has.
4. A recorded breach changes only offense numbers, their rates and penalties, and the sums that
   follow from those. It does so only for its own bank, in later periods whose lookback reaches it.
5. An amendment changes no period before the one that it amends.
6. Undoing an amendment restores every earlier figure to the cent, apart from payments made since.
   It never changes what a settlement paid. Everything else is worked out as if that amendment had
   never been made.
7. Nothing is paid twice: a correction is exactly what's due less what was already paid.
8. A statement adds up to the cent, across and down. Its penalty and interest balances are exactly
   the counted periods' open corrections. On a settlement's date, with nothing undone, every balance
   is zero.
9. A statement can be reprinted: no amendment, settlement or period that doesn't count on its date
   changes any figure in it.
10. A warning appears exactly when its rule in README.md says so, and changes no figure or exit
    code. A run that succeeds writes nothing else on standard error, and a refused one prints only
    its refusal.

## Other rules
### Findings
- A requirement is rounded once, to the cent, as a daily average. Each period's penalty and interest
  are rounded once too. A half goes up. The carryover limit is rounded down.
- An amendment moves its period's carryover limit along with its requirement. So correcting deposits
  up can clear a later breach, and down can cause one.
- A surplus is spent automatically, even on a deficit that it can't cover. A deficit is never
  carried.
- A surplus keeps the limit and lifetime of the period that earned it. A breach is judged by the
  scale and lookback of its own period. That lookback counts the policy's periods, filed or not, and
  across regimes.
- There's no tolerance. A cent short for a day is a breach, and an offense even if its penalty
  rounds to nothing.
- A breach that an amendment reveals is an offense as of its own period, so it can raise penalties
  that were already paid. There's no fine for the misreporting itself.
- Interest is paid on what was really held, even in a breach. A surplus earns none where it's used.
- A penalty that was waived, or left out of `paid`, is charged again.

### Reports, statements and warnings
- The report compares a finding with the first filing, and not with the last settlement. So a
  revealed breach is still "new" once it's paid for, and "compliant" if it's then cleared.
- If only the source of a finding's carried surplus changed, the text report still has an "as filed"
  row. The two rows look the same, and `--json` shows the difference.
- In a text statement, each breach has its own word, as in "new 2026-01-19, new 2026-01-26".
- Warnings are written before the report, so they appear even if it's cut short or can't be written.
- In the library, a missing filing is looked for in the policy that's given to `statement_warnings`.

### What's refused
- A negative balance or rate is refused, and so is an amendment id that two banks in a case share.
- An undated amendment rules out its bank's statements and their warnings, even for a date before
  its period. Undoing it allows a statement, but not a case file's settlements. In the library, an
  undated settlement rules out a statement's warnings too.
- A settlement isn't refused for a missing filing.
