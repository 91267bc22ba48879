# Reviews

## 2027-01-08, at 5758f2f
**No bug found.**

### Tried
- The 16 given cases, and 4,000 generated ones against a new exact model, as JSON reports and
  statements. They mixed several banks, changes of regime, late starts, recorded breaches, events on
  the same day, settlements and undos. All matched.
- Over 100 odd inputs: forms and limits of numbers and dates, control characters in names and ids,
  repeated fields, a file that's cut short, doubled or linked, and the tool's own output.
- A separate caller of the library: README.md's example, settling again after an undo, filings under
  different policies, and the largest debt at the highest rate for 10,000 years, which is refused.
- Size. Each report took under a second. Statements for 30 banks, each with 45 years of weeks and 500
  amendments, took 5 s with a lookback and carryover of a year, and 35 s with no limit on those.

### For the owner to decide
These follow README.md and NOTES.md, but could hurt a user. The worst is first. Each starts from
examples/settled.json, without its amendments and settlement unless they're named.

1. **A register entry is silently ignored if its period is filed and compliant.** List 2026-01-19 in
   `recorded_breaches`, and set 2026-01-26's paid penalty to 7,000, for a second offense. The report
   says "offense 1" and "The bank is owed 3,500.00". By the ticket, each listed period counts, so
   nothing is owed. SPEC.md excepts a *cleared* breach, but no amendment cleared this one. Should it
   count, or the case be refused? This is NOTES.md's open question.
2. **A case that starts mid-history can fine a bank that complied.** Remove the first filing. Its
   surplus is lost, so 2026-01-19 becomes a breach, and "Nothing is owed" becomes "The bank owes
   5,600.00", with no warning. The ticket says that a case seldom starts at a bank's first period.
   Should a case take an opening surplus?
3. **Pasting in the register can lock a case that has a settlement.** Keep H-1 and the settlement of
   -2,804.97, add the week of 2025-12-29 to the policy, and list it. The whole case is refused, even
   for an earlier statement: the settlement "needs a net_to_bank of -11231.15". Entering that would
   record 8,426.18 that was never paid. Should the real payment stand, with the rest left open?
4. **A case can't record the refund that follows an undo.** Keep H-1 and the settlement.
   `--undo H-1 --statement 2026-04-12` says that the bank is owed 2,816.17, but a settlement of that
   is refused, and so is the case with H-1 deleted. A new amendment back to the first deposits does
   allow it, but README.md doesn't say so. Is that the intended way?
5. **A penalty that was waived, or left out of `paid`, is charged again.** Remove 2026-01-26's
   `penalty`, and "The bank owes 3,500.00". The owner has already made this a rule.

### What's called proved
Two slips, each planted in a scratch copy, passed all 177 claims. The tests caught both.
- `Ledger.findings_after` taking the last amendments in place of the first. The claims share it with
  the code. H-1's line then showed a net of 700.00 in place of -2,800.00, under the right balance.
- `Account.new` starting as settled with no date, so that every statement is refused.

The proof that compares two lists of recorded breaches also leaves out dated settlements, and
README.md didn't say so.
