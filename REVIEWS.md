# Reviews

## 2027-01-08, at 5758f2f
**No bug found.**

### Tried
- The 16 given cases, and 4,000 generated ones against a new exact model, as JSON reports and
  statements. They mixed several banks, changes of regime, late starts, recorded breaches, events on
  the same day, settlements and undos. All matched.
- Over 100 odd inputs: forms and limits of numbers and dates, control characters in names and ids,
  repeated fields, a file that's cut short, doubled or linked, and the tool's own output.
- A separate caller of the library: README.md's example, settling again after an undo, filings under
  different policies, and the largest debt at the highest rate for 10,000 years, which is refused.
- Size. Each report took under a second. Statements for 30 banks, each with 45 years of weeks and 500
  amendments, took 5 s with a lookback and carryover of a year, and 35 s with no limit on those.

### For the owner to decide
These follow README.md and NOTES.md, but could hurt a user. The worst is first. Each starts from
examples/settled.json, without its amendments and settlement unless they're named.

1. **A register entry is silently ignored if its period is filed and compliant.** List 2026-01-19 in
   `recorded_breaches`, and set 2026-01-26's paid penalty to 7,000, for a second offense. The report
   says "offense 1" and "The bank is owed 3,500.00". By the ticket, each listed period counts, so
   nothing is owed. SPEC.md excepts a *cleared* breach, but no amendment cleared this one. Should it
   count, or the case be refused? This is NOTES.md's open question.
2. **A case that starts mid-history can fine a bank that complied.** Remove the first filing. Its
   surplus is lost, so 2026-01-19 becomes a breach, and "Nothing is owed" becomes "The bank owes
   5,600.00", with no warning. The ticket says that a case seldom starts at a bank's first period.
   Should a case take an opening surplus?
3. **Pasting in the register can lock a case that has a settlement.** Keep H-1 and the settlement of
   -2,804.97, add the week of 2025-12-29 to the policy, and list it. The whole case is refused, even
   for an earlier statement: the settlement "needs a net_to_bank of -11231.15". Entering that would
   record 8,426.18 that was never paid. Should the real payment stand, with the rest left open?
4. **A case can't record the refund that follows an undo.** Keep H-1 and the settlement.
   `--undo H-1 --statement 2026-04-12` says that the bank is owed 2,816.17, but a settlement of that
   is refused, and so is the case with H-1 deleted. A new amendment back to the first deposits does
   allow it, but README.md doesn't say so. Is that the intended way?
5. **A penalty that was waived, or left out of `paid`, is charged again.** Remove 2026-01-26's
   `penalty`, and "The bank owes 3,500.00". The owner has already made this a rule.

### What's called proved
Two slips, each planted in a scratch copy, passed all 177 claims. The tests caught both.
- `Ledger.findings_after` taking the last amendments in place of the first. The claims share it with
  the code. H-1's line then showed a net of 700.00 in place of -2,800.00, under the right balance.
- `Account.new` starting as settled with no date, so that every statement is refused.

The proof that compares two lists of recorded breaches also leaves out dated settlements, and
README.md didn't say so.

## 2027-01-08, at a584045
**No bug found.** This review looked where the one above didn't, and left out what's called proved.

### Tried
- A separate caller of the library, against a new exact model that adds up late interest day by day.
  It made 155,566 calls on 3,000 accounts, in orders that a case file can't give: filings under
  different policies with recorded breaches, settling after an undo, ids used again, and calls after
  a refusal. Every statement's amounts, correction and offense number matched, as did which calls
  were refused.
- Each field of a case in turn, left out or replaced by one of 40 odd values, such as `null`, a huge
  exponent or a date with a time: 1,763 cases. None panicked, and each refusal was one line.
- The released command with odd options and sources: ids that are empty or have a comma or a leading
  dash, repeated options, statements in the years 0 and 9999, a pipe, closed input, a byte-order mark,
  UTF-16, and a million nested brackets.
- Other kinds of size. 5,000 banks with 5,000 undos took 2 s, and 300 categories with a regime for
  each of 520 weeks took under 1 s. 30 banks that settle every week for 25 years took 4 to 9 s, or up
  to 18 s with no limit on the lookback and carryover.

### For the owner to decide
These add to the five above, and also follow README.md and NOTES.md. The worst is first. Unless it
says otherwise, each starts from examples/settled.json with H-1 alone, and no settlement.

6. **A missing filing can reverse who owes whom, with no warning.** Remove 2026-01-26's filing, and
   leave its period in the policy. The statement on 2026-04-12 goes from "The bank owes 2,816.17" to
   "The bank is owed 708.33". README.md warns of this only for settlements. Should a statement say
   that a period has ended and isn't filed?
7. **An annual rate that's typed as a percentage is accepted.** Remove H-1, and write
   `required_interest` as 3.65 in place of 0.0365. It's read as 365%, so "Nothing is owed" becomes
   "The bank is owed 27,165,600.00". The penalty scale and `late_interest` do the same. Should the
   limit be lower than 36,000% a year?
8. **Dating an amendment that was paid for by hand gives false statements.** README.md says to update
   `paid` by hand while an amendment is undated. Do that for H-1 (interest of 72,100 for 2026-01-05,
   and penalties of 1,400 and 7,000 for the last two weeks), and then give H-1 its date, as a
   statement asks. On 2026-02-05, before H-1 came, "The bank is owed 2,797.69", though nothing was.
   H-1 never bears late interest either. Should README.md say to put `paid` back first?
9. **An amendment can be blamed for a breach in the register.** This is more of case 1. List
   2026-01-19, the breach that H-1 reveals, and set 2026-01-26's paid penalty to 7,000. The statement
   shows a penalty of 3,500.00 as filed and -4,900.00 for H-1. By the ticket, the list counts as filed
   too, "so no amendment is blamed for it", which would give 0.00 and -1,400.00. The balance is the
   same.
10. **Ordinary slips can lock a case that has a settlement,** as in case 3. Keep the settlement of
    -2,804.97. If it's dated 2026-03-05, as when the money arrives two days after the statement, the
    case is refused and asks for -2805.53. If one of 2026-01-12's holdings is corrected up by
    1,000,000, it asks for -2704.60. Neither amount was paid.
11. **Frequent settlements slow down even the ordinary report.** A generated case of 10 banks, with
    30 years of daily periods that are each settled the next day, took 102 s, against 0.3 s with no
    settlements. Ten years took 12 s. It isn't counted as a bug, since a real bank is unlikely to
    settle corrections daily.
