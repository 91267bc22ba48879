# Amended Reserve Reports

A library, with a small command, that reassesses banks' past reserve compliance after they amend
their deposit reports. It recalculates the requirement, follows a lost or gained surplus into later
periods, and returns revised findings, penalties and corrections to the interest already paid. A
dated statement of account says which amendment cost what, with settlements and late interest.

## The command
Build it with `stet release -o out/reserves`. Then:

    out/reserves examples/island.json              # prints examples/island.txt, and a warning
    out/reserves examples/island.json --undo H-1   # as if that amendment had never been made
    out/reserves examples/island.json --json       # also says where each carried surplus came from
    out/reserves examples/settled.json --statement 2026-04-12   # prints examples/settled.txt

It never changes the file. It exits with 1 for a mistake in the case or an unknown amendment, 2 for
a wrong option, a bad DATE or a file that can't be read, and 3 if the report couldn't be written. If
the reader of a pipe goes away, it exits with 141, and if `--help` couldn't be written, with 101.

A case, such as [examples/island.json](examples/island.json), has a `policy` and `banks`. Amounts
have up to 2 decimal places. Rates have up to 8, and 0.05 is 5%. The policy is a list of regimes,
each with its consecutive `periods` and their `terms`:

| Term | Meaning |
|-|-|
| `ratios` | The share of each category of deposit that has to be held, on average |
| `carry_limit` | The most surplus that a period carries out, as a share of its requirement |
| `carry_periods` | How many of the following periods may use it |
| `penalty_scale` | Annual rates on a shortfall, for a first offense, a second and so on. The last one repeats |
| `lookback_periods` | How many earlier periods are searched for breaches |
| `required_interest`, `excess_interest` | Annual rates paid on holdings up to the requirement, and above it |
| `late_interest` | The annual rate on a correction while it's open, in either direction. 0 if left out |
| `days_in_year` | What annual rates are divided by, from 360 to 366 |

An annual rate above 1 is refused, in the penalty scale and in all three interest rates, since it's
likely to be a percentage. The library's `AnnualRate` has the same limit. **0.5 typed for 0.5% can't
be caught,** and is read as 50%.

Each bank has a `name` and a filing for each of its periods, in order. A filing has the period's
first day, the average `deposits` as first reported, the `holdings` for every day, and the interest
and penalty `paid`. A `penalty` that's left out counts as 0. **Enter an overdrawn day as 0,** since
an overdraft is a loan that's charged elsewhere.

A bank's `recorded_breaches` are its entries in the register: a list of periods' first days, in any
order, such as `["2025-12-29", "2025-12-08"]`. Each has to start a period in the policy, so extend
the policy back to the oldest. One from before the bank's first filing gets no row, but counts in
the offense number of each period whose lookback reaches it, as filed and as revised. **A period
that the bank has filed counts by its own finding, listed or not.** So it never counts twice, and
doesn't count while it's compliant, as when an amendment has cleared it.

Each of a bank's `amendments` replaces one period's whole report, and the last one that's listed for
a period wins. It may have a `received` date, after its period's last day. Down the list, those
dates never fall.

Once the corrections have been paid, add to the bank's `settlements`, and leave `paid` as it is.
Each has a `date`, later than the one before, and a `net_to_bank`, which is negative if the bank
paid. That has to be exactly the statement's balance on that date, or the case is refused. The
report adds settled penalties and interest to the paid figures, and never shows late interest. A bank
with an undated amendment can have no settlement or statement, so update its `paid` by hand.

**Date a settlement as the statement that it pays,** even if the money arrives later, and **never
enter an amount that wasn't paid.** A case can't take a change to its holdings or register that
alters a settled amount: it's refused.

**File every period that has ended before you record a settlement.** A filing has no date, so it
counts from the day after its period ends. If it's added later and changes what the settlement should
have paid, the case is refused.

Surpluses and shortfalls are in *money-days*: being 2,000 short on average for 7 days is 14,000.
[NOTES.md](NOTES.md) has the choices that were made where the brief is silent.

### Statements
`--statement DATE` prints each bank's statement in place of the report, as text or with `--json`. It
counts the periods that ended before DATE, and the amendments and settlements dated on or before it.
Every figure is money owed to the bank, so a penalty is negative.

| Line | What it shows |
|-|-|
| as filed | What the first filings make due, against `paid` |
| amendment | What it changes, given those before it, and the breaches that it reveals or clears |
| settlement | What it paid, with the opposite sign. It follows any amendments of the same day |
| late interest | All of it up to DATE, settled or not |
| balance | The sum of each column |

A period's late interest starts from its net correction against its filing's `paid`, times the days
from its last day to DATE. Each net correction that was settled for it is taken off, times the days
since. That's multiplied by the period's `late_interest`, divided by its `days_in_year`, and rounded
once to the cent, with a half going away from zero.

Settlements are checked and paid before any `--undo`, and stay as they were. An undone amendment
loses its line, and everything else is worked out without it.

### Warnings
A figure is only as good as the records behind it. Where those have a gap or disagree, the command
writes a line on standard error that begins `reserves: warning: BANK: `, with or without `--json`.
The output is the same, and the exit code stays 0. A refused run prints only its refusal.

1. **`period DATE has ended and isn't filed`** comes once with a statement, if the policy's next
   period after the bank's last filing ended before the statement's date. For a bank with no
   filings, that's the policy's first period. A missing filing can reverse who owes whom.
2. **`breach DATE might be covered by a surplus from before the first filing`** comes for each breach
   that's within the `carry_periods` of some policy period before the first filing, by that earlier
   period's terms. Earlier periods that are recorded breaches, or have a `carry_limit` of 0, are
   ignored.
3. **`recorded breach DATE doesn't count, since its period is compliant`** comes once for each listed
   period that's filed and compliant, even if an amendment cleared it.

They come by bank, as listed, then in the order above, then oldest first. Those of 2 and 3 go by
the revised findings after any undo, and for a statement, by only the periods and amendments that
count on its date.

**Only periods in the policy can be warned of,** and an unknown surplus can also affect breaches
beyond its own reach: it can spare a later surplus, and a breach that it would have covered raises
later offense numbers. The cure is to file the earlier periods.

## The library
Add it to your program with `stet add DIR/src/reserves island/reserves`, where DIR is this folder.

```stet
import time { Date }
import island/reserves { Account, Amendment, Filing, Paid, Period, Policy, Regime, Settlement, Terms }

fn main() {
  start = Date { year: 2026, month: 1, day: 5 }
  end = Date { year: 2026, month: 1, day: 11 }
  terms = Terms {
    ratios: Map.of_pairs([("demand", 0.1)]),
    carry_limit: 0.05,
    carry_periods: 2,
    penalty_scale: [0.0365, 0.073],
    lookback_periods: 4,
    required_interest: 0.0365,
    excess_interest: 0,
    days_in_year: 365,
    late_interest: 0.365,
  }
  policy = Policy([Regime { terms, periods: [Period { start, end }] }])

  var bank = Account()
  bank.file(policy, Filing {
    period: start,
    deposits: Map.of_pairs([("demand", 1_000_000)]),
    holdings: List.filled(7, 100_000),
    paid: Paid { interest: 70 },
  })

  received = Date { year: 2026, month: 1, day: 21 }
  deposits: reserves.Deposits = Map.of_pairs([("demand", 1_100_000)])
  bank.amend(Amendment { id: "A", period: start, deposits, received })
  Console.print("{reserves.totals(bank.reassess()).net_to_bank}")  // -7.00
  Console.print("{bank.statement(received).balance.net_to_bank}")  // -7.07
  for warning in bank.statement_warnings(policy, received) { Console.print("{warning}") }  // none
  bank.settle_on(Settlement { date: received, net_to_bank: -7.07 })
  bank.undo("A")
  Console.print("{reserves.totals(bank.reassess()).net_to_bank}")  // 7.00
}
```

`reassess` gives each period's `original` and `revised` findings, its `outcome()`, and its
`penalty_correction()` and `interest_correction()`. `statement` gives the `lines` and `balance` on a
date, and `settle_on` records that this balance was paid. Make every filing and amendment that
counts on a settlement's date before you record it, since they're refused afterward. `settle`
records that the corrections were paid, with no date or late interest, and rules out both of those
calls. A period keeps the terms that it was filed with, so to correct those, file it in a new
Account.

**Show the warnings with the figures.** `warnings()` gives those that go with `reassess`, and
`statement_warnings(policy, date)` those for a statement. Each `Warning` prints as in the command.

For a bank with recorded breaches, start from `Account.with_recorded_breaches(policy, starts)` in
place of `Account()`. The policy that you give with its first filing has to have the earlier ones'
periods too. The list can't be changed afterward, except in a new Account.

## What's proved
The proofs cover the library, for every policy and history. None is about the command. They take the
history as it's given, so a surplus from before a bank's first filing doesn't count.
- **The calendar.** A policy is accepted exactly when each period starts the day after the one
  before it ends. Each period then has its own regime's terms.
- **Filings.** A period's requirement is its deposits times their ratios, rounded once to the cent,
  times its days. What it held is the sum of its daily holdings. Averages are the nearest cent.
- **Amendments.** An accepted amendment sets its period's requirement from its own deposits, by that
  period's ratios. It changes no other requirement, no holding and no payment, and no figure at all
  of an earlier period.
- **Which filings are accepted.** Just those for the bank's next period, with a holding for each day
  and exactly the categories that have ratios. The first may be for any period, if its policy also
  has each earlier recorded breach.
- **Which amendments are accepted.** Just those for a filed period, with the same categories and an
  id that isn't in use. An undo frees the id. A `received` date has to be after the period, and not
  before an earlier amendment's.
- **Other refusals.** A filing or an amendment is also refused if its requirement or holdings don't
  fit in 64-bit cents, or if it would count on the date of a settlement that's already recorded. A
  refused call changes nothing.
- **Carryover.** A period carries out its surplus, up to its limit. That's used once, only after it
  was earned, and within its allowed periods. The surplus that lapses soonest is spent first, and in
  a tie, the oldest.
- **Breaches.** A bank that held enough is never in breach. One that didn't is in breach only if
  it's still short after spending all the surplus that it can use. The surplus carried in and the
  shortfall make up exactly what wasn't held. Penalties and interest are the exact amounts, rounded
  to the nearest cent. Apart from that rounding, neither is ever more than 100% a year of the
  shortfall or the holdings.
- **Repeat offenses.** An offense's number and rate come from the breaches within its lookback, each
  counted once. A filed period counts by its own finding, so a cleared breach stops counting. A
  period before the first filing counts if it's a recorded breach, both as filed and as revised.\*
- **Recorded breaches.** A list is accepted exactly when each date starts a period, and no call
  changes it. In an account with no dated settlement, the only figures that it affects are offense
  numbers, rates and penalties, and only where a lookback reaches an entry from before the first
  filing. It doesn't change which filings, amendments and undos are accepted.\*
- **Undo.** After any number of accepted filings, settlements and other amendments or undos, undoing
  an amendment gives the findings that they would have given without it. If nothing was settled in
  between, the whole account is the same, and so are its statements. An undo only removes the
  amendment, and no call changes what a dated settlement paid.
- **Corrections.** Each is exactly what's due less what was paid, and so are the totals, which are
  refused only if they don't fit in 64-bit cents. Through any calls, a period's first payment, its
  settled corrections and its open one add up to what's due. Right after `settle`, every correction
  is zero. An outcome says whether the period was in breach as first filed, and whether it is now.
- **Statements.** One counts just the periods, amendments and settlements that its date allows, and
  is refused if any amendment or settlement is undated. It adds up across and down. Each
  settlement's line shows what it paid, and late interest follows the rule above, to the cent. On a
  date when all the amendments and settlements count, its penalty and interest balances are the
  counted periods' open corrections in `reassess`. Its balances on earlier dates, and which
  amendment cost what, are only tested.
- **Reprinting.** A statement stays exactly as it was if you add a filing, dated amendment or dated
  settlement that doesn't count on its date, or undo an amendment that was received after it.
- **Dated settlements.** One is accepted exactly when nothing is undated, it's later than the last,
  and its amount is the balance on its date, whose figures have to fit in 64-bit cents. It pays each
  counted period's open correction, and nothing for any other. Right after it, every balance on its
  date is zero.
- **Warnings.** The library gives each of the three exactly when its rule above says so. For 2, the
  policy is the one that came with the first filing. For a statement, that the findings behind 2 and
  3 are the right ones for its date is only tested.
- **No panics** in making a policy, or in `with_recorded_breaches`, `file`, `amend`, `undo`,
  `settle`, `reassess`, `totals`, `warnings` or `statement_warnings`. That doesn't cover running out
  of memory.

\* How recorded breaches count, and what they affect, is proved for an account that's opened and filed
with the same `Policy`. That may have several regimes.

The claims are at the top of their functions, and those that span several calls are in
[proved.stet](src/reserves/proved.stet), [ledger_rules.stet](src/reserves/ledger_rules.stet) and
[prehistory_rules.stet](src/reserves/prehistory_rules.stet).

## What's only tested
- That a statement's "as filed" line and each amendment's line have the right amounts, and that its
  balances are right on a date before the latest amendment or settlement.
- The order of a statement's dated lines, and the breaches that an amendment's line lists.
- That a new account allows statements and dated settlements, that a statement with nothing undated
  is refused only for a figure that's too large, and that `statement` and `settle_on` don't panic.
- That a case gives each bank only its own recorded breaches, that they affect nothing more in an
  account with dated settlements, and how they count if its filings come with different policies.
- Reading a case, finding the bank that `--undo` means, and the reports and statements. Every figure
  that they print is compared with a separate model, on generated cases with amounts up to near the
  limit.
- That warnings come once each and in order, their wording, and that the command prints just those.
  On the generated cases, all of standard error is compared with the model.
- The exit codes, and which reason a refusal gives and its wording, by examples.
- Size: a script checks the answers for 30 banks with a century of two-week periods, and for one
  with a century of daily periods. Those have been measured at about 1 and 3 seconds, but no test
  limits the time. At worst, it grows with the square of one bank's periods and amendments. It
  also checks a century of daily periods that are all recorded breaches, measured at under a second.
- Warnings take one more reassessment of a bank that has recorded breaches or starts late. The
  script counts them for a century of daily periods that each have one. A report of such a case,
  with 18,250 amendments, was measured at 5 seconds.
- Each settlement, and each amendment on a statement, takes one more reassessment of its bank. The
  script checks a statement of a century of two-week periods, with 1,300 amendments and 111
  settlements, in about 2 seconds. One of 36,500 daily periods with a 30-day lookback, 18,250
  amendments and 1,200 settlements was measured at 70 seconds.

## What's checked at run time
The ranges of amounts, rates and terms, that a penalty scale has a rate and doesn't fall, and that a
period doesn't end before it starts. The command refuses a case that breaks one. A program that
builds such a value itself panics there, before it calls the library.
