# Amended Reserve Reports

A central bank requires banks to hold a share of their deposits in reserve. When a bank amends an
old deposit report, its requirement changes, and so may the surplus that it carried into later
periods. This library and its command work out which periods are now in breach, how the penalties
and the interest on reserves change, and who owes whom.

## Reassessing a bank
Write the policy and the bank's records in a case file. In this one,
[examples/lagoon.json](examples/lagoon.json), Lagoon Trust filed two weeks, and later raised the
first week's deposits by 30,000.

```json
{
  "policy": [{
    "terms": {
      "ratios": {"demand": 0.10}, "carry_limit": 0.05, "carry_periods": 2,
      "penalty_scale": [0.0365, 0.073], "lookback_periods": 4,
      "required_interest": 0.0365, "excess_interest": 0, "days_in_year": 365
    },
    "periods": [
      {"start": "2026-01-05", "end": "2026-01-11"},
      {"start": "2026-01-12", "end": "2026-01-18"}
    ]
  }],
  "banks": [{
    "name": "Lagoon Trust",
    "filings": [
      {"period": "2026-01-05", "deposits": {"demand": 1000000}, "paid": {"interest": 70.00},
       "holdings": [104000, 104000, 104000, 104000, 104000, 104000, 104000]},
      {"period": "2026-01-12", "deposits": {"demand": 1000000}, "paid": {"interest": 67.90},
       "holdings": [97000, 97000, 97000, 97000, 97000, 97000, 97000]}
    ],
    "amendments": [{"id": "L-1", "period": "2026-01-05", "deposits": {"demand": 1030000}}]
  }]
}
```

Build the command, which takes a few minutes, and give it that file.

```sh
stet release -o out/reserves
out/reserves examples/lagoon.json
```

```text
Lagoon Trust

Period      Avg required    Avg held  Carried in*  Carried out*  Shortfall*  Finding
2026-01-05    103,000.00  104,000.00         0.00      7,000.00        0.00  compliant
  as filed    100,000.00  104,000.00         0.00     28,000.00        0.00  compliant
2026-01-12    100,000.00   97,000.00     7,000.00          0.00   14,000.00  new breach, offense 1
  as filed    100,000.00   97,000.00    21,000.00          0.00        0.00  compliant

Period      Penalty due  Paid  Correction  Interest due   Paid  Correction
2026-01-05         0.00  0.00        0.00         72.10  70.00        2.10
2026-01-12         1.40  0.00        1.40         67.90  67.90        0.00

Penalties change by 1.40 and interest by 2.10. The bank is owed 0.70.

* In money-days: a balance times the days that it was held.
```

The first week's surplus no longer covers the second week, which is now a breach with a penalty of
1.40. The bank is also due 2.10 more interest on its higher requirement, so it's owed 0.70. An "as
filed" row shows a finding before the amendments. Surpluses and shortfalls are in *money-days*: being
2,000 short on average for 7 days is 14,000.

[examples/island.json](examples/island.json) is a larger case. It prints
[examples/island.txt](examples/island.txt), and a warning.

## Reference
[NOTES.md](NOTES.md) has the finer rules, such as how amounts are rounded.

### The command
`out/reserves [options] [FILE]` reads FILE, or else standard input. It never changes the file.

| Option | What it does |
|-|-|
| `--undo ID` | Works everything out as if that amendment had never been made. It can be repeated. |
| `--statement DATE` | Prints each bank's statement on that date, in place of the report. |
| `--json` | Prints JSON, in which a report also says where each carried surplus came from. |

It exits with 1 for a mistake in the case or an unknown amendment, 2 for a wrong option, a bad DATE
or a file that can't be read, and 3 if the report couldn't be written. If the reader of a pipe goes
away, it exits with 141, and if `--help` couldn't be written, with 101.

### The policy
A case has a `policy` and `banks`. Amounts have up to 2 decimal places. Rates have up to 8, and 0.05
is 5%. A requirement, a period's holdings, a total or a figure in a statement or a settlement is
refused if it doesn't fit in 64-bit cents.

The policy is a list of regimes, each with its `periods` and their `terms`. Each period starts on
the day after the one before it ends.

| Term | Meaning |
|-|-|
| `ratios` | The share of each category of deposit that has to be held, on average |
| `carry_limit` | The most surplus that a period carries out, as a share of its requirement |
| `carry_periods` | How many of the following periods may use it |
| `penalty_scale` | Annual rates on a shortfall, for a first offense, a second and so on. They can't fall, and the last one repeats |
| `lookback_periods` | How many earlier periods are searched for breaches |
| `required_interest`, `excess_interest` | Annual rates paid on holdings up to the requirement, and above it |
| `late_interest` | The annual rate on a correction while it's open, in either direction. It's 0 if left out |
| `days_in_year` | What annual rates are divided by, from 360 to 366 |

An annual rate above 1 is refused, since it's likely to be a percentage. **0.5 typed for 0.5% can't
be caught,** and is read as 50%.

### Filings and amendments
Each bank has a `name` and its `filings`. The first may be for any period, and each other is for the
next. A filing has the `period`'s first day, the average `deposits` as first reported, the `holdings`
for every day, and the `interest` and `penalty` that were `paid`. A `penalty` that's left out counts
as 0. **Enter an overdrawn day as 0,** since an overdraft is a loan that's charged elsewhere.

Each of a bank's `amendments` has its own `id`, and replaces a filed period's `deposits`. The last
one that's listed for a period wins. It may have a `received` date, after its period's last day.
Down the list, those dates never fall. In a filing or an amendment, `deposits` lists exactly the
categories that have ratios, with 0 for an empty one.

### Recorded breaches
A bank's `recorded_breaches` are its entries in the register. They're periods' first days, in any
order, such as `["2025-12-29", "2025-12-08"]`. Each has to start a period in the policy, so extend
the policy back to the oldest. One from before the bank's first filing gets no row, but counts in
the offense number of each period whose lookback reaches it, as filed and as revised. No other breach
and no surplus counts from before that filing.

**A period that the bank has filed counts by its own finding, listed or not.** So it never counts
twice, and doesn't count while it's compliant, as when an amendment has cleared it.

### Statements
A statement says which amendment cost what. It counts the periods that ended before its date, and
the amendments and settlements that are dated on or before it. Every figure is money owed to the
bank, so a penalty is negative.

```sh
out/reserves examples/settled.json --statement 2026-04-12
```

```text
Harbour Bank, statement on 2026-04-12

Date        Entry            Penalty   Interest  Late interest        Net  Breaches
            as filed            0.00       0.00           0.00       0.00
2026-02-09  amendment H-1  -4,900.00   2,100.00           0.00  -2,800.00  new 2026-01-19
2026-03-03  settlement      4,900.00  -2,100.00           4.97   2,804.97
2026-04-02  amendment H-2   4,900.00  -1,400.00           0.00   3,500.00  cleared 2026-01-19
2026-04-12  late interest       0.00       0.00          17.57      17.57
2026-04-12  balance         4,900.00  -1,400.00          22.54   3,522.54

The bank is owed 3,522.54.
```

- The "as filed" line is what the first filings make due, against `paid`.
- An amendment's line is what it changes, given those listed before it. A breach is charged to the
  amendment that revealed it, even if the register lists it.
- A settlement's line is what it paid, with the opposite sign. It follows that day's amendments.
- The "late interest" line is all of it up to the date, settled or not.

A period's late interest starts from its net correction against its filing's `paid`, times the days
from its last day to the statement's date. Each net correction that was settled for it is taken off,
times the days since. That's multiplied by the period's `late_interest`, divided by its
`days_in_year`, and rounded once to the cent, with a half going away from zero.

### Settlements
Once the corrections have been paid, add to the bank's `settlements`, and leave `paid` as it is.
Each has a `date`, later than the one before, and a `net_to_bank`, which is negative if the bank
paid. That has to be exactly the statement's balance on that date, or the case is refused. The
report adds settled penalties and interest to the paid figures, and never shows late interest.

- **Date a settlement as the statement that it pays,** even if the money arrives later, and **never
  enter an amount that wasn't paid.** A case is refused if a change to its holdings or register
  alters a settled amount.
- **File every period that has ended before you record a settlement.** A filing has no date, so it
  counts from the day after its period ends. If it's added later and changes what the settlement
  should have paid, the case is refused.
- **To withdraw an amendment that has been settled,** add a new amendment back to the earlier
  deposits, and record the refund as another settlement. `--undo` only shows what would be owed,
  since settlements are checked and paid before any undo, and stay as they were.
- A bank with an undated amendment can have no settlement or statement, so update its `paid` by
  hand. **Put `paid` back before you give that amendment a date,** or its statements will be wrong.

### Warnings
Where the records have a gap or disagree, the command writes a line on standard error that begins
`reserves: warning: BANK: `, with or without `--json`. The output is the same, and the exit code
stays 0. A refused run prints only its refusal.

1. **`period DATE has ended and isn't filed`** comes once with a statement, if the policy's next
   period after the bank's last filing ended before the statement's date. For a bank with no
   filings, that's the policy's first period. A missing filing can reverse who owes whom.
2. **`breach DATE might be covered by a surplus from before the first filing`** comes for each breach
   that's within the `carry_periods` of some policy period before the first filing, by that earlier
   period's terms. Earlier periods that are recorded breaches, or have a `carry_limit` of 0, are
   ignored.
3. **`recorded breach DATE doesn't count, since its period is compliant`** comes once for each listed
   period that's filed and compliant, even if an amendment cleared it.

They come by bank, as listed, then in the order above, then oldest first. Warnings 2 and 3 go by the
revised findings after any undo, and for a statement, by only what counts on its date.

**Only periods in the policy can be warned of.** An unknown surplus can also affect breaches beyond
its own reach: it can spare a later surplus, and a breach that it would have covered raises later
offense numbers. The cure is to file the earlier periods.

### The library
Add it to your program with `stet add DIR/src/reserves island/reserves`, where DIR is this folder.

```stet
import time { Date }
import island/reserves { Account, Amendment, Filing, Paid, Period, Policy, Regime, Settlement, Terms }

fn main() {
  start = Date { year: 2026, month: 1, day: 5 }
  end = Date { year: 2026, month: 1, day: 11 }
  terms = Terms {
    ratios: Map.of_pairs([("demand", 0.1)]),
    carry_limit: 0.05,
    carry_periods: 2,
    penalty_scale: [0.0365, 0.073],
    lookback_periods: 4,
    required_interest: 0.0365,
    excess_interest: 0,
    days_in_year: 365,
    late_interest: 0.365,
  }
  policy = Policy([Regime { terms, periods: [Period { start, end }] }])

  var bank = Account()
  bank.file(policy, Filing {
    period: start,
    deposits: Map.of_pairs([("demand", 1_000_000)]),
    holdings: List.filled(7, 100_000),
    paid: Paid { interest: 70 },
  })

  received = Date { year: 2026, month: 1, day: 21 }
  deposits: reserves.Deposits = Map.of_pairs([("demand", 1_100_000)])
  bank.amend(Amendment { id: "A", period: start, deposits, received })
  Console.print("{reserves.totals(bank.reassess()).net_to_bank}")  // -7.00
  Console.print("{bank.statement(received).balance.net_to_bank}")  // -7.07
  for warning in bank.statement_warnings(policy, received) { Console.print("{warning}") }  // none
  bank.settle_on(Settlement { date: received, net_to_bank: -7.07 })
  bank.undo("A")
  Console.print("{reserves.totals(bank.reassess()).net_to_bank}")  // 7.00
}
```

- `reassess` gives each period's `original` and `revised` findings, its `outcome()`, and its
  `penalty_correction()` and `interest_correction()`. `statement` gives the `lines` and `balance` on
  a date.
- **Show the warnings with the figures.** `warnings()` gives those that go with `reassess`, and
  `statement_warnings(policy, date)` those for a statement. Each prints as in the command.
- `settle_on` records that a statement's balance was paid. Make every filing and amendment that
  counts on its date first, since they're refused afterward. `settle` records that the corrections
  were paid with no date or late interest, and rules out `statement` and `settle_on` from then on.
- `undo` withdraws an amendment, and frees its id.
- A period keeps the terms that it was filed with. To correct those, file it in a new Account.
- For a bank with recorded breaches, start from `Account.with_recorded_breaches(policy, starts)`.
  That list can't be changed afterward. The policy that comes with the first filing has to have the
  earlier ones' periods too, and it's the one that warning 2 goes by.

Some limits are checked at run time: the ranges of amounts, rates and terms, that a penalty scale has
a rate and doesn't fall, and that a period doesn't end before it starts. The command refuses a case
that breaks one. A program that builds such a value itself panics there, before it calls the library.

### Speed
A report takes about 1 second for 30 banks with a century of two-week periods, and 3 for one bank
with a century of daily periods. At worst, the time grows with the square of one bank's periods and
amendments. A century of daily periods that are all recorded breaches takes under a second.

A bank is reassessed once more for its warnings, if it has recorded breaches or starts late. That
took the daily century, with 18,250 amendments, to 5 seconds. It's also reassessed for each
settlement, and for each amendment on a statement. A statement of the two-week century for one bank,
with 1,300 amendments and 111 settlements, takes about 2 seconds. One of the daily century with a
30-day lookback, 18,250 amendments and 1,200 settlements took 70.

## What's proved
The proofs are about the library, and not the command. They hold for every policy and history, taken
as it's given.

- **What's accepted.** A policy, a list of recorded breaches, a filing, an amendment, an undo and a
  dated settlement are each accepted exactly when the rules above allow. A refusal changes nothing.
- **Requirements.** A period has its own regime's terms. Its requirement comes from its latest
  deposits and its ratios, and what it held is the sum of its holdings. An amendment changes no other
  requirement, no holding or payment, and no figure of an earlier period.
- **Carryover.** A period carries out its surplus, up to its limit. That's used once, only after it
  was earned, and within its allowed periods. What lapses soonest is spent first, then the oldest.
- **Breaches.** A bank is in breach just when it's still short after spending all the surplus that it
  can use. Averages, penalties and interest are exact to the nearest cent. Apart from that rounding,
  no penalty or interest is over 100% a year of what it's on.
- **Repeat offenses.** An offense's number and rate come from the breaches in its lookback, each
  counted once, so a cleared breach stops counting. If an account is opened and filed with one
  `Policy`, its recorded breaches count as described above. If it also has no dated settlement, they
  change nothing in a finding but its offense number, rate and penalty, and only if its lookback
  reaches them.
- **Undo.** Undoing an amendment gives the findings that the calls accepted since would have given
  without it. If nothing was settled in between, the whole account is the same. No call changes what
  a dated settlement paid.
- **Corrections.** Each is exactly what's due less what was paid, and so are the totals. Nothing is
  paid twice. A settlement pays the open correction of each period that it counts, and nothing for
  any other. A dated one leaves every balance on its date at zero.
- **Statements.** One adds up across and down, shows what each settlement paid, and works out late
  interest from its findings by the rule above. When every amendment and settlement counts on its
  date, its penalty and interest balances are the counted periods' open corrections. It's refused if
  an amendment or a settlement is undated.
- **Reprinting.** A statement stays as it was if you add a filing, a dated amendment or a dated
  settlement that doesn't count on its date, or undo an amendment that was received after it.
- **Warnings.** For a report, the library gives each exactly when its rule says so. For a statement,
  it does so for warning 1.
- **No panics.** Making a policy can't panic, and nor can `with_recorded_breaches`, `file`, `amend`,
  `undo`, `settle`, `reassess`, `totals`, `warnings` or `statement_warnings`, unless memory runs out.

Most claims are at the top of their functions. Those that span several calls are in
[proved.stet](src/reserves/proved.stet), [ledger_rules.stet](src/reserves/ledger_rules.stet) and
[prehistory_rules.stet](src/reserves/prehistory_rules.stet).

## What's only tested
- **The command.** Tests cover reading a case, keeping its banks apart, `--undo`, exit codes and
  refusals. On generated cases with amounts up to near the limit, every figure and warning that it
  prints is compared with a separate model.
- **The rest of a statement.** That means its "as filed" and amendment lines, the order of its lines,
  its figures on a date before the latest amendment or settlement, and its warnings 2 and 3.
- **That a statement can be had.** A new account allows statements and dated settlements, a statement
  with nothing undated is refused only for its size, and `statement` and `settle_on` don't panic.
- **Recorded breaches in other accounts.** Tests cover what they change beside a dated settlement,
  and how they count if filings come with different policies.
- **Wording and order.** Tests check which reason a refusal gives, what it and a warning say, and
  that warnings come once each and in order.
- **Large cases.** A script checks the answers for centuries of periods. No test limits the time.
