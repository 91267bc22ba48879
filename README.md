# Amended Reserve Reports

A library, with a small command, that reassesses banks' past reserve compliance after they amend
their deposit reports. It recalculates the requirement, follows a lost or gained surplus into later
periods, and returns revised findings, penalties and corrections to the interest already paid.

## The command
Build it with `stet release -o out/reserves`. Then:

    out/reserves examples/island.json              # prints examples/island.txt
    out/reserves examples/island.json --undo H-1   # as if that amendment had never been made
    out/reserves examples/island.json --json       # also says where each carried surplus came from

It never changes the file. It exits with 1 for a mistake in the case or an unknown amendment, 2 for
a wrong option or a file that can't be read, and 3 if output was lost.

A case, such as [examples/island.json](examples/island.json), has a `policy` and `banks`. Amounts
have up to 2 decimal places. Rates have up to 8, and 0.05 is 5%. The policy is a list of regimes,
each with its consecutive `periods` and their `terms`:

| Term | Meaning |
|-|-|
| `ratios` | The share of each category of deposit that has to be held, on average |
| `carry_limit` | The most surplus that a period carries out, as a share of its requirement |
| `carry_periods` | How many of the following periods may use it |
| `penalty_scale` | Annual rates on a shortfall, for a first offense, a second and so on. The last one repeats |
| `lookback_periods` | How many earlier periods are searched for breaches |
| `required_interest`, `excess_interest` | Annual rates paid on holdings up to the requirement, and above it |
| `days_in_year` | What annual rates are divided by, from 360 to 366 |

Each bank has a `name` and a filing for each of its periods, in order. A filing has the period's
first day, the average `deposits` as first reported, the `holdings` for every day, and the interest
and penalty `paid` so far. Once a correction has been paid, update `paid`. Each of a bank's
`amendments` replaces one period's whole report, and the last one for a period wins.

Surpluses and shortfalls are in *money-days*: being 2,000 short on average for 7 days is 14,000.
[NOTES.md](NOTES.md) has the choices that were made where the brief is silent.

## The library
Add it to your program with `stet add DIR/src/reserves island/reserves`, where DIR is this folder.

```stet
import time { Date }
import island/reserves { Account, Amendment, Filing, Paid, Period, Policy, Regime, Terms }

fn main() {
  start = Date { year: 2026, month: 1, day: 5 }
  end = Date { year: 2026, month: 1, day: 11 }
  terms = Terms {
    ratios: Map.of_pairs([("demand", 0.1)]),
    carry_limit: 0.05,
    carry_periods: 2,
    penalty_scale: [0.0365, 0.073],
    lookback_periods: 4,
    required_interest: 0.0365,
    excess_interest: 0,
    days_in_year: 365,
  }
  policy = Policy([Regime { terms, periods: [Period { start, end }] }])

  var bank = Account()
  bank.file(policy, Filing {
    period: start,
    deposits: Map.of_pairs([("demand", 1_000_000)]),
    holdings: List.filled(7, 100_000),
    paid: Paid { interest: 70 },
  })

  bank.amend(Amendment { id: "A", period: start, deposits: Map.of_pairs([("demand", 1_100_000)]) })
  Console.print("{reserves.totals(bank.reassess()).net_to_bank}")  // -7.00
  bank.undo("A")
  Console.print("{reserves.totals(bank.reassess()).net_to_bank}")  // 0.00
}
```

`reassess` gives each period's `original` and `revised` findings, its `outcome()`, and its
`penalty_correction()` and `interest_correction()`. `settle` records that the corrections were paid.

## What's proved
These hold for every history, given each period's requirement and total holdings:
- A carried surplus is used once, only after it was earned, and within its allowed periods. A period
  carries out its surplus, up to its limit.
- A bank that held enough is never in breach, and nor is one that still has surplus it could use.
- An offense's number and rate come from the breaches in the same, corrected, history and within the
  lookback. Penalties and interest are the exact amounts, rounded to the nearest cent.
- Undoing an amendment restores every figure, and if another was made after it, gives what that one
  would have given alone. A refused filing, amendment or undo changes nothing.
- Right after `settle`, every correction is zero.

## What's only tested
- Turning deposits and daily holdings into a period's requirement and total, the order in which
  surpluses are spent, the amounts of the corrections, and that an amendment leaves earlier periods
  alone. These are compared with a separate, slow model on generated histories.
- The calendar, the totals, reading a case and printing the reports, by examples.
- Size: 30 banks with a century of two-week periods take under a second.

Ranges are checked at run time as figures come in, and a total too large to count in 64-bit cents is
refused. The absence of panics isn't proved.
