// Compares an account with a slow model, through generated histories, amendments and undos. The
// model works in whole cents, overwrites reports, and shares no code with the library.
import ./account { Account, Amendment, Filing }
import ./assessment
import ./corrections { Paid }
import ./money { Amount, Money, Rate }
import ./policy { Policy, Regime, Terms }
import ./samples { day, deposits_of, span }

type Few = Int where 0 <= it <= 3
type Percent = Int where 0 <= it <= 100

// Holdings and requirements are both near 1,000 cents, so surpluses and deficits often meet.
type Balance = Int where 900 <= it <= 1_150
type Demand = Int where 8_500 <= it <= 10_500
type Savings = Int where 0 <= it <= 2_000

data Report { demand: Demand, savings: Savings }

// Every period has its own terms and length.
data Sketch {
  report: Report,
  first_balance: Balance,
  other_balance: Balance,
  other_days: Few,
  limit_percent: Percent,
  life: Few,
  lookback: Few,
  required_percent: Percent,
  excess_percent: Percent,
}

type History = List<Sketch> where 1 <= it.size <= 12
type Step = amend(id: Few, period: u8, Report) | undo(Few) | settle

data Figures { carried_in: Int, carried_out: Int, shortfall: Int, penalty: Int, interest: Int }

const penalty_percents = [700, 1_900, 5_300]

fn rounded(numerator: Int, denominator: Int) -> Int {
  (2 * numerator + denominator) / (2 * denominator)
}

fn model(history: [Sketch]) -> List<Figures> {
  var figures = List<Figures>(), unspent = List<Int>()
  for now, sketch in history {
    average = rounded(10 * sketch.report.demand + 5 * sketch.report.savings, 100)
    required = average * (1 + sketch.other_days)
    held = sketch.first_balance + sketch.other_balance * sketch.other_days
    earlier = List.filled_by(now, at => at)

    // Spends a cent at a time, from whichever surplus lapses first.
    var carried_in = 0
    while held + carried_in < required {
      usable = earlier.filter(at => unspent[at] > 0 and now - at <= history[at].life)
      from = usable.min_by(at => at + history[at].life) else break
      unspent[from] -= 1
      carried_in += 1
    }

    shortfall = max(required - held - carried_in, 0)
    repeats = earlier.count(at => now - at <= sketch.lookback and figures[at].shortfall > 0)
    excess = max(held - required, 0)
    earned = (held - excess) * sketch.required_percent + excess * sketch.excess_percent
    carried_out = min(excess, required * sketch.limit_percent / 100)
    unspent.push(carried_out)
    figures.push(Figures {
      carried_in,
      carried_out,
      shortfall,
      penalty: rounded(shortfall * penalty_percents[min(repeats, 2)], 100 * 365),
      interest: rounded(earned, 100 * 365),
    })
  }

  figures
}

fn percent(number: Int) -> Rate { Rate.units(number * 1_000_000) }

fn Report.deposits(self) -> policy.Deposits {
  deposits_of(Money.units(@demand), Money.units(@savings))
}

fn Sketch.terms(self) -> Terms {
  Terms {
    ratios: Map.of_pairs([("demand", 0.1), ("time", 0.05)]),
    carry_limit: percent(@limit_percent),
    carry_periods: @life,
    penalty_scale: [7, 19, 53],
    lookback_periods: @lookback,
    required_interest: percent(@required_percent),
    excess_interest: percent(@excess_percent),
    days_in_year: 365,
  }
}

fn first_day(history: [Sketch], at: Size) -> Int { history[..at].sum(s => 1 + s.other_days) }

fn account_of(history: [Sketch]) -> Account {
  policy = Policy(List.filled_by(history.size, at => Regime {
    terms: history[at].terms(),
    periods: [span(first_day(history, at), 1 + history[at].other_days)],
  }))

  var filed = Account()
  for at, sketch in history {
    var holdings: List<Amount> = [Money.units(sketch.first_balance)]
    holdings.grow_by(sketch.other_days, Money.units(sketch.other_balance))
    filed.file(policy, Filing {
      period: day(first_day(history, at)),
      deposits: sketch.report.deposits(),
      holdings,
      paid: Paid { interest: 0 },
    })
  }

  filed
}

fn figures_of(finding: assessment.Finding) -> Figures {
  Figures {
    carried_in: finding.carried_in().units,
    carried_out: finding.carried_out.units,
    shortfall: finding.shortfall().units,
    penalty: finding.penalty().units,
    interest: finding.interest.units,
  }
}

data Change { id: Few, at: Size, report: Report }

fn rewritten(history: [Sketch], changes: [Change]) -> List<Sketch> {
  var latest = copy history
  for change in changes { latest[change.at].report = change.report }
  latest
}

test "an account agrees with the model after every step" (history: History, steps: List<Step>) {
  var real = account_of(history), changes = List<Change>()
  var paid = List.filled(history.size, (0, 0))
  for step in steps + [:settle] {
    match step {
      :amend(id, period, report) => {
        at = Int(period) % history.size
        start = day(first_day(history, at))
        amendment = Amendment { id: "{id}", period: start, deposits: report.deposits() }
        if changes.any(change => change.id == id) {
          expect real.amend(amendment) fails :duplicate_amendment(_)
        } else {
          real.amend(amendment)
          changes.push(Change { id, at, report })
        }
      }
      :undo(id) => if changes.find_where(change => change.id == id) is some(at) {
        real.undo("{id}")
        _ = changes.remove(at)
      } else {
        expect real.undo("{id}") fails :unknown_amendment(_)
      }
      :settle => {
        real.settle()
        paid = model(rewritten(history, changes)).map(due => (due.interest, due.penalty))
      }
    }

    expected = model(rewritten(history, changes))
    periods = real.reassess()
    expect periods.map(period => figures_of(period.original)) == model(history)
    expect periods.map(period => figures_of(period.revised)) == expected
    for at, period in periods {
      expect period.interest_correction().units == expected[at].interest - paid[at].0
      expect period.penalty_correction().units == expected[at].penalty - paid[at].1
    }
  }
}

test "an amendment leaves earlier periods alone, and its undo restores the rest" (
  history: History,
  period: u8,
  report: Report,
) {
  var real = account_of(history)
  before = real.reassess()
  at = Int(period) % history.size
  real.amend(Amendment {
    id: "a",
    period: day(first_day(history, at)),
    deposits: report.deposits(),
  })

  expect real.reassess()[..at] == before[..at]
  real.undo("a")
  expect real.reassess() == before
}
