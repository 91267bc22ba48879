// Compares an account with a slow model, through generated policies, filings, amendments and undos.
// The model works in whole cents, overwrites reports, and shares no code with the library.
import ./account { Account, Amendment, Filing }
import ./assessment
import ./corrections { Paid, Reassessed }
import ./money { Amount, Money, Rate }
import ./policy { Period, Policy, Regime, Terms }
import ./samples { day, deposits_of, span }

type Few = Int where 0 <= it <= 3
type Early = Int where 0 <= it <= 7
type Percent = Int where 0 <= it <= 100
type YearDays = Int where 360 <= it <= 366

// How much each penalty rate is above the one before it.
type Rise = Int where 0 <= it <= 25
type Rises = List<Rise> where 1 <= it.size <= 4

// Holdings and requirements are both near 1,000 cents, so surpluses and deficits often meet.
type Balance = Int where 900 <= it <= 1_150
type Demand = Int where 8_500 <= it <= 10_500
type Savings = Int where 0 <= it <= 2_000
type DemandPercent = Int where 9 <= it <= 11
type SavingsPercent = Int where 0 <= it <= 8

data Rules {
  demand_percent: DemandPercent,
  savings_percent: SavingsPercent,
  limit_percent: Percent,
  life: Few,
  rises: Rises,
  lookback: Few,
  required_percent: Percent,
  excess_percent: Percent,
  year_days: YearDays,
}

data Report { demand: Demand, savings: Savings }

data Sketch {
  report: Report,
  first_balance: Balance,
  other_balance: Balance,
  other_days: Few,
  interest_paid: u8,
  penalty_paid: u8,
}

data Era { rules: Rules, sketches: List<Sketch> } where 1 <= sketches.size <= 3

// The bank misses the calendar's first `skipped` periods, unless that would leave it none.
// `listed` picks its recorded breaches, from the calendar's first few periods.
// `is_large` multiplies its balances by 1,000, since small ones hide a wrong `days_in_year`.
data History { eras: List<Era>, skipped: Few, listed: List<Early>, is_large: Bool }
  where 1 <= eras.size <= 12

type Step = file | amend(id: Few, period: u8, Report) | undo(Few) | settle

// One period, with all that the model needs to judge it.
data Row { first_day: Int, rules: Rules, sketch: Sketch, scale: Int }

fn History.calendar(self) -> List<Row> {
  scale = if @is_large { 1_000 } else { 1 }
  var rows = List<Row>(), first_day = 0
  for era in @eras {
    for sketch in era.sketches {
      rows.push(Row { first_day, rules: era.rules, sketch, scale })
      first_day += 1 + sketch.other_days
    }
  }

  rows
}

fn History.missed(self) -> Int { min(@skipped, @calendar().size - 1) }

// The periods that the bank has to file.
fn History.rows(self) -> List<Row> { copy @calendar()[@missed()..] }

// Whether each period that the bank missed is a recorded breach.
fn History.past(self) -> List<Bool> { List.filled_by(@missed(), at => @listed.any(n => n == at)) }

// A period whose surplus was used, and how many cents of it.
data Source { period: Period, cents: Int }

data Figures {
  period: Period,
  average_required: Int,
  average_held: Int,
  required: Int,
  held: Int,
  sources: List<Source>,
  carried_in: Int,
  carried_out: Int,
  shortfall: Int,
  offense: Int?,
  rate: Rate?,
  penalty: Int,
  interest: Int,
}

fn rounded(numerator: Int, denominator: Int) -> Int {
  (2 * numerator + denominator) / (2 * denominator)
}

fn percent(number: Int) -> Rate { Rate.units(number * 1_000_000) }

fn Row.period(self) -> Period { span(@first_day, 1 + @sketch.other_days) }

fn model(past: [Bool], rows: [Row]) -> List<Figures> {
  var figures = List<Figures>(), unspent = List<Int>()
  for now, row in rows {
    Row { rules, sketch, scale, .. } = row
    weighed =
      rules.demand_percent * sketch.report.demand + rules.savings_percent * sketch.report.savings
    average_required = rounded(scale * weighed, 100)
    required = average_required * (1 + sketch.other_days)
    held = scale * (sketch.first_balance + sketch.other_balance * sketch.other_days)
    earlier = List.filled_by(now, at => at)
    in_time = earlier.filter(at => now - at <= rows[at].rules.life)

    // Keeps spending from whichever surplus lapses first, and notes where each part came from.
    var sources = List<Source>(), carried_in = 0
    while held + carried_in < required {
      usable = in_time.filter(at => unspent[at] > 0)
      from = usable.min_by(at => (at + rows[at].rules.life, at)) else break
      cents = min(unspent[from], required - held - carried_in)
      unspent[from] -= cents
      carried_in += cents
      sources.push(Source { period: rows[from].period(), cents })
    }

    shortfall = max(required - held - carried_in, 0)
    was_breach = past + figures.map(found => found.shortfall > 0)
    offense = 1 + was_breach.last_items(rules.lookback).count(is_breach => is_breach)
    penalty_percent = rules.rises.first_items(offense).sum(rise => Int(rise))
    excess = max(held - required, 0)
    earned = (held - excess) * rules.required_percent + excess * rules.excess_percent
    carried_out = min(excess, required * rules.limit_percent / 100)
    unspent.push(carried_out)
    figures.push(Figures {
      period: row.period(),
      average_required,
      average_held: rounded(held, 1 + sketch.other_days),
      required,
      held,
      sources,
      carried_in,
      carried_out,
      shortfall,
      offense: if shortfall > 0 { offense } else { none },
      rate: if shortfall > 0 { percent(penalty_percent) } else { none },
      penalty: rounded(shortfall * penalty_percent, 100 * rules.year_days),
      interest: rounded(earned, 100 * rules.year_days),
    })
  }

  figures
}

fn Report.deposits(self, scale: Int) -> policy.Deposits {
  deposits_of(Money.units(scale * @demand), Money.units(scale * @savings))
}

fn Rules.terms(self) -> Terms {
  Terms {
    ratios: Map.of_pairs([
      ("time", percent(@savings_percent)),
      ("demand", percent(@demand_percent)),
    ]),
    carry_limit: percent(@limit_percent),
    carry_periods: @life,
    penalty_scale: List.filled_by(
      @rises.size,
      at => percent(@rises[..at + 1].sum(rise => Int(rise))),
    ),
    lookback_periods: @lookback,
    required_interest: percent(@required_percent),
    excess_interest: percent(@excess_percent),
    days_in_year: @year_days,
  }
}

fn History.policy(self) -> Policy {
  var regimes = List<Regime>(), first_day = 0
  for era in @eras {
    var periods = List<Period>()
    for sketch in era.sketches {
      periods.push(span(first_day, 1 + sketch.other_days))
      first_day += 1 + sketch.other_days
    }

    regimes.push(Regime { terms: era.rules.terms(), periods })
  }

  Policy(regimes)
}

fn Row.filing(self) -> Filing {
  var holdings: List<Amount> = [Money.units(@scale * @sketch.first_balance)]
  holdings.grow_by(@sketch.other_days, Money.units(@scale * @sketch.other_balance))
  Filing {
    period: day(@first_day),
    deposits: @sketch.report.deposits(@scale),
    holdings,
    paid: Paid {
      interest: Money.units(@sketch.interest_paid),
      penalty: Money.units(@sketch.penalty_paid),
    },
  }
}

fn Row.amendment(self, id: Str, report: Report) -> Amendment {
  Amendment { id, period: day(@first_day), deposits: report.deposits(@scale) }
}

fn account_of(history: History, rows: [Row]) -> Account {
  policy = history.policy()
  calendar = history.calendar()
  starts = history.listed.filter_map(at => calendar.get(at)?.period().start)
  var filed = Account.with_recorded_breaches(policy, starts)
  for row in rows { filed.file(policy, row.filing()) }
  filed
}

fn figures_of(findings: [assessment.Finding]) -> List<Figures> {
  findings.map(finding => Figures {
    period: finding.period,
    average_required: finding.average_required().units,
    average_held: finding.average_held().units,
    required: finding.required.units,
    held: finding.held.units,
    sources: finding.draws.map(draw => Source {
      period: findings[draw.from].period,
      cents: draw.amount.units,
    }),
    carried_in: finding.carried_in().units,
    carried_out: finding.carried_out.units,
    shortfall: finding.shortfall().units,
    offense: finding.breach?.offense,
    rate: finding.breach?.rate,
    penalty: finding.penalty().units,
    interest: finding.interest.units,
  })
}

data Change { id: Few, at: Size, report: Report }
data Payment { interest: Int, penalty: Int }

fn rewritten(rows: [Row], changes: [Change]) -> List<Row> {
  var latest = copy rows
  for change in changes { latest[change.at].sketch.report = change.report }
  latest
}

fn expect_agreement(
  periods: [Reassessed],
  original: [Figures],
  revised: [Figures],
  paid: [Payment],
) {
  expect figures_of(periods.map(period => period.original)) == original
  expect figures_of(periods.map(period => period.revised)) == revised
  for at, period in periods {
    expect period.interest_correction().units == revised[at].interest - paid[at].interest
    expect period.penalty_correction().units == revised[at].penalty - paid[at].penalty
    expect (period.outcome() is :breach | :cleared_breach) == (original[at].shortfall > 0)
    expect (period.outcome() is :breach | :new_breach) == (revised[at].shortfall > 0)
  }

  totals = corrections.totals(periods)
  interest = revised.sum(due => due.interest) - paid.sum(payment => payment.interest)
  penalty = revised.sum(due => due.penalty) - paid.sum(payment => payment.penalty)
  expect totals.interest_correction.units == interest
  expect totals.penalty_correction.units == penalty
  expect totals.net_to_bank.units == interest - penalty
}

// The last `unfiled` periods are left for the steps to file.
test "an account agrees with the model after every step" (
  history: History,
  unfiled: Few,
  steps: List<Step>,
) {
  policy = history.policy()
  rows = history.rows()
  past = history.past()
  original = model(past, rows)
  var filed = max(rows.size - unfiled, 1)
  var real = account_of(history, rows[..filed]), changes = List<Change>()
  var paid = rows.map(row => Payment {
    interest: row.sketch.interest_paid,
    penalty: row.sketch.penalty_paid,
  })

  for step in steps + [:settle] {
    match step {
      :file => if filed < rows.size {
        real.file(policy, rows[filed].filing())
        filed += 1
      } else {
        expect real.file(policy, rows[filed - 1].filing()) fails :out_of_sequence(_)
      }
      :amend(id, period, report) => {
        at = Int(period) % rows.size
        amendment = rows[at].amendment("{id}", report)
        if changes.any(change => change.id == id) {
          expect real.amend(amendment) fails :duplicate_amendment(_)
        } else if at >= filed {
          expect real.amend(amendment) fails :not_filed(_)
        } else {
          real.amend(amendment)
          changes.push(Change { id, at, report })
        }
      }
      :undo(id) => if changes.find_where(change => change.id == id) is some(at) {
        real.undo("{id}")
        _ = changes.remove(at)
      } else {
        expect real.undo("{id}") fails :unknown_amendment(_)
      }
      :settle => {
        real.settle()
        for at, due in model(past, rewritten(rows[..filed], changes)) {
          paid[at] = Payment { interest: due.interest, penalty: due.penalty }
        }
      }
    }

    revised = model(past, rewritten(rows[..filed], changes))
    expect_agreement(real.reassess(), original[..filed], revised, paid[..filed])
  }
}

test "an amendment leaves earlier periods alone, and its undo restores the rest" (
  history: History,
  period: u8,
  report: Report,
) {
  rows = history.rows()
  var real = account_of(history, rows)
  before = real.reassess()
  at = Int(period) % rows.size
  real.amend(rows[at].amendment("a", report))
  expect real.reassess()[..at] == before[..at]
  real.undo("a")
  expect real.reassess() == before
}
