// Judges a bank's history from its first period to its last. Findings depend on nothing but the
// positions, so a corrected history is judged just as if it had been reported that way at first.
part assessment_rules

import ./carryover { Carryover, Draw, drawn }
import ./money { Amount, AnnualRate, Money, MoneyDays, Volume, is_nearest, rate_units }
import ./policy { Period, Terms }

// What a bank had to hold in a period, and what it held.
pub data Position {
  period: Period,
  terms: Frozen<Terms>,
  required: Volume,
  held: Volume,
  prior_breaches: Size,  // The breaches in its lookback that come before the first position.
}

pub data Breach {
  shortfall: Volume,  // What's still missing after carried surplus.
  offense: Int,       // 1 for a first offense, 2 for a second and so on.
  rate: AnnualRate,
  penalty: Amount,
}

pub data Finding {
  period: Period,
  required: Volume,
  held: Volume,
  draws: List<Draw>,  // The earlier surplus that this period used.
  carried_out: Volume,
  breach: Breach?,
  interest: Amount,
}

pub fn Finding.penalty(self) -> Amount { @breach?.penalty else 0 }
pub fn Finding.shortfall(self) -> Volume { @breach?.shortfall else 0 }
pub fn Finding.carried_in(self) -> MoneyDays { @draws.sum(draw => draw.amount) }

pub fn Finding.average_required(self) -> Money {
  claim is_nearest(result, @required.units, @period.days())

  daily_average(@required, @period)
}

pub fn Finding.average_held(self) -> Money {
  claim is_nearest(result, @held.units, @period.days())

  daily_average(@held, @period)
}

// This is only for display.
fn daily_average(total: Volume, period: Period) -> Money {
  Money.units(total.div(period.days(), :half_up).units)
}

// Returns a finding for each position. They have to be consecutive periods, in order.
pub fn assess(history: [Position]) -> List<Finding> {
  claim result.size == history.size

  // A carried surplus is used once.
  claim every from in 0..result.size { spent(result, from) <= result[from].carried_out.units }

  // It's used only after it was earned, and within its allowed periods.
  claim every at in 0..result.size {
    every draw in result[at].draws { may_use(history, at, draw.from) }
  }

  // A period is named as a source only if it gave something.
  claim every finding in result { finding.draws.all(draw => draw.amount > 0) }

  // No period is in breach while any surplus that it could use is left.
  claim every at in 0..result.size { nothing_withheld(history, result, at) }

  // What lapses soonest is spent first, and then the oldest.
  claim every at in 0..result.size { spends_in_order(history, result, at) }

  // Each period's figures follow from its position, and its offense from these same findings.
  claim every at in 0..result.size { is_fair(result[at], history[at], result[..at]) }

  // No terms can make interest or a penalty more than 100% a year of what it's on.
  claim every at in 0..result.size { is_plausible(result[at], history[at].terms.value) }

  var findings = List<Finding>(), carryover = Carryover()
  for at, position in history {
    invariant findings.size == at
    invariant every from: Int {
      spent(findings, from) + carryover.left_of(from)
        <= if 0 <= from < at { findings[from].carried_out.units } else { 0 }
    }

    invariant every lot in carryover.lots {
      lot.from < at and lot.usable_through == lot.from + history[lot.from].terms.carry_periods
    }

    invariant every from in 0..at {
      if may_use(history, at, from) {
        spent(findings, from) + carryover.left_of(from) == findings[from].carried_out.units
      }
    }

    invariant every done in 0..at {
      every draw in findings[done].draws { may_use(history, done, draw.from) }
    }

    invariant every done in 0..at { nothing_withheld(history, findings, done) }
    invariant every done in 0..at { spends_in_order(history, findings, done) }
    invariant every done in 0..at { is_fair(findings[done], history[done], findings[..done]) }

    draws = carryover.draw(at, position.deficit())
    prove every draw in draws {
      every from in 0..at {
        if goes_first(history, from, draw.from) { carryover.left_of(from) == 0 }
      }
    }

    finding = judge(position, draws, findings)
    carryover.add(at, finding.carried_out, position.terms.carry_periods)
    findings.push(finding)
  }

  findings
}

fn judge(position: Position, take draws: List<Draw>, earlier: [Finding]) -> Finding {
  proved require draws.sum(draw => draw.amount.units) <= position.deficit().units

  claim result.draws == old draws
  claim is_fair(result, position, earlier)

  shortfall = position.deficit() - draws.sum(draw => draw.amount)
  Finding {
    period: position.period,
    required: position.required,
    held: position.held,
    draws,
    carried_out: position.carried_out(),
    breach: if shortfall > 0 { breach_of(shortfall, position, earlier) } else { none },
    interest: position.interest(),
  }
}

fn Position.deficit(self) -> Volume { max(@required - @held, 0) }
fn Position.surplus(self) -> Volume { max(@held - @required, 0) }

// Only what was held in this period counts, so a surplus that was carried in is never renewed.
fn Position.carried_out(self) -> Volume {
  limit = @required.mul(@terms.carry_limit, :down) else panic("a share fits if the whole does")
  min(@surplus(), limit)
}

// A carried surplus earns interest in the period that it was held, and not again when it's used.
fn Position.interest(self) -> Amount {
  on_required = i128(min(@held, @required).units) * @terms.required_interest.units
  on_excess = i128(@surplus().units) * @terms.excess_interest.units
  at_annual_rate(on_required + on_excess, @terms.value)
}

fn breach_of(shortfall: Volume, position: Position, earlier: [Finding]) -> Breach {
  terms = position.terms.value
  repeats = position.prior_breaches
    + earlier.last_items(terms.lookback_periods).count(finding => finding.breach is not none)
  rate = terms.penalty_scale[min(repeats, terms.penalty_scale.size - 1)]
  penalty = at_annual_rate(i128(shortfall.units) * rate.units, terms)
  Breach { shortfall, offense: repeats + 1, rate, penalty }
}

// Turns money-days times an annual rate, both in their units, into money.
fn at_annual_rate(product: i128, terms: Terms) -> Amount {
  money.nearest_cent(product, rate_units * terms.days_in_year)
    else panic("an AnnualRate is at most 100% a year")
}
