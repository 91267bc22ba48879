// The terms that the claims on `assess` use. They repeat the rules without calling the code, so
// that one slip can't change both.
part of assessment

// The cents of one period's surplus that all of these periods used.
spec fn spent(findings: [Finding], from: Int) -> Int {
  findings.sum(finding => drawn(finding.draws, from))
}

spec fn may_use(history: [Position], at: Int, from: Int) -> Bool {
  0 <= from < at and from < history.size and at - from <= history[from].terms.carry_periods
}

spec fn nothing_withheld(history: [Position], findings: [Finding], at: Int) -> Bool {
  if 0 <= at < findings.size and findings[at].breach is not none {
    every from in 0..at {
      if may_use(history, at, from) {
        spent(findings[..at + 1], from) == findings[from].carried_out.units
      }
    }
  } else {
    true
  }
}

// A period draws on a surplus only once each usable one that goes before it is used up.
spec fn spends_in_order(history: [Position], findings: [Finding], at: Int) -> Bool {
  finding = findings.get(at) else return true
  every draw in finding.draws {
    every from in 0..at {
      if may_use(history, at, from) and goes_first(history, from, draw.from) {
        spent(findings[..at + 1], from) == findings[from].carried_out.units
      }
    }
  }
}

spec fn goes_first(history: [Position], one: Int, other: Int) -> Bool {
  one_ends = one + (history.get(one)?.terms.carry_periods else 0)
  other_ends = other + (history.get(other)?.terms.carry_periods else 0)
  one_ends < other_ends or (one_ends == other_ends and one < other)
}

spec fn is_fair(finding: Finding, position: Position, earlier: [Finding]) -> Bool {
  terms = position.terms.value
  finding.period == position.period
    and finding.required == position.required
    and finding.held == position.held
    and is_balanced(finding)
    and carries_within_limit(finding, terms)
    and earns_its_interest(finding, terms)
    and pays_by_the_scale(finding, position, earlier)
}

// Carried surplus and the shortfall make up exactly what wasn't held, so a bank that held enough
// neither uses a surplus nor is in breach.
spec fn is_balanced(finding: Finding) -> Bool {
  carried_in = finding.draws.sum(draw => draw.amount.units)
  missing = max(finding.required.units - finding.held.units, 0) - carried_in
  match finding.breach {
    some(breach) => missing > 0 and breach.shortfall.units == missing
    none => missing == 0
  }
}

spec fn carries_within_limit(finding: Finding, terms: Terms) -> Bool {
  surplus = max(finding.held.units - finding.required.units, 0)
  limit = finding.required.units * terms.carry_limit.units / rate_units
  finding.carried_out.units == min(surplus, limit)
}

spec fn earns_its_interest(finding: Finding, terms: Terms) -> Bool {
  excess = max(finding.held.units - finding.required.units, 0)
  earned = (finding.held.units - excess) * terms.required_interest.units
    + excess * terms.excess_interest.units
  is_nearest(finding.interest, earned, rate_units * terms.days_in_year)
}

spec fn pays_by_the_scale(finding: Finding, position: Position, earlier: [Finding]) -> Bool {
  breach = finding.breach else return true
  terms = position.terms.value
  recent = earlier[max(earlier.size - terms.lookback_periods, 0)..]
  charged = breach.shortfall.units * breach.rate.units
  breach.offense == 1 + position.prior_breaches + recent.count(other => other.breach is not none)
    and breach.rate == terms.penalty_scale[min(breach.offense, terms.penalty_scale.size) - 1]
    and is_nearest(breach.penalty, charged, rate_units * terms.days_in_year)
}

spec fn is_plausible(finding: Finding, terms: Terms) -> Bool {
  finding.interest.units <= money.rounded(finding.held.units, terms.days_in_year)
    and if finding.breach is some(breach) {
      breach.penalty.units <= money.rounded(breach.shortfall.units, terms.days_in_year)
    } else {
      true
    }
}

// A finding depends on nothing that comes after its period.
pub proof fn later_periods_are_ignored(one: [Position], other: [Position], count: Size) {
  require count <= one.size, count <= other.size
  require every at in 0..count { identical(one[at], other[at]) }
  require assess(one) returns _, assess(other) returns _

  claim assess(one)[..count] == assess(other)[..count]

  runs_agree(one, other, count)
  findings_are_kept(one, count, one.size)
  findings_are_kept(other, count, other.size)
}

proof fn runs_agree(one: [Position], other: [Position], count: Size) {
  require count <= one.size, count <= other.size
  require every at in 0..count { identical(one[at], other[at]) }
  require assess.given(one).reaches(count), assess.given(other).reaches(count)

  claim identical(
    assess.given(one).after(count).findings,
    assess.given(other).after(count).findings,
  )
  claim identical(
    assess.given(one).after(count).carryover,
    assess.given(other).after(count).carryover,
  )

  if count > 0 { runs_agree(one, other, count - 1) }
}

proof fn findings_are_kept(history: [Position], count: Size, later: Size) {
  require count <= later, assess.given(history).reaches(later)

  claim assess.given(history).after(later).findings.size == later
  claim assess.given(history).after(later).findings[..count]
    == assess.given(history).after(count).findings

  if later > 0 { findings_are_kept(history, min(count, later - 1), later - 1) }
}

pub spec fn Position.differs_only_in_priors(self, other: Position) -> Bool {
  identical(self, Position { ..other, prior_breaches: @prior_breaches })
}

// Only a breach's offense number, rate and penalty may differ.
pub spec fn Finding.differs_only_in_offense(self, other: Finding) -> Bool {
  self == Finding { ..other, breach: @breach } and @breach?.shortfall == other.breach?.shortfall
}

// The breaches from before the first filing that a period reaches change only its own offense.
pub proof fn priors_change_only_offenses(one: [Position], other: [Position], at: Size) {
  require one.size == other.size, at < one.size
  require every each in 0..one.size { one[each].differs_only_in_priors(other[each]) }
  require assess(one) returns _, assess(other) returns _

  claim assess(one)[at].differs_only_in_offense(assess(other)[at])
  claim if one[at].prior_breaches == other[at].prior_breaches {
    assess(one)[at] == assess(other)[at]
  }

  findings_differ_only_in_offenses(one, other)
  if one[at].prior_breaches == other[at].prior_breaches {
    fair_offenses_agree(one[at], assess(one)[..at + 1], assess(other)[..at + 1], at)
  }
}

spec fn differ_only_in_offenses(ones: [Finding], others: [Finding]) -> Bool {
  ones.size == others.size
    and every at in 0..ones.size { ones[at].differs_only_in_offense(others[at]) }
}

proof fn fair_offenses_agree(position: Position, ones: [Finding], others: [Finding], at: Size) {
  require differ_only_in_offenses(ones, others), at < ones.size
  require is_fair(ones[at], position, ones[..at]), is_fair(others[at], position, others[..at])

  claim ones[at] == others[at]

  from = max(at - position.terms.lookback_periods, 0)
  prove ones[..at][from..].map(finding => finding.breach is not none)
    == others[..at][from..].map(finding => finding.breach is not none)
}

proof fn findings_differ_only_in_offenses(one: [Position], other: [Position]) {
  require one.size == other.size
  require every at in 0..one.size { one[at].differs_only_in_priors(other[at]) }
  require assess(one) returns _, assess(other) returns _

  claim differ_only_in_offenses(assess(one), assess(other))

  prove every at in 0..one.size { assess(one)[at].draws == assess(other)[at].draws } by {
    runs_draw_alike(one, other, at + 1)
    findings_are_kept(one, at + 1, one.size)
    findings_are_kept(other, at + 1, other.size)
  }
}

proof fn runs_draw_alike(one: [Position], other: [Position], count: Size) {
  require count <= one.size, count <= other.size
  require every at in 0..count { one[at].differs_only_in_priors(other[at]) }
  require assess.given(one).reaches(count), assess.given(other).reaches(count)

  claim identical(
    assess.given(one).after(count).carryover,
    assess.given(other).after(count).carryover,
  )
  claim identical(
    assess.given(one).after(count).findings.last()?.draws,
    assess.given(other).after(count).findings.last()?.draws,
  )

  if count > 0 { runs_draw_alike(one, other, count - 1) }
}
