import ./money { Money }
import ./samples { day, deposits_of, sample_terms, span }

test "each category is weighed by its ratio, and the total is rounded once" {
  expect sample_terms().requirement(deposits_of(1000, 400)) == 120
  expect sample_terms().requirement(deposits_of(0.03, 0.04)) == 0.01  // 0.3 and 0.2 of a cent
  expect sample_terms().requirement(deposits_of(0.03, 0.03)) == 0
}

test "a report lists exactly the categories that have ratios" {
  var deposits = deposits_of(1000)
  deposits["tmie"] = 5
  expect sample_terms().requirement(deposits) fails :unknown_category("tmie")
  expect sample_terms().requirement(Map.of_pairs([("demand", 1)])) fails :missing_category("time")
}

test "a requirement that doesn't fit is refused" {
  terms = Terms { ..sample_terms(), ratios: Map.of_pairs([("demand", 1), ("time", 1)]) }
  most = Money.units(Int.max_value())
  expect terms.requirement(deposits_of(most)) == most
  expect terms.requirement(deposits_of(most, 0.01)) fails :too_large
}

test "a period has the terms of its regime" {
  policy = Policy([
    Regime { terms: sample_terms(), periods: [span(0, 14)] },
    Regime { terms: Terms { ..sample_terms(), carry_periods: 5 }, periods: [span(14, 7)] },
  ])
  expect policy.period_starting(day(0))?.terms.carry_periods == 2
  expect policy.period_starting(day(14))?.terms.carry_periods == 5
  expect policy.period_starting(day(14))?.period.days() == 7
  expect policy.period_starting(day(1)) is none
}

test "a period's days include a leap day, and run to the last date" {
  (start, end, days) = each(
    ("2028-02-28", "2028-03-01", 3),
    ("2100-02-28", "2100-03-01", 2),
    ("2026-12-31", "2027-01-01", 2),
    ("9999-12-31", "9999-12-31", 1),
  )
  period = Period {
    start: Date.parse(start) else panic("a valid date"),
    end: Date.parse(end) else panic("a valid date"),
  }

  expect period.days() == days
}

test "a calendar has no gaps, overlaps or periods out of order" {
  start = each(15, 13, 0, -14)
  expect Policy([
    Regime { terms: sample_terms(), periods: [span(0, 14), span(start, 14)] },
  ]) fails BrokenCalendar { .. }
}

expect PenaltyScale.of([]) is none
expect PenaltyScale.of([0.2, 0.1]) is none
expect PenaltyScale.of([0.1, 0.1]) is not none
