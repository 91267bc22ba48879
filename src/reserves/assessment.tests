import ./samples { sample_terms, span }

// Ten-day periods that each require 10,000 money-days, and so can carry out 1,000.
fn holding(held: [Volume], terms: Terms = sample_terms()) -> List<Position> {
  List.filled_by(held.size, at => Position {
    period: span(10 * at, 10),
    terms: Frozen.of(terms),
    required: 10_000,
    held: held[at],
    prior_breaches: 0,
  })
}

fn shortfalls(history: [Position]) -> List<Volume> { assess(history).map(f => f.shortfall()) }
fn penalties(history: [Position]) -> List<Amount> { assess(history).map(f => f.penalty()) }

test "holding exactly enough complies, and a cent less for a day doesn't" {
  expect assess(holding([10_000]))[0].breach is none
  expect assess(holding([9_999.99]))[0].breach
    == Breach { shortfall: 0.01, offense: 1, rate: 0.36, penalty: 0 }
}

test "an average holding is shown to the nearest cent, and a half goes up" {
  findings = assess(holding([10_000.04, 10_000.05, 10_000.06, 10_000.15]))
  expect findings.map(f => f.average_held()) == [1_000, 1_000.01, 1_000.01, 1_000.02]
}

test "an average that rounds up to the requirement is still a breach" {
  finding = assess(holding([9_999.95]))[0]
  expect finding.average_held() == finding.average_required()
  expect finding.shortfall() == 0.05
}

test "a surplus is carried up to the limit" {
  expect shortfalls(holding([10_400, 8_000])) == [0, 1_600]
  expect shortfalls(holding([15_000, 8_000])) == [0, 1_000]
}

test "the limit is rounded down" {
  position = Position { ..holding([1])[0], required: 0.19 }
  expect assess([position])[0].carried_out == 0.01
}

test "a surplus covers neither an earlier deficit nor one that comes too late" {
  expect shortfalls(holding([9_500, 11_000])) == [500, 0]
  expect shortfalls(holding([11_000, 10_000, 9_500, 9_500])) == [0, 0, 0, 500]
  expect shortfalls(holding([11_000, 9_500], Terms { ..sample_terms(), carry_periods: 0 }))
    == [0, 500]
}

test "a surplus keeps the lifetime that it was earned with" {
  var history = holding([11_000, 9_900, 9_900, 9_900])
  for edit position in history[1..] {
    position.terms = Frozen.of(Terms { ..sample_terms(), carry_periods: 9 })
  }

  expect shortfalls(history) == [0, 0, 0, 100]
}

test "penalties climb the scale, and stay at its top" {
  expect penalties(holding([9_000, 9_000, 9_000, 9_000])) == [1, 2, 2.5, 2.5]
}

test "only breaches within the lookback count, and a covered deficit isn't one" {
  expect penalties(holding([9_000, 10_000, 10_000, 9_000])) == [1, 0, 0, 2]
  expect penalties(holding([9_000, 10_000, 10_000, 10_000, 9_000])) == [1, 0, 0, 0, 1]
  expect penalties(holding([11_000, 9_000, 9_000])) == [0, 0, 1]
}

test "interest is paid on what was held, with the excess at its own rate" {
  expect assess(holding([11_000, 9_000])).map(f => f.interest) == [1.01, 0.9]
}

test "the largest balances fit at the highest rates" {
  most = MoneyDays.units(Int.max_value())
  terms = Terms { ..sample_terms(), penalty_scale: [1], excess_interest: 1 }
  position = holding([0], terms)[0]
  one_day = most.units / 360
  expect assess([Position { ..position, required: most }])[0].penalty().units == one_day
  expect assess([Position { ..position, required: 0, held: most }])[0].interest.units == one_day
}
