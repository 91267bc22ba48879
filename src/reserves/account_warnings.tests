import ./policy { Regime }
import ./samples {
  account_holding, amendment_of, day, filing_of, sample_terms, span, ten_day_policy,
}

fn might_be_covered(periods: [Int]) -> List<Warning> {
  periods.map(at => Warning.might_be_covered(day(10 * at)))
}

test "only the next period is warned of, from the day after it ends" {
  (account, start) = each(
    (Account(), 0),
    (account_holding([1_000, 1_000]), 20),
    (account_holding([1_000], first: 3), 40),
  )
  expect account.statement_warnings(ten_day_policy(), day(each(-1, start + 9))) == []
  expect account.statement_warnings(ten_day_policy(), day(each(start + 10, 999)))
    == [:unfiled_period(day(start))]
}

test "a missing filing is looked for in the policy that's given" {
  account = account_holding([1_000], first: 5)
  expect account.statement_warnings(each(ten_day_policy(), Policy([])), day(999)) == []

  newer = Policy([Regime { terms: sample_terms(), periods: [span(70, 10), span(80, 10)] }])
  expect account.statement_warnings(newer, day(999)) == [:unfiled_period(day(70))]
}

test "a breach is warned of if an unfiled period that isn't on record could carry into it" {
  short: List<Amount> = [900, 900, 900]
  expect account_holding(short).warnings() == []
  expect account_holding(short, first: 2).warnings() == might_be_covered([2, 3])
  expect account_holding(short, first: 2, recorded: [1]).warnings() == might_be_covered([2])
  expect account_holding(short, first: 2, recorded: [0, 1]).warnings() == []
}

test "an unknown surplus reaches as far as its own period's terms allow" {
  terms = sample_terms()
  policy = Policy([
    Regime { terms: Terms { ..terms, carry_periods: 4 }, periods: [span(0, 10)] },
    Regime { terms: Terms { ..terms, carry_periods: 9, carry_limit: 0 }, periods: [span(10, 10)] },
    Regime { terms: Terms { ..terms, carry_periods: 0 }, periods: [span(20, 10), span(30, 10)] },
  ])
  var account = Account()
  account.file(policy, filing_of(3, 900))

  // A later filing's policy has no say about the periods before the first.
  for at in 4..6 { account.file(ten_day_policy(), filing_of(at, 900)) }
  expect account.warnings() == might_be_covered([3, 4])
}

test "warnings follow amendments and undos, and a statement's only what counts on its date" {
  var account = account_holding([900, 1_000], first: 4)
  account.amend(amendment_of("a", 5, 11_000, received_day: 70))
  expect account.warnings() == might_be_covered([4, 5])
  expect account.statement_warnings(ten_day_policy(), day(49)) == []
  expect account.statement_warnings(ten_day_policy(), day(each(50, 69))) == might_be_covered([4])
  expect account.statement_warnings(ten_day_policy(), day(70)) == might_be_covered([4, 5])

  account.amend(amendment_of("b", 4, 9_000))
  expect account.warnings() == might_be_covered([5])
  expect account.statement_warnings(ten_day_policy(), day(70)) fails :undated_amendments(["b"])

  account.undo("a")
  expect account.warnings() == []
}

test "a listed period is warned of only while it's filed and compliant" {
  var account = account_holding([900], first: 1, recorded: [0, 1, 2])
  expect account.warnings() == []
  account.amend(amendment_of("a", 1, 9_000, received_day: 21))
  expect account.warnings() == [:recorded_but_compliant(day(10))]
  expect account.statement_warnings(ten_day_policy(), day(20)) == []
  account.undo("a")
  expect account.warnings() == []
}

test "warnings come by kind, and then oldest first" {
  account = account_holding([1_000, 900, 1_000], first: 1, recorded: [3, 1, 3])
  expect account.statement_warnings(ten_day_policy(), day(50)) == [
    :unfiled_period(day(40)),
    :might_be_covered(day(20)),
    :recorded_but_compliant(day(10)),
    :recorded_but_compliant(day(30)),
  ]
}
