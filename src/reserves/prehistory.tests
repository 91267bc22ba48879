import ./policy { Regime }
import ./samples {
  account_holding, amendment_of, day, filing_of, sample_terms, span, ten_day_policy,
}

fn Account.offenses(self) -> List<Int> {
  @findings().map(finding => finding.breach?.offense else 0)
}

test "a recorded breach counts for as long as the lookback reaches it, as filed too" {
  account = account_holding([900, 900, 900], first: 2, recorded: [0])
  expect account.offenses() == [2, 3, 3]
  expect account.findings().map(finding => finding.penalty()) == [2, 2.5, 2.5]
  expect account.reassess().all(period => period.original == period.revised)
  expect account_holding([900], first: 4, recorded: [0]).offenses() == [1]
}

test "no period counts twice, and none counts for itself or an earlier one" {
  expect account_holding([900, 900], first: 2, recorded: [5, 2, 1, 3, 1, 2]).offenses() == [2, 3]
}

test "a recorded breach that an amendment clears stops counting, until that's undone" {
  var account = account_holding([900, 900], first: 1, recorded: [0, 1])
  account.amend(amendment_of("a", 1, 9_000))
  expect account.offenses() == [0, 2]
  expect account.reassess()[1].original.breach?.offense == 3
  account.undo("a")
  expect account.offenses() == [2, 3]
}

test "a recorded breach that an amendment revealed counts only while it stands" {
  var account = account_holding([1_000, 900], recorded: [0])
  expect account.offenses() == [0, 1]
  account.amend(amendment_of("a", 0, 11_000))
  expect account.offenses() == [1, 2]
  account.amend(amendment_of("b", 0, 10_000))
  expect account.offenses() == [0, 1]
}

test "a recorded breach has to be on a period's first day" {
  bad = day(each(-10, 1, 9, 60))
  expect Account.with_recorded_breaches(ten_day_policy(), [
    day(0),
    bad,
  ]) fails :breach_not_in_calendar(_)
}

test "the first filing's policy says how far back a recorded breach is, so it has to have it" {
  var account = account_holding([], recorded: [1])
  shorter = Policy([Regime { terms: sample_terms(), periods: [span(40, 10), span(50, 10)] }])
  expect account.file(shorter, filing_of(4, 900)) fails :breach_not_in_calendar(_)

  periods = List.filled_by(9, at => span(10 * (at - 4), 10))
  account.file(Policy([Regime { terms: sample_terms(), periods }]), filing_of(3, 900))
  account.file(shorter, filing_of(4, 900))
  account.file(shorter, filing_of(5, 900))
  expect account.offenses() == [2, 3, 3]
}
