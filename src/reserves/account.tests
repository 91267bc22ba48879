import ./corrections { Totals }
import ./money { Money }
import ./policy { Regime }
import ./samples { day, deposits_of, sample_terms, span, ten_day_policy }

// These deposits require an average of 1,000.
fn filing_of(at: Int, daily: Amount) -> Filing {
  Filing {
    period: day(10 * at),
    deposits: deposits_of(10_000),
    holdings: List.filled(10, daily),
    paid: Paid { interest: 0 },
  }
}

fn account_holding(averages: [Amount]) -> Account {
  var account = Account()
  for at, average in averages { account.file(ten_day_policy(), filing_of(at, average)) }
  account
}

fn amendment_of(id: Str, at: Int, demand: Amount) -> Amendment {
  Amendment { id, period: day(10 * at), deposits: deposits_of(demand) }
}

fn Amendment.on(self, received_day: Int) -> Amendment {
  Amendment { ..self, received: day(received_day) }
}

fn Account.penalties(self) -> List<Amount> { @findings().map(finding => finding.penalty()) }

test "only the average matters, and not any one day" {
  var account = Account()
  holdings: List<Amount> = [0, 0, 0, 0, 0, 0, 0, 0, 0, 10_000]
  account.file(ten_day_policy(), Filing { ..filing_of(3, 0), holdings })
  expect account.findings()[0].breach is none
}

test "a lost surplus makes a later shortfall, which raises the penalty after it" {
  var account = account_holding([1_100, 1_000, 900, 900])
  expect account.penalties() == [0, 0, 0, 1]
  account.amend(amendment_of("a", 0, 11_000))
  expect account.penalties() == [0, 0, 1, 2]
}

test "a lost surplus uses up a later one, and the shortfall lands beyond its own lifetime" {
  var account = account_holding([1_100, 1_100, 900, 900])
  expect account.penalties() == [0, 0, 0, 0]
  account.amend(amendment_of("a", 0, 11_000))
  expect account.penalties() == [0, 0, 0, 1]
}

test "a cleared breach stops counting" {
  var account = account_holding([900, 900, 900])
  expect account.penalties() == [1, 2, 2.5]
  account.amend(amendment_of("a", 0, 9_000))
  expect account.penalties() == [0, 1, 2]
}

test "lower deposits lower the carryover limit, which can make a later breach" {
  var account = account_holding([1_500, 900])
  expect account.findings()[1].breach is none
  account.amend(amendment_of("a", 0, 5_000))
  expect account.reassess()[1].outcome() == :new_breach
  expect account.findings()[1].shortfall() == 500
}

test "an undo after later filings and a settlement reverses what it cost in every period" {
  var account = account_holding([1_100])
  account.amend(amendment_of("a", 0, 11_000))
  account.file(ten_day_policy(), filing_of(1, 900))
  account.file(ten_day_policy(), filing_of(2, 1_000))
  account.amend(amendment_of("b", 2, 11_000))
  account.settle()
  expect account.penalties() == [0, 1, 2]
  account.undo("a")
  expect account.penalties() == [0, 0, 1]
  expect account.reassess().map(period => period.penalty_correction()) == [0, -1, -1]
  expect account.reassess().map(period => period.interest_correction()) == [-0.09, 0, 0]
}

test "the latest amendment is in effect, and they can be undone in any order" {
  var account = account_holding([1_000])
  original = account.findings()
  account.amend(amendment_of("a", 0, 11_000))
  account.amend(amendment_of("b", 0, 12_000))
  account.amend(amendment_of("c", 0, 13_000))
  expect account.penalties() == [3]
  account.undo("b")
  expect account.penalties() == [3]
  account.undo("c")
  expect account.penalties() == [1]
  account.undo("a")
  expect account.findings() == original
}

test "a bad filing is refused, and changes nothing" {
  var account = account_holding([1_000])
  policy = ten_day_policy()
  next = filing_of(1, 1_000)
  expect account.file(policy, Filing { ..next, period: day(11) }) fails :not_in_calendar(_)
  expect account.file(policy, filing_of(each(0, 2), 1_000)) fails :out_of_sequence(_)
  expect account.file(policy, Filing { ..next, holdings: [1] }) fails :wrong_day_count(_, 1)
  expect account.file(policy, Filing { ..next, deposits: Map() }) fails :bad_report(_, _)
  expect account.file(policy, filing_of(1, Money.units(Int.max_value()))) fails :holdings_too_large(
    _
  )
  expect account.findings() == account_holding([1_000]).findings()
}

test "a bad amendment or undo is refused, and changes nothing" {
  var account = account_holding([1_000])
  account.amend(amendment_of("a", 0, 11_000))
  most = Money.units(Int.max_value())
  expect account.amend(amendment_of("a", 0, 1)) fails :duplicate_amendment("a")
  expect account.amend(amendment_of("b", 1, 1)) fails :not_filed(_)
  expect account.amend(Amendment {
    id: "b",
    period: day(0),
    deposits: deposits_of(most, most),
  }) fails :bad_report(_, :too_large)

  expect account.undo("b") fails :unknown_amendment("b")
  expect account.penalties() == [1]
}

test "an amendment is received after its period's last day" {
  var account = account_holding([1_000, 1_000])
  amendment = amendment_of("a", 1, 11_000)
  expect account.amend(amendment.on(each(0, 10, 19))) fails :received_too_soon("a", _)
  account.amend(amendment.on(20))
  expect account.penalties() == [0, 1]
}

test "received dates never fall, even across an undated amendment, but an undone one is forgotten" {
  var account = account_holding([1_000])
  account.amend(amendment_of("a", 0, 11_000).on(30))
  account.amend(amendment_of("b", 0, 12_000).on(30))
  account.amend(amendment_of("c", 0, 13_000))
  early = amendment_of("d", 0, 14_000).on(29)
  expect account.amend(early) fails :received_out_of_order("d", _)
  expect account.penalties() == [3]

  account.undo("a")
  account.undo("b")
  account.amend(early)
  expect account.penalties() == [4]
}

fn Account.totals(self) -> Totals { corrections.totals(@reassess()) }

const nothing_owed = Totals { interest_correction: 0, penalty_correction: 0, net_to_bank: 0 }

test "corrections are measured from what was really paid" {
  var account = Account()
  paid = Paid { interest: 1.25, penalty: 0.4 }
  account.file(ten_day_policy(), Filing { ..filing_of(0, 900), paid })
  expect account.totals()
    == Totals { interest_correction: -0.35, penalty_correction: 0.6, net_to_bank: -0.95 }
}

test "a settled correction isn't asked for again, and an undo reverses it" {
  var account = account_holding([900, 900])
  account.settle()
  expect account.totals() == nothing_owed

  account.amend(amendment_of("a", 0, 8_000))
  expect account.reassess().map(period => period.outcome()) == [:cleared_breach, :breach]
  expect account.totals()
    == Totals { interest_correction: -0.09, penalty_correction: -2.8, net_to_bank: 2.71 }

  account.settle()
  expect account.totals() == nothing_owed

  account.undo("a")
  expect account.totals()
    == Totals { interest_correction: 0.09, penalty_correction: 2.8, net_to_bank: -2.71 }
}

test "a total that doesn't fit is refused" {
  var account = Account()
  paid = Paid { interest: Money.units(Int.max_value()) }
  for at in 0..2 {
    account.file(ten_day_policy(), Filing { ..filing_of(at, 0), paid })
  }

  expect account.totals() fails corrections.TotalTooLarge {}
}

// The bank's first filing is for period `first`, and the `listed` periods are on record.
fn account_listing(listed: [Int], first: Int, averages: [Amount]) -> Account {
  var account = Account.with_recorded_breaches(ten_day_policy(), listed.map(at => day(10 * at)))
  for at, average in averages {
    account.file(ten_day_policy(), filing_of(first + at, average))
  }

  account
}

fn Account.offenses(self) -> List<Int> {
  @findings().map(finding => finding.breach?.offense else 0)
}

test "a recorded breach counts for as long as the lookback reaches it, as filed too" {
  account = account_listing([0], 2, [900, 900, 900])
  expect account.offenses() == [2, 3, 3]
  expect account.penalties() == [2, 2.5, 2.5]
  expect account.reassess().all(period => period.original == period.revised)
  expect account_listing([0], 4, [900]).offenses() == [1]
}

test "no period counts twice, and none counts for itself or an earlier one" {
  expect account_listing([5, 2, 1, 3, 1, 2], 2, [900, 900]).offenses() == [2, 3]
}

test "a recorded breach that an amendment clears stops counting, until that's undone" {
  var account = account_listing([0, 1], 1, [900, 900])
  account.amend(amendment_of("a", 1, 9_000))
  expect account.offenses() == [0, 2]
  expect account.reassess()[1].original.breach?.offense == 3
  account.undo("a")
  expect account.offenses() == [2, 3]
}

test "a recorded breach that an amendment revealed counts only while it stands" {
  var account = account_listing([0], 0, [1_000, 900])
  expect account.offenses() == [0, 1]
  account.amend(amendment_of("a", 0, 11_000))
  expect account.offenses() == [1, 2]
  account.amend(amendment_of("b", 0, 10_000))
  expect account.offenses() == [0, 1]
}

test "a recorded breach has to be on a period's first day" {
  bad = day(each(-10, 1, 9, 60))
  expect Account.with_recorded_breaches(ten_day_policy(), [
    day(0),
    bad,
  ]) fails :breach_not_in_calendar(_)
}

test "the first filing's policy says how far back a recorded breach is, so it has to have it" {
  var account = account_listing([1], 0, [])
  shorter = Policy([Regime { terms: sample_terms(), periods: [span(40, 10), span(50, 10)] }])
  expect account.file(shorter, filing_of(4, 900)) fails :breach_not_in_calendar(_)

  periods = List.filled_by(9, at => span(10 * (at - 4), 10))
  account.file(Policy([Regime { terms: sample_terms(), periods }]), filing_of(3, 900))
  account.file(shorter, filing_of(4, 900))
  account.file(shorter, filing_of(5, 900))
  expect account.offenses() == [2, 3, 3]
}

test "only the next period is warned of, from the day after it ends" {
  (account, start) = each(
    (Account(), 0),
    (account_holding([1_000, 1_000]), 20),
    (account_listing([], 3, [1_000]), 40),
  )
  expect account.statement_warnings(ten_day_policy(), day(each(-1, start + 9))) == []
  expect account.statement_warnings(ten_day_policy(), day(each(start + 10, 999)))
    == [:unfiled_period(day(start))]
}

test "a missing filing is looked for in the policy that's given" {
  account = account_listing([], 5, [1_000])
  expect account.statement_warnings(each(ten_day_policy(), Policy([])), day(999)) == []

  newer = Policy([Regime { terms: sample_terms(), periods: [span(70, 10), span(80, 10)] }])
  expect account.statement_warnings(newer, day(999)) == [:unfiled_period(day(70))]
}

fn might_be_covered(periods: [Int]) -> List<Warning> {
  periods.map(at => Warning.might_be_covered(day(10 * at)))
}

test "a breach is warned of if an unfiled period that isn't on record could carry into it" {
  short: List<Amount> = [900, 900, 900]
  expect account_listing([], 0, short).warnings() == []
  expect account_listing([], 2, short).warnings() == might_be_covered([2, 3])
  expect account_listing([1], 2, short).warnings() == might_be_covered([2])
  expect account_listing([0, 1], 2, short).warnings() == []
}

test "an unknown surplus reaches as far as its own period's terms allow" {
  terms = sample_terms()
  policy = Policy([
    Regime { terms: Terms { ..terms, carry_periods: 4 }, periods: [span(0, 10)] },
    Regime { terms: Terms { ..terms, carry_periods: 9, carry_limit: 0 }, periods: [span(10, 10)] },
    Regime { terms: Terms { ..terms, carry_periods: 0 }, periods: [span(20, 10), span(30, 10)] },
  ])
  var account = Account()
  account.file(policy, filing_of(3, 900))

  // A later filing's policy has no say about the periods before the first.
  for at in 4..6 { account.file(ten_day_policy(), filing_of(at, 900)) }
  expect account.warnings() == might_be_covered([3, 4])
}

test "warnings follow amendments and undos, and a statement's only what counts on its date" {
  var account = account_listing([], 4, [900, 1_000])
  account.amend(amendment_of("a", 5, 11_000).on(70))
  expect account.warnings() == might_be_covered([4, 5])
  expect account.statement_warnings(ten_day_policy(), day(49)) == []
  expect account.statement_warnings(ten_day_policy(), day(each(50, 69))) == might_be_covered([4])
  expect account.statement_warnings(ten_day_policy(), day(70)) == might_be_covered([4, 5])

  account.amend(amendment_of("b", 4, 9_000))
  expect account.warnings() == might_be_covered([5])
  expect account.statement_warnings(ten_day_policy(), day(70)) fails :undated_amendments(["b"])

  account.undo("a")
  expect account.warnings() == []
}

test "a listed period is warned of only while it's filed and compliant" {
  var account = account_listing([0, 1, 2], 1, [900])
  expect account.warnings() == []
  account.amend(amendment_of("a", 1, 9_000).on(21))
  expect account.warnings() == [:recorded_but_compliant(day(10))]
  expect account.statement_warnings(ten_day_policy(), day(20)) == []
  account.undo("a")
  expect account.warnings() == []
}

test "warnings come by kind, and then oldest first" {
  account = account_listing([3, 1, 3], 1, [1_000, 900, 1_000])
  expect account.statement_warnings(ten_day_policy(), day(50)) == [
    :unfiled_period(day(40)),
    :might_be_covered(day(20)),
    :recorded_but_compliant(day(10)),
    :recorded_but_compliant(day(30)),
  ]
}
