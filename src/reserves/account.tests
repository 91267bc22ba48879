import ./corrections { Totals }
import ./money { Money }
import ./samples { account_holding, amendment_of, day, deposits_of, filing_of, ten_day_policy }

fn Account.penalties(self) -> List<Amount> { @findings().map(finding => finding.penalty()) }

fn Account.totals(self) -> Totals { corrections.totals(@reassess()) }

const nothing_owed = Totals { interest_correction: 0, penalty_correction: 0, net_to_bank: 0 }

test "only the average matters, and not any one day" {
  var account = Account()
  holdings: List<Amount> = [0, 0, 0, 0, 0, 0, 0, 0, 0, 10_000]
  account.file(ten_day_policy(), Filing { ..filing_of(3, 0), holdings })
  expect account.findings()[0].breach is none
}

test "a lost surplus makes a later shortfall, which raises the penalty after it" {
  var account = account_holding([1_100, 1_000, 900, 900])
  expect account.penalties() == [0, 0, 0, 1]
  account.amend(amendment_of("a", 0, 11_000))
  expect account.penalties() == [0, 0, 1, 2]
}

test "a lost surplus uses up a later one, and the shortfall lands beyond its own lifetime" {
  var account = account_holding([1_100, 1_100, 900, 900])
  expect account.penalties() == [0, 0, 0, 0]
  account.amend(amendment_of("a", 0, 11_000))
  expect account.penalties() == [0, 0, 0, 1]
}

test "a cleared breach stops counting" {
  var account = account_holding([900, 900, 900])
  expect account.penalties() == [1, 2, 2.5]
  account.amend(amendment_of("a", 0, 9_000))
  expect account.penalties() == [0, 1, 2]
}

test "lower deposits lower the carryover limit, which can make a later breach" {
  var account = account_holding([1_500, 900])
  expect account.findings()[1].breach is none
  account.amend(amendment_of("a", 0, 5_000))
  expect account.reassess()[1].outcome() == :new_breach
  expect account.findings()[1].shortfall() == 500
}

test "an undo after later filings and a settlement reverses what it cost in every period" {
  var account = account_holding([1_100])
  account.amend(amendment_of("a", 0, 11_000))
  account.file(ten_day_policy(), filing_of(1, 900))
  account.file(ten_day_policy(), filing_of(2, 1_000))
  account.amend(amendment_of("b", 2, 11_000))
  account.settle()
  expect account.penalties() == [0, 1, 2]
  account.undo("a")
  expect account.penalties() == [0, 0, 1]
  expect account.reassess().map(period => period.penalty_correction()) == [0, -1, -1]
  expect account.reassess().map(period => period.interest_correction()) == [-0.09, 0, 0]
}

test "the latest amendment is in effect, and they can be undone in any order" {
  var account = account_holding([1_000])
  original = account.findings()
  account.amend(amendment_of("a", 0, 11_000))
  account.amend(amendment_of("b", 0, 12_000))
  account.amend(amendment_of("c", 0, 13_000))
  expect account.penalties() == [3]
  account.undo("b")
  expect account.penalties() == [3]
  account.undo("c")
  expect account.penalties() == [1]
  account.undo("a")
  expect account.findings() == original
}

test "a bad filing is refused, and changes nothing" {
  var account = account_holding([1_000])
  policy = ten_day_policy()
  next = filing_of(1, 1_000)
  expect account.file(policy, Filing { ..next, period: day(11) }) fails :not_in_calendar(_)
  expect account.file(policy, filing_of(each(0, 2), 1_000)) fails :out_of_sequence(_)
  expect account.file(policy, Filing { ..next, holdings: [1] }) fails :wrong_day_count(_, 1)
  expect account.file(policy, Filing { ..next, deposits: Map() }) fails :bad_report(_, _)
  expect account.file(policy, filing_of(1, Money.units(Int.max_value()))) fails :holdings_too_large(
    _
  )
  expect account.findings() == account_holding([1_000]).findings()
}

test "a bad amendment or undo is refused, and changes nothing" {
  var account = account_holding([1_000])
  account.amend(amendment_of("a", 0, 11_000))
  most = Money.units(Int.max_value())
  expect account.amend(amendment_of("a", 0, 1)) fails :duplicate_amendment("a")
  expect account.amend(amendment_of("b", 1, 1)) fails :not_filed(_)
  expect account.amend(Amendment {
    id: "b",
    period: day(0),
    deposits: deposits_of(most, most),
  }) fails :bad_report(_, :too_large)

  expect account.undo("b") fails :unknown_amendment("b")
  expect account.penalties() == [1]
}

test "an amendment is received after its period's last day" {
  var account = account_holding([1_000, 1_000])
  too_soon = amendment_of("a", 1, 11_000, received_day: each(0, 10, 19))
  expect account.amend(too_soon) fails :received_too_soon("a", _)
  account.amend(amendment_of("a", 1, 11_000, received_day: 20))
  expect account.penalties() == [0, 1]
}

test "received dates never fall, even across an undated amendment, but an undone one is forgotten" {
  var account = account_holding([1_000])
  account.amend(amendment_of("a", 0, 11_000, received_day: 30))
  account.amend(amendment_of("b", 0, 12_000, received_day: 30))
  account.amend(amendment_of("c", 0, 13_000))
  early = amendment_of("d", 0, 14_000, received_day: 29)
  expect account.amend(early) fails :received_out_of_order("d", _)
  expect account.penalties() == [3]

  account.undo("a")
  account.undo("b")
  account.amend(early)
  expect account.penalties() == [4]
}

test "corrections are measured from what was really paid" {
  var account = Account()
  paid = Paid { interest: 1.25, penalty: 0.4 }
  account.file(ten_day_policy(), Filing { ..filing_of(0, 900), paid })
  expect account.totals()
    == Totals { interest_correction: -0.35, penalty_correction: 0.6, net_to_bank: -0.95 }
}

test "a settled correction isn't asked for again, and an undo reverses it" {
  var account = account_holding([900, 900])
  account.settle()
  expect account.totals() == nothing_owed

  account.amend(amendment_of("a", 0, 8_000))
  expect account.reassess().map(period => period.outcome()) == [:cleared_breach, :breach]
  expect account.totals()
    == Totals { interest_correction: -0.09, penalty_correction: -2.8, net_to_bank: 2.71 }

  account.settle()
  expect account.totals() == nothing_owed

  account.undo("a")
  expect account.totals()
    == Totals { interest_correction: 0.09, penalty_correction: 2.8, net_to_bank: -2.71 }
}

test "a total that doesn't fit is refused" {
  var account = Account()
  paid = Paid { interest: Money.units(Int.max_value()) }
  for at in 0..2 {
    account.file(ten_day_policy(), Filing { ..filing_of(at, 0), paid })
  }

  expect account.totals() fails corrections.TotalTooLarge {}
}
