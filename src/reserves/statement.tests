import ./account { Account, Filing, Settlement }
import ./corrections { Paid }
import ./money { AnnualRate }
import ./policy { Period, Policy, Regime, Terms }
import ./samples {
  account_holding, amendment_of, day, deposits_of, filing_of, sample_terms, ten_day_policy,
}

fn figures_of(penalty: Money, interest: Money, late_interest: Money = 0) -> Figures {
  Figures { penalty, interest, late_interest, net_to_bank: penalty + interest + late_interest }
}

fn effect_of(id: Str, revealed: [Int], cleared: [Int]) -> Entry {
  :amendment(Effect {
    id,
    new_breaches: revealed.map(at => day(10 * at)),
    cleared_breaches: cleared.map(at => day(10 * at)),
  })
}

// Late interest of 0.1% a day.
const late_rate: AnnualRate = 0.36

fn settlement_of(on_day: Int, net_to_bank: Money) -> Settlement {
  Settlement { date: day(on_day), net_to_bank }
}

// A penalty of 1.00 is revealed on day 19, and paid that day with 10 days' late interest.
fn settled_account() -> Account {
  var bank = account_holding([1_000], late_rate)
  bank.amend(amendment_of("a", 0, 11_000, 19))
  bank.settle_on(settlement_of(19, -1.01))
  bank
}

test "a period counts from the day after it ends, and no amendment is blamed for its filing" {
  bank = account_holding([900])
  expect bank.statement(day(each(-5, 9))).balance == figures_of(0, 0)

  printed = bank.statement(day(10))
  expect printed.lines[0] == Line { date: none, entry: :as_filed, figures: figures_of(-1, -0.1) }
  expect printed.balance == figures_of(-1, -0.1)
}

test "each amendment shows what it changes given those before it, even if that's nothing" {
  var bank = account_holding([1_000, 1_000])
  bank.amend(amendment_of("a", 1, 11_000, 20))
  bank.amend(amendment_of("b", 0, 11_000, 20))
  bank.amend(amendment_of("c", 0, 11_000, 25))
  bank.amend(amendment_of("d", 0, 9_000, 26))
  expect bank.statement(day(26)).lines[1..5] == [
    Line { date: day(20), entry: effect_of("a", [1], []), figures: figures_of(-1, 0) },
    Line { date: day(20), entry: effect_of("b", [0], []), figures: figures_of(-2, 0) },
    Line { date: day(25), entry: effect_of("c", [], []), figures: figures_of(0, 0) },
    Line { date: day(26), entry: effect_of("d", [], [0]), figures: figures_of(2.9, -0.09) },
  ]
  expect bank.statement(day(25)).balance == figures_of(-3, 0)
}

test "an amendment's line covers the periods that have ended by the statement's date" {
  var bank = account_holding([1_100, 900])
  bank.amend(amendment_of("a", 0, 11_000, 10))
  expect bank.statement(day(19)).lines[1].entry == effect_of("a", [], [])
  expect bank.statement(day(20)).lines[1].entry == effect_of("a", [1], [])
}

test "a statement is refused while any amendment has no date, or after an undated settlement" {
  var bank = account_holding([1_000])
  for id in ["a", "b"] { bank.amend(amendment_of(id, 0, 1)) }

  expect bank.statement(day(0)) fails :undated_amendments(["a", "b"])

  bank.undo("a")
  bank.undo("b")
  expect bank.statement(day(10)).balance == figures_of(0, 0)

  bank.settle()
  expect bank.statement(day(10)) fails :undated_settlement
}

test "a statement is refused only once a figure that counts on its date is too large" {
  var bank = Account()
  most = Money.units(Int.max_value())
  for at in 0..2 {
    bank.file(ten_day_policy(), Filing { ..filing_of(at, 1_000), paid: Paid { interest: most } })
  }

  expect bank.statement(day(19)).balance == figures_of(0, 1 - most)
  expect bank.statement(day(20)) fails :figures_too_large(_)
}

test "late interest runs both ways from a period's last day, and isn't compounded" {
  var bank = account_holding([900], late_rate)
  expect bank.statement(day(1_009)).lines[1]
    == Line { date: day(1_009), entry: :late_interest, figures: figures_of(0, 0, -1.1) }

  bank.file(ten_day_policy(late_rate), filing_of(1, 2_000))
  bank.amend(amendment_of("a", 0, 9_000, 500))

  // The bank owes 0.10 for 1,050 days, and is owed 0.10 for 1,040.
  expect bank.statement(day(1_059)).balance == figures_of(0, 0, -0.01)
}

test "each period's late interest is rounded by itself, at its own rate" {
  var bank = Account()
  overpaid = Paid { interest: 2 }
  for at, rate in [late_rate, late_rate, 0] {
    bank.file(ten_day_policy(rate), Filing { ..filing_of(at, 1_000), paid: overpaid })
  }

  // These are 2.5 cents, 1.5 and none.
  expect bank.statement(day(34)).balance == figures_of(0, -3, -0.05)
}

test "the largest correction at the highest rate, for the longest time, is refused" {
  most = Money.units(Int.max_value())
  first = Date { year: 0, month: 1, day: 1 }
  terms = Terms { ..sample_terms(), late_interest: 1 }
  policy = Policy([Regime { terms, periods: [Period { start: first, end: first }] }])
  var bank = Account()
  bank.file(policy, Filing {
    period: first,
    deposits: deposits_of(0),
    holdings: [0],
    paid: Paid { interest: most },
  })

  expect bank.statement(Date { year: 9999, month: 12, day: 31 }) fails :figures_too_large(_)
}

test "a settlement follows its day's amendments, clears the balance and stops late interest" {
  var bank = settled_account()
  bank.amend(amendment_of("b", 0, 11_000, 20))
  printed = bank.statement(day(99))
  expect printed.lines[1..] == [
    Line { date: day(19), entry: effect_of("a", [0], []), figures: figures_of(-1, 0) },
    Line { date: day(19), entry: :settlement, figures: figures_of(1, 0, 0.01) },
    Line { date: day(20), entry: effect_of("b", [], []), figures: figures_of(0, 0) },
    Line { date: day(99), entry: :late_interest, figures: figures_of(0, 0, -0.01) },
  ]
  expect printed.balance == figures_of(0, 0)
  expect bank.reassess()[0].paid == Paid { interest: 1, penalty: 1 }
}

test "a settlement pays for no amendment or period that doesn't count on its date" {
  var bank = account_holding([1_000, 900])
  bank.amend(amendment_of("a", 0, 11_000, 19))
  bank.amend(amendment_of("b", 0, 12_000, 20))
  bank.settle_on(settlement_of(19, -1))
  expect bank.reassess().map(period => period.penalty_correction()) == [1, 2]
  expect bank.statement(day(20)).balance == figures_of(-3, -0.1)
}

test "an undo leaves what a settlement paid, which then earns late interest itself" {
  var bank = settled_account()
  bank.undo("a")
  printed = bank.statement(day(49))
  expect printed.lines[1..] == [
    Line { date: day(19), entry: :settlement, figures: figures_of(1, 0, 0.01) },
    Line { date: day(49), entry: :late_interest, figures: figures_of(0, 0, 0.03) },
  ]

  bank.settle_on(settlement_of(49, 1.04))
  expect bank.statement(day(99)).balance == figures_of(0, 0)
  expect bank.reassess()[0].paid == Paid { interest: 1 }
}

test "a settlement that's a cent out, or no later than the last, is refused and changes nothing" {
  var bank = settled_account()
  bank.amend(amendment_of("b", 0, 12_000, 29))
  before = (bank.statement(day(99)), bank.reassess())
  wrong = settlement_of(29, each(-1.01, -1.03, 1.02))
  expect bank.settle_on(wrong) fails :wrong_settlement(_, _, -1.02)
  expect bank.settle_on(settlement_of(each(18, 19), 0)) fails :settlement_out_of_order(_, _)
  expect (bank.statement(day(99)), bank.reassess()) == before
}

test "nothing can be added that a recorded settlement should have paid for" {
  var bank = settled_account()
  expect bank.amend(amendment_of("b", 0, 12_000, 19)) fails :amended_after_settlement("b", _)

  bank.file(ten_day_policy(), filing_of(1, 1_000))
  bank.settle_on(settlement_of(30, 0))
  expect bank.file(ten_day_policy(), filing_of(2, 900)) fails :filed_after_settlement(_, _)
}

test "undated calls still work after a dated settlement, but there can't be another" {
  var bank = settled_account()
  bank.amend(amendment_of("b", 0, 12_000))
  expect bank.reassess()[0].penalty_correction() == 1
  expect bank.settle_on(settlement_of(99, 0)) fails :undated_amendments(["b"])

  bank.settle()
  bank.undo("b")
  expect bank.reassess()[0].penalty_correction() == -1
  expect bank.settle_on(settlement_of(99, 0)) fails :undated_settlement
}
