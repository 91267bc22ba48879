// Values that several modules' tests start from.
import time { Date }
import ./account { Account, Amendment, Filing }
import ./corrections { Paid }
import ./money { Amount, AnnualRate }
import ./policy { Deposits, Period, Policy, Regime, Terms }

// Day 0 is 2026-01-01.
pub fn day(number: Int) -> Date {
  Date.of(2026, 1, 1)?.plus_days(number) else panic("tests use nearby dates")
}

pub fn span(first_day: Int, days: Int) -> Period {
  Period { start: day(first_day), end: day(first_day + days - 1) }
}

// For each 1,000 money-days, the penalties are 1, 2 and 2.50, and the interest is 0.10, or 0.01 on
// an excess.
pub fn sample_terms() -> Terms {
  Terms {
    ratios: Map.of_pairs([("demand", 0.1), ("time", 0.05)]),
    carry_limit: 0.1,
    carry_periods: 2,
    penalty_scale: [0.36, 0.72, 0.9],
    lookback_periods: 3,
    required_interest: 0.036,
    excess_interest: 0.0036,
    days_in_year: 360,
  }
}

pub fn ten_day_policy(late_interest: AnnualRate = 0) -> Policy {
  terms = Terms { ..sample_terms(), late_interest }
  Policy([Regime { terms, periods: List.filled_by(6, at => span(10 * at, 10)) }])
}

pub fn deposits_of(demand: Amount, term: Amount = 0) -> Deposits {
  Map.of_pairs([("demand", demand), ("time", term)])
}

// The filing for period `at` of `ten_day_policy`. Its deposits require an average of 1,000, and the
// bank has had the interest on that much.
pub fn filing_of(at: Int, daily: Amount) -> Filing {
  Filing {
    period: day(10 * at),
    deposits: deposits_of(10_000),
    holdings: List.filled(10, daily),
    paid: Paid { interest: 1 },
  }
}

pub fn amendment_of(id: Str, at: Int, demand: Amount, received_day: Int? = none) -> Amendment {
  Amendment {
    id,
    period: day(10 * at),
    deposits: deposits_of(demand),
    received: received_day.map(day),
  }
}

// A bank that held these averages, from period `first` on. `recorded` has the periods of its
// recorded breaches.
pub fn account_holding(
  averages: [Amount],
  late_interest: AnnualRate = 0,
  first: Int = 0,
  recorded: [Int] = [],
) -> Account {
  policy = ten_day_policy(late_interest)
  var bank = Account.with_recorded_breaches(policy, recorded.map(at => day(10 * at)))
  for at, average in averages { bank.file(policy, filing_of(first + at, average)) }
  bank
}
