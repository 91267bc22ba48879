// Builds case files for the command's tests. These types describe the file's format apart from the
// code that reads it, and can hold values that it refuses.
import json { Json }
import time { Date }
import ../reserves/reserves { Money, Rate }

pub const island: Str = embed "../../examples/island.json"
pub const settled: Str = embed "../../examples/settled.json"

data CaseFile is Json { policy: List<Regime>, banks: List<Bank> }

pub data Regime { terms: Terms, periods: List<Period> }
pub data Period { start: Date, end: Date }

// Here and below, a field that's none is left out of the file.
pub data Terms {
  ratios: Map<Text, Rate>,
  carry_limit: Rate,
  carry_periods: Int,
  penalty_scale: List<Rate>,
  lookback_periods: Int,
  required_interest: Rate,
  excess_interest: Rate,
  days_in_year: Int,
  late_interest: Rate?,
}

pub data Bank {
  name: Text,
  filings: List<Filing> = [],
  recorded_breaches: List<Text> = [],
  amendments: List<Amendment> = [],
  settlements: List<Settlement> = [],
}

pub data Deposits { demand: Money }
pub data Paid { interest: Money, penalty: Money? }
pub data Filing { period: Text, deposits: Deposits, holdings: List<Money>, paid: Paid }
pub data Amendment { id: Text, period: Text, received: Text?, deposits: Deposits }
pub data Settlement { date: Text, net_to_bank: Money }

pub fn case_of(banks: [Bank], policy: [Regime] = [january]) -> Text {
  json.encode(CaseFile { policy, banks })
}

// A rate of 0.0365 is 0.01% a day.
pub const usual_terms = Terms {
  ratios: Map.of_pairs([("demand", 0.1)]),
  carry_limit: 0.05,
  carry_periods: 2,
  penalty_scale: [0.0365, 0.073, 0.146],
  lookback_periods: 4,
  required_interest: 0.0365,
  excess_interest: 0,
  days_in_year: 365,
  late_interest: 0.0365,
}

pub fn weeks(first_day: Str, count: Size, terms: Terms = usual_terms) -> Regime {
  first = Date.parse(first_day) else panic("tests use valid dates")
  periods = List.filled_by(count, at => Period {
    start: first.plus_days(7 * at) else panic("tests use nearby dates"),
    end: first.plus_days(7 * at + 6) else panic("tests use nearby dates"),
  })

  Regime { terms, periods }
}

pub const january = weeks("2026-01-05", 4)
pub const december_and_january = weeks("2025-12-08", 8)

// A week in which the bank held the same amount each day.
pub fn filing(
  period: Str,
  demand: Money,
  held: Money,
  interest: Money,
  penalty: Money? = none,
) -> Filing {
  Filing {
    period,
    deposits: Deposits { demand },
    holdings: List.filled(7, held),
    paid: Paid { interest, penalty },
  }
}

pub fn amendment(id: Str, demand: Money, received: Text? = none) -> Amendment {
  Amendment { id, period: "2026-01-05", received, deposits: Deposits { demand } }
}

pub fn settlement(date: Str, net_to_bank: Money) -> Settlement { Settlement { date, net_to_bank } }

// The bank in examples/settled.json, as first filed. The first week's surplus covers the third's
// deficit, and the fourth is a first offense.
pub const harbour = Bank {
  name: "Harbour Bank",
  filings: [
    filing("2026-01-05", demand: 1_000_000_000, held: 104_000_000, interest: 70_000),
    filing("2026-01-12", demand: 1_000_000_000, held: 100_000_000, interest: 70_000),
    filing("2026-01-19", demand: 1_000_000_000, held: 97_000_000, interest: 67_900),
    filing("2026-01-26", demand: 1_000_000_000, held: 95_000_000, interest: 66_500, penalty: 3_500),
  ],
}

// H-1 takes away most of that surplus, and so reveals a breach in the third week. H-2 clears it.
pub const h_1 = amendment("H-1", demand: 1_030_000_000, received: "2026-02-09")
pub const h_2 = amendment("H-2", demand: 1_010_000_000, received: "2026-04-02")
pub const h_1_settlement = settlement("2026-03-03", -2_804.97)

// Harbour Bank with these breaches on record, having paid for a second offense in its fourth week.
pub fn harbour_fined_as_a_repeat(recorded_breaches: [Text]) -> Bank {
  var bank = Bank { ..harbour, recorded_breaches }
  bank.filings[3].paid.penalty = 7_000
  bank
}

// A week that's 14,000 money-days short, for which a first offense costs 1.40.
pub fn short_week(period: Str, penalty: Money) -> Filing {
  filing(period, demand: 500_000, held: 48_000, interest: 33.60, penalty)
}
