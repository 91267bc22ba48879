// Exact amounts and rates. `nearest_cent` rounds requirements, penalties and interest on reserves.
// The carryover limit and late interest are rounded in their own ways, where they're worked out.

pub type Money = Decimal(2)
pub type Amount = Money where it >= 0, "can't be negative"

// A balance times the days that it was held: 100.00 held for 14 days is 1400.00 money-days.
// Compliance is judged in these, so no average is ever rounded into or out of a breach.
pub type MoneyDays = Decimal(2)
pub type Volume = MoneyDays where it >= 0

// A fraction, so 0.05 is 5%.
pub type Rate = Decimal(8)
pub type Share = Rate where 0 <= it <= 1, "must be from 0 to 1"

// A higher rate is likely to be a percentage that was typed for a fraction.
pub type AnnualRate = Rate where 0 <= it <= 1, "must be from 0 to 1, as in 0.05 for 5%"
pub type DaysInYear = Int where 360 <= it <= 366

// The units of a Rate in 100%.
pub const rate_units = 100_000_000

// Rounds a fraction of cents to the nearest cent, with a half going up. Returns none if that's too
// large for an Amount.
pub fn nearest_cent(numerator: i128, denominator: Int) -> Amount? {
  require numerator >= 0, denominator >= 1

  claim if result is some(amount) { is_nearest(amount, numerator, denominator) }
  claim match result {
    some(amount) => amount.units == rounded(numerator, denominator)
    none => not is_countable(rounded(numerator, denominator))
  }

  rounds_up = 2 * (numerator % denominator) >= denominator
  cents = try Int.of(numerator / denominator + if rounds_up { 1 } else { 0 })
  Money.units(cents)
}

// Says that an amount is within half a cent of a fraction of cents, and above it in a tie.
pub spec fn is_nearest(amount: Money, numerator: Int, denominator: Int) -> Bool {
  -denominator < 2 * (amount.units * denominator - numerator) <= denominator
}

// The whole number that's nearest to a fraction, with a half going up.
pub spec fn rounded(numerator: Int, denominator: Int) -> Int {
  require denominator >= 1

  (2 * numerator + denominator).floor_div(2 * denominator)
}

// Says that this many cents fit in Money.
pub spec fn is_countable(cents: Int) -> Bool { Int.min_value() <= cents <= Int.max_value() }

expect Rate.units(rate_units) == 1
expect nearest_cent(149, 100) == 0.01
expect nearest_cent(150, 100) == 0.02
expect nearest_cent(250, 100) == 0.03
expect nearest_cent(i128(Int.max_value()) + 1, 1) is none
