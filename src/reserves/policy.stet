// The central bank's calendar of maintenance periods, and the terms that apply in each.
part policy_rules

import json { Json }
import time { Date }
import ./money { Amount, AnnualRate, DaysInYear, Share, is_countable }

// The annual penalty rates for a first offense, a second and so on. The last one applies from then
// on. If a scale could fall, clearing a breach could raise a later penalty.
pub type PenaltyScale = List<AnnualRate>
  where it.size > 0 and it.is_sorted(), "needs at least one rate, and can't fall"

// A bank's average deposits for a period, by category.
pub type Deposits = Map<Text, Amount>

pub data Terms {
  ratios: Map<Text, Share>,  // The share of each category of deposit that has to be held.
  carry_limit: Share,        // The most that a period carries out, as a share of its requirement.
  carry_periods: Size,       // How many of the following periods may use what it carries out.
  penalty_scale: PenaltyScale,
  lookback_periods: Size,  // A breach in this many earlier periods makes an offense a repeat.
  required_interest: AnnualRate,  // Paid on holdings up to the requirement.
  excess_interest: AnnualRate,  // Paid on holdings above it.
  days_in_year: DaysInYear,
  late_interest: AnnualRate = 0,  // Runs on a period's open correction, from its last day.
}

// The days from start to end, including both.
pub data Period { start: Date, end: Date } where start <= end, "can't end before it starts"

pub fn Period.days(self) -> Int {
  claim result == time.epoch_day(@end) - time.epoch_day(@start) + 1 and result >= 1

  time.days_between(@start, @end) + 1
}

// A run of periods that have the same terms.
pub data Regime { terms: Terms, periods: List<Period> }

pub Regime is Json

// One period of the calendar. They're numbered from 0, across regimes.
internal data Scheduled { number: Size, period: Period, terms: Frozen<Terms> }

pub type Policy { internal readonly calendar: Map<Date, Scheduled> }
  claim every start, scheduled in @calendar { scheduled.period.start == start }
  claim is_numbered(@calendar)
  claim is_oldest_first(@calendar)

pub data BrokenCalendar { previous_end: Date, start: Date }

pub BrokenCalendar is Shown {
  fn text(self) -> Text {
    "a period starts on {@start}, but the one before it ends on {@previous_end}"
  }
}

// Fails unless each period starts on the day after the one before it, since carryover and repeat
// offenses are counted in periods.
pub fn Policy.new(regimes: [Regime]) -> Policy fails BrokenCalendar {
  claim never panics
  claim succeeds == is_unbroken(periods_of(regimes))

  // Each period has the terms of its own regime, and there are no other periods.
  claim if succeeds {
    every regime in regimes {
      every period in regime.periods {
        is_scheduled(result.period_starting(period.start), period, regime.terms)
      }
    }
  }

  claim if succeeds { result.calendar.size == periods_of(regimes).size }

  var calendar = Map<Date, Scheduled>(), last_end: Date? = none
  for done, regime in regimes {
    invariant has_reached(calendar, last_end, periods_of(regimes[..done]))
    invariant is_numbered(calendar) and ends_with_last_number(calendar, last_end)
    invariant is_oldest_first(calendar)
    invariant every earlier in regimes[..done] {
      schedules(calendar, earlier.periods, earlier.terms)
    }

    terms = Frozen.of(regime.terms)
    for at, period in regime.periods {
      invariant has_reached(calendar, last_end, periods_of(regimes[..done]) + regime.periods[..at])
      invariant is_numbered(calendar) and ends_with_last_number(calendar, last_end)
      invariant is_oldest_first(calendar)
      invariant every earlier in regimes[..done] {
        schedules(calendar, earlier.periods, earlier.terms)
      }

      invariant schedules(calendar, regime.periods[..at], regime.terms)

      // Places this period in the whole calendar, so that a gap here is a gap there.
      prove periods_of(regimes)
        == periods_of(regimes[..done]) + regime.periods + periods_of(regimes[done + 1..])
      spec seen = periods_of(regimes[..done]) + regime.periods[..at]
      prove periods_of(regimes)[seen.size] == period
      prove if seen.size > 0 { periods_of(regimes)[seen.size - 1] == seen[seen.size - 1] }

      if last_end is some(previous_end) and time.days_between(previous_end, period.start) != 1 {
        fail BrokenCalendar { previous_end, start: period.start }
      }

      calendar[period.start] = Scheduled { number: calendar.size, period, terms }
      last_end = period.end
    }
  }

  Policy { calendar }
}

internal fn Policy.period_starting(self, start: Date) -> Scheduled? {
  // No period is made up for a date that the calendar lacks.
  claim (result is not none) == @calendar.has(start)

  @calendar.get(start)
}

// The first period that starts after this one has ended. With none given, it's the first of all.
internal fn Policy.period_after(self, last: Period?) -> Period? {
  claim every period: Period { (result == period) == @is_next(period, last) }

  for start, scheduled in @calendar {
    if last is some(period) and start <= period.end { continue }
    return scheduled.period
  }

  none
}

pub type BadReport = unknown_category(Text) | missing_category(Text) | too_large

pub BadReport is Shown {
  fn text(self) -> Text {
    match self {
      :unknown_category(name) => "there's no ratio for the deposit category \"{name}\""
      :missing_category(name) => "the deposit category \"{name}\" isn't reported"
      :too_large => "the requirement is too large to count in cents"
    }
  }
}

// Returns the average balance that a bank with these deposits has to hold. A report has to list
// exactly the categories that have ratios, or a misspelling would lower the requirement.
pub fn Terms.requirement(self, deposits: Deposits) -> Amount fails BadReport {
  claim succeeds == (@has_same_categories(deposits) and is_countable(@daily_cents(deposits)))
  claim if succeeds { result.units == @daily_cents(deposits) }

  var total: i128 = 0
  for category, amount in deposits {
    // Each product is below 2^90, and a Map has fewer than 2^32 entries, so the total fits.
    invariant 0 <= total <= (deposits.size - _rest.size()) * (1 << 90)

    ratio = @ratios.get(category) else fail :unknown_category(category)
    total += i128(amount.units) * ratio.units
  }

  for category, _ in @ratios {
    if not deposits.has(category) { fail :missing_category(category) }
  }

  money.nearest_cent(total, money.rate_units) else fail :too_large
}
