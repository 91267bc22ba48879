// The terms that the claims on a calendar and a requirement use. They repeat the rules without
// calling the code, so that one slip can't change both.
part of policy

pub spec fn Period.follows(self, previous: Period) -> Bool {
  time.epoch_day(@start) == time.epoch_day(previous.end) + 1
}

spec fn periods_of(regimes: [Regime]) -> [Period] { regimes.flat_map(regime => regime.periods) }

spec fn is_unbroken(periods: [Period]) -> Bool {
  every at in 1..periods.size { periods[at].follows(periods[at - 1]) }
}

spec fn is_scheduled(found: Scheduled?, period: Period, terms: Terms) -> Bool {
  found is some(scheduled)
    and scheduled.period == period
    and identical(scheduled.terms.value, terms)
}

spec fn schedules(calendar: Map<Date, Scheduled>, periods: [Period], terms: Terms) -> Bool {
  every period in periods { is_scheduled(calendar.get(period.start), period, terms) }
}

// No period so far starts after the last one's end, so the next can't overwrite any of them.
spec fn has_reached(calendar: Map<Date, Scheduled>, last_end: Date?, periods: [Period]) -> Bool {
  is_unbroken(periods)
    and calendar.size == periods.size
    and last_end == periods.last()?.end
    and every start, _ in calendar {
      last_end is some(end) and time.epoch_day(start) <= time.epoch_day(end)
    }
}

// Each period's number is one more than that of the period before it.
spec fn is_numbered(calendar: Map<Date, Scheduled>) -> Bool {
  every _, later in calendar {
    every _, earlier in calendar {
      if later.period.follows(earlier.period) { later.number == earlier.number + 1 }
    }
  }
}

spec fn ends_with_last_number(calendar: Map<Date, Scheduled>, last_end: Date?) -> Bool {
  every _, scheduled in calendar {
    last_end is some(end)
      and time.epoch_day(scheduled.period.start) <= time.epoch_day(end)
      and time.epoch_day(scheduled.period.end) <= time.epoch_day(end)
      and (time.epoch_day(scheduled.period.end) < time.epoch_day(end)
        or scheduled.number == calendar.size - 1)
  }
}

spec fn is_oldest_first(calendar: Map<Date, Scheduled>) -> Bool {
  entries = calendar.entry_list()
  every later in 0..entries.size {
    entries[later].value.number == later and every earlier in 0..later {
      time.epoch_day(entries[earlier].key) < time.epoch_day(entries[later].key)
    }
  }
}

// Says that this is the policy's earliest period after `last`, or its earliest of all.
pub spec fn Policy.is_next(self, period: Period, last: Period?) -> Bool {
  @calendar.get(period.start)?.period == period
    and is_after(period.start, last)
    and every start, _ in @calendar {
      if is_after(start, last) { period.start <= start }
    }
}

spec fn is_after(start: Date, last: Period?) -> Bool {
  if last is some(period) { period.end < start } else { true }
}

// How many of the policy's periods one is after another, given their first days.
pub spec fn Policy.periods_between(self, earlier: Date, later: Date) -> Int {
  (@calendar.get(later)?.number else 0) - (@calendar.get(earlier)?.number else 0)
}

pub spec fn Terms.has_same_categories(self, deposits: Deposits) -> Bool {
  (every category, _ in deposits { @ratios.has(category) })
    and every category, _ in @ratios { deposits.has(category) }
}

// The daily requirement: each category's deposits times its ratio, added up and then rounded.
pub spec fn Terms.daily_cents(self, deposits: Deposits) -> Int {
  weighed =
    deposits.entry_list().sum(entry => entry.value.units * (@ratios.get(entry.key)?.units else 0))
  money.rounded(weighed, money.rate_units)
}
