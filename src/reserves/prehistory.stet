// What came before a bank's first filing. No figures are known for those periods, but a recorded
// breach there makes a later one a repeat, and any other period may have left a surplus.
part of account

// `end_at` works out the last two fields, once the first filing says where the prehistory ends.
type Prehistory {
  // The whole register, which may also list periods that the bank goes on to file.
  recorded_breaches: Set<Date> = Set(),
  // For each recorded breach before the first filing, how many periods before.
  breach_ages: List<Int> = [],
  // How many periods, from the first filing on, could use a surplus from before it.
  carry_periods_left: Size = 0,
}

// Ends the prehistory with the period before `first`, by the policy of that first filing.
fn Prehistory.end_at(edit self, policy: Policy, first: Scheduled) fails Refusal {
  proved require identical(policy.period_starting(first.period.start), some(first))

  claim succeeds == are_scheduled_before(policy, first.period.start, @recorded_breaches)
  claim if fails { identical(self, old self) }
  claim identical(@recorded_breaches, old @recorded_breaches)
  claim if succeeds {
    @has_right_ages(policy, first.period.start) and @has_right_carryover(policy, first.period.start)
  }

  @breach_ages = breach_ages_at(policy, first, @recorded_breaches)
  @carry_periods_left = carry_periods_left_at(policy, first, @recorded_breaches)
}

// Counts the breaches here that a filed period looks back on. The first filing is at 0.
fn Prehistory.prior_breaches(self, at: Size, lookback_periods: Size) -> Size {
  oldest = lookback_periods - at
  @breach_ages.count(age => age <= oldest)
}

// Leaves out a breach that's from `first` on. Filings leave no gaps, so its period is filed before
// a lookback gets to it. Then its finding decides, so it counts once, and not if it's cleared.
fn breach_ages_at(policy: Policy, first: Scheduled, recorded: Set<Date>) -> List<Int>
    fails Refusal {
  proved require identical(policy.period_starting(first.period.start), some(first))

  claim succeeds == are_scheduled_before(policy, first.period.start, recorded)
  claim if succeeds {
    are_ages(result, policy, first.period.start, recorded.keys())
  }

  starts = recorded.keys()
  var ages = List<Int>()
  for at, start in starts {
    invariant are_ages(ages, policy, first.period.start, starts[..at])

    if start >= first.period.start { continue }
    earlier = policy.period_starting(start) else fail :breach_not_in_calendar(start)
    ages.push(first.number - earlier.number)
  }

  ages
}

// A recorded breach leaves no surplus, and nor does a period whose limit is 0.
fn carry_periods_left_at(policy: Policy, first: Scheduled, recorded: Set<Date>) -> Size {
  proved require identical(policy.period_starting(first.period.start), some(first))

  claim never panics
  claim every at: Size {
    (at < result) == any_could_carry(policy, at, first.period.start, recorded)
  }

  var most = 0
  for start, earlier in policy.calendar {
    invariant most == 0 or any done, _ in policy.calendar {
      could_carry(policy, done, most - 1, first.period.start, recorded)
    }

    invariant every done, _ in policy.calendar {
      _rest.has(done) or not could_carry(policy, done, most, first.period.start, recorded)
    }

    if earlier.number >= first.number { break }
    left = earlier.number + earlier.terms.carry_periods + 1 - first.number
    if left > most and earlier.terms.carry_limit > 0 and not recorded.has(start) { most = left }
  }

  most
}
