// The terms that the claims on a Prehistory use, and proofs of what recorded breaches can change.
// The terms repeat the rules without calling the code, so that one slip can't change both. `first`
// is the first day of the first filing.
part of account

// Says that the policy has the period of each recorded breach that's before the first filing.
spec fn are_scheduled_before(policy: Policy, first: Date, recorded: Set<Date>) -> Bool {
  every start in recorded { start >= first or policy.period_starting(start) is not none }
}

// How many recorded breaches are before the first filing, by no more than `oldest` periods.
spec fn recorded_within(oldest: Int, policy: Policy, first: Date, recorded: [Date]) -> Int {
  recorded.count(start => start < first and policy.periods_between(start, first) <= oldest)
}

spec fn are_ages(ages: [Int], policy: Policy, first: Date, recorded: [Date]) -> Bool {
  every oldest: Int {
    ages.count(age => age <= oldest) == recorded_within(oldest, policy, first, recorded)
  }
}

spec fn Prehistory.has_right_ages(self, policy: Policy, first: Date) -> Bool {
  are_ages(@breach_ages, policy, first, @recorded_breaches.keys())
}

// Says that the period on `start` could have left a surplus for the filed period `at`.
spec fn could_carry(
  policy: Policy,
  start: Date,
  at: Int,
  first: Date,
  recorded: Set<Date>,
) -> Bool {
  earlier = policy.calendar.get(start) else return false
  start < first
    and not recorded.has(start)
    and earlier.terms.carry_limit != 0
    and policy.periods_between(start, first) + at <= earlier.terms.carry_periods
}

spec fn any_could_carry(policy: Policy, at: Int, first: Date, recorded: Set<Date>) -> Bool {
  any start, _ in policy.calendar { could_carry(policy, start, at, first, recorded) }
}

spec fn Prehistory.has_right_carryover(self, policy: Policy, first: Date) -> Bool {
  every at: Size {
    (at < @carry_periods_left) == any_could_carry(policy, at, first, @recorded_breaches)
  }
}

// Says that the filed periods are the policy's, and that each one's `prior_breaches` counts just
// the recorded breaches from before the first filing that its lookback reaches in that policy.
pub spec fn Account.has_right_priors(self, policy: Policy) -> Bool {
  first = @filed.first()?.period.start else return true
  recorded = @prehistory.recorded_breaches.keys()
  @prehistory.has_right_ages(policy, first) and every at, position in @filed {
    policy.period_starting(position.period.start)?.period == position.period
      and policy.periods_between(first, position.period.start) == at
      and position.prior_breaches
        == recorded_within(position.terms.lookback_periods - at, policy, first, recorded)
  }
}

// This is true of an account that was opened with this policy, and filed with no other.
pub spec fn Account.keeps_to(self, policy: Policy) -> Bool {
  @has_right_priors(policy)
    and every start in @prehistory.recorded_breaches { policy.period_starting(start) is not none }
}

// Says that this is a period before the first filing, and that the lookback of the filed period
// `at` reaches it in the policy.
pub spec fn Account.is_in_lookback(self, start: Date, at: Int, policy: Policy) -> Bool {
  position = @filed.get(at) else return false
  start < @filed[0].period.start
    and policy.periods_between(start, position.period.start) <= position.terms.lookback_periods
}

pub spec fn Account.has_recorded(self, start: Date) -> Bool {
  @prehistory.recorded_breaches.has(start)
}

// An offense's number counts each recorded breach before the first filing that its lookback
// reaches, and each filed period there that's in breach in the same findings.
pub proof fn offenses_count_each_period_once(bank: Account, policy: Policy, at: Size) {
  require bank.has_right_priors(policy), at < bank.filed.size
  require bank.reassess() returns _, bank.findings() returns _

  claim bank.counts_its_offense(bank.reassess().map(period => period.original), at, policy)
  claim bank.counts_its_offense(bank.reassess().map(period => period.revised), at, policy)

  prove bank.filed[at].prior_breaches == bank.prehistory.recorded_breaches.keys()
    .count(start => bank.is_in_lookback(start, at, policy))
}

spec fn Account.counts_its_offense(self, findings: [Finding], at: Int, policy: Policy) -> Bool {
  position = @filed.get(at) else return false
  finding = findings.get(at) else return false
  breach = finding.breach else return true
  recent = findings[..at][max(at - position.terms.lookback_periods, 0)..]
  breach.offense
    == 1
      + @prehistory.recorded_breaches.keys().count(start => @is_in_lookback(start, at, policy))
      + recent.count(other => other.breach is not none)
}

// Says that two accounts have the same filings and amendments, and no dated settlement.
pub spec fn Account.differs_only_in_recorded(self, other: Account) -> Bool {
  @filed.size == other.filed.size
    and (every at, position in @filed { position.differs_only_in_priors(other.filed[at]) })
    and @revisions == other.revisions
    and @receipts.is_empty()
    and other.receipts.is_empty()
}

pub proof fn only_offenses_differ(one: Account, other: Account, policy: Policy, at: Size) {
  require one.differs_only_in_recorded(other), at < one.filed.size
  require one.has_right_priors(policy), other.has_right_priors(policy)
  require one.reassess() returns _, other.reassess() returns _
  require one.findings() returns _, other.findings() returns _

  spec ones = one.reassess()[at]
  spec others = other.reassess()[at]

  claim ones.original.differs_only_in_offense(others.original)
  claim ones.revised.differs_only_in_offense(others.revised)
  claim if one.recalls_like(other, at, policy) {
    ones.original == others.original and ones.revised == others.revised
  }

  assessment.priors_change_only_offenses(one.filed, other.filed, at)
  assessment.priors_change_only_offenses(
    corrected(one.filed, one.revisions),
    corrected(other.filed, other.revisions),
    at,
  )

  if one.recalls_like(other, at, policy) {
    first = one.filed[0].period.start
    oldest = one.filed[at].terms.lookback_periods - at
    same_members_count_alike(
      one.prehistory.recorded_breaches,
      other.prehistory.recorded_breaches,
      start => start < first and policy.periods_between(start, first) <= oldest,
    )
    prove one.filed[at].prior_breaches == other.filed[at].prior_breaches
  }
}

// Says that the two accounts' lists agree on each earlier period that `at` looks back on.
pub spec fn Account.recalls_like(self, other: Account, at: Int, policy: Policy) -> Bool {
  every start: Date {
    if @is_in_lookback(start, at, policy) { @has_recorded(start) == other.has_recorded(start) }
  }
}

proof fn same_members_count_alike(one: Set<Date>, other: Set<Date>, counts: fn(Date) -> Bool) {
  require every start: Date {
    if counts(start) { one.has(start) == other.has(start) }
  }

  claim one.keys().count(counts) == other.keys().count(counts)

  prove every start: Date {
    one.keys().count_of(start) == if one.has(start) { 1 } else { 0 }
  }

  prove every start: Date {
    other.keys().count_of(start) == if other.has(start) { 1 } else { 0 }
  }

  prove is_permutation(one.keys().filter(counts), other.keys().filter(counts))

  permutation_size(one.keys().filter(counts), other.keys().filter(counts))
}
