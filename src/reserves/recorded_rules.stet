// What a bank's recorded breaches change, and what they can't.
part of account

// Says that this is a period before the first filing, and that the lookback of the filed period
// `at` reaches it in the policy.
pub spec fn Account.looks_back_on(self, start: Date, at: Int, policy: Policy) -> Bool {
  position = @filed.get(at) else return false
  start < @filed[0].period.start
    and policy.periods_between(start, position.period.start) <= position.terms.lookback_periods
}

pub spec fn Account.has_recorded(self, start: Date) -> Bool { @recorded_breaches.has(start) }

// An offense's number counts each recorded breach before the first filing that its lookback
// reaches, and each filed period there that's in breach in the same findings.
pub proof fn offenses_count_each_period_once(bank: Account, policy: Policy, at: Size) {
  require bank.looks_back_by(policy), at < bank.filed.size
  require bank.reassess() returns _, bank.findings() returns _

  claim bank.counts_its_offense(bank.reassess().map(period => period.original), at, policy)
  claim bank.counts_its_offense(bank.reassess().map(period => period.revised), at, policy)

  prove bank.filed[at].prior_breaches
    == bank.recorded_breaches.keys().count(start => bank.looks_back_on(start, at, policy))
}

spec fn Account.counts_its_offense(self, findings: [Finding], at: Int, policy: Policy) -> Bool {
  position = @filed.get(at) else return false
  finding = findings.get(at) else return false
  breach = finding.breach else return true
  recent = findings[..at][max(at - position.terms.lookback_periods, 0)..]
  breach.offense
    == 1
      + @recorded_breaches.keys().count(start => @looks_back_on(start, at, policy))
      + recent.count(other => other.breach is not none)
}

// Says that two accounts have the same filings and amendments, and no dated settlement.
pub spec fn Account.differs_only_in_recorded(self, other: Account) -> Bool {
  @filed.size == other.filed.size
    and (every at, position in @filed { position.differs_only_in_priors(other.filed[at]) })
    and @revisions == other.revisions
    and @settlements.is_empty()
    and other.settlements.is_empty()
}

pub spec fn Account.can_look_back_by(self, policy: Policy) -> Bool {
  @looks_back_by(policy)
    and every start in @recorded_breaches { policy.period_starting(start) is not none }
}

pub proof fn only_offenses_differ(one: Account, other: Account, policy: Policy, at: Size) {
  require one.differs_only_in_recorded(other), at < one.filed.size
  require one.looks_back_by(policy), other.looks_back_by(policy)
  require one.reassess() returns _, other.reassess() returns _
  require one.findings() returns _, other.findings() returns _

  spec ones = one.reassess()[at]
  spec others = other.reassess()[at]

  claim ones.original.differs_only_in_offense(others.original)
  claim ones.revised.differs_only_in_offense(others.revised)
  claim if one.recalls_like(other, at, policy) {
    ones.original == others.original and ones.revised == others.revised
  }

  assessment.priors_change_only_offenses(one.filed, other.filed, at)
  assessment.priors_change_only_offenses(
    corrected(one.filed, one.revisions),
    corrected(other.filed, other.revisions),
    at,
  )

  if one.recalls_like(other, at, policy) {
    first = one.filed[0].period.start
    reach = one.filed[at].terms.lookback_periods - at
    same_members_count_alike(
      one.recorded_breaches,
      other.recorded_breaches,
      start => start < first and policy.periods_between(start, first) <= reach,
    )
    prove one.filed[at].prior_breaches == other.filed[at].prior_breaches
  }
}

// Says that the two accounts' lists agree on each earlier period that `at` looks back on.
pub spec fn Account.recalls_like(self, other: Account, at: Int, policy: Policy) -> Bool {
  every start: Date {
    if @looks_back_on(start, at, policy) { @has_recorded(start) == other.has_recorded(start) }
  }
}

proof fn same_members_count_alike(one: Set<Date>, other: Set<Date>, counts: fn(Date) -> Bool) {
  require every start: Date {
    if counts(start) { one.has(start) == other.has(start) }
  }

  claim one.keys().count(counts) == other.keys().count(counts)

  prove every start: Date {
    one.keys().count_of(start) == if one.has(start) { 1 } else { 0 }
  }

  prove every start: Date {
    other.keys().count_of(start) == if other.has(start) { 1 } else { 0 }
  }

  prove is_permutation(one.keys().filter(counts), other.keys().filter(counts))

  permutation_size(one.keys().filter(counts), other.keys().filter(counts))
}
