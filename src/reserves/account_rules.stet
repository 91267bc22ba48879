// The terms that the claims on an Account use. They repeat its arithmetic without calling it, so
// that one slip can't change both.
part of account

// A period's holdings, in cents times days.
spec fn held_cents(holdings: [Amount]) -> Int { holdings.sum(holding => holding.units) }

// A period's requirement, in cents times days.
spec fn required_cents(period: Period, terms: Terms, deposits: Deposits) -> Int {
  terms.daily_cents(deposits) * period.days()
}

spec fn is_valid_report(period: Period, terms: Terms, deposits: Deposits) -> Bool {
  terms.has_same_categories(deposits) and is_countable(required_cents(period, terms, deposits))
}

spec fn can_file(filed: [Position], policy: Policy, filing: Filing) -> Bool {
  scheduled = policy.period_starting(filing.period) else return false
  (filed.size == 0 or scheduled.period.follows(filed[filed.size - 1].period))
    and filing.holdings.size == scheduled.period.days()
    and is_countable(held_cents(filing.holdings))
    and is_valid_report(scheduled.period, scheduled.terms.value, filing.deposits)
}

// A period can't be added once it would count on a settlement's date.
spec fn is_filed_in_time(policy: Policy, filing: Filing, receipts: [Receipt]) -> Bool {
  scheduled = policy.period_starting(filing.period) else return false
  every receipt in receipts { receipt.date <= scheduled.period.end }
}

spec fn is_as_filed(position: Position, policy: Policy, filing: Filing) -> Bool {
  scheduled = policy.period_starting(filing.period) else return false
  position.period.start == filing.period
    and position.period == scheduled.period
    and identical(position.terms, scheduled.terms)
    and position.held.units == held_cents(filing.holdings)
    and position.required.units
      == required_cents(scheduled.period, scheduled.terms.value, filing.deposits)
}

// No two periods overlap, so a first day names only one.
spec fn is_in_order(filed: [Position]) -> Bool {
  opaque

  every later in 0..filed.size {
    every earlier in 0..later {
      time.epoch_day(filed[earlier].period.end) < time.epoch_day(filed[later].period.start)
    }
  }
}

spec fn can_amend(filed: [Position], amendment: Amendment) -> Bool {
  opaque

  any position in filed {
    position.period.start == amendment.period
      and is_valid_report(position.period, position.terms.value, amendment.deposits)
  }
}

spec fn is_received_in_time(
  amendment: Amendment,
  filed: [Position],
  revisions: [Revision],
  receipts: [Receipt],
) -> Bool {
  received = amendment.received else return true
  is_in_turn(received, revisions, receipts) and every position in filed {
    if position.period.start == amendment.period { position.period.end < received }
  }
}

spec fn is_in_turn(received: Date, revisions: [Revision], receipts: [Receipt]) -> Bool {
  (every revision in revisions {
    if revision.received is some(earlier) { earlier <= received }
  }) and every receipt in receipts { receipt.date < received }
}

spec fn is_after_its_period(revision: Revision, filed: [Position]) -> Bool {
  received = revision.received else return true
  filed.get(revision.at) is some(position) and position.period.end < received
}

spec fn dates_rise(receipts: [Receipt]) -> Bool {
  every later in 0..receipts.size {
    every earlier in 0..later { receipts[earlier].date < receipts[later].date }
  }
}

spec fn is_as_amended(revision: Revision, filed: [Position], amendment: Amendment) -> Bool {
  position = filed.get(revision.at) else return false
  revision.id == amendment.id
    and revision.received == amendment.received
    and position.period.start == amendment.period
    and revision.required.units
      == required_cents(position.period, position.terms.value, amendment.deposits)
}

spec fn has_taken_effect(
  amendment: Amendment,
  filed: [Position],
  before: [Finding],
  after: [Finding],
) -> Bool {
  opaque

  before.size == filed.size and after.size == filed.size and every at, position in filed {
    after[at].required.units
      == if position.period.start == amendment.period {
        required_cents(position.period, position.terms.value, amendment.deposits)
      } else {
        before[at].required.units
      }
  }
}

// A period's requirement comes from its latest amendment, or else from its filing.
spec fn in_effect(filed: Position, revisions: [Revision], at: Int) -> Volume {
  latest = revisions.last() else return filed.required
  if latest.at == at {
    latest.required
  } else {
    in_effect(filed, revisions[..revisions.size - 1], at)
  }
}

// Says that the policy's next period after the last filing starts here, and ended before the date.
spec fn Account.is_overdue(self, start: Date, policy: Policy, date: Date) -> Bool {
  period = policy.period_starting(start)?.period else return false
  policy.is_next(period, @filed.last()?.period) and period.end < date
}

// Says that these findings are a reason for the warning.
spec fn Account.calls_for(self, warning: Warning, findings: [Finding]) -> Bool {
  any at, finding in findings {
    start = finding.period.start
    if finding.breach is none {
      @has_recorded(start) and warning == :recorded_but_compliant(start)
    } else {
      at < @prehistory.carry_periods_left and warning == :might_be_covered(start)
    }
  }
}

// Says that this account has the other's filings and amendments, apart from one amendment. It
// may also lack the other's latest dated settlements.
pub spec fn Account.lacks_only(self, id: Str, other: Account) -> Bool {
  identical(@filed, other.filed)
    and identical(@prehistory, other.prehistory)
    and @paid_as_filed == other.paid_as_filed
    and @revisions == without(other.revisions, id)
    and @receipts.is_prefix_of(other.receipts)
}

// Says that no date rules out a call on the other account, which has the amendment, and not on
// this.
pub spec fn Account.has_the_dates_of(self, id: Str, other: Account) -> Bool {
  @receipts == other.receipts
    and every revision in other.revisions { revision.id != id or revision.received is none }
}

pub spec fn Account.has_paid_like(self, other: Account) -> Bool {
  @paid_to_date == other.paid_to_date
    and @receipts == other.receipts
    and @has_undated_settlement == other.has_undated_settlement
}

// What has been paid for each period, for claims in other modules.
pub spec fn Account.paid_so_far(self) -> [Paid] { @paid_to_date }

spec fn without(revisions: [Revision], id: Str) -> [Revision] {
  revisions.filter(revision => revision.id != id)
}

// Two amendments can be undone in either order.
pub proof fn undos_commute(bank: Account, first: Str, second: Str) {
  claim without(without(bank.revisions, first), second)
    == without(without(bank.revisions, second), first)

  removals_commute(bank.revisions, first, second)
}

proof fn removals_commute(revisions: [Revision], first: Str, second: Str) {
  claim without(without(revisions, first), second) == without(without(revisions, second), first)

  if revisions.last() is some(last) {
    earlier = revisions[..revisions.size - 1]
    removals_commute(earlier, first, second)
  }
}

// Says that two accounts' corrected histories begin with the same `count` periods.
pub spec fn Account.starts_like(self, other: Account, count: Int) -> Bool {
  count <= @filed.size and count <= other.filed.size and every at in 0..count {
    identical(@filed[at], other.filed[at])
      and in_effect(@filed[at], @revisions, at) == in_effect(other.filed[at], other.revisions, at)
  }
}

pub proof fn first_findings_agree(one: Account, other: Account, count: Size) {
  require one.starts_like(other, count)
  require one.findings() returns _, other.findings() returns _

  claim one.findings()[..count] == other.findings()[..count]

  assessment.later_periods_are_ignored(
    corrected(one.filed, one.revisions),
    corrected(other.filed, other.revisions),
    count,
  )
}
