// Rules that span several calls. Each function makes the real calls, and is proved to return true.
import time { Date }
import ./account { Account, Amendment, Filing, Settlement }
import ./policy { Policy }
import ./statement { Figures, Statement }

// Every call that can change an account. A new one belongs here too.
pub type Call =
  | file(Policy, Filing)
  | amend(Amendment)
  | undo(Text)
  | settle
  | settle_on(Settlement)

// Returns false if the account refuses it.
fn Call.make(self, edit bank: Account) -> Bool {
  match self {
    :file(policy, filing) => bank.file(policy, filing) catch _ { return false }
    :amend(amendment) => bank.amend(amendment) catch _ { return false }
    :undo(id) => bank.undo(id) catch _ { return false }
    :settle => bank.settle()
    :settle_on(settlement) => bank.settle_on(settlement) catch _ { return false }
  }

  true
}

fn Call.is_payment(self) -> Bool { self is :settle | :settle_on(_) }

fn has_payment(calls: [Call]) -> Bool { calls.any(call => call.is_payment()) }

spec fn Call.names(self, id: Str) -> Bool {
  match self {
    :amend(amendment) => amendment.id == id
    :undo(undone) => undone == id
    :file(_, _) | :settle | :settle_on(_) => false
  }
}

// The surplus carried in and the shortfall that a finding gives are those of its draws and its
// breach, and make up exactly what the bank didn't hold.
pub fn deficit_is_accounted_for(bank: Account, at: Size, is_revised: Bool) -> Bool {
  claim result

  periods = bank.reassess()
  if at >= periods.size { return true }

  finding = if is_revised { periods[at].revised } else { periods[at].original }
  finding.carried_in().units == finding.draws.sum(draw => draw.amount.units)
    and (finding.shortfall() > 0) == (finding.breach is not none)
    and finding.carried_in() + finding.shortfall() == max(finding.required - finding.held, 0)
}

// An amendment changes no figure of any period before the one that it amends.
pub fn earlier_periods_are_untouched(before: Account, amendment: Amendment, at: Size) -> Bool {
  claim result

  was = before.reassess()
  if at >= was.size or was[at].revised.period.start >= amendment.period { return true }

  var after = copy before
  after.amend(amendment) catch _ {}
  now = after.reassess()
  proof account.first_findings_agree(before, after, at + 1)
  now[at] == was[at]
}

// Undoing an amendment leaves no trace of it, after any other calls or none, with or without dates.
// `plain` never has the amendment. It's given each call that `amended` accepted, and has to accept
// it too. A dated settlement is the exception, since its amount is `amended`'s own balance.
pub fn undo_leaves_no_trace(before: Account, undone: Amendment, calls: [Call]) -> ProofOnly<Bool> {
  proved require every call in calls { not call.names(undone.id) }

  claim result

  var amended = copy before, plain = copy before
  amended.amend(undone) catch _ { return proof_only(true) }
  for at, call in calls {
    invariant plain.lacks_only(undone.id, amended) and amended.has_amendment(undone.id)
    invariant has_payment(calls[..at]) or plain.has_paid_like(amended)

    if not repeat_if_accepted(call, edit plain, edit amended, undone.id) {
      return proof_only(false)
    }
  }

  matches_once_undone(plain, amended, undone.id, has_payment(calls))
}

// Returns false if `plain` refuses a call that `amended` accepts.
fn repeat_if_accepted(call: Call, edit plain: Account, edit amended: Account, id: Str) -> Bool {
  proved require plain.lacks_only(id, amended), amended.has_amendment(id), not call.names(id)

  claim result
  claim plain.lacks_only(id, amended) and amended.has_amendment(id)
  claim if not call.is_payment() and (old plain).has_paid_like(old amended) {
    plain.has_paid_like(amended)
  }

  if call is :undo(other) {
    proof account.undos_commute(amended, id, other)
  }

  if not call.make(edit amended) or call is :settle_on(_) { return true }

  call.make(edit plain)
}

// A date can rule out a later call, which an undo doesn't bring back. If the amendment has none,
// and no later settlement has, then both accounts are given every call, and refuse the same ones.
pub fn an_undated_amendment_rules_out_no_call(
  before: Account,
  undone: Amendment,
  calls: [Call],
) -> ProofOnly<Bool> {
  proved require undone.received is none
  proved require every call in calls { not call.names(undone.id) and call is not :settle_on(_) }

  claim result

  var amended = copy before, plain = copy before
  amended.amend(undone) catch _ { return proof_only(true) }
  for at, call in calls {
    invariant plain.lacks_only(undone.id, amended) and amended.has_amendment(undone.id)
    invariant plain.has_the_dates_of(undone.id, amended)
    invariant has_payment(calls[..at]) or plain.has_paid_like(amended)

    if not make_on_both(call, edit plain, edit amended, undone.id) { return proof_only(false) }
  }

  matches_once_undone(plain, amended, undone.id, has_payment(calls))
}

// Returns true if both accounts accept the call, or both refuse it.
fn make_on_both(call: Call, edit plain: Account, edit amended: Account, id: Str) -> Bool {
  proved require plain.lacks_only(id, amended), amended.has_amendment(id), not call.names(id)
  proved require plain.has_the_dates_of(id, amended), call is not :settle_on(_)

  claim result
  claim plain.lacks_only(id, amended) and amended.has_amendment(id)
  claim plain.has_the_dates_of(id, amended)
  claim if not call.is_payment() and (old plain).has_paid_like(old amended) {
    plain.has_paid_like(amended)
  }

  if call is :undo(other) {
    proof account.undos_commute(amended, id, other)
  }

  call.make(edit amended) == call.make(edit plain)
}

// What both of those promise in the end. The undo is accepted, and the findings are then `plain`'s.
// So is the whole account, and with it every statement, unless there was a payment, which an undo
// doesn't take back.
fn matches_once_undone(
  plain: Account,
  amended: Account,
  id: Str,
  was_paid: Bool,
) -> ProofOnly<Bool> {
  proved require plain.lacks_only(id, amended), amended.has_amendment(id)
  proved require was_paid or plain.has_paid_like(amended)

  claim result

  var undone = copy amended
  undone.undo(id) catch _ { return proof_only(false) }
  periods = undone.reassess()
  expected = plain.reassess()
  proof_only(
    periods.map(period => period.original) == expected.map(period => period.original)
      and periods.map(period => period.revised) == expected.map(period => period.revised)
      and (was_paid or (identical(undone, plain) and periods == expected))
  )
}

// Once the corrections are settled, none is asked for again.
pub fn nothing_is_paid_twice(before: Account) -> Bool {
  claim result

  var after = copy before
  after.settle()
  after.reassess()
    .all(period => period.interest_correction() == 0 and period.penalty_correction() == 0)
}

// Follows the money for one period through any calls. What had been paid at first, each correction
// that was settled and the one that's still open add up to exactly what's due in the end.
pub fn payments_add_up(before: Account, at: Size, calls: [Call]) -> Bool {
  proved require at < before.paid_so_far().size

  claim result

  var bank = copy before
  first = bank.reassess()[at].paid
  var interest = i128(first.interest.units), penalty = i128(first.penalty.units)
  for call in calls {
    invariant interest == bank.paid_so_far()[at].interest.units
    invariant penalty == bank.paid_so_far()[at].penalty.units

    open = bank.reassess()[at]
    _ = call.make(edit bank)
    if call is :settle {
      interest += open.interest_correction().units
      penalty += open.penalty_correction().units
    } else if call is :settle_on(_) {
      // What this pays is claimed on `settle_on` itself.
      now = bank.reassess()[at].paid
      interest += (now.interest - open.paid.interest).units
      penalty += (now.penalty - open.paid.penalty).units
    }
  }

  last = bank.reassess()[at]
  interest + last.interest_correction().units == last.revised.interest.units
    and penalty + last.penalty_correction().units == last.revised.penalty().units
}

// On a settlement's date, every balance is zero.
pub fn a_settlement_leaves_nothing_open(before: Account, settlement: Settlement) -> Bool {
  claim result

  var after = copy before
  after.settle_on(settlement) catch _ { return true }
  printed = after.statement(settlement.date) catch _ { return true }
  printed.balance == Figures { penalty: 0, interest: 0, late_interest: 0, net_to_bank: 0 }
}

// A filing, amendment, undo or settlement that doesn't count on a date leaves that date's statement
// as it was, and can't get it refused.
pub fn a_statement_can_be_reprinted(before: Account, date: Date, call: Call) -> Bool {
  proved require call.comes_after(date, before)

  claim result

  if call is :undo(id) {
    proof account.a_later_undo_is_ignored(before, id, date)
  }

  var after = copy before
  _ = call.make(edit after)
  prove after.counts_like(before, date) by { cases call }
  proof account.ledgers_agree(after, before, date)
  printed_on(after, date) == printed_on(before, date)
}

spec fn Call.comes_after(self, date: Date, bank: Account) -> Bool {
  match self {
    :file(policy, filing) =>
      policy.period_starting(filing.period) is some(scheduled) and scheduled.period.end >= date
    :amend(amendment) => amendment.received is some(received) and received > date
    :undo(id) => bank.received_after(id, date)
    :settle_on(settlement) => settlement.date > date
    :settle => false
  }
}

fn printed_on(bank: Account, date: Date) -> Statement? {
  bank.statement(date) catch _ { none }
}

// Whatever two lists of recorded breaches hold, the same calls are accepted, and a period's
// findings differ only in their offense. They don't differ at all unless the lists do, on a period
// before the first filing that its lookback reaches. Dated settlements are left out, since their
// amounts differ.
pub fn recorded_breaches_change_only_offenses(
  policy: Policy,
  listed: [Date],
  others: [Date],
  calls: [Call],
  at: Size,
) -> ProofOnly<Bool> {
  proved require every call in calls { call.keeps_to(policy) }

  claim result

  var one = Account.with_recorded_breaches(policy, listed) catch _ { return proof_only(true) }
  var other = Account.with_recorded_breaches(policy, others) catch _ { return proof_only(true) }
  for call in calls {
    invariant one.differs_only_in_recorded(other)
    invariant one.keeps_to(policy) and other.keeps_to(policy)
    invariant every start: Date {
      one.has_recorded(start) == listed.has(start)
        and other.has_recorded(start) == others.has(start)
    }

    if not make_with_both_lists(call, edit one, edit other, policy) { return proof_only(false) }
  }

  ones = one.reassess()
  periods = other.reassess()
  if at >= ones.size { return proof_only(true) }

  proof account.only_offenses_differ(one, other, policy, at)
  spec agree = every start: Date {
    if one.is_in_lookback(start, at, policy) { listed.has(start) == others.has(start) }
  }

  proof_only(
    ones[at].original.differs_only_in_offense(periods[at].original)
      and ones[at].revised.differs_only_in_offense(periods[at].revised)
      and (not agree
        or (ones[at].original == periods[at].original and ones[at].revised == periods[at].revised))
  )
}

spec fn Call.keeps_to(self, policy: Policy) -> Bool {
  match self {
    :file(given, _) => identical(given, policy)
    :amend(_) | :undo(_) | :settle => true
    :settle_on(_) => false
  }
}

// Returns true if both accounts accept the call, or both refuse it.
fn make_with_both_lists(
  call: Call,
  edit one: Account,
  edit other: Account,
  policy: Policy,
) -> Bool {
  proved require call.keeps_to(policy), one.differs_only_in_recorded(other)
  proved require one.keeps_to(policy), other.keeps_to(policy)

  claim result
  claim one.differs_only_in_recorded(other)
  claim one.keeps_to(policy) and other.keeps_to(policy)
  claim every start: Date {
    one.has_recorded(start) == (old one).has_recorded(start)
      and other.has_recorded(start) == (old other).has_recorded(start)
  }

  call.make(edit one) == call.make(edit other)
}
