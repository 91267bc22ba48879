// One bank's reserve account. What was first filed is never overwritten and no finding is stored,
// so undoing an amendment only has to forget it.
part account_ledger
part account_rules
part account_settlements
part account_warnings
part ledger_rules
part prehistory
part prehistory_rules

import json { Json }
import time { Date }
import ./assessment { Finding, Position }
import ./corrections { Paid, Reassessed, penalty_due }
import ./late_interest { late_cents }
import ./money { Amount, Money, MoneyDays, Volume, is_countable }
import ./policy { BadReport, Deposits, Period, Policy, Scheduled, Terms }
import ./statement { Figures, Line, Statement, interest_cents, penalty_cents }

// A period's record from before any amendment.
pub data Filing {
  period: Date,  // Its first day.
  deposits: Deposits,
  // The closing balance of every day, including weekends and holidays. An overdrawn day is 0.
  holdings: List<Amount>,
  paid: Paid,
}

// A complete report that replaces a period's earlier ones.
pub data Amendment { id: Text, period: Date, deposits: Deposits, received: Date? = none }

// A payment of all that's open on its date. The amount is negative if the bank paid.
pub data Settlement { date: Date, net_to_bank: Money }

pub Filing is Json
pub Amendment is Json
pub Settlement is Json

// An amendment that has been checked, so that it can't fail when an undo brings it back into
// effect.
data Revision { id: Text, at: Size, required: Volume, received: Date? }

// `filed`, `paid_as_filed` and `paid_to_date` have an item for each period.
pub type Account {
  prehistory: Prehistory,
  filed: List<Position>,
  paid_as_filed: List<Paid>,  // As each filing gave it.
  paid_to_date: List<Paid>,   // With every settlement added.
  revisions: List<Revision>,
  receipts: List<Receipt>,  // One for each dated settlement.
  has_undated_settlement: Bool,
}
  claim @paid_to_date.size == @filed.size and @paid_as_filed.size == @filed.size
  claim every revision in @revisions { revision.at < @filed.size }
  claim every revision in @revisions { is_after_its_period(revision, @filed) }
  claim dates_rise(@receipts)
  claim @has_undated_settlement or is_reconciled(@filed, @paid_as_filed, @paid_to_date, @receipts)
  claim every at in 1..@filed.size { @filed[at].period.follows(@filed[at - 1].period) }
  claim is_in_order(@filed)

  // What was filed is never rewritten, and only a settlement changes a payment.
  claim every method {
    @filed.size >= (old @filed).size and identical(@filed[..(old @filed).size], (old @filed)[..])
  }

  claim every method {
    identical(@prehistory.recorded_breaches, old @prehistory.recorded_breaches)
  }
  claim every method except [file] { identical(@prehistory, old @prehistory) }
  claim every method {
    @paid_as_filed[..(old @paid_as_filed).size] == old @paid_as_filed
  }
  claim every method except [settle, settle_on] {
    @paid_to_date[..(old @paid_to_date).size] == old @paid_to_date
  }

  // Nothing, not even an undo, changes what a dated settlement paid.
  claim every method { (old @receipts).is_prefix_of(@receipts) }
  claim every method except [settle_on] { @receipts == old @receipts }
  claim every method except [settle] { @has_undated_settlement == old @has_undated_settlement }

  // Only `amend` and `undo` change the amendments, or which ids are in use.
  claim every method except [amend, undo] { @revisions == old @revisions }
  claim every method except [amend, undo] {
    every id: Text { @has_amendment(id) == (old self).has_amendment(id) }
  }

pub type Refusal =
  | not_in_calendar(Date)
  | breach_not_in_calendar(Date)
  | out_of_sequence(Date)
  | wrong_day_count(period: Period, given: Int)
  | holdings_too_large(Date)
  | bad_report(Date, BadReport)
  | not_filed(Date)
  | duplicate_amendment(Text)
  | unknown_amendment(Text)
  | received_too_soon(id: Text, period_end: Date)
  | received_out_of_order(id: Text, previous: Date)
  | filed_after_settlement(start: Date, settled: Date)
  | amended_after_settlement(id: Text, settled: Date)
  | settlement_out_of_order(date: Date, previous: Date)
  | wrong_settlement(date: Date, paid: Money, open: Money)
  | undated_amendments(List<Text>)
  | undated_settlement
  | figures_too_large(Date)

pub Refusal is Shown {
  fn text(self) -> Text {
    match self {
      :not_in_calendar(start) => "no period starts on {start}"
      :breach_not_in_calendar(start) => "no period starts on {start}, the date of a recorded breach"
      :out_of_sequence(start) => "period {start} doesn't follow the one filed before it"
      :wrong_day_count(period, given) =>
        "period {period.start} needs a holding for each day: {period.days()}, not {given}"
      :holdings_too_large(start) => "period {start}: the holdings are too large to count in cents"
      :bad_report(start, reason) => "period {start}: {reason}"
      :not_filed(start) => "no report was filed for a period that starts on {start}"
      :duplicate_amendment(id) => "there's already an amendment \"{id}\""
      :unknown_amendment(id) => "there's no amendment \"{id}\""
      :received_too_soon(id, end) =>
        "amendment \"{id}\" has to be received after its period's last day, {end}"
      :received_out_of_order(id, previous) =>
        "amendment \"{id}\" can't be received before {previous}, the date of an earlier one"
      :filed_after_settlement(start, settled) =>
        "period {start} had to be filed before the settlement on {settled}"
      :amended_after_settlement(id, settled) =>
        "amendment \"{id}\" had to be made before the settlement on {settled}"
      :settlement_out_of_order(date, previous) =>
        "the settlement on {date} has to be later than the one before it, on {previous}"
      :wrong_settlement(date, paid, open) =>
        "the settlement on {date} paid {paid}, but the balance on that date is {open}"
      :undated_amendments(ids) => {
        quoted = ids.map(id => "\"{id}\"").join(", ")
        "a statement or a dated settlement needs a received date for amendment {quoted}"
      }
      :undated_settlement => "a statement or a dated settlement can't follow an undated settlement"
      :figures_too_large(date) => "the figures on {date} are too large to count in cents"
    }
  }
}

pub fn Account.new() -> Account {
  claim result.filed.is_empty()
  claim every id: Text { not result.has_amendment(id) }
  claim result.prehistory.recorded_breaches.is_empty()

  Account {
    prehistory: Prehistory {},
    filed: [],
    paid_as_filed: [],
    paid_to_date: [],
    revisions: [],
    receipts: [],
    has_undated_settlement: false,
  }
}

// Opens an account for a bank with breaches on record, given by their periods' first days, in any
// order. They can't be added later, since that would change statements that were already settled.
pub fn Account.with_recorded_breaches(policy: Policy, starts: [Date]) -> Account fails Refusal {
  claim never panics
  claim succeeds == starts.all(start => policy.period_starting(start) is not none)
  claim if succeeds {
    prehistory = Prehistory { recorded_breaches: result.prehistory.recorded_breaches }
    identical(result, Account { ..Account(), prehistory })
      and every start: Date { result.has_recorded(start) == starts.has(start) }
  }

  for start in starts {
    if policy.period_starting(start) is none { fail :breach_not_in_calendar(start) }
  }

  Account { ..Account(), prehistory: Prehistory { recorded_breaches: Set.of(starts) } }
}

// Adds the bank's next period. Its first may be any in the calendar.
pub fn Account.file(edit self, policy: Policy, filing: Filing) fails Refusal {
  claim never panics
  claim succeeds
    == (can_file(old @filed, policy, filing)
      and is_filed_in_time(policy, filing, @receipts)
      and ((old @filed).size > 0
        or are_scheduled_before(policy, filing.period, @prehistory.recorded_breaches)))
  claim if fails { identical(self, old self) }
  claim @revisions == old @revisions
  claim if succeeds { @paid_to_date == old @paid_to_date + [filing.paid] }
  claim if succeeds { @paid_as_filed == old @paid_as_filed + [filing.paid] }
  claim if succeeds {
    @filed.last() is some(added)
      and identical(@filed, old @filed + [added])
      and is_as_filed(added, policy, filing)
  }

  claim if (old self).has_right_priors(policy) { @has_right_priors(policy) }
  claim if succeeds and (old @filed).is_empty() {
    @prehistory.has_right_carryover(policy, filing.period)
  } else {
    identical(@prehistory, old @prehistory)
  }

  scheduled = policy.period_starting(filing.period) else fail :not_in_calendar(filing.period)
  period = scheduled.period
  if @filed.last() is some(last) and time.days_between(last.period.end, period.start) != 1 {
    fail :out_of_sequence(period.start)
  }

  // That settlement was to pay everything open on its date, which would now include this period.
  if @receipts.last() is some(receipt) and period.end < receipt.date {
    fail :filed_after_settlement(period.start, receipt.date)
  }

  if filing.holdings.size != period.days() { fail :wrong_day_count(period, filing.holdings.size) }

  held = total_held(filing.holdings) else fail :holdings_too_large(period.start)
  required = total_required(period, scheduled.terms.value, filing.deposits)
  if @filed.is_empty() { @prehistory.end_at(policy, scheduled) }

  prior_breaches = @prehistory.prior_breaches(@filed.size, scheduled.terms.lookback_periods)
  @filed.push(Position { period, terms: scheduled.terms, required, held, prior_breaches })
  @paid_as_filed.push(filing.paid)
  @paid_to_date.push(filing.paid)
}

// Of a period's amendments, the latest that hasn't been undone is in effect.
pub fn Account.amend(edit self, amendment: Amendment) fails Refusal {
  claim never panics
  claim succeeds
    == (not (old self).has_amendment(amendment.id)
      and can_amend(@filed, amendment)
      and is_received_in_time(amendment, @filed, old @revisions, @receipts))
  claim if fails { identical(self, old self) }
  claim identical(@filed, old @filed) and @paid_to_date == old @paid_to_date
  claim if succeeds { @revisions == old @revisions + [checked(amendment, @filed)] }
  claim every id: Text {
    @has_amendment(id) == ((old self).has_amendment(id) or (succeeds and id == amendment.id))
  }

  // It takes effect with its own deposits, and changes no other period's requirement.
  claim if succeeds {
    has_taken_effect(amendment, @filed, (old self).findings(), @findings())
  }

  claim every at, position in @filed {
    if position.period.start < amendment.period { (old self).starts_like(self, at + 1) }
  }

  if @has_amendment(amendment.id) { fail :duplicate_amendment(amendment.id) }

  revision = checked(amendment, @filed)
  if revision.received is some(received) { @check_received(revision, received) }
  @revisions.push(revision)
}

fn Account.check_received(self, revision: Revision, received: Date) fails Refusal {
  proved require revision.at < @filed.size

  claim succeeds
    == (@filed[revision.at].period.end < received and is_in_turn(received, @revisions, @receipts))

  end = @filed[revision.at].period.end
  if received <= end { fail :received_too_soon(revision.id, end) }

  for earlier in reverse @revisions {
    if earlier.received is some(previous) and received < previous {
      fail :received_out_of_order(revision.id, previous)
    }
  }

  // It would count on that settlement's date, without having been paid for.
  if @receipts.last() is some(receipt) and received <= receipt.date {
    fail :amended_after_settlement(revision.id, receipt.date)
  }
}

fn checked(amendment: Amendment, filed: [Position]) -> Revision fails Refusal {
  claim if is_in_order(filed) { succeeds == can_amend(filed, amendment) }
  claim if succeeds { is_as_amended(result, filed, amendment) }

  at = filed.find_where(position => position.period.start == amendment.period)
    else fail :not_filed(amendment.period)
  required = total_required(filed[at].period, filed[at].terms.value, amendment.deposits)
  Revision { id: amendment.id, at, required, received: amendment.received }
}

// Withdraws any amendment, and not only the latest, as if it had never been made.
pub fn Account.undo(edit self, id: Str) fails Refusal {
  claim never panics
  claim succeeds == (old self).has_amendment(id)
  claim @revisions == (old @revisions).filter(revision => revision.id != id)
  claim identical(@filed, old @filed) and @paid_to_date == old @paid_to_date
  claim every other: Text {
    @has_amendment(other) == ((old self).has_amendment(other) and other != id)
  }

  if not @has_amendment(id) { fail :unknown_amendment(id) }

  @revisions.retain(revision => revision.id != id)
}

pub fn Account.has_amendment(self, id: Str) -> Bool {
  @revisions.any(revision => revision.id == id)
}

// The findings on the corrected history, one for each period.
pub fn Account.findings(self) -> List<Finding> {
  // This carries the claims on `assess` over to an account, even if findings come to be cached.
  claim result == assessment.assess(corrected(@filed, @revisions))

  claim result.size == @filed.size
  claim every at, position in @filed {
    result[at].period == position.period
      and result[at].held == position.held
      and result[at].required == in_effect(position, @revisions, at)
  }

  assessment.assess(corrected(@filed, @revisions))
}

// Sets each period's original and revised findings beside what was paid for it.
pub fn Account.reassess(self) -> List<Reassessed> {
  claim never panics
  claim result.map(period => period.original) == assessment.assess(@filed)
  claim result.map(period => period.revised) == @findings()
  claim result.map(period => period.paid) == @paid_to_date

  original = assessment.assess(@filed)
  revised = @findings()
  List.filled_by(@filed.size, at => Reassessed {
    original: original[at],
    revised: revised[at],
    paid: @paid_to_date[at],
  })
}

fn corrected(filed: [Position], revisions: [Revision]) -> List<Position> {
  proved require every revision in revisions { revision.at < filed.size }

  claim result.size == filed.size
  claim every at in 0..filed.size {
    identical(result[at], Position { ..filed[at], required: in_effect(filed[at], revisions, at) })
  }

  var history = copy filed
  for revision in revisions { history[revision.at].required = revision.required }
  history
}

fn total_held(holdings: [Amount]) -> Volume? {
  claim match result {
    some(total) => total.units == held_cents(holdings)
    none => not is_countable(held_cents(holdings))
  }

  cents = try Int.of(holdings.sum(holding => i128(holding.units)))
  MoneyDays.units(cents)
}

fn total_required(period: Period, terms: Terms, deposits: Deposits) -> Volume fails Refusal {
  claim succeeds == is_valid_report(period, terms, deposits)
  claim if succeeds { result.units == required_cents(period, terms, deposits) }

  average = terms.requirement(deposits) catch reason { fail :bad_report(period.start, reason) }
  cents = average.units.checked_mul(period.days()) else fail :bad_report(period.start, :too_large)
  MoneyDays.units(cents)
}
