// Compares what's due on the corrected history with what has already changed hands.
import json { Json }
import ./assessment { Finding }
import ./money { Amount, Money, is_countable }

// The interest that the bank has received for a period, and the penalty that it has paid.
pub data Paid { interest: Amount, penalty: Amount = 0 }

pub Paid is Json

// One period, as it was first filed and as it stands now.
pub data Reassessed { original: Finding, revised: Finding, paid: Paid }

// More interest for the bank, or if it's negative, interest that the bank has to return.
pub fn Reassessed.interest_correction(self) -> Money {
  claim @paid.interest.units + result.units == @revised.interest.units

  @revised.interest - @paid.interest
}

// More penalty for the bank to pay, or if it's negative, a refund.
pub fn Reassessed.penalty_correction(self) -> Money {
  claim @paid.penalty.units + result.units == penalty_due(@revised)

  @revised.penalty() - @paid.penalty
}

pub type Outcome = compliant | breach | new_breach | cleared_breach

pub fn Reassessed.outcome(self) -> Outcome {
  claim (result is :breach | :cleared_breach) == (@original.breach is not none)
  claim (result is :breach | :new_breach) == (@revised.breach is not none)

  outcome_of(@original.breach is not none, @revised.breach is not none)
}

table outcome_of(was_breach: Bool, is_breach: Bool) -> Outcome {
  false | false => :compliant
  false | true  => :new_breach
  true  | false => :cleared_breach
  true  | true  => :breach
}

pub data Totals { interest_correction: Money, penalty_correction: Money, net_to_bank: Money }

pub data TotalTooLarge {}

pub TotalTooLarge is Shown {
  fn text(self) -> Text { "the corrections are too large to count in cents" }
}

pub fn totals(periods: [Reassessed]) -> Totals {
  claim succeeds == can_total(periods)
  claim if succeeds { result.adds_up(periods) }

  interest = periods.sum(period => i128(period.interest_correction().units))
  penalty = periods.sum(period => i128(period.penalty_correction().units))
  Totals {
    interest_correction: in_cents(interest),
    penalty_correction: in_cents(penalty),
    net_to_bank: in_cents(interest - penalty),
  }
}

fn in_cents(total: i128) -> Money { Money.units(Int.of(total) else fail TotalTooLarge {}) }

pub spec fn penalty_due(finding: Finding) -> Int {
  if finding.breach is some(breach) { breach.penalty.units } else { 0 }
}

// All the interest that's due less all that was paid, in cents.
pub spec fn unpaid_interest(periods: [Reassessed]) -> Int {
  periods.sum(period => period.revised.interest.units)
    - periods.sum(period => period.paid.interest.units)
}

pub spec fn unpaid_penalties(periods: [Reassessed]) -> Int {
  periods.sum(period => penalty_due(period.revised))
    - periods.sum(period => period.paid.penalty.units)
}

pub spec fn can_total(periods: [Reassessed]) -> Bool {
  interest = unpaid_interest(periods)
  penalties = unpaid_penalties(periods)
  is_countable(interest) and is_countable(penalties) and is_countable(interest - penalties)
}

pub spec fn Totals.adds_up(self, periods: [Reassessed]) -> Bool {
  @interest_correction.units == unpaid_interest(periods)
    and @penalty_correction.units == unpaid_penalties(periods)
    and @net_to_bank.units == unpaid_interest(periods) - unpaid_penalties(periods)
}
