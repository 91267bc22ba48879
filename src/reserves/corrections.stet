// Compares what's due on the corrected history with what has already changed hands.
import json { Json }
import ./assessment { Finding }
import ./money { Amount, Money }

// The interest that the bank has received for a period, and the penalty that it has paid.
pub data Paid { interest: Amount, penalty: Amount = 0 }

pub Paid is Json

// One period, as it was first filed and as it stands now.
pub data Reassessed { original: Finding, revised: Finding, paid: Paid }

// More interest for the bank, or if it's negative, interest that the bank has to return.
pub fn Reassessed.interest_correction(self) -> Money { @revised.interest - @paid.interest }

// More penalty for the bank to pay, or if it's negative, a refund.
pub fn Reassessed.penalty_correction(self) -> Money { @revised.penalty() - @paid.penalty }

pub type Outcome = compliant | breach | new_breach | cleared_breach

pub fn Reassessed.outcome(self) -> Outcome {
  outcome_of(@original.breach is not none, @revised.breach is not none)
}

table outcome_of(was_breach: Bool, is_breach: Bool) -> Outcome {
  false | false => :compliant
  false | true  => :new_breach
  true  | false => :cleared_breach
  true  | true  => :breach
}

pub data Totals { interest_correction: Money, penalty_correction: Money, net_to_bank: Money }

pub data TotalTooLarge {}

pub TotalTooLarge is Shown {
  fn text(self) -> Text { "the corrections are too large to count in cents" }
}

pub fn totals(periods: [Reassessed]) -> Totals {
  interest = periods.sum(period => i128(period.interest_correction().units))
  penalty = periods.sum(period => i128(period.penalty_correction().units))
  Totals {
    interest_correction: in_cents(interest),
    penalty_correction: in_cents(penalty),
    net_to_bank: in_cents(interest - penalty),
  }
}

fn in_cents(total: i128) -> Money { Money.units(Int.of(total) else fail TotalTooLarge {}) }
