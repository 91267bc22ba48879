// A bank's statement of account. Every figure is money owed to the bank, so a penalty is negative.
import time { Date }
import ./assessment { Finding }
import ./money { Money }

pub data Statement { date: Date, lines: List<Line>, balance: Figures }

// Only the "as filed" line has no date.
pub data Line { date: Date?, entry: Entry, figures: Figures }

pub type Entry = as_filed | amendment(Effect) | settlement | late_interest

// The breaches that an amendment revealed and cleared, by their periods' first days, oldest first.
pub data Effect { id: Text, new_breaches: List<Date>, cleared_breaches: List<Date> }

pub data Figures { penalty: Money, interest: Money, late_interest: Money, net_to_bank: Money }

// Returns none if one of them, or their sum, is too large to count.
internal fn Figures.of_cents(penalty: i128, interest: i128, late_interest: i128) -> Figures? {
  Figures {
    penalty: Money.units(try Int.of(penalty)),
    interest: Money.units(try Int.of(interest)),
    late_interest: Money.units(try Int.of(late_interest)),
    net_to_bank: Money.units(try Int.of(penalty + interest + late_interest)),
  }
}

// A settlement takes what it paid off the balance. Returns none if a figure is too large.
internal fn Line.of_settlement(date: Date, paid: Figures) -> Line? {
  figures = try Figures.of_cents(
    penalty: -i128(paid.penalty.units),
    interest: -i128(paid.interest.units),
    late_interest: -i128(paid.late_interest.units),
  )
  Line { date, entry: :settlement, figures }
}

// Compares the same periods before and after an amendment. Returns none if a figure is too large.
internal fn Line.of_amendment(
  id: Str,
  received: Date?,
  before: [Finding],
  after: [Finding],
) -> Line? {
  effect = Effect {
    id,
    new_breaches: breaches_only_in(after, before),
    cleared_breaches: breaches_only_in(before, after),
  }

  figures = try Figures.of_cents(
    penalty: penalty_cents(before) - penalty_cents(after),
    interest: interest_cents(after) - interest_cents(before),
    late_interest: 0,
  )
  Line { date: received, entry: :amendment(effect), figures }
}

fn breaches_only_in(findings: [Finding], others: [Finding]) -> List<Date> {
  var starts = List<Date>()
  for at, finding in findings {
    if finding.breach is not none and others[at].breach is none {
      starts.push(finding.period.start)
    }
  }

  starts
}

internal fn penalty_cents(findings: [Finding]) -> i128 {
  findings.sum(finding => i128(finding.penalty().units))
}

internal fn interest_cents(findings: [Finding]) -> i128 {
  findings.sum(finding => i128(finding.interest.units))
}
