// A bank's statement of account. Every figure is money owed to the bank, so a penalty is negative.
import time { Date }
import ./assessment { Finding }
import ./corrections { penalty_due }
import ./money { Money, is_countable }

pub data Statement { date: Date, lines: List<Line>, balance: Figures }

// Only the "as filed" line has no date.
pub data Line { date: Date?, entry: Entry, figures: Figures }

pub type Entry = as_filed | amendment(Effect) | settlement | late_interest

// The breaches that an amendment revealed and cleared, by their periods' first days, oldest first.
pub data Effect { id: Text, new_breaches: List<Date>, cleared_breaches: List<Date> }

pub data Figures { penalty: Money, interest: Money, late_interest: Money, net_to_bank: Money }

// Returns none if one of them, or their sum, is too large to count.
internal fn Figures.of_cents(penalty: i128, interest: i128, late_interest: i128) -> Figures? {
  claim (result is not none) == can_count(penalty, interest, late_interest)
  claim if result is some(figures) { figures.are(penalty, interest, late_interest) }

  Figures {
    penalty: Money.units(try Int.of(penalty)),
    interest: Money.units(try Int.of(interest)),
    late_interest: Money.units(try Int.of(late_interest)),
    net_to_bank: Money.units(try Int.of(penalty + interest + late_interest)),
  }
}

// A settlement takes what it paid off the balance. Returns none if a figure is too large.
internal fn Line.of_settlement(date: Date, paid: Figures) -> Line? {
  figures = try Figures.of_cents(
    penalty: -i128(paid.penalty.units),
    interest: -i128(paid.interest.units),
    late_interest: -i128(paid.late_interest.units),
  )
  Line { date, entry: :settlement, figures }
}

// Compares the same periods before and after an amendment. Returns none if a figure is too large.
internal fn Line.of_amendment(
  id: Str,
  received: Date?,
  before: [Finding],
  after: [Finding],
) -> Line? {
  effect = Effect {
    id,
    new_breaches: breaches_only_in(after, before),
    cleared_breaches: breaches_only_in(before, after),
  }

  figures = try Figures.of_cents(
    penalty: penalty_cents(before) - penalty_cents(after),
    interest: interest_cents(after) - interest_cents(before),
    late_interest: 0,
  )
  Line { date: received, entry: :amendment(effect), figures }
}

fn breaches_only_in(findings: [Finding], others: [Finding]) -> List<Date> {
  var starts = List<Date>()
  for at, finding in findings {
    if finding.breach is not none and others[at].breach is none {
      starts.push(finding.period.start)
    }
  }

  starts
}

internal fn penalty_cents(findings: [Finding]) -> i128 {
  claim result == findings.sum(finding => penalty_due(finding))

  findings.sum(finding => i128(finding.penalty().units))
}

internal fn interest_cents(findings: [Finding]) -> i128 {
  findings.sum(finding => i128(finding.interest.units))
}

pub spec fn can_count(penalty: Int, interest: Int, late_interest: Int) -> Bool {
  is_countable(penalty)
    and is_countable(interest)
    and is_countable(late_interest)
    and is_countable(penalty + interest + late_interest)
}

pub spec fn Figures.are(self, penalty: Int, interest: Int, late_interest: Int) -> Bool {
  @penalty.units == penalty
    and @interest.units == interest
    and @late_interest.units == late_interest
    and @adds_across()
}

spec fn Figures.adds_across(self) -> Bool {
  @net_to_bank.units == @penalty.units + @interest.units + @late_interest.units
}

// Says that these figures are the sum of each column, and that every line adds up across.
pub spec fn Figures.are_total_of(self, lines: [Line]) -> Bool {
  add_up_to(lines, @penalty.units, @interest.units, @late_interest.units) and @adds_across()
}

pub spec fn add_up_to(lines: [Line], penalty: Int, interest: Int, late_interest: Int) -> Bool {
  (every line in lines { line.figures.adds_across() })
    and lines.sum(line => line.figures.penalty.units) == penalty
    and lines.sum(line => line.figures.interest.units) == interest
    and lines.sum(line => line.figures.late_interest.units) == late_interest
    and lines.sum(line => line.figures.net_to_bank.units) == penalty + interest + late_interest
}
