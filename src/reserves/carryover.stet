// The surpluses that a bank has carried forward and not yet used. Periods are named by their
// position in the bank's history.
import ./money { Volume }

// A part of one period's surplus, spent on a later period's deficit.
pub data Draw { from: Size, amount: Volume }

data Lot { from: Size, usable_through: Int, left: Volume }

// The lots are in the order that they're spent: the soonest to lapse first, and then the oldest.
// That leaves the bank the most for later. It's only unlike oldest first after the terms change.
pub type Carryover { lots: List<Lot> }

pub fn Carryover.new() -> Carryover { Carryover { lots: [] } }

// Keeps a period's surplus for this many of the periods after it.
pub fn Carryover.add(edit self, from: Size, amount: Volume, periods: Size) {
  lot = Lot { from, usable_through: from + periods, left: amount }
  at = @lots.partition_point(other => other.usable_through <= lot.usable_through)
  @lots.insert(at, lot)
}

// Spends as much as it can on a period's deficit. Periods have to come in order, since this forgets
// what has lapsed.
pub fn Carryover.draw(edit self, period: Size, deficit: Volume) -> List<Draw> {
  @lots.retain(lot => period <= lot.usable_through and lot.left > 0)

  var draws = List<Draw>(), needed = deficit
  for edit lot in @lots {
    if needed == 0 { break }
    amount = min(lot.left, needed)
    lot.left -= amount
    needed -= amount
    draws.push(Draw { from: lot.from, amount })
  }

  draws
}
