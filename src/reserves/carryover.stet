// The surpluses that a bank has carried forward and not yet used. Periods are named by their
// position in the bank's history.
import ./money { Volume }

// A part of one period's surplus, spent on a later period's deficit.
pub data Draw { from: Size, amount: Volume }

pub data Lot { from: Size, usable_through: Int, left: Volume }

// The lots are in the order that they're spent: the soonest to lapse first, and then the oldest.
// That leaves the bank the most for later. It's only unlike oldest first after the terms change.
pub type Carryover { pub readonly lots: List<Lot> }
  claim is_queued(@lots)

spec fn is_queued(lots: [Lot]) -> Bool {
  every later in 0..lots.size {
    every earlier in 0..later { lots[earlier].goes_before(lots[later]) }
  }
}

pub spec fn Lot.goes_before(self, other: Lot) -> Bool {
  @usable_through < other.usable_through
    or (@usable_through == other.usable_through and @from < other.from)
}

pub fn Carryover.new() -> Carryover { Carryover { lots: [] } }

// The cents of one period's surplus that these draws spend.
pub spec fn drawn(draws: [Draw], from: Int) -> Int {
  draws.sum(draw => if draw.from == from { draw.amount.units } else { 0 })
}

// The cents of one period's surplus that are left.
pub spec fn Carryover.left_of(self, from: Int) -> Int { left_in(@lots, from) }

spec fn left_in(lots: [Lot], from: Int) -> Int {
  lots.sum(lot => if lot.from == from { lot.left.units } else { 0 })
}

// Keeps a period's surplus for this many of the periods after it.
pub fn Carryover.add(edit self, from: Size, amount: Volume, periods: Size) {
  proved require every lot in @lots { lot.from < from }

  claim every other: Int {
    @left_of(other) == (old self).left_of(other) + if other == from { amount.units } else { 0 }
  }

  lot = Lot { from, usable_through: from + periods, left: amount }
  at = @lots.partition_point(other => other.usable_through <= lot.usable_through)
  @lots.insert(at, lot)
}

// Spends as much as it can on a period's deficit. Periods have to come in order, since this forgets
// what has lapsed.
pub fn Carryover.draw(edit self, period: Size, deficit: Volume) -> List<Draw> {
  claim every from: Int {
    drawn(result, from) + @left_of(from) <= (old self).left_of(from)
  }

  claim result.sum(draw => draw.amount.units) <= deficit.units
  claim every draw in result { draw.amount > 0 }

  // Nothing is lost until it lapses, and a deficit is left only if nothing else is.
  claim every from: Int {
    if (old @lots).all(lot => lot.from != from or period <= lot.usable_through) {
      drawn(result, from) + @left_of(from) == (old self).left_of(from)
    }
  }

  claim if result.sum(draw => draw.amount.units) < deficit.units {
    every from: Int { @left_of(from) == 0 }
  }

  // Only what hasn't lapsed is spent, and no lot's life is extended.
  claim every draw in result {
    any lot in old @lots { lot.from == draw.from and period <= lot.usable_through }
  }

  claim every lot in @lots {
    any was in old @lots {
      was.from == lot.from and was.usable_through == lot.usable_through
    }
  }

  // A lot is drawn on only when all that go before it are used up.
  claim every draw in result {
    any used in @lots {
      used.from == draw.from and every lot in @lots { lot.left == 0 or not lot.goes_before(used) }
    }
  }

  @lots.retain(lot => period <= lot.usable_through and lot.left > 0)

  var draws = List<Draw>(), needed = deficit
  for at, edit lot in @lots {
    invariant needed == 0 or every done in @lots[..at] { done.left == 0 }
    invariant draws.sum(draw => draw.amount.units) + needed.units == deficit.units

    if needed == 0 { break }
    amount = min(lot.left, needed)
    lot.left -= amount
    needed -= amount
    draws.push(Draw { from: lot.from, amount })
  }

  draws
}
