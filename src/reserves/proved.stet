// Rules that span several calls. Each function makes the real calls, and is proved to return true.
import ./account { Account, Amendment }

// An amendment that was accepted can be undone, and then every figure is what it was.
pub fn undo_restores_every_figure(before: Account, amendment: Amendment) -> Bool {
  claim result

  var after = copy before
  after.amend(amendment) catch _ { return true }
  after.undo(amendment.id) catch _ { return false }
  prove identical(after, before)
  after.reassess() == before.reassess()
}

// Undoing one amendment after another was made gives what that other would have given alone.
pub fn undo_leaves_no_trace(before: Account, undone: Amendment, kept: Amendment) -> Bool {
  claim result

  var both = copy before, alone = copy before
  both.amend(undone) catch _ { return true }
  prove alone.lacks_only(undone.id, both)
  both.amend(kept) catch _ { return true }
  alone.amend(kept) catch _ { return false }
  prove alone.lacks_only(undone.id, both)
  both.undo(undone.id) catch _ { return false }
  prove identical(both, alone)
  both.reassess() == alone.reassess()
}

// Once the corrections are settled, none is asked for again.
pub fn nothing_is_paid_twice(before: Account) -> Bool {
  claim result

  var after = copy before
  after.settle()
  after.reassess()
    .all(period => period.interest_correction() == 0 and period.penalty_correction() == 0)
}
