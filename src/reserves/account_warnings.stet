// Reasons to doubt an account's figures, which are right only for the records that it was given.
part of account

// Each names a period by its first day.
pub type Warning = | unfiled_period(Date)

pub Warning is Shown {
  fn text(self) -> Text {
    match self {
      :unfiled_period(start) => "period {start} has ended and isn't filed"
    }
  }
}

// The warnings that go with the statement on this date. Give it the latest policy, since only a
// period that's in it can be found missing.
pub fn Account.statement_warnings(self, policy: Policy, date: Date) -> List<Warning> {
  var warnings = List<Warning>()
  if policy.period_after(@filed.last()?.period) is some(next) and next.end < date {
    warnings.push(:unfiled_period(next.start))
  }

  warnings
}
