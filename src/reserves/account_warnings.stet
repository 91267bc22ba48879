// Reasons to doubt an account's figures, which are right only for the records that it was given.
part of account

// Each names a period by its first day.
pub type Warning = unfiled_period(Date) | might_be_covered(Date) | recorded_but_compliant(Date)

pub Warning is Shown {
  fn text(self) -> Text {
    match self {
      :unfiled_period(start) => "period {start} has ended and isn't filed"
      :might_be_covered(start) =>
        "breach {start} might be covered by a surplus from before the first filing"
      :recorded_but_compliant(start) =>
        "recorded breach {start} doesn't count, since its period is compliant"
    }
  }
}

// The warnings that go with `reassess`.
pub fn Account.warnings(self) -> List<Warning> {
  claim never panics
  claim every warning: Warning { result.has(warning) == @calls_for(warning, @findings()) }

  if @may_doubt_findings() { @warnings_about(@findings()) } else { [] }
}

// The warnings that go with the statement on this date. Give it the latest policy, since only a
// period that's in it can be found missing.
pub fn Account.statement_warnings(self, policy: Policy, date: Date) -> List<Warning> fails Refusal {
  claim never panics
  claim succeeds == @is_dated()
  claim if succeeds {
    every warning: Warning {
      result.has(warning)
        == if warning is :unfiled_period(start) {
          @is_overdue(start, policy, date)
        } else {
          @calls_for(warning, @ledger_on(date).findings())
        }
    }
  }

  @check_dated()
  var warnings = List<Warning>()
  if policy.period_after(@filed.last()?.period) is some(next) and next.end < date {
    warnings.push(:unfiled_period(next.start))
  }

  if @may_doubt_findings() {
    warnings.append(@warnings_about(@ledger_on(date).findings()))
  }

  warnings
}

// This saves reassessing a bank whose findings can't be warned of.
fn Account.may_doubt_findings(self) -> Bool {
  @prehistory.carry_periods_left > 0 or not @prehistory.recorded_breaches.is_empty()
}

// The findings have to start with the first filing's.
fn Account.warnings_about(self, findings: [Finding]) -> List<Warning> {
  claim every warning: Warning { result.has(warning) == @calls_for(warning, findings) }

  doubtful = findings.first_items(@prehistory.carry_periods_left)
    .filter(finding => finding.breach is not none)
  uncounted = findings.filter(finding => {
    finding.breach is none and @prehistory.recorded_breaches.has(finding.period.start)
  })

  doubtful.map(finding => Warning.might_be_covered(finding.period.start))
    + uncounted.map(finding => Warning.recorded_but_compliant(finding.period.start))
}
