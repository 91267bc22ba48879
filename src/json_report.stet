// Writes banks' findings and corrections for other programs to read.
import json { Json }
import time { Date }
import ./case_file { Report }
import ./reserves/reserves { Breach, Finding, Money, MoneyDays, Outcome, Paid, Reassessed, Totals }

data Document is Json { banks: List<BankReport> }
data BankReport { name: Text, periods: List<PeriodReport>, totals: Totals }

data PeriodReport {
  start: Date,
  end: Date,
  outcome: Outcome,
  original: FindingReport,
  revised: FindingReport,
  paid: Paid,
  penalty_correction: Money,
  interest_correction: Money,
}

data FindingReport {
  average_required: Money,
  average_held: Money,
  required: MoneyDays,
  held: MoneyDays,
  carried_in: List<Source>,
  carried_out: MoneyDays,
  breach: Breach?,
  interest: Money,
}

data Source { period: Date, amount: MoneyDays }

pub fn render(reports: Map<Text, Report>) -> Text {
  banks = reports.map((name, report) => BankReport {
    name,
    periods: report.periods.map(period => period_report(period, report.periods)),
    totals: report.totals,
  })

  var text = json.pretty(json.encode(Document { banks }))
  text.add("\n")
  text
}

fn period_report(period: Reassessed, history: [Reassessed]) -> PeriodReport {
  PeriodReport {
    start: period.revised.period.start,
    end: period.revised.period.end,
    outcome: period.outcome(),
    original: finding_report(period.original, history),
    revised: finding_report(period.revised, history),
    paid: period.paid,
    penalty_correction: period.penalty_correction(),
    interest_correction: period.interest_correction(),
  }
}

fn finding_report(finding: Finding, history: [Reassessed]) -> FindingReport {
  FindingReport {
    average_required: finding.average_required(),
    average_held: finding.average_held(),
    required: finding.required,
    held: finding.held,
    carried_in: finding.draws.map(draw => Source {
      period: history[draw.from].revised.period.start,
      amount: draw.amount,
    }),
    carried_out: finding.carried_out,
    breach: finding.breach,
    interest: finding.interest,
  }
}
