// Lays out banks' findings and corrections for people to read.
import printf
import unicode { Align }
import ./case_file { Report }
import ./reserves/reserves { Finding, Outcome, Reassessed, Totals }
import ./text_amounts { figure, who_owes }

pub fn render(reports: Map<Text, Report>) -> Text {
  var text = ""
  for name, report in reports {
    text.add("{printf.replace_control_chars(name)}\n\n")
    text.add("{findings_table(report.periods)}\n")
    text.add("{corrections_table(report.periods)}\n")
    text.add("{bottom_line(report.totals)}\n\n")
  }

  text.add("* In money-days: a balance times the days that it was held.\n")
  text
}

// A period that the amendments changed has its original finding on a second row.
fn findings_table(periods: [Reassessed]) -> Text {
  var rows: List<List<Text>> = [
    ["Period", "Avg required", "Avg held", "Carried in*", "Carried out*", "Shortfall*", "Finding"],
  ]
  for period in periods {
    rows.push(finding_row("{period.revised.period.start}", period.revised, period.outcome()))
    if period.original != period.revised {
      outcome: Outcome = if period.original.breach is none { :compliant } else { :breach }
      rows.push(finding_row("  as filed", period.original, outcome))
    }
  }

  unicode.format_table(rows, [:left, :right, :right, :right, :right, :right, :left])
}

fn finding_row(label: Str, finding: Finding, outcome: Outcome) -> List<Text> {
  var verdict = outcome.name.replace("_", " ")
  if finding.breach is some(breach) { verdict.add(", offense {breach.offense}") }
  [
    label,
    figure(finding.average_required()),
    figure(finding.average_held()),
    figure(finding.carried_in()),
    figure(finding.carried_out),
    figure(finding.shortfall()),
    verdict,
  ]
}

fn corrections_table(periods: [Reassessed]) -> Text {
  var rows: List<List<Text>> = [
    ["Period", "Penalty due", "Paid", "Correction", "Interest due", "Paid", "Correction"],
  ]
  for period in periods {
    rows.push([
      "{period.revised.period.start}",
      figure(period.revised.penalty()),
      figure(period.paid.penalty),
      figure(period.penalty_correction()),
      figure(period.revised.interest),
      figure(period.paid.interest),
      figure(period.interest_correction()),
    ])
  }

  unicode.format_table(rows, [:left, :right, :right, :right, :right, :right, :right])
}

fn bottom_line(totals: Totals) -> Text {
  penalties = figure(totals.penalty_correction)
  interest = figure(totals.interest_correction)
  "Penalties change by {penalties} and interest by {interest}. {who_owes(totals.net_to_bank)}"
}
