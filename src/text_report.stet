// Lays out a case's findings and corrections for people to read.
import printf
import unicode { Align }
import ./case_file { Case }
import ./reserves/reserves { Finding, Money, Outcome, Reassessed, Totals }

pub fn render(case: Case) -> Text {
  var report = ""
  for name, bank in case.accounts {
    periods = bank.reassess()
    totals = reserves.totals(periods)
    report.add("{printf.replace_control_chars(name)}\n\n")
    report.add("{findings_table(periods)}\n")
    report.add("{corrections_table(periods)}\n")
    report.add("{bottom_line(totals)}\n\n")
  }

  report + "* In money-days: a balance times the days that it was held.\n"
}

// A period that the amendments changed has its original finding on a second row.
fn findings_table(periods: [Reassessed]) -> Text {
  var rows: List<List<Text>> = [
    ["Period", "Avg required", "Avg held", "Carried in*", "Carried out*", "Shortfall*", "Finding"],
  ]
  for period in periods {
    rows.push(finding_row("{period.revised.period.start}", period.revised, period.outcome()))
    if period.original != period.revised {
      outcome: Outcome = if period.original.breach is none { :compliant } else { :breach }
      rows.push(finding_row("  as filed", period.original, outcome))
    }
  }

  unicode.format_table(rows, [:left, :right, :right, :right, :right, :right, :left])
}

fn finding_row(label: Str, finding: Finding, outcome: Outcome) -> List<Text> {
  var verdict = outcome.name.replace("_", " ")
  if finding.breach is some(breach) { verdict.add(", offense {breach.offense}") }
  [
    label,
    figure(finding.average_required()),
    figure(finding.average_held()),
    figure(finding.carried_in()),
    figure(finding.carried_out),
    figure(finding.shortfall()),
    verdict,
  ]
}

fn corrections_table(periods: [Reassessed]) -> Text {
  var rows: List<List<Text>> = [
    ["Period", "Penalty due", "Paid", "Correction", "Interest due", "Paid", "Correction"],
  ]
  for period in periods {
    rows.push([
      "{period.revised.period.start}",
      figure(period.revised.penalty()),
      figure(period.paid.penalty),
      figure(period.penalty_correction()),
      figure(period.revised.interest),
      figure(period.paid.interest),
      figure(period.interest_correction()),
    ])
  }

  unicode.format_table(rows, [:left, :right, :right, :right, :right, :right, :right])
}

fn bottom_line(totals: Totals) -> Text {
  penalties = figure(totals.penalty_correction)
  interest = figure(totals.interest_correction)
  "Penalties change by {penalties} and interest by {interest}. {who_owes(totals.net_to_bank)}"
}

pub fn who_owes(net_to_bank: Money) -> Text {
  // The sign is dropped from the text, since the most negative Money has no absolute value.
  net = figure(net_to_bank)
  if net_to_bank > 0 {
    "The bank is owed {net}."
  } else if net_to_bank < 0 {
    "The bank owes {net.trim_prefix("-")}."
  } else {
    "Nothing is owed on balance."
  }
}

pub fn figure<D: Decimal>(value: D) -> Text { value.text().with_commas() }
