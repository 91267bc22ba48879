// An account as it stood on a date.
part of account

// All that counts on a date. A statement is made from this alone, so nothing later can change it.
data Ledger { date: Date, filed: List<Position>, first_paid: List<Paid>, revisions: List<Revision> }

// Says what each amendment up to this date cost, and what was then owed.
pub fn Account.statement(self, date: Date) -> Statement fails Refusal {
  @check_dated()
  @ledger_on(date).statement() else fail :figures_too_large(date)
}

fn Account.check_dated(self) fails Refusal {
  undated = @revisions.filter(revision => revision.received is none)
  if not undated.is_empty() {
    fail :undated_amendments(undated.map(revision => revision.id))
  }

  if @has_undated_settlement { fail :undated_settlement }
}

fn Account.ledger_on(self, date: Date) -> Ledger {
  ended = @filed.find_where(position => position.period.end >= date) else @filed.size
  Ledger {
    date,
    filed: copy @filed[..ended],
    first_paid: copy @paid[..ended],
    revisions: @revisions.filter(revision => revision.received is some(day) and day <= date),
  }
}

// Returns none if a figure is too large to count.
fn Ledger.statement(self) -> Statement? {
  var findings = assessment.assess(@filed)
  as_filed = try Figures.of_cents(
    penalty: @penalty_to_bank(findings),
    interest: @interest_to_bank(findings),
    late_interest: 0,
  )

  var lines: List<Line> = [Line { date: none, entry: :as_filed, figures: as_filed }]
  for at, revision in @revisions {
    amended = assessment.assess(corrected(@filed, @revisions[..at + 1]))
    lines.push(try Line.of_amendment(revision.id, revision.received, findings, amended))
    findings = amended
  }

  accrued = try Figures.of_cents(penalty: 0, interest: 0, late_interest: @late_to_bank(findings))
  lines.push(Line { date: @date, entry: :late_interest, figures: accrued })
  Statement { date: @date, lines, balance: try @balance(findings) }
}

// What's open, if these are the findings.
fn Ledger.balance(self, findings: [Finding]) -> Figures? {
  Figures.of_cents(
    penalty: @penalty_to_bank(findings),
    interest: @interest_to_bank(findings),
    late_interest: @late_to_bank(findings),
  )
}

// What these findings make due to the bank, in cents, against the filings' `paid`.
fn Ledger.penalty_to_bank(self, findings: [Finding]) -> i128 {
  @first_paid.sum(paid => i128(paid.penalty.units)) - penalty_cents(findings)
}

fn Ledger.interest_to_bank(self, findings: [Finding]) -> i128 {
  interest_cents(findings) - @first_paid.sum(paid => i128(paid.interest.units))
}

// All the late interest up to the ledger's date, in cents. Each period's is rounded once.
fn Ledger.late_to_bank(self, findings: [Finding]) -> i128 {
  var total: i128 = 0
  for at, position in @filed {
    days = time.days_between(position.period.end, @date)
    total += late_cents(net_cents(findings[at], @first_paid[at]) * days, position.terms.value)
  }

  total
}

// One period's net correction to the bank.
fn net_cents(finding: Finding, paid: Paid) -> i128 {
  i128((finding.interest - paid.interest).units) - (finding.penalty() - paid.penalty).units
}
