// An account as it stood on a date.
part of account

// What a dated settlement paid to the bank. It's kept, and not worked out again, so that an undo
// can't change it.
data Settled { date: Date, paid: Figures, payments: List<Payment> }

// The net correction that a settlement paid for one period. Most have none, and aren't listed.
data Payment { at: Size, cents: i128 }

// All that counts on a date. A statement is made from this alone, so nothing later can change it.
type Ledger {
  date: Date,
  filed: List<Position>,
  first_paid: List<Paid>,
  revisions: List<Revision>,
  settlements: List<Settled>,
}
  claim @first_paid.size == @filed.size
  claim every revision in @revisions { revision.at < @filed.size }

// Says what each amendment up to this date cost, and what was then owed.
pub fn Account.statement(self, date: Date) -> Statement fails Refusal {
  @check_dated()
  @ledger_on(date).statement() else fail :figures_too_large(date)
}

// Records a payment of the whole balance on its date. Make the filings and amendments that count on
// that date first, since they're refused afterward.
pub fn Account.settle_on(edit self, settlement: Settlement) fails Refusal {
  date = settlement.date
  @check_dated()
  if @settlements.last() is some(previous) and date <= previous.date {
    fail :settlement_out_of_order(date, previous.date)
  }

  ledger = @ledger_on(date)
  findings = assessment.assess(corrected(ledger.filed, ledger.revisions))
  open = ledger.balance(findings) else fail :figures_too_large(date)
  if settlement.net_to_bank != open.net_to_bank { fail :wrong_settlement(date, open.net_to_bank) }

  var payments = List<Payment>()
  for at, finding in findings {
    cents = net_cents(finding, @paid[at])
    if cents != 0 { payments.push(Payment { at, cents }) }
    @paid[at] = Paid { interest: finding.interest, penalty: finding.penalty() }
  }

  @settlements.push(Settled { date, paid: open, payments })
}

fn Account.check_dated(self) fails Refusal {
  undated = @revisions.filter(revision => revision.received is none)
  if not undated.is_empty() {
    fail :undated_amendments(undated.map(revision => revision.id))
  }

  if @has_undated_settlement { fail :undated_settlement }
}

fn Account.ledger_on(self, date: Date) -> Ledger {
  ended = @filed.find_where(position => position.period.end >= date) else @filed.size
  Ledger {
    date,
    filed: copy @filed[..ended],
    first_paid: copy @first_paid[..ended],
    revisions: @revisions.filter(revision => revision.received is some(day) and day <= date),
    settlements: @settlements.filter(settled => settled.date <= date),
  }
}

// Returns none if a figure is too large to count.
fn Ledger.statement(self) -> Statement? {
  var findings = assessment.assess(@filed)
  as_filed = try Figures.of_cents(
    penalty: @penalty_to_bank(findings),
    interest: @interest_to_bank(findings),
    late_interest: 0,
  )

  var lines: List<Line> = [Line { date: none, entry: :as_filed, figures: as_filed }]
  for at, revision in @revisions {
    amended = assessment.assess(corrected(@filed, @revisions[..at + 1]))
    lines.push(try Line.of_amendment(revision.id, revision.received, findings, amended))
    findings = amended
  }

  // The sort is stable, so a day's amendments stay as listed, and before its settlement.
  for settled in @settlements {
    lines.push(try Line.of_settlement(settled.date, settled.paid))
  }

  lines[1..].sort_by(line => line.date else panic("only the first line has no date"))

  accrued = try Figures.of_cents(penalty: 0, interest: 0, late_interest: @late_to_bank(findings))
  lines.push(Line { date: @date, entry: :late_interest, figures: accrued })
  Statement { date: @date, lines, balance: try @balance(findings) }
}

// What's open, if these are the findings.
fn Ledger.balance(self, findings: [Finding]) -> Figures? {
  Figures.of_cents(
    penalty: @penalty_to_bank(findings)
      - @settlements.sum(settled => i128(settled.paid.penalty.units)),
    interest: @interest_to_bank(findings)
      - @settlements.sum(settled => i128(settled.paid.interest.units)),
    late_interest: @late_to_bank(findings)
      - @settlements.sum(settled => i128(settled.paid.late_interest.units)),
  )
}

// What these findings make due to the bank, in cents, against the filings' `paid`.
fn Ledger.penalty_to_bank(self, findings: [Finding]) -> i128 {
  @first_paid.sum(paid => i128(paid.penalty.units)) - penalty_cents(findings)
}

fn Ledger.interest_to_bank(self, findings: [Finding]) -> i128 {
  interest_cents(findings) - @first_paid.sum(paid => i128(paid.interest.units))
}

// All the late interest up to the ledger's date, settled or not, in cents. Each period's is rounded
// once.
fn Ledger.late_to_bank(self, findings: [Finding]) -> i128 {
  var cent_days = List.filled_by(@filed.size, at => {
    net_cents(findings[at], @first_paid[at]) * time.days_between(@filed[at].period.end, @date)
  })

  for settled in @settlements {
    days = time.days_between(settled.date, @date)
    for payment in settled.payments { cent_days[payment.at] -= payment.cents * days }
  }

  var total: i128 = 0
  for at, position in @filed { total += late_cents(cent_days[at], position.terms.value) }
  total
}

// One period's net correction to the bank.
fn net_cents(finding: Finding, paid: Paid) -> i128 {
  i128((finding.interest - paid.interest).units) - (finding.penalty() - paid.penalty).units
}
