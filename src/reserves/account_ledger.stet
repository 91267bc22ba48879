// An account as it stood on a date.
part of account

// All that counts on a date. A statement is made from this alone, so nothing later can change it.
type Ledger {
  date: Date,
  filed: List<Position>,
  paid_as_filed: List<Paid>,
  revisions: List<Revision>,
  receipts: List<Receipt>,
}
  claim @paid_as_filed.size == @filed.size
  claim every revision in @revisions { revision.at < @filed.size }

// Says what each amendment up to this date cost, and what was then owed.
pub fn Account.statement(self, date: Date) -> Statement fails Refusal {
  claim succeeds == (@is_dated() and @ledger_on(date).statement() is not none)
  claim if succeeds { @ledger_on(date).statement() == result }
  claim if succeeds {
    result.date == date and result.balance.are_total_of(result.lines)
  }

  claim if succeeds {
    @ledger_on(date).is_open(result.balance, @ledger_on(date).findings())
  }

  @check_dated()
  @ledger_on(date).statement() else fail :figures_too_large(date)
}

fn Account.check_dated(self) fails Refusal {
  claim succeeds == @is_dated()

  undated = @revisions.filter(revision => revision.received is none)
  if not undated.is_empty() {
    fail :undated_amendments(undated.map(revision => revision.id))
  }

  if @has_undated_settlement { fail :undated_settlement }
}

fn Account.ledger_on(self, date: Date) -> Ledger {
  claim never panics
  claim result.is_what_counts(self, date)

  ended = @filed.find_where(position => position.period.end >= date) else @filed.size
  Ledger {
    date,
    filed: copy @filed[..ended],
    paid_as_filed: copy @paid_as_filed[..ended],
    revisions: @revisions.filter(revision => revision.received is some(day) and day <= date),
    receipts: @receipts.filter(receipt => receipt.date <= date),
  }
}

fn Ledger.findings(self) -> List<Finding> { @findings_after(@revisions.size) }

// The findings on only the first `count` amendments.
fn Ledger.findings_after(self, count: Size) -> List<Finding> {
  require count <= @revisions.size

  claim result.size == @filed.size

  assessment.assess(corrected(@filed, @revisions[..count]))
}

// Returns none if a figure is too large to count.
fn Ledger.statement(self) -> Statement? {
  claim if result is some(printed) {
    printed.date == @date
      and printed.balance.are_total_of(printed.lines)
      and @is_open(printed.balance, @findings())
  }

  // Each amendment and settlement has its line, between "as filed" and "late interest".
  claim if result is some(printed) {
    printed.lines.size == @revisions.size + @receipts.size + 2
      and @shows_as_filed(printed.lines[0], @findings_after(0))
      and printed.lines[printed.lines.size - 1].entry == :late_interest
      and printed.lines[printed.lines.size - 1].figures.are(0, 0, @all_late(@findings()))
  }

  claim if result is some(printed) {
    (@amendment_lines() is some(amended) and every line in amended { printed.lines.has(line) })
      and (@settlement_lines() is some(settled)
        and every line in settled { printed.lines.has(line) })
  }

  original = @findings_after(0)
  as_filed = try Figures.of_cents(
    penalty: @penalty_to_bank(original),
    interest: @interest_to_bank(original),
    late_interest: 0,
  )

  // The sort is stable, so a day's amendments stay as listed, and before its settlement.
  var dated = (try @amendment_lines()) + (try @settlement_lines())
  spec penalty = @open_penalty(@findings()) - as_filed.penalty.units
  spec interest = @open_interest(@findings()) - as_filed.interest.units
  spec late = -@receipts.sum(receipt => receipt.total.late_interest.units)
  prove statement.add_up_to(dated, penalty, interest, late)
  dated.sort_by(line => line.date else panic("only the first line has no date"))
  prove statement.add_up_to(dated, penalty, interest, late)

  revised = @findings()
  late_figures =
    try Figures.of_cents(penalty: 0, interest: 0, late_interest: @late_to_bank(revised))
  var lines: List<Line> = [Line { date: none, entry: :as_filed, figures: as_filed }]
  lines.append(dated)
  lines.push(Line { date: @date, entry: :late_interest, figures: late_figures })
  Statement { date: @date, lines, balance: try @balance(revised) }
}

fn Ledger.amendment_lines(self) -> List<Line>? {
  claim if result is some(lines) { add_up_to_change(lines, @findings_after(0), @findings()) }
  claim if result is some(lines) {
    lines.size == @revisions.size and every at, line in lines {
      shows_change(line, @revisions[at], @findings_after(at), @findings_after(at + 1))
    }
  }

  var lines = List<Line>(), before = @findings_after(0)
  for at, revision in @revisions {
    invariant before == @findings_after(at)
    invariant add_up_to_change(lines, @findings_after(0), before)
    invariant lines.size == at and every done, line in lines {
      shows_change(line, @revisions[done], @findings_after(done), @findings_after(done + 1))
    }

    after = @findings_after(at + 1)
    lines.push(try Line.of_amendment(revision.id, revision.received, before, after))
    before = after
  }

  lines
}

fn Ledger.settlement_lines(self) -> List<Line>? {
  claim if result is some(lines) { take_off(lines, @receipts) }
  claim if result is some(lines) {
    lines.size == @receipts.size and every at, line in lines { shows_receipt(line, @receipts[at]) }
  }

  var lines = List<Line>()
  for at, receipt in @receipts {
    invariant take_off(lines, @receipts[..at])

    lines.push(try Line.of_settlement(receipt.date, receipt.total))
  }

  lines
}

// What's open, if these are the findings.
fn Ledger.balance(self, findings: [Finding]) -> Figures? {
  claim (result is not none)
    == statement.can_count(@open_penalty(findings), @open_interest(findings), @open_late(findings))
  claim if result is some(figures) { @is_open(figures, findings) }

  Figures.of_cents(
    penalty: @penalty_to_bank(findings)
      - @receipts.sum(receipt => i128(receipt.total.penalty.units)),
    interest: @interest_to_bank(findings)
      - @receipts.sum(receipt => i128(receipt.total.interest.units)),
    late_interest: @late_to_bank(findings)
      - @receipts.sum(receipt => i128(receipt.total.late_interest.units)),
  )
}

// What these findings make due to the bank, in cents, against the filings' `paid`.
fn Ledger.penalty_to_bank(self, findings: [Finding]) -> i128 {
  @paid_as_filed.sum(paid => i128(paid.penalty.units)) - penalty_cents(findings)
}

fn Ledger.interest_to_bank(self, findings: [Finding]) -> i128 {
  interest_cents(findings) - @paid_as_filed.sum(paid => i128(paid.interest.units))
}

// All the late interest up to the ledger's date, settled or not, in cents. Each period's is rounded
// once.
fn Ledger.late_to_bank(self, findings: [Finding]) -> i128 {
  claim result == @all_late(findings)

  var cent_days = List.filled_by(@filed.size, at => {
    net_cents(findings[at], @paid_as_filed[at]) * time.days_between(@filed[at].period.end, @date)
  })

  spec unsettled = cent_days
  for done, receipt in @receipts {
    invariant cent_days.size == @filed.size
    invariant every at in 0..@filed.size {
      cent_days[at] == unsettled[at] - settled_cent_days(@receipts[..done], at, @date)
    }

    days = time.days_between(receipt.date, @date)
    spec before = cent_days
    for made, item in receipt.items {
      invariant cent_days.size == @filed.size
      invariant every at in 0..@filed.size {
        cent_days[at] == before[at] - paid_for(receipt.items[..made], at) * days
      }

      cent_days[item.at] -= item.cents * days
    }
  }

  var total: i128 = 0
  for at, position in @filed {
    invariant total == range_list(0, at).sum(done => @late_for(findings, done))

    total += late_cents(cent_days[at], position.terms.value)
  }

  total
}

// One period's net correction to the bank.
fn net_cents(finding: Finding, paid: Paid) -> i128 {
  claim result == net_due(finding, paid)

  i128((finding.interest - paid.interest).units) - (finding.penalty() - paid.penalty).units
}
