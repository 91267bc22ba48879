// The terms that the claims on statements and dated settlements use. They repeat the rules without
// calling the code, so that one slip can't change both. Amounts are in cents, owed to the bank.
part of account

pub spec fn Account.is_dated(self) -> Bool {
  not @has_undated_settlement and every revision in @revisions { revision.received is not none }
}

// The periods that ended before its date, and what's dated on or before it.
spec fn Ledger.is_what_counts(self, bank: Account, date: Date) -> Bool {
  @date == date
    and @filed.size <= bank.filed.size
    and (every at, position in bank.filed { (at < @filed.size) == (position.period.end < date) })
    and identical(@filed[..], bank.filed[..@filed.size])
    and @paid_as_filed == bank.paid_as_filed[..@filed.size]
    and @revisions == received_by(bank.revisions, date)
    and @receipts == settled_by(bank.receipts, date)
}

spec fn received_by(revisions: [Revision], date: Date) -> [Revision] {
  revisions.filter(revision => revision.received is some(day) and day <= date)
}

spec fn settled_by(receipts: [Receipt], date: Date) -> [Receipt] {
  receipts.filter(receipt => receipt.date <= date)
}

spec fn net_due(finding: Finding, paid: Paid) -> Int {
  finding.interest.units - paid.interest.units - penalty_due(finding) + paid.penalty.units
}

// The net correction that these items paid for one period.
spec fn paid_for(items: [ReceiptItem], at: Int) -> Int {
  items.sum(item => if item.at == at { item.cents } else { 0 })
}

// Each net correction that was settled for a period, times the days since.
spec fn settled_cent_days(receipts: [Receipt], at: Int, date: Date) -> Int {
  receipts.sum(receipt => {
    paid_for(receipt.items, at) * (time.epoch_day(date) - time.epoch_day(receipt.date))
  })
}

spec fn Ledger.late_for(self, findings: [Finding], at: Int) -> Int {
  position = @filed.get(at) else return 0
  finding = findings.get(at) else return 0
  paid = @paid_as_filed.get(at) else return 0
  days = time.epoch_day(@date) - time.epoch_day(position.period.end)
  cent_days = net_due(finding, paid) * days - settled_cent_days(@receipts, at, @date)
  late_interest.late_cents_due(cent_days, position.terms.value)
}

spec fn Ledger.all_late(self, findings: [Finding]) -> Int {
  range_list(0, @filed.size).sum(at => @late_for(findings, at))
}

spec fn Ledger.open_penalty(self, findings: [Finding]) -> Int {
  @paid_as_filed.sum(paid => paid.penalty.units)
    - findings.sum(finding => penalty_due(finding))
    - @receipts.sum(receipt => receipt.total.penalty.units)
}

spec fn Ledger.open_interest(self, findings: [Finding]) -> Int {
  findings.sum(finding => finding.interest.units)
    - @paid_as_filed.sum(paid => paid.interest.units)
    - @receipts.sum(receipt => receipt.total.interest.units)
}

spec fn Ledger.open_late(self, findings: [Finding]) -> Int {
  @all_late(findings) - @receipts.sum(receipt => receipt.total.late_interest.units)
}

spec fn Ledger.is_open(self, figures: Figures, findings: [Finding]) -> Bool {
  figures.are(@open_penalty(findings), @open_interest(findings), @open_late(findings))
}

spec fn Ledger.shows_as_filed(self, line: Line, original: [Finding]) -> Bool {
  line.entry == :as_filed
    and line.figures.are(
      @paid_as_filed.sum(paid => paid.penalty.units)
        - original.sum(finding => penalty_due(finding)),
      original.sum(finding => finding.interest.units)
        - @paid_as_filed.sum(paid => paid.interest.units),
      0,
    )
}

spec fn shows_change(line: Line, revision: Revision, before: [Finding], after: [Finding]) -> Bool {
  line.date == revision.received
    and line.entry is :amendment(effect)
    and effect.id == revision.id
    and add_up_to_change([line], before, after)
}

spec fn shows_receipt(line: Line, receipt: Receipt) -> Bool {
  line.date == receipt.date and line.entry == :settlement and take_off([line], [receipt])
}

spec fn add_up_to_change(lines: [Line], before: [Finding], after: [Finding]) -> Bool {
  statement.add_up_to(
    lines,
    before.sum(finding => penalty_due(finding)) - after.sum(finding => penalty_due(finding)),
    after.sum(finding => finding.interest.units) - before.sum(finding => finding.interest.units),
    0,
  )
}

// Says that these lines add up to the opposite of what the settlements paid.
spec fn take_off(lines: [Line], receipts: [Receipt]) -> Bool {
  statement.add_up_to(
    lines,
    -receipts.sum(receipt => receipt.total.penalty.units),
    -receipts.sum(receipt => receipt.total.interest.units),
    -receipts.sum(receipt => receipt.total.late_interest.units),
  )
}

spec fn Ledger.is_settled_by(self, net_to_bank: Money, findings: [Finding]) -> Bool {
  penalty = @open_penalty(findings)
  interest = @open_interest(findings)
  late = @open_late(findings)
  statement.can_count(penalty, interest, late) and net_to_bank.units == penalty + interest + late
}

// Each period with one of these findings has had its open correction, and no other has had
// anything.
spec fn pays_up(items: [ReceiptItem], before: [Paid], after: [Paid], findings: [Finding]) -> Bool {
  after.size == before.size and every at in 0..before.size {
    if at < findings.size {
      after[at].interest == findings[at].interest
        and after[at].penalty.units == penalty_due(findings[at])
        and paid_for(items, at) == net_due(findings[at], before[at])
    } else {
      after[at] == before[at] and paid_for(items, at) == 0
    }
  }
}

spec fn Ledger.is_clear(self, findings: [Finding]) -> Bool {
  @open_penalty(findings) == 0 and @open_interest(findings) == 0 and @open_late(findings) == 0
}

// A settlement has earned no late interest on its own date, so it leaves that total as it was.
proof fn settling_clears(before: Ledger, after: Ledger, findings: [Finding]) {
  require identical(after.filed, before.filed), after.paid_as_filed == before.paid_as_filed
  require after.date == before.date
  require after.receipts.last() is some(added)
    and after.receipts == before.receipts + [added]
    and added.date == before.date
    and before.is_open(added.total, findings)

  claim after.is_clear(findings)

  prove every at in 0..before.filed.size {
    after.late_for(findings, at) == before.late_for(findings, at)
  }

  prove after.all_late(findings) == before.all_late(findings)
}

// Says that each amendment with this id was received after the date.
pub spec fn Account.received_after(self, id: Str, date: Date) -> Bool {
  every revision in @revisions {
    revision.id != id or (revision.received is some(day) and day > date)
  }
}

// Says that this account differs from the other only in what doesn't count on the date.
pub spec fn Account.counts_like(self, other: Account, date: Date) -> Bool {
  @is_dated() == other.is_dated()
    and other.filed.size <= @filed.size
    and identical(@filed[..other.filed.size], other.filed[..])
    and @paid_as_filed[..other.filed.size] == other.paid_as_filed
    and (every at in other.filed.size..@filed.size { @filed[at].period.end >= date })
    and received_by(@revisions, date) == received_by(other.revisions, date)
    and settled_by(@receipts, date) == settled_by(other.receipts, date)
}

pub proof fn ledgers_agree(one: Account, other: Account, date: Date) {
  require one.counts_like(other, date)
  require one.ledger_on(date) returns _, other.ledger_on(date) returns _

  claim identical(one.ledger_on(date), other.ledger_on(date))

  ended = other.ledger_on(date).filed.size
  prove if ended < one.ledger_on(date).filed.size { one.filed[ended].period.end < date }
}

pub proof fn a_later_undo_is_ignored(bank: Account, id: Str, date: Date) {
  require bank.received_after(id, date)

  claim received_by(without(bank.revisions, id), date) == received_by(bank.revisions, date)

  removal_is_ignored(bank.revisions, id, date)
}

proof fn removal_is_ignored(revisions: [Revision], id: Str, date: Date) {
  require every revision in revisions {
    revision.id != id or (revision.received is some(day) and day > date)
  }

  claim received_by(without(revisions, id), date) == received_by(revisions, date)

  if revisions.size > 0 {
    removal_is_ignored(revisions[..revisions.size - 1], id, date)
  }
}

// The paid figures are the filings' plus what the settlements paid, and only for periods that had
// ended.
spec fn is_reconciled(
  filed: [Position],
  paid_as_filed: [Paid],
  paid_to_date: [Paid],
  receipts: [Receipt],
) -> Bool {
  paid_to_date.size == filed.size
    and paid_as_filed.size == filed.size
    and paid_to_date.sum(paid => paid.interest.units)
      == paid_as_filed.sum(paid => paid.interest.units)
        + receipts.sum(receipt => receipt.total.interest.units)
    and paid_to_date.sum(paid => paid.penalty.units)
      == paid_as_filed.sum(paid => paid.penalty.units)
        - receipts.sum(receipt => receipt.total.penalty.units)
    and every at, position in filed {
      paid_to_date[at] == paid_as_filed[at]
        or (receipts.last() is some(latest) and position.period.end < latest.date)
    }
}

// A settlement moves the paid figures by just what its receipt records.
proof fn settling_reconciles(
  before: Account,
  ledger: Ledger,
  findings: [Finding],
  added: Receipt,
  paid_to_date: [Paid],
) {
  require before.is_dated(), every receipt in before.receipts { receipt.date < added.date }
  require ledger.is_what_counts(before, added.date), findings.size == ledger.filed.size
  require ledger.is_open(added.total, findings)
  require pays_up(added.items, before.paid_to_date, paid_to_date, findings)

  claim is_reconciled(before.filed, before.paid_as_filed, paid_to_date, before.receipts + [added])

  counted = findings.size
  uncounted = before.paid_as_filed[counted..]
  prove ledger.receipts == before.receipts
  prove paid_to_date[counted..] == uncounted
  prove paid_to_date[..counted].map(paid => paid.interest.units)
    == findings.map(finding => finding.interest.units)
  prove paid_to_date[..counted].map(paid => paid.penalty.units)
    == findings.map(finding => penalty_due(finding))
  prove paid_to_date.sum(paid => paid.interest.units)
    == findings.sum(finding => finding.interest.units) + uncounted.sum(paid => paid.interest.units)
  prove paid_to_date.sum(paid => paid.penalty.units)
    == findings.sum(finding => penalty_due(finding)) + uncounted.sum(paid => paid.penalty.units)
}

// Says that every amendment and settlement counts on the date, and just the first `count` periods.
pub spec fn Account.is_up_to(self, date: Date, count: Int) -> Bool {
  0 <= count <= @filed.size
    and (every at, position in @filed { (at < count) == (position.period.end < date) })
    and (every revision in @revisions { revision.received is some(day) and day <= date })
    and every receipt in @receipts { receipt.date <= date }
}

// A statement's penalty and interest balances are those periods' open corrections in `reassess`.
pub proof fn balances_are_the_open_corrections(bank: Account, date: Date, count: Size) {
  require bank.is_up_to(date, count)
  require bank.statement(date) returns _, bank.reassess() returns _
  require bank.ledger_on(date).findings() returns _, bank.findings() returns _

  claim bank.statement(date).balance.interest.units
    == corrections.unpaid_interest(bank.reassess()[..count])
  claim bank.statement(date).balance.penalty.units
    == -corrections.unpaid_penalties(bank.reassess()[..count])

  ledger = bank.ledger_on(date)
  periods = bank.reassess()[..count]
  prove if ledger.filed.size < count { bank.filed[ledger.filed.size].period.end < date }
  prove if count < ledger.filed.size { bank.filed[count].period.end < date }
  prove ledger.filed.size == count
  prove ledger.revisions == bank.revisions
  prove ledger.receipts == bank.receipts
  assessment.later_periods_are_ignored(
    corrected(ledger.filed, ledger.revisions),
    corrected(bank.filed, bank.revisions),
    count,
  )
  prove periods.map(period => period.revised) == ledger.findings()
  prove periods.map(period => period.paid) == bank.paid_to_date[..count]
  prove bank.paid_to_date[count..] == bank.paid_as_filed[count..]
  prove periods.sum(period => period.revised.interest.units)
    == ledger.findings().sum(finding => finding.interest.units)
  prove periods.sum(period => penalty_due(period.revised))
    == ledger.findings().sum(finding => penalty_due(finding))
  prove periods.sum(period => period.paid.interest.units)
    == bank.paid_to_date[..count].sum(paid => paid.interest.units)
  prove periods.sum(period => period.paid.penalty.units)
    == bank.paid_to_date[..count].sum(paid => paid.penalty.units)
  prove bank.paid_to_date == bank.paid_to_date[..count] + bank.paid_as_filed[count..]
  prove bank.paid_as_filed == ledger.paid_as_filed + bank.paid_as_filed[count..]
  prove ledger.open_interest(ledger.findings()) == corrections.unpaid_interest(periods)
  prove ledger.open_penalty(ledger.findings()) == -corrections.unpaid_penalties(periods)
}
