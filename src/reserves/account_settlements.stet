// Paying an account's corrections, with a date or without one.
part of account

// The account's record of a Settlement that it accepted: what was paid to the bank, and for what.
// It's kept, and not worked out again, so that an undo can't change it.
data Receipt { date: Date, total: Figures, items: List<ReceiptItem> }

// The net correction that a settlement paid for one period. Most have none, and aren't listed.
data ReceiptItem { at: Size, cents: i128 }

// Records a payment of the whole balance on its date. Make the filings and amendments that count on
// that date first, since they're refused afterward.
pub fn Account.settle_on(edit self, settlement: Settlement) fails Refusal {
  spec was = (old self).ledger_on(settlement.date)

  claim succeeds
    == ((old self).is_dated()
      and (old @receipts).all(receipt => receipt.date < settlement.date)
      and was.is_settled_by(settlement.net_to_bank, was.findings()))
  claim if fails { identical(self, old self) }
  claim identical(@filed, old @filed) and @paid_as_filed == old @paid_as_filed
  claim if succeeds {
    @receipts.last() is some(added)
      and @receipts == old @receipts + [added]
      and added.date == settlement.date
      and was.is_open(added.total, was.findings())
      and pays_up(added.items, old @paid_to_date, @paid_to_date, was.findings())
  }

  // Nothing is left open on its date.
  claim if succeeds {
    @ledger_on(settlement.date).is_clear(@ledger_on(settlement.date).findings())
  } by {
    if succeeds {
      settling_clears(was, @ledger_on(settlement.date), was.findings())
    }
  }

  @check_dated()
  @check_follows_last_settlement(settlement.date)
  ledger = @ledger_on(settlement.date)
  findings = ledger.findings()
  total = ledger.balance_paid_by(settlement, findings)

  items = pay_corrections(edit @paid_to_date, findings)
  receipt = Receipt { date: settlement.date, total, items }
  proof settling_reconciles(old self, ledger, findings, receipt, @paid_to_date)
  @receipts.push(receipt)
}

fn Account.check_follows_last_settlement(self, date: Date) fails Refusal {
  claim succeeds == @receipts.all(receipt => receipt.date < date)

  if @receipts.last() is some(previous) and date <= previous.date {
    fail :settlement_out_of_order(date, previous.date)
  }
}

// Returns the balance, unless the settlement is for any other amount.
fn Ledger.balance_paid_by(self, settlement: Settlement, findings: [Finding]) -> Figures
    fails Refusal {
  claim succeeds == @is_settled_by(settlement.net_to_bank, findings)
  claim if succeeds { @is_open(result, findings) }

  open = @balance(findings) else fail :figures_too_large(@date)
  if settlement.net_to_bank != open.net_to_bank {
    fail :wrong_settlement(@date, settlement.net_to_bank, open.net_to_bank)
  }

  open
}

// Brings each period that has a finding up to what's due, and returns what that took.
fn pay_corrections(edit paid_to_date: List<Paid>, findings: [Finding]) -> List<ReceiptItem> {
  proved require findings.size <= paid_to_date.size

  claim pays_up(result, old paid_to_date, paid_to_date, findings)

  var items = List<ReceiptItem>()
  for at, finding in findings {
    // The periods so far are paid up, and the rest are as they were.
    invariant pays_up(items, old paid_to_date, paid_to_date, findings[..at])

    cents = net_cents(finding, paid_to_date[at])
    if cents != 0 { items.push(ReceiptItem { at, cents }) }
    paid_to_date[at] = Paid { interest: finding.interest, penalty: finding.penalty() }
  }

  items
}

// Records that every correction has been paid, so that none is asked for again. It has no date, so
// the account can give no statement afterward.
pub fn Account.settle(edit self) {
  claim never panics
  claim identical(@filed, old @filed) and @revisions == old @revisions
  claim @has_undated_settlement
  claim every at, finding in @findings() {
    @paid_to_date[at].interest == finding.interest
      and @paid_to_date[at].penalty == finding.penalty()
  }

  @paid_to_date =
    @findings().map(finding => Paid { interest: finding.interest, penalty: finding.penalty() })
  @has_undated_settlement = true
}
