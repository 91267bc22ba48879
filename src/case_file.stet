// Reads a policy and its banks' records from JSON, opens an account for each bank, and asks the
// library about them all. Each answer is a Map by the bank's name, in the order that they're
// listed.
import json { Json }
import time { Date }
import ./reserves/reserves {
  Account, Amendment, Filing, Policy, Reassessed, Refusal, Regime, Settlement, Statement, Totals,
  Warning,
}

data CaseFile is Json { policy: List<Regime>, banks: List<BankRecord> }

data BankRecord {
  name: Text,
  recorded_breaches: List<Date> = [],
  filings: List<Filing>,
  amendments: List<Amendment> = [],
  settlements: List<Settlement> = [],
}

pub type Case { policy: Policy, accounts: Map<Text, Account> }

pub type BadCase = duplicate_bank(Text) | shared_amendment_id(Text) | refused(bank: Text, Refusal)

pub BadCase is Shown {
  fn text(self) -> Text {
    match self {
      :duplicate_bank(name) => "the bank \"{name}\" is listed twice"
      :shared_amendment_id(id) => "two banks have an amendment \"{id}\""
      :refused(bank, reason) => "{bank}: {reason}"
    }
  }
}

// An unknown field is refused, since a misspelled "penalty" or "amendments" would count as none.
pub fn Case.read(source: [u8]) -> Case {
  file = json.decode_strict<CaseFile>(source)
  policy = Policy(file.policy)
  var accounts = Map<Text, Account>(), ids = Set<Text>()
  for bank in file.banks {
    if accounts.has(bank.name) { fail BadCase.duplicate_bank(bank.name) }
    accounts[bank.name] = bank.open(policy) catch reason { fail BadCase.refused(bank.name, reason) }

    // An undo names only the amendment, so its id has to say which bank is meant.
    for amendment in bank.amendments {
      if not ids.add(amendment.id) { fail BadCase.shared_amendment_id(amendment.id) }
    }
  }

  Case { policy, accounts }
}

fn BankRecord.open(self, policy: Policy) -> Account {
  var opened = Account.with_recorded_breaches(policy, @recorded_breaches)
  for filing in @filings { opened.file(policy, filing) }
  for amendment in @amendments { opened.amend(amendment) }
  for settlement in @settlements { opened.settle_on(settlement) }
  opened
}

pub fn Case.undo(edit self, id: Str) {
  for _, edit bank in @accounts {
    if bank.has_amendment(id) { return bank.undo(id) }
  }

  fail Refusal.unknown_amendment(id)
}

pub data Report { periods: List<Reassessed>, totals: Totals }

pub fn Case.reports(self) -> Map<Text, Report> {
  var reports = Map<Text, Report>()
  for name, bank in @accounts {
    periods = bank.reassess()
    totals = reserves.totals(periods)
    reports[name] = Report { periods, totals }
  }

  reports
}

pub fn Case.report_warnings(self) -> Map<Text, List<Warning>> {
  Map.of_pairs(@accounts.map((name, bank) => (name, bank.warnings())))
}

pub fn Case.statements(self, date: Date) -> Map<Text, Statement> {
  var statements = Map<Text, Statement>()
  for name, bank in @accounts {
    statements[name] = bank.statement(date) catch reason { fail BadCase.refused(name, reason) }
  }

  statements
}

pub fn Case.statement_warnings(self, date: Date) -> Map<Text, List<Warning>> {
  var warnings = Map<Text, List<Warning>>()
  for name, bank in @accounts {
    warnings[name] = bank.statement_warnings(@policy, date) catch reason {
      fail BadCase.refused(name, reason)
    }
  }

  warnings
}
