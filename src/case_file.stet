// Reads a policy and its banks' records from JSON, and opens an account for each bank.
import json { Json }
import time { Date }
import ./reserves/reserves {
  Account, Amendment, Filing, Policy, Refusal, Regime, Settlement, Statement, Warning,
}

data CaseFile is Json { policy: List<Regime>, banks: List<BankRecord> }

data BankRecord {
  name: Text,
  recorded_breaches: List<Date> = [],
  filings: List<Filing>,
  amendments: List<Amendment> = [],
  settlements: List<Settlement> = [],
}

pub data Case { policy: Policy, accounts: Map<Text, Account> }

pub type BadCase = duplicate_bank(Text) | shared_amendment_id(Text) | refused(bank: Text, Refusal)

pub BadCase is Shown {
  fn text(self) -> Text {
    match self {
      :duplicate_bank(name) => "the bank \"{name}\" is listed twice"
      :shared_amendment_id(id) => "two banks have an amendment \"{id}\""
      :refused(bank, reason) => "{bank}: {reason}"
    }
  }
}

// An unknown field is refused, since a misspelled "penalty" or "amendments" would count as none.
pub fn Case.read(source: [u8]) -> Case {
  file = json.decode_strict<CaseFile>(source)
  policy = Policy(file.policy)
  var accounts = Map<Text, Account>(), ids = Set<Text>()
  for bank in file.banks {
    if accounts.has(bank.name) { fail BadCase.duplicate_bank(bank.name) }
    accounts[bank.name] = bank.open(policy) catch reason { fail BadCase.refused(bank.name, reason) }

    // An undo names only the amendment, so its id has to say which bank is meant.
    for amendment in bank.amendments {
      if not ids.add(amendment.id) { fail BadCase.shared_amendment_id(amendment.id) }
    }
  }

  Case { policy, accounts }
}

fn BankRecord.open(self, policy: Policy) -> Account {
  var opened = Account.with_recorded_breaches(policy, @recorded_breaches)
  for filing in @filings { opened.file(policy, filing) }
  for amendment in @amendments { opened.amend(amendment) }
  for settlement in @settlements { opened.settle_on(settlement) }
  opened
}

pub fn Case.undo(edit self, id: Str) {
  for _, edit bank in @accounts {
    if bank.has_amendment(id) { return bank.undo(id) }
  }

  fail Refusal.unknown_amendment(id)
}

// Each bank's statement, by its name.
pub fn Case.statements(self, date: Date) -> Map<Text, Statement> {
  var statements = Map<Text, Statement>()
  for name, bank in @accounts {
    statements[name] = bank.statement(date) catch reason { fail BadCase.refused(name, reason) }
  }

  statements
}

// Each bank's warnings, by its name. They're for the report, unless a statement's date is given.
pub fn Case.warnings(self, statement_date: Date?) -> Map<Text, List<Warning>> {
  var warnings = Map<Text, List<Warning>>()
  for name, bank in @accounts {
    warnings[name] = match statement_date {
      some(date) => bank.statement_warnings(@policy, date) catch reason {
        fail BadCase.refused(name, reason)
      }
      none => bank.warnings()
    }
  }

  warnings
}
