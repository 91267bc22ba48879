// Writes banks' statements for other programs to read.
import format { Flat }
import json { Json }
import time { Date }
import ./reserves/reserves { Effect, Figures, Line, Statement }

data Document is Json { date: Date, banks: List<BankStatement> }
data BankStatement { name: Text, lines: List<StatementLine>, balance: Figures }

// A field that's none is left out.
data StatementLine {
  kind: Text,
  date: Date?,
  id: Text?,
  figures: Flat<Figures>,
  new_breaches: List<Date>?,
  cleared_breaches: List<Date>?,
}

pub fn render(date: Date, statements: Map<Text, Statement>) -> Text {
  banks = statements.map((name, statement) => BankStatement {
    name,
    lines: statement.lines.map(statement_line),
    balance: statement.balance,
  })

  json.pretty(json.encode(Document { date, banks })) + "\n"
}

fn statement_line(line: Line) -> StatementLine {
  effect: Effect? = if line.entry is :amendment(amended) { amended } else { none }
  StatementLine {
    kind: match line.entry {
      :as_filed => "as_filed"
      :amendment(_) => "amendment"
      :settlement => "settlement"
      :late_interest => "late_interest"
    },
    date: line.date,
    id: effect?.id,
    figures: Flat(line.figures),
    new_breaches: effect?.new_breaches,
    cleared_breaches: effect?.cleared_breaches,
  }
}
