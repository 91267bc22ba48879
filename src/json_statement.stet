// Writes banks' statements for other programs to read.
import format { Flat }
import json { Json }
import time { Date }
import ./reserves/reserves { Effect, Figures, Line, Statement }

data Report is Json { date: Date, banks: List<BankReport> }
data BankReport { name: Text, lines: List<LineReport>, balance: Figures }

// A field that's none is left out.
data LineReport {
  kind: Text,
  date: Date?,
  id: Text?,
  figures: Flat<Figures>,
  new_breaches: List<Date>?,
  cleared_breaches: List<Date>?,
}

pub fn render(date: Date, statements: Map<Text, Statement>) -> Text {
  banks = statements.map((name, statement) => BankReport {
    name,
    lines: statement.lines.map(line_report),
    balance: statement.balance,
  })

  json.pretty(json.encode(Report { date, banks })) + "\n"
}

fn line_report(line: Line) -> LineReport {
  effect: Effect? = if line.entry is :amendment(amended) { amended } else { none }
  LineReport {
    kind: match line.entry {
      :as_filed => "as_filed"
      :amendment(_) => "amendment"
      :settlement => "settlement"
      :late_interest => "late_interest"
    },
    date: line.date,
    id: effect?.id,
    figures: Flat(line.figures),
    new_breaches: effect?.new_breaches,
    cleared_breaches: effect?.cleared_breaches,
  }
}
