// Lays out banks' statements for people to read.
import printf
import unicode
import ./reserves/reserves { Effect, Figures, Line, Statement }
import ./text_amounts { figure, who_owes }

pub fn render(statements: Map<Text, Statement>) -> Text {
  statements.map((name, statement) => page(name, statement)).join("\n")
}

fn page(name: Str, statement: Statement) -> Text {
  var rows: List<List<Text>> = [
    ["Date", "Entry", "Penalty", "Interest", "Late interest", "Net", "Breaches"],
  ]
  for line in statement.lines { rows.push(line_row(line)) }
  rows.push(row("{statement.date}", "balance", statement.balance))

  heading = "{printf.replace_control_chars(name)}, statement on {statement.date}"
  body = unicode.format_table(rows, [:left, :left, :right, :right, :right, :right, :left])
  "{heading}\n\n{body}\n{who_owes(statement.balance.net_to_bank)}\n"
}

fn line_row(line: Line) -> List<Text> {
  date = if line.date is some(day) { "{day}" } else { "" }
  match line.entry {
    :as_filed => row(date, "as filed", line.figures)
    :amendment(effect) => row(date, "amendment {effect.id}", line.figures, breaches(effect))
    :settlement => row(date, "settlement", line.figures)
    :late_interest => row(date, "late interest", line.figures)
  }
}

fn row(date: Str, entry: Str, figures: Figures, remark: Str = "") -> List<Text> {
  [
    date,
    entry,
    figure(figures.penalty),
    figure(figures.interest),
    figure(figures.late_interest),
    figure(figures.net_to_bank),
    remark,
  ]
}

fn breaches(effect: Effect) -> Text {
  revealed = effect.new_breaches.map(start => "new {start}")
  cleared = effect.cleared_breaches.map(start => "cleared {start}")
  (revealed + cleared).join(", ")
}
