// The command that drives the library in reserves/. It only reads its case file.
import cli
import io
import system
import time { Date }
import ./case_file { Case }
import ./json_report
import ./json_statement
import ./reserves/reserves { Warning }
import ./text_report
import ./text_statement

// Reassesses banks' reserve compliance after their amendments. With no FILE, it reads standard
// input.
data Options {
  file: cli.File?,
  undo: List<Text>,  // leave out this amendment
  statement: Date?,  // print each bank's statement on this date, in place of the report
  json: Bool,        // print JSON, in which a report also says where each surplus came from
}

Options is cli.Cli {
  file as "FILE", undo as "--undo ID", statement as "--statement DATE"
}

// Nothing is printed until all of this is ready, so a refused run prints only its refusal.
data Answer { output: Text, warnings: Map<Text, List<Warning>> }

fn answer_for(source: [u8], options: Options) -> Answer {
  var case = Case.read(source)
  for id in options.undo { case.undo(id) }
  match options.statement {
    some(date) => answer_with_statements(case, date, options.json)
    none => answer_with_reports(case, options.json)
  }
}

fn answer_with_reports(case: Case, as_json: Bool) -> Answer {
  reports = case.reports()
  output = if as_json { json_report.render(reports) } else { text_report.render(reports) }
  Answer { output, warnings: case.report_warnings() }
}

fn answer_with_statements(case: Case, date: Date, as_json: Bool) -> Answer {
  statements = case.statements(date)
  output = if as_json {
    json_statement.render(date, statements)
  } else {
    text_statement.render(statements)
  }

  Answer { output, warnings: case.statement_warnings(date) }
}

fn complain(exit_code: u8, message: Str) -> u8 {
  io.report(exit_code, "reserves: {system.unquoted_line(message)}")
}

fn warn(bank: Str, warning: Warning) {
  Log.line("reserves: {system.unquoted_line("warning: {bank}: {warning}")}")
}

fn main() -> u8 {
  options = cli.read<Options>("reserves") catch e { return cli.report(e) }
  source = io.reader_or_stdin(options.file?.path()).read_all() catch e { return complain(2, "{e}") }

  answer = answer_for(source, options) catch e { return complain(1, "{e}") }

  // These come first, since a reader such as `head` can end the run partway through the report.
  for bank, warnings in answer.warnings {
    for warning in warnings { warn(bank, warning) }
  }

  io.with_stdout(add => add(answer.output)) catch e { return complain(3, "output was lost: {e}") }

  0
}
