// Runs the real main on a simulated machine. The tests here are of its options and exit codes, and
// those in tests/ are of what it prints.
import server/scenarios { CommandResult, run_command, start_command }
import ./tests/cases { island, settled }

pub fn with_tool(scene: fn()) {
  scenarios.run(main, autostart: false, files: [("case", island)], scene)
}

pub fn expect_output(arguments: Str, case: Str, stdout: Str, warnings: [Text] = []) {
  stderr = warnings.map(warning => "reserves: warning: {warning}\n").join("")
  expect run_command(arguments, input: case) == CommandResult { stdout, stderr }
}

pub fn refusal(message: Str) -> CommandResult {
  CommandResult { exit_code: 1, stderr: "reserves: {message}\n" }
}

pub fn might_be_covered(bank: Str, start: Str) -> Text {
  "{bank}: breach {start} might be covered by a surplus from before the first filing"
}

pub fn doesnt_count(bank: Str, start: Str) -> Text {
  "{bank}: recorded breach {start} doesn't count, since its period is compliant"
}

pub fn without_spaces(text: Str) -> Text { text.replace(" ", "").replace("\n", "") }

test "a wrong option ends the tool with 2" with scenarios {
  with_tool(() => {
    expect run_command("case --redo")
      == CommandResult { exit_code: 2, stderr: "reserves: unknown option --redo (see --help)\n" }
  })
}

test "a bad statement date is named, and ends the tool with 2" with scenarios {
  with_tool(() => {
    result =
      run_command("--statement {each("2026-02-30", "2026-3-3", "today", "")}", input: settled)
    expect result.exit_code == 2 and result.stdout == ""
    expect result.stderr.contains("--statement")
  })
}

test "a reader that goes away ends the tool with 141" with scenarios {
  with_tool(() => {
    process = start_command("case")
    process.close_output()
    expect process.wait_for_exit(1m) == 141
  })
}
