// These tests run the real main on a simulated machine.
import json
import server/scenarios { CommandResult, run_command, start_command }

const island: Str = embed "../examples/island.json"
const island_report: Str = embed "../examples/island.txt"

fn with_tool(scene: fn()) {
  scenarios.run(main, autostart: false, files: [("case", island)], scene)
}

test "the example gives its report, from a file or from standard input" with scenarios {
  with_tool(() => {
    expect run_command("case") == CommandResult { stdout: island_report }
    expect run_command("", input: island) == CommandResult { stdout: island_report }
  })
}

test "undoing the amendments gives the report of a case that never had them" with scenarios {
  unamended = island.lines().filter(line => not line.contains(`"id"`)).join("\n")
  with_tool(() => {
    undone = run_command("case --undo R-1 --undo H-1")
    expect undone == run_command("", input: unamended)
    expect undone.stdout.count("by 0.00 and interest by 0.00. Nothing is owed") == 2
  })
}

test "JSON has both findings, and traces each carried surplus" with scenarios {
  expected = """
    \{"start":"2026-01-19","end":"2026-01-25","outcome":"new_breach",
    "original":\{"average_required":100000.00,"average_held":97000.00,
    "required":700000.00,"held":679000.00,
    "carried_in":[\{"period":"2026-01-05","amount":21000.00}],"carried_out":0.00,"interest":67.90},
    "revised":\{"average_required":100000.00,"average_held":97000.00,
    "required":700000.00,"held":679000.00,
    "carried_in":[\{"period":"2026-01-05","amount":7000.00}],"carried_out":0.00,
    "breach":\{"shortfall":14000.00,"offense":1,"rate":0.03650000,"penalty":1.40},"interest":67.90},
    "paid":\{"interest":67.90,"penalty":0.00},"penalty_correction":1.40,"interest_correction":0.00}
    """
  with_tool(() => {
    output = run_command("case --json").stdout
    report = json.parse(output)
    harbour = report.at("banks").item(0)
    expect harbour.at("name").text() == "Harbour Bank"
    expect without_spaces(harbour.at("periods").item(2).json()) == without_spaces(expected)
    expect without_spaces(harbour.at("totals").json())
      == `{"interest_correction":2.10,"penalty_correction":4.90,"net_to_bank":-2.80}`
  })
}

fn without_spaces(text: Str) -> Text { text.replace(" ", "").replace("\n", "") }

test "a case may have no banks, and a bank no filings" with scenarios {
  with_tool(() => {
    expect run_command("", input: `{"policy":[],"banks":[]}`).exit_code == 0
    empty_bank = `{"policy":[],"banks":[{"name":"New\u001b[2J","filings":[]}]}`
    expect run_command("", input: empty_bank).stdout.starts_with("New\u{fffd}[2J\n")
  })
}

fn refusal(message: Str) -> CommandResult {
  CommandResult { exit_code: 1, stderr: "reserves: {message}\n" }
}

test "a mistake is named, and no report is printed" with scenarios {
  with_tool(() => {
    expect run_command("case --undo X") == refusal(`there's no amendment "X"`)
    expect run_command("", input: island.replace("101000, ", ""))
      == refusal("Harbour Bank: period 2026-01-05 needs a holding for each day: 7, not 6")
    expect run_command("", input: island.replace(`"savings": 740000`, `"saving": 740000`))
      == refusal(
        `Reef Savings: period 2026-01-19: there's no ratio for the deposit category "saving"`
      )
    expect run_command("", input: island.replace("2026-01-18", "2026-01-17"))
      == refusal("a period starts on 2026-01-19, but the one before it ends on 2026-01-17")
    expect run_command("", input: island.replace("101000", "-1"))
      == refusal(`"banks[0].filings[0].holdings[1]": can't be negative`)
    expect run_command("x")
      == CommandResult { exit_code: 2, stderr: "reserves: \"x\": no such file or folder\n" }
  })
}

test "a reader that goes away ends the tool with 141" with scenarios {
  with_tool(() => {
    process = start_command("case")
    process.close_output()
    expect process.wait_for_exit(1m) == 141
  })
}
