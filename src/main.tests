// These tests run the real main on a simulated machine.
import json
import server/scenarios { CommandResult, run_command, start_command }

const island: Str = embed "../examples/island.json"
const island_report: Str = embed "../examples/island.txt"

fn with_tool(scene: fn()) {
  scenarios.run(main, autostart: false, files: [("case", island)], scene)
}

test "the example gives its report, from a file or from standard input" with scenarios {
  with_tool(() => {
    expect run_command("case") == CommandResult { stdout: island_report }
    expect run_command("", input: island) == CommandResult { stdout: island_report }
  })
}

test "undoing the amendments gives the report of a case that never had them" with scenarios {
  unamended = island.lines().filter(line => not line.contains(`"id"`)).join("\n")
  with_tool(() => {
    undone = run_command("case --undo R-1 --undo H-1")
    expect undone == run_command("", input: unamended)
    expect undone.stdout.count("by 0.00 and interest by 0.00. Nothing is owed") == 2
  })
}

test "JSON has both findings, and traces each carried surplus" with scenarios {
  expected = """
    \{"start":"2026-01-19","end":"2026-01-25","outcome":"new_breach",
    "original":\{"average_required":100000.00,"average_held":97000.00,
    "required":700000.00,"held":679000.00,
    "carried_in":[\{"period":"2026-01-05","amount":21000.00}],"carried_out":0.00,"interest":67.90},
    "revised":\{"average_required":100000.00,"average_held":97000.00,
    "required":700000.00,"held":679000.00,
    "carried_in":[\{"period":"2026-01-05","amount":7000.00}],"carried_out":0.00,
    "breach":\{"shortfall":14000.00,"offense":1,"rate":0.03650000,"penalty":1.40},"interest":67.90},
    "paid":\{"interest":67.90,"penalty":0.00},"penalty_correction":1.40,"interest_correction":0.00}
    """
  with_tool(() => {
    output = run_command("case --json").stdout
    report = json.parse(output)
    harbour = report.at("banks").item(0)
    expect harbour.at("name").text() == "Harbour Bank"
    expect without_spaces(harbour.at("periods").item(2).json()) == without_spaces(expected)
    expect without_spaces(harbour.at("totals").json())
      == `{"interest_correction":2.10,"penalty_correction":4.90,"net_to_bank":-2.80}`
  })
}

// Harbour Bank's second week now has a surplus of 0.04 money-days, which is 0.57 of a cent a day.
test "reports round an average, and JSON names each of several sources" with scenarios {
  case = island.replace("98000", "98000.04")
  with_tool(() => {
    expect run_command("", input: case).stdout
      .lines()
      .has("2026-01-12    100,000.00  100,000.01         0.00          0.04        0.00  compliant")

    report = json.parse(run_command("--json", input: case).stdout)
    harbour = report.at("banks").item(0).at("periods")
    expect harbour.item(1).at("revised").at("average_held").json() == "100000.01"
    expect without_spaces(harbour.item(2).at("revised").at("carried_in").json())
      == `[{"period":"2026-01-05","amount":7000.00},{"period":"2026-01-12","amount":0.04}]`
  })
}

test "JSON dates a surplus rightly for a bank that starts late in the calendar" with scenarios {
  with_tool(() => {
    report = json.parse(run_command("case --json").stdout)
    reef = report.at("banks").item(1).at("periods")
    expect without_spaces(reef.item(1).at("revised").at("carried_in").json())
      == `[{"period":"2026-01-19","amount":7000.00}]`
  })
}

fn without_spaces(text: Str) -> Text { text.replace(" ", "").replace("\n", "") }

test "a case may have no banks, and a bank no filings" with scenarios {
  with_tool(() => {
    expect run_command("", input: `{"policy":[],"banks":[]}`).exit_code == 0
    empty_bank = `{"policy":[],"banks":[{"name":"New\u001b[2J","filings":[]}]}`
    expect run_command("", input: empty_bank).stdout.starts_with("New\u{fffd}[2J\n")
  })
}

fn refusal(message: Str) -> CommandResult {
  CommandResult { exit_code: 1, stderr: "reserves: {message}\n" }
}

test "a mistake is named, and no report is printed" with scenarios {
  with_tool(() => {
    expect run_command("case --undo X") == refusal(`there's no amendment "X"`)
    expect run_command("", input: island.replace("101000, ", ""))
      == refusal("Harbour Bank: period 2026-01-05 needs a holding for each day: 7, not 6")
    expect run_command("", input: island.replace(`"savings": 740000`, `"saving": 740000`))
      == refusal(
        `Reef Savings: period 2026-01-19: there's no ratio for the deposit category "saving"`
      )
    expect run_command("", input: island.replace("2026-01-18", "2026-01-17"))
      == refusal("a period starts on 2026-01-19, but the one before it ends on 2026-01-17")
    expect run_command("", input: island.replace("101000", "-1"))
      == refusal(`"banks[0].filings[0].holdings[1]": can't be negative`)
    expect run_command("x")
      == CommandResult { exit_code: 2, stderr: "reserves: \"x\": no such file or folder\n" }
  })
}

test "a refused filing, amendment or total says what's wrong" with scenarios {
  most = "92233720368547758.07"
  (good, bad, message) = each(
    ("Reef Savings", "Harbour Bank", `the bank "Harbour Bank" is listed twice`),
    ("R-1", "H-1", `two banks have an amendment "H-1"`),
    (
      `"period": "2026-01-12"`,
      `"period": "2026-01-13"`,
      "Harbour Bank: no period starts on 2026-01-13",
    ),
    (
      `"period": "2026-01-12"`,
      `"period": "2026-01-19"`,
      "Harbour Bank: period 2026-01-19 doesn't follow the one filed before it",
    ),
    (
      `"R-1", "period": "2026-01-19"`,
      `"R-1", "period": "2026-01-12"`,
      "Reef Savings: no report was filed for a period that starts on 2026-01-12",
    ),
    (
      `, "savings": 740000`,
      "",
      `Reef Savings: period 2026-01-19: the deposit category "savings" isn't reported`,
    ),
    (
      "101000",
      most,
      "Harbour Bank: period 2026-01-05: the holdings are too large to count in cents",
    ),
    ("70.00", most, "the corrections are too large to count in cents"),
  )
  with_tool(() => {
    expect run_command("", input: island.replace(good, bad)) == refusal(message)
  })
}

test "a wrong option ends the tool with 2" with scenarios {
  with_tool(() => {
    expect run_command("case --redo")
      == CommandResult { exit_code: 2, stderr: "reserves: unknown option --redo (see --help)\n" }
  })
}

test "a reader that goes away ends the tool with 141" with scenarios {
  with_tool(() => {
    process = start_command("case")
    process.close_output()
    expect process.wait_for_exit(1m) == 141
  })
}
