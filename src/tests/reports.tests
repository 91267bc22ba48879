// The command's reports, as text and as JSON.
import json
import server/scenarios { CommandResult, run_command }
import ../main { expect_output, might_be_covered, with_tool, without_spaces }
import ./cases { Amendment, Bank, case_of, h_1, harbour, island, settlement }

const island_report: Str = embed "../../examples/island.txt"

test "the example gives its report, from a file or from standard input" with scenarios {
  stderr = "reserves: warning: {might_be_covered("Reef Savings", "2026-01-26")}\n"
  with_tool(() => {
    expect run_command("case") == CommandResult { stdout: island_report, stderr }
    expect run_command("", input: island) == CommandResult { stdout: island_report, stderr }
  })
}

test "undoing the amendments gives the report of a case that never had them" with scenarios {
  unamended = island.lines().filter(line => not line.contains(`"id"`)).join("\n")
  with_tool(() => {
    undone = run_command("case --undo R-1 --undo H-1")
    expect undone == run_command("", input: unamended)
    expect undone.stdout.count("by 0.00 and interest by 0.00. Nothing is owed") == 2
  })
}

test "the report adds what was settled to the paid figures, without late interest" with scenarios {
  case = case_of([
    Bank {
      ..harbour,
      amendments: [Amendment { ..h_1, received: "2026-02-01" }],
      settlements: [settlement("2026-02-01", 703.43)],
    },
  ])
  expected = """
    Harbour Bank

    Period        Avg required        Avg held    Carried in*   Carried out*     Shortfall*  Finding
    2026-01-05  103,000,000.00  104,000,000.00           0.00   7,000,000.00           0.00  compliant
      as filed  100,000,000.00  104,000,000.00           0.00  28,000,000.00           0.00  compliant
    2026-01-12  100,000,000.00  100,000,000.00           0.00           0.00           0.00  compliant
    2026-01-19  100,000,000.00   97,000,000.00   7,000,000.00           0.00  14,000,000.00  new breach, offense 1
      as filed  100,000,000.00   97,000,000.00  21,000,000.00           0.00           0.00  compliant
    2026-01-26  100,000,000.00   95,000,000.00           0.00           0.00  35,000,000.00  breach, offense 2
      as filed  100,000,000.00   95,000,000.00           0.00           0.00  35,000,000.00  breach, offense 1

    Period      Penalty due      Paid  Correction  Interest due       Paid  Correction
    2026-01-05         0.00      0.00        0.00     72,100.00  72,100.00        0.00
    2026-01-12         0.00      0.00        0.00     70,000.00  70,000.00        0.00
    2026-01-19     1,400.00  1,400.00        0.00     67,900.00  67,900.00        0.00
    2026-01-26     7,000.00  3,500.00    3,500.00     66,500.00  66,500.00        0.00

    Penalties change by 3,500.00 and interest by 0.00. The bank owes 3,500.00.

    * In money-days: a balance times the days that it was held.

    """
  with_tool(() => expect_output("", case, expected))
}

test "a case may have no banks, and a bank no filings" with scenarios {
  with_tool(() => {
    expect run_command("", input: `{"policy":[],"banks":[]}`).exit_code == 0
    empty_bank = `{"policy":[],"banks":[{"name":"New\u001b[2J","filings":[]}]}`
    expect run_command("", input: empty_bank).stdout.starts_with("New\u{fffd}[2J\n")
  })
}

test "JSON has both findings, and traces each carried surplus" with scenarios {
  expected = """
    \{"start":"2026-01-19","end":"2026-01-25","outcome":"new_breach",
    "original":\{"average_required":100000.00,"average_held":97000.00,
    "required":700000.00,"held":679000.00,
    "carried_in":[\{"period":"2026-01-05","amount":21000.00}],"carried_out":0.00,"interest":67.90},
    "revised":\{"average_required":100000.00,"average_held":97000.00,
    "required":700000.00,"held":679000.00,
    "carried_in":[\{"period":"2026-01-05","amount":7000.00}],"carried_out":0.00,
    "breach":\{"shortfall":14000.00,"offense":1,"rate":0.03650000,"penalty":1.40},"interest":67.90},
    "paid":\{"interest":67.90,"penalty":0.00},"penalty_correction":1.40,"interest_correction":0.00}
    """
  with_tool(() => {
    output = run_command("case --json").stdout
    report = json.parse(output)
    bank = report.at("banks").item(0)
    expect bank.at("name").text() == "Harbour Bank"
    expect without_spaces(bank.at("periods").item(2).json()) == without_spaces(expected)
    expect without_spaces(bank.at("totals").json())
      == `{"interest_correction":2.10,"penalty_correction":4.90,"net_to_bank":-2.80}`
  })
}

// Harbour Bank's second week now has a surplus of 0.04 money-days, which is 0.57 of a cent a day.
test "reports round an average, and JSON names each of several sources" with scenarios {
  case = island.replace("98000", "98000.04")
  with_tool(() => {
    expect run_command("", input: case).stdout
      .lines()
      .has("2026-01-12    100,000.00  100,000.01         0.00          0.04        0.00  compliant")

    report = json.parse(run_command("--json", input: case).stdout)
    periods = report.at("banks").item(0).at("periods")
    expect periods.item(1).at("revised").at("average_held").json() == "100000.01"
    expect without_spaces(periods.item(2).at("revised").at("carried_in").json())
      == `[{"period":"2026-01-05","amount":7000.00},{"period":"2026-01-12","amount":0.04}]`
  })
}

test "JSON dates a surplus rightly for a bank that starts late in the calendar" with scenarios {
  with_tool(() => {
    report = json.parse(run_command("case --json").stdout)
    reef = report.at("banks").item(1).at("periods")
    expect without_spaces(reef.item(1).at("revised").at("carried_in").json())
      == `[{"period":"2026-01-19","amount":7000.00}]`
  })
}
