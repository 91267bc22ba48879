// The command's reports, as text and as JSON.
import json
import server/scenarios { CommandResult, run_command }
import ../main { expect_output, might_be_covered, with_tool, without_spaces }
import ./cases {
  Amendment, Bank, Terms, amendment, case_of, filing, h_1, harbour, island, settlement, usual_terms,
  weeks,
}

const island_report: Str = embed "../../examples/island.txt"

test "the example gives its report, from a file or from standard input" with scenarios {
  stderr = "reserves: warning: {might_be_covered("Reef Savings", "2026-01-26")}\n"
  with_tool(() => {
    expect run_command("case") == CommandResult { stdout: island_report, stderr }
    expect run_command("", input: island) == CommandResult { stdout: island_report, stderr }
  })
}

test "undoing the amendments gives the report of a case that never had them" with scenarios {
  unamended = island.lines().filter(line => not line.contains(`"id"`)).join("\n")
  with_tool(() => {
    undone = run_command("case --undo R-1 --undo H-1")
    expect undone == run_command("", input: unamended)
    expect undone.stdout.count("by 0.00 and interest by 0.00. Nothing is owed") == 2
  })
}

test "the report adds what was settled to the paid figures, without late interest" with scenarios {
  case = case_of([
    Bank {
      ..harbour,
      amendments: [Amendment { ..h_1, received: "2026-02-01" }],
      settlements: [settlement("2026-02-01", 703.43)],
    },
  ])
  expected = """
    Harbour Bank

    Period        Avg required        Avg held    Carried in*   Carried out*     Shortfall*  Finding
    2026-01-05  103,000,000.00  104,000,000.00           0.00   7,000,000.00           0.00  compliant
      as filed  100,000,000.00  104,000,000.00           0.00  28,000,000.00           0.00  compliant
    2026-01-12  100,000,000.00  100,000,000.00           0.00           0.00           0.00  compliant
    2026-01-19  100,000,000.00   97,000,000.00   7,000,000.00           0.00  14,000,000.00  new breach, offense 1
      as filed  100,000,000.00   97,000,000.00  21,000,000.00           0.00           0.00  compliant
    2026-01-26  100,000,000.00   95,000,000.00           0.00           0.00  35,000,000.00  breach, offense 2
      as filed  100,000,000.00   95,000,000.00           0.00           0.00  35,000,000.00  breach, offense 1

    Period      Penalty due      Paid  Correction  Interest due       Paid  Correction
    2026-01-05         0.00      0.00        0.00     72,100.00  72,100.00        0.00
    2026-01-12         0.00      0.00        0.00     70,000.00  70,000.00        0.00
    2026-01-19     1,400.00  1,400.00        0.00     67,900.00  67,900.00        0.00
    2026-01-26     7,000.00  3,500.00    3,500.00     66,500.00  66,500.00        0.00

    Penalties change by 3,500.00 and interest by 0.00. The bank owes 3,500.00.

    * In money-days: a balance times the days that it was held.

    """
  with_tool(() => expect_output("", case, expected))
}

test "a case may have no banks, and a bank no filings" with scenarios {
  with_tool(() => {
    expect run_command("", input: `{"policy":[],"banks":[]}`).exit_code == 0
    empty_bank = `{"policy":[],"banks":[{"name":"New\u001b[2J","filings":[]}]}`
    expect run_command("", input: empty_bank).stdout.starts_with("New\u{fffd}[2J\n")
  })
}

test "JSON has both findings, and traces each carried surplus" with scenarios {
  expected = """
    \{"start":"2026-01-19","end":"2026-01-25","outcome":"new_breach",
    "original":\{"average_required":100000.00,"average_held":97000.00,
    "required":700000.00,"held":679000.00,
    "carried_in":[\{"period":"2026-01-05","amount":21000.00}],"carried_out":0.00,"interest":67.90},
    "revised":\{"average_required":100000.00,"average_held":97000.00,
    "required":700000.00,"held":679000.00,
    "carried_in":[\{"period":"2026-01-05","amount":7000.00}],"carried_out":0.00,
    "breach":\{"shortfall":14000.00,"offense":1,"rate":0.03650000,"penalty":1.40},"interest":67.90},
    "paid":\{"interest":67.90,"penalty":0.00},"penalty_correction":1.40,"interest_correction":0.00}
    """
  with_tool(() => {
    output = run_command("case --json").stdout
    report = json.parse(output)
    bank = report.at("banks").item(0)
    expect bank.at("name").text() == "Harbour Bank"
    expect without_spaces(bank.at("periods").item(2).json()) == without_spaces(expected)
    expect without_spaces(bank.at("totals").json())
      == `{"interest_correction":2.10,"penalty_correction":4.90,"net_to_bank":-2.80}`
  })
}

// Harbour Bank's second week now has a surplus of 0.04 money-days, which is 0.57 of a cent a day.
test "reports round an average, and JSON names each of several sources" with scenarios {
  case = island.replace("98000", "98000.04")
  with_tool(() => {
    expect run_command("", input: case).stdout
      .lines()
      .has("2026-01-12    100,000.00  100,000.01         0.00          0.04        0.00  compliant")

    report = json.parse(run_command("--json", input: case).stdout)
    periods = report.at("banks").item(0).at("periods")
    expect periods.item(1).at("revised").at("average_held").json() == "100000.01"
    expect without_spaces(periods.item(2).at("revised").at("carried_in").json())
      == `[{"period":"2026-01-05","amount":7000.00},{"period":"2026-01-12","amount":0.04}]`
  })
}

test "JSON dates a surplus rightly for a bank that starts late in the calendar" with scenarios {
  with_tool(() => {
    report = json.parse(run_command("case --json").stdout)
    reef = report.at("banks").item(1).at("periods")
    expect without_spaces(reef.item(1).at("revised").at("carried_in").json())
      == `[{"period":"2026-01-19","amount":7000.00}]`
  })
}

test "lower deposits lower the carryover limit, and an undo brings them back" with scenarios {
  bank = Bank {
    name: "Lagoon Trust",
    filings: [
      filing("2026-01-05", demand: 1_000_000, held: 110_000, interest: 70, penalty: 0),
      filing("2026-01-12", demand: 1_000_000, held: 95_000, interest: 66.50, penalty: 0),
    ],
    amendments: [amendment("L-1", demand: 800_000), amendment("L-2", demand: 1_000_000)],
  }

  expected = """
    Lagoon Trust

    Period      Avg required    Avg held  Carried in*  Carried out*  Shortfall*  Finding
    2026-01-05     80,000.00  110,000.00         0.00     28,000.00        0.00  compliant
      as filed    100,000.00  110,000.00         0.00     35,000.00        0.00  compliant
    2026-01-12    100,000.00   95,000.00    28,000.00          0.00    7,000.00  new breach, offense 1
      as filed    100,000.00   95,000.00    35,000.00          0.00        0.00  compliant

    Period      Penalty due  Paid  Correction  Interest due   Paid  Correction
    2026-01-05         0.00  0.00        0.00         56.00  70.00      -14.00
    2026-01-12         0.70  0.00        0.70         66.50  66.50        0.00

    Penalties change by 0.70 and interest by -14.00. The bank owes 14.70.

    * In money-days: a balance times the days that it was held.

    """
  with_tool(() => expect_output("--undo L-2", case_of([bank]), expected))
}

test "a cent short for a day is an offense, though its penalty rounds to nothing" with scenarios {
  var nearly_enough =
    filing("2026-01-05", demand: 1_000_000, held: 100_000, interest: 70, penalty: 0)
  nearly_enough.holdings[6] = 99_999.99
  bank = Bank {
    name: "Lagoon Trust",
    filings: [
      nearly_enough,
      filing("2026-01-12", demand: 1_000_000, held: 98_000, interest: 68.60, penalty: 1.40),
    ],
  }

  expected = """
    Lagoon Trust

    Period      Avg required    Avg held  Carried in*  Carried out*  Shortfall*  Finding
    2026-01-05    100,000.00  100,000.00         0.00          0.00        0.01  breach, offense 1
    2026-01-12    100,000.00   98,000.00         0.00          0.00   14,000.00  breach, offense 2

    Period      Penalty due  Paid  Correction  Interest due   Paid  Correction
    2026-01-05         0.00  0.00        0.00         70.00  70.00        0.00
    2026-01-12         2.80  1.40        1.40         68.60  68.60        0.00

    Penalties change by 1.40 and interest by 0.00. The bank owes 1.40.

    * In money-days: a balance times the days that it was held.

    """
  with_tool(() => expect_output("", case_of([bank]), expected))
}

test "a cleared breach is refunded, and makes the next a first offense" with scenarios {
  bank = Bank {
    name: "Lagoon Trust",
    filings: [
      filing("2026-01-05", demand: 1_000_000, held: 98_000, interest: 68.60, penalty: 1.40),
      filing("2026-01-12", demand: 1_000_000, held: 98_000, interest: 68.60, penalty: 2.80),
    ],
    amendments: [amendment("L-1", demand: 980_000)],
  }

  expected = """
    Lagoon Trust

    Period      Avg required   Avg held  Carried in*  Carried out*  Shortfall*  Finding
    2026-01-05     98,000.00  98,000.00         0.00          0.00        0.00  cleared breach
      as filed    100,000.00  98,000.00         0.00          0.00   14,000.00  breach, offense 1
    2026-01-12    100,000.00  98,000.00         0.00          0.00   14,000.00  breach, offense 1
      as filed    100,000.00  98,000.00         0.00          0.00   14,000.00  breach, offense 2

    Period      Penalty due  Paid  Correction  Interest due   Paid  Correction
    2026-01-05         0.00  1.40       -1.40         68.60  68.60        0.00
    2026-01-12         1.40  2.80       -1.40         68.60  68.60        0.00

    Penalties change by -2.80 and interest by 0.00. The bank is owed 2.80.

    * In money-days: a balance times the days that it was held.

    """
  with_tool(() => expect_output("", case_of([bank]), expected))
}

test "JSON shows that the surplus that lapses soonest is spent first" with scenarios {
  policy = [
    weeks("2026-01-05", 1, Terms { ..usual_terms, carry_periods: 3 }),
    weeks("2026-01-12", 2, Terms { ..usual_terms, carry_periods: 1 }),
  ]
  bank = Bank {
    name: "Lagoon Trust",
    filings: [
      filing("2026-01-05", demand: 1_000_000, held: 102_000, interest: 70, penalty: 0),
      filing("2026-01-12", demand: 1_000_000, held: 101_000, interest: 70, penalty: 0),
      filing("2026-01-19", demand: 1_000_000, held: 97_500, interest: 68.25, penalty: 0),
    ],
    amendments: [amendment("L-1", demand: 1_010_000)],
  }

  expected = """
    \{"banks":[\{"name":"Lagoon Trust","periods":[
    \{"start":"2026-01-05","end":"2026-01-11","outcome":"compliant",
    "original":\{"average_required":100000.00,"average_held":102000.00,
    "required":700000.00,"held":714000.00,"carried_in":[],"carried_out":14000.00,"interest":70.00},
    "revised":\{"average_required":101000.00,"average_held":102000.00,
    "required":707000.00,"held":714000.00,"carried_in":[],"carried_out":7000.00,"interest":70.70},
    "paid":\{"interest":70.00,"penalty":0.00},"penalty_correction":0.00,"interest_correction":0.70},
    \{"start":"2026-01-12","end":"2026-01-18","outcome":"compliant",
    "original":\{"average_required":100000.00,"average_held":101000.00,
    "required":700000.00,"held":707000.00,"carried_in":[],"carried_out":7000.00,"interest":70.00},
    "revised":\{"average_required":100000.00,"average_held":101000.00,
    "required":700000.00,"held":707000.00,"carried_in":[],"carried_out":7000.00,"interest":70.00},
    "paid":\{"interest":70.00,"penalty":0.00},"penalty_correction":0.00,"interest_correction":0.00},
    \{"start":"2026-01-19","end":"2026-01-25","outcome":"new_breach",
    "original":\{"average_required":100000.00,"average_held":97500.00,
    "required":700000.00,"held":682500.00,
    "carried_in":[\{"period":"2026-01-12","amount":7000.00},\{"period":"2026-01-05","amount":10500.00}],
    "carried_out":0.00,"interest":68.25},
    "revised":\{"average_required":100000.00,"average_held":97500.00,
    "required":700000.00,"held":682500.00,
    "carried_in":[\{"period":"2026-01-12","amount":7000.00},\{"period":"2026-01-05","amount":7000.00}],
    "carried_out":0.00,
    "breach":\{"shortfall":3500.00,"offense":1,"rate":0.03650000,"penalty":0.35},"interest":68.25},
    "paid":\{"interest":68.25,"penalty":0.00},"penalty_correction":0.35,"interest_correction":0.00}],
    "totals":\{"interest_correction":0.70,"penalty_correction":0.35,"net_to_bank":0.35}}]}
    """
  with_tool(() => {
    result = run_command("--json", input: case_of([bank], policy))
    expect result.exit_code == 0 and result.stderr == ""
    expect without_spaces(result.stdout) == without_spaces(expected)
  })
}
