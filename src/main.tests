// These tests run the real main on a simulated machine.
import json
import server/scenarios { CommandResult, run_command, start_command }
import ./reserves/reserves { Money }
import ./tests/cases {
  Amendment, Bank, Terms, amendment, case_of, december_and_january, filing, h_1, h_1_settlement,
  h_2, harbour, harbour_fined_as_a_repeat, island, settled, settlement, short_week, usual_terms,
  weeks,
}

const island_report: Str = embed "../examples/island.txt"
const settled_statement: Str = embed "../examples/settled.txt"

fn with_tool(scene: fn()) {
  scenarios.run(main, autostart: false, files: [("case", island)], scene)
}

fn expect_output(arguments: Str, case: Str, stdout: Str, warnings: [Text] = []) {
  stderr = warnings.map(warning => "reserves: warning: {warning}\n").join("")
  expect run_command(arguments, input: case) == CommandResult { stdout, stderr }
}

fn refusal(message: Str) -> CommandResult {
  CommandResult { exit_code: 1, stderr: "reserves: {message}\n" }
}

fn might_be_covered(bank: Str, start: Str) -> Text {
  "{bank}: breach {start} might be covered by a surplus from before the first filing"
}

fn doesnt_count(bank: Str, start: Str) -> Text {
  "{bank}: recorded breach {start} doesn't count, since its period is compliant"
}

fn without_spaces(text: Str) -> Text { text.replace(" ", "").replace("\n", "") }

// Harbour Bank with a breach on record, H-1 and H-2, and a settlement between them.
fn recorded_and_settled(net: Money, recorded: [Text] = ["2025-12-29"]) -> Text {
  bank = Bank {
    ..harbour_fined_as_a_repeat(recorded),
    amendments: [h_1, h_2],
    settlements: [settlement("2026-03-03", net)],
  }

  case_of([bank], [december_and_january])
}

test "the example gives its report, from a file or from standard input" with scenarios {
  stderr = "reserves: warning: {might_be_covered("Reef Savings", "2026-01-26")}\n"
  with_tool(() => {
    expect run_command("case") == CommandResult { stdout: island_report, stderr }
    expect run_command("", input: island) == CommandResult { stdout: island_report, stderr }
  })
}

test "undoing the amendments gives the report of a case that never had them" with scenarios {
  unamended = island.lines().filter(line => not line.contains(`"id"`)).join("\n")
  with_tool(() => {
    undone = run_command("case --undo R-1 --undo H-1")
    expect undone == run_command("", input: unamended)
    expect undone.stdout.count("by 0.00 and interest by 0.00. Nothing is owed") == 2
  })
}

test "JSON has both findings, and traces each carried surplus" with scenarios {
  expected = """
    \{"start":"2026-01-19","end":"2026-01-25","outcome":"new_breach",
    "original":\{"average_required":100000.00,"average_held":97000.00,
    "required":700000.00,"held":679000.00,
    "carried_in":[\{"period":"2026-01-05","amount":21000.00}],"carried_out":0.00,"interest":67.90},
    "revised":\{"average_required":100000.00,"average_held":97000.00,
    "required":700000.00,"held":679000.00,
    "carried_in":[\{"period":"2026-01-05","amount":7000.00}],"carried_out":0.00,
    "breach":\{"shortfall":14000.00,"offense":1,"rate":0.03650000,"penalty":1.40},"interest":67.90},
    "paid":\{"interest":67.90,"penalty":0.00},"penalty_correction":1.40,"interest_correction":0.00}
    """
  with_tool(() => {
    output = run_command("case --json").stdout
    report = json.parse(output)
    bank = report.at("banks").item(0)
    expect bank.at("name").text() == "Harbour Bank"
    expect without_spaces(bank.at("periods").item(2).json()) == without_spaces(expected)
    expect without_spaces(bank.at("totals").json())
      == `{"interest_correction":2.10,"penalty_correction":4.90,"net_to_bank":-2.80}`
  })
}

// Harbour Bank's second week now has a surplus of 0.04 money-days, which is 0.57 of a cent a day.
test "reports round an average, and JSON names each of several sources" with scenarios {
  case = island.replace("98000", "98000.04")
  with_tool(() => {
    expect run_command("", input: case).stdout
      .lines()
      .has("2026-01-12    100,000.00  100,000.01         0.00          0.04        0.00  compliant")

    report = json.parse(run_command("--json", input: case).stdout)
    periods = report.at("banks").item(0).at("periods")
    expect periods.item(1).at("revised").at("average_held").json() == "100000.01"
    expect without_spaces(periods.item(2).at("revised").at("carried_in").json())
      == `[{"period":"2026-01-05","amount":7000.00},{"period":"2026-01-12","amount":0.04}]`
  })
}

test "JSON dates a surplus rightly for a bank that starts late in the calendar" with scenarios {
  with_tool(() => {
    report = json.parse(run_command("case --json").stdout)
    reef = report.at("banks").item(1).at("periods")
    expect without_spaces(reef.item(1).at("revised").at("carried_in").json())
      == `[{"period":"2026-01-19","amount":7000.00}]`
  })
}

test "a case may have no banks, and a bank no filings" with scenarios {
  with_tool(() => {
    expect run_command("", input: `{"policy":[],"banks":[]}`).exit_code == 0
    empty_bank = `{"policy":[],"banks":[{"name":"New\u001b[2J","filings":[]}]}`
    expect run_command("", input: empty_bank).stdout.starts_with("New\u{fffd}[2J\n")
  })
}

test "a mistake is named, and no report is printed" with scenarios {
  with_tool(() => {
    expect run_command("case --undo X") == refusal(`there's no amendment "X"`)
    expect run_command("", input: island.replace("101000, ", ""))
      == refusal("Harbour Bank: period 2026-01-05 needs a holding for each day: 7, not 6")
    expect run_command("", input: island.replace(`"savings": 740000`, `"saving": 740000`))
      == refusal(
        `Reef Savings: period 2026-01-19: there's no ratio for the deposit category "saving"`
      )
    expect run_command("", input: island.replace("2026-01-18", "2026-01-17"))
      == refusal("a period starts on 2026-01-19, but the one before it ends on 2026-01-17")
    expect run_command("", input: island.replace("101000", "-1"))
      == refusal(`"banks[0].filings[0].holdings[1]": can't be negative`)
    expect run_command("x")
      == CommandResult { exit_code: 2, stderr: "reserves: \"x\": no such file or folder\n" }
  })
}

test "a refused filing, amendment or total says what's wrong" with scenarios {
  most = "92233720368547758.07"
  (good, bad, message) = each(
    ("Reef Savings", "Harbour Bank", `the bank "Harbour Bank" is listed twice`),
    ("R-1", "H-1", `two banks have an amendment "H-1"`),
    (
      `"period": "2026-01-12"`,
      `"period": "2026-01-13"`,
      "Harbour Bank: no period starts on 2026-01-13",
    ),
    (
      `"period": "2026-01-12"`,
      `"period": "2026-01-19"`,
      "Harbour Bank: period 2026-01-19 doesn't follow the one filed before it",
    ),
    (
      `"R-1", "period": "2026-01-19"`,
      `"R-1", "period": "2026-01-12"`,
      "Reef Savings: no report was filed for a period that starts on 2026-01-12",
    ),
    (
      `, "savings": 740000`,
      "",
      `Reef Savings: period 2026-01-19: the deposit category "savings" isn't reported`,
    ),
    (
      "101000",
      most,
      "Harbour Bank: period 2026-01-05: the holdings are too large to count in cents",
    ),
    ("70.00", most, "the corrections are too large to count in cents"),
  )
  with_tool(() => {
    expect run_command("", input: island.replace(good, bad)) == refusal(message)
  })
}

test "a wrong option ends the tool with 2" with scenarios {
  with_tool(() => {
    expect run_command("case --redo")
      == CommandResult { exit_code: 2, stderr: "reserves: unknown option --redo (see --help)\n" }
  })
}

test "a reader that goes away ends the tool with 141" with scenarios {
  with_tool(() => {
    process = start_command("case")
    process.close_output()
    expect process.wait_for_exit(1m) == 141
  })
}

test "a statement shows what an amendment cost, and late interest" with scenarios {
  case = case_of([Bank { ..harbour, amendments: [h_1] }])
  expected = """
    Harbour Bank, statement on 2026-03-03

    Date        Entry            Penalty  Interest  Late interest        Net  Breaches
                as filed            0.00      0.00           0.00       0.00
    2026-02-09  amendment H-1  -4,900.00  2,100.00           0.00  -2,800.00  new 2026-01-19
    2026-03-03  late interest       0.00      0.00          -4.97      -4.97
    2026-03-03  balance        -4,900.00  2,100.00          -4.97  -2,804.97

    The bank owes 2,804.97.

    """
  with_tool(() => expect_output("--statement 2026-03-03", case, expected))
}

test "the settled example gives its statement" with scenarios {
  with_tool(() => expect_output("--statement 2026-04-12", settled, settled_statement))
}

test "an undone amendment loses its line, and its settlement stays" with scenarios {
  case = case_of([Bank { ..harbour, amendments: [h_1], settlements: [h_1_settlement] }])
  expected = """
    Harbour Bank, statement on 2026-04-12

    Date        Entry           Penalty   Interest  Late interest       Net  Breaches
                as filed           0.00       0.00           0.00      0.00
    2026-03-03  settlement     4,900.00  -2,100.00           4.97  2,804.97
    2026-04-12  late interest      0.00       0.00          11.20     11.20
    2026-04-12  balance        4,900.00  -2,100.00          16.17  2,816.17

    The bank is owed 2,816.17.

    """
  with_tool(() => expect_output("--statement 2026-04-12 --undo H-1", case, expected))
}

test "a statement in JSON leaves out all that doesn't count on its date" with scenarios {
  case = case_of([
    Bank {
      ..harbour,
      amendments: [Amendment { ..h_1, received: "2026-02-01" }, h_2],
      settlements: [settlement("2026-02-01", 703.43), settlement("2026-04-12", -1.96)],
    },
  ])
  expected = """
    \{
      "date": "2026-02-01",
      "banks": [
        \{
          "name": "Harbour Bank",
          "lines": [
            \{
              "kind": "as_filed",
              "penalty": 0.00,
              "interest": 0.00,
              "late_interest": 0.00,
              "net_to_bank": 0.00
            },
            \{
              "kind": "amendment",
              "date": "2026-02-01",
              "id": "H-1",
              "penalty": -1400.00,
              "interest": 2100.00,
              "late_interest": 0.00,
              "net_to_bank": 700.00,
              "new_breaches": [
                "2026-01-19"
              ],
              "cleared_breaches": []
            },
            \{
              "kind": "settlement",
              "date": "2026-02-01",
              "penalty": 1400.00,
              "interest": -2100.00,
              "late_interest": -3.43,
              "net_to_bank": -703.43
            },
            \{
              "kind": "late_interest",
              "date": "2026-02-01",
              "penalty": 0.00,
              "interest": 0.00,
              "late_interest": 3.43,
              "net_to_bank": 3.43
            }
          ],
          "balance": \{
            "penalty": 0.00,
            "interest": 0.00,
            "late_interest": 0.00,
            "net_to_bank": 0.00
          }
        }
      ]
    }

    """
  with_tool(() => expect_output("--statement 2026-02-01 --json", case, expected))
}

test "the report adds what was settled to the paid figures, without late interest" with scenarios {
  case = case_of([
    Bank {
      ..harbour,
      amendments: [Amendment { ..h_1, received: "2026-02-01" }],
      settlements: [settlement("2026-02-01", 703.43)],
    },
  ])
  expected = """
    Harbour Bank

    Period        Avg required        Avg held    Carried in*   Carried out*     Shortfall*  Finding
    2026-01-05  103,000,000.00  104,000,000.00           0.00   7,000,000.00           0.00  compliant
      as filed  100,000,000.00  104,000,000.00           0.00  28,000,000.00           0.00  compliant
    2026-01-12  100,000,000.00  100,000,000.00           0.00           0.00           0.00  compliant
    2026-01-19  100,000,000.00   97,000,000.00   7,000,000.00           0.00  14,000,000.00  new breach, offense 1
      as filed  100,000,000.00   97,000,000.00  21,000,000.00           0.00           0.00  compliant
    2026-01-26  100,000,000.00   95,000,000.00           0.00           0.00  35,000,000.00  breach, offense 2
      as filed  100,000,000.00   95,000,000.00           0.00           0.00  35,000,000.00  breach, offense 1

    Period      Penalty due      Paid  Correction  Interest due       Paid  Correction
    2026-01-05         0.00      0.00        0.00     72,100.00  72,100.00        0.00
    2026-01-12         0.00      0.00        0.00     70,000.00  70,000.00        0.00
    2026-01-19     1,400.00  1,400.00        0.00     67,900.00  67,900.00        0.00
    2026-01-26     7,000.00  3,500.00    3,500.00     66,500.00  66,500.00        0.00

    Penalties change by 3,500.00 and interest by 0.00. The bank owes 3,500.00.

    * In money-days: a balance times the days that it was held.

    """
  with_tool(() => expect_output("", case, expected))
}

test "each bank has a statement, and each period its own late interest" with scenarios {
  short_year = Terms {
    ..usual_terms,
    required_interest: 0.036,
    days_in_year: 360,
    late_interest: 0.072,
  }

  policy = [
    weeks("2026-01-05", 1),
    weeks("2026-01-12", 1, short_year),
    weeks("2026-01-19", 1, Terms { ..usual_terms, late_interest: none }),
  ]
  reef = Bank {
    name: "Reef Savings",
    filings: [
      filing("2026-01-05", demand: 1_000_000, held: 100_000, interest: 80),
      filing("2026-01-12", demand: 1_000_000, held: 100_000, interest: 107.50),
      filing("2026-01-19", demand: 1_000_000, held: 90_000, interest: 63),
    ],
  }

  lagoon = Bank {
    name: "Lagoon Trust",
    filings: [filing("2026-01-05", demand: 1_000_000, held: 100_000, interest: 60)],
  }

  case = case_of([reef, lagoon], policy)
  expected = """
    Reef Savings, statement on 2026-02-05

    Date        Entry          Penalty  Interest  Late interest     Net  Breaches
                as filed         -7.00    -47.50           0.00  -54.50
    2026-02-05  late interest     0.00      0.00          -0.17   -0.17
    2026-02-05  balance          -7.00    -47.50          -0.17  -54.67

    The bank owes 54.67.

    Lagoon Trust, statement on 2026-02-05

    Date        Entry          Penalty  Interest  Late interest    Net  Breaches
                as filed          0.00     10.00           0.00  10.00
    2026-02-05  late interest     0.00      0.00           0.03   0.03
    2026-02-05  balance           0.00     10.00           0.03  10.03

    The bank is owed 10.03.

    """
  warning = "Lagoon Trust: period 2026-01-12 has ended and isn't filed"
  with_tool(() => expect_output("--statement 2026-02-05", case, expected, [warning]))
}

test "a wrong settlement, or a date that breaks a rule, is refused" with scenarios {
  first = amendment("H-1", demand: 1_010_000_000, received: "2026-02-09")
  paid = settlement("2026-03-03", 703.57)
  (bank, message) = each(
    (
      Bank { ..harbour, amendments: [first], settlements: [settlement("2026-03-03", 700)] },
      "the settlement on 2026-03-03 paid 700.00, but the balance on that date is 703.57",
    ),
    (
      Bank { ..harbour, amendments: [h_1], settlements: [settlement("2026-03-05", -2_804.97)] },
      "the settlement on 2026-03-05 paid -2804.97, but the balance on that date is -2805.53",
    ),
    (
      Bank { ..harbour, amendments: [first], settlements: [paid, settlement("2026-03-03", 0)] },
      "the settlement on 2026-03-03 has to be later than the one before it, on 2026-03-03",
    ),
    (
      Bank { ..harbour, amendments: [amendment("H-1", demand: 1, received: "2026-01-11")] },
      `amendment "H-1" has to be received after its period's last day, 2026-01-11`,
    ),
    (
      Bank { ..harbour, amendments: [first, amendment("H-2", demand: 1, received: "2026-02-08")] },
      `amendment "H-2" can't be received before 2026-02-09, the date of an earlier one`,
    ),
    (
      Bank { ..harbour, amendments: [Amendment { ..first, received: none }], settlements: [paid] },
      `a statement or a dated settlement needs a received date for amendment "H-1"`,
    ),
  )
  case = case_of([bank])
  with_tool(() => {
    arguments = each("", "--undo H-1", "--statement 2026-01-01")
    expect run_command(arguments, input: case) == refusal("Harbour Bank: {message}")
  })
}

test "a statement is refused for an undated amendment, unless it's undone" with scenarios {
  case = case_of([Bank { ..harbour, amendments: [Amendment { ..h_1, received: none }] }])
  with_tool(() => {
    expect run_command("--statement 2026-03-03", input: case) == refusal(
      `Harbour Bank: a statement or a dated settlement needs a received date for amendment "H-1"`
    )
    expect run_command("--statement 2026-03-03 --undo H-1", input: case).stdout
      .ends_with("0.00\n\nNothing is owed on balance.\n")
  })
}

test "a statement with a figure that's too large is refused" with scenarios {
  var bank = copy harbour
  bank.filings[2].paid.interest = Money.units(Int.max_value())
  case = case_of([bank])
  with_tool(() => {
    expect run_command("--statement 2026-03-03", input: case)
      == refusal("Harbour Bank: the figures on 2026-03-03 are too large to count in cents")
  })
}

test "a bad statement date ends the tool with 2" with scenarios {
  with_tool(() => {
    result =
      run_command("--statement {each("2026-02-30", "2026-3-3", "today", "")}", input: settled)
    expect result.exit_code == 2 and result.stdout == ""
  })
}

test "a recorded breach makes a repeat offense, and gets no row" with scenarios {
  case = case_of([harbour_fined_as_a_repeat(["2025-12-29"])], [december_and_january])
  expected = """
    Harbour Bank

    Period        Avg required        Avg held    Carried in*   Carried out*     Shortfall*  Finding
    2026-01-05  100,000,000.00  104,000,000.00           0.00  28,000,000.00           0.00  compliant
    2026-01-12  100,000,000.00  100,000,000.00           0.00           0.00           0.00  compliant
    2026-01-19  100,000,000.00   97,000,000.00  21,000,000.00           0.00           0.00  compliant
    2026-01-26  100,000,000.00   95,000,000.00           0.00           0.00  35,000,000.00  breach, offense 2

    Period      Penalty due      Paid  Correction  Interest due       Paid  Correction
    2026-01-05         0.00      0.00        0.00     70,000.00  70,000.00        0.00
    2026-01-12         0.00      0.00        0.00     70,000.00  70,000.00        0.00
    2026-01-19         0.00      0.00        0.00     67,900.00  67,900.00        0.00
    2026-01-26     7,000.00  7,000.00        0.00     66,500.00  66,500.00        0.00

    Penalties change by 0.00 and interest by 0.00. Nothing is owed on balance.

    * In money-days: a balance times the days that it was held.

    """
  with_tool(() => expect_output("", case, expected))
}

test "a recorded breach counts only where the lookback reaches it" with scenarios {
  bank = Bank { ..harbour, recorded_breaches: ["2025-12-22"], amendments: [h_1] }
  case = case_of([bank], [december_and_january])
  expected = """
    Harbour Bank

    Period        Avg required        Avg held    Carried in*   Carried out*     Shortfall*  Finding
    2026-01-05  103,000,000.00  104,000,000.00           0.00   7,000,000.00           0.00  compliant
      as filed  100,000,000.00  104,000,000.00           0.00  28,000,000.00           0.00  compliant
    2026-01-12  100,000,000.00  100,000,000.00           0.00           0.00           0.00  compliant
    2026-01-19  100,000,000.00   97,000,000.00   7,000,000.00           0.00  14,000,000.00  new breach, offense 2
      as filed  100,000,000.00   97,000,000.00  21,000,000.00           0.00           0.00  compliant
    2026-01-26  100,000,000.00   95,000,000.00           0.00           0.00  35,000,000.00  breach, offense 2
      as filed  100,000,000.00   95,000,000.00           0.00           0.00  35,000,000.00  breach, offense 1

    Period      Penalty due      Paid  Correction  Interest due       Paid  Correction
    2026-01-05         0.00      0.00        0.00     72,100.00  70,000.00    2,100.00
    2026-01-12         0.00      0.00        0.00     70,000.00  70,000.00        0.00
    2026-01-19     2,800.00      0.00    2,800.00     67,900.00  67,900.00        0.00
    2026-01-26     7,000.00  3,500.00    3,500.00     66,500.00  66,500.00        0.00

    Penalties change by 6,300.00 and interest by 2,100.00. The bank owes 4,200.00.

    * In money-days: a balance times the days that it was held.

    """
  with_tool(() => expect_output("", case, expected))
}

test "a period that's listed twice, or also in breach on its filing, counts once" with scenarios {
  reef = Bank {
    name: "Reef Savings",
    recorded_breaches: ["2026-01-19", "2026-01-12", "2026-01-12"],
    filings: [short_week("2026-01-19", penalty: 2.80), short_week("2026-01-26", penalty: 5.60)],
  }

  case = case_of([reef], [december_and_january])
  expected = """
    Reef Savings

    Period      Avg required   Avg held  Carried in*  Carried out*  Shortfall*  Finding
    2026-01-19     50,000.00  48,000.00         0.00          0.00   14,000.00  breach, offense 2
    2026-01-26     50,000.00  48,000.00         0.00          0.00   14,000.00  breach, offense 3

    Period      Penalty due  Paid  Correction  Interest due   Paid  Correction
    2026-01-19         2.80  2.80        0.00         33.60  33.60        0.00
    2026-01-26         5.60  5.60        0.00         33.60  33.60        0.00

    Penalties change by 0.00 and interest by 0.00. Nothing is owed on balance.

    * In money-days: a balance times the days that it was held.

    """
  warning = might_be_covered("Reef Savings", "2026-01-19")
  with_tool(() => expect_output("", case, expected, [warning]))
}

test "recorded breaches count across regimes, and not for another bank" with scenarios {
  policy = [
    weeks("2025-12-08", 4, Terms { ..usual_terms, lookback_periods: 0 }),
    weeks("2026-01-05", 4, Terms { ..usual_terms, lookback_periods: 3 }),
  ]
  reef = Bank {
    name: "Reef Savings",
    recorded_breaches: ["2026-01-26", "2025-12-08", "2025-12-15"],
    filings: [short_week("2026-01-05", penalty: 2.80)],
  }

  lagoon = Bank { name: "Lagoon Trust", filings: [short_week("2026-01-05", penalty: 1.40)] }
  case = case_of([reef, lagoon], policy)
  expected = """
    Reef Savings

    Period      Avg required   Avg held  Carried in*  Carried out*  Shortfall*  Finding
    2026-01-05     50,000.00  48,000.00         0.00          0.00   14,000.00  breach, offense 2

    Period      Penalty due  Paid  Correction  Interest due   Paid  Correction
    2026-01-05         2.80  2.80        0.00         33.60  33.60        0.00

    Penalties change by 0.00 and interest by 0.00. Nothing is owed on balance.

    Lagoon Trust

    Period      Avg required   Avg held  Carried in*  Carried out*  Shortfall*  Finding
    2026-01-05     50,000.00  48,000.00         0.00          0.00   14,000.00  breach, offense 1

    Period      Penalty due  Paid  Correction  Interest due   Paid  Correction
    2026-01-05         1.40  1.40        0.00         33.60  33.60        0.00

    Penalties change by 0.00 and interest by 0.00. Nothing is owed on balance.

    * In money-days: a balance times the days that it was held.

    """
  warnings = ["Reef Savings", "Lagoon Trust"].map(bank => might_be_covered(bank, "2026-01-05"))
  with_tool(() => expect_output("", case, expected, warnings))
}

test "a statement follows recorded breaches, and a listed one can still be cleared" with scenarios {
  is_listed = each(false, true)
  recorded: List<Text> = if is_listed { ["2025-12-29", "2026-01-19"] } else { ["2025-12-29"] }
  case = recorded_and_settled(-7_720.65, recorded)
  expected = """
    Harbour Bank, statement on 2026-04-12

    Date        Entry            Penalty   Interest  Late interest        Net  Breaches
                as filed            0.00       0.00           0.00       0.00
    2026-02-09  amendment H-1  -9,800.00   2,100.00           0.00  -7,700.00  new 2026-01-19
    2026-03-03  settlement      9,800.00  -2,100.00          20.65   7,720.65
    2026-04-02  amendment H-2   9,800.00  -1,400.00           0.00   8,400.00  cleared 2026-01-19
    2026-04-12  late interest       0.00       0.00          37.17      37.17
    2026-04-12  balance         9,800.00  -1,400.00          57.82   8,457.82

    The bank is owed 8,457.82.

    """
  warnings: List<Text> = if is_listed { [doesnt_count("Harbour Bank", "2026-01-19")] } else { [] }
  with_tool(() => expect_output("--statement 2026-04-12", case, expected, warnings))
}

test "recorded breaches still count after an undo" with scenarios {
  case = recorded_and_settled(-7_720.65)
  expected = """
    Harbour Bank, statement on 2026-04-12

    Date        Entry           Penalty   Interest  Late interest       Net  Breaches
                as filed           0.00       0.00           0.00      0.00
    2026-03-03  settlement     9,800.00  -2,100.00          20.65  7,720.65
    2026-04-02  amendment H-2      0.00     700.00           0.00    700.00
    2026-04-12  late interest      0.00       0.00          37.17     37.17
    2026-04-12  balance        9,800.00  -1,400.00          57.82  8,457.82

    The bank is owed 8,457.82.

    """
  with_tool(() => expect_output("--statement 2026-04-12 --undo H-1", case, expected))
}

test "a settlement that leaves out recorded breaches is refused" with scenarios {
  with_tool(() => {
    expect run_command("", input: recorded_and_settled(-2_804.97)) == refusal(
      "Harbour Bank: the settlement on 2026-03-03 paid -2804.97, but the balance on that date is -7720.65"
    )
  })
}

test "a recorded breach that starts no period is refused, even with no filings" with scenarios {
  bank = harbour_fined_as_a_repeat(["2025-12-29", "2025-12-23"])
  case = case_of([each(bank, Bank { ..bank, filings: [] })], [december_and_january])
  with_tool(() => {
    expect run_command("", input: case)
      == refusal("Harbour Bank: no period starts on 2025-12-23, the date of a recorded breach")
  })
}

test "a statement warns of a period that has ended and isn't filed" with scenarios {
  case = case_of([Bank { ..harbour, filings: harbour.filings[..3], amendments: [h_1] }])
  expected = """
    Harbour Bank, statement on 2026-04-12

    Date        Entry            Penalty  Interest  Late interest     Net  Breaches
                as filed            0.00      0.00           0.00    0.00
    2026-02-09  amendment H-1  -1,400.00  2,100.00           0.00  700.00  new 2026-01-19
    2026-04-12  late interest       0.00      0.00           8.33    8.33
    2026-04-12  balance        -1,400.00  2,100.00           8.33  708.33

    The bank is owed 708.33.

    """
  warning = "Harbour Bank: period 2026-01-26 has ended and isn't filed"
  with_tool(() => expect_output("--statement 2026-04-12", case, expected, [warning]))
}

test "a warning is one whole line, whatever the bank's name" with scenarios {
  long = "x".repeat(2_000)
  case = case_of([Bank { name: "A\n{long}" }], [weeks("2025-12-08", 1)])
  with_tool(() => {
    expect run_command("--statement 2026-01-01", input: case).stderr
      == "reserves: warning: A\\x0a{long}: period 2025-12-08 has ended and isn't filed\n"
  })
}

test "a breach that an unfiled period's surplus might cover is warned of" with scenarios {
  case = case_of([Bank { ..harbour, filings: harbour.filings[1..] }])
  expected = """
    Harbour Bank

    Period        Avg required        Avg held  Carried in*  Carried out*     Shortfall*  Finding
    2026-01-12  100,000,000.00  100,000,000.00         0.00          0.00           0.00  compliant
    2026-01-19  100,000,000.00   97,000,000.00         0.00          0.00  21,000,000.00  breach, offense 1
    2026-01-26  100,000,000.00   95,000,000.00         0.00          0.00  35,000,000.00  breach, offense 2

    Period      Penalty due      Paid  Correction  Interest due       Paid  Correction
    2026-01-12         0.00      0.00        0.00     70,000.00  70,000.00        0.00
    2026-01-19     2,100.00      0.00    2,100.00     67,900.00  67,900.00        0.00
    2026-01-26     7,000.00  3,500.00    3,500.00     66,500.00  66,500.00        0.00

    Penalties change by 5,600.00 and interest by 0.00. The bank owes 5,600.00.

    * In money-days: a balance times the days that it was held.

    """
  warning = might_be_covered("Harbour Bank", "2026-01-19")
  with_tool(() => expect_output("", case, expected, [warning]))
}

test "a recorded breach whose period is compliant is warned of" with scenarios {
  case = case_of([harbour_fined_as_a_repeat(["2026-01-19"])])
  expected = """
    Harbour Bank

    Period        Avg required        Avg held    Carried in*   Carried out*     Shortfall*  Finding
    2026-01-05  100,000,000.00  104,000,000.00           0.00  28,000,000.00           0.00  compliant
    2026-01-12  100,000,000.00  100,000,000.00           0.00           0.00           0.00  compliant
    2026-01-19  100,000,000.00   97,000,000.00  21,000,000.00           0.00           0.00  compliant
    2026-01-26  100,000,000.00   95,000,000.00           0.00           0.00  35,000,000.00  breach, offense 1

    Period      Penalty due      Paid  Correction  Interest due       Paid  Correction
    2026-01-05         0.00      0.00        0.00     70,000.00  70,000.00        0.00
    2026-01-12         0.00      0.00        0.00     70,000.00  70,000.00        0.00
    2026-01-19         0.00      0.00        0.00     67,900.00  67,900.00        0.00
    2026-01-26     3,500.00  7,000.00   -3,500.00     66,500.00  66,500.00        0.00

    Penalties change by -3,500.00 and interest by 0.00. The bank is owed 3,500.00.

    * In money-days: a balance times the days that it was held.

    """
  with_tool(() => expect_output("", case, expected, [doesnt_count("Harbour Bank", "2026-01-19")]))
}

test "a recorded breach that an undo takes away is warned of once, beside JSON" with scenarios {
  case = case_of([
    Bank {
      ..harbour,
      recorded_breaches: ["2026-01-26", "2026-01-19", "2026-01-19"],
      amendments: [h_1],
      settlements: [h_1_settlement],
    },
  ])
  expected = """
    \{"date":"2026-04-12","banks":[\{"name":"Harbour Bank","lines":[
    \{"kind":"as_filed","penalty":0.00,"interest":0.00,"late_interest":0.00,"net_to_bank":0.00},
    \{"kind":"settlement","date":"2026-03-03",
    "penalty":4900.00,"interest":-2100.00,"late_interest":4.97,"net_to_bank":2804.97},
    \{"kind":"late_interest","date":"2026-04-12",
    "penalty":0.00,"interest":0.00,"late_interest":11.20,"net_to_bank":11.20}],
    "balance":\{"penalty":4900.00,"interest":-2100.00,"late_interest":16.17,"net_to_bank":2816.17}}]}
    """
  with_tool(() => {
    result = run_command("--statement 2026-04-12 --undo H-1 --json", input: case)
    expect result.exit_code == 0 and without_spaces(result.stdout) == without_spaces(expected)
    expect result.stderr == "reserves: warning: {doesnt_count("Harbour Bank", "2026-01-19")}\n"
  })
}

test "an annual rate above 1 is refused, and its field is named" with scenarios {
  (terms, field) = each(
    (Terms { ..usual_terms, required_interest: 3.65 }, "required_interest"),
    (Terms { ..usual_terms, penalty_scale: [0.0365, 0.073, 1.00000001] }, "penalty_scale[2]"),
  )
  with_tool(() => {
    expect run_command("", input: case_of([harbour], [weeks("2026-01-05", 4, terms)]))
      == refusal("\"policy[0].terms.{field}\": must be from 0 to 1, as in 0.05 for 5%")
  })
}

test "every annual rate may be exactly 1" with scenarios {
  terms = Terms {
    ..usual_terms,
    penalty_scale: [1],
    required_interest: 1,
    excess_interest: 1,
    late_interest: 1,
  }

  case = case_of([Bank { ..harbour, amendments: [h_1] }], [weeks("2026-01-05", 4, terms)])
  expected = """
    Harbour Bank, statement on 2026-04-12

    Date        Entry              Penalty      Interest  Late interest           Net  Breaches
                as filed        -92,390.41  7,320,120.55           0.00  7,227,730.14
    2026-02-09  amendment H-1   -38,356.16          0.00           0.00    -38,356.16  new 2026-01-19
    2026-04-12  late interest         0.00          0.00   1,594,023.42  1,594,023.42
    2026-04-12  balance        -130,746.57  7,320,120.55   1,594,023.42  8,783,397.40

    The bank is owed 8,783,397.40.

    """
  with_tool(() => expect_output("--statement 2026-04-12", case, expected))
}
