// What the command warns of on standard error.
import server/scenarios { run_command }
import ../main { doesnt_count, expect_output, might_be_covered, with_tool, without_spaces }
import ./cases {
  Bank, case_of, filing, h_1, h_1_settlement, harbour, harbour_fined_as_a_repeat, weeks,
}

test "a statement warns of a period that has ended and isn't filed" with scenarios {
  case = case_of([Bank { ..harbour, filings: harbour.filings[..3], amendments: [h_1] }])
  expected = """
    Harbour Bank, statement on 2026-04-12

    Date        Entry            Penalty  Interest  Late interest     Net  Breaches
                as filed            0.00      0.00           0.00    0.00
    2026-02-09  amendment H-1  -1,400.00  2,100.00           0.00  700.00  new 2026-01-19
    2026-04-12  late interest       0.00      0.00           8.33    8.33
    2026-04-12  balance        -1,400.00  2,100.00           8.33  708.33

    The bank is owed 708.33.

    """
  warning = "Harbour Bank: period 2026-01-26 has ended and isn't filed"
  with_tool(() => expect_output("--statement 2026-04-12", case, expected, [warning]))
}

test "a breach that an unfiled period's surplus might cover is warned of" with scenarios {
  case = case_of([Bank { ..harbour, filings: harbour.filings[1..] }])
  expected = """
    Harbour Bank

    Period        Avg required        Avg held  Carried in*  Carried out*     Shortfall*  Finding
    2026-01-12  100,000,000.00  100,000,000.00         0.00          0.00           0.00  compliant
    2026-01-19  100,000,000.00   97,000,000.00         0.00          0.00  21,000,000.00  breach, offense 1
    2026-01-26  100,000,000.00   95,000,000.00         0.00          0.00  35,000,000.00  breach, offense 2

    Period      Penalty due      Paid  Correction  Interest due       Paid  Correction
    2026-01-12         0.00      0.00        0.00     70,000.00  70,000.00        0.00
    2026-01-19     2,100.00      0.00    2,100.00     67,900.00  67,900.00        0.00
    2026-01-26     7,000.00  3,500.00    3,500.00     66,500.00  66,500.00        0.00

    Penalties change by 5,600.00 and interest by 0.00. The bank owes 5,600.00.

    * In money-days: a balance times the days that it was held.

    """
  warning = might_be_covered("Harbour Bank", "2026-01-19")
  with_tool(() => expect_output("", case, expected, [warning]))
}

test "a recorded breach whose period is compliant is warned of" with scenarios {
  case = case_of([harbour_fined_as_a_repeat(["2026-01-19"])])
  expected = """
    Harbour Bank

    Period        Avg required        Avg held    Carried in*   Carried out*     Shortfall*  Finding
    2026-01-05  100,000,000.00  104,000,000.00           0.00  28,000,000.00           0.00  compliant
    2026-01-12  100,000,000.00  100,000,000.00           0.00           0.00           0.00  compliant
    2026-01-19  100,000,000.00   97,000,000.00  21,000,000.00           0.00           0.00  compliant
    2026-01-26  100,000,000.00   95,000,000.00           0.00           0.00  35,000,000.00  breach, offense 1

    Period      Penalty due      Paid  Correction  Interest due       Paid  Correction
    2026-01-05         0.00      0.00        0.00     70,000.00  70,000.00        0.00
    2026-01-12         0.00      0.00        0.00     70,000.00  70,000.00        0.00
    2026-01-19         0.00      0.00        0.00     67,900.00  67,900.00        0.00
    2026-01-26     3,500.00  7,000.00   -3,500.00     66,500.00  66,500.00        0.00

    Penalties change by -3,500.00 and interest by 0.00. The bank is owed 3,500.00.

    * In money-days: a balance times the days that it was held.

    """
  with_tool(() => expect_output("", case, expected, [doesnt_count("Harbour Bank", "2026-01-19")]))
}

test "a recorded breach that an undo takes away is warned of once, beside JSON" with scenarios {
  case = case_of([
    Bank {
      ..harbour,
      recorded_breaches: ["2026-01-26", "2026-01-19", "2026-01-19"],
      amendments: [h_1],
      settlements: [h_1_settlement],
    },
  ])
  expected = """
    \{"date":"2026-04-12","banks":[\{"name":"Harbour Bank","lines":[
    \{"kind":"as_filed","penalty":0.00,"interest":0.00,"late_interest":0.00,"net_to_bank":0.00},
    \{"kind":"settlement","date":"2026-03-03",
    "penalty":4900.00,"interest":-2100.00,"late_interest":4.97,"net_to_bank":2804.97},
    \{"kind":"late_interest","date":"2026-04-12",
    "penalty":0.00,"interest":0.00,"late_interest":11.20,"net_to_bank":11.20}],
    "balance":\{"penalty":4900.00,"interest":-2100.00,"late_interest":16.17,"net_to_bank":2816.17}}]}
    """
  with_tool(() => {
    result = run_command("--statement 2026-04-12 --undo H-1 --json", input: case)
    expect result.exit_code == 0 and without_spaces(result.stdout) == without_spaces(expected)
    expect result.stderr == "reserves: warning: {doesnt_count("Harbour Bank", "2026-01-19")}\n"
  })
}

test "a warning is one whole line, whatever the bank's name" with scenarios {
  long = "x".repeat(2_000)
  case = case_of([Bank { name: "A\n{long}" }], [weeks("2025-12-08", 1)])
  with_tool(() => {
    expect run_command("--statement 2026-01-01", input: case).stderr
      == "reserves: warning: A\\x0a{long}: period 2025-12-08 has ended and isn't filed\n"
  })
}

test "a statement can have all three warnings, in their order" with scenarios {
  bank = Bank {
    name: "Lagoon Trust",
    filings: [
      filing("2026-01-12", demand: 1_000_000, held: 100_000, interest: 70, penalty: 0),
      filing("2026-01-19", demand: 1_000_000, held: 98_000, interest: 68.60, penalty: 2.80),
    ],
    recorded_breaches: ["2026-01-12"],
  }

  expected = """
    Lagoon Trust, statement on 2026-02-02

    Date        Entry          Penalty  Interest  Late interest   Net  Breaches
                as filed          1.40      0.00           0.00  1.40
    2026-02-02  late interest     0.00      0.00           0.00  0.00
    2026-02-02  balance           1.40      0.00           0.00  1.40

    The bank is owed 1.40.

    """
  warnings = [
    "Lagoon Trust: period 2026-01-26 has ended and isn't filed",
    might_be_covered("Lagoon Trust", "2026-01-19"),
    doesnt_count("Lagoon Trust", "2026-01-12"),
  ]
  with_tool(() => expect_output("--statement 2026-02-02", case_of([bank]), expected, warnings))
}
