// How a bank's recorded breaches show in the command's reports and statements.
import server/scenarios { run_command }
import ../main { doesnt_count, expect_output, might_be_covered, refusal, with_tool }
import ../reserves/reserves { Money }
import ./cases {
  Bank, Terms, case_of, december_and_january, h_1, h_2, harbour, harbour_fined_as_a_repeat,
  settlement, short_week, usual_terms, weeks,
}

// Harbour Bank with a breach on record, H-1 and H-2, and a settlement between them.
fn recorded_and_settled(net: Money, recorded: [Text] = ["2025-12-29"]) -> Text {
  bank = Bank {
    ..harbour_fined_as_a_repeat(recorded),
    amendments: [h_1, h_2],
    settlements: [settlement("2026-03-03", net)],
  }

  case_of([bank], [december_and_january])
}

test "a recorded breach makes a repeat offense, and gets no row" with scenarios {
  case = case_of([harbour_fined_as_a_repeat(["2025-12-29"])], [december_and_january])
  expected = """
    Harbour Bank

    Period        Avg required        Avg held    Carried in*   Carried out*     Shortfall*  Finding
    2026-01-05  100,000,000.00  104,000,000.00           0.00  28,000,000.00           0.00  compliant
    2026-01-12  100,000,000.00  100,000,000.00           0.00           0.00           0.00  compliant
    2026-01-19  100,000,000.00   97,000,000.00  21,000,000.00           0.00           0.00  compliant
    2026-01-26  100,000,000.00   95,000,000.00           0.00           0.00  35,000,000.00  breach, offense 2

    Period      Penalty due      Paid  Correction  Interest due       Paid  Correction
    2026-01-05         0.00      0.00        0.00     70,000.00  70,000.00        0.00
    2026-01-12         0.00      0.00        0.00     70,000.00  70,000.00        0.00
    2026-01-19         0.00      0.00        0.00     67,900.00  67,900.00        0.00
    2026-01-26     7,000.00  7,000.00        0.00     66,500.00  66,500.00        0.00

    Penalties change by 0.00 and interest by 0.00. Nothing is owed on balance.

    * In money-days: a balance times the days that it was held.

    """
  with_tool(() => expect_output("", case, expected))
}

test "a recorded breach counts only where the lookback reaches it" with scenarios {
  bank = Bank { ..harbour, recorded_breaches: ["2025-12-22"], amendments: [h_1] }
  case = case_of([bank], [december_and_january])
  expected = """
    Harbour Bank

    Period        Avg required        Avg held    Carried in*   Carried out*     Shortfall*  Finding
    2026-01-05  103,000,000.00  104,000,000.00           0.00   7,000,000.00           0.00  compliant
      as filed  100,000,000.00  104,000,000.00           0.00  28,000,000.00           0.00  compliant
    2026-01-12  100,000,000.00  100,000,000.00           0.00           0.00           0.00  compliant
    2026-01-19  100,000,000.00   97,000,000.00   7,000,000.00           0.00  14,000,000.00  new breach, offense 2
      as filed  100,000,000.00   97,000,000.00  21,000,000.00           0.00           0.00  compliant
    2026-01-26  100,000,000.00   95,000,000.00           0.00           0.00  35,000,000.00  breach, offense 2
      as filed  100,000,000.00   95,000,000.00           0.00           0.00  35,000,000.00  breach, offense 1

    Period      Penalty due      Paid  Correction  Interest due       Paid  Correction
    2026-01-05         0.00      0.00        0.00     72,100.00  70,000.00    2,100.00
    2026-01-12         0.00      0.00        0.00     70,000.00  70,000.00        0.00
    2026-01-19     2,800.00      0.00    2,800.00     67,900.00  67,900.00        0.00
    2026-01-26     7,000.00  3,500.00    3,500.00     66,500.00  66,500.00        0.00

    Penalties change by 6,300.00 and interest by 2,100.00. The bank owes 4,200.00.

    * In money-days: a balance times the days that it was held.

    """
  with_tool(() => expect_output("", case, expected))
}

test "a period that's listed twice, or also in breach on its filing, counts once" with scenarios {
  reef = Bank {
    name: "Reef Savings",
    recorded_breaches: ["2026-01-19", "2026-01-12", "2026-01-12"],
    filings: [short_week("2026-01-19", penalty: 2.80), short_week("2026-01-26", penalty: 5.60)],
  }

  case = case_of([reef], [december_and_january])
  expected = """
    Reef Savings

    Period      Avg required   Avg held  Carried in*  Carried out*  Shortfall*  Finding
    2026-01-19     50,000.00  48,000.00         0.00          0.00   14,000.00  breach, offense 2
    2026-01-26     50,000.00  48,000.00         0.00          0.00   14,000.00  breach, offense 3

    Period      Penalty due  Paid  Correction  Interest due   Paid  Correction
    2026-01-19         2.80  2.80        0.00         33.60  33.60        0.00
    2026-01-26         5.60  5.60        0.00         33.60  33.60        0.00

    Penalties change by 0.00 and interest by 0.00. Nothing is owed on balance.

    * In money-days: a balance times the days that it was held.

    """
  warning = might_be_covered("Reef Savings", "2026-01-19")
  with_tool(() => expect_output("", case, expected, [warning]))
}

test "recorded breaches count across regimes, and not for another bank" with scenarios {
  policy = [
    weeks("2025-12-08", 4, Terms { ..usual_terms, lookback_periods: 0 }),
    weeks("2026-01-05", 4, Terms { ..usual_terms, lookback_periods: 3 }),
  ]
  reef = Bank {
    name: "Reef Savings",
    recorded_breaches: ["2026-01-26", "2025-12-08", "2025-12-15"],
    filings: [short_week("2026-01-05", penalty: 2.80)],
  }

  lagoon = Bank { name: "Lagoon Trust", filings: [short_week("2026-01-05", penalty: 1.40)] }
  case = case_of([reef, lagoon], policy)
  expected = """
    Reef Savings

    Period      Avg required   Avg held  Carried in*  Carried out*  Shortfall*  Finding
    2026-01-05     50,000.00  48,000.00         0.00          0.00   14,000.00  breach, offense 2

    Period      Penalty due  Paid  Correction  Interest due   Paid  Correction
    2026-01-05         2.80  2.80        0.00         33.60  33.60        0.00

    Penalties change by 0.00 and interest by 0.00. Nothing is owed on balance.

    Lagoon Trust

    Period      Avg required   Avg held  Carried in*  Carried out*  Shortfall*  Finding
    2026-01-05     50,000.00  48,000.00         0.00          0.00   14,000.00  breach, offense 1

    Period      Penalty due  Paid  Correction  Interest due   Paid  Correction
    2026-01-05         1.40  1.40        0.00         33.60  33.60        0.00

    Penalties change by 0.00 and interest by 0.00. Nothing is owed on balance.

    * In money-days: a balance times the days that it was held.

    """
  warnings = ["Reef Savings", "Lagoon Trust"].map(bank => might_be_covered(bank, "2026-01-05"))
  with_tool(() => expect_output("", case, expected, warnings))
}

test "a statement follows recorded breaches, and a listed one can still be cleared" with scenarios {
  is_listed = each(false, true)
  recorded: List<Text> = if is_listed { ["2025-12-29", "2026-01-19"] } else { ["2025-12-29"] }
  case = recorded_and_settled(-7_720.65, recorded)
  expected = """
    Harbour Bank, statement on 2026-04-12

    Date        Entry            Penalty   Interest  Late interest        Net  Breaches
                as filed            0.00       0.00           0.00       0.00
    2026-02-09  amendment H-1  -9,800.00   2,100.00           0.00  -7,700.00  new 2026-01-19
    2026-03-03  settlement      9,800.00  -2,100.00          20.65   7,720.65
    2026-04-02  amendment H-2   9,800.00  -1,400.00           0.00   8,400.00  cleared 2026-01-19
    2026-04-12  late interest       0.00       0.00          37.17      37.17
    2026-04-12  balance         9,800.00  -1,400.00          57.82   8,457.82

    The bank is owed 8,457.82.

    """
  warnings: List<Text> = if is_listed { [doesnt_count("Harbour Bank", "2026-01-19")] } else { [] }
  with_tool(() => expect_output("--statement 2026-04-12", case, expected, warnings))
}

test "recorded breaches still count after an undo" with scenarios {
  case = recorded_and_settled(-7_720.65)
  expected = """
    Harbour Bank, statement on 2026-04-12

    Date        Entry           Penalty   Interest  Late interest       Net  Breaches
                as filed           0.00       0.00           0.00      0.00
    2026-03-03  settlement     9,800.00  -2,100.00          20.65  7,720.65
    2026-04-02  amendment H-2      0.00     700.00           0.00    700.00
    2026-04-12  late interest      0.00       0.00          37.17     37.17
    2026-04-12  balance        9,800.00  -1,400.00          57.82  8,457.82

    The bank is owed 8,457.82.

    """
  with_tool(() => expect_output("--statement 2026-04-12 --undo H-1", case, expected))
}

test "a settlement that leaves out recorded breaches is refused" with scenarios {
  with_tool(() => {
    expect run_command("", input: recorded_and_settled(-2_804.97)) == refusal(
      "Harbour Bank: the settlement on 2026-03-03 paid -2804.97, but the balance on that date is -7720.65"
    )
  })
}

test "a recorded breach that starts no period is refused, even with no filings" with scenarios {
  bank = harbour_fined_as_a_repeat(["2025-12-29", "2025-12-23"])
  case = case_of([each(bank, Bank { ..bank, filings: [] })], [december_and_january])
  with_tool(() => {
    expect run_command("", input: case)
      == refusal("Harbour Bank: no period starts on 2025-12-23, the date of a recorded breach")
  })
}
