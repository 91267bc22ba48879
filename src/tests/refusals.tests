// The cases that the command refuses, and what it says of each.
import server/scenarios { CommandResult, run_command }
import ../main { refusal, with_tool }
import ../reserves/reserves { Money }
import ./cases {
  Amendment, Bank, Terms, amendment, case_of, h_1, harbour, island, settled, settlement,
  usual_terms, weeks,
}

test "a mistake is named, and no report is printed" with scenarios {
  with_tool(() => {
    expect run_command("case --undo X") == refusal(`there's no amendment "X"`)
    expect run_command("", input: island.replace("101000, ", ""))
      == refusal("Harbour Bank: period 2026-01-05 needs a holding for each day: 7, not 6")
    expect run_command("", input: island.replace(`"savings": 740000`, `"saving": 740000`))
      == refusal(
        `Reef Savings: period 2026-01-19: there's no ratio for the deposit category "saving"`
      )
    expect run_command("", input: island.replace("2026-01-18", "2026-01-17"))
      == refusal("a period starts on 2026-01-19, but the one before it ends on 2026-01-17")
    expect run_command("", input: island.replace("101000", "-1"))
      == refusal(`"banks[0].filings[0].holdings[1]": can't be negative`)
    expect run_command("x")
      == CommandResult { exit_code: 2, stderr: "reserves: \"x\": no such file or folder\n" }
  })
}

test "a refused filing, amendment or total says what's wrong" with scenarios {
  most = "92233720368547758.07"
  (good, bad, message) = each(
    ("Reef Savings", "Harbour Bank", `the bank "Harbour Bank" is listed twice`),
    ("R-1", "H-1", `two banks have an amendment "H-1"`),
    (
      `"period": "2026-01-12"`,
      `"period": "2026-01-13"`,
      "Harbour Bank: no period starts on 2026-01-13",
    ),
    (
      `"period": "2026-01-12"`,
      `"period": "2026-01-19"`,
      "Harbour Bank: period 2026-01-19 doesn't follow the one filed before it",
    ),
    (
      `"R-1", "period": "2026-01-19"`,
      `"R-1", "period": "2026-01-12"`,
      "Reef Savings: no report was filed for a period that starts on 2026-01-12",
    ),
    (
      `, "savings": 740000`,
      "",
      `Reef Savings: period 2026-01-19: the deposit category "savings" isn't reported`,
    ),
    (
      "101000",
      most,
      "Harbour Bank: period 2026-01-05: the holdings are too large to count in cents",
    ),
    ("70.00", most, "the corrections are too large to count in cents"),
  )
  with_tool(() => {
    expect run_command("", input: island.replace(good, bad)) == refusal(message)
  })
}

test "an annual rate above 1 is refused, and its field is named" with scenarios {
  (terms, field) = each(
    (Terms { ..usual_terms, required_interest: 3.65 }, "required_interest"),
    (Terms { ..usual_terms, penalty_scale: [0.0365, 0.073, 1.00000001] }, "penalty_scale[2]"),
  )
  with_tool(() => {
    expect run_command("", input: case_of([harbour], [weeks("2026-01-05", 4, terms)]))
      == refusal("\"policy[0].terms.{field}\": must be from 0 to 1, as in 0.05 for 5%")
  })
}

test "a wrong settlement, or a date that breaks a rule, is refused" with scenarios {
  first = amendment("H-1", demand: 1_010_000_000, received: "2026-02-09")
  paid = settlement("2026-03-03", 703.57)
  (bank, message) = each(
    (
      Bank { ..harbour, amendments: [first], settlements: [settlement("2026-03-03", 700)] },
      "the settlement on 2026-03-03 paid 700.00, but the balance on that date is 703.57",
    ),
    (
      Bank { ..harbour, amendments: [h_1], settlements: [settlement("2026-03-05", -2_804.97)] },
      "the settlement on 2026-03-05 paid -2804.97, but the balance on that date is -2805.53",
    ),
    (
      Bank { ..harbour, amendments: [first], settlements: [paid, settlement("2026-03-03", 0)] },
      "the settlement on 2026-03-03 has to be later than the one before it, on 2026-03-03",
    ),
    (
      Bank { ..harbour, amendments: [amendment("H-1", demand: 1, received: "2026-01-11")] },
      `amendment "H-1" has to be received after its period's last day, 2026-01-11`,
    ),
    (
      Bank { ..harbour, amendments: [first, amendment("H-2", demand: 1, received: "2026-02-08")] },
      `amendment "H-2" can't be received before 2026-02-09, the date of an earlier one`,
    ),
    (
      Bank { ..harbour, amendments: [Amendment { ..first, received: none }], settlements: [paid] },
      `a statement or a dated settlement needs a received date for amendment "H-1"`,
    ),
  )
  case = case_of([bank])
  with_tool(() => {
    arguments = each("", "--undo H-1", "--statement 2026-01-01")
    expect run_command(arguments, input: case) == refusal("Harbour Bank: {message}")
  })
}

test "a statement is refused for an undated amendment, unless it's undone" with scenarios {
  case = case_of([Bank { ..harbour, amendments: [Amendment { ..h_1, received: none }] }])
  with_tool(() => {
    expect run_command("--statement 2026-03-03", input: case) == refusal(
      `Harbour Bank: a statement or a dated settlement needs a received date for amendment "H-1"`
    )
    expect run_command("--statement 2026-03-03 --undo H-1", input: case).stdout
      .ends_with("0.00\n\nNothing is owed on balance.\n")
  })
}

test "a statement with a figure that's too large is refused" with scenarios {
  var bank = copy harbour
  bank.filings[2].paid.interest = Money.units(Int.max_value())
  case = case_of([bank])
  with_tool(() => {
    expect run_command("--statement 2026-03-03", input: case)
      == refusal("Harbour Bank: the figures on 2026-03-03 are too large to count in cents")
  })
}

test "an unknown amendment can't be undone in a case that's been settled" with scenarios {
  with_tool(() => {
    expect run_command("--undo H-3", input: settled) == refusal(`there's no amendment "H-3"`)
  })
}
