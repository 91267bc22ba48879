// The command's statements, as text and as JSON.
import server/scenarios
import ../main { expect_output, with_tool }
import ./cases {
  Amendment, Bank, Terms, amendment, case_of, filing, h_1, h_1_settlement, h_2, harbour, settled,
  settlement, usual_terms, weeks,
}

const settled_statement: Str = embed "../../examples/settled.txt"

test "the settled example gives its statement" with scenarios {
  with_tool(() => expect_output("--statement 2026-04-12", settled, settled_statement))
}

test "a statement shows what an amendment cost, and late interest" with scenarios {
  case = case_of([Bank { ..harbour, amendments: [h_1] }])
  expected = """
    Harbour Bank, statement on 2026-03-03

    Date        Entry            Penalty  Interest  Late interest        Net  Breaches
                as filed            0.00      0.00           0.00       0.00
    2026-02-09  amendment H-1  -4,900.00  2,100.00           0.00  -2,800.00  new 2026-01-19
    2026-03-03  late interest       0.00      0.00          -4.97      -4.97
    2026-03-03  balance        -4,900.00  2,100.00          -4.97  -2,804.97

    The bank owes 2,804.97.

    """
  with_tool(() => expect_output("--statement 2026-03-03", case, expected))
}

test "each bank has a statement, and each period its own late interest" with scenarios {
  short_year = Terms {
    ..usual_terms,
    required_interest: 0.036,
    days_in_year: 360,
    late_interest: 0.072,
  }

  policy = [
    weeks("2026-01-05", 1),
    weeks("2026-01-12", 1, short_year),
    weeks("2026-01-19", 1, Terms { ..usual_terms, late_interest: none }),
  ]
  reef = Bank {
    name: "Reef Savings",
    filings: [
      filing("2026-01-05", demand: 1_000_000, held: 100_000, interest: 80),
      filing("2026-01-12", demand: 1_000_000, held: 100_000, interest: 107.50),
      filing("2026-01-19", demand: 1_000_000, held: 90_000, interest: 63),
    ],
  }

  lagoon = Bank {
    name: "Lagoon Trust",
    filings: [filing("2026-01-05", demand: 1_000_000, held: 100_000, interest: 60)],
  }

  case = case_of([reef, lagoon], policy)
  expected = """
    Reef Savings, statement on 2026-02-05

    Date        Entry          Penalty  Interest  Late interest     Net  Breaches
                as filed         -7.00    -47.50           0.00  -54.50
    2026-02-05  late interest     0.00      0.00          -0.17   -0.17
    2026-02-05  balance          -7.00    -47.50          -0.17  -54.67

    The bank owes 54.67.

    Lagoon Trust, statement on 2026-02-05

    Date        Entry          Penalty  Interest  Late interest    Net  Breaches
                as filed          0.00     10.00           0.00  10.00
    2026-02-05  late interest     0.00      0.00           0.03   0.03
    2026-02-05  balance           0.00     10.00           0.03  10.03

    The bank is owed 10.03.

    """
  warning = "Lagoon Trust: period 2026-01-12 has ended and isn't filed"
  with_tool(() => expect_output("--statement 2026-02-05", case, expected, [warning]))
}

test "every annual rate may be exactly 1" with scenarios {
  terms = Terms {
    ..usual_terms,
    penalty_scale: [1],
    required_interest: 1,
    excess_interest: 1,
    late_interest: 1,
  }

  case = case_of([Bank { ..harbour, amendments: [h_1] }], [weeks("2026-01-05", 4, terms)])
  expected = """
    Harbour Bank, statement on 2026-04-12

    Date        Entry              Penalty      Interest  Late interest           Net  Breaches
                as filed        -92,390.41  7,320,120.55           0.00  7,227,730.14
    2026-02-09  amendment H-1   -38,356.16          0.00           0.00    -38,356.16  new 2026-01-19
    2026-04-12  late interest         0.00          0.00   1,594,023.42  1,594,023.42
    2026-04-12  balance        -130,746.57  7,320,120.55   1,594,023.42  8,783,397.40

    The bank is owed 8,783,397.40.

    """
  with_tool(() => expect_output("--statement 2026-04-12", case, expected))
}

test "an undone amendment loses its line, and its settlement stays" with scenarios {
  case = case_of([Bank { ..harbour, amendments: [h_1], settlements: [h_1_settlement] }])
  expected = """
    Harbour Bank, statement on 2026-04-12

    Date        Entry           Penalty   Interest  Late interest       Net  Breaches
                as filed           0.00       0.00           0.00      0.00
    2026-03-03  settlement     4,900.00  -2,100.00           4.97  2,804.97
    2026-04-12  late interest      0.00       0.00          11.20     11.20
    2026-04-12  balance        4,900.00  -2,100.00          16.17  2,816.17

    The bank is owed 2,816.17.

    """
  with_tool(() => expect_output("--statement 2026-04-12 --undo H-1", case, expected))
}

test "a statement in JSON leaves out all that doesn't count on its date" with scenarios {
  case = case_of([
    Bank {
      ..harbour,
      amendments: [Amendment { ..h_1, received: "2026-02-01" }, h_2],
      settlements: [settlement("2026-02-01", 703.43), settlement("2026-04-12", -1.96)],
    },
  ])
  expected = """
    \{
      "date": "2026-02-01",
      "banks": [
        \{
          "name": "Harbour Bank",
          "lines": [
            \{
              "kind": "as_filed",
              "penalty": 0.00,
              "interest": 0.00,
              "late_interest": 0.00,
              "net_to_bank": 0.00
            },
            \{
              "kind": "amendment",
              "date": "2026-02-01",
              "id": "H-1",
              "penalty": -1400.00,
              "interest": 2100.00,
              "late_interest": 0.00,
              "net_to_bank": 700.00,
              "new_breaches": [
                "2026-01-19"
              ],
              "cleared_breaches": []
            },
            \{
              "kind": "settlement",
              "date": "2026-02-01",
              "penalty": 1400.00,
              "interest": -2100.00,
              "late_interest": -3.43,
              "net_to_bank": -703.43
            },
            \{
              "kind": "late_interest",
              "date": "2026-02-01",
              "penalty": 0.00,
              "interest": 0.00,
              "late_interest": 3.43,
              "net_to_bank": 3.43
            }
          ],
          "balance": \{
            "penalty": 0.00,
            "interest": 0.00,
            "late_interest": 0.00,
            "net_to_bank": 0.00
          }
        }
      ]
    }

    """
  with_tool(() => expect_output("--statement 2026-02-01 --json", case, expected))
}

test "a settled amendment is withdrawn by another, and its refund is settled" with scenarios {
  withdrawal = amendment("H-1 withdrawn", demand: 1_000_000_000, received: "2026-04-12")
  bank = Bank {
    ..harbour,
    amendments: [h_1, withdrawal],
    settlements: [h_1_settlement, settlement("2026-04-12", 2_816.17)],
  }

  expected = """
    Harbour Bank, statement on 2026-05-01

    Date        Entry                      Penalty   Interest  Late interest        Net  Breaches
                as filed                      0.00       0.00           0.00       0.00
    2026-02-09  amendment H-1            -4,900.00   2,100.00           0.00  -2,800.00  new 2026-01-19
    2026-03-03  settlement                4,900.00  -2,100.00           4.97   2,804.97
    2026-04-12  amendment H-1 withdrawn   4,900.00  -2,100.00           0.00   2,800.00  cleared 2026-01-19
    2026-04-12  settlement               -4,900.00   2,100.00         -16.17  -2,816.17
    2026-05-01  late interest                 0.00       0.00          11.20      11.20
    2026-05-01  balance                       0.00       0.00           0.00       0.00

    Nothing is owed on balance.

    """
  with_tool(() => expect_output("--statement 2026-05-01", case_of([bank]), expected))
}
