Harbour Bank, statement on 2026-04-12

Date        Entry            Penalty   Interest  Late interest        Net  Breaches
            as filed            0.00       0.00           0.00       0.00
2026-02-09  amendment H-1  -4,900.00   2,100.00           0.00  -2,800.00  new 2026-01-19
2026-03-03  settlement      4,900.00  -2,100.00           4.97   2,804.97
2026-04-02  amendment H-2   4,900.00  -1,400.00           0.00   3,500.00  cleared 2026-01-19
2026-04-12  late interest       0.00       0.00          17.57      17.57
2026-04-12  balance         4,900.00  -1,400.00          22.54   3,522.54

The bank is owed 3,522.54.
