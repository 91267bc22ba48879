Harbour Bank

Period      Avg required    Avg held  Carried in*  Carried out*  Shortfall*  Finding
2026-01-05    103,000.00  104,000.00         0.00      7,000.00        0.00  compliant
  as filed    100,000.00  104,000.00         0.00     28,000.00        0.00  compliant
2026-01-12    100,000.00  100,000.00         0.00          0.00        0.00  compliant
2026-01-19    100,000.00   97,000.00     7,000.00          0.00   14,000.00  new breach, offense 1
  as filed    100,000.00   97,000.00    21,000.00          0.00        0.00  compliant
2026-01-26    100,000.00   95,000.00         0.00          0.00   35,000.00  breach, offense 2
  as filed    100,000.00   95,000.00         0.00          0.00   35,000.00  breach, offense 1

Period      Penalty due  Paid  Correction  Interest due   Paid  Correction
2026-01-05         0.00  0.00        0.00         72.10  70.00        2.10
2026-01-12         0.00  0.00        0.00         70.00  70.00        0.00
2026-01-19         1.40  0.00        1.40         67.90  67.90        0.00
2026-01-26         7.00  3.50        3.50         66.50  66.50        0.00

Penalties change by 4.90 and interest by 2.10. The bank owes 2.80.

Reef Savings

Period      Avg required   Avg held  Carried in*  Carried out*  Shortfall*  Finding
2026-01-19     47,000.00  48,000.00         0.00      7,000.00        0.00  cleared breach
  as filed     50,000.00  48,000.00         0.00          0.00   14,000.00  breach, offense 1
2026-01-26     50,000.00  46,000.00     7,000.00          0.00   21,000.00  breach, offense 1
  as filed     50,000.00  46,000.00         0.00          0.00   28,000.00  breach, offense 2

Period      Penalty due  Paid  Correction  Interest due   Paid  Correction
2026-01-19         0.00  1.40       -1.40         32.90  33.60       -0.70
2026-01-26         2.10  5.60       -3.50         32.20  32.20        0.00

Penalties change by -4.90 and interest by -0.70. The bank is owed 4.20.

* In money-days: a balance times the days that it was held.
