Lagoon Trust

Period      Avg required    Avg held  Carried in*  Carried out*  Shortfall*  Finding
2026-01-05    103,000.00  104,000.00         0.00      7,000.00        0.00  compliant
  as filed    100,000.00  104,000.00         0.00     28,000.00        0.00  compliant
2026-01-12    100,000.00   97,000.00     7,000.00          0.00   14,000.00  new breach, offense 1
  as filed    100,000.00   97,000.00    21,000.00          0.00        0.00  compliant

Period      Penalty due  Paid  Correction  Interest due   Paid  Correction
2026-01-05         0.00  0.00        0.00         72.10  70.00        2.10
2026-01-12         1.40  0.00        1.40         67.90  67.90        0.00

Penalties change by 1.40 and interest by 2.10. The bank is owed 0.70.

* In money-days: a balance times the days that it was held.
