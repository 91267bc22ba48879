{
  "policy": [{
    "terms": {
      "ratios": {"demand": 0.10}, "carry_limit": 0.05, "carry_periods": 2,
      "penalty_scale": [0.0365, 0.073], "lookback_periods": 4,
      "required_interest": 0.0365, "excess_interest": 0, "days_in_year": 365
    },
    "periods": [
      {"start": "2026-01-05", "end": "2026-01-11"},
      {"start": "2026-01-12", "end": "2026-01-18"}
    ]
  }],
  "banks": [{
    "name": "Lagoon Trust",
    "filings": [
      {"period": "2026-01-05", "deposits": {"demand": 1000000}, "paid": {"interest": 70.00},
       "holdings": [104000, 104000, 104000, 104000, 104000, 104000, 104000]},
      {"period": "2026-01-12", "deposits": {"demand": 1000000}, "paid": {"interest": 67.90},
       "holdings": [97000, 97000, 97000, 97000, 97000, 97000, 97000]}
    ],
    "amendments": [{"id": "L-1", "period": "2026-01-05", "deposits": {"demand": 1030000}}]
  }]
}
