{
  "policy": [
    {
      "terms": {
        "ratios": {"demand": 0.10},
        "carry_limit": 0.05,
        "carry_periods": 2,
        "penalty_scale": [0.0365, 0.073, 0.146],
        "lookback_periods": 4,
        "required_interest": 0.0365,
        "excess_interest": 0,
        "days_in_year": 365,
        "late_interest": 0.0365
      },
      "periods": [
        {"start": "2026-01-05", "end": "2026-01-11"},
        {"start": "2026-01-12", "end": "2026-01-18"},
        {"start": "2026-01-19", "end": "2026-01-25"},
        {"start": "2026-01-26", "end": "2026-02-01"}
      ]
    }
  ],
  "banks": [
    {
      "name": "Harbour Bank",
      "filings": [
        {
          "period": "2026-01-05",
          "deposits": {"demand": 1000000000},
          "holdings": [104000000, 104000000, 104000000, 104000000, 104000000, 104000000, 104000000],
          "paid": {"interest": 70000}
        },
        {
          "period": "2026-01-12",
          "deposits": {"demand": 1000000000},
          "holdings": [100000000, 100000000, 100000000, 100000000, 100000000, 100000000, 100000000],
          "paid": {"interest": 70000}
        },
        {
          "period": "2026-01-19",
          "deposits": {"demand": 1000000000},
          "holdings": [97000000, 97000000, 97000000, 97000000, 97000000, 97000000, 97000000],
          "paid": {"interest": 67900}
        },
        {
          "period": "2026-01-26",
          "deposits": {"demand": 1000000000},
          "holdings": [95000000, 95000000, 95000000, 95000000, 95000000, 95000000, 95000000],
          "paid": {"interest": 66500, "penalty": 3500}
        }
      ],
      "amendments": [
        {"id": "H-1", "period": "2026-01-05", "received": "2026-02-09", "deposits": {"demand": 1030000000}},
        {"id": "H-2", "period": "2026-01-05", "received": "2026-04-02", "deposits": {"demand": 1010000000}}
      ],
      "settlements": [
        {"date": "2026-03-03", "net_to_bank": -2804.97}
      ]
    }
  ]
}
