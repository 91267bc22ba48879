{
  "policy": [
    {
      "terms": {
        "ratios": {"demand": 0.10, "savings": 0.05},
        "carry_limit": 0.05,
        "carry_periods": 2,
        "penalty_scale": [0.0365, 0.073, 0.146],
        "lookback_periods": 4,
        "required_interest": 0.0365,
        "excess_interest": 0,
        "days_in_year": 365
      },
      "periods": [
        {"start": "2026-01-05", "end": "2026-01-11"},
        {"start": "2026-01-12", "end": "2026-01-18"},
        {"start": "2026-01-19", "end": "2026-01-25"},
        {"start": "2026-01-26", "end": "2026-02-01"}
      ]
    }
  ],
  "banks": [
    {
      "name": "Harbour Bank",
      "filings": [
        {
          "period": "2026-01-05",
          "deposits": {"demand": 800000, "savings": 400000},
          "holdings": [104000, 101000, 107000, 104000, 104000, 104000, 104000],
          "paid": {"interest": 70.00}
        },
        {
          "period": "2026-01-12",
          "deposits": {"demand": 800000, "savings": 400000},
          "holdings": [100000, 98000, 102000, 100000, 100000, 100000, 100000],
          "paid": {"interest": 70.00}
        },
        {
          "period": "2026-01-19",
          "deposits": {"demand": 800000, "savings": 400000},
          "holdings": [97000, 95000, 99000, 97000, 97000, 97000, 97000],
          "paid": {"interest": 67.90}
        },
        {
          "period": "2026-01-26",
          "deposits": {"demand": 800000, "savings": 400000},
          "holdings": [95000, 95000, 95000, 95000, 95000, 95000, 95000],
          "paid": {"interest": 66.50, "penalty": 3.50}
        }
      ],
      "amendments": [
        {"id": "H-1", "period": "2026-01-05", "deposits": {"demand": 830000, "savings": 400000}}
      ]
    },
    {
      "name": "Reef Savings",
      "filings": [
        {
          "period": "2026-01-19",
          "deposits": {"demand": 100000, "savings": 800000},
          "holdings": [48000, 48000, 48000, 48000, 48000, 48000, 48000],
          "paid": {"interest": 33.60, "penalty": 1.40}
        },
        {
          "period": "2026-01-26",
          "deposits": {"demand": 100000, "savings": 800000},
          "holdings": [46000, 46000, 46000, 46000, 46000, 46000, 46000],
          "paid": {"interest": 32.20, "penalty": 5.60}
        }
      ],
      "amendments": [
        {"id": "R-1", "period": "2026-01-19", "deposits": {"demand": 100000, "savings": 740000}}
      ]
    }
  ]
}
