{
  "documents": [
    {
      "type": "invoice",
      "number": 1,
      "date": "2026-09-02",
      "withheld": [
        {
          "dataset": "alloy",
          "breach": "kept_private"
        }
      ],
      "bill": {
        "session": "shock-2",
        "team": "Okafor",
        "lines": [
          {
            "booking": "shock-2",
            "work": "beam",
            "booked_minutes": 120,
            "lost_minutes": 20,
            "charged_minutes": 100,
            "hourly_rate": 4200.00,
            "amount": 7000.00
          },
          {
            "booking": "alignment",
            "work": "setup",
            "booked_minutes": 120,
            "lost_minutes": 0,
            "charged_minutes": 27,
            "hourly_rate": 900.00,
            "amount": 405.00
          },
          {
            "booking": "energy-check",
            "work": "calibration",
            "booked_minutes": 45,
            "lost_minutes": 0,
            "charged_minutes": 18,
            "hourly_rate": 1200.00,
            "amount": 360.00
          }
        ],
        "total": 7765.00
      }
    },
    {
      "type": "invoice",
      "number": 2,
      "date": "2026-09-02",
      "withheld": [
        {
          "dataset": "wakefield",
          "breach": "deadline_missed"
        }
      ],
      "bill": {
        "session": "plasma-1",
        "team": "Lindqvist",
        "lines": [
          {
            "booking": "plasma-1",
            "work": "beam",
            "booked_minutes": 180,
            "lost_minutes": 180,
            "charged_minutes": 0,
            "hourly_rate": 4200.00,
            "amount": 0.00
          },
          {
            "booking": "alignment",
            "work": "setup",
            "booked_minutes": 120,
            "lost_minutes": 0,
            "charged_minutes": 40,
            "hourly_rate": 900.00,
            "amount": 600.00
          },
          {
            "booking": "energy-check",
            "work": "calibration",
            "booked_minutes": 45,
            "lost_minutes": 0,
            "charged_minutes": 27,
            "hourly_rate": 1200.00,
            "amount": 540.00
          }
        ],
        "total": 1140.00
      }
    }
  ]
}
