{
  "rate_tables": [
    {"beamline": "north", "from": "2026-01-01T00:00:00Z", "beam": 4200, "setup": 900, "calibration": 1200}
  ],
  "sessions": [
    {
      "id": "open", "team": "Okafor", "beamline": "north",
      "start": "2026-03-02T08:00:00Z", "end": "2026-03-02T16:00:00Z",
      "datasets": [
        {
          "id": "shot", "deadline": "2026-09-01", "kept_private_on": "2026-04-01",
          "taken": [{"start": "2026-03-02T08:00:00Z", "end": "2026-03-02T08:05:00Z"}]
        },
        {
          "id": "survey", "deadline": "2026-09-01", "is_required": false,
          "taken": [{"start": "2026-03-02T08:05:00Z", "end": "2026-03-02T16:00:00Z"}]
        }
      ]
    }
  ],
  "shared_time": [],
  "faults": [],
  "publications": [
    {"id": "survey-paper", "published_on": "2026-05-01", "datasets": ["survey"]}
  ]
}
