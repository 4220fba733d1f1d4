{
  "rate_tables": [
    {"beamline": "north", "from": "2026-01-01T00:00:00Z", "beam": 4200, "setup": 900, "calibration": 1200}
  ],
  "sessions": [
    {
      "id": "shock-1", "team": "Okafor", "beamline": "north",
      "start": "2026-03-02T09:00:00Z", "end": "2026-03-02T13:00:00Z",
      "datasets": [
        {"id": "iron", "deadline": "2026-09-01"},
        {"id": "test-shots", "deadline": "2026-09-01", "is_required": false}
      ]
    },
    {
      "id": "shock-2", "team": "Okafor", "beamline": "north",
      "start": "2026-03-02T13:00:00Z", "end": "2026-03-02T15:00:00Z",
      "datasets": [{"id": "alloy", "deadline": "2026-09-01", "kept_private_on": "2026-05-04"}]
    },
    {
      "id": "plasma-1", "team": "Lindqvist", "beamline": "north",
      "start": "2026-03-02T15:00:00Z", "end": "2026-03-02T18:00:00Z",
      "datasets": [{"id": "wakefield", "deadline": "2026-09-01"}]
    }
  ],
  "shared_time": [
    {
      "id": "alignment", "work": "setup", "beamline": "north",
      "start": "2026-03-02T07:00:00Z", "end": "2026-03-02T09:00:00Z",
      "sessions": ["shock-1", "shock-2", "plasma-1"]
    },
    {
      "id": "energy-check", "work": "calibration", "beamline": "north",
      "start": "2026-03-02T18:00:00Z", "end": "2026-03-02T18:45:00Z",
      "sessions": ["shock-2", "plasma-1"]
    }
  ],
  "faults": [
    {"cause": "facility", "beamline": "north", "start": "2026-03-02T14:40:00Z", "end": "2026-03-02T15:15:00Z"}
  ],
  "publications": [
    {"id": "iron-paper", "published_on": "2026-05-20", "datasets": ["iron"]},
    {"id": "wakefield-paper", "published_on": "2026-11-16", "datasets": ["wakefield"]}
  ]
}
