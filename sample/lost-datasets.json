{
  "rate_tables": [
    {"beamline": "north", "from": "2026-01-01T00:00:00Z", "beam": 4200, "setup": 900, "calibration": 1200}
  ],
  "sessions": [
    {
      "id": "only-lost", "team": "Okafor", "beamline": "north",
      "start": "2026-03-02T09:00:00Z", "end": "2026-03-02T12:00:00Z",
      "datasets": [
        {
          "id": "e1", "deadline": "2026-09-01",
          "taken": [{"start": "2026-03-02T09:00:00Z", "end": "2026-03-02T10:00:00Z"}]
        },
        {
          "id": "e2", "deadline": "2026-09-01",
          "taken": [{"start": "2026-03-02T10:30:00Z", "end": "2026-03-02T11:30:00Z"}]
        }
      ]
    },
    {
      "id": "one-lost", "team": "Lindqvist", "beamline": "north",
      "start": "2026-03-02T12:00:00Z", "end": "2026-03-02T15:00:00Z",
      "datasets": [
        {
          "id": "f1", "deadline": "2026-09-01",
          "taken": [{"start": "2026-03-02T12:00:00Z", "end": "2026-03-02T13:00:00Z"}]
        },
        {
          "id": "f2", "deadline": "2026-09-01",
          "taken": [{"start": "2026-03-02T13:30:00Z", "end": "2026-03-02T14:30:00Z"}]
        }
      ]
    },
    {
      "id": "minute-left", "team": "Okafor", "beamline": "north",
      "start": "2026-03-02T15:00:00Z", "end": "2026-03-02T18:00:00Z",
      "datasets": [
        {
          "id": "g1", "deadline": "2026-09-01",
          "taken": [{"start": "2026-03-02T15:00:00Z", "end": "2026-03-02T16:00:00Z"}]
        },
        {
          "id": "g2", "deadline": "2026-09-01",
          "taken": [{"start": "2026-03-02T16:30:00Z", "end": "2026-03-02T17:30:00Z"}]
        }
      ]
    }
  ],
  "shared_time": [
    {
      "id": "alignment", "work": "setup", "beamline": "north",
      "start": "2026-03-02T07:00:00Z", "end": "2026-03-02T09:00:00Z",
      "sessions": ["only-lost", "one-lost", "minute-left"]
    }
  ],
  "faults": [
    {"cause": "facility", "start": "2026-03-02T09:00:00Z", "end": "2026-03-02T10:00:00Z"},
    {"cause": "facility", "start": "2026-03-02T12:00:00Z", "end": "2026-03-02T13:10:00Z"},
    {"cause": "team", "start": "2026-03-02T13:30:00Z", "end": "2026-03-02T14:30:00Z"},
    {"cause": "facility", "start": "2026-03-02T15:01:00Z", "end": "2026-03-02T16:00:00Z"}
  ],
  "publications": [
    {"id": "paper", "published_on": "2026-06-01", "datasets": ["e2", "g2"]}
  ]
}
