{
  "rate_tables": [
    {"beamline": "north", "from": "2026-01-01T00:00:00Z", "beam": 4200, "setup": 900, "calibration": 1200}
  ],
  "sessions": [
    {
      "id": "shift-1", "team": "Okafor", "beamline": "north",
      "start": "2026-03-02T09:00:00Z", "end": "2026-03-02T17:00:00Z",
      "datasets": [
        {
          "id": "iron", "deadline": "2026-09-01",
          "taken": [{"start": "2026-03-02T09:00:00Z", "end": "2026-03-02T10:30:00Z"}]
        },
        {
          "id": "nickel", "deadline": "2026-09-01",
          "taken": [{"start": "2026-03-02T11:00:00Z", "end": "2026-03-02T12:30:00Z"}]
        },
        {
          "id": "alloy", "deadline": "2026-09-01", "kept_private_on": "2026-05-04",
          "taken": [{"start": "2026-03-02T13:00:00Z", "end": "2026-03-02T14:30:00Z"}]
        },
        {
          "id": "glass", "deadline": "2026-09-01",
          "taken": [{"start": "2026-03-02T15:00:00Z", "end": "2026-03-02T16:30:00Z"}]
        }
      ]
    },
    {
      "id": "plasma-1", "team": "Lindqvist", "beamline": "north",
      "start": "2026-03-02T17:00:00Z", "end": "2026-03-02T20:00:00Z",
      "datasets": [
        {"id": "wakefield", "deadline": "2027-03-01"}
      ]
    }
  ],
  "shared_time": [
    {
      "id": "alignment", "work": "setup", "beamline": "north",
      "start": "2026-03-02T07:00:00Z", "end": "2026-03-02T09:00:00Z",
      "sessions": ["shift-1", "plasma-1"]
    }
  ],
  "faults": [
    {"cause": "facility", "beamline": "north", "start": "2026-03-02T14:20:00Z", "end": "2026-03-02T14:40:00Z"}
  ],
  "publications": [
    {"id": "metals-paper", "published_on": "2026-11-16", "datasets": ["iron", "nickel"]},
    {"id": "last-paper", "published_on": "2026-12-01", "datasets": ["alloy", "glass"]}
  ]
}
