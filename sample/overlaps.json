{
  "rate_tables": [
    {"beamline": "north", "from": "2026-01-01T00:00:00Z", "beam": 4200, "setup": 900, "calibration": 1200}
  ],
  "sessions": [
    {
      "id": "overlap", "team": "Okafor", "beamline": "north",
      "start": "2026-03-02T09:00:00Z", "end": "2026-03-02T13:00:00Z",
      "datasets": [
        {
          "id": "a1", "deadline": "2026-09-01", "kept_private_on": "2026-03-03",
          "taken": [
            {"start": "2026-03-02T09:00:00Z", "end": "2026-03-02T09:40:00Z"},
            {"start": "2026-03-02T11:00:00Z", "end": "2026-03-02T11:20:00Z"}
          ]
        },
        {
          "id": "a2", "deadline": "2026-09-01", "kept_private_on": "2026-03-03",
          "taken": [{"start": "2026-03-02T09:30:00Z", "end": "2026-03-02T10:00:00Z"}]
        },
        {
          "id": "a3", "deadline": "2026-09-01",
          "taken": [{"start": "2026-03-02T09:50:00Z", "end": "2026-03-02T11:00:00Z"}]
        },
        {
          "id": "a4", "deadline": "2026-09-01", "is_required": false,
          "taken": [{"start": "2026-03-02T12:00:00Z", "end": "2026-03-02T13:00:00Z"}]
        }
      ]
    },
    {
      "id": "untimed-private", "team": "Okafor", "beamline": "north",
      "start": "2026-03-02T13:00:00Z", "end": "2026-03-02T15:00:00Z",
      "datasets": [
        {"id": "b1", "deadline": "2026-09-01", "kept_private_on": "2026-03-03"},
        {
          "id": "b2", "deadline": "2026-09-01",
          "taken": [{"start": "2026-03-02T13:00:00Z", "end": "2026-03-02T14:00:00Z"}]
        }
      ]
    },
    {
      "id": "untimed-awaited", "team": "Okafor", "beamline": "north",
      "start": "2026-03-02T15:00:00Z", "end": "2026-03-02T17:00:00Z",
      "datasets": [
        {"id": "c1", "deadline": "2026-09-01"},
        {
          "id": "c2", "deadline": "2026-09-01", "kept_private_on": "2026-03-03",
          "taken": [{"start": "2026-03-02T15:00:00Z", "end": "2026-03-02T15:01:00Z"}]
        }
      ]
    },
    {
      "id": "to-come", "team": "Okafor", "beamline": "north",
      "start": "2026-03-09T09:00:00Z", "end": "2026-03-09T10:00:00Z",
      "datasets": [
        {
          "id": "d1", "deadline": "2026-09-01", "kept_private_on": "2026-03-03",
          "taken": [{"start": "2026-03-09T09:00:00Z", "end": "2026-03-09T09:30:00Z"}]
        }
      ]
    }
  ],
  "shared_time": [
    {
      "id": "alignment", "work": "setup", "beamline": "north",
      "start": "2026-03-02T07:00:00Z", "end": "2026-03-02T09:00:00Z",
      "sessions": ["overlap", "untimed-private", "untimed-awaited"]
    }
  ],
  "faults": [],
  "publications": []
}
