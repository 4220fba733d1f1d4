{
  "rate_tables": [
    {
      "beamline": "north", "from": "2026-01-01T00:00:00Z",
      "beam": 4200, "setup": 900, "calibration": 1200, "minimum_minutes": 60
    }
  ],
  "sessions": [
    {
      "id": "kept", "team": "Okafor", "beamline": "north",
      "start": "2026-03-02T09:00:00Z", "end": "2026-03-02T13:00:00Z",
      "datasets": [
        {
          "id": "iron", "deadline": "2026-09-01",
          "taken": [{"start": "2026-03-02T09:00:00Z", "end": "2026-03-02T09:10:00Z"}]
        },
        {
          "id": "test-shots", "deadline": "2026-09-01", "is_required": false, "kept_private_on": "2026-05-04",
          "taken": [{"start": "2026-03-02T10:00:00Z", "end": "2026-03-02T10:05:00Z"}]
        }
      ]
    },
    {
      "id": "spoiled", "team": "Lindqvist", "beamline": "north",
      "start": "2026-03-03T09:00:00Z", "end": "2026-03-03T13:00:00Z",
      "datasets": [
        {
          "id": "wakefield", "deadline": "2026-09-01", "kept_private_on": "2026-05-04",
          "taken": [{"start": "2026-03-03T09:00:00Z", "end": "2026-03-03T09:10:00Z"}]
        },
        {
          "id": "spectra", "deadline": "2026-09-01",
          "taken": [{"start": "2026-03-03T10:00:00Z", "end": "2026-03-03T13:00:00Z"}]
        }
      ]
    },
    {
      "id": "private", "team": "Tanaka", "beamline": "north",
      "start": "2026-03-04T09:00:00Z", "end": "2026-03-04T13:00:00Z",
      "datasets": [
        {
          "id": "jet", "deadline": "2026-09-01", "kept_private_on": "2026-05-04",
          "taken": [{"start": "2026-03-04T09:00:00Z", "end": "2026-03-04T09:10:00Z"}]
        }
      ]
    }
  ],
  "shared_time": [],
  "faults": [
    {"cause": "facility", "beamline": "north", "start": "2026-03-03T09:00:00Z", "end": "2026-03-03T09:15:00Z"}
  ],
  "publications": []
}
