{
  "rate_tables": [
    {
      "beamline": "north", "from": "2026-01-01T00:00:00Z",
      "beam": 4200, "setup": 900, "calibration": 1200, "minimum_minutes": 60
    }
  ],
  "sessions": [
    {
      "id": "under", "team": "Okafor", "beamline": "north",
      "start": "2026-03-02T09:00:00Z", "end": "2026-03-02T13:00:00Z",
      "datasets": [
        {
          "id": "under-private", "deadline": "2026-09-01", "kept_private_on": "2026-05-04",
          "taken": [{"start": "2026-03-02T09:00:00Z", "end": "2026-03-02T09:59:00Z"}]
        },
        {
          "id": "under-open", "deadline": "2026-09-01",
          "taken": [{"start": "2026-03-02T09:59:00Z", "end": "2026-03-02T13:00:00Z"}]
        }
      ]
    },
    {
      "id": "level", "team": "Lindqvist", "beamline": "north",
      "start": "2026-03-03T09:00:00Z", "end": "2026-03-03T13:00:00Z",
      "datasets": [
        {
          "id": "level-private", "deadline": "2026-09-01", "kept_private_on": "2026-05-04",
          "taken": [{"start": "2026-03-03T09:00:00Z", "end": "2026-03-03T10:00:00Z"}]
        },
        {
          "id": "level-open", "deadline": "2026-09-01",
          "taken": [{"start": "2026-03-03T10:00:00Z", "end": "2026-03-03T13:00:00Z"}]
        }
      ]
    },
    {
      "id": "over", "team": "Tanaka", "beamline": "north",
      "start": "2026-03-04T09:00:00Z", "end": "2026-03-04T13:00:00Z",
      "datasets": [
        {
          "id": "over-private", "deadline": "2026-09-01", "kept_private_on": "2026-05-04",
          "taken": [{"start": "2026-03-04T09:00:00Z", "end": "2026-03-04T10:01:00Z"}]
        },
        {
          "id": "over-open", "deadline": "2026-09-01",
          "taken": [{"start": "2026-03-04T10:01:00Z", "end": "2026-03-04T13:00:00Z"}]
        }
      ]
    }
  ],
  "shared_time": [],
  "faults": [],
  "publications": []
}
