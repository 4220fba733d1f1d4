{
  "rate_tables": [
    {"beamline": "north", "from": "2026-01-01T00:00:00Z", "beam": 4200, "setup": 900, "calibration": 1200},
    {"beamline": "north", "from": "2026-03-06T00:00:00Z", "beam": 4200, "setup": 900, "calibration": 1200, "minimum_minutes": 60}
  ],
  "sessions": [
    {
      "id": "later", "team": "Okafor", "beamline": "north",
      "start": "2026-03-02T08:00:00Z", "end": "2026-03-02T16:00:00Z",
      "datasets": [
        {
          "id": "a", "deadline": "2026-09-01", "kept_private_on": "2026-04-01",
          "taken": [{"start": "2026-03-02T08:00:00Z", "end": "2026-03-02T08:05:00Z"}]
        },
        {
          "id": "a-extra", "deadline": "2026-09-01", "is_required": false,
          "taken": [{"start": "2026-03-02T08:05:00Z", "end": "2026-03-02T16:00:00Z"}]
        }
      ]
    },
    {
      "id": "untimed", "team": "Okafor", "beamline": "north",
      "start": "2026-03-03T08:00:00Z", "end": "2026-03-03T16:00:00Z",
      "datasets": [
        {
          "id": "b", "deadline": "2026-09-01", "kept_private_on": "2026-04-01",
          "taken": [{"start": "2026-03-03T08:00:00Z", "end": "2026-03-03T08:05:00Z"}]
        },
        {
          "id": "b-extra", "deadline": "2026-09-01", "is_required": false
        }
      ]
    },
    {
      "id": "mixed", "team": "Okafor", "beamline": "north",
      "start": "2026-03-04T08:00:00Z", "end": "2026-03-04T16:00:00Z",
      "datasets": [
        {
          "id": "c", "deadline": "2026-09-01", "kept_private_on": "2026-04-01",
          "taken": [{"start": "2026-03-04T08:00:00Z", "end": "2026-03-04T09:00:00Z"}]
        },
        {
          "id": "c-extra", "deadline": "2026-09-01", "is_required": false,
          "taken": [{"start": "2026-03-04T08:30:00Z", "end": "2026-03-04T12:00:00Z"}]
        },
        {
          "id": "c-tests", "deadline": "2026-09-01", "is_required": false,
          "taken": [{"start": "2026-03-04T12:00:00Z", "end": "2026-03-04T13:00:00Z"}]
        }
      ]
    },
    {
      "id": "inside", "team": "Okafor", "beamline": "north",
      "start": "2026-03-05T08:00:00Z", "end": "2026-03-05T16:00:00Z",
      "datasets": [
        {
          "id": "d", "deadline": "2026-09-01", "kept_private_on": "2026-04-01",
          "taken": [{"start": "2026-03-05T08:00:00Z", "end": "2026-03-05T10:00:00Z"}]
        },
        {
          "id": "d-extra", "deadline": "2026-09-01", "is_required": false,
          "taken": [{"start": "2026-03-05T08:30:00Z", "end": "2026-03-05T09:30:00Z"}]
        }
      ]
    },
    {
      "id": "raised", "team": "Okafor", "beamline": "north",
      "start": "2026-03-06T08:00:00Z", "end": "2026-03-06T16:00:00Z",
      "datasets": [
        {
          "id": "e", "deadline": "2026-09-01", "kept_private_on": "2026-04-01",
          "taken": [{"start": "2026-03-06T08:00:00Z", "end": "2026-03-06T08:05:00Z"}]
        },
        {
          "id": "e-extra", "deadline": "2026-09-01", "is_required": false,
          "taken": [{"start": "2026-03-06T08:05:00Z", "end": "2026-03-06T16:00:00Z"}]
        }
      ]
    }
  ],
  "shared_time": [
    {
      "id": "alignment", "work": "setup", "beamline": "north",
      "start": "2026-03-04T06:00:00Z", "end": "2026-03-04T08:00:00Z", "sessions": ["mixed"]
    }
  ],
  "faults": [
    {"cause": "facility", "beamline": "north", "start": "2026-03-04T15:40:00Z", "end": "2026-03-04T16:00:00Z"}
  ],
  "publications": [
    {"id": "first-paper", "published_on": "2026-06-01", "datasets": ["b-extra", "c-extra", "d-extra", "e-extra"]},
    {"id": "second-paper", "published_on": "2026-06-02", "datasets": ["a-extra"]}
  ]
}
