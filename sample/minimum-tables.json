{
  "rate_tables": [
    {
      "beamline": "north", "from": "2026-01-01T00:00:00Z",
      "beam": 4200, "setup": 900, "calibration": 1200, "minimum_minutes": 60
    },
    {
      "beamline": "north", "from": "2026-03-02T10:00:00Z",
      "beam": 4800, "setup": 900, "calibration": 1200
    },
    {
      "beamline": "south", "from": "2026-01-01T00:00:00Z",
      "beam": 3000, "setup": 900, "calibration": 1200, "minimum_minutes": 90
    },
    {
      "beamline": "south", "from": "2026-03-03T00:00:00Z",
      "beam": 3000, "setup": 900, "calibration": 1200, "minimum_minutes": 0
    }
  ],
  "sessions": [
    {
      "id": "north-1", "team": "Okafor", "beamline": "north",
      "start": "2026-03-02T09:00:00Z", "end": "2026-03-02T13:00:00Z",
      "datasets": [
        {
          "id": "iron", "deadline": "2026-09-01", "kept_private_on": "2026-05-04",
          "taken": [{"start": "2026-03-02T11:00:00Z", "end": "2026-03-02T11:10:00Z"}]
        },
        {
          "id": "nickel", "deadline": "2026-09-01", "kept_private_on": "2026-05-04",
          "taken": [{"start": "2026-03-02T12:00:00Z", "end": "2026-03-02T12:10:00Z"}]
        },
        {
          "id": "glass", "deadline": "2026-09-01",
          "taken": [{"start": "2026-03-02T09:00:00Z", "end": "2026-03-02T11:00:00Z"}]
        }
      ]
    },
    {
      "id": "north-2", "team": "Okafor", "beamline": "north",
      "start": "2026-03-02T13:00:00Z", "end": "2026-03-02T17:00:00Z",
      "datasets": [
        {
          "id": "foil", "deadline": "2026-09-01", "kept_private_on": "2026-05-04",
          "taken": [{"start": "2026-03-02T13:00:00Z", "end": "2026-03-02T13:10:00Z"}]
        },
        {
          "id": "wire", "deadline": "2026-09-01",
          "taken": [{"start": "2026-03-02T13:10:00Z", "end": "2026-03-02T17:00:00Z"}]
        }
      ]
    },
    {
      "id": "south-1", "team": "Tanaka", "beamline": "south",
      "start": "2026-03-02T09:00:00Z", "end": "2026-03-02T13:00:00Z",
      "datasets": [
        {
          "id": "jet", "deadline": "2026-09-01", "kept_private_on": "2026-05-04",
          "taken": [{"start": "2026-03-02T09:00:00Z", "end": "2026-03-02T09:10:00Z"}]
        },
        {
          "id": "gas", "deadline": "2026-09-01",
          "taken": [{"start": "2026-03-02T09:10:00Z", "end": "2026-03-02T13:00:00Z"}]
        }
      ]
    },
    {
      "id": "south-2", "team": "Tanaka", "beamline": "south",
      "start": "2026-03-03T09:00:00Z", "end": "2026-03-03T13:00:00Z",
      "datasets": [
        {
          "id": "foam", "deadline": "2026-09-01", "kept_private_on": "2026-05-04",
          "taken": [{"start": "2026-03-03T09:00:00Z", "end": "2026-03-03T09:10:00Z"}]
        },
        {
          "id": "ice", "deadline": "2026-09-01",
          "taken": [{"start": "2026-03-03T09:10:00Z", "end": "2026-03-03T13:00:00Z"}]
        }
      ]
    }
  ],
  "shared_time": [
    {
      "id": "energy-check", "work": "calibration", "beamline": "south",
      "start": "2026-03-02T07:00:00Z", "end": "2026-03-02T09:00:00Z",
      "sessions": ["north-1", "south-1"]
    }
  ],
  "faults": [],
  "publications": []
}
