{
  "months": 2,
  "ceilings_percent": [100],
  "rules": { "none": {} },
  "cell": {
    "capacity_mah": 300, "resistance_ohms": 4, "volts_by_charge": [[0, 3.2], [100, 4.2]],
    "resistance_by_charge": [[0, 1], [100, 1]], "resistance_by_celsius": [[-20, 1], [45, 1]]
  },
  "aging": {
    "loss_by_days": [[0, 0], [3650, 12]], "loss_by_cycles": [[0, 0], [1000, 20]],
    "pace_by_charge": [[0, 1], [100, 1]], "pace_by_celsius": [[-20, 1], [45, 1]],
    "resistance_by_loss": [[0, 1], [50, 2]]
  },
  "watch": {
    "cutoff_volts": 3, "empty_percent": 5, "idle_ma": 5, "charger_ma": 60, "thermal_minutes": 1,
    "features_ma": { "motor": 145 },
    "jobs": {
      "alarm": { "kind": "alarm", "uses": ["motor"], "ms": 3600 },
      "log": { "kind": "background", "uses": [], "ms": 1000, "expires_after_s": 60 }
    },
    "timers": [{ "job": "log", "at": "12:00", "every_s": 86400 }]
  },
  "wearers": {
    "pat": {
      "wrist_celsius": 30, "charger_celsius": 30,
      "outdoor_celsius": [10, 10, 10, 10, 10, 10, 10, 10, 10, 10, 10, 10],
      "days": {
        "work": {
          "activities": [{ "at": "08:00", "until": "09:00", "charging": true }],
          "jobs": [{ "job": "alarm", "at": "07:00" }]
        },
        "skip": {},
        "long": { "activities": [{ "at": "08:00", "until": "10:00", "charging": true }] }
      },
      "sample_days": ["work"]
    }
  }
}
