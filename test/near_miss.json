{
  "months": 8,
  "ceilings_percent": [100],
  "rules": { "none": {}, "take-turns": { "while_busy": true }, "warm-only": { "below_celsius": 10 } },
  "cell": {
    "capacity_mah": 300, "resistance_ohms": 1, "volts_by_charge": [[0, 3.4], [100, 4.0]],
    "resistance_by_charge": [[0, 1], [100, 1]], "resistance_by_celsius": [[0, 2], [30, 1]]
  },
  "aging": {
    "loss_by_days": [[0, 0], [365, 24]], "loss_by_cycles": [[0, 0], [5000, 0]],
    "pace_by_charge": [[0, 1], [100, 1]], "pace_by_celsius": [[-20, 1], [50, 1]],
    "resistance_by_loss": [[0, 1], [20, 6]]
  },
  "watch": {
    "cutoff_volts": 3, "empty_percent": 5, "idle_ma": 5, "charger_ma": 300, "thermal_minutes": 1,
    "features_ma": { "radio": 120, "motor": 90, "screen": 25, "gps": 30 },
    "jobs": {
      "message": { "kind": "foreground", "uses": ["motor", "screen"], "ms": 400 },
      "sync": { "kind": "background", "uses": ["radio"], "ms": 2000, "expires_after_s": 3600 }
    },
    "timers": [{ "job": "sync", "at": "00:00:30", "every_s": 900 }]
  },
  "wearers": {
    "pat": {
      "wrist_celsius": 30, "charger_celsius": 30,
      "outdoor_celsius": [0, 0, 0, 0, 0, 0, 0, 0, 0, 0, 0, 0],
      "every_day": { "activities": [{ "at": "20:00", "until": "22:00", "charging": true }] },
      "days": {
        "work": {
          "activities": [{ "at": "07:00", "until": "08:00", "uses": ["gps"], "exposure_percent": 100 }],
          "jobs": [{ "job": "message", "at": "06:10", "every_s": 1800, "until": "18:00" }]
        }
      },
      "sample_days": ["work"]
    }
  }
}
