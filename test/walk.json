{
  "months": 3,
  "ceilings_percent": [100, 60],
  "rules": { "none": {}, "turns": { "while_busy": true } },
  "cell": {
    "capacity_mah": 100, "resistance_ohms": 1, "volts_by_charge": [[0, 3], [100, 4]],
    "resistance_by_charge": [[0, 1], [100, 1]], "resistance_by_celsius": [[0, 3], [20, 1], [30, 1]]
  },
  "aging": {
    "loss_by_days": [[0, 0], [365, 12]], "loss_by_cycles": [[0, 0], [1000, 0]],
    "pace_by_charge": [[0, 1], [100, 1]], "pace_by_celsius": [[0, 1], [30, 1]],
    "resistance_by_loss": [[0, 1], [60, 7]]
  },
  "watch": {
    "cutoff_volts": 3, "empty_percent": 5, "idle_ma": 1, "charger_ma": 50, "thermal_minutes": 1,
    "features_ma": { "radio": 100, "motor": 100 },
    "jobs": {
      "wake": { "kind": "alarm", "uses": ["motor"], "ms": 360 },
      "sync": { "kind": "background", "uses": ["radio"], "ms": 360, "expires_after_s": 60 }
    },
    "timers": [{ "job": "sync", "at": "07:00" }]
  },
  "wearers": {
    "ann": {
      "wrist_celsius": 30, "charger_celsius": 25,
      "outdoor_celsius": [20, 0, 20, 20, 20, 20, 20, 20, 20, 20, 20, 20],
      "days": {
        "walk": {
          "activities": [
            { "at": "06:00", "until": "08:00", "exposure_percent": 100 },
            { "at": "20:00", "until": "00:00", "charging": true }
          ],
          "jobs": [{ "job": "wake", "at": "07:00" }]
        }
      },
      "sample_days": ["walk"]
    }
  }
}
