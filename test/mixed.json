{
  "months": 2,
  "ceilings_percent": [80],
  "rules": { "low": { "below_percent": 50 } },
  "cell": {
    "capacity_mah": 100, "resistance_ohms": 1, "volts_by_charge": [[0, 3], [100, 4]],
    "resistance_by_charge": [[0, 1], [100, 1]], "resistance_by_celsius": [[0, 3], [20, 1], [30, 1]]
  },
  "aging": {
    "loss_by_days": [[0, 0], [73, 24]], "loss_by_cycles": [[0, 0], [1000, 0]],
    "pace_by_charge": [[0, 1], [100, 1]], "pace_by_celsius": [[0, 1], [30, 1]],
    "resistance_by_loss": [[0, 1], [60, 7]]
  },
  "watch": {
    "cutoff_volts": 3, "empty_percent": 5, "idle_ma": 1, "charger_ma": 100, "thermal_minutes": 1,
    "features_ma": { "motor": 150, "gps": 19 },
    "jobs": {
      "wake": { "kind": "alarm", "uses": ["motor"], "ms": 240 },
      "sync": { "kind": "background", "uses": [], "ms": 1, "expires_after_s": 14400 }
    },
    "timers": [{ "job": "sync", "at": "00:45", "every_s": 3600 }]
  },
  "wearers": {
    "bo": {
      "wrist_celsius": 30, "charger_celsius": 25,
      "outdoor_celsius": [20, 0, 20, 20, 20, 20, 20, 20, 20, 20, 20, 20],
      "every_day": { "activities": [{ "at": "00:00", "until": "06:00", "charging": true }] },
      "days": {
        "outdoors": {
          "activities": [
            { "at": "06:00", "until": "12:00", "exposure_percent": 100 },
            { "at": "06:00", "until": "07:00", "uses": ["gps"] },
            { "at": "07:10", "until": "07:50", "charging": true }
          ],
          "jobs": [{ "job": "wake", "at": "07:00", "every_s": 3600, "until": "12:00" }]
        },
        "hike": {
          "activities": [{ "at": "12:00", "until": "20:00", "uses": ["gps"] }],
          "jobs": [{ "job": "wake", "at": "05:00" }]
        }
      },
      "sample_days": ["outdoors", "hike"]
    }
  }
}
