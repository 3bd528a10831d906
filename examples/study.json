{
  "months": 48,
  "ceilings_percent": [100, 90, 80],
  "rules": {
    "none": {},
    "take-turns": { "while_busy": true },
    "under-35": { "below_percent": 35 },
    "after-dip": { "after_dip_below_volts": 3.3 }
  },
  "cell": {
    "capacity_mah": 300,
    "resistance_ohms": 0.75,
    "volts_by_charge": [
      [0, 3.0], [3, 3.45], [10, 3.66], [20, 3.72], [40, 3.79], [60, 3.9], [80, 4.05], [100, 4.25]
    ],
    "resistance_by_charge": [[0, 2.2], [10, 1.5], [30, 1.15], [50, 1], [100, 1]],
    "resistance_by_celsius": [[-20, 7], [-10, 4.4], [0, 2.8], [10, 1.8], [25, 1], [45, 0.7]]
  },
  "aging": {
    "loss_by_days": [[0, 0], [90, 1.5], [365, 3.5], [1500, 8], [6000, 20], [20000, 45]],
    "loss_by_cycles": [[0, 0], [100, 1.5], [500, 6], [1000, 13], [2500, 45]],
    "pace_by_charge": [[0, 0.4], [50, 0.7], [80, 1.2], [90, 2], [100, 3.6]],
    "pace_by_celsius": [[-20, 0.1], [10, 0.4], [25, 1], [35, 2], [45, 4]],
    "resistance_by_loss": [[0, 1], [10, 1.5], [20, 2.4], [30, 3.8], [60, 10]]
  },
  "watch": {
    "cutoff_volts": 3.0,
    "empty_percent": 5,
    "idle_ma": 5,
    "charger_ma": 200,
    "thermal_minutes": 8,
    "features_ma": { "radio": 120, "motor": 90, "screen": 25, "gps": 32, "heart": 6 },
    "jobs": {
      "alarm": { "kind": "alarm", "uses": ["motor", "screen"], "ms": 4000 },
      "message": { "kind": "foreground", "uses": ["motor", "screen"], "ms": 400 },
      "lap": { "kind": "foreground", "uses": ["motor"], "ms": 300 },
      "glance": { "kind": "foreground", "uses": ["screen"], "ms": 5000 },
      "sync": { "kind": "background", "uses": ["radio"], "ms": 2500, "expires_after_s": 3600 },
      "backup": { "kind": "background", "uses": ["radio"], "ms": 45000, "expires_after_s": 86400 }
    },
    "timers": [
      { "job": "sync", "at": "00:00", "every_s": 900 },
      { "job": "backup", "at": "03:05", "every_s": 43200 }
    ]
  },
  "wearers": {
    "runner": {
      "wrist_celsius": 31,
      "charger_celsius": 33,
      "outdoor_celsius": [-6, -4, 2, 9, 15, 20, 23, 22, 16, 9, 2, -4],
      "every_day": {
        "activities": [{ "at": "09:30", "until": "11:00", "charging": true }],
        "jobs": [
          { "job": "alarm", "at": "06:00" },
          { "job": "glance", "at": "06:02", "every_s": 420, "until": "23:00" },
          { "job": "message", "at": "09:10", "every_s": 1500, "until": "22:00" }
        ]
      },
      "days": {
        "rest": {},
        "run": {
          "activities": [
            { "at": "06:30", "until": "07:20", "uses": ["gps", "heart"], "exposure_percent": 75 }
          ],
          "jobs": [{ "job": "lap", "at": "06:35", "every_s": 300, "until": "07:20" }]
        },
        "long run": {
          "activities": [
            { "at": "06:30", "until": "08:05", "uses": ["gps", "heart"], "exposure_percent": 75 }
          ],
          "jobs": [{ "job": "lap", "at": "06:35", "every_s": 300, "until": "08:05" }]
        }
      },
      "sample_days": ["rest", "run", "rest", "run", "rest", "long run", "rest"]
    },
    "commuter": {
      "wrist_celsius": 31,
      "charger_celsius": 35,
      "outdoor_celsius": [-6, -4, 2, 9, 15, 20, 23, 22, 16, 9, 2, -4],
      "every_day": {
        "jobs": [
          { "job": "glance", "at": "07:02", "every_s": 600, "until": "23:00" },
          { "job": "message", "at": "07:40", "every_s": 1200, "until": "22:00" }
        ]
      },
      "days": {
        "office": {
          "activities": [
            { "at": "07:35", "until": "08:10", "exposure_percent": 60 },
            { "at": "17:35", "until": "18:10", "exposure_percent": 60 },
            { "at": "23:00", "until": "07:00", "charging": true }
          ],
          "jobs": [{ "job": "alarm", "at": "06:45" }]
        },
        "forgets to charge": {
          "activities": [
            { "at": "07:35", "until": "08:10", "exposure_percent": 60 },
            { "at": "17:35", "until": "18:10", "exposure_percent": 60 }
          ],
          "jobs": [{ "job": "alarm", "at": "06:45" }]
        },
        "weekend": {
          "activities": [
            { "at": "07:35", "until": "08:10", "exposure_percent": 60 },
            { "at": "12:00", "until": "13:30", "charging": true },
            { "at": "23:00", "until": "07:00", "charging": true }
          ]
        }
      },
      "sample_days": ["office", "office", "office", "office", "forgets to charge", "weekend", "weekend"]
    }
  }
}
