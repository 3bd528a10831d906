#!/bin/sh
# Runs the built program, $PROGRAM, at the ends of a study's ranges, and checks that its books hold.
set -eu

# Arguments: months, capacity_mah, resistance_ohms, every factor, and seconds between jobs.
study() {
  cat <<END
{
  "months": $1, "ceilings_percent": [100], "rules": { "none": {}, "hold": { "below_celsius": 200 } },
  "cell": {
    "capacity_mah": $2, "resistance_ohms": $3, "volts_by_charge": [[0, 1], [100, 100]],
    "resistance_by_charge": [[0, $4], [100, $4]], "resistance_by_celsius": [[-100, $4], [200, $4]]
  },
  "aging": {
    "loss_by_days": [[0, 0], [1000000, 90]], "loss_by_cycles": [[0, 0], [1000000, 9]],
    "pace_by_charge": [[0, $4], [100, $4]], "pace_by_celsius": [[-100, $4], [200, $4]],
    "resistance_by_loss": [[0, 1], [1, 100], [99.999, 100]]
  },
  "watch": {
    "cutoff_volts": 0, "empty_percent": 0, "idle_ma": 9998, "charger_ma": 10000,
    "thermal_minutes": 1, "features_ma": { "radio": 1, "motor": 1 },
    "jobs": {
      "alarm": { "kind": "alarm", "uses": ["motor"], "ms": 1 },
      "sync": { "kind": "background", "uses": ["radio"], "ms": 600000, "expires_after_s": 604800 }
    },
    "timers": [
      { "job": "alarm", "at": "00:00", "every_s": $5 }, { "job": "sync", "at": "00:00", "every_s": $5 }
    ]
  },
  "wearers": { "robot": {
    "wrist_celsius": -100, "charger_celsius": 200,
    "outdoor_celsius": [0, 0, 0, 0, 0, 0, 0, 0, 0, 0, 0, 0],
    "days": { "d": { "activities": [
      { "at": "06:00", "until": "12:00", "charging": true },
      { "at": "18:00", "until": "00:00", "charging": true }
    ] } },
    "sample_days": [$days]
  } }
}
END
}

# Runs the study on standard input, and expects that many rows.
check() {
  cat > study.json
  "$PROGRAM" study.json --report days > days.csv
  awk -F, -v rows="$1" '
    NR == 1 { next }
    $3 != rule { rule = $3; waiting = 0; capacity = $7 }
    $7 > capacity { print "capacity came back: " $0; bad = 1 }
    waiting + $15 != $16 + $17 + $18 { print "the jobs do not add up: " $0; bad = 1 }
    { capacity = $7; waiting = $17 }
    END { if (NR - 1 != rows) { print NR - 1 " rows, not " rows; bad = 1 }; exit bad }
  ' days.csv

  "$PROGRAM" study.json --report days --margins > margins.csv
  cut -d, -f1-21 margins.csv | diff - days.csv
  tr -d '"' < margins.csv | awk -F, '
    NR > 1 && $12 > 0 && $23 == "" { print "a shutdown with no risk: " $0; bad = 1 }
    END { exit bad }
  '

  "$PROGRAM" study.json --report months > months.txt
  awk '
    / mAh in:/ { total = $1 }
    / mAh out:/ { books++; if ($1 != total) { print "charge does not balance: " $0; bad = 1 } }
    END { exit bad || books != 2 }
  ' months.txt
}

days='"d"'
for _ in $(seq 30); do days="$days, \"d\""; done

# The longest life, with the most charge passing through the largest cell.
study 240 100000 0 1 3600 | check 14880

# The highest resistance and the fastest aging, in the smallest cell. It outlives its curves.
study 240 0.1 100 100 3600 | check 248

# Two jobs every second, with a backlog that grows for two days.
days='"d"'
study 2 100000 0 1 1 | check 4

# The most added days. The charger only matches the idle current, so every round falls short.
study 240 100000 0 1 3600 | sed 's/"charger_ma": 10000/"charger_ma": 9998/' | check 14880

# Makes the alarm a foreground job, which the second rule skips.
with_skips() {
  sed 's/"kind": "alarm"/"kind": "foreground"/; s/"below_celsius": 200/&, "skips": ["motor"]/'
}

# A job to skip every second, beside the growing backlog.
study 2 100000 0 1 1 | with_skips | check 4
