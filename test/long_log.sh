#!/bin/sh
# Runs a month's log of 93,000 pulses through the built program, $PROGRAM. Whether each pulse has
# its own job or they share them by length, that should cost seconds, and not minutes.
set -eu

example="$(dirname "$0")/../examples/study.json"

# Gives the runner 31 days of 3,000 radio pulses, with 300 lengths and $1 jobs among them.
log_with() {
  LC_ALL=C awk -v jobs="$1" '
    /"jobs": \{$/ {
      print
      for (id = 0; id < jobs; id++) {
        printf "\"pulse %d\": { \"kind\": \"foreground\", \"uses\": [\"radio\"], ", id
        printf "\"ms\": %d },\n", 20 + id % 300
      }
      next
    }
    /"rest": \{\},$/ {
      for (day = 0; day < 31; day++) {
        printf "\"log %d\": { \"jobs\": [\n", day
        for (pulse = 0; pulse < 3000; pulse++) {
          ms = pulse * 28800
          printf "%s{ \"job\": \"pulse %d\", ", pulse ? "," : "", (day * 3000 + pulse) % jobs
          printf "\"at\": \"%02d:%02d:%06.3f\" }\n", ms / 3600000, ms / 60000 % 60, ms % 60000 / 1000
        }
        print "] },"
      }
    }
    /"sample_days": \["rest"/ {
      printf "\"sample_days\": ["
      for (day = 0; day < 31; day++) printf "%s\"log %d\"", day ? ", " : "", day
      print "]"
      next
    }
    { print }
  ' "$example"
}

run() {
  timeout 45 "$PROGRAM" - --wearer runner --ceiling 100 "$@" ||
    { echo "it failed, or took over 45 s" >&2; exit 1; }
}

log_with 300 > shared.json
log_with 93000 > own.json
grep -qF '"job": "pulse 92999"' own.json

run --rule none < shared.json > shared
run --rule none < own.json > own
diff shared own
