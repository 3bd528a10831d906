#!/bin/sh
# Runs the example study through the built program, $PROGRAM. It starts in an empty folder.
set -eu

example="$(dirname "$0")/../examples/study.json"

expect_text() {
  grep -qF -- "$2" "$1" || { echo "expected '$2' in $1, but got: $(cat "$1")"; exit 1; }
}

"$PROGRAM" "$example" > summary
expect_text summary '100%  none        month 24, at 40%'
expect_text summary '253 mA for radio + motor + gps + heart pulled it from 3.724 V to 2.974 V.'

# The trials run on several cores, and must come out the same each time.
"$PROGRAM" - < "$example" | diff summary -

# Holding the radio back leaves a shutdown in month 48, and skipping the motor prevents it.
low='"below_percent": 35, "below_celsius": 15'
sed "s/\"none\": {}/\"hold\": { $low }, \"quiet\": { $low, \"skips\": [\"motor\"] }/" "$example" |
  "$PROGRAM" - --wearer runner --ceiling 100 --margins > skips
expect_text skips 'hold        month 48, at 30%  month 37  -0.090'
expect_text skips 'quiet       none              month 48  -0.011'
