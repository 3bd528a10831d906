#!/bin/sh
# Runs the example study through the built program, $PROGRAM. It starts in an empty folder.
set -eu

example="$(dirname "$0")/../examples/study.json"

expect_text() {
  grep -qF -- "$2" "$1" || { echo "expected '$2' in $1, but got: $(cat "$1")"; exit 1; }
}

"$PROGRAM" "$example" > summary
expect_text summary '100%  none        month 24, at 40%'
expect_text summary '253 mA for radio + motor + gps + heart pulled it from 3.724 V to 2.974 V.'

# The trials run on several cores, and must come out the same each time.
"$PROGRAM" - < "$example" | diff summary -
