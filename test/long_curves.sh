#!/bin/sh
# Runs the example through the built program, $PROGRAM, with a curve as fine as a study can give.
# That should cost seconds, and not minutes.
set -eu

example="$(dirname "$0")/../examples/study.json"

# Adds 49,999 points to resistance_by_charge, whose factors are 1 and $1 by turns.
run_with() {
  awk -v odd="$1" '
    !sub(/\[100, 1\]\],$/, "") { print; next }
    { print }
    { for (x = 50001; x < 100000; x++) printf "[%d.%03d, %s], ", x / 1000, x % 1000, x % 2 ? odd : 1 }
    { print "[100, 1]]," }
  ' "$example" > long.json

  grep -qF "[99.999, $1]" long.json
  timeout 45 "$PROGRAM" long.json > summary || { echo "it failed, or took over 45 s"; exit 1; }
  timeout 45 "$PROGRAM" long.json --margins --ceiling 100 > margins ||
    { echo "with margins, it failed, or took over 45 s"; exit 1; }
}

# Points that lie on the same line don't change the answer.
run_with 1
"$PROGRAM" "$example" | diff - summary

# A measured curve is jagged, so there are many peaks for the lowest voltage to hide behind.
run_with 1.01
