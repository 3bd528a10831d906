#!/bin/sh
# Runs the example through the built program, $PROGRAM, with a curve as fine as a study can give.
# The extra points lie on the same line, so they mustn't change the answer, or cost minutes.
set -eu

example="$(dirname "$0")/../examples/study.json"

awk '
  !sub(/\[100, 1\]\],$/, "") { print; next }
  { print; for (x = 50001; x < 100000; x++) printf "[%d.%03d, 1], ", x / 1000, x % 1000 }
  { print "[100, 1]]," }
' "$example" > long.json

grep -qF '[99.999, 1]' long.json
"$PROGRAM" "$example" > expected
timeout 45 "$PROGRAM" long.json > summary || { echo "it failed, or took over 45 s"; exit 1; }
diff expected summary
