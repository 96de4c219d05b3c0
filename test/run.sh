#!/bin/sh
# Runs the built program, $PROGRAM, on the example.
set -eu

here=$(dirname "$0")
"$PROGRAM" "$here/../examples/crossing.cues" > out
diff "$here/reports/crossing.out" out
