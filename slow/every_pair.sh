#!/bin/sh
# Has the built program, $PROGRAM, try every pair of stretches, which is its longest search.
set -eu

code=0
out=$("$PROGRAM" "$(dirname "$0")/../test/sheets/extreme.cues") || code=$?
test "$code" = 1
echo "$out" | grep -q '^No plan'
