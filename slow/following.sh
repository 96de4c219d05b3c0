#!/bin/sh
# Has the built program, $PROGRAM, plan the long cues and try every pair, with a wagon that follows.
# $PROGRAM has to be a whole path.
set -eu

tests=$(cd "$(dirname "$0")/../test" && pwd)
scratch=$(mktemp -d)
trap 'rm -r "$scratch"' EXIT
cd "$scratch"

"$tests/largest.sh" 'wagon follows revolve'

# That script wrote this sheet, which has the largest numbers.
code=0
"$PROGRAM" following > out || code=$?
test "$code" = 1
grep -q '^No plan' out
