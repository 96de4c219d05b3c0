#!/bin/sh
# Runs the built program, $PROGRAM, on the example.
set -eu

here=$(dirname "$0")
. "$here/helpers.sh"

expect_exit 0 "$here/../examples/crossing.cues"
expect_report "$here/reports/crossing.out"
