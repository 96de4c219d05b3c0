#!/bin/sh
# Has the built program, $PROGRAM, plan the long cues and try every pair, with a wagon that follows.
set -eu

tests=$(dirname "$0")/../test
. "$tests/helpers.sh"
. "$tests/sheets.sh"

{ echo 'wagon follows revolve'; long_cues; } | expect_exit 0 -
expect_line '^As planned: within the limits'
expect_lines 2004 ' ms to \| ramp to \| hold at '  # 2 stretches and 2,002 steps

largest_numbers_following | expect_exit 1 -
expect_line '^No plan'
