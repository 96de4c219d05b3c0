#!/bin/sh
# Runs the first case of test/passed_over.sh with 1,000 steps beside the still revolve. $PROGRAM has
# to be an optimized build.
set -eu

tests=$(dirname "$0")/../test
. "$tests/helpers.sh"
. "$tests/sheets.sh"
seconds_allowed=60

steep_wagon_on_still_revolve 500 | expect_exit 0 -
expect_line 'Leave the revolve'
expect_line 'wagon cue to 301%'
