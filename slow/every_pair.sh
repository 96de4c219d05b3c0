#!/bin/sh
# Has the built program, $PROGRAM, try every pair of stretches, which is its longest search.
set -eu

tests=$(dirname "$0")/../test
. "$tests/helpers.sh"
. "$tests/sheets.sh"

largest_numbers | expect_exit 1 -
expect_line '^No plan'
