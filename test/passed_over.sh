#!/bin/sh
# A pair of stretches may be within the limits and yet have no timeline that would do. A short
# revolve cue makes thousands of such pairs, and $PROGRAM has to get past them in seconds.
set -eu

here=$(dirname "$0")
. "$here/helpers.sh"
. "$here/sheets.sh"
seconds_allowed=60

steep_wagon_on_still_revolve 50 | expect_exit 0 -
expect_line 'Leave the revolve'
expect_line 'wagon cue to 301%'

# The same, where the revolve does move.
{
  steep_wagon 500
  printf 'revolve cue at 0 ms from 0 deg\nramp 500 ms to 1 deg/s\nramp 500 ms to 0 deg/s\n'
} | expect_exit 0 -
expect_line 'Leave the revolve'
expect_line 'wagon cue to 301%'

# From 410% to 499%, twelve figures would leave this revolve off its mark.
expect_exit 0 - <<END
limit speed 10000 m/s
limit acceleration 1000000 m/s2
wagon size 2 m long 2 m wide
revolve cue at 0 ms from 0 deg
ramp 1000 ms to 100000 deg/s
hold 900000000 ms
ramp 1000 ms to 0 deg/s
wagon cue at 0 ms from 4.4 m
hold 1 ms
END
expect_line 'revolve cue to 500%'
expect_line 'Leave the wagon'
