#!/bin/sh
# A pair of stretches may be within the limits and yet have no timeline that would do. A short
# revolve cue makes thousands of such pairs, and $PROGRAM has to get past them in seconds.
set -eu

# At 300%, the 1 ms ramp is exactly at the limit, and every rounding makes it steeper. It's followed
# by the given number of trips out and back.
steep_wagon() {
  cat <<END
limit speed 2 m/s
limit acceleration 1 m/s2
wagon size 2 m long 2 m wide
wagon cue at 1000 ms from -3 m
ramp 1000 ms to 2.999 m/s
ramp 1 ms to 3.008 m/s
ramp 1000 ms to 0 m/s
END
  for _ in $(seq "$1"); do printf 'ramp 1000 ms to %s m/s\n' 0.5 -0.5; done
  echo "ramp 1000 ms to 0 m/s"
}

still_revolve() { printf 'revolve cue at 0 ms from 0 deg\nhold 1 ms\n'; }

# Plans the sheet on standard input, and expects these two stretches.
expect_plan() {
  timeout 60 "$PROGRAM" - > out
  grep -q "$1" out
  grep -q "$2" out
}

{ steep_wagon "${1:-50}"; still_revolve; } | expect_plan 'Leave the revolve' 'wagon cue to 301%'

# The same, where the revolve does move.
{
  steep_wagon 500
  printf 'revolve cue at 0 ms from 0 deg\nramp 500 ms to 1 deg/s\nramp 500 ms to 0 deg/s\n'
} | expect_plan 'Leave the revolve' 'wagon cue to 301%'

# From 410% to 499%, twelve figures would leave this revolve off its mark.
expect_plan 'revolve cue to 500%' 'Leave the wagon' <<END
limit speed 10000 m/s
limit acceleration 1000000 m/s2
wagon size 2 m long 2 m wide
revolve cue at 0 ms from 0 deg
ramp 1000 ms to 100000 deg/s
hold 900000000 ms
ramp 1000 ms to 0 deg/s
wagon cue at 0 ms from 4.4 m
hold 1 ms
END
