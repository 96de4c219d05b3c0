#!/bin/sh
# Runs the built program, $PROGRAM, on long cues and on the largest numbers that it accepts.
set -eu

here=$(dirname "$0")
. "$here/helpers.sh"
. "$here/sheets.sh"

long_cues | expect_exit 0 -
expect_line '^As planned: within the limits'
expect_lines 2004 ' ms to \| ramp to \| hold at '  # 2 stretches and 2,002 steps

# Each cue is taken to its greatest stretch without overflowing. slow/every_pair.sh does both.
for cue in revolve wagon; do
  largest_numbers | expect_exit 1 - --only "$cue"
  expect_line '^No plan'
done

# So is the start of a wagon that follows the revolve from as far behind as it can.
largest_numbers_following | expect_exit 1 - --only revolve
expect_line '^No plan'

# A start may be moved past the latest that can be entered, and is still printed exactly.
expect_exit 0 - <<END
limit speed 0.001 m/s
limit acceleration 1000000 m/s2
wagon size 2 m long 2 m wide
wagon follows revolve
revolve cue at 1 ms from 0 deg
ramp 1 ms to 200000 deg/s
ramp 1 ms to 0 deg/s
wagon cue at 1000000000 ms from 0 m
hold 1 ms
END
expect_line 'revolve cue to 494000000%'
expect_line '^  Start the wagon cue at 4939999995060001 ms, not 1000000000 ms'

# Each of 1,000 set-offs gets its line, during the longest and fastest ramps that can be entered.
{
  cat <<END
limit speed 0.025 m/s
limit acceleration 1000000 m/s2
wagon size 2 m long 2 m wide
wagon follows revolve
revolve cue at 0 ms from 0 deg
ramp 999999999 ms to 1000000 deg/s
ramp 1 ms to 0 deg/s
wagon cue at 500000000 ms from 0 m
END
  for _ in $(seq 1000); do printf 'hold 400000 ms\nramp 1 ms to 0.001 m/s\nramp 1 ms to 0 m/s\n'; done
} | expect_exit 0 - --only revolve
expect_lines 1000 '^  After a wait'
