#!/bin/sh
# Runs the built program, $PROGRAM, among 20 pieces of scenery, where it has to answer in seconds.
set -eu

here=$(dirname "$0")
. "$here/helpers.sh"
seconds_allowed=60

# Prints 20 posts in a spiral, from the given distance inwards by the given step.
posts() {
  awk -v far="$1" -v step="$2" 'BEGIN {
    for (i = 0; i < 20; i++) {
      spot = sprintf("%.3f m %.3f m", (far - i * step) * cos(i * 2.4), (far - i * step) * sin(i * 2.4))
      print "scenery post-" i " from " spot " to " spot
    }
  }'
}

# Plans the sheet on standard input, and expects this exit code, this many gaps and this line.
expect() {
  expect_exit "$1" -
  expect_lines "$2" '^  Gap to '
  expect_line "$3"
}

example=$here/../examples/scenery.cues
{ cat "$example"; posts 7 0.1; } | expect 0 44 'revolve cue to 129%'

# This post is in the way wherever the wagon is as it passes, so all 160,801 pairs are tried.
{ cat "$example"; posts 7 0.1; echo 'scenery pillar from 0 m 1.1 m to 0 m 1.1 m'; } |
  expect 1 23 '^No plan: .* up to 500% '
{
  cat "$example"
  posts 7 0.1
  echo 'scenery pillar from 0 m 1.1 m to 0 m 1.1 m'
  echo 'wagon follows revolve'
} | expect 1 23 '^No plan: .* up to 500% '

# The largest move that's allowed: 100 turns and 100 m, with a corner 100 m out.
largest() {
  cat <<END
limit speed 1000 m/s
limit acceleration 1000 m/s2
limit clearance 0.3 m
wagon size 2 m long 56 m wide
revolve cue at 0 ms from 1000000 deg
ramp 3000 ms to 15 deg/s
hold 2397000 ms
ramp 3000 ms to 0 deg/s
wagon cue at 0 ms from -5 m
ramp 1000000 ms to 0.1 m/s
ramp 1000000 ms to 0 m/s
END
}
{ largest; posts 1000000 52000; } | expect 0 20 '^As entered: within the limits'

# The wagon has to be so slow that the revolve stops before it gets out among these posts.
{ largest; posts 110 1; } | expect 0 40 'wagon cue to 154%'
{ largest; posts 110 1; echo 'limit stretch 153%'; } | expect 1 20 '^No plan'

# Only twelve figures will do for this portal, and finding that out takes a fraction of a second.
seconds_allowed=10
expect_exit 0 "$here/portal_after_99_turns.cues"
expect_report "$here/reports/portal_after_99_turns.out"
