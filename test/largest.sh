#!/bin/sh
# Runs the built program, $PROGRAM, on long cues and on the largest numbers that it accepts.
set -eu

# Prints 1,000 uneven ramps of up to the given speed, and one that stops.
ramps() {
  awk -v top="$1" -v unit="$2" -v seed="$3" 'BEGIN {
    for (i = 1; i <= 1000; i++)
      printf "ramp %d ms to %.3f %s\n", 200 + (i * seed) % 2800, top * sin(i * seed), unit
    print "ramp 1000 ms to 0 " unit
  }'
}

cat > long <<END
limit speed 1 m/s
limit acceleration 0.5 m/s2
wagon size 2 m long 2 m wide
revolve cue at 0 ms from 0 deg
$(ramps 15 deg/s 617)
wagon cue at 1000 ms from -3 m
$(ramps 1 m/s 389)
END
"$PROGRAM" long > out
grep -q '^As planned: within the limits' out
test "$(grep -c ' ms to \| ramp to \| hold at ' out)" = 2004  # 2 stretches and 2,002 steps

# Each cue is taken to its greatest stretch without overflowing. slow/every_pair.sh does both.
for cue in revolve wagon; do
  code=0
  "$PROGRAM" "$(dirname "$0")/extreme.cues" --only "$cue" > out || code=$?
  test "$code" = 1
  grep -q '^No plan' out
done
