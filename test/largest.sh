#!/bin/sh
# Runs the built program, $PROGRAM, on long cues and on the largest numbers that it accepts.
set -eu

# Prints 1,000 uneven ramps of up to the given speed, and one that stops.
ramps() {
  awk -v top="$1" -v unit="$2" -v seed="$3" 'BEGIN {
    for (i = 1; i <= 1000; i++)
      printf "ramp %d ms to %.3f %s\n", 200 + (i * seed) % 2800, top * sin(i * seed), unit
    print "ramp 1000 ms to 0 " unit
  }'
}

# An argument is one more line for this sheet.
cat > long <<END
${1:-}
limit speed 1 m/s
limit acceleration 0.5 m/s2
wagon size 2 m long 2 m wide
revolve cue at 0 ms from 0 deg
$(ramps 15 deg/s 617)
wagon cue at 1000 ms from -3 m
$(ramps 1 m/s 389)
END
"$PROGRAM" long > out
grep -q '^As planned: within the limits' out
test "$(grep -c ' ms to \| ramp to \| hold at ' out)" = 2004  # 2 stretches and 2,002 steps

# Each cue is taken to its greatest stretch without overflowing. slow/every_pair.sh does both.
for cue in revolve wagon; do
  code=0
  "$PROGRAM" "$(dirname "$0")/sheets/extreme.cues" --only "$cue" > out || code=$?
  test "$code" = 1
  grep -q '^No plan' out
done

# So is the start of a wagon that follows the revolve from as far behind as it can.
{
  sed 's/^revolve cue at 1000000000/revolve cue at 0/' "$(dirname "$0")/sheets/extreme.cues"
  echo 'wagon follows revolve'
} > following
code=0
"$PROGRAM" following --only revolve > out || code=$?
test "$code" = 1
grep -q '^No plan' out

# A start may be moved past the latest that can be entered, and is still printed exactly.
"$PROGRAM" - > out <<END
limit speed 0.001 m/s
limit acceleration 1000000 m/s2
wagon size 2 m long 2 m wide
wagon follows revolve
revolve cue at 1 ms from 0 deg
ramp 1 ms to 200000 deg/s
ramp 1 ms to 0 deg/s
wagon cue at 1000000000 ms from 0 m
hold 1 ms
END
grep -q 'revolve cue to 494000000%' out
grep -q '^  Start the wagon cue at 4939999995060001 ms, not 1000000000 ms' out

# Each of 1,000 set-offs gets its line, during the longest and fastest ramps that can be entered.
{
  cat <<END
limit speed 0.025 m/s
limit acceleration 1000000 m/s2
wagon size 2 m long 2 m wide
wagon follows revolve
revolve cue at 0 ms from 0 deg
ramp 999999999 ms to 1000000 deg/s
ramp 1 ms to 0 deg/s
wagon cue at 500000000 ms from 0 m
END
  for _ in $(seq 1000); do printf 'hold 400000 ms\nramp 1 ms to 0.001 m/s\nramp 1 ms to 0 m/s\n'; done
} > waits
"$PROGRAM" waits --only revolve > out
test "$(grep -c '^  After a wait' out)" = 1000
