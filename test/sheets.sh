# Prints the sheets that the scripts in test/ and slow/ both use.

# Prints 1,000 uneven ramps of up to the given speed, and one that stops.
ramps() {
  awk -v top="$1" -v unit="$2" -v seed="$3" 'BEGIN {
    for (i = 1; i <= 1000; i++)
      printf "ramp %d ms to %.3f %s\n", 200 + (i * seed) % 2800, top * sin(i * seed), unit
    print "ramp 1000 ms to 0 " unit
  }'
}

long_cues() {
  cat <<END
limit speed 1 m/s
limit acceleration 0.5 m/s2
wagon size 2 m long 2 m wide
revolve cue at 0 ms from 0 deg
$(ramps 15 deg/s 617)
wagon cue at 1000 ms from -3 m
$(ramps 1 m/s 389)
END
}

# The largest numbers that a sheet can hold, with the revolve's cue at the given time. No stretch is
# enough for this move.
largest_numbers_from() {
  cat <<END
limit speed 0.001 m/s
limit acceleration 0.001 m/s2
wagon size 1000000 m long 1000000 m wide
revolve cue at $1 ms from 1000000 deg
ramp 1 ms to 1000000 deg/s
hold 999999998 ms
ramp 1 ms to 0 deg/s
wagon cue at 1000000000 ms from -1000000 m
ramp 1 ms to -1000000 m/s
hold 999999998 ms
ramp 1 ms to 0 m/s
END
}

largest_numbers() { largest_numbers_from 1000000000; }

largest_numbers_following() {
  largest_numbers_from 0
  echo 'wagon follows revolve'
}

# At 300%, the 1 ms ramp is exactly at the limit, and every rounding makes it steeper. It's followed
# by the given number of trips out and back.
steep_wagon() {
  cat <<END
limit speed 2 m/s
limit acceleration 1 m/s2
wagon size 2 m long 2 m wide
wagon cue at 1000 ms from -3 m
ramp 1000 ms to 2.999 m/s
ramp 1 ms to 3.008 m/s
ramp 1000 ms to 0 m/s
END
  for _ in $(seq "$1"); do printf 'ramp 1000 ms to %s m/s\n' 0.5 -0.5; done
  echo "ramp 1000 ms to 0 m/s"
}

steep_wagon_on_still_revolve() {
  steep_wagon "$1"
  printf 'revolve cue at 0 ms from 0 deg\nhold 1 ms\n'
}
