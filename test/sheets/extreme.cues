# The largest numbers that a sheet can hold. No stretch is enough for this move.
limit speed 0.001 m/s
limit acceleration 0.001 m/s2
wagon size 1000000 m long 1000000 m wide
revolve cue at 1000000000 ms from 1000000 deg
ramp 1 ms to 1000000 deg/s
hold 999999998 ms
ramp 1 ms to 0 deg/s
wagon cue at 1000000000 ms from -1000000 m
ramp 1 ms to -1000000 m/s
hold 999999998 ms
ramp 1 ms to 0 m/s
