# Act 2: the same crossing, between a quay and a mast.
limit speed 1 m/s
limit acceleration 0.5 m/s2
wagon size 2.4 m long 1.8 m wide

revolve cue at 0 ms from 0 deg
  ramp 3000 ms to 15 deg/s
  hold 9000 ms
  ramp 3000 ms to 0 deg/s

wagon cue at 2000 ms from -3 m
  ramp 2000 ms to 0.6 m/s
  hold 8000 ms
  ramp 2000 ms to 0 m/s

limit clearance 0.3 m
scenery quay from 0.5 m -3.4 m to 2.5 m -2 m
scenery mast from -1.9 m 3.4 m to -1.9 m 3.4 m
