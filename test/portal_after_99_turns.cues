# After 99 and a quarter turns, the wagon runs out through a portal that it fits exactly.
limit speed 0.42 m/s
limit acceleration 0.5 m/s2
wagon size 2.4 m long 1.8 m wide
revolve cue at 0 ms from 0 deg
  ramp 3000 ms to 15 deg/s
  hold 2379000 ms
  ramp 3000 ms to 0 deg/s
wagon cue at 2385000 ms from 2 m
  ramp 2000 ms to 0.6 m/s
  hold 8000 ms
  ramp 2000 ms to 0 m/s
wagon follows revolve
limit clearance 0.3 m
limit stretch 1000%
scenery left from -1.2 m 5 m to -1.2 m 9 m
scenery right from 1.2 m 5 m to 1.2 m 9 m
scenery post1 from -2.6 m 3.1 m to -2.6 m 3.1 m
scenery post2 from -3.3 m 2.2 m to -3.3 m 2.2 m
scenery post3 from -3.8 m 1.2 m to -3.8 m 1.2 m
scenery post4 from -4 m 0.1 m to -4 m 0.1 m
scenery post5 from -3.9 m -1 m to -3.9 m -1 m
scenery post6 from -3.5 m -2 m to -3.5 m -2 m
scenery post7 from -2.8 m -2.9 m to -2.8 m -2.9 m
scenery post8 from -1.9 m -3.5 m to -1.9 m -3.5 m
scenery post9 from -0.8 m -3.9 m to -0.8 m -3.9 m
scenery post10 from 0.3 m -4 m to 0.3 m -4 m
scenery post11 from 1.4 m -3.8 m to 1.4 m -3.8 m
scenery post12 from 2.4 m -3.2 m to 2.4 m -3.2 m
scenery post13 from 3.2 m -2.5 m to 3.2 m -2.5 m
scenery post14 from 3.7 m -1.5 m to 3.7 m -1.5 m
scenery post15 from 4 m -0.4 m to 4 m -0.4 m
scenery post16 from 3.9 m 0.7 m to 3.9 m 0.7 m
scenery post17 from 3.6 m 1.8 m to 3.6 m 1.8 m
scenery post18 from 3 m 2.7 m to 3 m 2.7 m
