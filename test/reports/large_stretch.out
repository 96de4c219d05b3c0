As entered: OVER THE LIMITS
                        peak  limit  of limit  at ms  corner      x (m)  y (m)
  speed (m/s)          1.000  0.070     1429%   1000  front left  1.500  0.500
  acceleration (m/s2)  1.000  1.000      100%      0  front left  1.000  0.500
  Worst: speed at 1000 ms, at the front left corner.

Proposal
  Leave the revolve cue at 1000 ms. It still ends at 0.000 deg.
  Stretch the wagon cue to 1430%, from 2000 ms to 28600 ms. It still ends at 1.000 m.

As planned: within the limits
                        peak  limit  of limit  at ms  corner      x (m)  y (m)
  speed (m/s)          0.070  0.070      100%  14300  front left  1.500  0.500
  acceleration (m/s2)  0.005  1.000        1%      0  front left  1.000  0.500
  Worst: speed at 14300 ms, at the front left corner.

Timeline
  at ms  cue      action               for ms   from     to
      0  revolve  wait                   1000  0.000  0.000  deg
      0  wagon    ramp to 0.06993 m/s   14300  0.000  0.500  m
   1000  revolve  stopped
  14300  wagon    ramp to 0 m/s         14300  0.500  1.000  m
  28600  wagon    stopped
