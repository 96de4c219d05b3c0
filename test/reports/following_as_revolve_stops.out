As entered: OVER THE LIMITS
                        peak  limit  of limit  at ms  corner      x (m)   y (m)
  speed (m/s)          1.125  1.000      113%   4000  rear left  -4.225  -0.776
  acceleration (m/s2)  0.477  0.500       96%   4000  rear left  -4.225  -0.776
  Worst: speed at 4000 ms, at the rear left corner.

Proposal
  Stretch the revolve cue to 113%, from 15000 ms to 16950 ms. It still ends at 180.000 deg.
  Leave the wagon cue at 12000 ms. It still ends at 3.000 m.
  Start the wagon cue at 17950 ms, not 16000 ms.

As planned: within the limits
                        peak  limit  of limit  at ms  corner      x (m)   y (m)
  speed (m/s)          0.996  1.000      100%   4390  rear left  -4.225  -0.776
  acceleration (m/s2)  0.374  0.500       75%   4390  rear left  -4.225  -0.776
  Worst: speed at 4390 ms, at the rear left corner.

Timeline
  at ms  cue      action                 for ms     from       to
   1000  revolve  ramp to 13.2743 deg/s    3390    0.000   22.500  deg
   4390  revolve  hold at 13.2743 deg/s   10170   22.500  157.500  deg
  14560  revolve  ramp to 0 deg/s          3390  157.500  180.000  deg
  17950  revolve  stopped
  17950  wagon    ramp to 0.6 m/s          2000   -3.000   -2.400  m
  19950  wagon    hold at 0.6 m/s          8000   -2.400    2.400  m
  27950  wagon    ramp to 0 m/s            2000    2.400    3.000  m
  29950  wagon    stopped
