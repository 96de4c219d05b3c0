As entered: OVER THE LIMITS
                        peak  limit  of limit  at ms  corner      x (m)   y (m)
  speed (m/s)          1.125  1.000      113%   3000  rear left  -4.225  -0.776
  acceleration (m/s2)  0.477  0.500       96%   3000  rear left  -4.225  -0.776
  Worst: speed at 3000 ms, at the rear left corner.

Proposal
  Stretch the revolve cue to 113%, from 15000 ms to 16950 ms. It still ends at 180.000 deg.
  Stretch the wagon cue to 101%, from 26000 ms to 26260 ms. It still ends at 3.000 m.
  Start the wagon cue at 1130 ms, not 1000 ms.
  After a wait, the wagon sets off at 15270 ms with the revolve at 174.474 deg, not 180.000 deg.

As planned: within the limits
                        peak  limit  of limit  at ms  corner      x (m)   y (m)
  speed (m/s)          0.996  1.000      100%   3390  rear left  -4.225  -0.776
  acceleration (m/s2)  0.495  0.500       99%  15270  rear left   4.094  -1.300
  Worst: speed at 3390 ms, at the rear left corner.

Timeline
  at ms  cue      action                 for ms     from       to
      0  revolve  ramp to 13.2743 deg/s    3390    0.000   22.500  deg
   1130  wagon    wait                    14140   -3.000   -3.000  m
   3390  revolve  hold at 13.2743 deg/s   10170   22.500  157.500  deg
  13560  revolve  ramp to 0 deg/s          3390  157.500  180.000  deg
  15270  wagon    ramp to 0.594059 m/s     2020   -3.000   -2.400  m
  16950  revolve  stopped
  17290  wagon    hold at 0.594059 m/s     8080   -2.400    2.400  m
  25370  wagon    ramp to 0 m/s            2020    2.400    3.000  m
  27390  wagon    stopped
