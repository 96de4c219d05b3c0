As entered: OVER THE LIMITS
                        peak  limit  of limit  at ms  corner       x (m)   y (m)
  speed (m/s)          1.260  1.000      126%   4000  rear right  -2.308  -2.906
  acceleration (m/s2)  0.670  0.500      134%   3000  rear right  -3.397  -2.381
  Worst: acceleration at 3000 ms, at the rear right corner.

Proposal
  Stretch the revolve cue to 135%, from 15000 ms to 20250 ms. It still ends at 180.000 deg.
  Stretch the wagon cue to 111%, from 12000 ms to 13320 ms. It still ends at 3.000 m.
  Start the wagon cue at 2700 ms, not 2000 ms.

As planned: within the limits
                        peak  limit  of limit  at ms  corner       x (m)   y (m)
  speed (m/s)          1.000  1.000      100%   4920  rear right  -2.568  -2.678
  acceleration (m/s2)  0.451  0.500       91%   4920  rear right  -2.568  -2.678
  Worst: speed at 4920 ms, at the rear right corner.

Timeline
  at ms  cue      action                 for ms     from       to
      0  revolve  ramp to 11.1111 deg/s    4050    0.000   22.500  deg
   2700  wagon    ramp to 0.540541 m/s     2220   -3.000   -2.400  m
   4050  revolve  hold at 11.1111 deg/s   12150   22.500  157.500  deg
   4920  wagon    hold at 0.540541 m/s     8880   -2.400    2.400  m
  13800  wagon    ramp to 0 m/s            2220    2.400    3.000  m
  16020  wagon    stopped
  16200  revolve  ramp to 0 deg/s          4050  157.500  180.000  deg
  20250  revolve  stopped
