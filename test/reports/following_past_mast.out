As entered: OVER THE LIMITS
                        peak  limit  of limit  at ms  corner       x (m)   y (m)
  speed (m/s)          1.260  1.000      126%   4000  rear right  -2.308  -2.906
  acceleration (m/s2)  0.670  0.500      134%   3000  rear right  -3.397  -2.381
  Worst: acceleration at 3000 ms, at the rear right corner.
  Gap to mast: 0.86 m at 11000 ms.

Proposal
  Stretch the revolve cue to 131%, from 15000 ms to 19650 ms. It still ends at 180.000 deg.
  Stretch the wagon cue to 117%, from 12000 ms to 14040 ms. It still ends at 3.000 m.
  Start the wagon cue at 2620 ms, not 2000 ms.

As planned: within the limits
                        peak  limit  of limit  at ms  corner        x (m)   y (m)
  speed (m/s)          0.999  1.000      100%   4960  rear right   -2.467  -2.772
  acceleration (m/s2)  0.439  0.500       88%  15720  front right  -3.446   2.402
  Worst: speed at 4960 ms, at the rear right corner.
  Gap to mast: 0.42 m at 13900 ms.

Timeline
  at ms  cue      action                 for ms     from       to
      0  revolve  ramp to 11.4504 deg/s    3930    0.000   22.500  deg
   2620  wagon    ramp to 0.512821 m/s     2340   -3.000   -2.400  m
   3930  revolve  hold at 11.4504 deg/s   11790   22.500  157.500  deg
   4960  wagon    hold at 0.512821 m/s     9360   -2.400    2.400  m
  14320  wagon    ramp to 0 m/s            2340    2.400    3.000  m
  15720  revolve  ramp to 0 deg/s          3930  157.500  180.000  deg
  16660  wagon    stopped
  19650  revolve  stopped
