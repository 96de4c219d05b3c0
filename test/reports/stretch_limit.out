As entered: OVER THE LIMITS
                        peak  limit  of limit  at ms  corner       x (m)   y (m)
  speed (m/s)          1.260  1.000      126%   4000  rear right  -2.308  -2.906
  acceleration (m/s2)  0.670  0.500      134%   3000  rear right  -3.397  -2.381
  Worst: acceleration at 3000 ms, at the rear right corner.

Proposal
  Stretch the revolve cue to 133%, from 15000 ms to 19950 ms. It still ends at 180.000 deg.
  Stretch the wagon cue to 114%, from 12000 ms to 13680 ms. It still ends at 3.000 m.

As planned: within the limits
                        peak  limit  of limit  at ms  corner       x (m)   y (m)
  speed (m/s)          0.999  1.000      100%   4280  rear right  -2.851  -2.376
  acceleration (m/s2)  0.443  0.500       89%   4280  rear right  -2.851  -2.376
  Worst: speed at 4280 ms, at the rear right corner.

Timeline
  at ms  cue      action                 for ms     from       to
      0  revolve  ramp to 11.2782 deg/s    3990    0.000   22.500  deg
   2000  wagon    ramp to 0.526316 m/s     2280   -3.000   -2.400  m
   3990  revolve  hold at 11.2782 deg/s   11970   22.500  157.500  deg
   4280  wagon    hold at 0.526316 m/s     9120   -2.400    2.400  m
  13400  wagon    ramp to 0 m/s            2280    2.400    3.000  m
  15680  wagon    stopped
  15960  revolve  ramp to 0 deg/s          3990  157.500  180.000  deg
  19950  revolve  stopped
