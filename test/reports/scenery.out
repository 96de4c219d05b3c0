As entered: OVER THE LIMITS
                        peak  limit  of limit  at ms  corner       x (m)   y (m)
  speed (m/s)          1.260  1.000      126%   4000  rear right  -2.308  -2.906
  acceleration (m/s2)  0.670  0.500      134%   3000  rear right  -3.397  -2.381
  Worst: acceleration at 3000 ms, at the rear right corner.
  Gap to quay: 1.01 m at 6200 ms.
  Gap to mast: 0.86 m at 11000 ms.

Proposal
  Stretch the revolve cue to 129%, from 15000 ms to 19350 ms. It still ends at 180.000 deg.
  Stretch the wagon cue to 120%, from 12000 ms to 14400 ms. It still ends at 3.000 m.

As planned: within the limits
                        peak  limit  of limit  at ms  corner        x (m)   y (m)
  speed (m/s)          1.000  1.000      100%   4400  rear right   -2.727  -2.516
  acceleration (m/s2)  0.437  0.500       88%  15480  front right  -3.454   2.405
  Worst: speed at 4400 ms, at the rear right corner.
  Gap to quay: 1.27 m at 7600 ms.
  Gap to mast: 0.38 m at 13700 ms.

Timeline
  at ms  cue      action                 for ms     from       to
      0  revolve  ramp to 11.6279 deg/s    3870    0.000   22.500  deg
   2000  wagon    ramp to 0.5 m/s          2400   -3.000   -2.400  m
   3870  revolve  hold at 11.6279 deg/s   11610   22.500  157.500  deg
   4400  wagon    hold at 0.5 m/s          9600   -2.400    2.400  m
  14000  wagon    ramp to 0 m/s            2400    2.400    3.000  m
  15480  revolve  ramp to 0 deg/s          3870  157.500  180.000  deg
  16400  wagon    stopped
  19350  revolve  stopped
