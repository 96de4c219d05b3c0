As entered: OVER THE LIMITS
                        peak  limit  of limit  at ms  corner       x (m)   y (m)
  speed (m/s)          1.260  2.000       63%   4000  rear right  -2.308  -2.906
  acceleration (m/s2)  0.670  1.000       67%   3000  rear right  -3.397  -2.381
  Worst: acceleration at 3000 ms, at the rear right corner.
  Gap to portal: 0.34 m at 10300 ms. TOO CLOSE.

Proposal
  Leave the revolve cue at 15000 ms. It still ends at 180.000 deg.
  Stretch the wagon cue to 106%, from 12000 ms to 12720 ms. It still ends at 3.000 m.

As planned: within the limits
                        peak  limit  of limit  at ms  corner       x (m)   y (m)
  speed (m/s)          1.238  2.000       62%   4120  rear right  -2.216  -2.977
  acceleration (m/s2)  0.643  1.000       65%   3000  rear right  -3.413  -2.388
  Worst: acceleration at 3000 ms, at the rear right corner.
  Gap to portal: 0.52 m at 10400 ms.

Timeline
  at ms  cue      action               for ms     from       to
      0  revolve  ramp to 15 deg/s       3000    0.000   22.500  deg
   2000  wagon    ramp to 0.56604 m/s    2120   -3.000   -2.400  m
   3000  revolve  hold at 15 deg/s       9000   22.500  157.500  deg
   4120  wagon    hold at 0.56604 m/s    8480   -2.400    2.400  m
  12000  revolve  ramp to 0 deg/s        3000  157.500  180.000  deg
  12600  wagon    ramp to 0 m/s          2120    2.400    3.000  m
  14720  wagon    stopped
  15000  revolve  stopped
