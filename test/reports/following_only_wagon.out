As entered: OVER THE LIMITS
                        peak  limit  of limit  at ms  corner       x (m)   y (m)
  speed (m/s)          1.260  1.200      105%   4000  rear right  -2.308  -2.906
  acceleration (m/s2)  0.670  0.700       96%   3000  rear right  -3.397  -2.381
  Worst: speed at 4000 ms, at the rear right corner.

Proposal
  Leave the revolve cue at 15000 ms. It still ends at 180.000 deg.
  Stretch the wagon cue to 119%, from 12000 ms to 14280 ms. It still ends at 3.000 m.

As planned: within the limits
                        peak  limit  of limit  at ms  corner       x (m)   y (m)
  speed (m/s)          1.199  1.200      100%   4380  rear right  -2.008  -3.120
  acceleration (m/s2)  0.601  0.700       86%   3000  rear right  -3.438  -2.398
  Worst: speed at 4380 ms, at the rear right corner.

Timeline
  at ms  cue      action              for ms     from       to
      0  revolve  ramp to 15 deg/s      3000    0.000   22.500  deg
   2000  wagon    ramp to 0.5042 m/s    2380   -3.000   -2.400  m
   3000  revolve  hold at 15 deg/s      9000   22.500  157.500  deg
   4380  wagon    hold at 0.5042 m/s    9520   -2.400    2.400  m
  12000  revolve  ramp to 0 deg/s       3000  157.500  180.000  deg
  13900  wagon    ramp to 0 m/s         2380    2.400    3.000  m
  15000  revolve  stopped
  16280  wagon    stopped
