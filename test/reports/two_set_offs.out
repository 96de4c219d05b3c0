As entered: OVER THE LIMITS
                        peak  limit  of limit  at ms  corner      x (m)   y (m)
  speed (m/s)          1.021  0.800      128%   9000  rear right  0.540  -2.794
  acceleration (m/s2)  0.543  0.500      109%   9000  rear right  0.540  -2.794
  Worst: speed at 9000 ms, at the rear right corner.

Proposal
  Stretch the revolve cue to 154%, from 15000 ms to 23100 ms. It still ends at 180.000 deg.
  Leave the wagon cue at 22000 ms. It still ends at -0.500 m.
  After a wait, the wagon sets off at 7000 ms with the revolve at 26.201 deg, not 52.500 deg.
  After a wait, the wagon sets off at 17000 ms with the revolve at 123.604 deg, not 180.000 deg.

As planned: within the limits
                        peak  limit  of limit  at ms  corner       x (m)   y (m)
  speed (m/s)          0.799  0.800      100%   9000  rear right  -1.242  -2.561
  acceleration (m/s2)  0.383  0.500       77%   9000  rear right  -1.242  -2.561
  Worst: speed at 9000 ms, at the rear right corner.

Timeline
  at ms  cue      action                 for ms     from       to
      0  wagon    ramp to 0.5 m/s          2000   -3.000   -2.500  m
   2000  revolve  ramp to 9.74026 deg/s    4620    0.000   22.500  deg
   2000  wagon    ramp to 0 m/s            2000   -2.500   -2.000  m
   4000  wagon    wait                     1000   -2.000   -2.000  m
   5000  wagon    wait                     2000   -2.000   -2.000  m
   6620  revolve  hold at 9.74026 deg/s   13860   22.500  157.500  deg
   7000  wagon    ramp to 0.5 m/s          2000   -2.000   -1.500  m
   9000  wagon    ramp to 0 m/s            2000   -1.500   -1.000  m
  11000  wagon    ramp to -0.25 m/s        2000   -1.000   -1.250  m
  13000  wagon    ramp to 0 m/s            2000   -1.250   -1.500  m
  15000  wagon    wait                     2000   -1.500   -1.500  m
  17000  wagon    ramp to 0.5 m/s          2000   -1.500   -1.000  m
  19000  wagon    ramp to 0 m/s            2000   -1.000   -0.500  m
  20480  revolve  ramp to 0 deg/s          4620  157.500  180.000  deg
  21000  wagon    wait                     1000   -0.500   -0.500  m
  22000  wagon    stopped
  25100  revolve  stopped
