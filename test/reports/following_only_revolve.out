As entered: OVER THE LIMITS
                        peak  limit  of limit  at ms  corner       x (m)   y (m)
  speed (m/s)          1.260  1.000      126%   6507  rear right  -0.539  -3.671
  acceleration (m/s2)  0.664  0.500      133%   6507  rear right  -0.539  -3.671
  Worst: acceleration at 6507 ms, at the rear right corner.

Proposal
  Stretch the revolve cue to 146%, from 15000 ms to 21900 ms. It still ends at 180.000 deg.
  Leave the wagon cue at 12000 ms. It still ends at 3.000 m.
  Start the wagon cue at 6350.22 ms, not 4507 ms.

As planned: within the limits
                        peak  limit  of limit    at ms  corner        x (m)   y (m)
  speed (m/s)          0.999  1.000      100%  8350.22  rear right   -1.135  -3.533
  acceleration (m/s2)  0.484  0.500       97%    18020  front right  -3.521   2.433
  Worst: speed at 8350.22 ms, at the rear right corner.

Timeline
     at ms  cue      action                for ms     from       to
       500  revolve  ramp to 10.274 deg/s    4380    0.000   22.500  deg
      4880  revolve  hold at 10.274 deg/s   13140   22.500  157.500  deg
   6350.22  wagon    ramp to 0.6 m/s         2000   -3.000   -2.400  m
   8350.22  wagon    hold at 0.6 m/s         8000   -2.400    2.400  m
  16350.22  wagon    ramp to 0 m/s           2000    2.400    3.000  m
     18020  revolve  ramp to 0 deg/s         4380  157.500  180.000  deg
  18350.22  wagon    stopped
     22400  revolve  stopped
