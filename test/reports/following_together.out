As entered: OVER THE LIMITS
                        peak  limit  of limit  at ms  corner        x (m)  y (m)
  speed (m/s)          1.260  1.000      126%  12000  front right  -1.478  3.404
  acceleration (m/s2)  0.664  0.500      133%  12000  front right  -1.478  3.404
  Worst: acceleration at 12000 ms, at the front right corner.

Proposal
  Stretch the revolve cue to 135%, from 15000 ms to 20250 ms. It still ends at 180.000 deg.
  Stretch the wagon cue to 111%, from 12000 ms to 13320 ms. It still ends at 3.000 m.

As planned: within the limits
                        peak  limit  of limit  at ms  corner       x (m)  y (m)
  speed (m/s)          1.000  1.000      100%  13100  front right  0.207  3.705
  acceleration (m/s2)  0.451  0.500       91%  13100  front right  0.207  3.705
  Worst: speed at 13100 ms, at the front right corner.

Timeline
  at ms  cue      action                 for ms     from       to
   2000  revolve  ramp to 11.1111 deg/s    4050    0.000   22.500  deg
   2000  wagon    ramp to 0.540541 m/s     2220   -3.000   -2.400  m
   4220  wagon    hold at 0.540541 m/s     8880   -2.400    2.400  m
   6050  revolve  hold at 11.1111 deg/s   12150   22.500  157.500  deg
  13100  wagon    ramp to 0 m/s            2220    2.400    3.000  m
  15320  wagon    stopped
  18200  revolve  ramp to 0 deg/s          4050  157.500  180.000  deg
  22250  revolve  stopped
