As entered: OVER THE LIMITS
                        peak  limit  of limit  at ms  corner      x (m)  y (m)
  speed (m/s)          3.008  2.000      151%   3001  front left  1.002  0.500
  acceleration (m/s2)  9.000  1.000      900%   3000  front left  0.999  0.500
  Worst: acceleration at 3000 ms, at the front left corner.

Proposal
  Leave the revolve cue at 1000 ms. It still ends at 0.000 deg.
  Stretch the wagon cue to 301%, from 3001 ms to 9033.01 ms. It still ends at 1.506 m.

As planned: within the limits
                        peak  limit  of limit    at ms  corner      x (m)  y (m)
  speed (m/s)          1.000  2.000       50%  7023.01  front left  1.002  0.500
  acceleration (m/s2)  0.994  1.000      100%     7020  front left  0.999  0.500
  Worst: acceleration at 7020 ms, at the front left corner.

Timeline
     at ms  cue      action               for ms    from      to
         0  revolve  wait                   1000   0.000   0.000  deg
      1000  revolve  stopped
      1000  wagon    ramp to 0.99635 m/s    6020  -3.000  -0.001  m
      7020  wagon    ramp to 0.99934 m/s    3.01  -0.001   0.002  m
   7023.01  wagon    ramp to 0 m/s          3010   0.002   1.506  m
  10033.01  wagon    stopped
