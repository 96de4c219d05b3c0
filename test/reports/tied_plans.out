As entered: OVER THE LIMITS
                        peak  limit  of limit  at ms  corner       x (m)   y (m)
  speed (m/s)          1.286  1.284      101%   1000  front right  1.564  -0.232
  acceleration (m/s2)  1.622  9.000       19%   1000  front right  1.564  -0.232
  Worst: speed at 1000 ms, at the front right corner.

Proposal
  Leave the revolve cue at 2000 ms. It still ends at 20.000 deg.
  Stretch the wagon cue to 101%, from 2000 ms to 2020 ms. It still ends at 1.000 m.

As planned: within the limits
                        peak  limit  of limit  at ms  corner       x (m)   y (m)
  speed (m/s)          1.274  1.284      100%   1010  front right  1.565  -0.226
  acceleration (m/s2)  1.597  9.000       18%   1000  front right  1.554  -0.234
  Worst: speed at 1010 ms, at the front right corner.

Timeline
  at ms  cue      action              for ms    from      to
      0  revolve  ramp to 20 deg/s      1000   0.000  10.000  deg
      0  wagon    ramp to 0.9901 m/s    1010   0.000   0.500  m
   1000  revolve  ramp to 0 deg/s       1000  10.000  20.000  deg
   1010  wagon    ramp to 0 m/s         1010   0.500   1.000  m
   2000  revolve  stopped
   2020  wagon    stopped
