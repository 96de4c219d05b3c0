As entered: within the limits
                        peak  limit  of limit  at ms  corner       x (m)  y (m)
  speed (m/s)          0.600  1.000       60%   4000  front left  -1.200  0.900
  acceleration (m/s2)  0.300  0.500       60%   2000  front left  -1.800  0.900
  Worst: speed at 4000 ms, at the front left corner.
  Gap to wall: 0.30 m at 6000 ms.
  Gap to lamp: 0.80 m at 1000 ms.

Timeline
  at ms  cue      action           for ms    from      to
   1000  revolve  wait                500   0.000   0.000  deg
   1500  revolve  stopped
   2000  wagon    ramp to 0.6 m/s    2000  -3.000  -2.400  m
   4000  wagon    hold at 0.6 m/s    8000  -2.400   2.400  m
  12000  wagon    ramp to 0 m/s      2000   2.400   3.000  m
  14000  wagon    stopped
