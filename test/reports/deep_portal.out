As entered: OVER THE LIMITS
                        peak  limit  of limit  at ms  corner       x (m)  y (m)
  speed (m/s)          0.871  0.600      146%   3000  front left  -2.056  2.612
  acceleration (m/s2)  0.369  0.500       74%   3000  front left  -2.056  2.612
  Worst: speed at 3000 ms, at the front left corner.
  Gap to left: 0.30 m at 55000 ms.
  Gap to right: 0.30 m at 55000 ms.

Proposal
  Stretch the revolve cue to 146%, from 51000 ms to 74460 ms. It still ends at 810.000 deg.
  Leave the wagon cue at 17000 ms. It still ends at 11.000 m.
  Start the wagon cue at 74460 ms, not 51000 ms.

As planned: within the limits
                        peak  limit  of limit  at ms  corner       x (m)  y (m)
  speed (m/s)          0.600  0.600      100%  76460  front left  -0.900  3.800
  acceleration (m/s2)  0.300  0.500       60%  74460  front left  -0.900  3.200
  Worst: speed at 76460 ms, at the front left corner.
  Gap to left: 0.30 m at 78500 ms.
  Gap to right: 0.30 m at 78500 ms.

Timeline
  at ms  cue      action                       for ms     from       to
      0  revolve  ramp to 10.2739726027 deg/s    4380   90.000  112.500  deg
   4380  revolve  hold at 10.2739726027 deg/s   65700  112.500  787.500  deg
  70080  revolve  ramp to 0 deg/s                4380  787.500  810.000  deg
  74460  revolve  stopped
  74460  wagon    ramp to 0.6 m/s                2000    2.000    2.600  m
  76460  wagon    hold at 0.6 m/s               13000    2.600   10.400  m
  89460  wagon    ramp to 0 m/s                  2000   10.400   11.000  m
  91460  wagon    stopped
