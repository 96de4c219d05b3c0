As entered: OVER THE LIMITS
                        peak  limit  of limit  at ms  corner      x (m)  y (m)
  speed (m/s)          0.871  0.600      146%   3000  front left  2.612  2.056
  acceleration (m/s2)  0.369  0.500       74%   3000  front left  2.612  2.056
  Worst: speed at 3000 ms, at the front left corner.
  Gap to left: 0.30 m at 85000 ms.
  Gap to right: 0.30 m at 85000 ms.

Proposal
  Stretch the revolve cue to 146%, from 81000 ms to 118260 ms. It still ends at 1170.000 deg.
  Leave the wagon cue at 12000 ms. It still ends at 8.000 m.
  Start the wagon cue at 118260 ms, not 81000 ms.

As planned: within the limits
                        peak  limit  of limit   at ms  corner       x (m)  y (m)
  speed (m/s)          0.600  0.600      100%  120260  front left  -0.900  3.800
  acceleration (m/s2)  0.300  0.500       60%  118260  front left  -0.900  3.200
  Worst: speed at 120260 ms, at the front left corner.
  Gap to left: 0.30 m at 122300 ms.
  Gap to right: 0.30 m at 122300 ms.

Timeline
   at ms  cue      action                       for ms      from        to
       0  revolve  ramp to 10.2739726027 deg/s    4380     0.000    22.500  deg
    4380  revolve  hold at 10.2739726027 deg/s  109500    22.500  1147.500  deg
  113880  revolve  ramp to 0 deg/s                4380  1147.500  1170.000  deg
  118260  revolve  stopped
  118260  wagon    ramp to 0.6 m/s                2000     2.000     2.600  m
  120260  wagon    hold at 0.6 m/s                8000     2.600     7.400  m
  128260  wagon    ramp to 0 m/s                  2000     7.400     8.000  m
  130260  wagon    stopped
