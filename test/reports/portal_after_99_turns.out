As entered: OVER THE LIMITS
                        peak  limit  of limit  at ms  corner      x (m)  y (m)
  speed (m/s)          0.871  0.420      208%   3000  front left  2.612  2.056
  acceleration (m/s2)  0.369  0.500       74%   3000  front left  2.612  2.056
  Worst: speed at 3000 ms, at the front left corner.
  Gap to left: 0.30 m at 2389000 ms.
  Gap to right: 0.30 m at 2389000 ms.
  Gap to post1: 0.72 m at 9100 ms.
  Gap to post2: 0.64 m at 10200 ms.
  Gap to post3: 0.66 m at 11300 ms.
  Gap to post4: 0.67 m at 12400 ms.
  Gap to post5: 0.70 m at 13400 ms.
  Gap to post6: 0.70 m at 14400 ms.
  Gap to post7: 0.70 m at 15500 ms.
  Gap to post8: 0.65 m at 16600 ms.
  Gap to post9: 0.65 m at 17700 ms.
  Gap to post10: 0.68 m at 18700 ms.
  Gap to post11: 0.72 m at 19800 ms.
  Gap to post12: 0.67 m at 20900 ms.
  Gap to post13: 0.73 m at 21900 ms.
  Gap to post14: 0.66 m at 23000 ms.
  Gap to post15: 0.69 m at 2000 ms.
  Gap to post16: 0.63 m at 3200 ms.
  Gap to post17: 0.70 m at 2100 ms.
  Gap to post18: 0.71 m at 3300 ms.

Proposal
  Stretch the revolve cue to 208%, from 2385000 ms to 4960800 ms. It still ends at 35730.000 deg.
  Stretch the wagon cue to 143%, from 12000 ms to 17160 ms. It still ends at 8.000 m.
  Start the wagon cue at 4960800 ms, not 2385000 ms.

As planned: within the limits
                        peak  limit  of limit    at ms  corner       x (m)  y (m)
  speed (m/s)          0.420  0.420      100%  4963660  front left  -0.900  3.800
  acceleration (m/s2)  0.147  0.500       30%  4960800  front left  -0.900  3.200
  Worst: speed at 4963660 ms, at the front left corner.
  Gap to left: 0.30 m at 4966500 ms.
  Gap to right: 0.30 m at 4966500 ms.
  Gap to post1: 0.72 m at 19000 ms.
  Gap to post2: 0.64 m at 21200 ms.
  Gap to post3: 0.66 m at 23500 ms.
  Gap to post4: 0.67 m at 25700 ms.
  Gap to post5: 0.70 m at 27900 ms.
  Gap to post6: 0.70 m at 30000 ms.
  Gap to post7: 0.70 m at 32300 ms.
  Gap to post8: 0.65 m at 34400 ms.
  Gap to post9: 0.65 m at 36800 ms.
  Gap to post10: 0.68 m at 39000 ms.
  Gap to post11: 0.72 m at 41200 ms.
  Gap to post12: 0.67 m at 43500 ms.
  Gap to post13: 0.73 m at 45600 ms.
  Gap to post14: 0.66 m at 47800 ms.
  Gap to post15: 0.69 m at 4200 ms.
  Gap to post16: 0.63 m at 6700 ms.
  Gap to post17: 0.70 m at 4300 ms.
  Gap to post18: 0.71 m at 6800 ms.

Timeline
    at ms  cue      action                        for ms       from         to
        0  revolve  ramp to 7.21153846154 deg/s     6240      0.000     22.500  deg
     6240  revolve  hold at 7.21153846154 deg/s  4948320     22.500  35707.500  deg
  4954560  revolve  ramp to 0 deg/s                 6240  35707.500  35730.000  deg
  4960800  revolve  stopped
  4960800  wagon    ramp to 0.41958041958 m/s       2860      2.000      2.600  m
  4963660  wagon    hold at 0.41958041958 m/s      11440      2.600      7.400  m
  4975100  wagon    ramp to 0 m/s                   2860      7.400      8.000  m
  4977960  wagon    stopped
