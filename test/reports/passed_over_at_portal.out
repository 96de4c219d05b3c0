As entered: OVER THE LIMITS
                         peak   limit  of limit   at ms  corner      x (m)  y (m)
  speed (m/s)           1.593   1.100      145%    1000  front left  2.768  1.259
  acceleration (m/s2)  49.000  25.000      196%  243000  front left  4.399  0.500
  Worst: acceleration at 243000 ms, at the front left corner.
  Gap to left: 0.30 m at 242700 ms.
  Gap to right: 0.30 m at 242700 ms.

Proposal
  Stretch the revolve cue to 145%, from 241000 ms to 349450 ms. It still ends at 7200.000 deg.
  Stretch the wagon cue to 141%, from 11001 ms to 15511.41 ms. It still ends at 9.916 m.
  Start the wagon cue at 349450 ms, not 241000 ms.

As planned: within the limits
                         peak   limit  of limit   at ms  corner      x (m)  y (m)
  speed (m/s)           1.099   1.100      100%    1450  front left  2.768  1.259
  acceleration (m/s2)  24.647  25.000       99%  352270  front left  4.399  0.500
  Worst: speed at 1450 ms, at the front left corner.
  Gap to left: 0.30 m at 351800 ms.
  Gap to right: 0.30 m at 351800 ms.

Timeline
      at ms  cue      action                       for ms      from        to
          0  revolve  ramp to 20.6896551724 deg/s    1450     0.000    15.000  deg
       1450  revolve  hold at 20.6896551724 deg/s  346550    15.000  7185.000  deg
     348000  revolve  ramp to 0 deg/s                1450  7185.000  7200.000  deg
     349450  revolve  stopped
     349450  wagon    ramp to 0.99219858156 m/s      2820     2.000     3.399  m
     352270  wagon    ramp to 1.02695035461 m/s      1.41     3.399     3.400  m
  352271.41  wagon    ramp to 0 m/s                 12690     3.400     9.916  m
  364961.41  wagon    stopped
