As entered: OVER THE LIMITS
                        peak  limit  of limit  at ms  corner       x (m)   y (m)
  speed (m/s)          1.260  1.000      126%   4000  rear right  -2.308  -2.906
  acceleration (m/s2)  0.670  0.500      134%   3000  rear right  -3.397  -2.381
  Worst: acceleration at 3000 ms, at the rear right corner.

No plan: stretching the wagon cue doesn't bring this move within the limits.
