As entered: OVER THE LIMITS
                        peak  limit  of limit  at ms  corner      x (m)  y (m)
  speed (m/s)          0.868  1.000       87%   3000  front left  2.934  1.540
  acceleration (m/s2)  0.368  0.500       74%   3000  front left  2.934  1.540
  Worst: speed at 3000 ms, at the front left corner.
  Gap to pole: 0.00 m at 7100 ms. TOO CLOSE.

No plan: stretching the revolve cue and the wagon cue up to 100% doesn't bring this move within the limits.
