As entered: OVER THE LIMITS
                        peak  limit  of limit  at ms  corner      x (m)  y (m)
  speed (m/s)          0.871  0.600      146%   3000  front left  2.612  2.056
  acceleration (m/s2)  0.369  0.500       74%   3000  front left  2.612  2.056
  Worst: speed at 3000 ms, at the front left corner.
  Gap to left: 0.29 m at 85000 ms. TOO CLOSE.
  Gap to right: 0.29 m at 85000 ms. TOO CLOSE.

No plan: stretching the revolve cue and the wagon cue up to 149% doesn't bring this move within the limits.
