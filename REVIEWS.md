# Reviews

## 2027-01-07, at f53698e
**No bug found.** There are three things for the owner to decide, below.

### Tried
- 1,500 random sheets against a separate model, with and without scenery, `--only` and `wagon follows revolve`. The peaks, gaps, gap times and new starts agreed. Each printed timeline kept its limits, clearance and positions, and the model found no better pair of stretches up to 220%.
- For time, 3,600 sheets among 20 pieces (0.2 s at most) and 60 with hundreds of steps (1.3 s). 4,000 sheets of extreme numbers gave no panic, and took 1.7 s at most.
- Odd numbers and percentages, CR LF, a byte-order mark, repeated lines, a sheet twice over, a sheet cut at every byte, a link, a folder, the output piped back in, and a full disk.
- The gaps that README.md and NOTES.md name, and a portal that the wagon fits exactly.

### For the owner to decide
1. **Should a wait at the top of a following wagon's cue follow the revolve too?** Only the cue's start does, so the actors can still set off while the revolve turns, with no warning. In examples/crossing.cues, add `wagon follows revolve`, start the wagon cue at 1000 ms, and make its first step `hold 14000 ms`. As entered, the wagon first moves at 15000 ms, as the revolve stops. As planned (113% and 101%), it first moves at 15270 ms and the revolve stops at 16950 ms, with 5.5 degrees still to turn. The same move entered as a cue at 15000 ms sets off at 16950 ms. The ticket speaks of the cue's start, so this isn't counted as a bug, but README.md promised that the wagon "sets off" at the same angle.

2. **Should a miss of a millionth of a millimetre cost a plan?** Printed speeds are held to the clearance itself, as you settled, and have twelve figures at most. After a few turns, that isn't enough for a portal that the wagon fits exactly:

       limit speed 0.6 m/s
       limit acceleration 0.5 m/s2
       limit clearance 0.3 m
       wagon size 2.4 m long 1.8 m wide
       wagon follows revolve
       revolve cue at 0 ms from 0 deg
         ramp 3000 ms to 15 deg/s
         hold 75000 ms
         ramp 3000 ms to 0 deg/s
       wagon cue at 81000 ms from 2 m
         ramp 2000 ms to 0.6 m/s
         hold 8000 ms
         ramp 2000 ms to 0 m/s
       scenery left from -1.2 m 5 m to -1.2 m 9 m
       scenery right from 1.2 m 5 m to 1.2 m 9 m

   The exact speeds keep every limit with the revolve at 146%, but it gets 150%. With `limit stretch 149%`, the answer is "No plan", and nothing says that rounding is the reason. With each side 1 mm further out, it gets 146%.

   Such a sheet can be slow, too. With 18 posts added and the stretch limit at 1000%, it took 25 s at 30 turns (speed limit 0.64 m/s) and 98 s at 99 turns (0.42 m/s), where the wider portal took 0.03 s. At 10 turns it took 2 s.

3. **Should the plan say when `wagon follows revolve` does nothing?** That's so if the wagon's cue starts before the revolve's, which is the open question in NOTES.md. In examples/crossing.cues with the revolve cue at 5000 ms, the output is the same with the line as without it.

## 2027-01-07, at c76a743
**No bug found.** This review looked where the one above didn't. Its three questions still stand, and there's more on the second below.

### Tried
- Stretches over 220%: 420 sheets against a separate model, of which 185 were stretched to 1000% or more, and 165 had no plan. The model found no better pair and no missed plan, and each plan kept its limits at the exact speeds and the printed ones.
- The same move entered another way, on 16,000 sheets of round numbers: turned, mirrored, called 999,000,000 ms later, with its holds split, with each piece's ends swapped, and with the stretch limit set to the answer. The stretches, peaks, gaps and gap times never changed. Starting the revolve 2,777 turns further round changed six sheets. In the four that I looked at, only a gap's time differed, by 100 ms.
- 3,000 sheets built from a known answer, in which the stretched wagon is exactly at the speed limit, and runs and parks exactly at the clearance. Each got that answer.
- Each bound on a move with scenery, exactly and just over. 6,600 sheets of extreme numbers inside those bounds gave no panic, and took 3.2 s at most.
- For time, a search of 29,000 ordinary sheets for the slowest (0.7 s), curves entered as 27,000 steps of 1 ms (3.4 s), 20,000 pieces (0.8 s), a wagon that rocks 1,000 times between walls (0.2 s), and ramps of 1 ms with no stretch limit (0.6 s).
- Mistaken options, odd file names, a pipe that stalls, closed input and output, UTF-16, and numbers such as `1,5` and `1e1`.

### For the owner to decide
1. **More on question 2 above: two turns are enough to lose the plan, if the portal is deeper.** In that sheet, start the revolve from 90 deg and hold it for 45000 ms. Start the wagon at 51000 ms and hold it for 13000 ms, and end both sides of the portal at y = 12 m. The exact speeds keep every limit with the revolve at 146%, but it gets 150%, or "No plan" with `limit stretch 149%`. With each side 1 mm further out, it gets 146%. None of 1,120 such sheets of a turn and a half or less was affected.

2. **Is a minute's wait all right for a small wagon among posts?** README.md warns of it, and it holds. A wagon 0.2 m square, creeping 8 m out through 20 posts during 99 turns of 100 steps, took up to 65 s with `limit stretch 1000%`. Nothing is printed meanwhile.
