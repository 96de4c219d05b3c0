# Notes

## Open questions
- **Does the track turn with the revolve?** "Along the revolve's radius" is taken to mean that it's cut into the revolve, through its centre. The revolve's size isn't entered, so a wagon that runs off its edge isn't noticed.
- **What is "the least stretching of either cue"?** It's taken to be the least time added to the two cues together, so one may be stretched, or both. `--only` keeps the stretch to one cue.
- **May a cue begin or end in motion?** It's taken that it may not: a motion that "ends" somewhere is at rest there.
- **How exactly must the printed speeds reach the end?** A stretched speed seldom has an exact decimal. It's taken that half of a printed position's last decimal is near enough: 0.0005 deg, or 0.5 mm. That often takes six to eight figures, and a drive that accepts fewer has to stop on the printed positions.
- **Should a wait inside a cue be stretched?** It is. A wagon that waits 60 s and then makes a 2 s dash sets off a minute later at 200%. To keep the moment that it sets off, enter that as the cue's start.
- **Should there be a greatest useful stretch?** None is set. With a speed limit of 0.6 m/s and `--only revolve`, the example gets a plan in which the half turn takes a week, and exits with 0.
- **Should "As planned" give the peaks of the printed speeds?** It gives those of the exact speeds. Both are within the limits, but on a very short ramp they can differ: one of 1.1 ms is reported at 0.827 m/s2, and runs at 0.909.

## Rules that must always hold
1. No plan is offered in which a corner of the wagon, at any sampled moment, moves or accelerates faster over the floor than the limits allow. That goes for the speeds as they're printed, too.
2. A stretched cue never starts earlier than the one that I entered.
3. A stretched cue leaves the revolve and the wagon exactly where mine did. The speeds as they're printed do so to within 0.0005 deg and 0.5 mm.
4. Any time within a cue belongs to exactly one of its segments, and looking it up finds that one.
5. A cue's segments add up to its length.
6. My cues are stretched no more than they have to be, and not at all if they're within the limits.
7. With `--only`, the other cue is never stretched.

## Other rules
- From 1000% up, stretches have three significant figures: 1000%, 1010% and so on.
- Of two plans that add the same time, the one that stretches the revolve less is offered.
- The timeline calls a hold at rest a "wait".
- Stretched times are printed exactly, so they may have hundredths of a millisecond.
- Printed speeds are rounded to the nearest, a half away from zero, and keep at least three decimals. A timeline has the fewest figures, from five to twelve, that keep it within the limits and on its positions. If none do, that pair of stretches is passed over. Twelve keep it on its positions for 100,000,000 deg or m of travel.
- A pair of stretches may also be passed over if it's seen to break a limit between two samples.
- The timeline calls a ramp a hold if its two printed speeds are equal.
- A move that's exactly at a limit is within it. Speeds and accelerations are compared to nine decimals.
- Peaks and their percentages are printed rounded up. "Worst" is the peak that's the greater share of its limit, or speed in a tie.
- Of samples that tie for a peak, the earliest is named, and then the front before the rear and the left before the right.
- Without a plan, the entered move's peaks are printed, and no timeline.
- A sheet has one of each limit, one size and one cue for each drive, in any order. Steps belong to the cue above them. Only one mistake is reported: the first line that can't be read, or else a missing line or an unfinished cue.
- If `--only` is given twice, the last one counts.
- Lines end with LF or CR LF. A comment is refused if it has text after any other kind of line break, since that text may look like a line of its own.
- So that the arithmetic stays exact, a cue's start and its length are each at most 1,000,000,000 ms, other numbers are within ±1,000,000, and a stretch is at most 1,000,000,000%.
