# Notes

## Open questions
- **May fewer than twelve figures use the 1 mm of rule 8, if twelve break a speed or acceleration limit?** The ticket about portals lets only twelve figures use it, so such a pair is passed over. That falls short of its wish that rounding never costs a pair on account of the scenery. It takes scenery that's exactly at the clearance, together with a very short ramp that's exactly at the acceleration limit, such as 1.399 to 1.448 m/s in 1 ms, stretched to 140%, under 25 m/s2.

## Rules that must always hold
1. No plan is offered in which a corner of the wagon, at any sampled moment, moves or accelerates faster over the floor than the limits allow. That goes for the speeds as they're printed, too.
2. A stretched cue never starts earlier than the one that I entered.
3. A stretched cue leaves the revolve and the wagon exactly where mine did. The speeds as they're printed do so to within 0.0005 deg and 0.5 mm.
4. Any time within a cue belongs to exactly one of its segments, and looking it up finds that one.
5. A cue's segments add up to its length.
6. My cues are stretched no more than they have to be, and not at all if they're within the limits. If some allowed stretching keeps every limit, the clearance included and at the printed speeds too, I get a plan that adds no more time than that.
7. With `--only`, the other cue is never stretched.
8. No plan brings any part of the wagon more than 1 mm inside the clearance, at any moment, at the exact speeds or the printed ones.
9. No cue is stretched beyond the stretch limit. If none is given, that's 500% with scenery, and there's none without.
10. With `wagon follows revolve`, the wagon's cue starts with the revolve at the same angle as in my sheet, at the exact speeds. Without that line, both cues start when I entered them.
11. With `wagon follows revolve`, if the wagon sets off after a wait with the revolve at another printed angle than in my sheet, the proposal says so.
12. If a pair's exact speeds keep the clearance, rounding them never costs that pair on account of the scenery, so long as twelve figures keep it within the other limits and on its positions.

## Other rules
- The revolve has no set size, so a wagon that runs off its edge isn't noticed.
- A wait inside a cue is stretched with the rest of it.
- The plan doesn't remark on a following wagon that keeps its start because its cue starts first.
- "As planned" gives the peaks and the gaps of the exact speeds, and not of the printed ones.
- From 1000% up, stretches have three significant figures: 1000%, 1010% and so on.
- Of two plans that add the same time, the one that stretches the revolve less is offered.
- The timeline calls a hold at rest a "wait".
- Stretched times are printed exactly, so they may have hundredths of a millisecond.
- Printed speeds are rounded to the nearest, a half away from zero, and keep at least three decimals. A timeline has the fewest figures, from five to twelve, that keep it within the limits, clear of the scenery and on its positions. If none do, but twelve fail only on the clearance, it has twelve. Otherwise that pair of stretches is passed over. Twelve keep it on its positions for 100,000,000 deg or m of travel.
- The printed speeds are held to the clearance itself, and only that last resort of twelve figures uses the 1 mm of rule 8. So a stretched wagon that parks exactly at the clearance may get speeds of ten figures or so.
- A pair of stretches may also be passed over if it's seen to break a limit between two samples.
- The timeline calls a ramp a hold if its two printed speeds are equal.
- A move that's exactly at a limit is within it. Speeds, accelerations and gaps are compared to nine decimals.
- Peaks and their percentages are printed rounded up. "Worst" is the peak that's the greater share of its limit, or speed in a tie.
- Of samples that tie for a peak, the earliest is named, and then the front before the rear and the left before the right.
- A gap's time is when the wagon first comes that near, going by the gap before it's rounded down. Two passes tie if their gaps are within about 0.00001 mm.
- Without a plan, the entered move's peaks and gaps are printed, and no timeline.
- A sheet has one speed limit, one acceleration limit, one size and one cue for each drive, and at most one of each other limit and of `wagon follows revolve`, in any order. Steps belong to the cue above them, whatever lies between. Only one mistake is reported: the first line that can't be read, or else a missing line, an unfinished cue or a move that's too large for scenery.
- A mistaken line that begins `wagon follows` is told that line's form. Any other mistaken `wagon` line is told all three forms: the size, the cue and `wagon follows revolve`.
- Names of scenery that differ only in case are different names.
- If `--only` is given twice, the last one counts.
- Lines end with LF or CR LF. A comment is refused if it has text after any other kind of line break, since that text may look like a line of its own.
- So that the arithmetic stays exact, a cue's start and its length are each entered as at most 1,000,000,000 ms, other numbers are within ±1,000,000, and a stretch is at most 1,000,000,000%.
