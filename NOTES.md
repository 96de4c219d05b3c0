# Notes

## Rules that must always hold
A plan has two sets of speeds. The exact ones are the entered speeds divided by the stretch, and the printed ones are rounded for the timeline.

1. No plan is offered in which a corner of the wagon, at any sampled moment, moves or accelerates faster over the floor than the limits allow, at either set of speeds.
2. No plan brings any part of the wagon inside the clearance, at any moment, at either set of speeds. The one exception is that printed speeds of twelve figures may come up to 1 mm inside it.
3. A timeline has the fewest figures, from five to twelve, that keep rules 1, 2 and 4. If none do, that pair of stretches is passed over, even where twelve break only another limit and fewer only graze the clearance. Scenery alone never costs a pair whose exact speeds are clear of it.
4. A stretched cue leaves the revolve and the wagon exactly where mine did. The printed speeds do so to within 0.0005 deg and 0.5 mm.
5. No cue starts earlier than I entered it. With `wagon follows revolve`, the wagon's cue starts with the revolve at the same angle as in my sheet, at the exact speeds. Without that line, both cues start when I entered them.
6. With `wagon follows revolve`, if the wagon sets off after a wait with the revolve at another printed angle than in my sheet, the proposal says so.
7. My cues are stretched no more than they have to be, and not at all if they're within the limits. If some allowed stretching keeps every limit and the clearance, at both sets of speeds, I get a plan that adds no more time than that.
8. No cue is stretched beyond the stretch limit. If none is given, that's 500% with scenery, and there's none without. With `--only`, the other cue is never stretched.
9. A cue's segments add up to its length. Any time within a cue belongs to exactly one of them, and looking it up finds that one.

## Other rules
The sheet and the options:
- The revolve has no set size, so a wagon that runs off its edge isn't noticed.
- A sheet has one speed limit, one acceleration limit, one size and one cue for each drive, and at most one of each other limit and of `wagon follows revolve`, in any order. Steps belong to the cue above them, whatever lies between.
- Names of scenery that differ only in case are different names.
- Lines end with LF or CR LF, and a byte-order mark is ignored. A comment is refused if it has text after any other kind of line break, since that text may look like a line of its own.
- So that the arithmetic stays exact, a cue's start and its length are each entered as at most 1,000,000,000 ms, other numbers are within ±1,000,000, and a stretch is at most 1,000,000,000%.
- Only one mistake is reported: the first line that can't be read, or else a missing line, an unfinished cue or a move that's too large for scenery.
- A mistaken line that begins `wagon follows` is told that line's form. Any other mistaken `wagon` line is told all three forms: the size, the cue and `wagon follows revolve`.
- If `--only` is given twice, the last one counts.

The limits:
- A move that's exactly at a limit is within it. Speeds, accelerations and gaps are compared to nine decimals.
- A pair of stretches may be passed over if it's seen to break a limit between two samples.

The report:
- "As planned" gives the peaks and the gaps of the exact speeds, and not of the printed ones.
- Peaks and their percentages are printed rounded up. "Worst" is the peak that's the greater share of its limit, or speed in a tie.
- Of samples that tie for a peak, the earliest is named, and then the front before the rear and the left before the right.
- A gap's time goes by the gap before it's rounded down. Two passes tie if their gaps are within about 0.00001 mm.
- Stretched times are printed exactly, so they may have hundredths of a millisecond.
- Printed speeds are rounded to the nearest, a half away from zero, and keep at least three decimals. Twelve figures keep a drive on its positions for 100,000,000 deg or m of travel.
- The timeline calls a ramp a hold if its two printed speeds are equal, and calls a hold at rest a "wait".
