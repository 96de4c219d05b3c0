# Notes

## Open questions
- **Does the track turn with the revolve?** "Along the revolve's radius" is taken to mean that it's cut into the revolve, through its centre. The revolve's size isn't entered, so a wagon that runs off its edge isn't noticed.
- **What is "the least stretching of either cue"?** It's taken to be the least time added to the two cues together, so one may be stretched, or both. `--only` keeps the stretch to one cue.
- **May a cue begin or end in motion?** It's taken that it may not: a motion that "ends" somewhere is at rest there.

## Rules that must always hold
1. No plan is offered in which a corner of the wagon, at any sampled moment, moves or accelerates faster over the floor than the limits allow.
2. A stretched cue never starts earlier than the one that I entered.
3. A stretched cue leaves the revolve and the wagon exactly where mine did.
4. Any time within a cue belongs to exactly one of its segments, and looking it up finds that one.
5. A cue's segments add up to its length.
6. My cues are stretched no more than they have to be, and not at all if they're within the limits.
