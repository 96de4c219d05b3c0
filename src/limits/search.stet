// Finds the stretches that bring a move within its limits and add the least time to its cues.
//
// Stretching one cue changes which parts of the two overlap, so more stretch can make a move worse.
// That rules out bisection: every pair of stretches is tried, in order of the time that it adds.
pub module

import motion/move { Drive, Move }
import profiles/cue { Stretch, Ticks, unstretched }
import ./peaks { Limits, Peak, Peaks, as_reading, check_roughly, is_within_at }
import ./plan { Plan, Stretches, is_within, stretch_move }

// Stretches have three significant figures: 100%, 101% … 999%, 1000%, 1010% and so on.
fn next_stretch(stretch: Stretch) -> Stretch? {
  var step = 1
  while stretch / step >= 1000 { step *= 10 }
  Stretch.of(stretch + step)
}

data Candidate { added: Ticks, stretches: Stretches }

fn candidate(move: Move, stretches: Stretches) -> Candidate {
  added = move.revolve.profile.length * (stretches.revolve - unstretched)
    + move.wagon.profile.length * (stretches.wagon - unstretched)
  Candidate { added, stretches }
}

// Of two that add the same time, the one that stretches the revolve less comes first.
fn comes_before(a: Candidate, b: Candidate) -> Bool {
  (a.added, a.stretches.revolve) < (b.added, b.stretches.revolve)
}

// A point in one cue at which an earlier candidate broke a limit. The next one very likely breaks
// it there too, and one sample is then enough to reject it.
data Suspect { drive: Drive, elapsed: Ticks, length: Ticks }

fn Suspect.time_in(self, move: Move) -> Ticks {
  cue = move.cue(@drive)
  cue.start() + Int(i128(@elapsed) * cue.length() / @length)
}

// The most recently useful comes first. How many are kept affects only the search's speed.
type Suspects { recent: List<Suspect> = [] }
const suspects_kept = 32

fn Suspects.convict(edit self, move: Move, limits: Limits) -> Bool {
  found = @recent.find_where(suspect => not is_within_at(move, suspect.time_in(move), limits))
    else return false
  @recent.insert(0, @recent.remove(found))
  true
}

fn Suspects.add(edit self, move: Move, peak: Peak) {
  time = min(peak.time, peak.phase.end - 1)  // A phase's end belongs to the next one.
  for drive in Drive.all {
    cue = move.cue(drive)
    if cue.start() <= time < cue.end() {
      @recent.insert(0, Suspect { drive, elapsed: time - cue.start(), length: cue.length() })
    }
  }

  @recent.truncate(suspects_kept)
}

fn Suspects.learn(edit self, move: Move, peaks: Peaks, limits: Limits) {
  if peaks.speed.reading > as_reading(limits.speed) { @add(move, peaks.speed) }
  if peaks.acceleration.reading > as_reading(limits.acceleration) { @add(move, peaks.acceleration) }
}

// Tries the cheap ways to reject a candidate before the full check.
fn attempt(entered: Move, stretches: Stretches, limits: Limits, edit suspects: Suspects) -> Plan? {
  claim if result is some(plan) {
    identical(plan.entered, entered) and plan.limits == limits and plan.stretches() == stretches
  }

  claim if old suspects.recent.is_empty()
      and stretches == Stretches {}
      and is_within(stretch_move(entered, stretches), limits) {
    result is not none
  }

  move = stretch_move(entered, stretches)
  if suspects.convict(move, limits) { return none }

  rough = check_roughly(move.phases(), move.deck, limits)
  if not rough.is_within {
    suspects.learn(move, rough.peaks, limits)
    return none
  }

  Plan(entered, stretches, limits) catch over {
    suspects.learn(move, over.peaks, limits)
    return none
  }
}

spec fn is_allowed(stretches: Stretches, stretchable: [Drive]) -> Bool {
  (stretches.revolve == unstretched or stretchable.has(:revolve))
    and (stretches.wagon == unstretched or stretchable.has(:wagon))
}

// Returns none if no stretch of the `stretchable` cues is enough.
pub fn least_stretch(entered: Move, limits: Limits, stretchable: [Drive]) -> Plan? {
  claim if result is some(plan) { identical(plan.entered, entered) and plan.limits == limits }

  // A cue that mayn't be stretched isn't.
  claim if result is some(plan) { is_allowed(plan.stretches(), stretchable) }

  // Nor is a move that's within the limits as it is.
  claim if is_within(stretch_move(entered, Stretches {}), limits) {
    result is some(plan) and not plan.planned.is_stretched()
  }

  var queue = Heap<Candidate>(), suspects = Suspects {}
  queue.push(candidate(entered, Stretches {}), comes_before)
  while queue.pop(comes_before) is some(next) {
    invariant every waiting in queue.items() { is_allowed(waiting.stretches, stretchable) }
    invariant if is_within(stretch_move(entered, Stretches {}), limits) {
      suspects.recent.is_empty()
        and queue.items().size == 1
        and queue.items()[0].stretches == Stretches {}
    }

    stretches = next.stretches
    if attempt(entered, stretches, limits, edit suspects) is some(plan) { return plan }

    // Each pair is reached just once: by the revolve's stretch first, and then by the wagon's.
    if stretchable.has(:wagon) and next_stretch(stretches.wagon) is some(wagon) {
      queue.push(candidate(entered, Stretches { ..stretches, wagon }), comes_before)
    }

    if stretchable.has(:revolve)
        and stretches.wagon == unstretched
        and next_stretch(stretches.revolve) is some(revolve) {
      queue.push(candidate(entered, Stretches { revolve }), comes_before)
    }
  }

  none
}
