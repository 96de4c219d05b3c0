// Finds the stretches that bring a move within its limits and add the least time to its cues.
//
// Stretching one cue changes which parts of the two overlap, so more stretch can make a move worse.
// That rules out bisection: every pair of stretches is tried, in order of the time that it adds.
pub module

import motion/move { Drive, Move }
import profiles/cue { Stretch, Ticks, unstretched }
import ./gaps { TooClose, is_clear_at }
import ./limits { Limits, as_reading }
import ./peaks { Peak, Peaks, is_within_at }
import ./plan { OverLimit, Plan, Stretches, is_clear, is_within, stretch_move }

// Stretches have three significant figures: 100%, 101% … 999%, 1000%, 1010% and so on.
pub spec fn has_three_figures(stretch: Int) -> Bool {
  opaque
  stretch < 1000
    or stretch < 10_000 and stretch % 10 == 0
    or stretch < 100_000 and stretch % 100 == 0
    or stretch < 1_000_000 and stretch % 1000 == 0
    or stretch < 10_000_000 and stretch % 10_000 == 0
    or stretch < 100_000_000 and stretch % 100_000 == 0
    or stretch % 1_000_000 == 0
}

// A cue may have this stretch, if it may be stretched at all.
spec fn is_on_offer(stretch: Int, limits: Limits) -> Bool {
  has_three_figures(stretch) and if limits.stretch is some(most) { stretch <= most }
}

fn next_stretch(stretch: Stretch, limits: Limits) -> Stretch? {
  proved require has_three_figures(stretch)
  claim if result is some(next) { stretch < next and is_on_offer(next, limits) }
  claim every other: Stretch {
    if stretch < other and is_on_offer(other, limits) { result is some(next) and next <= other }
  }

  var step = 1
  while stretch / step >= 1000 {
    invariant step is 1 | 10 | 100 | 1000 | 10_000 | 100_000 | 1_000_000 | 10_000_000
    invariant step == 1 or stretch >= 100 * step

    step *= 10
  }

  if limits.stretch is some(most) and stretch + step > most { return none }
  Stretch.of(stretch + step)
}

data Candidate { added: Ticks, stretches: Stretches }

// The time that these stretches add to the two cues together.
pub spec fn added_time(move: Move, stretches: Stretches) -> Int {
  opaque
  move.revolve.profile.length * (stretches.revolve - 100)
    + move.wagon.profile.length * (stretches.wagon - 100)
}

fn candidate(move: Move, stretches: Stretches) -> Candidate {
  claim result.stretches == stretches and result.added == added_time(move, stretches)

  added = move.revolve.profile.length * (stretches.revolve - unstretched)
    + move.wagon.profile.length * (stretches.wagon - unstretched)
  Candidate { added, stretches }
}

// Of two that add the same time, the one that stretches the revolve less comes first.
fn comes_before(a: Candidate, b: Candidate) -> Bool {
  (a.added, a.stretches.revolve) < (b.added, b.stretches.revolve)
}

// A point in one cue at which an earlier candidate broke a limit. The next one very likely breaks
// it there too, and one sample is then enough to reject it. `piece` is the index of the scenery
// that was too close, or none if a corner was over a limit.
data Suspect { drive: Drive, elapsed: Ticks, length: Ticks, piece: Size? }
  where 0 <= elapsed < length

fn Suspect.time_in(self, move: Move) -> Ticks {
  claim move.start() <= result < move.end()

  cue = move.cue(@drive)
  cue.start() + Int(i128(@elapsed) * cue.length() / @length)
}

fn Suspect.is_guilty(self, move: Move, limits: Limits) -> Bool {
  claim if is_always_within(move, limits) { not result }

  time = @time_in(move)
  match @piece {
    some(index) => not is_clear_at(move, time, limits.scenery[index])
    none => not is_within_at(move, time, limits)
  }
}

// The most recently useful comes first. How many are kept affects only the search's speed.
type Suspects { recent: List<Suspect> = [] }
const suspects_kept = 32

// No corner is over a limit at any tick of the move, and no piece is too close, whether or not the
// full check samples it.
pub spec fn is_always_within(move: Move, limits: Limits) -> Bool {
  opaque
  every time in move.start()..move.end() {
    is_within_at(move, time, limits)
      and every piece in limits.scenery { is_clear_at(move, time, piece) }
  }
}

fn Suspects.convict(edit self, move: Move, limits: Limits) -> Bool {
  claim if is_always_within(move, limits) { not result }

  found = @recent.find_where(suspect => suspect.is_guilty(move, limits)) else return false
  @recent.insert(0, @recent.remove(found))
  true
}

fn Suspects.add(edit self, move: Move, time: Ticks, piece: Size?) {
  for drive in Drive.all {
    cue = move.cue(drive)
    if cue.start() <= time < cue.end() {
      @recent.insert(0, Suspect { drive, elapsed: time - cue.start(), length: cue.length(), piece })
    }
  }

  @recent.truncate(suspects_kept)
}

fn Suspects.add_peak(edit self, move: Move, peak: Peak) {
  @add(move, min(peak.time, peak.phase.end - 1), none)  // A phase's end belongs to the next one.
}

fn Suspects.add_piece(edit self, move: Move, close: TooClose) {
  // The wagon is often nearest where a cue leaves it, and a cue's end isn't one of its ticks.
  @add(move, max(close.time - 1, move.start()), close.piece)
}

fn Suspects.learn(edit self, move: Move, peaks: Peaks, limits: Limits) {
  if peaks.speed.reading > as_reading(limits.speed) { @add_peak(move, peaks.speed) }
  if peaks.acceleration.reading > as_reading(limits.acceleration) {
    @add_peak(move, peaks.acceleration)
  }
}

// These stretches give a plan, and one that's within the limits between its samples too.
pub spec fn would_do(entered: Move, stretches: Stretches, limits: Limits) -> Bool {
  opaque
  Plan.new(entered, stretches, limits) returns _
    and is_always_within(stretch_move(entered, stretches), limits)
}

// Tries the suspects before the checks that a plan has to pass.
fn attempt(entered: Move, stretches: Stretches, limits: Limits, edit suspects: Suspects) -> Plan? {
  claim if result is some(plan) {
    identical(plan.entered, entered) and plan.limits == limits and plan.stretches() == stretches
  }

  claim if old suspects.recent.is_empty()
      and stretches == Stretches {}
      and is_within(stretch_move(entered, stretches), limits)
      and is_clear(stretch_move(entered, stretches), limits) {
    result is not none
  }

  claim if would_do(entered, stretches, limits) { result is not none }

  move = stretch_move(entered, stretches)
  if suspects.convict(move, limits) { return none }

  Plan(entered, stretches, limits) catch refusal {
    if refusal is OverLimit(over) { suspects.learn(move, over.peaks, limits) }
    if refusal is TooClose(close) { suspects.add_piece(move, close) }
    return none
  }
}

spec fn is_allowed(stretches: Stretches, limits: Limits, stretchable: [Drive]) -> Bool {
  (stretches.revolve == unstretched or stretchable.has(:revolve))
    and (stretches.wagon == unstretched or stretchable.has(:wagon))
    and is_on_offer(stretches.revolve, limits)
    and is_on_offer(stretches.wagon, limits)
}

// `a` adds less time than `b`, or the same time with no more stretch of the revolve.
spec fn is_no_worse(move: Move, a: Stretches, b: Stretches) -> Bool {
  added_time(move, a) < added_time(move, b)
    or added_time(move, a) == added_time(move, b) and a.revolve <= b.revolve
}

// The search comes to `later` by way of `earlier`.
spec fn leads_to(earlier: Stretches, later: Stretches) -> Bool {
  earlier.revolve == later.revolve and earlier.wagon <= later.wagon
    or earlier.wagon == unstretched and earlier.revolve <= later.revolve
}

spec fn is_pending(stretches: Stretches, queue: [Candidate]) -> Bool {
  any waiting in queue { leads_to(waiting.stretches, stretches) }
}

proof fn later_is_no_better(move: Move, earlier: Stretches, later: Stretches) {
  about added_time(move, earlier), added_time(move, later)
  claim if leads_to(earlier, later) { added_time(move, earlier) <= added_time(move, later) }
}

fn enqueue(edit queue: Heap<Candidate>, move: Move, stretches: Stretches) {
  claim every other: Stretches {
    if leads_to(stretches, other) or is_pending(other, (old queue).items()) {
      is_pending(other, queue.items())
    }
  }

  queue.push(candidate(move, stretches), comes_before)
}

// As it was entered, the move is within the limits and clear of the scenery.
spec fn needs_no_stretch(entered: Move, limits: Limits) -> Bool {
  is_within(stretch_move(entered, Stretches {}), limits)
    and is_clear(stretch_move(entered, Stretches {}), limits)
}

// Returns none if no allowed stretch of the `stretchable` cues is enough.
pub fn least_stretch(entered: Move, limits: Limits, stretchable: [Drive]) -> Plan? {
  claim if result is some(plan) { identical(plan.entered, entered) and plan.limits == limits }

  // A cue that mayn't be stretched isn't, and neither is stretched beyond the stretch limit.
  claim if result is some(plan) { is_allowed(plan.stretches(), limits, stretchable) }

  // Nor is a move that's within the limits as it is.
  claim if needs_no_stretch(entered, limits) {
    result is some(plan) and not plan.planned.is_stretched()
  }

  // If any stretches would do, there's a plan, and none of them is better than its own.
  claim every other: Stretches {
    if is_allowed(other, limits, stretchable) and would_do(entered, other, limits) {
      result is some(plan) and is_no_worse(entered, plan.stretches(), other)
    }
  }

  var queue = Heap<Candidate>(), suspects = Suspects {}
  enqueue(edit queue, entered, Stretches {})
  while queue.pop(comes_before) is some(next) {
    invariant is_heap(queue.items(), comes_before)
    invariant every waiting in queue.items() {
      is_allowed(waiting.stretches, limits, stretchable)
        and waiting.added == added_time(entered, waiting.stretches)
    }

    // No pair that would do is passed over: it's in the queue, or follows from one that is.
    invariant every other: Stretches {
      if is_allowed(other, limits, stretchable) and would_do(entered, other, limits) {
        is_pending(other, queue.items())
      }
    }

    // A move that's within the limits gets no further than the first candidate.
    invariant if needs_no_stretch(entered, limits) {
      suspects.recent.is_empty()
        and queue.items().size == 1
        and queue.items()[0].stretches == Stretches {}
    }

    stretches = next.stretches
    if attempt(entered, stretches, limits, edit suspects) is some(plan) { return plan }

    // Each pair is reached just once: by the revolve's stretch first, and then by the wagon's.
    if stretchable.has(:wagon) and next_stretch(stretches.wagon, limits) is some(wagon) {
      enqueue(edit queue, entered, Stretches { ..stretches, wagon })
    }

    if stretchable.has(:revolve)
        and stretches.wagon == unstretched
        and next_stretch(stretches.revolve, limits) is some(revolve) {
      enqueue(edit queue, entered, Stretches { revolve })
    }
  }

  none
}
