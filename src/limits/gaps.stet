// Measures how near the wagon comes to a piece of scenery.
//
// No fixed number of samples would do here, since one step may hold many turns. So a phase is
// halved again and again, but only where the wagon could still be nearer than it's been seen to be.
pub module

part proofs/gaps

import motion/floor { Vector }
import motion/move { Deck, Move, Phase }
import motion/shapes { Line }
import motion/sweep { Place, bound_on_gap, place_after }
import profiles/cue { Ticks, seconds, ticks_per_ms, units }
import profiles/profile { travel_per_unit }
import ./limits { Limit, Piece, Reading, as_reading, reading }

// The work of measuring grows with a move's size, and so does the noise of floats.
pub table Excess | message: Str {
  turns          | "the revolve travels over 100 turns"
  travel         | "the wagon travels over 100 m"
  reach          | "a corner of the wagon gets over 100 m from the centre"
}

// Returns why the move is too large for its gaps to be measured. Stretching changes none of this.
pub fn excess_of(move: Move) -> Excess? {
  if move.revolve.profile.distance() > 100 * 360 * travel_per_unit { return :turns }
  if move.wagon.profile.distance() > 100 * travel_per_unit { return :travel }

  outer_end = units(move.wagon.farthest()) + move.deck.length / 2.0
  if reading(Vector { x: outer_end, y: move.deck.width / 2.0 }) > 100e9 { return :reach }
  none
}

// A gap is measured at most this many metres too long. That's far finer than a stage needs, so that
// the nearest moment is placed well even where the gap barely changes. It has to stay above the
// noise of floats on the farthest scenery, about 1e-9, or the halving wouldn't end.
const precision = 1e-8

type Metres = F64 where it >= 0.0

// The gap, this many seconds into one of the phases.
data Approach { phase: Size, seconds: F64, metres: Metres }

// The last tick at or before it.
fn Approach.time(self, phases: [Phase]) -> Ticks {
  ticks = (@seconds * F64(1000 * ticks_per_ms)).to_int() else panic("a phase's length is finite")
  phases[@phase].start + ticks
}

// A part of one of the phases, in which the gap is never under `bound`.
data Span { phase: Size, from: Place, to: Place, bound: Metres }

fn span_between(phases: [Phase], phase: Size, from: Place, to: Place, line: Line) -> Span {
  Span { phase, from, to, bound: max(bound_on_gap(phases[phase], from, to, line), 0.0) }
}

fn whole_phase(phases: [Phase], phase: Size, deck: Deck, line: Line) -> Span {
  claim is_span_of(result, phases, deck, line) and result.phase == phase
  claim every elapsed: F64 {
    if is_moment(phases, phase, elapsed) { result.holds(phase, elapsed) }
  }

  whole = phases[phase]
  end = place_after(whole, deck, seconds(whole.end - whole.start))
  span_between(phases, phase, place_after(whole, deck, 0.0), end, line)
}

fn Span.halves(self, phases: [Phase], deck: Deck, line: Line) -> (Span, Span) {
  proved require is_span_of(self, phases, deck, line)
  claim is_span_of(result.0, phases, deck, line) and is_span_of(result.1, phases, deck, line)
  claim result.0.phase == @phase and result.1.phase == @phase
  claim result.0.from.seconds == @from.seconds and result.1.to.seconds == @to.seconds
  claim result.0.to.seconds == result.1.from.seconds

  halfway = (@from.seconds + @to.seconds) / 2.0
  if not (@from.seconds < halfway < @to.seconds) {
    panic("a bound closes in before floats run out")
  }

  middle = place_after(phases[@phase], deck, halfway)
  (
    span_between(phases, @phase, @from, middle, line),
    span_between(phases, @phase, middle, @to, line),
  )
}

fn Span.first(self, line: Line) -> Approach {
  Approach { phase: @phase, seconds: @from.seconds, metres: @from.wagon.distance_to(line) }
}

fn Span.last(self, line: Line) -> Approach {
  Approach { phase: @phase, seconds: @to.seconds, metres: @to.wagon.distance_to(line) }
}

fn is_more_promising(a: Span, b: Span) -> Bool { a.bound < b.bound }

fn enqueue(edit open: Heap<Span>, span: Span) {
  proved require is_heap(open.items(), is_more_promising)
  claim is_heap(open.items(), is_more_promising)
  claim every waiting in open.items() {
    identical(waiting, span) or any before in (old open).items() { identical(before, waiting) }
  }

  claim every phase: Int {
    every elapsed: F64 {
      if span.holds(phase, elapsed) or is_open((old open).items(), phase, elapsed) {
        is_open(open.items(), phase, elapsed)
      }
    }
  }

  open.push(span, is_more_promising)
}

fn dequeue(edit open: Heap<Span>) -> Span? {
  proved require is_heap(open.items(), is_more_promising)
  claim is_heap(open.items(), is_more_promising)
  claim if result is none { (old open).items().size == 0 }
  claim every waiting in open.items() {
    any before in (old open).items() { identical(before, waiting) }
  }

  claim if result is some(span) {
    identical(span, (old open).items()[0])
      and every before in (old open).items() { before.bound >= span.bound }
  }

  claim if result is some(span) {
    every before in (old open).items() {
      identical(before, span) or any waiting in open.items() { identical(before, waiting) }
    }
  }

  open.pop(is_more_promising)
}

fn nearer(a: Approach, b: Approach) -> Approach {
  if b.metres < a.metres { b } else { a }
}

// Every moment of the move is in a span whose bound is within `precision` of `metres`, or above
// it.
spec fn is_searched(phases: [Phase], deck: Deck, line: Line, metres: F64) -> Bool {
  every phase in 0..phases.size {
    every elapsed: F64 {
      if is_moment(phases, phase, elapsed) {
        is_settled(phases, phase, elapsed, deck, line, metres)
      }
    }
  }
}

// Returns the nearest approach, unless the wagon keeps `enough` metres away. Then any will do.
fn nearest(phases: [Phase], deck: Deck, line: Line, enough: Metres) -> Approach {
  claim is_approach_of(result, phases, deck, line)
  claim is_searched(phases, deck, line, min(result.metres, enough))

  var best = whole_phase(phases, 0, deck, line).first(line), open = Heap<Span>()
  for phase in 0..phases.size {
    invariant covers(open.items(), phases, phase)

    span = whole_phase(phases, phase, deck, line)
    best = nearer(best, span.last(line))
    enqueue(edit open, span)
  }

  while dequeue(edit open) is some(span) {
    invariant every waiting in open.items() { is_span_of(waiting, phases, deck, line) }
    invariant covers(open.items(), phases, phases.size)

    prove every phase in 0..phases.size {
      every elapsed: F64 {
        if is_moment(phases, phase, elapsed) {
          span.holds(phase, elapsed) or is_open(open.items(), phase, elapsed)
        }
      }
    }

    prove every waiting in open.items() { waiting.bound >= span.bound }
    if span.bound >= min(best.metres, enough) - precision { break }
    (early, late) = span.halves(phases, deck, line)
    prove every phase: Int {
      every elapsed: F64 {
        if span.holds(phase, elapsed) { early.holds(phase, elapsed) or late.holds(phase, elapsed) }
      }
    }

    best = nearer(best, early.last(line))
    enqueue(edit open, early)
    enqueue(edit open, late)
  }

  best
}

// Returns the earliest approach that ties with `best`.
fn first_as_near(phases: [Phase], deck: Deck, line: Line, best: Approach) -> Approach {
  for phase in 0..=best.phase {
    var pending: List<Span> = [whole_phase(phases, phase, deck, line)]
    while pending.pop() is some(span) {
      invariant every waiting in pending { is_span_of(waiting, phases, deck, line) }

      // The two levels differ, so that a gap which stays at one of them isn't halved for ever.
      start = span.first(line)
      if start.metres <= best.metres + 2.0 * precision { return start }
      if span.bound > best.metres + precision { continue }

      (early, late) = span.halves(phases, deck, line)
      pending.push(late)
      pending.push(early)
    }
  }

  best
}

fn metres_at(phase: Phase, time: Ticks, deck: Deck, line: Line) -> F64 {
  place_after(phase, deck, seconds(time - phase.start)).wagon.distance_to(line)
}

// A tie begins a few ticks before the gap stops closing. Those decide how the time is rounded when,
// say, the wagon comes to rest at exactly 14050 ms.
fn end_of_closing(phase: Phase, from: Ticks, deck: Deck, line: Line) -> Ticks {
  for time in from..phase.end {
    if metres_at(phase, time + 1, deck, line) >= metres_at(phase, time, deck, line) { return time }
  }

  phase.end
}

// The least distance between the wagon and a piece, and when it's first that small.
pub data Gap { reading: Reading, time: Ticks }

fn gap_reading(metres: F64) -> Reading { (metres * 1e9).round() }

pub fn Gap.is_too_close(self, piece: Piece) -> Bool { @reading < as_reading(piece.clearance) }

// How many metres inside a piece's clearance a move may come.
pub type Leeway = F64 where 0.0 <= it < 0.001

// The claims speak of clearance in two ways. This is the fact itself, and a check never refuses a
// move that has it: at every moment, the gap is at least the clearance to nine decimals, or is
// within the leeway.
pub spec fn is_clear_of(phases: [Phase], deck: Deck, piece: Piece, leeway: Leeway) -> Bool {
  opaque
  every approach: Approach {
    if is_approach_of(approach, phases, deck, piece.line()) {
      (approach.metres * 1e9).round() >= F64(piece.clearance * 1_000_000)
        or leeway > 0.0 and approach.metres >= F64(piece.clearance) / 1000.0 - leeway
    }
  }
}

// And this is what a check has shown of a move that it accepts: every moment is in a span whose
// bound is inside the clearance by no more than the leeway, or by about 0.001 mm if there's none.
pub spec fn is_shown_clear_of(phases: [Phase], deck: Deck, piece: Piece, leeway: Leeway) -> Bool {
  opaque
  is_searched(phases, deck, piece.line(), F64(piece.clearance) / 1000.0 - max(leeway, 1e-6))
}

pub fn measure_gap(phases: [Phase], deck: Deck, piece: Piece) -> Gap {
  require phases.size > 0

  // It's the gap at some moment, so it's never too short, and no moment was left out.
  claim any approach: Approach {
    is_approach_of(approach, phases, deck, piece.line())
      and result.reading == (approach.metres * 1e9).round()
      and is_searched(phases, deck, piece.line(), approach.metres)
  }

  claim if is_clear_of(phases, deck, piece, leeway: 0.0) { not result.is_too_close(piece) }
  claim if not result.is_too_close(piece) { is_shown_clear_of(phases, deck, piece, leeway: 0.0) }

  line = piece.line()
  best = nearest(phases, deck, line, enough: F64.infinity())
  proof nearest_decides(best, F64.infinity(), phases, deck, piece, leeway: 0.0)
  first = first_as_near(phases, deck, line, best)
  time = end_of_closing(phases[first.phase], first.time(phases), deck, line)
  Gap { reading: gap_reading(best.metres), time }
}

// There's one for each piece, in the same order.
pub fn measure_gaps(phases: [Phase], deck: Deck, scenery: [Piece]) -> List<Gap> {
  require phases.size > 0
  claim result.size == scenery.size
  claim every i, piece in scenery {
    if is_clear_of(phases, deck, piece, leeway: 0.0) { not result[i].is_too_close(piece) }
  }

  claim every i, piece in scenery {
    if not result[i].is_too_close(piece) { is_shown_clear_of(phases, deck, piece, leeway: 0.0) }
  }

  scenery.map(piece => measure_gap(phases, deck, piece))
}

// The wagon is inside the clearance of the piece with this index, at about this time.
pub data TooClose { piece: Size, time: Ticks }

// Takes the gaps that `measure_gaps` gave for this scenery.
pub fn first_too_close(gaps: [Gap], scenery: [Piece]) -> TooClose? {
  require gaps.size == scenery.size
  claim (result is none) == every i, piece in scenery { not gaps[i].is_too_close(piece) }

  for index, piece in scenery {
    if gaps[index].is_too_close(piece) { return TooClose { piece: index, time: gaps[index].time } }
  }

  none
}

// This is quicker than measuring, since it doesn't ask how far outside its clearance a piece is.
pub fn find_too_close(
  phases: [Phase],
  deck: Deck,
  scenery: [Piece],
  leeway: Leeway = 0.0,
) -> TooClose? {
  require phases.size > 0
  claim if every piece in scenery { is_clear_of(phases, deck, piece, leeway) } { result is none }
  claim if result is none {
    every piece in scenery { is_shown_clear_of(phases, deck, piece, leeway) }
  }

  for index, piece in scenery {
    enough = F64(piece.clearance) / 1000.0 - leeway
    best = nearest(phases, deck, piece.line(), enough)
    proof nearest_decides(best, enough, phases, deck, piece, leeway)
    gap = Gap { reading: gap_reading(best.metres), time: best.time(phases) }
    is_excused = leeway > 0.0 and best.metres >= enough
    if gap.is_too_close(piece) and not is_excused {
      return TooClose { piece: index, time: gap.time }
    }
  }

  none
}

// Checks a single moment of the move.
pub fn is_clear_at(move: Move, time: Ticks, piece: Piece) -> Bool {
  metres = metres_at(move.phase_from(time), time, move.deck, piece.line())
  not Gap { reading: gap_reading(metres), time }.is_too_close(piece)
}
