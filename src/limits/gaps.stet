// Measures how near the wagon comes to a piece of scenery.
//
// No fixed number of samples would do here, since one step may hold many turns. So a phase is
// halved again and again, but only where the wagon could still be nearer than it's been seen to be.
pub module

import motion/floor { Vector }
import motion/move { Deck, Move, Phase }
import motion/shapes { Line }
import motion/sweep { Place, bound_on_gap, place_after }
import profiles/cue { Ticks, seconds, ticks_per_ms, units }
import profiles/profile { Thousandths, travel_per_unit }
import ./peaks { Limit, Reading, as_reading, reading }

// A point on the floor, in millimetres.
pub data Spot { x: Thousandths, y: Thousandths }

// The wagon has to keep `clearance` millimetres from the line between the two spots.
pub data Piece { name: Text, from: Spot, to: Spot, clearance: Limit }

fn Spot.in_metres(self) -> Vector { Vector { x: F64(@x), y: F64(@y) } / 1000.0 }

fn Piece.line(self) -> Line { Line { from: @from.in_metres(), to: @to.in_metres() } }

// The work of measuring grows with a move's size, and so does the noise of floats.
pub table Excess | message: Str {
  turns          | "the revolve travels over 100 turns"
  travel         | "the wagon travels over 100 m"
  reach          | "a corner of the wagon gets over 100 m from the centre"
}

// Returns why the move is too large for its gaps to be measured. Stretching changes none of this.
pub fn excess_of(move: Move) -> Excess? {
  if move.revolve.profile.distance() > 100 * 360 * travel_per_unit { return :turns }
  if move.wagon.profile.distance() > 100 * travel_per_unit { return :travel }

  outer_end = units(move.wagon.farthest()) + move.deck.length / 2.0
  if reading(Vector { x: outer_end, y: move.deck.width / 2.0 }) > 100e9 { return :reach }
  none
}

// A gap is measured at most this many metres too long. That's far finer than a stage needs, so that
// the nearest moment is placed well even where the gap barely changes. It has to stay above the
// noise of floats on the farthest scenery, about 1e-9, or the halving wouldn't end.
const precision = 1e-8

// The gap, in metres, this many seconds into one of the phases.
data Approach { phase: Size, seconds: F64, metres: F64 }

fn approach(phase: Size, place: Place, line: Line) -> Approach {
  Approach { phase, seconds: place.seconds, metres: place.wagon.distance_to(line) }
}

// The last tick at or before it.
fn Approach.time(self, phases: [Phase]) -> Ticks {
  ticks = (@seconds * F64(1000 * ticks_per_ms)).to_int() else panic("a phase's length is finite")
  phases[@phase].start + ticks
}

// A part of one of the phases, in which the gap is never under `bound`.
data Span { phase: Size, from: Place, to: Place, bound: F64 }

fn span_between(phases: [Phase], phase: Size, from: Place, to: Place, line: Line) -> Span {
  Span { phase, from, to, bound: max(bound_on_gap(phases[phase], from, to, line), 0.0) }
}

fn whole_phase(phases: [Phase], phase: Size, deck: Deck, line: Line) -> Span {
  whole = phases[phase]
  end = place_after(whole, deck, seconds(whole.end - whole.start))
  span_between(phases, phase, place_after(whole, deck, 0.0), end, line)
}

// Returns none if no float lies between its ends.
fn Span.halves(self, phases: [Phase], deck: Deck, line: Line) -> (Span, Span)? {
  halfway = (@from.seconds + @to.seconds) / 2.0
  if not (@from.seconds < halfway < @to.seconds) { return none }

  middle = place_after(phases[@phase], deck, halfway)
  (
    span_between(phases, @phase, @from, middle, line),
    span_between(phases, @phase, middle, @to, line),
  )
}

fn is_more_promising(a: Span, b: Span) -> Bool { a.bound < b.bound }

fn nearer(a: Approach, b: Approach) -> Approach {
  if b.metres < a.metres { b } else { a }
}

// Returns the nearest approach, unless the wagon keeps `enough` metres away. Then any will do.
fn nearest(phases: [Phase], deck: Deck, line: Line, enough: F64) -> Approach {
  var best = approach(0, place_after(phases[0], deck, 0.0), line), open = Heap<Span>()
  for phase in 0..phases.size {
    span = whole_phase(phases, phase, deck, line)
    best = nearer(best, approach(phase, span.to, line))
    if span.bound < min(best.metres, enough) - precision { open.push(span, is_more_promising) }
  }

  while open.pop(is_more_promising) is some(span) {
    if span.bound >= min(best.metres, enough) - precision { break }
    (early, late) = span.halves(phases, deck, line) else continue
    best = nearer(best, approach(span.phase, early.to, line))
    open.push(early, is_more_promising)
    open.push(late, is_more_promising)
  }

  best
}

// Returns the earliest approach that ties with `best`.
fn first_as_near(phases: [Phase], deck: Deck, line: Line, best: Approach) -> Approach {
  for phase in 0..=best.phase {
    var pending: List<Span> = [whole_phase(phases, phase, deck, line)]
    while pending.pop() is some(span) {
      // The two levels differ, so that a gap which stays at one of them isn't halved for ever.
      start = approach(phase, span.from, line)
      if start.metres <= best.metres + 2.0 * precision { return start }
      if span.bound > best.metres + precision { continue }

      (early, late) = span.halves(phases, deck, line) else continue
      pending.push(late)
      pending.push(early)
    }
  }

  best
}

fn metres_at(phase: Phase, time: Ticks, deck: Deck, line: Line) -> F64 {
  place_after(phase, deck, seconds(time - phase.start)).wagon.distance_to(line)
}

// A tie begins a few ticks before the gap stops closing. Those decide how the time is rounded when,
// say, the wagon comes to rest at exactly 14050 ms.
fn end_of_closing(phase: Phase, from: Ticks, deck: Deck, line: Line) -> Ticks {
  for time in from..phase.end {
    if metres_at(phase, time + 1, deck, line) >= metres_at(phase, time, deck, line) { return time }
  }

  phase.end
}

// The least distance between the wagon and a piece, and when it's first that small.
pub data Gap { reading: Reading, time: Ticks }

fn gap_reading(metres: F64) -> Reading { (metres * 1e9).round() }

pub fn Piece.is_too_close(self, gap: Gap) -> Bool { gap.reading < as_reading(@clearance) }

pub fn measure_gap(phases: [Phase], deck: Deck, piece: Piece) -> Gap {
  require phases.size > 0

  line = piece.line()
  best = nearest(phases, deck, line, enough: F64.infinity())
  first = first_as_near(phases, deck, line, best)
  time = end_of_closing(phases[first.phase], first.time(phases), deck, line)
  Gap { reading: gap_reading(best.metres), time }
}

// There's one for each piece, in the same order.
pub fn measure_gaps(phases: [Phase], deck: Deck, scenery: [Piece]) -> List<Gap> {
  require phases.size > 0

  scenery.map(piece => measure_gap(phases, deck, piece))
}

// The wagon is inside the clearance of the piece with this index, at about this time.
pub data TooClose { piece: Size, time: Ticks }

// Takes the gaps that `measure_gaps` gave for this scenery.
pub fn first_too_close(gaps: [Gap], scenery: [Piece]) -> TooClose? {
  for index, piece in scenery {
    if piece.is_too_close(gaps[index]) { return TooClose { piece: index, time: gaps[index].time } }
  }

  none
}

// This is quicker than measuring, since it doesn't ask how far outside its clearance a piece is.
pub fn find_too_close(phases: [Phase], deck: Deck, scenery: [Piece]) -> TooClose? {
  require phases.size > 0

  for index, piece in scenery {
    best = nearest(phases, deck, piece.line(), enough: F64(piece.clearance) / 1000.0)
    gap = Gap { reading: gap_reading(best.metres), time: best.time(phases) }
    if piece.is_too_close(gap) { return TooClose { piece: index, time: gap.time } }
  }

  none
}

// Checks a single moment of the move.
pub fn is_clear_at(move: Move, time: Ticks, piece: Piece) -> Bool {
  metres = metres_at(move.phase_from(time), time, move.deck, piece.line())
  not piece.is_too_close(Gap { reading: gap_reading(metres), time })
}
