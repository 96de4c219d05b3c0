// Where the wagon stands at any moment of a phase, and how near it can come to a line on the floor
// between two such moments.
pub module

import profiles/cue { DriveState }
import ./floor { Vector }
import ./move { Deck, Phase }
import ./shapes { Line, Rectangle }

// The wagon, this many seconds into a phase.
pub data Place { seconds: F64, wagon: Rectangle }

fn speed_after(state: DriveState, seconds: F64) -> F64 {
  state.speed + state.acceleration * seconds
}

fn position_after(state: DriveState, seconds: F64) -> F64 {
  state.position + (state.speed + speed_after(state, seconds)) / 2.0 * seconds
}

pub fn place_after(phase: Phase, deck: Deck, seconds: F64) -> Place {
  // Whole turns come off first, since that's exact in degrees and not in radians.
  degrees = position_after(phase.revolve, seconds)
  angle = (degrees - 360.0 * (degrees / 360.0).round()).to_radians()
  forward = Vector { x: angle.cos(), y: angle.sin() }
  centre = forward * position_after(phase.wagon, seconds)
  half = Vector { x: deck.length / 2.0, y: deck.width / 2.0 }
  Place { seconds, wagon: Rectangle { centre, forward, half } }
}

// Returns a distance that the wagon doesn't come within, anywhere from one place to a later one. If
// the wagon overlaps the line at the first place, it means nothing.
pub fn bound_on_gap(phase: Phase, from: Place, to: Place, line: Line) -> F64 {
  ring = ring_swept(phase, from, to)
  max(bound_by_ring(ring, line), bound_by_chords(phase, from, to, ring, line))
}

// The wagon keeps between these distances from the revolve's centre, however far it turns.
data Ring { inner: F64, outer: F64 }

fn turns_back(wagon: DriveState, from: Place, to: Place) -> Bool {
  speed_after(wagon, from.seconds) * speed_after(wagon, to.seconds) < 0.0
}

fn ring_swept(phase: Phase, from: Place, to: Place) -> Ring {
  wagon = phase.wagon
  turn_at = if turns_back(wagon, from, to) { -wagon.speed / wagon.acceleration } else { to.seconds }
  first = position_after(wagon, from.seconds)
  turn = position_after(wagon, turn_at)
  last = position_after(wagon, to.seconds)
  (low, high) = (min(first, min(turn, last)), max(first, max(turn, last)))
  half = from.wagon.half
  Ring {
    inner: max(low, -high) - half.x,
    outer: Vector { x: max(high, -low) + half.x, y: half.y }.length(),
  }
}

// This settles many turns at once, for a line that's wholly outside the ring or inside it.
fn bound_by_ring(ring: Ring, line: Line) -> F64 {
  nearest = line.squared_distance_to(Vector { x: 0.0, y: 0.0 }).sqrt()
  farthest = max(line.from.length(), line.to.length())
  max(nearest - ring.outer, ring.inner - farthest)
}

fn top_speed(drive: DriveState, from: Place, to: Place) -> F64 {
  max(speed_after(drive, from.seconds).abs(), speed_after(drive, to.seconds).abs())
}

// The two are nearest at a corner of the wagon or at an end of the line. So this follows each
// corner over the floor, and each end as it's seen from the wagon. A point whose acceleration is
// at most a strays from the chord of its path by at most a·t²/8, in t seconds. The answer is
// therefore too short by an amount that falls with the square of the time between the places.
fn bound_by_chords(phase: Phase, from: Place, to: Place, ring: Ring, line: Line) -> F64 {
  stray = (to.seconds - from.seconds) * (to.seconds - from.seconds) / 8.0
  turn = top_speed(phase.revolve, from, to).to_radians()

  // The acceleration that turning gives a point, for each metre that it is from the centre.
  swing = phase.revolve.acceleration.abs().to_radians() + turn * turn

  // On a still revolve, a wagon that doesn't turn back keeps exactly to the chords.
  is_straight = swing == 0.0 and not turns_back(phase.wagon, from, to)
  push = if is_straight { 0.0 } else { phase.wagon.acceleration.abs() }

  coriolis = 2.0 * turn * top_speed(phase.wagon, from, to)
  corner_stray = (push + coriolis + ring.outer * swing) * stray

  var least = F64.infinity()
  target = line.as_rectangle()
  (from_corners, to_corners) = (from.wagon.corners(), to.wagon.corners())
  for i, corner in from_corners {
    least = min(least, target.distance_to(Line { from: corner, to: to_corners[i] }) - corner_stray)
  }

  for end in [line.from, line.to] {
    chord = Line { from: from.wagon.view_of(end), to: to.wagon.view_of(end) }
    least = min(least, from.wagon.distance_to_seen(chord) - (push + end.length() * swing) * stray)
  }

  least
}
