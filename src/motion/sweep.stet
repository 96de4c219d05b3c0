// Where the wagon stands at any moment of a phase, and how near it can come to a line on the floor
// between two such moments.
pub module

import profiles/cue { DriveState }
import ./floor { Vector }
import ./move { Deck, Phase }
import ./shapes { Line, Rectangle }

// The wagon, this many seconds into a phase.
pub data Place { seconds: F64, wagon: Rectangle }

fn speed_after(state: DriveState, seconds: F64) -> F64 {
  state.speed + state.acceleration * seconds
}

fn position_after(state: DriveState, seconds: F64) -> F64 {
  state.position + (state.speed + speed_after(state, seconds)) / 2.0 * seconds
}

pub fn place_after(phase: Phase, deck: Deck, seconds: F64) -> Place {
  // Whole turns come off first, since that's exact in degrees and not in radians.
  degrees = position_after(phase.revolve, seconds)
  angle = (degrees - 360.0 * (degrees / 360.0).round()).to_radians()
  forward = Vector { x: angle.cos(), y: angle.sin() }
  centre = forward * position_after(phase.wagon, seconds)
  half = Vector { x: deck.length / 2.0, y: deck.width / 2.0 }
  Place { seconds, wagon: Rectangle { centre, forward, half } }
}

// Returns a distance that the wagon doesn't come within, anywhere from one place to a later one. If
// the wagon overlaps the line at the first place, it means nothing.
//
// The two are nearest at a corner of the wagon or at an end of the line. So this follows each
// corner over the floor, and each end as it's seen from the wagon. A point whose acceleration is
// at most a strays from the chord of its path by at most a·t²/8, in t seconds. The answer is
// therefore too short by an amount that falls with the square of the time between the places.
pub fn bound_on_gap(phase: Phase, from: Place, to: Place, line: Line) -> F64 {
  stray = (to.seconds - from.seconds) * (to.seconds - from.seconds) / 8.0
  turn = max(
    speed_after(phase.revolve, from.seconds).abs(),
    speed_after(phase.revolve, to.seconds).abs(),
  ).to_radians()

  // The acceleration that turning gives a point, for each metre that it is from the centre.
  swing = phase.revolve.acceleration.abs().to_radians() + turn * turn

  // On a still revolve, a wagon that doesn't turn back keeps exactly to the chords.
  from_speed = speed_after(phase.wagon, from.seconds)
  to_speed = speed_after(phase.wagon, to.seconds)
  is_straight = swing == 0.0 and from_speed * to_speed >= 0.0
  push = if is_straight { 0.0 } else { phase.wagon.acceleration.abs() }

  reach = max(from.wagon.centre.length(), to.wagon.centre.length())
    + push * stray
    + from.wagon.half.length()
  coriolis = 2.0 * turn * max(from_speed.abs(), to_speed.abs())
  corner_stray = (push + coriolis + reach * swing) * stray

  var least = F64.infinity()
  target = line.as_rectangle()
  (from_corners, to_corners) = (from.wagon.corners(), to.wagon.corners())
  for i, corner in from_corners {
    least = min(least, target.distance_to(Line { from: corner, to: to_corners[i] }) - corner_stray)
  }

  for end in [line.from, line.to] {
    chord = Line { from: from.wagon.view_of(end), to: to.wagon.view_of(end) }
    least = min(least, from.wagon.distance_to_seen(chord) - (push + end.length() * swing) * stray)
  }

  least
}
