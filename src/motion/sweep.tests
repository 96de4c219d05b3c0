import profiles/cue { seconds }
import ./move { Corner, Move }
import ./samples { Sketch, cue_of, deck, move_of, standing_at }

test "the wagon's corners are where the speed check has them" (revolve: Sketch, wagon: Sketch) {
  move = move_of(revolve, wagon)
  for phase in move.phases() {
    elapsed = seconds(phase.end - phase.start) / 3.0
    for i, corner in place_after(phase, move.deck, elapsed).wagon.corners() {
      expected = phase.pose_after(elapsed).corner(move.deck, Corner.all[i]).position
      expect (corner - expected).length() < 1e-12
    }
  }
}

type Tenths = Int where -60 <= it <= 60
type Size3 = Int where 1 <= it <= 3
data Spot { x: Tenths, y: Tenths }
data Rates { position: Tenths, speed: Tenths, acceleration: Tenths }

fn Spot.vector(self) -> Vector { Vector { x: F64(@x), y: F64(@y) } / 10.0 }

fn Rates.state(self, scale: F64) -> DriveState {
  DriveState {
    position: F64(@position) * scale,
    speed: F64(@speed) * scale,
    acceleration: F64(@acceleration) * scale,
  }
}

test "the wagon never comes nearer than the bound, which closes in as the time shrinks" (
  revolve: Rates,
  wagon: Rates,
  from: Spot,
  to: Spot,
  length: Size3,
) {
  set_time_limit(120s)
  phase = Phase { start: 0, end: 400_000, revolve: revolve.state(1.0), wagon: wagon.state(0.05) }
  narrow = Deck { length: F64(length), width: 0.6 }
  for line in [to, from].map(end => Line { from: from.vector(), to: end.vector() }) {
    for span in [4.0, 1.0, 0.25, 0.001] {
      for part in 0..4 {
        places =
          List.filled_by(41, i => place_after(phase, narrow, span * (F64(part) + F64(i) / 40.0)))
        gaps = places.map(place => place.wagon.distance_to(line))
        if gaps[0] == 0.0 { continue }

        bound = bound_on_gap(phase, places[0], places[40], line)
        expect gaps.all(gap => gap >= bound - 1e-12)
        if span == 0.001 { expect gaps.any(gap => gap < bound + 1e-4) }
      }
    }
  }
}

// Returns the bound for the whole of a move's second phase.
fn second_bound(move: Move, line: Line) -> F64 {
  phase = move.phases()[1]
  end = place_after(phase, move.deck, seconds(phase.end - phase.start))
  bound_on_gap(phase, place_after(phase, move.deck, 0.0), end, line)
}

test "on a still revolve the bound is exact, unless the wagon turns back" {
  wall = Line { from: Vector { x: 3.0, y: -1.0 }, to: Vector { x: 3.0, y: 1.0 } }
  stopping = Move { revolve: standing_at(0), wagon: cue_of(0, 0, [(1000, 1000), (2000, 0)]), deck }
  expect second_bound(stopping, wall) == 0.5

  // This one gets as near, but only in the middle of the ramp.
  turning = Move { ..stopping, wagon: cue_of(0, 0, [(1000, 1000), (4000, -1000), (1000, 0)]) }
  expect second_bound(turning, wall) <= 0.5
}

test "the bound is exact over many turns, for a post outside the wagon's ring or inside it" {
  // The wagon's inner end is 2 m out, and its outer corners are 5 m out.
  revolve = cue_of(0, 0, [(1000, 360_000), (50_000, 360_000), (1000, 0)])
  move = Move {
    revolve,
    wagon: standing_at(each(3000, -3000)),
    deck: Deck { length: 2.0, width: 6.0 },
  }

  post = Vector { x: 0.0, y: each(1.5, 5.5) }
  expect second_bound(move, Line { from: post, to: post }) == 0.5
}
