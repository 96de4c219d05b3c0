import motion/samples { Sketch, cue_of, deck, huge_deck, move_of, standing_at }
import profiles/rounded { fewest_figures, most_figures }
import ./gaps { TooClose }
import ./limits { Piece, Spot }
import ./sample_limits { limit_above, post, wall }

test "a plan is made only if its stretches bring the move within both limits" {
  wagon = cue_of(500, 0, [(1000, 1000), (1000, 0)])
  move = Move { revolve: standing_at(0), wagon, deck }
  limits =
    each(Limits { speed: 500, acceleration: 9000 }, Limits { speed: 9000, acceleration: 250 })
  expect Plan.new(move, Stretches { wagon: 199 }, limits) fails OverLimit { .. }
  expect Plan.new(move, Stretches { revolve: 200 }, limits) fails OverLimit { .. }
  expect Plan.new(move, Stretches { wagon: 200 }, limits).planned.wagon.end() == 450_000
}

test "a plan isn't made if twelve figures would leave a drive off its mark" {
  // A third of this speed is out by a thirtieth of a millionth, for three million seconds.
  wagon = cue_of(0, 0, [(1000, 100_000_000), (999_000_000, 100_000_000), (1000, 0)])
  move = Move { revolve: standing_at(0), wagon, deck }
  limits = Limits { speed: 100_000_000, acceleration: 100_000_000 }
  expect Plan.new(move, Stretches { wagon: 300 }, limits) fails NoRounding {}
  expect Plan.new(move, Stretches { wagon: 400 }, limits) returns _
}

// Returns the wagon's start, in ticks, once a move with these starts in milliseconds is stretched.
fn wagon_start(revolve_ms: Int, wagon_ms: Int, stretches: Stretches, follows: Bool = true) -> Int {
  move = Move {
    revolve: cue_of(revolve_ms, 0, [(1000, 1000), (1000, 0)]),
    wagon: cue_of(wagon_ms, 0, [(1000, 1000), (1000, 0)]),
    deck,
    wagon_follows: follows,
  }

  Plan(move, stretches, Limits { speed: 9000, acceleration: 9000 }).planned.wagon.start()
}

test "a following wagon's offset is stretched by the revolve's percentage, and not by its own" {
  wagon = each(100, 250)
  expect wagon_start(1000, 16_000, Stretches { revolve: 113, wagon }) == 1_795_000
  expect wagon_start(1000, 1001, Stretches { revolve: 101, wagon }) == 100_101
  expect wagon_start(0, 1_000_000_000, Stretches { revolve: 1_000_000_000, wagon }) == 10.pow(18)
  expect wagon_start(1000, 16_000, Stretches { wagon }) == 1_600_000
  expect wagon_start(1000, 16_000, Stretches { revolve: 113, wagon }, follows: false) == 1_600_000
}

test "a following wagon keeps its start if its cue starts before the revolve's, or with it" {
  wagon_ms = each(0, 900, 999, 1000)
  expect wagon_start(1000, wagon_ms, Stretches { revolve: 135, wagon: each(100, 111) })
    == wagon_ms * 100
}

// The front of this wagon runs from 1 m to 3 m, towards a post.
fn plan_towards(x: Int, stretch: Int) -> Plan {
  wagon = cue_of(0, 0, [(1000, 2000), (1000, 0)])
  move = Move { revolve: standing_at(0), wagon, deck }
  Plan(
    move,
    Stretches { wagon: stretch },
    Limits { speed: 9000, acceleration: 9000, scenery: [post(x, 0)] },
  )
}

test "a plan is made only if the wagon keeps its clearance" {
  stretch = each(100, 300)
  expect plan_towards(3299, stretch) fails TooClose { piece: 0, .. }
  expect plan_towards(3300, stretch).gaps == [Gap { reading: 0.3e9, time: 2000 * stretch }]
}

test "a speed gets more figures if rounding it would carry the wagon inside the clearance" {
  expect plan_towards(3301, 300).printed.wagon.speeds[1].digits == 66_667
  expect plan_towards(3300, 300).printed.wagon.speeds[1].digits == 6_666_666_667
}

type LongerStretch = Int where 101 <= it <= 300
type Quarters = Int where 1 <= it <= 400
type Seconds = Int where 1 <= it <= 140
type Clearance = Int where 1 <= it <= 500

// Returns the piece once it's turned about the centre.
fn turned(take piece: Piece, quarters: Int) -> Piece {
  for _ in 0..quarters % 4 {
    piece.from = Spot { x: -piece.from.y, y: piece.from.x }
    piece.to = Spot { x: -piece.to.y, y: piece.to.x }
  }

  piece
}

test "scenery that the exact speeds only just clear never costs a pair its plan" (
  quarters: Quarters,
  run_seconds: Seconds,
  clearance: Clearance,
  revolve_stretch: LongerStretch,
  wagon_stretch: LongerStretch,
) {
  set_time_limit(120s)

  // The revolve turns and stops. The wagon then runs out between two walls, and parks at a third.
  revolve = cue_of(0, 0, [(1000, 15_000), (quarters * 6000 - 1000, 15_000), (1000, 0)])
  wagon = cue_of(revolve.end() / 100, 2000, [(1000, 600), (run_seconds * 1000, 600), (1000, 0)])
  move = Move { revolve, wagon, deck, wagon_follows: true }
  (side, end) = (500 + clearance, 3600 + run_seconds * 600 + clearance)
  scenery: List<Piece> = [
    turned(wall(4000, side, end, side, clearance), quarters),
    turned(wall(4000, -side, end, -side, clearance), quarters),
    turned(wall(end, -side, end, side, clearance), quarters),
  ]

  stretches = Stretches { revolve: revolve_stretch, wagon: wagon_stretch }
  plan = Plan(move, stretches, Limits { speed: 9000, acceleration: 9000, scenery })
  expect plan.gaps.all(gap => gap.reading == F64(clearance) * 1e6)

  // The timeline has the fewest figures that keep the clearance. If none do, it has twelve, and
  // comes nowhere near using up the 1 mm that those may.
  for figures in fewest_figures..=most_figures {
    rounded = RoundedMove(plan.planned, figures)
    is_outside = find_too_close(rounded.phases(), move.deck, scenery) is none
    if figures == 12 or not rounded.drifts() and is_outside {
      expect plan.printed == rounded
      gaps = measure_gaps(rounded.phases(), move.deck, scenery)
      expect gaps.all(gap => gap.reading >= F64(clearance) * 1e6 - 1e3)
      return
    }
  }
}

test "twelve figures may graze the clearance, but not if they break a limit too" {
  // At 140%, the 1 ms ramp is exactly 25 m/s2. Eight figures keep to that, and twelve don't.
  revolve = cue_of(0, 0, [(1000, 15_000), (479_000, 15_000), (1000, 0)])
  wagon = cue_of(481_000, 2000, [(1000, 1399), (1, 1448), (9000, 0)])
  move = Move { revolve, wagon, deck, wagon_follows: true }
  stretches = Stretches { revolve: 146, wagon: 140 }
  limits = Limits { speed: 9000, acceleration: 25_000 }
  expect Plan(move, stretches, limits).printed.figures == 8

  portal = [-800, 800].map(y => wall(4000, y, 12_000, y))
  expect Plan.new(move, stretches, Limits { ..limits, scenery: portal }) fails NoRounding {}
  gentler = Limits { ..limits, acceleration: 25_001, scenery: portal }
  expect Plan(move, stretches, gentler).printed.figures == 12
}

// The search is only proved to be least among the pairs that give a plan, so none may be refused.
test "stretches that only just meet the limits give a plan, with the fewest figures that do" (
  revolve: Sketch,
  wagon: Sketch,
  revolve_stretch: LongerStretch,
  wagon_stretch: LongerStretch,
) {
  set_time_limit(120s)

  move = Move { ..move_of(revolve, wagon), deck: huge_deck }
  stretches = Stretches { revolve: revolve_stretch, wagon: wagon_stretch }
  planned = stretch_move(move, stretches)
  peaks = peaks_of(planned)
  limits = Limits { speed: limit_above(peaks.speed), acceleration: limit_above(peaks.acceleration) }

  printed = Plan(move, stretches, limits).printed
  for figures in fewest_figures..=most_figures {
    rounded = RoundedMove(planned, figures)
    if rounded == printed { return }
    expect rounded.drifts() or not check_phases(rounded.phases(), move.deck, limits).is_within
  }

  panic("the plan's speeds aren't rounded from its move")
}
