import motion/move { Corner, Deck }
import motion/samples { Sketch, cue_of, deck, move_of, standing_at }
import ./limits { Piece }
import ./peaks { find_peaks }
import ./plan { gaps_of, peaks_of }
import ./sample_limits { limit_above, post }

fn stretches_for(move: Move, limits: Limits, stretchable: [Drive] = Drive.all) -> (Int, Int)? {
  planned = (try least_stretch(move, limits, stretchable)).planned
  (Int(planned.revolve.stretch), Int(planned.wagon.stretch))
}

fn dash() -> Move {
  Move { revolve: standing_at(0), wagon: cue_of(0, 0, [(1000, 1000), (1000, 0)]), deck }
}

test "speed falls with the stretch, and acceleration with its square" {
  expect stretches_for(dash(), Limits { speed: 1000, acceleration: 1000 }) == (100, 100)
  expect stretches_for(dash(), Limits { speed: 999, acceleration: 1000 }) == (100, 101)
  expect stretches_for(dash(), Limits { speed: 500, acceleration: 1000 }) == (100, 200)
  expect stretches_for(dash(), Limits { speed: 1000, acceleration: 500 }) == (100, 142)
}

test "a large stretch has three significant figures" {
  expect stretches_for(dash(), Limits { speed: 70, acceleration: 1000 }) == (100, 1430)
}

test "there's no plan if the cue that's too fast mayn't be stretched" {
  expect stretches_for(dash(), Limits { speed: 999, acceleration: 1000 }, [:revolve]) is none
}

test "a cue may be stretched as far as the stretch limit, and no further" {
  expect stretches_for(dash(), Limits { speed: 500, acceleration: 1000, stretch: 200 })
    == (100, 200)
  expect stretches_for(dash(), Limits { speed: 500, acceleration: 1000, stretch: 199 }) is none
  expect stretches_for(dash(), Limits { speed: 1000, acceleration: 1000, stretch: 100 })
    == (100, 100)

  slow = Limits { speed: 100, acceleration: 1000, stretch: 1000 }
  expect stretches_for(dash(), slow) == (100, 1000)
  expect stretches_for(dash(), Limits { ..slow, speed: 99 }, [:wagon]) is none
}

test "both cues are stretched if each is too fast alone" {
  // At rest after its dash, a front corner is 2.06 m out, so 30 degrees a second is 1.08 m/s.
  move = Move { ..dash(), revolve: cue_of(60_000, 0, [(1000, 30_000), (1000, 0)]) }
  expect stretches_for(move, Limits { speed: 500, acceleration: 9000 }) == (216, 200)
}

test "the least stretch is found even though a greater one is over the limit" {
  // Stretched further, the wagon is still moving when the revolve spins.
  revolve = cue_of(2300, 0, [(500, 24_000), (500, 0)])
  move = Move { revolve, wagon: cue_of(0, 2000, [(1000, -1000), (1000, 0)]), deck }
  limits = Limits { speed: 900, acceleration: 9000 }
  expect stretches_for(move, limits) == (100, 112)
  expect not peaks_of(stretch_move(move, Stretches { wagon: 200 })).are_within(limits)
}

test "of two plans that add the same time, the one that stretches the revolve less is offered" {
  // The cues are as long as each other, and peak together. Slowing either by 1% is enough.
  revolve = cue_of(0, 0, [(1000, 20_000), (1000, 0)])
  move = Move { ..dash(), revolve }
  limits = Limits { speed: 1284, acceleration: 9000 }
  expect stretches_for(move, limits, [:revolve]) == (101, 100)
  expect stretches_for(move, limits, [:wagon]) == (100, 101)
  expect stretches_for(move, limits, each([Drive.revolve, :wagon], [Drive.wagon, :revolve]))
    == (100, 101)
}

test "it's the time that's added that counts, and not the percentage" {
  // A long wait after its dash makes each percent of the wagon's cue cost ten times as much.
  revolve = cue_of(0, 0, [(1000, 20_000), (1000, 0)])
  move = Move { revolve, wagon: cue_of(0, 0, [(1000, 1000), (1000, 0), (18_000, 0)]), deck }
  limits = Limits { speed: 1275, acceleration: 9000 }
  expect stretches_for(move, limits, [:wagon]) == (100, 101)
  expect stretches_for(move, limits) == (102, 100)
}

test "moving a following wagon's start doesn't count as time added" {
  // The cues peak together. 1% of the wagon's adds 90 s. 1% of the revolve's adds 60 s, and starts
  // the wagon 60 s later.
  revolve = cue_of(0, 0, [(6_000_000, 0), (1000, 20_000), (1000, 0)])
  wagon = cue_of(6_000_000, 0, [(1000, 1000), (1000, 0), (9_000_000, 0)])
  move = Move { revolve, wagon, deck, wagon_follows: true }
  limits = Limits { speed: 1284, acceleration: 9000, stretch: 101 }
  expect stretches_for(move, limits, [:wagon]) == (100, 101)
  expect stretches_for(move, limits) == (101, 100)
}

// Every stretch that has three significant figures, in order.
fn all_stretches() -> List<Int> {
  var stretches = List<Int>()
  for zeros in 0..7 {
    for digits in 100..1000 { stretches.push(digits * 10.pow(zeros)) }
  }

  stretches + [1_000_000_000]
}

// Returns a move that's called off the clock, with the start that this stretch of the revolve
// gives.
fn on_the_clock(move: Move, revolve: Stretch) -> Move {
  if not move.wagon_follows { return move }

  start = move.revolve.start() + (move.wagon.start() - move.revolve.start()) * revolve / 100
  Move {
    ..move,
    wagon: move.wagon.delayed(max(start - move.wagon.start(), 0)),
    wagon_follows: false,
  }
}

fn gives_plan(move: Move, stretches: Stretches, limits: Limits) -> Bool {
  // Most pairs fail at the end of a phase, which is quick to see.
  stretched = stretch_move(move, stretches)
  if not find_peaks(stretched.phases(), move.deck, 1).are_within(limits) { return false }
  _ = Plan(move, stretches, limits) catch _ { return false }
  true
}

// Tries every allowed pair that would be better than the search's answer, or all if it has none.
fn expect_least(move: Move, limits: Limits, stretchable: [Drive]) {
  allowed = all_stretches().filter(stretch => stretch <= (limits.stretch else Int.max_value()))
  revolves = if stretchable.has(:revolve) { allowed } else { [100] }
  wagons = if stretchable.has(:wagon) { allowed } else { [100] }
  var best = (Int.max_value(), 0)
  if least_stretch(move, limits, stretchable) is some(found) {
    planned = found.planned
    expect revolves.has(planned.revolve.stretch) and wagons.has(planned.wagon.stretch)
    expect planned.wagon.start() == on_the_clock(move, planned.revolve.stretch).wagon.start()
    best = (planned.revolve.length() + planned.wagon.length(), planned.revolve.stretch)
  } else {
    // Slowing both without limit is always enough for these small moves.
    expect stretchable.size < 2 or limits.stretch is not none
  }

  for revolve in revolves {
    for wagon in wagons {
      total = move.revolve.profile.length * revolve + move.wagon.profile.length * wagon
      if (total, revolve) >= best { break }
      expect not gives_plan(on_the_clock(move, revolve), Stretches { revolve, wagon }, limits)
    }
  }
}

// Returns limits that are just above these percentages of the move's peaks.
fn limits_at(move: Move, speed_share: Int, acceleration_share: Int) -> Limits {
  peaks = peaks_of(move)
  Limits {
    speed: limit_above(peaks.speed, speed_share),
    acceleration: limit_above(peaks.acceleration, acceleration_share),
  }
}

// The pairs to try grow with the square of the stretch, so two cues get milder limits than one.
type Share = Int where 50 <= it <= 120
type AnyShare = Int where 1 <= it <= 120

test "no better pair of stretches is within the limits" (
  revolve: Sketch,
  wagon: Sketch,
  speed_share: Share,
  acceleration_share: Share,
) {
  set_time_limit(120s)
  move = move_of(revolve, wagon)
  expect_least(move, limits_at(move, speed_share, acceleration_share), Drive.all)
}

type Tight = Int where 100 <= it <= 140

test "under a stretch limit, no better pair is within the limits, and no plan means that none is" (
  revolve: Sketch,
  wagon: Sketch,
  speed_share: Share,
  stretch: Tight,
) {
  set_time_limit(120s)
  move = move_of(revolve, wagon)
  expect_least(move, Limits { ..limits_at(move, speed_share, 120), stretch }, Drive.all)
}

test "no better pair is within the limits when the cues are equally long, so that many pairs tie" (
  revolve: Sketch,
  wagon: Sketch,
  speed_share: Share,
) {
  set_time_limit(120s)
  var ramps = revolve.ramps
  for i in 0..3 { ramps[i].1 = wagon.ramps[i].1 }
  move = move_of(revolve, Sketch { ..revolve, origin: wagon.origin, ramps })
  expect_least(move, limits_at(move, speed_share, 120), Drive.all)
}

test "one cue alone gets the least stretch that's enough, and no plan only if none is" (
  revolve: Sketch,
  wagon: Sketch,
  speed_share: AnyShare,
  acceleration_share: AnyShare,
  drive: Drive,
) {
  set_time_limit(120s)
  move = move_of(revolve, wagon)
  expect_least(move, limits_at(move, speed_share, acceleration_share), [drive])
}

test "both cues get the least stretch for limits far below their peaks" {
  set_time_limit(120s)
  revolve = cue_of(0, 0, [(300, 15_000), (300, 0)])
  move = Move { revolve, wagon: cue_of(200, -3000, [(20_000, 600), (20_000, 0)]), deck }
  limits = Limits { speed: 550, acceleration: 20 }
  expect stretches_for(move, limits) == (2270, 134)
  expect_least(move, limits, Drive.all)
}

// Limits in which only the scenery matters.
fn among(take scenery: List<Piece>, stretch: Int) -> Limits {
  Limits { speed: 900_000, acceleration: 900_000, stretch, scenery }
}

fn is_clear_when(move: Move, stretches: Stretches, limits: Limits) -> Bool {
  gaps = gaps_of(stretch_move(move, stretches), limits)
  every index, piece in limits.scenery { not gaps[index].is_too_close(piece) }
}

test "a move that's slow enough is stretched to clear a post, though more stretch would hit it" {
  // The wagon goes 2 m out and back while the revolve makes a half turn, past two posts.
  revolve = cue_of(0, 0, [(1000, 18_000), (9000, 18_000), (1000, 0)])
  wagon = cue_of(0, 0, [(1000, 2000), (2000, -2000), (1000, 0)])
  move = Move { revolve, wagon, deck }
  limits = among([post(2500, 1000, 100), post(-1800, 1800, 100)], 500)
  expect not is_clear_when(move, Stretches {}, limits)
  expect not is_clear_when(move, Stretches { wagon: 400 }, limits)
  expect stretches_for(move, limits, [:wagon]) == (100, 179)
  expect_least(move, limits, each([Drive.wagon], [Drive.revolve]))
}

test "there's no plan if the wagon starts or ends too close" {
  x = each(-1299, 2299)
  expect stretches_for(dash(), among([post(x, 0, 300)], 120)) is none
  expect stretches_for(dash(), among([post(x, 0, 299)], 120)) == (100, 100)
}

type Around = Int where 0 <= it < 100

// Returns a post that's just off a corner of the wagon as entered, this far through the move.
fn post_beside(move: Move, percent: Around, corner: Corner) -> Piece {
  time = move.start() + (move.end() - move.start()) * percent / 100
  wider = Deck { length: move.deck.length + 0.1, width: move.deck.width + 0.1 }
  spot = move.phase_from(time).pose_after(0.0).corner(wider, corner).position * 1000.0
  post(spot.x.to_int_clamped(), spot.y.to_int_clamped(), 75)
}

test "among scenery, no better pair is clear, and there's no plan only if none is" (
  revolve: Sketch,
  wagon: Sketch,
  speed_share: Share,
  percent: Around,
  corner: Corner,
) {
  set_time_limit(120s)
  move = move_of(revolve, wagon)
  scenery: List<Piece> = [post(20_000, 0, 75), post_beside(move, percent, corner)]
  limits = Limits { ..limits_at(move, speed_share + 40, 200), stretch: 125, scenery }
  expect_least(move, limits, Drive.all)
}

test "with a following wagon, no better pair does with the start that it gives" (
  revolve: Sketch,
  wagon: Sketch,
  speed_share: Share,
  acceleration_share: Share,
  only: Drive?,
) {
  set_time_limit(120s)
  move = Move { ..move_of(revolve, wagon), wagon_follows: true }
  stretchable = Drive.all.filter(drive => only is none or only == drive)
  expect_least(move, limits_at(move, speed_share, acceleration_share), stretchable)
}

test "with a following wagon among scenery, no better pair is clear" (
  revolve: Sketch,
  wagon: Sketch,
  speed_share: Share,
  percent: Around,
  corner: Corner,
) {
  set_time_limit(120s)
  move = Move { ..move_of(revolve, wagon), wagon_follows: true }
  scenery: List<Piece> = [post_beside(move, percent, corner)]
  limits = Limits { ..limits_at(move, speed_share + 40, 200), stretch: 125, scenery }
  expect_least(move, limits, Drive.all)
}
