import motion/move { Move }
import motion/samples { Sketch, cue_of, deck, move_of, standing_at }
import profiles/cue { Cue }
import ./sample_limits { post, wall }

fn gap_to(move: Move, piece: Piece) -> Gap { measure_gap(move.phases(), move.deck, piece) }

// A gap may be measured a little too long, but never too short.
fn is_measure_of(gap: Gap, billionths: F64) -> Bool {
  billionths <= gap.reading <= billionths + 10.0
}

// The front goes from 1 m to 3 m, between 1050 ms and 4050 ms.
fn run_along(angle: Int) -> Move {
  wagon = cue_of(1050, 0, [(1000, 1000), (1000, 1000), (1000, 0)])
  Move { revolve: cue_of(50, angle, [(10, 0)]), wagon, deck }
}

test "a gap's time is when it's first that small, to the tick" {
  expect gap_to(run_along(0), post(-1500, 0)) == Gap { reading: 0.5e9, time: 5000 }
  expect gap_to(run_along(0), post(3300, 0)) == Gap { reading: 0.3e9, time: 405_000 }
  expect gap_to(run_along(0), post(2000, 200)) == Gap { reading: 0.0, time: 255_000 }
  expect gap_to(run_along(0), wall(2000, 800, 9000, 800)) == Gap { reading: 0.3e9, time: 255_000 }
}

test "a gap that equals the clearance is clear, however many turns the revolve starts from" {
  move = run_along(each(90_000, -270_000, 999_990_000 - 180_000))
  for far in [9000, 1_000_000_000] {
    at_clearance = wall(800, -far, 800, far)
    expect not gap_to(move, at_clearance).is_too_close(at_clearance)

    inside = wall(799, -far, 799, far)
    expect gap_to(move, inside).is_too_close(inside)
  }
}

fn is_too_close_with(leeway: Leeway, piece: Piece) -> Bool {
  find_too_close(run_along(0).phases(), deck, [piece], leeway) is not none
}

test "a leeway excuses a piece that's inside the clearance by less than that, and no other" {
  leeway = 0.000999
  expect not is_too_close_with(leeway, post(3300, 0))
  expect is_too_close_with(leeway, post(3299, 0))
  expect is_too_close_with(leeway, post(3000, 0, clearance: 1))

  // This post is 0.9 mm inside the clearance of the front left corner.
  expect not is_too_close_with(leeway, post(3299, 508))
  expect is_too_close_with(0.0, post(3299, 508))
}

test "a piece that lies under the wagon, or right across it, has no gap" {
  piece = each(wall(-100, 0, 100, 0), wall(0, -9000, 0, 9000))
  expect gap_to(run_along(0), piece) == Gap { reading: 0.0, time: 5000 }
}

test "the wagon is measured where it turns back, in the middle of a ramp" {
  wagon = cue_of(0, 0, [(1000, 1000), (3000, -2000), (1000, 0)])
  gap = gap_to(Move { revolve: standing_at(0), wagon, deck }, post(2250, 0))
  expect is_measure_of(gap, 0.25e9) and gap.time == 200_000
}

test "the first of a hundred equal passes in one step is named" {
  // The front left corner is 5 m out, at 36.87 degrees. It reaches 90 degrees after 36.42 ms.
  revolve = cue_of(0, 0, [(2, 1_500_000), (23_998, 1_500_000), (2, 0)])
  move = Move { revolve, wagon: standing_at(3000), deck: Deck { length: 2.0, width: 6.0 } }
  gap = gap_to(move, each(post(0, 5250), wall(-4000, 5250, 1000, 5250)))
  expect is_measure_of(gap, 0.25e9) and gap.time == 3642
}

test "a brush that's over in less than a tick is seen" {
  revolve = cue_of(0, 0, [(1, 999_000_000), (1, 0)])
  move = Move { revolve, wagon: standing_at(90_000), deck: Deck { length: 0.001, width: 0.001 } }
  expect gap_to(move, post(0, 90_000)).reading == 0.0
}

fn excess_with(revolve: Cue, wagon: Cue) -> Excess? { excess_of(Move { revolve, wagon, deck }) }

// Goes out and back, turning in the middle of a ramp. It travels 3 s at `speed` in all.
fn out_and_back(origin: Int, speed: Int) -> Cue {
  cue_of(0, origin, [(1000, speed), (4000, -speed), (1000, 0)])
}

test "a move may travel 100 turns and 100 m, counting both ways, and no more" {
  way = each(1, -1)
  expect excess_with(out_and_back(0, way * 12_000_000), standing_at(0)) is none
  expect excess_with(out_and_back(0, way * 12_000_001), standing_at(0)) == :turns
  expect excess_with(standing_at(0), out_and_back(0, way * 33_333)) is none
  expect excess_with(standing_at(0), out_and_back(0, way * 33_334)) == :travel
  expect excess_with(standing_at(0), cue_of(0, -way * 50_000, [(2000, way * 50_000), (2000, 0)]))
    is none
}

test "a corner may get 100 m from the centre, and no further" {
  // At the turn, or where it starts, the outer end is 96 m out.
  way = each(1, -1)
  wagon =
    each(out_and_back(way * 80_000, way * 10_000), cue_of(0, way * 95_000, [(10, -way), (10, 0)]))
  move = Move { revolve: standing_at(0), wagon, deck: Deck { length: 2.0, width: 56.0 } }
  expect excess_of(move) is none
  expect excess_of(Move { ..move, deck: Deck { length: 2.0, width: 56.001 } }) == :reach
}

// A plain model, which shares no geometry with the planner. The distance from the wagon to a point
// of the line falls and then rises along the line, so thirds of it are dropped until one is left.
fn model_gap(move: Move, piece: Piece, time: Ticks) -> F64 {
  angle = move.revolve.state_at(time).position.to_radians()
  (sin, cos, out) = (angle.sin(), angle.cos(), move.wagon.state_at(time).position)
  var low = 0.0, high = 1.0, least = 0.0
  for _ in 0..90 {
    shares = [low + (high - low) / 3.0, high - (high - low) / 3.0]
    var distances = [0.0, 0.0]
    for i, share in shares {
      x = (F64(piece.from.x) + F64(piece.to.x - piece.from.x) * share) / 1000.0
      y = (F64(piece.from.y) + F64(piece.to.y - piece.from.y) * share) / 1000.0
      ahead = max((x * cos + y * sin - out).abs() - move.deck.length / 2.0, 0.0)
      beside = max((y * cos - x * sin).abs() - move.deck.width / 2.0, 0.0)
      distances[i] = (ahead * ahead + beside * beside).sqrt()
    }

    if distances[0] < distances[1] { high = shares[1] } else { low = shares[0] }
    least = min(distances[0], distances[1])
  }

  least
}

type Tenths = Int where -80 <= it <= 80

test "no moment is nearer than the gap, and the moment that's named is as near" (
  revolve: Sketch,
  wagon: Sketch,
  ends: [Tenths; 4],
  is_post: Bool,
) {
  set_time_limit(120s)
  move = move_of(revolve, wagon)
  (x, y) = (ends[0] * 100, ends[1] * 100)
  piece = if is_post { post(x, y) } else { wall(x, y, ends[2] * 100, ends[3] * 100) }
  gap = gap_to(move, piece)
  metres = gap.reading / 1e9

  // These wagons move less than 0.1 mm in a tick.
  expect move.start() <= gap.time <= move.end()
  named = model_gap(move, piece, gap.time)
  expect metres - 2e-8 <= named <= metres + 1e-4
  for time in move.start()..=move.end() by 1000 {
    modelled = model_gap(move, piece, time)
    expect modelled >= metres - 2e-8

    // An earlier moment may tie to nine decimals, but only if the gap is still closing then.
    if time < gap.time - 1000 { expect modelled > min(metres + 1e-9, named + 1e-13) }
  }
}
