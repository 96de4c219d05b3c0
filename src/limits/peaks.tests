import motion/samples { Sketch, cue_of, deck, move_of, standing_at }
import ./plan { peaks_of }

test "a move that's exactly at its limits is within them, at any angle" {
  wagon = cue_of(0, -3000, [(3000, 600), (4000, 600), (3000, 0)])
  peaks = peaks_of(Move { revolve: standing_at(each(0..12) * 7001), wagon, deck })
  expect peaks.are_within(Limits { speed: 600, acceleration: 200 })
  expect not peaks.are_within(Limits { speed: 599, acceleration: 200 })
  expect not peaks.are_within(Limits { speed: 600, acceleration: 199 })
  expect peaks.speed.time == 300_000 and peaks.speed.corner == :front_left
}

test "the worst corner is on the outer end, on the side that the turn carries forward" {
  revolve = cue_of(0, 0, [(1000, 10_000), (9000, 10_000), (1000, 0)])
  outward = cue_of(2000, 1000, [(2000, 500), (2000, 500), (2000, 0)])
  speed = peaks_of(Move { revolve, wagon: outward, deck }).speed
  expect speed.corner == :front_right and speed.time == 600_000

  omega = 10.0.to_radians()
  expect (speed.reading / 1e9).is_near((0.5 + omega * 0.5).hypot(omega * 3.5), 1e-9)
}

test "a jolt of one millisecond in an hour's move is seen" {
  wagon = cue_of(0, 0, [(1_800_000, 100), (1, 110), (1_800_000, 0)])
  jolt = peaks_of(Move { revolve: standing_at(0), wagon, deck }).acceleration
  expect jolt.reading == 10e9 and jolt.time == 180_000_000
}

test "the acceleration at the very end of a ramp is seen" {
  revolve = cue_of(0, 0, [(1000, 90_000), (5000, 0)])
  peak = peaks_of(Move { revolve, wagon: standing_at(0), deck }).acceleration
  omega = 90.0.to_radians()
  expect peak.time == 100_000
  expect (peak.reading / 1e9).is_near(1.0.hypot(0.5) * omega.hypot(omega * omega), 1e-9)
}

test "no point of the deck, at any millisecond, is noticeably above the peaks" (
  revolve: Sketch,
  wagon: Sketch,
  forward: u8,
  left: u8,
) {
  set_time_limit(120s)
  move = move_of(revolve, wagon)
  peaks = peaks_of(move)
  point = Deck {
    length: move.deck.length * (F64(forward) / 127.5 - 1.0),
    width: move.deck.width * (F64(left) / 127.5 - 1.0),
  }

  for time in move.start()..move.end() by 100 {
    motion = move.phase_from(time).pose_after(0.0).corner(point, :front_left)
    expect reading(motion.velocity) <= peaks.speed.reading * 1.00004
    expect reading(motion.acceleration) <= peaks.acceleration.reading * 1.00004
  }
}
