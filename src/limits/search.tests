import motion/move { Deck }
import motion/samples { Sketch, cue_of, move_of, standing_at }
import ./peaks { find_peaks }
import ./plan { peaks_of }

const deck = Deck { length: 2.0, width: 1.0 }

fn stretches_for(move: Move, limits: Limits, stretchable: [Drive] = Drive.all) -> (Int, Int)? {
  planned = (try least_stretch(move, limits, stretchable)).planned
  (Int(planned.revolve.stretch), Int(planned.wagon.stretch))
}

fn dash() -> Move {
  Move { revolve: standing_at(0), wagon: cue_of(0, 0, [(1000, 1000), (1000, 0)]), deck }
}

test "speed falls with the stretch, and acceleration with its square" {
  expect stretches_for(dash(), Limits { speed: 1000, acceleration: 1000 }) == (100, 100)
  expect stretches_for(dash(), Limits { speed: 999, acceleration: 1000 }) == (100, 101)
  expect stretches_for(dash(), Limits { speed: 500, acceleration: 1000 }) == (100, 200)
  expect stretches_for(dash(), Limits { speed: 1000, acceleration: 500 }) == (100, 142)
}

test "a large stretch has three significant figures" {
  expect stretches_for(dash(), Limits { speed: 70, acceleration: 1000 }) == (100, 1430)
}

test "there's no plan if the cue that's too fast mayn't be stretched" {
  expect stretches_for(dash(), Limits { speed: 999, acceleration: 1000 }, [:revolve]) is none
}

test "both cues are stretched if each is too fast alone" {
  // At rest after its dash, a front corner is 2.06 m out, so 30 degrees a second is 1.08 m/s.
  move = Move { ..dash(), revolve: cue_of(60_000, 0, [(1000, 30_000), (1000, 0)]) }
  expect stretches_for(move, Limits { speed: 500, acceleration: 9000 }) == (216, 200)
}

test "the least stretch is found even though a greater one is over the limit" {
  // Stretched further, the wagon is still moving when the revolve spins.
  revolve = cue_of(2300, 0, [(500, 24_000), (500, 0)])
  move = Move { revolve, wagon: cue_of(0, 2000, [(1000, -1000), (1000, 0)]), deck }
  limits = Limits { speed: 900, acceleration: 9000 }
  expect stretches_for(move, limits) == (100, 112)
  expect not peaks_of(stretch_move(move, Stretches { wagon: 200 })).are_within(limits)
}

type Share = Int where 80 <= it <= 105

test "no pair of stretches that adds less time is within the limits" (
  revolve: Sketch,
  wagon: Sketch,
  speed_share: Share,
  acceleration_share: Share,
) {
  set_time_limit(120s)
  move = move_of(revolve, wagon)
  entered = peaks_of(move)
  limit = (entered.speed.reading / 1e8 * F64(speed_share)).to_int() else panic("it's small")
  harshest =
    (entered.acceleration.reading / 1e8 * F64(acceleration_share)).to_int() else panic("it's small")
  limits = Limits { speed: limit + 1, acceleration: harshest + 1 }

  planned = (least_stretch(move, limits, Drive.all) else panic("no plan")).planned
  total = planned.revolve.length() + planned.wagon.length()
  for revolve_stretch in 100..1000 {
    for wagon_stretch in 100..1000 {
      other = stretch_move(move, Stretches { revolve: revolve_stretch, wagon: wagon_stretch })
      if other.revolve.length() + other.wagon.length() >= total { break }
      expect not find_peaks(other.phases(), other.deck, 1).are_within(limits)
        or not peaks_of(other).are_within(limits)
    }
  }
}
