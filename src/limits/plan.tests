import motion/move { Deck }
import motion/samples { cue_of, standing_at }

test "a plan is made only if its stretches bring the move within both limits" {
  wagon = cue_of(500, 0, [(1000, 1000), (1000, 0)])
  move = Move { revolve: standing_at(0), wagon, deck: Deck { length: 2.0, width: 1.0 } }
  limits =
    each(Limits { speed: 500, acceleration: 9000 }, Limits { speed: 9000, acceleration: 250 })
  expect Plan.new(move, Stretches { wagon: 199 }, limits) fails OverLimit { .. }
  expect Plan.new(move, Stretches { revolve: 200 }, limits) fails OverLimit { .. }
  expect Plan.new(move, Stretches { wagon: 200 }, limits).planned.wagon.end() == 450_000
}

test "a plan isn't made if twelve figures would leave a drive off its mark" {
  // A third of this speed is out by a thirtieth of a millionth, for three million seconds.
  wagon = cue_of(0, 0, [(1000, 100_000_000), (999_000_000, 100_000_000), (1000, 0)])
  move = Move { revolve: standing_at(0), wagon, deck: Deck { length: 2.0, width: 1.0 } }
  limits = Limits { speed: 100_000_000, acceleration: 100_000_000 }
  expect Plan.new(move, Stretches { wagon: 300 }, limits) fails NoRounding {}
  expect Plan.new(move, Stretches { wagon: 400 }, limits) returns _
}
