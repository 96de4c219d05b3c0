import ./samples { Sketch, cue_of, deck, move_of, standing_at }

fn is_near(a: Vector, b: Vector) -> Bool { (a - b).length() < 1e-9 }

test "phases end wherever either cue changes step, and cover a wait between the cues" {
  revolve = cue_of(100, 0, [(200, 5), (200, 0)])
  overlapping = Move { revolve, wagon: cue_of(200, 0, [(100, 5), (50, 0)]), deck }
  expect overlapping.phases().map(phase => phase.end / 100) == [200, 300, 350, 500]

  apart = Move { revolve, wagon: cue_of(900, 0, [(100, 0)]), deck }
  expect apart.phases().map(phase => phase.end / 100) == [300, 500, 900, 1000]
}

test "at 90 degrees, the front points along y and the left along -x" {
  move = Move { revolve: standing_at(90_000), wagon: standing_at(3000), deck }
  pose = move.phase_from(0).pose_after(0.0)
  expect is_near(pose.corner(deck, :front_left).position, Vector { x: -0.5, y: 4.0 })
  expect is_near(pose.corner(deck, :rear_right).position, Vector { x: 0.5, y: 2.0 })
}

test "crossing the centre of a turning revolve throws the wagon sideways" {
  phase = Phase {
    start: 0,
    end: 1,
    revolve: DriveState { position: 0.0, speed: 180.0 / pi },
    wagon: DriveState { position: 0.0, speed: 0.5 },
  }

  expect is_near(phase.pose_after(0.0).centre.velocity, Vector { x: 0.5, y: 0.0 })
  expect is_near(phase.pose_after(0.0).centre.acceleration, Vector { x: 0.0, y: 1.0 })
}

test "agrees with the textbook formulas for a turning frame" (
  revolve: Sketch,
  wagon: Sketch,
  corner: Corner,
) {
  move = move_of(revolve, wagon)
  for phase in move.phases() {
    middle = (phase.start + phase.end) / 2
    turn = move.revolve.state_at(middle)
    track = move.wagon.state_at(middle)
    angle = turn.position.to_radians()
    omega = turn.speed.to_radians()
    alpha = turn.acceleration.to_radians()
    x = track.position + if corner is :front_left | :front_right { 1.2 } else { -1.2 }
    y = if corner is :front_left | :rear_left { 0.9 } else { -0.9 }
    along = Vector { x: angle.cos(), y: angle.sin() }
    across = Vector { x: -angle.sin(), y: angle.cos() }

    motion = phase.pose_after(cue.seconds(middle - phase.start)).corner(move.deck, corner)
    expect is_near(motion.position, along * x + across * y)
    expect is_near(motion.velocity, along * (track.speed - omega * y) + across * (omega * x))
    expect is_near(
      motion.acceleration,
      along * (track.acceleration - alpha * y - omega * omega * x)
        + across * (alpha * x + 2.0 * omega * track.speed - omega * omega * y),
    )
  }
}
