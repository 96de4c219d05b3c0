import profiles/cue { DriveState, Stretch }
import profiles/rounded { most_figures }
import ./samples { Sketch, move_of }

fn is_near(a: DriveState, b: DriveState) -> Bool {
  (a.position - b.position).abs() < 1e-8
    and (a.speed - b.speed).abs() < 1e-9
    and (a.acceleration - b.acceleration).abs() < 1e-8
}

test "with enough figures, the rounded move is the exact one" (
  revolve: Sketch,
  wagon: Sketch,
  revolve_stretch: Stretch,
  wagon_stretch: Stretch,
) {
  entered = move_of(revolve, wagon)
  move = Move {
    ..entered,
    revolve: entered.revolve.stretched(revolve_stretch),
    wagon: entered.wagon.stretched(wagon_stretch),
  }

  phases = RoundedMove(move, most_figures).phases()
  expect phases.size == move.phases().size
  for index, exact in move.phases() {
    expect phases[index].start == exact.start and phases[index].end == exact.end
    expect is_near(phases[index].revolve, exact.revolve)
    expect is_near(phases[index].wagon, exact.wagon)
  }
}
