import limits/plan { Stretches }
import limits/sample_limits { generous }
import motion/move { Move }
import motion/samples { Sketch, cue_of, deck, move_of }
import ./stage { read_run }

test "the two cues' steps are merged by time" {
  move = Move {
    revolve: cue_of(0, 90_000, [(500, 0), (1001, -10_000), (1000, 0)]),
    wagon: cue_of(515, -1000, [(1000, 500), (1000, 500), (1000, 0)]),
    deck,
  }

  expect timeline(Plan(move, Stretches { revolve: 103 }, generous)) == """
      at ms  cue      action                  for ms    from      to
          0  revolve  wait                       515  90.000  90.000  deg
        515  revolve  ramp to -9.7087 deg/s  1031.03  90.000  84.995  deg
        515  wagon    ramp to 0.5 m/s           1000  -1.000  -0.750  m
       1515  wagon    hold at 0.5 m/s           1000  -0.750  -0.250  m
    1546.03  revolve  ramp to 0 deg/s           1030  84.995  79.995  deg
       2515  wagon    ramp to 0 m/s             1000  -0.250   0.000  m
    2576.03  revolve  stopped
       3515  wagon    stopped

    """
}

// However far a drive runs, it's never out by more than half of the last printed decimal.
fn allowed_drift(distance: F64) -> F64 { min(distance / 20_000.0, 0.0005) }

test "an operator who keys in the printed times and speeds ends where the entered cue did" (
  revolve: Sketch,
  wagon: Sketch,
  stretches: Stretches,
  drive: Drive,
) {
  move = move_of(revolve, wagon)
  entered = move.cue(drive)
  run = read_run(timeline(Plan(move, stretches, generous)), drive.name)
  var clock = F64(entered.entered_start_ms) / 1000.0, position = F64(entered.origin) / 1000.0
  var speed = 0.0, distance = 0.0
  for ramp in run.ramps {
    expect ramp.start.is_near(clock, 1e-6)

    // The printed positions are the exact cue's, to the nearest thousandth.
    expect ramp.from.is_near(position, allowed_drift(distance) + 0.000501)
    position += (speed + ramp.speed) / 2.0 * ramp.seconds
    distance += (speed.abs() + ramp.speed.abs()) / 2.0 * ramp.seconds
    expect ramp.to.is_near(position, allowed_drift(distance) + 0.000501)
    clock += ramp.seconds
    speed = ramp.speed
  }

  expect run.stop.is_near(clock, 1e-6) and speed == 0.0
  expect (position - units(entered.end_position())).abs() <= allowed_drift(distance) + 1e-9
}
