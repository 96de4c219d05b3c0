import limits/plan { Stretches }
import limits/sample_limits { generous }
import motion/move { Move }
import motion/samples { Sketch, cue_of, deck, move_of }

test "the two cues' steps are merged by time" {
  move = Move {
    revolve: cue_of(0, 90_000, [(500, 0), (1001, -10_000), (1000, 0)]),
    wagon: cue_of(515, -1000, [(1000, 500), (1000, 500), (1000, 0)]),
    deck,
  }

  expect timeline(Plan(move, Stretches { revolve: 103 }, generous)) == """
      at ms  cue      action                  for ms    from      to
          0  revolve  wait                       515  90.000  90.000  deg
        515  revolve  ramp to -9.7087 deg/s  1031.03  90.000  84.995  deg
        515  wagon    ramp to 0.5 m/s           1000  -1.000  -0.750  m
       1515  wagon    hold at 0.5 m/s           1000  -0.750  -0.250  m
    1546.03  revolve  ramp to 0 deg/s           1030  84.995  79.995  deg
       2515  wagon    ramp to 0 m/s             1000  -0.250   0.000  m
    2576.03  revolve  stopped
       3515  wagon    stopped

    """
}

fn number(word: Str) -> F64 { word.to_float() else panic("{word} isn't a number") }

// However far a drive runs, it's never out by more than half of the last printed decimal.
fn allowed_drift(distance: F64) -> F64 { min(distance / 20_000.0, 0.0005) }

test "an operator who keys in the printed times and speeds ends where the entered cue did" (
  revolve: Sketch,
  wagon: Sketch,
  stretches: Stretches,
  drive: Drive,
) {
  move = move_of(revolve, wagon)
  entered = move.cue(drive)
  var clock = F64(entered.entered_start_ms), position = F64(entered.origin) / 1000.0
  var speed = 0.0, distance = 0.0, has_stopped = false
  for line in timeline(Plan(move, stretches, generous)).lines() {
    words = line.words().list()
    if words[1] != drive.name { continue }
    expect not has_stopped and number(words[0]).is_near(clock, 0.001)
    has_stopped = words[2] == "stopped"
    if has_stopped { continue }

    (target, ms) = if words[2] == "wait" {
      (0.0, number(words[3]))
    } else {
      (number(words[4]), number(words[6]))
    }

    // The printed positions are the exact cue's, to the nearest thousandth.
    expect number(words[words.size - 3]).is_near(position, allowed_drift(distance) + 0.000501)
    position += (speed + target) / 2.0 * ms / 1000.0
    distance += (speed.abs() + target.abs()) / 2.0 * ms / 1000.0
    expect number(words[words.size - 2]).is_near(position, allowed_drift(distance) + 0.000501)
    clock += ms
    speed = target
  }

  expect has_stopped and speed == 0.0
  expect (position - units(entered.end_position())).abs() <= allowed_drift(distance) + 1e-9
}
