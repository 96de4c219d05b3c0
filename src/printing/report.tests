// A plain model of the stage, which runs a printed plan as the operators would. It shares no code
// with the planner, and measures the corners' motion by differences of their positions.
import limits/search { least_stretch }
import motion/samples { Sketch, move_of }

data Ramp { start: F64, seconds: F64, speed: F64 }
data Run { origin: F64, ramps: List<Ramp> }

fn number(word: Str) -> F64 { word.to_float() else panic("{word} isn't a number") }

fn read_run(printed: Str, name: Str) -> Run {
  var run = Run { origin: 0.0, ramps: [] }
  for line in printed.lines() {
    (at, speed, ms, from) = match line.words().list() {
      [at, cue, _, _, speed, _, ms, from, _, _] if cue == name => (at, number(speed), ms, from)
      [at, cue, "wait", ms, from, _, _] if cue == name => (at, 0.0, ms, from)
      else => continue
    }

    if run.ramps.is_empty() { run.origin = number(from) }
    run.ramps.push(Ramp { start: number(at) / 1000.0, seconds: number(ms) / 1000.0, speed })
  }

  run
}

fn Run.position(self, time: F64) -> F64 {
  var position = @origin, speed = 0.0
  for ramp in @ramps {
    spent = (time - ramp.start).clamp(0.0, ramp.seconds)
    position += speed * spent + (ramp.speed - speed) * spent * spent / ramp.seconds / 2.0
    speed = ramp.speed
  }

  position
}

fn Run.end(self) -> F64 { @ramps[0].start + @ramps.sum(ramp => ramp.seconds) }

fn on_floor(revolve: Run, wagon: Run, along: F64, across: F64, time: F64) -> (F64, F64) {
  angle = revolve.position(time).to_radians()
  out = wagon.position(time) + along
  (out * angle.cos() - across * angle.sin(), out * angle.sin() + across * angle.cos())
}

type StageLimit = Int where 500 <= it <= 2000

test "running the printed timeline throws no corner past the limits" (
  revolve_sketch: Sketch,
  wagon_sketch: Sketch,
  speed: StageLimit,
  acceleration: StageLimit,
) {
  set_time_limit(120s)
  move = move_of(revolve_sketch, wagon_sketch)
  plan = least_stretch(move, Limits { speed, acceleration }, Drive.all) else panic("no plan")
  (_, some(printed)) = of_plan(plan).cut_text("Timeline") else panic("no timeline")
  revolve = read_run(printed, "revolve")
  wagon = read_run(printed, "wagon")

  // The printed speeds are rounded, so allow a thousandth.
  slack = 1.001
  step = max(revolve.end(), wagon.end()) / 2000.0
  for tick in 0..=2000 {
    time = F64(tick) * step
    for (along, across) in [(1.2, 0.9), (1.2, -0.9), (-1.2, 0.9), (-1.2, -0.9)] {
      (x0, y0) = on_floor(revolve, wagon, along, across, time - step)
      (x1, y1) = on_floor(revolve, wagon, along, across, time)
      (x2, y2) = on_floor(revolve, wagon, along, across, time + step)
      expect (x2 - x1).hypot(y2 - y1) / step <= F64(speed) / 1000.0 * slack
      expect (x2 - 2.0 * x1 + x0).hypot(y2 - 2.0 * y1 + y0) / (step * step)
        <= F64(acceleration) / 1000.0 * slack
    }
  }
}
