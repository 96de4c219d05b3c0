// A plain model of the stage, which runs a printed timeline as the operators would. It shares no
// code with the planner, and measures the corners' motion in two ways: by differences of their
// positions, and by the textbook formulas, which are exact enough to see a billionth.
//
// Times are in seconds, and positions are in degrees or metres.

// One step of the timeline. `speed` is the one that it reaches, and `from` and `to` are as printed.
pub data Ramp { start: F64, seconds: F64, speed: F64, from: F64, to: F64 }

// What one drive does.
pub data Run { ramps: List<Ramp>, stop: F64 }

pub data Stage { revolve: Run, wagon: Run, length: F64, width: F64 }

// Reading the timeline

fn number(word: Str) -> F64 { word.to_float() else panic("{word} isn't a number") }

// Takes a timeline from its heading on. The cue's lines have to end with its one "stopped".
pub fn read_run(timeline: Str, cue: Str) -> Run {
  lines = timeline.lines().map(line => line.words().list()).filter(words => words[1] == cue)
  var ramps = List<Ramp>()
  for words in lines[..lines.size - 1] {
    (at, speed, ms, from, to) = match words {
      [at, _, _, _, speed, _, ms, from, to, _] => (at, number(speed), ms, from, to)
      [at, _, "wait", ms, from, to, _] => (at, 0.0, ms, from, to)
      else => panic("{words} isn't a step")
    }

    (start, seconds) = (number(at) / 1000.0, number(ms) / 1000.0)
    ramps.push(Ramp { start, seconds, speed, from: number(from), to: number(to) })
  }

  [stop, _, "stopped"] = lines[lines.size - 1] else panic("the {cue} doesn't stop")
  Run { ramps, stop: number(stop) / 1000.0 }
}

// Takes a whole report, and the wagon's size.
pub fn Stage.new(report: Str, length: F64, width: F64) -> Stage {
  (_, some(timeline)) = report.cut_text("Timeline\n") else panic("no timeline")
  Stage {
    revolve: read_run(timeline, "revolve"),
    wagon: read_run(timeline, "wagon"),
    length,
    width,
  }
}

// One drive

pub fn Run.start(self) -> F64 { @ramps[0].start }

pub fn Run.position(self, time: F64) -> F64 {
  var position = @ramps[0].from, speed = 0.0
  for ramp in @ramps {
    spent = (time - ramp.start).clamp(0.0, ramp.seconds)
    position += speed * spent + (ramp.speed - speed) * spent * spent / ramp.seconds / 2.0
    speed = ramp.speed
  }

  position
}

// Returns the speed and acceleration at `time`, in the step that's running at `during`.
fn Run.rates(self, time: F64, during: F64) -> (F64, F64) {
  index = @ramps.find_last_where(ramp => ramp.start <= during < @stop) else return (0.0, 0.0)
  ramp = @ramps[index]
  before = if index == 0 { 0.0 } else { @ramps[index - 1].speed }
  acceleration = (ramp.speed - before) / ramp.seconds
  (before + acceleration * (time - ramp.start), acceleration)
}

// Returns the indexes of the steps that move the drive after it has stood still for a whole step.
pub fn Run.set_offs(self) -> List<Int> {
  var indexes = List<Int>()
  for index in 1..@ramps.size {
    before = @ramps[index - 1].start
    was_still = @rates(before, during: before) == (0.0, 0.0)
    if was_still and @ramps[index].speed != 0.0 { indexes.push(index) }
  }

  indexes
}

// The wagon on the revolve

fn Stage.stop(self) -> F64 { max(@revolve.stop, @wagon.stop) }

// Each is how far it is ahead of the wagon's middle, and to the left of it.
fn Stage.corners(self) -> [(F64, F64); 4] {
  (along, across) = (@length / 2.0, @width / 2.0)
  [(along, across), (along, -across), (-along, across), (-along, -across)]
}

fn Stage.on_floor(self, along: F64, across: F64, time: F64) -> (F64, F64) {
  angle = @revolve.position(time).to_radians()
  out = @wagon.position(time) + along
  (out * angle.cos() - across * angle.sin(), out * angle.sin() + across * angle.cos())
}

// Returns the speed and acceleration of each corner, at each of 2,001 moments.
pub fn Stage.rates_by_differences(self) -> List<(F64, F64)> {
  var rates = List<(F64, F64)>()
  step = @stop() / 2000.0
  for moment in 0..=2000 {
    time = F64(moment) * step
    for (along, across) in @corners() {
      (x0, y0) = @on_floor(along, across, time - step)
      (x1, y1) = @on_floor(along, across, time)
      (x2, y2) = @on_floor(along, across, time + step)
      speed = (x2 - x1).hypot(y2 - y1) / step
      acceleration = (x2 - 2.0 * x1 + x0).hypot(y2 - 2.0 * y1 + y0) / (step * step)
      rates.push((speed, acceleration))
    }
  }

  rates
}

// Returns the greatest speed and acceleration of any corner, at 1,001 moments from each line of the
// timeline to the next.
pub fn Stage.peaks_by_formulas(self) -> (F64, F64) {
  var cuts = (@revolve.ramps + @wagon.ramps).map(ramp => ramp.start) + [@revolve.stop, @wagon.stop]
  cuts.sort_by(cut => cut)
  cuts.dedup()

  var fastest = 0.0, harshest = 0.0
  for piece in 1..cuts.size {
    (from, to) = (cuts[piece - 1], cuts[piece])
    for moment in 0..=1000 {
      time = from + (to - from) * F64(moment) / 1000.0
      (turn, turn_change) = @revolve.rates(time, during: from)
      (omega, alpha) = (turn.to_radians(), turn_change.to_radians())
      (speed, acceleration) = @wagon.rates(time, during: from)
      middle = @wagon.position(time)
      for (along, across) in @corners() {
        (x, y) = (middle + along, across)
        outward = acceleration - alpha * y - omega * omega * x
        sideways = alpha * x + 2.0 * omega * speed - omega * omega * y
        fastest = max(fastest, (speed - omega * y).hypot(omega * x))
        harshest = max(harshest, outward.hypot(sideways))
      }
    }
  }

  (fastest, harshest)
}

// Returns how near the wagon comes to a post, at 4,001 moments.
pub fn Stage.gap_to_post(self, x: F64, y: F64) -> F64 {
  var least = F64.infinity()
  for moment in 0..=4000 {
    time = @stop() * F64(moment) / 4000.0
    angle = @revolve.position(time).to_radians()
    ahead = (x * angle.cos() + y * angle.sin() - @wagon.position(time)).abs() - @length / 2.0
    beside = (y * angle.cos() - x * angle.sin()).abs() - @width / 2.0
    least = min(least, max(ahead, 0.0).hypot(max(beside, 0.0)))
  }

  least
}
