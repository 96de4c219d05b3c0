// A profile that's placed on the show's clock, and may be stretched or delayed.
//
// Stretching multiplies every duration by one factor and divides every speed by it, so the drive
// passes through the same positions, only later.
pub module

part proofs/cue

import big { Integer }
import ./profile { Ms, Profile, Segment, Thousandths, max_ms, travel_per_unit }

// A stretched cue's length as a percentage of the entered one. The top keeps times within an Int.
pub const max_stretch = 1_000_000_000
pub const unstretched = 100
pub type Stretch = Int where unstretched <= it <= max_stretch

// The show's clock counts hundredths of a millisecond, so that stretching never has to round.
pub const ticks_per_ms = 100
pub type Ticks = Int

// How long after its entered start a cue starts. The top is as much as any stretch adds to a time.
pub type Delay = Int where 0 <= it <= max_ms * max_stretch
type StartTime = Ticks where 0 <= it <= max_ms * (ticks_per_ms + max_stretch)

pub fn seconds(ticks: Ticks) -> F64 { F64(ticks) / F64(1000 * ticks_per_ms) }

// An exact position, in a profile's measure of travel.
pub type Position = Int

pub fn units(position: Position) -> F64 { F64(position) / F64(travel_per_unit) }

// An exact speed: the entered one, divided by the stretch.
pub data Speed { entered: Thousandths, stretch: Stretch }

pub fn Speed.units_per_second(self) -> F64 { F64(@entered * unstretched) / F64(@stretch * 1000) }

// A segment as it's run, on the show's clock.
pub data Step {
  start: Ticks,
  end: Ticks,
  from_speed: Speed,
  to_speed: Speed,
  from_position: Position,
  to_position: Position,
}

pub fn Step.contains(self, time: Ticks) -> Bool { @start <= time < @end }

fn Step.is_wait(self) -> Bool { @from_speed.entered == 0 and @to_speed.entered == 0 }

// A cue runs from rest to rest. The profile is shared, since a search makes millions of these.
pub type Cue {
  pub readonly entered_start_ms: Ms,
  pub readonly origin: Thousandths,
  pub readonly profile: Frozen<Profile>,
  pub readonly stretch: Stretch,
  planned_start: StartTime,  // the entered start and any delay, in ticks
}
  claim @profile.segments.size > 0 and @profile.final_speed() == 0

pub type Unfinished = no_steps | still_moving

pub fn Cue.new(start_ms: Ms, origin: Thousandths, take profile: Profile) -> Cue {
  claim if succeeds { result.stretch == unstretched and not result.is_delayed() }

  if profile.segments.is_empty() { fail Unfinished.no_steps }
  if profile.final_speed() != 0 { fail Unfinished.still_moving }
  Cue {
    entered_start_ms: start_ms,
    origin,
    profile: Frozen.of(profile),
    stretch: unstretched,
    planned_start: start_ms * ticks_per_ms,
  }
}

pub fn Cue.start(self) -> Ticks { @planned_start }

pub spec fn Cue.is_delayed(self) -> Bool { @start() != @entered_start_ms * ticks_per_ms }

pub fn Cue.length(self) -> Ticks { @profile.length * @stretch }

pub fn Cue.end(self) -> Ticks { @start() + @length() }

pub fn Cue.start_position(self) -> Position { @origin * (travel_per_unit / 1000) }

pub fn Cue.end_position(self) -> Position { @start_position() + @profile.travel }

// The greatest distance from position zero, on either side.
pub fn Cue.farthest(self) -> Position {
  var farthest = @start_position().abs()
  for segment in @profile.segments {
    // The drive turns back only at the end of a first leg.
    position = @start_position() + segment.travel_before + segment.first_leg()
    farthest = max(farthest, position.abs())
  }

  farthest
}

// Returns this cue at a percentage of its entered length.
pub fn Cue.stretched(self, stretch: Stretch) -> Cue {
  claim result.start() == @start() and result.end_position() == @end_position()
  claim result.length() == @profile.length * stretch

  Cue { ..self, stretch }
}

// Returns this cue, starting so long after it was entered to.
pub fn Cue.delayed(self, delay: Delay) -> Cue {
  claim result.start() == @entered_start_ms * ticks_per_ms + delay
  claim result.length() == @length() and result.end_position() == @end_position()

  Cue { ..self, planned_start: @entered_start_ms * ticks_per_ms + delay }
}

pub fn Cue.step_count(self) -> Size { @profile.segments.size }

pub fn Cue.step(self, index: Size) -> Step {
  require index < @step_count()

  // The steps run from the cue's start to its end, in time and in position.
  claim @start() <= result.start < result.end <= @end()
  claim if index == 0 {
    result.start == @start() and result.from_position == @start_position()
  }

  claim if index == @step_count() - 1 {
    result.end == @end() and result.to_position == @end_position() and result.to_speed.entered == 0
  }

  // It has the speeds of the entered segment, and that segment's share of the cue's time.
  claim result.from_speed.entered == @profile.segments[index].from_speed
  claim result.to_speed.entered == @profile.segments[index].to_speed
  claim result.end - result.start == @profile.segments[index].duration * @stretch

  // Running at the slower speeds for the longer time covers exactly the step's distance.
  claim result.from_speed.stretch == @stretch and result.to_speed.stretch == @stretch
  claim (result.from_speed.entered + result.to_speed.entered) * (result.end - result.start)
    == (result.to_position - result.from_position) * @stretch

  segment = @profile.segments[index]
  from_position = @start_position() + segment.travel_before
  Step {
    start: @start() + segment.start * @stretch,
    end: @start() + segment.end() * @stretch,
    from_speed: Speed { entered: segment.from_speed, stretch: @stretch },
    to_speed: Speed { entered: segment.to_speed, stretch: @stretch },
    from_position,
    to_position: from_position + segment.travel(),
  }
}

// Each step takes over from the one before it, so the steps' durations add up to the cue's length
// and their distances to its travel, however it's stretched.
pub proof fn steps_join_up(cue: Cue, index: Size) {
  require 0 < index < cue.step_count()

  claim cue.step(index).start == cue.step(index - 1).end
  claim cue.step(index).from_speed == cue.step(index - 1).to_speed
  claim cue.step(index).from_position == cue.step(index - 1).to_position
}

// Returns the indexes of the steps that move the drive after one in which it stood still
// throughout.
pub fn Cue.set_offs_after_waits(self) -> List<Size> {
  var indexes = List<Size>()
  for index in 1..@step_count() {
    if @step(index - 1).is_wait() and not @step(index).is_wait() { indexes.push(index) }
  }

  indexes
}

// Returns the index of the step that's running at this time, or none if the cue isn't running.
pub fn Cue.find(self, time: Ticks) -> Size? {
  claim (result is not none) == (@start() <= time < @end())
  claim if result is some(found) { found < @step_count() }
  claim every i in 0..@step_count() { @step(i).contains(time) == (result == i) }

  if time < @start() { return none }
  @profile.find((time - @start()) / @stretch)
}

// Returns when the next step begins or the last one ends, or none once the cue is over.
pub fn Cue.next_change(self, time: Ticks) -> Ticks? {
  claim (result is none) == (time >= @end())
  claim if result is some(change) { time < change <= @end() }
  claim every later in time..(result else Int.max_value()) { @find(later) == @find(time) }

  if @find(time) is some(index) { return @step(index).end }
  if time < @start() { @start() } else { none }
}

// What a drive is doing at a moment, in units and seconds.
pub data DriveState { position: F64, speed: F64 = 0.0, acceleration: F64 = 0.0 }

// A step in units and seconds. In a hold, the two speeds are equal.
pub data Ramp { start: Ticks, end: Ticks, from_speed: F64, to_speed: F64, from_position: F64 }

pub fn Step.ramp(self) -> Ramp {
  claim result.start == @start and result.end == @end
  claim identical(result.from_speed, @from_speed.units_per_second())
  claim identical(result.to_speed, @to_speed.units_per_second())
  claim identical(result.from_position, units(@from_position))

  Ramp {
    start: @start,
    end: @end,
    from_speed: @from_speed.units_per_second(),
    to_speed: @to_speed.units_per_second(),
    from_position: units(@from_position),
  }
}

// The acceleration is the ramp's change of speed over its time, and the speed and position are what
// that has led to since its start. The prover compares these formulas bit for bit with the code's.
pub spec fn is_on_ramp(state: DriveState, ramp: Ramp, time: Ticks) -> Bool {
  duration = F64(ramp.end - ramp.start) / 100_000.0
  elapsed = F64(time - ramp.start) / 100_000.0
  identical(state.acceleration, (ramp.to_speed - ramp.from_speed) / duration)
    and identical(state.speed, ramp.from_speed + state.acceleration * elapsed)
    and identical(
      state.position,
      ramp.from_position + (ramp.from_speed + state.speed) / 2.0 * elapsed,
    )
}

pub spec fn is_resting(state: DriveState, position: F64) -> Bool {
  identical(state.position, position) and state.speed == 0.0 and state.acceleration == 0.0
}

// The state is that of the step that contains the time, or else is at rest at one end of the cue.
pub spec fn follows_steps(state: DriveState, cue: Cue, time: Ticks) -> Bool {
  opaque
  if cue.find(time) is some(index) { return is_on_ramp(state, cue.step(index).ramp(), time) }
  if time < cue.start() { return is_resting(state, units(cue.start_position())) }
  is_resting(state, units(cue.end_position()))
}

pub fn Ramp.state_at(self, time: Ticks) -> DriveState {
  claim is_on_ramp(result, self, time)

  acceleration = (@to_speed - @from_speed) / seconds(@end - @start)
  elapsed = seconds(time - @start)
  speed = @from_speed + acceleration * elapsed
  position = @from_position + (@from_speed + speed) / 2.0 * elapsed
  DriveState { position, speed, acceleration }
}

// The acceleration is the one that applies from this time until the next change.
pub fn Cue.state_at(self, time: Ticks) -> DriveState {
  claim follows_steps(result, self, time)

  index = @find(time) else {
    resting_at = if time < @start() { @start_position() } else { @end_position() }
    return DriveState { position: units(resting_at) }
  }

  @step(index).ramp().state_at(time)
}

// Returns the position in units, for printing. It's worked out in integers, since the noise in
// `state_at` would round the same position up at one stretch and down at another.
pub fn Cue.exact_units_at(self, time: Ticks) -> F64 {
  index = @find(time) else return @state_at(time).position
  step = @step(index)

  // As in `Segment.travel`, the travel so far is the first speed plus the present one, times the
  // entered time that has gone by, which is elapsed / stretch. The present speed is
  // from + (to - from) * elapsed / duration, so the position is
  //
  //   from_position + (2 * from + (to - from) * elapsed / duration) * elapsed / stretch
  //
  // That's put over one denominator, so that nothing is rounded until the last line.
  (duration, elapsed) = (step.end - step.start, time - step.start)
  (from, to) = (i128(step.from_speed.entered), i128(step.to_speed.entered))
  speeds = Integer.from_i128(2 * from * duration + (to - from) * elapsed)
  bottom = Integer.from_int(duration).mul_int(@stretch)
  top = bottom.mul_int(step.from_position).add(speeds.mul_int(elapsed))
  (top.divide_to_float(bottom) else panic("a position is finite")) / F64(travel_per_unit)
}
