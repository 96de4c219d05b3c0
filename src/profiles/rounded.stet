// Speeds as the operators get them. A stretched speed seldom has an exact decimal, so it's rounded.
pub module

import ./cue {
  Cue, DriveState, Ramp, Speed, Step, Ticks, is_on_ramp, is_resting, seconds, units, unstretched,
}

// Operators key speeds in, and an error in one grows with the distance that's run. So a speed keeps
// at least five significant figures, however slow it is. Twelve still fit a float exactly.
pub const fewest_figures = 5
pub const most_figures = 12
pub type Figures = Int where fewest_figures <= it <= most_figures

// In degrees or metres. It's half of the last decimal of a printed position.
const most_drift = 0.0005

// A speed of `digits` / 10^`places` units per second.
pub data RoundedSpeed { digits: Int, places: Size }

pub fn RoundedSpeed.units_per_second(self) -> F64 { F64(@digits) / 10.0.powi(@places) }

// The rounded speed is within 0.005% of the exact one, and is equal to it if there's no stretch.
// Both are multiplied up here to a common denominator.
pub spec fn is_rounding_of(rounded: RoundedSpeed, exact: Speed) -> Bool {
  printed = rounded.digits * 1000 * exact.stretch
  wanted = exact.entered * unstretched * Int(10).power(rounded.places)
  20_000 * (printed - wanted).abs() <= wanted.abs()
    and if exact.stretch == unstretched { printed == wanted }
}

// Rounds to the nearest, and keeps at least the three decimals that a speed is entered with.
pub fn round_speed(exact: Speed, figures: Figures) -> RoundedSpeed {
  claim is_rounding_of(result, exact)

  var places = 3, scaled = i128(exact.entered.abs()) * unstretched
  enough = i128(10.pow(figures - 1)) * exact.stretch
  while 0 < scaled < enough {
    invariant scaled * 1000 == exact.entered.abs() * unstretched * Int(10).power(places)

    scaled *= 10
    places += 1
  }

  size = Int((2 * scaled + exact.stretch) / (2 * exact.stretch))
  RoundedSpeed { digits: if exact.entered < 0 { -size } else { size }, places }
}

// A cue as it runs when the operators key in rounded speeds. Its times are exact, but its positions
// are where those speeds lead, so they drift a little from the exact cue's.
pub type RoundedCue {
  pub readonly exact: Cue,
  // Step i goes from item i of each list to item i + 1.
  pub readonly speeds: List<RoundedSpeed>,
  pub readonly positions: List<F64>,
}
  claim @speeds.size == @exact.step_count() + 1 and @positions.size == @speeds.size
  claim @speeds[0].digits == 0 and identical(@positions[0], units(@exact.start_position()))
  claim every i in 0..@exact.step_count() { runs_step(@speeds, @positions, i, @exact.step(i)) }

// The step reaches its rounded speed, and covers its mean speed for its time.
spec fn runs_step(speeds: [RoundedSpeed], positions: [F64], i: Int, step: Step) -> Bool {
  opaque
  0 <= i
    and i + 1 < speeds.size
    and i + 1 < positions.size
    and is_rounding_of(speeds[i + 1], step.to_speed)
    and identical(
      positions[i + 1],
      positions[i]
        + (speeds[i].units_per_second() + speeds[i + 1].units_per_second()) / 2.0
          * seconds(step.end - step.start),
    )
}

pub fn RoundedCue.new(exact: Cue, figures: Figures) -> RoundedCue {
  claim result.exact == exact

  var speeds: List<RoundedSpeed> = [RoundedSpeed { digits: 0, places: 0 }]
  var positions: List<F64> = [units(exact.start_position())]
  for index in 0..exact.step_count() {
    invariant speeds.size == index + 1 and positions.size == index + 1
    invariant every i in 0..index { runs_step(speeds, positions, i, exact.step(i)) }

    step = exact.step(index)
    speed = round_speed(step.to_speed, figures)
    mean_speed = (speeds[index].units_per_second() + speed.units_per_second()) / 2.0
    positions.push(positions[index] + mean_speed * seconds(step.end - step.start))
    speeds.push(speed)
  }

  RoundedCue { exact, speeds, positions }
}

// The rounded speeds end every step within half of the last printed decimal of where the exact ones
// do. A cue that isn't stretched has its exact speeds.
pub spec fn is_on_its_marks(cue: RoundedCue) -> Bool {
  opaque
  cue.exact.stretch == unstretched or every i in 0..cue.exact.step_count() {
    (cue.positions[i + 1] - units(cue.exact.step(i).to_position)).abs() <= 0.0005
  }
}

pub fn RoundedCue.drifts(self) -> Bool {
  claim result == not is_on_its_marks(self)

  if @exact.stretch == unstretched { return false }
  for index in 0..@exact.step_count() {
    miss = @positions[index + 1] - units(@exact.step(index).to_position)
    if not (miss.abs() <= most_drift) { return true }
  }

  false
}

pub fn RoundedCue.ramp(self, index: Size) -> Ramp {
  require index < @exact.step_count()
  claim result.start == @exact.step(index).start and result.end == @exact.step(index).end
  claim identical(result.from_speed, @speeds[index].units_per_second())
  claim identical(result.to_speed, @speeds[index + 1].units_per_second())
  claim identical(result.from_position, @positions[index])

  step = @exact.step(index)
  Ramp {
    start: step.start,
    end: step.end,
    from_speed: @speeds[index].units_per_second(),
    to_speed: @speeds[index + 1].units_per_second(),
    from_position: @positions[index],
  }
}

// The state is that of the step that contains the time, or else is at rest at one end of the cue.
pub spec fn follows_rounded_steps(state: DriveState, cue: RoundedCue, time: Ticks) -> Bool {
  opaque
  if cue.exact.find(time) is some(index) { return is_on_ramp(state, cue.ramp(index), time) }
  if time < cue.exact.start() { return is_resting(state, cue.positions[0]) }
  is_resting(state, cue.positions[cue.positions.size - 1])
}

pub fn RoundedCue.state_at(self, time: Ticks) -> DriveState {
  claim follows_rounded_steps(result, self, time)

  index = @exact.find(time) else {
    resting_at = if time < @exact.start() { 0 } else { @exact.step_count() }
    return DriveState { position: @positions[resting_at] }
  }

  @ramp(index).state_at(time)
}
