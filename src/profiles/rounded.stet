// Speeds as the operators get them. A stretched speed seldom has an exact decimal, so it's rounded.
pub module

import ./cue { Cue, DriveState, Ramp, Speed, Ticks, seconds, units, unstretched }

// Operators key speeds in, and an error in one grows with the distance that's run. So a speed keeps
// at least five significant figures, however slow it is. Twelve still fit a float exactly.
pub const fewest_figures = 5
pub const most_figures = 12
pub type Figures = Int where fewest_figures <= it <= most_figures

// A speed of `digits` / 10^`places` units per second.
pub data RoundedSpeed { digits: Int, places: Size }

pub fn RoundedSpeed.units_per_second(self) -> F64 { F64(@digits) / 10.0.powi(@places) }

// The rounded speed is within 0.005% of the exact one, and is equal to it if there's no stretch.
// Both are multiplied up here to a common denominator.
pub spec fn is_rounding_of(rounded: RoundedSpeed, exact: Speed) -> Bool {
  printed = rounded.digits * 1000 * exact.stretch
  wanted = exact.entered * unstretched * Int(10).power(rounded.places)
  20_000 * (printed - wanted).abs() <= wanted.abs()
    and if exact.stretch == unstretched { printed == wanted }
}

// Rounds to the nearest, and keeps at least the three decimals that a speed is entered with.
pub fn round_speed(exact: Speed, figures: Figures) -> RoundedSpeed {
  claim is_rounding_of(result, exact)

  var places = 3, scaled = i128(exact.entered.abs()) * unstretched
  enough = i128(10.pow(figures - 1)) * exact.stretch
  while 0 < scaled < enough {
    invariant places >= 3
    invariant scaled * 1000 == exact.entered.abs() * unstretched * Int(10).power(places)
    invariant scaled % unstretched == 0

    scaled *= 10
    places += 1
  }

  size = Int((2 * scaled + exact.stretch) / (2 * exact.stretch))
  RoundedSpeed { digits: if exact.entered < 0 { -size } else { size }, places }
}

// A cue as it runs when the operators key in rounded speeds. Its times are exact, but its positions
// are where those speeds lead, so they drift a little from the exact cue's.
pub type RoundedCue {
  pub readonly exact: Cue,
  // Step i goes from item i of each list to item i + 1.
  pub readonly speeds: List<RoundedSpeed>,
  pub readonly positions: List<F64>,
}

pub fn RoundedCue.new(exact: Cue, figures: Figures) -> RoundedCue {
  var speeds: List<RoundedSpeed> = [RoundedSpeed { digits: 0, places: 0 }]
  var positions: List<F64> = [units(exact.start_position())]
  for index in 0..exact.step_count() {
    step = exact.step(index)
    speed = round_speed(step.to_speed, figures)
    mean_speed = (speeds[index].units_per_second() + speed.units_per_second()) / 2.0
    positions.push(positions[index] + mean_speed * seconds(step.end - step.start))
    speeds.push(speed)
  }

  RoundedCue { exact, speeds, positions }
}

pub fn RoundedCue.ramp(self, index: Size) -> Ramp {
  require index < @exact.step_count()

  step = @exact.step(index)
  Ramp {
    start: step.start,
    end: step.end,
    from_speed: @speeds[index].units_per_second(),
    to_speed: @speeds[index + 1].units_per_second(),
    from_position: @positions[index],
  }
}

pub fn RoundedCue.state_at(self, time: Ticks) -> DriveState {
  index = @exact.find(time) else {
    resting_at = if time < @exact.start() { 0 } else { @exact.step_count() }
    return DriveState { position: @positions[resting_at] }
  }

  @ramp(index).state_at(time)
}
