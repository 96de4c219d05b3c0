// From -3 m at 500 ms, this travels 2.75 m in 7 s.
fn crossing() -> Cue {
  var profile = Profile.new()
  profile.ramp(2000, 500)
  profile.hold(4000)
  profile.ramp(1000, 0)
  Cue.new(500, -3000, profile)
}

test "a cue has to have a step, and to end at rest" {
  var profile = Profile.new()
  expect Cue.new(0, 0, profile) fails :no_steps
  profile.ramp(10, 1)
  expect Cue.new(0, 0, profile) fails :still_moving
}

test "a stretched cue is longer and slower" {
  hold = crossing().stretched(125).step(1)
  expect seconds(hold.start) == 3.0 and seconds(hold.end) == 8.0
  expect hold.from_speed.units_per_second() == 0.4
  expect units(hold.from_position) == -2.5 and units(hold.to_position) == -0.5
}

test "at any stretch, the speeds and times lead to the same place" (stretch: Stretch) {
  cue = crossing().stretched(stretch)
  var position = -3.0
  for index in 0..cue.step_count() {
    step = cue.step(index)
    mean_speed = (step.from_speed.units_per_second() + step.to_speed.units_per_second()) / 2.0
    position += mean_speed * seconds(step.end - step.start)
  }

  expect seconds(cue.start()) == 0.5
  expect position.is_near(-0.25, 1e-12) and units(cue.end_position()) == -0.25
}

test "times are found to the tick in a stretched cue" {
  cue = crossing().stretched(101)
  found = [49_999, 50_000, 251_999, 252_000, 756_999, 757_000].map(time => cue.find(time))
  expect found == [none, 0, 0, 1, 2, none]
}

test "a delayed cue does the same things, that much later" (stretch: Stretch, delay: Delay) {
  prompt = crossing().stretched(stretch)
  late = prompt.delayed(delay)
  expect late.start() == 50_000 + delay and late.end() == prompt.end() + delay
  for time in [0, 49_999, 50_000, 150_001, prompt.end() - 1, prompt.end()] {
    expect late.state_at(time + delay) == prompt.state_at(time)
  }
}

test "the exact position that's used in proofs is the one that the drive is run at" (
  stretch: Stretch,
  thousandth: u16,
) {
  cue = crossing().stretched(stretch).delayed(7)
  time = cue.end() / 1000 * (thousandth % 1100)
  micrometres = (cue.state_at(time).position * 1e6).round().to_int() else panic("it's small")
  claim (cue.position_at(time).top / cue.position_at(time).bottom - 2 * micrometres).abs() <= 2
}

test "the position that's printed is the exact one, on the largest ramps too" (
  stretch: Stretch,
  thousandth: u16,
) {
  var profile = Profile.new()
  profile.ramp(1, 1_000_000_000)
  profile.ramp(999_999_998, -1_000_000_000)
  profile.ramp(1, 0)
  cue = each(crossing(), Cue.new(0, -1_000_000_000, profile)).stretched(stretch)
  time = cue.end() / 1000 * (thousandth % 1100)
  position = (cue.exact_units_at(time) * 2e6).round().to_int() else panic("it fits")

  // A float keeps 15 figures.
  claim (cue.position_at(time).top / cue.position_at(time).bottom - position).abs()
    <= 1 + position.abs() / 1_000_000_000_000_000
}

test "a drive rests before and after its cue" {
  cue = crossing()
  expect cue.state_at(0) == DriveState { position: -3.0 }
  expect cue.state_at(150_000) == DriveState { position: -2.875, speed: 0.25, acceleration: 0.25 }
  expect cue.state_at(750_000) == DriveState { position: -0.25 }
  expect [0, 50_000, 749_999, 750_000].map(time => cue.next_change(time))
    == [50_000, 250_000, 750_000, none]
}
