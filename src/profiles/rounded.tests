import ./profile { Profile }

fn rounded(entered: Int, stretch: Int, figures: Int) -> (Int, Int) {
  speed = round_speed(Speed { entered, stretch }, figures)
  (speed.digits, Int(speed.places))
}

test rounded {
  0, 127, 5              => (0, 3)
  41_000, 393, 5         => (10_433, 3)
  41_000, 393, 6         => (104_326, 4)
  -600, 127, 5           => (-47_244, 5)
  20_001, 200, 5         => (10_001, 3)
  -20_001, 200, 5        => (-10_001, 3)
  1_000_000_000, 100, 5  => (1_000_000_000, 3)
  1_000_000_000, 300, 12 => (333_333_333_333, 6)
  1, 1_000_000_000, 12   => (100_000_000_000, 21)
}

test "a speed is right to the figures that are asked for" (exact: Speed, figures: Figures) {
  error = round_speed(exact, figures).units_per_second() - exact.units_per_second()
  expect error.abs() <= exact.units_per_second().abs() * 5.0 / 10.0.powi(figures)
}

test "a drive follows the rounded speeds, and stops where they leave it" {
  var profile = Profile.new()
  profile.ramp(1000, 2000)
  profile.ramp(1000, 0)
  cue = RoundedCue(Cue.new(500, -1000, profile).stretched(300), 5)
  expect cue.speeds.map(speed => speed.units_per_second()) == [0.0, 0.66667, 0.0]
  expect cue.state_at(49_999) == DriveState { position: -1.0 }

  braking = cue.state_at(500_000)
  expect braking.position.is_near(-1.0 + 0.66667 * 2.625, 1e-12)
  expect braking.speed.is_near(0.66667 / 2.0, 1e-12)
  expect braking.acceleration.is_near(-0.66667 / 3.0, 1e-12)

  stopped = cue.state_at(650_000)
  expect stopped.position.is_near(1.00001, 1e-12)
  expect stopped.speed == 0.0 and stopped.acceleration == 0.0
}
