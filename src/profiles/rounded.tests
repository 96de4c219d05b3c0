fn rounded(entered: Int, stretch: Int, figures: Int) -> (Int, Int) {
  speed = round_speed(Speed { entered, stretch }, figures)
  (speed.digits, Int(speed.places))
}

test rounded {
  0, 127, 5              => (0, 3)
  41_000, 393, 5         => (10_433, 3)
  41_000, 393, 6         => (104_326, 4)
  -600, 127, 5           => (-47_244, 5)
  20_001, 200, 5         => (10_001, 3)
  -20_001, 200, 5        => (-10_001, 3)
  1_000_000_000, 100, 5  => (1_000_000_000, 3)
  1_000_000_000, 300, 12 => (333_333_333_333, 6)
  1, 1_000_000_000, 12   => (100_000_000_000, 21)
}

test "a speed is right to the figures that are asked for" (exact: Speed, figures: Figures) {
  error = round_speed(exact, figures).units_per_second() - exact.units_per_second()
  expect error.abs() <= exact.units_per_second().abs() * 5.0 / 10.0.powi(figures)
}
