import profiles/cue { Speed }
import profiles/rounded { Figures, fewest_figures, round_speed }

fn printed_speed(entered: Int, stretch: Int) -> Text {
  speed(round_speed(Speed { entered, stretch }, fewest_figures))
}

test printed_speed {
  0, 127         => "0"
  -600, 127      => "-0.47244"
  120_001, 100   => "120.001"
  200_000, 200   => "100"
  1, 300_000_000 => "0.00000000033333"
}

test "a printed speed reads back as exactly the rounded one" (exact: Speed, figures: Figures) {
  speed_to_run = round_speed(exact, figures)
  expect speed(speed_to_run).to_float() == speed_to_run.units_per_second()
}

test "a printed time reads back as exactly the same ticks" (time: Ticks) {
  if time < 0 { return }
  expect Hundredths.read(ms(time))?.units == time
}

type Hundredths = Decimal(2)
