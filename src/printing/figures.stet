// How numbers are printed.
import profiles/cue { Speed, Ticks, ticks_per_ms }

fn without_trailing_zeros(decimal: Str) -> Text {
  var text = Text(decimal)
  while text.ends_with("0") { _ = text.pop() }
  text.trim_suffix(".")
}

// This is exact, so the printed times are the ones that were checked.
internal fn ms(time: Ticks) -> Text {
  require time >= 0

  without_trailing_zeros("{time / ticks_per_ms}.{(time % ticks_per_ms).zero_pad(2)}")
}

internal fn three_places(number: F64) -> Text {
  text = number.to_fixed(3)
  if text == "-0.000" { "0.000" } else { text }
}

// Operators key speeds in, and an error in one grows with the distance that's run. So a speed keeps
// at least five significant figures, however slow it is.
internal fn speed(exact: Speed) -> Text {
  value = exact.units_per_second()
  var places = 3
  while value != 0.0 and value.abs() * 10.0.powi(places) < 10_000.0 { places += 1 }
  without_trailing_zeros(value.to_fixed(places))
}

// This rounds up, so that a reading that's over its limit never prints as equal to it.
internal fn reading(billionths: F64) -> Text { three_places((billionths / 1e6).ceil() / 1000.0) }

expect [0, 5, 150, 100_000].map(time => ms(time)) == ["0", "0.05", "1.5", "1000"]
expect three_places(-0.0004) == "0.000" and three_places(-1.5) == "-1.500"
expect reading(1_200_000_000.0) == "1.200" and reading(1_200_000_001.0) == "1.201"
expect speed(Speed { entered: 0, stretch: 127 }) == "0"
expect speed(Speed { entered: -600, stretch: 127 }) == "-0.47244"
expect speed(Speed { entered: 120_001, stretch: 100 }) == "120.001"
expect speed(Speed { entered: 1, stretch: 300_000_000 }) == "0.00000000033333"
