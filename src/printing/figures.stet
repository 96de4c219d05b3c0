// How numbers are printed.
import profiles/cue { Ticks, ticks_per_ms }
import profiles/rounded { RoundedSpeed }

fn without_trailing_zeros(decimal: Str) -> Text {
  var text = Text(decimal)
  while text.ends_with("0") { _ = text.pop() }
  text.trim_suffix(".")
}

// This is exact, so the printed times are the ones that were checked.
internal fn ms(time: Ticks) -> Text {
  require time >= 0

  without_trailing_zeros("{time / ticks_per_ms}.{(time % ticks_per_ms).zero_pad(2)}")
}

// To the nearest 100 ms, a half up.
internal fn rough_ms(time: Ticks) -> Text {
  require time >= 0

  step = 100 * ticks_per_ms
  ms((time + step / 2) / step * step)
}

internal fn three_places(number: F64) -> Text {
  text = number.to_fixed(3)
  if text == "-0.000" { "0.000" } else { text }
}

// This is exact too: the speed has been rounded already.
internal fn speed(speed: RoundedSpeed) -> Text {
  digits = speed.digits.abs().zero_pad(speed.places + 1)
  point = digits.size - speed.places
  sign = if speed.digits < 0 { "-" } else { "" }
  without_trailing_zeros("{sign}{digits[..point]}.{digits[point..]}")
}

// This rounds up, so that a reading that's over its limit never prints as equal to it.
internal fn reading(billionths: F64) -> Text { three_places((billionths / 1e6).ceil() / 1000.0) }

// This rounds down, so that a gap never prints as wider than it was measured.
internal fn gap(billionths: F64) -> Text { ((billionths / 1e7).floor() / 100.0).to_fixed(2) }

expect [0, 5, 150, 100_000].map(time => ms(time)) == ["0", "0.05", "1.5", "1000"]
expect three_places(-0.0004) == "0.000" and three_places(-1.5) == "-1.500"
expect reading(1_200_000_000.0) == "1.200" and reading(1_200_000_001.0) == "1.201"
expect [0, 4999, 5000, 1_404_999].map(time => rough_ms(time)) == ["0", "0", "100", "14000"]
expect gap(290_000_000.0) == "0.29" and gap(299_999_999.0) == "0.29" and gap(0.0) == "0.00"
