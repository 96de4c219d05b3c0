import random
import motion/samples { cue_of }

const crossing: Str = embed "../examples/crossing.cues"

fn mistake_in(text: Str) -> (Int?, Text) {
  _ = parse(text) catch mistake { return (mistake.line, mistake.message) }
  panic("the sheet was accepted")
}

// Returns the mistake that's reported after one change to the example.
fn mistake_after(before: Str, after: Str) -> (Int?, Text) {
  mistake_in(crossing.replace(before, after))
}

test "reads the example, also as Windows saves it" {
  sheet = parse(each(Text(crossing), "\u{feff}" + crossing.replace("\n", "\r\n")))
  expect sheet.limits == Limits { speed: 1000, acceleration: 500 }
  expect sheet.move.deck == Deck { length: 2.4, width: 1.8 }
  expect sheet.move.revolve == cue_of(0, 0, [(3000, 15_000), (9000, 15_000), (3000, 0)])
  expect sheet.move.wagon == cue_of(2000, -3000, [(2000, 600), (8000, 600), (2000, 0)])
}

// The proofs start from what's read, so a sheet has to be read exactly.
type StepMs = Int where 1 <= it <= 250_000_000
type WrittenStep = ramp(StepMs, Thousandths) | hold(StepMs)
data WrittenCue { start: Ms, origin: Thousandths, steps: [WrittenStep; 3], stop: StepMs }

fn decimal(thousandths: Int) -> Text {
  size = thousandths.abs()
  "{if thousandths < 0 { "-" } else { "" }}{size / 1000}.{(size % 1000).zero_pad(3)}"
}

// Returns the cue's lines, and the cue that they stand for.
fn WrittenCue.write(self, name: Str, unit: Str) -> (Text, Cue) {
  var text = "{name} cue at {@start} ms from {decimal(@origin)} {unit}\n"
  var ramps = List<(Int, Int)>(), speed = 0
  for step in @steps {
    match step {
      :ramp(ms, to) => {
        text.add("ramp {ms} ms to {decimal(to)} {unit}/s\n")
        speed = to
        ramps.push((ms, speed))
      }
      :hold(ms) => {
        text.add("hold {ms} ms\n")
        ramps.push((ms, speed))
      }
    }
  }

  ramps.push((@stop, 0))
  (text + "ramp {@stop} ms to 0 {unit}/s\n", cue_of(@start, @origin, ramps))
}

test "a sheet reads back as it was written, in any order" (
  speed: Limit,
  acceleration: Limit,
  stretch: StretchLimit?,
  length: Limit,
  width: Limit,
  written_revolve: WrittenCue,
  written_wagon: WrittenCue,
  wagon_follows: Bool,
  order: u64,
) {
  limits = Limits { speed, acceleration, stretch }
  (revolve_text, revolve) = written_revolve.write("revolve", "deg")
  (wagon_text, wagon) = written_wagon.write("wagon", "m")
  var parts: List<Text> = [
    "limit speed {decimal(limits.speed)} m/s\n",
    "limit acceleration {decimal(limits.acceleration)} m/s2\n",
    "wagon size {decimal(length)} m long {decimal(width)} m wide\n",
    limits.stretch.map(most => "limit stretch {most}%\n") else "",
    if wagon_follows { "wagon follows revolve\n" } else { "" },
    revolve_text,
    wagon_text,
  ]

  var rng = random.new(order)
  rng.shuffle(edit parts)
  deck = Deck { length: F64(length) / 1000.0, width: F64(width) / 1000.0 }
  expect parse(parts.join(""))
    == Sheet { move: Move { revolve, wagon, deck, wagon_follows }, limits }
}

test "scenery reads back as it was written, in the sheet's order, wherever its lines are" (
  clearance: Limit,
  ends: [(Spot, Spot); 3],
  order: u64,
) {
  var lines = crossing.lines().map(line => Text(line)), rng = random.new(order)
  var scenery = List<Piece>(), at = 0
  for index, name in ["quay-2", "from", "Quay-2"] {
    (from, to) = ends[index]
    at += rng.below(lines.size + 1 - at)
    lines.insert(
      at,
      "scenery {name} from {decimal(from.x)} m {decimal(from.y)} m to {decimal(to.x)} m {decimal(to.y)} m",
    )
    at += 1
    scenery.push(Piece { name, from, to, clearance })
  }

  lines.insert(rng.below(lines.size + 1), "limit clearance {decimal(clearance)} m")
  plain = parse(crossing)
  expect parse(lines.join("\n"))
    == Sheet { ..plain, limits: Limits { ..plain.limits, stretch: 500, scenery } }
}

const clearance_line = "limit clearance 0.3 m\n"
const mast = "scenery mast from 1 m 5 m to 1 m 5 m\n"

test "a clearance does nothing without scenery, and a stretch limit replaces the 500%" {
  expect parse(clearance_line + crossing) == parse(crossing)
  expect parse("{clearance_line}{mast}limit stretch 900%\n{crossing}").limits.stretch == 900
}

test "scenery needs one clearance above zero, and a name of its own" {
  expect mistake_in(mast + crossing) == (none, "the sheet has no 'limit clearance N m' line")
  expect mistake_in("limit clearance 0 m") == (1, "'0' has to be above 0")
  expect mistake_in(clearance_line.repeat(2)) == (2, "this is a second 'limit clearance N m' line")
  expect mistake_in(mast.repeat(2)) == (2, "this is a second piece of scenery named 'mast'")

  name = each("tall_mast", "mât", "mast.")
  expect mistake_in(mast.replace("mast", name))
    == (1, "'{name}' isn't a name of ASCII letters, digits or hyphens")
  expect mistake_in(mast.replace("mast", each("tall mast", "")))
    == (1, "expected 'scenery NAME from N m N m to N m N m'")
}

test "a move that's too large for scenery is refused only if there is some" {
  long_run = crossing.replace("hold 8000", "hold 800000")
  expect parse(clearance_line + long_run) returns _
  expect mistake_in(clearance_line + mast + long_run)
    == (none, "scenery can't be checked if the wagon travels over 100 m")
}

test "a wrong unit is refused" {
  expect mistake_after("15 deg/s", each("15 rpm", "15 m/s", "15"))
    == (7, "expected 'ramp N ms to N deg/s' or 'hold N ms'")
  expect mistake_after("8000 ms", "8 s") == (13, "expected 'ramp N ms to N m/s' or 'hold N ms'")
  expect mistake_after("1 m/s", "1 ft/s")
    == (
      2,
      "expected 'limit speed N m/s' or 'limit acceleration N m/s2' or 'limit clearance N m' or 'limit stretch N%'",
    )
}

test "a number that's out of range, or that would have to be rounded, is refused" {
  speed = each("0.6001", "1000001", "-1000001", "nan", "0,6", "99999999999999999999")
  expect mistake_after("0.6", speed)
    == (12, "'{speed}' isn't a number from -1000000 to 1000000 with at most 3 decimals")

  duration = each("0", "-5", "1.5", "1000000001")
  expect mistake_after("9000", duration)
    == (8, "'{duration}' isn't a whole number of milliseconds from 1 to 1000000000")

  expect mistake_after("at 0", "at -1")
    == (6, "'-1' isn't a whole number of milliseconds from 0 to 1000000000")
  expect mistake_after("9000", "999999999") == (8, "the cue is longer than 1000000000 ms")
  expect mistake_after("0.5", "0") == (3, "'0' has to be above 0")
  expect mistake_after("1.8", "-1.8") == (4, "'-1.8' has to be above 0")
}

test "a line that's missing, repeated or out of place is refused" {
  expect mistake_after("limit speed", "#") == (none, "the sheet has no 'limit speed N m/s' line")
  expect mistake_after("# Act", "limit speed 9 m/s #")
    == (2, "this is a second 'limit speed N m/s' line")
  expect mistake_after("wagon cue at 2000 ms from -3 m", "revolve cue at 0 ms from 0 deg")
    == (11, "this is a second 'revolve cue at N ms from N deg' line")
  expect mistake_after("# Act", "hold 5 ms #") == (1, "a step has to follow a cue's line")
  expect mistake_after("# Act", "Act")
    == (1, "expected limit, scenery, wagon, revolve, ramp or hold, but found 'Act'")
}

test "the stretch limit is one whole percentage from 100 to 1000" {
  most = each(100, 1000)
  expect parse("limit stretch {most}%\n{crossing}").limits.stretch == most

  word = each("99%", "1001%", "150", "150.5%", "-150%", "%", "150%%")
  expect mistake_in("limit stretch {word}\n{crossing}")
    == (1, "'{word}' isn't a whole percentage from 100% to 1000%")
  expect mistake_in("limit stretch 150%\nlimit stretch 150%\n{crossing}")
    == (2, "this is a second 'limit stretch N%' line")
}

const follows = "wagon follows revolve"

test "the wagon follows the revolve wherever that line is, even among a cue's steps" {
  var lines = crossing.lines().map(line => Text(line))
  lines.insert(each(0..lines.size + 1), follows)
  plain = parse(crossing)
  expect not plain.move.wagon_follows
  expect parse(lines.join("\n"))
    == Sheet { ..plain, move: Move { ..plain.move, wagon_follows: true } }
}

test "the wagon follows only the revolve, and only once" {
  expect mistake_in("{follows}\n\n{follows}\n{crossing}")
    == (3, "this is a second '{follows}' line")
  expect mistake_in(each("wagon follows", "wagon follows wagon", "{follows} 2 ms"))
    == (1, "expected '{follows}'")
  expect mistake_in("revolve follows wagon") == (1, "expected 'revolve cue at N ms from N deg'")
  expect mistake_after("1.8 m wide", "1.8 m")
    == (4, "expected 'wagon size N m long N m wide' or 'wagon cue at N ms from N m' or '{follows}'")
}

test "a line with a slip after its first word is told the form that was meant" {
  form = each(Heading.all.map(heading => heading.form) + [scenery_form])
  var words = form.replace("NAME", "mast").replace("N", "100").words().map(word => Text(word))
  at = each(1..words.size)
  match each(0..3) {
    0 => _ = words.remove(at)
    1 => words.insert(at, "the")
    else => words.truncate(at)
  }

  expect mistake_in(words.join(" ")).1.contains("'{form}'")
}

const hidden_line = "the comment holds a line break other than LF or CR LF, with text after it"

test "a step isn't lost in a comment that ends with a lone CR" {
  expect mistake_after("  hold 9000", "  # half turn\r  hold 9000") == (8, hidden_line)
}

test "no line is lost in a comment, whichever of Unicode's line breaks ends it" {
  line_break = each("\r", "\u{b}", "\u{c}", "\u{85}", "\u{2028}", "\u{2029}")
  lines = crossing.lines()
  index = each(0..lines.size)
  var commented = lines.map(line => Text(line))
  commented[index] = "#{each("", " a note")}{line_break}{lines[index]}"
  if lines[index].is_blank() {
    expect parse(commented.join("\n")) == parse(crossing)
  } else {
    expect mistake_in(commented.join("\n")) == (index + 1, hidden_line)
  }
}

test "a cue that's empty, or that doesn't stop, is refused" {
  expect mistake_after("\n  ", "\n# ") == (6, "the revolve cue has no ramp or hold")
  expect mistake_after("to 0 m/s", "to 0.1 m/s")
    == (11, "the wagon cue has to end with a ramp to 0 m/s")
}

test "a damaged sheet is read or refused, without a panic" (position: u16, noise: Text) {
  text = each(Text(crossing), "{clearance_line}{mast}limit stretch 150%\n{crossing}")
  at = Int(position) % text.size
  _ = parse("{text[..at]}{noise}{text[at + 1..]}") catch _ { return }
}
