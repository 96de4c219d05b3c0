// Reads a cue sheet, the text in which the engineer enters a move. README.md shows the format.
import unicode
import limits/gaps { excess_of }
import limits/limits { Limit, Limits, Piece, Spot, StretchLimit }
import motion/move { Deck, Drive, Move }
import profiles/cue { Cue }
import profiles/profile { Ms, Profile, SegmentMs, Thousandths, max_ms, max_thousandths }

pub data Sheet { move: Move, limits: Limits }

// A line that's missing has no number.
pub data Mistake { line: Int?, message: Text }

data BadLine { message: Text }

// The lines that a sheet has at most one of.
table Heading        | form: Str {
  speed_limit        | "limit speed N m/s"
  acceleration_limit | "limit acceleration N m/s2"
  clearance_limit    | "limit clearance N m"
  stretch_limit      | "limit stretch N%"
  wagon_size         | "wagon size N m long N m wide"
  revolve_cue        | "revolve cue at N ms from N deg"
  wagon_cue          | "wagon cue at N ms from N m"
  wagon_follows      | "wagon follows revolve"
}

const scenery_form = "scenery NAME from N m N m to N m N m"

// In percent. It applies if the sheet has scenery and no stretch limit of its own.
const stretch_among_scenery = 500

type ThreePlaces = Decimal(3)

fn read_ms(word: Str, least: Int) -> Int {
  if word.to_int() is some(ms) and least <= ms <= max_ms { return ms }
  fail BadLine { message: "'{word}' isn't a whole number of milliseconds from {least} to {max_ms}" }
}

fn read_thousandths(word: Str) -> Thousandths {
  number = ThreePlaces.read(word) else fail not_a_number(word)
  Thousandths.of(number.units) else fail not_a_number(word)
}

fn not_a_number(word: Str) -> BadLine {
  most = max_thousandths / 1000
  BadLine { message: "'{word}' isn't a number from -{most} to {most} with at most 3 decimals" }
}

fn read_positive(word: Str) -> Limit {
  Limit.of(read_thousandths(word)) else fail BadLine { message: "'{word}' has to be above 0" }
}

fn read_metres(word: Str) -> F64 { F64(read_positive(word)) / 1000.0 }

fn read_stretch_limit(word: Str) -> StretchLimit {
  if word.strip_suffix("%")?.to_int() is some(percent) and StretchLimit.of(percent) is some(most) {
    return most
  }

  fail BadLine { message: "'{word}' isn't a whole percentage from 100% to 1000%" }
}

fn read_spot(x: Str, y: Str) -> Spot { Spot { x: read_thousandths(x), y: read_thousandths(y) } }

// A cue whose steps are still being read. `line` is that of its heading.
data DraftCue { drive: Drive, line: Int, start: Ms, origin: Thousandths, profile: Profile }

type Draft {
  speed: Limit? = none,
  acceleration: Limit? = none,
  clearance: Limit? = none,
  stretch: StretchLimit? = none,
  deck: Deck? = none,
  cues: List<DraftCue> = [],
  scenery: Map<Text, (Spot, Spot)> = Map(),  // by name, in the sheet's order
  seen: Set<Heading> = Set(),
}

fn Draft.note(edit self, heading: Heading) {
  if @seen.has(heading) {
    fail BadLine { message: "this is a second '{heading.form}' line" }
  }

  @seen.add(heading)
}

fn cue_heading(drive: Drive) -> Heading {
  if drive == :revolve { :revolve_cue } else { :wagon_cue }
}

fn Draft.begin_cue(edit self, drive: Drive, line: Int, start: Str, origin: Str) {
  @note(cue_heading(drive))
  @cues.push(DraftCue {
    drive,
    line,
    start: read_ms(start, 0),
    origin: read_thousandths(origin),
    profile: Profile.new(),
  })
}

fn DraftCue.add_step(edit self, words: [Str]) {
  speed_unit = "{@drive.unit}/s"
  match words {
    ["hold", duration, "ms"] => @profile.hold(read_ms(duration, 1))
    ["ramp", duration, "ms", "to", speed, unit] if unit == speed_unit =>
      @profile.ramp(read_ms(duration, 1), read_thousandths(speed))
    else => fail BadLine { message: "expected 'ramp N ms to N {speed_unit}' or 'hold N ms'" }
  }
}

fn Draft.add_piece(edit self, name: Str, from: Spot, to: Spot) {
  if not name.bytes.all(byte => byte.is_letter() or byte.is_digit() or byte == '-') {
    fail BadLine { message: "'{name}' isn't a name of ASCII letters, digits or hyphens" }
  }

  if @scenery.has(name) {
    fail BadLine { message: "this is a second piece of scenery named '{name}'" }
  }

  @scenery[name] = (from, to)
}

fn Draft.add_line(edit self, line: Int, words: [Str]) {
  match words {
    [] => {}
    ["limit", "speed", speed, "m/s"] => {
      @note(:speed_limit)
      @speed = read_positive(speed)
    }
    ["limit", "acceleration", acceleration, "m/s2"] => {
      @note(:acceleration_limit)
      @acceleration = read_positive(acceleration)
    }
    ["limit", "clearance", clearance, "m"] => {
      @note(:clearance_limit)
      @clearance = read_positive(clearance)
    }
    ["limit", "stretch", stretch] => {
      @note(:stretch_limit)
      @stretch = read_stretch_limit(stretch)
    }
    ["wagon", "size", length, "m", "long", width, "m", "wide"] => {
      @note(:wagon_size)
      @deck = Deck { length: read_metres(length), width: read_metres(width) }
    }
    ["revolve", "cue", "at", start, "ms", "from", origin, "deg"] =>
      @begin_cue(:revolve, line, start, origin)
    ["wagon", "cue", "at", start, "ms", "from", origin, "m"] =>
      @begin_cue(:wagon, line, start, origin)
    ["wagon", "follows", "revolve"] => @note(:wagon_follows)
    ["wagon", "follows", ..] => fail BadLine { message: "expected '{Heading.wagon_follows.form}'" }
    ["scenery", name, "from", from_x, "m", from_y, "m", "to", to_x, "m", to_y, "m"] =>
      @add_piece(name, read_spot(from_x, from_y), read_spot(to_x, to_y))
    ["scenery", ..] => fail BadLine { message: "expected '{scenery_form}'" }
    ["ramp" | "hold", ..] => {
      edit current = @cues.last() else fail BadLine { message: "a step has to follow a cue's line" }
      current.add_step(words) catch profile.TooLong(_) {
        fail BadLine { message: "the cue is longer than {max_ms} ms" }
      }
    }
    [keyword, ..] => fail unknown_line(keyword)
  }
}

fn unknown_line(keyword: Str) -> BadLine {
  forms = Heading.all
    .filter(heading => heading.form.starts_with("{keyword} "))
    .map(heading => "'{heading.form}'")
  if forms.is_empty() {
    return BadLine {
      message: "expected limit, scenery, wagon, revolve, ramp or hold, but found '{keyword}'",
    }
  }

  BadLine { message: "expected {forms.join(" or ")}" }
}

fn missing(heading: Heading) -> Mistake {
  Mistake { line: none, message: "the sheet has no '{heading.form}' line" }
}

fn Draft.finished_cue(self, drive: Drive) -> Cue {
  draft = @cues.first_where(draft => draft.drive == drive) else fail missing(cue_heading(drive))
  Cue.new(draft.start, draft.origin, draft.profile) catch unfinished {
    message = match unfinished {
      :no_steps => "the {drive.name} cue has no ramp or hold"
      :still_moving => "the {drive.name} cue has to end with a ramp to 0 {drive.unit}/s"
    }

    fail Mistake { line: draft.line, message }
  }
}

fn Draft.finished_scenery(self) -> List<Piece> {
  if @scenery.is_empty() { return [] }

  clearance = @clearance else fail missing(:clearance_limit)
  @scenery.map((name, ends) => Piece { name, from: ends.0, to: ends.1, clearance })
}

// Only some editors start a new line at these.
fn is_other_line_break(char: Char) -> Bool {
  char is '\r' | '\u{b}' | '\u{c}' | '\u{85}' | '\u{2028}' | '\u{2029}'
}

// Text after such a break may or may not look like part of the comment, so it's refused.
fn words_before_comment(line: Str) -> List<Str> {
  (content, _) = line.cut('#')
  if unicode.trim(line[content.size..]).chars.any(is_other_line_break) {
    fail BadLine {
      message: "the comment holds a line break other than LF or CR LF, with text after it",
    }
  }

  content.words().list()
}

pub fn parse(text: Str) -> Sheet {
  // So a planned cue that's at 100% is the entered one.
  claim if succeeds { result.move.is_as_entered() }
  claim if succeeds and result.limits.scenery.size > 0 { result.limits.stretch is not none }

  var draft = Draft {}
  for index, line in text.trim_prefix("\u{feff}").lines() {
    draft.add_line(index + 1, words_before_comment(line)) catch bad {
      fail Mistake { line: index + 1, message: bad.message }
    }
  }

  speed = draft.speed else fail missing(:speed_limit)
  acceleration = draft.acceleration else fail missing(:acceleration_limit)
  deck = draft.deck else fail missing(:wagon_size)
  scenery = draft.finished_scenery()
  stretch: StretchLimit? = if scenery.is_empty() {
    draft.stretch
  } else {
    draft.stretch else stretch_among_scenery
  }

  move = Move {
    revolve: draft.finished_cue(:revolve),
    wagon: draft.finished_cue(:wagon),
    deck,
    wagon_follows: draft.seen.has(:wagon_follows),
  }

  if not scenery.is_empty() and excess_of(move) is some(excess) {
    fail Mistake { line: none, message: "scenery can't be checked if {excess.message}" }
  }

  Sheet { move, limits: Limits { speed, acceleration, stretch, scenery } }
}
