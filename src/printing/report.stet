// The printed plan: what's worst in the entered move, what's proposed, and the timeline.
pub module

import unicode
import limits/gaps { Gap, first_too_close }
import limits/limits { Limit, Limits, Piece, as_reading }
import limits/peaks { Peak, Peaks }
import limits/plan { Plan, gaps_of, peaks_of }
import motion/move { Drive, Move }
import profiles/cue { units, unstretched }
import ./figures
import ./timeline { timeline }

// A peak beside its limit.
data Finding { name: Str, unit: Str, peak: Peak, limit: Limit }

fn Finding.percent(self) -> F64 { @peak.reading * 100.0 / as_reading(@limit) }

fn Finding.cells(self) -> List<Text> {
  [
    "{@name} ({@unit})",
    figures.reading(@peak.reading),
    figures.reading(as_reading(@limit)),
    "{@percent().ceil().to_fixed(0)}%",
    figures.ms(@peak.time),
    @peak.corner.label,
    figures.three_places(@peak.position.x),
    figures.three_places(@peak.position.y),
  ]
}

fn indented(lines: Str) -> Text { lines.lines().map(line => "  {line}\n").join("") }

fn gap_line(piece: Piece, gap: Gap) -> Text {
  warning = if gap.is_too_close(piece) { " TOO CLOSE." } else { "" }
  "  Gap to {piece.name}: {figures.gap(gap.reading)} m at {figures.rough_ms(gap.time)} ms.{warning}\n"
}

fn verdict(title: Str, peaks: Peaks, gaps: [Gap], limits: Limits) -> Text {
  speed = Finding { name: "speed", unit: "m/s", peak: peaks.speed, limit: limits.speed }
  acceleration = Finding {
    name: "acceleration",
    unit: "m/s2",
    peak: peaks.acceleration,
    limit: limits.acceleration,
  }

  heading: List<Text> = ["", "peak", "limit", "of limit", "at ms", "corner", "x (m)", "y (m)"]
  findings = unicode.format_table(
    [heading, speed.cells(), acceleration.cells()],
    [:left, :right, :right, :right, :right, :left, :right, :right],
  )

  worst = if acceleration.percent() > speed.percent() { acceleration } else { speed }
  is_within = peaks.are_within(limits) and first_too_close(gaps, limits.scenery) is none
  standing = if is_within { "within the limits" } else { "OVER THE LIMITS" }
  var text = "{title}: {standing}\n{indented(findings)}"
    + "  Worst: {worst.name} at {figures.ms(worst.peak.time)} ms, at the {worst.peak.corner.label} corner.\n"
  for index, piece in limits.scenery { text.add(gap_line(piece, gaps[index])) }
  text
}

fn as_entered(move: Move, limits: Limits) -> Text {
  verdict("As entered", peaks_of(move), gaps_of(move, limits), limits)
}

fn proposal(plan: Plan, drive: Drive) -> Text {
  entered = plan.entered.cue(drive)
  planned = plan.planned.cue(drive)
  change = if planned.stretch == unstretched {
    "Leave the {drive.name} cue at {figures.ms(entered.length())} ms."
  } else {
    "Stretch the {drive.name} cue to {planned.stretch}%, "
      + "from {figures.ms(entered.length())} ms to {figures.ms(planned.length())} ms."
  }

  "  {change} It still ends at {figures.three_places(units(planned.end_position()))} {drive.unit}.\n"
}

fn new_start(plan: Plan) -> Text {
  (entered, planned) = (plan.entered.wagon.start(), plan.planned.wagon.start())
  if planned == entered { return "" }
  "  Start the wagon cue at {figures.ms(planned)} ms, not {figures.ms(entered)} ms.\n"
}

// The revolve's angle as this step of the wagon's cue begins.
fn angle_at_step(move: Move, index: Size) -> Text {
  figures.three_places(move.revolve.exact_units_at(move.wagon.step(index).start))
}

// A wait is stretched with the wagon's cue, so it doesn't follow the revolve as the cue's start
// does.
fn changed_set_offs(plan: Plan) -> Text {
  if not plan.entered.wagon_follows { return "" }

  var text = ""
  for index in plan.planned.wagon.set_offs_after_waits() {
    (entered, planned) = (angle_at_step(plan.entered, index), angle_at_step(plan.planned, index))
    if planned == entered { continue }
    time = figures.ms(plan.planned.wagon.step(index).start)
    text.add(
      "  After a wait, the wagon sets off at {time} ms "
        + "with the revolve at {planned} deg, not {entered} deg.\n"
    )
  }

  text
}

pub fn of_plan(plan: Plan) -> Text {
  var sections: List<Text> = [as_entered(plan.entered, plan.limits)]
  if plan.planned.is_stretched() {
    changes = Drive.all.map(drive => proposal(plan, drive)).join("")
    sections.push("Proposal\n{changes}{new_start(plan)}{changed_set_offs(plan)}")
    sections.push(verdict("As planned", plan.peaks, plan.gaps, plan.limits))
  }

  sections.push("Timeline\n" + indented(timeline(plan)))
  sections.join("\n")
}

// There's no timeline here, so that nobody can run a move that's over the limits from it.
pub fn without_plan(entered: Move, limits: Limits, stretchable: [Drive]) -> Text {
  cues = stretchable.map(drive => "the {drive.name} cue").join(" and ")
  up_to = limits.stretch.map(most => " up to {most}%") else ""
  "{as_entered(entered, limits)}\nNo plan: stretching {cues}{up_to} doesn't bring this move within the limits.\n"
}
