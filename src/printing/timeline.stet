// The operators' timeline: every step of both cues, in the order that they're run.
import unicode
import limits/plan { Plan }
import motion/move { Drive }
import profiles/cue { Ticks, units }
import profiles/rounded { RoundedCue, RoundedSpeed }
import ./figures

data Row { time: Ticks, cells: List<Text> }

fn action(drive: Drive, from: RoundedSpeed, to: RoundedSpeed) -> Text {
  speed = "{figures.speed(to)} {drive.unit}/s"
  if from.units_per_second() != to.units_per_second() { return "ramp to {speed}" }
  if to.digits == 0 { "wait" } else { "hold at {speed}" }
}

fn rows_of(drive: Drive, cue: RoundedCue) -> List<Row> {
  var rows = List<Row>()
  for index in 0..cue.exact.step_count() {
    step = cue.exact.step(index)
    cells: List<Text> = [
      drive.name,
      action(drive, cue.speeds[index], cue.speeds[index + 1]),
      figures.ms(step.end - step.start),
      figures.three_places(units(step.from_position)),
      figures.three_places(units(step.to_position)),
      drive.unit,
    ]

    rows.push(Row { time: step.start, cells })
  }

  rows.push(Row { time: cue.exact.end(), cells: [drive.name, "stopped"] })
  rows
}

internal fn timeline(plan: Plan) -> Text {
  rows = Drive.all.flat_map(drive => rows_of(drive, plan.printed.cue(drive)))
  var lines: List<List<Text>> = [["at ms", "cue", "action", "for ms", "from", "to"]]
  for row in rows.sorted_by(row => row.time) { lines.push([figures.ms(row.time)] + row.cells) }
  unicode.format_table(lines, [:right, :left, :left, :right, :right, :right])
}
