// The operators' timeline: every step of both cues, in the order that they're run.
import unicode
import limits/plan { Plan }
import motion/move { Drive }
import profiles/cue { Cue, Step, Ticks, units }
import profiles/rounded { fewest_figures, round_speed }
import ./figures

data Row { time: Ticks, cells: List<Text> }

fn action(drive: Drive, step: Step) -> Text {
  speed = "{figures.speed(round_speed(step.to_speed, fewest_figures))} {drive.unit}/s"
  if step.from_speed != step.to_speed { return "ramp to {speed}" }
  if step.to_speed.entered == 0 { "wait" } else { "hold at {speed}" }
}

fn rows_of(drive: Drive, cue: Cue) -> List<Row> {
  var rows = List<Row>()
  for index in 0..cue.step_count() {
    step = cue.step(index)
    cells: List<Text> = [
      drive.name,
      action(drive, step),
      figures.ms(step.end - step.start),
      figures.three_places(units(step.from_position)),
      figures.three_places(units(step.to_position)),
      drive.unit,
    ]

    rows.push(Row { time: step.start, cells })
  }

  rows.push(Row { time: cue.end(), cells: [drive.name, "stopped"] })
  rows
}

internal fn timeline(plan: Plan) -> Text {
  rows = Drive.all.flat_map(drive => rows_of(drive, plan.planned.cue(drive)))
  var lines: List<List<Text>> = [["at ms", "cue", "action", "for ms", "from", "to"]]
  for row in rows.sorted_by(row => row.time) { lines.push([figures.ms(row.time)] + row.cells) }
  unicode.format_table(lines, [:right, :left, :left, :right, :right, :right])
}
