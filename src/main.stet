// wagon-plan [--only revolve|wagon] SHEET
import cli
import io
import system
import limits/plan { keeps_angle }
import limits/search
import motion/move { Drive }
import printing/report
import profiles/cue { unstretched }
import ./sheet

// Checks a wagon's move across a turning revolve against the performers' limits, stretches its cues
// as little as it can to meet them, and prints the operators' timeline.
data Options {
  sheet: cli.FileOrDash,  // the cue sheet, or - for standard input
  only: Drive?,           // stretch only this cue
}

Options is cli.Cli { sheet as "SHEET", only as "--only" }

table Exit    | code: u8 {
  planned     | 0
  no_plan     | 1
  bad_input   | 2
  output_lost | 3
}

data Failure { exit: Exit, message: Text }

fn read_sheet(file: cli.FileOrDash) -> sheet.Sheet {
  bytes = io.reader_or_stdin(file.path()).read_all() catch e {
    fail Failure { exit: :bad_input, message: "{e}" }
  }

  text = bytes.utf8() else fail Failure { exit: :bad_input, message: "the sheet isn't UTF-8" }
  sheet.parse(text) catch mistake {
    place = mistake.line.map(line => "line {line}: ") else ""
    fail Failure { exit: :bad_input, message: place + mistake.message }
  }
}

fn print(text: Str) {
  io.write_stdout(text) catch e {
    fail Failure { exit: :output_lost, message: "the output is incomplete: {e}" }
  }
}

fn run(options: Options) -> Exit {
  // The plan that's printed is for the sheet's move and limits.
  claim before report.of_plan(plan) {
    any read_sheet(_) returned entered {
      identical(plan.entered, entered.move) and plan.limits == entered.limits
    }
  }

  // No cue starts earlier than the sheet's, and a following wagon's starts at the sheet's angle.
  claim before report.of_plan(plan) {
    plan.planned.revolve.start() >= plan.entered.revolve.start()
      and plan.planned.wagon.start() >= plan.entered.wagon.start()
      and if plan.entered.wagon_follows { keeps_angle(plan.planned, plan.entered) }
  }

  // `--only` keeps the other cue unstretched, and takes no other cue out of the search.
  claim before report.of_plan(plan) {
    (options.only != :revolve or plan.planned.wagon.stretch == unstretched)
      and (options.only != :wagon or plan.planned.revolve.stretch == unstretched)
  }

  // Neither cue is stretched beyond the stretch limit.
  claim before report.of_plan(plan) {
    if plan.limits.stretch is some(most) {
      plan.planned.revolve.stretch <= most and plan.planned.wagon.stretch <= most
    }
  }

  claim before search.least_stretch(_, _, stretchable) {
    (options.only == :revolve or stretchable.has(:wagon))
      and (options.only == :wagon or stretchable.has(:revolve))
  }

  entered = read_sheet(options.sheet)
  stretchable = Drive.all.filter(drive => options.only is none or options.only == drive)
  plan = search.least_stretch(entered.move, entered.limits, stretchable) else {
    print(report.without_plan(entered.move, entered.limits, stretchable))
    return :no_plan
  }

  print(report.of_plan(plan))
  :planned
}

fn main() -> u8 {
  options = cli.read<Options>("wagon-plan") catch e { return cli.report(e) }
  exit = run(options) catch failure {
    return io.report(failure.exit.code, "wagon-plan: {system.unquoted_line(failure.message)}")
  }

  exit.code
}
