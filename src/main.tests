// These tests run the real main on a simulated machine. A whole report that a test expects is in
// test/reports.
import server/scenarios { CommandResult, run_command, start_command }

with scenarios

const crossing_example: Str = embed "../examples/crossing.cues"
const scenery_example: Str = embed "../examples/scenery.cues"
const reports = embed "../test/reports/"

fn run_with_files(arguments: Str, files: [(Str, [u8])], input: Str = "") -> CommandResult {
  var ran = CommandResult {}
  scenarios.run(main, autostart: false, files: files, () => { ran = run_command(arguments, input) })
  ran
}

fn run_sheet(text: Str, options: Str = "") -> CommandResult {
  run_with_files("- {options}", [], input: text)
}

fn saved_report(name: Str) -> Text {
  (_, bytes) = reports.first_where(((file, _)) => file == "{name}.out")
    else panic("test/reports has no {name}.out")
  bytes.utf8() else panic("{name}.out isn't UTF-8")
}

fn planned(report_name: Str) -> CommandResult {
  CommandResult { stdout: saved_report(report_name) }
}

fn no_plan(report_name: Str) -> CommandResult {
  CommandResult { exit_code: 1, stdout: saved_report(report_name) }
}

fn refused(message: Str) -> CommandResult {
  CommandResult { exit_code: 2, stderr: "wagon-plan: {message}\n" }
}

// With no arguments, this is examples/crossing.cues. `wait_ms` begins the wagon's cue with a wait.
fn crossing(
  speed_limit: F64 = 1.0,
  acceleration_limit: F64 = 0.5,
  revolve_ms: Int = 0,
  wagon_ms: Int = 2000,
  wait_ms: Int? = none,
) -> Text {
  wait = wait_ms.map(ms => "\n  hold {ms} ms") else ""
  """
    # Act 2: the boat crosses the stage while the revolve makes a half turn.
    limit speed {speed_limit} m/s
    limit acceleration {acceleration_limit} m/s2
    wagon size 2.4 m long 1.8 m wide

    revolve cue at {revolve_ms} ms from 0 deg
      ramp 3000 ms to 15 deg/s
      hold 9000 ms
      ramp 3000 ms to 0 deg/s

    wagon cue at {wagon_ms} ms from -3 m{wait}
      ramp 2000 ms to 0.6 m/s
      hold 8000 ms
      ramp 2000 ms to 0 m/s

    """
}

expect crossing() == crossing_example

// Lines to add to a sheet.
const follows = "wagon follows revolve\n"
const clearance = "limit clearance 0.3 m\n"
const quay = "scenery quay from 0.5 m -3.4 m to 2.5 m -2 m\n"
const mast = "scenery mast from -1.9 m 3.4 m to -1.9 m 3.4 m\n"

// Input, output and mistakes

test "the example is planned from a file or from standard input" {
  expect run_with_files("crossing", [("crossing", crossing_example)]) == planned("crossing")
  expect run_sheet(crossing_example) == planned("crossing")
}

test "a file with a byte-order mark and CR LF is planned like any other" {
  saved = "\u{feff}" + crossing().lines().join("\r\n") + "\r\n"
  expect run_with_files("act2.cues", [("act2.cues", saved)]) == planned("crossing")
}

test "input that can't be used exits with 2" {
  expect run_with_files("binary", [("binary", [u8(255)])]) == refused("the sheet isn't UTF-8")
  expect run_with_files("x", []) == refused("\"x\": no such file or folder")
  expect run_sheet("") == refused("the sheet has no 'limit speed N m/s' line")
  expect run_sheet("\nlimit speed 0 m/s") == refused("line 2: '0' has to be above 0")
  expect run_sheet(crossing(), "--only both").exit_code == 2
}

test "a cue that doesn't end at rest is refused at its first line" {
  sheet = """
    limit speed 1 m/s
    limit acceleration 0.5 m/s2
    wagon size 2.4 m long 1.8 m wide
    revolve cue at 0 ms from 0 deg
      ramp 3000 ms to 15 deg/s
      hold 9000 ms
      ramp 3000 ms to 0 deg/s
    wagon cue at 2000 ms from -3 m
      ramp 2000 ms to 0.6 m/s
      hold 8000 ms
      ramp 2000 ms to 0.1 m/s
    """

  expect run_sheet(sheet) == refused("line 8: the wagon cue has to end with a ramp to 0 m/s")
}

test "scenery is refused if the revolve travels just over 100 turns" {
  sheet = """
    limit speed 1 m/s
    limit acceleration 0.5 m/s2
    wagon size 2.4 m long 1.8 m wide
    revolve cue at 0 ms from 0 deg
      ramp 3000 ms to 15 deg/s
      hold 2397001 ms
      ramp 3000 ms to 0 deg/s
    wagon cue at 2000 ms from -3 m
      ramp 2000 ms to 0.6 m/s
      hold 8000 ms
      ramp 2000 ms to 0 m/s
    limit clearance 0.3 m
    scenery left from 4 m 0.8 m to 12 m 0.8 m
    scenery right from 4 m -0.8 m to 12 m -0.8 m
    """

  expect run_sheet(sheet)
    == refused("scenery can't be checked if the revolve travels over 100 turns")
}

test "scenery without a clearance is refused" {
  expect run_sheet(crossing() + quay + mast)
    == refused("the sheet has no 'limit clearance N m' line")
}

test "a second 'wagon follows revolve' is refused" {
  expect run_sheet(crossing() + follows + follows)
    == refused("line 16: this is a second 'wagon follows revolve' line")
}

test "a mistyped 'wagon follows revolve' is told every form of a wagon line" {
  forms =
    "'wagon size N m long N m wide' or 'wagon cue at N ms from N m' or 'wagon follows revolve'"
  expect run_sheet(crossing() + "wagon follow revolve\n") == refused("line 15: expected {forms}")
}

test "output that's lost exits with 3" {
  scenarios.run(main, autostart: false, files: [("crossing", crossing_example)], () => {
    process = start_command("crossing")
    process.close_output()
    expect process.wait_for_exit(1m) == 3
  })
}

// Choosing the stretches

test "a move that's within the limits is run as it was entered" {
  ran = run_sheet(crossing(speed_limit: 1.26, acceleration_limit: 0.67))
  expect ran.exit_code == 0 and ran.stdout.starts_with("As entered: within the limits\n")
  expect not ran.stdout.contains("Proposal") and ran.stdout.contains("15000  revolve  stopped")
}

test "--only revolve leaves the wagon's cue alone" {
  ran = run_sheet(crossing(), "--only revolve")
  expect ran.exit_code == 0
  expect ran.stdout.contains("Stretch the revolve cue to 146%, from 15000 ms to 21900 ms.")
  expect ran.stdout.contains("Leave the wagon cue at 12000 ms. It still ends at 3.000 m.")
}

test "--only wagon spares the revolve, though stretching that adds less time" {
  sheet = crossing(speed_limit: 1.22, acceleration_limit: 9.0)
  expect run_sheet(sheet).stdout.contains("Stretch the revolve cue to 105%")

  ran = run_sheet(sheet, "--only wagon")
  expect ran.exit_code == 0 and ran.stdout.contains("Leave the revolve cue at 15000 ms.")
  expect ran.stdout.contains("Stretch the wagon cue to 112%")
}

test "without a plan, there's no timeline" {
  expect run_sheet(crossing(), "--only wagon") == no_plan("crossing_only_wagon")
}

test "if --only is given twice, the last one counts" {
  expect run_sheet(crossing(), "--only revolve --only wagon") == no_plan("crossing_only_wagon")
}

test "a stretch limit moves the stretch to the other cue" {
  expect run_sheet(crossing() + "limit stretch 134%\n") == planned("stretch_limit")
}

test "the stretch limit is named if there's no plan" {
  ran = run_sheet(crossing() + "limit stretch 145%\n", "--only revolve")
  expect ran.exit_code == 1
  expect ran.stdout.ends_with(
    "\nNo plan: stretching the revolve cue up to 145% doesn't bring this move within the limits.\n"
  )
}

test "a stretch over 1000% has three significant figures" {
  sheet = """
    limit speed 0.07 m/s
    limit acceleration 1 m/s2
    wagon size 2 m long 1 m wide
    revolve cue at 0 ms from 0 deg
      hold 1000 ms
    wagon cue at 0 ms from 0 m
      ramp 1000 ms to 1 m/s
      ramp 1000 ms to 0 m/s
    """

  expect run_sheet(sheet, "--only wagon") == planned("large_stretch")
}

test "of two plans that add the same time, the one that spares the revolve is printed" {
  sheet = """
    limit speed 1.284 m/s
    limit acceleration 9 m/s2
    wagon size 2 m long 1 m wide
    revolve cue at 0 ms from 0 deg
      ramp 1000 ms to 20 deg/s
      ramp 1000 ms to 0 deg/s
    wagon cue at 0 ms from 0 m
      ramp 1000 ms to 1 m/s
      ramp 1000 ms to 0 m/s
    """

  expect run_sheet(sheet) == planned("tied_plans")
}

test "a stretch is passed over if every rounding of its speeds breaks a limit" {
  // At 300%, the 1 ms ramp is exactly at the acceleration limit.
  sheet = """
    limit speed 2 m/s
    limit acceleration 1 m/s2
    wagon size 2 m long 1 m wide
    revolve cue at 0 ms from 0 deg
      hold 1000 ms
    wagon cue at 1000 ms from -3 m
      ramp 2000 ms to 2.999 m/s
      ramp 1 ms to 3.008 m/s
      ramp 1000 ms to 0 m/s
    """

  expect run_sheet(sheet, "--only wagon") == planned("passed_over")
}

// Scenery

test "the example with scenery is planned to miss the mast" {
  expect run_sheet(scenery_example) == planned("scenery")
}

test "the revolve alone can't be slowed enough without hitting the mast" {
  expect run_sheet(crossing() + clearance + mast, "--only revolve") == no_plan("mast_only_revolve")
}

test "a move that's slow enough but too close is stretched" {
  sheet = crossing(speed_limit: 2.0, acceleration_limit: 1.0) + """
    limit clearance 0.5 m
    scenery portal from -2.5 m 3.1 m to 0 m 2.7 m
    """

  expect run_sheet(sheet, "--only wagon") == planned("too_close_stretched")
}

test "a gap that equals the clearance is clear, and gaps count from the first cue's start" {
  sheet = """
    limit speed 1 m/s
    limit acceleration 0.5 m/s2
    wagon size 2.4 m long 1.8 m wide
    revolve cue at 1000 ms from 0 deg
      hold 500 ms
    wagon cue at 2000 ms from -3 m
      ramp 2000 ms to 0.6 m/s
      hold 8000 ms
      ramp 2000 ms to 0 m/s
    limit clearance 0.3 m
    scenery wall from 0 m 1.2 m to 5 m 1.2 m
    scenery lamp from -5 m 0 m to -5 m 0 m
    """

  expect run_sheet(sheet) == planned("at_clearance")
}

test "no stretch clears a piece that the wagon starts on" {
  gauze = "scenery gauze from -3 m -2 m to -3 m 2 m\n"
  expect run_sheet(crossing() + clearance + gauze) == no_plan("starts_on_piece")
}

test "a post is seen between the samples of a long step" {
  sheet = """
    limit speed 1 m/s
    limit acceleration 0.5 m/s2
    wagon size 0.6 m long 0.6 m wide
    revolve cue at 0 ms from 0 deg
      ramp 3000 ms to 15 deg/s
      hold 1437000 ms
      ramp 3000 ms to 0 deg/s
    wagon cue at 0 ms from 3 m
      hold 1000 ms
    limit clearance 0.1 m
    limit stretch 100%
    scenery pole from 0 m 3.1 m to 0 m 3.1 m
    """

  expect run_sheet(sheet) == no_plan("pole_in_long_step")
}

// Scenery that the wagon only just clears

// The revolve makes three and a quarter turns, and the wagon then runs out between two walls. With
// `side` at 1.2 m, each is exactly the clearance from it.
fn portal(side: F64) -> Text {
  """
    limit speed 0.6 m/s
    limit acceleration 0.5 m/s2
    wagon size 2.4 m long 1.8 m wide
    revolve cue at 0 ms from 0 deg
      ramp 3000 ms to 15 deg/s
      hold 75000 ms
      ramp 3000 ms to 0 deg/s
    wagon cue at 81000 ms from 2 m
      ramp 2000 ms to 0.6 m/s
      hold 8000 ms
      ramp 2000 ms to 0 m/s
    wagon follows revolve
    limit clearance 0.3 m
    limit stretch 149%
    scenery left from -{side} m 5 m to -{side} m 9 m
    scenery right from {side} m 5 m to {side} m 9 m

    """
}

test "a portal that the wagon fits exactly doesn't cost the plan" {
  expect run_sheet(portal(side: 1.2)) == planned("exact_portal")
}

test "a portal that's 1 mm too narrow on each side has no plan" {
  expect run_sheet(portal(side: 1.199)) == no_plan("narrow_portal")
}

test "a deep portal that the wagon fits exactly costs no extra stretch" {
  sheet = """
    limit speed 0.6 m/s
    limit acceleration 0.5 m/s2
    wagon size 2.4 m long 1.8 m wide
    revolve cue at 0 ms from 90 deg
      ramp 3000 ms to 15 deg/s
      hold 45000 ms
      ramp 3000 ms to 0 deg/s
    wagon cue at 51000 ms from 2 m
      ramp 2000 ms to 0.6 m/s
      hold 13000 ms
      ramp 2000 ms to 0 m/s
    wagon follows revolve
    limit clearance 0.3 m
    scenery left from -1.2 m 5 m to -1.2 m 12 m
    scenery right from 1.2 m 5 m to 1.2 m 12 m
    """

  expect run_sheet(sheet) == planned("deep_portal")
}

test "a pair is passed over if twelve figures break a limit, and fewer graze the clearance" {
  // With the wagon at 140%, its 1 ms ramp is exactly at the acceleration limit. It gets 141%.
  sheet = """
    limit speed 1.1 m/s
    limit acceleration 25 m/s2
    wagon size 2 m long 1 m wide
    revolve cue at 0 ms from 0 deg
      ramp 1000 ms to 30 deg/s
      hold 239000 ms
      ramp 1000 ms to 0 deg/s
    wagon cue at 241000 ms from 2 m
      ramp 2000 ms to 1.399 m/s
      ramp 1 ms to 1.448 m/s
      ramp 9000 ms to 0 m/s
    wagon follows revolve
    limit clearance 0.3 m
    limit stretch 160%
    scenery left from 4 m 0.8 m to 12 m 0.8 m
    scenery right from 4 m -0.8 m to 12 m -0.8 m
    """

  expect run_sheet(sheet) == planned("passed_over_at_portal")
}

// A wagon that follows the revolve

test "a following wagon's cue starts later when the revolve is stretched" {
  expect run_sheet(crossing() + follows) == planned("following")
}

test "a following wagon's cue that starts as the revolve stops still does once that's stretched" {
  expect run_sheet(crossing(revolve_ms: 1000, wagon_ms: 16_000) + follows)
    == planned("following_as_revolve_stops")
}

test "--only revolve still moves a following wagon's start, to a hundredth of a millisecond" {
  expect run_sheet(crossing(revolve_ms: 500, wagon_ms: 4507) + follows, "--only revolve")
    == planned("following_only_revolve")
}

test "a following wagon keeps its start if the revolve isn't stretched" {
  expect run_sheet(crossing(speed_limit: 1.2, acceleration_limit: 0.7) + follows, "--only wagon")
    == planned("following_only_wagon")
}

test "a following wagon keeps its start if the cues start together" {
  expect run_sheet(crossing(revolve_ms: 2000, wagon_ms: 2000) + follows)
    == planned("following_together")
}

test "a following wagon keeps its start if its cue starts first" {
  sheet = crossing(revolve_ms: 3000, wagon_ms: each(0, 2000, 2999))
  options = each("", "--only revolve")
  ran = run_sheet(sheet + follows, options)
  expect ran.stdout.contains("Stretch the revolve cue")
  expect ran == run_sheet(sheet, options)
}

test "a following wagon's gaps are judged with its new start" {
  expect run_sheet(crossing() + follows + clearance + mast) == planned("following_past_mast")
}

// A following wagon's waits

test "the proposal says so if a wait makes the wagon set off before the revolve stops" {
  expect run_sheet(crossing(wagon_ms: 1000, wait_ms: 14_000) + follows) == planned("early_set_off")
}

test "a set-off after a wait gets no line if it's at the entered angle" {
  expect run_sheet(crossing(wagon_ms: 1000, wait_ms: 19_000) + follows)
    == planned("unchanged_set_off")
}

test "each set-off after a wait gets a line, even if the wagon's cue starts first" {
  sheet = """
    limit speed 0.8 m/s
    limit acceleration 0.5 m/s2
    wagon size 2.4 m long 1.8 m wide
    revolve cue at 2000 ms from 0 deg
      ramp 3000 ms to 15 deg/s
      hold 9000 ms
      ramp 3000 ms to 0 deg/s
    wagon cue at 0 ms from -3 m
      ramp 2000 ms to 0.5 m/s
      ramp 2000 ms to 0 m/s
      hold 1000 ms
      ramp 2000 ms to 0 m/s
      ramp 2000 ms to 0.5 m/s
      ramp 2000 ms to 0 m/s
      ramp 2000 ms to -0.25 m/s
      ramp 2000 ms to 0 m/s
      hold 2000 ms
      ramp 2000 ms to 0.5 m/s
      ramp 2000 ms to 0 m/s
      hold 1000 ms
    wagon follows revolve
    """

  expect run_sheet(sheet, "--only revolve") == planned("two_set_offs")
}
