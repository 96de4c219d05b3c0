// These tests run the real main on a simulated machine.
import server/scenarios { CommandResult, run_command, start_command, write_file }

const crossing: Str = embed "../examples/crossing.cues"
const reports = embed "../test/reports/"

fn saved_report(name: Str) -> Text {
  (_, bytes) = reports.first_where(((file, _)) => file == "{name}.out")
    else panic("test/reports has no {name}.out")
  bytes.utf8() else panic("{name}.out isn't UTF-8")
}

fn with_tool(scene: fn()) {
  scenarios.run(main, autostart: false, files: [("crossing", crossing)], scene)
}

test "plans the example, from a file or from standard input" with scenarios {
  with_tool(() => {
    expect run_command("crossing") == CommandResult { stdout: saved_report("crossing") }
    expect run_command("-", input: crossing) == CommandResult { stdout: saved_report("crossing") }
  })
}

test "a move that's within the limits is run as it was entered" with scenarios {
  with_tool(() => {
    ran = run_command("-", input: crossing.replace("1 m/s", "1.26 m/s").replace("0.5 m", "0.67 m"))
    expect ran.exit_code == 0 and ran.stdout.starts_with("As entered: within the limits\n")
    expect not ran.stdout.contains("Proposal") and ran.stdout.contains("15000  revolve  stopped")
  })
}

test "--only leaves the other cue alone" with scenarios {
  with_tool(() => {
    ran = run_command("crossing --only revolve")
    expect ran.exit_code == 0
    expect ran.stdout.contains("Stretch the revolve cue to 146%, from 15000 ms to 21900 ms.")
    expect ran.stdout.contains("Leave the wagon cue at 12000 ms. It still ends at 3.000 m.")
  })
}

test "--only wagon spares the revolve, though stretching that adds less time" with scenarios {
  with_tool(() => {
    sheet = crossing.replace("limit speed 1 m/s", "limit speed 1.22 m/s").replace("0.5 m", "9 m")
    expect run_command("-", input: sheet).stdout.contains("Stretch the revolve cue to 105%")
    ran = run_command("- --only wagon", input: sheet)
    expect ran.exit_code == 0 and ran.stdout.contains("Leave the revolve cue at 15000 ms.")
    expect ran.stdout.contains("Stretch the wagon cue to 112%")
  })
}

test "without a plan, there's no timeline" with scenarios {
  planned = saved_report("crossing")
  (as_entered, _) = planned.cut_text("Proposal")
  refusal = "No plan: stretching the wagon cue doesn't bring this move within the limits.\n"
  with_tool(() => {
    expect run_command("crossing --only wagon")
      == CommandResult { exit_code: 1, stdout: as_entered + refusal }
  })
}

test "a stretch limit moves the stretch to the other cue, or is named if there's no plan"
    with scenarios {
  with_tool(() => {
    expect run_command("-", input: crossing + "limit stretch 134%\n")
      == CommandResult { stdout: saved_report("stretch_limit") }

    ran = run_command("- --only revolve", input: crossing + "limit stretch 145%\n")
    expect ran.exit_code == 1
    expect ran.stdout.ends_with(
      "\nNo plan: stretching the revolve cue up to 145% doesn't bring this move within the limits.\n"
    )
  })
}

fn refused(message: Str) -> CommandResult {
  CommandResult { exit_code: 2, stderr: "wagon-plan: {message}\n" }
}

test "input that can't be used exits with 2" with scenarios {
  with_tool(() => {
    write_file("binary", [u8(255)])
    expect run_command("binary") == refused("the sheet isn't UTF-8")
    expect run_command("x") == refused("\"x\": no such file or folder")
    expect run_command("-", input: "") == refused("the sheet has no 'limit speed N m/s' line")
    expect run_command("-", input: "\nlimit speed 0 m/s")
      == refused("line 2: '0' has to be above 0")
    expect run_command("crossing --only both").exit_code == 2
  })
}

test "output that's lost exits with 3" with scenarios {
  with_tool(() => {
    process = start_command("crossing")
    process.close_output()
    expect process.wait_for_exit(1m) == 3
  })
}

const scenery: Str = embed "../examples/scenery.cues"

test "plans the example with scenery, and refuses it without a clearance" with scenarios {
  with_tool(() => {
    expect run_command("-", input: scenery) == CommandResult { stdout: saved_report("scenery") }
    expect run_command("-", input: scenery.replace("limit clearance", "#"))
      == refused("the sheet has no 'limit clearance N m' line")
  })
}

test "the revolve alone can't be slowed enough without hitting the mast" with scenarios {
  sheet = crossing + """
    limit clearance 0.3 m
    scenery mast from -1.9 m 3.4 m to -1.9 m 3.4 m
    """

  stdout = saved_report("mast_only_revolve")
  with_tool(() => {
    expect run_command("- --only revolve", input: sheet) == CommandResult { exit_code: 1, stdout }
  })
}

test "a move that's slow enough but too close is stretched" with scenarios {
  sheet = crossing.replace("1 m/s", "2 m/s").replace("0.5 m", "1 m") + """
    limit clearance 0.5 m
    scenery portal from -2.5 m 3.1 m to 0 m 2.7 m
    """

  stdout = saved_report("too_close_stretched")
  with_tool(() => {
    expect run_command("- --only wagon", input: sheet) == CommandResult { stdout }
  })
}

test "a gap that equals the clearance is clear, and gaps count from the first cue's start"
    with scenarios {
  sheet = """
    limit speed 1 m/s
    limit acceleration 0.5 m/s2
    wagon size 2.4 m long 1.8 m wide
    revolve cue at 1000 ms from 0 deg
      hold 500 ms
    wagon cue at 2000 ms from -3 m
      ramp 2000 ms to 0.6 m/s
      hold 8000 ms
      ramp 2000 ms to 0 m/s
    limit clearance 0.3 m
    scenery wall from 0 m 1.2 m to 5 m 1.2 m
    scenery lamp from -5 m 0 m to -5 m 0 m
    """

  stdout = saved_report("at_clearance")
  with_tool(() => {
    expect run_command("-", input: sheet) == CommandResult { stdout }
  })
}

test "no stretch clears a piece that the wagon starts on" with scenarios {
  sheet = crossing + """
    limit clearance 0.3 m
    scenery gauze from -3 m -2 m to -3 m 2 m
    """

  stdout = saved_report("starts_on_piece")
  with_tool(() => {
    expect run_command("-", input: sheet) == CommandResult { exit_code: 1, stdout }
  })
}

test "a post is seen between the samples of a long step" with scenarios {
  sheet = """
    limit speed 1 m/s
    limit acceleration 0.5 m/s2
    wagon size 0.6 m long 0.6 m wide
    revolve cue at 0 ms from 0 deg
      ramp 3000 ms to 15 deg/s
      hold 1437000 ms
      ramp 3000 ms to 0 deg/s
    wagon cue at 0 ms from 3 m
      hold 1000 ms
    limit clearance 0.1 m
    limit stretch 100%
    scenery pole from 0 m 3.1 m to 0 m 3.1 m
    """

  stdout = saved_report("pole_in_long_step")
  with_tool(() => {
    expect run_command("-", input: sheet) == CommandResult { exit_code: 1, stdout }
  })
}

// Returns the example with these starts, and a wagon that follows the revolve.
fn following(revolve_ms: Int, wagon_ms: Int) -> Text {
  crossing
      .replace("wagon cue at 2000", "wagon cue at {wagon_ms}")
      .replace("revolve cue at 0", "revolve cue at {revolve_ms}")
    + "wagon follows revolve\n"
}

test "a following wagon starts later when the revolve is stretched" with scenarios {
  sheet = following(0, 2000)
  stdout = saved_report("following")
  with_tool(() => {
    expect run_command("-", input: sheet) == CommandResult { stdout }
  })
}

test "a wagon that sets off as the revolve stops still does" with scenarios {
  sheet = following(1000, 16_000)
  stdout = saved_report("following_as_revolve_stops")
  with_tool(() => {
    expect run_command("-", input: sheet) == CommandResult { stdout }
  })
}

test "--only revolve still moves the start, to a hundredth of a millisecond" with scenarios {
  sheet = following(500, 4507)
  stdout = saved_report("following_only_revolve")
  with_tool(() => {
    expect run_command("- --only revolve", input: sheet) == CommandResult { stdout }
  })
}

test "the start stays if the revolve isn't stretched" with scenarios {
  sheet = following(0, 2000).replace("1 m/s", "1.2 m/s").replace("0.5 m", "0.7 m")
  stdout = saved_report("following_only_wagon")
  with_tool(() => {
    expect run_command("- --only wagon", input: sheet) == CommandResult { stdout }
  })
}

test "the start stays if the cues start together" with scenarios {
  sheet = following(2000, 2000)
  stdout = saved_report("following_together")
  with_tool(() => {
    expect run_command("-", input: sheet) == CommandResult { stdout }
  })
}

test "gaps are judged with the new start" with scenarios {
  sheet = following(0, 2000) + """
    limit clearance 0.3 m
    scenery mast from -1.9 m 3.4 m to -1.9 m 3.4 m
    """

  stdout = saved_report("following_past_mast")
  with_tool(() => {
    expect run_command("-", input: sheet) == CommandResult { stdout }
  })
}

test "a second 'wagon follows revolve' is refused" with scenarios {
  with_tool(() => {
    expect run_command("-", input: following(0, 2000) + "wagon follows revolve\n")
      == refused("line 16: this is a second 'wagon follows revolve' line")
  })
}

test "a following wagon that sets off first isn't started earlier" with scenarios {
  sheet = following(3000, each(0, 2000, 2999))
  args = each("-", "- --only revolve")
  with_tool(() => {
    ran = run_command(args, input: sheet)
    expect ran.stdout.contains("Stretch the revolve cue")
    expect ran == run_command(args, input: sheet.replace("wagon follows revolve", ""))
  })
}

// Returns the example with a following wagon whose cue starts at 1000 ms, and begins with a wait.
fn waiting(wait_ms: Int) -> Text {
  following(0, 1000).replace("from -3 m\n", "from -3 m\n  hold {wait_ms} ms\n")
}

test "the proposal says so if a wait makes the wagon set off before the revolve stops"
    with scenarios {
  sheet = waiting(14_000)
  stdout = saved_report("early_set_off")
  with_tool(() => {
    expect run_command("-", input: sheet) == CommandResult { stdout }
  })
}

test "each set-off after a wait gets a line, even if the wagon's cue starts first" with scenarios {
  sheet = """
    limit speed 0.8 m/s
    limit acceleration 0.5 m/s2
    wagon size 2.4 m long 1.8 m wide
    revolve cue at 2000 ms from 0 deg
      ramp 3000 ms to 15 deg/s
      hold 9000 ms
      ramp 3000 ms to 0 deg/s
    wagon cue at 0 ms from -3 m
      ramp 2000 ms to 0.5 m/s
      ramp 2000 ms to 0 m/s
      hold 1000 ms
      ramp 2000 ms to 0 m/s
      ramp 2000 ms to 0.5 m/s
      ramp 2000 ms to 0 m/s
      ramp 2000 ms to -0.25 m/s
      ramp 2000 ms to 0 m/s
      hold 2000 ms
      ramp 2000 ms to 0.5 m/s
      ramp 2000 ms to 0 m/s
      hold 1000 ms
    wagon follows revolve
    """

  stdout = saved_report("two_set_offs")
  with_tool(() => {
    expect run_command("- --only revolve", input: sheet) == CommandResult { stdout }
  })
}

test "a set-off at the entered angle gets no line" with scenarios {
  sheet = waiting(19_000)
  stdout = saved_report("unchanged_set_off")
  with_tool(() => {
    expect run_command("-", input: sheet) == CommandResult { stdout }
  })
}

// Returns a sheet in which the revolve makes three and a quarter turns, and the wagon then runs out
// between two walls. With `side` at 1.2 m, each is exactly the clearance from it.
fn portal(side: Str) -> Text {
  """
    limit speed 0.6 m/s
    limit acceleration 0.5 m/s2
    wagon size 2.4 m long 1.8 m wide
    revolve cue at 0 ms from 0 deg
      ramp 3000 ms to 15 deg/s
      hold 75000 ms
      ramp 3000 ms to 0 deg/s
    wagon cue at 81000 ms from 2 m
      ramp 2000 ms to 0.6 m/s
      hold 8000 ms
      ramp 2000 ms to 0 m/s
    wagon follows revolve
    limit clearance 0.3 m
    limit stretch 149%
    scenery left from -{side} m 5 m to -{side} m 9 m
    scenery right from {side} m 5 m to {side} m 9 m

    """
}

test "a portal that the wagon fits exactly doesn't cost the plan" with scenarios {
  sheet = portal("1.2")
  stdout = saved_report("exact_portal")
  with_tool(() => {
    expect run_command("-", input: sheet) == CommandResult { stdout }
  })
}

test "nor does a deeper one cost extra stretch" with scenarios {
  sheet = """
    limit speed 0.6 m/s
    limit acceleration 0.5 m/s2
    wagon size 2.4 m long 1.8 m wide
    revolve cue at 0 ms from 90 deg
      ramp 3000 ms to 15 deg/s
      hold 45000 ms
      ramp 3000 ms to 0 deg/s
    wagon cue at 51000 ms from 2 m
      ramp 2000 ms to 0.6 m/s
      hold 13000 ms
      ramp 2000 ms to 0 m/s
    wagon follows revolve
    limit clearance 0.3 m
    scenery left from -1.2 m 5 m to -1.2 m 12 m
    scenery right from 1.2 m 5 m to 1.2 m 12 m
    """

  stdout = saved_report("deep_portal")
  with_tool(() => {
    expect run_command("-", input: sheet) == CommandResult { stdout }
  })
}

test "a portal that's 1 mm too narrow on each side has no plan" with scenarios {
  sheet = portal("1.199")
  stdout = saved_report("narrow_portal")
  with_tool(() => {
    expect run_command("-", input: sheet) == CommandResult { exit_code: 1, stdout }
  })
}

test "a mistyped 'wagon follows revolve' is told that form too" with scenarios {
  forms =
    "'wagon size N m long N m wide' or 'wagon cue at N ms from N m' or 'wagon follows revolve'"
  with_tool(() => {
    expect run_command("-", input: crossing + "wagon follow revolve\n")
      == refused("line 15: expected {forms}")
  })
}
