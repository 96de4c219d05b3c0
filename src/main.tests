// These tests run the real main on a simulated machine.
import server/scenarios { CommandResult, run_command, start_command, write_file }

const crossing: Str = embed "../examples/crossing.cues"
const crossing_plan: Str = embed "../test/crossing.out"

fn with_tool(scene: fn()) {
  scenarios.run(main, autostart: false, files: [("crossing", crossing)], scene)
}

test "plans the example, from a file or from standard input" with scenarios {
  with_tool(() => {
    expect run_command("crossing") == CommandResult { stdout: crossing_plan }
    expect run_command("-", input: crossing) == CommandResult { stdout: crossing_plan }
  })
}

test "a move that's within the limits is run as it was entered" with scenarios {
  with_tool(() => {
    ran = run_command("-", input: crossing.replace("1 m/s", "1.26 m/s").replace("0.5 m", "0.67 m"))
    expect ran.exit_code == 0 and ran.stdout.starts_with("As entered: within the limits\n")
    expect not ran.stdout.contains("Proposal") and ran.stdout.contains("15000  revolve  stopped")
  })
}

test "--only leaves the other cue alone" with scenarios {
  with_tool(() => {
    ran = run_command("crossing --only revolve")
    expect ran.exit_code == 0
    expect ran.stdout.contains("Stretch the revolve cue to 146%, from 15000 ms to 21900 ms.")
    expect ran.stdout.contains("Leave the wagon cue at 12000 ms. It still ends at 3.000 m.")
  })
}

test "--only wagon spares the revolve, though stretching that adds less time" with scenarios {
  with_tool(() => {
    sheet = crossing.replace("limit speed 1 m/s", "limit speed 1.22 m/s").replace("0.5 m", "9 m")
    expect run_command("-", input: sheet).stdout.contains("Stretch the revolve cue to 105%")
    ran = run_command("- --only wagon", input: sheet)
    expect ran.exit_code == 0 and ran.stdout.contains("Leave the revolve cue at 15000 ms.")
    expect ran.stdout.contains("Stretch the wagon cue to 112%")
  })
}

test "without a plan, there's no timeline" with scenarios {
  (as_entered, _) = crossing_plan.cut_text("Proposal")
  refusal = "No plan: stretching the wagon cue doesn't bring this move within the limits.\n"
  with_tool(() => {
    expect run_command("crossing --only wagon")
      == CommandResult { exit_code: 1, stdout: as_entered + refusal }
  })
}

const stretch_limit_plan: Str = embed "../test/stretch_limit.out"

test "a stretch limit moves the stretch to the other cue, or is named if there's no plan"
    with scenarios {
  with_tool(() => {
    expect run_command("-", input: crossing + "limit stretch 134%\n")
      == CommandResult { stdout: stretch_limit_plan }

    ran = run_command("- --only revolve", input: crossing + "limit stretch 145%\n")
    expect ran.exit_code == 1
    expect ran.stdout.ends_with(
      "\nNo plan: stretching the revolve cue up to 145% doesn't bring this move within the limits.\n"
    )
  })
}

fn refused(message: Str) -> CommandResult {
  CommandResult { exit_code: 2, stderr: "wagon-plan: {message}\n" }
}

test "input that can't be used exits with 2" with scenarios {
  with_tool(() => {
    write_file("binary", [u8(255)])
    expect run_command("binary") == refused("the sheet isn't UTF-8")
    expect run_command("x") == refused("\"x\": no such file or folder")
    expect run_command("-", input: "") == refused("the sheet has no 'limit speed N m/s' line")
    expect run_command("-", input: "\nlimit speed 0 m/s")
      == refused("line 2: '0' has to be above 0")
    expect run_command("crossing --only both").exit_code == 2
  })
}

test "output that's lost exits with 3" with scenarios {
  with_tool(() => {
    process = start_command("crossing")
    process.close_output()
    expect process.wait_for_exit(1m) == 3
  })
}
