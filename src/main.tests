// These tests run the real main on a simulated machine.
import server/scenarios { CommandResult, run_command, start_command, write_file }

const crossing: Str = embed "../examples/crossing.cues"
const crossing_plan: Str = embed "../test/crossing.out"

fn with_tool(scene: fn()) {
  scenarios.run(main, autostart: false, files: [("crossing", crossing)], scene)
}

test "plans the example, from a file or from standard input" with scenarios {
  with_tool(() => {
    expect run_command("crossing") == CommandResult { stdout: crossing_plan }
    expect run_command("-", input: crossing) == CommandResult { stdout: crossing_plan }
  })
}

test "a move that's within the limits is run as it was entered" with scenarios {
  with_tool(() => {
    ran = run_command("-", input: crossing.replace("1 m/s", "1.26 m/s").replace("0.5 m", "0.67 m"))
    expect ran.exit_code == 0 and ran.stdout.starts_with("As entered: within the limits\n")
    expect not ran.stdout.contains("Proposal") and ran.stdout.contains("15000  revolve  stopped")
  })
}

test "--only leaves the other cue alone" with scenarios {
  with_tool(() => {
    ran = run_command("crossing --only revolve")
    expect ran.exit_code == 0
    expect ran.stdout.contains("Stretch the revolve cue to 146%, from 15000 ms to 21900 ms.")
    expect ran.stdout.contains("Leave the wagon cue at 12000 ms. It still ends at 3.000 m.")
  })
}

test "--only wagon spares the revolve, though stretching that adds less time" with scenarios {
  with_tool(() => {
    sheet = crossing.replace("limit speed 1 m/s", "limit speed 1.22 m/s").replace("0.5 m", "9 m")
    expect run_command("-", input: sheet).stdout.contains("Stretch the revolve cue to 105%")
    ran = run_command("- --only wagon", input: sheet)
    expect ran.exit_code == 0 and ran.stdout.contains("Leave the revolve cue at 15000 ms.")
    expect ran.stdout.contains("Stretch the wagon cue to 112%")
  })
}

test "without a plan, there's no timeline" with scenarios {
  (as_entered, _) = crossing_plan.cut_text("Proposal")
  refusal = "No plan: stretching the wagon cue doesn't bring this move within the limits.\n"
  with_tool(() => {
    expect run_command("crossing --only wagon")
      == CommandResult { exit_code: 1, stdout: as_entered + refusal }
  })
}

const stretch_limit_plan: Str = embed "../test/stretch_limit.out"

test "a stretch limit moves the stretch to the other cue, or is named if there's no plan"
    with scenarios {
  with_tool(() => {
    expect run_command("-", input: crossing + "limit stretch 134%\n")
      == CommandResult { stdout: stretch_limit_plan }

    ran = run_command("- --only revolve", input: crossing + "limit stretch 145%\n")
    expect ran.exit_code == 1
    expect ran.stdout.ends_with(
      "\nNo plan: stretching the revolve cue up to 145% doesn't bring this move within the limits.\n"
    )
  })
}

fn refused(message: Str) -> CommandResult {
  CommandResult { exit_code: 2, stderr: "wagon-plan: {message}\n" }
}

test "input that can't be used exits with 2" with scenarios {
  with_tool(() => {
    write_file("binary", [u8(255)])
    expect run_command("binary") == refused("the sheet isn't UTF-8")
    expect run_command("x") == refused("\"x\": no such file or folder")
    expect run_command("-", input: "") == refused("the sheet has no 'limit speed N m/s' line")
    expect run_command("-", input: "\nlimit speed 0 m/s")
      == refused("line 2: '0' has to be above 0")
    expect run_command("crossing --only both").exit_code == 2
  })
}

test "output that's lost exits with 3" with scenarios {
  with_tool(() => {
    process = start_command("crossing")
    process.close_output()
    expect process.wait_for_exit(1m) == 3
  })
}

const scenery: Str = embed "../examples/scenery.cues"
const scenery_plan: Str = embed "../test/scenery.out"

test "plans the example with scenery, and refuses it without a clearance" with scenarios {
  with_tool(() => {
    expect run_command("-", input: scenery) == CommandResult { stdout: scenery_plan }
    expect run_command("-", input: scenery.replace("limit clearance", "#"))
      == refused("the sheet has no 'limit clearance N m' line")
  })
}

test "the revolve alone can't be slowed enough without hitting the mast" with scenarios {
  sheet = crossing + """
    limit clearance 0.3 m
    scenery mast from -1.9 m 3.4 m to -1.9 m 3.4 m
    """

  stdout = """
    As entered: OVER THE LIMITS
                            peak  limit  of limit  at ms  corner       x (m)   y (m)
      speed (m/s)          1.260  1.000      126%   4000  rear right  -2.308  -2.906
      acceleration (m/s2)  0.670  0.500      134%   3000  rear right  -3.397  -2.381
      Worst: acceleration at 3000 ms, at the rear right corner.
      Gap to mast: 0.86 m at 11000 ms.

    No plan: stretching the revolve cue up to 500% doesn't bring this move within the limits.

    """

  with_tool(() => {
    expect run_command("- --only revolve", input: sheet) == CommandResult { exit_code: 1, stdout }
  })
}

test "a move that's slow enough but too close is stretched" with scenarios {
  sheet = crossing.replace("1 m/s", "2 m/s").replace("0.5 m", "1 m") + """
    limit clearance 0.5 m
    scenery portal from -2.5 m 3.1 m to 0 m 2.7 m
    """

  stdout = """
    As entered: OVER THE LIMITS
                            peak  limit  of limit  at ms  corner       x (m)   y (m)
      speed (m/s)          1.260  2.000       63%   4000  rear right  -2.308  -2.906
      acceleration (m/s2)  0.670  1.000       67%   3000  rear right  -3.397  -2.381
      Worst: acceleration at 3000 ms, at the rear right corner.
      Gap to portal: 0.34 m at 10300 ms. TOO CLOSE.

    Proposal
      Leave the revolve cue at 15000 ms. It still ends at 180.000 deg.
      Stretch the wagon cue to 106%, from 12000 ms to 12720 ms. It still ends at 3.000 m.

    As planned: within the limits
                            peak  limit  of limit  at ms  corner       x (m)   y (m)
      speed (m/s)          1.238  2.000       62%   4120  rear right  -2.216  -2.977
      acceleration (m/s2)  0.643  1.000       65%   3000  rear right  -3.413  -2.388
      Worst: acceleration at 3000 ms, at the rear right corner.
      Gap to portal: 0.52 m at 10400 ms.

    Timeline
      at ms  cue      action               for ms     from       to
          0  revolve  ramp to 15 deg/s       3000    0.000   22.500  deg
       2000  wagon    ramp to 0.56604 m/s    2120   -3.000   -2.400  m
       3000  revolve  hold at 15 deg/s       9000   22.500  157.500  deg
       4120  wagon    hold at 0.56604 m/s    8480   -2.400    2.400  m
      12000  revolve  ramp to 0 deg/s        3000  157.500  180.000  deg
      12600  wagon    ramp to 0 m/s          2120    2.400    3.000  m
      14720  wagon    stopped
      15000  revolve  stopped

    """

  with_tool(() => {
    expect run_command("- --only wagon", input: sheet) == CommandResult { stdout }
  })
}

test "a gap that equals the clearance is clear, and gaps count from the first cue's start"
    with scenarios {
  sheet = """
    limit speed 1 m/s
    limit acceleration 0.5 m/s2
    wagon size 2.4 m long 1.8 m wide
    revolve cue at 1000 ms from 0 deg
      hold 500 ms
    wagon cue at 2000 ms from -3 m
      ramp 2000 ms to 0.6 m/s
      hold 8000 ms
      ramp 2000 ms to 0 m/s
    limit clearance 0.3 m
    scenery wall from 0 m 1.2 m to 5 m 1.2 m
    scenery lamp from -5 m 0 m to -5 m 0 m
    """

  stdout = """
    As entered: within the limits
                            peak  limit  of limit  at ms  corner       x (m)  y (m)
      speed (m/s)          0.600  1.000       60%   4000  front left  -1.200  0.900
      acceleration (m/s2)  0.300  0.500       60%   2000  front left  -1.800  0.900
      Worst: speed at 4000 ms, at the front left corner.
      Gap to wall: 0.30 m at 6000 ms.
      Gap to lamp: 0.80 m at 1000 ms.

    Timeline
      at ms  cue      action           for ms    from      to
       1000  revolve  wait                500   0.000   0.000  deg
       1500  revolve  stopped
       2000  wagon    ramp to 0.6 m/s    2000  -3.000  -2.400  m
       4000  wagon    hold at 0.6 m/s    8000  -2.400   2.400  m
      12000  wagon    ramp to 0 m/s      2000   2.400   3.000  m
      14000  wagon    stopped

    """

  with_tool(() => {
    expect run_command("-", input: sheet) == CommandResult { stdout }
  })
}

test "no stretch clears a piece that the wagon starts on" with scenarios {
  sheet = crossing + """
    limit clearance 0.3 m
    scenery gauze from -3 m -2 m to -3 m 2 m
    """

  stdout = """
    As entered: OVER THE LIMITS
                            peak  limit  of limit  at ms  corner       x (m)   y (m)
      speed (m/s)          1.260  1.000      126%   4000  rear right  -2.308  -2.906
      acceleration (m/s2)  0.670  0.500      134%   3000  rear right  -3.397  -2.381
      Worst: acceleration at 3000 ms, at the rear right corner.
      Gap to gauze: 0.00 m at 0 ms. TOO CLOSE.

    No plan: stretching the revolve cue and the wagon cue up to 500% doesn't bring this move within the limits.

    """

  with_tool(() => {
    expect run_command("-", input: sheet) == CommandResult { exit_code: 1, stdout }
  })
}

test "a post is seen between the samples of a long step" with scenarios {
  sheet = """
    limit speed 1 m/s
    limit acceleration 0.5 m/s2
    wagon size 0.6 m long 0.6 m wide
    revolve cue at 0 ms from 0 deg
      ramp 3000 ms to 15 deg/s
      hold 1437000 ms
      ramp 3000 ms to 0 deg/s
    wagon cue at 0 ms from 3 m
      hold 1000 ms
    limit clearance 0.1 m
    limit stretch 100%
    scenery pole from 0 m 3.1 m to 0 m 3.1 m
    """

  stdout = """
    As entered: OVER THE LIMITS
                            peak  limit  of limit  at ms  corner      x (m)  y (m)
      speed (m/s)          0.868  1.000       87%   3000  front left  2.934  1.540
      acceleration (m/s2)  0.368  0.500       74%   3000  front left  2.934  1.540
      Worst: speed at 3000 ms, at the front left corner.
      Gap to pole: 0.00 m at 7100 ms. TOO CLOSE.

    No plan: stretching the revolve cue and the wagon cue up to 100% doesn't bring this move within the limits.

    """

  with_tool(() => {
    expect run_command("-", input: sheet) == CommandResult { exit_code: 1, stdout }
  })
}
