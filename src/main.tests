// These tests run the real main on a simulated machine.
import server/scenarios { CommandResult, run_command, start_command, write_file }

const crossing: Str = embed "../examples/crossing.cues"
const crossing_plan: Str = embed "../test/crossing.out"

fn with_tool(scene: fn()) {
  scenarios.run(main, autostart: false, files: [("crossing", crossing)], scene)
}

test "plans the example, from a file or from standard input" with scenarios {
  with_tool(() => {
    expect run_command("crossing") == CommandResult { stdout: crossing_plan }
    expect run_command("-", input: crossing) == CommandResult { stdout: crossing_plan }
  })
}

test "a move that's within the limits is run as it was entered" with scenarios {
  with_tool(() => {
    ran = run_command("-", input: crossing.replace("1 m/s", "1.26 m/s").replace("0.5 m", "0.67 m"))
    expect ran.exit_code == 0 and ran.stdout.starts_with("As entered: within the limits\n")
    expect not ran.stdout.contains("Proposal") and ran.stdout.contains("15000  revolve  stopped")
  })
}

test "--only leaves the other cue alone" with scenarios {
  with_tool(() => {
    ran = run_command("crossing --only revolve")
    expect ran.exit_code == 0
    expect ran.stdout.contains("Stretch the revolve cue to 146%, from 15000 ms to 21900 ms.")
    expect ran.stdout.contains("Leave the wagon cue at 12000 ms. It still ends at 3.000 m.")
  })
}

test "--only wagon spares the revolve, though stretching that adds less time" with scenarios {
  with_tool(() => {
    sheet = crossing.replace("limit speed 1 m/s", "limit speed 1.22 m/s").replace("0.5 m", "9 m")
    expect run_command("-", input: sheet).stdout.contains("Stretch the revolve cue to 105%")
    ran = run_command("- --only wagon", input: sheet)
    expect ran.exit_code == 0 and ran.stdout.contains("Leave the revolve cue at 15000 ms.")
    expect ran.stdout.contains("Stretch the wagon cue to 112%")
  })
}

test "without a plan, there's no timeline" with scenarios {
  (as_entered, _) = crossing_plan.cut_text("Proposal")
  refusal = "No plan: stretching the wagon cue doesn't bring this move within the limits.\n"
  with_tool(() => {
    expect run_command("crossing --only wagon")
      == CommandResult { exit_code: 1, stdout: as_entered + refusal }
  })
}

const stretch_limit_plan: Str = embed "../test/stretch_limit.out"

test "a stretch limit moves the stretch to the other cue, or is named if there's no plan"
    with scenarios {
  with_tool(() => {
    expect run_command("-", input: crossing + "limit stretch 134%\n")
      == CommandResult { stdout: stretch_limit_plan }

    ran = run_command("- --only revolve", input: crossing + "limit stretch 145%\n")
    expect ran.exit_code == 1
    expect ran.stdout.ends_with(
      "\nNo plan: stretching the revolve cue up to 145% doesn't bring this move within the limits.\n"
    )
  })
}

fn refused(message: Str) -> CommandResult {
  CommandResult { exit_code: 2, stderr: "wagon-plan: {message}\n" }
}

test "input that can't be used exits with 2" with scenarios {
  with_tool(() => {
    write_file("binary", [u8(255)])
    expect run_command("binary") == refused("the sheet isn't UTF-8")
    expect run_command("x") == refused("\"x\": no such file or folder")
    expect run_command("-", input: "") == refused("the sheet has no 'limit speed N m/s' line")
    expect run_command("-", input: "\nlimit speed 0 m/s")
      == refused("line 2: '0' has to be above 0")
    expect run_command("crossing --only both").exit_code == 2
  })
}

test "output that's lost exits with 3" with scenarios {
  with_tool(() => {
    process = start_command("crossing")
    process.close_output()
    expect process.wait_for_exit(1m) == 3
  })
}

const scenery: Str = embed "../examples/scenery.cues"
const scenery_plan: Str = embed "../test/scenery.out"

test "plans the example with scenery, and refuses it without a clearance" with scenarios {
  with_tool(() => {
    expect run_command("-", input: scenery) == CommandResult { stdout: scenery_plan }
    expect run_command("-", input: scenery.replace("limit clearance", "#"))
      == refused("the sheet has no 'limit clearance N m' line")
  })
}

test "the revolve alone can't be slowed enough without hitting the mast" with scenarios {
  sheet = crossing + """
    limit clearance 0.3 m
    scenery mast from -1.9 m 3.4 m to -1.9 m 3.4 m
    """

  stdout = """
    As entered: OVER THE LIMITS
                            peak  limit  of limit  at ms  corner       x (m)   y (m)
      speed (m/s)          1.260  1.000      126%   4000  rear right  -2.308  -2.906
      acceleration (m/s2)  0.670  0.500      134%   3000  rear right  -3.397  -2.381
      Worst: acceleration at 3000 ms, at the rear right corner.
      Gap to mast: 0.86 m at 11000 ms.

    No plan: stretching the revolve cue up to 500% doesn't bring this move within the limits.

    """

  with_tool(() => {
    expect run_command("- --only revolve", input: sheet) == CommandResult { exit_code: 1, stdout }
  })
}

test "a move that's slow enough but too close is stretched" with scenarios {
  sheet = crossing.replace("1 m/s", "2 m/s").replace("0.5 m", "1 m") + """
    limit clearance 0.5 m
    scenery portal from -2.5 m 3.1 m to 0 m 2.7 m
    """

  stdout = """
    As entered: OVER THE LIMITS
                            peak  limit  of limit  at ms  corner       x (m)   y (m)
      speed (m/s)          1.260  2.000       63%   4000  rear right  -2.308  -2.906
      acceleration (m/s2)  0.670  1.000       67%   3000  rear right  -3.397  -2.381
      Worst: acceleration at 3000 ms, at the rear right corner.
      Gap to portal: 0.34 m at 10300 ms. TOO CLOSE.

    Proposal
      Leave the revolve cue at 15000 ms. It still ends at 180.000 deg.
      Stretch the wagon cue to 106%, from 12000 ms to 12720 ms. It still ends at 3.000 m.

    As planned: within the limits
                            peak  limit  of limit  at ms  corner       x (m)   y (m)
      speed (m/s)          1.238  2.000       62%   4120  rear right  -2.216  -2.977
      acceleration (m/s2)  0.643  1.000       65%   3000  rear right  -3.413  -2.388
      Worst: acceleration at 3000 ms, at the rear right corner.
      Gap to portal: 0.52 m at 10400 ms.

    Timeline
      at ms  cue      action               for ms     from       to
          0  revolve  ramp to 15 deg/s       3000    0.000   22.500  deg
       2000  wagon    ramp to 0.56604 m/s    2120   -3.000   -2.400  m
       3000  revolve  hold at 15 deg/s       9000   22.500  157.500  deg
       4120  wagon    hold at 0.56604 m/s    8480   -2.400    2.400  m
      12000  revolve  ramp to 0 deg/s        3000  157.500  180.000  deg
      12600  wagon    ramp to 0 m/s          2120    2.400    3.000  m
      14720  wagon    stopped
      15000  revolve  stopped

    """

  with_tool(() => {
    expect run_command("- --only wagon", input: sheet) == CommandResult { stdout }
  })
}

test "a gap that equals the clearance is clear, and gaps count from the first cue's start"
    with scenarios {
  sheet = """
    limit speed 1 m/s
    limit acceleration 0.5 m/s2
    wagon size 2.4 m long 1.8 m wide
    revolve cue at 1000 ms from 0 deg
      hold 500 ms
    wagon cue at 2000 ms from -3 m
      ramp 2000 ms to 0.6 m/s
      hold 8000 ms
      ramp 2000 ms to 0 m/s
    limit clearance 0.3 m
    scenery wall from 0 m 1.2 m to 5 m 1.2 m
    scenery lamp from -5 m 0 m to -5 m 0 m
    """

  stdout = """
    As entered: within the limits
                            peak  limit  of limit  at ms  corner       x (m)  y (m)
      speed (m/s)          0.600  1.000       60%   4000  front left  -1.200  0.900
      acceleration (m/s2)  0.300  0.500       60%   2000  front left  -1.800  0.900
      Worst: speed at 4000 ms, at the front left corner.
      Gap to wall: 0.30 m at 6000 ms.
      Gap to lamp: 0.80 m at 1000 ms.

    Timeline
      at ms  cue      action           for ms    from      to
       1000  revolve  wait                500   0.000   0.000  deg
       1500  revolve  stopped
       2000  wagon    ramp to 0.6 m/s    2000  -3.000  -2.400  m
       4000  wagon    hold at 0.6 m/s    8000  -2.400   2.400  m
      12000  wagon    ramp to 0 m/s      2000   2.400   3.000  m
      14000  wagon    stopped

    """

  with_tool(() => {
    expect run_command("-", input: sheet) == CommandResult { stdout }
  })
}

test "no stretch clears a piece that the wagon starts on" with scenarios {
  sheet = crossing + """
    limit clearance 0.3 m
    scenery gauze from -3 m -2 m to -3 m 2 m
    """

  stdout = """
    As entered: OVER THE LIMITS
                            peak  limit  of limit  at ms  corner       x (m)   y (m)
      speed (m/s)          1.260  1.000      126%   4000  rear right  -2.308  -2.906
      acceleration (m/s2)  0.670  0.500      134%   3000  rear right  -3.397  -2.381
      Worst: acceleration at 3000 ms, at the rear right corner.
      Gap to gauze: 0.00 m at 0 ms. TOO CLOSE.

    No plan: stretching the revolve cue and the wagon cue up to 500% doesn't bring this move within the limits.

    """

  with_tool(() => {
    expect run_command("-", input: sheet) == CommandResult { exit_code: 1, stdout }
  })
}

test "a post is seen between the samples of a long step" with scenarios {
  sheet = """
    limit speed 1 m/s
    limit acceleration 0.5 m/s2
    wagon size 0.6 m long 0.6 m wide
    revolve cue at 0 ms from 0 deg
      ramp 3000 ms to 15 deg/s
      hold 1437000 ms
      ramp 3000 ms to 0 deg/s
    wagon cue at 0 ms from 3 m
      hold 1000 ms
    limit clearance 0.1 m
    limit stretch 100%
    scenery pole from 0 m 3.1 m to 0 m 3.1 m
    """

  stdout = """
    As entered: OVER THE LIMITS
                            peak  limit  of limit  at ms  corner      x (m)  y (m)
      speed (m/s)          0.868  1.000       87%   3000  front left  2.934  1.540
      acceleration (m/s2)  0.368  0.500       74%   3000  front left  2.934  1.540
      Worst: speed at 3000 ms, at the front left corner.
      Gap to pole: 0.00 m at 7100 ms. TOO CLOSE.

    No plan: stretching the revolve cue and the wagon cue up to 100% doesn't bring this move within the limits.

    """

  with_tool(() => {
    expect run_command("-", input: sheet) == CommandResult { exit_code: 1, stdout }
  })
}

// Returns the example with these starts, and a wagon that follows the revolve.
fn following(revolve_ms: Int, wagon_ms: Int) -> Text {
  crossing
      .replace("wagon cue at 2000", "wagon cue at {wagon_ms}")
      .replace("revolve cue at 0", "revolve cue at {revolve_ms}")
    + "wagon follows revolve\n"
}

test "a following wagon starts later when the revolve is stretched" with scenarios {
  sheet = following(0, 2000)
  stdout = """
    As entered: OVER THE LIMITS
                            peak  limit  of limit  at ms  corner       x (m)   y (m)
      speed (m/s)          1.260  1.000      126%   4000  rear right  -2.308  -2.906
      acceleration (m/s2)  0.670  0.500      134%   3000  rear right  -3.397  -2.381
      Worst: acceleration at 3000 ms, at the rear right corner.

    Proposal
      Stretch the revolve cue to 135%, from 15000 ms to 20250 ms. It still ends at 180.000 deg.
      Stretch the wagon cue to 111%, from 12000 ms to 13320 ms. It still ends at 3.000 m.
      Start the wagon cue at 2700 ms, not 2000 ms.

    As planned: within the limits
                            peak  limit  of limit  at ms  corner       x (m)   y (m)
      speed (m/s)          1.000  1.000      100%   4920  rear right  -2.568  -2.678
      acceleration (m/s2)  0.451  0.500       91%   4920  rear right  -2.568  -2.678
      Worst: speed at 4920 ms, at the rear right corner.

    Timeline
      at ms  cue      action                 for ms     from       to
          0  revolve  ramp to 11.1111 deg/s    4050    0.000   22.500  deg
       2700  wagon    ramp to 0.540541 m/s     2220   -3.000   -2.400  m
       4050  revolve  hold at 11.1111 deg/s   12150   22.500  157.500  deg
       4920  wagon    hold at 0.540541 m/s     8880   -2.400    2.400  m
      13800  wagon    ramp to 0 m/s            2220    2.400    3.000  m
      16020  wagon    stopped
      16200  revolve  ramp to 0 deg/s          4050  157.500  180.000  deg
      20250  revolve  stopped

    """

  with_tool(() => {
    expect run_command("-", input: sheet) == CommandResult { stdout }
  })
}

test "a wagon that sets off as the revolve stops still does" with scenarios {
  sheet = following(1000, 16_000)
  stdout = """
    As entered: OVER THE LIMITS
                            peak  limit  of limit  at ms  corner      x (m)   y (m)
      speed (m/s)          1.125  1.000      113%   4000  rear left  -4.225  -0.776
      acceleration (m/s2)  0.477  0.500       96%   4000  rear left  -4.225  -0.776
      Worst: speed at 4000 ms, at the rear left corner.

    Proposal
      Stretch the revolve cue to 113%, from 15000 ms to 16950 ms. It still ends at 180.000 deg.
      Leave the wagon cue at 12000 ms. It still ends at 3.000 m.
      Start the wagon cue at 17950 ms, not 16000 ms.

    As planned: within the limits
                            peak  limit  of limit  at ms  corner      x (m)   y (m)
      speed (m/s)          0.996  1.000      100%   4390  rear left  -4.225  -0.776
      acceleration (m/s2)  0.374  0.500       75%   4390  rear left  -4.225  -0.776
      Worst: speed at 4390 ms, at the rear left corner.

    Timeline
      at ms  cue      action                 for ms     from       to
       1000  revolve  ramp to 13.2743 deg/s    3390    0.000   22.500  deg
       4390  revolve  hold at 13.2743 deg/s   10170   22.500  157.500  deg
      14560  revolve  ramp to 0 deg/s          3390  157.500  180.000  deg
      17950  revolve  stopped
      17950  wagon    ramp to 0.6 m/s          2000   -3.000   -2.400  m
      19950  wagon    hold at 0.6 m/s          8000   -2.400    2.400  m
      27950  wagon    ramp to 0 m/s            2000    2.400    3.000  m
      29950  wagon    stopped

    """

  with_tool(() => {
    expect run_command("-", input: sheet) == CommandResult { stdout }
  })
}

test "--only revolve still moves the start, to a hundredth of a millisecond" with scenarios {
  sheet = following(500, 4507)
  stdout = """
    As entered: OVER THE LIMITS
                            peak  limit  of limit  at ms  corner       x (m)   y (m)
      speed (m/s)          1.260  1.000      126%   6507  rear right  -0.539  -3.671
      acceleration (m/s2)  0.664  0.500      133%   6507  rear right  -0.539  -3.671
      Worst: acceleration at 6507 ms, at the rear right corner.

    Proposal
      Stretch the revolve cue to 146%, from 15000 ms to 21900 ms. It still ends at 180.000 deg.
      Leave the wagon cue at 12000 ms. It still ends at 3.000 m.
      Start the wagon cue at 6350.22 ms, not 4507 ms.

    As planned: within the limits
                            peak  limit  of limit    at ms  corner        x (m)   y (m)
      speed (m/s)          0.999  1.000      100%  8350.22  rear right   -1.135  -3.533
      acceleration (m/s2)  0.484  0.500       97%    18020  front right  -3.521   2.433
      Worst: speed at 8350.22 ms, at the rear right corner.

    Timeline
         at ms  cue      action                for ms     from       to
           500  revolve  ramp to 10.274 deg/s    4380    0.000   22.500  deg
          4880  revolve  hold at 10.274 deg/s   13140   22.500  157.500  deg
       6350.22  wagon    ramp to 0.6 m/s         2000   -3.000   -2.400  m
       8350.22  wagon    hold at 0.6 m/s         8000   -2.400    2.400  m
      16350.22  wagon    ramp to 0 m/s           2000    2.400    3.000  m
         18020  revolve  ramp to 0 deg/s         4380  157.500  180.000  deg
      18350.22  wagon    stopped
         22400  revolve  stopped

    """

  with_tool(() => {
    expect run_command("- --only revolve", input: sheet) == CommandResult { stdout }
  })
}

test "the start stays if the revolve isn't stretched" with scenarios {
  sheet = following(0, 2000).replace("1 m/s", "1.2 m/s").replace("0.5 m", "0.7 m")
  stdout = """
    As entered: OVER THE LIMITS
                            peak  limit  of limit  at ms  corner       x (m)   y (m)
      speed (m/s)          1.260  1.200      105%   4000  rear right  -2.308  -2.906
      acceleration (m/s2)  0.670  0.700       96%   3000  rear right  -3.397  -2.381
      Worst: speed at 4000 ms, at the rear right corner.

    Proposal
      Leave the revolve cue at 15000 ms. It still ends at 180.000 deg.
      Stretch the wagon cue to 119%, from 12000 ms to 14280 ms. It still ends at 3.000 m.

    As planned: within the limits
                            peak  limit  of limit  at ms  corner       x (m)   y (m)
      speed (m/s)          1.199  1.200      100%   4380  rear right  -2.008  -3.120
      acceleration (m/s2)  0.601  0.700       86%   3000  rear right  -3.438  -2.398
      Worst: speed at 4380 ms, at the rear right corner.

    Timeline
      at ms  cue      action              for ms     from       to
          0  revolve  ramp to 15 deg/s      3000    0.000   22.500  deg
       2000  wagon    ramp to 0.5042 m/s    2380   -3.000   -2.400  m
       3000  revolve  hold at 15 deg/s      9000   22.500  157.500  deg
       4380  wagon    hold at 0.5042 m/s    9520   -2.400    2.400  m
      12000  revolve  ramp to 0 deg/s       3000  157.500  180.000  deg
      13900  wagon    ramp to 0 m/s         2380    2.400    3.000  m
      15000  revolve  stopped
      16280  wagon    stopped

    """

  with_tool(() => {
    expect run_command("- --only wagon", input: sheet) == CommandResult { stdout }
  })
}

test "the start stays if the cues start together" with scenarios {
  sheet = following(2000, 2000)
  stdout = """
    As entered: OVER THE LIMITS
                            peak  limit  of limit  at ms  corner        x (m)  y (m)
      speed (m/s)          1.260  1.000      126%  12000  front right  -1.478  3.404
      acceleration (m/s2)  0.664  0.500      133%  12000  front right  -1.478  3.404
      Worst: acceleration at 12000 ms, at the front right corner.

    Proposal
      Stretch the revolve cue to 135%, from 15000 ms to 20250 ms. It still ends at 180.000 deg.
      Stretch the wagon cue to 111%, from 12000 ms to 13320 ms. It still ends at 3.000 m.

    As planned: within the limits
                            peak  limit  of limit  at ms  corner       x (m)  y (m)
      speed (m/s)          1.000  1.000      100%  13100  front right  0.207  3.705
      acceleration (m/s2)  0.451  0.500       91%  13100  front right  0.207  3.705
      Worst: speed at 13100 ms, at the front right corner.

    Timeline
      at ms  cue      action                 for ms     from       to
       2000  revolve  ramp to 11.1111 deg/s    4050    0.000   22.500  deg
       2000  wagon    ramp to 0.540541 m/s     2220   -3.000   -2.400  m
       4220  wagon    hold at 0.540541 m/s     8880   -2.400    2.400  m
       6050  revolve  hold at 11.1111 deg/s   12150   22.500  157.500  deg
      13100  wagon    ramp to 0 m/s            2220    2.400    3.000  m
      15320  wagon    stopped
      18200  revolve  ramp to 0 deg/s          4050  157.500  180.000  deg
      22250  revolve  stopped

    """

  with_tool(() => {
    expect run_command("-", input: sheet) == CommandResult { stdout }
  })
}

test "gaps are judged with the new start" with scenarios {
  sheet = following(0, 2000) + """
    limit clearance 0.3 m
    scenery mast from -1.9 m 3.4 m to -1.9 m 3.4 m
    """

  stdout = """
    As entered: OVER THE LIMITS
                            peak  limit  of limit  at ms  corner       x (m)   y (m)
      speed (m/s)          1.260  1.000      126%   4000  rear right  -2.308  -2.906
      acceleration (m/s2)  0.670  0.500      134%   3000  rear right  -3.397  -2.381
      Worst: acceleration at 3000 ms, at the rear right corner.
      Gap to mast: 0.86 m at 11000 ms.

    Proposal
      Stretch the revolve cue to 131%, from 15000 ms to 19650 ms. It still ends at 180.000 deg.
      Stretch the wagon cue to 117%, from 12000 ms to 14040 ms. It still ends at 3.000 m.
      Start the wagon cue at 2620 ms, not 2000 ms.

    As planned: within the limits
                            peak  limit  of limit  at ms  corner        x (m)   y (m)
      speed (m/s)          0.999  1.000      100%   4960  rear right   -2.467  -2.772
      acceleration (m/s2)  0.439  0.500       88%  15720  front right  -3.446   2.402
      Worst: speed at 4960 ms, at the rear right corner.
      Gap to mast: 0.42 m at 13900 ms.

    Timeline
      at ms  cue      action                 for ms     from       to
          0  revolve  ramp to 11.4504 deg/s    3930    0.000   22.500  deg
       2620  wagon    ramp to 0.512821 m/s     2340   -3.000   -2.400  m
       3930  revolve  hold at 11.4504 deg/s   11790   22.500  157.500  deg
       4960  wagon    hold at 0.512821 m/s     9360   -2.400    2.400  m
      14320  wagon    ramp to 0 m/s            2340    2.400    3.000  m
      15720  revolve  ramp to 0 deg/s          3930  157.500  180.000  deg
      16660  wagon    stopped
      19650  revolve  stopped

    """

  with_tool(() => {
    expect run_command("-", input: sheet) == CommandResult { stdout }
  })
}

test "a second 'wagon follows revolve' is refused" with scenarios {
  with_tool(() => {
    expect run_command("-", input: following(0, 2000) + "wagon follows revolve\n")
      == refused("line 16: this is a second 'wagon follows revolve' line")
  })
}

test "a following wagon that sets off first isn't started earlier" with scenarios {
  sheet = following(3000, each(0, 2000, 2999))
  args = each("-", "- --only revolve")
  with_tool(() => {
    ran = run_command(args, input: sheet)
    expect ran.stdout.contains("Stretch the revolve cue")
    expect ran == run_command(args, input: sheet.replace("wagon follows revolve", ""))
  })
}

// Returns the example with a following wagon whose cue starts at 1000 ms, and begins with a wait.
fn waiting(wait_ms: Int) -> Text {
  following(0, 1000).replace("from -3 m\n", "from -3 m\n  hold {wait_ms} ms\n")
}

test "the proposal says so if a wait makes the wagon set off before the revolve stops"
    with scenarios {
  sheet = waiting(14_000)
  stdout = """
    As entered: OVER THE LIMITS
                            peak  limit  of limit  at ms  corner      x (m)   y (m)
      speed (m/s)          1.125  1.000      113%   3000  rear left  -4.225  -0.776
      acceleration (m/s2)  0.477  0.500       96%   3000  rear left  -4.225  -0.776
      Worst: speed at 3000 ms, at the rear left corner.

    Proposal
      Stretch the revolve cue to 113%, from 15000 ms to 16950 ms. It still ends at 180.000 deg.
      Stretch the wagon cue to 101%, from 26000 ms to 26260 ms. It still ends at 3.000 m.
      Start the wagon cue at 1130 ms, not 1000 ms.
      After a wait, the wagon sets off at 15270 ms with the revolve at 174.474 deg, not 180.000 deg.

    As planned: within the limits
                            peak  limit  of limit  at ms  corner      x (m)   y (m)
      speed (m/s)          0.996  1.000      100%   3390  rear left  -4.225  -0.776
      acceleration (m/s2)  0.495  0.500       99%  15270  rear left   4.094  -1.300
      Worst: speed at 3390 ms, at the rear left corner.

    Timeline
      at ms  cue      action                 for ms     from       to
          0  revolve  ramp to 13.2743 deg/s    3390    0.000   22.500  deg
       1130  wagon    wait                    14140   -3.000   -3.000  m
       3390  revolve  hold at 13.2743 deg/s   10170   22.500  157.500  deg
      13560  revolve  ramp to 0 deg/s          3390  157.500  180.000  deg
      15270  wagon    ramp to 0.594059 m/s     2020   -3.000   -2.400  m
      16950  revolve  stopped
      17290  wagon    hold at 0.594059 m/s     8080   -2.400    2.400  m
      25370  wagon    ramp to 0 m/s            2020    2.400    3.000  m
      27390  wagon    stopped

    """

  with_tool(() => {
    expect run_command("-", input: sheet) == CommandResult { stdout }
  })
}

test "each set-off after a wait gets a line, even if the wagon's cue starts first" with scenarios {
  sheet = """
    limit speed 0.8 m/s
    limit acceleration 0.5 m/s2
    wagon size 2.4 m long 1.8 m wide
    revolve cue at 2000 ms from 0 deg
      ramp 3000 ms to 15 deg/s
      hold 9000 ms
      ramp 3000 ms to 0 deg/s
    wagon cue at 0 ms from -3 m
      ramp 2000 ms to 0.5 m/s
      ramp 2000 ms to 0 m/s
      hold 1000 ms
      ramp 2000 ms to 0 m/s
      ramp 2000 ms to 0.5 m/s
      ramp 2000 ms to 0 m/s
      ramp 2000 ms to -0.25 m/s
      ramp 2000 ms to 0 m/s
      hold 2000 ms
      ramp 2000 ms to 0.5 m/s
      ramp 2000 ms to 0 m/s
      hold 1000 ms
    wagon follows revolve
    """

  stdout = """
    As entered: OVER THE LIMITS
                            peak  limit  of limit  at ms  corner      x (m)   y (m)
      speed (m/s)          1.021  0.800      128%   9000  rear right  0.540  -2.794
      acceleration (m/s2)  0.543  0.500      109%   9000  rear right  0.540  -2.794
      Worst: speed at 9000 ms, at the rear right corner.

    Proposal
      Stretch the revolve cue to 154%, from 15000 ms to 23100 ms. It still ends at 180.000 deg.
      Leave the wagon cue at 22000 ms. It still ends at -0.500 m.
      After a wait, the wagon sets off at 7000 ms with the revolve at 26.201 deg, not 52.500 deg.
      After a wait, the wagon sets off at 17000 ms with the revolve at 123.604 deg, not 180.000 deg.

    As planned: within the limits
                            peak  limit  of limit  at ms  corner       x (m)   y (m)
      speed (m/s)          0.799  0.800      100%   9000  rear right  -1.242  -2.561
      acceleration (m/s2)  0.383  0.500       77%   9000  rear right  -1.242  -2.561
      Worst: speed at 9000 ms, at the rear right corner.

    Timeline
      at ms  cue      action                 for ms     from       to
          0  wagon    ramp to 0.5 m/s          2000   -3.000   -2.500  m
       2000  revolve  ramp to 9.74026 deg/s    4620    0.000   22.500  deg
       2000  wagon    ramp to 0 m/s            2000   -2.500   -2.000  m
       4000  wagon    wait                     1000   -2.000   -2.000  m
       5000  wagon    wait                     2000   -2.000   -2.000  m
       6620  revolve  hold at 9.74026 deg/s   13860   22.500  157.500  deg
       7000  wagon    ramp to 0.5 m/s          2000   -2.000   -1.500  m
       9000  wagon    ramp to 0 m/s            2000   -1.500   -1.000  m
      11000  wagon    ramp to -0.25 m/s        2000   -1.000   -1.250  m
      13000  wagon    ramp to 0 m/s            2000   -1.250   -1.500  m
      15000  wagon    wait                     2000   -1.500   -1.500  m
      17000  wagon    ramp to 0.5 m/s          2000   -1.500   -1.000  m
      19000  wagon    ramp to 0 m/s            2000   -1.000   -0.500  m
      20480  revolve  ramp to 0 deg/s          4620  157.500  180.000  deg
      21000  wagon    wait                     1000   -0.500   -0.500  m
      22000  wagon    stopped
      25100  revolve  stopped

    """

  with_tool(() => {
    expect run_command("- --only revolve", input: sheet) == CommandResult { stdout }
  })
}

test "a set-off at the entered angle gets no line" with scenarios {
  sheet = waiting(19_000)
  stdout = """
    As entered: OVER THE LIMITS
                            peak  limit  of limit  at ms  corner      x (m)   y (m)
      speed (m/s)          1.125  1.000      113%   3000  rear left  -4.225  -0.776
      acceleration (m/s2)  0.477  0.500       96%   3000  rear left  -4.225  -0.776
      Worst: speed at 3000 ms, at the rear left corner.

    Proposal
      Stretch the revolve cue to 113%, from 15000 ms to 16950 ms. It still ends at 180.000 deg.
      Leave the wagon cue at 31000 ms. It still ends at 3.000 m.
      Start the wagon cue at 1130 ms, not 1000 ms.

    As planned: within the limits
                            peak  limit  of limit  at ms  corner      x (m)   y (m)
      speed (m/s)          0.996  1.000      100%   3390  rear left  -4.225  -0.776
      acceleration (m/s2)  0.374  0.500       75%   3390  rear left  -4.225  -0.776
      Worst: speed at 3390 ms, at the rear left corner.

    Timeline
      at ms  cue      action                 for ms     from       to
          0  revolve  ramp to 13.2743 deg/s    3390    0.000   22.500  deg
       1130  wagon    wait                    19000   -3.000   -3.000  m
       3390  revolve  hold at 13.2743 deg/s   10170   22.500  157.500  deg
      13560  revolve  ramp to 0 deg/s          3390  157.500  180.000  deg
      16950  revolve  stopped
      20130  wagon    ramp to 0.6 m/s          2000   -3.000   -2.400  m
      22130  wagon    hold at 0.6 m/s          8000   -2.400    2.400  m
      30130  wagon    ramp to 0 m/s            2000    2.400    3.000  m
      32130  wagon    stopped

    """

  with_tool(() => {
    expect run_command("-", input: sheet) == CommandResult { stdout }
  })
}

// Returns a sheet in which the revolve makes three and a quarter turns, and the wagon then runs out
// between two walls. With `side` at 1.2 m, each is exactly the clearance from it.
fn portal(side: Str) -> Text {
  """
    limit speed 0.6 m/s
    limit acceleration 0.5 m/s2
    wagon size 2.4 m long 1.8 m wide
    revolve cue at 0 ms from 0 deg
      ramp 3000 ms to 15 deg/s
      hold 75000 ms
      ramp 3000 ms to 0 deg/s
    wagon cue at 81000 ms from 2 m
      ramp 2000 ms to 0.6 m/s
      hold 8000 ms
      ramp 2000 ms to 0 m/s
    wagon follows revolve
    limit clearance 0.3 m
    limit stretch 149%
    scenery left from -{side} m 5 m to -{side} m 9 m
    scenery right from {side} m 5 m to {side} m 9 m

    """
}

test "a portal that the wagon fits exactly doesn't cost the plan" with scenarios {
  sheet = portal("1.2")
  stdout = """
    As entered: OVER THE LIMITS
                            peak  limit  of limit  at ms  corner      x (m)  y (m)
      speed (m/s)          0.871  0.600      146%   3000  front left  2.612  2.056
      acceleration (m/s2)  0.369  0.500       74%   3000  front left  2.612  2.056
      Worst: speed at 3000 ms, at the front left corner.
      Gap to left: 0.30 m at 85000 ms.
      Gap to right: 0.30 m at 85000 ms.

    Proposal
      Stretch the revolve cue to 146%, from 81000 ms to 118260 ms. It still ends at 1170.000 deg.
      Leave the wagon cue at 12000 ms. It still ends at 8.000 m.
      Start the wagon cue at 118260 ms, not 81000 ms.

    As planned: within the limits
                            peak  limit  of limit   at ms  corner       x (m)  y (m)
      speed (m/s)          0.600  0.600      100%  120260  front left  -0.900  3.800
      acceleration (m/s2)  0.300  0.500       60%  118260  front left  -0.900  3.200
      Worst: speed at 120260 ms, at the front left corner.
      Gap to left: 0.30 m at 122300 ms.
      Gap to right: 0.30 m at 122300 ms.

    Timeline
       at ms  cue      action                       for ms      from        to
           0  revolve  ramp to 10.2739726027 deg/s    4380     0.000    22.500  deg
        4380  revolve  hold at 10.2739726027 deg/s  109500    22.500  1147.500  deg
      113880  revolve  ramp to 0 deg/s                4380  1147.500  1170.000  deg
      118260  revolve  stopped
      118260  wagon    ramp to 0.6 m/s                2000     2.000     2.600  m
      120260  wagon    hold at 0.6 m/s                8000     2.600     7.400  m
      128260  wagon    ramp to 0 m/s                  2000     7.400     8.000  m
      130260  wagon    stopped

    """

  with_tool(() => {
    expect run_command("-", input: sheet) == CommandResult { stdout }
  })
}

test "nor does a deeper one cost extra stretch" with scenarios {
  sheet = """
    limit speed 0.6 m/s
    limit acceleration 0.5 m/s2
    wagon size 2.4 m long 1.8 m wide
    revolve cue at 0 ms from 90 deg
      ramp 3000 ms to 15 deg/s
      hold 45000 ms
      ramp 3000 ms to 0 deg/s
    wagon cue at 51000 ms from 2 m
      ramp 2000 ms to 0.6 m/s
      hold 13000 ms
      ramp 2000 ms to 0 m/s
    wagon follows revolve
    limit clearance 0.3 m
    scenery left from -1.2 m 5 m to -1.2 m 12 m
    scenery right from 1.2 m 5 m to 1.2 m 12 m
    """

  stdout = """
    As entered: OVER THE LIMITS
                            peak  limit  of limit  at ms  corner       x (m)  y (m)
      speed (m/s)          0.871  0.600      146%   3000  front left  -2.056  2.612
      acceleration (m/s2)  0.369  0.500       74%   3000  front left  -2.056  2.612
      Worst: speed at 3000 ms, at the front left corner.
      Gap to left: 0.30 m at 55000 ms.
      Gap to right: 0.30 m at 55000 ms.

    Proposal
      Stretch the revolve cue to 146%, from 51000 ms to 74460 ms. It still ends at 810.000 deg.
      Leave the wagon cue at 17000 ms. It still ends at 11.000 m.
      Start the wagon cue at 74460 ms, not 51000 ms.

    As planned: within the limits
                            peak  limit  of limit  at ms  corner       x (m)  y (m)
      speed (m/s)          0.600  0.600      100%  76460  front left  -0.900  3.800
      acceleration (m/s2)  0.300  0.500       60%  74460  front left  -0.900  3.200
      Worst: speed at 76460 ms, at the front left corner.
      Gap to left: 0.30 m at 78500 ms.
      Gap to right: 0.30 m at 78500 ms.

    Timeline
      at ms  cue      action                       for ms     from       to
          0  revolve  ramp to 10.2739726027 deg/s    4380   90.000  112.500  deg
       4380  revolve  hold at 10.2739726027 deg/s   65700  112.500  787.500  deg
      70080  revolve  ramp to 0 deg/s                4380  787.500  810.000  deg
      74460  revolve  stopped
      74460  wagon    ramp to 0.6 m/s                2000    2.000    2.600  m
      76460  wagon    hold at 0.6 m/s               13000    2.600   10.400  m
      89460  wagon    ramp to 0 m/s                  2000   10.400   11.000  m
      91460  wagon    stopped

    """

  with_tool(() => {
    expect run_command("-", input: sheet) == CommandResult { stdout }
  })
}

test "a portal that's 1 mm too narrow on each side has no plan" with scenarios {
  sheet = portal("1.199")
  stdout = """
    As entered: OVER THE LIMITS
                            peak  limit  of limit  at ms  corner      x (m)  y (m)
      speed (m/s)          0.871  0.600      146%   3000  front left  2.612  2.056
      acceleration (m/s2)  0.369  0.500       74%   3000  front left  2.612  2.056
      Worst: speed at 3000 ms, at the front left corner.
      Gap to left: 0.29 m at 85000 ms. TOO CLOSE.
      Gap to right: 0.29 m at 85000 ms. TOO CLOSE.

    No plan: stretching the revolve cue and the wagon cue up to 149% doesn't bring this move within the limits.

    """

  with_tool(() => {
    expect run_command("-", input: sheet) == CommandResult { exit_code: 1, stdout }
  })
}

test "a mistyped 'wagon follows revolve' is told that form too" with scenarios {
  forms =
    "'wagon size N m long N m wide' or 'wagon cue at N ms from N m' or 'wagon follows revolve'"
  with_tool(() => {
    expect run_command("-", input: crossing + "wagon follow revolve\n")
      == refused("line 15: expected {forms}")
  })
}
