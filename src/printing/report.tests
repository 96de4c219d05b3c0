// Most of these tests run the printed plan on the model in stage.tests.
import random
import limits/plan { Stretches, stretch_move }
import limits/sample_limits { generous, post, tightest_limit }
import limits/search { least_stretch }
import motion/move { Deck }
import motion/samples { Sketch, cue_of, huge_deck, move_of, standing_at }
import profiles/cue { Cue }
import ./stage { Stage }

fn stage_of(plan: Plan) -> Stage {
  Stage(of_plan(plan), plan.entered.deck.length, plan.entered.deck.width)
}

type StageLimit = Int where 500 <= it <= 2000

test "running the printed timeline throws no corner past the limits" (
  revolve_sketch: Sketch,
  wagon_sketch: Sketch,
  speed: StageLimit,
  acceleration: StageLimit,
) {
  set_time_limit(120s)
  move = move_of(revolve_sketch, wagon_sketch)
  plan = least_stretch(move, Limits { speed, acceleration }, Drive.all) else panic("no plan")

  // These moments fall between the planner's samples, which may miss a peak by 0.004%.
  slack = 1.00004
  for (corner_speed, corner_acceleration) in stage_of(plan).rates_by_differences() {
    expect corner_speed <= F64(speed) / 1000.0 * slack
    expect corner_acceleration <= F64(acceleration) / 1000.0 * slack
  }
}

// Plans the move, and returns the report if its timeline keeps to the limits, to nine decimals.
fn safe_report(move: Move, limits: Limits) -> Text {
  plan = least_stretch(move, limits, Drive.all) else panic("no plan")
  (fastest, harshest) = stage_of(plan).peaks_by_formulas()
  expect fastest <= F64(limits.speed) / 1000.0 + 1e-9
  expect harshest <= F64(limits.acceleration) / 1000.0 + 1e-9
  of_plan(plan)
}

const square = Deck { length: 2.0, width: 2.0 }

test "a speed gets another figure if five would round it over the limit" {
  // At 10.433 deg/s, a corner would move at 1.000005 m/s.
  revolve = cue_of(0, 0, [(3000, 41_000), (3000, 0)])
  move = Move { revolve, wagon: standing_at(4400), deck: square }
  report = safe_report(move, Limits { speed: 1000, acceleration: 500 })
  expect report.contains("revolve cue to 393%") and report.contains("ramp to 10.4326 deg/s")
}

test "rounding can't make a short ramp too steep" {
  // Five figures would give 1.0945 to 1.0955 m/s in 1.1 ms, which is 10% over the limit.
  wagon = cue_of(0, 0, [(5000, 1204), (1, 1205), (5000, 0)])
  move = Move { revolve: standing_at(0), wagon, deck: square }
  report = safe_report(move, Limits { speed: 9000, acceleration: 827 })
  expect report.contains("wagon cue to 110%")
}

test "a stretch is passed over if no figures keep it within the limits" {
  // At 300%, the short ramp is exactly at the limit, from 9.99666… to 10.02666… m/s.
  wagon = cue_of(0, 0, [(9000, 29_990), (1, 30_080), (9000, 0)])
  move = Move { revolve: standing_at(0), wagon, deck: square }
  limits = Limits { speed: 900_000, acceleration: 10_000 }
  expect peaks_of(stretch_move(move, Stretches { wagon: 300 })).are_within(limits)
  expect safe_report(move, limits).contains("wagon cue to 301%")
}

test "ten turns at the printed speeds end where the entered ones did" {
  revolve = cue_of(0, 0, [(3000, 15_000), (237_000, 15_000), (3000, 0)])
  move = Move { revolve, wagon: standing_at(4400), deck: square }
  plan =
    least_stretch(move, Limits { speed: 1000, acceleration: 500 }, Drive.all) else panic("no plan")
  expect plan.planned.revolve.stretch == 144

  run = stage_of(plan).revolve
  expect run.position(run.stop).is_near(3600.0, 0.0005)
}

type SlightStretch = Int where 100 <= it <= 130

test "the printed timeline keeps to limits that the exact plan only just meets" (
  revolve: Sketch,
  wagon: Sketch,
  revolve_stretch: SlightStretch,
  wagon_stretch: SlightStretch,
) {
  set_time_limit(120s)

  move = Move { ..move_of(revolve, wagon), deck: huge_deck }
  peaks = peaks_of(stretch_move(move, Stretches { revolve: revolve_stretch, wagon: wagon_stretch }))
  speed = tightest_limit(peaks.speed)
  _ = safe_report(move, Limits { speed, acceleration: tightest_limit(peaks.acceleration) })
}

// Returns what's said of a dash that peaks at 1 m/s and 0.5 m/s2, with single spaces.
fn findings(speed: Limit, acceleration: Limit) -> Text {
  move = Move {
    revolve: standing_at(0),
    wagon: cue_of(0, 0, [(2000, 1000), (2000, 0)]),
    deck: square,
  }

  as_entered(move, Limits { speed, acceleration }).words().list().join(" ")
}

test "the worst peak is the greater share of its limit, or the speed in a tie" {
  expect findings(2000, 999).contains("Worst: acceleration at 0 ms, at the front left corner.")
  expect findings(each(1999, 2000), 1000)
    .contains("Worst: speed at 2000 ms, at the front left corner.")
}

test "a peak that's barely over its limit isn't printed as 100%" {
  expect findings(1000, 500).starts_with("As entered: within the limits")
  expect findings(1000, 500).contains("speed (m/s) 1.000 1.000 100%")
  expect findings(999, 500).starts_with("As entered: OVER THE LIMITS")
  expect findings(999, 500).contains("speed (m/s) 1.000 0.999 101%")
}

test "each piece gets a line, and one that's too close puts the move over the limits" {
  // The front comes to rest at 3 m, after 4050 ms.
  wagon = cue_of(50, 0, [(2000, 1000), (2000, 0)])
  move = Move { revolve: standing_at(0), wagon, deck: square }
  limits = Limits { speed: 1000, acceleration: 500, scenery: [post(3305, 0, 305, name: "b")] }
  expect as_entered(move, limits).starts_with("As entered: within the limits")

  report =
    as_entered(move, Limits { ..limits, scenery: limits.scenery + [post(0, 1304, 305, name: "a")] })
  expect report.starts_with("As entered: OVER THE LIMITS")
  expect report.lines().last_items(3) == [
    "  Worst: speed at 2050 ms, at the front left corner.",
    "  Gap to b: 0.30 m at 4100 ms.",
    "  Gap to a: 0.30 m at 0 ms. TOO CLOSE.",
  ]
}

type OnStage = Int where -60 <= it <= 60

test "running the printed timeline keeps a clearance that some stretch only just meets" (
  revolve: Sketch,
  wagon: Sketch,
  revolve_stretch: SlightStretch,
  wagon_stretch: SlightStretch,
  x: OnStage,
  y: OnStage,
) {
  set_time_limit(120s)
  move = move_of(revolve, wagon)
  mast = post(x * 100, y * 100, 1, name: "mast")
  loose = Limits { speed: 900_000, acceleration: 900_000, stretch: 130, scenery: [mast] }
  known = stretch_move(move, Stretches { revolve: revolve_stretch, wagon: wagon_stretch })

  // The clearance is a hair under that move's gap, which leaves room for its rounded speeds.
  clearance =
    Limit.of(((gaps_of(known, loose)[0].reading - 1e3) / 1e6).to_int_clamped()) else return
  limits = Limits { ..loose, scenery: [Piece { ..mast, clearance }] }
  plan = least_stretch(move, limits, Drive.all) else panic("no plan")
  expect stage_of(plan).gap_to_post(F64(x) / 10.0, F64(y) / 10.0) >= F64(clearance) / 1000.0 - 1e-7
  expect plan.planned.revolve.length() + plan.planned.wagon.length()
    <= known.revolve.length() + known.wagon.length()
}

test "in the printed timeline, a following wagon's cue starts at the entered angle, and not early" (
  revolve_sketch: Sketch,
  wagon_sketch: Sketch,
  stretches: Stretches,
) {
  move = Move { ..move_of(revolve_sketch, wagon_sketch), wagon_follows: true }
  entered = stage_of(Plan(move, Stretches {}, generous))
  called_at = F64(wagon_sketch.start * 100) / 1000.0
  planned = stage_of(Plan(move, stretches, generous))
  start = planned.wagon.start()
  expect start >= called_at

  // A step begins within 0.0005 deg of its mark, and runs at most 80 deg, at speeds within 0.005%.
  expect planned.revolve.position(start).is_near(entered.revolve.position(called_at), 0.0045)
}

// So few speeds make many waits, some of them in a row, and many turns without one.
fn shuttle(seed: u64) -> Cue {
  var rng = random.new(seed), ramps = List<(Int, Int)>()
  for _ in 0..12 {
    ramps.push((100 + 100 * rng.below(15), [-500, 0, 0, 500][rng.below(4)]))
  }

  cue_of(100 * rng.below(40), 0, ramps + [(100, 0)])
}

// The model's noise comes off first, so that it doesn't decide how an exact half is rounded.
fn printed_angle(degrees: F64) -> Text {
  ((degrees * 1e11).round() / 1e11).to_fixed(3).replace("-0.000", "0.000")
}

// Returns the lines that the proposal owes a following wagon, going by the two timelines.
fn set_off_lines(entered: Stage, planned: Stage, revolve_stretch: Int) -> List<Text> {
  var lines = List<Text>()
  revolve = entered.revolve
  for index in entered.wagon.set_offs() {
    // At the exact speeds, the revolve does what was entered, by a slower clock.
    (time, start) = (planned.wagon.ramps[index].start, revolve.start())
    angle = printed_angle(revolve.position(start + (time - start) * 100.0 / F64(revolve_stretch)))
    entered_angle = printed_angle(revolve.position(entered.wagon.ramps[index].start))
    if angle == entered_angle { continue }
    lines.push(
      "  After a wait, the wagon sets off at {(time * 1e5).round() / 100.0} ms "
        + "with the revolve at {angle} deg, not {entered_angle} deg."
    )
  }

  lines
}

test "the proposal ends with every set-off after a wait that's at another angle, and no other" (
  revolve_sketch: Sketch,
  seed: u64,
  revolve_stretch: SlightStretch,
  other_stretch: SlightStretch?,
) {
  wagon_follows = each(true, false)
  move = Move { ..move_of(revolve_sketch, revolve_sketch), wagon: shuttle(seed), wagon_follows }
  stretches = Stretches { revolve: revolve_stretch, wagon: other_stretch else revolve_stretch }
  plan = Plan(move, stretches, generous)
  entered = stage_of(Plan(move, Stretches {}, generous))
  expected: List<Text> = if wagon_follows {
    set_off_lines(entered, stage_of(plan), revolve_stretch)
  } else {
    []
  }

  report = of_plan(plan)
  expect report.count("After a wait") == expected.size
  if expected.size > 0 {
    expect report.contains("{expected.join("\n")}\n\nAs planned")
  }
}

test "an angle that ends in exactly half a thousandth is printed as in the timeline" {
  // The revolve is at such an angle as the wagon's wait ends, and a step begins there if it's
  // split.
  wagon = cue_of(0, 0, [(1200, 0), (1000, 500), (1000, 0)])
  origin = each(0, 1, 22_500, -7000)
  whole = cue_of(0, origin, [(1000, 1005), (2000, 1005), (1000, 0)])
  split = cue_of(0, origin, [(1000, 1005), (200, 1005), (1800, 1005), (1000, 0)])
  expect split.step(2).from_position.abs() % 2000 == 1000
  angle = figures.three_places(units(split.step(2).from_position))

  move = Move { revolve: whole, wagon, deck: square, wagon_follows: true }
  for stretch in 101..=130 {
    expect changed_set_offs(Plan(move, Stretches { revolve: stretch, wagon: stretch }, generous))
      == ""
    expect changed_set_offs(Plan(move, Stretches { revolve: stretch }, generous))
      .ends_with("not {angle} deg.\n")
  }
}
