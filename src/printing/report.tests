// A plain model of the stage, which runs a printed plan as the operators would. It shares no code
// with the planner, and measures the corners' motion in two ways: by differences of their
// positions, and by the textbook formulas, which are exact enough to see a billionth.
import random
import limits/limits { Spot }
import limits/plan { Stretches, stretch_move }
import limits/sample_limits { generous, post, tightest_limit }
import limits/search { least_stretch }
import motion/move { Deck }
import motion/samples { Sketch, cue_of, huge_deck, move_of, standing_at }
import profiles/cue { Cue }

data Ramp { start: F64, seconds: F64, speed: F64 }
data Run { origin: F64, ramps: List<Ramp>, stop: F64 = 0.0 }

fn number(word: Str) -> F64 { word.to_float() else panic("{word} isn't a number") }

fn read_run(printed: Str, name: Str) -> Run {
  var run = Run { origin: 0.0, ramps: [] }
  for line in printed.lines() {
    (at, speed, ms, from) = match line.words().list() {
      [at, cue, _, _, speed, _, ms, from, _, _] if cue == name => (at, number(speed), ms, from)
      [at, cue, "wait", ms, from, _, _] if cue == name => (at, 0.0, ms, from)
      [at, cue, "stopped"] if cue == name => {
        run.stop = number(at) / 1000.0
        continue
      }
      else => continue
    }

    if run.ramps.is_empty() { run.origin = number(from) }
    run.ramps.push(Ramp { start: number(at) / 1000.0, seconds: number(ms) / 1000.0, speed })
  }

  run
}

fn Run.position(self, time: F64) -> F64 {
  var position = @origin, speed = 0.0
  for ramp in @ramps {
    spent = (time - ramp.start).clamp(0.0, ramp.seconds)
    position += speed * spent + (ramp.speed - speed) * spent * spent / ramp.seconds / 2.0
    speed = ramp.speed
  }

  position
}

// Returns the speed and acceleration at `time`, in the step that's running at `during`.
fn Run.rates(self, time: F64, during: F64) -> (F64, F64) {
  index = @ramps.find_last_where(ramp => ramp.start <= during < @stop) else return (0.0, 0.0)
  ramp = @ramps[index]
  before = if index == 0 { 0.0 } else { @ramps[index - 1].speed }
  acceleration = (ramp.speed - before) / ramp.seconds
  (before + acceleration * (time - ramp.start), acceleration)
}

fn read_timeline(plan: Plan) -> (Run, Run) {
  (_, some(printed)) = of_plan(plan).cut_text("Timeline") else panic("no timeline")
  (read_run(printed, "revolve"), read_run(printed, "wagon"))
}

fn on_floor(revolve: Run, wagon: Run, along: F64, across: F64, time: F64) -> (F64, F64) {
  angle = revolve.position(time).to_radians()
  out = wagon.position(time) + along
  (out * angle.cos() - across * angle.sin(), out * angle.sin() + across * angle.cos())
}

type StageLimit = Int where 500 <= it <= 2000

test "running the printed timeline throws no corner past the limits" (
  revolve_sketch: Sketch,
  wagon_sketch: Sketch,
  speed: StageLimit,
  acceleration: StageLimit,
) {
  set_time_limit(120s)
  move = move_of(revolve_sketch, wagon_sketch)
  plan = least_stretch(move, Limits { speed, acceleration }, Drive.all) else panic("no plan")
  (revolve, wagon) = read_timeline(plan)

  // These moments fall between the planner's samples, which may miss a peak by 0.004%.
  slack = 1.00004
  step = max(revolve.stop, wagon.stop) / 2000.0
  for tick in 0..=2000 {
    time = F64(tick) * step
    for (along, across) in [(1.2, 0.9), (1.2, -0.9), (-1.2, 0.9), (-1.2, -0.9)] {
      (x0, y0) = on_floor(revolve, wagon, along, across, time - step)
      (x1, y1) = on_floor(revolve, wagon, along, across, time)
      (x2, y2) = on_floor(revolve, wagon, along, across, time + step)
      expect (x2 - x1).hypot(y2 - y1) / step <= F64(speed) / 1000.0 * slack
      expect (x2 - 2.0 * x1 + x0).hypot(y2 - 2.0 * y1 + y0) / (step * step)
        <= F64(acceleration) / 1000.0 * slack
    }
  }
}

// Returns the greatest speed and acceleration of any corner, at 1,001 moments from each line of the
// timeline to the next.
fn printed_peaks(plan: Plan, deck: Deck) -> (F64, F64) {
  (revolve, wagon) = read_timeline(plan)
  var cuts = (revolve.ramps + wagon.ramps).map(ramp => ramp.start) + [revolve.stop, wagon.stop]
  cuts.sort_by(cut => cut)
  cuts.dedup()

  var fastest = 0.0, harshest = 0.0
  for piece in 1..cuts.size {
    (from, to) = (cuts[piece - 1], cuts[piece])
    for moment in 0..=1000 {
      time = from + (to - from) * F64(moment) / 1000.0
      (turn, turn_change) = revolve.rates(time, during: from)
      (omega, alpha) = (turn.to_radians(), turn_change.to_radians())
      (speed, acceleration) = wagon.rates(time, during: from)
      middle = wagon.position(time)
      for (along, across) in [(0.5, 0.5), (0.5, -0.5), (-0.5, 0.5), (-0.5, -0.5)] {
        (x, y) = (middle + along * deck.length, across * deck.width)
        outward = acceleration - alpha * y - omega * omega * x
        sideways = alpha * x + 2.0 * omega * speed - omega * omega * y
        fastest = max(fastest, (speed - omega * y).hypot(omega * x))
        harshest = max(harshest, outward.hypot(sideways))
      }
    }
  }

  (fastest, harshest)
}

// Plans the move, and returns the report if its timeline keeps to the limits, to nine decimals.
fn safe_report(move: Move, limits: Limits) -> Text {
  plan = least_stretch(move, limits, Drive.all) else panic("no plan")
  (fastest, harshest) = printed_peaks(plan, move.deck)
  expect fastest <= F64(limits.speed) / 1000.0 + 1e-9
  expect harshest <= F64(limits.acceleration) / 1000.0 + 1e-9
  of_plan(plan)
}

const square = Deck { length: 2.0, width: 2.0 }

test "a speed gets another figure if five would round it over the limit" {
  // At 10.433 deg/s, a corner would move at 1.000005 m/s.
  revolve = cue_of(0, 0, [(3000, 41_000), (3000, 0)])
  move = Move { revolve, wagon: standing_at(4400), deck: square }
  report = safe_report(move, Limits { speed: 1000, acceleration: 500 })
  expect report.contains("revolve cue to 393%") and report.contains("ramp to 10.4326 deg/s")
}

test "rounding can't make a short ramp too steep" {
  // Five figures would give 1.0945 to 1.0955 m/s in 1.1 ms, which is 10% over the limit.
  wagon = cue_of(0, 0, [(5000, 1204), (1, 1205), (5000, 0)])
  move = Move { revolve: standing_at(0), wagon, deck: square }
  report = safe_report(move, Limits { speed: 9000, acceleration: 827 })
  expect report.contains("wagon cue to 110%")
}

test "a stretch is passed over if no figures keep it within the limits" {
  // At 300%, the short ramp is exactly at the limit, from 9.99666… to 10.02666… m/s.
  wagon = cue_of(0, 0, [(9000, 29_990), (1, 30_080), (9000, 0)])
  move = Move { revolve: standing_at(0), wagon, deck: square }
  limits = Limits { speed: 900_000, acceleration: 10_000 }
  expect peaks_of(stretch_move(move, Stretches { wagon: 300 })).are_within(limits)
  expect safe_report(move, limits).contains("wagon cue to 301%")
}

test "ten turns at the printed speeds end where the entered ones did" {
  revolve = cue_of(0, 0, [(3000, 15_000), (237_000, 15_000), (3000, 0)])
  move = Move { revolve, wagon: standing_at(4400), deck: square }
  plan =
    least_stretch(move, Limits { speed: 1000, acceleration: 500 }, Drive.all) else panic("no plan")
  expect plan.planned.revolve.stretch == 144

  (run, _) = read_timeline(plan)
  expect run.position(run.stop).is_near(3600.0, 0.0005)
}

type SlightStretch = Int where 100 <= it <= 130

test "the printed timeline keeps to limits that the exact plan only just meets" (
  revolve: Sketch,
  wagon: Sketch,
  revolve_stretch: SlightStretch,
  wagon_stretch: SlightStretch,
) {
  set_time_limit(120s)

  move = Move { ..move_of(revolve, wagon), deck: huge_deck }
  peaks = peaks_of(stretch_move(move, Stretches { revolve: revolve_stretch, wagon: wagon_stretch }))
  speed = tightest_limit(peaks.speed)
  _ = safe_report(move, Limits { speed, acceleration: tightest_limit(peaks.acceleration) })
}

// Returns what's said of a dash that peaks at 1 m/s and 0.5 m/s2, with single spaces.
fn findings(speed: Limit, acceleration: Limit) -> Text {
  move = Move {
    revolve: standing_at(0),
    wagon: cue_of(0, 0, [(2000, 1000), (2000, 0)]),
    deck: square,
  }

  as_entered(move, Limits { speed, acceleration }).words().list().join(" ")
}

test "the worst peak is the greater share of its limit, or the speed in a tie" {
  expect findings(2000, 999).contains("Worst: acceleration at 0 ms, at the front left corner.")
  expect findings(each(1999, 2000), 1000)
    .contains("Worst: speed at 2000 ms, at the front left corner.")
}

test "a peak that's barely over its limit isn't printed as 100%" {
  expect findings(1000, 500).starts_with("As entered: within the limits")
  expect findings(1000, 500).contains("speed (m/s) 1.000 1.000 100%")
  expect findings(999, 500).starts_with("As entered: OVER THE LIMITS")
  expect findings(999, 500).contains("speed (m/s) 1.000 0.999 101%")
}

test "each piece gets a line, and one that's too close puts the move over the limits" {
  // The front comes to rest at 3 m, after 4050 ms.
  wagon = cue_of(50, 0, [(2000, 1000), (2000, 0)])
  move = Move { revolve: standing_at(0), wagon, deck: square }
  limits = Limits { speed: 1000, acceleration: 500, scenery: [post(3305, 0, 305, name: "b")] }
  expect as_entered(move, limits).starts_with("As entered: within the limits")

  report =
    as_entered(move, Limits { ..limits, scenery: limits.scenery + [post(0, 1304, 305, name: "a")] })
  expect report.starts_with("As entered: OVER THE LIMITS")
  expect report.lines().last_items(3) == [
    "  Worst: speed at 2050 ms, at the front left corner.",
    "  Gap to b: 0.30 m at 4100 ms.",
    "  Gap to a: 0.30 m at 0 ms. TOO CLOSE.",
  ]
}

// Returns how near the wagon comes to a post, at 4,001 moments of the printed timeline.
fn printed_gap(plan: Plan, post: Spot) -> F64 {
  (revolve, wagon) = read_timeline(plan)
  (x, y) = (F64(post.x) / 1000.0, F64(post.y) / 1000.0)
  var least = F64.infinity()
  for moment in 0..=4000 {
    time = max(revolve.stop, wagon.stop) * F64(moment) / 4000.0
    angle = revolve.position(time).to_radians()
    ahead = (x * angle.cos() + y * angle.sin() - wagon.position(time)).abs() - 1.2
    beside = (y * angle.cos() - x * angle.sin()).abs() - 0.9
    least = min(least, max(ahead, 0.0).hypot(max(beside, 0.0)))
  }

  least
}

type OnStage = Int where -60 <= it <= 60

test "running the printed timeline keeps a clearance that some stretch only just meets" (
  revolve: Sketch,
  wagon: Sketch,
  revolve_stretch: SlightStretch,
  wagon_stretch: SlightStretch,
  x: OnStage,
  y: OnStage,
) {
  set_time_limit(120s)
  move = move_of(revolve, wagon)
  mast = post(x * 100, y * 100, 1, name: "mast")
  loose = Limits { speed: 900_000, acceleration: 900_000, stretch: 130, scenery: [mast] }
  known = stretch_move(move, Stretches { revolve: revolve_stretch, wagon: wagon_stretch })

  // The clearance is a hair under that move's gap, which leaves room for its rounded speeds.
  clearance =
    Limit.of(((gaps_of(known, loose)[0].reading - 1e3) / 1e6).to_int_clamped()) else return
  limits = Limits { ..loose, scenery: [Piece { ..mast, clearance }] }
  plan = least_stretch(move, limits, Drive.all) else panic("no plan")
  expect printed_gap(plan, mast.from) >= F64(clearance) / 1000.0 - 1e-7
  expect plan.planned.revolve.length() + plan.planned.wagon.length()
    <= known.revolve.length() + known.wagon.length()
}

test "in the printed timeline, a following wagon's cue starts at the entered angle, and not early" (
  revolve_sketch: Sketch,
  wagon_sketch: Sketch,
  stretches: Stretches,
) {
  move = Move { ..move_of(revolve_sketch, wagon_sketch), wagon_follows: true }
  (entered, _) = read_timeline(Plan(move, Stretches {}, generous))
  called_at = F64(wagon_sketch.start * 100) / 1000.0
  (revolve, wagon) = read_timeline(Plan(move, stretches, generous))
  start = wagon.ramps[0].start
  expect start >= called_at

  // A step begins within 0.0005 deg of its mark, and runs at most 80 deg, at speeds within 0.005%.
  expect revolve.position(start).is_near(entered.position(called_at), 0.0045)
}

// So few speeds make many waits, some of them in a row, and many turns without one.
fn shuttle(seed: u64) -> Cue {
  var rng = random.new(seed), ramps = List<(Int, Int)>()
  for _ in 0..12 {
    ramps.push((100 + 100 * rng.below(15), [-500, 0, 0, 500][rng.below(4)]))
  }

  cue_of(100 * rng.below(40), 0, ramps + [(100, 0)])
}

// The model's noise comes off first, so that it doesn't decide how an exact half is rounded.
fn printed_angle(degrees: F64) -> Text {
  ((degrees * 1e11).round() / 1e11).to_fixed(3).replace("-0.000", "0.000")
}

test "the proposal ends with every set-off after a wait that's at another angle, and no other" (
  revolve_sketch: Sketch,
  seed: u64,
  revolve_stretch: SlightStretch,
  other_stretch: SlightStretch?,
) {
  wagon_follows = each(true, false)
  move = Move { ..move_of(revolve_sketch, revolve_sketch), wagon: shuttle(seed), wagon_follows }
  stretches = Stretches { revolve: revolve_stretch, wagon: other_stretch else revolve_stretch }
  plan = Plan(move, stretches, generous)
  (revolve, entered) = read_timeline(Plan(move, Stretches {}, generous))
  (_, planned) = read_timeline(plan)

  var expected = List<Text>()
  for index in 1..entered.ramps.size {
    (before, step) = (entered.ramps[index - 1], entered.ramps[index])
    was_still = entered.rates(before.start, during: before.start) == (0.0, 0.0)
    if not (wagon_follows and was_still and step.speed != 0.0) { continue }

    // At the exact speeds, the revolve does what was entered, by a slower clock.
    (time, start) = (planned.ramps[index].start, revolve.ramps[0].start)
    angle = printed_angle(revolve.position(start + (time - start) * 100.0 / F64(revolve_stretch)))
    entered_angle = printed_angle(revolve.position(step.start))
    if angle == entered_angle { continue }
    expected.push(
      "  After a wait, the wagon sets off at {(time * 1e5).round() / 100.0} ms "
        + "with the revolve at {angle} deg, not {entered_angle} deg."
    )
  }

  report = of_plan(plan)
  expect report.count("After a wait") == expected.size
  if expected.size > 0 {
    expect report.contains("{expected.join("\n")}\n\nAs planned")
  }
}

test "an angle that ends in exactly half a thousandth is printed as in the timeline" {
  // The revolve is at such an angle as the wagon's wait ends, and a step begins there if it's
  // split.
  wagon = cue_of(0, 0, [(1200, 0), (1000, 500), (1000, 0)])
  origin = each(0, 1, 22_500, -7000)
  whole = cue_of(0, origin, [(1000, 1005), (2000, 1005), (1000, 0)])
  split = cue_of(0, origin, [(1000, 1005), (200, 1005), (1800, 1005), (1000, 0)])
  expect split.step(2).from_position.abs() % 2000 == 1000
  angle = figures.three_places(units(split.step(2).from_position))

  move = Move { revolve: whole, wagon, deck: square, wagon_follows: true }
  for stretch in 101..=130 {
    expect changed_set_offs(Plan(move, Stretches { revolve: stretch, wagon: stretch }, generous))
      == ""
    expect changed_set_offs(Plan(move, Stretches { revolve: stretch }, generous))
      .ends_with("not {angle} deg.\n")
  }
}
