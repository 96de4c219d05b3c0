// The speed profile of one drive as it was entered: ramps and holds, one after another.
//
// It's all in integers, so that lengths and distances are exact. A "unit" is a degree for the
// revolve and a metre for the wagon.
pub module

// These two bounds are far beyond any stage. They keep every distance within an Int.
pub const max_ms = 1_000_000_000
pub const max_thousandths = 1_000_000_000

pub type Ms = Int where 0 <= it <= max_ms
pub type SegmentMs = Int where 1 <= it <= max_ms

// Thousandths of a unit, or of a unit per second.
pub type Thousandths = Int where -max_thousandths <= it <= max_thousandths

// Travel is counted in half-millionths of a unit, which makes the area under any ramp whole.
pub const travel_per_unit = 2_000_000

// A span in which the speed changes evenly. In a hold, the two speeds are equal.
pub data Segment {
  start: Ms,
  duration: SegmentMs,
  from_speed: Thousandths,
  to_speed: Thousandths,
  travel_before: Int,
}

pub fn Segment.end(self) -> Int { @start + @duration }

// A segment contains its start but not its end, which belongs to the next one.
pub fn Segment.contains(self, time: Int) -> Bool { @start <= time < @end() }

pub fn Segment.travel(self) -> Int { (@from_speed + @to_speed) * @duration }

// The travel until the drive turns back, rounded toward zero, or all of it if it doesn't turn back.
pub fn Segment.first_leg(self) -> Int {
  if @from_speed.sign() * @to_speed.sign() >= 0 { return @travel() }
  Int(i128(@from_speed * @from_speed) * @duration / (@from_speed - @to_speed))
}

pub type TooLong {}

// A profile begins at rest, at time 0.
pub type Profile {
  pub readonly segments: List<Segment>,
  pub readonly length: Ms,
  pub readonly travel: Int,
}
  claim @length == @segments.sum(segment => segment.duration)
  claim @travel == @segments.sum(segment => segment.travel())
  // Each segment takes over from the one before it, with no gap and no jump.
  claim every i in 1..@segments.size {
    @segments[i].start == @segments[i - 1].end()
      and @segments[i].from_speed == @segments[i - 1].to_speed
      and @segments[i].travel_before == @segments[i - 1].travel_before + @segments[i - 1].travel()
  }
  claim if @segments.first() is some(first) {
    first.start == 0 and first.from_speed == 0 and first.travel_before == 0
  }
  claim if @segments.last() is some(last) {
    last.end() == @length and last.travel_before + last.travel() == @travel
  }
  claim every j in 0..@segments.size {
    @segments[j].end() <= @length and every i in 0..j { @segments[i].end() <= @segments[j].start }
  }

pub fn Profile.new() -> Profile { Profile { segments: [], length: 0, travel: 0 } }

pub fn Profile.final_speed(self) -> Thousandths { @segments.last()?.to_speed else 0 }

pub fn Profile.ramp(edit self, duration: SegmentMs, to_speed: Thousandths) {
  claim fails == (old @length + duration > max_ms)
  claim if succeeds {
    @length == old @length + duration and @final_speed() == to_speed
  }

  length = Ms.of(@length + duration) else fail TooLong {}
  segment = Segment {
    start: @length,
    duration,
    from_speed: @final_speed(),
    to_speed,
    travel_before: @travel,
  }

  @segments.push(segment)
  @length = length
  @travel += segment.travel()
}

pub fn Profile.hold(edit self, duration: SegmentMs) { @ramp(duration, @final_speed()) }

// The travel in both directions together.
pub fn Profile.distance(self) -> Int {
  @segments.sum(
    segment => segment.first_leg().abs() + (segment.travel() - segment.first_leg()).abs()
  )
}

// Returns the index of the segment that contains the time, or none if it's outside the profile.
pub fn Profile.find(self, time: Int) -> Size? {
  claim (result is not none) == (0 <= time < @length)
  claim if result is some(found) { found < @segments.size }
  claim every i, segment in @segments { segment.contains(time) == (result == i) }

  if not (0 <= time < @length) { return none }
  @segments.partition_point(segment => segment.end() <= time)
}
