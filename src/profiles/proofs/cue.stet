// A drive's exact position at any moment, and the proof that stretching keeps it.
part of cue

pub spec data Fraction { top: Int, bottom: Int }

pub spec fn Fraction.equals(self, other: Fraction) -> Bool {
  @bottom > 0 and other.bottom > 0 and @top * other.bottom == other.top * @bottom
}

// The exact Position, so many ticks into a stretched segment of a cue that began at `origin`. The
// travel is the mean of the first speed and the present one, times the time.
spec fn position_in(segment: Segment, stretch: Stretch, origin: Int, elapsed: Int) -> Fraction {
  opaque
  duration = segment.duration * stretch
  speeds = 2 * segment.from_speed * duration + (segment.to_speed - segment.from_speed) * elapsed
  Fraction {
    top: (origin + segment.travel_before) * duration * stretch + speeds * elapsed,
    bottom: duration * stretch,
  }
}

// The exact Position at any time. Unlike `state_at`, this has no floats.
pub spec fn Cue.position_at(self, time: Ticks) -> Fraction {
  opaque
  if time < @start() { return Fraction { top: @start_position(), bottom: 1 } }
  index = @profile.find((time - @start()) / @stretch)
    else return Fraction { top: @start_position() + @profile.travel, bottom: 1 }
  segment = @profile.segments[index]
  position_in(segment, @stretch, @start_position(), time - @start() - segment.start * @stretch)
}

proof fn multiples_are_equal(a: Fraction, b: Fraction, common: Fraction, j: Int, k: Int) {
  require common.bottom > 0 and j > 0 and k > 0
  require a.top == common.top * j and a.bottom == common.bottom * j
  require b.top == common.top * k and b.bottom == common.bottom * k
  claim a.equals(b)
}

proof fn segment_keeps_positions(segment: Segment, a: Stretch, b: Stretch, origin: Int, ms: Int) {
  claim position_in(segment, a, origin, ms * a).equals(position_in(segment, b, origin, ms * b))

  // The stretch cancels out.
  top = (origin + segment.travel_before) * segment.duration
    + (2 * segment.from_speed * segment.duration + (segment.to_speed - segment.from_speed) * ms)
      * ms
  multiples_are_equal(
    position_in(segment, a, origin, ms * a),
    position_in(segment, b, origin, ms * b),
    Fraction { top, bottom: segment.duration },
    a * a,
    b * b,
  )
}

// A stretched cue is where it would have been, once the time since its start is stretched too.
pub proof fn stretching_keeps_positions(cue: Cue, stretch: Stretch, ms: Ms) {
  claim cue.stretched(stretch)
    .position_at(cue.start() + ms * stretch)
    .equals(cue.position_at(cue.start() + ms * cue.stretch))

  prove ms * stretch / stretch == ms and ms * cue.stretch / cue.stretch == ms

  if cue.profile.find(ms) is some(index) {
    segment = cue.profile.segments[index]
    segment_keeps_positions(segment, stretch, cue.stretch, cue.start_position(), ms - segment.start)
  }
}
