// The lemmas behind the claims of peaks.stet.
part of peaks

proof fn higher_bounds_hold(
  pose: Pose,
  deck: Deck,
  speed: F64,
  acceleration: F64,
  faster: F64,
  harsher: F64,
) {
  about is_bounded(pose, deck, speed, acceleration), is_bounded(pose, deck, faster, harsher)
  claim if is_bounded(pose, deck, speed, acceleration)
      and speed <= faster
      and acceleration <= harsher {
    is_bounded(pose, deck, faster, harsher)
  }
}

// Two calls of `phases()` give identical floats, but the prover is slow to put one for the other.
pub proof fn identical_phases_agree(a: Phase, b: Phase, deck: Deck, limits: Limits) {
  about is_phase_within(a, deck, limits), is_phase_within(b, deck, limits)
  claim if identical(a, b) and is_phase_within(a, deck, limits) { is_phase_within(b, deck, limits) }
}

spec fn Peaks.cover(self, pose: Pose, deck: Deck) -> Bool {
  is_bounded(pose, deck, @speed.reading, @acceleration.reading)
}

proof fn under_safe_square(vector: Vector, peak: Reading) {
  claim if vector.squared_length() < safe_square(peak) { billionths(vector) <= peak }
}

// Peaks are readings of samples, so they're within any limits that all of those samples are within.
proof fn peaks_are_no_higher(
  peaks: Peaks,
  phases: [Phase],
  deck: Deck,
  intervals: Intervals,
  limits: Limits,
) {
  require is_sampled_speed(peaks.speed, phases, deck, intervals)
  require is_sampled_acceleration(peaks.acceleration, phases, deck, intervals)
  require every phase in phases {
    every index in 0..=intervals {
      is_bounded(
        sample(phase, index, intervals),
        deck,
        as_reading(limits.speed),
        as_reading(limits.acceleration),
      )
    }
  }

  claim peaks.are_within(limits)
}

proof fn rough_sample_is_checked(phase: Phase, index: Int, deck: Deck, limits: Limits) {
  require 0 <= index <= 2
  claim if is_phase_within(phase, deck, limits) {
    is_bounded(
      sample(phase, index, 2),
      deck,
      as_reading(limits.speed),
      as_reading(limits.acceleration),
    )
  }

  prove identical(sample(phase, 0, 2), sample(phase, 0, intervals_per_phase))
  prove identical(sample(phase, 1, 2), sample(phase, 500, intervals_per_phase))
  prove identical(sample(phase, 2, 2), sample(phase, 1000, intervals_per_phase))
}

proof fn identical_poses_agree(a: Pose, b: Pose, deck: Deck, speed: F64, acceleration: F64) {
  require identical(a, b)
  claim is_bounded(a, deck, speed, acceleration) == is_bounded(b, deck, speed, acceleration)
}
