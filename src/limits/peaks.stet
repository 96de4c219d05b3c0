// Samples a move to find its greatest speed and acceleration, and holds those against the limits.
//
// Both are greatest at a corner, since each is the length of a vector that varies linearly over the
// deck. Within a phase, and seen from the revolve, each vector is a polynomial in time of degree 4
// at most. So a fixed number of samples for each phase is as accurate in a long one as in a short.
pub module

part proofs/peaks

import motion/floor { Vector }
import motion/move { Corner, Deck, Move, Phase, Pose }
import profiles/cue { Ticks, seconds }
import ./limits { Limits, Reading, as_reading, reading }

// By Markov's inequality, these samples miss a true peak by at most 40 / 1000², or 0.004%.
pub const intervals_per_phase = 1000
pub type Intervals = Int where 1 <= it <= intervals_per_phase

// The earliest of the samples with the greatest reading.
pub data Peak { reading: Reading, phase: Phase, time: Ticks, corner: Corner, position: Vector }

pub data Peaks { speed: Peak, acceleration: Peak }

pub fn Peaks.are_within(self, limits: Limits) -> Bool {
  @speed.reading <= as_reading(limits.speed)
    and @acceleration.reading <= as_reading(limits.acceleration)
}

// Sample 0 is at the phase's start and the last is at its end, so where the acceleration jumps
// between two phases, both of its values are seen.
pub fn sample(phase: Phase, index: Int, intervals: Intervals) -> Pose {
  claim never panics

  phase.pose_after(seconds(phase.end - phase.start) * (F64(index) / F64(intervals)))
}

// What `reading` should give. Unlike that, it has a value for a NaN, which is under no bound.
spec fn billionths(vector: Vector) -> F64 { (vector.length() * 1e9).round() }

// No corner in this pose reads above this speed or this acceleration.
pub spec fn is_bounded(pose: Pose, deck: Deck, speed: F64, acceleration: F64) -> Bool {
  opaque
  every corner: Corner {
    billionths(pose.corner(deck, corner).velocity) <= speed
      and billionths(pose.corner(deck, corner).acceleration) <= acceleration
  }
}

// No corner, in any sample of this phase, is over either limit.
pub spec fn is_phase_within(phase: Phase, deck: Deck, limits: Limits) -> Bool {
  opaque
  every index in 0..=intervals_per_phase {
    is_bounded(
      sample(phase, index, intervals_per_phase),
      deck,
      as_reading(limits.speed),
      as_reading(limits.acceleration),
    )
  }
}

pub spec fn samples_are_within(phases: [Phase], deck: Deck, limits: Limits) -> Bool {
  every phase in phases { is_phase_within(phase, deck, limits) }
}

// Any vector whose squared length is under this reads no more than the peak. The proof of that
// needs a range, and outside it nothing is under.
fn safe_square(peak: Reading) -> F64 {
  if 1e3 <= peak <= 1e25 { peak * peak * 0.99e-18 } else { 0.0 }
}

// Most samples are far below the peaks so far. This tells so without the cost of readings.
fn Peaks.are_well_above(self, pose: Pose, deck: Deck) -> Bool {
  claim if result {
    is_bounded(pose, deck, @speed.reading, @acceleration.reading)
  }

  prove every vector: Vector {
    (if vector.squared_length() < safe_square(@speed.reading) {
      billionths(vector) <= @speed.reading
    })
      and (if vector.squared_length() < safe_square(@acceleration.reading) {
        billionths(vector) <= @acceleration.reading
      })
  } by {
    under_safe_square(vector, @speed.reading)
    under_safe_square(vector, @acceleration.reading)
  }

  speed = safe_square(@speed.reading)
  acceleration = safe_square(@acceleration.reading)
  Corner.all.all(corner => {
    motion = pose.corner(deck, corner)
    motion.velocity.squared_length() < speed and motion.acceleration.squared_length() < acceleration
  })
}

// The peak is the reading of the corner that it names, in this sample.
spec fn is_speed_in(peak: Peak, pose: Pose, deck: Deck) -> Bool {
  opaque
  peak.reading == billionths(pose.corner(deck, peak.corner).velocity)
}

spec fn is_acceleration_in(peak: Peak, pose: Pose, deck: Deck) -> Bool {
  opaque
  peak.reading == billionths(pose.corner(deck, peak.corner).acceleration)
}

spec fn is_time_of(peak: Peak, phase: Phase, index: Int, intervals: Intervals) -> Bool {
  opaque
  peak.time == phase.start + (phase.end - phase.start) * index / intervals
}

fn Peaks.include(edit self, phase: Phase, time: Ticks, pose: Pose, deck: Deck) {
  claim identical(@speed, old @speed) or @speed.time == time and is_speed_in(@speed, pose, deck)
  claim identical(@acceleration, old @acceleration)
    or @acceleration.time == time and is_acceleration_in(@acceleration, pose, deck)
  claim @speed.reading >= old @speed.reading and @acceleration.reading >= old @acceleration.reading
  claim is_bounded(pose, deck, @speed.reading, @acceleration.reading)

  for corner in Corner.all {
    motion = pose.corner(deck, corner)
    speed = Peak {
      reading: reading(motion.velocity),
      phase,
      time,
      corner,
      position: motion.position,
    }

    acceleration = Peak { ..speed, reading: reading(motion.acceleration) }
    if speed.reading > @speed.reading { @speed = speed }
    if acceleration.reading > @acceleration.reading { @acceleration = acceleration }
  }
}

spec fn is_sampled_speed(peak: Peak, phases: [Phase], deck: Deck, intervals: Intervals) -> Bool {
  peak.reading == 0.0 or any phase in phases {
    any index in 0..=intervals {
      is_time_of(peak, phase, index, intervals)
        and is_speed_in(peak, sample(phase, index, intervals), deck)
    }
  }
}

spec fn is_sampled_acceleration(
  peak: Peak,
  phases: [Phase],
  deck: Deck,
  intervals: Intervals,
) -> Bool {
  peak.reading == 0.0 or any phase in phases {
    any index in 0..=intervals {
      is_time_of(peak, phase, index, intervals)
        and is_acceleration_in(peak, sample(phase, index, intervals), deck)
    }
  }
}

pub fn find_peaks(phases: [Phase], deck: Deck, intervals: Intervals) -> Peaks {
  require phases.size > 0
  claim every phase in phases {
    every index in 0..=intervals {
      is_bounded(
        sample(phase, index, intervals),
        deck,
        result.speed.reading,
        result.acceleration.reading,
      )
    }
  }

  // Nor is a peak overstated: it's that of a sample, at the time and the corner that it names.
  claim is_sampled_speed(result.speed, phases, deck, intervals)
  claim is_sampled_acceleration(result.acceleration, phases, deck, intervals)

  first = phases[0]
  position = first.pose_after(0.0).corner(deck, :front_left).position
  at_rest = Peak { reading: 0.0, phase: first, time: first.start, corner: :front_left, position }
  var peaks = Peaks { speed: at_rest, acceleration: at_rest }
  for at, phase in phases {
    for index in 0..intervals + 1 {
      invariant every done in phases[..at] {
        every i in 0..=intervals { peaks.cover(sample(done, i, intervals), deck) }
      }

      invariant every i in 0..index { peaks.cover(sample(phase, i, intervals), deck) }
      invariant is_sampled_speed(peaks.speed, phases, deck, intervals)
      invariant is_sampled_acceleration(peaks.acceleration, phases, deck, intervals)

      pose = sample(phase, index, intervals)
      if peaks.are_well_above(pose, deck) { continue }

      time = phase.start + Int(i128(phase.end - phase.start) * index / intervals)
      peaks.include(phase, time, pose, deck)
    }
  }

  peaks
}

pub data Verdict { peaks: Peaks, is_within: Bool }

// Takes just three of the full check's samples in each phase, so it's over a limit only if that is.
pub fn check_roughly(phases: [Phase], deck: Deck, limits: Limits) -> Verdict {
  require phases.size > 0
  claim if samples_are_within(phases, deck, limits) { result.is_within }

  prove every phase in phases {
    every index in 0..=2 {
      if is_phase_within(phase, deck, limits) {
        is_bounded(
          sample(phase, index, 2),
          deck,
          as_reading(limits.speed),
          as_reading(limits.acceleration),
        )
      }
    }
  } by {
    rough_sample_is_checked(phase, index, deck, limits)
  }

  peaks = find_peaks(phases, deck, intervals: 2)
  prove if samples_are_within(phases, deck, limits) { peaks.are_within(limits) } by {
    peaks_are_no_higher(peaks, phases, deck, 2, limits)
  }

  Verdict { peaks, is_within: peaks.are_within(limits) }
}

// The full check.
pub fn check_phases(phases: [Phase], deck: Deck, limits: Limits) -> Verdict {
  require phases.size > 0
  claim result.is_within == result.peaks.are_within(limits)
  claim if result.is_within { samples_are_within(phases, deck, limits) }
  claim if samples_are_within(phases, deck, limits) { result.is_within }

  peaks = find_peaks(phases, deck, intervals_per_phase)
  prove if samples_are_within(phases, deck, limits) { peaks.are_within(limits) } by {
    peaks_are_no_higher(peaks, phases, deck, intervals_per_phase, limits)
  }

  Verdict { peaks, is_within: peaks.are_within(limits) }
}

// Checks a single moment of the move.
pub fn is_within_at(move: Move, time: Ticks, limits: Limits) -> Bool {
  // It only ever refuses a candidate, so what matters is that it doesn't refuse a good one.
  claim if is_bounded(
    move.phase_from(time).pose_after(0.0),
    move.deck,
    as_reading(limits.speed),
    as_reading(limits.acceleration),
  ) {
    result
  }

  pose = move.phase_from(time).pose_after(0.0)
  proof identical_poses_agree(
    pose,
    move.phase_from(time).pose_after(0.0),
    move.deck,
    as_reading(limits.speed),
    as_reading(limits.acceleration),
  )
  for corner in Corner.all {
    motion = pose.corner(move.deck, corner)
    if reading(motion.velocity) > as_reading(limits.speed) { return false }
    if reading(motion.acceleration) > as_reading(limits.acceleration) { return false }
  }

  true
}
