// The two cues together, and the motion over the floor that they give the wagon's corners.
pub module

import math { pi }
import extra/dual { Dual, Elementary }
import profiles/cue { Cue, DriveState, Ticks, follows_steps, unstretched }
import ./floor { Motion, Vector }

// In metres. The length lies along the track.
pub data Deck { length: F64, width: F64 }

// The front is the end that leads when the wagon's speed is positive.
pub table Corner | label: Str    | forward: F64 | left: F64 {
  front_left     | "front left"  | 0.5          | 0.5
  front_right    | "front right" | 0.5          | -0.5
  rear_left      | "rear left"   | -0.5         | 0.5
  rear_right     | "rear right"  | -0.5         | -0.5
}

// If `wagon_follows`, the wagon's cue is called off the revolve, and not off the clock.
pub data Move { revolve: Cue, wagon: Cue, deck: Deck, wagon_follows: Bool = false }

pub table Drive | unit: Str {
  revolve       | "deg"
  wagon         | "m"
}

pub fn Move.cue(self, drive: Drive) -> read Cue {
  match drive {
    :revolve => @revolve
    :wagon => @wagon
  }
}

pub fn Move.is_stretched(self) -> Bool {
  // The check of the printed speeds is skipped on this answer.
  claim result == any drive: Drive { @cue(drive).stretch != unstretched }

  @revolve.stretch != unstretched or @wagon.stretch != unstretched
}

pub spec fn Move.is_as_entered(self) -> Bool {
  not @is_stretched() and not @revolve.is_delayed() and not @wagon.is_delayed()
}

pub fn Move.start(self) -> Ticks {
  claim result <= @revolve.start() and result <= @wagon.start()

  min(@revolve.start(), @wagon.start())
}

pub fn Move.end(self) -> Ticks {
  claim result >= @revolve.end() and result >= @wagon.end()

  max(@revolve.end(), @wagon.end())
}

// A span in which neither drive changes step, so that the motion is smooth. The drives' states are
// those at its start.
pub data Phase { start: Ticks, end: Ticks, revolve: DriveState, wagon: DriveState }
  where 0 <= start < end

// The phase starts from the states that the cues' steps give, and those steps last to its end.
pub spec fn is_phase_of(phase: Phase, move: Move) -> Bool {
  opaque
  phase.start < phase.end
    and follows_steps(phase.revolve, move.revolve, phase.start)
    and follows_steps(phase.wagon, move.wagon, phase.start)
    and every time in phase.start..phase.end {
      move.revolve.find(time) == move.revolve.find(phase.start)
        and move.wagon.find(time) == move.wagon.find(phase.start)
    }
}

// Returns the phase that runs from this time until either drive next changes step.
pub fn Move.phase_from(self, start: Ticks) -> Phase {
  require start < @end()
  claim result.start == start and start < result.end <= @end()
  claim is_phase_of(result, self)

  end = min(@revolve.next_change(start) else @end(), @wagon.next_change(start) else @end())
  Phase { start, end, revolve: @revolve.state_at(start), wagon: @wagon.state_at(start) }
}

pub fn Move.phases(self) -> List<Phase> {
  // No moment of the move is left out.
  claim result.size > 0 and result[0].start == @start() and result[result.size - 1].end == @end()
  claim every i in 1..result.size { result[i].start == result[i - 1].end }

  claim every phase in result { is_phase_of(phase, self) }

  var phases = List<Phase>(), time = @start()
  while time < @end() {
    invariant time == (phases.last()?.end else @start())
    invariant time <= @end() and if phases.size > 0 { phases[0].start == @start() }
    invariant every i in 1..phases.size { phases[i].start == phases[i - 1].end }
    invariant every phase in phases { is_phase_of(phase, self) }

    phase = @phase_from(time)
    phases.push(phase)
    time = phase.end
  }

  phases
}

// The motion of the wagon's centre, and of the unit vectors that point to its front and its left.
pub type Pose { centre: Motion, forward: Motion, left: Motion }

// A number with its first and second derivatives with respect to time.
type Changing = Dual<Dual<F64, 1>, 1>

fn position_after(state: DriveState, time: Changing) -> Changing {
  time * (time * (state.acceleration / 2.0) + state.speed) + state.position
}

fn motion_of(x: Changing, y: Changing) -> Motion {
  Motion {
    position: Vector { x: x.v.v, y: y.v.v },
    velocity: Vector { x: x.v.d[0], y: y.v.d[0] },
    acceleration: Vector { x: x.d[0].d[0], y: y.d[0].d[0] },
  }
}

// Only positions are written here. The centripetal and Coriolis terms come from differentiating.
pub fn Phase.pose_after(self, seconds: F64) -> Pose {
  [time] = Dual.variables(Dual.variables([seconds]))
  (sin, cos) = (position_after(@revolve, time) * (pi / 180.0)).sin_cos()
  radius = position_after(@wagon, time)
  Pose {
    centre: motion_of(radius * cos, radius * sin),
    forward: motion_of(cos, sin),
    left: motion_of(-sin, cos),
  }
}

pub fn Pose.corner(self, deck: Deck, corner: Corner) -> Motion {
  @centre + @forward * (corner.forward * deck.length) + @left * (corner.left * deck.width)
}
