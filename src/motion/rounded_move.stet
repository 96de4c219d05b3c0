// A move as the operators run it, from the rounded speeds in its timeline.
pub module

import profiles/rounded { Figures, RoundedCue }
import ./move { Drive, Move, Phase }

pub type RoundedMove {
  pub readonly exact: Move,
  pub readonly revolve: RoundedCue,
  pub readonly wagon: RoundedCue,
}

pub fn RoundedMove.new(exact: Move, figures: Figures) -> RoundedMove {
  RoundedMove {
    exact,
    revolve: RoundedCue(exact.revolve, figures),
    wagon: RoundedCue(exact.wagon, figures),
  }
}

pub fn RoundedMove.cue(self, drive: Drive) -> read RoundedCue {
  match drive {
    :revolve => @revolve
    :wagon => @wagon
  }
}

// Times aren't rounded, so these begin and end when the exact move's phases do.
pub fn RoundedMove.phases(self) -> List<Phase> {
  @exact.phases().map(phase => Phase {
    ..phase,
    revolve: @revolve.state_at(phase.start),
    wagon: @wagon.state_at(phase.start),
  })
}
