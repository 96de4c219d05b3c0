// A move as the operators run it, from the rounded speeds in its timeline.
pub module

import profiles/rounded { Figures, RoundedCue, follows_rounded_steps }
import ./move { Drive, Move, Phase }

pub type RoundedMove {
  pub readonly exact: Move,
  pub readonly figures: Figures,
  pub readonly revolve: RoundedCue,
  pub readonly wagon: RoundedCue,
}
  claim @revolve.exact == @exact.revolve and @wagon.exact == @exact.wagon

pub fn RoundedMove.new(exact: Move, figures: Figures) -> RoundedMove {
  claim identical(result.exact, exact) and result.figures == figures

  RoundedMove {
    exact,
    figures,
    revolve: RoundedCue(exact.revolve, figures),
    wagon: RoundedCue(exact.wagon, figures),
  }
}

pub fn RoundedMove.cue(self, drive: Drive) -> read RoundedCue {
  match drive {
    :revolve => @revolve
    :wagon => @wagon
  }
}

pub fn RoundedMove.drifts(self) -> Bool { @revolve.drifts() or @wagon.drifts() }

// Times aren't rounded, so these begin and end when the exact move's phases do.
pub fn RoundedMove.phases(self) -> List<Phase> {
  claim result.size == @exact.phases().size
  claim every i, phase in result {
    phase.start == @exact.phases()[i].start
      and phase.end == @exact.phases()[i].end
      and follows_rounded_steps(phase.revolve, @revolve, phase.start)
      and follows_rounded_steps(phase.wagon, @wagon, phase.start)
  }

  @exact.phases().map(phase => Phase {
    ..phase,
    revolve: @revolve.state_at(phase.start),
    wagon: @wagon.state_at(phase.start),
  })
}
