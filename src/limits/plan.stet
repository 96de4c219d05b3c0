// A plan that may be offered. Only this module can make one, so a search can propose what it likes.
pub module

import motion/move { Move }
import motion/rounded_move { RoundedMove }
import profiles/cue { Cue, Stretch, unstretched }
import profiles/rounded { fewest_figures, most_figures }
import ./peaks { Limits, Peaks, as_reading, find_peaks, intervals_per_phase, is_bounded, sample }

pub data Stretches { revolve: Stretch = unstretched, wagon: Stretch = unstretched }

pub fn stretch_move(move: Move, stretches: Stretches) -> Move {
  Move {
    ..move,
    revolve: move.revolve.stretched(stretches.revolve),
    wagon: move.wagon.stretched(stretches.wagon),
  }
}

pub fn peaks_of(move: Move) -> Peaks { find_peaks(move.phases(), move.deck, intervals_per_phase) }

spec fn keeps_place(planned: Cue, entered: Cue) -> Bool {
  planned.start() == entered.start()
    and planned.start_position() == entered.start_position()
    and planned.end_position() == entered.end_position()
    and planned.profile == entered.profile
}

pub type Plan {
  pub readonly entered: Move,
  pub readonly planned: Move,
  pub readonly printed: RoundedMove,  // the planned move, with the speeds that its timeline gives
  pub readonly limits: Limits,
  pub readonly peaks: Peaks,  // of the planned move
}
  claim keeps_place(@planned.revolve, @entered.revolve)
    and keeps_place(@planned.wagon, @entered.wagon)
  claim identical(@planned.deck, @entered.deck)
  claim @peaks.are_within(@limits)
  claim every phase in @planned.phases() {
    every index in 0..=intervals_per_phase {
      is_bounded(
        sample(phase, index, intervals_per_phase),
        @planned.deck,
        as_reading(@limits.speed),
        as_reading(@limits.acceleration),
      )
    }
  }

pub data OverLimit { peaks: Peaks }

// Rounding a speed either way can take a corner over a limit, so the rounded move is checked too.
// Its speeds get the fewest figures that keep it within them.
fn round_within(planned: Move, limits: Limits) -> RoundedMove {
  var figures = fewest_figures
  loop {
    rounded = RoundedMove(planned, figures)
    if not planned.is_stretched() { return rounded }  // The entered speeds are printed exactly.

    peaks = find_peaks(rounded.phases(), planned.deck, intervals_per_phase)
    if peaks.are_within(limits) { return rounded }
    if figures == most_figures { fail OverLimit { peaks } }
    figures += 1
  }
}

pub fn Plan.new(entered: Move, stretches: Stretches, limits: Limits) -> Plan {
  claim if succeeds {
    identical(result.entered, entered) and result.limits == limits
  }

  planned = stretch_move(entered, stretches)
  peaks = peaks_of(planned)
  if not peaks.are_within(limits) { fail OverLimit { peaks } }
  Plan { entered, planned, printed: round_within(planned, limits), limits, peaks }
}
