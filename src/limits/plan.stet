// A plan that may be offered. Only this module can make one, so a search can propose what it likes.
pub module

import motion/move { Move }
import motion/rounded_move { RoundedMove }
import profiles/cue { Cue, Stretch, stretching_keeps_positions, unstretched }
import profiles/rounded { Figures, is_on_its_marks }
import ./gaps { Gap, find_too_close, first_too_close, is_clear_of, is_shown_clear_of, measure_gaps }
import ./limits { Limits }
import ./peaks {
  Peaks, Verdict, check_phases, check_roughly, find_peaks, intervals_per_phase, samples_are_within,
}
import ./rounding { NoRounding, is_shown_safe, may_round_well, round_within, rounds_well }

pub data Stretches { revolve: Stretch = unstretched, wagon: Stretch = unstretched }

pub fn stretch_move(move: Move, stretches: Stretches) -> Move {
  var wagon = move.wagon.stretched(stretches.wagon)

  // A cue that starts first keeps its start, since stretching its offset would make it earlier.
  offset_ms = move.wagon.entered_start_ms - move.revolve.entered_start_ms
  if move.wagon_follows and offset_ms > 0 {
    wagon = wagon.delayed(offset_ms * (stretches.revolve - unstretched))
  }

  Move { ..move, revolve: move.revolve.stretched(stretches.revolve), wagon }
}

pub fn peaks_of(move: Move) -> Peaks { find_peaks(move.phases(), move.deck, intervals_per_phase) }

pub fn gaps_of(move: Move, limits: Limits) -> List<Gap> {
  claim result.size == limits.scenery.size
  claim if is_clear(move, limits) {
    every i, piece in limits.scenery { not result[i].is_too_close(piece) }
  }

  claim if every i, piece in limits.scenery { not result[i].is_too_close(piece) } {
    is_shown_clear(move, limits)
  }

  measure_gaps(move.phases(), move.deck, limits.scenery)
}

spec fn keeps_place(planned: Cue, entered: Cue) -> Bool {
  planned.start_position() == entered.start_position()
    and planned.end_position() == entered.end_position()
    and planned.profile == entered.profile
}

// The wagon follows the revolve, and its cue starts after the revolve's.
spec fn is_called_later(move: Move) -> Bool {
  move.wagon_follows and move.revolve.entered_start_ms < move.wagon.entered_start_ms
}

// The revolve is at exactly the same angle in both moves when the wagon's cue starts.
pub spec fn keeps_angle(planned: Move, entered: Move) -> Bool {
  opaque
  planned.revolve.position_at(planned.wagon.start())
    .equals(entered.revolve.position_at(entered.wagon.start()))
}

proof fn following_keeps_angle(entered: Move, stretches: Stretches) {
  claim if entered.is_as_entered() and entered.wagon_follows {
    keeps_angle(stretch_move(entered, stretches), entered)
  }

  if entered.wagon.entered_start_ms >= entered.revolve.entered_start_ms {
    stretching_keeps_positions(
      entered.revolve,
      stretches.revolve,
      entered.wagon.entered_start_ms - entered.revolve.entered_start_ms,
    )
  }
}

// No sample of the move is over a limit.
pub spec fn is_within(move: Move, limits: Limits) -> Bool {
  opaque
  samples_are_within(move.phases(), move.deck, limits)
}

// No piece is too close, at any moment of the move.
pub spec fn is_clear(move: Move, limits: Limits) -> Bool {
  opaque
  every piece in limits.scenery { is_clear_of(move.phases(), move.deck, piece, leeway: 0.0) }
}

// The search for each piece's gap has left out no moment, and has found none that's too close.
spec fn is_shown_clear(move: Move, limits: Limits) -> Bool {
  opaque
  every piece in limits.scenery {
    is_shown_clear_of(move.phases(), move.deck, piece, leeway: 0.0)
  }
}

pub type Plan {
  pub readonly entered: Move,
  pub readonly planned: Move,
  pub readonly printed: RoundedMove,  // the planned move, with the speeds that its timeline gives
  pub readonly limits: Limits,
  pub readonly peaks: Peaks,     // of the planned move
  pub readonly gaps: List<Gap>,  // of the planned move, to each piece of the limits' scenery
}
  claim keeps_place(@planned.revolve, @entered.revolve)
    and keeps_place(@planned.wagon, @entered.wagon)
  claim identical(@planned.deck, @entered.deck)
  // Only a following wagon's start moves, and its offset is stretched just as the revolve's cue is.
  claim @planned.revolve.start() == @entered.revolve.start()
  claim if not is_called_later(@entered) { @planned.wagon.start() == @entered.wagon.start() }
  claim if is_called_later(@entered) and @entered.is_as_entered() {
    (@planned.wagon.start() - @planned.revolve.start()) * 100
      == (@entered.wagon.start() - @entered.revolve.start()) * @planned.revolve.stretch
  }
  // No cue starts early, and a following wagon's starts with the revolve at the entered angle.
  claim if @entered.is_as_entered() { @planned.wagon.start() >= @entered.wagon.start() }
  claim if @entered.is_as_entered() and @entered.wagon_follows { keeps_angle(@planned, @entered) }
  claim @peaks.are_within(@limits)
  claim is_within(@planned, @limits) and is_shown_clear(@planned, @limits)
  claim @gaps.size == @limits.scenery.size
    and every i, piece in @limits.scenery { not @gaps[i].is_too_close(piece) }
  // Nor do the printed speeds break a limit. Without a stretch, they're exactly the planned ones.
  claim identical(@printed.exact, @planned)
  claim if @planned.is_stretched() { is_shown_safe(@printed, @limits) }
  // Nor do they leave either drive anywhere else.
  claim is_on_its_marks(@printed.revolve) and is_on_its_marks(@printed.wagon)

pub spec fn Plan.stretches(self) -> Stretches {
  Stretches { revolve: @planned.revolve.stretch, wagon: @planned.wagon.stretch }
}

pub data OverLimit { peaks: Peaks }

// A search may try thousands of pairs in a row that fail, and this refuses most of them cheaply. No
// plan's safety rests on it, so it claims nothing of a pair that it lets through.
fn refuse_quickly(planned: Move, limits: Limits) {
  claim if not planned.is_stretched() and is_within(planned, limits) { succeeds }
  claim every enough: Figures {
    if RoundedMove(planned, enough) returns rounded {
      if fails NoRounding(_) { not rounds_well(rounded, limits) }
    }
  }

  phases = planned.phases()
  rough = check_roughly(phases, planned.deck, limits)
  if not rough.is_within { fail OverLimit { peaks: rough.peaks } }

  // The entered move has no rounding to check, and is tried only once, so there's no time to save.
  if not planned.is_stretched() { return }
  if not may_round_well(planned, limits) { fail NoRounding {} }
  if find_too_close(phases, planned.deck, limits.scenery) is some(close) { fail close }
}

pub fn Plan.new(entered: Move, stretches: Stretches, limits: Limits) -> Plan {
  claim if stretches == Stretches {}
      and is_within(stretch_move(entered, stretches), limits)
      and is_clear(stretch_move(entered, stretches), limits) {
    succeeds
  }

  // Rounding costs a pair its plan only if no number of figures would do.
  claim every enough: Figures {
    if RoundedMove(stretch_move(entered, stretches), enough) returns rounded {
      if fails NoRounding(_) { not rounds_well(rounded, limits) }
    }
  }

  // A timeline has the fewest that would do, so it has twelve only if no fewer keep the clearance.
  claim every enough: Figures {
    if RoundedMove(stretch_move(entered, stretches), enough) returns rounded {
      if succeeds and rounds_well(rounded, limits) { result.printed.figures <= enough }
    }
  }

  claim if succeeds {
    identical(result.entered, entered)
      and result.limits == limits
      and result.stretches() == stretches
  }

  planned = stretch_move(entered, stretches)
  proof following_keeps_angle(entered, stretches)
  prove identical(planned, stretch_move(entered, stretches))

  // The claims above name the move another way, and their proofs are slow without this step.
  prove every enough: Figures {
    if RoundedMove(stretch_move(entered, stretches), enough) returns rounded {
      rounds_well(rounded, limits) == rounds_well(RoundedMove(planned, enough), limits)
    }
  }

  refuse_quickly(planned, limits)

  // These three checks make a plan safe: of its peaks, its gaps and its rounded speeds.
  Verdict { peaks, is_within: passed } = check_phases(planned.phases(), planned.deck, limits)
  if not passed { fail OverLimit { peaks } }

  gaps = gaps_of(planned, limits)
  if first_too_close(gaps, limits.scenery) is some(close) { fail close }

  printed = round_within(planned, limits)
  Plan { entered, planned, printed, limits, peaks, gaps }
}
