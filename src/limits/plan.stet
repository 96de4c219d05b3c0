// A plan that may be offered. Only this module can make one, so a search can propose what it likes.
pub module

import motion/move { Move }
import motion/rounded_move { RoundedMove }
import profiles/cue { Cue, Stretch, stretching_keeps_positions, unstretched }
import profiles/rounded { Figures, fewest_figures, is_on_its_marks, most_figures }
import ./gaps {
  Gap, Leeway, find_too_close, first_too_close, is_clear_of, is_shown_clear_of, measure_gaps,
}
import ./limits { Limits }
import ./peaks {
  Peaks, Verdict, check_phases, check_roughly, find_peaks, intervals_per_phase, samples_are_within,
}

pub data Stretches { revolve: Stretch = unstretched, wagon: Stretch = unstretched }

pub fn stretch_move(move: Move, stretches: Stretches) -> Move {
  var wagon = move.wagon.stretched(stretches.wagon)

  // A wagon that sets off first keeps its start, since stretching its offset would make it earlier.
  offset_ms = move.wagon.start_ms - move.revolve.start_ms
  if move.wagon_follows and offset_ms > 0 {
    wagon = wagon.delayed(offset_ms * (stretches.revolve - unstretched))
  }

  Move { ..move, revolve: move.revolve.stretched(stretches.revolve), wagon }
}

pub fn peaks_of(move: Move) -> Peaks { find_peaks(move.phases(), move.deck, intervals_per_phase) }

pub fn gaps_of(move: Move, limits: Limits) -> List<Gap> {
  claim result.size == limits.scenery.size
  claim if is_clear(move, limits) {
    every i, piece in limits.scenery { not result[i].is_too_close(piece) }
  }

  claim if every i, piece in limits.scenery { not result[i].is_too_close(piece) } {
    is_shown_clear(move, limits)
  }

  measure_gaps(move.phases(), move.deck, limits.scenery)
}

spec fn keeps_place(planned: Cue, entered: Cue) -> Bool {
  planned.start_position() == entered.start_position()
    and planned.end_position() == entered.end_position()
    and planned.profile == entered.profile
}

// The wagon follows the revolve, and sets off after it.
spec fn is_called_later(move: Move) -> Bool {
  move.wagon_follows and move.revolve.start_ms < move.wagon.start_ms
}

// The revolve is at exactly the same angle in both moves when the wagon's cue starts.
pub spec fn keeps_angle(planned: Move, entered: Move) -> Bool {
  opaque
  planned.revolve.position_at(planned.wagon.start())
    .equals(entered.revolve.position_at(entered.wagon.start()))
}

proof fn following_keeps_angle(entered: Move, stretches: Stretches) {
  claim if entered.is_as_entered() and entered.wagon_follows {
    keeps_angle(stretch_move(entered, stretches), entered)
  }

  if entered.wagon.start_ms >= entered.revolve.start_ms {
    stretching_keeps_positions(
      entered.revolve,
      stretches.revolve,
      entered.wagon.start_ms - entered.revolve.start_ms,
    )
  }
}

// No sample of the move is over a limit.
pub spec fn is_within(move: Move, limits: Limits) -> Bool {
  opaque
  samples_are_within(move.phases(), move.deck, limits)
}

// No piece is too close, at any moment of the move.
pub spec fn is_clear(move: Move, limits: Limits) -> Bool {
  opaque
  every piece in limits.scenery { is_clear_of(move.phases(), move.deck, piece, leeway: 0.0) }
}

// The search for each piece's gap has left out no moment, and has found none that's too close.
spec fn is_shown_clear(move: Move, limits: Limits) -> Bool {
  opaque
  every piece in limits.scenery {
    is_shown_clear_of(move.phases(), move.deck, piece, leeway: 0.0)
  }
}

pub type Plan {
  pub readonly entered: Move,
  pub readonly planned: Move,
  pub readonly printed: RoundedMove,  // the planned move, with the speeds that its timeline gives
  pub readonly limits: Limits,
  pub readonly peaks: Peaks,     // of the planned move
  pub readonly gaps: List<Gap>,  // of the planned move, to each piece of the limits' scenery
}
  claim keeps_place(@planned.revolve, @entered.revolve)
    and keeps_place(@planned.wagon, @entered.wagon)
  claim identical(@planned.deck, @entered.deck)
  // Only a following wagon's start moves, and its offset is stretched just as the revolve's cue is.
  claim @planned.revolve.start() == @entered.revolve.start()
  claim if not is_called_later(@entered) { @planned.wagon.start() == @entered.wagon.start() }
  claim if is_called_later(@entered) and @entered.is_as_entered() {
    (@planned.wagon.start() - @planned.revolve.start()) * 100
      == (@entered.wagon.start() - @entered.revolve.start()) * @planned.revolve.stretch
  }
  // No cue starts early, and a following wagon sets off with the revolve at the angle it was to.
  claim if @entered.is_as_entered() { @planned.wagon.start() >= @entered.wagon.start() }
  claim if @entered.is_as_entered() and @entered.wagon_follows { keeps_angle(@planned, @entered) }
  claim @peaks.are_within(@limits)
  claim is_within(@planned, @limits) and is_shown_clear(@planned, @limits)
  claim @gaps.size == @limits.scenery.size
    and every i, piece in @limits.scenery { not @gaps[i].is_too_close(piece) }
  // Nor do the printed speeds break a limit. Without a stretch, they're exactly the planned ones.
  claim identical(@printed.exact, @planned)
  claim if @planned.is_stretched() { is_shown_safe(@printed, @limits) }
  // Nor do they leave either drive anywhere else.
  claim is_on_its_marks(@printed.revolve) and is_on_its_marks(@printed.wagon)

pub spec fn Plan.stretches(self) -> Stretches {
  Stretches { revolve: @planned.revolve.stretch, wagon: @planned.wagon.stretch }
}

pub data OverLimit { peaks: Peaks }

// The exact move may be within the limits, but no timeline that could be printed for it would do.
pub data NoRounding {}

// Twelve figures, and no fewer, may come just under 1 mm inside the clearance.
spec fn allowed_leeway(figures: Figures) -> Leeway {
  if figures < 12 { 0.0 } else { 0.000999 }
}

// The printed speeds keep to the positions, the limits and the clearance. The checks never refuse
// such a rounding.
spec fn rounds_well(rounded: RoundedMove, limits: Limits) -> Bool {
  opaque
  is_on_its_marks(rounded.revolve)
    and is_on_its_marks(rounded.wagon)
    and samples_are_within(rounded.phases(), rounded.exact.deck, limits)
    and every piece in limits.scenery {
      is_clear_of(rounded.phases(), rounded.exact.deck, piece, allowed_leeway(rounded.figures))
    }
}

// What the checks have shown of the limits and the clearance, for a rounding that they accept.
spec fn is_shown_safe(rounded: RoundedMove, limits: Limits) -> Bool {
  opaque
  samples_are_within(rounded.phases(), rounded.exact.deck, limits)
    and every piece in limits.scenery {
      is_shown_clear_of(
        rounded.phases(),
        rounded.exact.deck,
        piece,
        allowed_leeway(rounded.figures),
      )
    }
}

// Returns the fewest figures that aren't quickly seen to round badly.
fn first_promising(planned: Move, limits: Limits) -> Figures {
  claim every enough: Figures {
    if rounds_well(RoundedMove(planned, enough), limits) { succeeds and result <= enough }
  }

  for figures in fewest_figures..=most_figures {
    rounded = RoundedMove(planned, figures)
    if rounded.drifts() { continue }
    if check_roughly(rounded.phases(), planned.deck, limits).is_within { return figures }
  }

  fail NoRounding {}
}

// Where the exact speeds only just clear a piece, any rounding of them may graze its clearance. So
// the last figures that are tried may come 1 mm inside it, less room for the error in a gap.
fn leeway_for(figures: Figures) -> Leeway {
  if figures == most_figures { 0.000999 } else { 0.0 }
}

// Rounding a speed either way can take a corner over a limit, the wagon inside a clearance or a
// drive off its marks, so the rounded move is checked too. Its speeds get the fewest figures, from
// `least` up, that avoid all three.
fn round_within(planned: Move, limits: Limits, least: Figures) -> RoundedMove {
  claim if not planned.is_stretched() { succeeds }
  claim if succeeds { identical(result.exact, planned) }
  claim if succeeds and planned.is_stretched() { is_shown_safe(result, limits) }
  claim if succeeds {
    is_on_its_marks(result.revolve) and is_on_its_marks(result.wagon)
  }

  claim every enough: Figures {
    if least <= enough and rounds_well(RoundedMove(planned, enough), limits) {
      succeeds and result.figures <= enough
    }
  }

  // The entered speeds are printed exactly.
  if not planned.is_stretched() { return RoundedMove(planned, fewest_figures) }

  for figures in least..=most_figures {
    rounded = RoundedMove(planned, figures)
    if rounded.drifts() { continue }
    phases = rounded.phases()
    if find_too_close(phases, planned.deck, limits.scenery, leeway_for(figures)) is not none {
      continue
    }

    if check_phases(phases, planned.deck, limits).is_within { return rounded }
  }

  fail NoRounding {}
}

// A search may call this for thousands of pairs in a row that fail, so the quick checks come first.
pub fn Plan.new(entered: Move, stretches: Stretches, limits: Limits) -> Plan {
  claim if stretches == Stretches {}
      and is_within(stretch_move(entered, stretches), limits)
      and is_clear(stretch_move(entered, stretches), limits) {
    succeeds
  }

  // Rounding costs a pair its plan only if no number of figures would do.
  claim every enough: Figures {
    if RoundedMove(stretch_move(entered, stretches), enough) returns rounded {
      if fails NoRounding(_) { not rounds_well(rounded, limits) }
    }
  }

  // A timeline has the fewest that would do, so it has twelve only if no fewer keep the clearance.
  claim every enough: Figures {
    if RoundedMove(stretch_move(entered, stretches), enough) returns rounded {
      if succeeds and rounds_well(rounded, limits) { result.printed.figures <= enough }
    }
  }

  claim if succeeds {
    identical(result.entered, entered)
      and result.limits == limits
      and result.stretches() == stretches
  }

  planned = stretch_move(entered, stretches)
  proof following_keeps_angle(entered, stretches)
  prove identical(planned, stretch_move(entered, stretches))
  phases = planned.phases()
  rough = check_roughly(phases, planned.deck, limits)
  if not rough.is_within { fail OverLimit { peaks: rough.peaks } }
  least = if planned.is_stretched() { first_promising(planned, limits) } else { fewest_figures }
  if planned.is_stretched()
      and find_too_close(phases, planned.deck, limits.scenery) is some(close) {
    fail close
  }

  Verdict { peaks, is_within: passed } = check_phases(phases, planned.deck, limits)
  if not passed { fail OverLimit { peaks } }
  gaps = gaps_of(planned, limits)
  if first_too_close(gaps, limits.scenery) is some(close) { fail close }
  Plan { entered, planned, printed: round_within(planned, limits, least), limits, peaks, gaps }
}
