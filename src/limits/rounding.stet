// Chooses how many figures a timeline's speeds are printed with.
//
// Rounding a speed either way can take a corner over a limit, the wagon inside a clearance or a
// drive off its marks. So the rounded move is checked too, and gets the fewest figures that avoid
// all three.
pub module

import motion/move { Move }
import motion/rounded_move { RoundedMove }
import profiles/rounded { Figures, fewest_figures, is_on_its_marks, most_figures }
import ./gaps { Leeway, find_too_close, is_clear_of, is_shown_clear_of }
import ./limits { Limits }
import ./peaks { check_phases, check_roughly, samples_are_within }

// Twelve figures, and no fewer, may come just under 1 mm inside the clearance.
spec fn allowed_leeway(figures: Figures) -> Leeway {
  if figures < 12 { 0.0 } else { 0.000999 }
}

// The printed speeds keep to the positions, the limits and the clearance. The checks never refuse
// such a rounding.
pub spec fn rounds_well(rounded: RoundedMove, limits: Limits) -> Bool {
  opaque
  is_on_its_marks(rounded.revolve)
    and is_on_its_marks(rounded.wagon)
    and samples_are_within(rounded.phases(), rounded.exact.deck, limits)
    and every piece in limits.scenery {
      is_clear_of(rounded.phases(), rounded.exact.deck, piece, allowed_leeway(rounded.figures))
    }
}

// What the checks have shown of the limits and the clearance, for a rounding that they accept.
pub spec fn is_shown_safe(rounded: RoundedMove, limits: Limits) -> Bool {
  opaque
  samples_are_within(rounded.phases(), rounded.exact.deck, limits)
    and every piece in limits.scenery {
      is_shown_clear_of(
        rounded.phases(),
        rounded.exact.deck,
        piece,
        allowed_leeway(rounded.figures),
      )
    }
}

// Where the exact speeds only just clear a piece, any rounding of them may graze its clearance. So
// the last figures that are tried may come 1 mm inside it, less room for the error in a gap.
fn leeway_for(figures: Figures) -> Leeway {
  if figures == most_figures { 0.000999 } else { 0.0 }
}

// The quick checks, which leave out the scenery and most of the samples.
fn is_promising(rounded: RoundedMove, limits: Limits) -> Bool {
  claim if rounds_well(rounded, limits) { result }
  claim if result {
    is_on_its_marks(rounded.revolve) and is_on_its_marks(rounded.wagon)
  }

  not rounded.drifts() and check_roughly(rounded.phases(), rounded.exact.deck, limits).is_within
}

// The full checks of the clearance and the limits.
fn is_safe(rounded: RoundedMove, limits: Limits) -> Bool {
  claim if rounds_well(rounded, limits) { result }
  claim if result { is_shown_safe(rounded, limits) }

  (phases, deck) = (rounded.phases(), rounded.exact.deck)
  find_too_close(phases, deck, limits.scenery, leeway_for(rounded.figures)) is none
    and check_phases(phases, deck, limits).is_within
}

// A quick forecast of `round_within`. If it's false, that would fail.
internal fn may_round_well(planned: Move, limits: Limits) -> Bool {
  claim every enough: Figures {
    if rounds_well(RoundedMove(planned, enough), limits) { result }
  }

  for figures in fewest_figures..=most_figures {
    if is_promising(RoundedMove(planned, figures), limits) { return true }
  }

  false
}

// The exact move may be within the limits, but no timeline that could be printed for it would do.
pub data NoRounding {}

// Returns the move as its timeline gives it.
internal fn round_within(planned: Move, limits: Limits) -> RoundedMove {
  claim if not planned.is_stretched() { succeeds }
  claim if succeeds { identical(result.exact, planned) }
  claim if succeeds and planned.is_stretched() { is_shown_safe(result, limits) }
  claim if succeeds {
    is_on_its_marks(result.revolve) and is_on_its_marks(result.wagon)
  }

  claim every enough: Figures {
    if rounds_well(RoundedMove(planned, enough), limits) { succeeds and result.figures <= enough }
  }

  // The entered speeds are printed exactly, so there's no rounding to check.
  if not planned.is_stretched() { return RoundedMove(planned, fewest_figures) }

  for figures in fewest_figures..=most_figures {
    rounded = RoundedMove(planned, figures)
    if is_promising(rounded, limits) and is_safe(rounded, limits) { return rounded }
  }

  fail NoRounding {}
}
