// The terms and lemmas behind the claims of gaps.stet.
part of gaps

spec fn is_moment(phases: [Phase], phase: Int, elapsed: F64) -> Bool {
  0 <= phase < phases.size and 0.0 <= elapsed <= seconds(phases[phase].end - phases[phase].start)
}

// It's the distance from the wagon to the line, at a moment of the move.
spec fn is_approach_of(approach: Approach, phases: [Phase], deck: Deck, line: Line) -> Bool {
  opaque
  is_moment(phases, approach.phase, approach.seconds)
    and identical(
      approach.metres,
      place_after(phases[approach.phase], deck, approach.seconds).wagon.distance_to(line),
    )
}

// Its ends are where the wagon is at two moments of the move, and its bound is theirs.
spec fn is_span_of(span: Span, phases: [Phase], deck: Deck, line: Line) -> Bool {
  opaque
  is_moment(phases, span.phase, span.from.seconds)
    and is_moment(phases, span.phase, span.to.seconds)
    and identical(span.from, place_after(phases[span.phase], deck, span.from.seconds))
    and identical(span.to, place_after(phases[span.phase], deck, span.to.seconds))
    and identical(span.bound, max(bound_on_gap(phases[span.phase], span.from, span.to, line), 0.0))
}

spec fn Span.holds(self, phase: Int, elapsed: F64) -> Bool {
  opaque
  @phase == phase and @from.seconds <= elapsed <= @to.seconds
}

spec fn is_settled(
  phases: [Phase],
  phase: Int,
  elapsed: F64,
  deck: Deck,
  line: Line,
  metres: F64,
) -> Bool {
  opaque
  any span: Span {
    is_span_of(span, phases, deck, line)
      and span.holds(phase, elapsed)
      and span.bound >= metres - 1e-8
  }
}

spec fn is_open(spans: [Span], phase: Int, elapsed: F64) -> Bool {
  any span in spans { span.holds(phase, elapsed) }
}

// Every moment of the first `count` phases is in one of the spans.
spec fn covers(spans: [Span], phases: [Phase], count: Int) -> Bool {
  every phase in 0..count {
    every elapsed: F64 {
      if is_moment(phases, phase, elapsed) { is_open(spans, phase, elapsed) }
    }
  }
}

proof fn nearer_is_settled(
  phases: [Phase],
  phase: Int,
  elapsed: F64,
  deck: Deck,
  line: Line,
  far: F64,
  near: F64,
) {
  about is_settled(phases, phase, elapsed, deck, line, far),
    is_settled(phases, phase, elapsed, deck, line, near)
  claim if is_settled(phases, phase, elapsed, deck, line, far) and near - 1e-8 <= far - 1e-8 {
    is_settled(phases, phase, elapsed, deck, line, near)
  }
}

proof fn clear_reading_is_far(metres: Metres, clearance: Limit) {
  claim if (metres * 1e9).round() >= F64(clearance * 1_000_000) {
    F64(clearance) / 1000.0 - 1e-6 <= metres
  }
}

proof fn subtracting_keeps_order(a: F64, b: F64, less: F64, more: F64) {
  require -1.0 <= a <= 1e6 and 0.0 <= less <= more <= 1.0
  claim if a <= b { a - more <= b - less }
}

// What `nearest` claims is enough to say whether a piece is too close.
proof fn nearest_decides(
  best: Approach,
  enough: Metres,
  phases: [Phase],
  deck: Deck,
  piece: Piece,
  leeway: Leeway,
) {
  spec passes = (best.metres * 1e9).round() >= F64(piece.clearance * 1_000_000)
    or leeway > 0.0 and best.metres >= F64(piece.clearance) / 1000.0 - leeway

  require is_approach_of(best, phases, deck, piece.line())
  require is_searched(phases, deck, piece.line(), min(best.metres, enough))
  require enough >= F64(piece.clearance) / 1000.0 - leeway

  claim if is_clear_of(phases, deck, piece, leeway) { passes }
  claim if passes { is_shown_clear_of(phases, deck, piece, leeway) }

  clearance = F64(piece.clearance) / 1000.0
  clear_reading_is_far(best.metres, piece.clearance)
  subtracting_keeps_order(clearance, clearance, leeway, max(leeway, 1e-6))
  subtracting_keeps_order(clearance, clearance, 1e-6, max(leeway, 1e-6))
  subtracting_keeps_order(clearance - max(leeway, 1e-6), min(best.metres, enough), 1e-8, 1e-8)
}
