// Limits and scenery for the tests of this layer and those above it.
pub module

import ./limits { Limit, Limits, Piece, Spot }
import ./peaks { Peak }

// No sample move comes near these.
pub const generous: Limits = Limits { speed: 1_000_000, acceleration: 1_000_000 }

// Returns the least limit that's over this percentage of the peak, so it never equals that.
pub fn limit_above(peak: Peak, percent: Int = 100) -> Limit {
  ((peak.reading * F64(percent) / 1e8).to_int() else panic("it's small")) + 1
}

// Returns the least limit that the peak is within, which may equal it.
pub fn tightest_limit(peak: Peak) -> Limit {
  max((peak.reading / 1e6).ceil().to_int() else panic("it's small"), 1)
}

// In millimetres.
pub fn wall(x0: Int, y0: Int, x1: Int, y1: Int, clearance: Limit = 300) -> Piece {
  Piece { name: "wall", from: Spot { x: x0, y: y0 }, to: Spot { x: x1, y: y1 }, clearance }
}

pub fn post(x: Int, y: Int, clearance: Limit = 300, name: Str = "post") -> Piece {
  Piece { ..wall(x, y, x, y, clearance), name }
}
