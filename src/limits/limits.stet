// What a move has to keep to, and the readings that are held against that.
pub module

import motion/floor { Vector }
import motion/shapes { Line }
import profiles/profile { Thousandths, max_thousandths }

// A top speed, a top acceleration or a clearance, in thousandths of m/s, m/s² or m.
pub type Limit = Int where 1 <= it <= max_thousandths

// In percent.
pub type StretchLimit = Int where 100 <= it <= 1000

pub data Limits {
  speed: Limit,
  acceleration: Limit,
  stretch: StretchLimit? = none,
  scenery: List<Piece> = [],
}

// A speed, an acceleration or a distance, in whole billionths of m/s, m/s² or m. Without that
// rounding, the noise of floating point would fail a move that's exactly at its limit, and would
// choose among moments that tie.
pub type Reading = F64 where it >= 0.0

pub fn reading(vector: Vector) -> Reading { (vector.length() * 1e9).round() }

pub fn as_reading(limit: Limit) -> F64 { F64(limit * 1_000_000) }

// A point on the floor, in millimetres.
pub data Spot { x: Thousandths, y: Thousandths }

fn Spot.in_metres(self) -> Vector { Vector { x: F64(@x), y: F64(@y) } / 1000.0 }

// The wagon has to keep `clearance` millimetres from the line between the two spots.
pub data Piece { name: Text, from: Spot, to: Spot, clearance: Limit }

internal fn Piece.line(self) -> Line { Line { from: @from.in_metres(), to: @to.in_metres() } }
