// Straight lines and rectangles on the floor, and the distances between them.
pub module

import ./floor { Vector }

// The two ends may be equal.
pub data Line { from: Vector, to: Vector }

pub fn Line.squared_distance_to(self, point: Vector) -> F64 {
  along = @to - @from
  offset = point - @from
  reach = offset.dot(along)
  if reach <= 0.0 { return offset.squared_length() }
  if reach >= along.squared_length() { return (point - @to).squared_length() }
  (offset - along * (reach / along.squared_length())).squared_length()
}

// It's solid. `forward` is a unit vector along its length, and `half` is its front left corner as
// seen from its centre, so x is half of its length and y is half of its width.
pub data Rectangle { centre: Vector, forward: Vector, half: Vector }

// A line is a rectangle with no width.
pub fn Line.as_rectangle(self) -> Rectangle {
  length = (@to - @from).length()
  Rectangle {
    centre: (@from + @to) / 2.0,
    forward: if length > 0.0 { (@to - @from) / length } else { Vector { x: 1.0, y: 0.0 } },
    half: Vector { x: length / 2.0, y: 0.0 },
  }
}

// Returns how far a point is ahead of the centre, as x, and to the left of it, as y.
pub fn Rectangle.view_of(self, point: Vector) -> Vector {
  offset = point - @centre
  Vector { x: offset.dot(@forward), y: offset.dot(@forward.leftward()) }
}

// As seen from the centre.
fn corners_of(half: Vector) -> [Vector; 4] {
  [half, Vector { x: half.x, y: -half.y }, Vector { x: -half.x, y: half.y }, -half]
}

pub fn Rectangle.corners(self) -> [Vector; 4] {
  var corners = corners_of(@half)
  for edit corner in corners {
    corner = @centre + @forward * corner.x + @forward.leftward() * corner.y
  }

  corners
}

// They meet unless they're apart along the rectangle, across it, or across the line.
fn meets(half: Vector, seen: Line) -> Bool {
  middle = (seen.from + seen.to) / 2.0
  arm = (seen.to - seen.from) / 2.0
  middle.x.abs() <= half.x + arm.x.abs()
    and middle.y.abs() <= half.y + arm.y.abs()
    and middle.dot(arm.leftward()).abs() <= half.x * arm.y.abs() + half.y * arm.x.abs()
}

fn squared_distance_outside(half: Vector, seen: Vector) -> F64 {
  Vector { x: max(seen.x.abs() - half.x, 0.0), y: max(seen.y.abs() - half.y, 0.0) }.squared_length()
}

// The distance to a line whose ends are given as `view_of` gives them.
pub fn Rectangle.distance_to_seen(self, seen: Line) -> F64 {
  if meets(@half, seen) { return 0.0 }

  // Shapes that are apart are nearest at an end of the line, or else at a corner.
  var least =
    min(squared_distance_outside(@half, seen.from), squared_distance_outside(@half, seen.to))
  for corner in corners_of(@half) { least = min(least, seen.squared_distance_to(corner)) }
  least.sqrt()
}

// It's zero if they touch or overlap.
pub fn Rectangle.distance_to(self, line: Line) -> F64 {
  @distance_to_seen(Line { from: @view_of(line.from), to: @view_of(line.to) })
}
