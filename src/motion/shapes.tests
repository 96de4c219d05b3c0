// From (-2, -1) to (2, 1).
const block = Rectangle {
  centre: Vector { x: 0.0, y: 0.0 },
  forward: Vector { x: 1.0, y: 0.0 },
  half: Vector { x: 2.0, y: 1.0 },
}

fn point(x: Int, y: Int) -> Vector { Vector { x: F64(x), y: F64(y) } }

fn from_block(x0: Int, y0: Int, x1: Int, y1: Int) -> Text {
  block.distance_to(Line { from: point(x0, y0), to: point(x1, y1) }).to_fixed(3)
}

test from_block {
  5, 5, 5, 5    => "5.000"  // a post off a corner
  0, 3, 0, 3    => "2.000"  // a post off a side
  -9, -4, 9, -4 => "3.000"  // a wall beside it
  4, 1, 9, 1    => "2.000"  // a wall in line with a side
  1, 8, 9, 2    => "5.000"  // a wall that slants past a corner
  0, 3, 4, -1   => "0.000"  // one that touches a corner
  -9, -1, 9, 1  => "0.000"  // one that goes right through
  -1, 0, 1, 0   => "0.000"  // one that's wholly under it
  1, 0, 1, 0    => "0.000"  // a post under it
}

type Near = Int where -6 <= it <= 6
data Spot { x: Near, y: Near }

fn line_of(from: Spot, to: Spot) -> Line {
  Line { from: point(from.x, from.y), to: point(to.x, to.y) }
}

fn points_on(line: Line, count: Int) -> List<Vector> {
  List.filled_by(count + 1, i => line.from + (line.to - line.from) * (F64(i) / F64(count)))
}

test "the distance is the least from any point of the line, however the rectangle is turned" (
  centre: Spot,
  angle: u8,
  from: Spot,
  to: Spot,
) {
  forward = Vector { x: F64(angle).cos(), y: F64(angle).sin() }
  turned = Rectangle { ..block, centre: point(centre.x, centre.y), forward }
  line = line_of(from, to)
  var least = F64.infinity()
  for spot in points_on(line, 2000) {
    ahead = (spot - turned.centre).dot(forward).clamp(-2.0, 2.0)
    beside = (spot - turned.centre).dot(forward.leftward()).clamp(-1.0, 1.0)
    nearest = turned.centre + forward * ahead + forward.leftward() * beside
    least = min(least, (spot - nearest).length())
  }

  expect least - 0.005 <= turned.distance_to(line) <= least + 1e-12
}

test "two lines are as far apart as their nearest points" (a: Spot, b: Spot, c: Spot, d: Spot) {
  (one, other) = (line_of(a, b), line_of(c, d))
  var least = F64.infinity()
  for here in points_on(one, 100) {
    for there in points_on(other, 100) { least = min(least, (here - there).length()) }
  }

  expect least - 0.17 <= one.as_rectangle().distance_to(other) <= least + 1e-12
  expect one.as_rectangle().distance_to(other).is_near(other.as_rectangle().distance_to(one), 1e-12)
}
