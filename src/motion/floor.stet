// The stage floor, seen from above. The origin is the revolve's centre, x lies along the track when
// the revolve is at 0 degrees, and y is a quarter turn anticlockwise from x.
pub module

pub data Vector { x: F64, y: F64 }
pub Vector is vector

pub fn Vector.squared_length(self) -> F64 { @x * @x + @y * @y }

pub fn Vector.length(self) -> F64 { @squared_length().sqrt() }

pub fn Vector.dot(self, other: Vector) -> F64 { @x * other.x + @y * other.y }

// A quarter turn anticlockwise.
pub fn Vector.leftward(self) -> Vector { Vector { x: -@y, y: @x } }

// A point's motion over the floor, in metres and seconds. Derivatives are linear, so adding or
// scaling these gives the motion of the sum or the multiple.
pub data Motion { position: Vector, velocity: Vector, acceleration: Vector }
pub Motion is vector
