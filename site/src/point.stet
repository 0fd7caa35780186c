// A place, a velocity or a force in the plane, with y pointing down.
pub data Point { x: F64 = 0.0, y: F64 = 0.0 }
pub Point is vector

pub fn Point.at_angle(angle: F64) -> Point { Point { x: angle.cos(), y: angle.sin() } }

pub fn Point.angle(self) -> F64 { @y.atan2(@x) }
pub fn Point.length(self) -> F64 { (@x * @x + @y * @y).sqrt() }
pub fn Point.dot(self, other: Point) -> F64 { @x * other.x + @y * other.y }

pub fn Point.squared_distance_to(self, other: Point) -> F64 {
  across = other.x - @x
  down = other.y - @y
  across * across + down * down
}

pub fn Point.distance_to(self, other: Point) -> F64 { @squared_distance_to(other).sqrt() }

pub fn Point.is_within(self, range: F64, other: Point) -> Bool {
  @squared_distance_to(other) <= range * range
}

// The same direction, with a length of 1. Zero has no direction, and stays zero.
pub fn Point.unit(self) -> Point {
  length = @length()
  if length > 0.0 { self / length } else { self }
}

// A direction with its angle doubled. That's the same for both ways along a line, so lines can be
// averaged. Two of them have a dot product of 1 if they're parallel, and -1 if they're square.
pub fn Point.line(self) -> Point {
  Point { x: @x * @x - @y * @y, y: 2.0 * @x * @y } / max(@dot(self), 1e-9)
}

pub fn Point.limited_to(self, most: F64) -> Point {
  length = @length()
  if length > most { self * (most / length) } else { self }
}

expect Point { x: 1.0, y: 1.0 }.distance_to(Point { x: 4.0, y: -3.0 }) == 5.0
expect Point { x: 3.0, y: 4.0 }.is_within(5.0, Point {})
expect not Point { x: 3.0, y: 4.1 }.is_within(5.0, Point {})
expect Point { x: 6.0, y: 8.0 }.limited_to(5.0) == Point { x: 3.0, y: 4.0 }
expect Point {}.limited_to(5.0) == Point {}
