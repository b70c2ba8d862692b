// Positions on a town's map. They're only for drawing, and no rule depends on them.

pub const map_width = 1000
pub const map_height = 700

// Where a neighborhood's middle is.
pub data Spot { x: Int = map_width / 2, y: Int = map_height / 2 }
  where 0 <= x <= map_width and 0 <= y <= map_height, "That's off the map."

pub fn Spot.point(self) -> Point { Point { x: F64(@x), y: F64(@y) } }

pub data Point { x: F64, y: F64 }

pub fn Point.plus(self, other: Point) -> Point { Point { x: @x + other.x, y: @y + other.y } }
pub fn Point.minus(self, other: Point) -> Point { Point { x: @x - other.x, y: @y - other.y } }
pub fn Point.times(self, factor: F64) -> Point { Point { x: @x * factor, y: @y * factor } }
pub fn Point.dot(self, other: Point) -> F64 { @x * other.x + @y * other.y }
pub fn Point.distance(self, other: Point) -> F64 { @minus(other).dot(@minus(other)).sqrt() }

pub fn Point.turned(self, degrees: F64) -> Point {
  (sin, cos) = (degrees.to_radians().sin(), degrees.to_radians().cos())
  Point { x: @x * cos - @y * sin, y: @x * sin + @y * cos }
}

// The point that's this fraction of the way to `other`.
pub fn Point.toward(self, other: Point, fraction: F64) -> Point {
  @plus(other.minus(self).times(fraction))
}

// The nearest spot that leaves room for a label.
pub fn Point.spot(self) -> Spot {
  Spot { x: @x.to_int_clamped(30, map_width - 30), y: @y.to_int_clamped(30, map_height - 30) }
}
