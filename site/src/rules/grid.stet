// The wall is a square grid of spots, and every length in the rules is measured in them.

pub const side = 100
pub const spot_count = side * side

// Time is measured in ticks.
pub const ticks_a_second = 100

// Spots are numbered a row at a time, from the top left.
pub type Spot = Int

// Adding one of these to a spot gives one of its four neighbors.
pub const steps = [-1, 1, -side, side]

pub data Point { x: F64, y: F64 }

pub fn Point.new(x: F64, y: F64) -> Point { Point { x, y } }

pub fn Point.plus(self, other: Point) -> Point { Point(@x + other.x, @y + other.y) }

pub fn Point.minus(self, other: Point) -> Point { Point(@x - other.x, @y - other.y) }

pub fn Point.times(self, factor: F64) -> Point { Point(@x * factor, @y * factor) }

pub fn Point.dot(self, other: Point) -> F64 { @x * other.x + @y * other.y }

pub fn Point.length(self) -> F64 { @dot(self).sqrt() }

pub fn Point.distance_to(self, other: Point) -> F64 { @minus(other).length() }

pub fn Point.angle(self) -> F64 { @y.atan2(@x) }

pub fn heading(angle: F64) -> Point { Point(angle.cos(), angle.sin()) }

pub fn center_of(spot: Spot) -> Point { Point(F64(spot % side) + 0.5, F64(spot / side) + 0.5) }

// A point that's off the wall gives the nearest spot on it.
pub fn spot_at(point: Point) -> Spot {
  point.y.to_int_clamped(0, side - 1) * side + point.x.to_int_clamped(0, side - 1)
}

// The right column and the bottom row are just outside the area.
pub data Area { left: Int, top: Int, right: Int, bottom: Int }

pub fn Area.has(self, spot: Spot) -> Bool {
  @left <= spot % side < @right and @top <= spot / side < @bottom
}

pub fn Area.distance_to(self, point: Point) -> F64 {
  x = point.x.clamp(F64(@left), F64(@right))
  y = point.y.clamp(F64(@top), F64(@bottom))
  point.distance_to(Point(x, y))
}

expect center_of(spot_at(Point(12.9, 40.1))) == Point(12.5, 40.5)
expect spot_at(Point(-5.0, 900.0)) == 9900
