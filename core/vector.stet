// Positions and forces between the grid's spots. They only propose moves, so rounding is harmless.

import ./geometry { Spot }

pub data Vector { x: F64 = 0.0, y: F64 = 0.0 }

pub fn Vector.at(spot: Spot) -> Vector { Vector { x: F64(spot.x), y: F64(spot.y) } }

pub fn Vector.plus(self, other: Vector) -> Vector { Vector { x: @x + other.x, y: @y + other.y } }
pub fn Vector.minus(self, other: Vector) -> Vector { Vector { x: @x - other.x, y: @y - other.y } }
pub fn Vector.times(self, factor: F64) -> Vector { Vector { x: @x * factor, y: @y * factor } }
pub fn Vector.dot(self, other: Vector) -> F64 { @x * other.x + @y * other.y }
pub fn Vector.cross(self, other: Vector) -> F64 { @x * other.y - @y * other.x }
pub fn Vector.length(self) -> F64 { @dot(self).sqrt() }
pub fn Vector.distance_to(self, other: Vector) -> F64 { other.minus(self).length() }
pub fn Vector.perpendicular(self) -> Vector { Vector { x: -@y, y: @x } }
pub fn Vector.rounded(self) -> Vector { Vector { x: @x.round(), y: @y.round() } }

pub fn Vector.toward(self, other: Vector, fraction: F64) -> Vector {
  @plus(other.minus(self).times(fraction))
}

// Returns none beyond the edge of the grid.
pub fn Vector.nearest_spot(self) -> Spot? {
  Spot { x: try i32.of(try @x.round().to_int()), y: try i32.of(try @y.round().to_int()) }
}
