// Places on the screen's plane, measured in tile edges. They're worked out from exact points to
// choose and draw tiles, and no flip ever reads one.
import math { tau }
import ./lattice { Family, Point }
import ./tile { Tile }

pub data Vector { x: F64 = 0.0, y: F64 = 0.0 }

pub fn Vector.plus(self, other: Vector) -> Vector { Vector { x: @x + other.x, y: @y + other.y } }
pub fn Vector.minus(self, other: Vector) -> Vector { Vector { x: @x - other.x, y: @y - other.y } }
pub fn Vector.times(self, factor: F64) -> Vector { Vector { x: @x * factor, y: @y * factor } }
pub fn Vector.dot(self, other: Vector) -> F64 { @x * other.x + @y * other.y }
pub fn Vector.cross(self, other: Vector) -> F64 { @x * other.y - @y * other.x }
pub fn Vector.length(self) -> F64 { @dot(self).sqrt() }
pub fn Vector.distance(self, other: Vector) -> F64 { @minus(other).length() }
pub fn Vector.degrees(self) -> F64 { @y.atan2(@x) * 360.0 / tau }

pub fn Vector.turned(self, turns: F64) -> Vector {
  (sine, cosine) = ((turns * tau).sin(), (turns * tau).cos())
  Vector { x: @x * cosine - @y * sine, y: @x * sine + @y * cosine }
}

pub fn Vector.toward(self, other: Vector, share: F64) -> Vector {
  @plus(other.minus(self).times(share))
}

// The first family's edges point down the screen, so that a star stands upright.
const axes = List.filled_by(5, family => Vector {
  x: -(tau * F64(family) / 5.0).sin(),
  y: (tau * F64(family) / 5.0).cos(),
})

pub fn axis(family: Family) -> Vector { axes[family] }

pub fn project(point: Point) -> Vector {
  var place = Vector {}
  for family, steps in [point.a, point.b, point.c, point.d, point.e] {
    place = place.plus(axes[family].times(F64(steps)))
  }

  place
}

pub fn center(tile: Tile) -> Vector {
  project(tile.corners[0]).toward(project(tile.corners[2]), 0.5)
}
