// Only the picture uses floats. Nothing that's worked out here finds its way back into a matrix.
pub data Vector { x: F64 = 0.0, y: F64 = 0.0, z: F64 = 0.0 }

pub const axes: List<Vector> = [Vector { x: 1.0 }, Vector { y: 1.0 }, Vector { z: 1.0 }]

pub fn Vector.plus(self, other: Vector) -> Vector {
  Vector { x: @x + other.x, y: @y + other.y, z: @z + other.z }
}

pub fn Vector.minus(self, other: Vector) -> Vector { @plus(other.times(-1.0)) }

pub fn Vector.times(self, factor: F64) -> Vector {
  Vector { x: @x * factor, y: @y * factor, z: @z * factor }
}

pub fn Vector.toward(self, other: Vector, share: F64) -> Vector {
  @plus(other.minus(self).times(share))
}

pub fn Vector.dot(self, other: Vector) -> F64 { @x * other.x + @y * other.y + @z * other.z }

pub fn Vector.cross(self, other: Vector) -> Vector {
  Vector {
    x: @y * other.z - @z * other.y,
    y: @z * other.x - @x * other.z,
    z: @x * other.y - @y * other.x,
  }
}

pub fn Vector.length(self) -> F64 { @dot(self).sqrt() }

// The size of the largest coordinate.
pub fn Vector.reach(self) -> F64 { max(@x.abs(), max(@y.abs(), @z.abs())) }
