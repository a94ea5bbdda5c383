// Vectors in space. All of the arithmetic is exact, for any 64-bit coordinates.
import ./grid { Point }

// A vector as claims see it. Its numbers have no limit.
pub spec data ExactVector { x: Int, y: Int, z: Int }

pub spec fn arrow(from: Point, to: Point) -> ExactVector {
  ExactVector { x: to.x - from.x, y: to.y - from.y, z: to.z - from.z }
}

pub spec fn ExactVector.plus(self, other: ExactVector) -> ExactVector {
  ExactVector { x: @x + other.x, y: @y + other.y, z: @z + other.z }
}

pub spec fn ExactVector.times(self, factor: Int) -> ExactVector {
  ExactVector { x: @x * factor, y: @y * factor, z: @z * factor }
}

pub spec fn ExactVector.dot(self, other: ExactVector) -> Int {
  @x * other.x + @y * other.y + @z * other.z
}

pub spec fn ExactVector.cross(self, other: ExactVector) -> ExactVector {
  ExactVector {
    x: @y * other.z - @z * other.y,
    y: @z * other.x - @x * other.z,
    z: @x * other.y - @y * other.x,
  }
}
