// Whether two cells that share a face lie on opposite sides of it.
part proofs/cells

import ./grid { Point }
import ./quads { Quad }
import ./space { ExactVector, Vector, arrow }

// The cell behind an outer face. Each corner of `back` is one index step from that of `face`.
pub data Cell { face: Quad, back: Quad }

pub type Contact = opposite | overlapping | flat

spec fn normal(face: Quad) -> ExactVector {
  [a, b, c, d] = face.corners
  arrow(a, c).cross(arrow(b, d))
}

spec fn Cell.exact_depth(self) -> ExactVector {
  [a, b, c, d] = @face.corners
  [e, f, g, h] = @back.corners
  arrow(a, e).plus(arrow(b, f)).plus(arrow(c, g)).plus(arrow(d, h))
}

// Both depths are measured along the one normal, so it doesn't matter which way that points.
pub spec fn Cell.exact_contact(self, other: Cell) -> Contact {
  opaque

  here = normal(@face).dot(@exact_depth())
  there = normal(@face).dot(other.exact_depth())
  if here == 0 or there == 0 {
    :flat
  } else if (here > 0) == (there > 0) {
    :overlapping
  } else {
    :opposite
  }
}

pub fn Cell.contact(self, other: Cell) -> Contact {
  claim result == @exact_contact(other)
  claim never panics

  [a, b, c, d] = @face.corners
  (first, second) = (Vector.between(a, c), Vector.between(b, d))
  here = space.orientation(first, second, @depth())
  there = space.orientation(first, second, other.depth())
  if here == 0 or there == 0 { :flat } else if here == there { :overlapping } else { :opposite }
}

fn Cell.depth(self) -> Vector {
  claim result.exact() == @exact_depth()

  @edge(0).plus(@edge(1)).plus(@edge(2)).plus(@edge(3))
}

fn Cell.edge(self, n: Int) -> Vector { Vector.between(@face.corners[n], @back.corners[n]) }
