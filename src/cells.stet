// Whether two cells that share a face lie on opposite sides of it.
part proofs/cells

import ./grid { Point }
import ./quads { Quad }
import ./space { ExactVector, arrow }

// The cell behind an outer face. Each corner of `back` is one index step from that of `face`.
pub data Cell { face: Quad, back: Quad }

pub type Contact = opposite | overlapping | flat

spec fn normal(face: Quad) -> ExactVector {
  [a, b, c, d] = face.corners
  arrow(a, c).cross(arrow(b, d))
}

spec fn Cell.edge(self, n: Int) -> ExactVector { arrow(@face.corners[n], @back.corners[n]) }

spec fn Cell.exact_depth(self) -> ExactVector {
  @edge(0).plus(@edge(1)).plus(@edge(2)).plus(@edge(3))
}

// Both depths are measured along the one normal, so it doesn't matter which way that points.
pub spec fn Cell.exact_contact(self, other: Cell) -> Contact {
  opaque

  here = normal(@face).dot(@exact_depth())
  there = normal(@face).dot(other.exact_depth())
  if here == 0 or there == 0 {
    :flat
  } else if (here > 0) == (there > 0) {
    :overlapping
  } else {
    :opposite
  }
}
