// Whether the edges of a block still point the same way once its points have moved.
import ./grid { Block }
import ./indices { Axis, Index }
import ./space { Vector, arrow }

// An edge runs one index step along `axis` from `low`, on a block's surface or inside it.
pub data Edge { low: Index, axis: Axis }

pub fn Edge.high(self) -> Index { @low.moved(@axis, 1) }

spec fn Edge.is_in(self, block: Block) -> Bool {
  block.has(@low) and @low.along(@axis) < block.last.along(@axis)
}

// Whether the edge's ends already coincided, or it keeps a length and turns by under a right angle.
spec fn Edge.survives(self, before: Block, after: Block) -> Bool {
  opaque

  (low, high) = (@low.exact(), @low.exact().moved(@axis, 1))
  (from, to) = (before.point_at(low), before.point_at(high))
  from == to or arrow(from, to).dot(arrow(after.point_at(low), after.point_at(high))) > 0
}

pub spec fn all_survive(before: Block, after: Block) -> Bool {
  every edge: Edge {
    if edge.is_in(before) { edge.survives(before, after) }
  }
}

// Returns the first edge that doesn't survive, by k, j and i, and then by axis.
pub fn first_spoiled(before: Block, after: Block) -> Edge? {
  proved require after.last == before.last
  claim if result is some(edge) {
    edge.is_in(before) and not edge.survives(before, after)
  } else {
    all_survive(before, after)
  }

  for k in 1..=before.last.k {
    invariant survive_until(before, after, Index { i: 1, j: 1, k })

    for j in 1..=before.last.j {
      invariant survive_until(before, after, Index { i: 1, j, k })

      for i in 1..=before.last.i {
        invariant survive_until(before, after, Index { i, j, k })

        for axis in Axis.all {
          edge = Edge { low: Index { i, j, k }, axis }
          if before.has(edge.high()) and edge.is_spoiled(before, after) { return edge }
        }
      }
    }
  }

  none
}

spec fn survive_until(before: Block, after: Block, next: Index) -> Bool {
  every edge: Edge {
    if edge.is_in(before) and (edge.low.k, edge.low.j, edge.low.i) < (next.k, next.j, next.i) {
      edge.survives(before, after)
    }
  }
}

fn Edge.is_spoiled(self, before: Block, after: Block) -> Bool {
  claim result == not @survives(before, after)

  (from, to) = (before.point(@low), before.point(@high()))
  (new_from, new_to) = (after.point(@low), after.point(@high()))

  // Most edges don't move, and so need no arithmetic.
  if from == to or (new_from == from and new_to == to) { return false }
  space.alignment(Vector.between(from, to), Vector.between(new_from, new_to)) <= 0
}
