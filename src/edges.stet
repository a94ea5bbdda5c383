// Whether the edges of a block still point the same way once its points have moved.
import ./grid { Block }
import ./indices { Axis, Index }
import ./space { arrow }

// An edge runs one index step along `axis` from `low`, on a block's surface or inside it.
pub data Edge { low: Index, axis: Axis }

spec fn Edge.is_in(self, block: Block) -> Bool {
  block.has(@low) and @low.along(@axis) < block.last.along(@axis)
}

// Whether the edge's ends already coincided, or it keeps a length and turns by under a right angle.
spec fn Edge.survives(self, before: Block, after: Block) -> Bool {
  opaque

  (low, high) = (@low.exact(), @low.exact().moved(@axis, 1))
  (from, to) = (before.point_at(low), before.point_at(high))
  from == to or arrow(from, to).dot(arrow(after.point_at(low), after.point_at(high))) > 0
}

pub spec fn all_survive(before: Block, after: Block) -> Bool {
  every edge: Edge {
    if edge.is_in(before) { edge.survives(before, after) }
  }
}
