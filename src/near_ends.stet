// A survey lists each connection once, from its near end. This chooses that end for each pair of
// faces, and mends a connection that the choice has cut in two.
import ./connections { Connection }
import ./grid { Grid }
import ./indices { Axis, Index, Mapping }
import ./labels { Labels }
import ./surfaces { Face, Patch, Side }

// Whether the face, and not the neighbor that the mapping takes it to, is at the near end.
pub fn is_near(face: Face, neighbor: Face, mapping: Mapping) -> Bool {
  Rank(face, mapping) < Rank(neighbor, mapping.inverse())
}

// The fields are compared in this order. Where a side meets itself, the mapping counts before the
// position, so that a whole patch is at the same end. The position only decides for a mapping
// that's its own inverse, such as a fold.
data Rank {
  block: Int,
  side: Int,
  mapping_offset: (Int, Int, Int),
  leading_position: Int,
  position: (Int, Int, Int),
}

Rank is Ordered

fn Rank.new(face: Face, mapping: Mapping) -> Rank {
  Face { surface, low } = face
  offset = mapping.follow(Index { i: 0, j: 0, k: 0 })
  Rank {
    block: surface.block,
    side: Int(surface.side),
    mapping_offset: (offset.i, offset.j, offset.k),
    leading_position: low.along(leading_axis(surface.side, mapping)),
    position: (low.k, low.j, low.i),
  }
}

// The axis along which near ends come before far ends. A side is cut between its rows, unless the
// mapping turns a row over onto itself, which would leave that row half near and half far.
fn leading_axis(side: Side, mapping: Mapping) -> Axis {
  if mapping.mirrors_a_cell(side.up) { side.across } else { side.up }
}

// If two rectangles of a side meet by a half turn, and overlap along the leading axis, the first
// parts of both count as near ends. This makes them one connection again, by extending the first
// over the second's far end.
pub fn rejoined(parts: [Connection], _mesh: Grid, _labeling: Labels) -> List<Connection> {
  proved require every part in parts { part.fits(_mesh, _labeling) }
  claim every connection in result { connection.fits(_mesh, _labeling) }

  var joined = List<Connection>(), by_last_edge = Map<Connection, Int>()
  for part in parts {
    invariant every connection in joined { connection.fits(_mesh, _labeling) }
    invariant every edge, at in by_last_edge {
      0 <= at < joined.size and is_last_edge(edge, joined[at])
    }

    if part.donor == part.patch.surface {
      far = part.reversed()
      proof connections.way_back_fits(_mesh, _labeling, part, far)
      axis = leading_axis(part.donor.side, part.mapping)
      seam = Connection { ..far, patch: far.patch.first_edge(axis) }
      if by_last_edge.swap_remove(seam) is some(at) {
        joined[at].patch.high = far.patch.high
        continue
      }

      by_last_edge[Connection { ..part, patch: part.patch.last_edge(axis) }] = joined.size
    }

    joined.push(part)
  }

  joined
}

spec fn is_last_edge(edge: Connection, whole: Connection) -> Bool {
  Patch { surface, low, high } = whole.patch
  axis = leading_axis(whole.donor.side, whole.mapping)
  edge.donor == whole.donor
    and edge.mapping == whole.mapping
    and edge.patch.surface == surface
    and edge.patch.high == high
    and edge.patch.low.exact() == low.exact().moved(axis, high.along(axis) - low.along(axis))
}
