// Finds the faces that coincide, and how the indices of one map onto the other's.
import ./grid { Grid, Point }
import ./indices { Direction, Index, Mapping, Transform }
import ./surfaces { Face }

// Every outer face that isn't collapsed, filed under its four corners.
pub type Census { by_corners: Map<[Point; 4], List<Face>> }

pub fn Census.new(mesh: Grid) -> Census {
  var by_corners = Map<[Point; 4], List<Face>>()
  for surface in surfaces.all(mesh) {
    for face in surface.whole(mesh).faces() {
      quad = face.quad(mesh)
      if not quad.is_collapsed() { by_corners.get_or_insert(quad.key(), []).push(face) }
    }
  }

  Census { by_corners }
}

// The other faces that have the same four corners as a face. Of several, it gives the first.
pub type Neighbors = nobody | one(Face) | several(first: Face, count: Int)

pub fn Census.neighbors(self, mesh: Grid, face: Face) -> Neighbors {
  group = @by_corners.get(face.quad(mesh).key()) else panic("a collapsed face has no neighbors")
  first = group.first_where(other => other != face) else return :nobody
  if group.size == 2 { :one(first) } else { :several(first, group.size - 1) }
}

// Returns the mapping that lays `face` on `neighbor`, corner for corner. There's none if the two
// have the same corners but join them by different edges. There can't be two, since only a
// collapsed face looks the same when it's turned or flipped.
pub fn link(mesh: Grid, face: Face, neighbor: Face) -> Mapping? {
  claim if result is some(mapping) { corners_agree(mesh, face, neighbor.surface.block, mapping) }

  for placement in Placement.all {
    mapping = placement.mapping(face, neighbor)
    if corners_agree(mesh, face, neighbor.surface.block, mapping) { return mapping }
  }

  none
}

pub fn corners_agree(mesh: Grid, face: Face, donor: Int, mapping: Mapping) -> Bool {
  claim if result {
    every index: Index {
      if face.has_corner(index) {
        mesh.block(face.surface.block).point(index)
          == mesh.block(donor).point(mapping.follow(index))
      }
    }
  }

  here = mesh.block(face.surface.block)
  there = mesh.block(donor)
  face.corners().all(corner => here.point(corner) == there.point(mapping.follow(corner)))
}

// The eight ways to lay one face on another: whether the first's `across` runs along the second's
// `up`, and whether its `across` and its `up` run backward there.
table Placement     | is_swapped: Bool | reverses_across: Bool | reverses_up: Bool {
  aligned           | false            | false                 | false
  flipped_across    | false            | true                  | false
  flipped_up        | false            | false                 | true
  half_turn         | false            | true                  | true
  transposed        | true             | false                 | false
  quarter_turn      | true             | true                  | false
  quarter_turn_back | true             | false                 | true
  transposed_back   | true             | true                  | true
}

fn Placement.mapping(self, face: Face, neighbor: Face) -> Mapping {
  claim every index: Index {
    if face.has_corner(index) and result.follow(index) returns image { neighbor.has_corner(image) }
  }

  // A step out of the first block is a step into the second.
  claim result.follow(face.low.stepped(face.surface.side.outward()))
    == result.follow(face.low).stepped(neighbor.surface.side.outward().opposite())

  from = face.surface.side
  to = neighbor.surface.side
  (across_axis, up_axis) = if @is_swapped { (to.up, to.across) } else { (to.across, to.up) }
  across = Direction { axis: across_axis, is_reversed: @reverses_across }
  up = Direction { axis: up_axis, is_reversed: @reverses_up }
  normal = Direction { axis: to.normal, is_reversed: from.is_max == to.is_max }
  transform = match from.normal {
    :i => Transform { i: normal, j: across, k: up }
    :j => Transform { i: across, j: normal, k: up }
    :k => Transform { i: across, j: up, k: normal }
  }

  // An axis that runs backward starts from the neighbor's far edge.
  start =
    neighbor.low.moved(across.axis, Int(across.is_reversed)).moved(up.axis, Int(up.is_reversed))
  Mapping(transform, face.low, start)
}
