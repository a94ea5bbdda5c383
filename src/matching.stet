// Finds the faces that coincide, and how the indices of one map onto the other's.
part proofs/matching

import ./grid { Grid, Point }
import ./indices { Direction, Index, Mapping, Transform }
import ./quads { Quad }
import ./surfaces { Face }

pub spec fn is_real(mesh: Grid, face: Face) -> Bool {
  face.is_outer(mesh) and not face.shape(mesh).is_degenerate()
}

// Whether two different outer faces, neither of them collapsed, have the same four corners.
pub spec fn coincide(mesh: Grid, face: Face, other: Face) -> Bool {
  face != other
    and is_real(mesh, face)
    and is_real(mesh, other)
    and is_permutation(face.shape(mesh).corners, other.shape(mesh).corners)
}

pub spec fn is_alone(mesh: Grid, face: Face) -> Bool {
  every other: Face { not coincide(mesh, face, other) }
}

pub spec fn is_only_neighbor(mesh: Grid, face: Face, neighbor: Face) -> Bool {
  coincide(mesh, face, neighbor)
    and every other: Face { other == neighbor or not coincide(mesh, face, other) }
}

// Every outer face that isn't collapsed, filed under its four corners.
pub type Census { by_corners: Map<[Point; 4], List<Face>> }

spec fn Census.times_filed(self, key: [Point; 4], face: Face) -> Int {
  if @by_corners.get(key) is some(group) { group.count_of(face) } else { 0 }
}

spec fn belongs_under(mesh: Grid, key: [Point; 4], face: Face) -> Bool {
  is_real(mesh, face) and face.shape(mesh).has_key(key)
}

pub spec fn Census.is_complete(self, mesh: Grid) -> Bool {
  every key: [Point; 4] {
    every face: Face {
      @times_filed(key, face) == Int(belongs_under(mesh, key, face))
    }
  }
}

pub fn Census.new(mesh: Grid) -> Census {
  claim result.is_complete(mesh)

  var census = Census { by_corners: Map() }
  sides = surfaces.all(mesh)
  for done, surface in sides {
    invariant every key: [Point; 4] {
      every face: Face {
        census.times_filed(key, face)
          == if belongs_under(mesh, key, face) { sides[..done].count_of(face.surface) } else { 0 }
      }
    }

    census.file(mesh, surface.whole(mesh).faces())
  }

  census
}

fn Census.file(edit self, mesh: Grid, faces: [Face]) {
  proved require every face in faces { face.is_outer(mesh) }
  claim every key: [Point; 4] {
    every face: Face {
      @times_filed(key, face)
        == (old self).times_filed(key, face)
          + if belongs_under(mesh, key, face) { faces.count_of(face) } else { 0 }
    }
  }

  for done, next in faces {
    invariant every key: [Point; 4] {
      every face: Face {
        @times_filed(key, face)
          == (old self).times_filed(key, face)
            + if belongs_under(mesh, key, face) { faces[..done].count_of(face) } else { 0 }
      }
    }

    quad = next.quad(mesh)
    if not quad.is_collapsed() { @by_corners.get_or_insert(quad.key(), []).push(next) }
  }
}

// The other faces that have the same four corners as a face. Of several, it gives the first.
pub type Neighbors = nobody | one(Face) | several(first: Face, count: Int)

pub fn Census.neighbors(self, mesh: Grid, face: Face) -> Neighbors {
  proved require @is_complete(mesh) and is_real(mesh, face)
  claim match result {
    :nobody => is_alone(mesh, face)
    :one(neighbor) => is_only_neighbor(mesh, face, neighbor)
    :several(first, _) => coincide(mesh, face, first) and not is_only_neighbor(mesh, face, first)
  }

  key = face.quad(mesh).key()
  group = @by_corners.get(key) else panic("a collapsed face has no neighbors")
  prove every other: Face { group.count_of(other) == @times_filed(key, other) }
  prove every other: Face {
    group.count_of(other) == Int(other == face or coincide(mesh, face, other))
  }

  first = group.first_where(other => other != face) else return :nobody
  prove if group.size > 2 {
    [0, 1, 2].any(n => group[n] != first and coincide(mesh, face, group[n]))
  } by {
    prove group[0] != group[1] and group[0] != group[2] and group[1] != group[2]
    prove group.has(group[0]) and group.has(group[1]) and group.has(group[2])
  }

  if group.size == 2 { :one(first) } else { :several(first, group.size - 1) }
}

spec fn Census.files_alone(self, key: [Point; 4], face: Face) -> Bool {
  @by_corners.get(key) is some(group) and group.size == 1 and group[0] == face
}

// The faces that aren't collapsed, and have no neighbor.
pub fn Census.loners(self, _mesh: Grid) -> List<Face> {
  proved require @is_complete(_mesh)
  claim every face: Face {
    result.has(face) == (is_real(_mesh, face) and is_alone(_mesh, face))
  }

  var faces = List<Face>()
  for _, group in @by_corners {
    invariant every face: Face {
      faces.has(face) == any key: [Point; 4] { @files_alone(key, face) and not _rest.has(key) }
    }

    if group.size == 1 { faces.push(group[0]) }
  }

  prove every face: Face {
    faces.has(face) == (is_real(_mesh, face) and is_alone(_mesh, face))
  } by {
    a_loner_is_filed_alone(self, _mesh, face)
  }

  faces
}

// Whether the mapping takes the face's corners to the neighbor's, and a step out of the face's
// block to a step into the neighbor's.
pub spec fn lays_on(face: Face, neighbor: Face, mapping: Mapping) -> Bool {
  start = face.corner(0)
  (every n in 0..4 {
    any m in 0..4 { mapping.image(face.corner(n)) == neighbor.corner(m) }
  })
    and mapping.image(start.stepped(face.surface.side.outward(), 1))
      == mapping.image(start).stepped(neighbor.surface.side.outward(), -1)
}

// Whether each corner has exactly the coordinates of the donor's point that it's mapped to.
pub spec fn keeps_corners(mesh: Grid, face: Face, donor: Int, mapping: Mapping) -> Bool {
  every n in 0..4 {
    mesh.point_at(face.surface.block, face.corner(n))
      == mesh.point_at(donor, mapping.image(face.corner(n)))
  }
}

pub spec fn is_link(mesh: Grid, face: Face, neighbor: Face, mapping: Mapping) -> Bool {
  lays_on(face, neighbor, mapping) and keeps_corners(mesh, face, neighbor.surface.block, mapping)
}

// Returns the mapping that lays `face` on `neighbor`, corner for corner. There's none if the two
// have the same corners but join them by different edges. There can't be two, since only a
// collapsed face looks the same when it's turned or flipped.
pub fn link(mesh: Grid, face: Face, neighbor: Face) -> Mapping? {
  claim if result is some(mapping) { is_link(mesh, face, neighbor, mapping) }
  claim (result is not none) == face.shape(mesh).has_same_edges(neighbor.shape(mesh))

  spec (here, there) = (face.shape(mesh), neighbor.shape(mesh))
  proof placements_are_complete(here, there)
  for tried, placement in Placement.all {
    invariant every other: Placement { Int(other) >= tried or not other.fits(here, there) }

    mapping = placement.mapping(face, neighbor)
    prove keeps_corners(mesh, face, neighbor.surface.block, mapping) == placement.fits(here, there)
    if corners_agree(mesh, face, neighbor.surface.block, mapping) { return mapping }
  }

  none
}

fn corners_agree(mesh: Grid, face: Face, donor: Int, mapping: Mapping) -> Bool {
  claim result == keeps_corners(mesh, face, donor, mapping)
  claim if result {
    every index: Index {
      if face.has_corner(index) {
        mesh.block(face.surface.block).point(index)
          == mesh.block(donor).point(mapping.follow(index))
      }
    }
  }

  here = mesh.block(face.surface.block)
  there = mesh.block(donor)
  face.corners().all(corner => here.point(corner) == there.point(mapping.follow(corner)))
}

// The eight ways to lay one face on another: whether the first's `across` runs along the second's
// `up`, and whether its `across` and its `up` run backward there.
pub table Placement | is_swapped: Bool | reverses_across: Bool | reverses_up: Bool {
  aligned           | false            | false                 | false
  flipped_across    | false            | true                  | false
  flipped_up        | false            | false                 | true
  half_turn         | false            | true                  | true
  transposed        | true             | false                 | false
  quarter_turn      | true             | true                  | false
  quarter_turn_back | true             | false                 | true
  transposed_back   | true             | true                  | true
}

// The number of the second face's corner that each of the first's is laid on.
pub spec fn Placement.corners(self) -> [Int; 4] {
  match self {
    :aligned => [0, 1, 2, 3]
    :flipped_across => [1, 0, 3, 2]
    :flipped_up => [3, 2, 1, 0]
    :half_turn => [2, 3, 0, 1]
    :transposed => [0, 3, 2, 1]
    :quarter_turn => [3, 0, 1, 2]
    :quarter_turn_back => [1, 2, 3, 0]
    :transposed_back => [2, 1, 0, 3]
  }
}

pub spec fn Placement.undone(self) -> Placement {
  match self {
    :quarter_turn => :quarter_turn_back
    :quarter_turn_back => :quarter_turn
    else => self
  }
}

spec fn Placement.fits(self, here: Quad, there: Quad) -> Bool {
  every n in 0..4 { here.corners[n] == there.corners[@corners()[n]] }
}

// Returns the second face's corners in the order of the first's that are laid on them.
pub fn Placement.arrange(self, there: Quad) -> Quad {
  claim every n in 0..4 { result.corners[n] == there.corners[@corners()[n]] }

  var corners = there.corners
  if @is_swapped { corners.swap(1, 3) }
  if @reverses_across { corners = [corners[1], corners[0], corners[3], corners[2]] }
  if @reverses_up { corners = [corners[3], corners[2], corners[1], corners[0]] }
  Quad { corners }
}

fn Placement.mapping(self, face: Face, neighbor: Face) -> Mapping {
  claim lays_on(face, neighbor, result)
  claim every n in 0..4 {
    result.image(face.corner(n)) == neighbor.corner(@corners()[n])
  }

  claim every index: Index {
    if face.has_corner(index) and result.follow(index) returns image { neighbor.has_corner(image) }
  }

  // A step out of the first block is a step into the second.
  claim result.follow(face.low.stepped(face.surface.side.outward()))
    == result.follow(face.low).stepped(neighbor.surface.side.outward().opposite())

  from = face.surface.side
  to = neighbor.surface.side
  (across_axis, up_axis) = if @is_swapped { (to.up, to.across) } else { (to.across, to.up) }
  across = Direction { axis: across_axis, is_reversed: @reverses_across }
  up = Direction { axis: up_axis, is_reversed: @reverses_up }
  normal = Direction { axis: to.normal, is_reversed: from.is_max == to.is_max }
  transform = match from.normal {
    :i => Transform { i: normal, j: across, k: up }
    :j => Transform { i: across, j: normal, k: up }
    :k => Transform { i: across, j: up, k: normal }
  }

  // An axis that runs backward starts from the neighbor's far edge.
  start =
    neighbor.low.moved(across.axis, Int(across.is_reversed)).moved(up.axis, Int(up.is_reversed))
  Mapping(transform, face.low, start)
}
