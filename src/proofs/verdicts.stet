// What follows from the rules for a face.
part of verdicts

// Faces connect in pairs, so the rules give the same answer from either side.
pub proof fn neighbor_connects_back(
  mesh: Grid,
  labeling: Labels,
  face: Face,
  neighbor: Face,
  there: Mapping,
  back: Mapping,
) {
  require Verdict.connected(neighbor, there).fits(mesh, labeling, face), back.is_inverse_of(there)
  claim Verdict.connected(face, back).fits(mesh, labeling, neighbor)

  matching.link_leads_back(mesh, face, neighbor, there, back)
  matching.link_keeps_edges(mesh, neighbor, face, back)
  cells.contact_is_mutual(face.cell_shape(mesh), neighbor.cell_shape(mesh))
  prove every other: Face { other == face or not coincide(mesh, neighbor, other) } by {
    prove other == neighbor or not coincide(mesh, face, other)
  }
}

// No other verdict fits the neighbor, so `judge` has to connect it back by the inverse mapping.
pub proof fn neighbor_has_no_other_verdict(
  mesh: Grid,
  labeling: Labels,
  face: Face,
  neighbor: Face,
  there: Mapping,
  back: Mapping,
  verdict: Verdict,
) {
  require Verdict.connected(neighbor, there).fits(mesh, labeling, face), back.is_inverse_of(there)
  require verdict.fits(mesh, labeling, neighbor)
  claim verdict == :connected(face, back)

  neighbor_connects_back(mesh, labeling, face, neighbor, there, back)
  if verdict is :connected(_, found) { matching.link_is_unique(mesh, neighbor, face, found, back) }
}

// A connection never passes through a wall, leaves out a third face or joins points that differ.
pub proof fn a_connection_hides_nothing(
  mesh: Grid,
  labeling: Labels,
  face: Face,
  neighbor: Face,
  mapping: Mapping,
) {
  require Verdict.connected(neighbor, mapping).fits(mesh, labeling, face)
  claim labeling.of(face) is :unlabeled and labeling.of(neighbor) is :unlabeled
  claim every other: Face { coincide(mesh, face, other) == (other == neighbor) }
  claim every index: Index {
    if face.has_corner(index) {
      mesh.point_at(face.surface.block, index.exact())
        == mesh.point_at(neighbor.surface.block, mapping.image(index.exact()))
    }
  }
}

// A label never hides another label, or a neighbor unless both are the sides of a thin wall.
pub proof fn a_label_hides_nothing(mesh: Grid, labeling: Labels, face: Face, name: Name) {
  require Verdict.unconnected(:labeled(name)).fits(mesh, labeling, face)
  claim labeling.of(face) is :one(label) and label.name == name
  claim every other: Face {
    if coincide(mesh, face, other) {
      is_only_neighbor(mesh, face, other)
        and labeling.of(face).is_thin()
        and labeling.of(other).is_thin()
    }
  }
}

// Air could pass through a face that has an area, no label and no other face on its corners.
pub proof fn a_hole_is_not_sound(mesh: Grid, labeling: Labels, face: Face) {
  require face.shape(mesh).has_area(), labeling.of(face) is :unlabeled
  require every other: Face { not shares_corners(mesh, face, other) }
  claim not is_sound(mesh, labeling, face)

  quads.area_is_not_degenerate(face.shape(mesh))
}

// A face may be claimed by one label or by one neighbor, or by both only in a thin wall.
pub proof fn a_face_claimed_twice_is_not_sound(
  mesh: Grid,
  labeling: Labels,
  face: Face,
  a: Face,
  b: Face,
) {
  require face.shape(mesh).has_area()
  require labeling.of(face) is :several(_, _)
    or (a != b and coincide(mesh, face, a) and coincide(mesh, face, b))
    or (labeling.of(face) is :one(label) and not label.is_thin and coincide(mesh, face, a))
  claim not is_sound(mesh, labeling, face)

  quads.area_is_not_degenerate(face.shape(mesh))
}

// Cells on the same side of a wall would let air through it, and those on either side of it join.
pub proof fn only_cells_across_a_plane_join(
  mesh: Grid,
  labeling: Labels,
  face: Face,
  neighbor: Face,
  origin: Point,
  up: ExactVector,
) {
  require is_only_neighbor(mesh, face, neighbor), face.shape(mesh).has_area()
  require face.shape(mesh).has_same_edges(neighbor.shape(mesh))
  require face.cell_shape(mesh).stands_on(origin, up)
  claim if neighbor.cell_shape(mesh).stands_on(origin, up) { not is_sound(mesh, labeling, face) }
  claim if neighbor.cell_shape(mesh).stands_on(origin, up.times(-1)) {
    should_connect(mesh, labeling, face, neighbor)
      == (labeling.of(face) is :unlabeled and labeling.of(neighbor) is :unlabeled)
  }

  cells.a_plane_decides(face.cell_shape(mesh), neighbor.cell_shape(mesh), origin, up)
}

spec fn shares_corners(mesh: Grid, face: Face, other: Face) -> Bool {
  other != face
    and other.is_outer(mesh)
    and every corner in face.shape(mesh).corners { other.shape(mesh).corners.has(corner) }
}
