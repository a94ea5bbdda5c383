// The far end of a connection is never gathered, so this shows that its faces connect back.
part of connections

pub proof fn way_back_fits(mesh: Grid, labeling: Labels, there: Connection, back: Connection) {
  require there.fits(mesh, labeling), back.is_reverse_of(there)
  claim back.fits(mesh, labeling)

  far_end_is_outer(mesh, labeling, there, back)
  prove every face: Face {
    if back.patch.has_face(face) {
      verdicts.connects_to(mesh, labeling, face, back.donor, back.mapping)
    }
  } by {
    far_face_connects_back(mesh, labeling, there, back, face)
  }
}

// Whether the mapping lays the plane of one side in the plane of the other.
spec fn keeps_plane(there: Connection) -> Bool {
  there.mapping.transform.of_axis(there.patch.surface.side.normal).axis == there.donor.side.normal
}

proof fn far_end_is_outer(mesh: Grid, labeling: Labels, there: Connection, back: Connection) {
  require there.fits(mesh, labeling), back.is_reverse_of(there)
  claim back.patch.is_outer(mesh) and back.patch.has_faces() and keeps_plane(there)

  Patch { surface, low, high } = there.patch
  first = Face { surface, low }
  last = Face { surface, low: high.moved(surface.side.across, -1).moved(surface.side.up, -1) }
  corners_land_on_donor(mesh, labeling, there, first)
  corners_land_on_donor(mesh, labeling, there, last)
}

proof fn corners_land_on_donor(mesh: Grid, labeling: Labels, there: Connection, face: Face) {
  require face.surface == there.patch.surface
  require verdicts.connects_to(mesh, labeling, face, there.donor, there.mapping)
  claim keeps_plane(there)
  claim there.donor.has(mesh, there.mapping.image(face.corner(0)))
  claim there.donor.has(mesh, there.mapping.image(face.corner(2)))
}

proof fn far_face_connects_back(
  mesh: Grid,
  labeling: Labels,
  there: Connection,
  back: Connection,
  far: Face,
) {
  require there.fits(mesh, labeling), back.is_reverse_of(there), keeps_plane(there)
  require back.patch.has_face(far)
  claim verdicts.connects_to(mesh, labeling, far, back.donor, back.mapping)

  // The near face lies between the images of two opposite corners of the far one.
  (a, b) = (back.mapping.image(far.corner(0)), back.mapping.image(far.corner(2)))
  source_is_near(there, back, far, a, b)
  near = Face {
    surface: there.patch.surface,
    low: Index { i: min(a.i, b.i), j: min(a.j, b.j), k: min(a.k, b.k) },
  }

  prove there.patch.has_face(near)
  prove every neighbor: Face {
    if neighbor.surface == there.donor
        and Verdict.connected(neighbor, there.mapping).fits(mesh, labeling, near) {
      neighbor == far and Verdict.connected(near, back.mapping).fits(mesh, labeling, far)
    }
  } by {
    opposite_corners_fix_a_face(far, neighbor)
    verdicts.neighbor_connects_back(mesh, labeling, near, neighbor, there.mapping, back.mapping)
  }
}

proof fn source_is_near(
  there: Connection,
  back: Connection,
  far: Face,
  a: ExactIndex,
  b: ExactIndex,
) {
  require back.is_reverse_of(there), keeps_plane(there), back.patch.has_face(far)
  require there.patch.low.along(there.patch.surface.side.normal)
    == there.patch.high.along(there.patch.surface.side.normal)
  require there.mapping.image(a) == far.corner(0), there.mapping.image(b) == far.corner(2)
  claim there.patch.low.i <= min(a.i, b.i) and max(a.i, b.i) <= there.patch.high.i
  claim there.patch.low.j <= min(a.j, b.j) and max(a.j, b.j) <= there.patch.high.j
  claim there.patch.low.k <= min(a.k, b.k) and max(a.k, b.k) <= there.patch.high.k
  claim (a.i - b.i).abs() == Int(there.patch.surface.side.normal != :i)
  claim (a.j - b.j).abs() == Int(there.patch.surface.side.normal != :j)
  claim (a.k - b.k).abs() == Int(there.patch.surface.side.normal != :k)
}

proof fn opposite_corners_fix_a_face(face: Face, other: Face) {
  require face.surface == other.surface
  require any n in 0..4 { face.corner(0) == other.corner(n) }
  require any n in 0..4 { face.corner(2) == other.corner(n) }
  claim face == other
}
