// What follows from one face being linked to another.
part of matching

// A link, undone, is a link from the neighbor back to the face.
pub proof fn link_leads_back(
  mesh: Grid,
  face: Face,
  neighbor: Face,
  there: Mapping,
  back: Mapping,
) {
  require is_link(mesh, face, neighbor, there), back.is_inverse_of(there)
  claim is_link(mesh, neighbor, face, back)

  covers_every_corner(face, neighbor, there)
  prove every n in 0..4 { back.image(there.image(face.corner(n))) == face.corner(n) }
}

pub proof fn covers_every_corner(face: Face, neighbor: Face, mapping: Mapping) {
  require lays_on(face, neighbor, mapping)
  claim every m in 0..4 {
    any n in 0..4 { mapping.image(face.corner(n)) == neighbor.corner(m) }
  }

  prove every n in 0..4 {
    every m in 0..n {
      mapping.image(face.corner(n)) != mapping.image(face.corner(m))
    }
  }
}

pub proof fn link_keeps_edges(mesh: Grid, face: Face, neighbor: Face, mapping: Mapping) {
  require is_link(mesh, face, neighbor, mapping)
  claim face.shape(mesh).has_same_edges(neighbor.shape(mesh))
}

// Only a collapsed face looks the same when it's turned or flipped.
pub proof fn link_is_unique(mesh: Grid, face: Face, neighbor: Face, a: Mapping, b: Mapping) {
  require is_link(mesh, face, neighbor, a), is_link(mesh, face, neighbor, b)
  require not neighbor.shape(mesh).is_degenerate()
  claim a == b
}

// The eight placements are all of the ways that two faces can have the same edges.
proof fn placements_are_complete(here: Quad, there: Quad) {
  claim here.has_same_edges(there) == any placement in Placement.all { placement.fits(here, there) }
}

proof fn a_loner_is_filed_alone(census: Census, mesh: Grid, face: Face) {
  require census.is_complete(mesh)
  claim (any key: [Point; 4] { census.files_alone(key, face) })
    == (is_real(mesh, face) and is_alone(mesh, face))

  own = face.shape(mesh).key()
  if is_real(mesh, face) {
    group = census.by_corners[own]
    prove every other: Face {
      group.count_of(other) == Int(other == face or coincide(mesh, face, other))
    }

    if group.size > 1 {
      prove coincide(mesh, face, group[0]) or coincide(mesh, face, group[1])
    }

    prove census.files_alone(own, face) == is_alone(mesh, face)
  }
}
