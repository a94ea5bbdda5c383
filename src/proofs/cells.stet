// What follows from the rule for two cells.
part of cells

// Both faces get the same answer, whichever corner each starts from and whichever way it goes.
pub proof fn contact_is_mutual(cell: Cell, other: Cell) {
  require cell.face.has_same_edges(other.face)
  claim cell.exact_contact(other) == other.exact_contact(cell)

  (here, there) = (normal(cell.face), normal(other.face))
  prove there == here or there == here.times(-1)
}

// Whether the cell's face lies in a plane, and the cell rises above that and never dips below it.
pub spec fn Cell.stands_on(self, origin: Point, up: ExactVector) -> Bool {
  (every n in 0..4 { up.dot(arrow(origin, @face.corners[n])) == 0 })
    and (every n in 0..4 { up.dot(arrow(origin, @back.corners[n])) >= 0 })
    and any n in 0..4 { up.dot(arrow(origin, @back.corners[n])) > 0 }
}

// Where a plane shows which side each cell is on, the rule agrees with it.
pub proof fn a_plane_decides(cell: Cell, other: Cell, origin: Point, up: ExactVector) {
  require cell.face.has_area(), cell.stands_on(origin, up)
  claim if other.stands_on(origin, up) { cell.exact_contact(other) == :overlapping }
  claim if other.stands_on(origin, up.times(-1)) { cell.exact_contact(other) == :opposite }

  [a, b, c, d] = cell.face.corners
  (here, there) = (cell.exact_depth(), other.exact_depth())

  // Each depth points to its cell's side of the plane, and the normal is parallel to `up`.
  depth_points_up(cell, origin, up)

  // The other cell may be on either side.
  depth_points_up(other, origin, up)
  depth_points_up(other, origin, up.times(-1))
  normal_is_upright(arrow(a, c), arrow(b, d), up)
  parallels_agree(normal(cell.face), up, here, there)
}

proof fn depth_points_up(cell: Cell, origin: Point, up: ExactVector) {
  claim if cell.stands_on(origin, up) { up.dot(cell.exact_depth()) > 0 }
}

proof fn normal_is_upright(u: ExactVector, v: ExactVector, up: ExactVector) {
  require up.dot(u) == 0, up.dot(v) == 0
  claim u.cross(v).cross(up).is_zero()
}

// Parallel vectors agree on whether two others point to the same side.
proof fn parallels_agree(
  along: ExactVector,
  up: ExactVector,
  here: ExactVector,
  there: ExactVector,
) {
  require not along.is_zero(), along.cross(up).is_zero(), up.dot(here) > 0
  claim along.dot(here) != 0
  claim along.dot(there).sign() == along.dot(here).sign() * up.dot(there).sign()

  prove along.times(up.dot(here)) == up.times(along.dot(here))
  prove along.dot(there) * up.dot(here) == along.dot(here) * up.dot(there)
}
