// Why a search by profiles misses no face.
part of nearby

proof fn profiles_are_close(here: Quad, there: Quad, limit: Int) {
  require gaps.are_within(here, there, limit)
  claim are_close(profile_of(here), profile_of(there), limit)

  prove every placement: Placement {
    if gaps.exact_gap(here, there, placement) <= limit {
      are_close(profile_of(here), profile_of(there), limit)
    }
  } by {
    gap_bounds_profiles(here, there, placement, limit)
  }
}

proof fn gap_bounds_profiles(here: Quad, there: Quad, placement: Placement, limit: Int) {
  require gaps.exact_gap(here, there, placement) <= limit
  claim are_close(profile_of(here), profile_of(there), limit)

  [a, b, c, d] = here.corners
  [e, f, g, h] = there.corners
  ordering_keeps_close([a.x, b.x, c.x, d.x], [e.x, f.x, g.x, h.x], placement, limit)
  ordering_keeps_close([a.y, b.y, c.y, d.y], [e.y, f.y, g.y, h.y], placement, limit)
  ordering_keeps_close([a.z, b.z, c.z, d.z], [e.z, f.z, g.z, h.z], placement, limit)
}

proof fn ordering_keeps_close(a: [Int; 4], b: [Int; 4], placement: Placement, limit: Int) {
  require every n in 0..4 { (a[n] - b[placement.corners()[n]]).abs() <= limit }
  claim every n in 0..4 {
    (ordered(a[0], a[1], a[2], a[3])[n] - ordered(b[0], b[1], b[2], b[3])[n]).abs() <= limit
  }
}
