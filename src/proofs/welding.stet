// What follows from the rules for a weld.
part of welding

pub proof fn no_connection_breaks(
  mesh: Grid,
  mended: Grid,
  labeling: Labels,
  limit: Limit,
  face: Face,
  neighbor: Face,
) {
  require mends(mesh, mended, labeling, limit),
    verdicts.should_connect(mesh, labeling, face, neighbor)
  claim verdicts.should_connect(mended, labeling, face, neighbor)

  prove keeps_verdict(mesh, mended, labeling, face)
}

pub proof fn no_fault_is_added(
  mesh: Grid,
  mended: Grid,
  labeling: Labels,
  limit: Limit,
  face: Face,
) {
  require mends(mesh, mended, labeling, limit),
    face.is_outer(mesh),
    verdicts.is_sound(mesh, labeling, face)
  claim verdicts.is_sound(mended, labeling, face)
}

proof fn links_lie_on_cracks(
  mesh: Grid,
  labeling: Labels,
  limit: Limit,
  cracked: Cracks,
  linked: Groups,
) {
  require cracks.are_all(cracked, mesh, labeling, limit), links_only_cracks(linked, mesh, cracked)
  claim every position: Point {
    if linked.has(position) { is_on_a_crack(mesh, labeling, limit, position) }
  }

  prove every face, crack in cracked {
    cracks.is_cracked(mesh, labeling, limit, face)
      and cracks.is_cracked(mesh, labeling, limit, crack.best.partner)
  } by {
    cracks.partner_is_cracked(mesh, labeling, limit, face, crack.best)
  }
}
