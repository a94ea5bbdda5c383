// What follows if each outer face is in one patch, and each patch has its faces' verdict.
part of survey

proof fn nothing_is_missed(
  mesh: Grid,
  labeling: Labels,
  limit: Limit?,
  ends: [Connection],
  findings: [Finding],
  misses: [Miss],
) {
  require covers_once(mesh, ends, findings, misses)
  require every end in ends { end.fits(mesh, labeling) }
  require every finding in findings { finding.fits(mesh, labeling, limit) }
  require every miss in misses { miss.fits(mesh, labeling, limit) }
  claim has_every_join(mesh, labeling, ends)
  claim has_every_crack(mesh, labeling, limit, misses)
  claim (findings.any(finding => finding.status is :faulty(_)) or not misses.is_empty())
    == not is_all_sound(mesh, labeling, limit)

  prove every face: Face {
    if face.is_outer(mesh) {
      (any end in ends { end.patch.has_face(face) })
        or (any finding in findings { finding.patch.has_face(face) })
        or any miss in misses { miss.patch.has_face(face) }
    }
  }
}

proof fn cracks_make_a_miss(
  mesh: Grid,
  labeling: Labels,
  limit: Limit?,
  cracked: Cracks,
  miss: Miss,
) {
  require cracks.are_all(cracked, mesh, labeling, limit), miss.patch.is_outer(mesh)
  require every face: Face {
    if miss.patch.has_face(face) {
      cracked.get(face) is some(crack)
        and crack.best.partner.surface == miss.partner
        and crack.best.gap <= miss.widest_gap
    }
  }

  require any face: Face {
    miss.patch.has_face(face) and cracked[face].best.gap == miss.widest_gap
  }

  claim miss.fits(mesh, labeling, limit)

  prove every face: Face {
    if miss.patch.has_face(face) {
      misses_by(mesh, labeling, limit, face, miss.partner, cracked[face].best.gap)
    }
  }
}
