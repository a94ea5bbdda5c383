// What follows if each outer face is in one patch, and each patch has its faces' verdict.
part of survey

proof fn nothing_is_missed(
  mesh: Grid,
  labeling: Labels,
  limit: Limit?,
  ends: [Connection],
  findings: [Finding],
  cracked_patches: [CrackedPatch],
) {
  require covers_once(mesh, ends, findings, cracked_patches)
  require every end in ends { end.fits(mesh, labeling) }
  require every finding in findings { finding.fits(mesh, labeling, limit) }
  require every each in cracked_patches { each.fits(mesh, labeling, limit) }
  claim has_every_join(mesh, labeling, ends)
  claim has_every_crack(mesh, labeling, limit, cracked_patches)
  claim (findings.any(finding => finding.status is :faulty(_)) or not cracked_patches.is_empty())
    == not is_all_sound(mesh, labeling, limit)

  prove every face: Face {
    if face.is_outer(mesh) {
      (any end in ends { end.patch.has_face(face) })
        or (any finding in findings { finding.patch.has_face(face) })
        or any each in cracked_patches { each.patch.has_face(face) }
    }
  }
}

proof fn cracks_make_a_patch(
  mesh: Grid,
  labeling: Labels,
  limit: Limit?,
  cracked: Cracks,
  gathered: CrackedPatch,
) {
  require cracks.are_all(cracked, mesh, labeling, limit), gathered.patch.is_outer(mesh)
  require every face: Face {
    if gathered.patch.has_face(face) {
      cracked.get(face) is some(crack)
        and crack.best.partner.surface == gathered.partner
        and crack.best.gap <= gathered.widest_gap
    }
  }

  require any face: Face {
    gathered.patch.has_face(face) and cracked[face].best.gap == gathered.widest_gap
  }

  claim gathered.fits(mesh, labeling, limit)

  prove every face: Face {
    if gathered.patch.has_face(face) {
      has_partner(mesh, labeling, limit, face, gathered.partner, cracked[face].best.gap)
    }
  }
}
