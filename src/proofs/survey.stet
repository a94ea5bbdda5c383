// What follows if each outer face is in one patch, and each patch has its faces' verdict.
part of survey

proof fn nothing_is_missed(mesh: Grid, labeling: Labels, ends: [Connection], findings: [Finding]) {
  require covers_once(mesh, ends, findings)
  require every end in ends { end.fits(mesh, labeling) }
  require every finding in findings { finding.fits(mesh, labeling) }
  claim has_every_join(mesh, labeling, ends)
  claim findings.any(finding => finding.status is :faulty(_)) == not is_all_sound(mesh, labeling)

  prove every face: Face {
    if face.is_outer(mesh) {
      (any end in ends { end.patch.has_face(face) })
        or any finding in findings { finding.patch.has_face(face) }
    }
  }
}
