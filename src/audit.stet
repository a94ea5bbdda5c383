// Checks a finished survey against its grid. The survey's steps are proved one by one, and this
// covers what they add up to: above all the far ends of connections, which are never gathered.
import ./connections { Connection }
import ./grid { Grid }
import ./surfaces { Patch, Surface }

// Whether every point of the patch has the coordinates of the donor's point that it's mapped to.
pub fn points_agree(mesh: Grid, connection: Connection) -> Bool {
  Connection { patch, donor, mapping } = connection
  here = mesh.block(patch.surface.block)
  there = mesh.block(donor.block)
  for row in 0..=patch.height() {
    for column in 0..=patch.width() {
      index = patch.index_at(column, row)
      image = mapping.follow(index)
      if not there.has(image) or here.point(index) != there.point(image) { return false }
    }
  }

  true
}

// Whether each outer face of the grid is in exactly one of the patches, and nothing else is in any.
pub fn covers_each_face_once(mesh: Grid, patches: [Patch]) -> Bool {
  var by_surface = Map<Surface, List<Patch>>()
  for patch in patches { by_surface.get_or_insert(patch.surface, []).push(patch) }
  for surface in surfaces.all(mesh) {
    parts = by_surface.swap_remove(surface) else return false
    if not fills(surface.whole(mesh), parts) { return false }
  }

  by_surface.is_empty()
}

fn fills(whole: Patch, parts: [Patch]) -> Bool {
  var uncovered = Set.of(whole.faces())
  for part in parts {
    for face in part.faces() {
      if not uncovered.swap_remove(face) { return false }
    }
  }

  uncovered.is_empty()
}
