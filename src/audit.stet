// Checks a finished survey against its grid. Each patch is proved to have its faces' verdict, but
// only this shows that the near ends of connections and their far ends cover each face once.
import ./connections { Connection }
import ./grid { Grid }
import ./indices { Index }
import ./surfaces { Face, Patch, Surface }

spec fn point_agrees(mesh: Grid, connection: Connection, index: Index) -> Bool {
  image = connection.mapping.image(index.exact())
  mesh.has(connection.donor.block, image)
    and mesh.point_at(connection.patch.surface.block, index.exact())
      == mesh.point_at(connection.donor.block, image)
}

// Whether every point of the patch has the coordinates of the donor's point that it's mapped to.
pub fn points_agree(mesh: Grid, connection: Connection) -> Bool {
  claim if connection.patch.is_outer(mesh) {
    result == every index: Index {
      not connection.patch.has(index) or point_agrees(mesh, connection, index)
    }
  }

  Connection { patch, donor, mapping } = connection
  here = mesh.block(patch.surface.block)
  there = mesh.block(donor.block)
  spec side = patch.surface.side
  for row in 0..patch.height() + 1 {
    invariant if patch.is_outer(mesh) {
      every done: Index {
        if patch.has(done) and done.along(side.up) - patch.low.along(side.up) < row {
          point_agrees(mesh, connection, done)
        }
      }
    }

    for column in 0..patch.width() + 1 {
      invariant if patch.is_outer(mesh) {
        every done: Index {
          if patch.has(done)
              and done.along(side.up) - patch.low.along(side.up) == row
              and done.along(side.across) - patch.low.along(side.across) < column {
            point_agrees(mesh, connection, done)
          }
        }
      }

      index = patch.index_at(column, row)
      image = mapping.follow(index)
      prove patch.has(index) and image.exact() == mapping.image(index.exact())
      if not there.has(image) or here.point(index) != there.point(image) { return false }
    }
  }

  true
}

pub spec fn times_covered(patches: [Patch], face: Face) -> Int {
  patches.count(patch => patch.has_face(face))
}

// Whether each outer face of the grid is in exactly one of the patches, and nothing else is in any.
pub fn covers_each_face_once(mesh: Grid, patches: [Patch]) -> Bool {
  claim if result {
    every face: Face { times_covered(patches, face) == Int(face.is_outer(mesh)) }
  }

  var by_surface = grouped(patches)
  spec groups = by_surface
  sides = surfaces.all(mesh)
  for done, surface in sides {
    invariant every other: Surface {
      sides[..done].has(other) or by_surface.get(other) == groups.get(other)
    }

    invariant every face: Face {
      if sides[..done].has(face.surface) {
        times_covered(patches, face) == Int(face.is_outer(mesh))
      }
    }

    parts = by_surface.swap_remove(surface) else return false
    if not fills(surface.whole(mesh), parts) { return false }
  }

  by_surface.is_empty()
}

spec fn times_in_group(by_surface: Map<Surface, List<Patch>>, face: Face) -> Int {
  if by_surface.get(face.surface) is some(parts) { times_covered(parts, face) } else { 0 }
}

fn grouped(patches: [Patch]) -> Map<Surface, List<Patch>> {
  claim every face: Face { times_in_group(result, face) == times_covered(patches, face) }

  var by_surface = Map<Surface, List<Patch>>()
  for done, patch in patches {
    invariant every face: Face {
      times_in_group(by_surface, face) == times_covered(patches[..done], face)
    }

    by_surface.get_or_insert(patch.surface, []).push(patch)
  }

  by_surface
}

fn fills(whole: Patch, parts: [Patch]) -> Bool {
  claim result == every face: Face { times_covered(parts, face) == Int(whole.has_face(face)) }

  var uncovered = Set.of(whole.faces())
  for done, part in parts {
    invariant every face: Face {
      times_covered(parts[..done], face) + Int(uncovered.has(face)) == Int(whole.has_face(face))
    }

    faces = part.faces()
    for removed, next in faces {
      invariant every face: Face {
        times_covered(parts[..done], face)
            + faces[..removed].count_of(face)
            + Int(uncovered.has(face))
          == Int(whole.has_face(face))
      }

      prove faces.count_of(next) > faces[..removed].count_of(next)
      prove times_covered(parts, next) >= times_covered(parts[..done], next) + faces.count_of(next)
      if not uncovered.swap_remove(next) { return false }
    }
  }

  uncovered.is_empty()
}
