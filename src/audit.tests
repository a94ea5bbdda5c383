import ./indices { Mapping }
import ./labels { Labels }
import ./meshes { at }
import ./survey { Survey }

fn wrapped() -> Grid { Grid { blocks: [meshes.c_grid()] } }

test "refuses a connection that's shifted, or has one point out of place" {
  wake = Survey(wrapped(), Labels()).connections[0]
  expect points_agree(wrapped(), wake)

  shifted = Mapping(wake.mapping.transform, at(1, 1, 1), each(at(8, 1, 1), at(10, 1, 1)))
  expect not points_agree(wrapped(), Connection { ..wake, mapping: shifted })

  var bent = wrapped()
  bent.blocks[0].coordinates[each(0, 2, 19, 36, 38)] += 1
  expect not points_agree(bent, wake)
}

test "refuses patches that miss a face, repeat one or add one" {
  sides = surfaces.all(wrapped()).map(surface => surface.whole(wrapped()))
  expect covers_each_face_once(wrapped(), sides)
  expect not covers_each_face_once(wrapped(), sides[1..])

  corner = Patch { ..sides[0], high: at(1, 2, 2) }
  expect not covers_each_face_once(wrapped(), [corner] + sides[1..])
  expect not covers_each_face_once(wrapped(), [corner] + sides)
  expect not covers_each_face_once(wrapped(), [corner, corner] + sides[1..])

  inside = Patch { ..corner, low: at(2, 1, 1), high: at(2, 2, 2) }
  elsewhere = Patch { ..corner, surface: Surface { block: 2, side: :imin } }
  expect not covers_each_face_once(wrapped(), [each(inside, elsewhere)] + sides)
}
