import tasks
import ./grid { Block }
import ./indices { Index }
import ./meshes { at, box, cube, point }
import ./surfaces { Side }

fn patch(block: Int, side: Side, low: Index, high: Index) -> Patch {
  Patch { surface: Surface { block, side }, low, high }
}

fn survey_of(blocks: List<Block>) -> Survey { Survey(Grid { blocks }, Labels()) }

fn ends(blocks: List<Block>) -> List<(Patch, Patch)> {
  survey_of(blocks).connections.map(connection => (connection.patch, connection.donor_patch()))
}

fn statuses(blocks: List<Block>, block: Int, side: Side) -> List<Status> {
  findings = survey_of(blocks).findings
  findings
    .filter(found => found.patch.surface == Surface { block, side })
    .map(found => found.status)
}

test "a small block joins a part of a large one's side, and the rest is unmatched" {
  blocks = [box(point(0, 0, 0), point(1, 4, 5)), box(point(1, 1, 1), point(2, 3, 4))]
  expect ends(blocks)
    == [(patch(1, :imax, at(2, 2, 2), at(2, 4, 5)), patch(2, :imin, at(1, 1, 1), at(1, 3, 4)))]
  expect statuses(blocks, 1, :imax) == List.filled(4, Status.faulty(:unmatched))
  expect statuses(blocks, 2, :imin).is_empty()
}

test "two blocks join in one patch, however each is turned" {
  turns = meshes.all_transforms()
  large = meshes.turned(box(point(0, 0, 0), point(1, 3, 4)), turns[each(0..48)])
  for turn in turns {
    small = meshes.turned(box(point(1, 1, 1), point(2, 3, 4)), turn)
    expect ends([large, small]).map(((near, far)) => (near.face_count(), far.face_count()))
      == [(6, 6)]
  }
}

test "an O-grid meets itself end to end" {
  expect ends([meshes.o_grid()])
    == [(patch(1, :imin, at(1, 1, 1), at(1, 2, 3)), patch(1, :imax, at(5, 1, 1), at(5, 2, 3)))]
}

test "a C-grid meets itself along its wake" {
  expect ends([meshes.c_grid()])
    == [(patch(1, :jmin, at(1, 1, 1), at(3, 1, 3)), patch(1, :jmin, at(7, 1, 1), at(9, 1, 3)))]
}

test "a side that's folded shut is cut at the fold" {
  slit = meshes.extruded([[(2, 0), (0, 0), (2, 0)], [(2, -3), (-3, 0), (2, 3)]], 2)
  expect ends([slit])
    == [(patch(1, :jmin, at(1, 1, 1), at(2, 1, 2)), patch(1, :jmin, at(2, 1, 1), at(3, 1, 2)))]
}

test "a side that meets itself upside down is one patch, however it's turned" {
  band = meshes.block(at(5, 2, 3), (i, j, k) => {
    if i >= 4 { point(i - 3, 2 - j, 4 - k) } else { point(i, j + Int(i == 3) * 5, k) }
  })

  found = ends([meshes.turned(band, meshes.all_transforms()[each(0..48)])])
  expect found.map(((near, _)) => near.face_count()) == [2]
}

test "a side that meets itself by a half turn is one patch, however it's turned" {
  rows = each(2, 3)
  band = meshes.block(at(5, 2, rows + 1), (i, j, k) => {
    if i >= 4 { point(6 - i, 2 - j, rows + 2 - k) } else { point(i, j + Int(i == 3) * 5, k) }
  })

  found = ends([meshes.turned(band, meshes.all_transforms()[each(0..48)])])
  expect found.map(((near, _)) => near.face_count()) == [rows]
}

test "a side that's folded shut by a half turn is cut in two, however it's turned" {
  slab = meshes.folded(:half_turn, (1, 1), (3, 4))
  found = ends([meshes.turned(slab, meshes.all_transforms()[each(0..48)])])
  expect found.map(((near, _)) => near.face_count()) == [3]
}

test "around a polar axis, the axis is collapsed and the triangles beside it connect" {
  disc = meshes.block(at(5, 2, 2), (i, j, k) => {
    (x, y) = [(1, 0), (0, 1), (-1, 0), (0, -1), (1, 0)][i - 1]
    point(x * (j - 1), y * (j - 1), k)
  })

  var above = copy disc
  for edit z in above.coordinates[40..] { z += 1 }
  expect statuses([disc, above], each(1, 2), :jmin) == [Status.collapsed]
  expect ends([disc, above])
    .has((patch(1, :kmax, at(1, 1, 2), at(5, 2, 2)), patch(2, :kmin, at(1, 1, 1), at(5, 2, 1))))
}

test "three faces in one place are all faulty, and so are two that are twisted" {
  expect statuses([cube(0), cube(1), cube(1)], each(2, 3), :imin)
    == [Status.faulty(:crowded(Surface { block: 1, side: :imax }, 2))]
  expect statuses([meshes.twisted_cube(), cube(1)], 1, :imax)
    == [Status.faulty(:twisted(Surface { block: 2, side: :imin }))]
}

// Surveys sheets of 40 by 40 cells that lie at these heights, and fails if that takes over 16 MB.
fn survey_in_little_memory(heights: [Int], label_text: Str) {
  mesh = Grid { blocks: heights.map(z => box(point(0, 0, z), point(40, 40, z + 1))) }
  tasks.isolated(limits: tasks.Limits { memory: 16_000_000 }, () => {
    expect Survey(mesh, labels.parse(label_text, mesh)).has_faults()
  })
}

test "a long name isn't kept once for each face that it labels" {
  survey_in_little_memory([0], "w".repeat(each(1, 20_000)) + " 1 kmin")
}

test "no verdict keeps a long name once for each face" {
  name = "w".repeat(20_000)
  second = each("", "{name}2 1 kmax", "{name}2 2 kmin", "{name}2 2 kmin thin")
  survey_in_little_memory([0, each(1, 2)], "{name} 1 kmax {each("", "thin")}\n{second}")
}
