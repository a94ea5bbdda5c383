import ./grid { Block }
import ./meshes { bar, point }

fn cracks_in(blocks: List<Block>, limit: Limit, label_text: Str = "") -> Cracks {
  mesh = Grid { blocks }
  find(mesh, Census(mesh), labels.parse(label_text, mesh), limit)
}

// Each cracked face's block, its partner's block and its gap.
fn partners(blocks: List<Block>, limit: Limit, label_text: Str = "") -> List<(Int, Int, Int)> {
  cracks_in(blocks, limit, label_text)
    .map((face, crack) => (face.surface.block, crack.best.partner.surface.block, crack.best.gap))
}

test "blocks that stand apart or reach into each other are cracked, however each is turned" {
  turns = meshes.all_transforms()
  (left, right) = (meshes.turned(bar(0, 10), turns[each(0..48)]), bar(each(8, 12), 20))
  for turn in turns {
    expect partners([left, meshes.turned(right, turn)], 2) == [(1, 2, 2), (2, 1, 2)]
    expect partners([left, meshes.turned(right, turn)], 1).is_empty()
  }
}

test "cells on the same side, or a flat one, make no crack" {
  expect partners([bar(0, 10), bar(each(5, 11), 11)], 1).is_empty()
}

test "the cells have to be opposite by both faces' normals" {
  // The second face leans, and so does its cell, until that's behind the face's own plane.
  (rise, count) = each((0, 2), (29, 2), (30, 0), (31, 0))
  leaning = meshes.block(meshes.at(2, 2, 2), (i, j, k) => {
    point(10 + j + 3 * (i - 1), 10 * (j - 1) + rise * (i - 1), 10 * (k - 1))
  })

  expect partners([bar(0, 10), leaning], 2).size == count
}

test "labels hide a crack only if both are thin, or a face has two" {
  pair = [bar(0, 10), bar(11, 20)]
  expect partners(pair, 1, each("a 1 imax", "a 1 imax thin", "a 1 imax thin\nb 2 imin")).size == 2
  expect partners(pair, 1, each("a 1 imax thin\nb 2 imin thin", "a 1 imax\nb 1 imax")).is_empty()
}

test "a face with a neighbor isn't cracked, even if their edges differ" {
  expect partners([bar(0, 10), bar(10, 30), bar(11, 20)], 1).is_empty()

  var twisted = meshes.twisted_cube()
  for edit n in twisted.coordinates { n *= 10 }
  expect partners([bar(-10, 10), twisted, bar(11, 20)], 1).is_empty()
}

test "the partner is the closest face, and on a tie the one in the lowest block" {
  expect partners([bar(0, 10), bar(12, 20), bar(9, 30)], 2) == [(1, 3, 1), (2, 1, 2), (3, 1, 1)]

  tied = [bar(0, 10), bar(11, 20), bar(9, 30)]
  expect partners(tied, 2) == [(1, 2, 1), (2, 1, 1), (3, 1, 1)]
  expect cracks_in(tied, 2).map((_, crack) => crack.rival is not none) == [true, false, false]
}

// A row of cells between these values of x, that fills 64 bits in y and z.
fn huge_row(x: [Int]) -> Block {
  ends = [Int.min_value(), Int.max_value()]
  meshes.block(meshes.at(x.size, 2, 2), (i, j, k) => point(x[i - 1], ends[j - 1], ends[k - 1]))
}

test "a gap may be as wide as the largest limit, and no wider" {
  (low, high) = (Int.min_value(), Int.max_value())
  expect partners([huge_row([low, -1, 0])], high).is_empty()

  // A block's own two sides face away from each other, so a limit that spans it finds a crack,
  // unless it's just one cell thick.
  expect partners([huge_row([0, 1, high])], high) == [(1, 1, high), (1, 1, high)]
  expect partners([huge_row([0, high])], high).is_empty()
}

test "two faces of one cell make no crack, even where they meet at a sharp edge" {
  blade = meshes.block(meshes.at(2, 2, 2), (i, j, k) => point(100 * (i + j), i - j, 100 * k))
  turn = meshes.all_transforms()[each(0..48)]
  expect partners([meshes.turned(blade, turn)], each(2, Int.max_value())).is_empty()
}

test "a closer face of its own cell neither hides a face's crack, nor ties with it" {
  gap = each(1, 2)
  pair = [bar(9, 10), bar(10 + gap, 20)]
  expect partners(pair, gap) == [(1, 2, gap), (2, 1, gap)]
  expect cracks_in(pair, gap).all((_, crack) => crack.rival is none)
}
