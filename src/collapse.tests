import ./grid { Block }
import ./meshes { at, bar, point }

fn first_among(blocks: List<Block>) -> Int? { first_collapsed_block(Grid { blocks }) }

fn zeros() -> Block { meshes.block(at(3, 3, 3), (_, _, _) => point(0, 0, 0)) }

test "the lowest block that's a point, a line or folded shut is found" {
  line = meshes.block(at(2, 3, 4), (i, j, k) => point(i * j * k, 2 * i * j * k, Int.max_value()))

  // Its points aren't on one line, but two opposite corners of each face meet.
  star = meshes.block(at(2, 2, 2), (i, j, k) => {
    if (i + j + k) % 2 == 0 { point(0, 0, 0) } else { point(i, j, k) }
  })

  expect first_among([bar(0, 10), each(zeros(), line, star), zeros()]) == 2
}

test "a point inside a block doesn't save it" {
  var block = zeros()
  block.move_point(at(2, 2, 2), point(1, 2, 3))
  expect first_among([block]) == 1
}

test "any side with an area saves a block" {
  var block = zeros()
  block.move_point(at(1, 2, 2), point(1, 0, 0))
  block.move_point(at(1, 2, 3), point(0, 1, 0))
  expect first_among([meshes.turned(block, meshes.all_transforms()[each(0..48)])]) is none
}
