import ./meshes { cube }
import ./surfaces { Side, Surface }

fn only_face(mesh: Grid, block: Int, side: Side) -> Face {
  Surface { block, side }.whole(mesh).face_at(0, 0)
}

fn neighbors_of(mesh: Grid, block: Int, side: Side) -> Neighbors {
  Census(mesh).neighbors(mesh, only_face(mesh, block, side))
}

test "a face's neighbors are the other faces with its corners" {
  pair = Grid { blocks: [cube(0), cube(1)] }
  expect neighbors_of(pair, 1, :imax) == :one(only_face(pair, 2, :imin))
  expect neighbors_of(pair, 2, :imin) == :one(only_face(pair, 1, :imax))
  expect neighbors_of(pair, 1, :jmin) == :nobody

  crowd = Grid { blocks: [cube(0), cube(1), cube(1)] }
  expect neighbors_of(crowd, 1, :imax) == :several(only_face(crowd, 2, :imin), 2)
}

test "one coordinate of one corner that's off by one parts two faces" {
  var moved = cube(1)
  moved.coordinates[2 * each(0..12)] += 1  // The points at i = 1 have the even positions.
  expect neighbors_of(Grid { blocks: [cube(0), moved] }, 1, :imax) == :nobody
}

test "finds the transform however a block is turned" {
  turn = meshes.all_transforms()[each(0..48)]
  mesh = Grid { blocks: [cube(0), meshes.turned(cube(1), turn)] }
  face = only_face(mesh, 1, :imax)
  :one(neighbor) = neighbors_of(mesh, 1, :imax) else panic("no neighbor")
  back = link(mesh, neighbor, face) else panic("no link")
  expect back.transform == turn
  expect link(mesh, face, neighbor) == back.inverse()
}

test "faces with the same corners but different edges aren't linked" {
  mesh = Grid { blocks: [meshes.twisted_cube(), cube(1)] }
  expect neighbors_of(mesh, 1, :imax) == :one(only_face(mesh, 2, :imin))
  expect link(mesh, only_face(mesh, 1, :imax), only_face(mesh, 2, :imin)) is none
}
