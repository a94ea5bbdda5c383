import ./meshes { at, box, point }

// It has 3 x 4 x 5 points.
fn small_grid() -> Grid { Grid { blocks: [box(point(0, 0, 0), point(2, 3, 4))] } }

test "each side spans its block, at one end of one axis" {
  ranges =
    all(small_grid()).map(surface => surface.whole(small_grid())).map(side => (side.low, side.high))
  expect ranges == [
    (at(1, 1, 1), at(1, 4, 5)),
    (at(3, 1, 1), at(3, 4, 5)),
    (at(1, 1, 1), at(3, 1, 5)),
    (at(1, 4, 1), at(3, 4, 5)),
    (at(1, 1, 1), at(3, 4, 1)),
    (at(1, 1, 5), at(3, 4, 5)),
  ]
}

test "a block's outer faces are all different" {
  faces = all(small_grid()).flat_map(surface => surface.whole(small_grid()).faces())
  expect faces.size == 2 * (2 * 3 + 3 * 4 + 2 * 4)
  expect Set.of(faces).size == faces.size
}

test "a face's corners go around its edge" {
  face = Surface { block: 1, side: :jmax }.whole(small_grid()).face_at(1, 2)
  expect face.quad(small_grid()).corners
    == [point(1, 3, 2), point(2, 3, 2), point(2, 3, 3), point(1, 3, 3)]
}

test "a patch can be given by either pair of opposite corners" {
  patch = Patch.between(Surface { block: 1, side: :kmin }, at(3, 1, 1), at(1, 4, 1))
  expect (patch.low, patch.high, patch.face_count()) == (at(1, 1, 1), at(3, 4, 1), 6)
}
