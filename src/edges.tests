import ./meshes { at, point }

fn lattice() -> Block { meshes.rectilinear([10, 20, 30], [10, 20, 30], [10, 20, 30]) }

test "an edge may shrink or turn, but not to a point or as far as a right angle" {
  axis = each(Axis.all)
  (length, sideways) = (each(-1, 0, 1), each(0, 9))

  // The block's middle point moves toward the middle of a side, until it's `length` short of it.
  place = at(20 + sideways, 20 + sideways, 20 + sideways).moved(axis, 10 - length - sideways)
  var after = lattice()
  after.move_point(at(2, 2, 2), point(place.i, place.j, place.k))
  expect first_spoiled(lattice(), after)
    == if length > 0 { none } else { Edge { low: at(2, 2, 2), axis } }
}

test "an edge whose ends coincide may stay shut, or open either way" {
  expect first_spoiled(meshes.bar(0, 0), meshes.bar(0, each(-1, 0, 1))) is none
}
