// In the notation of CGNS, this transform is (-2, -1, -3).
test "follows a mapping with swapped and reversed axes" {
  transform = Transform {
    i: Direction { axis: :j, is_reversed: true },
    j: Direction { axis: :i, is_reversed: true },
    k: Direction { axis: :k, is_reversed: true },
  }

  mapping = Mapping(transform, Index { i: 17, j: 3, k: 1 }, Index { i: 7, j: 9, k: 5 })

  expect mapping.follow(Index { i: 17, j: 9, k: 5 }) == Index { i: 1, j: 9, k: 1 }
  expect mapping.inverse().follow(Index { i: 1, j: 9, k: 1 }) == Index { i: 17, j: 9, k: 5 }
}

test "a mapping is the same whichever pair of points it's made from" (
  transform: Transform,
  i: u8,
  j: u8,
  k: u8,
) {
  mapping = Mapping(transform, Index { i: 1, j: 2, k: 3 }, Index { i: 9, j: 5, k: 7 })
  other = Index { i, j, k }
  expect Mapping(transform, other, mapping.follow(other)) == mapping
}
