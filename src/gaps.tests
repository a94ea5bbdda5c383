import ./meshes { point }

test "a distance is the largest difference, even if that needs all 64 bits" {
  expect distance(point(1, 2, 3), each(point(-4, 3, 4), point(2, 7, 2), point(5, 6, -2))) == 5
  expect distance(point(0, Int.min_value(), 0), point(0, Int.max_value(), 0)) == (i128(1) << 64) - 1
}

const square = [point(0, 0, 0), point(10, 0, 0), point(10, 10, 0), point(0, 10, 0)]
const bent = [point(0, 1, 0), point(10, 0, 3), point(8, 10, 0), point(0, 10, 0)]

// The gaps below a side's length between the square and the bent one, with its corners reordered.
fn small_gaps(order: [Int]) -> List<i128> {
  there = Quad { corners: [bent[order[0]], bent[order[1]], bent[order[2]], bent[order[3]]] }
  Placement.all.map(way => between(Quad { corners: square }, there, way)).filter(gap => gap < 8)
}

test "one pairing fits a face, however it's turned or mirrored" {
  (start, step) = (each(0..4), each(1, 3))
  expect small_gaps([0, 1, 2, 3].map(n => (start + step * n) % 4)) == [3]
}

test "no pairing fits a face whose edges differ" { expect small_gaps([0, 1, 3, 2]).is_empty() }
