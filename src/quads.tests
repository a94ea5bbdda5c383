import ./meshes { point }

const a = Point { x: 0, y: 0, z: 0 }
const b = Point { x: 4, y: 0, z: 1 }
const c = Point { x: 4, y: 3, z: 1 }
const d = Point { x: 0, y: 3, z: 0 }

fn is_collapsed(corners: [Point; 4]) -> Bool { Quad { corners }.is_collapsed() }

test "a quadrilateral or a triangle isn't collapsed" {
  expect not is_collapsed([a, b, c, d])
  expect not is_collapsed(each([a, a, b, c], [a, b, b, c], [a, b, c, c], [a, b, c, a]))
}

test "a point, a line or a fold is collapsed" {
  expect is_collapsed(each([a, a, a, a], [a, a, b, b], [a, b, b, a], [a, b, b, b]))
  expect is_collapsed([a, point(1, 2, 3), point(5, 10, 15), point(-2, -4, -6)])
  expect is_collapsed(each([a, b, a, c], [a, b, c, b]))
}

test "a sliver across the whole range of coordinates is told from a line" {
  low = Int.min_value()
  high = Int.max_value()
  start = point(low, low, high)
  end = point(high, high, low)
  expect is_collapsed([start, point(0, 0, -1), end, point(high - 1, high - 1, low + 1)])
  expect not is_collapsed([start, point(0, 0, -1), end, point(high - 1, high - 2, low + 1)])
}

test "a key ignores the corners' order, but not how often each comes" {
  expect Quad { corners: [a, b, c, d] }.key() == Quad { corners: [c, b, a, d] }.key()
  expect Quad { corners: [a, a, b, c] }.key() != Quad { corners: [a, b, b, c] }.key()
}

test "a face shares a diagonal with itself turned or flipped, but not twisted" {
  face = Quad { corners: [a, b, c, d] }
  expect face.shares_diagonal(Quad { corners: each([a, d, c, b], [b, c, d, a], [c, b, a, d]) })
  expect not face.shares_diagonal(Quad { corners: each([a, b, d, c], [a, c, b, d]) })
}
