import random
import ./meshes { point }

fn Tree.depth(self) -> Int {
  if self is :fork(_, _, below, above) { 1 + max(below.depth(), above.depth()) } else { 0 }
}

test "finds what trying every pair finds" (seed: Int, is_huge: Bool) {
  set_time_limit(120s)
  var rng = random.new(seed)
  values = if is_huge { [Int.min_value(), -1, 0, Int.max_value()] } else { [-2, -1, 0, 1] }
  limit = if is_huge { Int.max_value() } else { 1 }
  quads = List.filled_by(40, _ => {
    var corners = [point(0, 0, 0); 4]
    for edit corner in corners {
      corner = point(values[rng.below(4)], values[rng.below(4)], values[rng.below(3)])
    }

    Quad { corners }
  })

  finder = Finder(quads)
  for here in quads {
    found = finder.near(here, limit)
    for m, there in quads {
      if Placement.all.any(way => gaps.between(here, there, way) <= limit) { expect found.has(m) }
    }
  }
}

test "faces that share a corner or a center are told apart" {
  reach = each(0, -10)
  quads = List.filled_by(1000, n => {
    (low, high) = (reach * n, 10 * n + 10)
    Quad {
      corners: [point(low, low, 0), point(high, low, 0), point(high, high, 0), point(low, high, 0)],
    }
  })

  finder = Finder(quads)
  expect 7 <= finder.tree.depth() <= 8
  expect finder.near(quads[500], 9) == [500]
  expect finder.near(quads[500], 10).sorted() == [499, 500, 501]
}

test "any number of faces may have one profile" {
  quads = List.filled(20, Quad { corners: [point(1, 2, 3); 4] })
  expect Finder(quads).near(quads[0], 1).size == 20
}
