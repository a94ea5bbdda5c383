import ./meshes { at, bar, box, point }

fn merged(blocks: List<Block>, links: [(Point, Point)], limit: Int) -> Moved {
  var groups = Groups()
  for (a, b) in links { groups.link(a, b) }
  groups.merge(Grid { blocks }, limit)
}

test "the first point is found by k, then j and then i, and inner points move too" {
  cube = box(point(0, 0, 0), point(2, 2, 2))
  first = each(point(2, 2, 0), point(2, 0, 1), point(0, 1, 1))
  moved = merged([cube], [(point(1, 1, 1), first)], 1)
  expect moved.point_count == 1
  expect moved.mesh.block(1).point(at(2, 2, 2)) == first
}

test "positions that are linked through another go to the first block's, if that's near enough" {
  blocks = [bar(0, 10), bar(11, 20), bar(12, 20), bar(12, 30)]
  links = [(point(12, 0, 0), point(11, 0, 0)), (point(11, 0, 0), point(10, 0, 0))]
  moved = merged(blocks, links, 2)
  expect moved.point_count == 3
  expect moved.mesh.block(each(2, 3, 4)).point(at(1, 1, 1)) == point(10, 0, 0)
  expect merged(blocks, links, 1) fails TooFar { block: 3, distance: 2, .. }
}

test "a position that's only linked to itself stays" {
  expect merged([bar(0, 10)], [(point(0, 0, 0), point(0, 0, 0))], 1)
    == Moved { mesh: Grid { blocks: [bar(0, 10)] }, point_count: 0 }
}
