// Grids for the tests to share.
import ./grid { Block, Grid, Point }
import ./indices { Axis, Direction, Index, Transform }
import ./plot3d

pub fn at(i: Int, j: Int, k: Int) -> Index { Index { i, j, k } }

pub fn point(x: Int, y: Int, z: Int) -> Point { Point { x, y, z } }

// Makes a block from the position of the point at each i, j and k, which count from 1.
pub fn block(last: Index, position: fn(Int, Int, Int) -> Point) -> Block {
  var points = List<Point>()
  for k in 1..=last.k {
    for j in 1..=last.j {
      for i in 1..=last.i { points.push(position(i, j, k)) }
    }
  }

  Block { last, coordinates: points.map(p => p.x) + points.map(p => p.y) + points.map(p => p.z) }
}

// A block of unit cubes that lies between two corners.
pub fn box(low: Point, high: Point) -> Block {
  last = at(high.x - low.x + 1, high.y - low.y + 1, high.z - low.z + 1)
  block(last, (i, j, k) => point(low.x + i - 1, low.y + j - 1, low.z + k - 1))
}

// The unit cube that runs from this x to the next, and from 0 to 1 in y and z.
pub fn cube(x: Int) -> Block { box(point(x, 0, 0), point(x + 1, 1, 1)) }

// A block whose i, j and k run through these values of x, y and z.
pub fn rectilinear(x: [Int], y: [Int], z: [Int]) -> Block {
  block(at(x.size, y.size, z.size), (i, j, k) => point(x[i - 1], y[j - 1], z[k - 1]))
}

// A block whose i runs through these values of x, with cells of ten units from 0 in y and z.
pub fn beam(x: [Int], j_cells: Int = 1, k_cells: Int = 1) -> Block {
  rectilinear(x, tens(j_cells), tens(k_cells))
}

fn tens(cells: Int) -> List<Int> { List.filled_by(cells + 1, n => 10 * n) }

// One cell that lies between two corners.
pub fn brick(low: Point, high: Point) -> Block {
  rectilinear([low.x, high.x], [low.y, high.y], [low.z, high.z])
}

// One cell that runs between two values of x, and from 0 to 10 in y and z.
pub fn bar(from: Int, to: Int) -> Block { beam([from, to]) }

// Two blocks, the second turned, with two of its points rounded off their join by 1 and by 3.
pub fn rounded_apart() -> List<Block> {
  first = beam([0, 10], j_cells: 4)
  second = block(at(5, 2, 2), (i, j, k) => match (i, j, k) {
    (2, 1, 1) => point(11, 30, 0)
    (1, 1, 2) => point(10, 38, 13)
    else => point(10 * j, 50 - 10 * i, 10 * k - 10)
  })

  [first, second]
}

// A diamond faces a square, and is as close to it by an eighth of a turn either way.
pub fn square_and_diamond() -> List<Block> {
  [bar(0, 10), block(at(2, 2, 2), (i, j, k) => point(10 * i, 5 + 5 * (j - k), 5 * (j + k) - 10))]
}

// Two cracked blocks, and a third whose jmin spans the crack between them.
pub fn bridged() -> List<Block> {
  bridge = block(
    at(2, 2, 2),
    (i, j, k) => point([[10, 11], [0, 20]][j - 1][i - 1], 20 * j - 10, 10 * k - 10),
  )
  [bar(0, 10), bar(11, 20), bridge]
}

// The same, but that jmin is a sliver, which a weld flattens to a line without spoiling an edge.
pub fn bridged_by_a_sliver() -> List<Block> {
  var blocks = bridged()
  blocks[2].move_point(at(1, 1, 1), point(10, 10, -10))
  blocks[2].move_point(at(2, 1, 2), point(10, 10, 20))
  blocks
}

// One cell whose first point is at (11, 0, 0), and whose others are on a line through (10, 0, 0).
pub fn barbed_line() -> Block {
  block(at(2, 2, 2), (i, j, k) => point(10 + Int(i * j * k == 1), 70 - 10 * i - 20 * j - 40 * k, 0))
}

// All 48 ways to swap and reverse a block's axes.
pub fn all_transforms() -> List<Transform> {
  directions =
    Axis.all.flat_map(axis => [false, true].map(is_reversed => Direction { axis, is_reversed }))
  var transforms = List<Transform>()
  for i in directions {
    for j in directions.filter(d => d.axis != i.axis) {
      for k in directions.filter(d => d.axis != i.axis and d.axis != j.axis) {
        transforms.push(Transform { i, j, k })
      }
    }
  }

  transforms
}

// The same points, indexed so that each axis runs in the direction of the original's that `turn`
// gives for it.
pub fn turned(original: Block, turn: Transform) -> Block {
  size = original.last
  block(
    at(size.along(turn.i.axis), size.along(turn.j.axis), size.along(turn.k.axis)),
    (i, j, k) => {
      var index = at(0, 0, 0)
      for (direction, n) in [(turn.i, i), (turn.j, j), (turn.k, k)] {
        along = if direction.is_reversed { size.along(direction.axis) + 1 - n } else { n }
        index = index.moved(direction.axis, along)
      }

      original.point(index)
    },
  )
}

// One cell with the same points as the unit cube at the origin, but whose face at x = 1 visits its
// corners in another order.
pub fn twisted_cube() -> Block {
  block(
    at(2, 2, 2),
    (i, j, k) => point(i - 1, if i == 2 and k == 2 { 2 - j } else { j - 1 }, k - 1),
  )
}

// Stacks a flat drawing, which has a list of (x, y) for each j, into a block with `layers` points
// along k.
pub fn extruded(rows: [List<(Int, Int)>], layers: Int) -> Block {
  block(at(rows[0].size, rows.size, layers), (i, j, k) => {
    (x, y) = rows[j - 1][i - 1]
    point(x, y, k)
  })
}

// A ring around a diamond, whose imax meets its imin.
pub fn o_grid() -> Block {
  extruded([1, 2].map(r => [(r, 0), (0, -r), (-r, 0), (0, r), (r, 0)]), 3)
}

// A block that's wrapped around a diamond and its wake, so that jmin meets itself behind it.
pub fn c_grid() -> Block {
  extruded(
    [
      [(6, 0), (4, 0), (2, 0), (0, -1), (-2, 0), (0, 1), (2, 0), (4, 0), (6, 0)],
      [(6, -4), (4, -4), (2, -4), (-2, -4), (-6, 0), (-2, 4), (2, 4), (4, 4), (6, 4)],
    ],
    3,
  )
}

// The ways to move a plane that undo themselves, and so can fold a side onto itself.
pub type Fold = mirror_i | mirror_j | half_turn | diagonal | other_diagonal

// A slab whose kmin has a rectangle of points, from `low` to `high`, that's folded onto itself. The
// cells of the two halves lie on opposite sides of it, unless they're to overlap.
pub fn folded(fold: Fold, low: (Int, Int), high: (Int, Int), overlaps: Bool = false) -> Block {
  block(at(high.0, high.1, 2), (i, j, k) => {
    image = match fold {
      :mirror_i => (low.0 + high.0 - i, j)
      :mirror_j => (i, low.1 + high.1 - j)
      :half_turn => (low.0 + high.0 - i, low.1 + high.1 - j)
      :diagonal => (low.0 + j - low.1, low.1 + i - low.0)
      :other_diagonal => (high.0 + low.1 - j, high.0 + low.1 - i)
    }

    is_moved = (k == 1 or not overlaps) and i >= low.0 and j >= low.1 and image < (i, j)
    (x, y) = if is_moved { image } else { (i, j) }
    z = x * x + y * y  // On a bowl, no three points are in line.
    if overlaps { return point(x, y, z + k) }

    // A point and its image go opposite ways, along a line that's parallel to no face.
    lift = (k - 1) * (10 * (i - image.0) + j - image.1)
    point(x + lift, y + 100 * lift, z + 10_000 * lift)
  })
}

// A slab whose kmin has two rectangles of points, both 3 by 4, that are made to coincide. The
// second's cells hang below them, unless they're to overlap the first's.
pub fn seamed(
  start: [Int; 2],
  is_swapped: Bool,
  flips_i: Bool,
  flips_j: Bool,
  overlaps: Bool = false,
) -> Grid {
  slab = block(at(9, 9, 2), (i, j, k) => {
    (u, v) = if is_swapped { (j - start[1], i - start[0]) } else { (i - start[0], j - start[1]) }
    if (k == 1 or not overlaps) and 0 <= u <= 2 and 0 <= v <= 3 {
      point(if flips_i { 3 - u } else { 1 + u }, if flips_j { 5 - v } else { 2 + v }, 3 - 2 * k)
    } else {
      point(i, j, k)
    }
  })

  Grid { blocks: [slab] }
}

pub fn as_plot3d(mesh: Grid) -> Text {
  var text = "{mesh.blocks.size}\n"
  for part in mesh.blocks { text.add("{part.last.i} {part.last.j} {part.last.k}\n") }
  for part in mesh.blocks { text.add(part.coordinates.map(n => "{n}").join(" ") + "\n") }
  text
}

pub fn read_grid(text: [u8]) -> Grid {
  var reader = plot3d.Reader()
  for line in text.split('\n') { reader.add_line(line) }
  reader.finish()
}
