// The mesh as it's given: blocks, each a three-dimensional array of points.
import ./indices { Index }

pub data Point { x: Int, y: Int, z: Int }

pub Point is Ordered

// `last` is the index of the last point, and so the number of points along each axis. As in
// Plot3D, `coordinates` has every x, then every y and then every z, with i changing fastest.
pub data Block { last: Index, coordinates: List<Int> }
  where last.i >= 2, last.j >= 2, last.k >= 2, coordinate_count(last) == coordinates.size

// Returns none if the count is too large for an Int.
pub fn coordinate_count(last: Index) -> Int? {
  layer = try last.i.checked_mul(last.j)
  points = try layer.checked_mul(last.k)
  points.checked_mul(3)
}

pub fn Block.has(self, index: Index) -> Bool {
  1 <= index.i <= @last.i and 1 <= index.j <= @last.j and 1 <= index.k <= @last.k
}

pub fn Block.point(self, index: Index) -> Point {
  require @has(index)

  at = ((index.k - 1) * @last.j + index.j - 1) * @last.i + index.i - 1
  count = @coordinates.size / 3
  Point { x: @coordinates[at], y: @coordinates[count + at], z: @coordinates[2 * count + at] }
}

pub data Grid { blocks: List<Block> }

// Blocks are numbered from 1.
pub fn Grid.block(self, number: Int) -> read Block { @blocks[number - 1] }
