// The mesh as it's given: blocks, each a three-dimensional array of points.
import ./indices { ExactIndex, Index }

pub data Point { x: Int, y: Int, z: Int }

pub Point is Ordered

// `last` is the index of the last point, and so the number of points along each axis. As in
// Plot3D, `coordinates` has every x, then every y and then every z, with i changing fastest.
pub data Block { last: Index, coordinates: List<Int> }
  where last.i >= 2, last.j >= 2, last.k >= 2, coordinate_count(last) == coordinates.size

// Returns none if the count is too large for an Int.
pub fn coordinate_count(last: Index) -> Int? {
  claim if result is some(count) { count == 3 * last.i * last.j * last.k }

  layer = try last.i.checked_mul(last.j)
  points = try layer.checked_mul(last.k)
  points.checked_mul(3)
}

pub fn Block.has(self, index: Index) -> Bool {
  1 <= index.i <= @last.i and 1 <= index.j <= @last.j and 1 <= index.k <= @last.k
}

// Plot3D's layout: where a point's x (0), y (1) or z (2) is among its block's coordinates.
spec fn Block.place_of(self, index: ExactIndex, part: Int) -> Int {
  (index.i - 1)
    + (index.j - 1) * @last.i
    + (index.k - 1) * @last.i * @last.j
    + part * @last.i * @last.j * @last.k
}

pub spec fn Block.point_at(self, index: ExactIndex) -> Point {
  opaque

  Point {
    x: @coordinates.get(@place_of(index, 0)) else 0,
    y: @coordinates.get(@place_of(index, 1)) else 0,
    z: @coordinates.get(@place_of(index, 2)) else 0,
  }
}

pub fn Block.point(self, index: Index) -> Point {
  require @has(index)
  claim result == @point_at(index.exact())
  claim never panics

  at = @offset_of(index)
  count = @coordinates.size / 3
  Point { x: @coordinates[at], y: @coordinates[count + at], z: @coordinates[2 * count + at] }
}

pub fn Block.move_point(edit self, index: Index, to: Point) {
  require @has(index)
  claim @last == old @last
  claim every other: Index {
    if @has(other) {
      @point_at(other.exact())
        == if other == index { to } else { (old self).point_at(other.exact()) }
    }
  }

  at = @offset_of(index)
  count = @coordinates.size / 3
  @coordinates[at] = to.x
  @coordinates[count + at] = to.y
  @coordinates[2 * count + at] = to.z
}

fn Block.offset_of(self, index: Index) -> Int {
  ((index.k - 1) * @last.j + index.j - 1) * @last.i + index.i - 1
}

// No number in the file stands for two points, or for two of a point's coordinates.
pub proof fn points_share_no_number(block: Block, a: Index, b: Index, part_a: Int, part_b: Int) {
  require block.has(a), block.has(b), 0 <= part_a < 3, 0 <= part_b < 3
  claim if block.place_of(a.exact(), part_a) == block.place_of(b.exact(), part_b) {
    a == b and part_a == part_b
  }
}

pub data Grid { blocks: List<Block> }

// Blocks are numbered from 1.
pub fn Grid.block(self, number: Int) -> read Block { @blocks[number - 1] }

pub spec fn Grid.point_at(self, block: Int, index: ExactIndex) -> Point {
  @blocks.get(block - 1)?.point_at(index) else Point { x: 0, y: 0, z: 0 }
}

pub spec fn Grid.has(self, block: Int, index: ExactIndex) -> Bool {
  @blocks.get(block - 1)?.last is some(last)
    and 1 <= index.i <= last.i
    and 1 <= index.j <= last.j
    and 1 <= index.k <= last.k
}
