// Gathers linked positions into groups, and moves each group's points to one place.
import graph { UnionFind }
import ./gaps
import ./grid { Block, Grid, Point }
import ./indices { Index }

// Each linked position has a number in `sets`. A group's target is kept under its root's number.
pub type Groups { numbers: Map<Point, Size>, sets: UnionFind, targets: Map<Size, Point> }

pub fn Groups.new() -> Groups { Groups { numbers: Map(), sets: UnionFind(), targets: Map() } }

pub spec fn Groups.has(self, position: Point) -> Bool { @numbers.has(position) }

pub fn Groups.link(edit self, a: Point, b: Point) {
  claim every position: Point {
    @has(position) == ((old self).has(position) or position == a or position == b)
  }

  (first, second) = (@number_of(a), @number_of(b))
  _ = @sets.union(first, second)
}

fn Groups.number_of(edit self, position: Point) -> Size {
  next = @numbers.size
  @numbers.get_or_insert(position, next)
}

// A group's target is the first of its positions that's asked about.
fn Groups.target(edit self, position: Point) -> Point {
  claim identical(@numbers, old @numbers)
  claim result == position or @has(position)

  number = @numbers.get(position) else return position
  root = @sets.find(number)
  @targets.get_or_insert(root, position)
}

pub data Moved { mesh: Grid, point_count: Int }

pub data TooFar { block: Int, index: Index, distance: i128 }

// Whether the blocks have the same sizes, and only differ at linked positions, by at most `limit`.
pub spec fn Groups.allow(self, before: Block, after: Block, limit: Int) -> Bool {
  after.last == before.last and every index: Index {
    (from, to) = (before.point_at(index.exact()), after.point_at(index.exact()))
    not before.has(index) or from == to or (@has(from) and gaps.exact_distance(from, to) <= limit)
  }
}

// Moves every point of a group to where its first point is, by block and then by k, j and i.
pub fn Groups.merge(take self, mesh: Grid, limit: Int) -> Moved {
  claim if succeeds {
    result.mesh.blocks.size == mesh.blocks.size
      and every n, block in mesh.blocks { (old self).allow(block, result.mesh.blocks[n], limit) }
  }

  var blocks = List<Block>(), point_count = 0
  for done, block in mesh.blocks {
    invariant blocks.size == done and identical(@numbers, old @numbers)

    blocks.push(@merge_block(block, done + 1, limit, edit point_count))
  }

  Moved { mesh: Grid { blocks }, point_count }
}

fn Groups.merge_block(edit self, block: Block, number: Int, limit: Int, edit count: Int) -> Block {
  claim identical(@numbers, old @numbers)
  claim if succeeds { @allow(block, result, limit) }

  var merged = copy block
  for k in 1..=block.last.k {
    for j in 1..=block.last.j {
      for i in 1..=block.last.i {
        index = Index { i, j, k }
        from = block.point(index)
        to = @target(from)
        if to == from { continue }
        distance = gaps.distance(from, to)
        if distance > limit { fail TooFar { block: number, index, distance } }
        merged.move_point(index, to)
        count += 1
      }
    }
  }

  merged
}
