// A slow model of what the report should say about each face. It uses none of the program's
// geometry, and compares every face with every other.
import big { Integer }
import ./grid { Block, Grid, Point }
import ./meshes { point }

pub const side_names: List<Text> = ["imin", "imax", "jmin", "jmax", "kmin", "kmax"]

// A side is a position in `side_names`, so its normal axis is `side / 2`.
pub data Outer { block: Int, side: Int, low: [Int; 3] }

// The faces between two opposite corners, which may be in either order.
pub data Range { block: Int, side: Int, from: [Int; 3], to: [Int; 3] }

// One line of a label file.
pub data Tag { range: Range, name: Text, is_thin: Bool }

pub fn position(mesh: Grid, block: Int, index: [Int; 3]) -> Point {
  Block { last, coordinates } = mesh.blocks[block - 1]
  count = last.i * last.j * last.k
  n = index[0] - 1 + last.i * (index[1] - 1) + last.i * last.j * (index[2] - 1)
  point(coordinates[n], coordinates[count + n], coordinates[2 * count + n])
}

pub fn Range.faces(self) -> List<Outer> {
  start = [0, 1, 2].map(axis => min(@from[axis], @to[axis]))
  end = [0, 1, 2].map(axis => max(@from[axis], @to[axis]) + Int(axis == @side / 2))
  var faces = List<Outer>()
  for k in start[2]..end[2] {
    for j in start[1]..end[1] {
      for i in start[0]..end[0] {
        faces.push(Outer { block: @block, side: @side, low: [i, j, k] })
      }
    }
  }

  faces
}

pub fn sides(mesh: Grid) -> List<Range> {
  var ranges = List<Range>()
  for n, block in mesh.blocks {
    for side in 0..6 {
      var from = [1, 1, 1], to = [block.last.i, block.last.j, block.last.k]
      if side % 2 == 0 { to[side / 2] = 1 } else { from[side / 2] = to[side / 2] }
      ranges.push(Range { block: n + 1, side, from, to })
    }
  }

  ranges
}

pub fn corner_indices(face: Outer) -> List<[Int; 3]> {
  [(0, 0), (1, 0), (1, 1), (0, 1)].map(((u, v)) => {
    var index = face.low
    index[(face.side / 2 + 1) % 3] += u
    index[(face.side / 2 + 2) % 3] += v
    index
  })
}

fn vector(from: Point, to: Point) -> List<Integer> {
  [(from.x, to.x), (from.y, to.y), (from.z, to.z)].map(((a, b)) => Integer.from_int(b).sub_int(a))
}

fn is_collapsed(ring: [Point]) -> Bool {
  ring[0] == ring[2] or ring[1] == ring[3] or [0, 1, 2, 3].all(n => {
    (a, b, c) = (ring[n], ring[(n + 1) % 4], ring[(n + 2) % 4])
    (u, v) = (vector(a, b), vector(a, c))
    [0, 1, 2].all(m => u[m].mul(v[(m + 1) % 3]) == v[m].mul(u[(m + 1) % 3]))
  })
}

fn is_same_ring(a: [Point], b: [Point]) -> Bool {
  places = [0, 1, 2, 3]
  places.any(start => [1, 3].any(step => places.all(n => a[n] == b[(start + step * n) % 4])))
}

fn step_inward(face: Outer, index: [Int; 3]) -> [Int; 3] {
  var inner = index
  inner[face.side / 2] += if face.side % 2 == 0 { 1 } else { -1 }
  inner
}

// A cell is known by its block and its eight corners' indices.
fn cell_of(face: Outer) -> (Int, Set<[Int; 3]>) {
  (face.block, Set.of(corner_indices(face).flat_map(index => [index, step_inward(face, index)])))
}

// A face, with its corners, its cell's other corners and its different labels.
data Known { face: Outer, ring: List<Point>, behind: List<Point>, marks: List<(Text, Bool)> }

fn Known.surface(self) -> Text { "block {@face.block} {side_names[@face.side]}" }

fn Known.is_thin(self) -> Bool { @marks.size == 1 and @marks[0].1 }

// The dot product of a ring's normal with this cell's depth, added up an edge at a time.
fn Known.height_over(self, ring: [Point]) -> Integer {
  (u, v) = (vector(ring[0], ring[2]), vector(ring[1], ring[3]))
  normal = [(1, 2), (2, 0), (0, 1)].map(((m, n)) => u[m].mul(v[n]).sub(u[n].mul(v[m])))
  var height = Integer.from_int(0)
  for n, corner in @ring {
    for axis, length in vector(corner, @behind[n]) { height = height.add(length.mul(normal[axis])) }
  }

  height
}

// Returns none if the two cells lie on opposite sides of their face.
fn clash(own: Known, other: Known) -> Text? {
  match own.height_over(own.ring).mul(other.height_over(own.ring)).sign() {
    0 => "multiply-claimed meets {other.surface()} at a flat cell"
    1 => "multiply-claimed overlaps {other.surface()}"
    else => none
  }
}

fn know_all(mesh: Grid, tags: [Tag]) -> List<Known> {
  covered = tags.map(tag => (tag.range.faces(), (tag.name, tag.is_thin)))
  sides(mesh).flat_map(side => side.faces()).map(face => Known {
    face,
    ring: corner_indices(face).map(index => position(mesh, face.block, index)),
    behind: corner_indices(face).map(index => position(mesh, face.block, step_inward(face, index))),
    marks: Set.of(covered.filter(each => each.0.has(face)).map(each => each.1)).keys(),
  })
}

// Returns each face's kind, followed by its note, or by its donor if it's connected.
pub fn describe_all(mesh: Grid, tags: [Tag]) -> Map<Outer, Text> {
  known = know_all(mesh, tags)
  sorted = known.map(each => each.ring.sorted())
  var descriptions = Map<Outer, Text>()
  for n, own in known {
    var others = List<Known>()
    for m, other in known {
      if m != n and sorted[m] == sorted[n] and not is_collapsed(other.ring) { others.push(other) }
    }

    descriptions[own.face] = describe(own, others)
  }

  descriptions
}

fn describe(own: Known, others: [Known]) -> Text {
  if is_collapsed(own.ring) { return "collapsed" }
  if own.marks[..] is [(first, _), (second, _), ..] {
    if first == second {
      return "multiply-claimed is labeled {first} both with and without thin"
    }

    return "multiply-claimed is labeled both {first} and {second}"
  }

  if others.is_empty() {
    return if own.marks.is_empty() { "unmatched" } else { "labeled {own.marks[0].0}" }
  }

  other = others[0]
  if others.size > 1 {
    rest = if others.size == 2 { "1 other" } else { "{others.size - 1} others" }
    "multiply-claimed meets {other.surface()} and {rest}"
  } else if own.is_thin() and other.is_thin() {
    if is_same_ring(own.ring, other.ring) and clash(own, other) is some(fault) { return fault }
    "labeled {own.marks[0].0}"
  } else if (own.marks + other.marks).first() is some((name, _)) {
    "multiply-claimed meets {other.surface()} across the label {name}"
  } else if is_same_ring(own.ring, other.ring) {
    clash(own, other) else "connected {other.face.block} {side_names[other.face.side]}"
  } else {
    "unmatched has the corners of {other.surface()}, but not its edges"
  }
}

fn distance(a: Point, b: Point) -> i128 {
  max((i128(a.x) - b.x).abs(), max((i128(a.y) - b.y).abs(), (i128(a.z) - b.z).abs()))
}

// One way to pair a face's corners with a partner's.
pub data Fit { partner: Outer, pairs: List<(Point, Point)>, gap: i128 }

fn fits(own: Known, other: Known, limit: Int) -> List<Fit> {
  var found = List<Fit>()
  if own.face == other.face or (own.is_thin() and other.is_thin()) { return found }
  for start in 0..4 {
    if distance(own.ring[0], other.ring[start]) > limit { continue }
    for step in [1, 3] {
      pairs = [0, 1, 2, 3].map(n => (own.ring[n], other.ring[(start + step * n) % 4]))
      gap = pairs.map(((a, b)) => distance(a, b)).max() else panic("no corners")
      if gap <= limit { found.push(Fit { partner: other.face, pairs, gap }) }
    }
  }

  if found.is_empty() or cell_of(own.face) == cell_of(other.face) { return [] }
  if (clash(own, other) else clash(other, own)) is none { found } else { [] }
}

// Returns each cracked face's fits that have its least gap, in order of block and side.
pub fn cracks_in(mesh: Grid, tags: [Tag], limit: Int) -> Map<Outer, List<Fit>> {
  known = know_all(mesh, tags).filter(each => not is_collapsed(each.ring))
  sorted = known.map(each => each.ring.sorted())
  loose = known.filter(each => {
    corners = each.ring.sorted()
    each.marks.size <= 1 and sorted.count(other => other == corners) == 1
  })

  var closest = Map<Outer, List<Fit>>()
  for own in loose {
    all = loose.flat_map(other => fits(own, other, limit))
    if all.map(fit => fit.gap).min() is some(least) {
      closest[own.face] = all.filter(fit => fit.gap == least)
    }
  }

  closest
}

// Moves each point to the first point that it's linked to, directly or through others.
fn merged(mesh: Grid, links: [(Point, Point)]) -> Grid {
  var targets = Map<Point, Point>()
  for first in points_of(mesh) {
    var waiting: List<Point> = [first]
    while waiting.pop() is some(next) {
      if targets.has(next) { continue }
      targets[next] = first
      for (a, b) in links {
        if a == next or b == next { waiting.extend([a, b]) }
      }
    }
  }

  blocks = List.filled_by(mesh.blocks.size, n => {
    meshes.block(mesh.blocks[n].last, (i, j, k) => targets[position(mesh, n + 1, [i, j, k])])
  })

  Grid { blocks }
}

fn points_of(mesh: Grid) -> List<Point> {
  mesh.blocks.flat_map(block => {
    (numbers, count) = (block.coordinates, block.coordinates.size / 3)
    List.filled_by(count, n => point(numbers[n], numbers[count + n], numbers[2 * count + n]))
  })
}

// Names each edge that had a length, and whose dot product with its moved self isn't positive.
pub fn spoiled_edges(mesh: Grid, mended: Grid) -> List<Text> {
  var names = List<Text>()
  for block in 1..=mesh.blocks.size {
    last = mesh.blocks[block - 1].last
    indices = List.filled_by(last.i * last.j * last.k, n => {
      [n % last.i + 1, n / last.i % last.j + 1, n / last.i / last.j + 1]
    })

    for a in indices {
      for b in [[a[0] + 1, a[1], a[2]], [a[0], a[1] + 1, a[2]], [a[0], a[1], a[2] + 1]] {
        if not indices.has(b) or position(mesh, block, a) == position(mesh, block, b) { continue }
        u = vector(position(mesh, block, a), position(mesh, block, b))
        v = vector(position(mended, block, a), position(mended, block, b))
        if u[0].mul(v[0]).add(u[1].mul(v[1])).add(u[2].mul(v[2])).sign() <= 0 {
          names.push("block {block}'s edge from {a[0]} {a[1]} {a[2]} to {b[0]} {b[1]} {b[2]}")
        }
      }
    }
  }

  names
}

// A refusal holds some words of its reason.
pub type Outcome = welded(mended: Grid, points_moved: Int) | refused(Text)

pub fn weld(mesh: Grid, tags: [Tag], limit: Int) -> Outcome {
  cracked = cracks_in(mesh, tags, limit)
  if cracked.any((_, closest) => closest.size > 1) { return :refused("is tied") }

  mended = merged(mesh, cracked.values().flat_map(closest => closest[0].pairs))
  (from, to) = (points_of(mesh), points_of(mended))
  moves = List.filled_by(from.size, n => distance(from[n], to[n]))
  if moves.any(move => move > limit) { return :refused("would move") }

  (before, after) = (describe_all(mesh, tags), describe_all(mended, tags))
  for face, closest in cracked {
    partner = closest[0].partner
    if after[face] != "connected {partner.block} {side_names[partner.side]}" {
      return :refused("wouldn't be connected")
    }
  }

  for face, described in before {
    kind = described.cut(' ').0
    is_kept = kind is "connected" | "labeled" | "collapsed" and not cracked.has(face)
    if is_kept and not after[face].starts_with(kind) { return :refused("would change") }
  }

  if spoiled_edges(mesh, mended).first() is some(name) { return :refused(name) }
  for block in 1..=mesh.blocks.size {
    if after.all((face, described) => face.block != block or described == "collapsed") {
      return :refused("every outer face of block {block} would be collapsed")
    }
  }

  :welded(mended, moves.count(move => move > 0))
}
