// Reads the printed report back as a user would, and compares it face by face with a slow model.
// The model and the reading use none of the program's geometry.
import random
import ./grid { Block, Grid, Point }
import ./labels
import ./meshes { as_plot3d, at, point }

const side_names: List<Text> = ["imin", "imax", "jmin", "jmax", "kmin", "kmax"]

// A side is a position in `side_names`, so its normal axis is `side / 2`.
data Outer { block: Int, side: Int, low: [Int; 3] }

data Tag { face: Outer, name: Text, is_thin: Bool }

fn position(mesh: Grid, block: Int, index: [Int; 3]) -> Point {
  Block { last, coordinates } = mesh.blocks[block - 1]
  count = last.i * last.j * last.k
  n = index[0] - 1 + last.i * (index[1] - 1) + last.i * last.j * (index[2] - 1)
  point(coordinates[n], coordinates[count + n], coordinates[2 * count + n])
}

fn faces_between(block: Int, side: Int, low: [Int; 3], high: [Int; 3]) -> List<Outer> {
  var faces = List<Outer>(), end = high
  end[side / 2] += 1
  for i in low[0]..end[0] {
    for j in low[1]..end[1] {
      for k in low[2]..end[2] { faces.push(Outer { block, side, low: [i, j, k] }) }
    }
  }

  faces
}

fn outer_faces(mesh: Grid) -> List<Outer> {
  var faces = List<Outer>()
  for n, block in mesh.blocks {
    for side in 0..6 {
      var low = [1, 1, 1], high = [block.last.i, block.last.j, block.last.k]
      if side % 2 == 0 { high[side / 2] = 1 } else { low[side / 2] = high[side / 2] }
      faces.append(faces_between(n + 1, side, low, high))
    }
  }

  faces
}

fn corner_indices(face: Outer) -> List<[Int; 3]> {
  [(0, 0), (1, 0), (1, 1), (0, 1)].map(((u, v)) => {
    var index = face.low
    index[(face.side / 2 + 1) % 3] += u
    index[(face.side / 2 + 2) % 3] += v
    index
  })
}

fn is_flat(ring: [Point]) -> Bool {
  ring[0] == ring[2] or ring[1] == ring[3] or [0, 1, 2, 3].all(n => {
    (a, b, c) = (ring[n], ring[(n + 1) % 4], ring[(n + 2) % 4])
    u = [b.x - a.x, b.y - a.y, b.z - a.z]
    v = [c.x - a.x, c.y - a.y, c.z - a.z]
    [0, 1, 2].all(m => u[m] * v[(m + 1) % 3] == v[m] * u[(m + 1) % 3])
  })
}

fn is_same_ring(a: [Point], b: [Point]) -> Bool {
  places = [0, 1, 2, 3]
  places.any(start => [1, 3].any(step => places.all(n => a[n] == b[(start + step * n) % 4])))
}

fn model(mesh: Grid, tags: [Tag]) -> Map<Outer, Text> {
  faces = outer_faces(mesh)
  rings = faces.map(face => corner_indices(face).map(index => position(mesh, face.block, index)))
  sorted = rings.map(ring => ring.sorted())
  marks = faces.map(face => {
    Set.of(tags.filter(tag => tag.face == face).map(tag => (tag.name, tag.is_thin))).keys()
  })

  var kinds = Map<Outer, Text>()
  for n, face in faces {
    var others = List<Int>()
    for m in 0..faces.size {
      if m != n and sorted[m] == sorted[n] and not is_flat(rings[m]) { others.push(m) }
    }

    sharers = others + [n]
    kinds[face] = if is_flat(rings[n]) {
      "collapsed"
    } else if others.size <= 1 and sharers.all(m => marks[m].is_empty()) {
      if others.any(m => is_same_ring(rings[n], rings[m])) { "connected" } else { "unmatched" }
    } else if others.size <= 1
        and sharers.all(m => marks[m].size == 1 and (others.is_empty() or marks[m][0].1)) {
      "labeled {marks[n][0].0}"
    } else {
      "multiply-claimed"
    }
  }

  kinds
}

// Five words of a row: a block, a side and three ranges.
data Range { block: Int, side: Int, from: [Int; 3], to: [Int; 3] }

fn number(word: Str) -> Int { word.to_int() else panic("not a number") }

fn read_range(words: [Str]) -> Range {
  var from = [0; 3], to = [0; 3]
  for axis in 0..3 {
    ends = words[2 + axis].split(':').list()
    (from[axis], to[axis]) = (number(ends[0]), number(ends[1]))
  }

  side = side_names.find_where(name => name == words[1]) else panic("not a side")
  Range { block: number(words[0]), side, from, to }
}

fn follow(row: [Str], index: [Int; 3]) -> [Int; 3] {
  start = read_range(row[1..6]).from
  var image = read_range(row[7..12]).from
  for axis, word in row[12..] {
    image[Int(word[1] - 'i')] += (index[axis] - start[axis]) * if word[0] == '-' { -1 } else { 1 }
  }

  image
}

fn expect_true_connection(mesh: Grid, there: [Str], back: [Str]) {
  near = read_range(there[1..6])
  far = read_range(there[7..12])
  expect follow(there, near.to) == far.to
  expect back[1..3] == there[7..9]
  for face in faces_between(near.block, near.side, near.from, near.to) {
    for index in corner_indices(face) {
      expect position(mesh, near.block, index) == position(mesh, far.block, follow(there, index))
      expect follow(back, follow(there, index)) == index
    }
  }

  // A step out of one block is a step into the other.
  var outside = copy near.from, inside = copy far.from
  outside[near.side / 2] += if near.side % 2 == 0 { -1 } else { 1 }
  inside[far.side / 2] += if far.side % 2 == 0 { 1 } else { -1 }
  expect follow(there, outside) == inside
}

fn expect_agreement(mesh: Grid, tags: [Tag]) -> Map<Outer, Text> {
  read = meshes.read_grid(as_plot3d(mesh))
  found = Survey(read, labels.parse(tags.map(label_line).join("\n"), read))
  printed = text(found)
  rows =
    printed.lines().map(line => line.words().list()).filter(row => (row.first() else "#") != "#")
  var kinds = Map<Outer, Text>()
  for n, row in rows {
    if row[0] == "connected" { expect_true_connection(mesh, row, rows[n ^ 1]) }
    range = read_range(row[1..6])
    faces = faces_between(range.block, range.side, range.from, range.to)
    expect number(row[6]) == faces.size
    for face in faces {
      expect not kinds.has(face)
      kinds[face] = if row[0] == "labeled" { "labeled {row[7]}" } else { "{row[0]}" }
    }
  }

  expect kinds == model(mesh, tags)
  expect found.has_faults() == kinds.any((_, kind) => kind is "unmatched" | "multiply-claimed")
  counts = all_kinds.map(kind => "{kinds.count((_, each) => each.starts_with(kind))} {kind}")
  expect printed.ends_with("# {kinds.size} outer faces: {counts.join(", ")}\n")
  kinds
}

const all_kinds: List<Text> = ["connected", "labeled", "collapsed", "unmatched", "multiply-claimed"]

fn label_line(tag: Tag) -> Text {
  corners = corner_indices(tag.face)
  ranges = [0, 1, 2].map(axis => "{corners[0][axis]}:{corners[2][axis]}").join(" ")
  "{tag.name} {tag.face.block} {side_names[tag.face.side]} {ranges}{if tag.is_thin { " thin" } else { "" }}"
}

// Ways to distort a small space, so that blocks in it meet themselves or are squeezed flat.
type Warp = straight | wrapped | folded | pinched | scrambled

fn warped(warp: Warp, x: Int, y: Int, z: Int) -> Point {
  match warp {
    :straight => point(x, y, z)
    :wrapped => point(x % 3, y, z)
    :folded => point(if y == 0 { (x - 2).abs() } else { x }, y, z)
    :pinched => point(x * y, y, z)
    :scrambled => point((x * y + z) % 2, (y + x * z) % 2, (x + y) % 2)
  }
}

fn random_case(warp: Warp, seed: Int) -> (Grid, List<Tag>) {
  var rng = random.new(seed)
  turns = meshes.all_transforms()
  blocks = List.filled_by(rng.between(1, 4), _ => {
    (x, y, z) = (rng.below(3), rng.below(2), rng.below(2))
    last = at(rng.between(2, 5), rng.between(2, 3), rng.between(2, 3))
    plain = meshes.block(last, (i, j, k) => warped(warp, x + i - 1, y + j - 1, z + k - 1))
    meshes.turned(plain, turns[rng.below(48)])
  })

  mesh = Grid { blocks }
  faces = outer_faces(mesh)
  tags = List.filled_by(rng.below(3) * faces.size / 3, _ => Tag {
    face: faces[rng.below(faces.size)],
    name: if rng.chance(0.8) { "wall" } else { "inlet" },
    is_thin: rng.chance(0.7),
  })

  (mesh, tags)
}

test "the report agrees with the model" (warp: Warp, seed: Int) {
  set_time_limit(120s)
  (mesh, tags) = random_case(warp, seed)
  _ = expect_agreement(mesh, tags)
}

test "the random meshes have every kind of face" {
  var seen = List<Text>()
  for warp in Warp.all {
    for seed in 0..8 {
      (mesh, tags) = random_case(warp, seed)
      seen.append(expect_agreement(mesh, tags).values())
    }
  }

  for kind in all_kinds { expect seen.count(each => each.starts_with(kind)) >= 100 }
}

test "an O-grid and a C-grid agree with the model, however they're turned" {
  block =
    meshes.turned(each(meshes.o_grid(), meshes.c_grid()), meshes.all_transforms()[each(0..48)])
  _ = expect_agreement(Grid { blocks: [block] }, [])
}
