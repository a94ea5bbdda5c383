// Reads the printed report back as a user would, and compares it face by face with a slow model.
// The model and the reading use none of the program's geometry.
import random
import ./cracks { Limit }
import ./grid { Grid, Point }
import ./labels
import ./meshes { Fold, as_plot3d, at, point }
import ./model { Outer, Range, Tag, corner_indices, position, side_names }

fn number(word: Str) -> Int { word.to_int() else panic("not a number") }

// Reads five words of a row: a block, a side and three ranges.
fn read_range(words: [Str]) -> Range {
  var from = [0; 3], to = [0; 3]
  for axis in 0..3 {
    ends = words[2 + axis].split(':').list()
    (from[axis], to[axis]) = (number(ends[0]), number(ends[1]))
  }

  side = side_names.find_where(name => name == words[1]) else panic("not a side")
  Range { block: number(words[0]), side, from, to }
}

fn follow(row: [Str], index: [Int; 3]) -> [Int; 3] {
  start = read_range(row[1..6]).from
  var image = read_range(row[7..12]).from
  for axis, word in row[12..] {
    image[Int(word[1] - 'i')] += (index[axis] - start[axis]) * if word[0] == '-' { -1 } else { 1 }
  }

  image
}

fn expect_true_connection(mesh: Grid, there: [Str], back: [Str]) {
  near = read_range(there[1..6])
  far = read_range(there[7..12])
  expect follow(there, near.to) == far.to
  expect back[1..3] == there[7..9]
  for face in near.faces() {
    for index in corner_indices(face) {
      expect position(mesh, near.block, index) == position(mesh, far.block, follow(there, index))
      expect follow(back, follow(there, index)) == index
    }
  }

  // A step out of one block is a step into the other.
  var outside = copy near.from, inside = copy far.from
  outside[near.side / 2] += if near.side % 2 == 0 { -1 } else { 1 }
  inside[far.side / 2] += if far.side % 2 == 0 { 1 } else { -1 }
  expect follow(there, outside) == inside
}

// A row's kind, followed by its note, or by its donor if it's connected. A gap is left out.
fn description(row: [Str]) -> Text {
  if row[0] == "cracked" { return "cracked {row[7..11].join(" ")}" }
  rest = if row[0] == "connected" { row[7..9] } else { row[7..] }
  "{row[0]} {rest.join(" ")}".trim()
}

fn is_fault(described: Str) -> Bool {
  ["unmatched", "multiply-claimed", "cracked"].any(kind => described.starts_with(kind))
}

// A connection is listed under the lower of its two sides, and the way back follows it.
fn expect_order(rows: [List<Str>]) {
  var places = List<(Int, Int, Int)>()
  for n, row in rows {
    kind = kinds_with_gap.find_where(word => word == row[0]) else panic("not a kind")
    range = read_range(row[1..6])
    if row[0] == "connected" and n % 2 == 1 {
      expect places[places.size - 1] <= (kind, range.block, range.side)
    } else {
      places.push((kind, range.block, range.side))
    }
  }

  expect places.is_sorted()
}

// Faces side by side are in one region if they have the same description, and the same mapping.
fn region_key(row: [Str]) -> Text {
  if row[0] != "connected" { return description(row) }
  "{description(row)} {row[12..].join(" ")} {follow(row, [0, 0, 0])}"
}

fn region_of(start: Outer, keys: Map<Outer, Text>) -> Set<Outer> {
  var region = Set.of([start]), waiting: List<Outer> = [start]
  while waiting.pop() is some(face) {
    for (axis, step) in [(0, -1), (0, 1), (1, -1), (1, 1), (2, -1), (2, 1)] {
      var next = copy face
      next.low[axis] += step
      if keys.get(next) == keys.get(start) and region.add(next) { waiting.push(next) }
    }
  }

  region
}

fn is_rectangle(faces: [Outer]) -> Bool {
  widths = [0, 1, 2].map(axis => Set.of(faces.map(face => face.low[axis])).size)
  widths[0] * widths[1] * widths[2] == faces.size
}

// A region that's a rectangle is one row, or two halves if it's folded onto itself.
fn expect_whole_rectangles(rows: [List<Str>]) {
  var keys = Map<Outer, Text>()
  for row in rows {
    for face in read_range(row[1..6]).faces() { keys[face] = region_key(row) }
  }

  for row in rows {
    faces = read_range(row[1..6]).faces()
    region = region_of(faces[0], keys)
    is_folded = row[0] == "connected" and region.has(read_range(row[7..12]).faces()[0])
    if is_rectangle(region.keys()) { expect faces.size * (1 + Int(is_folded)) == region.size }
  }
}

fn expect_agreement(mesh: Grid, tags: [Tag], limit: Limit? = none) -> Map<Outer, Text> {
  read = meshes.read_grid(as_plot3d(mesh))
  found = Survey(read, labels_for(read, tags), limit)
  printed = text(found)
  rows =
    printed.lines().map(line => line.words().list()).filter(row => (row.first() else "#") != "#")
  var kinds = Map<Outer, Text>()
  for n, row in rows {
    if row[0] == "connected" { expect_true_connection(mesh, row, rows[n ^ 1]) }
    faces = read_range(row[1..6]).faces()
    expect number(row[6]) == faces.size
    for face in faces {
      expect not kinds.has(face)
      kinds[face] = description(row)
    }
  }

  var expected = model.describe_all(mesh, tags)
  if limit is some(widest) {
    cracked = model.cracks_in(mesh, tags, widest)
    for face, fits in cracked {
      expected[face] =
        "cracked misses block {fits[0].partner.block} {side_names[fits[0].partner.side]}"
    }

    for row in rows.filter(row => row[0] == "cracked") {
      gaps = read_range(row[1..6]).faces().map(face => cracked[face][0].gap)
      expect row[11] == "by" and gaps.max() == i128(number(row[12]))
    }
  }

  expect kinds == expected
  expect_order(rows)
  expect_whole_rectangles(rows)
  expect found.has_faults() == kinds.any((_, kind) => is_fault(kind))
  listed = if limit is none { all_kinds } else { kinds_with_gap }
  counts = listed.map(kind => "{kinds.count((_, each) => each.starts_with(kind))} {kind}")
  expect printed.ends_with("# {kinds.size} outer faces: {counts.join(", ")}\n")
  kinds
}

const all_kinds: List<Text> = ["connected", "labeled", "collapsed", "unmatched", "multiply-claimed"]
const kinds_with_gap: List<Text> = all_kinds + ["cracked"]
const clash_notes: List<Text> = ["overlaps", "at a flat cell"]

fn labels_for(mesh: Grid, tags: [Tag]) -> labels.Labels {
  labels.parse(tags.map(tag => label_line(mesh, tag)).join("\n"), mesh)
}

fn label_line(mesh: Grid, tag: Tag) -> Text {
  Range { block, side, from, to } = tag.range
  var line = "{tag.name} {block} {side_names[side]}"
  if not model.sides(mesh).has(tag.range) {
    for axis in 0..3 { line.add(" {from[axis]}:{to[axis]}") }
  }

  if tag.is_thin { line + " thin" } else { line }
}

// Ways to distort a small space, so that blocks in it meet themselves, are squeezed flat or have
// faces whose edges cross.
type Warp = straight | wrapped | folded | pinched | scrambled | crossed

fn warped(warp: Warp, x: Int, y: Int, z: Int) -> Point {
  match warp {
    :straight => point(x, y, z)
    :wrapped => point(x % 3, y, z)
    :folded => point(if y == 0 { (x - 2).abs() } else { x }, y, z)
    :pinched => point(x * y, y, z)
    :scrambled => point((x * y + z) % 2, (y + x * z) % 2, (x + y) % 2)
    :crossed => point(x % 2, if x >= 2 and z % 2 == 1 { y ^ 1 } else { y }, z)
  }
}

// Anything from one face to the whole side, with each range in either order.
fn random_part(edit rng: random.Rng, side: Range) -> Range {
  if rng.chance(0.15) { return side }
  var part = copy side
  for axis in 0..3 {
    if axis == side.side / 2 { continue }
    low = rng.between(1, side.to[axis] - 1)
    high = rng.between(low + 1, side.to[axis])
    (part.from[axis], part.to[axis]) = if rng.chance(0.5) { (low, high) } else { (high, low) }
  }

  part
}

fn random_case(warp: Warp, seed: Int) -> (Grid, List<Tag>) {
  var rng = random.new(seed)
  turns = meshes.all_transforms()
  var top = 0
  blocks = List.filled_by(rng.between(1, 4), _ => {
    // Blocks that are placed at random mostly overlap, so some are stacked to make true joins.
    (x, y, z) = (rng.below(3), rng.below(2), if rng.chance(0.5) { top } else { rng.below(2) })
    last = at(rng.between(2, 5), rng.between(2, 3), rng.between(2, 3))
    top = z + last.k - 1
    plain = meshes.block(last, (i, j, k) => warped(warp, x + i - 1, y + j - 1, z + k - 1))
    meshes.turned(plain, turns[rng.below(48)])
  })

  mesh = Grid { blocks }
  sides = model.sides(mesh)
  tags = List.filled_by(rng.below(3) * sides.size * 2 / 3, _ => Tag {
    range: random_part(edit rng, sides[rng.below(sides.size)]),
    name: if rng.chance(0.8) { "wall" } else { "inlet" },
    is_thin: rng.chance(0.7),
  })

  (mesh, tags)
}

test "the report agrees with the model" (warp: Warp, seed: Int) {
  set_time_limit(120s)
  (mesh, tags) = random_case(warp, seed)
  _ = expect_agreement(mesh, tags)
}

// Spreads a mesh out until its coordinates fill 64 bits, or differ only in their high bits. Then it
// moves a few of them by 1, which a float or a narrower number would overlook.
fn magnified(mesh: Grid, seed: Int) -> Grid {
  var rng = random.new(seed), large = copy mesh
  highest = mesh.blocks.flat_map(block => block.coordinates).max() else panic("no points")
  widest = ((i128(1) << 64) - 3) / max(highest, 1)
  step = [widest, 1 << 32, 1 << 58][rng.below(3)]
  for edit block in large.blocks {
    for edit n in block.coordinates { n = Int(step * n + Int.min_value() + 1) }
    for _ in 0..rng.below(4) {
      at_random = rng.below(block.coordinates.size)
      edit n = block.coordinates[at_random]
      n += if n > 0 { -1 } else { 1 }
    }
  }

  large
}

test "the report agrees with the model on huge coordinates" (warp: Warp, seed: Int) {
  set_time_limit(120s)
  (mesh, tags) = random_case(warp, seed)
  _ = expect_agreement(magnified(mesh, seed), tags)
}

test "the random meshes have every kind of face, and every note" {
  var seen = List<Text>()
  for warp in Warp.all {
    for seed in 0..16 {
      (mesh, tags) = random_case(warp, seed)
      seen.append(expect_agreement(mesh, tags).values())
    }
  }

  for kind in all_kinds { expect seen.count(each => each.starts_with(kind)) >= 100 }
  for words in ["its edges", "1 other", "others", "labeled both", "without thin", "across"] {
    expect (words, seen.any(each => each.contains(words))) == (words, true)
  }

  for words in clash_notes { expect seen.count(each => each.contains(words)) >= 20 }
}

// Spreads a mesh out by `step`, and then moves some of its coordinates by up to 2.
fn roughened(mesh: Grid, step: i128, seed: Int) -> Grid {
  var rng = random.new(seed), rough = copy mesh
  share = [0.01, 0.05, 0.5][rng.below(3)]
  for edit block in rough.blocks {
    for edit n in block.coordinates {
      n = Int(step * n + Int.min_value() + if rng.chance(share) { rng.below(3) } else { 0 })
    }
  }

  rough
}

// A mesh with cracks, whose cells may fill 64 bits, and a limit that may be as large as they are.
fn cracked_case(warp: Warp, seed: Int) -> (Grid, List<Tag>, Limit) {
  var rng = random.new(~seed)
  (mesh, tags) = random_case(warp, seed)
  highest = mesh.blocks.flat_map(block => block.coordinates).max() else panic("no points")
  step = [3, 10, ((i128(1) << 64) - 3) / max(highest, 2)][rng.below(3)]
  (roughened(mesh, step, seed), tags, [1, 2, 2, 2, Int(step)][rng.below(5)])
}

test "cracks agree with the model, and change no connection" (warp: Warp, seed: Int) {
  set_time_limit(120s)
  (mesh, tags, limit) = cracked_case(warp, seed)
  _ = expect_agreement(mesh, tags, limit)

  labeling = labels_for(mesh, tags)
  expect Survey(mesh, labeling, limit).connections == Survey(mesh, labeling).connections
}

test "the random meshes have cracks between blocks, within a side, and with ties" {
  var between = 0, within = 0, tied = 0
  for warp in Warp.all {
    for seed in 0..16 {
      (mesh, tags, limit) = cracked_case(warp, seed)
      _ = expect_agreement(mesh, tags, limit)
      for face, fits in model.cracks_in(mesh, tags, limit) {
        partner = fits[0].partner
        between += Int(partner.block != face.block)
        within += Int((partner.block, partner.side) == (face.block, face.side))
        tied += Int(
          fits.any(fit => fit.partner.block == partner.block and fit.partner.side != partner.side)
        )
      }
    }
  }

  expect between >= 100 and within >= 10 and tied >= 10
}

fn expect_same_weld(mesh: Grid, tags: [Tag], limit: Limit) -> model.Outcome {
  expected = model.weld(mesh, tags, limit)
  labeling = labels_for(mesh, tags)
  moved = welding.weld(mesh, labeling, limit) catch e {
    expect expected is :refused(words) and reason(e).contains(words)
    return expected
  }

  expect expected == :welded(moved.mesh, moved.point_count)
  expected
}

// Up to eight blocks around one point, which were rounded separately and are turned in any way.
fn rounded_lattice(seed: Int) -> (Grid, List<Tag>, Limit) {
  var rng = random.new(~seed)
  turns = meshes.all_transforms()
  blocks = List.filled_by(rng.between(2, 8), n => {
    (x, y, z) = (n % 2, n / 2 % 2 * 2, n / 4)
    meshes.turned(meshes.box(point(x, y, z), point(x + 1, y + 2, z + 1)), turns[rng.below(48)])
  })

  // A block that's shrunk to that point has faces that a weld may open or collapse.
  speck = meshes.block(at(2, 2, 2), (_, _, _) => point(1, 2, 1))
  mesh = Grid { blocks: if rng.chance(0.5) { blocks + [speck] } else { blocks } }
  speck_sides = model.sides(mesh).filter(side => side.block > blocks.size)
  tags = speck_sides.map(range => Tag { range, name: "wall", is_thin: true })
  (roughened(mesh, [10, (1 << 62) - 1][rng.below(2)], seed), tags, rng.between(1, 2))
}

// Two blocks that nearly meet, and are turned in any way. Behind the crack, one of them has a layer
// of cells that's about as thin as the crack is wide. The other cells may fill 64 bits.
fn thin_layer(seed: Int) -> (Grid, List<Tag>, Limit) {
  var rng = random.new(seed)
  step = [10, Int.max_value() - 2][rng.below(2)]
  var blocks = [[-step, -5, 0], [0, rng.between(1, 3), step]].map(x => {
    plain = meshes.block(at(3, 3, 3), (i, j, k) => {
      miss = List.filled_by(3, _ => if rng.chance(0.1) { rng.below(3) } else { 0 })
      point(x[i - 1] + miss[0], step * (j - 2) + miss[1], step * (k - 2) + miss[2])
    })

    meshes.turned(plain, meshes.all_transforms()[rng.below(48)])
  })

  rng.shuffle(edit blocks)
  (Grid { blocks }, [], 2)
}

test "a weld agrees with the model" (warp: Warp, seed: Int) {
  set_time_limit(120s)
  for (mesh, tags, limit) in [cracked_case(warp, seed), rounded_lattice(seed), thin_layer(seed)] {
    _ = expect_same_weld(mesh, tags, limit)
  }
}

test "the random meshes are welded, and refused for every reason" {
  set_time_limit(120s)
  var seen = List<model.Outcome>()
  for seed in 0..60 {
    for (mesh, tags, limit) in Warp.all.map(warp => cracked_case(warp, seed))
        + [rounded_lattice(seed), thin_layer(seed)] {
      seen.push(expect_same_weld(mesh, tags, limit))
    }
  }

  expect seen.count(outcome => outcome is :welded(_, count) and count > 0) >= 30
  for words in ["is tied", "would move", "wouldn't be connected", "would change", "edge", "every"] {
    is_seen = seen.any(outcome => outcome is :refused(given) and given.contains(words))
    expect (words, is_seen) == (words, true)
  }
}

// Two cells of any shape that share a face, which may be a thin wall, and are turned in any way.
fn random_pair(seed: Int) -> (Grid, List<Tag>) {
  var rng = random.new(seed)
  turns = meshes.all_transforms()
  both = meshes.block(at(3, 2, 2), (_, _, _) => point(rng.below(3), rng.below(3), rng.below(3)))
  cells = [0, 1].map(n => meshes.block(at(2, 2, 2), (i, j, k) => both.point(at(i + n, j, k))))
  mesh = Grid { blocks: cells.map(cell => meshes.turned(cell, turns[rng.below(48)])) }
  if rng.chance(0.5) { return (mesh, []) }
  (mesh, model.sides(mesh).map(range => Tag { range, name: "wall", is_thin: true }))
}

test "two cells of any shape and size agree with the model" (seed: Int) {
  set_time_limit(120s)
  (mesh, tags) = random_pair(seed)
  _ = expect_agreement(mesh, tags)
  _ = expect_agreement(magnified(mesh, seed), tags)
}

test "an O-grid and a C-grid agree with the model, however they're turned" {
  block =
    meshes.turned(each(meshes.o_grid(), meshes.c_grid()), meshes.all_transforms()[each(0..48)])
  _ = expect_agreement(Grid { blocks: [block] }, [])
}

fn expect_no_clash(mesh: Grid) {
  for _, kind in expect_agreement(mesh, []) {
    expect not clash_notes.any(words => kind.contains(words))
  }
}

// A slab whose kmin has two rectangles of points, both 3 by 4, that are made to coincide. The
// second's cells hang below them, unless they're to overlap the first's.
fn seamed(
  start: [Int; 2],
  is_swapped: Bool,
  flips_i: Bool,
  flips_j: Bool,
  overlaps: Bool = false,
) -> Grid {
  slab = meshes.block(at(9, 9, 2), (i, j, k) => {
    (u, v) = if is_swapped { (j - start[1], i - start[0]) } else { (i - start[0], j - start[1]) }
    if (k == 1 or not overlaps) and 0 <= u <= 2 and 0 <= v <= 3 {
      point(if flips_i { 3 - u } else { 1 + u }, if flips_j { 5 - v } else { 2 + v }, 3 - 2 * k)
    } else {
      point(i, j, k)
    }
  })

  Grid { blocks: [slab] }
}

test "two rectangles of one side join in one patch, wherever they are and however they meet" {
  start = each([5, 1], [5, 2], [6, 3], [5, 6], [1, 6], [2, 6], [3, 6], [4, 3], [4, 4])
  (is_swapped, flips_i, flips_j) = (each(false, true), each(false, true), each(false, true))
  expect_no_clash(seamed(start, is_swapped, flips_i, flips_j))
  _ = expect_agreement(seamed(start, is_swapped, flips_i, flips_j, overlaps: true), [])
}

test "a folded rectangle is cut in two, whatever its size, its place and its fold" {
  low = (each(1, 2), each(1, 2))
  high = (low.0 + each(1..=4), low.1 + each(1..=4))
  fold = each(Fold.all)
  expect_no_clash(Grid { blocks: [meshes.folded(fold, low, high)] })
  _ = expect_agreement(Grid { blocks: [meshes.folded(fold, low, high, overlaps: true)] }, [])
}
