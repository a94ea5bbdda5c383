// Compares the printed report, face by face, with the slow model.
import ./cracks { Limit }
import ./grid { Grid }
import ./meshes { Fold, as_plot3d, seamed }
import ./model { Outer, Range, Tag, corner_indices, position, side_names }
import ./random_meshes { Warp, cracked_case, labels_for, magnified, random_case, random_pair }
import ./report_reader { description, follow, number, read_range, read_rows }

const all_kinds: List<Text> = ["connected", "labeled", "collapsed", "unmatched", "multiply-claimed"]
const kinds_with_gap: List<Text> = all_kinds + ["cracked"]
const clash_notes: List<Text> = ["overlaps", "at a flat cell"]

fn is_fault(described: Str) -> Bool {
  ["unmatched", "multiply-claimed", "cracked"].any(kind => described.starts_with(kind))
}

fn expect_true_connection(mesh: Grid, there: [Str], back: [Str]) {
  near = read_range(there[1..6])
  far = read_range(there[7..12])
  expect follow(there, near.to) == far.to
  expect back[1..3] == there[7..9]
  for face in near.faces() {
    for index in corner_indices(face) {
      expect position(mesh, near.block, index) == position(mesh, far.block, follow(there, index))
      expect follow(back, follow(there, index)) == index
    }
  }

  // A step out of one block is a step into the other.
  var outside = copy near.from, inside = copy far.from
  outside[near.side / 2] += if near.side % 2 == 0 { -1 } else { 1 }
  inside[far.side / 2] += if far.side % 2 == 0 { 1 } else { -1 }
  expect follow(there, outside) == inside
}

// A connection is listed under the lower of its two sides, and the way back follows it.
fn expect_order(rows: [List<Str>]) {
  var places = List<(Int, Int, Int)>()
  for n, row in rows {
    kind = kinds_with_gap.find_where(word => word == row[0]) else panic("not a kind")
    range = read_range(row[1..6])
    if row[0] == "connected" and n % 2 == 1 {
      expect places[places.size - 1] <= (kind, range.block, range.side)
    } else {
      places.push((kind, range.block, range.side))
    }
  }

  expect places.is_sorted()
}

// Faces side by side are in one region if they have the same description, and the same mapping.
fn region_key(row: [Str]) -> Text {
  if row[0] != "connected" { return description(row) }
  "{description(row)} {row[12..].join(" ")} {follow(row, [0, 0, 0])}"
}

fn region_of(start: Outer, keys: Map<Outer, Text>) -> Set<Outer> {
  var region = Set.of([start]), waiting: List<Outer> = [start]
  while waiting.pop() is some(face) {
    for (axis, step) in [(0, -1), (0, 1), (1, -1), (1, 1), (2, -1), (2, 1)] {
      var next = copy face
      next.low[axis] += step
      if keys.get(next) == keys.get(start) and region.add(next) { waiting.push(next) }
    }
  }

  region
}

fn is_rectangle(faces: [Outer]) -> Bool {
  widths = [0, 1, 2].map(axis => Set.of(faces.map(face => face.low[axis])).size)
  widths[0] * widths[1] * widths[2] == faces.size
}

// A region that's a rectangle is one row, or two halves if it's folded onto itself.
fn expect_whole_rectangles(rows: [List<Str>]) {
  var keys = Map<Outer, Text>()
  for row in rows {
    for face in read_range(row[1..6]).faces() { keys[face] = region_key(row) }
  }

  for row in rows {
    faces = read_range(row[1..6]).faces()
    region = region_of(faces[0], keys)
    is_folded = row[0] == "connected" and region.has(read_range(row[7..12]).faces()[0])
    if is_rectangle(region.keys()) { expect faces.size * (1 + Int(is_folded)) == region.size }
  }
}

fn expect_agreement(mesh: Grid, tags: [Tag], limit: Limit? = none) -> Map<Outer, Text> {
  read = meshes.read_grid(as_plot3d(mesh))
  found = Survey(read, labels_for(read, tags), limit)
  printed = text(found)
  rows = read_rows(printed)
  var kinds = Map<Outer, Text>()
  for n, row in rows {
    if row[0] == "connected" { expect_true_connection(mesh, row, rows[n ^ 1]) }
    faces = read_range(row[1..6]).faces()
    expect number(row[6]) == faces.size
    for face in faces {
      expect not kinds.has(face)
      kinds[face] = description(row)
    }
  }

  var expected = model.describe_all(mesh, tags)
  if limit is some(widest) {
    cracked = model.cracks_in(mesh, tags, widest)
    for face, fits in cracked {
      expected[face] =
        "cracked misses block {fits[0].partner.block} {side_names[fits[0].partner.side]}"
    }

    for row in rows.filter(row => row[0] == "cracked") {
      gaps = read_range(row[1..6]).faces().map(face => cracked[face][0].gap)
      expect row[11] == "by" and gaps.max() == i128(number(row[12]))
    }
  }

  expect kinds == expected
  expect_order(rows)
  expect_whole_rectangles(rows)
  expect found.has_faults() == kinds.any((_, kind) => is_fault(kind))
  listed = if limit is none { all_kinds } else { kinds_with_gap }
  counts = listed.map(kind => "{kinds.count((_, each) => each.starts_with(kind))} {kind}")
  expect printed.ends_with("# {kinds.size} outer faces: {counts.join(", ")}\n")
  kinds
}

test "the report agrees with the model" (warp: Warp, seed: Int) {
  set_time_limit(120s)
  (mesh, tags) = random_case(warp, seed)
  _ = expect_agreement(mesh, tags)
}

test "the report agrees with the model on huge coordinates" (warp: Warp, seed: Int) {
  set_time_limit(120s)
  (mesh, tags) = random_case(warp, seed)
  _ = expect_agreement(magnified(mesh, seed), tags)
}

test "the random meshes have every kind of face, and every note" {
  var seen = List<Text>()
  for warp in Warp.all {
    for seed in 0..16 {
      (mesh, tags) = random_case(warp, seed)
      seen.append(expect_agreement(mesh, tags).values())
    }
  }

  for kind in all_kinds { expect seen.count(each => each.starts_with(kind)) >= 100 }
  for words in ["its edges", "1 other", "others", "labeled both", "without thin", "across"] {
    expect (words, seen.any(each => each.contains(words))) == (words, true)
  }

  for words in clash_notes { expect seen.count(each => each.contains(words)) >= 20 }
}

test "cracks agree with the model, and change no connection" (warp: Warp, seed: Int) {
  set_time_limit(120s)
  (mesh, tags, limit) = cracked_case(warp, seed)
  _ = expect_agreement(mesh, tags, limit)

  labeling = labels_for(mesh, tags)
  expect Survey(mesh, labeling, limit).connections == Survey(mesh, labeling).connections
}

test "the random meshes have cracks between blocks, within a side, and with ties" {
  var between = 0, within = 0, tied = 0
  for warp in Warp.all {
    for seed in 0..16 {
      (mesh, tags, limit) = cracked_case(warp, seed)
      _ = expect_agreement(mesh, tags, limit)
      for face, fits in model.cracks_in(mesh, tags, limit) {
        partner = fits[0].partner
        between += Int(partner.block != face.block)
        within += Int((partner.block, partner.side) == (face.block, face.side))
        tied += Int(
          fits.any(fit => fit.partner.block == partner.block and fit.partner.side != partner.side)
        )
      }
    }
  }

  expect between >= 100 and within >= 10 and tied >= 10
}

test "two cells of any shape and size agree with the model" (seed: Int) {
  set_time_limit(120s)
  (mesh, tags) = random_pair(seed)
  _ = expect_agreement(mesh, tags)
  _ = expect_agreement(magnified(mesh, seed), tags)
}

test "an O-grid and a C-grid agree with the model, however they're turned" {
  block =
    meshes.turned(each(meshes.o_grid(), meshes.c_grid()), meshes.all_transforms()[each(0..48)])
  _ = expect_agreement(Grid { blocks: [block] }, [])
}

fn expect_no_clash(mesh: Grid) {
  for _, kind in expect_agreement(mesh, []) {
    expect not clash_notes.any(words => kind.contains(words))
  }
}

test "two rectangles of one side join in one patch, wherever they are and however they meet" {
  start = each([5, 1], [5, 2], [6, 3], [5, 6], [1, 6], [2, 6], [3, 6], [4, 3], [4, 4])
  (is_swapped, flips_i, flips_j) = (each(false, true), each(false, true), each(false, true))
  expect_no_clash(seamed(start, is_swapped, flips_i, flips_j))
  _ = expect_agreement(seamed(start, is_swapped, flips_i, flips_j, overlaps: true), [])
}

test "a folded rectangle is cut in two, whatever its size, its place and its fold" {
  low = (each(1, 2), each(1, 2))
  high = (low.0 + each(1..=4), low.1 + each(1..=4))
  fold = each(Fold.all)
  expect_no_clash(Grid { blocks: [meshes.folded(fold, low, high)] })
  _ = expect_agreement(Grid { blocks: [meshes.folded(fold, low, high, overlaps: true)] }, [])
}
