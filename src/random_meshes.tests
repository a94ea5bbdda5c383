// Random meshes and their labels, on which the program is compared with the slow model.
import random
import ./cracks { Limit }
import ./grid { Grid, Point }
import ./labels
import ./meshes { at, point }
import ./model { Range, Tag, side_names }

// Ways to distort a small space, so that blocks in it meet themselves, are squeezed flat or have
// faces whose edges cross.
pub type Warp = straight | wrapped | folded | pinched | scrambled | crossed

fn warped(warp: Warp, x: Int, y: Int, z: Int) -> Point {
  match warp {
    :straight => point(x, y, z)
    :wrapped => point(x % 3, y, z)
    :folded => point(if y == 0 { (x - 2).abs() } else { x }, y, z)
    :pinched => point(x * y, y, z)
    :scrambled => point((x * y + z) % 2, (y + x * z) % 2, (x + y) % 2)
    :crossed => point(x % 2, if x >= 2 and z % 2 == 1 { y ^ 1 } else { y }, z)
  }
}

// Anything from one face to the whole side, with each range in either order.
fn random_part(edit rng: random.Rng, side: Range) -> Range {
  if rng.chance(0.15) { return side }
  var part = copy side
  for axis in 0..3 {
    if axis == side.side / 2 { continue }
    low = rng.between(1, side.to[axis] - 1)
    high = rng.between(low + 1, side.to[axis])
    (part.from[axis], part.to[axis]) = if rng.chance(0.5) { (low, high) } else { (high, low) }
  }

  part
}

pub fn random_case(warp: Warp, seed: Int) -> (Grid, List<Tag>) {
  var rng = random.new(seed)
  turns = meshes.all_transforms()
  var top = 0
  blocks = List.filled_by(rng.between(1, 4), _ => {
    // Blocks that are placed at random mostly overlap, so some are stacked to make true joins.
    (x, y, z) = (rng.below(3), rng.below(2), if rng.chance(0.5) { top } else { rng.below(2) })
    last = at(rng.between(2, 5), rng.between(2, 3), rng.between(2, 3))
    top = z + last.k - 1
    plain = meshes.block(last, (i, j, k) => warped(warp, x + i - 1, y + j - 1, z + k - 1))
    meshes.turned(plain, turns[rng.below(48)])
  })

  mesh = Grid { blocks }
  sides = model.sides(mesh)
  tags = List.filled_by(rng.below(3) * sides.size * 2 / 3, _ => Tag {
    range: random_part(edit rng, sides[rng.below(sides.size)]),
    name: if rng.chance(0.8) { "wall" } else { "inlet" },
    is_thin: rng.chance(0.7),
  })

  (mesh, tags)
}

// Two cells of any shape that share a face, which may be a thin wall, and are turned in any way.
pub fn random_pair(seed: Int) -> (Grid, List<Tag>) {
  var rng = random.new(seed)
  turns = meshes.all_transforms()
  both = meshes.block(at(3, 2, 2), (_, _, _) => point(rng.below(3), rng.below(3), rng.below(3)))
  cells = [0, 1].map(n => meshes.block(at(2, 2, 2), (i, j, k) => both.point(at(i + n, j, k))))
  mesh = Grid { blocks: cells.map(cell => meshes.turned(cell, turns[rng.below(48)])) }
  if rng.chance(0.5) { return (mesh, []) }
  (mesh, model.sides(mesh).map(range => Tag { range, name: "wall", is_thin: true }))
}

// Spreads a mesh out until its coordinates fill 64 bits, or differ only in their high bits. Then it
// moves a few of them by 1, which a float or a narrower number would overlook.
pub fn magnified(mesh: Grid, seed: Int) -> Grid {
  var rng = random.new(seed), large = copy mesh
  highest = mesh.blocks.flat_map(block => block.coordinates).max() else panic("no points")
  widest = ((i128(1) << 64) - 3) / max(highest, 1)
  step = [widest, 1 << 32, 1 << 58][rng.below(3)]
  for edit block in large.blocks {
    for edit n in block.coordinates { n = Int(step * n + Int.min_value() + 1) }
    for _ in 0..rng.below(4) {
      at_random = rng.below(block.coordinates.size)
      edit n = block.coordinates[at_random]
      n += if n > 0 { -1 } else { 1 }
    }
  }

  large
}

// Spreads a mesh out by `step`, and then moves some of its coordinates by up to 2.
fn roughened(mesh: Grid, step: i128, seed: Int) -> Grid {
  var rng = random.new(seed), rough = copy mesh
  share = [0.01, 0.05, 0.5][rng.below(3)]
  for edit block in rough.blocks {
    for edit n in block.coordinates {
      n = Int(step * n + Int.min_value() + if rng.chance(share) { rng.below(3) } else { 0 })
    }
  }

  rough
}

// A mesh with cracks, whose cells may fill 64 bits, and a limit that may be as large as they are.
pub fn cracked_case(warp: Warp, seed: Int) -> (Grid, List<Tag>, Limit) {
  var rng = random.new(~seed)
  (mesh, tags) = random_case(warp, seed)
  highest = mesh.blocks.flat_map(block => block.coordinates).max() else panic("no points")
  step = [3, 10, ((i128(1) << 64) - 3) / max(highest, 2)][rng.below(3)]
  (roughened(mesh, step, seed), tags, [1, 2, 2, 2, Int(step)][rng.below(5)])
}

// Up to eight blocks around one point, which were rounded separately and are turned in any way.
pub fn rounded_lattice(seed: Int) -> (Grid, List<Tag>, Limit) {
  var rng = random.new(~seed)
  turns = meshes.all_transforms()
  blocks = List.filled_by(rng.between(2, 8), n => {
    (x, y, z) = (n % 2, n / 2 % 2 * 2, n / 4)
    meshes.turned(meshes.box(point(x, y, z), point(x + 1, y + 2, z + 1)), turns[rng.below(48)])
  })

  // A block that's shrunk to that point has faces that a weld may open or collapse.
  speck = meshes.block(at(2, 2, 2), (_, _, _) => point(1, 2, 1))
  mesh = Grid { blocks: if rng.chance(0.5) { blocks + [speck] } else { blocks } }
  speck_sides = model.sides(mesh).filter(side => side.block > blocks.size)
  tags = speck_sides.map(range => Tag { range, name: "wall", is_thin: true })
  (roughened(mesh, [10, (1 << 62) - 1][rng.below(2)], seed), tags, rng.between(1, 2))
}

// Two blocks that nearly meet, and are turned in any way. Behind the crack, one of them has a layer
// of cells that's about as thin as the crack is wide. The other cells may fill 64 bits.
pub fn thin_layer(seed: Int) -> (Grid, List<Tag>, Limit) {
  var rng = random.new(seed)
  step = [10, Int.max_value() - 2][rng.below(2)]
  var blocks = [[-step, -5, 0], [0, rng.between(1, 3), step]].map(x => {
    plain = meshes.block(at(3, 3, 3), (i, j, k) => {
      miss = List.filled_by(3, _ => if rng.chance(0.1) { rng.below(3) } else { 0 })
      point(x[i - 1] + miss[0], step * (j - 2) + miss[1], step * (k - 2) + miss[2])
    })

    meshes.turned(plain, meshes.all_transforms()[rng.below(48)])
  })

  rng.shuffle(edit blocks)
  (Grid { blocks }, [], 2)
}

// Writes the model's tags as a label file, and has the program read that.
pub fn labels_for(mesh: Grid, tags: [Tag]) -> labels.Labels {
  labels.parse(tags.map(tag => label_line(mesh, tag)).join("\n"), mesh)
}

fn label_line(mesh: Grid, tag: Tag) -> Text {
  Range { block, side, from, to } = tag.range
  var line = "{tag.name} {block} {side_names[side]}"
  if not model.sides(mesh).has(tag.range) {
    for axis in 0..3 { line.add(" {from[axis]}:{to[axis]}") }
  }

  if tag.is_thin { line + " thin" } else { line }
}
