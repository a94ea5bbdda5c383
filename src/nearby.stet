// Finds the faces that may be within some gap of a face, without trying them all.
part proofs/nearby

import ./gaps
import ./matching { Placement }
import ./quads { Quad }

// A face's twelve coordinates, in an order that doesn't depend on how it's turned or mirrored. A
// corner or the center wouldn't do as a key, since any number of faces may share one.
type Profile = [Int; 12]

fn profile_of(quad: Quad) -> Profile {
  claim never panics

  [a, b, c, d] = quad.corners
  x = ordered(a.x, b.x, c.x, d.x)
  y = ordered(a.y, b.y, c.y, d.y)
  z = ordered(a.z, b.z, c.z, d.z)
  [x[0], x[1], x[2], x[3], y[0], y[1], y[2], y[3], z[0], z[1], z[2], z[3]]
}

// The low ends of the two diagonals, and then their high ends.
fn ordered(a: Int, b: Int, c: Int, d: Int) -> [Int; 4] {
  (low, other_low) = (min(a, c), min(b, d))
  (high, other_high) = (max(a, c), max(b, d))
  [min(low, other_low), max(low, other_low), min(high, other_high), max(high, other_high)]
}

spec fn are_close(a: Profile, b: Profile, limit: Int) -> Bool {
  every part in 0..12 { (a[part] - b[part]).abs() <= limit }
}

// A k-d tree of positions in a list of profiles. One goes below if its part is at most the middle.
type Tree = leaf(List<Int>) | fork(part: Part, middle: Int, below: Tree, above: Tree)
type Part = Int where 0 <= it < 12

const leaf_size = 8

// Whether the number is in the leaf that the profile leads to.
spec fn Tree.holds(self, number: Int, profile: Profile) -> Bool {
  match self {
    :leaf(numbers) => numbers.has(number)
    :fork(part, middle, below, above) => if profile[part] <= middle {
      below.holds(number, profile)
    } else {
      above.holds(number, profile)
    }
  }
}

// Each fork halves the range of one part, so the tree is at most 12 * 64 deep.
fn Tree.new(profiles: [Profile], take numbers: List<Int>) -> Tree {
  claim every number, profile in profiles {
    if (old numbers).has(number) { result.holds(number, profile) }
  }

  if numbers.size <= leaf_size { return :leaf(numbers) }
  (part, middle) = best_cut(profiles, numbers) else return :leaf(numbers)
  below = numbers.filter(number => profiles[number][part] <= middle)
  numbers.retain(number => profiles[number][part] > middle)
  :fork(part, middle, Tree.new(profiles, below), Tree.new(profiles, numbers))
}

// Returns the part that varies most and the middle of its range, or none if no part varies.
fn best_cut(profiles: [Profile], numbers: [Int]) -> (Part, Int)? {
  var low = profiles[numbers[0]], high = copy low
  for number in numbers {
    for part, value in profiles[number] {
      low[part] = min(low[part], value)
      high[part] = max(high[part], value)
    }
  }

  var widest = 0
  for part in 1..12 {
    if i128(high[part]) - low[part] > i128(high[widest]) - low[widest] { widest = part }
  }

  if low == high { none } else { (widest, Int((i128(low[widest]) + high[widest]) >> 1)) }
}

// Adds the numbers in each leaf that could hold a profile that's close to the target.
fn Tree.search(self, target: Profile, limit: Int, edit found: List<Int>) {
  claim every number in old found { found.has(number) }
  claim every number: Int {
    every profile: Profile {
      if @holds(number, profile) and are_close(target, profile, limit) { found.has(number) }
    }
  }

  match self {
    :leaf(numbers) => found.extend(numbers)
    :fork(part, middle, below, above) => {
      if i128(target[part]) - limit <= middle { below.search(target, limit, edit found) }
      if i128(target[part]) + limit > middle { above.search(target, limit, edit found) }
    }
  }
}

pub type Finder { profiles: List<Profile>, tree: Tree }

pub spec fn Finder.holds(self, number: Int, quad: Quad) -> Bool {
  opaque

  0 <= number < @profiles.size
    and @profiles[number] == profile_of(quad)
    and @tree.holds(number, @profiles[number])
}

pub fn Finder.new(quads: [Quad]) -> Finder {
  claim every number, quad in quads { result.holds(number, quad) }

  profiles = quads.map(profile_of)
  tree = Tree.new(profiles, List.filled_by(quads.size, number => number))
  Finder { profiles, tree }
}

// Returns the position of each quad that has a gap of at most `limit`, and perhaps of a few others.
pub fn Finder.near(self, here: Quad, limit: Int) -> List<Int> {
  claim every number: Int {
    every quad: Quad {
      if @holds(number, quad) and gaps.are_within(here, quad, limit) { result.has(number) }
    }
  }

  target = profile_of(here)
  var found = List<Int>()
  @tree.search(target, limit, edit found)
  prove every number: Int {
    every quad: Quad {
      if @holds(number, quad) and gaps.are_within(here, quad, limit) {
        are_close(target, @profiles[number], limit) and found.has(number)
      }
    }
  } by {
    profiles_are_close(here, quad, limit)
  }

  found.filter(number => is_close(target, @profiles[number], limit))
}

fn is_close(a: Profile, b: Profile, limit: Int) -> Bool {
  claim result == are_close(a, b, limit)

  every part in 0..12 { gaps.difference(a[part], b[part]) <= limit }
}
