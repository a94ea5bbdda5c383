// How far apart two points or two faces are. It's exact for any 64-bit coordinates.
import ./grid { Point }
import ./matching { Placement }
import ./quads { Quad }

pub spec fn exact_distance(a: Point, b: Point) -> Int {
  max((a.x - b.x).abs(), max((a.y - b.y).abs(), (a.z - b.z).abs()))
}

pub fn distance(a: Point, b: Point) -> i128 {
  claim result == exact_distance(a, b)
  claim never panics

  max(difference(a.x, b.x), max(difference(a.y, b.y), difference(a.z, b.z)))
}

pub fn difference(a: Int, b: Int) -> i128 { i128(max(a, b)) - min(a, b) }

pub spec fn exact_gap(here: Quad, there: Quad, placement: Placement) -> Int {
  opaque

  [a, b, c, d] = here.corners
  [e, f, g, h] = placement.corners()
  max(
    max(exact_distance(a, there.corners[e]), exact_distance(b, there.corners[f])),
    max(exact_distance(c, there.corners[g]), exact_distance(d, there.corners[h])),
  )
}

// The largest distance between two corners that the placement pairs.
pub fn between(here: Quad, there: Quad, placement: Placement) -> i128 {
  claim result == exact_gap(here, there, placement)
  claim never panics

  [a, b, c, d] = here.corners
  [e, f, g, h] = placement.arrange(there).corners
  max(max(distance(a, e), distance(b, f)), max(distance(c, g), distance(d, h)))
}

pub spec fn are_within(here: Quad, there: Quad, limit: Int) -> Bool {
  any placement: Placement { exact_gap(here, there, placement) <= limit }
}

pub proof fn closeness_is_mutual(here: Quad, there: Quad, placement: Placement) {
  claim exact_gap(there, here, placement.undone()) == exact_gap(here, there, placement)
}

// Whether the corners are close in turn, starting anywhere and going either way around.
spec fn follows_closely(here: Quad, there: Quad, limit: Int) -> Bool {
  any start in 0..4 {
    any step in [1, 3] {
      every n in 0..4 {
        exact_distance(here.corners[n], there.corners[(start + step * n) % 4]) <= limit
      }
    }
  }
}

// The placements cover every way that a face can be turned or mirrored, and no other pairing.
pub proof fn no_turn_is_missed(here: Quad, there: Quad, limit: Int) {
  claim follows_closely(here, there, limit) == are_within(here, there, limit)
}
