// The shape of one cell face.
import ./grid { Point }
import ./space { Vector }

// A face's corners, in order around its edge.
pub data Quad { corners: [Point; 4] }

// Whether three points lie on one line, so that the cross product of two of their sides is zero.
spec fn are_in_line(a: Point, b: Point, c: Point) -> Bool {
  (b.x - a.x) * (c.y - a.y) == (b.y - a.y) * (c.x - a.x)
    and (b.y - a.y) * (c.z - a.z) == (b.z - a.z) * (c.y - a.y)
    and (b.z - a.z) * (c.x - a.x) == (b.x - a.x) * (c.z - a.z)
}

// Whether two opposite corners meet, or no three corners make a triangle.
pub spec fn Quad.is_degenerate(self) -> Bool {
  opaque

  [a, b, c, d] = @corners
  a == c
    or b == d
    or (are_in_line(a, b, c)
      and are_in_line(a, b, d)
      and are_in_line(a, c, d)
      and are_in_line(b, c, d))
}

// A face's area, as a vector, is half of the cross product of its diagonals.
pub spec fn Quad.has_area(self) -> Bool {
  [a, b, c, d] = @corners
  (c.x - a.x) * (d.y - b.y) != (c.y - a.y) * (d.x - b.x)
    or (c.y - a.y) * (d.z - b.z) != (c.z - a.z) * (d.y - b.y)
    or (c.z - a.z) * (d.x - b.x) != (c.x - a.x) * (d.z - b.z)
}

// A face is collapsed if it's shrunk to a line or a point, or is folded so that two opposite
// corners meet. A triangle isn't collapsed.
pub fn Quad.is_collapsed(self) -> Bool {
  claim result == @is_degenerate()

  // No air can pass through a collapsed face, so it can't hide a hole.
  claim if result { not @has_area() }

  [a, b, c, d] = @corners
  proof two_points_fix_a_line(a, b, c, d)
  a == c or b == d or (is_on_line(b, a, c) and is_on_line(d, a, c))
}

pub proof fn area_is_not_degenerate(quad: Quad) {
  claim if quad.has_area() { not quad.is_degenerate() }
}

proof fn two_points_fix_a_line(a: Point, b: Point, c: Point, d: Point) {
  claim if a != c and are_in_line(a, b, c) and are_in_line(a, c, d) {
    are_in_line(a, b, d) and are_in_line(b, c, d)
  }

  if a != c and are_in_line(a, b, c) and are_in_line(a, c, d) {
    (ux, uy, uz) = (b.x - a.x, b.y - a.y, b.z - a.z)
    (vx, vy, vz) = (d.x - a.x, d.y - a.y, d.z - a.z)
    (wx, wy, wz) = (c.x - a.x, c.y - a.y, c.z - a.z)
    parallel_in_a_plane(ux, uy, uz, vx, vy, vz, wx, wy, wz)
    parallel_in_a_plane(uy, uz, ux, vy, vz, vx, wy, wz, wx)
    parallel_in_a_plane(uz, ux, uy, vz, vx, vy, wz, wx, wy)
  }
}

// If u and v are both parallel to w, which isn't zero, then their shadows on z = 0 are parallel.
proof fn parallel_in_a_plane(
  ux: Int,
  uy: Int,
  uz: Int,
  vx: Int,
  vy: Int,
  vz: Int,
  wx: Int,
  wy: Int,
  wz: Int,
) {
  require ux * wy == uy * wx, uy * wz == uz * wy, uz * wx == ux * wz
  require vx * wy == vy * wx, vy * wz == vz * wy, vz * wx == vx * wz
  require wx != 0 or wy != 0 or wz != 0
  claim ux * vy == uy * vx

  // The difference is zero when it's multiplied by any part of w, and one of those isn't zero.
  prove wx * (ux * vy - uy * vx) == 0
    and wy * (ux * vy - uy * vx) == 0
    and wz * (ux * vy - uy * vx) == 0
}

// Whether the other face has the same corners in the same order, starting anywhere and going
// either way around.
pub spec fn Quad.has_same_edges(self, other: Quad) -> Bool {
  any start in 0..4 {
    (every n in 0..4 { @corners[n] == other.corners[(start + n) % 4] })
      or (every n in 0..4 { @corners[n] == other.corners[(start + 4 - n) % 4] })
  }
}

// Two faces that have the same corners have the same edges just if they share a diagonal.
pub fn Quad.shares_diagonal(self, other: Quad) -> Bool {
  claim if is_permutation(@corners, other.corners) { result == @has_same_edges(other) }

  [a, _, c, _] = @corners
  any n in 0..4 { other.corners[n] == a and other.corners[(n + 2) % 4] == c }
}

pub spec fn Quad.has_key(self, key: [Point; 4]) -> Bool {
  is_permutation(key, @corners) and key.is_sorted()
}

// Two faces have the same key just when they have the same four corners, in any order.
pub fn Quad.key(self) -> [Point; 4] {
  claim is_permutation(result, @corners) and result.is_sorted()
  claim every key: [Point; 4] { @has_key(key) == (key == result) }

  var sorted = @corners
  sorted.sort()
  sorted
}

pub proof fn keys_are_equal(a: Quad, b: Quad) {
  claim (a.key() == b.key()) == is_permutation(a.corners, b.corners)
}

fn is_on_line(point: Point, start: Point, end: Point) -> Bool {
  claim result == are_in_line(start, point, end)

  space.are_parallel(Vector.between(start, point), Vector.between(start, end))
}
