// The shape of one cell face. All of the arithmetic is exact, for any 64-bit coordinates.
import ./grid { Point }

// A face's corners, in order around its edge.
pub data Quad { corners: [Point; 4] }

// A face is collapsed if it's shrunk to a line or a point, or is folded so that two opposite
// corners meet. A triangle isn't collapsed.
pub fn Quad.is_collapsed(self) -> Bool {
  [a, b, c, d] = @corners
  a == c or b == d or (is_on_line(b, a, c) and is_on_line(d, a, c))
}

// Two faces have the same key just when they have the same four corners, in any order.
pub fn Quad.key(self) -> [Point; 4] {
  claim is_permutation(result, @corners) and result.is_sorted()

  var sorted = @corners
  sorted.sort()
  sorted
}

// The difference between two coordinates.
type Span = i128 where -(1 << 64) < it < 1 << 64

fn is_on_line(point: Point, start: Point, end: Point) -> Bool {
  // The cross product of the two vectors from `start` is zero.
  claim result
    == ((point.x - start.x) * (end.y - start.y) == (point.y - start.y) * (end.x - start.x)
      and (point.y - start.y) * (end.z - start.z) == (point.z - start.z) * (end.y - start.y)
      and (point.z - start.z) * (end.x - start.x) == (point.x - start.x) * (end.z - start.z))

  (x, y, z) = spans(start, point)
  (line_x, line_y, line_z) = spans(start, end)
  are_equal_products(x, line_y, y, line_x)
    and are_equal_products(y, line_z, z, line_y)
    and are_equal_products(z, line_x, x, line_z)
}

fn spans(from: Point, to: Point) -> (Span, Span, Span) {
  (i128(to.x) - from.x, i128(to.y) - from.y, i128(to.z) - from.z)
}

// A product may need 129 bits, so this compares the high and the low parts separately.
fn are_equal_products(a: Span, b: Span, c: Span, d: Span) -> Bool {
  claim result == (a * b == c * d)
  claim never panics

  base: i128 = 1 << 32
  high = product(a, b / base) - product(c, d / base)
  low = product(a, b % base) - product(c, d % base)
  low % base == 0 and high == -(low / base)
}

type HalfSpan = i128 where -(1 << 32) < it < 1 << 32

fn product(a: Span, b: HalfSpan) -> i128 {
  claim result == a * b and -(1 << 96) < result < 1 << 96

  a * b
}
