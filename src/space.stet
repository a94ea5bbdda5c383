// Vectors in space. All of the arithmetic is exact, for any 64-bit coordinates.
import ./grid { Point }

// A vector as claims see it. Its numbers have no limit.
pub spec data ExactVector { x: Int, y: Int, z: Int }

pub spec fn arrow(from: Point, to: Point) -> ExactVector {
  ExactVector { x: to.x - from.x, y: to.y - from.y, z: to.z - from.z }
}

pub spec fn ExactVector.plus(self, other: ExactVector) -> ExactVector {
  ExactVector { x: @x + other.x, y: @y + other.y, z: @z + other.z }
}

pub spec fn ExactVector.times(self, factor: Int) -> ExactVector {
  ExactVector { x: @x * factor, y: @y * factor, z: @z * factor }
}

pub spec fn ExactVector.dot(self, other: ExactVector) -> Int {
  @x * other.x + @y * other.y + @z * other.z
}

pub spec fn ExactVector.cross(self, other: ExactVector) -> ExactVector {
  ExactVector {
    x: @y * other.z - @z * other.y,
    y: @z * other.x - @x * other.z,
    z: @x * other.y - @y * other.x,
  }
}

pub spec fn ExactVector.is_zero(self) -> Bool { self == ExactVector { x: 0, y: 0, z: 0 } }

spec fn triple(u: ExactVector, v: ExactVector, w: ExactVector) -> Int { u.cross(v).dot(w) }

// It's wide enough for the sum of four differences between coordinates.
pub type Length = i128 where -(1 << 66) < it < 1 << 66

pub data Vector { x: Length, y: Length, z: Length }

pub spec fn Vector.exact(self) -> ExactVector { ExactVector { x: @x, y: @y, z: @z } }

pub fn Vector.between(from: Point, to: Point) -> Vector {
  Vector { x: i128(to.x) - from.x, y: i128(to.y) - from.y, z: i128(to.z) - from.z }
}

pub fn Vector.plus(self, other: Vector) -> Vector {
  Vector { x: @x + other.x, y: @y + other.y, z: @z + other.z }
}

// A product of lengths may not fit in an i128, so each is worked out as in long multiplication,
// with two digits of this base for a length. A big.Integer would allocate at every step.
const base: i128 = 1 << 33

// Returns the sign of (u × v) · w, which may need 200 bits.
pub fn orientation(u: Vector, v: Vector, w: Vector) -> Int {
  claim result == triple(u.exact(), v.exact(), w.exact()).sign()
  claim never panics

  (u1, u0) = u.digits()
  (v1, v0) = v.digits()
  (w1, w0) = w.digits()
  proof columns_add_up(u1.exact(), u0.exact(), v1.exact(), v0.exact(), w1.exact(), w0.exact())
  sign_of_columns(
    volume(u1, v1, w1),
    volume(u1, v1, w0) + volume(u1, v0, w1) + volume(u0, v1, w1),
    volume(u1, v0, w0) + volume(u0, v1, w0) + volume(u0, v0, w1),
    volume(u0, v0, w0),
  )
}

// Returns the sign of u · v, which may need 135 bits.
pub fn alignment(u: Vector, v: Vector) -> Int {
  claim result == u.exact().dot(v.exact()).sign()
  claim never panics

  (u1, u0) = u.digits()
  (v1, v0) = v.digits()
  sign_of_columns(0, u1.dot(v1), u1.dot(v0) + u0.dot(v1), u0.dot(v0))
}

// Whether u × v is zero, as it is if either vector is.
pub fn are_parallel(u: Vector, v: Vector) -> Bool {
  claim result == u.exact().cross(v.exact()).is_zero()
  claim never panics

  (v1, v0) = v.digits()
  columns_cancel(determinant(u.x, u.y, v1.x, v1.y), determinant(u.x, u.y, v0.x, v0.y))
    and columns_cancel(determinant(u.y, u.z, v1.y, v1.z), determinant(u.y, u.z, v0.y, v0.z))
    and columns_cancel(determinant(u.z, u.x, v1.z, v1.x), determinant(u.z, u.x, v0.z, v0.x))
}

type Digit = Int where -base < it < base

data ShortVector { x: Digit, y: Digit, z: Digit }

spec fn ShortVector.exact(self) -> ExactVector { ExactVector { x: @x, y: @y, z: @z } }

spec fn from_digits(high: ExactVector, low: ExactVector) -> ExactVector {
  high.times(base).plus(low)
}

inline fn Vector.digits(self) -> (ShortVector, ShortVector) {
  claim from_digits(result.0.exact(), result.1.exact()) == @exact()

  high = ShortVector { x: Int(@x / base), y: Int(@y / base), z: Int(@z / base) }
  low = ShortVector { x: Int(@x % base), y: Int(@y % base), z: Int(@z % base) }
  (high, low)
}

fn ShortVector.dot(self, other: ShortVector) -> i128 {
  claim result == @exact().dot(other.exact()) and -(1 << 68) < result < 1 << 68

  i128(@x) * other.x + i128(@y) * other.y + i128(@z) * other.z
}

fn determinant(a: Length, b: Length, c: Digit, d: Digit) -> i128 {
  claim result == a * d - b * c

  product(a, d) - product(b, c)
}

fn volume(u: ShortVector, v: ShortVector, w: ShortVector) -> i128 {
  claim result == triple(u.exact(), v.exact(), w.exact()) and -(1 << 102) < result < 1 << 102

  product(i128(u.y) * v.z - i128(u.z) * v.y, w.x)
    + product(i128(u.z) * v.x - i128(u.x) * v.z, w.y)
    + product(i128(u.x) * v.y - i128(u.y) * v.x, w.z)
}

// It's wide enough for a length, or for the difference between two products of digits.
type Factor = i128 where -(1 << 67) < it < 1 << 67

fn product(factor: Factor, digit: Digit) -> i128 {
  claim result == factor * digit and -(1 << 100) < result < 1 << 100

  factor * digit
}

// Once the carries are done, the highest digit that isn't zero outweighs all of those below it.
fn sign_of_columns(c3: i128, c2: i128, c1: i128, c0: i128) -> Int {
  spec total = ((c3 * base + c2) * base + c1) * base + c0
  claim result == Int(total > 0) - Int(total < 0)

  sum1 = c1 + c0 / base
  sum2 = c2 + sum1 / base
  sum3 = c3 + sum2 / base
  for digit in [sum3, sum2 % base, sum1 % base, c0 % base] {
    if digit != 0 { return Int(digit.sign()) }
  }

  0
}

// This runs for every face, and is quicker than asking for the columns' sign.
fn columns_cancel(c1: i128, c0: i128) -> Bool {
  claim result == (c1 * base + c0 == 0)

  c0 % base == 0 and c1 == -(c0 / base)
}

proof fn columns_add_up(
  u1: ExactVector,
  u0: ExactVector,
  v1: ExactVector,
  v0: ExactVector,
  w1: ExactVector,
  w0: ExactVector,
) {
  spec c3 = triple(u1, v1, w1)
  spec c2 = triple(u1, v1, w0) + triple(u1, v0, w1) + triple(u0, v1, w1)
  spec c1 = triple(u1, v0, w0) + triple(u0, v1, w0) + triple(u0, v0, w1)
  claim triple(from_digits(u1, u0), from_digits(v1, v0), from_digits(w1, w0))
    == ((c3 * base + c2) * base + c1) * base + triple(u0, v0, w0)
}
