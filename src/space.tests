fn vector(x: Length, y: Length, z: Length) -> Vector { Vector { x, y, z } }

const longest: Length = (1 << 66) - 1

test "right-handed vectors are positive, left-handed ones negative, and those in a plane zero" {
  size: Length = each(1, base - 1, base, longest)
  (x, y, z) = (vector(size, 0, 0), vector(0, size, 0), vector(0, 0, size))
  expect orientation(x, y, z) == 1
  expect orientation(y, x, z) == -1
  expect orientation(x, y, vector(size, -size, 0)) == 0
}

test "the longest vectors are told from a plane that they miss by 1" {
  (u, v) = (vector(longest, longest - 1, 1 - longest), vector(longest - 1, longest - 2, longest))
  miss = each(-1, 0, 1)
  expect orientation(v, u, Vector { ..u, z: u.z + miss }) == miss
}

test "vectors of any length are told from a right angle that they miss by 1" {
  size: Length = each(1, base - 1, base, 1 << 64, longest)
  miss = each(-1, 0, 1)
  expect alignment(vector(size, size - 1, 1), vector(1 - size, size, miss)) == miss
  expect alignment(vector(size, size, size), vector(size * miss, size * miss, size * miss)) == miss
}

test "vectors of any length are told from parallel ones that they miss by 1" {
  size: Length = each(2, base - 1, base, 1 << 64, longest - 1)
  miss = each(-1, 0, 1)
  (a, b, c, d) = (size, size - 1, -size, 1 - size + miss)
  expect are_parallel(vector(a, b, 0), vector(c, d, 0)) == (miss == 0)
  expect are_parallel(vector(0, a, b), vector(0, c, d)) == (miss == 0)
  expect are_parallel(vector(b, 0, a), vector(d, 0, c)) == (miss == 0)
}
