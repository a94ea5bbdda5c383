import ./meshes { as_plot3d, at, box, point, read_grid }

const cell_text = "1\n2 2 2\n0 1 0 1 0 1 0 1\n0 0 2 2 0 0 2 2\n0 0 0 0 -3 -3 -3 -3\n"

fn refusal(text: [u8]) -> (Int?, Text) {
  _ = read_grid(text) catch e { return (e.line, e.message) }
  (none, "accepted")
}

test "i changes fastest, and every x comes before any y" {
  mesh = read_grid(cell_text)
  expect mesh.block(1).point(at(2, 1, 1)) == point(1, 0, 0)
  expect mesh.block(1).point(at(1, 2, 1)) == point(0, 2, 0)
  expect mesh.block(1).point(at(1, 1, 2)) == point(0, 0, -3)
}

test "line breaks and comments don't matter" {
  expect read_grid(cell_text.replace("\n", " ")) == read_grid(cell_text)
  expect read_grid("# a cube\n\n" + cell_text.replace(" ", "\t# 7\r\n")) == read_grid(cell_text)
}

test "blocks of different sizes read back" (x: Int) {
  far = meshes.block(at(4, 2, 3), (i, j, k) => point(x, i, 10 * j + k))
  mesh = read_grid(as_plot3d(Grid { blocks: [box(point(0, 0, 0), point(1, 2, 3)), far] }))
  expect mesh.block(1).point(at(2, 3, 4)) == point(1, 2, 3)
  expect mesh.block(2).point(at(3, 1, 2)) == point(x, 3, 12)
}

test "a number is never rounded" {
  word = each("0.5", "1.01", "1e-3", "x", "-", "1,", "9223372036854775808", "1.0E+19")
  expect refusal("1\n2 2 2\n{word}") == (3, "\"{word}\" isn't a whole number that fits in 64 bits")
}

test "a coordinate may have a point or an exponent, even on a line of the header" {
  expect read_grid(cell_text.replace("0 1 ", "-0.0 1.0 ").replace("-3", "-.3D1"))
    == read_grid(cell_text)
  expect read_grid("1 2 2 2 1e3" + " 0".repeat(23)).block(1).point(at(1, 1, 1)) == point(1000, 0, 0)
  expect refusal(cell_text + "1.0") == (6, "there are more numbers than the blocks' sizes call for")
}

test "the block count and the sizes have no point or exponent" {
  word = each("2.0", "2.", "2e0", "0.2D+01")
  header = "2 ".repeat(each(0..7)) + word
  expect refusal(header) == (1, "\"{word}\" isn't a whole number that fits in 64 bits")
}

test "a long word is cut short in the message" {
  expect refusal("x".repeat(41)).1.starts_with("\"{"x".repeat(40)}...\" isn't a whole number")
}

test "a header has to describe three-dimensional blocks" {
  expect refusal("0") == (1, "a grid needs at least 1 block, not 0")
  expect refusal("1\n5 1 5") == (2, "block 1 has 5 x 1 x 5 points, but needs at least 2 each way")
  expect refusal("1\n-2 -2 2").0 == 2
  expect refusal("2\n2 2 2\n4000000 4000000 4000000")
    == (3, "block 2 has 4000000 x 4000000 x 4000000 points, which no file could hold")
}

test "a file has to hold just the numbers that its header calls for" {
  expect refusal("").1 == "expected the number of blocks, but the file has no numbers"
  expect refusal("9000000000000 2 2 2 2").1 == "the file ends before block 2's three sizes"
  expect refusal("1 100000 100000 100000 7")
    == (none, "the file ends after 1 of block 1's 3000000000000000 coordinates")
  expect refusal(cell_text + "1") == (6, "there are more numbers than the blocks' sizes call for")
}

test "a file that lacks any of its numbers is refused" {
  words = cell_text.words().list()
  expect read_grid(words[..each(0..words.size)].join(" ")) fails Invalid { line: none, .. }
}

fn written(mesh: Grid) -> List<u8> {
  var text = List<u8>()
  write(mesh, line => text.extend(line))
  text
}

test "writes a line for each run of i" {
  expect written(read_grid(cell_text)).utf8()
    == "1\n2 2 2\n0 1\n0 1\n0 1\n0 1\n0 0\n2 2\n0 0\n2 2\n0 0\n0 0\n-3 -3\n-3 -3\n"
}

test "a grid that's written reads back the same" (x: Int, y: Int) {
  far = meshes.block(at(4, 2, 3), (i, j, k) => point(x, y, 100 * i + 10 * j + k))
  mesh = Grid { blocks: [box(point(0, 0, 0), point(1, 2, 3)), far] }
  expect read_grid(written(mesh)) == mesh
}
