// Redraws a picture with a letter for each tile.
fn tiled(picture: Str) -> Text {
  var rows = picture.words().map(row => copy row.bytes)
  for number, tile in gather(rows, rows[0].size) {
    for row in tile.top..tile.bottom { rows[row][tile.left..tile.right].fill(u8(number) + 'a') }
  }

  rows.map(row => row.utf8_lossy()).join(" ")
}

test "a rectangle is one tile, even inside another region" {
  expect tiled("... ...") == "aaa aaa"
  expect tiled(".... .xx. .xx. ....") == "aaaa bccd bccd beed"
}

test "an L is two tiles, and cells that only touch at a corner are apart" {
  expect tiled(".xx .xx ...") == "abb abb acc"
  expect tiled(".x x.") == "ab cd"
}

test "a tile stops at one that reaches down from an earlier row" {
  expect tiled("x.x ...") == "abc dbe"
}

test "no two tiles of the same value make a larger rectangle" (cells: [[Bool; 4]; 4]) {
  tiles = gather(cells.map(row => copy row[..]), 4)
  for a in tiles {
    for b in tiles.filter(b => cells[b.top][b.left] == cells[a.top][a.left]) {
      expect (a.right, a.top, a.bottom) != (b.left, b.top, b.bottom)
      expect (a.bottom, a.left, a.right) != (b.top, b.left, b.right)
    }
  }
}
