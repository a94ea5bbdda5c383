// Gathers the equal cells of a table into rectangles.

// The cells from `left` up to `right` and from `top` up to `bottom`, without those two ends.
pub data Tile { left: Size, top: Size, right: Size, bottom: Size }

spec fn Tile.covers(self, column: Int, row: Int) -> Bool {
  @left <= column < @right and @top <= row < @bottom
}

// Whether the tile lies in the table, isn't empty, and has the same value in all of its cells.
spec fn is_uniform<T: Exact>(rows: [List<T>], width: Int, tile: Tile) -> Bool {
  tile.left < tile.right <= width
    and tile.top < tile.bottom <= rows.size
    and every row in tile.top..tile.bottom {
      every column in tile.left..tile.right { rows[row][column] == rows[tile.top][tile.left] }
    }
}

// Each tile starts at the first cell that's still free, and grows as far as it can, to the right
// and then down. So a region that's a rectangle is always one tile, though another shape may take
// more tiles than the fewest possible.
pub fn gather<T: Equal>(rows: [List<T>], width: Size) -> List<Tile> {
  require every cells in rows { cells.size == width }
  claim every tile in result { is_uniform(rows, width, tile) }
  claim every column in 0..width {
    every row in 0..rows.size { result.count(tile => tile.covers(column, row)) == 1 }
  }

  // How many cells at the top of each column are in a tile.
  var filled = List.filled(width, 0), tiles = List<Tile>()
  for top in 0..rows.size {
    for left in 0..width {
      invariant every column in 0..width { filled[column] >= top + Int(column < left) }

      // The filled cells are each in one tile, and the others are in none.
      invariant covers_once(tiles, filled, rows.size)

      if filled[left] == top {
        add(edit tiles, edit filled, grow(rows, filled, left, top), rows.size)
      }
    }
  }

  tiles
}

spec fn covers_once(tiles: [Tile], filled: [Int], height: Int) -> Bool {
  every column in 0..filled.size {
    every row in 0..height {
      tiles.count(tile => tile.covers(column, row)) == Int(row < filled[column])
    }
  }
}

fn grow<T: Equal>(rows: [List<T>], filled: [Int], left: Size, top: Size) -> Tile {
  proved require every cells in rows { cells.size == filled.size }
  proved require left < filled.size and top < rows.size and filled[left] == top
  claim result.left == left and result.top == top and is_uniform(rows, filled.size, result)
  claim every column in left..result.right { filled[column] == top }

  value = rows[top][left]
  var right = left + 1, bottom = top + 1
  while right < filled.size and filled[right] == top and rows[top][right] == value { right += 1 }

  while bottom < rows.size and rows[bottom][left..right].all(cell => cell == value) { bottom += 1 }

  Tile { left, top, right, bottom }
}

fn add(edit tiles: List<Tile>, edit filled: List<Int>, tile: Tile, height: Int) {
  proved require tile.left < tile.right <= filled.size and tile.top < tile.bottom
  proved require every column in tile.left..tile.right { filled[column] == tile.top }
  proved require covers_once(tiles, filled, height)
  claim tiles == old tiles + [tile] and filled.size == old filled.size
  claim every column in 0..filled.size {
    filled[column]
      == if tile.left <= column < tile.right { tile.bottom } else { (old filled)[column] }
  }

  claim covers_once(tiles, filled, height)

  filled[tile.left..tile.right].fill(tile.bottom)
  tiles.push(tile)
}
