// Grids for the tests to share.
import ./grid { Block, Grid, Point }
import ./indices { Index }
import ./plot3d

pub fn at(i: Int, j: Int, k: Int) -> Index { Index { i, j, k } }

pub fn point(x: Int, y: Int, z: Int) -> Point { Point { x, y, z } }

// Makes a block from the position of the point at each i, j and k, which count from 1.
pub fn block(last: Index, position: fn(Int, Int, Int) -> Point) -> Block {
  var points = List<Point>()
  for k in 1..=last.k {
    for j in 1..=last.j {
      for i in 1..=last.i { points.push(position(i, j, k)) }
    }
  }

  Block { last, coordinates: points.map(p => p.x) + points.map(p => p.y) + points.map(p => p.z) }
}

// A block of unit cubes that lies between two corners.
pub fn box(low: Point, high: Point) -> Block {
  last = at(high.x - low.x + 1, high.y - low.y + 1, high.z - low.z + 1)
  block(last, (i, j, k) => point(low.x + i - 1, low.y + j - 1, low.z + k - 1))
}

pub fn as_plot3d(mesh: Grid) -> Text {
  var text = "{mesh.blocks.size}\n"
  for part in mesh.blocks { text.add("{part.last.i} {part.last.j} {part.last.k}\n") }
  for part in mesh.blocks { text.add(part.coordinates.map(n => "{n}").join(" ") + "\n") }
  text
}

pub fn read_grid(text: [u8]) -> Grid {
  var reader = plot3d.Reader()
  for line in text.split('\n') { reader.add_line(line) }
  reader.finish()
}
