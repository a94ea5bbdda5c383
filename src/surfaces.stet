// The outside of a block: its six sides, their cell faces, and rectangles of those faces.
import ./grid { Grid }
import ./indices { Axis, Direction, Index }
import ./quads { Quad }

// A side's faces are in rows that run along `across`, and the rows are stacked along `up`.
pub table Side | normal: Axis | across: Axis | up: Axis | is_max: Bool {
  imin         | :i           | :j           | :k       | false
  imax         | :i           | :j           | :k       | true
  jmin         | :j           | :i           | :k       | false
  jmax         | :j           | :i           | :k       | true
  kmin         | :k           | :i           | :j       | false
  kmax         | :k           | :i           | :j       | true
}

pub fn Side.outward(self) -> Direction { Direction { axis: @normal, is_reversed: not @is_max } }

// One side of one block.
pub data Surface { block: Int, side: Side }

pub fn all(mesh: Grid) -> List<Surface> {
  var surfaces = List<Surface>()
  for block in 1..=mesh.blocks.size {
    for side in Side.all { surfaces.push(Surface { block, side }) }
  }

  surfaces
}

pub fn Surface.whole(self, mesh: Grid) -> Patch {
  first = Index { i: 1, j: 1, k: 1 }
  last = mesh.block(@block).last
  depth = last.along(@side.normal) - 1
  if @side.is_max {
    Patch { surface: self, low: first.moved(@side.normal, depth), high: last }
  } else {
    Patch { surface: self, low: first, high: last.moved(@side.normal, -depth) }
  }
}

// An outer cell face. `low` is the corner that has the lowest indices.
pub data Face { surface: Surface, low: Index }

pub spec fn Face.has_corner(self, index: Index) -> Bool {
  side = @surface.side
  index.along(side.normal) == @low.along(side.normal)
    and 0 <= index.along(side.across) - @low.along(side.across) <= 1
    and 0 <= index.along(side.up) - @low.along(side.up) <= 1
}

// The corners come in order around the edge.
pub fn Face.corners(self) -> [Index; 4] {
  claim every index: Index { result.has(index) == @has_corner(index) }

  side = @surface.side
  next = @low.moved(side.across, 1)
  [@low, next, next.moved(side.up, 1), @low.moved(side.up, 1)]
}

pub fn Face.quad(self, mesh: Grid) -> Quad {
  block = mesh.block(@surface.block)
  [a, b, c, d] = @corners()
  Quad { corners: [block.point(a), block.point(b), block.point(c), block.point(d)] }
}

// The rectangle of faces between two points of a side.
pub data Patch { surface: Surface, low: Index, high: Index }
  where low.i <= high.i, low.j <= high.j, low.k <= high.k

pub spec fn Patch.has(self, index: Index) -> Bool {
  @low.i <= index.i <= @high.i and @low.j <= index.j <= @high.j and @low.k <= index.k <= @high.k
}

// Returns the patch that has these two points as opposite corners.
pub fn Patch.between(surface: Surface, a: Index, b: Index) -> Patch {
  low = Index { i: min(a.i, b.i), j: min(a.j, b.j), k: min(a.k, b.k) }
  high = Index { i: max(a.i, b.i), j: max(a.j, b.j), k: max(a.k, b.k) }
  Patch { surface, low, high }
}

pub fn Patch.width(self) -> Int { @extent(@surface.side.across) }
pub fn Patch.height(self) -> Int { @extent(@surface.side.up) }
pub fn Patch.face_count(self) -> Int { @width() * @height() }

fn Patch.extent(self, axis: Axis) -> Int { @high.along(axis) - @low.along(axis) }

// The points along the edge where the rows start, and along the one where they end.
pub fn Patch.first_edge(self) -> Patch {
  Patch { ..self, high: @high.moved(@surface.side.up, -@height()) }
}

pub fn Patch.last_edge(self) -> Patch { Patch { ..self, low: @index_at(0, @height()) } }

// Columns and rows count from 0.
pub fn Patch.index_at(self, column: Int, row: Int) -> Index {
  @low.moved(@surface.side.across, column).moved(@surface.side.up, row)
}

pub fn Patch.face_at(self, column: Int, row: Int) -> Face {
  Face { surface: @surface, low: @index_at(column, row) }
}

pub fn Patch.faces(self) -> List<Face> {
  var faces = List<Face>()
  for row in 0..@height() {
    for column in 0..@width() { faces.push(@face_at(column, row)) }
  }

  faces
}
