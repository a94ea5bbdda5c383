// The outside of a block: its six sides, their cell faces, and rectangles of those faces.
import ./cells { Cell }
import ./grid { Grid }
import ./indices { Axis, Direction, ExactIndex, Index }
import ./quads { Quad }

// A side's faces are in rows that run along `across`, and the rows are stacked along `up`.
pub table Side | normal: Axis | across: Axis | up: Axis | is_max: Bool {
  imin         | :i           | :j           | :k       | false
  imax         | :i           | :j           | :k       | true
  jmin         | :j           | :i           | :k       | false
  jmax         | :j           | :i           | :k       | true
  kmin         | :k           | :i           | :j       | false
  kmax         | :k           | :i           | :j       | true
}

// A side lies where its name says, and its faces run along the other two axes.
claim every side: Side {
  side.name == "{side.normal.name}{if side.is_max { "max" } else { "min" }}"
    and is_permutation([side.normal, side.across, side.up], Axis.all)
}

pub fn Side.outward(self) -> Direction { Direction { axis: @normal, is_reversed: not @is_max } }

// One side of one block.
pub data Surface { block: Int, side: Side }

pub spec fn Surface.is_in(self, mesh: Grid) -> Bool { 1 <= @block <= mesh.blocks.size }

// Whether this is the index of one of the side's points.
pub spec fn Surface.has(self, mesh: Grid, index: ExactIndex) -> Bool {
  mesh.has(@block, index)
    and index.along(@side.normal)
      == if @side.is_max { mesh.blocks[@block - 1].last.along(@side.normal) } else { 1 }
}

pub fn all(mesh: Grid) -> List<Surface> {
  claim every surface: Surface { result.count_of(surface) == Int(surface.is_in(mesh)) }

  var surfaces = List<Surface>()
  for done in 0..mesh.blocks.size {
    for n, side in Side.all {
      invariant every surface: Surface {
        surfaces.count_of(surface) == Int(
          1 <= surface.block <= done or (surface.block == done + 1 and Int(surface.side) < n)
        )
      }

      surfaces.push(Surface { block: done + 1, side })
    }
  }

  surfaces
}

pub fn Surface.whole(self, mesh: Grid) -> Patch {
  claim result.surface == self and result.is_outer(mesh)
  claim every face: Face {
    result.has_face(face) == (face.surface == self and face.is_outer(mesh))
  }

  first = Index { i: 1, j: 1, k: 1 }
  last = mesh.block(@block).last
  depth = last.along(@side.normal) - 1
  if @side.is_max {
    Patch { surface: self, low: first.moved(@side.normal, depth), high: last }
  } else {
    Patch { surface: self, low: first, high: last.moved(@side.normal, -depth) }
  }
}

// An outer cell face. `low` is the corner that has the lowest indices.
pub data Face { surface: Surface, low: Index }

// Whether this is a cell's face, on the outside of one of the grid's blocks.
pub spec fn Face.is_outer(self, mesh: Grid) -> Bool {
  if not @surface.is_in(mesh) { return false }
  side = @surface.side
  last = mesh.blocks[@surface.block - 1].last
  @low.along(side.normal) == (if side.is_max { last.along(side.normal) } else { 1 })
    and 1 <= @low.along(side.across) < last.along(side.across)
    and 1 <= @low.along(side.up) < last.along(side.up)
}

// The corners are numbered from 0 to 3, in order around the edge.
pub spec fn Face.corner(self, number: Int) -> ExactIndex {
  side = @surface.side
  @low.exact().moved(side.across, Int(number is 1 | 2)).moved(side.up, Int(number is 2 | 3))
}

pub spec fn Face.shape(self, mesh: Grid) -> Quad {
  block = @surface.block
  Quad {
    corners: [
      mesh.point_at(block, @corner(0)),
      mesh.point_at(block, @corner(1)),
      mesh.point_at(block, @corner(2)),
      mesh.point_at(block, @corner(3)),
    ],
  }
}

pub spec fn Face.cell_shape(self, mesh: Grid) -> Cell {
  block = @surface.block
  outward = @surface.side.outward()
  back = Quad {
    corners: [
      mesh.point_at(block, @corner(0).stepped(outward, -1)),
      mesh.point_at(block, @corner(1).stepped(outward, -1)),
      mesh.point_at(block, @corner(2).stepped(outward, -1)),
      mesh.point_at(block, @corner(3).stepped(outward, -1)),
    ],
  }

  Cell { face: @shape(mesh), back }
}

pub spec fn Face.has_corner(self, index: Index) -> Bool {
  side = @surface.side
  index.along(side.normal) == @low.along(side.normal)
    and 0 <= index.along(side.across) - @low.along(side.across) <= 1
    and 0 <= index.along(side.up) - @low.along(side.up) <= 1
}

// Whether the corners of both faces are among those of one cell.
pub spec fn Face.shares_cell(self, other: Face) -> Bool {
  @surface.block == other.surface.block and every axis: Axis {
    highest = max(@corner(2).along(axis), other.corner(2).along(axis))
    highest - min(@low.along(axis), other.low.along(axis)) <= 1
  }
}

// The corners come in order around the edge.
pub fn Face.corners(self) -> [Index; 4] {
  claim every index: Index { result.has(index) == @has_corner(index) }
  claim every number in 0..4 { result[number].exact() == @corner(number) }

  side = @surface.side
  next = @low.moved(side.across, 1)
  [@low, next, next.moved(side.up, 1), @low.moved(side.up, 1)]
}

pub fn Face.quad(self, mesh: Grid) -> Quad {
  claim result == @shape(mesh)

  block = mesh.block(@surface.block)
  [a, b, c, d] = @corners()
  Quad { corners: [block.point(a), block.point(b), block.point(c), block.point(d)] }
}

pub fn Face.cell(self, mesh: Grid) -> Cell {
  claim result == @cell_shape(mesh)

  back = Face { ..self, low: @low.stepped(@surface.side.outward(), -1) }
  Cell { face: @quad(mesh), back: back.quad(mesh) }
}

pub fn Face.has_same_cell(self, other: Face, _mesh: Grid) -> Bool {
  proved require @is_outer(_mesh) and other.is_outer(_mesh)
  claim result == @shares_cell(other)

  @surface.block == other.surface.block and @cell_low() == other.cell_low()
}

// The corner of the face's cell that has the lowest indices.
fn Face.cell_low(self) -> Index { @low.moved(@surface.side.normal, -Int(@surface.side.is_max)) }

// The rectangle of faces between two points of a side.
pub data Patch { surface: Surface, low: Index, high: Index }
  where low.i <= high.i, low.j <= high.j, low.k <= high.k

// Whether the patch lies on its side of a block of the grid.
pub spec fn Patch.is_outer(self, mesh: Grid) -> Bool {
  if not @surface.is_in(mesh) { return false }
  block = mesh.blocks[@surface.block - 1]
  side = @surface.side
  block.has(@low)
    and block.has(@high)
    and @low.along(side.normal) == @high.along(side.normal)
    and @low.along(side.normal) == if side.is_max { block.last.along(side.normal) } else { 1 }
}

pub spec fn Patch.has_face(self, face: Face) -> Bool {
  side = @surface.side
  face.surface == @surface
    and face.low.along(side.normal) == @low.along(side.normal)
    and @low.along(side.across) <= face.low.along(side.across) < @high.along(side.across)
    and @low.along(side.up) <= face.low.along(side.up) < @high.along(side.up)
}

pub spec fn Patch.has_faces(self) -> Bool { @has_face(Face { surface: @surface, low: @low }) }

pub spec fn Patch.has(self, index: Index) -> Bool {
  @low.i <= index.i <= @high.i and @low.j <= index.j <= @high.j and @low.k <= index.k <= @high.k
}

pub spec fn Patch.is_between(self, a: ExactIndex, b: ExactIndex) -> Bool {
  @low.exact() == ExactIndex { i: min(a.i, b.i), j: min(a.j, b.j), k: min(a.k, b.k) }
    and @high.exact() == ExactIndex { i: max(a.i, b.i), j: max(a.j, b.j), k: max(a.k, b.k) }
}

// Returns the patch that has these two points as opposite corners.
pub fn Patch.between(surface: Surface, a: Index, b: Index) -> Patch {
  low = Index { i: min(a.i, b.i), j: min(a.j, b.j), k: min(a.k, b.k) }
  high = Index { i: max(a.i, b.i), j: max(a.j, b.j), k: max(a.k, b.k) }
  Patch { surface, low, high }
}

pub fn Patch.width(self) -> Int { @extent(@surface.side.across) }
pub fn Patch.height(self) -> Int { @extent(@surface.side.up) }
pub fn Patch.face_count(self) -> Int { @width() * @height() }

fn Patch.extent(self, axis: Axis) -> Int { @high.along(axis) - @low.along(axis) }

// The points that have the lowest index along an axis, and those that have the highest.
pub fn Patch.first_edge(self, axis: Axis) -> Patch {
  Patch { ..self, high: @high.moved(axis, -@extent(axis)) }
}

pub fn Patch.last_edge(self, axis: Axis) -> Patch {
  Patch { ..self, low: @low.moved(axis, @extent(axis)) }
}

// Columns and rows count from 0.
pub fn Patch.index_at(self, column: Int, row: Int) -> Index {
  @low.moved(@surface.side.across, column).moved(@surface.side.up, row)
}

pub fn Patch.face_at(self, column: Int, row: Int) -> Face {
  Face { surface: @surface, low: @index_at(column, row) }
}

pub spec fn Patch.column_of(self, face: Face) -> Int {
  face.low.along(@surface.side.across) - @low.along(@surface.side.across)
}

pub spec fn Patch.row_of(self, face: Face) -> Int {
  face.low.along(@surface.side.up) - @low.along(@surface.side.up)
}

pub fn Patch.faces(self) -> List<Face> {
  claim every face: Face { result.count_of(face) == Int(@has_face(face)) }

  var faces = List<Face>()
  for row in 0..@height() {
    for column in 0..@width() {
      invariant every face: Face {
        faces.count_of(face) == Int(
          @has_face(face)
            and (@row_of(face) < row or (@row_of(face) == row and @column_of(face) < column))
        )
      }

      faces.push(@face_at(column, row))
    }
  }

  faces
}
