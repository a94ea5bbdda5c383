// Positions in a block's array of points, and the ways that one block's can map onto another's.

pub type Axis = i | j | k

// A position in a block. A block's first point is at (1, 1, 1), as in Plot3D and CGNS.
pub data Index { i: Int, j: Int, k: Int }

// An index as claims see it. Its numbers have no limit, so a claim that uses it can't overflow.
pub spec data ExactIndex { i: Int, j: Int, k: Int }

pub spec fn Index.exact(self) -> ExactIndex { ExactIndex { i: @i, j: @j, k: @k } }

pub spec fn ExactIndex.along(self, axis: Axis) -> Int {
  match axis {
    :i => @i
    :j => @j
    :k => @k
  }
}

pub spec fn ExactIndex.moved(self, axis: Axis, steps: Int) -> ExactIndex {
  ExactIndex {
    i: if axis == :i { @i + steps } else { @i },
    j: if axis == :j { @j + steps } else { @j },
    k: if axis == :k { @k + steps } else { @k },
  }
}

pub fn Index.along(self, axis: Axis) -> Int {
  match axis {
    :i => @i
    :j => @j
    :k => @k
  }
}

pub fn Index.moved(self, axis: Axis, steps: Int) -> Index {
  match axis {
    :i => Index { ..self, i: @i + steps }
    :j => Index { ..self, j: @j + steps }
    :k => Index { ..self, k: @k + steps }
  }
}

pub data Direction { axis: Axis, is_reversed: Bool }

pub fn Direction.opposite(self) -> Direction { Direction { ..self, is_reversed: not @is_reversed } }

pub spec fn ExactIndex.stepped(self, direction: Direction, steps: Int) -> ExactIndex {
  @moved(direction.axis, if direction.is_reversed { -steps } else { steps })
}

pub fn Index.stepped(self, direction: Direction, steps: Int = 1) -> Index {
  @moved(direction.axis, if direction.is_reversed { -steps } else { steps })
}

// The direction in which each of a block's axes runs on in the block that it joins.
pub data Transform { i: Direction, j: Direction, k: Direction }
  where i.axis != j.axis, j.axis != k.axis, i.axis != k.axis

pub fn Transform.of_axis(self, axis: Axis) -> Direction {
  match axis {
    :i => @i
    :j => @j
    :k => @k
  }
}

// Returns the direction that this transform turns into the forward direction of `axis`.
fn Transform.source_of(self, axis: Axis) -> Direction {
  source: Axis = if @i.axis == axis { :i } else if @j.axis == axis { :j } else { :k }
  Direction { axis: source, is_reversed: @of_axis(source).is_reversed }
}

fn Transform.inverse(self) -> Transform {
  Transform { i: @source_of(:i), j: @source_of(:j), k: @source_of(:k) }
}

const zero = Index { i: 0, j: 0, k: 0 }

// Takes one block's indices to another's. `offset` is where (0, 0, 0) goes, so two mappings that
// act alike are equal, whichever faces they were worked out from.
pub type Mapping { pub readonly transform: Transform, offset: Index }

pub Mapping is Equal

// How far along `axis` some steps in this direction go.
spec fn Direction.share(self, axis: Axis, steps: Int) -> Int {
  if @axis != axis { 0 } else if @is_reversed { -steps } else { steps }
}

// One row of the transform, written as a matrix as in CGNS, times an index.
spec fn Transform.row_times(self, axis: Axis, index: ExactIndex) -> Int {
  @i.share(axis, index.i) + @j.share(axis, index.j) + @k.share(axis, index.k)
}

pub spec fn Mapping.image(self, index: ExactIndex) -> ExactIndex {
  ExactIndex {
    i: @offset.i + @transform.row_times(:i, index),
    j: @offset.j + @transform.row_times(:j, index),
    k: @offset.k + @transform.row_times(:k, index),
  }
}

pub spec fn Mapping.is_inverse_of(self, other: Mapping) -> Bool {
  every index: ExactIndex {
    @image(other.image(index)) == index and other.image(@image(index)) == index
  }
}

// Returns the mapping with this transform that takes `from` to `to`.
pub fn Mapping.new(transform: Transform, from: Index, to: Index) -> Mapping {
  claim result.transform == transform
  claim result.follow(from) == to
  claim result.image(from.exact()) == to.exact()

  turned = Mapping { transform, offset: zero }.follow(from)
  Mapping {
    transform,
    offset: Index { i: to.i - turned.i, j: to.j - turned.j, k: to.k - turned.k },
  }
}

pub fn Mapping.follow(self, index: Index) -> Index {
  @offset
    .stepped(@transform.i, index.i)
    .stepped(@transform.j, index.j)
    .stepped(@transform.k, index.k)
}

pub fn Mapping.inverse(self) -> Mapping {
  claim result.is_inverse_of(self)

  Mapping.new(@transform.inverse(), @offset, zero)
}

// Whether it reverses the axis about the middle of a cell, and not about a point.
pub fn Mapping.mirrors_a_cell(self, axis: Axis) -> Bool {
  @transform.of_axis(axis) == Direction { axis, is_reversed: true } and @offset.along(axis) % 2 != 0
}

pub proof fn follow_gives_the_image(mapping: Mapping, index: Index) {
  claim if mapping.follow(index) returns image { image.exact() == mapping.image(index.exact()) }
}

pub proof fn inverse_undoes(mapping: Mapping, index: Index) {
  claim mapping.inverse().follow(mapping.follow(index)) == index
  claim mapping.follow(mapping.inverse().follow(index)) == index
}

// The transform means what a reader of the table takes it to mean.
pub proof fn steps_follow_the_transform(mapping: Mapping, index: Index, axis: Axis, steps: Int) {
  claim mapping.follow(index.moved(axis, steps))
    == mapping.follow(index).stepped(mapping.transform.of_axis(axis), steps)
}
