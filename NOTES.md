# Notes

## Open questions about the spec

- **What are the file formats?** The spec gives none. A grid is multi-block Plot3D text, labels
  are in a second file, and the table uses CGNS's ranges and transforms, since those are what
  aerodynamicists already have.
- **Does a label or a neighbor win, if a face has both?** Neither: both faces are multiply
  claimed. A label that won would silently close a C-grid's wake cut, and a neighbor that won
  would silently open a wall. A wall with no thickness is allowed, if both of its sides have a
  label that's marked `thin`.
- **When is a face collapsed?** When its corners lie on one line or point, or two opposite corners
  are the same point. A triangle, such as a face beside a polar axis, isn't collapsed, and connects
  like any other face.
- **Is a collapsed face a fault?** No. The spec counts "collapsed" apart from "faulty", so it's
  listed, and doesn't change the exit code.
- **Should overlapping cells be found?** The spec only speaks of faces, so cells aren't examined.
  Two faces connect even if their cells lie on the same side of them.

## Rules that must always hold

1. Two faces connect only when all four corners agree exactly.
2. Following a connection there and back returns the same indices.
3. Every outer cell face is accounted for once, as connected, labeled, collapsed or faulty.
4. No join is missed: two faces that coincide, and that nothing else claims, are connected,
   however their blocks are turned.
5. A mesh with a hole, or with a face that's claimed twice, is never reported as sound.
6. A grid with too few, too many or fractional numbers is refused, and so is a label that doesn't
   fit the grid. Nothing is rounded or guessed at.

## Other rules

- A collapsed face stays collapsed whatever labels it has, and is nobody's neighbor.
- Two triangles only connect if the same corner is doubled in both.
- Lines that give a face the same label may overlap. A name with `thin` and the same name without
  it are different labels.
- A `thin` label on a face with no neighbor is an ordinary label.
- A label's range may be written in either order, and has to enclose at least one face.
- A region that's a rectangle is one patch, but a side that's folded onto itself is cut at the
  fold. Any other shape is cut into rectangles, though not always the fewest.
- Connections are listed by their lower block and side. The other rows are listed by kind, with the
  faults last, and then by block and side.
- Periodic boundaries aren't found, since their points don't coincide. They need labels.
- Only the first mistake in an input is reported, and then no table is printed.
- `--labels` may be given only once.
