# Notes

## Open questions about the spec

- **What are the file formats?** The spec gives none. A grid is multi-block Plot3D text, labels
  are in a second file, and the table uses CGNS's ranges and transforms, since those are what
  aerodynamicists already have.
- **Does a label or a neighbor win, if a face has both?** Neither: both faces are multiply
  claimed. A label that won would silently close a C-grid's wake cut, and a neighbor that won
  would silently open a wall. A wall with no thickness is allowed, if both of its sides have a
  label that's marked `thin`.
- **When is a face collapsed?** When its corners lie on one line or point, or two opposite corners
  are the same point. A triangle, such as a face beside a polar axis, isn't collapsed, and connects
  like any other face.
- **Is a collapsed face a fault?** No. The spec counts "collapsed" apart from "faulty", so it's
  listed, and doesn't change the exit code.
- **Should overlapping cells be found?** The spec only speaks of faces, so cells aren't examined.
  Two faces connect even if their cells lie on the same side of them.

## Rules that must always hold

1. Two faces connect only when all four corners agree exactly.
2. Following a connection there and back returns the same indices.
3. Every outer cell face is accounted for once, as connected, labeled, collapsed or faulty.
4. No join is missed: two faces that coincide, and that nothing else claims, are connected,
   however their blocks are turned.
5. A mesh with a hole, or with a face that's claimed twice, is never reported as sound.
6. A damaged grid or a label that doesn't fit it is refused, and never rounded or guessed at.
