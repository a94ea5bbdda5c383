# Notes

## Open questions about the spec

- Should a weld be refused whenever it collapses an unmatched face? The rule for edges doesn't stop
  one that flattens a sliver. If a face has the corners (10, 10, -10), (11, 10, 0), (10, 10, 20) and
  (10, 10, 10), and a weld takes that 11 to 10, the face becomes a line without breaking rule 11.
  That weld is accepted, and the face is no longer a fault.

## Rules that must always hold

1. Two faces connect only when all four corners agree exactly, and their cells lie on opposite sides
   of them.
2. Following a connection there and back returns the same indices.
3. Every outer cell face is accounted for once, as connected, labeled, collapsed or faulty.
4. No true join is missed: two faces that coincide, whose cells lie on opposite sides and that
   nothing else claims, are connected, however their blocks are turned or mirrored.
5. A mesh with a hole, or with a face that's claimed twice, is never reported as sound.
6. A grid with too few, too many or fractional numbers is refused, and so is a label that doesn't
   fit the grid. Nothing is rounded or guessed at.
7. With `--gap`, two faces of one cell never form a crack, and no other crack is missed, however its
   blocks are turned or mirrored, for any 64-bit coordinates.
8. `--gap` alone never adds, removes or changes a connection.
9. A weld moves no point by more than D, closes every cracked face, and breaks no connection.
10. A grid gives the same report, welded grid and exit code, whichever of the accepted forms its
    coordinates are written in.
11. A weld never reverses an edge, turns it by a right angle or more, or shrinks it to a point, for
    any 64-bit coordinates. Such an edge is called spoiled.
12. A grid with a wholly collapsed block is never reported as sound, or printed by a weld.

## Other rules

- A grid is multi-block Plot3D text, labels are in a second file, and the table uses CGNS's ranges
  and transforms.
- These forms of Plot3D are refused: `2.0` or `2.0E+00` for the block count or a size, Fortran's
  `4*0`, and a single block with no count.
- A coordinate may have any number of digits, in its exponent too. Zero is 0 whatever its exponent.
- A coordinate that's malformed, fractional or too large gets the same message.
- A whole number after the last coordinate is one too many, whichever form it's in.
- A label on a join makes both faces multiply claimed, unless both have a label that's `thin`.
- A face is collapsed if its corners lie on one line or point, or two opposite corners are the same
  point. A triangle, such as a face beside a polar axis, isn't, and connects like any other face.
- A collapsed face is listed, and doesn't change the exit code, unless all of its block's are.
- A grid with a wholly collapsed block is refused before the labels are read, so that's reported
  ahead of any mistake in them.
- A collapsed face stays collapsed whatever labels it has, and is nobody's neighbor.
- Triangles with different corners doubled are different faces. Without labels they're unmatched,
  with no note, and their labels needn't be `thin`.
- A bow tie whose diagonals are parallel has a normal of zero. It isn't collapsed, and meets its
  neighbor "at a flat cell", however deep the cells are.
- Lines that give a face the same label may overlap. A name with `thin` and the same name without
  it are different labels.
- Only one byte-order mark is skipped on a line of labels. A second, or one after a space, is part
  of a word.
- A `thin` label on a face with no neighbor is an ordinary label.
- A label's range may be written in either order, and has to enclose at least one face.
- A region that's a rectangle is one patch, but one that's folded onto itself is cut into two
  halves. Any other shape is cut into rectangles, though not always the fewest.
- Connections are listed by their lower block and side. The other rows are listed by kind, with the
  faults last, and then by block and side.
- Periodic boundaries aren't found, since their points don't coincide. They need labels.
- Only the first mistake in an input is reported, and then no table is printed.
- Each option may be given only once.
- A face with two labels isn't loose, and nor is one whose neighbor has its corners but not its
  edges.
- Blocks that reach into each other by up to D are cracked, like those that stand apart.
- A tie refuses a weld even if both partners are on one side of one block.
- A weld that's refused gives one reason. It looks for a tie, then for a point that would move too
  far, a crack that would stay open, a face that would change its kind, a spoiled edge, and last
  for a wholly collapsed block.
- Of several spoiled edges, the first is named, by block, by its lower end's k, j and i, and then
  by its axis.
- A weld that spoils no edge may change the kind of a face that's unmatched or multiply claimed.
- The count of points moved comes after the grid, and is left out if the grid couldn't be written.
