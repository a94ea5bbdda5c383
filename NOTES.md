# Notes

## Rules that must always hold

1. Two faces connect only when all four corners agree exactly, and their cells lie on opposite sides
   of them.
2. Following a connection there and back returns the same indices.
3. Every outer cell face is accounted for once, as connected, labeled, collapsed or faulty.
4. No true join is missed: two faces that coincide, whose cells lie on opposite sides and that
   nothing else claims, are connected, however their blocks are turned or mirrored.
5. A mesh with a hole, or with a face that's claimed twice, is never reported as sound.
6. A grid with too few, too many or fractional numbers is refused, and so is a label that doesn't
   fit the grid. Nothing is rounded or guessed at.
7. With `--gap`, two faces of one cell never form a crack, and no other crack is missed, however its
   blocks are turned or mirrored, for any 64-bit coordinates.
8. `--gap` alone never adds, removes or changes a connection.
9. A weld moves no point by more than D, closes every cracked face, and breaks no connection.
10. A grid gives the same report, welded grid and exit code, whichever of the accepted forms its
    coordinates are written in.
11. A weld never reverses an edge, turns it by a right angle or more, or shrinks it to a point, for
    any 64-bit coordinates. Such an edge is called spoiled.
12. A grid with a wholly collapsed block is never reported as sound, or printed by a weld.

## Other rules

SPEC.md and README.md give the rest.

### Input

- Each option may be given only once.
- Only the first mistake in the inputs is reported. The grid's come before the labels', and a wholly
  collapsed block counts as one of the grid's.
- Fortran's repeat counts, such as `4*0`, are refused, and so is a single block with no block count.
- An exponent may have any number of digits, and zero is 0 whatever its exponent.
- A coordinate gets the same message whether it's malformed, fractional or too large. A whole number
  after the last coordinate is reported as one too many, whichever form it's in.
- Only one byte-order mark is skipped on a line of labels. A second, or one after a space, is part
  of a word.
- A label's range may be written in either order.
- Lines that give a face the same label may overlap. A name with `thin` and the same name without it
  are different labels, though either will do for a face with no neighbor.

### The report

- A collapsed face is nobody's neighbor.
- A triangle, such as a face beside a polar axis, connects like any other face. Two that double
  different corners aren't neighbors, so they're unmatched with no note, or else have labels that
  needn't be `thin`.
- A bow tie whose diagonals are parallel has a normal of zero. It isn't collapsed, and meets its
  neighbor "at a flat cell", however deep the cells are.
- A region that's a rectangle is one patch, but one that's folded onto itself is cut into two
  halves. Any other shape is cut into rectangles, though not always the fewest.
- Connections are listed by their lower block and side. The other rows are listed by kind, with the
  faults last, and then by block and side.

### Cracks and welds

- Blocks that reach into each other by up to D are cracked, like those that stand apart.
- A tie refuses a weld even if both partners are on one side of one block.
- A weld that's refused gives one reason, which is the first that applies in README.md's list. Of
  several spoiled edges it names the first, by block, by its lower end's k, j and i, and then by its
  axis.
- A weld that spoils no edge may change the kind of a face that's unmatched or multiply claimed.
- The count of points moved comes after the grid, and is left out if the grid couldn't be written.
