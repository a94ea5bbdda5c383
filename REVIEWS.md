# Reviews

## 2027-01-07, of 1be5b01

One small bug, in the help. No wrong report, weld or exit code was found, and no panic.

### Bugs

1. **The help says that `--weld` can be repeated, and it can't.**
   - Input: `gridmatch --help`, and then `gridmatch examples/crack.xyz --gap 1 --weld --weld`.
   - Right answer: the help doesn't offer a repeat, since NOTES.md says "Each option may be given
     only once."
   - What it did: the help's line for `--weld` ends with `(can be repeated)`. The second command
     exits with 2 and `--weld was given twice (see --help)`.

### For the owner to decide

Each of these was seen. They follow the rules as they're written, but could hurt a user.

1. **A file that's cut inside its last number can pass as sound.** Write a cube from 0 to 10 in the
   form `1.000000E+01`, label its sides, and cut the last word to `1.000000E+0` or `1.000000`. It
   exits with 0, and `--weld` prints that z as 1, with no points moved.
   The only sign is a missing line ending. Should that get a warning?
2. **Blocks that overlap can pass as sound.** With every side labeled, a cube from 2 to 8 inside one
   from 0 to 10 exits with 0. So does a cube with a copy that's moved by 1 in x, even with
   `--gap 1`. An exact copy is caught.
3. **A weld can fold a cell with no warning.** Block 1 has x = 0, 10, but one corner of imax at 12.
   Block 2 has x = 10, 11, 20, and the outer sides are labeled. `--gap 2 --weld` gives block 2 a
   run of `12 11 20` and exits with 0, and the mended grid passes as sound. Thin cells at a wall
   could meet this. Should a weld be refused if it reverses an edge?
4. **Two wedges that share a triangle don't join if they double different corners.** With corners
   a, b, c, c and a, b, b, c, both faces are unmatched with no note, even with `--gap 1`. Labeling
   them then walls off the join, and exits with 0.
5. **A grid that's all zeros is sound.** One 2 x 2 x 2 block of zeros, with no labels, has six
   collapsed faces and exits with 0. A block that was rounded without being scaled could be one.
6. **One fraction stops the run.** `0.5`, or a generator's near-zero such as `6.123234E-16`, fits
   the ticket's form but exits with 2. This is the open question in NOTES.md.
7. **A gap that spans the mesh is slow.** One block of 50 x 50 x 50 points, 10 apart, takes 0.1 s
   with `--gap 1` and 73 s with `--gap 1000`.

### What was tried

- 27,000 random meshes against a separate model, written in Python for this review: cut boxes with
  rounded points, polar axes, copied blocks, sides that meet themselves and coordinates at the
  64-bit limits, all turned and mirrored, with and without labels. It compared each face's kind, the
  ranges, transforms, counts and exit codes, most notes, and that a rectangle is one patch. 6,400
  welds that moved points matched byte for byte, and both refused the same 8,800.
- Each of those runs again with its coordinates respelled at random. No output changed.
- About 50 odd or malformed numbers, values and exponents at the 64-bit limits, every line ending,
  byte-order marks, huge headers, and a file that's empty, cut short or there twice.
- Odd options and paths, a link, closed or full output, and a weld piped back into the program.
- Four million points on one line or with CR endings, 100,000 cracked blocks, 50,000 copies of a
  block, 100,000 wedges around an axis and 490,000 lines of labels. Each took under 4 s. The grid of
  119 million points wasn't run again.

## 2027-01-07, of a5874c5

A second look at the same code, where the review above didn't go. No new bug was found, and no
panic. The slip in the help is still there.

### For the owner to decide

Each of these was seen. They follow the rules as they're written, but could hurt a user.

1. **A label file that's cut short can hide a hole.** Take a block of 3 x 2 x 2 points with five
   sides labeled, and `wing 1 jmin 1:2 1:1 1:2` as the last line. One face is unmatched, and it
   exits with 1. Cut the file after `jmin`, and the label covers the whole side, so it exits with 0.
   As with a cut grid, the only sign is a missing line ending.
2. **A 2D mesh that's extruded by one unit can't use `--gap`.** A labeled block with x and y = 0,
   100 and z = 0, 1 is sound, but even `--gap 1` calls its own kmin and kmax cracked. Add a block at
   x = 101, 200, and the weld of that true crack is refused as "tied between two pairings", even if
   the k sides are `thin`. README.md says to keep D well below the shortest edge, but no D is. The
   user has to scale z first, and nothing says so.
3. **A sharp trailing edge counts as a crack, and stops every weld.** Two labeled walls that run
   from y = 1 and y = -1 at x = 0 to y = 0 at x = 100 are cracked with `--gap 2`, though no edge is
   shorter than 99. `--weld` then exits with 2. Ending both labels with `thin` gets past it, but
   the message doesn't say so.
4. **A weld can leave a new crack, and exit with 0.** Blocks 1 and 2 have x = 0, 10 and x = 11, 20,
   with y = 0, 10. Block 3 has x = 9, 20 and y = 10, 20. Every side is labeled but the two at the
   crack. `--gap 1 --weld` exits with 0, and `--gap 1` on its output exits with 1, since block 2's
   jmax is now within 1 of block 3's jmin.
5. **A weld can remove a fault by collapsing it.** Block 1 has x = 0, 10 and y = 0, 1, 20, block 2
   has x = 10, 20 and y = 0, 0, 20, and the outer sides are labeled. Block 1's narrow face of imax
   is unmatched. `--gap 1 --weld` shrinks it to a line, and exits with 0 and `points moved: 2`.
6. **Two different labels can be printed as the same name.** A name may have the invisible mark
   U+200E, as pasted text can, but the report leaves it out. Label a face `wall` with it and
   without it, and the note is `is labeled both wall and wall`. U+2066 is printed as U+FFFD.

### What was tried

- A side that meets itself: every way to join two of its rectangles, or to fold one by a mirror or
  a half turn, on five sizes of side up to 6 x 5 faces. In all 38,280 grids, each connection mapped
  every point correctly. The 29,181 that made just the intended join had one pair of rows.
- The build from before the last ticket, on 8,000 damaged copies of the examples. The 2,590 that it
  accepts give the same output today. Four million plain points take 0.15 s then and 0.16 s now.
- 119 million points: plain (22 s, 5.5 GB), with exponents on a single line of 4.6 GB (44 s), and
  cracked, welded and piped back in (95 s, 11.5 GB for the weld). The counts were right each time.
- O-grids around an airfoil, a stretched boundary layer, a rounded polar axis, coordinates that are
  multiples of 2^32 or 2^52, and a word of 100 million digits. None took over 3 s.
- The line numbers of 8,000 mistakes in grids and labels, among mixed line endings and comments.
  The example grid cut at every byte, and 14 odd label names.
- Named and non-blocking pipes, input that comes a byte at a time, a file that's replaced or emptied
  while it's read, a limit on the output's size, signals during a weld, a file name that isn't
  UTF-8, and odd values for `--weld` and `--gap`.
