# Reviews

## 2027-01-07, of 1be5b01

One small bug, in the help. No wrong report, weld or exit code was found, and no panic.

### Bugs

1. **The help says that `--weld` can be repeated, and it can't.**
   - Input: `gridmatch --help`, and then `gridmatch examples/crack.xyz --gap 1 --weld --weld`.
   - Right answer: the help doesn't offer a repeat, since NOTES.md says "Each option may be given
     only once."
   - What it did: the help's line for `--weld` ends with `(can be repeated)`. The second command
     exits with 2 and `--weld was given twice (see --help)`.

### For the owner to decide

Each of these was seen. They follow the rules as they're written, but could hurt a user.

1. **A file that's cut inside its last number can pass as sound.** Write a cube from 0 to 10 in the
   form `1.000000E+01`, label its sides, and cut the last word to `1.000000E+0` or `1.000000`. It
   exits with 0, and `--weld` prints that z as 1, with no points moved.
   The only sign is a missing line ending. Should that get a warning?
2. **Blocks that overlap can pass as sound.** With every side labeled, a cube from 2 to 8 inside one
   from 0 to 10 exits with 0. So does a cube with a copy that's moved by 1 in x, even with
   `--gap 1`. An exact copy is caught.
3. **A weld can fold a cell with no warning.** Block 1 has x = 0, 10, but one corner of imax at 12.
   Block 2 has x = 10, 11, 20, and the outer sides are labeled. `--gap 2 --weld` gives block 2 a
   run of `12 11 20` and exits with 0, and the mended grid passes as sound. Thin cells at a wall
   could meet this. Should a weld be refused if it reverses an edge?
4. **Two wedges that share a triangle don't join if they double different corners.** With corners
   a, b, c, c and a, b, b, c, both faces are unmatched with no note, even with `--gap 1`. Labeling
   them then walls off the join, and exits with 0.
5. **A grid that's all zeros is sound.** One 2 x 2 x 2 block of zeros, with no labels, has six
   collapsed faces and exits with 0. A block that was rounded without being scaled could be one.
6. **One fraction stops the run.** `0.5`, or a generator's near-zero such as `6.123234E-16`, fits
   the ticket's form but exits with 2. This is the open question in NOTES.md.
7. **A gap that spans the mesh is slow.** One block of 50 x 50 x 50 points, 10 apart, takes 0.1 s
   with `--gap 1` and 73 s with `--gap 1000`.

### What was tried

- 27,000 random meshes against a separate model, written in Python for this review: cut boxes with
  rounded points, polar axes, copied blocks, sides that meet themselves and coordinates at the
  64-bit limits, all turned and mirrored, with and without labels. It compared each face's kind, the
  ranges, transforms, counts and exit codes, most notes, and that a rectangle is one patch. 6,400
  welds that moved points matched byte for byte, and both refused the same 8,800.
- Each of those runs again with its coordinates respelled at random. No output changed.
- About 50 odd or malformed numbers, values and exponents at the 64-bit limits, every line ending,
  byte-order marks, huge headers, and a file that's empty, cut short or there twice.
- Odd options and paths, a link, closed or full output, and a weld piped back into the program.
- Four million points on one line or with CR endings, 100,000 cracked blocks, 50,000 copies of a
  block, 100,000 wedges around an axis and 490,000 lines of labels. Each took under 4 s. The grid of
  119 million points wasn't run again.
