# gridmatch

Aerodynamicists divide the air around a wing into blocks, each a three-dimensional array of points.
gridmatch finds how those blocks join, including reversed axes, partial faces and blocks that meet
themselves. It prints a connection table, and shows where the mesh has a hole or claims a face
twice. It can also find cracks between blocks, and weld them shut.

## Checking a mesh

From the top of this project, build the command, and give it a grid and its boundary labels:

    stet build -o tmp/gridmatch
    tmp/gridmatch examples/wing.xyz --labels examples/wing.labels

```text
#          block  side  i    j    k    faces  donor  side  i    j    k    transform
connected  1      imax  9:9  1:2  1:2  1      2      jmin  2:1  1:1  1:2  +j -i +k
connected  2      jmin  1:2  1:1  1:2  1      1      imax  9:9  2:1  1:2  -j +i +k
connected  1      jmin  1:3  1:1  1:3  4      1      jmin  9:7  1:1  1:3  -i -j +k
connected  1      jmin  7:9  1:1  1:3  4      1      jmin  3:1  1:1  1:3  -i -j +k

#          block  side  i    j    k    faces  note
labeled    1      imin  1:1  1:2  1:3  2      outflow
labeled    1      jmin  3:7  1:1  1:3  8      wing
labeled    1      jmax  1:9  2:2  1:3  16     farfield
labeled    1      kmin  1:9  1:2  1:1  8      symmetry
labeled    1      kmax  1:9  1:2  3:3  8      symmetry
labeled    2      imin  1:1  1:2  1:2  1      farfield
labeled    2      imax  2:2  1:2  1:2  1      farfield
labeled    2      jmax  1:2  2:2  1:2  1      outflow
labeled    2      kmin  1:2  1:2  1:1  1      symmetry
labeled    2      kmax  1:2  1:2  2:2  1      farfield
unmatched  1      imax  9:9  1:2  2:3  1

# 58 outer faces: 10 connected, 47 labeled, 0 collapsed, 1 unmatched, 0 multiply-claimed
```

Here block 1 joins block 2, and meets itself along the wing's wake. The last row is a hole: one face
of block 1 has neither a neighbor nor a label.

The command exits with 0 if the mesh is sound, 1 if any face is unmatched (as here), multiply
claimed or cracked, 2 if an input or a weld is refused, and 3 if the output couldn't be written. If
its reader goes away, as `| head` does, it ends quietly with 141.

## Input

**The grid** is multi-block Plot3D text, in a file or on standard input (`-`): the number of blocks,
then each block's three sizes, and then for each block every x, every y and every z, with i changing
fastest. Coordinates are 64-bit whole numbers, and there's no IBLANK. Each size is at least 2.

A grid is refused if every outer face of some block is collapsed, as when a small block is rounded
without being scaled. The message names the lowest such block. In any other block, collapsed faces
are harmless.

**A coordinate** may be written as Fortran and grid generators write it. It has these parts, in
order, with no spaces:

- an optional `+` or `-`;
- one or more digits, with at most one decimal point before, among or after them;
- an optional exponent: `E`, `e`, `D` or `d`, an optional sign, and one or more digits.

So `10`, `10.`, `+10.00`, `.1E2`, `1d1`, `100e-1` and `1.000000E+01` are the same coordinate, `-0.0`
is 0, and one file may mix the forms. **Its value still has to be whole:** nothing is rounded, so
`0.5` and `1.25E+01` are refused, as is `1.0E+19`, which doesn't fit in 64 bits. The block count,
the sizes, the labels' numbers and `--gap` have no point or exponent.

**Labels** are optional, and have a line each: `NAME BLOCK SIDE [I:I J:J K:K] [thin]`. A side is
imin, imax, jmin, jmax, kmin or kmax. The ranges are written as in the report, so you can copy them
from an unmatched row. They have to enclose at least one face, and without them the label covers the
whole side. For a wall with no thickness, label both of its sides, and end both lines with `thin`.

A byte-order mark at the start of any line of labels is skipped, so files can be joined with `cat`.
A name is refused if it has one elsewhere, or has a control character (U+0000 to U+001F, U+007F to
U+009F). Other names are compared byte for byte.

In both files, `#` starts a comment, and a line ends with LF, CR LF or CR.

## Output

Each row is a **patch**, which is a rectangle of faces on one side of a block. Blocks and points
count from 1, and ranges are of points, as in CGNS, so `1:3` spans two faces. Each connection has
two rows, there and back. The donor's range starts at the point where the patch's does, so it may
run backward. The transform says which way i, j and k run on in the donor: `+j -i +k` is CGNS's (2,
-1, 3).

| A face is | if |
|-|-|
| connected | just one other face has its four corners, their edges agree, their cells lie on opposite sides, and neither has a label |
| labeled | it has one label and no neighbor, or it's one side of a thin wall |
| collapsed | its corners are on one line, or two opposite corners meet |
| unmatched | it has no label and no neighbor, or its neighbor has its corners but not its edges |
| multiply-claimed | three or more faces coincide, it has two labels, a label lies on a join, or the rule below finds an overlap or a flat cell |

If several rows fit, a face is collapsed before anything else, and then multiply claimed. The two
sides of a thin wall don't count as a join.

**Which side a cell is on** is decided exactly. With a face's corners a, b, c and d in order, its
normal is (c − a) × (d − b). A cell's depth is the sum of its four edges that run from the face's
corners one index step into its block. That one normal has a dot product with each cell's depth:

| If | the two faces are | with a note such as |
|-|-|-|
| one is positive and one negative | connected, or labeled in a thin wall | |
| both are positive, or both negative | multiply-claimed | `overlaps block 2 imin` |
| either is zero | multiply-claimed | `meets block 1 kmax at a flat cell` |

This applies to two faces whose edges agree, and that would otherwise be connected or be a thin
wall. Blocks may be right- or left-handed.

## Finding and welding cracks

Blocks that were rounded separately often miss each other by a unit. `--gap D` names such faces,
for any whole number D from 1 to 2^63 − 1:

    tmp/gridmatch examples/crack.xyz --labels examples/crack.labels --gap 1

```text
...
cracked  1      imax  2:2  1:2  1:2  1      misses block 2 imin by 1
cracked  2      imin  1:1  1:2  1:2  1      misses block 1 imax by 1

# 12 outer faces: 0 connected, 10 labeled, 0 collapsed, 0 unmatched, 0 multiply-claimed, 2 cracked
```

- A face is **loose** if it would be unmatched or labeled, and has no neighbor.
- Two faces' corners can be paired in eight ways that keep the edges. A pairing's **gap** is the
  largest difference in x, y or z between two corners that it pairs.
- Two loose faces form a **crack** if a pairing's gap is at most D, their cells lie on opposite
  sides by each face's normal, and they aren't both `thin`. Any other label doesn't hide a crack.
- Two faces of one cell never form a crack, whatever D is. Each may still form one with any other
  face, in its own block too.
- A cracked face's **partner** is the face that gives its least gap, or on a tie the one in the
  lowest block and side. Rows are gathered by the partner's side, and give their widest gap.

Add `--weld` to print a mended grid in place of the report. Send it to a new file, since the shell
would empty the old one before it's read:

    tmp/gridmatch examples/crack.xyz --labels examples/crack.labels --gap 1 --weld > tmp/mended.xyz

```text
gridmatch: points moved: 1
```

Each cracked face's best pairing links its corners' positions with its partner's. Every point at a
linked position, in any block, moves to the first point of its group, by block and then k, j and i.
The mended grid is printed in plain whole numbers, and a point that's only respelled hasn't moved.
The exit code is the mended grid's, with the same labels and no `--gap`, so here it's 0. The whole
weld is refused, with a message that names a face, a point, an edge or a block, if:

- a cracked face's gap is tied between two partners or two pairings;
- a point would move by more than D;
- a cracked face wouldn't be connected to its partner, as when a label lies on the crack;
- any other face that's connected, labeled or collapsed would change its kind;
- an edge would be spoiled, by shrinking to a point or turning by a right angle or more; or
- every outer face of some block would be collapsed.

An **edge** runs between two points of a block that are one index step apart, on its surface or
inside it. It's **spoiled** unless the dot product of its vectors before and after the weld is
greater than zero, exactly. An edge whose ends already coincide is never spoiled.

## Limits

**Reading**

- A grid that's cut inside its last number, or a label file that's cut after its last side, can be
  read with no warning.

**Matching**

- Cells that overlap without sharing an outer face aren't found.
- Periodic boundaries aren't found, since their points don't coincide. They need labels.
- A triangle counts as four corners with one doubled, so two triangles join only if they double the
  same corner.

**Cracks and welds**

- Cracks wider than D aren't found.
- If D spans a block that's two or more cells thick, its own two sides can count as a crack.
- A sharp trailing edge can count as a crack and stop a weld, unless both of its labels are `thin`.
- A mesh that's one unit deep may need its depth scaled up before it can be welded, since its
  cracked faces fit just as well upside down, and that tie refuses the weld.
- A weld checks edges but not volumes, so D should be well below the shortest edge.
- A weld that spoils no edge may flatten an unmatched sliver to a line, which is then no fault.
- A weld can bring labeled faces within D of each other, so run `--gap` on its output.

**Printing**

- The report drops or replaces direction marks in a name, so two different labels can print alike.
- Exit code 3 is for a report or a grid. If the help can't be written, the code is 101.

## Timings

These are rough, since the same run can vary by half on the shared machine that gave them.

| Grid | Job | Time | Memory |
|-|-|-|-|
| 4 million points | a report | 0.5 s | 0.2 GB |
| the same, in the form `1.000000E+01` | a report | 1.5 s | 0.2 GB |
| a million loose faces | `--gap`, with D smaller than the cells | 2 s | 0.6 GB |
| the same | `--weld` | 3 s | 0.6 GB |
| the same | `--gap`, with D as long as three cells | 90 s | 0.6 GB |
| 119 million points, with 17 million outer faces | a report | 25 s | 6 GB |
| the same | `--gap`, finding 5 million cracked faces | 30 s | 9 GB |
| the same | `--weld` | 100 s | 12 GB |

A large D takes time for each pair of loose faces within it. Each line of labels takes time for each
face that it names, even if an earlier line named it too.

## What's proved, checked and tested

In any run that finishes, and for any 64-bit coordinates, you can rely on these:

- **Every connection is true, and none is missed,** however the blocks are turned or mirrored.
- **Following a connection there and back returns the same indices.**
- **Every outer face is accounted for once,** as the kind that the rules above give it.
- **A mesh with a hole, or with a face that's claimed twice, is never reported as sound.**
- **`--gap` finds just the cracks that the rules above define,** and changes no face's connection.
- **A weld that isn't refused closes every cracked face,** moves no point by more than D, breaks no
  connection and spoils no edge.

They're proved of what the program finds, from the grid and the labels as they were read, and some
rest on the checks below. **Writing that out, as a report or as a mended grid, is only tested.**

### Proved in more detail

- Connected faces have exactly the same four corners, and cells on opposite sides. So do the sides
  of a thin wall whose edges agree. A step out of one block's indices is a step into its donor's.
- The rule for a cell's side gives the same answer from either face. It's right for a face that has
  an area and lies in a plane, unless a cell crosses that plane or lies flat in it.
- A face that has an area is never called collapsed.
- Each side is where its name says: imax is at its block's last i, and so on.
- A cracked patch names its partners' block and side, and gives their widest gap. A cracked face's
  partner is cracked too.
- A weld keeps the blocks' sizes, and moves only points that lie at a cracked face's corner.
- A refused input or weld exits with 2, and gives no report or grid. Otherwise, unless output is
  lost, the code is 0 for a sound mesh and 1 for any other. A weld's is its mended grid's.
- An accepted grid holds exactly the whole numbers that its words spell, where Plot3D's layout puts
  them. A word counts as a coordinate just if it's in a form above, is whole and fits in 64 bits. A
  well-formed grid is refused just if it has a wholly collapsed block.
- Every line of labels is applied as it's written, or the file is refused. A comment hides nothing
  before its `#`, and nothing after its line.

### Checked before anything is printed

These checks are proved to mean what's said here.

- Every run checks that each outer face is in exactly one patch, and that each point of a connection
  has the coordinates of the point that it's mapped to. A run that failed this would panic, with
  exit code 101. The proofs of the exit code, and that no join or crack is missed, rely on it.
- Every weld is checked for each of the six reasons to refuse it.

### Only tested

- A run finishes: valid input is accepted, and the check on every run passes.
- The files that are read are the ones named, and splitting them loses no line or word.
- Respelling a grid's coordinates changes no report, weld or exit code.
- Byte-order marks are skipped, and the right names and options are refused.
- The report gives every patch its row, with the right kind, ranges, transform, count and note, and
  in the right order.
- A region that's a rectangle is one patch, or two halves if it's folded onto itself, and `--gap`
  leaves the connections cut into the same rows.
- A weld puts its points where the rule says, counts them, and is only refused for the reasons
  above. Its grid reads back the same.
- The help, the messages and the exit codes for lost output are right, and a long label doesn't fill
  memory.

The tests compare reports and welds with a slow model, on random meshes with small and with 64-bit
coordinates. Those in src/end_to_end/ run the whole command, and those in test/ run the built
program on large grids. To check it all, run `stet prove --thorough` and `stet test --thorough
--scripts`.
