# gridmatch

Finds how the blocks of a structured mesh join, including reversed axes, partial faces and blocks
that meet themselves. It prints a connection table, and lists the faces that are labeled, collapsed,
unmatched or multiply claimed.

    stet build -o tmp/gridmatch
    tmp/gridmatch examples/wing.xyz --labels examples/wing.labels

```text
#          block  side  i    j    k    faces  donor  side  i    j    k    transform
connected  1      imax  9:9  1:2  1:2  1      2      jmin  2:1  1:1  1:2  +j -i +k
connected  2      jmin  1:2  1:1  1:2  1      1      imax  9:9  2:1  1:2  -j +i +k
connected  1      jmin  1:3  1:1  1:3  4      1      jmin  9:7  1:1  1:3  -i -j +k
connected  1      jmin  7:9  1:1  1:3  4      1      jmin  3:1  1:1  1:3  -i -j +k

#          block  side  i    j    k    faces  note
labeled    1      imin  1:1  1:2  1:3  2      outflow
labeled    1      jmin  3:7  1:1  1:3  8      wing
labeled    1      jmax  1:9  2:2  1:3  16     farfield
labeled    1      kmin  1:9  1:2  1:1  8      symmetry
labeled    1      kmax  1:9  1:2  3:3  8      symmetry
labeled    2      imin  1:1  1:2  1:2  1      farfield
labeled    2      imax  2:2  1:2  1:2  1      farfield
labeled    2      jmax  1:2  2:2  1:2  1      outflow
labeled    2      kmin  1:2  1:2  1:1  1      symmetry
labeled    2      kmax  1:2  1:2  2:2  1      farfield
unmatched  1      imax  9:9  1:2  2:3  1

# 58 outer faces: 10 connected, 47 labeled, 0 collapsed, 1 unmatched, 0 multiply-claimed
```

It exits with 0 if the mesh is sound, 1 if any face is unmatched or multiply claimed (as here), 2 if
an input is refused, and 3 if the output couldn't be written.

## Input

**The grid** is multi-block Plot3D text, in a file or on standard input (`-`): the number of blocks,
then each block's three sizes, and then for each block every x, every y and every z, with i changing
fastest. Coordinates are 64-bit whole numbers, and there's no IBLANK. Each size is at least 2.

**Labels** are optional, and have a line each: `NAME BLOCK SIDE [I:I J:J K:K] [thin]`. A side is
imin, imax, jmin, jmax, kmin or kmax. The ranges are written as in the report, so you can copy them
from an unmatched row, and without them the label covers the whole side. For a wall with no
thickness, label both of its sides, and end both lines with `thin`.

In both files, `#` starts a comment.

## Output

Blocks and points count from 1, and ranges are of points, so `1:3` spans two faces. Each connection
has two rows, there and back. The donor's range starts at the point where the patch's does, so it
may run backward. The transform says which way i, j and k run on in the donor: `+j -i +k` is CGNS's
(2, -1, 3).

| A face is | if |
|-|-|
| connected | just one other face has its four corners and edges, and neither has a label |
| labeled | it has one label and no neighbor, or it's one side of a thin wall |
| collapsed | its corners are on one line, or two opposite corners meet |
| unmatched | it has no label and no neighbor, or its neighbor has its corners but not its edges |
| multiply-claimed | three or more faces coincide, it has two labels, or a label lies on a join |

A grid of 119 million points, with 17 million outer faces, took 19 s and 5.4 GB.

## What's proved, checked and tested

Proved, for every run that finishes:

- A face is judged connected only if each of its four corners has exactly the coordinates of the
  point that it's mapped to, and only if neither it nor its neighbor has a label.
- Following a connection there and back returns the same indices. It takes the indices of its patch,
  and no others, into the donor's range.
- Gathering a side's faces into rectangles puts each in exactly one, with faces of the same verdict.
- The test of whether a corner lies on a line is exact for all 64-bit coordinates.

Checked on every run, before anything is printed:

- Every outer face is in exactly one patch, counting both ends of each connection.
- Every point of each connection, both ways, has the coordinates of the point that it's mapped to.

Only tested: reading the two files, looking up a point by its indices, finding all of a face's
neighbors (and so that no join is missed), the rest of the rules in the table above, that each row
shows its faces' verdict, the printed text and the exit codes. The tests read the report back and
compare it face by face with a slow model, on random meshes, and run the built program on four
million points.
