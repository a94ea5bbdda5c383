// Faces that coincide only join if their cells lie on opposite sides.
import server/scenarios { CommandResult, run_command }
import ../grid { Block, Point }
import ../meshes { at, box, cube, point, rectilinear }
import ./commands { far_around_pair, far_but, run_labeled, with_grid }

// Stretches a unit cube until its edges take 60 bits, while its volume stays tiny.
fn sheared(x: Int, y: Int, z: Int) -> Point {
  point(
    x + 1000000007 * y + 998244353 * z,
    1000000009 * x + 1000000016000000064 * y + 998244362107655968 * z,
    987654321 * x + 987654328679012348 * y + 1080418139572147205 * z,
  )
}

// A sheared cube, and a cell with its j reversed that runs from the cube's x = 1 to `end`.
fn slivers(end: Int) -> List<Block> {
  [
    meshes.block(at(2, 2, 2), (i, j, k) => sheared(i - 1, j - 1, k - 1)),
    meshes.block(at(2, 2, 2), (i, j, k) => sheared([1, end][i - 1], 2 - j, k - 1)),
  ]
}

test "a block that's in the grid twice overlaps its copy on every side" with scenarios {
  expected = """
    #                 block  side  i    j    k    faces  note
    multiply-claimed  1      imin  1:1  1:2  1:2  1      overlaps block 2 imin
    multiply-claimed  1      imax  2:2  1:2  1:2  1      overlaps block 2 imax
    multiply-claimed  1      jmin  1:2  1:1  1:2  1      overlaps block 2 jmin
    multiply-claimed  1      jmax  1:2  2:2  1:2  1      overlaps block 2 jmax
    multiply-claimed  1      kmin  1:2  1:2  1:1  1      overlaps block 2 kmin
    multiply-claimed  1      kmax  1:2  1:2  2:2  1      overlaps block 2 kmax
    multiply-claimed  2      imin  1:1  1:2  1:2  1      overlaps block 1 imin
    multiply-claimed  2      imax  2:2  1:2  1:2  1      overlaps block 1 imax
    multiply-claimed  2      jmin  1:2  1:1  1:2  1      overlaps block 1 jmin
    multiply-claimed  2      jmax  1:2  2:2  1:2  1      overlaps block 1 jmax
    multiply-claimed  2      kmin  1:2  1:2  1:1  1      overlaps block 1 kmin
    multiply-claimed  2      kmax  1:2  1:2  2:2  1      overlaps block 1 kmax

    # 12 outer faces: 0 connected, 0 labeled, 0 collapsed, 0 unmatched, 12 multiply-claimed

    """
  with_grid([cube(0), cube(0)], () => {
    expect run_command("grid") == CommandResult { exit_code: 1, stdout: expected }
  })
}

test "blocks that overlap by a cell aren't joined along their walls" with scenarios {
  expected = """
    #          block  side  i    j    k    faces  donor  side  i    j    k    transform
    connected  2      imax  3:3  1:2  1:2  1      3      imin  1:1  1:2  1:2  +i +j +k
    connected  3      imin  1:1  1:2  1:2  1      2      imax  3:3  1:2  1:2  +i +j +k

    #                 block  side  i    j    k    faces  note
    unmatched         1      imin  1:1  1:2  1:2  1
    unmatched         1      imax  3:3  1:2  1:2  1
    unmatched         1      jmin  1:2  1:1  1:2  1
    unmatched         1      jmax  1:2  2:2  1:2  1
    unmatched         1      kmin  1:2  1:2  1:1  1
    unmatched         1      kmax  1:2  1:2  2:2  1
    unmatched         2      imin  1:1  1:2  1:2  1
    unmatched         2      jmin  2:3  1:1  1:2  1
    unmatched         2      jmax  2:3  2:2  1:2  1
    unmatched         2      kmin  2:3  1:2  1:1  1
    unmatched         2      kmax  2:3  1:2  2:2  1
    unmatched         3      imax  2:2  1:2  1:2  1
    unmatched         3      jmin  1:2  1:1  1:2  1
    unmatched         3      jmax  1:2  2:2  1:2  1
    unmatched         3      kmin  1:2  1:2  1:1  1
    unmatched         3      kmax  1:2  1:2  2:2  1
    multiply-claimed  1      jmin  2:3  1:1  1:2  1      overlaps block 2 jmin
    multiply-claimed  1      jmax  2:3  2:2  1:2  1      overlaps block 2 jmax
    multiply-claimed  1      kmin  2:3  1:2  1:1  1      overlaps block 2 kmin
    multiply-claimed  1      kmax  2:3  1:2  2:2  1      overlaps block 2 kmax
    multiply-claimed  2      jmin  1:2  1:1  1:2  1      overlaps block 1 jmin
    multiply-claimed  2      jmax  1:2  2:2  1:2  1      overlaps block 1 jmax
    multiply-claimed  2      kmin  1:2  1:2  1:1  1      overlaps block 1 kmin
    multiply-claimed  2      kmax  1:2  1:2  2:2  1      overlaps block 1 kmax

    # 26 outer faces: 2 connected, 0 labeled, 0 collapsed, 16 unmatched, 8 multiply-claimed

    """
  bars = [0, 1].map(x => box(point(x, 0, 0), point(x + 2, 1, 1)))
  with_grid(bars + [cube(3)], () => {
    expect run_command("grid") == CommandResult { exit_code: 1, stdout: expected }
  })
}

test "a block that's pressed flat isn't joined to itself" with scenarios {
  expected = """
    #                 block  side  i    j    k    faces  note
    collapsed         1      imin  1:1  1:2  1:2  1
    collapsed         1      imax  3:3  1:2  1:2  1
    collapsed         1      jmin  1:3  1:1  1:2  2
    collapsed         1      jmax  1:3  2:2  1:2  2
    multiply-claimed  1      kmin  1:3  1:2  1:1  2      meets block 1 kmax at a flat cell
    multiply-claimed  1      kmax  1:3  1:2  2:2  2      meets block 1 kmin at a flat cell

    # 10 outer faces: 0 connected, 0 labeled, 6 collapsed, 0 unmatched, 4 multiply-claimed

    """
  with_grid([rectilinear([0, 1, 2], [0, 1], [0, 0])], () => {
    expect run_command("grid") == CommandResult { exit_code: 1, stdout: expected }
  })
}

test "a thin wall doesn't hide cells that overlap" with scenarios {
  expected = """
    #                 block  side  i    j    k    faces  note
    labeled           1      imin  1:1  1:2  1:2  1      far
    labeled           1      imax  2:2  1:2  1:2  1      far
    labeled           1      jmin  1:2  1:1  1:2  1      far
    labeled           1      jmax  1:2  2:2  1:2  1      far
    labeled           1      kmax  1:2  1:2  2:2  1      far
    labeled           2      imin  1:1  1:2  1:2  1      far
    labeled           2      imax  2:2  1:2  1:2  1      far
    labeled           2      jmin  1:2  1:1  1:2  1      far
    labeled           2      jmax  1:2  2:2  1:2  1      far
    labeled           2      kmax  1:2  1:2  2:2  1      far
    multiply-claimed  1      kmin  1:2  1:2  1:1  1      overlaps block 2 kmin
    multiply-claimed  2      kmin  1:2  1:2  1:1  1      overlaps block 1 kmin

    # 12 outer faces: 0 connected, 10 labeled, 0 collapsed, 0 unmatched, 2 multiply-claimed

    """
  tall = meshes.brick(point(0, 0, 0), point(1, 1, 2))
  text = far_but(1, [:kmin]) + far_but(2, [:kmin]) + "plate 1 kmin thin\nplate 2 kmin thin"
  with_grid([cube(0), tall], () => {
    expect run_labeled(text) == CommandResult { exit_code: 1, stdout: expected }
  })
}

test "cells aren't compared if the edges differ, or a label lies on the join" with scenarios {
  with_grid([meshes.twisted_cube(), cube(0)], () => {
    expect run_labeled("").stdout.contains("has the corners of block 1 imax, but not its edges")
    expect run_labeled("a 1 imax thin\nb 2 imax thin").stdout.contains(" 2 labeled,")
    expect run_labeled("").stdout.contains("overlaps block 1 imin")
    expect run_labeled("a 1 imin thin").stdout.count("imin across the label a") == 2
  })
}

test "huge slivers on opposite sides of a face join, though one is mirrored" with scenarios {
  expected = """
    #          block  side  i    j    k    faces  donor  side  i    j    k    transform
    connected  1      imax  2:2  1:2  1:2  1      2      imin  1:1  2:1  1:2  +i -j +k
    connected  2      imin  1:1  1:2  1:2  1      1      imax  2:2  2:1  1:2  +i -j +k

    #        block  side  i    j    k    faces  note
    labeled  1      imin  1:1  1:2  1:2  1      far
    labeled  1      jmin  1:2  1:1  1:2  1      far
    labeled  1      jmax  1:2  2:2  1:2  1      far
    labeled  1      kmin  1:2  1:2  1:1  1      far
    labeled  1      kmax  1:2  1:2  2:2  1      far
    labeled  2      imax  2:2  1:2  1:2  1      far
    labeled  2      jmin  1:2  1:1  1:2  1      far
    labeled  2      jmax  1:2  2:2  1:2  1      far
    labeled  2      kmin  1:2  1:2  1:1  1      far
    labeled  2      kmax  1:2  1:2  2:2  1      far

    # 12 outer faces: 2 connected, 10 labeled, 0 collapsed, 0 unmatched, 0 multiply-claimed

    """
  with_grid(slivers(2), () => {
    expect run_labeled(far_around_pair) == CommandResult { exit_code: 0, stdout: expected }
  })
}

test "huge slivers on the same side of a face overlap" with scenarios {
  expected = """
    #                 block  side  i    j    k    faces  note
    labeled           1      imin  1:1  1:2  1:2  1      far
    labeled           1      jmin  1:2  1:1  1:2  1      far
    labeled           1      jmax  1:2  2:2  1:2  1      far
    labeled           1      kmin  1:2  1:2  1:1  1      far
    labeled           1      kmax  1:2  1:2  2:2  1      far
    labeled           2      imax  2:2  1:2  1:2  1      far
    labeled           2      jmin  1:2  1:1  1:2  1      far
    labeled           2      jmax  1:2  2:2  1:2  1      far
    labeled           2      kmin  1:2  1:2  1:1  1      far
    labeled           2      kmax  1:2  1:2  2:2  1      far
    multiply-claimed  1      imax  2:2  1:2  1:2  1      overlaps block 2 imin
    multiply-claimed  2      imin  1:1  1:2  1:2  1      overlaps block 1 imax

    # 12 outer faces: 0 connected, 10 labeled, 0 collapsed, 0 unmatched, 2 multiply-claimed

    """
  with_grid(slivers(-1), () => {
    expect run_labeled(far_around_pair) == CommandResult { exit_code: 1, stdout: expected }
  })
}
