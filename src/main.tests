// These tests run the real main on a simulated machine.
import server/scenarios { CommandResult, read_file, run_command, start_command, write_file }
import ./grid { Block, Point }
import ./meshes { as_plot3d, at, bar, box, cube, point, rectilinear }
import ./end_to_end/commands { far_around_pair, far_but, refused, run_labeled, with_grid }

test "prints a C-grid's wake both ways, and its unmatched faces" with scenarios {
  expected = """
    #          block  side  i    j    k    faces  donor  side  i    j    k    transform
    connected  1      jmin  1:3  1:1  1:3  4      1      jmin  9:7  1:1  1:3  -i -j +k
    connected  1      jmin  7:9  1:1  1:3  4      1      jmin  3:1  1:1  1:3  -i -j +k

    #          block  side  i    j    k    faces  note
    unmatched  1      imin  1:1  1:2  1:3  2
    unmatched  1      imax  9:9  1:2  1:3  2
    unmatched  1      jmin  3:7  1:1  1:3  8
    unmatched  1      jmax  1:9  2:2  1:3  16
    unmatched  1      kmin  1:9  1:2  1:1  8
    unmatched  1      kmax  1:9  1:2  3:3  8

    # 52 outer faces: 8 connected, 0 labeled, 0 collapsed, 44 unmatched, 0 multiply-claimed

    """
  with_grid([meshes.c_grid()], () => {
    expect run_command("grid") == CommandResult { exit_code: 1, stdout: expected }
    expect run_command("-", input: read_file("grid") else panic("no grid")).stdout == expected
  })
}

test "says what a faulty face meets" with scenarios {
  with_grid([cube(0), cube(1), cube(1)], () => {
    expect run_command("grid").stdout.contains(
      "multiply-claimed  1      imax  2:2  1:2  1:2  1      meets block 2 imin and 1 other\n"
    )
  })
}

test "says why a twisted face is unmatched" with scenarios {
  with_grid([meshes.twisted_cube(), cube(1)], () => {
    expect run_command("grid").stdout.contains(
      "unmatched  2      imin  1:1  1:2  1:2  1      has the corners of block 1 imax, but not its"
    )
  })
}

test "a block that's in the grid twice overlaps its copy on every side" with scenarios {
  expected = """
    #                 block  side  i    j    k    faces  note
    multiply-claimed  1      imin  1:1  1:2  1:2  1      overlaps block 2 imin
    multiply-claimed  1      imax  2:2  1:2  1:2  1      overlaps block 2 imax
    multiply-claimed  1      jmin  1:2  1:1  1:2  1      overlaps block 2 jmin
    multiply-claimed  1      jmax  1:2  2:2  1:2  1      overlaps block 2 jmax
    multiply-claimed  1      kmin  1:2  1:2  1:1  1      overlaps block 2 kmin
    multiply-claimed  1      kmax  1:2  1:2  2:2  1      overlaps block 2 kmax
    multiply-claimed  2      imin  1:1  1:2  1:2  1      overlaps block 1 imin
    multiply-claimed  2      imax  2:2  1:2  1:2  1      overlaps block 1 imax
    multiply-claimed  2      jmin  1:2  1:1  1:2  1      overlaps block 1 jmin
    multiply-claimed  2      jmax  1:2  2:2  1:2  1      overlaps block 1 jmax
    multiply-claimed  2      kmin  1:2  1:2  1:1  1      overlaps block 1 kmin
    multiply-claimed  2      kmax  1:2  1:2  2:2  1      overlaps block 1 kmax

    # 12 outer faces: 0 connected, 0 labeled, 0 collapsed, 0 unmatched, 12 multiply-claimed

    """
  with_grid([cube(0), cube(0)], () => {
    expect run_command("grid") == CommandResult { exit_code: 1, stdout: expected }
  })
}

test "blocks that overlap by a cell aren't joined along their walls" with scenarios {
  expected = """
    #          block  side  i    j    k    faces  donor  side  i    j    k    transform
    connected  2      imax  3:3  1:2  1:2  1      3      imin  1:1  1:2  1:2  +i +j +k
    connected  3      imin  1:1  1:2  1:2  1      2      imax  3:3  1:2  1:2  +i +j +k

    #                 block  side  i    j    k    faces  note
    unmatched         1      imin  1:1  1:2  1:2  1
    unmatched         1      imax  3:3  1:2  1:2  1
    unmatched         1      jmin  1:2  1:1  1:2  1
    unmatched         1      jmax  1:2  2:2  1:2  1
    unmatched         1      kmin  1:2  1:2  1:1  1
    unmatched         1      kmax  1:2  1:2  2:2  1
    unmatched         2      imin  1:1  1:2  1:2  1
    unmatched         2      jmin  2:3  1:1  1:2  1
    unmatched         2      jmax  2:3  2:2  1:2  1
    unmatched         2      kmin  2:3  1:2  1:1  1
    unmatched         2      kmax  2:3  1:2  2:2  1
    unmatched         3      imax  2:2  1:2  1:2  1
    unmatched         3      jmin  1:2  1:1  1:2  1
    unmatched         3      jmax  1:2  2:2  1:2  1
    unmatched         3      kmin  1:2  1:2  1:1  1
    unmatched         3      kmax  1:2  1:2  2:2  1
    multiply-claimed  1      jmin  2:3  1:1  1:2  1      overlaps block 2 jmin
    multiply-claimed  1      jmax  2:3  2:2  1:2  1      overlaps block 2 jmax
    multiply-claimed  1      kmin  2:3  1:2  1:1  1      overlaps block 2 kmin
    multiply-claimed  1      kmax  2:3  1:2  2:2  1      overlaps block 2 kmax
    multiply-claimed  2      jmin  1:2  1:1  1:2  1      overlaps block 1 jmin
    multiply-claimed  2      jmax  1:2  2:2  1:2  1      overlaps block 1 jmax
    multiply-claimed  2      kmin  1:2  1:2  1:1  1      overlaps block 1 kmin
    multiply-claimed  2      kmax  1:2  1:2  2:2  1      overlaps block 1 kmax

    # 26 outer faces: 2 connected, 0 labeled, 0 collapsed, 16 unmatched, 8 multiply-claimed

    """
  bars = [0, 1].map(x => box(point(x, 0, 0), point(x + 2, 1, 1)))
  with_grid(bars + [cube(3)], () => {
    expect run_command("grid") == CommandResult { exit_code: 1, stdout: expected }
  })
}

test "a block that's pressed flat isn't joined to itself" with scenarios {
  expected = """
    #                 block  side  i    j    k    faces  note
    collapsed         1      imin  1:1  1:2  1:2  1
    collapsed         1      imax  3:3  1:2  1:2  1
    collapsed         1      jmin  1:3  1:1  1:2  2
    collapsed         1      jmax  1:3  2:2  1:2  2
    multiply-claimed  1      kmin  1:3  1:2  1:1  2      meets block 1 kmax at a flat cell
    multiply-claimed  1      kmax  1:3  1:2  2:2  2      meets block 1 kmin at a flat cell

    # 10 outer faces: 0 connected, 0 labeled, 6 collapsed, 0 unmatched, 4 multiply-claimed

    """
  with_grid([rectilinear([0, 1, 2], [0, 1], [0, 0])], () => {
    expect run_command("grid") == CommandResult { exit_code: 1, stdout: expected }
  })
}

test "a thin wall doesn't hide cells that overlap" with scenarios {
  expected = """
    #                 block  side  i    j    k    faces  note
    labeled           1      imin  1:1  1:2  1:2  1      far
    labeled           1      imax  2:2  1:2  1:2  1      far
    labeled           1      jmin  1:2  1:1  1:2  1      far
    labeled           1      jmax  1:2  2:2  1:2  1      far
    labeled           1      kmax  1:2  1:2  2:2  1      far
    labeled           2      imin  1:1  1:2  1:2  1      far
    labeled           2      imax  2:2  1:2  1:2  1      far
    labeled           2      jmin  1:2  1:1  1:2  1      far
    labeled           2      jmax  1:2  2:2  1:2  1      far
    labeled           2      kmax  1:2  1:2  2:2  1      far
    multiply-claimed  1      kmin  1:2  1:2  1:1  1      overlaps block 2 kmin
    multiply-claimed  2      kmin  1:2  1:2  1:1  1      overlaps block 1 kmin

    # 12 outer faces: 0 connected, 10 labeled, 0 collapsed, 0 unmatched, 2 multiply-claimed

    """
  tall = meshes.brick(point(0, 0, 0), point(1, 1, 2))
  text = far_but(1, [:kmin]) + far_but(2, [:kmin]) + "plate 1 kmin thin\nplate 2 kmin thin"
  with_grid([cube(0), tall], () => {
    expect run_labeled(text) == CommandResult { exit_code: 1, stdout: expected }
  })
}

test "cells aren't compared if the edges differ, or a label lies on the join" with scenarios {
  with_grid([meshes.twisted_cube(), cube(0)], () => {
    expect run_labeled("").stdout.contains("has the corners of block 1 imax, but not its edges")
    expect run_labeled("a 1 imax thin\nb 2 imax thin").stdout.contains(" 2 labeled,")
    expect run_labeled("").stdout.contains("overlaps block 1 imin")
    expect run_labeled("a 1 imin thin").stdout.count("imin across the label a") == 2
  })
}

// Stretches a unit cube until its edges take 60 bits, while its volume stays tiny.
fn sheared(x: Int, y: Int, z: Int) -> Point {
  point(
    x + 1000000007 * y + 998244353 * z,
    1000000009 * x + 1000000016000000064 * y + 998244362107655968 * z,
    987654321 * x + 987654328679012348 * y + 1080418139572147205 * z,
  )
}

// A sheared cube, and a cell with its j reversed that runs from the cube's x = 1 to `end`.
fn slivers(end: Int) -> List<Block> {
  [
    meshes.block(at(2, 2, 2), (i, j, k) => sheared(i - 1, j - 1, k - 1)),
    meshes.block(at(2, 2, 2), (i, j, k) => sheared([1, end][i - 1], 2 - j, k - 1)),
  ]
}

test "huge slivers on opposite sides of a face join, though one is mirrored" with scenarios {
  expected = """
    #          block  side  i    j    k    faces  donor  side  i    j    k    transform
    connected  1      imax  2:2  1:2  1:2  1      2      imin  1:1  2:1  1:2  +i -j +k
    connected  2      imin  1:1  1:2  1:2  1      1      imax  2:2  2:1  1:2  +i -j +k

    #        block  side  i    j    k    faces  note
    labeled  1      imin  1:1  1:2  1:2  1      far
    labeled  1      jmin  1:2  1:1  1:2  1      far
    labeled  1      jmax  1:2  2:2  1:2  1      far
    labeled  1      kmin  1:2  1:2  1:1  1      far
    labeled  1      kmax  1:2  1:2  2:2  1      far
    labeled  2      imax  2:2  1:2  1:2  1      far
    labeled  2      jmin  1:2  1:1  1:2  1      far
    labeled  2      jmax  1:2  2:2  1:2  1      far
    labeled  2      kmin  1:2  1:2  1:1  1      far
    labeled  2      kmax  1:2  1:2  2:2  1      far

    # 12 outer faces: 2 connected, 10 labeled, 0 collapsed, 0 unmatched, 0 multiply-claimed

    """
  with_grid(slivers(2), () => {
    expect run_labeled(far_around_pair) == CommandResult { exit_code: 0, stdout: expected }
  })
}

test "huge slivers on the same side of a face overlap" with scenarios {
  expected = """
    #                 block  side  i    j    k    faces  note
    labeled           1      imin  1:1  1:2  1:2  1      far
    labeled           1      jmin  1:2  1:1  1:2  1      far
    labeled           1      jmax  1:2  2:2  1:2  1      far
    labeled           1      kmin  1:2  1:2  1:1  1      far
    labeled           1      kmax  1:2  1:2  2:2  1      far
    labeled           2      imax  2:2  1:2  1:2  1      far
    labeled           2      jmin  1:2  1:1  1:2  1      far
    labeled           2      jmax  1:2  2:2  1:2  1      far
    labeled           2      kmin  1:2  1:2  1:1  1      far
    labeled           2      kmax  1:2  1:2  2:2  1      far
    multiply-claimed  1      imax  2:2  1:2  1:2  1      overlaps block 2 imin
    multiply-claimed  2      imin  1:1  1:2  1:2  1      overlaps block 1 imax

    # 12 outer faces: 0 connected, 10 labeled, 0 collapsed, 0 unmatched, 2 multiply-claimed

    """
  with_grid(slivers(-1), () => {
    expect run_labeled(far_around_pair) == CommandResult { exit_code: 1, stdout: expected }
  })
}

test "an input that's refused exits with 2, says where and prints no table" with scenarios {
  with_grid([cube(0)], () => {
    write_file("bad", "1\n2 2 2\n0.5\n")
    expect run_command("bad") == refused(`bad:3: "0.5" isn't a whole number that fits in 64 bits`)
    expect run_command("-", input: "1 2 2 2 0")
      == refused("standard input: the file ends after 1 of block 1's 24 coordinates")
    expect run_command("missing") == refused("missing: no such file or folder")
    expect run_command("grid -l missing") == refused("missing: no such file or folder")
    expect run_labeled("\nwall 2 imin")
      == refused(`labels:2: expected a block from 1 to 1, not "2"`)
    expect run_command("grid -l grid -l labels") == refused("--labels was given twice (see --help)")
    expect run_command("").exit_code == 2
    expect run_command("--help").stdout.contains("usage")
  })
}

test "a damaged grid is surveyed or refused" (position: u16, new_byte: u8?) {
  var text = as_plot3d(Grid { blocks: [cube(0), cube(1)] }).into_bytes()
  index = Int(position) % text.size
  if new_byte is some(byte) { text[index] = byte } else { text.truncate(index) }
  mesh = meshes.read_grid(text) catch _ { return }
  expect report.text(Survey(mesh, Labels())).contains("# 12 outer faces")
}

test "a reader that goes away ends the tool with 141" with scenarios {
  with_grid([cube(0)], () => {
    process = start_command("grid")
    process.close_output()
    expect process.wait_for_exit(1m) == 141
  })
}

test "a gap is one whole number from 1 to 2^63 - 1" with scenarios {
  wrong = each("", "0", "-1", "1.0", "1e3", "0x10", "1_0", "x", "9223372036854775808", "1 --gap 1")
  with_grid([cube(0)], () => {
    expect run_command("grid --gap {wrong}") is CommandResult { exit_code: 2, stdout: "", .. }
    expect run_command("grid --gap 9223372036854775807").stdout.ends_with(", 0 cracked\n")

    write_file("far", as_plot3d(Grid { blocks: [cube(-3), cube(Int.max_value() - 2)] }))
    expect run_command("far --gap 9223372036854775807").stdout.ends_with(", 2 cracked\n")
  })
}

test "--weld needs a gap, and may be given only once" with scenarios {
  with_grid([bar(0, 10)], () => {
    expect run_command("grid --weld") == refused("--weld needs --gap (see --help)")
    expect run_command("grid --gap 1 --weld --weld")
      == refused("--weld was given twice (see --help)")
  })
}

test "the help doesn't offer a second --weld" with scenarios {
  expected = """
    usage: gridmatch [options] GRID
    Finds how the blocks of a mesh join, and lists the outer faces that don't.
    GRID is multi-block Plot3D text with whole-number coordinates, or - for standard input.
    A coordinate may be written as 10, 10.0, 1.0E+01 or 0.1D+02.
    Exits with 0 if the mesh is sound, 1 if it has faults, and 2 if an input or a weld is refused.
      -l, --labels FILE  boundary labels, in lines of NAME BLOCK SIDE [I:I J:J K:K] [thin]
      --gap D            list the faces that miss each other by at most D as cracked (at least 1)
      --weld             close those cracks, and print the mended grid in place of the report
      -h, --help

    """
  with_grid([], () => {
    expect run_command(each("--help", "-h")) == CommandResult { exit_code: 0, stdout: expected }
  })
}

test "the help says that an option can be repeated just if it can" with scenarios {
  uses = [("--labels", "labels"), ("--gap", "1"), ("--weld", "")]
  with_grid([bar(0, 10)], () => {
    help = run_command("--help").stdout
    for line in help.lines()
        .filter(line => line.starts_with("  -") and not line.contains("--help")) {
      (name, value) = uses.first_where(use => line.contains(use.0)) else panic("an unknown option")
      is_accepted = run_labeled("", "--gap 1 --weld {name} {value}").exit_code != 2
      expect (name, line.contains("repeated")) == (name, is_accepted)
    }
  })
}
