// These tests run the real main on a simulated machine.
import random
import server/scenarios { CommandResult, read_file, run_command, start_command, write_file }
import ./grid { Block, Point }
import ./meshes { as_plot3d, at, bar, box, cube, point, rectilinear, rounded_apart }
import ./end_to_end/commands {
  far_around_pair, far_but, refused, run_labeled, with_grid, with_grid_text,
}

test "prints a C-grid's wake both ways, and its unmatched faces" with scenarios {
  expected = """
    #          block  side  i    j    k    faces  donor  side  i    j    k    transform
    connected  1      jmin  1:3  1:1  1:3  4      1      jmin  9:7  1:1  1:3  -i -j +k
    connected  1      jmin  7:9  1:1  1:3  4      1      jmin  3:1  1:1  1:3  -i -j +k

    #          block  side  i    j    k    faces  note
    unmatched  1      imin  1:1  1:2  1:3  2
    unmatched  1      imax  9:9  1:2  1:3  2
    unmatched  1      jmin  3:7  1:1  1:3  8
    unmatched  1      jmax  1:9  2:2  1:3  16
    unmatched  1      kmin  1:9  1:2  1:1  8
    unmatched  1      kmax  1:9  1:2  3:3  8

    # 52 outer faces: 8 connected, 0 labeled, 0 collapsed, 44 unmatched, 0 multiply-claimed

    """
  with_grid([meshes.c_grid()], () => {
    expect run_command("grid") == CommandResult { exit_code: 1, stdout: expected }
    expect run_command("-", input: read_file("grid") else panic("no grid")).stdout == expected
  })
}

test "a comment that ends with a lone CR doesn't hide a number" with scenarios {
  with_grid([cube(0)], () => {
    write_file("long", as_plot3d(Grid { blocks: [cube(0)] }) + "# one more\r7\r")
    expect run_command("long")
      == refused("long:5: there are more numbers than the blocks' sizes call for")
  })
}

test "says what a faulty face meets" with scenarios {
  with_grid([cube(0), cube(1), cube(1)], () => {
    expect run_command("grid").stdout.contains(
      "multiply-claimed  1      imax  2:2  1:2  1:2  1      meets block 2 imin and 1 other\n"
    )
  })
}

test "says why a twisted face is unmatched" with scenarios {
  with_grid([meshes.twisted_cube(), cube(1)], () => {
    expect run_command("grid").stdout.contains(
      "unmatched  2      imin  1:1  1:2  1:2  1      has the corners of block 1 imax, but not its"
    )
  })
}

test "a block that's in the grid twice overlaps its copy on every side" with scenarios {
  expected = """
    #                 block  side  i    j    k    faces  note
    multiply-claimed  1      imin  1:1  1:2  1:2  1      overlaps block 2 imin
    multiply-claimed  1      imax  2:2  1:2  1:2  1      overlaps block 2 imax
    multiply-claimed  1      jmin  1:2  1:1  1:2  1      overlaps block 2 jmin
    multiply-claimed  1      jmax  1:2  2:2  1:2  1      overlaps block 2 jmax
    multiply-claimed  1      kmin  1:2  1:2  1:1  1      overlaps block 2 kmin
    multiply-claimed  1      kmax  1:2  1:2  2:2  1      overlaps block 2 kmax
    multiply-claimed  2      imin  1:1  1:2  1:2  1      overlaps block 1 imin
    multiply-claimed  2      imax  2:2  1:2  1:2  1      overlaps block 1 imax
    multiply-claimed  2      jmin  1:2  1:1  1:2  1      overlaps block 1 jmin
    multiply-claimed  2      jmax  1:2  2:2  1:2  1      overlaps block 1 jmax
    multiply-claimed  2      kmin  1:2  1:2  1:1  1      overlaps block 1 kmin
    multiply-claimed  2      kmax  1:2  1:2  2:2  1      overlaps block 1 kmax

    # 12 outer faces: 0 connected, 0 labeled, 0 collapsed, 0 unmatched, 12 multiply-claimed

    """
  with_grid([cube(0), cube(0)], () => {
    expect run_command("grid") == CommandResult { exit_code: 1, stdout: expected }
  })
}

test "blocks that overlap by a cell aren't joined along their walls" with scenarios {
  expected = """
    #          block  side  i    j    k    faces  donor  side  i    j    k    transform
    connected  2      imax  3:3  1:2  1:2  1      3      imin  1:1  1:2  1:2  +i +j +k
    connected  3      imin  1:1  1:2  1:2  1      2      imax  3:3  1:2  1:2  +i +j +k

    #                 block  side  i    j    k    faces  note
    unmatched         1      imin  1:1  1:2  1:2  1
    unmatched         1      imax  3:3  1:2  1:2  1
    unmatched         1      jmin  1:2  1:1  1:2  1
    unmatched         1      jmax  1:2  2:2  1:2  1
    unmatched         1      kmin  1:2  1:2  1:1  1
    unmatched         1      kmax  1:2  1:2  2:2  1
    unmatched         2      imin  1:1  1:2  1:2  1
    unmatched         2      jmin  2:3  1:1  1:2  1
    unmatched         2      jmax  2:3  2:2  1:2  1
    unmatched         2      kmin  2:3  1:2  1:1  1
    unmatched         2      kmax  2:3  1:2  2:2  1
    unmatched         3      imax  2:2  1:2  1:2  1
    unmatched         3      jmin  1:2  1:1  1:2  1
    unmatched         3      jmax  1:2  2:2  1:2  1
    unmatched         3      kmin  1:2  1:2  1:1  1
    unmatched         3      kmax  1:2  1:2  2:2  1
    multiply-claimed  1      jmin  2:3  1:1  1:2  1      overlaps block 2 jmin
    multiply-claimed  1      jmax  2:3  2:2  1:2  1      overlaps block 2 jmax
    multiply-claimed  1      kmin  2:3  1:2  1:1  1      overlaps block 2 kmin
    multiply-claimed  1      kmax  2:3  1:2  2:2  1      overlaps block 2 kmax
    multiply-claimed  2      jmin  1:2  1:1  1:2  1      overlaps block 1 jmin
    multiply-claimed  2      jmax  1:2  2:2  1:2  1      overlaps block 1 jmax
    multiply-claimed  2      kmin  1:2  1:2  1:1  1      overlaps block 1 kmin
    multiply-claimed  2      kmax  1:2  1:2  2:2  1      overlaps block 1 kmax

    # 26 outer faces: 2 connected, 0 labeled, 0 collapsed, 16 unmatched, 8 multiply-claimed

    """
  bars = [0, 1].map(x => box(point(x, 0, 0), point(x + 2, 1, 1)))
  with_grid(bars + [cube(3)], () => {
    expect run_command("grid") == CommandResult { exit_code: 1, stdout: expected }
  })
}

test "a block that's pressed flat isn't joined to itself" with scenarios {
  expected = """
    #                 block  side  i    j    k    faces  note
    collapsed         1      imin  1:1  1:2  1:2  1
    collapsed         1      imax  3:3  1:2  1:2  1
    collapsed         1      jmin  1:3  1:1  1:2  2
    collapsed         1      jmax  1:3  2:2  1:2  2
    multiply-claimed  1      kmin  1:3  1:2  1:1  2      meets block 1 kmax at a flat cell
    multiply-claimed  1      kmax  1:3  1:2  2:2  2      meets block 1 kmin at a flat cell

    # 10 outer faces: 0 connected, 0 labeled, 6 collapsed, 0 unmatched, 4 multiply-claimed

    """
  with_grid([rectilinear([0, 1, 2], [0, 1], [0, 0])], () => {
    expect run_command("grid") == CommandResult { exit_code: 1, stdout: expected }
  })
}

test "a thin wall doesn't hide cells that overlap" with scenarios {
  expected = """
    #                 block  side  i    j    k    faces  note
    labeled           1      imin  1:1  1:2  1:2  1      far
    labeled           1      imax  2:2  1:2  1:2  1      far
    labeled           1      jmin  1:2  1:1  1:2  1      far
    labeled           1      jmax  1:2  2:2  1:2  1      far
    labeled           1      kmax  1:2  1:2  2:2  1      far
    labeled           2      imin  1:1  1:2  1:2  1      far
    labeled           2      imax  2:2  1:2  1:2  1      far
    labeled           2      jmin  1:2  1:1  1:2  1      far
    labeled           2      jmax  1:2  2:2  1:2  1      far
    labeled           2      kmax  1:2  1:2  2:2  1      far
    multiply-claimed  1      kmin  1:2  1:2  1:1  1      overlaps block 2 kmin
    multiply-claimed  2      kmin  1:2  1:2  1:1  1      overlaps block 1 kmin

    # 12 outer faces: 0 connected, 10 labeled, 0 collapsed, 0 unmatched, 2 multiply-claimed

    """
  tall = meshes.brick(point(0, 0, 0), point(1, 1, 2))
  text = far_but(1, [:kmin]) + far_but(2, [:kmin]) + "plate 1 kmin thin\nplate 2 kmin thin"
  with_grid([cube(0), tall], () => {
    expect run_labeled(text) == CommandResult { exit_code: 1, stdout: expected }
  })
}

test "cells aren't compared if the edges differ, or a label lies on the join" with scenarios {
  with_grid([meshes.twisted_cube(), cube(0)], () => {
    expect run_labeled("").stdout.contains("has the corners of block 1 imax, but not its edges")
    expect run_labeled("a 1 imax thin\nb 2 imax thin").stdout.contains(" 2 labeled,")
    expect run_labeled("").stdout.contains("overlaps block 1 imin")
    expect run_labeled("a 1 imin thin").stdout.count("imin across the label a") == 2
  })
}

// Stretches a unit cube until its edges take 60 bits, while its volume stays tiny.
fn sheared(x: Int, y: Int, z: Int) -> Point {
  point(
    x + 1000000007 * y + 998244353 * z,
    1000000009 * x + 1000000016000000064 * y + 998244362107655968 * z,
    987654321 * x + 987654328679012348 * y + 1080418139572147205 * z,
  )
}

// A sheared cube, and a cell with its j reversed that runs from the cube's x = 1 to `end`.
fn slivers(end: Int) -> List<Block> {
  [
    meshes.block(at(2, 2, 2), (i, j, k) => sheared(i - 1, j - 1, k - 1)),
    meshes.block(at(2, 2, 2), (i, j, k) => sheared([1, end][i - 1], 2 - j, k - 1)),
  ]
}

test "huge slivers on opposite sides of a face join, though one is mirrored" with scenarios {
  expected = """
    #          block  side  i    j    k    faces  donor  side  i    j    k    transform
    connected  1      imax  2:2  1:2  1:2  1      2      imin  1:1  2:1  1:2  +i -j +k
    connected  2      imin  1:1  1:2  1:2  1      1      imax  2:2  2:1  1:2  +i -j +k

    #        block  side  i    j    k    faces  note
    labeled  1      imin  1:1  1:2  1:2  1      far
    labeled  1      jmin  1:2  1:1  1:2  1      far
    labeled  1      jmax  1:2  2:2  1:2  1      far
    labeled  1      kmin  1:2  1:2  1:1  1      far
    labeled  1      kmax  1:2  1:2  2:2  1      far
    labeled  2      imax  2:2  1:2  1:2  1      far
    labeled  2      jmin  1:2  1:1  1:2  1      far
    labeled  2      jmax  1:2  2:2  1:2  1      far
    labeled  2      kmin  1:2  1:2  1:1  1      far
    labeled  2      kmax  1:2  1:2  2:2  1      far

    # 12 outer faces: 2 connected, 10 labeled, 0 collapsed, 0 unmatched, 0 multiply-claimed

    """
  with_grid(slivers(2), () => {
    expect run_labeled(far_around_pair) == CommandResult { exit_code: 0, stdout: expected }
  })
}

test "huge slivers on the same side of a face overlap" with scenarios {
  expected = """
    #                 block  side  i    j    k    faces  note
    labeled           1      imin  1:1  1:2  1:2  1      far
    labeled           1      jmin  1:2  1:1  1:2  1      far
    labeled           1      jmax  1:2  2:2  1:2  1      far
    labeled           1      kmin  1:2  1:2  1:1  1      far
    labeled           1      kmax  1:2  1:2  2:2  1      far
    labeled           2      imax  2:2  1:2  1:2  1      far
    labeled           2      jmin  1:2  1:1  1:2  1      far
    labeled           2      jmax  1:2  2:2  1:2  1      far
    labeled           2      kmin  1:2  1:2  1:1  1      far
    labeled           2      kmax  1:2  1:2  2:2  1      far
    multiply-claimed  1      imax  2:2  1:2  1:2  1      overlaps block 2 imin
    multiply-claimed  2      imin  1:1  1:2  1:2  1      overlaps block 1 imax

    # 12 outer faces: 0 connected, 10 labeled, 0 collapsed, 0 unmatched, 2 multiply-claimed

    """
  with_grid(slivers(-1), () => {
    expect run_labeled(far_around_pair) == CommandResult { exit_code: 1, stdout: expected }
  })
}

test "a block of zeros is refused, whatever the labels and the options" with scenarios {
  zeros = meshes.brick(point(0, 0, 0), point(0, 0, 0))
  label_text = each(far_but(1, []) + far_but(2, []), "", "far 9 imin")
  with_grid([bar(0, 10)] + List.filled(each(1, 2), zeros), () => {
    expect run_labeled(label_text, each("", "--gap 1", "--gap 1 --weld"))
      == refused("grid: every outer face of block 2 is collapsed")
  })
}

test "an input that's refused exits with 2, says where and prints no table" with scenarios {
  with_grid([cube(0)], () => {
    write_file("bad", "1\n2 2 2\n0.5\n")
    expect run_command("bad") == refused(`bad:3: "0.5" isn't a whole number that fits in 64 bits`)
    expect run_command("-", input: "1 2 2 2 0")
      == refused("standard input: the file ends after 1 of block 1's 24 coordinates")
    expect run_command("missing") == refused("missing: no such file or folder")
    expect run_command("grid -l missing") == refused("missing: no such file or folder")
    expect run_labeled("\nwall 2 imin")
      == refused(`labels:2: expected a block from 1 to 1, not "2"`)
    expect run_command("grid -l grid -l labels") == refused("--labels was given twice (see --help)")
    expect run_command("").exit_code == 2
    expect run_command("--help").stdout.contains("usage")
  })
}

test "a damaged grid is surveyed or refused" (position: u16, new_byte: u8?) {
  var text = as_plot3d(Grid { blocks: [cube(0), cube(1)] }).into_bytes()
  index = Int(position) % text.size
  if new_byte is some(byte) { text[index] = byte } else { text.truncate(index) }
  mesh = meshes.read_grid(text) catch _ { return }
  expect report.text(Survey(mesh, Labels())).contains("# 12 outer faces")
}

test "a reader that goes away ends the tool with 141" with scenarios {
  with_grid([cube(0)], () => {
    process = start_command("grid")
    process.close_output()
    expect process.wait_for_exit(1m) == 141
  })
}

test "a gap is one whole number from 1 to 2^63 - 1" with scenarios {
  wrong = each("", "0", "-1", "1.0", "1e3", "0x10", "1_0", "x", "9223372036854775808", "1 --gap 1")
  with_grid([cube(0)], () => {
    expect run_command("grid --gap {wrong}") is CommandResult { exit_code: 2, stdout: "", .. }
    expect run_command("grid --gap 9223372036854775807").stdout.ends_with(", 0 cracked\n")

    write_file("far", as_plot3d(Grid { blocks: [cube(-3), cube(Int.max_value() - 2)] }))
    expect run_command("far --gap 9223372036854775807").stdout.ends_with(", 2 cracked\n")
  })
}

test "--weld needs a gap, and may be given only once" with scenarios {
  with_grid([bar(0, 10)], () => {
    expect run_command("grid --weld") == refused("--weld needs --gap (see --help)")
    expect run_command("grid --gap 1 --weld --weld")
      == refused("--weld was given twice (see --help)")
  })
}

test "the help doesn't offer a second --weld" with scenarios {
  expected = """
    usage: gridmatch [options] GRID
    Finds how the blocks of a mesh join, and lists the outer faces that don't.
    GRID is multi-block Plot3D text with whole-number coordinates, or - for standard input.
    A coordinate may be written as 10, 10.0, 1.0E+01 or 0.1D+02.
    Exits with 0 if the mesh is sound, 1 if it has faults, and 2 if an input or a weld is refused.
      -l, --labels FILE  boundary labels, in lines of NAME BLOCK SIDE [I:I J:J K:K] [thin]
      --gap D            list the faces that miss each other by at most D as cracked (at least 1)
      --weld             close those cracks, and print the mended grid in place of the report
      -h, --help

    """
  with_grid([], () => {
    expect run_command(each("--help", "-h")) == CommandResult { exit_code: 0, stdout: expected }
  })
}

test "the help says that an option can be repeated just if it can" with scenarios {
  uses = [("--labels", "labels"), ("--gap", "1"), ("--weld", "")]
  with_grid([bar(0, 10)], () => {
    help = run_command("--help").stdout
    for line in help.lines()
        .filter(line => line.starts_with("  -") and not line.contains("--help")) {
      (name, value) = uses.first_where(use => line.contains(use.0)) else panic("an unknown option")
      is_accepted = run_labeled("", "--gap 1 --weld {name} {value}").exit_code != 2
      expect (name, line.contains("repeated")) == (name, is_accepted)
    }
  })
}

// The start of a file of two blocks, whose first is bar(0, 10).
const first_of_two =
  "2\n2 2 2\n2 2 2\n0 10 0 10 0 10 0 10\n0 0 10 10 0 0 10 10\n0 0 0 0 10 10 10 10\n"

// A bar's y and z, each with a decimal point.
const decimal_ends = "0.0 0.0 10.0 10.0 0.0 0.0 10.0 10.0\n0.0 0.0 0.0 0.0 10.0 10.0 10.0 10.0\n"

test "a block with decimal points joins one without" with scenarios {
  expected = """
    #          block  side  i    j    k    faces  donor  side  i    j    k    transform
    connected  1      imax  2:2  1:2  1:2  1      2      imin  1:1  1:2  1:2  +i +j +k
    connected  2      imin  1:1  1:2  1:2  1      1      imax  2:2  1:2  1:2  +i +j +k

    #        block  side  i    j    k    faces  note
    labeled  1      imin  1:1  1:2  1:2  1      far
    labeled  1      jmin  1:2  1:1  1:2  1      far
    labeled  1      jmax  1:2  2:2  1:2  1      far
    labeled  1      kmin  1:2  1:2  1:1  1      far
    labeled  1      kmax  1:2  1:2  2:2  1      far
    labeled  2      imax  2:2  1:2  1:2  1      far
    labeled  2      jmin  1:2  1:1  1:2  1      far
    labeled  2      jmax  1:2  2:2  1:2  1      far
    labeled  2      kmin  1:2  1:2  1:1  1      far
    labeled  2      kmax  1:2  1:2  2:2  1      far

    # 12 outer faces: 2 connected, 10 labeled, 0 collapsed, 0 unmatched, 0 multiply-claimed

    """
  text = first_of_two + "10.0 20.0 10.0 20.0 10.0 20.0 10.0 20.0\n" + decimal_ends
  with_grid_text(text, () => {
    expect run_labeled(far_around_pair) == CommandResult { exit_code: 0, stdout: expected }
  })
}

test "one file may mix the forms of its coordinates" with scenarios {
  text = """
    2
    2 2 2
    2 2 2
    0.000000E+00 1.000000E+01 0.000000E+00 1.000000E+01 0.000000E+00 1.000000E+01 0.000000E+00 1.000000E+01
    0 0 10 10 0 0 10 10
    -1.200000E+02 -1.200000E+02 -1.200000E+02 -1.200000E+02 0 0 0 0
    10. +10.00 2e1 20 .1E2 1d1 0.2000000D+02 200e-1
    100e-1 -0.0 10 0. 0.1000000D+02 .0 1E+001 0e5
    -120 -120.0 -.12d3 -12E1 -0.0 0.0 +0 0.000000E+00

    """
  expected = """
    #          block  side  i    j    k    faces  donor  side  i    j    k    transform
    connected  1      imax  2:2  1:2  1:2  1      2      jmin  2:1  1:1  1:2  +j -i +k
    connected  2      jmin  1:2  1:1  1:2  1      1      imax  2:2  2:1  1:2  -j +i +k

    #        block  side  i    j    k    faces  note
    labeled  1      imin  1:1  1:2  1:2  1      far
    labeled  1      jmin  1:2  1:1  1:2  1      far
    labeled  1      jmax  1:2  2:2  1:2  1      far
    labeled  1      kmin  1:2  1:2  1:1  1      far
    labeled  1      kmax  1:2  1:2  2:2  1      far
    labeled  2      imin  1:1  1:2  1:2  1      far
    labeled  2      imax  2:2  1:2  1:2  1      far
    labeled  2      jmax  1:2  2:2  1:2  1      far
    labeled  2      kmin  1:2  1:2  1:1  1      far
    labeled  2      kmax  1:2  1:2  2:2  1      far

    # 12 outer faces: 2 connected, 10 labeled, 0 collapsed, 0 unmatched, 0 multiply-claimed

    """
  with_grid_text(text, () => {
    expect run_labeled(far_but(1, [:imax]) + far_but(2, [:jmin]))
      == CommandResult { exit_code: 0, stdout: expected }
  })
}

test "a crack is found among coordinates with exponents" with scenarios {
  expected = """
    #        block  side  i    j    k    faces  note
    labeled  1      imin  1:1  1:2  1:2  1      far
    labeled  1      jmin  1:2  1:1  1:2  1      far
    labeled  1      jmax  1:2  2:2  1:2  1      far
    labeled  1      kmin  1:2  1:2  1:1  1      far
    labeled  1      kmax  1:2  1:2  2:2  1      far
    labeled  2      imax  2:2  1:2  1:2  1      far
    labeled  2      jmin  1:2  1:1  1:2  1      far
    labeled  2      jmax  1:2  2:2  1:2  1      far
    labeled  2      kmin  1:2  1:2  1:1  1      far
    labeled  2      kmax  1:2  1:2  2:2  1      far
    cracked  1      imax  2:2  1:2  1:2  1      misses block 2 imin by 1
    cracked  2      imin  1:1  1:2  1:2  1      misses block 1 imax by 1

    # 12 outer faces: 0 connected, 10 labeled, 0 collapsed, 0 unmatched, 0 multiply-claimed, 2 cracked

    """
  x = "1.1E+01 2.0E+01 1.0E+01 2.0E+01 1.0E+01 2.0E+01 1.0E+01 2.0E+01\n"
  with_grid_text(first_of_two + x + decimal_ends, () => {
    expect run_labeled(far_around_pair, "--gap 1")
      == CommandResult { exit_code: 1, stdout: expected }
  })
}

test "a weld prints plain numbers, and a point that's only respelled hasn't moved" with scenarios {
  ends = "0 0\n10 10\n".repeat(2) + "0 0\n0 0\n10 10\n10 10\n"
  expected =
    "2\n2 2 2\n2 2 2\n" + "0 10\n".repeat(4) + ends + "10 1000000000000000000\n".repeat(4) + ends
  x = "1.1E+01 1.0D+18 1.0E+01 1.0D+18 1.0E+01 1.0D+18 1.0E+01 1.0D+18\n"
  with_grid([], () => {
    write_file("labels", far_around_pair)
    expect run_command("- --labels labels --gap 1 --weld", input: first_of_two + x + decimal_ends)
      == CommandResult { exit_code: 0, stdout: expected, stderr: "gridmatch: points moved: 1\n" }
  })
}

test "a word that isn't an accepted coordinate is refused with its line" with scenarios {
  (before, word, after) = each(
    ("10.0 10.0 0.0 0.0 10.0", "1.0E+", ""),
    ("", "1.0E+01-1.0E+01", "0.0 0.0 10.0 10.0"),
    ("10.0 10.0 0.0 0.0 10.0", "1.0E+19", ""),
    ("10.0 10.0 0.0 0.0 10.0", "1.05E+01", ""),
  )

  text = """
    1
    2 2 2
    0.0 10.0 0.0 10.0 0.0 10.0 0.0 10.0
    0.0 0.0 {before} {word} {after}
    0.0 0.0 0.0 0.0 10.0 10.0 10.0 10.0

    """
  with_grid_text(text, () => {
    expect run_labeled("", each("", "--gap 1 --weld"))
      == refused("grid:4: \"{word}\" isn't a whole number that fits in 64 bits")
  })
}

test "a size or a label can't have a decimal point" with scenarios {
  with_grid([cube(0)], () => {
    expect run_labeled(each("wall 1.0 imin", "wall 1 imin 1:1 1:2.0 1:2"))
      is CommandResult { exit_code: 2, stdout: "", .. }

    write_file("grid", "1\n2 2.0 2\n" + "0.0 10.0 ".repeat(4) + "\n" + decimal_ends)
    expect run_labeled("") == refused(`grid:2: "2.0" isn't a whole number that fits in 64 bits`)
  })
}

// Writes a number in one of the accepted forms, with its point anywhere among its padded digits.
fn respelled(number: Int, edit rng: random.Rng) -> Text {
  sign = if number < 0 { "-" } else { ["", "+"][rng.below(2)] }
  padding = rng.below(25)
  digits = "0".repeat(rng.below(3)) + "{number}".trim_prefix("-") + "0".repeat(padding)
  at = rng.below(digits.size + 1)
  dot = if at == digits.size and rng.below(2) == 0 { "" } else { "." }
  mantissa = "{sign}{digits[..at]}{dot}{digits[at..]}"

  exponent = digits.size - padding - at
  if exponent == 0 and rng.below(2) == 0 { return mantissa }
  mark = ["E", "e", "D", "d"][rng.below(4)]
  exponent_sign = if exponent < 0 { "-" } else { ["", "+"][rng.below(2)] }
  "{mantissa}{mark}{exponent_sign}{exponent.abs().zero_pad(rng.below(4))}"
}

test "the form of the coordinates changes no report, weld or exit code" (far: Int, seed: Int)
    with scenarios {
  set_time_limit(120s)
  var rng = random.new(seed)

  // The block that reaches to `far` is thicker than the gap, so that the weld isn't refused.
  long = meshes.brick(point(far, 50, 50), point(if far < 0 { 10 } else { -10 }, 60, 60))
  blocks = rounded_apart() + [bar(-10, 0), long]
  header = as_plot3d(Grid { blocks }).lines()[..=blocks.size].join("\n")
  words = blocks.flat_map(block => block.coordinates).map(number => respelled(number, edit rng))
  with_grid(blocks, () => {
    write_file("respelled", "{header}\n{words.join(" ")}")
    for options in ["", "--gap 3", "--gap 3 --weld"] {
      plain = run_command("grid {options}")
      expect plain.exit_code == 1
      expect run_command("respelled {options}") == plain
    }
  })
}
