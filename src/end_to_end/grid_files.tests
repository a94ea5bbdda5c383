// The forms that a grid may be written in, and the grids that are refused.
import random
import server/scenarios { CommandResult, run_command, write_file }
import ../grid { Grid }
import ../meshes { as_plot3d, bar, cube, point, rounded_apart }
import ./commands { far_around_pair, far_but, refused, run_labeled, with_grid, with_grid_text }

// The start of a file of two blocks, whose first is bar(0, 10).
const first_of_two =
  "2\n2 2 2\n2 2 2\n0 10 0 10 0 10 0 10\n0 0 10 10 0 0 10 10\n0 0 0 0 10 10 10 10\n"

// A bar's y and z, each with a decimal point.
const decimal_ends = "0.0 0.0 10.0 10.0 0.0 0.0 10.0 10.0\n0.0 0.0 0.0 0.0 10.0 10.0 10.0 10.0\n"

// Writes a number in one of the accepted forms, with its point anywhere among its padded digits.
fn respelled(number: Int, edit rng: random.Rng) -> Text {
  sign = if number < 0 { "-" } else { ["", "+"][rng.below(2)] }
  padding = rng.below(25)
  digits = "0".repeat(rng.below(3)) + "{number}".trim_prefix("-") + "0".repeat(padding)
  at = rng.below(digits.size + 1)
  dot = if at == digits.size and rng.below(2) == 0 { "" } else { "." }
  mantissa = "{sign}{digits[..at]}{dot}{digits[at..]}"

  exponent = digits.size - padding - at
  if exponent == 0 and rng.below(2) == 0 { return mantissa }
  mark = ["E", "e", "D", "d"][rng.below(4)]
  exponent_sign = if exponent < 0 { "-" } else { ["", "+"][rng.below(2)] }
  "{mantissa}{mark}{exponent_sign}{exponent.abs().zero_pad(rng.below(4))}"
}

test "a block with decimal points joins one without" with scenarios {
  expected = """
    #          block  side  i    j    k    faces  donor  side  i    j    k    transform
    connected  1      imax  2:2  1:2  1:2  1      2      imin  1:1  1:2  1:2  +i +j +k
    connected  2      imin  1:1  1:2  1:2  1      1      imax  2:2  1:2  1:2  +i +j +k

    #        block  side  i    j    k    faces  note
    labeled  1      imin  1:1  1:2  1:2  1      far
    labeled  1      jmin  1:2  1:1  1:2  1      far
    labeled  1      jmax  1:2  2:2  1:2  1      far
    labeled  1      kmin  1:2  1:2  1:1  1      far
    labeled  1      kmax  1:2  1:2  2:2  1      far
    labeled  2      imax  2:2  1:2  1:2  1      far
    labeled  2      jmin  1:2  1:1  1:2  1      far
    labeled  2      jmax  1:2  2:2  1:2  1      far
    labeled  2      kmin  1:2  1:2  1:1  1      far
    labeled  2      kmax  1:2  1:2  2:2  1      far

    # 12 outer faces: 2 connected, 10 labeled, 0 collapsed, 0 unmatched, 0 multiply-claimed

    """
  text = first_of_two + "10.0 20.0 10.0 20.0 10.0 20.0 10.0 20.0\n" + decimal_ends
  with_grid_text(text, () => {
    expect run_labeled(far_around_pair) == CommandResult { exit_code: 0, stdout: expected }
  })
}

test "one file may mix the forms of its coordinates" with scenarios {
  text = """
    2
    2 2 2
    2 2 2
    0.000000E+00 1.000000E+01 0.000000E+00 1.000000E+01 0.000000E+00 1.000000E+01 0.000000E+00 1.000000E+01
    0 0 10 10 0 0 10 10
    -1.200000E+02 -1.200000E+02 -1.200000E+02 -1.200000E+02 0 0 0 0
    10. +10.00 2e1 20 .1E2 1d1 0.2000000D+02 200e-1
    100e-1 -0.0 10 0. 0.1000000D+02 .0 1E+001 0e5
    -120 -120.0 -.12d3 -12E1 -0.0 0.0 +0 0.000000E+00

    """
  expected = """
    #          block  side  i    j    k    faces  donor  side  i    j    k    transform
    connected  1      imax  2:2  1:2  1:2  1      2      jmin  2:1  1:1  1:2  +j -i +k
    connected  2      jmin  1:2  1:1  1:2  1      1      imax  2:2  2:1  1:2  -j +i +k

    #        block  side  i    j    k    faces  note
    labeled  1      imin  1:1  1:2  1:2  1      far
    labeled  1      jmin  1:2  1:1  1:2  1      far
    labeled  1      jmax  1:2  2:2  1:2  1      far
    labeled  1      kmin  1:2  1:2  1:1  1      far
    labeled  1      kmax  1:2  1:2  2:2  1      far
    labeled  2      imin  1:1  1:2  1:2  1      far
    labeled  2      imax  2:2  1:2  1:2  1      far
    labeled  2      jmax  1:2  2:2  1:2  1      far
    labeled  2      kmin  1:2  1:2  1:1  1      far
    labeled  2      kmax  1:2  1:2  2:2  1      far

    # 12 outer faces: 2 connected, 10 labeled, 0 collapsed, 0 unmatched, 0 multiply-claimed

    """
  with_grid_text(text, () => {
    expect run_labeled(far_but(1, [:imax]) + far_but(2, [:jmin]))
      == CommandResult { exit_code: 0, stdout: expected }
  })
}

test "a crack is found among coordinates with exponents" with scenarios {
  expected = """
    #        block  side  i    j    k    faces  note
    labeled  1      imin  1:1  1:2  1:2  1      far
    labeled  1      jmin  1:2  1:1  1:2  1      far
    labeled  1      jmax  1:2  2:2  1:2  1      far
    labeled  1      kmin  1:2  1:2  1:1  1      far
    labeled  1      kmax  1:2  1:2  2:2  1      far
    labeled  2      imax  2:2  1:2  1:2  1      far
    labeled  2      jmin  1:2  1:1  1:2  1      far
    labeled  2      jmax  1:2  2:2  1:2  1      far
    labeled  2      kmin  1:2  1:2  1:1  1      far
    labeled  2      kmax  1:2  1:2  2:2  1      far
    cracked  1      imax  2:2  1:2  1:2  1      misses block 2 imin by 1
    cracked  2      imin  1:1  1:2  1:2  1      misses block 1 imax by 1

    # 12 outer faces: 0 connected, 10 labeled, 0 collapsed, 0 unmatched, 0 multiply-claimed, 2 cracked

    """
  x = "1.1E+01 2.0E+01 1.0E+01 2.0E+01 1.0E+01 2.0E+01 1.0E+01 2.0E+01\n"
  with_grid_text(first_of_two + x + decimal_ends, () => {
    expect run_labeled(far_around_pair, "--gap 1")
      == CommandResult { exit_code: 1, stdout: expected }
  })
}

test "a weld prints plain numbers, and a point that's only respelled hasn't moved" with scenarios {
  ends = "0 0\n10 10\n".repeat(2) + "0 0\n0 0\n10 10\n10 10\n"
  expected =
    "2\n2 2 2\n2 2 2\n" + "0 10\n".repeat(4) + ends + "10 1000000000000000000\n".repeat(4) + ends
  x = "1.1E+01 1.0D+18 1.0E+01 1.0D+18 1.0E+01 1.0D+18 1.0E+01 1.0D+18\n"
  with_grid([], () => {
    write_file("labels", far_around_pair)
    expect run_command("- --labels labels --gap 1 --weld", input: first_of_two + x + decimal_ends)
      == CommandResult { exit_code: 0, stdout: expected, stderr: "gridmatch: points moved: 1\n" }
  })
}

test "the form of the coordinates changes no report, weld or exit code" (far: Int, seed: Int)
    with scenarios {
  set_time_limit(120s)
  var rng = random.new(seed)

  // The block that reaches to `far` is thicker than the gap, so that the weld isn't refused.
  long = meshes.brick(point(far, 50, 50), point(if far < 0 { 10 } else { -10 }, 60, 60))
  blocks = rounded_apart() + [bar(-10, 0), long]
  header = as_plot3d(Grid { blocks }).lines()[..=blocks.size].join("\n")
  words = blocks.flat_map(block => block.coordinates).map(number => respelled(number, edit rng))
  with_grid(blocks, () => {
    write_file("respelled", "{header}\n{words.join(" ")}")
    for options in ["", "--gap 3", "--gap 3 --weld"] {
      plain = run_command("grid {options}")
      expect plain.exit_code == 1
      expect run_command("respelled {options}") == plain
    }
  })
}

test "a word that isn't an accepted coordinate is refused with its line" with scenarios {
  (before, word, after) = each(
    ("10.0 10.0 0.0 0.0 10.0", "1.0E+", ""),
    ("", "1.0E+01-1.0E+01", "0.0 0.0 10.0 10.0"),
    ("10.0 10.0 0.0 0.0 10.0", "1.0E+19", ""),
    ("10.0 10.0 0.0 0.0 10.0", "1.05E+01", ""),
  )

  text = """
    1
    2 2 2
    0.0 10.0 0.0 10.0 0.0 10.0 0.0 10.0
    0.0 0.0 {before} {word} {after}
    0.0 0.0 0.0 0.0 10.0 10.0 10.0 10.0

    """
  with_grid_text(text, () => {
    expect run_labeled("", each("", "--gap 1 --weld"))
      == refused("grid:4: \"{word}\" isn't a whole number that fits in 64 bits")
  })
}

test "a size or a label can't have a decimal point" with scenarios {
  with_grid([cube(0)], () => {
    expect run_labeled(each("wall 1.0 imin", "wall 1 imin 1:1 1:2.0 1:2"))
      is CommandResult { exit_code: 2, stdout: "", .. }

    write_file("grid", "1\n2 2.0 2\n" + "0.0 10.0 ".repeat(4) + "\n" + decimal_ends)
    expect run_labeled("") == refused(`grid:2: "2.0" isn't a whole number that fits in 64 bits`)
  })
}

test "a comment that ends with a lone CR doesn't hide a number" with scenarios {
  with_grid([cube(0)], () => {
    write_file("long", as_plot3d(Grid { blocks: [cube(0)] }) + "# one more\r7\r")
    expect run_command("long")
      == refused("long:5: there are more numbers than the blocks' sizes call for")
  })
}

test "a block of zeros is refused, whatever the labels and the options" with scenarios {
  zeros = meshes.brick(point(0, 0, 0), point(0, 0, 0))
  label_text = each(far_but(1, []) + far_but(2, []), "", "far 9 imin")
  with_grid([bar(0, 10)] + List.filled(each(1, 2), zeros), () => {
    expect run_labeled(label_text, each("", "--gap 1", "--gap 1 --weld"))
      == refused("grid: every outer face of block 2 is collapsed")
  })
}
