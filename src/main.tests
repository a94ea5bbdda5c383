// The command line, and how a run ends when its input or its output fails. The tests in end_to_end/
// cover what the command makes of a mesh.
import server/scenarios { CommandResult, run_command, start_command, write_file }
import ./meshes { as_plot3d, bar, cube }
import ./end_to_end/commands { refused, run_labeled, with_grid }

test "the help doesn't offer a second --weld" with scenarios {
  expected = """
    usage: gridmatch [options] GRID
    Finds how the blocks of a mesh join, and lists the outer faces that don't.
    GRID is multi-block Plot3D text with whole-number coordinates, or - for standard input.
    A coordinate may be written as 10, 10.0, 1.0E+01 or 0.1D+02.
    Exits with 0 if the mesh is sound, 1 if it has faults, and 2 if an input or a weld is refused.
      -l, --labels FILE  boundary labels, in lines of NAME BLOCK SIDE [I:I J:J K:K] [thin]
      --gap D            list the faces that miss each other by at most D as cracked (at least 1)
      --weld             close those cracks, and print the mended grid in place of the report
      -h, --help

    """
  with_grid([], () => {
    expect run_command(each("--help", "-h")) == CommandResult { exit_code: 0, stdout: expected }
  })
}

test "the help says that an option can be repeated just if it can" with scenarios {
  uses = [("--labels", "labels"), ("--gap", "1"), ("--weld", "")]
  with_grid([bar(0, 10)], () => {
    help = run_command("--help").stdout
    for line in help.lines()
        .filter(line => line.starts_with("  -") and not line.contains("--help")) {
      (name, value) = uses.first_where(use => line.contains(use.0)) else panic("an unknown option")
      is_accepted = run_labeled("", "--gap 1 --weld {name} {value}").exit_code != 2
      expect (name, line.contains("repeated")) == (name, is_accepted)
    }
  })
}

test "--weld needs a gap, and may be given only once" with scenarios {
  with_grid([bar(0, 10)], () => {
    expect run_command(each("grid --weld", "grid --weld --weld"))
      == refused("--weld needs --gap (see --help)")
    expect run_command("grid --gap 1 --weld --weld")
      == refused("--weld was given twice (see --help)")
  })
}

test "a gap is one whole number from 1 to 2^63 - 1" with scenarios {
  wrong = each("", "0", "-1", "1.0", "1e3", "0x10", "1_0", "x", "9223372036854775808", "1 --gap 1")
  with_grid([cube(0)], () => {
    expect run_command("grid --gap {wrong}") is CommandResult { exit_code: 2, stdout: "", .. }
    expect run_command("grid --gap 9223372036854775807").stdout.ends_with(", 0 cracked\n")

    write_file("far", as_plot3d(Grid { blocks: [cube(-3), cube(Int.max_value() - 2)] }))
    expect run_command("far --gap 9223372036854775807").stdout.ends_with(", 2 cracked\n")
  })
}

test "an input that's refused exits with 2, says where and prints no table" with scenarios {
  with_grid([cube(0)], () => {
    write_file("bad", "1\n2 2 2\n0.5\n")
    expect run_command("bad") == refused(`bad:3: "0.5" isn't a whole number that fits in 64 bits`)
    expect run_command("-", input: "1 2 2 2 0")
      == refused("standard input: the file ends after 1 of block 1's 24 coordinates")
    expect run_command("missing") == refused("missing: no such file or folder")
    expect run_command("grid -l missing") == refused("missing: no such file or folder")
    expect run_labeled("\nwall 2 imin")
      == refused(`labels:2: expected a block from 1 to 1, not "2"`)
    expect run_command("grid -l grid -l labels") == refused("--labels was given twice (see --help)")
    expect run_command("").exit_code == 2
    expect run_command("--help").stdout.contains("usage")
  })
}

test "a damaged grid is surveyed or refused" (position: u16, new_byte: u8?) {
  var text = as_plot3d(Grid { blocks: [cube(0), cube(1)] }).into_bytes()
  index = Int(position) % text.size
  if new_byte is some(byte) { text[index] = byte } else { text.truncate(index) }
  mesh = meshes.read_grid(text) catch _ { return }
  expect report.text(Survey(mesh, Labels())).contains("# 12 outer faces")
}

test "a reader that goes away ends the tool with 141" with scenarios {
  with_grid([cube(0)], () => {
    process = start_command("grid")
    process.close_output()
    expect process.wait_for_exit(1m) == 141
  })
}
