// The gridmatch command. Only this module reads or prints.
import cli
import io
import system
import ./grid { Grid }
import ./input
import ./plot3d
import ./report
import ./survey { Survey }

// Finds how the blocks of a mesh join, and lists the outer faces that don't.
// GRID is multi-block Plot3D text with whole-number coordinates, or - for standard input.
// Exits with 0 if the mesh is sound, 1 if it has faulty faces, and 2 if an input is refused.
data Options { grid: cli.FileOrDash }

Options is cli.Cli { grid as "GRID" }

const sound: u8 = 0
const has_faults: u8 = 1
const input_refused: u8 = 2
const output_lost: u8 = 3

// An input that couldn't be read, or has a mistake in it.
data Refused { message: Text }

fn refusal(name: Str, invalid: input.Invalid) -> Refused {
  place = if invalid.line is some(line) { "{name}:{line}" } else { "{name}" }
  Refused { message: "{place}: {invalid.message}" }
}

fn read_grid(file: cli.FileOrDash) -> Grid {
  {
    var reader = plot3d.Reader()
    io.reader_or_stdin(file.path()).each_line(line => reader.add_line(line))
    reader.finish()
  } catch e {
    fail match e {
      input.Invalid(invalid) => refusal(file.file()?.text() else "standard input", invalid)
      io.Error(error) => Refused { message: error.unquoted() }
    }
  }
}

fn main() -> u8 {
  options = cli.read<Options>("gridmatch") catch e { return cli.report(e) }
  mesh = read_grid(options.grid) catch e {
    return io.report(input_refused, "gridmatch: {system.unquoted_line(e.message)}")
  }

  found = Survey(mesh)
  io.with_stdout(add => add(report.text(found))) catch e {
    return io.report(output_lost, "gridmatch: the output is incomplete: {e}")
  }

  if found.has_faults() { has_faults } else { sound }
}
