// The gridmatch command. Only this module reads or prints.
import cli
import io
import system
import ./cracks { Limit }
import ./grid { Grid }
import ./input
import ./labels { Labels }
import ./plot3d
import ./report
import ./surfaces { Face }
import ./survey { Survey }

// Finds how the blocks of a mesh join, and lists the outer faces that don't.
// GRID is multi-block Plot3D text with whole-number coordinates, or - for standard input.
// Exits with 0 if the mesh is sound, 1 if it has faulty faces, and 2 if an input is refused.
data Options {
  grid: cli.FileOrDash,
  labels: cli.File?,  // boundary labels, in lines of NAME BLOCK SIDE [I:I J:J K:K] [thin]
  gap: Limit?,        // list the faces that miss each other by at most D as cracked
}

Options is cli.Cli {
  grid as "GRID", labels as "-l --labels FILE", gap as "--gap D"
}

const sound: u8 = 0
const has_faults: u8 = 1
const input_refused: u8 = 2
const output_lost: u8 = 3

// An input that couldn't be read, or has a mistake in it.
data Refused { message: Text }

// Calls `read_it`, and words its failure with the name of the input.
fn reading<T>(name: Str, read_it: fn() -> T fails input.Invalid | io.Error) -> T {
  read_it() catch e {
    message = match e {
      input.Invalid(invalid) => {
        place = if invalid.line is some(line) { "{name}:{line}" } else { "{name}" }
        "{place}: {invalid.message}"
      }
      io.Error(error) => error.unquoted()
    }

    fail Refused { message }
  }
}

fn read_grid(file: cli.FileOrDash) -> Grid {
  // A line that's refused, or a read that fails, is never passed over.
  claim if plot3d.Reader.add_line failed _ or io.Reader.each_line failed _ { fails }
  claim if succeeds {
    any plot3d.Reader.finish returned mesh { mesh == result }
  }

  reading(file.file()?.text() else "standard input", () => {
    var reader = plot3d.Reader()
    io.reader_or_stdin(file.path()).each_line(text => {
      for line in input.split_at_breaks(text) { reader.add_line(line) }
    })

    reader.finish()
  })
}

fn read_labels(file: cli.File?, mesh: Grid) -> Labels {
  // The labels are those of the whole file, and without a file there are none.
  claim if succeeds and file is not none {
    any io.Reader.read_all returned contents {
      any labels.parse(text, labeled) returned labeling {
        text == contents and labeled == mesh and identical(labeling, result)
      }
    }
  }

  claim if file is none {
    succeeds and every face: Face { result.of(face) is :unlabeled }
  }

  named = file else return Labels()
  reading(named.text(), () => labels.parse(io.reader(named.path()).read_all(), mesh))
}

fn survey_inputs(options: Options) -> Survey {
  mesh = read_grid(options.grid)
  Survey(mesh, read_labels(options.labels, mesh), options.gap)
}

fn main() -> u8 {
  // A valid command line always leads to reading both inputs, unless one is refused.
  claim cli.read<Options> called
  claim after cli.read<Options>(_, _, _, _, _) returned _ {
    read_grid failed _ or read_labels failed _ or (read_grid returned _ and read_labels returned _)
  }

  // A refused input ends the run with 2, and no report is made.
  claim if read_grid failed _ or read_labels failed _ { result == 2 and report.text never called }

  // Otherwise the exit code says whether every outer face is sound, unless the output was lost.
  claim every cli.read<Options> returned given {
    every read_grid returned mesh {
      every read_labels returned labeling {
        result
          == if io.with_stdout failed _ {
            3
          } else if survey.is_all_sound(mesh, labeling, given.gap) {
            0
          } else {
            1
          }
      }
    }
  }

  // What's printed is the survey's whole report, and nothing else.
  claim every Survey.new returned surveyed {
    result == 3 or io.printed() == report.text(surveyed).bytes
  }

  options = cli.read<Options>("gridmatch", reject_repeats: true) catch e { return cli.report(e) }
  found = survey_inputs(options) catch e {
    return io.report(input_refused, "gridmatch: {system.unquoted_line(e.message)}")
  }

  io.with_stdout(add => add(report.text(found))) catch e {
    return io.report(output_lost, "gridmatch: the output is incomplete: {e}")
  }

  if found.has_faults() { has_faults } else { sound }
}
