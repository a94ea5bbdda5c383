// The gridmatch command. Only this module reads or prints.
import cli
import io
import system
import ./collapse
import ./cracks { Limit }
import ./grid { Grid }
import ./input
import ./labels { Labels }
import ./plot3d
import ./report
import ./surfaces { Face }
import ./survey { Survey }
import ./welding

// Finds how the blocks of a mesh join, and lists the outer faces that don't.
// GRID is multi-block Plot3D text with whole-number coordinates, or - for standard input.
// A coordinate may be written as 10, 10.0, 1.0E+01 or 0.1D+02.
// Exits with 0 if the mesh is sound, 1 if it has faults, and 2 if an input or a weld is refused.
data Options {
  grid: cli.FileOrDash,
  labels: cli.File?,  // boundary labels, in lines of NAME BLOCK SIDE [I:I J:J K:K] [thin]
  gap: Limit?,        // list the faces that miss each other by at most D as cracked
  weld: List<Bool>,   // close those cracks, and print the mended grid in place of the report
} where gap is not none or weld.is_empty(), "--weld needs --gap"

Options is cli.Cli {
  grid as "GRID", labels as "-l --labels FILE", gap as "--gap D"
}

spec fn Options.wants_weld(self) -> Bool { not @weld.is_empty() }

// std/cli lets a Bool flag be repeated even with `reject_repeats`, so `weld` is a List whose uses
// are counted here. It also says that any List can be repeated, so `print_help` takes that out.
fn read_options() -> Options {
  claim every cli.read<Options> returned given {
    if given.weld.size > 1 { fails } else { succeeds and identical(result, given) }
  }

  options = cli.read<Options>("gridmatch", reject_repeats: true, prints_help: false)
  if options.weld.size > 1 { fail cli.invalid("gridmatch", "--weld was given twice") }
  options
}

fn print_help(lines: [LogLine]) -> u8 {
  for line in lines {
    Console.print(line.unquoted().trim_suffix(" (can be repeated)"))
  }

  0
}

const exit_sound: u8 = 0
const exit_faulty: u8 = 1
const exit_refused: u8 = 2  // It's for an input or a weld.
const exit_output_lost: u8 = 3

// An input that couldn't be read, or has a mistake in it.
data Refused { message: Text }

// Calls `read_it`, and words its failure with the name of the input.
fn reading<T>(name: Str, read_it: fn() -> T fails input.Invalid | io.Error) -> T {
  read_it() catch e {
    message = match e {
      input.Invalid(invalid) => {
        place = if invalid.line is some(line) { "{name}:{line}" } else { "{name}" }
        "{place}: {invalid.message}"
      }
      io.Error(error) => error.unquoted()
    }

    fail Refused { message }
  }
}

fn read_grid(file: cli.FileOrDash) -> Grid {
  // A line that's refused, or a read that fails, is never passed over.
  claim if plot3d.Reader.add_line failed _ or io.Reader.each_line failed _ { fails }
  claim if succeeds {
    any plot3d.Reader.finish returned mesh { mesh == result }
  }

  // A grid that's well formed is refused just if it has a wholly collapsed block.
  claim every plot3d.Reader.finish returned mesh { fails == collapse.has_collapsed_block(mesh) }

  name = file.file()?.text() else "standard input"
  mesh = reading(name, () => parse_grid(file))
  refuse_collapsed_block(name, mesh)
  mesh
}

fn parse_grid(file: cli.FileOrDash) -> Grid {
  var reader = plot3d.Reader()
  io.reader_or_stdin(file.path()).each_line(text => {
    for line in input.split_at_breaks(text) { reader.add_line(line) }
  })

  reader.finish()
}

fn refuse_collapsed_block(name: Str, mesh: Grid) {
  if collapse.first_collapsed_block(mesh) is some(block) {
    fail Refused { message: "{name}: every outer face of block {block} is collapsed" }
  }
}

fn read_labels(file: cli.File?, mesh: Grid) -> Labels {
  // The labels are those of the whole file, and without a file there are none.
  claim if succeeds and file is not none {
    any io.Reader.read_all returned contents {
      any labels.parse(text, labeled) returned labeling {
        text == contents and labeled == mesh and identical(labeling, result)
      }
    }
  }

  claim if file is none {
    succeeds and every face: Face { result.of(face) is :unlabeled }
  }

  named = file else return Labels()
  reading(named.text(), () => labels.parse(io.reader(named.path()).read_all(), mesh))
}

fn read_inputs(options: Options) -> (Grid, Labels) {
  mesh = read_grid(options.grid)
  labeling = read_labels(options.labels, mesh)
  (mesh, labeling)
}

fn exit_code(found: Survey) -> u8 {
  if found.has_faults() { exit_faulty } else { exit_sound }
}

fn refuse(message: Str) -> u8 {
  claim result == 2

  io.report(exit_refused, "gridmatch: {system.unquoted_line(message)}")
}

fn report_lost_output(error: io.Error) -> u8 {
  claim result == 3

  io.report(exit_output_lost, "gridmatch: the output is incomplete: {error}")
}

fn print_report(found: Survey) -> u8 {
  io.with_stdout(add => add(report.text(found))) catch e { return report_lost_output(e) }
  exit_code(found)
}

fn print_grid(mesh: Grid) { io.with_stdout(add => plot3d.write(mesh, add)) }

fn print_welded(mesh: Grid, labeling: Labels, limit: Limit) -> u8 {
  // Only a mended grid is printed. A weld that's refused prints none, and ends the run with 2.
  claim before print_grid(printed) { welding.mends(mesh, printed, labeling, limit) }
  claim if welding.weld failed _ { result == 2 and io.printed() == "".bytes }
  claim welding.weld failed _ or print_grid.calls.size == 1

  // The exit code is the mended grid's, with the same labels and no gap, unless output was lost.
  claim if print_grid failed _ { result == 3 }
  claim every print_grid(printed) returned _ {
    result == Int(not survey.is_all_sound(printed, labeling, none))
  }

  welded = welding.weld(mesh, labeling, limit) catch e {
    return refuse("can't weld: {report.reason(e)}")
  }

  code = exit_code(Survey(welded.mesh, labeling))
  print_grid(welded.mesh) catch e { return report_lost_output(e) }
  io.report(code, "gridmatch: points moved: {welded.point_count}")
}

fn main() -> u8 {
  // A valid command line always leads to reading both inputs, unless one is refused.
  claim read_options called and cli.read<Options> called
  claim after read_options() returned _ {
    read_grid failed _ or read_labels failed _ or (read_grid returned _ and read_labels returned _)
  }

  // A refused input ends the run with 2, and no report is made.
  claim if read_grid failed _ or read_labels failed _ { result == 2 and report.text never called }

  // A grid with a wholly collapsed block is refused, whatever the labels and the options.
  claim every plot3d.Reader.finish returned parsed {
    if collapse.has_collapsed_block(parsed) { result == 2 and io.printed() == "".bytes }
  }

  // Otherwise the exit code says whether every outer face is sound, unless the output was lost.
  claim every cli.read<Options> returned given {
    every read_grid returned grid_read {
      every read_labels returned labels_read {
        given.wants_weld()
          or result
            == if io.with_stdout failed _ {
              3
            } else {
              Int(not survey.is_all_sound(grid_read, labels_read, given.gap))
            }
      }
    }
  }

  // With --weld, it's the inputs as they were read that are welded, and that gives the exit code.
  claim after read_options() returned given {
    not given.wants_weld()
      or read_grid failed _
      or read_labels failed _
      or (report.text never called
        and any print_welded(_, _, widest) returned code { given.gap == widest and result == code })
  }

  claim before print_welded(to_weld, its_labels, _) {
    (any read_grid returned grid_read { grid_read == to_weld })
      and any read_labels returned labels_read { identical(labels_read, its_labels) }
  }

  // Without --weld, what's printed is the survey's whole report, and nothing else.
  claim every cli.read<Options> returned given {
    every Survey.new returned surveyed {
      given.wants_weld() or result == 3 or io.printed() == report.text(surveyed).bytes
    }
  }

  options = read_options() catch e {
    return if e.reason is :help { print_help(e.help) } else { cli.report(e) }
  }

  (mesh, labeling) = read_inputs(options) catch e { return refuse(e.message) }
  if not options.weld.is_empty() and options.gap is some(limit) {
    return print_welded(mesh, labeling, limit)
  }

  print_report(Survey(mesh, labeling, options.gap))
}
