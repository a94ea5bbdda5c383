// Helpers for the tests that run the real main on a simulated machine.
import server/scenarios { CommandResult, run_command, write_file }
import ../grid { Block, Grid }
import ../main as gridmatch
import ../meshes { as_plot3d }
import ../surfaces { Side }

// Runs a test's commands on a machine where this text is in the file "grid".
pub fn with_grid_text(text: Str, scene: fn()) {
  scenarios.run(gridmatch.main, autostart: false, files: [("grid", text)], scene)
}

pub fn with_grid(blocks: List<Block>, scene: fn()) {
  with_grid_text(as_plot3d(Grid { blocks }), scene)
}

// Runs the command on the file "grid", with this text in the file "labels".
pub fn run_labeled(label_text: Str, options: Str = "") -> CommandResult {
  write_file("labels", label_text)
  run_command("grid --labels labels {options}")
}

pub fn refused(message: Str) -> CommandResult {
  CommandResult { exit_code: 2, stderr: "gridmatch: {message}\n" }
}

// Lines that give the label "far" to every side of a block but these.
pub fn far_but(block: Int, skipped: [Side]) -> Text {
  Side.all.filter(side => not skipped.has(side)).map(side => "far {block} {side.name}\n").join("")
}

// Labels the outside of two blocks, where the first's imax faces the second's imin.
pub const far_around_pair: Text = far_but(1, [:imax]) + far_but(2, [:imin])
