// How a file of labels is read, and what its labels do to the report.
import random
import server/scenarios { CommandResult, run_command, write_file }
import ../grid { Block, Grid }
import ../meshes { as_plot3d, at, beam, box, cube, point }
import ./commands { far_around_pair, far_but, refused, run_labeled, with_grid, with_grid_text }

const c_grid_labels = """
  outflow 1 imin
  outflow 1 imax
  farfield 1 jmax
  symmetry 1 kmin
  symmetry 1 kmax

  """

// Cuts a box at random planes, so that the parts meet in partial faces.
fn cut_up(edit rng: random.Rng, low: [Int; 3], high: [Int; 3], depth: Int) -> List<Block> {
  axis = rng.below(3)
  if depth == 0 or high[axis] - low[axis] < 2 {
    plain = box(point(low[0], low[1], low[2]), point(high[0], high[1], high[2]))
    return [meshes.turned(plain, meshes.all_transforms()[rng.below(48)])]
  }

  var first_high = high, second_low = low
  first_high[axis] = rng.between(low[axis] + 1, high[axis] - 1)
  second_low[axis] = first_high[axis]
  first = cut_up(edit rng, low, first_high, depth - 1)
  first + cut_up(edit rng, second_low, high, depth - 1)
}

test "a mesh is sound once every face without a neighbor has a label" with scenarios {
  with_grid([meshes.c_grid()], () => {
    sound_run = run_labeled(c_grid_labels + "wing 1 jmin 3:7 1:1 1:3")
    expect sound_run.exit_code == 0
    expect sound_run.stdout.contains("labeled  1      jmin  3:7  1:1  1:3  8      wing\n")
    expect sound_run.stdout.contains("8 connected, 44 labeled, 0 collapsed, 0 unmatched, 0 mul")

    holed = run_labeled(c_grid_labels + "wing 1 jmin 3:6 1:1 1:3")
    expect holed.exit_code == 1
    expect holed.stdout.contains("unmatched  1      jmin  6:7  1:1  1:3  2\n")
  })
}

test "a box is sound once its unmatched rows are copied as labels, however it's cut up" (seed: Int)
    with scenarios {
  set_time_limit(120s)
  var rng = random.new(seed)
  blocks = cut_up(edit rng, [0, 0, 0], [5, 4, 3], 3)
  left_out = rng.below(1000)
  with_grid(blocks, () => {
    rows = run_command("grid").stdout.lines().filter(row => row.starts_with("unmatched"))
    var lines = rows.map(row => "wall " + row.words().list()[1..6].join(" "))

    // Only the box's own outside needs labels, which is 2 * (5 * 4 + 4 * 3 + 3 * 5) faces.
    closed = run_labeled(lines.join("\n"))
    expect closed.exit_code == 0
    expect closed.stdout.ends_with(" 94 labeled, 0 collapsed, 0 unmatched, 0 multiply-claimed\n")

    lines.remove(left_out % lines.size)
    expect run_labeled(lines.join("\n")).exit_code == 1
  })
}

test "a label that strays onto the wake makes both sides of it multiply claimed" with scenarios {
  with_grid([meshes.c_grid()], () => {
    result = run_labeled(c_grid_labels + "wing 1 jmin 2:7 1:1 1:3")
    range = each("2:3", "7:8")
    expect result.exit_code == 1
    expect result.stdout.contains(
      "multiply-claimed  1      jmin  {range}  1:1  1:3  2      meets block 1 jmin across the label"
    )
  })
}

test "a face with two labels is multiply claimed" with scenarios {
  with_grid([cube(0)], () => {
    expect run_labeled("wall 1 kmin\nwall 1 kmin thin").stdout.contains("with and without thin")
    expect run_labeled("wall 1 kmin\ninlet 1 kmin").stdout.contains(
      "multiply-claimed  1      kmin  1:2  1:2  1:1  1      is labeled both wall and inlet\n"
    )
  })
}

test "a wall with no thickness has to be marked thin on both sides" with scenarios {
  with_grid([cube(0), cube(1)], () => {
    plate = run_labeled("upper 1 imax thin\nlower 2 imin thin")
    expect plate.stdout.contains("0 connected, 2 labeled, 0 collapsed, 10 unmatched, 0 multiply")

    half = run_labeled("upper 1 imax thin\n" + each("", "lower 2 imin"))
    expect half.stdout.contains("0 connected, 0 labeled, 0 collapsed, 10 unmatched, 2 multiply")
  })
}

test "each face of a join is judged by its own labels and its neighbor's" with scenarios {
  expected = """
    #          block  side  i    j    k    faces  donor  side  i    j    k    transform
    connected  1      imax  2:2  1:2  1:2  1      2      imin  1:1  1:2  1:2  +i +j +k
    connected  2      imin  1:1  1:2  1:2  1      1      imax  2:2  1:2  1:2  +i +j +k

    #                 block  side  i    j    k    faces  note
    labeled           1      imin  1:1  1:5  1:2  4      far
    labeled           1      imax  2:2  2:3  1:2  1      upper
    labeled           1      jmin  1:2  1:1  1:2  1      far
    labeled           1      jmax  1:2  5:5  1:2  1      far
    labeled           1      kmin  1:2  1:5  1:1  4      far
    labeled           1      kmax  1:2  1:5  2:2  4      far
    labeled           2      imin  1:1  2:3  1:2  1      lower
    labeled           2      imax  2:2  1:5  1:2  4      far
    labeled           2      jmin  1:2  1:1  1:2  1      far
    labeled           2      jmax  1:2  5:5  1:2  1      far
    labeled           2      kmin  1:2  1:5  1:1  4      far
    labeled           2      kmax  1:2  1:5  2:2  4      far
    multiply-claimed  1      imax  2:2  3:4  1:2  1      meets block 2 imin across the label wall
    multiply-claimed  1      imax  2:2  4:5  1:2  1      is labeled both inlet and outlet
    multiply-claimed  2      imin  1:1  3:4  1:2  1      meets block 1 imax across the label wall
    multiply-claimed  2      imin  1:1  4:5  1:2  1      meets block 1 imax across the label inlet

    # 36 outer faces: 2 connected, 30 labeled, 0 collapsed, 0 unmatched, 4 multiply-claimed

    """
  on_the_join = """
    upper 1 imax 2:2 2:3 1:2 thin
    lower 2 imin 1:1 3:2 2:1 thin
    wall 1 imax 2:2 3:4 1:2
    inlet 1 imax 2:2 4:5 1:2
    outlet 1 imax 2:2 4:5 1:2
    """
  with_grid([beam([0, 10], j_cells: 4), beam([10, 20], j_cells: 4)], () => {
    expect run_labeled(far_around_pair + on_the_join)
      == CommandResult { exit_code: 1, stdout: expected }
  })
}

test "collapsed faces aren't faults, whatever their labels" with scenarios {
  pyramid = meshes.block(at(2, 2, 2), (i, j, k) => point(i, (i - 1) * j, (i - 1) * k))
  with_grid([pyramid], () => {
    result = run_labeled(far_but(1, [:imin]) + each("", "axis 1 imin", "axis 1 imin\nwall 1 imin"))
    expect result.exit_code == 0
    expect result.stdout.contains("6 outer faces: 0 connected, 5 labeled, 1 collapsed, 0 unmatched")
  })
}

test "label files that each begin with a byte-order mark can be joined" with scenarios {
  expected = """
    #        block  side  i    j    k    faces  note
    labeled  1      imin  1:1  1:2  1:2  1      wall
    labeled  1      imax  2:2  1:2  1:2  1      wall
    labeled  1      jmin  1:2  1:1  1:2  1      wall
    labeled  1      jmax  1:2  2:2  1:2  1      wall
    labeled  1      kmin  1:2  1:2  1:1  1      wall
    labeled  1      kmax  1:2  1:2  2:2  1      wall

    # 6 outer faces: 0 connected, 6 labeled, 0 collapsed, 0 unmatched, 0 multiply-claimed

    """
  files = [
    "wall 1 imin\nwall 1 imax\n",
    "wall 1 imax\nwall 1 jmin\nwall 1 jmax\n",
    "# the ends\nwall 1 kmin\nwall 1 kmax\n",
  ]

  joined = files.map(file => "\u{feff}{file}").join("")
  with_grid([cube(0)], () => {
    expect run_labeled(joined) == CommandResult { exit_code: 0, stdout: expected }
  })
}

test "a name with a control character is refused" with scenarios {
  with_grid([cube(0)], () => {
    expect run_labeled("wall 1 imin\nwa\u{1}ll 1 imax\n")
      == refused("labels:2: the label's name has a control character or a byte-order mark")
  })
}

test "a comment that ends with a lone CR doesn't hide a second label" with scenarios {
  with_grid([meshes.c_grid()], () => {
    result = run_labeled(c_grid_labels + "wing 1 jmin 3:7 1:1 1:3 # the skin\rinlet 1 jmax\r")
    expect result.exit_code == 1
    expect result.stdout.contains("is labeled both farfield and inlet\n")
  })
}

test "line endings and comments change no report, and no message's line number" with scenarios {
  ending = each("", " # 7") + each("\n", "\r\n", "\r")
  (grid_mistake, label_mistake) = each(("", ""), ("\n7", ""), ("", "\nwall 2 imin"))
  grid_text = "\n" + as_plot3d(Grid { blocks: [meshes.c_grid()] }) + grid_mistake
  label_text = "\n" + c_grid_labels + label_mistake
  with_grid_text(grid_text, () => {
    plain = run_labeled(label_text)
    write_file("grid", grid_text.replace("\n", ending))
    expect run_labeled(label_text.replace("\n", ending)) == plain
  })
}
