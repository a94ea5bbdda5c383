// What --weld prints, and why it refuses.
import server/scenarios { CommandResult, run_command }
import ../grid { Block, Point }
import ../meshes { at, bar, beam, point, rectilinear, rounded_apart }
import ./commands { far_around_pair, far_but, refused, run_labeled, with_grid }

fn expect_no_weld(blocks: List<Block>, gap: Int, label_text: Str, reason: Str) {
  with_grid(blocks, () => {
    expect run_labeled(label_text, "--gap {gap} --weld") == refused("can't weld: {reason}")
  })
}

const spoiled = "would shrink to a point, or turn by a right angle or more"

// Two blocks of `cells` by `cells` across, that meet at x = 10. The second's first cells are one
// unit thick, and the first reaches through them at the point whose j and k are both `bulge`.
fn bulging(cells: Int, bulge: Int) -> List<Block> {
  var first = beam([0, 10], cells, cells)
  tip = at(2, bulge, bulge)
  first.move_point(tip, Point { ..first.point(tip), x: 12 })
  [first, beam([10, 11, 20], cells, cells)]
}

test "a weld also moves the point of a third block that's joined there" with scenarios {
  expected = [
    "3\n2 5 2\n5 2 2\n2 2 2\n" + "0 10\n".repeat(10),
    "0 0\n10 10\n20 20\n30 30\n40 40\n".repeat(2),
    "0 0\n".repeat(5) + "10 10\n".repeat(5),
    "10 10 10 10 10\n20 20 20 20 20\n".repeat(2),
    "40 30 20 10 0\n".repeat(4),
    "0 0 0 0 0\n".repeat(2) + "10 10 10 10 10\n".repeat(2),
    "10 20\n".repeat(4) + "30 30\n40 40\n".repeat(2) + "10 10\n10 10\n20 20\n20 20\n",
  ].join("")

  var third = meshes.brick(point(10, 30, 10), point(20, 40, 20))
  third.move_point(at(1, 2, 1), point(10, 38, 13))
  second_labels = far_but(2, [:jmin]).replace("kmax", "kmax 2:5 1:2 2:2")
  with_grid(rounded_apart() + [third], () => {
    expect run_labeled(far_but(1, [:imax]) + second_labels + far_but(3, [:kmin]), "--gap 3 --weld")
      == CommandResult { exit_code: 0, stdout: expected, stderr: "gridmatch: points moved: 3\n" }
  })
}

test "a ring is welded to itself, and each end may have the first point" with scenarios {
  ring = """
    1
    5 2 2
    101 0 -100 0 100 200 0 -200 0 200 100 0 -100 0 100 200 0 -200 0 199
    0 -100 0 100 0 0 -200 0 200 0 0 -100 0 100 0 0 -200 0 200 -1
    0 0 0 0 0 0 0 0 0 0 100 100 100 100 100 100 100 100 100 100

    """
  expected = """
    1
    5 2 2
    101 0 -100 0 101
    200 0 -200 0 200
    100 0 -100 0 100
    200 0 -200 0 200
    0 -100 0 100 0
    0 -200 0 200 0
    0 -100 0 100 0
    0 -200 0 200 0
    0 0 0 0 0
    0 0 0 0 0
    100 100 100 100 100
    100 100 100 100 100

    """
  with_grid([], () => {
    expect run_command("- --gap 1 --weld", input: ring)
      == CommandResult { exit_code: 1, stdout: expected, stderr: "gridmatch: points moved: 2\n" }
  })
}

test "a grid with no cracks is still printed" with scenarios {
  with_grid([bar(0, 10), bar(12, 20)], () => {
    result = run_command("grid --gap 1 --weld")
    expect (result.exit_code, result.stderr) == (1, "gridmatch: points moved: 0\n")
    expect meshes.read_grid(result.stdout).blocks == [bar(0, 10), bar(12, 20)]
  })
}

test "an edge that spans 64 bits, or whose ends coincide, doesn't stop a weld" with scenarios {
  (low, high) = (Int.min_value(), Int.max_value())
  y = [[low, high], [low, low]]
  var first =
    meshes.block(at(2, 2, 2), (i, j, k) => point(10 * i - 10, y[k - 1][j - 1], 100 * k - 100))
  first.move_point(at(2, 1, 1), point(12, low, 0))
  second = meshes.block(at(3, 2, 2), (i, j, k) => {
    point([10, 13, 20][i - 1], y[k - 1][j - 1], 100 * k - 100)
  })

  expected = [
    "2\n2 2 2\n3 2 2\n0 12\n" + "0 10\n".repeat(3),
    [low, high, low, low].map(n => "{n} {n}\n").join(""),
    "0 0\n0 0\n100 100\n100 100\n",
    "12 13 20\n" + "10 13 20\n".repeat(3),
    [low, high, low, low].map(n => "{n} {n} {n}\n").join(""),
    "0 0 0\n0 0 0\n100 100 100\n100 100 100\n",
  ].join("")

  with_grid([first, second], () => {
    expect run_labeled(far_around_pair, "--gap 2 --weld")
      == CommandResult { exit_code: 0, stdout: expected, stderr: "gridmatch: points moved: 1\n" }
  })
}

test "a weld may flatten an unmatched sliver, which is then no fault" with scenarios {
  ends = "0 0\n10 10\n".repeat(2) + "0 0\n0 0\n10 10\n10 10\n"
  expected = [
    "3\n" + "2 2 2\n".repeat(3),
    "0 10\n".repeat(4) + ends,
    "10 20\n".repeat(4) + ends,
    "10 10\n0 20\n".repeat(2) + "10 10\n30 30\n".repeat(2) + "-10 0\n0 0\n10 20\n10 10\n",
  ].join("")

  with_grid(meshes.bridged_by_a_sliver(), () => {
    expect run_labeled(far_around_pair + far_but(3, [:jmin]), "--gap 1 --weld")
      == CommandResult { exit_code: 0, stdout: expected, stderr: "gridmatch: points moved: 5\n" }
  })
}

test "a weld may not flatten a labeled sliver" with scenarios {
  label_text = far_around_pair + far_but(3, [:jmin]) + "wall 3 jmin"
  reason = "block 3 jmin 1:2 1:1 1:2 would change from labeled (wall) to collapsed"
  expect_no_weld(meshes.bridged_by_a_sliver(), 1, label_text, reason)
}

test "says which face has two partners" with scenarios {
  reason = "the gap of block 1 imax 2:2 1:2 1:2 is tied between two partners"
  expect_no_weld([bar(0, 10), bar(11, 20), bar(9, 30)], 1, "", reason)
}

test "says which face has two pairings" with scenarios {
  reason = "the gap of block 1 imax 2:2 1:2 1:2 is tied between two pairings"
  expect_no_weld(meshes.square_and_diamond(), 5, "", reason)
}

test "cracks aren't welded if their links would carry a point too far" with scenarios {
  var second = bar(10, 20), third = meshes.brick(point(10, 10, 0), point(20, 20, 10))
  second.move_point(at(1, 2, 1), point(10, 10, 1))
  third.move_point(at(1, 1, 1), point(10, 10, 2))
  reason = "block 3's point 1 1 1 would move by 2, which is over --gap"
  expect_no_weld([bar(0, 10), second, third], 1, "", reason)
}

test "a crack with a label on it isn't welded" with scenarios {
  reason = "block 1 imax 2:2 1:2 1:2 wouldn't be connected to its partner, but would be "
    + "multiply-claimed (meets block 2 imin across the label wall)"
  expect_no_weld([bar(0, 10), bar(11, 20)], 1, "wall 1 imax", reason)
}

test "says which face a weld would change" with scenarios {
  reason = "block 3 jmin 1:2 1:1 1:2 would change from labeled (wall) to collapsed"
  expect_no_weld(meshes.bridged(), 1, "wall 3 jmin", reason)
}

test "a weld may not fold a cell, on a block's surface or inside it" with scenarios {
  (cells, bulge, ends) = each((1, 1, "1 1 1 to 2 1 1"), (2, 2, "1 2 2 to 2 2 2"))
  reason = "block 2's edge from {ends} {spoiled}"
  expect_no_weld(bulging(cells, bulge), 2, far_around_pair, reason)
}

test "a weld may not crush an unmatched face" with scenarios {
  blocks = [rectilinear([0, 10], [0, 1, 20], [0, 10]), rectilinear([10, 20], [0, 0, 20], [0, 10])]
  reason = "block 1's edge from 2 1 1 to 2 2 1 {spoiled}"
  expect_no_weld(blocks, 1, far_around_pair, reason)
}

test "a weld may not collapse a whole block" with scenarios {
  var second = bar(10, 20)
  second.move_point(at(1, 1, 1), point(11, 0, 0))
  blocks = [bar(0, 10), second, meshes.barbed_line()]
  reason = "every outer face of block 3 would be collapsed"
  expect_no_weld(blocks, 1, far_around_pair, reason)
}
