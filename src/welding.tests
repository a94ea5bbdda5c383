import ./grid { Block }
import ./meshes { at, bar, brick, bridged, point }
import ./model { Tag }
import ./random_meshes { Warp, cracked_case, labels_for, rounded_lattice, thin_layer }
import ./report

fn welded(blocks: List<Block>, limit: Limit, label_text: Str = "") -> List<Block> {
  mesh = Grid { blocks }
  weld(mesh, labels.parse(label_text, mesh), limit).mesh.blocks
}

fn expect_same_weld(mesh: Grid, tags: [Tag], limit: Limit) -> model.Outcome {
  expected = model.weld(mesh, tags, limit)
  labeling = labels_for(mesh, tags)
  moved = weld(mesh, labeling, limit) catch e {
    expect expected is :refused(words) and report.reason(e).contains(words)
    return expected
  }

  expect expected == :welded(moved.mesh, moved.point_count)
  expected
}

test "the later block moves to the earlier one, however it's turned" {
  turn = meshes.all_transforms()[each(0..48)]
  expect welded([bar(0, 10), meshes.turned(bar(each(8, 12), 20), turn)], 2)
    == [bar(0, 10), meshes.turned(bar(10, 20), turn)]
}

test "a tie between two partners is refused" {
  expect welded([bar(0, 10), bar(11, 20), bar(9, 30)], 1) fails :tied_partners(_)
}

test "a tie between two pairings is refused" {
  expect welded(meshes.square_and_diamond(), 5) fails :tied_pairings(_)
}

test "a crack that a label or a third face would claim is refused" {
  expect welded([bar(0, 10), bar(11, 20)], 1, each("a 1 imax", "a 2 imin thin")) fails :left_open(
    _,
    :unconnected(:faulty(:label_on_join(_, _))),
  )
  expect welded([bar(0, 10), bar(11, 20), bar(12, 30)], 2) fails :left_open(
    _,
    :unconnected(:faulty(:crowded(_, _))),
  )
}

test "a crack whose cell would be pressed flat is refused" {
  var wedge = bar(9, 10)
  wedge.move_point(at(2, 2, 2), point(10, 20, 20))
  expect welded([bar(0, 10), wedge], 1) fails :left_open(_, :unconnected(:faulty(:flat_cell(_))))
}

test "a face may not be crushed, and if it's labeled, that's the reason that's given" {
  expect welded(bridged(), 1) fails :spoiled_edge(3, _)
  expect welded(bridged(), 1, "wall 3 jmin") fails :changed(
    _,
    :unconnected(:labeled(_)),
    :unconnected(:collapsed),
  )
}

test "an unmatched sliver may collapse, if none of its edges is spoiled" {
  expect welded(meshes.bridged_by_a_sliver(), 1)[2].point(at(2, 1, 1)) == point(10, 10, 0)
}

test "a collapsed face may not open" {
  needle = brick(point(11, 10, 10), point(11, 10, 30))
  var bent = copy needle
  bent.move_point(at(1, 2, 2), point(11, 10, 20))
  sheet = brick(point(11, 10, 10), point(11, 30, 30))
  expect welded([bar(0, 10), bar(11, 20), sheet], 1)[2].point(at(1, 1, 1)) == point(10, 10, 10)
  expect welded([bar(0, 10), bar(11, 20), needle], 1) fails :collapsed_block(3)
  expect welded([bar(0, 10), bar(11, 20), bent], 1) fails :changed(_, :unconnected(:collapsed), _)
}

test "a connection may not be broken" {
  // Only one corner, which lies on the crack, gives the last cell any depth.
  var tent = brick(point(10, 10, 10), point(10, 30, 30))
  tent.move_point(at(2, 1, 1), point(11, 10, 10))
  tent.move_point(at(2, 2, 2), point(10, 40, 40))
  floor = brick(point(0, 10, 10), point(10, 30, 30))
  expect welded([bar(0, 10), bar(11, 20), floor, tent], 1) fails :changed(
    _,
    :connected(_, _),
    :unconnected(:faulty(:flat_cell(_))),
  )
}

test "a spoiled edge is given as the reason before a collapsed block, even a lower one" {
  [left, right, bridge] = bridged()[..] else panic("there are three blocks")
  expect welded([left, right, meshes.barbed_line()], 1) fails :collapsed_block(3)
  expect welded([left, right, meshes.barbed_line(), bridge], 1) fails :spoiled_edge(4, _)
}

test "a weld agrees with the model" (warp: Warp, seed: Int) {
  set_time_limit(120s)
  for (mesh, tags, limit) in [cracked_case(warp, seed), rounded_lattice(seed), thin_layer(seed)] {
    _ = expect_same_weld(mesh, tags, limit)
  }
}

test "the random meshes are welded, and refused for every reason" {
  set_time_limit(120s)
  var seen = List<model.Outcome>()
  for seed in 0..60 {
    for (mesh, tags, limit) in Warp.all.map(warp => cracked_case(warp, seed))
        + [rounded_lattice(seed), thin_layer(seed)] {
      seen.push(expect_same_weld(mesh, tags, limit))
    }
  }

  expect seen.count(outcome => outcome is :welded(_, count) and count > 0) >= 30
  for words in ["is tied", "would move", "wouldn't be connected", "would change", "edge", "every"] {
    is_seen = seen.any(outcome => outcome is :refused(given) and given.contains(words))
    expect (words, is_seen) == (words, true)
  }
}
