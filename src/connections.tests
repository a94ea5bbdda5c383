import ./indices { Direction, Transform }
import ./meshes { at }

test "a donor's range is in order even if the mapping reverses it" {
  half_turn = Transform {
    i: Direction { axis: :i, is_reversed: true },
    j: Direction { axis: :j, is_reversed: true },
    k: Direction { axis: :k, is_reversed: false },
  }

  wall = Surface { block: 1, side: :jmin }
  wake = Connection {
    patch: Patch.between(wall, at(1, 1, 1), at(3, 1, 2)),
    donor: wall,
    mapping: Mapping(half_turn, at(1, 1, 1), at(9, 1, 1)),
  }

  expect wake.donor_patch() == Patch { surface: wall, low: at(7, 1, 1), high: at(9, 1, 2) }
  expect wake.reversed().mapping.follow(at(8, 1, 2)) == at(2, 1, 2)
}
