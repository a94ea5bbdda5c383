// What --gap adds to the report.
import server/scenarios { CommandResult, run_command }
import ../meshes { bar, beam, point, rounded_apart }
import ./commands { far_around_pair, far_but, refused, run_labeled, with_grid }

test "with a gap, a sound mesh's summary counts no cracked faces" with scenarios {
  with_grid([bar(0, 10), bar(10, 20)], () => {
    result = run_labeled(far_around_pair, "--gap 9")
    expect result.exit_code == 0
    expect result.stdout.ends_with(" 0 multiply-claimed, 0 cracked\n")
  })
}

test "cracked faces share a row, which gives their widest gap" with scenarios {
  expected = """
    #          block  side  i    j    k    faces  donor  side  i    j    k    transform
    connected  1      imax  2:2  1:3  1:2  2      2      jmin  5:3  1:1  1:2  +j -i +k
    connected  2      jmin  3:5  1:1  1:2  2      1      imax  2:2  3:1  1:2  -j +i +k

    #        block  side  i    j    k    faces  note
    labeled  1      imin  1:1  1:5  1:2  4      far
    labeled  1      jmin  1:2  1:1  1:2  1      far
    labeled  1      jmax  1:2  5:5  1:2  1      far
    labeled  1      kmin  1:2  1:5  1:1  4      far
    labeled  1      kmax  1:2  1:5  2:2  4      far
    labeled  2      imin  1:1  1:2  1:2  1      far
    labeled  2      imax  5:5  1:2  1:2  1      far
    labeled  2      jmax  1:5  2:2  1:2  4      far
    labeled  2      kmin  1:5  1:2  1:1  4      far
    labeled  2      kmax  1:5  1:2  2:2  4      far
    cracked  1      imax  2:2  3:5  1:2  2      misses block 2 jmin by 3
    cracked  2      jmin  1:3  1:1  1:2  2      misses block 1 imax by 3

    # 36 outer faces: 4 connected, 28 labeled, 0 collapsed, 0 unmatched, 0 multiply-claimed, 4 cracked

    """
  with_grid(rounded_apart(), () => {
    expect run_labeled(far_but(1, [:imax]) + far_but(2, [:jmin]), "--gap 3")
      == CommandResult { exit_code: 1, stdout: expected }
  })
}

test "a crack that's wider than the gap stays unmatched" with scenarios {
  expected = """
    #          block  side  i    j    k    faces  donor  side  i    j    k    transform
    connected  1      imax  2:2  1:3  1:2  2      2      jmin  5:3  1:1  1:2  +j -i +k
    connected  2      jmin  3:5  1:1  1:2  2      1      imax  2:2  3:1  1:2  -j +i +k

    #          block  side  i    j    k    faces  note
    labeled    1      imin  1:1  1:5  1:2  4      far
    labeled    1      jmin  1:2  1:1  1:2  1      far
    labeled    1      jmax  1:2  5:5  1:2  1      far
    labeled    1      kmin  1:2  1:5  1:1  4      far
    labeled    1      kmax  1:2  1:5  2:2  4      far
    labeled    2      imin  1:1  1:2  1:2  1      far
    labeled    2      imax  5:5  1:2  1:2  1      far
    labeled    2      jmax  1:5  2:2  1:2  4      far
    labeled    2      kmin  1:5  1:2  1:1  4      far
    labeled    2      kmax  1:5  1:2  2:2  4      far
    unmatched  1      imax  2:2  4:5  1:2  1
    unmatched  2      jmin  1:2  1:1  1:2  1
    cracked    1      imax  2:2  3:4  1:2  1      misses block 2 jmin by 1
    cracked    2      jmin  2:3  1:1  1:2  1      misses block 1 imax by 1

    # 36 outer faces: 4 connected, 28 labeled, 0 collapsed, 2 unmatched, 0 multiply-claimed, 2 cracked

    """
  with_grid(rounded_apart(), () => {
    expect run_labeled(far_but(1, [:imax]) + far_but(2, [:jmin]), "--gap 2")
      == CommandResult { exit_code: 1, stdout: expected }
  })
}

test "a face in two cracks misses the closer partner" with scenarios {
  expected = """
    #          block  side  i    j    k    faces  note
    unmatched  1      imin  1:1  1:2  1:2  1
    unmatched  1      jmin  1:2  1:1  1:2  1
    unmatched  1      jmax  1:2  2:2  1:2  1
    unmatched  1      kmin  1:2  1:2  1:1  1
    unmatched  1      kmax  1:2  1:2  2:2  1
    unmatched  2      imax  2:2  1:2  1:2  1
    unmatched  2      jmin  1:2  1:1  1:2  1
    unmatched  2      jmax  1:2  2:2  1:2  1
    unmatched  2      kmin  1:2  1:2  1:1  1
    unmatched  2      kmax  1:2  1:2  2:2  1
    unmatched  3      imax  2:2  1:2  1:2  1
    unmatched  3      jmin  1:2  1:1  1:2  1
    unmatched  3      jmax  1:2  2:2  1:2  1
    unmatched  3      kmin  1:2  1:2  1:1  1
    unmatched  3      kmax  1:2  1:2  2:2  1
    cracked    1      imax  2:2  1:2  1:2  1      misses block 3 imin by 1
    cracked    2      imin  1:1  1:2  1:2  1      misses block 1 imax by 2
    cracked    3      imin  1:1  1:2  1:2  1      misses block 1 imax by 1

    # 18 outer faces: 0 connected, 0 labeled, 0 collapsed, 15 unmatched, 0 multiply-claimed, 3 cracked

    """
  with_grid([bar(0, 10), bar(12, 22), bar(11, 21)], () => {
    expect run_command("grid --gap 2") == CommandResult { exit_code: 1, stdout: expected }
  })
}

test "labels don't hide a crack, unless both are thin" with scenarios {
  expected = """
    #        block  side  i    j    k    faces  note
    labeled  1      imin  1:1  1:4  1:2  3      far
    labeled  1      imax  2:2  3:4  1:2  1      plate
    labeled  1      jmin  1:2  1:1  1:2  1      far
    labeled  1      jmax  1:2  4:4  1:2  1      far
    labeled  1      kmin  1:2  1:4  1:1  3      far
    labeled  1      kmax  1:2  1:4  2:2  3      far
    labeled  2      imin  1:1  3:4  1:2  1      plate
    labeled  2      imax  2:2  1:4  1:2  3      far
    labeled  2      jmin  1:2  1:1  1:2  1      far
    labeled  2      jmax  1:2  4:4  1:2  1      far
    labeled  2      kmin  1:2  1:4  1:1  3      far
    labeled  2      kmax  1:2  1:4  2:2  3      far
    cracked  1      imax  2:2  1:3  1:2  2      misses block 2 imin by 1
    cracked  2      imin  1:1  1:3  1:2  2      misses block 1 imax by 1

    # 28 outer faces: 0 connected, 24 labeled, 0 collapsed, 0 unmatched, 0 multiply-claimed, 4 cracked

    """
  blocks = [beam([0, 10], j_cells: 3), beam([11, 20], j_cells: 3)]
  walls = """
    wall 1 imax 2:2 1:2 1:2
    plate 1 imax 2:2 2:4 1:2 thin
    wall 2 imin 1:1 1:3 1:2
    plate 2 imin 1:1 3:4 1:2 thin
    """
  with_grid(blocks, () => {
    expect run_labeled(far_around_pair + walls, "--gap 1")
      == CommandResult { exit_code: 1, stdout: expected }
  })
}

test "a mesh that's one unit deep is only cracked between its blocks" with scenarios {
  expected = """
    #        block  side  i    j    k    faces  note
    labeled  1      imin  1:1  1:2  1:2  1      far
    labeled  1      jmin  1:2  1:1  1:2  1      far
    labeled  1      jmax  1:2  2:2  1:2  1      far
    labeled  1      kmin  1:2  1:2  1:1  1      far
    labeled  1      kmax  1:2  1:2  2:2  1      far
    labeled  2      imax  2:2  1:2  1:2  1      far
    labeled  2      jmin  1:2  1:1  1:2  1      far
    labeled  2      jmax  1:2  2:2  1:2  1      far
    labeled  2      kmin  1:2  1:2  1:1  1      far
    labeled  2      kmax  1:2  1:2  2:2  1      far
    cracked  1      imax  2:2  1:2  1:2  1      misses block 2 imin by 1
    cracked  2      imin  1:1  1:2  1:2  1      misses block 1 imax by 1

    # 12 outer faces: 0 connected, 10 labeled, 0 collapsed, 0 unmatched, 0 multiply-claimed, 2 cracked

    """
  blocks = [(0, 100), (101, 200)].map(((a, b)) => meshes.brick(point(a, 0, 0), point(b, 100, 1)))
  with_grid(blocks, () => {
    expect run_labeled(far_around_pair, "--gap 1")
      == CommandResult { exit_code: 1, stdout: expected }

    // The crack is as wide as the mesh is deep, so its faces fit just as well upside down.
    expect run_labeled(far_around_pair, "--gap 1 --weld")
      == refused("can't weld: the gap of block 1 imax 2:2 1:2 1:2 is tied between two pairings")
  })
}
