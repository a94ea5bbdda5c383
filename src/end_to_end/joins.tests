// What the report says of faces that coincide, or that have collapsed.
import server/scenarios { CommandResult, read_file, run_command }
import ../meshes { at, bar, cube, point }
import ./commands { far_but, run_labeled, with_grid, with_grid_text }

test "prints a C-grid's wake both ways, and its unmatched faces" with scenarios {
  expected = """
    #          block  side  i    j    k    faces  donor  side  i    j    k    transform
    connected  1      jmin  1:3  1:1  1:3  4      1      jmin  9:7  1:1  1:3  -i -j +k
    connected  1      jmin  7:9  1:1  1:3  4      1      jmin  3:1  1:1  1:3  -i -j +k

    #          block  side  i    j    k    faces  note
    unmatched  1      imin  1:1  1:2  1:3  2
    unmatched  1      imax  9:9  1:2  1:3  2
    unmatched  1      jmin  3:7  1:1  1:3  8
    unmatched  1      jmax  1:9  2:2  1:3  16
    unmatched  1      kmin  1:9  1:2  1:1  8
    unmatched  1      kmax  1:9  1:2  3:3  8

    # 52 outer faces: 8 connected, 0 labeled, 0 collapsed, 44 unmatched, 0 multiply-claimed

    """
  with_grid([meshes.c_grid()], () => {
    expect run_command("grid") == CommandResult { exit_code: 1, stdout: expected }
    expect run_command("-", input: read_file("grid") else panic("no grid")).stdout == expected
  })
}

test "a side that meets itself by a half turn gets one pair of rows" with scenarios {
  text = """
    1
    5 2 3
    10 20 40 20 10 10 20 50 20 10 10 20 40 20 10 10 20 50 20 10 10 20 40 20 10 10 20 50 20 10
    0 0 -10 0 0 10 10 -10 -10 -10 0 0 0 0 0 10 10 0 -10 -10 0 0 10 0 0 10 10 10 -10 -10
    10 10 21 30 30 10 10 22 30 30 20 20 21 20 20 20 20 22 20 20 30 30 21 10 10 30 30 22 10 10

    """
  expected = """
    #          block  side  i    j    k    faces  donor  side  i    j    k    transform
    connected  1      jmin  1:2  1:1  1:3  2      1      jmin  5:4  1:1  3:1  -i -j -k
    connected  1      jmin  4:5  1:1  1:3  2      1      jmin  2:1  1:1  3:1  -i -j -k

    #        block  side  i    j    k    faces  note
    labeled  1      imin  1:1  1:2  1:3  2      far
    labeled  1      imax  5:5  1:2  1:3  2      far
    labeled  1      jmin  2:4  1:1  1:3  4      wing
    labeled  1      jmax  1:5  2:2  1:3  8      far
    labeled  1      kmin  1:5  1:2  1:1  4      far
    labeled  1      kmax  1:5  1:2  3:3  4      far

    # 28 outer faces: 4 connected, 24 labeled, 0 collapsed, 0 unmatched, 0 multiply-claimed

    """
  with_grid_text(text, () => {
    expect run_labeled(far_but(1, [:jmin]) + "wing 1 jmin 2:4 1:1 1:3")
      == CommandResult { exit_code: 0, stdout: expected }
  })
}

test "a polar axis is collapsed, labeled or not, and the triangles beside it join" with scenarios {
  expected = """
    #          block  side  i    j    k    faces  donor  side  i    j    k    transform
    connected  1      imin  1:1  1:2  1:2  1      1      imax  5:5  1:2  1:2  +i +j +k
    connected  1      imax  5:5  1:2  1:2  1      1      imin  1:1  1:2  1:2  +i +j +k
    connected  1      kmax  1:5  1:2  2:2  4      2      kmin  1:5  1:2  1:1  +i +j +k
    connected  2      kmin  1:5  1:2  1:1  4      1      kmax  1:5  1:2  2:2  +i +j +k
    connected  2      imin  1:1  1:2  1:2  1      2      imax  5:5  1:2  1:2  +i +j +k
    connected  2      imax  5:5  1:2  1:2  1      2      imin  1:1  1:2  1:2  +i +j +k

    #          block  side  i    j    k    faces  note
    labeled    1      jmax  1:5  2:2  1:2  4      far
    labeled    1      kmin  1:5  1:2  1:1  4      far
    labeled    2      jmax  1:5  2:2  1:2  4      far
    labeled    2      kmax  1:5  1:2  2:2  4      far
    collapsed  1      jmin  1:5  1:1  1:2  4
    collapsed  2      jmin  1:5  1:1  1:2  4

    # 36 outer faces: 12 connected, 16 labeled, 8 collapsed, 0 unmatched, 0 multiply-claimed

    """
  rim = [(10, 0), (0, 10), (-10, 0), (0, -10), (10, 0)]
  discs = [[0, 10], [10, 20]].map(z => meshes.block(at(5, 2, 2), (i, j, k) => {
    (x, y) = if j == 1 { (0, 0) } else { rim[i - 1] }
    point(x, y, z[k - 1])
  }))

  with_grid(discs, () => {
    expect run_labeled("far 1 jmax\nfar 1 kmin\nfar 2 jmax\nfar 2 kmax\naxis 1 jmin")
      == CommandResult { exit_code: 0, stdout: expected }
  })
}

test "a line that spans 64 bits is collapsed, but not a sliver that misses it by 1" with scenarios {
  expected = """
    #          block  side  i    j    k    faces  note
    labeled    1      imin  1:1  1:2  1:2  1      far
    labeled    1      imax  2:2  1:2  1:2  1      far
    labeled    1      jmin  1:2  1:1  1:2  1      far
    labeled    1      jmax  1:2  2:2  1:2  1      far
    collapsed  1      kmin  1:2  1:2  1:1  1
    unmatched  1      kmax  1:2  1:2  2:2  1

    # 6 outer faces: 0 connected, 4 labeled, 1 collapsed, 1 unmatched, 0 multiply-claimed

    """
  (low, high) = (Int.min_value(), Int.max_value())
  var sheet = meshes.block(at(2, 2, 2), (i, j, k) => {
    along = [[low, 0], [high - 1, high]][j - 1][i - 1]
    point(along, along, [0, 10][k - 1])
  })

  sheet.move_point(at(1, 2, 2), point(high - 1, high - 2, 10))
  with_grid([sheet], () => {
    expect run_labeled(far_but(1, [:kmin, :kmax]))
      == CommandResult { exit_code: 1, stdout: expected }
  })
}

test "says what a faulty face meets" with scenarios {
  with_grid([cube(0), cube(1), cube(1)], () => {
    expect run_command("grid").stdout.contains(
      "multiply-claimed  1      imax  2:2  1:2  1:2  1      meets block 2 imin and 1 other\n"
    )
  })
}

test "says why a twisted face is unmatched" with scenarios {
  with_grid([meshes.twisted_cube(), cube(1)], () => {
    expect run_command("grid").stdout.contains(
      "unmatched  2      imin  1:1  1:2  1:2  1      has the corners of block 1 imax, but not its"
    )
  })
}

test "twisted faces are listed before crowded ones, each with its note" with scenarios {
  expected = """
    #                 block  side  i    j    k    faces  note
    labeled           1      imin  1:1  1:2  1:2  1      far
    labeled           1      jmin  1:2  1:1  1:2  1      far
    labeled           1      jmax  1:2  2:2  1:2  1      far
    labeled           1      kmin  1:2  1:2  1:1  1      far
    labeled           1      kmax  1:2  1:2  2:2  1      far
    labeled           2      jmin  1:2  1:1  1:2  1      far
    labeled           2      jmax  1:2  2:2  1:2  1      far
    labeled           2      kmin  1:2  1:2  1:1  1      far
    labeled           2      kmax  1:2  1:2  2:2  1      far
    labeled           3      imax  2:2  1:2  1:2  1      far
    labeled           3      jmin  1:2  1:1  1:2  1      far
    labeled           3      jmax  1:2  2:2  1:2  1      far
    labeled           3      kmin  1:2  1:2  1:1  1      far
    labeled           3      kmax  1:2  1:2  2:2  1      far
    labeled           4      imax  2:2  1:2  1:2  1      far
    labeled           4      jmin  1:2  1:1  1:2  1      far
    labeled           4      jmax  1:2  2:2  1:2  1      far
    labeled           4      kmin  1:2  1:2  1:1  1      far
    labeled           4      kmax  1:2  1:2  2:2  1      far
    unmatched         1      imax  2:2  1:2  1:2  1      has the corners of block 2 imin, but not its edges
    unmatched         2      imin  1:1  1:2  1:2  1      has the corners of block 1 imax, but not its edges
    multiply-claimed  2      imax  2:2  1:2  1:2  1      meets block 3 imin and 1 other
    multiply-claimed  3      imin  1:1  1:2  1:2  1      meets block 2 imax and 1 other
    multiply-claimed  4      imin  1:1  1:2  1:2  1      meets block 2 imax and 1 other

    # 24 outer faces: 0 connected, 19 labeled, 0 collapsed, 2 unmatched, 3 multiply-claimed

    """
  var twisted = meshes.twisted_cube()
  for edit n in twisted.coordinates { n *= 10 }
  label_text =
    far_but(1, [:imax]) + far_but(2, [:imin, :imax]) + far_but(3, [:imin]) + far_but(4, [:imin])
  with_grid([twisted, bar(10, 20), bar(20, 30), bar(20, 40)], () => {
    expect run_labeled(label_text) == CommandResult { exit_code: 1, stdout: expected }
  })
}
