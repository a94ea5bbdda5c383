// What the report says of faces that coincide, or that have collapsed.
import server/scenarios { CommandResult, read_file, run_command }
import ../meshes { cube }
import ./commands { with_grid }

test "prints a C-grid's wake both ways, and its unmatched faces" with scenarios {
  expected = """
    #          block  side  i    j    k    faces  donor  side  i    j    k    transform
    connected  1      jmin  1:3  1:1  1:3  4      1      jmin  9:7  1:1  1:3  -i -j +k
    connected  1      jmin  7:9  1:1  1:3  4      1      jmin  3:1  1:1  1:3  -i -j +k

    #          block  side  i    j    k    faces  note
    unmatched  1      imin  1:1  1:2  1:3  2
    unmatched  1      imax  9:9  1:2  1:3  2
    unmatched  1      jmin  3:7  1:1  1:3  8
    unmatched  1      jmax  1:9  2:2  1:3  16
    unmatched  1      kmin  1:9  1:2  1:1  8
    unmatched  1      kmax  1:9  1:2  3:3  8

    # 52 outer faces: 8 connected, 0 labeled, 0 collapsed, 44 unmatched, 0 multiply-claimed

    """
  with_grid([meshes.c_grid()], () => {
    expect run_command("grid") == CommandResult { exit_code: 1, stdout: expected }
    expect run_command("-", input: read_file("grid") else panic("no grid")).stdout == expected
  })
}

test "says what a faulty face meets" with scenarios {
  with_grid([cube(0), cube(1), cube(1)], () => {
    expect run_command("grid").stdout.contains(
      "multiply-claimed  1      imax  2:2  1:2  1:2  1      meets block 2 imin and 1 other\n"
    )
  })
}

test "says why a twisted face is unmatched" with scenarios {
  with_grid([meshes.twisted_cube(), cube(1)], () => {
    expect run_command("grid").stdout.contains(
      "unmatched  2      imin  1:1  1:2  1:2  1      has the corners of block 1 imax, but not its"
    )
  })
}
