#!/bin/sh
# Tests the output and exit codes of the built program, $PROGRAM. It runs in an empty folder.
set -eu

# Runs a command, saves what it prints in the files out and err, and checks its exit code.
expect_exit() {
  expected_code=$1
  shift
  code=0
  "$@" > out 2> err || code=$?
  if [ "$code" != "$expected_code" ]; then
    echo "$*: expected exit code $expected_code, but got $code: $(cat err)"
    exit 1
  fi
}

expect_text() {
  grep -qF -- "$2" "$1" || { echo "expected '$2' in $1, but got: $(cat "$1")"; exit 1; }
}

# Two cubes side by side, the second with its i reversed.
cat > pair.xyz <<END
2
2 2 2  2 2 2
0 1 0 1 0 1 0 1  0 0 1 1 0 0 1 1  0 0 0 0 1 1 1 1
2 1 2 1 2 1 2 1  0 0 1 1 0 0 1 1  0 0 0 0 1 1 1 1
END
expect_exit 1 "$PROGRAM" pair.xyz
expect_text out '1      imax  2:2  1:2  1:2  1      2      imax  2:2  1:2  1:2  -i +j +k'
expect_text out '# 12 outer faces: 2 connected'

mv out expected
cat pair.xyz | expect_exit 1 "$PROGRAM" -
diff expected out

# A full disk mustn't pass for a verdict on the mesh.
if [ -w /dev/full ]; then
  expect_exit 3 sh -c '"$PROGRAM" pair.xyz > /dev/full'
  expect_text err 'the output is incomplete'

  echo '1  2 2 2  0 9 0 9 0 9 0 9  0 0 9 9 0 0 9 9  0 0 0 0 9 9 9 9' > cube.xyz
  expect_exit 3 sh -c '"$PROGRAM" cube.xyz --gap 1 --weld > /dev/full'
  expect_text err 'the output is incomplete'
fi

expect_exit 2 "$PROGRAM" missing
expect_text err 'no such file or folder'

expect_exit 0 "$PROGRAM" --help
expect_text out usage
