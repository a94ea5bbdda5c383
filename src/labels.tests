import ./meshes { box, point }

// It has 4 x 2 x 3 points.
fn small_grid() -> Grid { Grid { blocks: [box(point(0, 0, 0), point(3, 1, 2))] } }

// Draws jmin, a row at a time, with each label's name, a dot for none and ! for several.
fn drawn(text: [u8]) -> Text {
  labels = parse(text, small_grid())
  faces = Surface { block: 1, side: :jmin }.whole(small_grid()).faces()
  names = faces.map(face => match labels.of(face) {
    :unlabeled => "."
    :one(label) => label.name.value
    :several(_, _) => "!"
  })

  names.chunks(3).map(row => row.join("")).join(" ")
}

fn refusal(text: [u8]) -> Text {
  _ = parse(text, small_grid()) catch e { return "{e.line else 0}: {e.message}" }
  "accepted"
}

test "a label covers a whole side, or the faces between its ranges' points" {
  expect drawn("") == "... ..."
  expect drawn("w 1 jmin") == "www www"
  expect drawn("w 1 jmax") == "... ..."
  expect drawn(each("w 1 jmin 2:4 1:1 1:2", "w 1 jmin 4:2 1:1 2:1")) == ".ww ..."
}

test "comments, blank lines, CR LF and a byte-order mark are ignored" {
  expect drawn(concat([byte_order_mark, "w\t1 jmin  # the wing\r\n\r\n# x 1 jmin\n"])) == "www www"
}

test "a byte-order mark at the start of any line changes no label and no message" {
  ending = each("\n", "\r\n", "\r")
  lines = ["w 1 jmin 1:3 1:1 1:3", "", "# x", " w 1 jmin 2:4 1:1 1:2", each("x 1 jmin", "x", "")]
  marked = each(0..lines.size)
  text =
    List.filled_by(lines.size, n => "\u{feff}".repeat(Int(n == marked)) + lines[n]).join(ending)
  plain = lines.join(ending)
  expect refusal(text) == refusal(plain)
  if refusal(plain) == "accepted" { expect drawn(text) == drawn(plain) }
}

const hidden_in_name = "1: the label's name has a control character or a byte-order mark"

test "a name is refused just if it has a control character or a byte-order mark" {
  (before, after) = each((" ", "w"), ("\u{feff}", "w"), ("é", "w"), ("w", ""))
  for code in 0..0x1_0100 {
    char = Char.of(u32(code)) else continue
    if char is ' ' | '\t' | '\n' | '\u{c}' | '\r' | '#' { continue }  // These end a word.
    line = "{before}{char}{after} 1 jmin"
    is_refused = code < 32 or 127 <= code < 160 or code == 65279
    expect (code, refusal(line)) == (code, if is_refused { hidden_in_name } else { "accepted" })
  }
}

test "a tab or a form feed separates words, and a comment may hold anything" {
  expect drawn("\tw\u{c}1\tjmin # \u{1}\u{feff}") == "www www"
}

test "other names that look alike are different labels" {
  expect drawn("é 1 jmin\n{each("e\u{301}", "é\u{200b}", "é\u{a0}")} 1 jmin") == "!!! !!!"
}

test "a label may overlap itself, but not another" {
  expect drawn("w 1 jmin\nw 1 jmin 1:2 1:1 1:3") == "www www"
  expect drawn("w 1 jmin 1:3 1:1 1:3\nx 1 jmin 2:4 1:1 2:3\nw 1 jmin 2:3 1:1 1:3") == "ww. w!x"
}

test "a line may end with thin" {
  line = each("w 1 jmin", "w 1 jmin 1:2 1:1 1:2", "thin 1 jmin")
  face = Surface { block: 1, side: :jmin }.whole(small_grid()).face_at(0, 0)
  expect parse("{line} thin", small_grid()).of(face).is_thin()
  expect not parse(line, small_grid()).of(face).is_thin()
}

test "a line has to name a side of the grid" {
  expect refusal("\nw 1") == "2: expected NAME BLOCK SIDE [I:I J:J K:K] [thin]"
  expect refusal(each("w 1 jmin 1:2 1:2", "w 1 jmin thick", "thin")).contains("NAME BLOCK SIDE")
  block = each("0", "2", "one")
  expect refusal("w {block} jmin") == "1: expected a block from 1 to 1, not \"{block}\""
  expect refusal("w 1 top") == `1: expected imin, imax, jmin, jmax, kmin or kmax, not "top"`
  expect refusal(concat([[u8(0xff)], " 1 jmin"])) == "1: the label's name isn't UTF-8"
}

test "ranges have to lie on their side, and hold a face" {
  range = each("0:2", "1:5", "2", "1:", "1:2:3")
  expect refusal("w 1 jmin {range} 1:1 1:3")
    == "1: expected a range of i within 1:4, not \"{range}\""
  expect refusal("w 1 jmax 1:4 1:1 1:3") == `1: expected a range of j within 2:2, not "1:1"`
  expect refusal("w 1 jmin 2:2 1:1 1:3") == "1: the ranges count points, and these enclose no face"
}
