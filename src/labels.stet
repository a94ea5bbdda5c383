// Boundary labels. A line such as `wing 1 jmin 3:7 1:1 1:3` names a block's side and the ranges of
// points along i, j and k, as the report does. Without the ranges, it labels the whole side.
import ./grid { Grid }
import ./indices { Axis, Index }
import ./input { Invalid }
import ./surfaces { Face, Patch, Side, Surface }

// A control character or a byte-order mark would make two names that look alike differ.
fn is_hidden(char: Char) -> Bool {
  char is '\u{0}'..='\u{1f}' | '\u{7f}'..='\u{9f}' | '\u{feff}'
}

pub type Spelling = Text where not it.char_list().any(is_hidden)

// A name is shared, since one line may label millions of faces.
pub type Name = Frozen<Spelling>

// A line that ends with `thin` labels a wall with no thickness, whose two sides coincide.
pub data Label { name: Name, is_thin: Bool }

// The different labels that a face has. Of several, it gives the first two.
pub type Marking = unlabeled | one(Label) | several(Label, Label)

pub fn Marking.first(self) -> Label? {
  match self {
    :unlabeled => none
    :one(label) | :several(label, _) => label
  }
}

pub fn Marking.is_thin(self) -> Bool { self is :one(label) and label.is_thin }

fn Marking.add(edit self, label: Label) {
  // A face keeps a single label just when it's never given a different one.
  claim (self == :one(label)) == (old self is :unlabeled or old self == :one(label))
  claim self == :one(label) or self is :several(_, _)

  match self {
    :unlabeled => self = :one(label)
    :one(first) if first != label => self = :several(first, label)
    :one(_) | :several(_, _) => {}
  }
}

pub type Labels { by_face: Map<Face, Marking> }

pub fn Labels.new() -> Labels { Labels { by_face: Map() } }

pub fn Labels.of(self, face: Face) -> Marking { @by_face.get(face) else :unlabeled }

fn Labels.add(edit self, label: Label, patch: Patch) {
  // The label goes on each face of the patch and on no other, and never replaces another label.
  claim every face: Face {
    if patch.has_face(face) {
      @of(face).is_after((old self).of(face), label)
    } else {
      @of(face) == (old self).of(face)
    }
  }

  faces = patch.faces()
  for done, next in faces {
    invariant every face: Face {
      if faces[..done].has(face) {
        @of(face).is_after((old self).of(face), label)
      } else {
        @of(face) == (old self).of(face)
      }
    }

    @by_face.get_or_insert(next, :unlabeled).add(label)
  }
}

spec fn Marking.is_after(self, before: Marking, label: Label) -> Bool {
  if before is :unlabeled or before == :one(label) {
    self == :one(label)
  } else {
    self is :several(_, _)
  }
}

const byte_order_mark: [u8] = [0xef, 0xbb, 0xbf]

// Any line may begin with a mark, since files that each have one may have been joined.
fn without_mark(line: [u8]) -> [u8] { line.strip_prefix(byte_order_mark) else line }

fn words_by_line(text: [u8]) -> List<List<[u8]>> {
  lines = text.lines().flat_map(input.split_at_breaks)
  lines.map(line => without_mark(input.without_comment(line)).words().list())
}

// Whether a line's words have this label's name, and say whether it's thin.
spec fn spells_label(words: [[u8]], label: Label) -> Bool {
  opaque

  words.size >= 3
    and words[0] == label.name.value.bytes
    and label.is_thin == (words[words.size - 1] == "thin".bytes)
}

// Whether a line's words name this face's block and side, and any ranges enclose it.
spec fn names_face(words: [[u8]], mesh: Grid, face: Face) -> Bool {
  opaque

  words.size >= 3
    and face.is_outer(mesh)
    and parsed_int(words[1]) == face.surface.block
    and words[2] == face.surface.side.name.bytes
    and (words.size < 6
      or (encloses(words[3], face.low.i, face.corner(2).i)
        and encloses(words[4], face.low.j, face.corner(2).j)
        and encloses(words[5], face.low.k, face.corner(2).k)))
}

spec fn encloses(word: [u8], from: Int, to: Int) -> Bool {
  any low: Int {
    any high: Int { spells_range(word, low, high) and low <= from and to <= high }
  }
}

// A face is unlabeled just if no line names it. It has a single label just if the lines that name
// it all give that one.
spec fn Labels.follow(self, lines: [List<[u8]>], mesh: Grid) -> Bool {
  every face: Face {
    (@of(face) is :unlabeled) == (every words in lines { not names_face(words, mesh, face) })
      and every label: Label {
        (@of(face) is :unlabeled or @of(face) == :one(label)) == every words in lines {
          not names_face(words, mesh, face) or spells_label(words, label)
        }
      }
  }
}

pub fn parse(text: [u8], mesh: Grid) -> Labels {
  // Every line is applied, and no label is made up.
  claim if succeeds { result.follow(words_by_line(text), mesh) }
  claim if succeeds {
    every face: Face { result.of(face) is :unlabeled or face.is_outer(mesh) }
  }

  lines = words_by_line(text)
  var labels = Labels()
  for index, words in lines {
    invariant labels.follow(lines[..index], mesh)

    if words.is_empty() { continue }
    (label, patch) = parse_line(words, mesh) catch e {
      fail Invalid { line: index + 1, message: e.message }
    }

    labels.add(label, patch)
  }

  labels
}

data Mistake { message: Text }

fn parse_line(line: [[u8]], mesh: Grid) -> (Label, Patch) {
  // A label that doesn't fit the grid is refused.
  claim if succeeds { result.1.is_outer(mesh) and result.1.has_faces() }
  claim if succeeds { parsed_int(line[1]) == result.1.surface.block }

  // The label and its faces are just those that the line gives.
  claim if succeeds {
    every other: Label { spells_label(line, other) == (other == result.0) }
  }

  claim if succeeds {
    every face: Face { names_face(line, mesh, face) == result.1.has_face(face) }
  }

  is_thin = line[line.size - 1] == "thin".bytes
  words = line[..line.size - Int(is_thin)]
  if words.size != 3 and words.size != 6 {
    fail Mistake { message: "expected NAME BLOCK SIDE [I:I J:J K:K] [thin]" }
  }

  text = words[0].utf8() else fail Mistake { message: "the label's name isn't UTF-8" }
  name = Spelling.of(text)
    else fail Mistake { message: "the label's name has a control character or a byte-order mark" }
  whole = parse_surface(words[1], words[2], mesh).whole(mesh)
  label = Label { name: Frozen.of(name), is_thin }
  (label, if words.size == 3 { whole } else { parse_part(words[3..], whole) })
}

fn parse_surface(block_word: [u8], side_word: [u8], mesh: Grid) -> Surface {
  count = mesh.blocks.size
  block =
    number_in(block_word, 1, count) else fail expected("a block from 1 to {count}", block_word)
  side = Side.all.first_where(each => each.name.bytes == side_word)
    else fail expected("imin, imax, jmin, jmax, kmin or kmax", side_word)
  Surface { block, side }
}

// Whether the word is these two numbers with a colon between them, in either order.
spec fn spells_range(word: [u8], low: Int, high: Int) -> Bool {
  word.find(':') is some(colon)
    and parsed_int(word[..colon]) is some(from)
    and parsed_int(word[colon + 1..]) is some(to)
    and low == min(from, to)
    and high == max(from, to)
}

fn parse_part(ranges: [[u8]], whole: Patch) -> Patch {
  // The ranges are taken as they're written, and never trimmed to fit.
  claim if succeeds {
    result.surface == whole.surface
      and whole.has(result.low)
      and whole.has(result.high)
      and spells_range(ranges[0], result.low.i, result.high.i)
      and spells_range(ranges[1], result.low.j, result.high.j)
      and spells_range(ranges[2], result.low.k, result.high.k)
  }

  (from_i, to_i) = parse_range(ranges[0], :i, whole)
  (from_j, to_j) = parse_range(ranges[1], :j, whole)
  (from_k, to_k) = parse_range(ranges[2], :k, whole)
  from = Index { i: from_i, j: from_j, k: from_k }
  patch = Patch.between(whole.surface, from, Index { i: to_i, j: to_j, k: to_k })
  if patch.face_count() == 0 {
    fail Mistake { message: "the ranges count points, and these enclose no face" }
  }

  patch
}

fn parse_range(word: [u8], axis: Axis, whole: Patch) -> (Int, Int) {
  low = whole.low.along(axis)
  high = whole.high.along(axis)
  (first, rest) = word.cut(':')
  if rest is some(second)
      and number_in(first, low, high) is some(from)
      and number_in(second, low, high) is some(to) {
    return (from, to)
  }

  fail expected("a range of {axis.name} within {low}:{high}", word)
}

fn number_in(word: [u8], low: Int, high: Int) -> Int? {
  number = try word.to_int()
  if low <= number <= high { number } else { none }
}

fn expected(what: Str, word: [u8]) -> Mistake {
  Mistake { message: "expected {what}, not {input.quoted(word)}" }
}
