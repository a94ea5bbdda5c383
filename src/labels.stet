// Boundary labels. A line such as `wing 1 jmin 3:7 1:1 1:3` names a block's side and the ranges of
// points along i, j and k, as the report does. Without the ranges, it labels the whole side.
import ./grid { Grid }
import ./indices { Axis, Index }
import ./input { Invalid }
import ./surfaces { Face, Patch, Side, Surface }

// A line that ends with `thin` labels a wall with no thickness, whose two sides coincide.
pub data Label { name: Text, is_thin: Bool }

// The different labels that a face has. Of several, it gives the first two.
pub type Marking = unlabeled | one(Label) | several(Label, Label)

pub fn Marking.first(self) -> Label? {
  match self {
    :unlabeled => none
    :one(label) | :several(label, _) => label
  }
}

pub fn Marking.is_thin(self) -> Bool { self is :one(label) and label.is_thin }

fn Marking.add(edit self, label: Label) {
  // A face keeps a single label just when it's never given a different one.
  claim (self == :one(label)) == (old self is :unlabeled or old self == :one(label))
  claim self == :one(label) or self is :several(_, _)

  match self {
    :unlabeled => self = :one(label)
    :one(first) if first != label => self = :several(first, label)
    :one(_) | :several(_, _) => {}
  }
}

pub type Labels { by_face: Map<Face, Marking> }

pub fn Labels.new() -> Labels { Labels { by_face: Map() } }

pub fn Labels.of(self, face: Face) -> Marking { @by_face.get(face) else :unlabeled }

const byte_order_mark: [u8] = [0xef, 0xbb, 0xbf]

pub fn parse(text: [u8], mesh: Grid) -> Labels {
  var labels = Labels()
  for index, line in (text.strip_prefix(byte_order_mark) else text).split('\n').list() {
    words = input.without_comment(line).words().list()
    if words.is_empty() { continue }
    (label, patch) = parse_line(words, mesh) catch e {
      fail Invalid { line: index + 1, message: e.message }
    }

    for face in patch.faces() { labels.by_face.get_or_insert(face, :unlabeled).add(label) }
  }

  labels
}

data Mistake { message: Text }

fn parse_line(line: [[u8]], mesh: Grid) -> (Label, Patch) {
  is_thin = line[line.size - 1] == "thin".bytes
  words = line[..line.size - Int(is_thin)]
  if words.size != 3 and words.size != 6 {
    fail Mistake { message: "expected NAME BLOCK SIDE [I:I J:J K:K] [thin]" }
  }

  name = words[0].utf8() else fail Mistake { message: "the label's name isn't UTF-8" }
  whole = parse_surface(words[1], words[2], mesh).whole(mesh)
  (Label { name, is_thin }, if words.size == 3 { whole } else { parse_part(words[3..], whole) })
}

fn parse_surface(block_word: [u8], side_word: [u8], mesh: Grid) -> Surface {
  count = mesh.blocks.size
  block =
    number_in(block_word, 1, count) else fail expected("a block from 1 to {count}", block_word)
  side = Side.from_name(side_word.utf8_lossy())
    else fail expected("imin, imax, jmin, jmax, kmin or kmax", side_word)
  Surface { block, side }
}

fn parse_part(ranges: [[u8]], whole: Patch) -> Patch {
  (from_i, to_i) = parse_range(ranges[0], :i, whole)
  (from_j, to_j) = parse_range(ranges[1], :j, whole)
  (from_k, to_k) = parse_range(ranges[2], :k, whole)
  from = Index { i: from_i, j: from_j, k: from_k }
  patch = Patch.between(whole.surface, from, Index { i: to_i, j: to_j, k: to_k })
  if patch.face_count() == 0 {
    fail Mistake { message: "the ranges count points, and these enclose no face" }
  }

  patch
}

fn parse_range(word: [u8], axis: Axis, whole: Patch) -> (Int, Int) {
  low = whole.low.along(axis)
  high = whole.high.along(axis)
  (first, rest) = word.cut(':')
  if rest is some(second)
      and number_in(first, low, high) is some(from)
      and number_in(second, low, high) is some(to) {
    return (from, to)
  }

  fail expected("a range of {axis.name} within {low}:{high}", word)
}

fn number_in(word: [u8], low: Int, high: Int) -> Int? {
  number = try word.to_int()
  if low <= number <= high { number } else { none }
}

fn expected(what: Str, word: [u8]) -> Mistake {
  Mistake { message: "expected {what}, not {input.quoted(word)}" }
}
