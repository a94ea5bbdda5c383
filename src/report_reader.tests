// Reads a printed report back as a user would, with none of the program's geometry.
import ./model { Range, side_names }

// The words of each line that isn't blank or a comment.
pub fn read_rows(printed: Str) -> List<List<Str>> {
  printed.lines().map(line => line.words().list()).filter(row => (row.first() else "#") != "#")
}

pub fn number(word: Str) -> Int { word.to_int() else panic("not a number") }

// Reads five words of a row: a block, a side and three ranges.
pub fn read_range(words: [Str]) -> Range {
  var from = [0; 3], to = [0; 3]
  for axis in 0..3 {
    ends = words[2 + axis].split(':').list()
    (from[axis], to[axis]) = (number(ends[0]), number(ends[1]))
  }

  side = side_names.find_where(name => name == words[1]) else panic("not a side")
  Range { block: number(words[0]), side, from, to }
}

// Takes an index to the donor's, by a connected row's ranges and transform.
pub fn follow(row: [Str], index: [Int; 3]) -> [Int; 3] {
  start = read_range(row[1..6]).from
  var image = read_range(row[7..12]).from
  for axis, word in row[12..] {
    image[Int(word[1] - 'i')] += (index[axis] - start[axis]) * if word[0] == '-' { -1 } else { 1 }
  }

  image
}

// A row's kind, followed by its note, or by its donor if it's connected. A gap is left out.
pub fn description(row: [Str]) -> Text {
  if row[0] == "cracked" { return "cracked {row[7..11].join(" ")}" }
  rest = if row[0] == "connected" { row[7..9] } else { row[7..] }
  "{row[0]} {rest.join(" ")}".trim()
}
