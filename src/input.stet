// What the readers of grids and of labels have in common.

// A mistake in an input file. It has no line if the file ends too soon.
pub data Invalid { line: Int?, message: Text }

pub spec fn is_one_line(text: [u8]) -> Bool { not text.has('\n') and not text.has('\r') }

// The library ends a line at LF or CR LF. This ends one at a lone CR too, as an editor does.
pub fn split_at_breaks(text: [u8]) -> List<[u8]> {
  claim every line in result { is_one_line(line) }

  text.split_where(byte => byte is '\n' | '\r')
}

pub fn without_comment(line: [u8]) -> [u8] {
  // A comment never hides the lines that follow it, or anything that comes before its #.
  proved require is_one_line(line)
  claim result == line[..result.size] and not result.has('#')
  claim result.size == line.size or line[result.size] == '#'

  line[..line.find_or_end('#')]
}

const longest_quotation = 40

// Quotes a word for a message. A binary file's words can be megabytes long, so it's cut short.
pub fn quoted(word: [u8]) -> Text {
  ellipsis = if word.size > longest_quotation { "..." } else { "" }
  "\"{word.first_items(longest_quotation).utf8_lossy()}{ellipsis}\""
}
