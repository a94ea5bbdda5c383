// What the readers of grids and of labels have in common.

// A mistake in an input file. It has no line if the file ends too soon.
pub data Invalid { line: Int?, message: Text }

pub fn without_comment(line: [u8]) -> [u8] { line[..line.find_or_end('#')] }

const longest_quotation = 40

// Quotes a word for a message. A binary file's words can be megabytes long, so it's cut short.
pub fn quoted(word: [u8]) -> Text {
  ellipsis = if word.size > longest_quotation { "..." } else { "" }
  "\"{word.first_items(longest_quotation).utf8_lossy()}{ellipsis}\""
}
