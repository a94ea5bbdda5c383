// Reads and writes multi-block Plot3D text: the number of blocks, the three sizes of each, and then
// each block's coordinates. It goes a line at a time, so that the text needn't be held in memory.
import ./grid { Block, Grid }
import ./indices { Index }
import ./input { Invalid }
import ./numerals { whole_value }

pub type Reader {
  line: Int = 0,
  block_count: Int? = none,
  sizes: List<Index> = [],
  blocks: List<Block> = [],

  // The numbers of the part that's being read, and how many it should have. The list only grows as
  // they arrive, so a damaged header can't make it ask for memory.
  numbers: List<Int> = [],
  wanted: Int = 1,
}
  // The parts are read in order, and nothing comes after the last.
  claim @blocks.size <= @sizes.size <= (@block_count else 0)
  claim if @block_count is none { @wanted == 1 }
  claim if @block_count is some(count) and @sizes.size < count {
    @blocks.is_empty() and @wanted == 3
  }
  claim if @block_count == @blocks.size { @numbers.is_empty() }
  claim every n, block in @blocks { block.last == @sizes[n] }

spec fn size_numbers(sizes: [Index]) -> [Int] { sizes.flat_map(size => [size.i, size.j, size.k]) }

proof fn three_numbers_each(sizes: [Index]) {
  claim size_numbers(sizes).size == 3 * sizes.size

  if not sizes.is_empty() { three_numbers_each(sizes[..sizes.size - 1]) }
}

spec fn coordinates(blocks: [Block]) -> [Int] { blocks.flat_map(block => block.coordinates) }

// The numbers of the one file that describes a grid.
spec fn file_numbers(mesh: Grid) -> [Int] {
  [mesh.blocks.size] + size_numbers(mesh.blocks.map(block => block.last)) + coordinates(mesh.blocks)
}

spec fn Reader.numbers_read(self) -> [Int] {
  count = @block_count else return @numbers
  [count] + size_numbers(@sizes) + coordinates(@blocks) + @numbers
}

spec fn Reader.header_size(self) -> Int { 1 + 3 * (@block_count else 0) }

pub fn Reader.new() -> Reader {
  claim result.numbers_read().is_empty()

  Reader {}
}

pub fn Reader.add_line(edit self, line: [u8]) {
  proved require input.is_one_line(line)

  // Every word is a whole number, and is kept exactly.
  spec words = input.without_comment(line).word_list()
  claim if succeeds {
    every word in words { whole_value(word) is not none }
  }

  claim if succeeds {
    @numbers_read() == (old self).numbers_read() + words.map(word => whole_value(word) else 0)
  }

  // The block count and the sizes have no point or exponent.
  spec count_before = (old self).numbers_read().size
  claim if succeeds {
    every n, word in words {
      if count_before + n < @header_size() { parsed_int(word) is not none }
    }
  }

  @line += 1
  spec var done = 0
  for word in input.without_comment(line).words() {
    invariant 0 <= done <= words.size and _rest.remaining() == words[done..]
    invariant @numbers_read()
      == (old self).numbers_read() + words[..done].map(earlier => whole_value(earlier) else 0)
    invariant every n in 0..done { whole_value(words[n]) is not none }
    invariant every n in 0..done {
      if count_before + n < @header_size() { parsed_int(words[n]) is not none }
    }

    proof three_numbers_each(@sizes)
    prove @is_in_header() or count_before + done >= @header_size()
    spec done += 1
    parsed = if @is_in_header() { word.to_int() } else { numerals.parse(word) }
    number =
      parsed else fail @invalid("{input.quoted(word)} isn't a whole number that fits in 64 bits")

    if @is_complete() {
      fail @invalid("there are more numbers than the blocks' sizes call for")
    }

    @numbers.push(number)
    if @numbers.size == @wanted { @finish_part() }
  }
}

pub fn Reader.finish(take self) -> Grid {
  // The grid accounts for all of the numbers that were read, and needs no others.
  claim if succeeds { file_numbers(result) == (old self).numbers_read() }

  if @is_complete() { return Grid { blocks: @blocks } }
  message = if @block_count is none {
    "expected the number of blocks, but the file has no numbers"
  } else if @block_count != @sizes.size {
    "the file ends before block {@sizes.size + 1}'s three sizes"
  } else {
    "the file ends after {@numbers.size} of block {@blocks.size + 1}'s {@wanted} coordinates"
  }

  fail Invalid { line: none, message }
}

fn Reader.is_in_header(self) -> Bool { @block_count != @sizes.size }

fn Reader.is_complete(self) -> Bool { @block_count == @blocks.size }

fn Reader.invalid(self, message: Str) -> Invalid { Invalid { line: @line, message } }

fn Reader.finish_part(edit self) {
  proved require @numbers.size == @wanted and @block_count != @blocks.size
  claim if succeeds { @numbers_read() == (old self).numbers_read() }

  numbers = replace(edit @numbers, [])
  if @block_count is none {
    if numbers[0] < 1 {
      fail @invalid("a grid needs at least 1 block, not {numbers[0]}")
    }

    @block_count = numbers[0]
  } else if @block_count != @sizes.size {
    @add_size(Index { i: numbers[0], j: numbers[1], k: numbers[2] })
  } else {
    @blocks.push(Block { last: @sizes[@blocks.size], coordinates: numbers })
  }

  if @block_count != @sizes.size {
    @wanted = 3
  } else if @sizes.get(@blocks.size) is some(size) {
    @wanted =
      grid.coordinate_count(size) else panic("add_size refuses a size that can't be counted")
  }
}

fn Reader.add_size(edit self, size: Index) {
  proved require @block_count is some(count) and @sizes.size < count

  described = "block {@sizes.size + 1} has {size.i} x {size.j} x {size.k} points"
  if size.i < 2 or size.j < 2 or size.k < 2 {
    fail @invalid("{described}, but needs at least 2 each way")
  }

  if grid.coordinate_count(size) is none { fail @invalid("{described}, which no file could hold") }
  @sizes.push(size)
}

// Each run of i gets a line of its own.
pub fn write<E>(mesh: Grid, add: fn([u8]) fails E) {
  add("{mesh.blocks.size}\n")
  for block in mesh.blocks { add("{block.last.i} {block.last.j} {block.last.k}\n") }
  for block in mesh.blocks {
    for run in block.coordinates.chunks(block.last.i) { add(line_of(run)) }
  }
}

fn line_of(numbers: [Int]) -> Text {
  var line = ""
  for n, number in numbers {
    line.add_int(number)
    line.push(if n + 1 < numbers.size { ' ' } else { '\n' })
  }

  line
}
