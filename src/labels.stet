// Where the auditor can find each invoice. Neighbors' numbers mostly differ in their last digit or
// two, so a label only holds what differs from the one before.
import leb128

pub data Label { id: Text, line: Int }

// A label that doesn't depend on the one before, where reading can start.
data Mark { invoice: Int, at: Int, line: Int }

const mark_gap = 128

pub type Labels {
  pub readonly size: Int = 0,
  // Each label is three numbers and some bytes: how much of the last id it keeps, how many bytes it
  // adds, how many lines further on it is, and those bytes.
  bytes: List<u8> = [],
  marks: List<Mark> = [],
  next_mark: Int = 0,
  last_id: List<u8> = [],
  last_line: Int = 0,
}

pub fn Labels.new() -> Labels {
  claim result.size == 0

  Labels {}
}

// The lines have to be in order.
pub fn Labels.push(edit self, id: [u8], line: Int) {
  claim @size == old @size + 1

  var kept = id.common_prefix(@last_id).size
  if @size == @next_mark {
    @marks.push(Mark { invoice: @size, at: @bytes.size, line })
    (kept, @last_line, @next_mark) = (0, line, @size + mark_gap)
  }

  for number in [kept, id.size - kept, line - @last_line] { leb128.put(edit @bytes, u64(number)) }
  @bytes.extend(id[kept..])
  @last_id.truncate(kept)
  @last_id.extend(id[kept..])
  (@last_line, @size) = (line, @size + 1)
}

pub fn Labels.get(self, invoice: Int) -> Label {
  require 0 <= invoice < @size

  var cursor = Cursor(@marks[@marks.partition_point(mark => mark.invoice <= invoice) - 1])
  while cursor.next <= invoice { cursor.advance(@bytes) }
  Label { id: cursor.id.utf8() else panic("an id is text"), line: cursor.line }
}

// Reads labels in order, from one mark up to the next.
data Cursor { next: Int, at: Int, id: List<u8> = [], line: Int }

fn Cursor.new(mark: Mark) -> Cursor { Cursor { next: mark.invoice, at: mark.at, line: mark.line } }

inline fn Cursor.advance(edit self, bytes: [u8]) {
  @id.truncate(@read_number(bytes))
  added = @read_number(bytes)
  @line += @read_number(bytes)
  @id.extend(bytes[@at..@at + added])
  (@at, @next) = (@at + added, @next + 1)
}

inline fn Cursor.read_number(edit self, bytes: [u8]) -> Int {
  Int(leb128.read(bytes, edit @at) else panic("a label is whole"))
}
