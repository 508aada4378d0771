// Where the auditor can find each invoice. Neighbors' numbers mostly differ in their last digit or
// two, so a label only holds what differs from the one before.
import leb128
import parallel
import sorted/numbers

pub data Label { id: Text, line: Int }

// A label that doesn't depend on the one before, where reading can start.
data Mark { invoice: Int, at: Int, line: Int }

const mark_gap = 128

// How much of the last id a label keeps, how many bytes it adds, and how many lines later it is.
data Change { kept: Int, added: Int, lines: Int }

// A small change that keeps the id's size takes one byte. Any other is a 0 and its three numbers.
inline fn Change.write(self, last_size: Int, edit bytes: List<u8>) {
  if @kept + @added == last_size and 0 < @added < 32 and 0 <= @lines < 8 {
    return bytes.push(u8(@added * 8 + @lines))
  }

  bytes.push(0)
  for number in [@kept, @added, @lines] { leb128.put(edit bytes, u64(number)) }
}

inline fn Change.read(bytes: [u8], edit at: Int, last_size: Int) -> Change {
  short = Int(bytes[at])
  at += 1
  if short > 0 {
    return Change { kept: last_size - short / 8, added: short / 8, lines: short % 8 }
  }

  var values = [0; 3]
  for edit value in values {
    value = Int(leb128.read(bytes, edit at) else panic("a label is whole"))
  }

  Change { kept: values[0], added: values[1], lines: values[2] }
}

pub type Labels {
  pub readonly size: Int = 0,
  // Each label is a `Change`, and then the bytes that it adds.
  bytes: List<u8> = [],
  marks: List<Mark> = [],
  next_mark: Int = 0,
  last_id: List<u8> = [],
  last_line: Int = 0,
  // Whether each id is longer than the one before, or as long and later in the alphabet.
  is_ascending: Bool = true,
}

pub fn Labels.new() -> Labels {
  claim result.size == 0

  Labels {}
}

// The lines have to be in order.
pub fn Labels.push(edit self, id: [u8], line: Int) {
  claim @size == old @size + 1

  var kept = id.common_prefix(@last_id).size
  @is_ascending = @is_ascending and follows(id, @last_id, kept)
  if @size == @next_mark {
    @marks.push(Mark { invoice: @size, at: @bytes.size, line })
    @last_id.clear()
    (kept, @last_line, @next_mark) = (0, line, @size + mark_gap)
  }

  change = Change { kept, added: id.size - kept, lines: line - @last_line }
  change.write(@last_id.size, edit @bytes)
  @bytes.extend(id[kept..])
  @last_id.truncate(kept)
  @last_id.extend(id[kept..])
  (@last_line, @size) = (line, @size + 1)
}

// Adds labels whose lines are counted from after this many.
pub fn Labels.append(edit self, later: Labels, lines: Int) {
  claim @size == old @size + later.size

  if later.size == 0 { return }

  first = later.get(0).id.bytes
  is_in_order = follows(first, @last_id, first.common_prefix(@last_id).size)
  @is_ascending = @is_ascending and is_in_order and later.is_ascending
  for mark in later.marks {
    @marks.push(Mark {
      invoice: @size + mark.invoice,
      at: @bytes.size + mark.at,
      line: lines + mark.line,
    })
  }

  @bytes.extend(later.bytes)
  (@last_id, @last_line) = (later.last_id, lines + later.last_line)
  (@size, @next_mark) = (@size + later.size, @size + later.next_mark)
}

// `shared` is the size of the start that the two have in common.
inline fn follows(id: [u8], last: [u8], shared: Int) -> Bool {
  id.size > last.size or (id.size == last.size and shared < id.size and id[shared] > last[shared])
}

// Returns false only if every id is different. It's very seldom true if they are.
pub fn Labels.may_repeat(self) -> Bool {
  if @is_ascending { return false }

  var hashes = List.filled(@size, u64(0))
  parallel.parts(edit hashes, @marks.map(mark => mark.invoice) + [@size], (mark, edit part) => {
    var cursor = Cursor(@marks[mark])
    for edit hash in part {
      cursor.advance(@bytes)
      hash = hash_of(cursor.id)
    }
  })

  numbers.sort_u64s(edit hashes)
  for at in 1..hashes.size {
    if hashes[at - 1] == hashes[at] { return true }
  }

  false
}

fn hash_of(id: [u8]) -> u64 {
  var hash = u64(id.size) *% 0x9e37_79b9_7f4a_7c15
  for word in id.chunks(8) {
    hash = (hash ^ word.load_le64_padded()) *% 0xbf58_476d_1ce4_e5b9
    hash = (hash ^ (hash >> 32)) *% 0x94d0_49bb_1331_11eb
    hash ^= hash >> 29
  }

  hash
}

pub fn Labels.get(self, invoice: Int) -> Label {
  require 0 <= invoice < @size

  var cursor = Cursor(@marks[@marks.partition_point(mark => mark.invoice <= invoice) - 1])
  while cursor.next <= invoice { cursor.advance(@bytes) }
  Label { id: cursor.id.utf8() else panic("an id is text"), line: cursor.line }
}

// Reads labels in order, from one mark up to the next.
data Cursor { next: Int, at: Int, id: List<u8> = [], line: Int }

fn Cursor.new(mark: Mark) -> Cursor { Cursor { next: mark.invoice, at: mark.at, line: mark.line } }

inline fn Cursor.advance(edit self, bytes: [u8]) {
  change = Change.read(bytes, edit @at, @id.size)
  @id.truncate(change.kept)
  @id.extend(bytes[@at..@at + change.added])
  (@at, @next, @line) = (@at + change.added, @next + 1, @line + change.lines)
}
