// Where the auditor can find each invoice. Neighbors' numbers mostly differ in their last digit or
// two, so a label only holds what differs from the one before.
part proofs/labels

import leb128
import parallel
import sorted/numbers

pub data Label { id: Text, line: Int }

// A label as it was given.
pub spec data Entry { id: List<u8>, line: Int }

pub spec fn all_differ(entries: [Entry]) -> Bool {
  every later in 0..entries.size {
    every earlier in 0..later { entries[earlier].id != entries[later].id }
  }
}

pub spec fn moved_down(entries: [Entry], lines: Int) -> [Entry] {
  entries.map(entry => Entry { id: entry.id, line: lines + entry.line })
}

// A label that doesn't depend on the one before, where reading can start.
data Mark { invoice: Int, at: Int, line: Int }

const mark_gap = 128

// How much of the last id a label keeps, how many bytes it adds, and how many lines later it is.
data Change { kept: Int, added: Int, lines: Int }

// A small change that keeps the id's size takes one byte. Any other is a 0 and its three numbers.
inline fn Change.write(self, last_size: Int, edit bytes: List<u8>) {
  claim @is_valid() and bytes == old bytes + @code(last_size)
  proved require @kept >= 0

  if @kept + @added == last_size and 0 < @added < 32 and 0 <= @lines < 8 {
    return bytes.push(u8(@added * 8 + @lines))
  }

  bytes.push(0)
  leb128.put(edit bytes, u64(@kept))
  leb128.put(edit bytes, u64(@added))
  leb128.put(edit bytes, u64(@lines))
}

inline fn Change.read(
  bytes: [u8],
  edit at: Int,
  last_size: Int,
  written: ProofOnly<Change>,
) -> Change {
  proved require written.is_valid(), appears_at(bytes, written.code(last_size), at)
  claim result == written and at == old at + written.code(last_size).size

  short = Int(bytes[at])
  at += 1
  if short > 0 {
    return Change { kept: last_size - short / 8, added: short / 8, lines: short % 8 }
  }

  kept = read_number(bytes, edit at, proof_only(written.kept))
  added = read_number(bytes, edit at, proof_only(written.added))
  lines = read_number(bytes, edit at, proof_only(written.lines))
  Change { kept, added, lines }
}

inline fn read_number(bytes: [u8], edit at: Int, written: ProofOnly<Int>) -> Int {
  proved require written >= 0, appears_at(bytes, leb128.encoding(written), at)
  claim result == written and at == old at + leb128.encoding(written).size

  Int(leb128.read(bytes, edit at) else panic("a label is whole"))
}

pub type Labels {
  pub readonly size: Int = 0,
  // Each label is a `Change`, and then the bytes that it adds.
  bytes: List<u8> = [],
  marks: List<Mark> = [],
  next_mark: Int = 0,
  last_id: List<u8> = [],
  last_line: Int = 0,
  // Whether each id is longer than the one before, or as long and later in the alphabet.
  is_ascending: Bool = true,
  pub readonly entries: ProofOnly<List<Entry>> = proof_only([]),
  places: ProofOnly<List<Place>> = proof_only([]),
}
  claim @entries.size == @size and @places.size == @size
  claim are_held(@bytes, @entries, @places)
  claim are_marked(@marks, @entries, @places)
  claim if @is_ascending { ascend(@entries) }
  claim if @size == 0 {
    @next_mark == 0
  } else {
    @last_id == @entries[@size - 1].id
      and @last_line == @entries[@size - 1].line
      and @bytes.size == @places[@size - 1].end
  }

pub fn Labels.new() -> Labels {
  claim result.size == 0 and result.entries == []

  Labels {}
}

// The lines have to be in order.
pub fn Labels.push(edit self, id: [u8], line: Int) {
  claim @size == old @size + 1
  claim @entries == old @entries + [Entry { id, line }]

  spec (bytes, marks, entries, places) = (@bytes, @marks, @entries, @places)
  var kept = id.common_prefix(@last_id).size
  @is_ascending = @is_ascending and follows(id, @last_id, kept)
  if @size == @next_mark {
    @marks.push(Mark { invoice: @size, at: @bytes.size, line })
    @last_id.clear()
    (kept, @last_line, @next_mark) = (0, line, @size + mark_gap)
  }

  change = Change { kept, added: id.size - kept, lines: line - @last_line }
  change.write(@last_id.size, edit @bytes)
  @bytes.extend(id[kept..])
  spec entry = Entry { id, line }
  spec place = Place { at: bytes.size, end: @bytes.size, change, last_size: @last_id.size }
  (@entries, @places) = (proof_only(entries + [entry]), proof_only(places + [place]))
  @last_id.truncate(kept)
  @last_id.extend(id[kept..])
  (@last_line, @size) = (line, @size + 1)
}

// Adds labels whose lines are counted from after this many.
pub fn Labels.append(edit self, later: Labels, lines: Int) {
  claim @size == old @size + later.size
  claim @entries == old @entries + moved_down(later.entries, lines)

  if later.size == 0 { return }

  first = later.get(0).id.bytes
  is_in_order = follows(first, @last_id, first.common_prefix(@last_id).size)
  @is_ascending = @is_ascending and is_in_order and later.is_ascending
  spec (bytes, marks, entries, places) = (@bytes, @marks, @entries, @places)
  for at, mark in later.marks {
    invariant are_moved(@marks, marks, later.marks[..at], @size, bytes.size, lines)

    @marks.push(Mark {
      invoice: @size + mark.invoice,
      at: @bytes.size + mark.at,
      line: lines + mark.line,
    })
  }

  @bytes.extend(later.bytes)
  proof both_are_marked(
    @marks, marks, entries, places, later.marks, later.entries, later.places, bytes.size, lines,
  )
  @entries = proof_only(entries + moved_down(later.entries, lines))
  @places = proof_only(places + moved_along(later.places, bytes.size))
  (@last_id, @last_line) = (later.last_id, lines + later.last_line)
  (@size, @next_mark) = (@size + later.size, @size + later.next_mark)
}

// `shared` is the size of the start that the two have in common.
inline fn follows(id: [u8], last: [u8], shared: Int) -> Bool {
  claim if result
      and 0 <= shared <= id.size
      and shared <= last.size
      and id[..shared] == last[..shared] {
    precedes(last, id)
  }

  id.size > last.size or (id.size == last.size and shared < id.size and id[shared] > last[shared])
}

// Returns false only if every id is different. It's very seldom true if they are.
pub fn Labels.may_repeat(self) -> Bool {
  claim if not result { all_differ(@entries) }

  if @is_ascending {
    proof ascending_ids_differ(@entries)
    return false
  }

  var hashes = List.filled(@size, u64(0))
  parallel.parts(edit hashes, @marks.map(mark => mark.invoice) + [@size], (mark, edit part) => {
    invariant every i in 0..end_of(@marks, mark - 1, @size) { hashes[i] == hash_of(@entries[i].id) }

    var cursor = Cursor(self, mark)
    for at, edit hash in part {
      invariant cursor.next == @marks[mark].invoice + at
        and cursor.mark == mark
        and @is_ready(cursor)
      invariant every k in 0..at { part[k] == hash_of(@entries[@marks[mark].invoice + k].id) }

      cursor.advance(self)
      hash = hash_of(cursor.id)
    }
  })

  has_repeat(hashes)
}

fn has_repeat(take hashes: List<u64>) -> Bool {
  claim if not result { are_distinct(old hashes) }

  spec given = hashes
  numbers.sort_u64s(edit hashes)
  for at in 1..hashes.size {
    if hashes[at - 1] == hashes[at] { return true }
  }

  proof rising_has_no_twins(hashes, given)
  false
}

fn hash_of(id: [u8]) -> u64 {
  var hash = u64(id.size) *% 0x9e37_79b9_7f4a_7c15
  for word in id.chunks(8) {
    hash = (hash ^ word.load_le64_padded()) *% 0xbf58_476d_1ce4_e5b9
    hash = (hash ^ (hash >> 32)) *% 0x94d0_49bb_1331_11eb
    hash ^= hash >> 29
  }

  hash
}

pub fn Labels.get(self, invoice: Int) -> Label {
  require 0 <= invoice < @size

  // A label comes back as it was given.
  claim result.id.bytes == @entries[invoice].id and result.line == @entries[invoice].line

  mark = @marks.partition_point(each => each.invoice <= invoice) - 1
  var cursor = Cursor(self, mark)
  while cursor.next <= invoice { cursor.advance(self) }

  Label { id: cursor.id.utf8() else panic("an id is text"), line: cursor.line }
}

// Reads labels in order, from one mark up to the next.
data Cursor { mark: ProofOnly<Int>, next: Int, at: Int, id: List<u8> = [], line: Int }

fn Cursor.new(labels: Labels, mark: Int) -> Cursor {
  Mark { invoice, at, line } = labels.marks[mark]
  Cursor { mark: proof_only(mark), next: invoice, at, line }
}

inline fn Cursor.advance(edit self, labels: Labels) {
  proved require labels.is_ready(self), @next < end_of(labels.marks, @mark, labels.size)
  claim labels.is_ready(self) and @next == old @next + 1 and @mark == old @mark
  claim @id == labels.entries[old @next].id and @line == labels.entries[old @next].line

  spec (entry, place) = (labels.entries[@next], labels.places[@next])
  change = Change.read(labels.bytes, edit @at, @id.size, proof_only(place.change))
  @id.truncate(change.kept)
  @id.extend(labels.bytes[@at..@at + change.added])
  (@at, @next, @line) = (@at + change.added, @next + 1, @line + change.lines)
}
