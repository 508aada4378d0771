// How the packed bytes and the marks stand for the labels that were given.
part of labels

spec fn Change.is_valid(self) -> Bool { @kept >= 0 and @added >= 0 and @lines >= 0 }

spec fn Change.is_short(self, last_size: Int) -> Bool {
  @kept + @added == last_size and 0 < @added < 32 and 0 <= @lines < 8
}

spec fn Change.code(self, last_size: Int) -> [u8] {
  if not @is_valid() { return [] }
  if @is_short(last_size) { return [u8(@added * 8 + @lines)] }
  [u8(0)] + leb128.encoding(@kept) + leb128.encoding(@added) + leb128.encoding(@lines)
}

// Where a label's bytes are, and the change that they start with.
spec data Place { at: Int, end: Int, change: Change, last_size: Int }

spec fn is_held(bytes: [u8], entry: Entry, place: Place) -> Bool {
  (change, code) = (place.change, place.change.code(place.last_size))
  change.is_valid()
    and change.kept + change.added == entry.id.size
    and place.end == place.at + code.size + change.added
    and appears_at(bytes, code, place.at)
    and appears_at(bytes, entry.id[change.kept..], place.at + code.size)
}

spec fn are_held(bytes: [u8], entries: [Entry], places: [Place]) -> Bool {
  places.size == entries.size
    and every i in 0..entries.size { is_held(bytes, entries[i], places[i]) }
}

// Whether a reader that holds this id and line, and has got to `at`, can read this label next.
spec fn comes_after(entry: Entry, place: Place, id: [u8], line: Int, at: Int) -> Bool {
  kept = place.change.kept
  place.at == at
    and place.last_size == id.size
    and entry.line == line + place.change.lines
    and 0 <= kept <= min(id.size, entry.id.size)
    and entry.id[..kept] == id[..kept]
}

spec fn is_linked(entries: [Entry], places: [Place], i: Int) -> Bool {
  0 < i < min(entries.size, places.size)
    and comes_after(
      entries[i],
      places[i],
      entries[i - 1].id,
      entries[i - 1].line,
      places[i - 1].end,
    )
}

spec fn is_start(mark: Mark, entries: [Entry], places: [Place]) -> Bool {
  0 <= mark.invoice < min(entries.size, places.size)
    and comes_after(entries[mark.invoice], places[mark.invoice], [], mark.line, mark.at)
}

spec fn end_of(marks: [Mark], mark: Int, size: Int) -> Int {
  if 0 <= mark + 1 < marks.size { marks[mark + 1].invoice } else { size }
}

// Each label can be read from the last mark that isn't after it.
spec fn are_marked(marks: [Mark], entries: [Entry], places: [Place]) -> Bool {
  (entries.size == 0 or (marks.size > 0 and marks[0].invoice == 0))
    and (every m in 0..marks.size { is_start(marks[m], entries, places) })
    and every m in 0..marks.size {
      every i in marks[m].invoice + 1..end_of(marks, m, entries.size) {
        is_linked(entries, places, i)
      }
    }
}

// Whether the cursor is at this mark, or holds the label that it has just read after it.
spec fn Labels.is_ready(self, cursor: Cursor) -> Bool {
  mark = cursor.mark
  if not 0 <= mark < @marks.size { return false }
  (start, last) = (@marks[mark], cursor.next - 1)
  if cursor.next == start.invoice {
    return cursor.id == [] and cursor.line == start.line and cursor.at == start.at
  }

  0 <= start.invoice <= last < min(@entries.size, @places.size)
    and cursor.id == @entries[last].id
    and cursor.line == @entries[last].line
    and cursor.at == @places[last].end
}

spec fn Place.moved(self, offset: Int) -> Place {
  Place { ..self, at: offset + @at, end: offset + @end }
}

spec fn moved_along(places: [Place], offset: Int) -> [Place] {
  places.map(place => place.moved(offset))
}

// Whether `all` is `marks` and then `later`, moved past so many labels, bytes and lines.
spec fn are_moved(
  all: [Mark],
  marks: [Mark],
  later: [Mark],
  size: Int,
  offset: Int,
  lines: Int,
) -> Bool {
  all.size == marks.size + later.size
    and (every m in 0..marks.size { all[m] == marks[m] })
    and every m in marks.size..all.size {
      all[m].invoice == size + later[m - marks.size].invoice
        and all[m].at == offset + later[m - marks.size].at
        and all[m].line == lines + later[m - marks.size].line
    }
}

proof fn both_are_marked(
  all: [Mark],
  marks: [Mark],
  entries: [Entry],
  places: [Place],
  later: [Mark],
  later_entries: [Entry],
  later_places: [Place],
  offset: Int,
  lines: Int,
) {
  require are_marked(marks, entries, places), places.size == entries.size
  require are_marked(later, later_entries, later_places), later_places.size == later_entries.size
  require later_entries.size > 0, are_moved(all, marks, later, entries.size, offset, lines)

  spec all_entries = entries + moved_down(later_entries, lines)
  spec all_places = places + moved_along(later_places, offset)
  claim are_marked(all, all_entries, all_places)

  prove every m in 0..all.size { is_start(all[m], all_entries, all_places) }
}

spec fn precedes(a: [u8], b: [u8]) -> Bool { a.size < b.size or (a.size == b.size and a < b) }

spec fn ascend(entries: [Entry]) -> Bool {
  every i in 1..entries.size { precedes(entries[i - 1].id, entries[i].id) }
}

proof fn ascending_ids_differ(entries: [Entry]) {
  require ascend(entries)
  claim all_differ(entries)
}

spec fn are_distinct(hashes: [u64]) -> Bool {
  every later in 0..hashes.size {
    every earlier in 0..later { hashes[earlier] != hashes[later] }
  }
}

proof fn rising_has_no_twins(sorted: [u64], given: [u64]) {
  require is_permutation(sorted, given), every i in 1..sorted.size { sorted[i - 1] < sorted[i] }
  claim are_distinct(given)

  prove every later in 0..sorted.size {
    every earlier in 0..later { sorted[earlier] < sorted[later] }
  }
}
