// Finds the cells of CSV without copying them, by marking its punctuation 64 bytes at a time. It
// accepts what `sheet.each_row` does, but doesn't say what's wrong with the rest.
import csv
import masks
import ./sheet

// Where a cell is, without any quotes around it.
pub data Cell { start: Int = 0, end: Int = 0, has_quote: Bool = false, is_last: Bool = false }

// Returns the cell as `sheet.each_row` would give it.
pub fn Cell.as_seen(self, text: Str) -> Text {
  written = text[@start..@end]
  if @has_quote { sheet.as_seen(written.replace("\"\"", "\"")) } else { sheet.as_seen(written) }
}

// Returns the same without copying it, if the cell only needs to be trimmed.
pub inline fn Cell.as_written(self, text: Str) -> [u8]? {
  written = text.bytes[@start..@end].trim()
  if not @has_quote and sheet.is_printable_ascii(written) { written } else { none }
}

pub type Scanner {
  bytes: [u8],
  pub readonly at: Int = 0,
  pub readonly lines: Int = 0,  // how many have ended before that
  // The punctuation that hasn't been reached, in the 64 bytes from `window` on.
  window: Int = -64,
  marks: u64 = 0,
}

// The bytes have to begin at the start of a row.
pub fn Scanner.new(bytes: [u8]) -> Scanner { Scanner { bytes } }

inline fn is_punctuation(byte: u8) -> Bool {
  (byte == ',') | (byte == '"') | (byte == '\n') | (byte == '\r')
}

// Returns the position of the next punctuation, or of the end.
inline fn Scanner.next_mark(edit self) -> Int {
  while @marks == 0 {
    if @window + 64 >= @bytes.size { return @bytes.size }
    @window += 64
    rest = @bytes[@window..]
    if rest.size >= 64 {
      @marks = masks.bitmask_x64(k => is_punctuation(rest[k]))
    } else {
      for k, byte in rest { @marks |= u64(is_punctuation(byte)) << k }
    }
  }

  position = @window + masks.first_set_bit(@marks)
  @marks = masks.clear_first_set_bit(@marks)
  position
}

// Passes over any empty lines, and returns whether a row follows.
pub inline fn Scanner.has_row(edit self) -> Bool {
  while @at < @bytes.size and @bytes[@at] is '\n' | '\r' {
    if @bytes[@at] == '\r' and @bytes.get(@at + 1) != '\n' { break }
    _ = @next_mark()
    @lines += Int(@bytes[@at] == '\n')
    @at += 1
  }

  @at < @bytes.size
}

// Reads a cell and what ends it, which is a comma unless it's the last of its row.
pub inline fn Scanner.cell(edit self) -> Cell? {
  var cell = Cell { start: @at, end: @next_mark() }
  var after = cell.end
  if after == @at and @bytes.get(after) == '"' {
    cell.start += 1
    loop {
      cell.end = @next_mark()
      byte = try @bytes.get(cell.end)
      @lines += Int(byte == '\n')
      if byte != '"' { continue }

      after = @next_mark()
      if after != cell.end + 1 { return none }
      if @bytes.get(after) != '"' { break }
      cell.has_quote = true
    }

    if sheet.is_between_ditto_marks(@bytes[cell.start..cell.end]) { return none }
  }

  cell.is_last = @bytes.get(after) != ','
  if cell.is_last and after < @bytes.size {
    if @bytes[after] == '\r' and @next_mark() == after + 1 { after += 1 }
    if @bytes.get(after) != '\n' { return none }
    @lines += 1
  }

  @at = min(after + 1, @bytes.size)
  cell
}

// Whether a well-formed row has nothing to be seen in its cells.
pub fn is_blank(row: Str) -> Bool {
  rows = csv.rows(row, ',') catch _ { return false }
  rows.all(cells => sheet.is_blank(cells))
}
