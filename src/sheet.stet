// Reads the CSV files that an auditor exports from a spreadsheet.
import csv
import unicode

pub data Invalid { line: Int, message: Text }

// How many columns a sheet has, and where the wanted ones are.
pub data Columns { count: Int, positions: List<Int> }

pub fn find_columns(text: Str, wanted: [Str]) -> Columns {
  var reader = csv.reader(text, ',')
  read_headings(edit reader, wanted)
}

// The headings are the first row that isn't blank. They match in any case.
fn read_headings(edit reader: csv.Reader, wanted: [Str]) -> Columns {
  row = if next_row(edit reader) { reader.row[..] } else { [] }
  headings = row.map(cell => as_seen(cell).lower_ascii())
  positions = wanted.map(name => {
    if headings.count(heading => heading == name) > 1 {
      fail malformed(reader.line, :duplicate_column)
    }

    headings.find_where(heading => heading == name)
      else fail Invalid { line: reader.line, message: "there's no column named {name}" }
  })

  Columns { count: headings.size, positions }
}

// Calls `visit` with each row's line number and its cells in the wanted columns, as they're seen.
// Other columns are ignored, and so are blank rows.
pub fn each_row(text: Str, wanted: [Str], visit: fn(Int, [Text]) fails Invalid) {
  var reader = csv.reader(text, ',')
  columns = read_headings(edit reader, wanted)
  while next_row(edit reader) {
    if reader.row.size != columns.count { fail malformed(reader.line, :wrong_cell_count) }
    visit(reader.line, columns.positions.map(position => as_seen(reader.row[position])))
  }
}

// Goes on to the next row that isn't blank, and returns whether there is one.
fn next_row(edit reader: csv.Reader) -> Bool {
  while (reader.next() catch e { fail malformed(e.line, e.kind) }) {
    if reader.row.any(cell => is_between_ditto_marks(cell)) {
      message = "a cell runs over several lines and looks like ditto marks (\"), so write them out"
      fail Invalid { line: reader.line, message }
    }

    if not is_blank(reader.row) { return true }
  }

  false
}

// To CSV, the ditto marks in two rows are the quotes around one cell. That cell has all that
// was typed between them, so it starts and ends with a separator.
pub fn is_between_ditto_marks(cell: [u8]) -> Bool {
  has_both_ends = if cell.starts_with(",") {
    cell.ends_with(",") or cell.ends_with("\n")
  } else {
    cell.ends_with(",") and (cell.starts_with("\n") or cell.starts_with("\r\n"))
  }

  has_both_ends and cell.has('\n')
}

pub fn is_blank(row: [Text]) -> Bool { row.all(cell => as_seen(cell).is_empty()) }

// Returns what a person sees in a cell, so that hidden differences can't pass one invoice off as
// two. A control character becomes the mark that a table would print for it.
pub fn as_seen(cell: Str) -> Text {
  if is_printable_ascii(cell) { return cell.trim() }

  var seen = ""
  for char in cell.chars {
    if unicode.is_default_ignorable(char) { continue }
    seen.push_char(
      if char.is_space() { ' ' } else if char.is_unsafe_to_print() { '\u{fffd}' } else { char }
    )
  }

  unicode.nfc(seen.trim())
}

// Such a cell only needs to be trimmed.
pub inline fn is_printable_ascii(cell: [u8]) -> Bool { cell.all(byte => byte is ' '..='~') }

fn malformed(line: Int, kind: csv.ErrorKind) -> Invalid {
  Invalid { line, message: "{kind.message()}" }
}
