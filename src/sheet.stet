// Reads the CSV files that an auditor exports from a spreadsheet.
import csv
import unicode

pub data Invalid { line: Int, message: Text }

// How many columns a sheet has, and where the wanted ones are.
pub data Columns { count: Int, positions: List<Int> }

pub fn find_columns(text: Str, columns: [Str]) -> Columns {
  reader = open(text)
  Columns { count: reader.names.size, positions: positions_in(reader, columns) }
}

fn open(text: Str) -> csv.Reader {
  var reader = csv.named_reader(text, ',') catch e { fail malformed(e) }
  reader.rename_columns(name => as_seen(name).lower_ascii()) catch e { fail malformed(e) }
  reader
}

fn positions_in(reader: csv.Reader, columns: [Str]) -> List<Int> {
  columns.map(column => {
    reader.names.find_where(name => name == column)
      else fail Invalid { line: reader.line, message: "there's no column named {column}" }
  })
}

// Calls `visit` with each row's line number and its cells in the named columns, as they're seen.
// Headings match in any case, and other columns are ignored. So are blank rows.
pub fn each_row(text: Str, columns: [Str], visit: fn(Int, [Text]) fails Invalid) {
  var reader = open(text)
  positions = positions_in(reader, columns)
  while (reader.next() catch e { fail malformed(e) }) {
    if is_blank(reader.row) { continue }
    visit(reader.line, positions.map(position => as_seen(reader.row[position])))
  }
}

pub fn is_blank(row: [Text]) -> Bool { row.all(cell => as_seen(cell).is_empty()) }

// Returns what a person sees in a cell, so that hidden differences can't pass one invoice off as
// two. A control character becomes the mark that a table would print for it.
pub fn as_seen(cell: Str) -> Text {
  if is_printable_ascii(cell) { return cell.trim() }

  var seen = ""
  for char in cell.chars {
    if unicode.is_default_ignorable(char) { continue }
    seen.push_char(
      if char.is_space() { ' ' } else if char.is_unsafe_to_print() { '\u{fffd}' } else { char }
    )
  }

  unicode.nfc(seen.trim())
}

// Such a cell only needs to be trimmed.
pub inline fn is_printable_ascii(cell: [u8]) -> Bool { cell.all(byte => byte is ' '..='~') }

fn malformed(error: csv.ParseError) -> Invalid {
  Invalid { line: error.line, message: "{error.kind.message()}" }
}
