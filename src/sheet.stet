// Reads the CSV files that an auditor exports from a spreadsheet.
import csv

pub data Invalid { line: Int, message: Text }

// How many columns a sheet has, and where the wanted ones are.
pub data Columns { count: Int, positions: List<Int> }

pub fn find_columns(text: Str, columns: [Str]) -> Columns {
  reader = open(text)
  Columns { count: reader.names.size, positions: positions_in(reader, columns) }
}

fn open(text: Str) -> csv.Reader {
  var reader = csv.named_reader(text, ',') catch e { fail malformed(e) }
  reader.rename_columns(name => name.trim().lower_ascii()) catch e { fail malformed(e) }
  reader
}

fn positions_in(reader: csv.Reader, columns: [Str]) -> List<Int> {
  columns.map(column => {
    reader.names.find_where(name => name == column)
      else fail Invalid { line: reader.line, message: "there's no column named {column}" }
  })
}

// Calls `visit` with each row's line number and its trimmed cells in the named columns. Headings
// match in any case, and other columns are ignored. So are rows with nothing in any cell.
pub fn each_row(text: Str, columns: [Str], visit: fn(Int, [Str]) fails Invalid) {
  var reader = open(text)
  positions = positions_in(reader, columns)
  while (reader.next() catch e { fail malformed(e) }) {
    if reader.row.all(cell => cell.is_blank()) { continue }
    visit(reader.line, positions.map(position => reader.row[position].trim()))
  }
}

fn malformed(error: csv.ParseError) -> Invalid {
  Invalid { line: error.line, message: "{error.kind.message()}" }
}
