// Reads the CSV files that an auditor exports from a spreadsheet.
import csv

pub data Invalid { line: Int, message: Text }

// Calls `visit` with each row's line number and its trimmed cells in the named columns. Headings
// match in any case, and other columns are ignored. So are rows with nothing in any cell.
pub fn each_row(text: Str, columns: [Str], visit: fn(Int, [Str]) fails Invalid) {
  var reader = csv.named_reader(text, ',') catch e { fail malformed(e) }
  reader.rename_columns(name => name.trim().lower_ascii()) catch e { fail malformed(e) }

  var positions = List<Int>()
  for column in columns {
    position = reader.names.find_where(name => name == column)
      else fail Invalid { line: reader.line, message: "there's no column named {column}" }
    positions.push(position)
  }

  while (reader.next() catch e { fail malformed(e) }) {
    if reader.row.all(cell => cell.is_blank()) { continue }
    visit(reader.line, positions.map(position => reader.row[position].trim()))
  }
}

fn malformed(error: csv.ParseError) -> Invalid {
  Invalid { line: error.line, message: "{error.kind.message()}" }
}
