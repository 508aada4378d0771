import printf
import unicode
import ./findings
import ./ledger
import ./plain
import ./plans
import ./report

pub const ditto_advice =
  "a cell runs over several lines and looks like ditto marks (\"), so write them out"

// Returns the line and the message that a reader refuses this text with, or "accepted".
pub fn refusal<T: Owned>(parse: fn(Str) -> T fails Invalid, text: Str) -> Text {
  _ = parse(text) catch e { return "{e.line}: {e.message}" }
  "accepted"
}

// Ways to write a cell differently, and leave it looking the same.
type Disguise =
  | unseen(at: u8, which: u8)
  | before(u8)
  | after(u8)
  | other_spaces(u8)
  | loose_accents

const unseen: [Str; 12] = [
  "\u{ad}",
  "\u{61c}",
  "\u{200b}",
  "\u{200c}",
  "\u{200d}",
  "\u{200e}",
  "\u{200f}",
  "\u{202a}",
  "\u{2060}",
  "\u{2069}",
  "\u{fe0f}",
  "\u{feff}",
]

const spaces: [Str; 7] = [" ", "\t", "\n", "\u{a0}", "\u{2007}", "\u{202f}", "\u{3000}"]

fn disguised(cell: Str, disguises: [Disguise]) -> Text {
  var text = Text(cell)
  for disguise in disguises {
    text = match disguise {
      :unseen(at, which) => {
        start = text.first_bytes(Int(at) % (text.size + 1))
        "{start}{unseen[which % 12]}{text[start.size..]}"
      }
      :before(which) => spaces[which % 7] + text
      :after(which) => text + spaces[which % 7]
      :other_spaces(which) => text.replace(" ", spaces[which % 7])
      :loose_accents => unicode.nfd(text)
    }
  }

  text
}

// A name in which every character can be seen, and has just one look.
fn name_of(picks: [u8]) -> Text {
  parts = ["A", "a", "7", "07", "-", "x y", "é", "e", "ệ", "請", "한", ",", "\""]
  "n" + picks.map(pick => parts[pick % 13]).join("")
}

fn sheet_of(rows: [List<Text>]) -> Text {
  var writer = csv.Writer.for_programs(',', line_ending: :lf)
  for row in rows { writer.write_row(row) }
  writer.take_text()
}

fn ledger_with(numbers: [Text]) -> ledger.Ledger {
  ledger.parse(sheet_of([["invoice", "amount"]] + numbers.map(number => [number, "1"])))
}

test "invoice numbers are the same just when they look the same" (
  picks: [List<u8>; 2],
  disguises: [List<Disguise>; 2],
) {
  (first, second) = (name_of(picks[0]), name_of(picks[each(0, 1)]))
  numbers = [disguised(first, disguises[0]), disguised(second, disguises[1])]
  if numbers.any(number => plain.looks_like_ditto(number)) {
    expect ledger_with(numbers) fails Invalid { message: ditto_advice, .. }
    return
  }

  book = ledger_with(numbers) catch e {
    expect first == second and e.message == "invoice {first} is also on line 2"
    return
  }

  expect first != second
  expect (book.labels.get(0).id, book.labels.get(1).id) == (first, second)
}

test "two plans whose names look the same are refused" (
  picks: List<u8>,
  disguises: List<Disguise>,
) {
  name = name_of(picks) + each("", ",")
  twin = each("", "\n") + disguised(name, disguises)
  text = sheet_of([["plan", "interval", "accept_up_to"], [name, "1", "0"], [twin, "2", "0"]])
  if plain.looks_like_ditto(twin) {
    expect plans.parse(text) fails Invalid { line: 3, message: ditto_advice }
  } else {
    expect plans.parse(text) fails Invalid { line: 3, message: "another plan is named {name}" }
  }
}

// The report relies on this when it prints a plan's name.
test "no character is unsafe to print once its cell has been read" {
  set_time_limit(120s)
  for code in 0..=0x10_ffff {
    char = Char.of(u32(code)) else continue
    seen = as_seen("a{char}b")
    expect printf.replace_control_chars(seen) == seen
  }
}

test "a number that can't be seen is no number" (disguises: List<Disguise>) {
  expect ledger_with([disguised("", disguises)]) fails Invalid {
    line: 2,
    message: "the invoice has no number",
  }
}

test "headings and amounts are read as they look" (disguises: List<Disguise>) {
  rows: List<List<Text>> = [["invoice", "amount"], ["a", "12.50"], ["", ""], ["b", "-3"]]
  book = ledger.parse(sheet_of(rows.map(row => row.map(cell => disguised(cell, disguises)))))
  expect (book.total, book.credits) == (1250, 300)
}

// Words for a total, and others that come close.
table Word    | text: Str   | means_total: Bool = false {
  total       | "total"     | true
  totals      | "totals"    | true
  subtotal    | "subtotal"  | true
  hyphenated  | "sub-total" | true
  subtotals   | "subtotals"
  numbered    | "total-7"
  prefix      | "totalgas"
  suffix      | "teetotal"
  short       | "tota"
  accented    | "totál"
  inner_colon | "total:7"
  sum         | "sum"
}

type Words = List<Word> where 1 <= it.size <= 4

// Each bit says whether one letter is a capital.
fn in_any_case(text: Str, capitals: u64) -> Text {
  var mixed = ""
  for at, char in text.char_list() {
    mixed.add(if (capitals >> (at % 64)) & 1 == 1 { "{char}".upper_ascii() } else { "{char}" })
  }

  mixed
}

test "a row is refused just when its first or last word is one for a total" (
  words: Words,
  capitals: u64,
  disguises: List<Disguise>,
  place: u8,
) {
  (gap, ending) = (each(" ", "  "), each("", ":", " :", "::"))
  number = in_any_case(words.map(word => word.text).join(gap), capitals) + ending

  // Only one colon is dropped, so the other stays in the last word.
  ends = if ending == "::" {
    words[..words.size - 1].first_items(1)
  } else {
    [words[0], words[words.size - 1]]
  }

  at = 1 + place % 3
  for written in [number, disguised(number, disguises)] {
    for amount in ["3.00", "3", "0", "-3.00"] {
      var rows: List<List<Text>> = [["invoice", "amount"], ["a", "1"], ["b", "2"]]
      rows.insert(at, [written, amount])
      if ends.any(word => word.means_total) {
        expect ledger.parse(sheet_of(rows)) fails Invalid {
          line: at + 1,
          message: "\"{number}\" looks like a row of totals, so remove it",
        }
      } else {
        book = ledger.parse(sheet_of(rows))
        expect book.amounts.size + book.left_out == 3
      }
    }
  }
}

// The rows are proved to start with different numbers, so this makes them print differently too.
test "any number is printed just as it's stored" (number: Text) {
  written = "n{number}{each("", " Total")}"
  book = ledger_with([written]) catch e {
    seen = as_seen(written)
    last = seen.lower_ascii().trim_suffix(":").words().last() else panic("it starts with n")
    expect Word.all.any(word => word.means_total and word.text == last)
    expect e.message == "\"{seen}\" looks like a row of totals, so remove it"
    return
  }

  table = report.sample_table(book, plans.Plan { name: "a", interval: 1, accept_up_to: 0 }, [0])
  expect table.lines()[1].starts_with("{book.labels.get(0).id}  ")
}

type Clutter = blank_row(at: u8, width: u8, filling: u8) | column(at: u8, heading: u8, cell: Text)

// Returns the rows with other columns and blank rows among them.
fn cluttered(rows: [List<Text>], clutter: [Clutter]) -> List<List<Text>> {
  var all = copy rows
  for item in clutter {
    :column(at, heading, cell) = item else continue
    if plain.looks_like_ditto(cell) { continue }  // That's refused in any column.
    position = Int(at) % (all[0].size + 1)
    all[0].insert(position, ["Name", "name", "", " ", "amounts"][heading % 5])
    for edit row in all[1..] { row.insert(position, cell) }
  }

  for item in clutter {
    :blank_row(at, width, filling) = item else continue
    blank = Text(["", " ", "\t", "\u{a0}"][filling % 4])
    all.insert(Int(at) % (all.size + 1), List.filled(1 + width % 5, blank))
  }

  all
}

fn wanted_cells(rows: [List<Text>]) -> List<List<Text>> {
  var found = List<List<Text>>()
  each_row(sheet_of(rows), ["invoice", "amount"], (_, cells) => found.push(copy cells))
  found
}

test "no blank rows or other columns change what's read" (clutter: List<Clutter>) {
  rows: List<List<Text>> = [["invoice", "amount"], ["a", "1"], ["b", "2"]]
  expect wanted_cells(cluttered(rows, clutter)) == rows[1..]
  expect ledger.parse(sheet_of(cluttered(rows, clutter))).amounts == [100, 200]
}

test "a wanted column that's there twice is refused, among any blank rows and other columns" (
  clutter: List<Clutter>,
) {
  rows = cluttered([["invoice", "amount", each("Amount", " invoice")], ["a", "1", "2"]], clutter)
  expect wanted_cells(rows) fails Invalid { message: "two columns have the same name", .. }
}

test "a row with a cell too many or too few is refused, among any blank rows and other columns" (
  clutter: List<Clutter>,
) {
  var rows = cluttered([["invoice", "amount"], ["a", "1"], ["b", "2"]], clutter)
  edit row = rows.last_where(cells => cells.has("b")) else panic("it's there")
  if each(true, false) { row.push("000") } else { _ = row.pop() }
  expect ledger.parse(sheet_of(rows)) fails Invalid {
    message: "a row has a different number of cells than the header",
    ..,
  }
}

table File   | headings: Str {
  invoices   | "invoice,amount"
  candidates | "plan,interval,accept_up_to"
  audited    | "line,amount,audited"
}

// Returns how many rows were read.
fn File.read(self, text: Str) -> Int {
  match self {
    :invoices => ledger.parse(text).amounts.size
    :candidates => plans.parse(text).size
    :audited => findings.parse(text).size
  }
}

// The headings and five sound rows, with a column of notes at this position.
fn File.rows(self, notes_at: u8) -> List<List<Text>> {
  var headings = @headings.split(',').map(name => Text(name))
  headings.insert(Int(notes_at) % (headings.size + 1), "note")
  [copy headings] + List.filled_by(5, row => List.filled(headings.size, "{row + 1}"))
}

test "ditto marks are refused in any two rows, in any column of any file" (
  file: File,
  notes_at: u8,
  column: u8,
  places: (u8, u8),
) {
  var rows = file.rows(notes_at)
  ending = each("\n", "\r\n")
  expect file.read(rows.map(row => row.join(",")).join(ending)) == 5

  first = Int(places.0) % 5
  for row in [first, first + 1 + Int(places.1) % (5 - first)] {
    rows[row][Int(column) % rows[0].size] = "\""
  }

  expect file.read(rows.map(row => row.join(",")).join(ending) + each("", ending)) fails Invalid {
    line: first + 1,
    message: ditto_advice,
  }
}

test "a cell is refused just when it looks like what lies between ditto marks" (
  file: File,
  notes_at: u8,
  row: u8,
  picks: List<u8>,
) {
  parts = [",", "\n", "\r\n", "\r", " ", "\u{a0}", "\"", "a"]
  inside = picks.map(pick => parts[pick % 8]).join("")
  var rows = file.rows(notes_at)
  (at, column) = (Int(row) % 6, rows[0].find("note") else panic("it has notes"))
  for start in parts {
    for end in parts {
      rows[at][column] = start + inside + end
      if plain.looks_like_ditto(rows[at][column]) {
        expect file.read(sheet_of(rows)) fails Invalid { line: at + 1, message: ditto_advice }
      } else {
        expect file.read(sheet_of(rows)) == 5
      }
    }
  }
}
