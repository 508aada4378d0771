// The invoices to be sampled, in the order of the ledger's file.
import cpu/simd512
import ./cells { Cell, Scanner }
import ./labels { Entry, Labels }
import ./money { Amount, Cents }
import ./sheet { Columns, Invalid }

// The amounts have a list to themselves, since a rehearsal reads nothing else.
pub type Ledger {
  pub readonly amounts: List<Amount> = [],
  pub readonly labels: Labels = Labels.new(),
  pub readonly total: Cents = 0,
  // Credits and zero amounts hold no dollar that a walk could land on.
  pub readonly left_out: Int = 0,
  pub readonly credits: Cents = 0,
}
  claim @total == @amounts.sum()
  claim @labels.size == @amounts.size
  claim every entry in @labels.entries {
    entry.id.size <= Size.max_items() and not is_total(entry.id)
  }

pub spec fn Ledger.has_no_repeats(self) -> Bool { labels.all_differ(@labels.entries) }

// Whether an invoice number, as it's seen, names a row of totals.
fn is_total(id: [u8]) -> Bool {
  name = (id.strip_suffix(":") else id).trim_end()
  is_word_for_total(name.cut(' ').0) or is_word_for_total(name.cut_last(' ').1 else name)
}

fn is_word_for_total(word: [u8]) -> Bool {
  ["total", "totals", "subtotal", "sub-total"].any(known => word.equals_no_case_ascii(known))
}

fn too_large(line: Int) -> Invalid { Invalid { line, message: "the ledger's total is too large" } }

fn Ledger.add(edit self, id: [u8], line: Int, cents: Int) {
  proved require not is_total(id)

  // An invoice's label and its amount go in at the same position.
  claim if succeeds and cents > 0 {
    @labels.entries == old @labels.entries + [Entry { id, line }]
      and @amounts.size == old @amounts.size + 1
      and @amounts[..old @amounts.size] == old @amounts
      and @amounts[old @amounts.size] == cents
  } else {
    @labels.entries == old @labels.entries and @amounts == old @amounts
  }

  if Amount.of(cents) is some(amount) {
    @total = Cents.of(@total + amount) else fail too_large(line)
    @amounts.push(amount)
    @labels.push(id, line)
  } else {
    @credits = Cents.of(@credits - cents) else fail too_large(line)
    @left_out += 1
  }
}

// Adds the rows of a ledger that starts after this many lines.
fn Ledger.append(edit self, later: Ledger, lines: Int) {
  claim if succeeds {
    @labels.entries == old @labels.entries + labels.moved_down(later.labels.entries, lines)
      and @amounts == old @amounts + later.amounts
  }

  total = Cents.of(@total + later.total) else fail too_large(lines)
  @credits = Cents.of(@credits + later.credits) else fail too_large(lines)
  (@total, @left_out) = (total, @left_out + later.left_out)
  @amounts.extend(later.amounts)
  @labels.append(later.labels, lines)
}

const headings: [Str; 2] = ["invoice", "amount"]

pub fn parse(text: Str) -> Ledger {
  claim if succeeds { result.has_no_repeats() }

  quick_parse(text) else plain_parse(text)
}

// Returns none if there may be a mistake, and leaves it to `plain_parse` to say what and where.
fn quick_parse(text: Str) -> Ledger? {
  claim if result is some(book) { book.has_no_repeats() }

  columns = try columns_of(text)
  (try scan(text, columns, is_first: true)).into_ledger()
}

pub fn columns_of(text: Str) -> Columns? {
  sheet.find_columns(text, headings) catch _ { none }
}

// Some whole rows of a ledger, which haven't been checked for repeated invoices.
pub type Piece { ledger: Ledger, lines: Int }

pub fn Piece.append(edit self, later: Piece) {
  @ledger.append(later.ledger, @lines)
  @lines += later.lines
}

pub fn Piece.into_ledger(take self) -> Ledger? {
  claim if result is some(book) { book.has_no_repeats() }

  if @ledger.labels.may_repeat() { none } else { @ledger }
}

// The first piece of a ledger has its headings. Returns none if there may be a mistake.
pub simd fn scan(text: Str, columns: Columns, is_first: Bool) -> Piece? {
  simd512.enable()
  rows = if is_first { text.trim_prefix("\u{feff}") } else { text }
  var scanner = Scanner(rows.bytes), ledger = Ledger {}
  if is_first and not pass_headings(edit scanner, rows, columns) { return none }

  while scanner.has_row() {
    row = try next_row(edit scanner, columns)
    id = row.id.as_written(rows) else row.id.as_seen(rows).bytes
    if row.fits_headings and not id.is_empty() and row.cents(rows) is some(cents) {
      if is_total(id) { return none }
      ledger.add(id, row.line, cents) catch _ { return none }
    } else if not row.is_blank(rows) {
      return none
    }
  }

  Piece { ledger, lines: scanner.lines }
}

// Goes past the first row that isn't blank. Returns false if the CSV is malformed.
inline fn pass_headings(edit scanner: Scanner, rows: Str, columns: Columns) -> Bool {
  while scanner.has_row() {
    row = next_row(edit scanner, columns) else return false
    if not row.is_blank(rows) { break }
  }

  true
}

// Where a row and its two wanted cells are in the text.
data Row {
  line: Int,
  start: Int,
  end: Int,
  id: Cell,
  amount: Cell,
  fits_headings: Bool,  // whether it has one cell for each
}

// Returns none if the CSV is malformed.
inline fn next_row(edit scanner: Scanner, columns: Columns) -> Row? {
  (start, line) = (scanner.at, scanner.lines + 1)
  (id_column, amount_column) = (columns.positions[0], columns.positions[1])
  var id = Cell {}, amount = Cell {}, count = 0
  loop {
    cell = try scanner.cell()
    if count == id_column { id = cell }
    if count == amount_column { amount = cell }
    count += 1
    if cell.is_last { break }
  }

  Row { line, start, end: scanner.at, id, amount, fits_headings: count == columns.count }
}

inline fn Row.is_blank(self, rows: Str) -> Bool { cells.is_blank(rows[@start..@end]) }

// Most amounts can be read just as they're written, which is quicker.
inline fn Row.cents(self, rows: Str) -> Int? {
  money.parse_bytes(rows.bytes[@amount.start..@amount.end]) else money.parse(@amount.as_seen(rows))
}

fn plain_parse(text: Str) -> Ledger {
  claim if succeeds { result.has_no_repeats() }

  var ledger = Ledger {}, first_lines = Map<Text, Int>()
  sheet.each_row(text, headings, (line, cells) => {
    // No number repeats, since each one so far is in `first_lines`.
    invariant ledger.has_no_repeats()
    invariant every entry in ledger.labels.entries {
      any known, _ in first_lines { known.bytes == entry.id }
    }

    id = cells[0]
    if id.is_empty() { fail Invalid { line, message: "the invoice has no number" } }
    if is_total(id) {
      fail Invalid { line, message: "\"{id}\" looks like a row of totals, so remove it" }
    }

    cents = money.parse(cells[1])
      else fail Invalid { line, message: "expected an amount like 1234.50, not \"{cells[1]}\"" }

    // A credit note may carry the number of its invoice, and is never in a sample.
    if cents > 0 and first_lines.put(id, line) is some(first) {
      fail Invalid { line, message: "invoice {id} is also on line {first}" }
    }

    ledger.add(id, line, cents)
  })

  ledger
}
