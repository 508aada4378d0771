// Amounts of money. They're read and printed as decimals, and worked on as whole cents.

// This leaves room in a 64-bit lane for a running total plus a few intervals.
pub const max_cents = 1_000_000_000_000_000_000

pub type Cents = Int where 0 <= it <= max_cents
pub type Amount = Int where 1 <= it <= max_cents
type Dollars = Decimal(2)

// An amount as the auditor wrote it, in a file or an option.
pub type Written { pub readonly cents: Int }

pub Written is Shown {
  fn text(self) -> Text { plain(@cents) }
}

pub Written is FromText {
  misfit = "has to be a number with at most 2 decimal places"

  fn read(text: Str) -> Written? {
    if can_be_misread(text) { return none }
    Written { cents: (try Dollars.read(text)).units }
  }
}

// A spreadsheet that writes 1.23457E+11 has dropped digits, and 1.500 may mean 1,500.
fn can_be_misread(number: [u8]) -> Bool {
  number.any(byte => byte is 'e' | 'E') or number.get(number.size - 4) == '.'
}

// Returns the cents in a text such as "-1234.5", or none if it isn't an amount that's in range.
pub fn parse(text: Str) -> Int? {
  claim if result is some(cents) { -max_cents <= cents <= max_cents }

  written = try Written.read(text.trim())
  if -max_cents <= written.cents <= max_cents { written.cents } else { none }
}

// Does the same for bytes, and is quick for the usual spelling.
pub inline fn parse_bytes(bytes: [u8]) -> Int? {
  point = bytes.size - 3
  if 0 < point <= 15 and bytes[point] == '.' {
    (tens, ones) = (bytes[point + 1] -% '0', bytes[point + 2] -% '0')
    if tens < 10 and ones < 10 and bytes[..point].parse_digits(10) is some(dollars) {
      return dollars * 100 + tens * 10 + ones
    }
  }

  parse(try bytes.utf8())
}

pub fn parse_cents(text: Str) -> Cents? { Cents.of(try parse(text)) }

pub fn parse_amount(text: Str) -> Amount? { Amount.of(try parse(text)) }

pub fn plain(cents: Int) -> Text { Dollars.units(cents).text() }

pub fn with_commas(cents: Int) -> Text { plain(cents).with_commas() }

expect parse(" 1234.5 ") == 123_450
expect parse("-7") == -700
expect parse("10000000000000000") == max_cents
expect parse(each("", "1.005", "1,000", "$5", "ten", "10000000000000000.01")) is none
expect with_commas(123_456_700) == "1,234,567.00"

test "bytes are read as text is" (picks: List<u8>, cents: u8) {
  text = picks
    .map(pick => ["0", "7", "99", "12345", ".", "-", " ", "+", "e", "_", "/", ":"][pick % 12])
    .join("")
  for ending in ["", ".{Int(cents).zero_pad(2)}", ".5:"] {
    expect parse_bytes(text + ending) == parse(text + ending)
  }
}

test "an amount is read exactly, unless it has an exponent or three decimals" (
  dollars: u32,
  cents: u8,
) {
  (sign, whole) = (each("", "+", "-"), each("{dollars}", "00{dollars}", ""))
  for decimals in 0..=6 {
    fraction = "{Int(cents % 100).zero_pad(2)}0000".first_bytes(decimals)
    units = (whole + "{fraction}00".first_bytes(2)).to_int() else panic("it's digits")
    for text in ["{sign}{whole}.{fraction}", " {sign}{whole}.{fraction} "] {
      is_refused = decimals == 3 or (whole + fraction).is_empty()
      expected = if is_refused { none } else if sign == "-" { -units } else { units }
      expect parse(text) == expected and parse_bytes(text) == expected
    }

    for exponent in ["e0", "E0", "e2", "E+01", "e-0", "E+11"] {
      for text in ["{sign}{whole}.{fraction}{exponent}", "{sign}{whole}{fraction}{exponent}"] {
        expect parse(text) is none and parse_bytes(text) is none
      }
    }
  }
}
