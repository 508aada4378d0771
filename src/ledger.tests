import ./inputs
import ./labels { Label }
import ./sheet { refusal }

// All that a ledger holds, in a form that can be compared.
pub fn contents(book: Ledger) -> (List<(Text, Int, Int)>, Int, Int, Int) {
  rows = List.filled_by(book.labels.size, at => {
    label = book.labels.get(at)
    (label.id, label.line, Int(book.amounts[at]))
  })

  (rows, book.total, book.left_out, book.credits)
}

fn check_quick(text: Str) {
  expected = contents(plain_parse(text)) catch _ {
    expect quick_parse(text) is none
    return
  }

  expect quick_parse(text).map(book => contents(book)) == expected
}

test "columns are found by name, as a spreadsheet writes them" {
  ledger =
    parse("\u{feff}Date, Amount ,INVOICE\r\nMay 1,10.5,A-1\r\n\r\n,,\r\nMay 2, 3 ,\"B,2\"\r\n")
  expect ledger.amounts == [1050, 300]
  expect List.filled_by(ledger.labels.size, at => ledger.labels.get(at))
    == [Label { id: "A-1", line: 2 }, Label { id: "B,2", line: 5 }]
  expect ledger.total == 1350
}

test "credits and zero amounts are counted and left out" {
  ledger = parse("invoice,amount\na,5\na,-2\nb,0\n")
  expect ledger.amounts == [500]
  expect (ledger.total, ledger.left_out, ledger.credits) == (500, 2, 200)
}

test "a blank row is ignored, whatever its width, and even above the headings" {
  text = each("invoice,amount\na,1\n \n", "invoice,amount\n,,\na,1\n", ",\ninvoice,amount\na,1\n")
  expect refusal(parse, text) == "accepted"
}

test "other columns are ignored, even if they share a heading" {
  expect refusal(parse, "invoice,{each("Name,Name", "Name,name", " , ")},amount\na,x,y,1\n")
    == "accepted"
}

test "a mistake in the ledger is reported with its line" {
  expect refusal(parse, "") == "1: there's no column named invoice"
  expect refusal(parse, "invoice,total\n") == "1: there's no column named amount"
  expect refusal(parse, "invoice,amount\na,1\n,1\n") == "3: the invoice has no number"
  expect refusal(parse, "invoice,amount\na,1\nb,1\n a,2\n") == "4: invoice a is also on line 2"
  expect refusal(parse, "invoice,amount\na,1.005\n")
    == "2: expected an amount like 1234.50, not \"1.005\""
  expect refusal(parse, "invoice,amount\na,1,000\n").starts_with("2: ")
}

test "a row of totals is reported whatever its amount, unless another mistake comes first" {
  number = each("Total:", "GRAND TOTAL", "Total for March", "Acme Subtotal", "n subtotal")
  row = "{number},{each("1", "", "\"1,400\"", "10000000000000000")}\n"
  expect refusal(parse, "invoice,amount\na,1\n{row}{row}a,1\n")
    == "3: \"{number}\" looks like a row of totals, so remove it"
  expect refusal(parse, "invoice,amount\na,1\na,1\n{row}") == "3: invoice a is also on line 2"
}

test "a total that's out of range is refused" {
  sign = each("", "-")
  expect refusal(parse, "invoice,amount\na,{sign}10000000000000000\nb,{sign}0.01\n")
    == "3: the ledger's total is too large"
}

test "a damaged ledger is read or refused, without a panic" (position: u16, byte: u8) {
  var bytes = copy "invoice,amount\r\n\"a\",1.50\nb,-2\nc,30\n".bytes
  bytes[Int(position) % bytes.size] = byte
  _ = refusal(parse, bytes.utf8_lossy())
  check_quick(bytes.utf8_lossy())
}

test "the quick reader accepts just what the plain one does, and reads the same" (seed: u32) {
  check_quick(inputs.any_ledger_text(seed))
}
