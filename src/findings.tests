import ./inputs
import ./sheet { refusal }

const headings = "line,amount,audited\n"

test "findings are read as a spreadsheet writes them, and any invoice column is ignored" {
  text = "\u{feff},\r\nInvoice,AUDITED, Line ,Amount,invoice\r\n7,0,012,300.0000,\r\n,,\r\n"
    + "\"Total\r\n\",\u{a0}10.5,\"3\",4,x\r\nTotal,1,2,0,\r\n"
  expect parse(text) == [
    Finding { own_line: 3, line: 12, amount: 30_000, audited: 0 },
    Finding { own_line: 5, line: 3, amount: 400, audited: 1050 },
    Finding { own_line: 7, line: 2, amount: 0, audited: 100 },
  ]
  expect parse(headings) == []
}

test "findings need each of their three columns" {
  expect refusal(parse, "invoice,amount,audited\n") == "1: there's no column named line"
  expect refusal(parse, "line,audited\n") == "1: there's no column named amount"
  expect refusal(parse, "invoice,amount,line,selected\n") == "1: there's no column named audited"
}

test "a finding's line has to be a whole number" {
  line = each("", "A-1", "2.5", "2.0", "-2", "+2", "2e0", "1 2", "9223372036854775808")
  expect refusal(parse, "{headings}0,1,1\n{line},1,1\n")
    == "3: expected a line like 12, not \"{line}\""
}

test "a finding's line can't repeat, however it's written and even if the rows agree" {
  expect refusal(parse, "{headings}7,1,1\n8,1,1\n{each("7", "007", " 7\u{200b}")},1,{each(1, 0)}\n")
    == "4: the ledger's line 7 already has a finding, on line 2"
}

test "a finding's amounts can't be blank, negative or ones that the ledger would refuse" {
  cell = each("", "-0.01", "ok", "$5", "1e2", "1.500", "1.0051", "10000000000000000.01")
  expect refusal(parse, "{headings}7,{cell},1\n")
    == "2: expected an amount of 0 or more, like 1234.50, not \"{cell}\""
  expect refusal(parse, "{headings}7,1,{cell}\n")
    == "2: expected an audited amount of 0 or more, like 1234.50, not \"{cell}\""
}

test "the audited amounts can add up to the ledger's limit, and no more" {
  full = "{headings}2,10000000000000000,9999999999999999.99\n3,10000000000000000,0.01\n"
  expect refusal(parse, full) == "accepted"
  expect refusal(parse, "{full}4,1,0.01\nx,1,1\n") == "4: the audited total is too large"
}

test "damaged findings are read or refused, without a panic" (position: u16, byte: u8) {
  var bytes = copy "line,amount,audited\r\n\"2\",1.50,0\n3,2,2\n13,30,45\n".bytes
  bytes[Int(position) % bytes.size] = byte
  _ = refusal(parse, bytes.utf8_lossy())
}

// The invoices are on lines 2, 5, 6 and 8, and all but the one on line 6 are sampled.
fn matched(rows: Str) -> List<Audited> {
  book = ledger.parse("invoice,amount\n007,3\nC,-1\n\nb,4\n\"c\nd\",5\ne,6\n")
  match_sample(parse(headings + rows), book, [0, 1, 3])
}

test "findings in any order are matched by line, and take the ledger's order and numbers" {
  expect matched("8,6,0\n2,3,3\n5,4,9\n") == [
    Audited { id: "007", amount: 300, audited: 300 },
    Audited { id: "b", amount: 400, audited: 900 },
    Audited { id: "e", amount: 600, audited: 0 },
  ]
}

fn mismatch(rows: Str) -> Text {
  _ = matched(rows) catch e {
    return match e {
      Invalid(row) => "{row.line}: {row.message}"
      Missing(missing) => "no {missing.invoice.id}"
    }
  }

  "matched"
}

const advice = "The files, options and seed have to be those that drew the sample"

test "a finding from outside the sample is refused, even if the whole sample is there too" {
  line = each(0, 1, 3, 4, 6, 7, 9, Int.max_value())
  expect mismatch("2,3,3\n5,4,4\n8,6,6\n{line},5,5\n")
    == "5: the ledger's line {line} isn't in the sample. {advice}"
}

test "the file's first wrong row is refused, and only then the ledger's first missing invoice" {
  expect mismatch("8,6.01,6\n6,5,5\n2,0,3\n")
    == "2: the ledger's line 8 has 6.00, not 6.01. {advice}"
  expect mismatch("6,5,5\n2,0,3\n") == "2: the ledger's line 6 isn't in the sample. {advice}"
  expect mismatch("5,4,4\n2,0,3\n") == "3: the ledger's line 2 has 3.00, not 0.00. {advice}"
  expect mismatch("") == "no 007"
  expect mismatch("2,3,3\n") == "no b"
  expect mismatch("5,4,4\n2,3,3\n") == "no e"
}

test "the invoices of any ledger can be told apart by their lines" (seed: u32) {
  book = ledger.parse(inputs.any_ledger_text(seed)) catch _ { return }
  selected = List.filled_by(book.amounts.size, invoice => invoice)
  rows = selected.map(invoice => {
    "{book.labels.get(invoice).line},{money.plain(book.amounts[invoice])},{invoice}\n"
  })

  invoices = match_sample(parse(headings + rows.reversed().join("")), book, selected)
  expect invoices.map(invoice => Int(invoice.audited)) == selected.map(invoice => 100 * invoice)
}
