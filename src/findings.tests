const headings = "line,amount,audited\n"

test "findings are read as a spreadsheet writes them, and any invoice column is ignored" {
  text = "\u{feff},\r\nInvoice,AUDITED, Line ,Amount,invoice\r\n7,0,012,300.0000,\r\n,,\r\n"
    + "\"Total\r\n\",\u{a0}10.5,\"3\",4,x\r\nTotal,1,2,0,\r\n"
  expect parse(text) == [
    Finding { own_line: 3, line: 12, amount: 30_000, audited: 0 },
    Finding { own_line: 5, line: 3, amount: 400, audited: 1050 },
    Finding { own_line: 7, line: 2, amount: 0, audited: 100 },
  ]
  expect parse(headings) == []
}

fn refusal(text: Str) -> Text {
  _ = parse(text) catch e { return "{e.line}: {e.message}" }
  "accepted"
}

test "each of the three columns is needed" {
  expect refusal("invoice,amount,audited\n") == "1: there's no column named line"
  expect refusal("line,audited\n") == "1: there's no column named amount"
  expect refusal("invoice,amount,line,selected\n") == "1: there's no column named audited"
}

test "a line has to be a whole number" {
  line = each("", "A-1", "2.5", "2.0", "-2", "+2", "2e0", "1 2", "9223372036854775808")
  expect refusal("{headings}0,1,1\n{line},1,1\n") == "3: expected a line like 12, not \"{line}\""
}

test "a line can't repeat, however it's written and even if the rows agree" {
  expect refusal("{headings}7,1,1\n8,1,1\n{each("7", "007", " 7\u{200b}")},1,{each(1, 0)}\n")
    == "4: the ledger's line 7 already has a finding, on line 2"
}

test "an amount can't be blank, negative or one that the ledger would refuse" {
  cell = each("", "-0.01", "ok", "$5", "1e2", "1.500", "1.0051", "10000000000000000.01")
  expect refusal("{headings}7,{cell},1\n")
    == "2: expected an amount of 0 or more, like 1234.50, not \"{cell}\""
  expect refusal("{headings}7,1,{cell}\n")
    == "2: expected an audited amount of 0 or more, like 1234.50, not \"{cell}\""
}

test "the audited amounts can add up to the ledger's limit, and no more" {
  full = "{headings}2,10000000000000000,9999999999999999.99\n3,10000000000000000,0.01\n"
  expect refusal(full) == "accepted"
  expect refusal("{full}4,1,0.01\nx,1,1\n") == "4: the audited total is too large"
}

test "a damaged file is read or refused, without a panic" (position: u16, byte: u8) {
  var bytes = copy "line,amount,audited\r\n\"2\",1.50,0\n3,2,2\n13,30,45\n".bytes
  bytes[Int(position) % bytes.size] = byte
  _ = refusal(bytes.utf8_lossy())
}
