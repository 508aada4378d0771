import system { FakeDisk }
import ./inputs

with Fs, Disk, FileInfo, FileControl = FakeDisk.new()

fn read_in_pieces(bytes: [u8], piece_size: Size) -> Ledger? {
  Fs.files["ledger"] = bytes
  read_ledger("ledger", piece_size)
}

test "a ledger is the same wherever it's cut" (seed: u32, size: u8) {
  text = inputs.any_ledger_text(seed)

  // The headings have to be in the first piece, which a blank line could otherwise fill.
  headings = text.find_bytes("invoice") else panic("it has headings")
  least = headings + text[headings..].find_or_end('\n') + 1
  found = read_in_pieces(text, least + size).map(book => ledger.contents(book))
  expected = ledger.contents(ledger.parse(text)) catch _ {
    expect found is none
    return
  }

  expect found == expected
}

test "a mistake is noticed even if no one piece has it" {
  rows = List.filled_by(300, row => "{1000 + row},1.00\n").join("")
  start = "invoice,amount\n5,9999999999999000\n6,-9999999999999000\n{rows}"
  size = each(20..30)
  expect read_in_pieces(start, size)?.amounts.size == 301
  expect read_in_pieces(start + each("1299,1", "1000,1", "x,701", "x,-1001"), size) is none
  expect read_in_pieces(concat([start, [0xff], ",1"]), size) is none
}

test "a row of totals is noticed in any piece" (place: u8) {
  var rows = List.filled_by(256, row => "{1000 + row},1.00\n")
  rows.insert(place, each("Total,1.00\n", "Acme\u{a0}subtotal:,-1\n"))
  expect read_in_pieces("invoice,amount\n" + rows.join(""), 100) is none
}

test "ditto marks are noticed, however many pieces lie between them" (place: u8, gap: u8) {
  var rows = List.filled_by(513, row => "x,{1000 + row},x,1.00,x\n")
  expect read_in_pieces("a,invoice,b,amount,c\n" + rows.join(""), 100)?.amounts.size == 513

  column = each(0, 2, 4)
  for row in [Int(place), Int(place) + 1 + gap] {
    var cells = rows[row].trim().split(',').map(cell => Text(cell))
    cells[column] = "\""
    rows[row] = cells.join(",") + "\n"
  }

  expect read_in_pieces("a,invoice,b,amount,c\n" + rows.join(""), 100) is none
}

test "what isn't a file is left alone" {
  Fs.files["folder/ledger"] = []
  expect read_ledger(each("missing", "folder", "folder/ledger")) is none
}

test "a file that changes while it's read is left to be read whole" {
  expect read_in_pieces("invoice,amount\na,1\n", 100) is not none

  // The next read first sees the file as it was before this row was added.
  FileInfo.stat.answer_next(FileInfo.stat.calls[0].result else panic("it was answered"))
  expect read_in_pieces("invoice,amount\na,1\nb,2\n", 100) is none
  expect read_ledger("ledger", 100)?.amounts.size == 2
}
