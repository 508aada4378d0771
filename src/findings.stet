// What the auditor found each sampled invoice to be worth.
import ./labels { Label }
import ./ledger { Ledger }
import ./money { Amount, Cents }
import ./sheet { Invalid }

// A row of the findings' file. `line` is its invoice's line in the ledger.
pub data Finding { own_line: Int, line: Int, amount: Cents, audited: Cents }

pub spec fn lines_differ(found: [Finding]) -> Bool {
  every later in 0..found.size {
    every earlier in 0..later { found[earlier].line != found[later].line }
  }
}

pub fn parse(text: Str) -> List<Finding> {
  claim if succeeds { lines_differ(result) }

  var found = List<Finding>(), own_lines = Map<Int, Int>(), total: Cents = 0
  sheet.each_row(text, ["line", "amount", "audited"], (own_line, cells) => {
    invariant lines_differ(found) and every finding in found { own_lines.has(finding.line) }

    line = cells[0].parse_digits(10)
      else fail Invalid { line: own_line, message: "expected a line like 12, not \"{cells[0]}\"" }
    if own_lines.put(line, own_line) is some(first) {
      fail Invalid {
        line: own_line,
        message: "the ledger's line {line} already has a finding, on line {first}",
      }
    }

    amount = parse_cents(cells[1], "an amount", own_line)
    audited = parse_cents(cells[2], "an audited amount", own_line)
    total = Cents.of(total + audited)
      else fail Invalid { line: own_line, message: "the audited total is too large" }
    found.push(Finding { own_line, line, amount, audited })
  })

  found
}

fn parse_cents(cell: Str, what: Str, line: Int) -> Cents {
  money.parse_cents(cell) else fail Invalid {
    line,
    message: "expected {what} of 0 or more, like 1234.50, not \"{cell}\"",
  }
}

// A sampled invoice, with its number and amount from the ledger.
pub data Audited { id: Text, amount: Amount, audited: Cents }

// A sampled invoice that has no finding.
pub data Missing { invoice: Label }

pub spec fn Finding.is_for(self, book: Ledger, invoice: Int) -> Bool {
  book.labels.entries.get(invoice) is some(entry)
    and @line == entry.line
    and book.amounts.get(invoice) is some(amount)
    and @amount == amount
}

// Whether every selected invoice has a finding, and nothing else has one.
pub spec fn cover(found: [Finding], book: Ledger, selected: [Int]) -> Bool {
  (every invoice in selected {
    any finding in found { finding.is_for(book, invoice) }
  })
    and every finding in found {
      any invoice in selected { finding.is_for(book, invoice) }
    }
}

// Whether this is that invoice of the ledger, as its finding has it.
pub spec fn Audited.is_of(self, found: [Finding], book: Ledger, invoice: Int) -> Bool {
  book.labels.entries.get(invoice) is some(entry)
    and @id.bytes == entry.id
    and book.amounts.get(invoice) == @amount
    and any finding in found {
      finding.is_for(book, invoice) and finding.audited == @audited
    }
}

// Gives each selected invoice its finding, or fails if these aren't the findings of that sample.
pub fn match_sample(found: [Finding], book: Ledger, selected: [Int]) -> List<Audited> {
  proved require lines_differ(found)
  claim succeeds == cover(found, book, selected)
  claim if succeeds {
    result.size == selected.size
      and every at, invoice in selected { result[at].is_of(found, book, invoice) }
  }

  var sampled = List<Label>(), amounts = Map<Int, Amount>()
  for at, invoice in selected {
    invariant every done in 0..at {
      book.labels.entries.get(selected[done]) is some(entry)
        and sampled[done].id.bytes == entry.id
        and sampled[done].line == entry.line
        and amounts.get(entry.line) == book.amounts[selected[done]]
    }

    invariant every line, _ in amounts {
      any done in 0..at { sampled[done].line == line }
    }

    label = book.labels.get(invoice)
    if amounts.has(label.line) { panic("each invoice has a line of its own") }
    amounts[label.line] = book.amounts[invoice]
    sampled.push(label)
  }

  for at, finding in found {
    invariant every done in 0..at { amounts.get(found[done].line) == found[done].amount }

    amount = amounts.get(finding.line) else fail other_sample(finding, "isn't in the sample")
    if finding.amount != amount {
      fail other_sample(finding, "has {money.plain(amount)}, not {money.plain(finding.amount)}")
    }
  }

  by_line = Map.of(found, finding => (finding.line, finding.audited))
  var invoices = List<Audited>()
  for at, label in sampled {
    invariant invoices.size == at
    invariant every done in 0..at { invoices[done].is_of(found, book, selected[done]) }

    audited = by_line.get(label.line) else fail Missing { invoice: label }
    invoices.push(Audited { id: label.id, amount: book.amounts[selected[at]], audited })
  }

  invoices
}

fn other_sample(finding: Finding, problem: Str) -> Invalid {
  advice = "The files, options and seed have to be those that drew the sample"
  Invalid {
    line: finding.own_line,
    message: "the ledger's line {finding.line} {problem}. {advice}",
  }
}
