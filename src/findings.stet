// What the auditor found each sampled invoice to be worth.
import ./labels { Label }
import ./ledger { Ledger }
import ./money { Amount, Cents }
import ./sheet { Invalid }

// A row of the findings' file. `line` is its invoice's line in the ledger.
pub data Finding { own_line: Int, line: Int, amount: Cents, audited: Cents }

pub fn parse(text: Str) -> List<Finding> {
  var found = List<Finding>(), own_lines = Map<Int, Int>(), total: Cents = 0
  sheet.each_row(text, ["line", "amount", "audited"], (own_line, cells) => {
    line = cells[0].parse_digits(10)
      else fail Invalid { line: own_line, message: "expected a line like 12, not \"{cells[0]}\"" }
    if own_lines.put(line, own_line) is some(first) {
      fail Invalid {
        line: own_line,
        message: "the ledger's line {line} already has a finding, on line {first}",
      }
    }

    amount = parse_cents(cells[1], "an amount", own_line)
    audited = parse_cents(cells[2], "an audited amount", own_line)
    total = Cents.of(total + audited)
      else fail Invalid { line: own_line, message: "the audited total is too large" }
    found.push(Finding { own_line, line, amount, audited })
  })

  found
}

fn parse_cents(cell: Str, what: Str, line: Int) -> Cents {
  money.parse_cents(cell) else fail Invalid {
    line,
    message: "expected {what} of 0 or more, like 1234.50, not \"{cell}\"",
  }
}

// A sampled invoice, with its number and amount from the ledger.
pub data Audited { id: Text, amount: Amount, audited: Cents }

// A sampled invoice that has no finding.
pub data Missing { invoice: Label }

// Gives each selected invoice its finding, or fails if these aren't the findings of that sample.
pub fn match_sample(found: [Finding], book: Ledger, selected: [Int]) -> List<Audited> {
  sampled = selected.map(invoice => book.labels.get(invoice))
  var amounts = Map<Int, Amount>()
  for at, label in sampled {
    if amounts.put(label.line, book.amounts[selected[at]]) is not none {
      panic("each invoice has a line of its own")
    }
  }

  for finding in found {
    amount = amounts.get(finding.line) else fail other_sample(finding, "isn't in the sample")
    if finding.amount != amount {
      fail other_sample(finding, "has {money.plain(amount)}, not {money.plain(finding.amount)}")
    }
  }

  by_line = Map.of(found, finding => (finding.line, finding.audited))
  var invoices = List<Audited>()
  for at, label in sampled {
    audited = by_line.get(label.line) else fail Missing { invoice: label }
    invoices.push(Audited { id: label.id, amount: book.amounts[selected[at]], audited })
  }

  invoices
}

fn other_sample(finding: Finding, problem: Str) -> Invalid {
  advice = "The files, options and seed have to be those that drew the sample"
  Invalid {
    line: finding.own_line,
    message: "the ledger's line {finding.line} {problem}. {advice}",
  }
}
