// What the auditor found each sampled invoice to be worth.
import ./money { Cents }
import ./sheet { Invalid }

// A row of the findings' file. `line` is its invoice's line in the ledger.
pub data Finding { own_line: Int, line: Int, amount: Cents, audited: Cents }

pub fn parse(text: Str) -> List<Finding> {
  var found = List<Finding>(), own_lines = Map<Int, Int>(), total: Cents = 0
  sheet.each_row(text, ["line", "amount", "audited"], (own_line, cells) => {
    line = cells[0].parse_digits(10)
      else fail Invalid { line: own_line, message: "expected a line like 12, not \"{cells[0]}\"" }
    if own_lines.put(line, own_line) is some(first) {
      fail Invalid {
        line: own_line,
        message: "the ledger's line {line} already has a finding, on line {first}",
      }
    }

    amount = parse_cents(cells[1], "an amount", own_line)
    audited = parse_cents(cells[2], "an audited amount", own_line)
    total = Cents.of(total + audited)
      else fail Invalid { line: own_line, message: "the audited total is too large" }
    found.push(Finding { own_line, line, amount, audited })
  })

  found
}

fn parse_cents(cell: Str, what: Str, line: Int) -> Cents {
  money.parse_cents(cell) else fail Invalid {
    line,
    message: "expected {what} of 0 or more, like 1234.50, not \"{cell}\"",
  }
}
