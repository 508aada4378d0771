// The invoices to be sampled, in the order of the ledger's file.
import ./labels { Labels }
import ./money { Amount, Cents }
import ./sheet { Invalid }

// The amounts have a list to themselves, since a rehearsal reads nothing else.
pub type Ledger {
  pub readonly amounts: List<Amount> = [],
  pub readonly labels: Labels = Labels.new(),
  pub readonly total: Cents = 0,
  // Credits and zero amounts hold no dollar that a walk could land on.
  pub readonly left_out: Int = 0,
  pub readonly credits: Cents = 0,
}
  claim @total == @amounts.sum()
  claim @labels.size == @amounts.size

fn too_large(line: Int) -> Invalid { Invalid { line, message: "the ledger's total is too large" } }

fn Ledger.add(edit self, id: [u8], line: Int, cents: Int) {
  if Amount.of(cents) is some(amount) {
    @total = Cents.of(@total + amount) else fail too_large(line)
    @amounts.push(amount)
    @labels.push(id, line)
  } else {
    @credits = Cents.of(@credits - cents) else fail too_large(line)
    @left_out += 1
  }
}

pub fn parse(text: Str) -> Ledger {
  var ledger = Ledger {}, first_lines = Map<Text, Int>()
  sheet.each_row(text, ["invoice", "amount"], (line, cells) => {
    id = cells[0]
    if id.is_empty() { fail Invalid { line, message: "the invoice has no number" } }
    cents = money.parse(cells[1])
      else fail Invalid { line, message: "expected an amount like 1234.50, not \"{cells[1]}\"" }

    // A credit note may carry the number of its invoice, and is never in a sample.
    if cents > 0 {
      first = first_lines.get_or_insert(id, line)
      if first != line {
        fail Invalid { line, message: "invoice {id} is also on line {first}" }
      }
    }

    ledger.add(id, line, cents)
  })

  ledger
}
