// Slow and obvious versions of the program's rules, for the tests to compare it with.
import ./ledger { Ledger }
import ./money { Amount }

// Counts off the ledger one cent at a time.
pub fn walk(amounts: [Amount], interval: Int, start: Int) -> List<Int> {
  var selected = List<Int>(), cent = 0, landing = start
  for invoice, amount in amounts {
    for _ in 0..amount {
      if cent == landing {
        selected.push_unique(invoice)
        landing += interval
      }

      cent += 1
    }
  }

  selected
}

// Amounts that are small enough to count off, and that often end just where a walk lands.
pub type Small = Int where 1 <= it <= 40

pub fn amounts_of(small: [Small]) -> List<Amount> { small.map(amount => Amount(amount)) }

pub fn ledger_of(amounts: [Amount]) -> Ledger {
  var text = "invoice,amount\n"
  for invoice, amount in amounts { text.add("n{invoice},{money.plain(amount)}\n") }
  ledger.parse(text) catch e { panic("line {e.line}: {e.message}") }
}
