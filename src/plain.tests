// Slow and obvious versions of the program's rules, for the tests to compare it with.
import random
import ./draws { Seed }
import ./ledger { Ledger }
import ./money { Amount }
import ./patterns { Order, Site }

// Counts off the ledger one cent at a time.
pub fn walk(amounts: [Amount], interval: Int, start: Int) -> List<Int> {
  var selected = List<Int>(), cent = 0, landing = start
  for invoice, amount in amounts {
    for _ in 0..amount {
      if cent == landing {
        selected.push_unique(invoice)
        landing += interval
      }

      cent += 1
    }
  }

  selected
}

// Amounts that are small enough to count off, and that often end just where a walk lands.
pub type Small = Int where 1 <= it <= 40

pub fn amounts_of(small: [Small]) -> List<Amount> { small.map(amount => Amount(amount)) }

pub fn ledger_of(amounts: [Amount]) -> Ledger {
  var text = "invoice,amount\n"
  for invoice, amount in amounts { text.add("n{invoice},{money.plain(amount)}\n") }
  ledger.parse(text) catch e { panic("line {e.line}: {e.message}") }
}

// Returns one trial's error in each invoice.
pub fn plant(order: Order, sites: [Site], misstatement: Int, seed: Seed) -> List<Int> {
  var errors = List.filled(order.invoice_at.size, 0), left = misstatement, state = seed
  for site in sites {
    whole = site.room + site.rest
    var unit = 1
    while whole / unit >= 1 << 32 { unit *= 2 }
    draw = i128(xorshift(edit state) >> 32) * (whole / unit * unit) / (1 << 32)

    // Choose the most with the chance that makes the average `left * room / whole`.
    most = min(site.room, left)
    least = max(left - site.rest, 0)
    is_most = draw * (most - least) < i128(left) * site.room - i128(least) * whole
    invoice = order.invoice_at[site.turn]
    errors[invoice] = if is_most { most } else { least }
    left -= errors[invoice]
  }

  errors
}

fn xorshift(edit state: Seed) -> u64 {
  Seed { older, newer } = state
  mixed = older ^ (older <<% 23)
  state = Seed { older: newer, newer: mixed ^ newer ^ (mixed >> 18) ^ (newer >> 5) }
  older +% newer
}

// Amounts from a cent up to `largest`, most of them far below it, as in a real ledger.
pub fn skewed_amounts(count: Size, largest: Int, seed: Int) -> List<Amount> {
  var rng = random.new(seed)
  List.filled_by(count, _ => Amount(rng.between(1, max(largest >> rng.below(8), 1))))
}
