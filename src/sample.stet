// Draws a sample by walking down the running total.
//
// Number the ledger's cents from 0, in order. A walk lands on cent `start`, and on every
// `interval`th cent after it, and selects each invoice that holds a cent that it lands on.
import ./money { Amount, Cents }

// Whether the walk lands in this invoice. The remainder is how far it is from the invoice's first
// cent to the next landing.
pub spec fn is_landed_on(amounts: [Amount], interval: Int, start: Int, invoice: Int) -> Bool {
  0 <= invoice < amounts.size
    and interval > 0
    and (start - amounts[..invoice].sum()).floor_mod(interval) < amounts[invoice]
}

// The invoices before `end` that the walk lands in, in order.
pub spec fn selection(amounts: [Amount], interval: Int, start: Int, end: Int) -> [Int] {
  range_list(0, end).filter(invoice => is_landed_on(amounts, interval, start, invoice))
}

// Returns the positions of the selected invoices.
pub fn draw(amounts: [Amount], interval: Amount, start: Cents) -> List<Int> {
  require start < interval
  claim result == selection(amounts, interval, start, amounts.size)
  claim every invoice: Int {
    result.has(invoice) == is_landed_on(amounts, interval, start, invoice)
  }

  // A large invoice can't slip through, wherever the walk starts.
  claim every invoice, amount in amounts {
    if amount >= interval { result.has(invoice) }
  }

  // The sample is in the ledger's order, and lists nothing twice.
  claim every later in 0..result.size {
    every earlier in 0..later { result[earlier] < result[later] }
  }

  var selected = List<Int>(), gap: Int = start
  for invoice, amount in amounts {
    invariant gap == (start - amounts[..invoice].sum()).floor_mod(interval)
    invariant selected == selection(amounts, interval, start, invoice)

    if gap < amount { selected.push(invoice) }
    gap = (gap - amount).floor_mod(interval)
  }

  selected
}
