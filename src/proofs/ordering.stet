// Why what holds of the amounts in their turns holds of the ledger's.
part of ordering

pub proof fn sums_agree(order: Order, amounts: [Amount], term: fn(Int) -> Int) {
  require order.is_of(amounts)
  claim order.amounts.rooms.sum(amount => term(amount)) == amounts.sum(amount => term(amount))

  terms = amounts.map(amount => term(amount))
  turn_terms = order.amounts.rooms.map(amount => term(amount))
  first_turns_add_up(order, terms, turn_terms, amounts.size)
  prove range_list(0, amounts.size).map(invoice => order.term_before(amounts.size, terms, invoice))
    == terms
}

// An invoice's term, if its turn comes before this one.
spec fn Order.term_before(self, turn: Int, terms: [Int], invoice: Int) -> Int {
  if @turn_of.number(invoice) < turn { terms.get(invoice) else 0 } else { 0 }
}

proof fn first_turns_add_up(order: Order, terms: [Int], turn_terms: [Int], count: Int) {
  require 0 <= count <= terms.size, turn_terms.size == terms.size
  require every turn in 0..terms.size { order.is_taken(turn, terms.size) }
  require every invoice, term in terms { turn_terms.get(order.turn_of.number(invoice)) == term }
  require every later in 0..terms.size {
    every earlier in 0..later { order.turn_of.number(earlier) != order.turn_of.number(later) }
  }

  spec invoices = range_list(0, terms.size)
  claim turn_terms[..count].sum()
    == invoices.sum(invoice => order.term_before(count, terms, invoice))

  if count > 0 {
    first_turns_add_up(order, terms, turn_terms, count - 1)
    prove invoices.any(invoice => order.turn_of.number(invoice) == count - 1)
  }
}
