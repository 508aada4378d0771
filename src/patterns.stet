// The ways that a misstatement can be spread over a ledger. A pattern says which invoices can be
// wrong, and by how much. Each trial then picks among those at random.
import ./ledger { Ledger }
import ./money { Amount, Cents }

pub table Pattern | title: Str    | description: Str {
  few_large       | "few-large"   | "some of the largest invoices are wholly false"
  scattered       | "scattered"   | "invoices of any size are wholly false"
  cut_off         | "cut-off"     | "some of the last invoices are wholly false"
  padded          | "padded"      | "invoices of any size are false by a quarter or more"
  under_radar     | "under-radar" | "some of the smallest invoices are wholly false"
  many_small      | "many-small"  | "about half of all invoices are slightly false"
}

// An invoice that can be overstated by up to `room`. The sites after it have `rest` in all.
pub data Site { turn: Size, room: Amount, rest: Cents }

// The order in which errors are planted. The first two lists are each other's inverse.
pub data Order { invoice_at: List<Int>, turn_of: List<Int>, amount_at: List<Amount> }

// The largest invoices go first, because the last sites have to take whatever makes the total
// exact. A large one there would nearly always be slightly wrong, which would flatter every plan.
pub fn planting_order(book: Ledger) -> Order {
  var invoice_at = List.filled_by(book.amounts.size, invoice => invoice)
  invoice_at.sort_by_int(invoice => -book.amounts[invoice])

  var turn_of = List.filled(invoice_at.size, 0)
  for turn, invoice in invoice_at { turn_of[invoice] = turn }
  Order { invoice_at, turn_of, amount_at: invoice_at.map(invoice => book.amounts[invoice]) }
}

// Returns the pattern's sites in their turns. They have room for twice the misstatement, if the
// ledger has, so that trials differ in which of them are wrong.
pub fn sites(pattern: Pattern, book: Ledger, order: Order, misstatement: Cents) -> List<Site> {
  require misstatement <= book.total

  // No invoice can be wrong by more than the whole misstatement. With more room than that, a huge
  // invoice would draw most of the errors to itself, where every plan finds them.
  whole = book.amounts.map(amount => Cents(min(amount, misstatement)))
  wanted = min(2 * misstatement, whole.sum())
  rooms = match pattern {
    :few_large => first_by_rank(whole, wanted, invoice => -book.amounts[invoice])
    :scattered => whole
    :cut_off => first_by_rank(whole, wanted, invoice => -invoice)
    :padded => shares(whole, max(wanted, whole.sum() / 4))
    :under_radar => first_by_rank(whole, wanted, invoice => book.amounts[invoice])
    :many_small => shares(whole, wanted)
  }

  var found = List<Site>(), rest: Int = rooms.sum()
  for turn, invoice in order.invoice_at {
    room = rooms[invoice]
    rest -= room
    if room > 0 { found.push(Site { turn, room, rest }) }
  }

  found
}

// Keeps the room of invoices from the lowest rank up, until there's as much as is wanted. Invoices
// of one rank go in together, since the pattern has no reason to prefer the earlier ones.
fn first_by_rank(whole: [Cents], wanted: Int, rank: fn(Int) -> Int) -> List<Cents> {
  var order = List.filled_by(whole.size, invoice => invoice)
  order.sort_by_int(invoice => rank(invoice))

  var rooms = List.filled(whole.size, Cents(0)), total = 0, last_rank: Int? = none
  for invoice in order {
    if total >= wanted and last_rank != rank(invoice) { break }
    rooms[invoice] = whole[invoice]
    total += whole[invoice]
    last_rank = rank(invoice)
  }

  rooms
}

// Keeps the same share of every invoice's room, rounded up to a cent.
fn shares(whole: [Cents], wanted: Int) -> List<Cents> {
  if wanted == 0 { return List.filled(whole.size, Cents(0)) }

  total: Int = whole.sum()
  whole.map(room => Cents(room.mul_div(wanted, total, :ceiling) else panic("a share fits")))
}
