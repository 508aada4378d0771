// The ways that a misstatement can be spread over a ledger. A pattern says which invoices can be
// wrong, and by how much. Each trial then picks among those at random.
import parallel
import sorted/numbers
import ./ledger { Ledger }
import ./money { Amount, Cents }
import ./packed { Packed }
import ./sites { Sites }

pub table Pattern | title: Str    | description: Str {
  few_large       | "few-large"   | "some of the largest invoices are wholly false"
  scattered       | "scattered"   | "invoices of any size are wholly false"
  cut_off         | "cut-off"     | "some of the last invoices are wholly false"
  padded          | "padded"      | "invoices of any size are false by a quarter or more"
  under_radar     | "under-radar" | "some of the smallest invoices are wholly false"
  many_small      | "many-small"  | "about half of all invoices are slightly false"
}

// The order in which errors are planted: each invoice's turn, and the amounts in their turns,
// as sites whose rooms are the whole invoices.
pub data Order { turn_of: Packed, amounts: Sites }

// The largest invoices go first, because the last sites have to take whatever makes the total
// exact. A large one there would nearly always be slightly wrong, which would flatter every plan.
// Equal amounts keep the ledger's order.
pub fn planting_order(book: Ledger) -> Order {
  (amounts, largest) = (book.amounts[..], book.amounts.max() else 0)
  position_bits = u64(amounts.size).bit_width()
  if u64(largest).bit_width() + position_bits > 63 {
    var invoices = List.filled_by(amounts.size, invoice => invoice)
    invoices.sort_by_int(invoice => -amounts[invoice])
    return order_from(invoices, invoice => invoice, invoice => amounts[invoice])
  }

  // An amount and its position usually fit in one number, and those can be sorted in vectors.
  var keys = parallel.filled_by(amounts.size, at => ((largest - amounts[at]) << position_bits) | at)
  sort_in_halves(edit keys)
  position_mask = (1 << position_bits) - 1
  order_from(keys, key => key & position_mask, key => largest - (key >> position_bits))
}

// There's a key for each turn, which gives the invoice and its amount.
inline fn order_from(
  keys: [Int],
  invoice_of: pure fn(Int) -> Int,
  amount_of: pure fn(Int) -> Int,
) -> Order {
  (turn_of, amounts) = parallel.both_complete(
    () => {
      var turns = Packed.zeros(keys.size, keys.size)
      for turn, key in keys {
        if keys.get(turn + 32) is some(later) { turns.prefetch(invoice_of(later)) }
        turns.set(invoice_of(key), turn)
      }

      turns
    },
    () => Sites(keys.size, :from(0), turn => amount_of(keys[turn])),
  )

  Order { turn_of, amounts }
}

// Splits a long list around the middle of a sample, so that two cores can sort it.
fn sort_in_halves(edit keys: [Int], shortest: Int = 100_000) {
  if keys.size < shortest { return numbers.sort_ints(edit keys) }

  middle = List.filled_by(255, at => keys[at * keys.size / 255]).sorted()[127]
  var below = 0
  for at in 0..keys.size {
    key = keys[at]
    (keys[at], keys[below]) = (keys[below], key)
    below += Int(key < middle)
  }

  parallel.parts(edit keys, [0, below, keys.size], (_, edit half) => numbers.sort_ints(edit half))
}

// The most that each invoice can be wrong by, at its turn. That's never more than the whole
// misstatement. With more room than that, a huge invoice would draw most of the errors to itself,
// where every plan finds them.
data Limits { amounts: read Sites, misstatement: Amount }

inline fn Limits.at(self, turn: Int) -> Amount { min(@amounts.room(turn), @misstatement) }

// Returns the pattern's sites in their turns. They have room for twice the misstatement, if the
// ledger has, so that trials differ in which of them are wrong.
pub fn sites(pattern: Pattern, book: Ledger, order: Order, misstatement: Cents) -> Sites {
  require misstatement <= book.total

  if misstatement == 0 { return Sites(0, :from(0), _ => 1) }

  limits = Limits { amounts: order.amounts, misstatement }
  size = book.amounts.size
  var total: Int = book.total
  for turn in 0..size {
    if limits.at(turn) < misstatement { break }
    total -= order.amounts.room(turn) - misstatement
  }

  wanted = min(2 * misstatement, total)
  match pattern {
    :few_large => limits.whole(0, limits.count_for(wanted, rank => rank))
    :scattered => limits.whole(0, size)
    :cut_off => limits.last_in_ledger(book, order, wanted)
    :padded => limits.shares(max(wanted, total / 4), total)
    :under_radar => limits.whole(size - limits.count_for(wanted, rank => size - 1 - rank), size)
    :many_small => limits.shares(wanted, total)
  }
}

// Counts invoices from the lowest rank up, until they have as much room as is wanted. Invoices of
// one amount go in together, since the pattern has no reason to prefer the earlier ones.
fn Limits.count_for(self, wanted: Int, turn_at: fn(Int) -> Int) -> Int {
  var total = 0, last_amount = 0
  for rank in 0..@amounts.size {
    amount = @amounts.room(turn_at(rank))
    if total >= wanted and amount != last_amount { return rank }
    total += @at(turn_at(rank))
    last_amount = amount
  }

  @amounts.size
}

// Keeps all the room of the invoices in a range of turns.
fn Limits.whole(self, first: Int, end: Int) -> Sites {
  Sites(end - first, :from(first), site => @at(first + site))
}

// Keeps the room of invoices from the ledger's end back, until there's as much as is wanted.
fn Limits.last_in_ledger(self, book: Ledger, order: Order, wanted: Int) -> Sites {
  var turns = List<Int>(), total = 0
  for invoice, amount in reverse book.amounts {
    if total >= wanted { break }
    turns.push(order.turn_of.get(invoice))
    total += min(amount, @misstatement)
  }

  numbers.sort_ints(edit turns)
  Sites(turns.size, :only(turns), site => @at(turns[site]))
}

// Keeps the same share of every invoice's room, rounded up to a cent.
fn Limits.shares(self, wanted: Int, total: Int) -> Sites {
  Sites(@amounts.size, :from(0), turn => {
    @at(turn).mul_div(wanted, total, :ceiling) else panic("a share fits")
  })
}
