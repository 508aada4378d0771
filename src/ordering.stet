// Sorts a ledger's invoices into the order in which errors are planted.
part proofs/ordering

import parallel
import sorted/numbers
import ./ledger { Ledger }
import ./money { Amount }
import ./packed { Packed }
import ./sites { Sites }

// The order in which errors are planted: each invoice's turn, and the amounts in their turns,
// as sites whose rooms are the whole invoices.
pub data Order { turn_of: Packed, amounts: Sites }

// Whether each invoice has a turn to itself, and its amount is at that turn.
pub spec fn Order.is_of(self, amounts: [Amount]) -> Bool {
  @amounts.size == amounts.size
    and (every turn in 0..amounts.size { @is_taken(turn, amounts.size) })
    and (every invoice, amount in amounts {
      @amounts.rooms.get(@turn_of.number(invoice)) == amount
    })
    and every later in 0..amounts.size {
      every earlier in 0..later { @turn_of.number(earlier) != @turn_of.number(later) }
    }
}

pub spec fn Order.is_taken(self, turn: Int, count: Int) -> Bool {
  any invoice in 0..count { @turn_of.number(invoice) == turn }
}

// Whether each site is at some invoice's turn, and has no more room than that invoice's amount.
pub spec fn Order.has_room_for(self, sites: Sites) -> Bool {
  every site, room in sites.rooms {
    @amounts.rooms.get(sites.turn_at(site)) is some(amount) and room <= amount
  }
}

// The largest invoices go first, because the last sites have to take whatever makes the total
// exact. A large one there would nearly always be slightly wrong, which would flatter every plan.
// Equal amounts keep the ledger's order.
pub fn planting_order(book: Ledger) -> Order {
  claim result.is_of(book.amounts)

  (amounts, largest) = (book.amounts[..], book.amounts.max() else 0)
  position_bits = u64(amounts.size).bit_width()
  if u64(largest).bit_width() + position_bits > 63 {
    var invoices = List.filled_by(amounts.size, invoice => invoice)
    invoices.sort_by_int(invoice => -amounts[invoice])

    // These keys are just the positions, so their mask has to keep every bit.
    all_bits = -1
    return order_from(invoices, all_bits, invoice => amounts[invoice], proof_only(amounts))
  }

  // An amount and its position usually fit in one number, and those can be sorted in vectors.
  var keys =
    parallel.filled_by(amounts.size, at => key_of(largest - amounts[at], at, position_bits))
  spec unsorted = keys
  sort_in_halves(edit keys)
  position_mask = (1 << position_bits) - 1
  proof keys_stay_apart(keys, unsorted, position_mask)
  order_from(keys, position_mask, key => largest - (key >> position_bits), proof_only(amounts))
}

inline fn key_of(rank: Int, position: Int, bits: Int) -> Int {
  claim if 0 <= bits < 63 and 0 <= position < 1 << bits {
    result & ((1 << bits) - 1) == position and result >> bits == rank
  } by {
    cases bits
  }

  (rank << bits) | position
}

// Whether the masked bits of the keys are the positions of the invoices, each once.
spec fn are_positions(keys: [Int], mask: Int) -> Bool {
  keys.all_distinct(key => key & mask) and every invoice in 0..keys.size {
    any key in keys { key & mask == invoice }
  }
}

proof fn keys_stay_apart(keys: [Int], unsorted: [Int], mask: Int) {
  require is_permutation(keys, unsorted), every at, key in unsorted { key & mask == at }
  claim are_positions(keys, mask)
}

// There's a key for each turn, which gives the amount, and has the invoice in its masked bits.
inline fn order_from(
  keys: [Int],
  mask: Int,
  amount_of: pure fn(Int) -> Int,
  given: ProofOnly<List<Amount>>,
) -> Order {
  proved require are_positions(keys, mask), given.size == keys.size
  claim if every key in keys { given.get(key & mask) == amount_of(key) } { result.is_of(given) }

  (turn_of, amounts) = parallel.both_complete(
    () => turns_by_invoice(keys, mask),
    () => Sites(keys.size, :from(0), turn => amount_of(keys[turn])),
  )

  order = Order { turn_of, amounts }
  prove every turn, key in keys { order.is_taken(turn, keys.size) } by {
    prove order.turn_of.number(key & mask) == turn
  }

  order
}

fn turns_by_invoice(keys: [Int], mask: Int) -> Packed {
  proved require are_positions(keys, mask)
  claim every turn, key in keys {
    0 <= key & mask < keys.size and result.number(key & mask) == turn
  }

  claim every invoice in 0..keys.size {
    keys.get(result.number(invoice)) is some(key) and key & mask == invoice
  }

  var turns = Packed.zeros(keys.size, keys.size)
  for turn, key in keys {
    if keys.get(turn + 32) is some(later) { turns.prefetch(later & mask) }
    turns.set(key & mask, turn)
  }

  turns
}

// Splits a long list around the middle of a sample, so that two cores can sort it.
fn sort_in_halves(edit keys: [Int], shortest: Int = 100_000) {
  claim is_permutation(keys, old keys)

  if keys.size < shortest { return numbers.sort_ints(edit keys) }

  middle = List.filled_by(255, at => keys[at * keys.size / 255]).sorted()[127]
  var below = 0
  for at in 0..keys.size {
    key = keys[at]
    (keys[at], keys[below]) = (keys[below], key)
    below += Int(key < middle)
  }

  parallel.parts(edit keys, [0, below, keys.size], (_, edit half) => {
    invariant is_permutation(keys, old keys)

    numbers.sort_ints(edit half)
  })
}
