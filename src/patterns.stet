// The ways that a misstatement can be spread over a ledger. A pattern says which invoices can be
// wrong, and by how much. Each trial then picks among those at random.
part proofs/patterns

import sorted/numbers
import ./ledger { Ledger }
import ./money { Amount, Cents }
import ./ordering { Order }
import ./sites { Sites }

pub table Pattern | title: Str {
  few_large       | "few-large"
  scattered       | "scattered"
  cut_off         | "cut-off"
  padded          | "padded"
  under_radar     | "under-radar"
  many_small      | "many-small"
}

// Whether an error is as large as the report says, or else is the whole misstatement.
spec fn Pattern.describes(self, amount: Int, error: Int, misstatement: Int) -> Bool {
  is_large_enough = match self {
    :few_large | :scattered | :cut_off | :under_radar => error == amount
    :padded => 4 * error >= amount
    :many_small => true
  }

  error == misstatement or (error < misstatement and is_large_enough)
}

// Whether an invoice is so large that those under half its size could hold the whole misstatement.
// Errors in it would be easier to find than a cheat needs them to be.
spec fn is_needlessly_large(amount: Int, amounts: [Amount], misstatement: Int) -> Bool {
  amounts.sum(other => if 2 * other < amount { other } else { 0 }) >= misstatement
}

// The most that an invoice can be wrong by. That's never more than the whole misstatement. With
// more room than that, a huge invoice would draw most of the errors to itself, where every plan
// finds them.
inline fn full_room(amount: Amount, misstatement: Cents) -> Cents { min(amount, misstatement) }

// The room that a ledger has for a misstatement.
data Capacity {
  misstatement: Cents,
  total: Int,   // in all of its invoices
  wanted: Int,  // how much of that a pattern's sites should have
}

fn Capacity.new(book: Ledger, misstatement: Cents) -> Capacity {
  total = book.amounts.sum(amount => full_room(amount, misstatement))
  Capacity { misstatement, total, wanted: min(2 * misstatement, total) }
}

// Whether a pattern that takes invoices by size has enough room without the next. Invoices of one
// amount go in together, since it has no reason to prefer the earlier ones.
fn Capacity.is_enough(self, held: Int, last_amount: Int, next_amount: Amount) -> Bool {
  held >= @wanted and next_amount != last_amount
}

// An invoice's room if what's wanted is spread over all of them in proportion, rounded up to a
// cent.
inline fn Capacity.prorated_room(self, amount: Amount) -> Int {
  spec full = min(amount, @misstatement)
  claim if 0 <= @wanted <= @total { result <= full }
  claim if @total > 0 { (result - 1) * @total < full * @wanted <= result * @total }

  full_room(amount, @misstatement).mul_div(@wanted, @total, :ceiling) else panic("a room fits")
}

// Whether every invoice has a site with its prorated room.
spec fn Capacity.are_prorated(self, sites: Sites, order: Order) -> Bool {
  sites.size == order.amounts.size and every site, room in sites.rooms {
    full = min(order.amounts.rooms[site], @misstatement)
    sites.turn_at(site) == site and (room - 1) * @total < full * @wanted <= room * @total
  }
}

// Whether each site has its invoice's full room.
spec fn Capacity.are_full(self, sites: Sites, order: Order) -> Bool {
  every site, room in sites.rooms {
    order.amounts.rooms.get(sites.turn_at(site)) is some(amount)
      and room == min(amount, @misstatement)
  }
}

// Returns the pattern's sites in their turns. They have room for twice the misstatement, if the
// invoices that it may use have, so that trials differ in which of them are wrong.
pub fn sites(pattern: Pattern, book: Ledger, order: Order, misstatement: Cents) -> Sites {
  require misstatement <= book.total
  proved require order.is_of(book.amounts)
  claim order.has_room_for(result) and misstatement <= result.total
  claim every site, room in result.rooms {
    order.amounts.rooms.get(result.turn_at(site)) is some(amount)
      and pattern.describes(amount, room, misstatement)
  }

  // Errors are called slight just when none can be over a quarter of its invoice, though a room
  // may have been rounded up to a cent.
  claim if pattern == :many_small {
    if many_small_is_slight(book, misstatement) {
      every site, room in result.rooms {
        order.amounts.rooms.get(result.turn_at(site)) is some(amount) and 4 * (room - 1) < amount
      }
    } else {
      any site, room in result.rooms {
        order.amounts.rooms.get(result.turn_at(site)) is some(amount) and 4 * room > amount
      }
    }
  }

  claim if pattern == :under_radar {
    every site in 0..result.size {
      order.amounts.rooms.get(result.turn_at(site)) is some(amount)
        and not is_needlessly_large(amount, book.amounts, misstatement)
    }
  }

  if misstatement == 0 { return Sites(0, :from(0), _ => 1) }

  capacity = Capacity(book, misstatement)
  found = match pattern {
    :few_large => capacity.largest(order)
    :scattered => capacity.in_full(order, 0, order.amounts.size)
    :cut_off => capacity.last_in_ledger(book, order)
    :padded => capacity.quarters(order)
    :under_radar => capacity.smallest(order)
    :many_small => capacity.prorated(order)
  }

  prove every amount in order.amounts.rooms {
    is_needlessly_large(amount, order.amounts.rooms, misstatement)
      == is_needlessly_large(amount, book.amounts, misstatement)
  } by {
    ordering.sums_agree(order, book.amounts, other => if 2 * other < amount { other } else { 0 })
  }

  proof if pattern == :many_small {
    prorated_rooms_round_up(capacity, order, book.amounts, found)
  }

  if found.total < misstatement { panic("the sites have room for the whole misstatement") }
  found
}

// Whether none of `many-small`'s rooms is over a quarter of its invoice, before it's rounded.
pub fn many_small_is_slight(book: Ledger, misstatement: Cents) -> Bool {
  capacity = Capacity(book, misstatement)
  book.amounts.all(amount => {
    4 * i128(full_room(amount, misstatement)) * capacity.wanted <= i128(amount) * capacity.total
  })
}

// Gives the invoices in a range of turns their full room.
fn Capacity.in_full(self, order: Order, first: Int, end: Int) -> Sites {
  require 0 <= first, end <= order.amounts.size
  claim @are_full(result, order)

  Sites(
    end - first,
    :from(first),
    site => full_room(order.amounts.room(first + site), @misstatement),
  )
}

// Takes invoices from the largest down, until they have enough room.
fn Capacity.largest(self, order: Order) -> Sites {
  claim @are_full(result, order)

  var end = 0, held = 0, last_amount = 0
  while end < order.amounts.size {
    amount = order.amounts.room(end)
    if @is_enough(held, last_amount, amount) { break }
    held += full_room(amount, @misstatement)
    (end, last_amount) = (end + 1, amount)
  }

  @in_full(order, 0, end)
}

// Takes invoices from the smallest up. They're needed until they hold the misstatement. It stops
// when they have enough room, or when the next is more than twice the largest that was needed.
fn Capacity.smallest(self, order: Order) -> Sites {
  claim @are_full(result, order)
  claim every site in 0..result.size {
    order.amounts.rooms.get(result.turn_at(site)) is some(amount)
      and not is_needlessly_large(amount, order.amounts.rooms, @misstatement)
  }

  var first = order.amounts.size, held = 0, last_amount = 0, largest_needed = 0
  while first > 0 {
    invariant if held < @misstatement { held == order.amounts.rooms[first..].sum() }
    invariant every turn, amount in order.amounts.rooms {
      if turn >= first or amount <= 2 * largest_needed {
        not is_needlessly_large(amount, order.amounts.rooms, @misstatement)
      }
    }

    amount = order.amounts.room(first - 1)
    if held < @misstatement { largest_needed = amount }
    if @is_enough(held, last_amount, amount) or amount > 2 * largest_needed { break }
    held += full_room(amount, @misstatement)
    (first, last_amount) = (first - 1, amount)
  }

  @in_full(order, first, order.amounts.size)
}

// Takes invoices from the ledger's end back, until they have as much room as is wanted.
fn Capacity.last_in_ledger(self, book: Ledger, order: Order) -> Sites {
  proved require order.is_of(book.amounts)
  claim @are_full(result, order)

  var turns = List<Int>(), held = 0
  for invoice, amount in reverse book.amounts {
    invariant every turn in turns { 0 <= turn < order.amounts.size }

    if held >= @wanted { break }
    turns.push(order.turn_of.get(invoice))
    held += full_room(amount, @misstatement)
  }

  numbers.sort_ints(edit turns)
  Sites(turns.size, :only(turns), site => full_room(order.amounts.room(turns[site]), @misstatement))
}

// Gives every invoice its prorated room.
fn Capacity.prorated(self, order: Order) -> Sites {
  require 0 <= @wanted <= @total
  claim order.has_room_for(result) and every room in result.rooms { room <= @misstatement }
  claim @are_prorated(result, order)

  Sites(order.amounts.size, :from(0), turn => @prorated_room(order.amounts.room(turn)))
}

// Gives every invoice room for a quarter of it, or its prorated room if that's more.
fn Capacity.quarters(self, order: Order) -> Sites {
  require 0 <= @wanted <= @total
  claim every site, room in result.rooms {
    order.amounts.rooms.get(result.turn_at(site)) is some(amount)
      and room <= amount
      and Pattern.padded.describes(amount, room, @misstatement)
  }

  Sites(order.amounts.size, :from(0), turn => {
    amount = order.amounts.room(turn)
    max(full_room(amount.ceil_div(4), @misstatement), @prorated_room(amount))
  })
}
