// The ways that a misstatement can be spread over a ledger. A pattern says which invoices can be
// wrong, and by how much. Each trial then picks among those at random.
part proofs/patterns

import sorted/numbers
import ./ledger { Ledger }
import ./money { Amount, Cents }
import ./ordering { Order }
import ./sites { Sites }

pub table Pattern | title: Str {
  few_large       | "few-large"
  scattered       | "scattered"
  cut_off         | "cut-off"
  padded          | "padded"
  under_radar     | "under-radar"
  many_small      | "many-small"
}

// Whether an error is as large as the report says, or else is the whole misstatement.
spec fn Pattern.describes(self, amount: Int, error: Int, misstatement: Int) -> Bool {
  is_large_enough = match self {
    :few_large | :scattered | :cut_off | :under_radar => error == amount
    :padded => 4 * error >= amount
    :many_small => true
  }

  error == misstatement or (error < misstatement and is_large_enough)
}

// Whether an invoice is so large that those under half its size could hold the whole misstatement.
// Errors in it would be easier to find than a cheat needs them to be.
spec fn is_needlessly_large(amount: Int, amounts: [Amount], misstatement: Int) -> Bool {
  amounts.sum(other => if 2 * other < amount { other } else { 0 }) >= misstatement
}

// The most that each invoice can be wrong by, at its turn. That's never more than the whole
// misstatement. With more room than that, a huge invoice would draw most of the errors to itself,
// where every plan finds them.
data Limits { amounts: read Sites, misstatement: Amount }

inline fn Limits.at(self, turn: Int) -> Amount { min(@amounts.room(turn), @misstatement) }

// Whether each site has all the room that its invoice's limit allows.
spec fn Limits.are_whole(self, sites: Sites) -> Bool {
  every site, room in sites.rooms {
    @amounts.rooms.get(sites.turn_at(site)) is some(amount) and room == min(amount, @misstatement)
  }
}

// Whether every invoice has a site with the same share of its limit, rounded up to a cent.
spec fn Limits.are_shares(self, sites: Sites, wanted: Int, total: Int) -> Bool {
  sites.size == @amounts.size and every site, room in sites.rooms {
    sites.turn_at(site) == site
      and (room - 1) * total < min(@amounts.rooms[site], @misstatement) * wanted <= room * total
  }
}

// Returns how much room a pattern wants, and how much the invoices' limits allow in all.
fn room_for(book: Ledger, misstatement: Cents) -> (Int, Int) {
  total = book.amounts.sum(amount => min(amount, misstatement))
  (min(2 * misstatement, total), total)
}

// Returns the pattern's sites in their turns. They have room for twice the misstatement, if the
// invoices that it may use have, so that trials differ in which of them are wrong.
pub fn sites(pattern: Pattern, book: Ledger, order: Order, misstatement: Cents) -> Sites {
  require misstatement <= book.total
  proved require order.is_of(book.amounts)
  claim order.has_room_for(result) and misstatement <= result.total
  claim every site, room in result.rooms {
    order.amounts.rooms.get(result.turn_at(site)) is some(amount)
      and pattern.describes(amount, room, misstatement)
  }

  // Errors are called slight just when none can be over a quarter of its invoice, though a room
  // may have been rounded up to a cent.
  claim if pattern == :many_small {
    if many_small_is_slight(book, misstatement) {
      every site, room in result.rooms {
        order.amounts.rooms.get(result.turn_at(site)) is some(amount) and 4 * (room - 1) < amount
      }
    } else {
      any site, room in result.rooms {
        order.amounts.rooms.get(result.turn_at(site)) is some(amount) and 4 * room > amount
      }
    }
  }

  claim if pattern == :under_radar {
    every site in 0..result.size {
      order.amounts.rooms.get(result.turn_at(site)) is some(amount)
        and not is_needlessly_large(amount, book.amounts, misstatement)
    }
  }

  if misstatement == 0 { return Sites(0, :from(0), _ => 1) }

  limits = Limits { amounts: order.amounts, misstatement }
  size = book.amounts.size
  (wanted, total) = room_for(book, misstatement)
  found = match pattern {
    :few_large => limits.whole(0, limits.count_for(wanted, rank => rank))
    :scattered => limits.whole(0, size)
    :cut_off => limits.last_in_ledger(book, order, wanted)
    :padded => limits.quarters(wanted, total)
    :under_radar => limits.smallest(wanted)
    :many_small => limits.shares(wanted, total)
  }

  prove every amount in order.amounts.rooms {
    is_needlessly_large(amount, order.amounts.rooms, misstatement)
      == is_needlessly_large(amount, book.amounts, misstatement)
  } by {
    ordering.sums_agree(order, book.amounts, other => if 2 * other < amount { other } else { 0 })
  }

  proof if pattern == :many_small {
    shares_round_up(order, book.amounts, found, misstatement, wanted, total)
  }

  if found.total < misstatement { panic("the sites have room for the whole misstatement") }
  found
}

// Counts invoices from the lowest rank up, until they have as much room as is wanted. Invoices of
// one amount go in together, since the pattern has no reason to prefer the earlier ones.
fn Limits.count_for(self, wanted: Int, turn_at: fn(Int) -> Int) -> Int {
  var total = 0, last_amount = 0
  for rank in 0..@amounts.size {
    amount = @amounts.room(turn_at(rank))
    if total >= wanted and amount != last_amount { return rank }
    total += @at(turn_at(rank))
    last_amount = amount
  }

  @amounts.size
}

// Keeps all the room of the invoices in a range of turns.
fn Limits.whole(self, first: Int, end: Int) -> Sites {
  require 0 <= first, end <= @amounts.size
  claim @are_whole(result)

  Sites(end - first, :from(first), site => @at(first + site))
}

// Keeps the room of the smallest invoices, until there's as much as is wanted or the next is more
// than twice the largest that's needed.
fn Limits.smallest(self, wanted: Int) -> Sites {
  claim @are_whole(result)
  claim every site in 0..result.size {
    @amounts.rooms.get(result.turn_at(site)) is some(amount)
      and not is_needlessly_large(amount, @amounts.rooms, @misstatement)
  }

  (size, ceiling) = (@amounts.size, 2 * @largest_needed())
  var first = size - @count_for(wanted, rank => size - 1 - rank)
  while @amounts.room(first) > ceiling { first += 1 }

  @whole(first, size)
}

// Counts up from the smallest invoice until they hold the misstatement, and returns the last
// amount.
fn Limits.largest_needed(self) -> Amount {
  claim every amount in @amounts.rooms {
    if amount <= 2 * result {
      not is_needlessly_large(amount, @amounts.rooms, @misstatement)
    }
  }

  var held = 0
  for turn in reverse 0..@amounts.size {
    invariant held == @amounts.rooms[turn..].sum() and held < @misstatement

    amount = @amounts.room(turn)
    held += amount
    if held >= @misstatement { return amount }
  }

  panic("the ledger holds the misstatement")
}

// Keeps the room of invoices from the ledger's end back, until there's as much as is wanted.
fn Limits.last_in_ledger(self, book: Ledger, order: Order, wanted: Int) -> Sites {
  proved require order.is_of(book.amounts), order.amounts.size == @amounts.size
  claim @are_whole(result)

  var turns = List<Int>(), total = 0
  for invoice, amount in reverse book.amounts {
    invariant every turn in turns { 0 <= turn < @amounts.size }

    if total >= wanted { break }
    turns.push(order.turn_of.get(invoice))
    total += min(amount, @misstatement)
  }

  numbers.sort_ints(edit turns)
  Sites(turns.size, :only(turns), site => @at(turns[site]))
}

// Keeps the same share of every invoice's room, rounded up to a cent.
fn Limits.shares(self, wanted: Int, total: Int) -> Sites {
  require 0 <= wanted <= total
  claim ordering.fit(result, @amounts) and every room in result.rooms { room <= @misstatement }
  claim @are_shares(result, wanted, total)

  Sites(@amounts.size, :from(0), turn => share_of(@at(turn), wanted, total))
}

// Whether no such share is over a quarter of its invoice, before it's rounded.
pub fn many_small_is_slight(book: Ledger, misstatement: Cents) -> Bool {
  (wanted, total) = room_for(book, misstatement)
  book.amounts.all(amount => 4 * i128(min(amount, misstatement)) * wanted <= i128(amount) * total)
}

// Keeps a quarter of each invoice as far as its limit allows, or its share if that's more.
fn Limits.quarters(self, wanted: Int, total: Int) -> Sites {
  require 0 <= wanted <= total
  claim every site, room in result.rooms {
    @amounts.rooms.get(result.turn_at(site)) is some(amount)
      and room <= amount
      and Pattern.padded.describes(amount, room, @misstatement)
  }

  Sites(@amounts.size, :from(0), turn => {
    quarter = min(@amounts.room(turn).ceil_div(4), @misstatement)
    max(quarter, share_of(@at(turn), wanted, total))
  })
}

inline fn share_of(room: Amount, wanted: Int, total: Int) -> Int {
  claim if 0 <= wanted <= total { result <= room }
  claim if total > 0 { (result - 1) * total < room * wanted <= result * total }

  room.mul_div(wanted, total, :ceiling) else panic("a share fits")
}
