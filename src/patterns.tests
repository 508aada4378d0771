import ./inputs { Small }
import ./ordering
import ./plain { Site }

fn listed(found: Sites) -> List<Site> {
  var list = List<Site>(), rest: Int = found.total
  for site in 0..found.size {
    room = found.room(site)
    rest -= room
    list.push(Site { turn: found.turn(site), room, rest })
  }

  list
}

fn check_against_plain(book: Ledger, pattern: Pattern, misstatement: Cents) {
  (order, plain_order) = (ordering.planting_order(book), plain.planting_order(book))
  for turn, invoice in plain_order.invoice_at {
    expect order.turn_of.get(invoice) == turn
    expect order.amounts.room(turn) == book.amounts[invoice]
  }

  expect listed(sites(pattern, book, order, misstatement))
    == plain.sites(pattern, book, plain_order, misstatement)
}

test "each pattern's sites match the plain model's" (small: List<Small>, pattern: Pattern, n: u16) {
  book = inputs.ledger_of(inputs.amounts_of(small))
  check_against_plain(book, pattern, Int(n) % (book.total + 1))
}

test "the sites match the plain model's in a long ledger, for amounts of any size" {
  largest = each(3, 1000, 1 << 30, money.max_cents / 300)
  book = inputs.ledger_of(inputs.skewed_amounts(300, largest, 1))
  check_against_plain(book, each(Pattern.all), book.total / each(1, 3, 200))
}

fn rooms(pattern: Pattern, amounts: [Amount], misstatement: Cents) -> List<Int> {
  var all = List.filled(amounts.size, 0)
  book = inputs.ledger_of(amounts)
  order = plain.planting_order(book)
  for site in listed(sites(pattern, book, ordering.planting_order(book), misstatement)) {
    all[order.invoice_at[site.turn]] = site.room
  }

  all
}

test "each pattern puts its errors where it says" {
  amounts: List<Amount> = [100, 80, 20, 60, 100, 100, 100, 100, 100, 100, 100, 40]
  expect rooms(:few_large, amounts, 100) == [100, 0, 0, 0, 100, 100, 100, 100, 100, 100, 100, 0]
  expect rooms(:scattered, amounts, 100) == [100, 80, 20, 60, 100, 100, 100, 100, 100, 100, 100, 40]
  expect rooms(:cut_off, amounts, 100) == [0, 0, 0, 0, 0, 0, 0, 0, 0, 100, 100, 40]
  expect rooms(:padded, amounts, 100) == [25, 20, 5, 15, 25, 25, 25, 25, 25, 25, 25, 10]
  expect rooms(:under_radar, amounts, 100) == [0, 80, 20, 60, 0, 0, 0, 0, 0, 0, 0, 40]
  expect rooms(:many_small, amounts, 100) == [20, 16, 4, 12, 20, 20, 20, 20, 20, 20, 20, 8]
}

test "invoices of the same size are treated alike" {
  expect rooms(:few_large, [9, 1, 9, 9], 9) == [9, 0, 9, 9]
  expect rooms(:under_radar, [2, 9, 2, 2], 2) == [2, 0, 2, 2]
}

test "a huge invoice doesn't crowd out the others" {
  expect rooms(:scattered, [100, 100, 100, 29_700], 200) == [100, 100, 100, 200]
  expect rooms(:under_radar, [100, 100, 100, 29_700], 200) == [100, 100, 100, 0]
  expect rooms(:few_large, [100, 500, 300, 29_700], 200) == [0, 200, 0, 200]
  expect rooms(:padded, [400, 600, 401, 29_700], 200) == [100, 150, 101, 200]
}

test "under-radar goes up to twice what it needs, and uses a huge invoice only if it has to" {
  expect rooms(:under_radar, [201, 100, 200, 100, 200, 100], 300) == [0, 100, 200, 100, 200, 100]
  expect rooms(:under_radar, [201, 100, 100, 100], 300) == [0, 100, 100, 100]
  expect rooms(:under_radar, [29_700, 100, 100, 100], 301) == [301, 100, 100, 100]
}

test "under-radar leaves alone what's over twice the largest invoice that it needs" (
  first: Small,
  others: List<Small>,
  n: u16,
) {
  amounts = inputs.amounts_of([first] + others)
  misstatement = 1 + Int(n) % amounts.sum()
  for invoice, room in rooms(:under_radar, amounts, misstatement) {
    under_half = amounts.filter(amount => 2 * amount < amounts[invoice])
    if under_half.sum() >= misstatement { expect room == 0 }
  }
}

test "every pattern has room for any misstatement" (small: List<Small>, pattern: Pattern, n: u16) {
  book = inputs.ledger_of(inputs.amounts_of(small))
  misstatement = Int(n) % (book.total + 1)
  order = plain.planting_order(book)
  found = listed(sites(pattern, book, ordering.planting_order(book), misstatement))
  room = found.sum(site => site.room)
  expect room >= misstatement
  needed = plain.largest_needed(book.amounts, misstatement)
  usable = book.amounts.filter(amount => pattern != :under_radar or amount <= 2 * needed)
  expect room >= min(2 * misstatement, usable.sum(amount => min(amount, misstatement)))
  for at, site in found {
    expect site.room <= book.amounts[order.invoice_at[site.turn]]
    expect site.rest == found[at + 1..].sum(later => later.room)
  }
}
