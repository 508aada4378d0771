import ./plain { Small }

fn rooms(pattern: Pattern, amounts: [Amount], misstatement: Cents) -> List<Int> {
  var all = List.filled(amounts.size, 0)
  for site in sites(pattern, plain.ledger_of(amounts), misstatement) {
    all[site.invoice] = site.room
  }

  all
}

test "each pattern puts its errors where it says" {
  amounts: List<Amount> = [100, 500, 20, 60, 280, 40]
  expect rooms(:few_large, amounts, 50) == [0, 500, 0, 0, 0, 0]
  expect rooms(:scattered, amounts, 50) == [100, 500, 20, 60, 280, 40]
  expect rooms(:cut_off, amounts, 50) == [0, 0, 0, 0, 280, 40]
  expect rooms(:padded, amounts, 50) == [25, 125, 5, 15, 70, 10]
  expect rooms(:under_radar, amounts, 50) == [0, 0, 20, 60, 0, 40]
  expect rooms(:many_small, amounts, 50) == [10, 50, 2, 6, 28, 4]
}

test "invoices of the same size are treated alike" {
  expect rooms(:few_large, [9, 1, 9, 9], 2) == [9, 0, 9, 9]
  expect rooms(:under_radar, [2, 9, 2, 2], 1) == [2, 0, 2, 2]
}

test "every pattern has room for any misstatement" (small: List<Small>, pattern: Pattern, n: u16) {
  book = plain.ledger_of(plain.amounts_of(small))
  misstatement = Int(n) % (book.total + 1)
  found = sites(pattern, book, misstatement)
  expect found.sum(site => site.room) >= min(2 * misstatement, book.total)
  for at, site in found {
    expect site.room <= book.amounts[site.invoice]
    expect site.rest == found[at + 1..].sum(later => later.room)
  }
}
