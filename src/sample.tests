import ./inputs { Small }
import ./plain

test "a landing on an invoice's first or last cent selects that invoice" {
  expect draw([10, 10, 10, 10], 20, 9) == [0, 2]
  expect draw([10, 10, 10, 10], 20, 10) == [1, 3]
}

test "an invoice with several landings is listed once, and the walk keeps its step" {
  expect draw([3, 35, 1, 1, 5], 10, 9) == [1, 3]
}

test "a walk may miss a ledger that's shorter than its interval" {
  expect draw([3, 4], 100, 7) == []
  expect draw([], 100, 0) == []
}

test "a draw matches counting off every cent" (small: List<Small>, interval: Small) {
  amounts = inputs.amounts_of(small)
  for start in 0..interval {
    expect draw(amounts, interval, start) == plain.walk(amounts, interval, start)
  }
}
