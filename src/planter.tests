import ./draws { Seed }
import ./ledger { Ledger }
import ./patterns { Pattern }
import ./plain { Small }

// Asks some number of times for the errors at every `step`th turn, and returns the error counts.
fn plant(
  sites: Sites,
  misstatement: Cents,
  seeds: [Seed; lanes.width],
  step: Int,
  times: Int,
  check: fn(Int, Row),
) -> Row {
  var planter = Planter(sites, misstatement), draws = Draws(seeds), turn = 0
  while not planter.is_done() {
    draws.advance()
    while turn <= planter.last_turn(draws) {
      for _ in 0..times {
        var found = [0; lanes.width]
        planter.each_error(edit draws, turn, Mask.of(_ => true), (lane, error) => {
          found[lane] += error
        })

        check(turn, found)
      }

      turn += step
    }

    planter.finish_block(edit draws)
  }

  planter.wrong_invoices()
}

// Asks for every `step`th invoice twice, as two plans would, and compares it with the plain errors.
fn check_lanes(book: Ledger, pattern: Pattern, misstatement: Cents, seed: Int, step: Int) {
  order = plain.planting_order(book)
  plain_sites = plain.sites(pattern, book, order, misstatement)
  sites = patterns.sites(pattern, book, patterns.planting_order(book), misstatement)
  seeds = plain.seeds_from(seed)
  expected = seeds.map(one => plain.plant(order, plain_sites, misstatement, one))

  counts = plant(sites, misstatement, seeds, step, 2, (turn, found) => {
    for lane, errors in expected { expect found[lane] == errors[order.invoice_at[turn]] }
  })

  for lane, errors in expected {
    expect counts[lane] == errors.count(error => error > 0)
    expect errors.sum() == misstatement
    for invoice, error in errors { expect 0 <= error <= book.amounts[invoice] }
  }
}

test "each lane plants the exact total" (small: List<Small>, pattern: Pattern, n: u16, seed: u32) {
  book = plain.ledger_of(plain.amounts_of(small))
  check_lanes(book, pattern, Int(n) % (book.total + 1), seed, 1)
}

test "each lane matches plain planting in a long ledger, for amounts of any size" {
  book = plain.ledger_of(plain.skewed_amounts(400, each(1000, 1 << 30, money.max_cents / 400), 1))
  check_lanes(book, each(Pattern.all), book.total / each(1, 3, 40), 2, each(1, 37))
}

test "an invoice's average error is its fair share, wherever it is in the ledger" {
  book = plain.ledger_of([400, 30, 70, 200, 50, 250])
  misstatement = each(100, 700)
  order = plain.planting_order(book)

  // Every invoice has all its room.
  sites = patterns.sites(:scattered, book, patterns.planting_order(book), book.total)
  var totals = [0; 6]
  batches = 8000.ceil_div(lanes.width)
  trials = F64(batches * lanes.width)
  for batch in 0..batches {
    _ = plant(sites, misstatement, plain.seeds_from(batch), 1, 1, (turn, found) => {
      totals[order.invoice_at[turn]] += found.sum()
    })
  }

  // An error's standard deviation is at most half its range, so this allows four standard errors.
  for invoice, amount in book.amounts {
    average = F64(totals[invoice]) / trials
    share = F64(amount * misstatement) / 1000.0
    expect (average - share).abs() < 2.0 * F64(min(amount, misstatement)) / trials.sqrt()
  }
}
