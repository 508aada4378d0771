import random
import ./draws { Seed }
import ./inputs { Small }
import ./ledger { Ledger }
import ./ordering
import ./patterns { Pattern }
import ./plain

fn errors_at(edit planter: Planter, edit draws: Draws, turn: Int) -> Row {
  var found = [0; lanes.width], cursor = 0
  site = planter.sites.find(turn, edit cursor) else return found
  var suspects = planter.suspects(edit draws, site, Mask.of(_ => true))
  while suspects.pop() is some(lane) { found[lane] = planter.error(draws, site, lane) }
  found
}

// Asks some number of times for the errors at every `step`th turn, and returns the error counts.
fn plant(
  take planter: Planter,
  seeds: [Seed; lanes.width],
  step: Int,
  times: Int,
  check: fn(Int, Row),
) -> Row {
  var draws = Draws(seeds), turn = 0
  while not planter.is_done() {
    draws.advance()
    planter.start_block(draws)
    while turn <= planter.last_turn(draws) {
      for _ in 0..times { check(turn, errors_at(edit planter, edit draws, turn)) }
      turn += step
    }

    planter.finish_block(edit draws)
    expect planter.is_on_course()
  }

  planter.wrong_invoices()
}

// Asks for every `step`th invoice twice, as two plans would, and compares it with the plain errors.
// With less caution, stretches are tried even where their guesses will often be wrong.
fn check_lanes(
  book: Ledger,
  pattern: Pattern,
  misstatement: Cents,
  seed: Int,
  step: Int,
  caution: F32 = 1.0,
) {
  order = plain.planting_order(book)
  plain_sites = plain.sites(pattern, book, order, misstatement)
  sites = patterns.sites(pattern, book, ordering.planting_order(book), misstatement)
  seeds = inputs.seeds_from(seed)
  expected = seeds.map(one => plain.plant(order, plain_sites, misstatement, one))

  var planter = Planter(sites, misstatement)
  planter.drift *= caution
  counts = plant(planter, seeds, step, 2, (turn, found) => {
    for lane, errors in expected { expect found[lane] == errors[order.invoice_at[turn]] }
  })

  for lane, errors in expected {
    expect counts[lane] == errors.count(error => error > 0)
    expect errors.sum() == misstatement
    for invoice, error in errors { expect 0 <= error <= book.amounts[invoice] }
  }
}

test "each lane plants the exact total" (small: List<Small>, pattern: Pattern, n: u16, seed: u32) {
  book = inputs.ledger_of(inputs.amounts_of(small))
  check_lanes(book, pattern, Int(n) % (book.total + 1), seed, 1)
}

test "each lane matches plain planting in a long ledger, for amounts of any size" {
  book = inputs.ledger_of(inputs.skewed_amounts(400, each(1000, 1 << 30, money.max_cents / 400), 1))
  check_lanes(book, each(Pattern.all), book.total / each(1, 3, 40), 2, each(1, 37))
}

test "stretches of any size plant the same errors, however often they guess wrongly" {
  set_time_limit(120s)
  book = inputs.ledger_of(inputs.skewed_amounts(330, each(3, 2000, 400_000), 1))
  pattern = each(Pattern.scattered, :many_small)
  check_lanes(book, pattern, book.total / each(2, 30, 600), 2, 5, each(0.0, 0.0002, 0.005))
}

test "stretches match plain planting in generated ledgers" (
  seed: u32,
  pattern: Pattern,
  sizes: [u8; 4],
) {
  var rng = random.new(seed)
  (least, spread) = (1 << (sizes[0] % 34), 1 << (sizes[1] % 22))
  book = inputs.ledger_of(List.filled_by(200, _ => Amount(least + rng.below(spread))))
  misstatement = rng.between(0, book.total >> (sizes[2] % 12))
  check_lanes(book, pattern, misstatement, seed, 7, [F32(0), 0.0001, 0.003][sizes[3] % 3])
}

fn any_seeds() -> ProofOnly<Seeds> { proof_only([Seed { older: 0, newer: 0 }; lanes.width]) }

// Compares each lane's count and remainder with the plain ones, after the first half of the sites.
fn check_half_way(rooms: [Amount], misstatement: Cents, before_block: fn(edit Planter)) {
  var plain_sites = List<plain.Site>(), rest: Int = rooms.sum()
  for turn, room in rooms[..rooms.size / 2] {
    rest -= room
    plain_sites.push(plain.Site { turn, room, rest })
  }

  (sites, seeds) = (Sites(rooms.size, :from(0), site => rooms[site]), inputs.seeds_from(3))
  var planter = Planter(sites, misstatement), draws = Draws(seeds)
  planter.drift = 0.0
  while planter.done < plain_sites.size {
    draws.advance()
    before_block(edit planter)
    planter.finish_block(edit draws)
  }

  expect planter.is_in_stretch
  planter.empty_gauge(proof_only(draws.seeds))
  order = plain.Order { invoice_at: plain_sites.map(site => Int(site.turn)) }
  for lane, seed in seeds {
    errors = plain.plant(order, plain_sites, misstatement, seed)
    expect planter.left[lane] == misstatement - errors.sum()
    expect planter.error_counts[lane] == errors.count(error => error > 0)
  }
}

test "a lane that has less left than a site's room is still planted fairly" {
  check_half_way(List.filled(4096, Amount(1000)), each(1, 300, 1500), (edit _) => {})
}

test "a lane that plants more than 32 bits can hold is still planted fairly" {
  check_half_way(List.filled(4096, Amount(30_000_000)), 80_000_000_000, (edit _) => {})
}

test "a lane whose sums overflow, with more errors than was likely, is still planted fairly" {
  gap = each(4, 500)
  rooms = List.filled_by(4096, site => Amount(10_000_000 - gap * site))
  check_half_way(rooms, rooms.sum() / 2, (edit planter) => {
    planter.set_gauge(rooms[planter.done], any_seeds())
    planter.gauge.terms.likely_count = 1
  })
}

test "a lane can count more errors than 16 bits can hold" {
  set_time_limit(120s)
  sites = Sites(1 << 21, :from(0), _ => 1)
  misstatement = sites.total * 3 / 4
  var planter = Planter(sites, misstatement), draws = Draws(inputs.seeds_from(4))
  while planter.done < 100_000 {
    draws.advance()
    planter.finish_block(edit draws)
  }

  planter.empty_gauge(proof_only(draws.seeds))
  for lane, count in planter.error_counts { expect count == misstatement - planter.left[lane] }
}

// In a long ledger the floor and the ceiling are as close as they get.
test "a first draw that's within a hair of the line falls on the right side" (n: u32, lows: u16) {
  (size, room) = (1 << 20, 1 + Int(n) % 5000)
  sites = Sites(size, :from(0), _ => room)
  misstatement = sites.total / (2 + Int(lows) % 300) + room
  line = Int(i128(misstatement) * (1 << 32) / sites.total)
  var seeds = inputs.seeds_from(n)
  for lane, edit seed in seeds {
    bits = line + (lane % 64 - 32) * (if lane < 64 { 1 } else { 5000 })
    seed.older = (u64(bits) << 32) -% seed.newer
  }

  var planter = Planter(sites, misstatement), draws = Draws(seeds)
  draws.advance()
  found = errors_at(edit planter, edit draws, 0)
  expect planter.is_in_stretch

  first = [plain.Site { turn: 0, room, rest: sites.total - room }]
  for lane, seed in seeds {
    expect found[lane] == plain.plant(plain.Order { invoice_at: [0] }, first, misstatement, seed)[0]
  }
}

test "an invoice's average error is its fair share, wherever it is in the ledger" {
  book = inputs.ledger_of([400, 30, 70, 200, 50, 250])
  misstatement = each(100, 700)
  order = plain.planting_order(book)

  // Every invoice has all its room.
  sites = patterns.sites(:scattered, book, ordering.planting_order(book), book.total)
  var totals = [0; 6]
  batches = 8000.ceil_div(lanes.width)
  trials = F64(batches * lanes.width)
  for batch in 0..batches {
    _ = plant(Planter(sites, misstatement), inputs.seeds_from(batch), 1, 1, (turn, found) => {
      totals[order.invoice_at[turn]] += found.sum()
    })
  }

  // An error's standard deviation is at most half its range, so this allows four standard errors.
  for invoice, amount in book.amounts {
    average = F64(totals[invoice]) / trials
    share = F64(amount * misstatement) / 1000.0
    expect (average - share).abs() < 2.0 * F64(min(amount, misstatement)) / trials.sqrt()
  }
}

test "a lane that's a cent off course is noticed, however far it has got" {
  sites = Sites(4096, :from(0), _ => 1000)
  var planter = Planter(sites, 300_000), draws = Draws(inputs.seeds_from(5))
  planter.drift = 0.0
  for _ in 0..each(0, 3, 64) {
    draws.advance()
    planter.finish_block(edit draws)
  }

  (lane, left) = (each(0, 127), each(-1, planter.whole + 1))
  planter.left[lane] = planter.gauge.spent[lane] + left
  expect not planter.is_on_course()
}
