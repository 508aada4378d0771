import random
import ./inputs { Small }
import ./money
import ./plain
import ./sample

// Returns the invoices that each lane selects, and checks that a tally counts them.
fn selections(amounts: [Amount], interval: Amount, starts: Row) -> List<List<Int>> {
  var selected = List.filled(lanes.width, List<Int>()), sizes = Tally.new()
  walk = Walk(interval, starts)
  route = Route(amounts, Milestones(amounts))
  var position = Position.start(walk, route)
  while position.advance(walk, route) is some(stop) {
    sizes.add(stop.run, 1)
    var landed = walk.lanes_in(stop.run)
    while landed.pop() is some(lane) { selected[lane].push(stop.invoice) }
  }

  for lane, size in sizes.totals(walk) { expect size == selected[lane].size }
  selected
}

fn random_starts(edit rng: random.Rng, interval: Int) -> Row {
  var starts = [0; lanes.width]
  for edit start in starts { start = rng.below(interval) }
  starts
}

test "each lane matches counting off every cent" (small: List<Small>, interval: Small, seed: u32) {
  amounts = inputs.amounts_of(small)
  var rng = random.new(seed)
  starts = random_starts(edit rng, interval)
  found = selections(amounts, interval, starts)
  for lane, start in starts { expect found[lane] == plain.walk(amounts, interval, start) }
}

test "each lane matches the real draw, for amounts of any size" {
  largest = each(1000, 1 << 33, money.max_cents / 300)
  interval = each(1, largest / 3, largest * 20, money.max_cents)
  var rng = random.new(largest)
  amounts = List.filled_by(300, _ => Amount(rng.between(1, largest)))
  starts = random_starts(edit rng, interval)
  found = selections(amounts, interval, starts)
  for lane, start in starts { expect found[lane] == sample.draw(amounts, interval, start) }
}

test "lanes that start close together skip the invoices between their landings" {
  amounts = inputs.skewed_amounts(700, 1000, 1)
  (interval, lowest) = (20_000, each(0, 9000, 19_500))
  var rng = random.new(lowest)
  var starts = random_starts(edit rng, 500)
  for edit start in starts { start += lowest }
  found = selections(amounts, interval, starts)
  for lane, start in starts { expect found[lane] == sample.draw(amounts, interval, start) }
}
