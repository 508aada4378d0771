import random
import ./money
import ./plain { Small }
import ./sample

fn selected_by(lane: Int, found: [Stop]) -> List<Int> {
  found.filter(stop => (stop.lanes >> lane) & 1 == 1).map(stop => Int(stop.invoice))
}

fn random_starts(edit rng: random.Rng, interval: Int) -> Row {
  var starts = [0; lanes.width]
  for edit start in starts { start = rng.below(interval) }
  starts
}

test "each lane matches counting off every cent" (small: List<Small>, interval: Small, seed: u32) {
  amounts = plain.amounts_of(small)
  var rng = random.new(seed)
  starts = random_starts(edit rng, interval)
  found = stops(amounts, interval, starts)
  for lane, start in starts {
    expect selected_by(lane, found) == plain.walk(amounts, interval, start)
  }
}

test "each lane matches the real draw, for amounts of any size" {
  largest = each(1000, 1 << 33, money.max_cents / 300)
  interval = each(1, largest / 3, largest * 20, money.max_cents)
  var rng = random.new(largest)
  amounts = List.filled_by(300, _ => Amount(rng.between(1, largest)))
  starts = random_starts(edit rng, interval)
  found = stops(amounts, interval, starts)
  for lane, start in starts {
    expect selected_by(lane, found) == sample.draw(amounts, interval, start)
  }
}
