// Walks the ledger from a different starting point in each lane.
import masks
import cpu/simd512
import ./lanes { Row }
import ./money { Amount }

// An invoice that was selected, with a bit for each lane that selected it.
pub data Stop { invoice: Size, lanes: u16 }

// Each lane selects what `sample.draw` would from its start. The lanes share the running total, so
// an invoice that none of them lands in costs one comparison.
pub simd fn stops(amounts: [Amount], interval: Amount, starts: Row) -> List<Stop> {
  require every start in starts { 0 <= start < interval }

  simd512.enable()
  var found = List<Stop>(), landings = starts, soonest = lanes.least(starts), total = 0
  for invoice, amount in amounts {
    total += amount
    if total <= soonest { continue }

    found.push(Stop { invoice, lanes: masks.bitmask_x16(lane => landings[lane] < total) })

    // Every lane lands in an invoice once for each whole interval in it, and some land once more.
    whole_intervals = if amount < interval { 0 } else { amount - amount % interval }
    for lane in 0..lanes.width {
      landing = landings[lane] + whole_intervals
      landings[lane] = if landing < total { landing + interval } else { landing }
    }

    soonest = lanes.least(landings)
  }

  found
}
