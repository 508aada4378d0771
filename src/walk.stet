// Walks the ledger from a different starting point in each lane.
//
// The lanes land in the order of their starts, and then again in that order, an interval later. So
// the lanes that land in an invoice are always a run of that queue.
import cpu/simd512
import ./lanes { Mask, Row }
import ./money { Amount }

// An invoice, and the running total before it.
data Milestone { invoice: Int, total: Int }

// One for the invoice that holds every so-many-thousandth cent, so that a walk can skip ahead.
pub type Milestones { total: Int, list: List<Milestone>, gap_bits: Int }

pub data Route { amounts: [Amount], milestones: Milestones }

pub fn Milestones.new(amounts: [Amount]) -> Milestones {
  // On average, there are 16 to 32 invoices from one milestone to the next.
  total: Int = amounts.sum()
  gap_bits = u64(total / (amounts.size / 16 + 1)).bit_width()
  var list = List<Milestone>(), before = 0
  for invoice, amount in amounts {
    while list.size << gap_bits < before + amount {
      list.push(Milestone { invoice, total: before })
    }

    before += amount
  }

  Milestones { total, list, gap_bits }
}

// Starts to load what a walk will need for its next two laps.
inline fn Route.prefetch(self, landing: Int, interval: Amount) {
  @milestones.list.prefetch((landing + 2 * interval) >> @milestones.gap_bits)
  next = @milestones.list.get((landing + interval) >> @milestones.gap_bits) else return
  for line in 0..6 { @amounts.prefetch(next.invoice + 8 * line) }
}

// Some lanes that are next to each other in a walk's queue.
pub data Run { first: u8, count: u8 }

// The queue is held twice over, so that a run never has to wrap around.
pub type Walk {
  interval: Amount,
  landings: [Int; 2 * lanes.width],  // on the first two laps
  places: [u8; lanes.width],         // where each lane is in the queue
}

pub fn Walk.new(interval: Amount, starts: Row) -> Walk {
  require every start in starts { 0 <= start < interval }

  var queue = List.filled_by(lanes.width, lane => lane)
  queue.sort_by(lane => starts[lane])

  var landings = [0; 2 * lanes.width]
  for place in 0..2 * lanes.width {
    lane = queue[place % lanes.width]
    landings[place] = starts[lane] + place / lanes.width * interval
  }

  var places = [u8(0); lanes.width]
  for place, lane in queue { places[lane] = u8(place) }
  Walk { interval, landings, places }
}

pub inline fn Walk.lanes_in(self, run: Run) -> Mask {
  Mask.of(lane => (@places[lane] -% run.first) % lanes.width < run.count)
}

// Counts the lanes that land before `end`, from this place in the queue on.
inline fn Walk.count_before(self, first: Int, end: Int) -> Int {
  require 0 <= first < lanes.width

  var count = 0
  while count < lanes.width {
    next = @landings[first + count..first + count + 8]
    var more = 0
    for k in 0..8 { more += Int(next[k] < end) }
    count += more
    if more < 8 { break }
  }

  count
}

// Calls `stop` with each invoice that some lanes land in, in the ledger's order. Each lane selects
// what `sample.draw` would from its start.
pub simd fn Walk.each_stop(self, route: Route, stop: fn(Int, Run)) {
  simd512.enable()
  var invoice = 0, total = 0, lap = 0, first = 0
  while lap + @landings[first] < route.milestones.total {
    landing = lap + @landings[first]
    milestone = route.milestones.list[landing >> route.milestones.gap_bits]
    if milestone.invoice > invoice { (invoice, total) = (milestone.invoice, milestone.total) }
    while total <= landing {
      total += route.amounts[invoice]
      invoice += 1
    }

    var count = @count_before(first, total - lap)
    stop(invoice - 1, Run { first: u8(first), count: u8(count) })

    // Every lane lands in an invoice once for each whole interval in it, and some land once more.
    if count == lanes.width {
      lap += (total - landing - 1) / @interval * @interval
      count = @count_before(first, total - lap)
    }

    first += count
    if first >= lanes.width {
      (first, lap) = (first - lanes.width, lap + @interval)
      route.prefetch(lap + @landings[0], @interval)
    }
  }
}

// Adds numbers to runs of lanes, in a time that doesn't depend on their length.
pub type Tally { changes: [Int; 2 * lanes.width] }

pub fn Tally.new() -> Tally { Tally { changes: [0; 2 * lanes.width] } }

pub inline fn Tally.add(edit self, run: Run, number: Int) {
  @changes[Int(run.first)] += number
  @changes[Int(run.first) + run.count] -= number
}

// Returns each lane's total, for runs that came from this walk.
pub fn Tally.totals(self, walk: Walk) -> Row {
  var by_place = [0; lanes.width], sum = 0
  for place, change in @changes {
    sum += change
    by_place[place % lanes.width] += sum
  }

  var totals = [0; lanes.width]
  for lane, place in walk.places { totals[lane] = by_place[Int(place)] }
  totals
}
