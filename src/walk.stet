// Walks the ledger from a different starting point in each lane.
//
// The lanes land in the order of their starts, and then again in that order, an interval later. So
// the lanes that land in an invoice are always a run of that queue.
part proofs/walk

import ./lanes { Mask, Row }
import ./money { Amount }
import ./sample

// An invoice, and the running total before it.
data Milestone { invoice: Int, total: Int }

// One for the invoice that holds every so-many-thousandth cent, so that a walk can skip ahead.
pub type Milestones { total: Int, list: List<Milestone>, gap_bits: Int }

pub spec fn Milestones.are_for(self, amounts: [Amount]) -> Bool {
  @total == amounts.sum() and 0 <= @gap_bits <= 64 and are_true(@list, @gap_bits, amounts)
}

pub type Route { pub readonly amounts: [Amount], milestones: Milestones }
  claim @milestones.are_for(@amounts)

pub fn Route.new(amounts: [Amount], take milestones: Milestones) -> Route {
  proved require milestones.are_for(amounts)
  claim result.amounts == amounts

  Route { amounts, milestones }
}

pub fn Milestones.new(amounts: [Amount]) -> Milestones {
  claim result.are_for(amounts)

  // On average, there are 16 to 32 invoices from one milestone to the next.
  total: Int = amounts.sum()
  gap_bits = u64(total / (amounts.size / 16 + 1)).bit_width()
  var list = List<Milestone>(), before = 0
  for invoice, amount in amounts {
    invariant before == amounts[..invoice].sum() and before <= list.size << gap_bits
    invariant are_true(list, gap_bits, amounts)

    while list.size << gap_bits < before + amount {
      list.push(Milestone { invoice, total: before })
    }

    before += amount
  }

  Milestones { total, list, gap_bits }
}

// Starts to load what a walk will need for its next two laps.
inline fn Route.prefetch(self, landing: Int, interval: Amount) {
  @milestones.list.prefetch((landing + 2 * interval) >> @milestones.gap_bits)
  next = @milestones.list.get((landing + interval) >> @milestones.gap_bits) else return
  for line in 0..6 { @amounts.prefetch(next.invoice + 8 * line) }
}

// Some lanes that are next to each other in a walk's queue.
pub data Run { first: u8, count: u8 }

pub spec fn Run.is_valid(self) -> Bool { @first < lanes.width and @count <= lanes.width }

spec fn Run.has(self, place: Int) -> Bool {
  @first <= place < @first + @count or place + lanes.width < @first + @count
}

// The queue is held twice over, so that a run never has to wrap around.
pub type Walk {
  pub readonly interval: Amount,
  landings: [Int; 2 * lanes.width],  // on the first two laps
  places: [u8; lanes.width],         // where each lane is in the queue
}
  claim is_queue(@landings, @interval)
  claim every place in @places { place < lanes.width }

pub spec fn Walk.start(self, lane: Int) -> Int {
  if 0 <= lane < lanes.width { @landings[Int(@places[lane])] } else { 0 }
}

pub spec fn Walk.is_in(self, lane: Int, run: Run) -> Bool {
  0 <= lane < lanes.width and run.has(Int(@places[lane]))
}

// Whether the real draw would select this invoice, from this lane's start.
pub spec fn Walk.selects(self, amounts: [Amount], lane: Int, invoice: Int) -> Bool {
  sample.is_landed_on(amounts, @interval, @start(lane), invoice)
}

pub spec fn Walk.selection(self, amounts: [Amount], lane: Int, end: Int) -> [Int] {
  sample.selection(amounts, @interval, @start(lane), end)
}

pub fn Walk.new(interval: Amount, starts: Row) -> Walk {
  require every start in starts { 0 <= start < interval }
  claim result.interval == interval
  claim every lane, start in starts { result.start(lane) == start }

  var queue = List.filled_by(lanes.width, lane => lane)
  queue.sort_by(lane => starts[lane])

  var landings = [0; 2 * lanes.width]
  for place in 0..2 * lanes.width {
    lane = queue[place % lanes.width]
    landings[place] = starts[lane] + place / lanes.width * interval
  }

  var places = [u8(0); lanes.width]
  for place, lane in queue {
    invariant every done in 0..place { queue[Int(places[queue[done]])] == queue[done] }

    places[lane] = u8(place)
  }

  Walk { interval, landings, places }
}

pub inline fn Walk.lanes_in(self, run: Run) -> Mask {
  claim if run.is_valid() {
    every lane in 0..lanes.width { result.has(lane) == @is_in(lane, run) }
  }

  Mask.of(lane => (@places[lane] -% run.first) % lanes.width < run.count)
}

// Counts the lanes that land before `end`, from this place in the queue on.
inline fn Walk.count_before(self, first: Int, end: Int) -> Int {
  require 0 <= first < lanes.width
  claim 0 <= result <= lanes.width
  claim result == 0 or @landings[first + result - 1] < end
  claim result == lanes.width or @landings[first + result] >= end

  var count = 0
  while count < lanes.width {
    invariant count % 8 == 0 and 0 <= count <= lanes.width

    next = @landings[first + count..first + count + 8]
    var more = 0
    for k in 0..8 {
      invariant 0 <= more <= k and (more == 0 or next[more - 1] < end)
      invariant more == k or next[more] >= end

      more += Int(next[k] < end)
    }

    count += more
    if more < 8 { break }
  }

  count
}

// An invoice that some lanes land in.
pub data Stop { invoice: Int, run: Run }

// How far a walk has got: the invoices that it has passed, their total, and who lands next.
pub type Position { pub readonly passed: Int = 0, total: Int = 0, lap: Int = 0, first: Int = 0 }

pub spec fn Position.is_on(self, walk: Walk, amounts: [Amount]) -> Bool {
  0 <= @passed <= amounts.size
    and @total == amounts[..@passed].sum()
    and walk.is_next(@lap, @first, @total)
}

pub fn Position.start(walk: Walk, route: Route) -> Position {
  claim result.is_on(walk, route.amounts) and result.passed == 0

  Position {}
}

// Goes on to the next invoice that some lanes land in.
pub inline fn Position.advance(edit self, walk: Walk, route: Route) -> Stop? {
  proved require @is_on(walk, route.amounts)
  claim @is_on(walk, route.amounts)

  // The run has just the lanes that select that invoice.
  claim if result is some(stop) {
    old @passed <= stop.invoice
      and @passed == stop.invoice + 1
      and stop.run.is_valid()
      and every lane in 0..lanes.width {
        walk.is_in(lane, stop.run) == walk.selects(route.amounts, lane, stop.invoice)
      }
  }

  // No lane selects one that was passed over.
  claim every invoice in old @passed..(if result is some(stop) {
    stop.invoice
  } else {
    route.amounts.size
  }) {
    every lane in 0..lanes.width { not walk.selects(route.amounts, lane, invoice) }
  }

  spec (amounts, from, lap, first) = (route.amounts, @passed, @lap, @first)
  landing = @lap + walk.landings[@first]
  if landing >= route.milestones.total {
    proof none_land_before(walk, amounts, lap, first, from, amounts.size)
    return none
  }

  (invoice, total) = route.invoice_at(landing, @passed, @total)
  var count = walk.count_before(@first, total - @lap)
  stop = Stop { invoice, run: Run { first: u8(@first), count: u8(count) } }
  proof none_land_before(walk, amounts, lap, first, from, invoice)
  proof a_run_lands(walk, amounts, lap, from, invoice, stop.run)

  // Every lane lands in an invoice once for each whole interval in it, and some land once more.
  if count == lanes.width {
    @lap += (total - landing - 1) / walk.interval * walk.interval
    count = walk.count_before(@first, total - @lap)
  }

  proof next_after_run(walk, @lap, first, count, total)
  (@passed, @total, @first) = (invoice + 1, total, @first + count)
  if @first >= lanes.width {
    (@first, @lap) = (@first - lanes.width, @lap + walk.interval)
    route.prefetch(@lap + walk.landings[0], walk.interval)
  }

  stop
}

// Returns the invoice that holds a cent, and the running total after it. The search starts from an
// invoice that isn't later, and the total before that.
inline fn Route.invoice_at(self, cent: Int, from: Int, before: Int) -> (Int, Int) {
  proved require 0 <= from <= @amounts.size, before == @amounts[..from].sum(), before <= cent
  claim from <= result.0 < @amounts.size
  claim @amounts[..result.0].sum() <= cent < result.1 and result.1 == @amounts[..result.0 + 1].sum()

  var invoice = from, total = before
  milestone = @milestones.list[cent >> @milestones.gap_bits]
  if milestone.invoice > invoice { (invoice, total) = (milestone.invoice, milestone.total) }
  while total <= cent {
    invariant from <= invoice <= @amounts.size and total == @amounts[..invoice].sum()
    invariant total <= cent or (from < invoice and @amounts[..invoice - 1].sum() <= cent)

    total += @amounts[invoice]
    invoice += 1
  }

  (invoice - 1, total)
}

// Adds numbers to runs of lanes, in a time that doesn't depend on their length.
pub type Tally { changes: [Int; 2 * lanes.width] }

// What has been added for the lane at this place in the queue.
spec fn Tally.at(self, place: Int) -> Int {
  require 0 <= place < lanes.width

  @changes[..place + 1].sum() + @changes[..place + lanes.width + 1].sum()
}

pub spec fn Tally.total(self, walk: Walk, lane: Int) -> Int {
  if 0 <= lane < lanes.width { @at(Int(walk.places[lane])) } else { 0 }
}

pub fn Tally.new() -> Tally {
  claim every walk: Walk {
    every lane in 0..lanes.width { result.total(walk, lane) == 0 }
  }

  Tally { changes: [0; 2 * lanes.width] }
}

pub inline fn Tally.add(edit self, run: Run, number: Int) {
  claim if run.is_valid() {
    every walk: Walk {
      every lane in 0..lanes.width {
        @total(walk, lane)
          == (old self).total(walk, lane) + if walk.is_in(lane, run) { number } else { 0 }
      }
    }
  }

  @changes[Int(run.first)] += number
  @changes[Int(run.first) + run.count] -= number
}

// Returns each lane's total, for runs that came from this walk.
pub fn Tally.totals(self, walk: Walk) -> Row {
  claim every lane, total in result { total == @total(walk, lane) }

  var by_place = [0; lanes.width], sum = 0
  for place, change in @changes {
    invariant sum == @changes[..place].sum()
    invariant every each in 0..lanes.width {
      by_place[each]
        == if place <= each {
          0
        } else if place <= each + lanes.width {
          @changes[..each + 1].sum()
        } else {
          @at(each)
        }
    }

    sum += change
    by_place[place % lanes.width] += sum
  }

  var totals = [0; lanes.width]
  for lane, place in walk.places { totals[lane] = by_place[Int(place)] }
  totals
}
