// Why the lanes that land in an invoice are a run of the queue.
part of walk

// Each milestone has its invoice's running total, and isn't past the cent that it's for.
spec fn are_true(list: [Milestone], gap_bits: Int, amounts: [Amount]) -> Bool {
  0 <= gap_bits <= 64 and every at, milestone in list {
    0 <= milestone.invoice <= amounts.size
      and milestone.total == amounts[..milestone.invoice].sum()
      and milestone.total <= at << gap_bits
  }
}

spec fn is_queue(landings: [Int; 2 * lanes.width], interval: Int) -> Bool {
  (every later in 0..2 * lanes.width {
    every earlier in 0..later { landings[earlier] <= landings[later] }
  })
    and every place in 0..lanes.width {
      0 <= landings[place] < interval
        and landings[place + lanes.width] == landings[place] + interval
    }
}

// Whether the queue, from `first` on and in this lap, has each lane's next landing from `cent` on.
spec fn Walk.is_next(self, lap: Int, first: Int, cent: Int) -> Bool {
  0 <= first < lanes.width
    and lap.floor_mod(@interval) == 0
    and cent <= lap + @landings[first]
    and lap + @landings[first + lanes.width - 1] < cent + @interval
}

// A lane's place in the queue, from `first` on.
spec fn Walk.place_from(self, first: Int, lane: Int) -> Int {
  require 0 <= lane < lanes.width

  if @places[lane] < first { @places[lane] + lanes.width } else { Int(@places[lane]) }
}

proof fn gap_to_landing(start: Int, lap: Int, cent: Int, interval: Int) {
  require interval > 0, lap.floor_mod(interval) == 0, 0 <= lap + start - cent < interval
  claim (start - cent).floor_mod(interval) == lap + start - cent
}

// A lane selects an invoice if its next landing is before that invoice's end.
proof fn lane_lands(walk: Walk, amounts: [Amount], lap: Int, first: Int, invoice: Int, lane: Int) {
  require 0 <= invoice < amounts.size, 0 <= lane < lanes.width
  require walk.is_next(lap, first, amounts[..invoice].sum())

  spec landing = lap + walk.landings[walk.place_from(first, lane)]
  claim walk.selects(amounts, lane, invoice) == (landing < amounts[..invoice + 1].sum())

  before = amounts[..invoice].sum()
  gap_to_landing(walk.start(lane), landing - walk.start(lane), before, walk.interval)
}

proof fn none_land_before(walk: Walk, amounts: [Amount], lap: Int, first: Int, from: Int, to: Int) {
  require 0 <= from <= to <= amounts.size, walk.is_next(lap, first, amounts[..from].sum())
  require amounts[..to].sum() <= lap + walk.landings[first]
  claim every invoice in from..to {
    every lane in 0..lanes.width { not walk.selects(amounts, lane, invoice) }
  }
}

// Whether just `count` lanes, from `first` on, land before `end`.
spec fn Walk.has_run(self, first: Int, count: Int, end: Int) -> Bool {
  0 <= first < lanes.width
    and 0 <= count <= lanes.width
    and (count == 0 or @landings[first + count - 1] < end)
    and (count == lanes.width or @landings[first + count] >= end)
}

proof fn a_run_lands(walk: Walk, amounts: [Amount], lap: Int, from: Int, invoice: Int, run: Run) {
  require 0 <= from <= invoice < amounts.size
  require walk.is_next(lap, Int(run.first), amounts[..from].sum())
  require amounts[..invoice].sum() <= lap + walk.landings[Int(run.first)]
  require walk.has_run(Int(run.first), Int(run.count), amounts[..invoice + 1].sum() - lap)
  claim every lane in 0..lanes.width {
    walk.is_in(lane, run) == walk.selects(amounts, lane, invoice)
  } by {
    lane_lands(walk, amounts, lap, Int(run.first), invoice, lane)
  }
}

proof fn next_after_run(walk: Walk, lap: Int, first: Int, count: Int, end: Int) {
  require lap.floor_mod(walk.interval) == 0, walk.has_run(first, count, end - lap)
  require lap + walk.landings[first] < end <= lap + walk.landings[first] + walk.interval
    or (lap + walk.landings[first] < end and count < lanes.width)
  claim if first + count < lanes.width {
    walk.is_next(lap, first + count, end)
  } else {
    walk.is_next(lap + walk.interval, first + count - lanes.width, end)
  }
}
