// What a guess's wrapping sums hold.
part of planter

spec fn is_below(tops: [Shorts], lane: Int, ceiling: u16, step: Int) -> Bool {
  0 <= step < tops.size and 0 <= lane < lanes.width and tops[step][lane] < ceiling
}

// How many of a lane's tops before `end` are below the ceiling.
spec fn count_below(tops: [Shorts], lane: Int, ceiling: u16, end: Int) -> Int {
  claim 0 <= result <= max(end, 0)

  if end <= 0 { return 0 }
  count_below(tops, lane, ceiling, end - 1) + Int(is_below(tops, lane, ceiling, end - 1))
}

// The excess of those sites' rooms.
spec fn excess_below(tops: [Shorts], excess: [u16], lane: Int, ceiling: u16, end: Int) -> Int {
  claim result >= 0

  if end <= 0 { return 0 }
  more = if is_below(tops, lane, ceiling, end - 1) { excess.get(end - 1) else 0 } else { 0 }
  excess_below(tops, excess, lane, ceiling, end - 1) + more
}

spec fn is_highest(highest: u16, tops: [Shorts], lane: Int, ceiling: u16, end: Int) -> Bool {
  every step in 0..end {
    if is_below(tops, lane, ceiling, step) { tops[step][lane] <= highest }
  }
}

spec fn Guess.is_true(self, lane: Int, tops: [Shorts], excess: [u16], ceiling: u16) -> Bool {
  0 <= lane < lanes.width
    and is_highest(@highest[lane], tops, lane, ceiling, tops.size)
    and if @counts[lane] <= @max_count {
      @counts[lane] == count_below(tops, lane, ceiling, tops.size)
        and @excess[lane] == excess_below(tops, excess, lane, ceiling, tops.size)
    }
}

proof fn excess_is_bounded(
  tops: [Shorts],
  excess: [u16],
  lane: Int,
  ceiling: u16,
  spread: Int,
  end: Int,
) {
  require spread >= 0, every more in excess { more <= spread }
  claim excess_below(tops, excess, lane, ceiling, end)
    <= count_below(tops, lane, ceiling, end) * spread

  if end > 0 {
    excess_is_bounded(tops, excess, lane, ceiling, spread, end - 1)
  }
}

proof fn sum_fits(tops: [Shorts], excess: [u16], lane: Int, ceiling: u16, spread: Int, limit: Int) {
  require spread >= 0, limit >= 0, every more in excess { more <= spread }

  spec count = count_below(tops, lane, ceiling, tops.size)

  require count <= limit / max(spread, 1)

  claim excess_below(tops, excess, lane, ceiling, tops.size) <= limit

  excess_is_bounded(tops, excess, lane, ceiling, spread, tops.size)
}
