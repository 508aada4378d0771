// Plants a stretch of sites from the top 16 bits of each draw, 32 lanes to a vector.
//
// A site is wrong if its draw is below `left / whole`, and in a long ledger that hardly moves from
// one site to the next. So a lane takes every draw that's below a ceiling on it to be wrong. Then
// it knows how much it may have planted, which gives a floor. If none of those draws was above the
// floor, the guess was right. Otherwise that lane is planted again, one site at a time.
part of planter

// What the stretches have planted since the exact figures were last brought up to date.
data Gauge {
  whole: Int = -1,  // the room in the sites to come at that time, or -1 if they've moved on
  done: Int = 0,
  most_left: Int = 0,
  left: [F32; lanes.width] = [0.0; lanes.width],
  spent: [i32; lanes.width] = [0; lanes.width],
  error_counts: Shorts = [0; lanes.width],
}

// The stretch that was planted last.
data Stretch {
  first: Int = 0,  // as a step of its block
  whole: Cents = 0,
  ceilings: Shorts = [0; lanes.width],
  spent_before: [i32; lanes.width] = [0; lanes.width],
  replanted: Mask = Mask {},
}

// A top can take this many values.
const top_range: F32 = 65_536.0

// Several times the most that rounding can move a ceiling or a floor.
const rounding_margin: F32 = 0.0625

// Plants the next stretch, unless too many of its lanes would have to be planted again, or it
// doesn't meet the conditions of `plant_stretch`. Returns whether it did.
simd fn Planter.try_stretch(edit self, draws: Draws, rooms: Rooms) -> Bool {
  simd512.enable()
  first = @done - draws.first
  if first % save_gap != 0 or rooms.width > 2 or @sites.size < draws.first + block_size {
    return false
  }

  largest = rooms.at(first)
  drift = @drift * F32(largest)
  size = if first == 0 and drift < F32(@whole) * 0.000_000_25 {
    64
  } else if first % 32 == 0 and drift < F32(@whole) * 0.000_002_5 {
    32
  } else if drift < F32(@whole) * 0.000_1 {
    16
  } else {
    return false
  }

  match size {
    64 => @plant_stretch<64>(draws, rooms)
    32 => @plant_stretch<32>(draws, rooms)
    else => @plant_stretch<16>(draws, rooms)
  }
}

// Whether the gauge can serve until only `rest` is to come. No lane may come near to needing all of
// that, and what's planted meanwhile has to fit.
inline fn Gauge.lasts_until(self, done: Int, rest: Int, largest: Int) -> Bool {
  max(@most_left, largest) < rest - rest / 1024
    and 0 < @whole - rest <= i32.max_value()
    and done - @done <= u16.max_value()
}

inline fn Planter.plant_stretch<size>(edit self, draws: Draws, rooms: Rooms) -> Bool {
  first = @done - draws.first
  (largest, least) = (rooms.at(first), rooms.at(first + size - 1))
  var excess = [u16(0); size], all_excess: u32 = 0
  if largest != least {
    rooms.excess_over(first, least, edit excess)
    for more in excess { all_excess = all_excess +% more }
  }

  rest = @whole - least * size - all_excess
  if not @gauge.lasts_until(@done + size, rest, largest) {
    @reset_gauge()
    if not @gauge.lasts_until(@done + size, rest, largest) { return false }
  }

  // A lane with less left than a site's room is wrong there as often as one with just enough.
  var ceilings = [u16(0); lanes.width]
  (to_ceiling, to_floor) = (top_range / F32(rest), top_range / F32(@whole))
  for lane in 0..lanes.width {
    left = max(@gauge.left[lane] - F32(@gauge.spent[lane]), F32(largest))
    ceilings[lane] = to_top(left.mul_add(to_ceiling, 1.0 + rounding_margin))
  }

  tops = draws.tops[first..][..size]
  guess = guess_errors<size>(tops, ceilings, excess, largest - least)

  var floors = [u16(0); lanes.width]
  base = i32(least)
  for lane in 0..lanes.width {
    // This only wraps if the guess overflowed, and then the lane is planted again.
    before = @gauge.spent[lane]
    spent = before +% i32(guess.counts[lane]) *% base +% i32(guess.excess[lane])
    (@stretch.spent_before[lane], @gauge.spent[lane]) = (before, spent)

    // A top can be up to 2 below its draw: one for the carry, and one for the lower bits.
    floors[lane] =
      to_top((@gauge.left[lane] - F32(spent)).mul_add(to_floor, -1.0 - rounding_margin))
  }

  var doubtful = Mask.of(lane => {
    (guess.counts[lane] > guess.max_count)
      | ((guess.counts[lane] > 0) & (guess.highest[lane] >= floors[lane]))
  })

  for lane in 0..lanes.width {
    @stretch.ceilings[lane] = ceilings[lane]
    @gauge.error_counts[lane] = @gauge.error_counts[lane] +% guess.counts[lane]
  }

  (@stretch.first, @stretch.whole, @stretch.replanted) = (first, @whole, doubtful)
  (@done, @whole, @is_in_stretch) = (@done + size, rest, true)
  if not doubtful.is_empty() { @replant(draws, rooms, guess.counts) }
  true
}

inline fn to_top(level: F32) -> u16 { u16(level.to_int_clamped(0, 0xffff)) }

// For each lane, the draws that were below its ceiling: how many, the highest, and the excess of
// their rooms. The sums can be trusted up to a count of `max_count`.
data Guess { counts: Shorts, highest: Shorts, excess: Shorts, max_count: u16 }

// `spread` is the largest excess.
inline fn guess_errors<size>(
  tops: [Shorts],
  ceilings: Shorts,
  excess: [u16; size],
  spread: Int,
) -> Guess {
  require tops.size == size

  var counts = [u16(0); lanes.width], highest = [u16(0); lanes.width], sums = [u16(0); lanes.width]
  unit = 0x8000 / size
  if spread * 12 < unit {
    // The count and the sum share a number, in which the count goes up by `unit`.
    for step, row in tops {
      more = excess[step] +% u16(unit)
      for lane in 0..lanes.width {
        is_wrong = row[lane] < ceilings[lane]
        sums[lane] = if is_wrong { sums[lane] +% more } else { sums[lane] }
        highest[lane] = if is_wrong { max(highest[lane], row[lane]) } else { highest[lane] }
      }
    }

    for lane in 0..lanes.width {
      (counts[lane], sums[lane]) = (sums[lane] / u16(unit), sums[lane] % u16(unit))
    }

    return Guess {
      counts,
      highest,
      excess: sums,
      max_count: u16(u32(unit - 1) / u32(max(spread, 1))),
    }
  }

  for step, row in tops {
    more = excess[step]
    for lane in 0..lanes.width {
      is_wrong = row[lane] < ceilings[lane]
      counts[lane] = if is_wrong { counts[lane] +% 1 } else { counts[lane] }
      sums[lane] = if is_wrong { sums[lane] +% more } else { sums[lane] }
      highest[lane] = if is_wrong { max(highest[lane], row[lane]) } else { highest[lane] }
    }
  }

  Guess { counts, highest, excess: sums, max_count: u16(u32(0xffff) / u32(spread)) }
}

// Puts right the lanes of the last stretch whose guesses are in doubt.
fn Planter.replant(edit self, draws: Draws, rooms: Rooms, guessed_counts: Shorts) {
  var doubtful = copy @stretch.replanted
  while doubtful.pop() is some(lane) {
    exact = @replay(draws, rooms, lane, @done - draws.first)
    @gauge.spent[lane] = i32(@left[lane] - exact.left)
    @gauge.error_counts[lane] =
      @gauge.error_counts[lane] -% guessed_counts[lane] +% u16(exact.count)
  }
}

data Replay { left: Int, count: Int, last_error: Int }

// Plants one lane's sites, from the start of the last stretch up to a step of the block.
fn Planter.replay(self, draws: Draws, rooms: Rooms, lane: Int, end: Int) -> Replay {
  var seed = draws.seed_at(@stretch.first, lane), whole = @stretch.whole
  var left = Cents(@left[lane] - @stretch.spent_before[lane]), count = 0, error = Cents(0)
  for step in @stretch.first..end {
    room = rooms.at(step)
    rest = Cents(whole - room)
    error = choose_error(left, room, rest, scale(seed.next(), whole))
    (left, whole) = (left - error, rest)
    count += Int(error > 0)
  }

  Replay { left, count, last_error: error }
}

// Calls `found` with each of these lanes that has an error at a step of the last stretch.
inline fn Planter.each_stretch_error(
  self,
  draws: Draws,
  step: Int,
  among: Mask,
  found: fn(Int, Int),
) {
  tops = draws.tops[step]
  var wrong = Mask.of(lane => tops[lane] < @stretch.ceilings[lane]).in_both(among)
  while wrong.pop() is some(lane) {
    rooms = @sites.block(draws.first)
    error = if @stretch.replanted.has(lane) {
      @replay(draws, rooms, lane, step + 1).last_error
    } else {
      rooms.at(step)
    }

    if error > 0 { found(lane, error) }
  }
}

// Brings the exact figures up to date.
simd fn Planter.empty_gauge(edit self) {
  simd512.enable()
  if @gauge.whole < 0 { return }

  for lane in 0..lanes.width {
    @left[lane] -= @gauge.spent[lane]
    @error_counts[lane] += @gauge.error_counts[lane]
    (@gauge.spent[lane], @gauge.error_counts[lane]) = (0, 0)
  }

  @gauge.whole = -1
}

simd fn Planter.reset_gauge(edit self) {
  simd512.enable()
  @empty_gauge()
  var most_left = 0
  for lane, left in @left {
    @gauge.left[lane] = F32(left)
    most_left = max(most_left, left)
  }

  (@gauge.whole, @gauge.done, @gauge.most_left) = (@whole, @done, most_left)
}
