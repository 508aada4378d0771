// Plants a stretch of sites from the top 16 bits of each draw, 32 lanes to a vector.
//
// A site is wrong if its draw is below `left / whole`, and in a long ledger that level hardly moves
// from one site to the next. So a lane takes every draw that's below a ceiling on it to be wrong.
// Then it knows the most that it can have planted, which gives a floor. If all of those draws were
// below the floor too, the guess was right. Otherwise that lane is planted again, exactly.
part of planter

// What the stretches have planted since the exact figures were last brought up to date.
data Gauge {
  is_set: Bool = false,
  left: [F32; lanes.width] = [0.0; lanes.width],  // at that time
  spent: [i32; lanes.width] = [0; lanes.width],
  error_counts: Shorts = [0; lanes.width],
  // Each lane's level, as a top with `terms.fine_bits` more bits. The true one is at least this,
  // and less than this plus `level_slack`.
  levels: Shorts = [0; lanes.width],
  terms: Terms = Terms {},
}

const shortest_stretch = 16

const level_slack: F32 = 1.125

type FineBits = Int where 0 <= it <= 8

// What holds for every stretch that ends by `last_site`, and leaves `least_rest` of room to come.
data Terms {
  last_site: Int = 0,
  least_rest: Int = 0,
  size: Int = shortest_stretch,
  likely_count: Int = 1,  // a lane seldom has more errors than this in a stretch
  fine_bits: FineBits = 0,
  // If a lane plants nothing, its level rises by at most this many 65,536ths of itself.
  rise: u16 = 0,
  // A lane with less left than a site's room is wrong there as often as one with just enough.
  lowest_ceiling: u16 = 0,
}

// The stretch that was planted last.
data Stretch {
  first: Int = 0,  // as a step of its block
  whole: Cents = 0,
  least: Cents = 0,                             // its least room
  excess: [u16; block_size] = [0; block_size],  // of each room over that
  ceilings: Shorts = [0; lanes.width],
  floors: Shorts = [0; lanes.width],
  spent_before: [i32; lanes.width] = [0; lanes.width],
}

// Plants the next stretch if there can be one, and returns whether it did.
simd fn Planter.try_stretch(edit self, draws: Draws, rooms: Rooms) -> Bool {
  proved require @is_in(draws), @done < draws.first + block_size, rooms.are_of(@sites, draws.first)
  claim @is_in(draws)
  claim if result { @has_stretch(draws, old @done) } else { @done == old @done }

  simd512.enable()
  first = @done - draws.first
  if first % shortest_stretch != 0 or rooms.width > 2 or @sites.size < draws.first + block_size {
    return false
  }

  largest = rooms.at(first)
  if not @gauge.lasts(@done, @whole, largest) {
    @set_gauge(largest, proof_only(draws.seeds))
    if not @gauge.lasts(@done, @whole, largest) { return false }
  }

  size = @gauge.terms.size
  (size == 64 and first == 0 and @plant_stretch<64>(draws, rooms, largest))
    or (size >= 32 and first % 32 == 0 and @plant_stretch<32>(draws, rooms, largest))
    or @plant_stretch<16>(draws, rooms, largest)
}

// Whether the terms cover a stretch from here, with no room above `largest`.
inline fn Gauge.lasts(self, done: Int, whole: Cents, largest: Amount) -> Bool {
  @is_set
    and done + @terms.size <= @terms.last_site
    and largest <= i32.max_value()
    and whole - largest * @terms.size >= @terms.least_rest
}

// Returns none if too many lanes would have to be planted again, or if some lane may come near to
// needing all the room that's to come.
fn Planter.terms(self, largest: Amount) -> Terms? {
  claim if result is some(terms) {
    terms.cover(largest)
      and (every left in @left { left < 0 or terms.allow(left) })
      and 0 <= @whole - terms.least_rest <= i32.max_value()
      and terms.last_site == @done + u16.max_value()
  }

  // A longer stretch is cheaper to set up, but its floor and ceiling are further apart.
  drift = @drift * F32(largest) / F32(@whole)
  if drift > 1.0e-4 { return none }
  size = if drift < 2.5e-7 { 64 } else if drift < 2.5e-6 { 32 } else { 16 }

  // The gauge is emptied before `spent` or `error_counts` can overflow.
  least_rest = @whole - min(@whole / 16, i32.max_value())
  most_left = lanes.most(@left)
  if most_left >= least_rest - least_rest / 8 or largest > (@whole - least_rest) / size {
    return none
  }

  Terms {
    last_site: @done + u16.max_value(),
    least_rest,
    size,
    likely_count: 5 + to_short(3.0 * F32(size) * F32(most_left) / F32(@whole)),
    fine_bits: fine_bits_for(most_left, least_rest),
    rise: parts_above(largest * size, least_rest),
    lowest_ceiling: parts_above(largest, least_rest),
  }
}

// The levels get as many fine bits as leave them in the lower half of their range.
inline fn fine_bits_for(most_left: Int, least_rest: Int) -> FineBits {
  claim result == 0 or 2 * (most_left << result) <= least_rest

  (rest_bits, left_bits) = (u64(least_rest).bit_width(), u64(most_left).bit_width())
  fine_bits: FineBits = (rest_bits - left_bits - 2).clamp(0, 8)
  prove most_left < 1 << left_bits and (rest_bits == 0 or least_rest >= 1 << (rest_bits - 1))
  prove if fine_bits > 0 { 1 << (left_bits + fine_bits + 1) <= 1 << (rest_bits - 1) }
  fine_bits
}

// Returns how many 65,536ths of `whole` these cents are, and a little more.
inline fn parts_above(cents: Int, whole: Int) -> u16 {
  proved require 1 <= cents, 15 * cents <= whole <= money.max_cents
  claim result <= 4400 and cents * 65_536 * 16 <= (16 * result - 1) * whole

  to_short(F32(cents) * (65_536.0 / F32(whole)) + level_slack)
}

simd fn Planter.set_gauge(edit self, largest: Amount, seeds: ProofOnly<Seeds>) {
  proved require @follows(seeds), @sites.rooms.get(@done) == largest
  claim @follows(seeds)

  simd512.enable()
  @empty_gauge(seeds)
  @gauge.terms = @terms(largest) else return
  @gauge.is_set = true
  to_level = level_per_cent(@gauge.terms.fine_bits, @whole)

  for lane, left in @left {
    invariant every done in 0..lane {
      identical(@gauge.left[done], F32(@left[done]))
        and @gauge.terms.allow(@left[done])
        and @gauge.terms.is_level(@gauge.levels[done], @left[done], @whole)
    }

    proof planting.left_fits(@planting(seeds, lane), @done)
    proof level_is_near(@gauge.terms, left, 0, @whole)
    @gauge.left[lane] = F32(left)
    @gauge.levels[lane] = level_of(F32(left), 0, to_level)
  }
}

inline fn level_per_cent(fine_bits: FineBits, whole: Cents) -> F32 {
  F32(65_536 << fine_bits) / F32(whole)
}

// Returns false if the rooms are so far apart that their sums would often overflow.
inline fn Planter.plant_stretch<size>(
  edit self,
  draws: Draws,
  rooms: Rooms,
  largest: Amount,
) -> Bool {
  proved require @is_in(draws),
    rooms.are_of(@sites, draws.first),
    @gauge.lasts(@done, @whole, largest)
  proved require size == 16 or size == 32 or size == 64, size <= @gauge.terms.size
  proved require @done + size <= draws.first + block_size <= @sites.size
  proved require largest == @sites.rooms[@done]
  claim @is_in(draws)
  claim if result { @has_stretch(draws, old @done) } else { identical(self, old self) }

  first = @done - draws.first
  least = rooms.at(first + size - 1)
  likely_excess = (largest - least) * min(@gauge.terms.likely_count, size)
  if likely_excess > u16.max_value() { return false }

  spec (start, before) = (@done, @gauge)
  prove least == @sites.rooms[start + size - 1] and before.terms.cover(largest)
  prove 0 <= largest - least <= likely_excess
  room = @stretch.take_rooms<size>(
    rooms,
    first,
    least,
    largest,
    proof_only(@sites.rooms[start..start + size]),
  )
  (@stretch.first, @stretch.whole) = (first, @whole)
  (@done, @whole, @is_in_stretch) = (@done + size, @whole - room, true)
  proof stretch_has_room(@sites.rooms, start, size, before.terms.size)

  ceilings = @gauge.ceilings(edit @stretch.ceilings)
  (tops, excess) = (draws.tops[first..][..size], @stretch.excess[..size])
  guess = guess_errors<size>(tops, ceilings, excess, largest - least, likely_excess)
  to_level = level_per_cent(@gauge.terms.fine_bits, @whole)
  doubtful =
    @gauge.spend(guess, i32(least), to_level, edit @stretch.spent_before, edit @stretch.floors)

  prove every lane in 0..lanes.width {
    @lane_is_true(draws.seeds, draws.first, lane)
      and @is_guessed(draws.seeds, draws.first, lane, guess.counts[lane])
      and (doubtful.has(lane) or @is_gauged(draws.seeds, lane))
  } by {
    span = Span {
      planting: @planting(draws.seeds, lane),
      start,
      size,
      least,
      excess: @stretch.excess[..size],
      tops,
      lane,
    }

    prove every step in 0..size {
      is_top_of(tops[step][lane], span.planting.seed.draw(start + step))
    } by {
      prove is_top_of(
        draws.tops[first + step][lane],
        draws.seeds[lane].draw(draws.first + (first + step)),
      )
    }

    prove before.lane_is_true(lane, @left[lane], start, @stretch.whole)
    guess_is_safe(span, before, @gauge, @left[lane], guess, @stretch.floors[lane], @whole)
  }

  if not doubtful.is_empty() { @replant(draws, doubtful, guess.counts, to_level) }
  true
}

// Keeps the rooms from this step on, and returns their total.
inline fn Stretch.take_rooms<size>(
  edit self,
  rooms: Rooms,
  first: Int,
  least: Amount,
  largest: Amount,
  given: ProofOnly<List<Amount>>,
) -> Int {
  proved require given.size == size, size <= block_size
  proved require every step, room in given {
    room == rooms.room(first + step) and least <= room <= largest
  }

  claim result == given.sum() and @least == least
  claim every step, room in given { room == least + @excess[step] }

  var excess = [u16(0); size], room = least * size
  if largest != least {
    rooms.excess_over(first, least, edit excess)
    room += excess.sum(more => u32(more))
  }

  proof rooms_add_up(given, least, excess)
  for step in 0..size { @excess[step] = excess[step] }
  @least = least
  room
}

// Returns the next stretch's ceilings, and keeps a copy.
inline fn Gauge.ceilings(self, edit kept: Shorts) -> Shorts {
  claim every lane, level in @levels {
    result[lane] == @terms.ceiling(level) and kept[lane] == result[lane]
  }

  Terms { rise, fine_bits, lowest_ceiling, .. } = @terms
  var ceilings = [u16(0); lanes.width]
  for lane, level in @levels {
    ceilings[lane] = ceiling_of(level, rise, fine_bits, lowest_ceiling)
    kept[lane] = ceilings[lane]
  }

  ceilings
}

// Takes the guess to be right, and gives the floors that follow. Returns the lanes that are in
// doubt.
inline fn Gauge.spend(
  edit self,
  guess: Guess,
  least: i32,
  to_level: F32,
  edit spent_before: [i32; lanes.width],
  edit kept_floors: Shorts,
) -> Mask {
  claim every lane in 0..lanes.width {
    spent_before[lane] == (old @spent)[lane]
      and has_spent(old self, self, lane, guess, least, to_level, kept_floors[lane])
      and result.has(lane) == guess.is_in_doubt(lane, kept_floors[lane])
  }

  var levels = [u16(0); lanes.width]
  for lane in 0..lanes.width {
    invariant every done in 0..lane {
      spent_before[done] == (old @spent)[done]
        and @spent[done]
          == spent_before[done] +% i32(guess.counts[done]) *% least +% i32(guess.excess[done])
        and levels[done] == level_of(@left[done], @spent[done], to_level)
    }

    // This only wraps if the guess overflowed, and then the lane is planted again.
    before = @spent[lane]
    spent = before +% i32(guess.counts[lane]) *% least +% i32(guess.excess[lane])
    (spent_before[lane], @spent[lane]) = (before, spent)
    levels[lane] = level_of(@left[lane], spent, to_level)
  }

  Terms { rise, fine_bits, .. } = @terms
  var floors = [u16(0); lanes.width]
  for lane, level in levels {
    floor = floor_of(level, rise, fine_bits)
    floors[lane] = if guess.counts[lane] > guess.max_count { 0 } else { floor }
    (kept_floors[lane], @levels[lane]) = (floors[lane], level)
    @error_counts[lane] = @error_counts[lane] +% guess.counts[lane]
  }

  Mask.of(lane => (guess.counts[lane] > 0) & (guess.highest[lane] >= floors[lane]))
}

// This can't wrap, since a level is below 7/8 of its range, and rises by at most a 15th.
inline fn ceiling_of(level: u16, rise: u16, fine_bits: FineBits, lowest: u16) -> u16 {
  highest = level +% parts_of(level, rise) +% 2
  max((highest >> fine_bits) +% 1, lowest)
}

// A draw's top bits can be 1 more than its top.
inline fn floor_of(level: u16, rise: u16, fine_bits: FineBits) -> u16 {
  (level.saturating_sub(parts_of(level, rise) +% 1) >> fine_bits).saturating_sub(1)
}

inline fn to_short(number: F32) -> u16 { u16(number.to_int_clamped(0, 0xffff)) }

// Returns so many 65,536ths of a level, rounded down.
inline fn parts_of(level: u16, parts: u16) -> u16 { u16((u32(level) * u32(parts)) >> 16) }

// What's taken off is over twice the most that the floats' rounding can add.
inline fn level_of(left: F32, spent: i32, to_level: F32) -> u16 {
  to_short((left - F32(spent)).mul_add(to_level, -0.0625))
}

// For each lane, the draws that were below its ceiling: how many, the highest, and the excess of
// their rooms. The sums can be trusted up to a count of `max_count`.
data Guess { counts: Shorts, highest: Shorts, excess: Shorts, max_count: u16 }

// `spread` is the largest excess, and a lane's sum is seldom above `likely_excess`.
inline fn guess_errors<size>(
  tops: [Shorts],
  ceilings: Shorts,
  excess: [u16],
  spread: Int,
  likely_excess: Int,
) -> Guess {
  require tops.size == size, excess.size == size
  proved require size == 16 or size == 32 or size == 64
  proved require 0 <= spread <= likely_excess, every more in excess { more <= spread }
  claim every lane in 0..lanes.width { result.is_true(lane, tops, excess, ceilings[lane]) }

  var counts = [u16(0); lanes.width], highest = [u16(0); lanes.width], sums = [u16(0); lanes.width]
  unit = 0x8000 / size
  if likely_excess < unit {
    // The count and the sum share a number, in which the count goes up by `unit`. That can't wrap,
    // and a sum that runs into the count takes it above `max_count`.
    for step, row in tops {
      invariant every lane in 0..lanes.width {
        sums[lane]
            == count_below(tops, lane, ceilings[lane], step) * unit
              + excess_below(tops, excess, lane, ceilings[lane], step)
          and sums[lane] <= step * (2 * unit - 1)
          and is_highest(highest[lane], tops, lane, ceilings[lane], step)
      }

      add_below(row, ceilings, excess[step] +% u16(unit), edit sums, edit highest)
    }

    spec shared_sums = sums
    for lane in 0..lanes.width {
      (counts[lane], sums[lane]) = (sums[lane] / u16(unit), sums[lane] % u16(unit))
    }

    max_count = u16(u32(unit - 1) / u32(max(spread, 1)))
    guess = Guess { counts, highest, excess: sums, max_count }
    prove every lane in 0..lanes.width { guess.is_true(lane, tops, excess, ceilings[lane]) } by {
      count = count_below(tops, lane, ceilings[lane], size)
      prove counts[lane] == shared_sums[lane] / unit and sums[lane] == shared_sums[lane] % unit
      if count <= max_count {
        sum_fits(tops, excess, lane, ceilings[lane], spread, unit - 1)
      }
    }

    return guess
  }

  // A sum can only wrap if its count is above `max_count`.
  for step, row in tops {
    invariant every lane in 0..lanes.width {
      counts[lane] == count_below(tops, lane, ceilings[lane], step)
        and sums[lane] == excess_below(tops, excess, lane, ceilings[lane], step) % 0x1_0000
        and is_highest(highest[lane], tops, lane, ceilings[lane], step)
    }

    for lane in 0..lanes.width {
      counts[lane] = if row[lane] < ceilings[lane] { counts[lane] +% 1 } else { counts[lane] }
    }

    add_below(row, ceilings, excess[step], edit sums, edit highest)
  }

  guess = Guess { counts, highest, excess: sums, max_count: u16(u32(0xffff) / u32(spread)) }
  prove every lane in 0..lanes.width { guess.is_true(lane, tops, excess, ceilings[lane]) } by {
    if counts[lane] <= guess.max_count {
      sum_fits(tops, excess, lane, ceilings[lane], spread, 0xffff)
    }
  }

  guess
}

// Adds to the sums of the lanes whose tops are below their ceilings.
inline fn add_below(
  tops: Shorts,
  ceilings: Shorts,
  more: u16,
  edit sums: Shorts,
  edit highest: Shorts,
) {
  claim every lane in 0..lanes.width {
    if tops[lane] < ceilings[lane] {
      sums[lane] == (old sums)[lane] +% more
        and highest[lane] == max((old highest)[lane], tops[lane])
    } else {
      sums[lane] == (old sums)[lane] and highest[lane] == (old highest)[lane]
    }
  }

  for lane in 0..lanes.width {
    is_wrong = tops[lane] < ceilings[lane]
    sums[lane] = if is_wrong { sums[lane] +% more } else { sums[lane] }
    highest[lane] = if is_wrong { max(highest[lane], tops[lane]) } else { highest[lane] }
  }
}

// Puts right the lanes of the last stretch whose guesses are in doubt.
simd fn Planter.replant(
  edit self,
  draws: Draws,
  doubtful: Mask,
  guessed_counts: Shorts,
  to_level: F32,
) {
  spec seeds = draws.seeds
  spec first = draws.first
  proved require first >= 0, @stretch_is_true(seeds, first)
  proved require identical(to_level, level_per_cent(@gauge.terms.fine_bits, @whole))
  proved require every lane in 0..lanes.width {
    @is_guessed(seeds, first, lane, guessed_counts[lane])
      and (doubtful.has(lane) or @is_gauged(seeds, lane))
  }

  claim every lane in 0..lanes.width { @is_gauged(seeds, lane) }

  simd512.enable()
  var rest = doubtful
  loop {
    invariant every lane in 0..lanes.width {
      if rest.has(lane) {
        @is_guessed(seeds, first, lane, guessed_counts[lane])
      } else {
        @is_gauged(seeds, lane)
      }
    }

    lane = rest.pop() else return
    exact = @replay(draws, lane, @done - draws.first)
    @gauge.spent[lane] = i32(@left[lane] - exact.left)
    @gauge.levels[lane] = level_of(@gauge.left[lane], @gauge.spent[lane], to_level)
    proof level_is_near(@gauge.terms, @left[lane], @gauge.spent[lane], @whole)

    // The guess is taken back just as it was added, which is right even if that wrapped.
    edit count = @gauge.error_counts[lane]
    count = count -% guessed_counts[lane] +% u16(exact.count)
  }
}

data Replay { left: Int, count: Int }

// Plants one lane's sites, from the start of the last stretch up to a step of the block. Only a
// draw that's between the floor and the ceiling needs a closer look.
inline fn Planter.replay(self, draws: Draws, lane: Int, end: Int) -> Replay {
  require 0 <= lane < lanes.width
  spec model = @planting(draws.seeds, lane)
  spec start = draws.first + @stretch.first
  proved require draws.first >= 0, @stretch_is_true(draws.seeds, draws.first)
  proved require start <= draws.first + end <= @done
  claim has_reached(model, draws.first + end, result.left, model.wrong_before(start) + result.count)

  (first, ceiling, floor) = (@stretch.first, @stretch.ceilings[lane], @stretch.floors[lane])
  tops = draws.tops[first..end]
  var guessed = steps_below(tops, lane, ceiling)
  var left = @left[lane] - @stretch.spent_before[lane], count = 0
  spec var from = 0
  prove every step in 0..tops.size {
    is_top_of(tops[step][lane], model.seed.draw(start + step))
  } by {
    prove is_top_of(
      draws.tops[first + step][lane],
      draws.seeds[lane].draw(draws.first + (first + step)),
    )
  }

  prove every step in 0..tops.size {
    is_below(tops, lane, ceiling, step) or model.error(start + step) == 0
  }

  while guessed != 0 {
    invariant 0 <= from <= tops.size
    invariant every k in 0..64 {
      has_bit(guessed, k) == (k >= from and is_below(tops, lane, ceiling, k))
    }

    invariant has_reached(model, start + from, left, model.wrong_before(start) + count)

    step = masks.first_set_bit(guessed)
    guessed = masks.clear_first_set_bit(guessed)
    prove from <= step < tops.size
    proof none_wrong(model, start, from, step)
    proof planting.plant_site(model, start + step)
    spec from = step + 1
    room = @stretch.least + @stretch.excess[step]
    prove room == model.rooms[start + step]
    if tops[step][lane] < floor {
      (left, count) = (left - room, count + 1)
      continue
    }

    rest = Cents(@stretch.whole - @stretch.room_before(step) - room)
    proof room_between(model.rooms, start, step, @stretch.least, @stretch.excess[..step])
    prove room + rest == room_from(model.rooms, start + step)

    // The error can only fall as the draw rises, so the top decides it if its two extremes agree.
    lowest = u32(tops[step][lane]) << 16
    proof error_falls(left, room, room + rest, lowest, model.seed.draw(start + step))
    proof error_falls(
      left,
      room,
      room + rest,
      model.seed.draw(start + step),
      lowest.saturating_add(0x1_ffff),
    )
    var error = error_for(lowest, left, room, rest)
    if error != error_for(lowest.saturating_add(0x1_ffff), left, room, rest) {
      error = error_for(draws.bits_at(first + step, lane), left, room, rest)
    }

    (left, count) = (left - error, count + Int(error > 0))
  }

  prove every k in from..tops.size { not has_bit(guessed, k) }
  proof none_wrong(model, start, from, tops.size)
  Replay { left, count }
}

inline fn Stretch.room_before(self, step: Int) -> Int {
  claim if 0 <= step <= block_size { result == @least * step + @excess[..step].sum() }

  var passed: u32 = 0
  for k, more in @excess {
    invariant if step >= 0 { passed == @excess[..min(k, step)].sum() }

    passed += u32(if u16(k) < u16(step) { more } else { 0 })
  }

  @least * step + passed
}

// Returns a bit for each step at which this lane's top is below the ceiling.
inline fn steps_below(tops: [Shorts], lane: Int, ceiling: u16) -> u64 {
  require 0 <= lane < lanes.width
  claim every step in 0..64 { has_bit(result, step) == is_below(tops, lane, ceiling, step) }

  var steps: u64 = 0
  for at, row in reverse tops {
    invariant every k in 0..64 { has_bit(steps, k) == is_below(tops, lane, ceiling, at + k) }

    steps = steps +% steps +% u64(row[lane] < ceiling)
  }

  steps
}

fn Planter.replayed_error(self, draws: Draws, lane: Int, step: Int) -> Cents {
  proved require draws.first >= 0, @stretch_is_true(draws.seeds, draws.first)
  proved require @stretch.first <= step < @done - draws.first
  claim result == @planting(draws.seeds, lane).error(draws.first + step)

  @replay(draws, lane, step).left - @replay(draws, lane, step + 1).left
}

// Brings the exact figures up to date.
simd fn Planter.empty_gauge(edit self, seeds: ProofOnly<Seeds>) {
  proved require @follows(seeds)
  claim @follows(seeds) and not @gauge.is_set

  simd512.enable()
  if not @gauge.is_set { return }

  for lane in 0..lanes.width {
    @left[lane] -= @gauge.spent[lane]
    @error_counts[lane] += @gauge.error_counts[lane]
    (@gauge.spent[lane], @gauge.error_counts[lane]) = (0, 0)
  }

  @gauge.is_set = false
}
