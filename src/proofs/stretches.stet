// What the gauge and the last stretch say about each lane, and why a stretch keeps that true.
part of planter

spec fn Gauge.is_true(self, left: Row, rooms: [Amount], done: Int, whole: Int) -> Bool {
  if not @is_set {
    return every lane in 0..lanes.width { @spent[lane] == 0 and @error_counts[lane] == 0 }
  }

  done >= 0
    and (every site in done..rooms.size { @terms.cover(rooms[site]) })
    and every lane in 0..lanes.width { @lane_is_true(lane, left[lane], done, whole) }
}

spec fn Gauge.lane_is_true(self, lane: Int, left: Int, done: Int, whole: Int) -> Bool {
  0 <= lane < lanes.width
    and @has_room(lane, left, Int(@spent[lane]), Int(@error_counts[lane]), done, whole)
    and @terms.is_level(@levels[lane], left - @spent[lane], whole)
}

// Whether a lane with these figures is within the terms, and can't overflow before they end.
spec fn Gauge.has_room(
  self,
  lane: Int,
  left: Int,
  spent: Int,
  count: Int,
  done: Int,
  whole: Int,
) -> Bool {
  0 <= lane < lanes.width
    and @terms.allow(left)
    and left <= money.max_cents
    and identical(@left[lane], F32(left))
    and 1 <= @terms.least_rest <= whole
    and 0 <= spent <= i32.max_value() - (whole - @terms.least_rest)
    and done <= @terms.last_site
    and 0 <= count <= u16.max_value() - (@terms.last_site - done)
}

// Whether the last stretch has just been planted, and began at this site.
spec fn Planter.has_stretch(self, draws: Draws, start: Int) -> Bool {
  @is_in_stretch
    and draws.first + @stretch.first == start
    and @stretch_is_true(draws.seeds, draws.first)
}

// Whether the last stretch, in the block from `first`, can still be replayed.
spec fn Planter.stretch_is_true(self, seeds: Seeds, first: Int) -> Bool {
  start = first + @stretch.first
  0 <= first <= start < @done <= min(first + block_size, @sites.size)
    and @misstatement <= @sites.total
    and @stretch.whole == room_from(@sites.rooms, start)
    and (every site in start..@done {
      @sites.rooms[site] == @stretch.least + @stretch.excess[site - start]
    })
    and every lane in 0..lanes.width { @lane_is_true(seeds, first, lane) }
}

spec fn Planter.lane_is_true(self, seeds: Seeds, first: Int, lane: Int) -> Bool {
  (model, start) = (@planting(seeds, lane), first + @stretch.first)
  0 <= lane < lanes.width
    and @left[lane] - @stretch.spent_before[lane] == model.left(start)
    and are_right_from(model, start, @done, @stretch.ceilings[lane])
    and are_wrong_below(model, start, @done, @stretch.floors[lane])
}

spec fn are_right_from(model: Planting, start: Int, end: Int, ceiling: u16) -> Bool {
  every site in start..end {
    if model.seed.draw(site) >= ceiling * 65_536 { model.error(site) == 0 }
  }
}

spec fn are_wrong_below(model: Planting, start: Int, end: Int, floor: u16) -> Bool {
  every site in start..end {
    if floor > 0 and model.seed.draw(site) < (floor + 1) * 65_536 {
      model.rooms.get(site) is some(room) and model.error(site) == room
    }
  }
}

// Whether the gauge has this lane's true figures.
spec fn Planter.is_gauged(self, seeds: Seeds, lane: Int) -> Bool {
  0 <= lane < lanes.width
    and has_reached(
      @planting(seeds, lane),
      @done,
      @left[lane] - @gauge.spent[lane],
      @error_counts[lane] + @gauge.error_counts[lane],
    )
    and @gauge.lane_is_true(lane, @left[lane], @done, @whole)
}

// Whether it has room for them, and has added this guess to the lane's count.
spec fn Planter.is_guessed(self, seeds: Seeds, first: Int, lane: Int, guess: u16) -> Bool {
  if not 0 <= lane < lanes.width { return false }

  model = @planting(seeds, lane)
  (spent, count) =
    (@left[lane] - model.left(@done), model.wrong_before(@done) - @error_counts[lane])
  @gauge.has_room(lane, @left[lane], spent, count, @done, @whole)
    and @error_counts[lane] + (@gauge.error_counts[lane] -% guess)
      == model.wrong_before(first + @stretch.first)
}

spec fn Guess.is_in_doubt(self, lane: Int, floor: u16) -> Bool {
  0 <= lane < lanes.width and @counts[lane] > 0 and @highest[lane] >= floor
}

// What `Gauge.spend` does to one lane.
spec fn has_spent(
  before: Gauge,
  after: Gauge,
  lane: Int,
  guess: Guess,
  least: i32,
  to_level: F32,
  floor: u16,
) -> Bool {
  0 <= lane < lanes.width
    and after.spent[lane]
      == before.spent[lane] +% i32(guess.counts[lane]) *% least +% i32(guess.excess[lane])
    and after.levels[lane] == level_of(before.left[lane], after.spent[lane], to_level)
    and after.error_counts[lane] == before.error_counts[lane] +% guess.counts[lane]
    and floor
      == if guess.counts[lane] > guess.max_count {
        0
      } else {
        before.terms.floor(after.levels[lane])
      }
}

proof fn rooms_add_up(rooms: [Amount], least: Int, excess: [u16]) {
  require rooms.size == excess.size, every step, room in rooms { room == least + excess[step] }
  claim rooms.sum() == least * rooms.size + excess.sum()

  if rooms.size > 0 {
    rooms_add_up(rooms[..rooms.size - 1], least, excess[..rooms.size - 1])
  }
}

proof fn room_between(rooms: [Amount], start: Int, size: Int, least: Int, excess: [u16]) {
  require 0 <= start, start + size <= rooms.size, excess.size == size
  require every site in start..start + size { rooms[site] == least + excess[site - start] }
  claim room_from(rooms, start) - room_from(rooms, start + size) == least * size + excess.sum()
}

proof fn stretch_has_room(rooms: [Amount], start: Int, size: Int, longest: Int) {
  require 0 <= start, 0 < size <= longest, start + size <= rooms.size, sites.never_grow(rooms)
  claim room_from(rooms, start) - room_from(rooms, start + size) == rooms[start..start + size].sum()
  claim rooms[start..start + size].sum() <= rooms[start] * longest

  sum_bounds(rooms[start..start + size], room => room, 0, rooms[start])
}

proof fn none_wrong(model: Planting, start: Int, from: Int, to: Int) {
  require start >= 0, 0 <= from <= to, every step in from..to { model.error(start + step) == 0 }
  decreases to - from
  claim has_reached(model, start + to, model.left(start + from), model.wrong_before(start + from))

  if from < to {
    none_wrong(model, start, from, to - 1)
    prove model.error(start + (to - 1)) == 0
  }
}

// One lane's share of a stretch.
spec data Span {
  planting: Planting,
  start: Int,
  size: Int,
  least: Int,
  excess: List<u16>,
  tops: List<Shorts>,
  lane: Int,
}

spec fn Span.is_true(self) -> Bool {
  @planting.is_possible()
    and 0 <= @start < @start + @size <= @planting.rooms.size
    and @excess.size == @size
    and @tops.size == @size
    and 0 <= @lane < lanes.width
    and @least > 0
    and every step in 0..@size {
      @planting.rooms[@start + step] == @least + @excess[step]
        and is_top_of(@tops[step][@lane], @planting.seed.draw(@start + step))
    }
}

spec fn Span.whole(self, step: Int) -> Int { room_from(@planting.rooms, @start + step) }

spec fn Span.left(self, step: Int) -> Int { @planting.left(@start + step) }

spec fn Span.is_within(self, terms: Terms) -> Bool {
  @is_true()
    and (every site in @start..@start + @size { terms.cover(@planting.rooms[site]) })
    and @whole(@size) >= terms.least_rest
    and (@whole(0) - @whole(@size)) * 65_536 <= terms.rise * terms.least_rest
    and terms.allow(@left(0))
}

// The room of the sites before this step that are guessed to be wrong.
spec fn Span.guess(self, ceiling: u16, end: Int) -> Int {
  count_below(@tops, @lane, ceiling, end) * @least
    + excess_below(@tops, @excess, @lane, ceiling, end)
}

proof fn ceiling_holds(span: Span, terms: Terms, level: u16) {
  require span.is_within(terms), terms.is_level(level, span.left(0), span.whole(0))

  spec (model, start, end) = (span.planting, span.start, span.start + span.size)
  claim every site in start..end {
    if model.seed.draw(site) >= terms.ceiling(level) * 65_536 { model.error(site) == 0 }
  } by {
    planting.left_fits(model, start)
    planting.plant_site(model, site)
    between(model, start, site)
    between(model, site + 1, end)
    is_right_from_ceiling(
      terms,
      level,
      span.left(0),
      span.whole(0),
      model.left(site),
      model.rooms[site],
      room_from(model.rooms, site),
      model.seed.draw(site),
    )
  }
}

proof fn floor_holds(span: Span, terms: Terms, level: u16, least: Int) {
  require span.is_within(terms), terms.is_level(level, least, span.whole(span.size))
  require least <= span.left(span.size)

  spec (model, start, end, floor) =
    (span.planting, span.start, span.start + span.size, terms.floor(level))
  claim every site in start..end {
    if floor > 0 and model.seed.draw(site) < (floor + 1) * 65_536 {
      model.error(site) == model.rooms[site]
    }
  } by {
    planting.plant_site(model, site)
    between(model, start, site)
    between(model, site + 1, end)
    is_wrong_below_floor(
      terms,
      level,
      least,
      span.whole(span.size),
      model.left(site),
      model.rooms[site],
      room_from(model.rooms, site),
      model.seed.draw(site),
    )
  }
}

// A guess is never too low, and is exact if all its draws are below the floor.
proof fn guess_bounds(span: Span, ceiling: u16, floor: u16, end: Int) {
  require span.is_true(), 0 <= end <= span.size

  spec model = span.planting

  require are_right_from(model, span.start, span.start + span.size, ceiling)

  claim span.left(0) - span.left(end) <= span.guess(ceiling, end) <= span.whole(0) - span.whole(end)
  claim if are_wrong_below(model, span.start, span.start + span.size, floor)
      and (every step in 0..end {
        if is_below(span.tops, span.lane, ceiling, step) { span.tops[step][span.lane] < floor }
      }) {
    has_reached(
      model,
      span.start + end,
      span.left(0) - span.guess(ceiling, end),
      model.wrong_before(span.start) + count_below(span.tops, span.lane, ceiling, end),
    )
  }

  if end > 0 {
    step = end - 1
    guess_bounds(span, ceiling, floor, step)
    planting.plant_site(model, span.start + step)
  }
}

proof fn none_below(tops: [Shorts], lane: Int, ceiling: u16, end: Int) {
  require count_below(tops, lane, ceiling, end) == 0
  claim every step in 0..end { not is_below(tops, lane, ceiling, step) }

  if end > 0 { none_below(tops, lane, ceiling, end - 1) }
}

proof fn sum_does_not_wrap(before: i32, count: u16, least: i32, excess: u16) {
  require before >= 0, least >= 0, before + count * least + excess <= i32.max_value()
  claim before +% i32(count) *% least +% i32(excess) == before + count * least + excess
}

// One lane of a stretch, from the gauge before it to the gauge after its guess.
proof fn guess_is_safe(
  span: Span,
  before: Gauge,
  after: Gauge,
  left: Int,
  guess: Guess,
  floor: u16,
  whole: Cents,
) {
  spec (model, lane, terms) = (span.planting, span.lane, before.terms)
  spec (start, end) = (span.start, span.start + span.size)

  require span.is_true(), whole == span.whole(span.size), span.least <= i32.max_value()
  require every site in start..end { terms.cover(model.rooms[site]) }
  require span.whole(0) - whole <= model.rooms[start] * terms.size
  require whole >= terms.least_rest, end <= terms.last_site
  require before.lane_is_true(lane, left, start, span.whole(0)),
    left - before.spent[lane] == model.left(start)

  spec ceiling = terms.ceiling(before.levels[lane])

  require guess.is_true(lane, span.tops, span.excess, ceiling)
  require has_spent(
    before,
    after,
    lane,
    guess,
    i32(span.least),
    level_per_cent(terms.fine_bits, whole),
    floor,
  )

  spec count = before.error_counts[lane] + model.wrong_before(end) - model.wrong_before(start)
  claim are_right_from(model, start, end, ceiling) and are_wrong_below(model, start, end, floor)
  claim before.has_room(lane, left, left - model.left(end), count, end, whole)
  claim after.error_counts[lane] -% guess.counts[lane] == before.error_counts[lane]
  claim if not guess.is_in_doubt(lane, floor) {
    left - after.spent[lane] == model.left(end)
      and after.error_counts[lane] == count
      and terms.is_level(after.levels[lane], model.left(end), whole)
  }

  planting.left_fits(model, start)
  between(model, start, end)
  ceiling_holds(span, terms, before.levels[lane])
  guess_bounds(span, ceiling, floor, span.size)
  if guess.counts[lane] <= guess.max_count {
    sum_does_not_wrap(before.spent[lane], guess.counts[lane], i32(span.least), guess.excess[lane])
    level_is_near(terms, left, after.spent[lane], whole)
    floor_holds(span, terms, after.levels[lane], left - after.spent[lane])
    if guess.counts[lane] == 0 { none_below(span.tops, lane, ceiling, span.size) }
  }
}
