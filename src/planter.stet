// Plants a different set of errors in each lane, in one pass and with nothing stored. The errors of
// a lane add up to exactly the misstatement, and each cent of room is as likely as any other to be
// wrong. This is the pivotal method of Deville and Tillé.
//
// Most of a long ledger is planted in stretches. This part plants the rest, with 64 bits in a lane.
part stretches, proofs/planter, proofs/levels, proofs/guesses, proofs/stretches

import masks
import cpu/simd512
import ./draws { Draws, Seed, block_size, group_size, is_top_of }
import ./lanes { Mask, Row, Shorts }
import ./money { Amount, Cents }
import ./planting { Planting, fair_error, room_from, scaled }
import ./sites { Rooms, Sites }

pub type Planter {
  pub readonly sites: read Sites,
  pub readonly misstatement: ProofOnly<Cents>,
  pub readonly done: Int = 0,  // how many of them have been planted
  pub readonly whole: Cents,   // the room in the others
  left: Row,                   // the cents still to be planted, before the gauge's are taken off
  // What was left before the last site that a checker asked about.
  left_before: Row = [0; lanes.width],
  error_counts: Row = [0; lanes.width],
  open_down_to: Int = Int.max_value(),
  drift: F32,  // how fast a stretch's floor and ceiling part, which only affects speed
  gauge: Gauge = Gauge {},
  stretch: Stretch = Stretch {},
  is_in_stretch: Bool = false,  // whether the last site was planted in a stretch
}

pub type Seeds = [Seed; lanes.width]

// The errors that a lane is meant to get.
pub spec fn Planter.planting(self, seeds: Seeds, lane: Int) -> Planting {
  planting_for(@sites, @misstatement, seeds, lane)
}

pub spec fn planting_for(sites: Sites, misstatement: Int, seeds: Seeds, lane: Int) -> Planting {
  Planting { rooms: sites.rooms, misstatement, seed: seeds.get(lane) else seeds[0] }
}

// Whether every lane has got those errors so far.
pub spec fn Planter.follows(self, seeds: Seeds) -> Bool {
  0 <= @done <= @sites.size
    and @misstatement <= @sites.total
    and @whole == room_from(@sites.rooms, @done)
    and (every lane in 0..lanes.width {
      @left[lane] - @gauge.spent[lane] == @planting(seeds, lane).left(@done)
        and @error_counts[lane] + @gauge.error_counts[lane]
          == @planting(seeds, lane).wrong_before(@done)
        and stays_open(@planting(seeds, lane), @done, @open_down_to)
    })
    and @gauge.is_true(@left, @sites.rooms, @done, @whole)
}

// Whether it also has got to the block that has been drawn, and not past it.
pub spec fn Planter.is_in(self, draws: Draws) -> Bool {
  @follows(draws.seeds) and 0 <= draws.first <= @done <= draws.first + block_size
}

// Whether this site is yet to be planted, or its errors are still known.
pub spec fn Planter.can_tell(self, seeds: Seeds, first: Int, site: Int) -> Bool {
  site >= @done
    or if @is_in_stretch {
      first + @stretch.first <= site and @stretch_is_true(seeds, first)
    } else {
      site == @done - 1
        and not @gauge.is_set
        and every lane in 0..lanes.width { @left_before[lane] == @planting(seeds, lane).left(site) }
    }
}

pub fn Planter.new(sites: Sites, misstatement: Cents) -> Planter {
  require misstatement <= sites.total
  claim identical(result.sites, sites) and result.misstatement == misstatement
  claim result.done == 0
  claim every seeds: Seeds { result.follows(seeds) } by {
    prove every lane in 0..lanes.width {
      result.planting(seeds, lane).left(0) == misstatement
        and stays_open(result.planting(seeds, lane), 0, Int.max_value())
    } by {
      starts_open(result.planting(seeds, lane), 0, Int.max_value())
    }
  }

  Planter {
    sites,
    misstatement: proof_only(misstatement),
    whole: sites.total,
    drift: F32(misstatement) / F32(sites.total) + 0.02,
    left: [Int(misstatement); lanes.width],
  }
}

// Returns a site's error, when `left` is still to be planted and `draw` is a random number below
// `room + rest`. It's either the most or the least that still lets the total come out exactly, with
// odds that make its average the site's fair share, `left * room / (room + rest)`.
inline fn choose_error(left: Cents, room: Amount, rest: Cents, draw: Int) -> Cents {
  claim result <= left

  // If what's left fits in the ledger, the error fits in its site, and the remainder in the later
  // sites. So nothing is left after the last one.
  claim if left <= room + rest { result <= room and left - result <= rest }

  odds = min(max(left, room), max(rest, room + rest - left))
  if draw < odds { min(room, left) } else { max(left - rest, 0) }
}

// Scales 32 random bits to a number below `limit`. Only the top 32 bits of the limit are used,
// since vectors are quick to multiply those.
inline fn scale(bits: u32, limit: Int) -> Int {
  require 0 <= limit <= 2 * money.max_cents
  claim result == scaled(bits, limit)

  dropped = max(u64(limit).bit_width() - 32, 0)
  proof scale_is_exact(bits, limit, dropped)
  Int.wrap((u64(bits) *% u64(u32.wrap(limit >> dropped))) >> (32 - dropped))
}

inline fn error_for(bits: u32, left: Cents, room: Amount, rest: Cents) -> Cents {
  claim if left <= room + rest { result == fair_error(left, room, room + rest, bits) }

  proof if left <= room + rest { planting.by_odds(left, room, room + rest, bits) }
  choose_error(left, room, rest, scale(bits, room + rest))
}

// Plants at least the sites before `end`, which are in the block that has been drawn.
fn Planter.plant_until(edit self, edit draws: Draws, end: Int) {
  proved require @is_in(draws), end <= min(draws.first + block_size, @sites.size)
  claim draws.first == old draws.first and draws.seeds == old draws.seeds
  claim @is_in(draws) and @done >= end
  claim if old @done >= end {
    identical(self, old self)
  } else if @is_in_stretch {
    draws.first + @stretch.first < end and @stretch_is_true(draws.seeds, draws.first)
  } else {
    @done == end and not @gauge.is_set
  }

  if @done >= end { return }

  rooms = @sites.block(draws.first)
  loop {
    invariant @is_in(draws) and @done < end

    if not @try_stretch(draws, rooms) {
      draws.need_bits()
      @empty_gauge(proof_only(draws.seeds))
      @plant_exactly(draws, rooms, min((@done + 1).round_up(shortest_stretch), end))
      @is_in_stretch = false
    }

    if @done >= end { return }
  }
}

// Plants the sites before `end`, with no stretches.
inline fn Planter.plant_exactly(edit self, draws: Draws, rooms: Rooms, end: Int) {
  proved require @is_exact(draws, rooms), @done <= end <= min(draws.first + block_size, @sites.size)
  claim @is_exact(draws, rooms) and @done == end

  while @done < end {
    invariant @is_exact(draws, rooms) and @done <= end

    rest = @whole - rooms.at(@done - draws.first)
    if rest < @open_down_to {
      @open_down_to = open_down_to(@left, @whole)
      prove every lane in 0..lanes.width {
        stays_open(@planting(draws.seeds, lane), @done, @open_down_to)
      } by {
        starts_open(@planting(draws.seeds, lane), @done, @open_down_to)
      }
    }

    if rest < @open_down_to { @plant_next(draws, rooms) } else { @plant_open(draws, rooms, end) }
  }
}

// A site is open if every lane could afford either to fill it or to pass it over, or has finished.
// `whole` is the room in the sites to come. Whatever is planted meanwhile, each of them is open if
// its `rest` is at least the result.
simd fn open_down_to(left: Row, whole: Int) -> Int {
  require 0 <= whole <= 2 * money.max_cents
  claim result >= 0 and every cents in left { is_open(cents, whole, result) }

  simd512.enable()
  var needed = 0
  for cents in left {
    needed = max(needed, if cents == 0 { 0 } else { max(cents, whole - cents) })
  }

  needed
}

// Plants one site, whether or not it's open.
simd fn Planter.plant_next(edit self, draws: Draws, rooms: Rooms) {
  proved require @is_exact(draws, rooms), @done < min(draws.first + block_size, @sites.size)
  claim @is_exact(draws, rooms) and @done == old @done + 1

  simd512.enable()
  (room, bits) = (rooms.at(@done - draws.first), draws.bits[@done - draws.first])
  rest = Cents(@whole - room)
  prove room == @sites.rooms[@done]
  for lane in 0..lanes.width {
    invariant every each in 0..lanes.width {
      has_reached(
        @planting(draws.seeds, each),
        @done + Int(each < lane),
        @left[each],
        @error_counts[each],
      )
    }

    proof planting.plant_site(@planting(draws.seeds, lane), @done)
    prove bits[lane] == draws.seeds[lane].draw(@done)
    error = error_for(bits[lane], @left[lane], room, rest)
    @left[lane] -= error
    @error_counts[lane] += Int(error > 0)
  }

  proof planting.plant_site(@planting(draws.seeds, 0), @done)
  (@done, @whole) = (@done + 1, rest)
}

// Plants sites before `end` for as long as they're open. At an open site, `choose_error` comes down
// to one comparison.
simd fn Planter.plant_open(edit self, draws: Draws, rooms: Rooms, end: Int) {
  proved require @is_exact(draws, rooms), @done <= end <= min(draws.first + block_size, @sites.size)
  claim @is_exact(draws, rooms) and old @done <= @done <= end

  simd512.enable()
  first = @done - draws.first
  var wholes = [Cents(0); block_size + 1], last = first
  wholes[first] = @whole
  while last < end - draws.first and wholes[last] - rooms.at(last) >= @open_down_to {
    invariant first <= last <= end - draws.first
    invariant every step in first..last + 1 {
      wholes[step] == room_from(@sites.rooms, draws.first + step)
        and (step == first or wholes[step] >= @open_down_to)
    }

    proof planting.plant_site(@planting(draws.seeds, 0), draws.first + last)
    prove rooms.room(last) == @sites.rooms[draws.first + last]
    wholes[last + 1] = wholes[last] - rooms.at(last)
    last += 1
  }

  spec (seeds, sites, misstatement) = (draws.seeds, @sites, @misstatement)
  for index in 0..lanes.width / group_size {
    invariant every lane in 0..lanes.width {
      has_reached(
        planting_for(sites, misstatement, seeds, lane),
        draws.first + if lane < index * group_size { last } else { first },
        @left[lane],
        @error_counts[lane],
      )
    }

    group = index * group_size
    var left = [0; group_size], counts = [0; group_size]
    for k in 0..group_size {
      (left[k], counts[k]) = (@left[group + k], @error_counts[group + k])
    }

    for step in first..last {
      invariant every k in 0..group_size {
        has_reached(
          planting_for(sites, misstatement, seeds, group + k),
          draws.first + step,
          left[k],
          counts[k],
        )
      }

      (whole, room, bits) = (wholes[step], wholes[step] - wholes[step + 1], draws.bits[step])
      for k in 0..group_size {
        invariant every each in 0..group_size {
          has_reached(
            planting_for(sites, misstatement, seeds, group + each),
            draws.first + step + Int(each < k),
            left[each],
            counts[each],
          )
        }

        proof at_open_site(
          planting_for(sites, misstatement, seeds, group + k),
          @done,
          draws.first + step,
          @open_down_to,
        )
        prove bits[group + k] == seeds[group + k].draw(draws.first + step)
        is_wrong = scale(bits[group + k], whole) < left[k]

        // Neither can wrap: a lane can afford an open site, and counts each site at most once.
        left[k] = if is_wrong { left[k] -% room } else { left[k] }
        counts[k] = if is_wrong { counts[k] +% 1 } else { counts[k] }
      }
    }

    spec (left_was, counts_were) = (@left, @error_counts)
    for k in 0..group_size {
      invariant every lane in 0..lanes.width {
        if group <= lane < group + k {
          @left[lane] == left[lane - group] and @error_counts[lane] == counts[lane - group]
        } else {
          @left[lane] == left_was[lane] and @error_counts[lane] == counts_were[lane]
        }
      }

      (@left[group + k], @error_counts[group + k]) = (left[k], counts[k])
    }
  }

  (@done, @whole) = (draws.first + last, wholes[last])
}

pub fn Planter.is_done(self) -> Bool { @done == @sites.size }

fn Planter.block_end(self, draws: Draws) -> Int { min(draws.first + block_size, @sites.size) }

// Returns the turn of the last site in the block that has been drawn.
pub fn Planter.last_turn(self, draws: Draws) -> Int {
  claim result == @sites.turn_at(min(draws.first + block_size, @sites.size) - 1)

  @sites.turn(@block_end(draws) - 1)
}

// Returns those of the lanes that may have an error at this site. Sites have to be asked for in
// order, and each while its block is the one that's drawn.
pub inline fn Planter.suspects(edit self, edit draws: Draws, site: Int, among: Mask) -> Mask {
  proved require @is_in(draws), @can_tell(draws.seeds, draws.first, site)
  proved require site < min(draws.first + block_size, @sites.size)
  claim draws.first == old draws.first and draws.seeds == old draws.seeds
  claim @is_in(draws) and @can_tell(draws.seeds, draws.first, site)

  // No lane that has an error there is left out.
  claim every lane in 0..lanes.width {
    if result.has(lane) {
      among.has(lane) and site < @done
    } else if among.has(lane) {
      @planting(draws.seeds, lane).error(site) == 0
    }
  }

  if site >= @done or not @is_in_stretch {
    if among.is_empty() { return among }
    @plant_through(edit draws, site)
    if not @is_in_stretch { return @lanes_just_planted().in_both(among) }
  }

  tops = draws.tops[site - draws.first]

  Mask.of(lane => tops[lane] < @stretch.ceilings[lane]).in_both(among)
}

simd fn Planter.lanes_just_planted(self) -> Mask {
  claim every lane in 0..lanes.width { result.has(lane) == (@left[lane] != @left_before[lane]) }

  simd512.enable()
  Mask.of(lane => @left[lane] != @left_before[lane])
}

fn Planter.plant_through(edit self, edit draws: Draws, site: Int) {
  proved require @is_in(draws), @can_tell(draws.seeds, draws.first, site)
  proved require site < min(draws.first + block_size, @sites.size)
  claim draws.first == old draws.first and draws.seeds == old draws.seeds
  claim @is_in(draws) and @can_tell(draws.seeds, draws.first, site) and site < @done

  @plant_until(edit draws, site)
  if @done == site and not @try_stretch(draws, @sites.block(draws.first)) {
    @empty_gauge(proof_only(draws.seeds))
    @left_before = @left
    @plant_until(edit draws, site + 1)
  }
}

// Returns the error in a lane that `suspects` has just returned for this site.
pub inline fn Planter.error(self, draws: Draws, site: Int, lane: Int) -> Cents {
  proved require @is_in(draws), @can_tell(draws.seeds, draws.first, site), site < @done
  claim result == @planting(draws.seeds, lane).error(site)

  if not @is_in_stretch { return @left_before[lane] - @left[lane] }

  step = site - draws.first
  if draws.tops[step][lane] < @stretch.floors[lane] {
    return @stretch.least + @stretch.excess[step - @stretch.first]
  }

  @replayed_error(draws, lane, step)
}

// Begins on the block that has just been drawn.
pub fn Planter.start_block(edit self, draws: Draws) {
  proved require @is_in(draws), @done == draws.first
  claim @is_in(draws) and @can_tell(draws.seeds, draws.first, draws.first)

  @sites.prefetch_after(draws.first)
  _ = @try_stretch(draws, @sites.block(draws.first))
}

// Plants what remains of the block that has been drawn.
pub fn Planter.finish_block(edit self, edit draws: Draws) {
  proved require @is_in(draws)
  claim draws.first == old draws.first and draws.seeds == old draws.seeds
  claim @follows(draws.seeds) and @done == min(draws.first + block_size, @sites.size)

  if @done < @block_end(draws) { @plant_until(edit draws, @block_end(draws)) }
}

// Whether what each lane has left fits in the sites to come. After the last site that means that
// its total was exact, and before then that it would be.
pub fn Planter.is_on_course(self) -> Bool {
  claim every seeds: Seeds {
    if @follows(seeds) { result }
  } by {
    prove every lane in 0..lanes.width { 0 <= @left[lane] - @gauge.spent[lane] <= @whole } by {
      planting.left_fits(@planting(seeds, lane), @done)
    }
  }

  for lane, left in @left {
    if not 0 <= left - @gauge.spent[lane] <= @whole { return false }
  }

  true
}

// Returns how many invoices are wrong in each lane, once every site has been planted.
pub fn Planter.wrong_invoices(self) -> Row {
  claim every seeds: Seeds {
    if @follows(seeds) and @done == @sites.size {
      every lane, count in result { count == @planting(seeds, lane).wrong_before(@sites.size) }
    }
  }

  @error_counts
}
