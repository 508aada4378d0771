// Plants a different set of errors in each lane, in one pass and with nothing stored. The errors of
// a lane add up to exactly the misstatement, and each cent of room is as likely as any other to be
// wrong. This is the pivotal method of Deville and Tillé.
//
// Most of a long ledger is planted in stretches. This part plants the rest, with 64 bits in a lane.
part stretches, proofs/planter, proofs/levels, proofs/guesses

import masks
import cpu/simd512
import ./draws { Draws, block_size, group_size, is_top_of }
import ./lanes { Mask, Row, Shorts }
import ./money { Amount, Cents }
import ./planting { fair_error, scaled }
import ./sites { Rooms, Sites }

pub type Planter {
  pub readonly sites: read Sites,
  done: Int = 0,              // how many of them have been planted
  pub readonly whole: Cents,  // the room in the others
  left: Row,                  // the cents still to be planted, before the gauge's are taken off
  cursor: Int = 0,            // where `site_at` has got to
  // What was left before the last site that an audit asked about.
  left_before: Row = [0; lanes.width],
  error_counts: Row = [0; lanes.width],
  open_down_to: Int = Int.max_value(),
  drift: F32,  // how fast a stretch's floor and ceiling part, which only affects speed
  gauge: Gauge = Gauge {},
  stretch: Stretch = Stretch {},
  is_in_stretch: Bool = false,  // whether the last site was planted in a stretch
}

pub fn Planter.new(sites: Sites, misstatement: Cents) -> Planter {
  Planter {
    sites,
    whole: sites.total,
    drift: F32(misstatement) / F32(sites.total) + 0.02,
    left: [Int(misstatement); lanes.width],
  }
}

// Returns a site's error, when `left` is still to be planted and `draw` is a random number below
// `room + rest`. It's either the most or the least that still lets the total come out exactly, with
// odds that make its average the site's fair share, `left * room / (room + rest)`.
inline fn choose_error(left: Cents, room: Amount, rest: Cents, draw: Int) -> Cents {
  claim result <= left

  // If what's left fits in the ledger, the error fits in its site, and the remainder in the later
  // sites. So nothing is left after the last one.
  claim if left <= room + rest { result <= room and left - result <= rest }

  odds = min(max(left, room), max(rest, room + rest - left))
  if draw < odds { min(room, left) } else { max(left - rest, 0) }
}

// Scales 32 random bits to a number below `limit`. Only the top 32 bits of the limit are used,
// since vectors are quick to multiply those.
inline fn scale(bits: u32, limit: Int) -> Int {
  require 0 <= limit <= 2 * money.max_cents
  claim result == scaled(bits, limit)

  dropped = max(u64(limit).bit_width() - 32, 0)
  proof scale_is_exact(bits, limit, dropped)
  Int.wrap((u64(bits) *% u64(u32.wrap(limit >> dropped))) >> (32 - dropped))
}

inline fn error_for(bits: u32, left: Cents, room: Amount, rest: Cents) -> Cents {
  claim if left <= room + rest { result == fair_error(left, room, room + rest, bits) }

  proof if left <= room + rest { planting.by_odds(left, room, room + rest, bits) }
  choose_error(left, room, rest, scale(bits, room + rest))
}

// Plants at least the sites before `end`, which are in the block that has been drawn.
fn Planter.plant_until(edit self, edit draws: Draws, end: Int) {
  rooms = @sites.block(draws.first)
  while @done < end {
    if @try_stretch(draws, rooms) { continue }

    draws.need_bits()
    @empty_gauge()
    @is_in_stretch = false
    next_try = min((@done + 1).round_up(shortest_stretch), end)
    while @done < next_try {
      rest = @whole - rooms.at(@done - draws.first)
      if rest < @open_down_to { @open_down_to = open_down_to(@left, @whole) }
      if rest < @open_down_to {
        @plant_next(draws, rooms)
      } else {
        @plant_open(draws, rooms, next_try)
      }
    }
  }
}

// A site is open if every lane could afford either to fill it or to pass it over, or has finished.
// `whole` is the room in the sites to come. Whatever is planted meanwhile, each of them is open if
// its `rest` is at least the result.
simd fn open_down_to(left: Row, whole: Int) -> Int {
  require 0 <= whole <= 2 * money.max_cents

  simd512.enable()
  var needed = 0
  for cents in left {
    needed = max(needed, if cents == 0 { 0 } else { max(cents, whole - cents) })
  }

  needed
}

// Plants one site, whether or not it's open.
simd fn Planter.plant_next(edit self, draws: Draws, rooms: Rooms) {
  simd512.enable()
  (room, bits) = (rooms.at(@done - draws.first), draws.bits[@done - draws.first])
  rest = Cents(@whole - room)
  for lane in 0..lanes.width {
    error = error_for(bits[lane], @left[lane], room, rest)
    @left[lane] -= error
    @error_counts[lane] += Int(error > 0)
  }

  (@done, @whole) = (@done + 1, rest)
}

// Plants sites before `end` for as long as they're open. At an open site, `choose_error` comes down
// to one comparison.
simd fn Planter.plant_open(edit self, draws: Draws, rooms: Rooms, end: Int) {
  simd512.enable()
  first = @done - draws.first
  var wholes = [Cents(0); block_size + 1], last = first
  wholes[first] = @whole
  while last < end - draws.first and wholes[last] - rooms.at(last) >= @open_down_to {
    wholes[last + 1] = wholes[last] - rooms.at(last)
    last += 1
  }

  for group in 0..lanes.width by group_size {
    var left = [0; group_size], counts = [0; group_size]
    for k in 0..group_size {
      (left[k], counts[k]) = (@left[group + k], @error_counts[group + k])
    }

    for step in first..last {
      (whole, room, bits) = (wholes[step], wholes[step] - wholes[step + 1], draws.bits[step])
      for k in 0..group_size {
        is_wrong = scale(bits[group + k], whole) < left[k]

        // Neither can wrap: a lane can afford an open site, and counts each site at most once.
        left[k] = if is_wrong { left[k] -% room } else { left[k] }
        counts[k] = if is_wrong { counts[k] +% 1 } else { counts[k] }
      }
    }

    for k in 0..group_size {
      (@left[group + k], @error_counts[group + k]) = (left[k], counts[k])
    }
  }

  (@done, @whole) = (draws.first + last, wholes[last])
}

pub fn Planter.is_done(self) -> Bool { @done == @sites.size }

fn Planter.block_end(self, draws: Draws) -> Int { min(draws.first + block_size, @sites.size) }

// Returns the turn of the last site in the block that has been drawn.
pub fn Planter.last_turn(self, draws: Draws) -> Int { @sites.turn(@block_end(draws) - 1) }

// Returns the site that has this turn, if any. Turns have to be asked for in order.
pub inline fn Planter.site_at(edit self, turn: Int) -> Int? { @sites.find(turn, edit @cursor) }

// Returns those of the lanes that may have an error at this site. Sites have to be asked for in
// order, and each while its block is the one that's drawn.
pub inline fn Planter.suspects(edit self, edit draws: Draws, site: Int, among: Mask) -> Mask {
  if site >= @done or not @is_in_stretch {
    if among.is_empty() { return among }
    @plant_through(edit draws, site)
    if not @is_in_stretch { return @lanes_just_planted().in_both(among) }
  }

  tops = draws.tops[site - draws.first]
  Mask.of(lane => tops[lane] < @stretch.ceilings[lane]).in_both(among)
}

simd fn Planter.lanes_just_planted(self) -> Mask {
  simd512.enable()
  Mask.of(lane => @left[lane] != @left_before[lane])
}

fn Planter.plant_through(edit self, edit draws: Draws, site: Int) {
  @plant_until(edit draws, site)
  if @done == site and not @try_stretch(draws, @sites.block(draws.first)) {
    @empty_gauge()
    @left_before = @left
    @plant_until(edit draws, site + 1)
  }
}

// Returns the error in a lane that `suspects` has just returned for this site.
pub inline fn Planter.error(self, draws: Draws, site: Int, lane: Int) -> Cents {
  if not @is_in_stretch { return @left_before[lane] - @left[lane] }

  step = site - draws.first
  if draws.tops[step][lane] < @stretch.floors[lane] {
    return @stretch.least + @stretch.excess[step - @stretch.first]
  }

  @replayed_error(draws, lane, step)
}

// Begins on the block that has just been drawn.
pub fn Planter.start_block(edit self, draws: Draws) {
  @sites.prefetch_after(draws.first)
  _ = @try_stretch(draws, @sites.block(draws.first))
}

// Plants what remains of the block that has been drawn.
pub fn Planter.finish_block(edit self, edit draws: Draws) {
  if @done < @block_end(draws) { @plant_until(edit draws, @block_end(draws)) }
}

// Returns how many invoices are wrong in each lane, once every site has been planted.
pub fn Planter.wrong_invoices(self) -> Row {
  if @left.any(cents => cents != 0) { panic("the sites have room for the whole misstatement") }
  @error_counts
}
