// Plants a different set of errors in each lane, in one pass and with nothing stored. The errors of
// a lane add up to exactly the misstatement, and each cent of room is as likely as any other to be
// wrong. This is the pivotal method of Deville and Tillé.
import cpu/simd512
import ./lanes { Row }
import ./money { Amount, Cents }
import ./patterns { Site }

// The state of one lane's xorshift128+ generator, which needs no multiplication.
pub data Seed { older: u64, newer: u64 }

pub type Planter {
  sites: [Site],  // the ones that haven't been reached
  left: Row,      // the cents that are still to be planted
  older: [u64; lanes.width],
  newer: [u64; lanes.width],
  // The last site's turn and its errors, which more than one plan may ask for.
  last_turn: Int = -1,
  last_errors: [Cents; lanes.width] = [0; lanes.width],
  error_counts: Row = [0; lanes.width],
  open_down_to: Int = Int.max_value(),
}

pub fn Planter.new(sites: [Site], misstatement: Cents, seeds: [Seed; lanes.width]) -> Planter {
  var older = [u64(0); lanes.width], newer = [u64(0); lanes.width]
  for lane, seed in seeds { (older[lane], newer[lane]) = (seed.older, seed.newer) }
  Planter { sites, left: [Int(misstatement); lanes.width], older, newer }
}

// Returns a site's error, when `left` is still to be planted and `draw` is a random number below
// `room + rest`. It's either the most or the least that still lets the total come out exactly, with
// odds that make its average the site's fair share, `left * room / (room + rest)`.
inline fn choose_error(left: Cents, room: Amount, rest: Cents, draw: Int) -> Cents {
  claim result <= left

  // If what's left fits in the ledger, the error fits in its site, and the remainder in the later
  // sites. So nothing is left after the last one.
  claim if left <= room + rest { result <= room and left - result <= rest }

  odds = min(max(left, room), max(rest, room + rest - left))
  if draw < odds { min(room, left) } else { max(left - rest, 0) }
}

// Scales 32 random bits to a number below `limit`. Only the top 32 bits of the limit are used,
// since vectors are quick to multiply those.
inline fn scale(bits: u32, limit: Int) -> Int {
  require 0 <= limit <= 2 * money.max_cents

  dropped = max(u64(limit).bit_width() - 32, 0)
  Int.wrap((u64(bits) *% u64(u32.wrap(limit >> dropped))) >> (32 - dropped))
}

inline fn next_bits(edit older: u64, edit newer: u64) -> u32 {
  bits = u32((older +% newer) >> 32)
  mixed = older ^ (older <<% 23)
  (older, newer) = (newer, mixed ^ newer ^ (mixed >> 18) ^ (newer >> 5))
  bits
}

// Plants errors in each site up to and including this turn.
fn Planter.plant_through(edit self, turn: Int) {
  while @sites.first() is some(site) and site.turn <= turn {
    if site.rest < @open_down_to { @open_down_to = open_down_to(@left, site.room + site.rest) }
    if site.rest < @open_down_to { @plant_next() } else { @plant_open(turn) }
  }
}

// A site is open if every lane could afford either to fill it or to pass it over, or has finished.
// `whole` is the room in the sites to come. Whatever is planted meanwhile, each of them is open if
// its `rest` is at least the result.
simd fn open_down_to(left: Row, whole: Int) -> Int {
  require 0 <= whole <= 2 * money.max_cents

  simd512.enable()
  var needed = 0
  for cents in left {
    needed = max(needed, if cents == 0 { 0 } else { max(cents, whole - cents) })
  }

  needed
}

// Plants one site, whether or not it's open.
simd fn Planter.plant_next(edit self) {
  simd512.enable()
  site = @sites[0]
  for lane in 0..lanes.width {
    draw = scale(next_bits(edit @older[lane], edit @newer[lane]), site.room + site.rest)
    error = choose_error(@left[lane], site.room, site.rest, draw)
    @last_errors[lane] = error
    @left[lane] -= error
    @error_counts[lane] += Int(error > 0)
  }

  @last_turn = site.turn
  @sites = @sites[1..]
}

// Plants a run of open sites, where nearly all of a rehearsal's time goes. At an open site,
// `choose_error` comes down to one comparison.
simd fn Planter.plant_open(edit self, turn: Int) {
  simd512.enable()
  var left = @left, older = @older, newer = @newer, errors = @last_errors, counts = @error_counts
  var done = 0
  (sites, lowest_rest) = (@sites, @open_down_to)
  for site in sites {
    if site.turn > turn or site.rest < lowest_rest { break }
    for lane in 0..lanes.width {
      draw = scale(next_bits(edit older[lane], edit newer[lane]), site.room + site.rest)
      is_wrong = draw < left[lane]
      errors[lane] = if is_wrong { site.room } else { 0 }

      // Neither can wrap: a lane can afford an open site, and counts each site at most once.
      left[lane] = left[lane] -% errors[lane]
      counts[lane] = counts[lane] +% Int(is_wrong)
    }

    done += 1
  }

  (@left, @older, @newer, @last_errors, @error_counts) = (left, older, newer, errors, counts)
  @last_turn = sites[done - 1].turn
  @sites = sites[done..]
}

// Returns each lane's error in the invoice that has this turn. Turns have to be asked for in order.
pub fn Planter.errors_at(edit self, turn: Size) -> [Cents; lanes.width] {
  require turn >= @last_turn

  @plant_through(turn)
  if @last_turn == turn { @last_errors } else { [0; lanes.width] }
}

// Plants the remaining errors, and returns how many invoices are wrong in each lane.
pub fn Planter.finish(edit self) -> Row {
  @plant_through(Int.max_value())
  if @left.any(cents => cents != 0) { panic("the sites have room for the whole misstatement") }
  @error_counts
}
