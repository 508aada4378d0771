// What one trial's errors are, when they're planted a site at a time. None of this is run. The
// planter is proved to give these errors, whichever way it works them out.
import ./draws { Seed }
import ./money { Amount }

pub spec data Planting { rooms: List<Amount>, misstatement: Int, seed: Seed }

pub spec fn Planting.is_possible(self) -> Bool {
  0 <= @misstatement <= @rooms.sum() <= money.max_cents
}

// The room in this site and the later ones.
pub spec fn room_from(rooms: [Amount], site: Int) -> Int {
  claim result >= 0

  if 0 <= site <= rooms.size { rooms[site..].sum() } else { 0 }
}

// What's still to be planted before this site.
pub spec fn Planting.left(self, site: Int) -> Int {
  opaque
  if site <= 0 { return @misstatement }

  before = @left(site - 1)
  room = @rooms.get(site - 1) else return before
  before - fair_error(before, room, room_from(@rooms, site - 1), @seed.draw(site - 1))
}

pub spec fn Planting.error(self, site: Int) -> Int { @left(site) - @left(site + 1) }

// How many of the sites before this one are wrong.
pub spec fn Planting.wrong_before(self, site: Int) -> Int {
  range_list(0, site).count(each => @error(each) > 0)
}

// The most or the least that still lets the total come out exactly. It's the most with the chance
// that makes its average the site's fair share, `left * room / whole`.
pub spec fn fair_error(left: Int, room: Int, whole: Int, bits: u32) -> Int {
  opaque
  (most, least) = (min(room, left), max(left - (whole - room), 0))
  if scaled(bits, whole) * (most - least) < left * room - least * whole { most } else { least }
}

// The bits as a fraction of `limit`, which is first cut down to its top 32 bits.
pub spec fn scaled(bits: u32, limit: Int) -> Int {
  opaque
  if not 0 <= limit <= 2 * money.max_cents { return 0 }

  unit = 1 << max(u64(limit).bit_width() - 32, 0)
  bits * (limit / unit * unit) / (1 << 32)
}

// Whatever the random numbers are, the errors add up to exactly the misstatement, and each fits in
// its site.
pub proof fn errors_are_exact(planting: Planting) {
  require planting.is_possible()

  spec size = planting.rooms.size
  claim range_list(0, size).sum(site => planting.error(site)) == planting.misstatement
  claim every site, room in planting.rooms { 0 <= planting.error(site) <= room } by {
    plant_site(planting, site)
  }

  left_fits(planting, size)
  errors_add_up(planting, size)
}

proof fn errors_add_up(planting: Planting, end: Int) {
  require end >= 0
  claim range_list(0, end).sum(site => planting.error(site))
    == planting.misstatement - planting.left(end)

  if end > 0 { errors_add_up(planting, end - 1) }
}

pub proof fn left_fits(planting: Planting, site: Int) {
  require planting.is_possible(), 0 <= site <= planting.rooms.size
  claim 0 <= planting.left(site) <= room_from(planting.rooms, site) <= money.max_cents
  claim site > 0 or planting.left(site) == planting.misstatement

  if site > 0 { left_fits(planting, site - 1) }
}

// All that a proof needs to know about one site.
pub proof fn plant_site(planting: Planting, site: Int) {
  require planting.is_possible(), 0 <= site < planting.rooms.size

  spec (left, room, whole) =
    (planting.left(site), planting.rooms[site], room_from(planting.rooms, site))
  claim planting.error(site) == fair_error(left, room, whole, planting.seed.draw(site))
  claim 0 <= planting.error(site) <= min(room, left) and left <= whole <= money.max_cents
  claim whole == room + room_from(planting.rooms, site + 1)
  claim planting.wrong_before(site + 1)
    == planting.wrong_before(site) + Int(planting.error(site) > 0)
}

// The choice needs no multiplication.
pub proof fn by_odds(left: Int, room: Int, whole: Int, bits: u32) {
  require 0 <= left <= whole, 0 < room <= whole

  spec rest = whole - room
  spec odds = min(max(left, room), max(rest, whole - left))
  claim fair_error(left, room, whole, bits)
    == if scaled(bits, whole) < odds { min(room, left) } else { max(left - rest, 0) }

  (most, least) = (min(room, left), max(left - rest, 0))
  prove left * room - least * whole == odds * (most - least)
}
