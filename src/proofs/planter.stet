// Why the planter gives each lane the errors that `Planting` describes.
part of planter

proof fn scale_is_exact(bits: u32, limit: Int, dropped: Int) {
  require 0 <= limit <= 2 * money.max_cents, dropped == max(u64(limit).bit_width() - 32, 0)
  claim 0 <= dropped < 30 and limit >> dropped < 1 << 32
  claim (bits * (limit >> dropped)) >> (32 - dropped) == scaled(bits, limit) by { cases dropped }
}

// Whether these are a lane's figures just before this site.
spec fn has_reached(model: Planting, site: Int, left: Int, count: Int) -> Bool {
  left == model.left(site) and count == model.wrong_before(site)
}

// Whether it's ready to plant with 64 bits in a lane.
spec fn Planter.is_exact(self, draws: Draws, rooms: Rooms) -> Bool {
  @is_in(draws) and not @gauge.is_set and draws.are_whole() and rooms.are_of(@sites, draws.first)
}

// From one site to a later one, no more is planted than there's room for.
proof fn between(model: Planting, from: Int, to: Int) {
  require model.is_possible(), 0 <= from <= to <= model.rooms.size
  decreases to - from
  claim 0
    <= model.left(from) - model.left(to)
    <= room_from(model.rooms, from) - room_from(model.rooms, to)
  claim 0 <= model.wrong_before(to) - model.wrong_before(from) <= to - from

  if from < to {
    between(model, from, to - 1)
    planting.plant_site(model, to - 1)
  }
}

spec fn is_open(left: Int, whole: Int, limit: Int) -> Bool {
  left == 0 or (left <= limit and whole - left <= limit)
}

spec fn stays_open(model: Planting, from: Int, limit: Int) -> Bool {
  every site in from..model.rooms.size {
    is_open(model.left(site), room_from(model.rooms, site), limit)
  }
}

proof fn starts_open(model: Planting, from: Int, limit: Int) {
  require model.is_possible(), 0 <= from <= model.rooms.size
  require is_open(model.left(from), room_from(model.rooms, from), limit)
  claim every site in from..model.rooms.size {
    is_open(model.left(site), room_from(model.rooms, site), limit)
  }
}

proof fn at_open_site(model: Planting, from: Int, site: Int, limit: Int) {
  require model.is_possible(), 0 <= from <= site < model.rooms.size
  require stays_open(model, from, limit), room_from(model.rooms, site + 1) >= limit

  spec (left, whole) = (model.left(site), room_from(model.rooms, site))
  spec room = whole - room_from(model.rooms, site + 1)
  claim if scaled(model.seed.draw(site), whole) < left {
    has_reached(model, site + 1, left - room, model.wrong_before(site) + 1) and room <= left
  } else {
    has_reached(model, site + 1, left, model.wrong_before(site))
  }

  claim room > 0 and 0 <= model.wrong_before(site) <= site

  planting.plant_site(model, site)

  // This is what brings the choice of an error down to one comparison.
  planting.by_odds(left, room, whole, model.seed.draw(site))
}
