// How the headings and the bytes stand for the rooms.
part of sites

spec fn are_in_order(turns: Turns, size: Int) -> Bool {
  (if turns is :only(list) { list.size == size }) and every later in 0..size {
    every earlier in 0..later { turn_in(turns, earlier) < turn_in(turns, later) }
  }
}

proof fn turns_are_in_order(turns: Turns, size: Int) {
  require if turns is :only(list) {
    list.size == size and every site in 1..size { list[site - 1] < list[site] }
  }

  claim are_in_order(turns, size)
}

// Whether this room is at this step of the block between the two headings.
spec fn is_packed(heading: Heading, end: Int, excess: [u8], step: Int, room: Int) -> Bool {
  (start, width) = (heading.excess_at, (end - heading.excess_at) / block_size)
  0 <= step < block_size
    and 0 <= width <= 8
    and end == start + block_size * width
    and end <= excess.size
    and room == heading.least + packed.number_at(excess, start + step * width, width)
}

spec fn has_room(headings: [Heading], excess: [u8], site: Int, room: Int) -> Bool {
  block = site / block_size
  0 <= site
    and block + 1 < headings.size
    and is_packed(headings[block], headings[block + 1].excess_at, excess, site % block_size, room)
}

spec fn are_packed(headings: [Heading], excess: [u8], rooms: [Amount]) -> Bool {
  every site, room in rooms { has_room(headings, excess, site, room) }
}

proof fn room_stays(heading: Heading, end: Int, excess: [u8], longer: [u8], step: Int, room: Int) {
  require is_packed(heading, end, excess, step, room), excess.is_prefix_of(longer)
  claim is_packed(heading, end, longer, step, room)

  width = (end - heading.excess_at) / block_size
  at = heading.excess_at + step * width
  prove 0 <= step * width and step * width + width <= block_size * width
  packed.same_number(excess, at, longer, at, width)
}

proof fn still_packed(headings: [Heading], excess: [u8], longer: [u8], rooms: [Amount]) {
  require are_packed(headings, excess, rooms), excess.is_prefix_of(longer)
  claim are_packed(headings, longer, rooms)

  prove every site, room in rooms { has_room(headings, longer, site, room) } by {
    block = site / block_size
    prove has_room(headings, excess, site, room)
    room_stays(
      headings[block],
      headings[block + 1].excess_at,
      excess,
      longer,
      site % block_size,
      room,
    )
  }
}

proof fn one_more_block(
  headings: [Heading],
  excess: [u8],
  rooms: [Amount],
  longer: [u8],
  next: [Amount],
  least: Amount,
  width: Width,
) {
  require longer.size <= 1 << 48, excess.size <= longer.size

  spec ended = headings + [Heading { least: 0, excess_at: excess.size }]
  spec all = headings
    + [Heading { least, excess_at: excess.size }]
    + [Heading { least: 0, excess_at: longer.size }]

  require are_packed(ended, excess, rooms), rooms.size == headings.size * block_size
  require excess.is_prefix_of(longer), longer.size == excess.size + block_size * width
  require next.size <= block_size
  require every step, room in next {
    room == least + packed.number_at(longer, excess.size + step * width, width)
  }

  claim are_packed(all, longer, rooms + next)

  still_packed(ended, excess, longer, rooms)
  prove every site, room in rooms + next { has_room(all, longer, site, room) } by {
    if site < rooms.size {
      prove has_room(ended, longer, site, rooms[site])
    } else {
      prove site / block_size == headings.size and site % block_size == site - rooms.size
      prove room == next[site % block_size]
    }
  }
}

proof fn block_is_read(sites: Sites, first: Int, rooms: Rooms) {
  require first >= 0, first % block_size == 0, first / block_size + 1 < sites.headings.size

  spec (heading, next) =
    (sites.headings[first / block_size], sites.headings[first / block_size + 1])

  require rooms.least == heading.least,
    rooms.width == (next.excess_at - heading.excess_at) / block_size
  require heading.excess_at <= next.excess_at + 8 <= sites.excess.size
  require rooms.excess == sites.excess[heading.excess_at..next.excess_at + 8]

  claim rooms.are_of(sites, first)

  prove every site in first..min(first + block_size, sites.size) {
    rooms.room(site - first) == sites.rooms[site]
  } by {
    (step, width) = (site - first, rooms.width)
    prove site / block_size == first / block_size and site % block_size == step
    prove is_packed(heading, next.excess_at, sites.excess, step, sites.rooms[site])
    prove 0 <= step * width and step * width + width <= block_size * width
    packed.same_number(
      rooms.excess,
      step * width,
      sites.excess,
      heading.excess_at + step * width,
      width,
    )
  }
}
