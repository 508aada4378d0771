// How the headings and the bytes stand for the rooms.
part of sites

spec fn are_in_order(turns: Turns, size: Int) -> Bool {
  (if turns is :only(list) { list.size == size }) and every later in 0..size {
    every earlier in 0..later { turn_in(turns, earlier) < turn_in(turns, later) }
  }
}

proof fn turns_are_in_order(turns: Turns, size: Int) {
  require if turns is :only(list) {
    list.size == size and every site in 1..size { list[site - 1] < list[site] }
  }

  claim are_in_order(turns, size)
}

// Whether this room is at this step of the block between the two headings.
spec fn is_packed(heading: Heading, end: Int, excess: [u8], step: Int, room: Int) -> Bool {
  (start, width) = (heading.excess_at, (end - heading.excess_at) / block_size)
  0 <= step < block_size
    and 0 <= width <= 8
    and end == start + block_size * width
    and end <= excess.size
    and room == heading.least + packed.number_at(excess, start + step * width, width)
}

spec fn has_room(headings: [Heading], excess: [u8], site: Int, room: Int) -> Bool {
  block = site / block_size
  0 <= site
    and block + 1 < headings.size
    and is_packed(headings[block], headings[block + 1].excess_at, excess, site % block_size, room)
}

spec fn are_packed(headings: [Heading], excess: [u8], rooms: [Amount]) -> Bool {
  every site, room in rooms { has_room(headings, excess, site, room) }
}

proof fn still_packed(headings: [Heading], excess: [u8], longer: [u8], rooms: [Amount]) {
  require are_packed(headings, excess, rooms), excess.is_prefix_of(longer)
  claim are_packed(headings, longer, rooms)
}

proof fn one_more_block(
  headings: [Heading],
  excess: [u8],
  rooms: [Amount],
  longer: [u8],
  next: [Amount],
  least: Amount,
  width: Width,
) {
  require longer.size <= 1 << 48, excess.size <= longer.size

  spec ended = headings + [Heading { least: 0, excess_at: excess.size }]
  spec all = headings
    + [Heading { least, excess_at: excess.size }]
    + [Heading { least: 0, excess_at: longer.size }]

  require are_packed(ended, excess, rooms), rooms.size == headings.size * block_size
  require excess.is_prefix_of(longer), longer.size == excess.size + block_size * width
  require next.size <= block_size
  require every step, room in next {
    room == least + packed.number_at(longer, excess.size + step * width, width)
  }

  claim are_packed(all, longer, rooms + next)
}
