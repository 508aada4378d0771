// The invoices that can be wrong under one pattern, and by how much, in the order of planting.
//
// The rooms never grow, and those in a block are close together. So a block holds its least room,
// and a byte or so for each site's excess over that.
part proofs/sites

import ./draws { block_size }
import ./money { Amount, Cents }
import ./packed { Width }

// Which turns have a site: all of them from one on, or just some.
pub type Turns = from(Int) | only(List<Int>)

data Heading { least: Int, excess_at: Size }

pub type Sites {
  pub readonly size: Size,
  pub readonly total: Cents,  // of their rooms
  turns: Turns,
  headings: List<Heading>,  // for each block, and one more to end the last
  excess: List<u8>,
  pub readonly rooms: ProofOnly<List<Amount>>,
}
  claim @rooms.size == @size and @total == @rooms.sum() and never_grow(@rooms)
  claim are_packed(@headings, @excess, @rooms)
  claim are_in_order(@turns, @size)

pub spec fn never_grow(rooms: [Amount]) -> Bool {
  every later in 0..rooms.size {
    every earlier in 0..later { rooms[earlier] >= rooms[later] }
  }
}

// `room` gives each site's room, which can't be more than that of the site before.
pub fn Sites.new(size: Size, take turns: Turns, room: pure fn(Int) -> Amount) -> Sites {
  require if turns is :only(list) {
    list.size == size and every site in 1..size { list[site - 1] < list[site] }
  }

  claim result.size == size
  claim every site in 0..size {
    result.rooms[site] == room(site) and result.turn_at(site) == turn_in(old turns, site)
  }

  var headings = List<Heading>(), excess = List<u8>(), total = 0, last: Amount = money.max_cents
  spec var rooms = List<Amount>()
  headings.reserve(size / block_size + 2)
  for block in 0..size.ceil_div(block_size) {
    invariant headings.size == block and rooms.size == min(block * block_size, size)
    invariant every site, each in rooms { each == room(site) and each >= last }
    invariant total == rooms.sum() and never_grow(rooms)
    invariant are_packed(headings + [Heading { least: 0, excess_at: excess.size }], excess, rooms)

    first = block * block_size
    var next = [Amount(1); block_size]
    count = min(block_size, size - first)
    spec before = rooms
    for step in 0..count {
      invariant rooms == before + next[..step] and total == rooms.sum() and never_grow(rooms)
      invariant every site, each in rooms { each == room(site) and each >= last }

      next[step] = room(first + step)
      if next[step] > last { panic("the rooms never grow") }
      (last, total) = (next[step], total + next[step])
      spec rooms = rooms + [last]
    }

    spec (earlier, bytes) = (headings, excess)
    headings.push(Heading { least: last, excess_at: excess.size })
    width = pack_block(edit excess, next[..count], last)
    proof one_more_block(earlier, bytes, before, excess, next[..count], last, width)
  }

  headings.push(Heading { least: 0, excess_at: excess.size })
  spec bytes = excess
  excess.grow_by(8, 0)
  proof still_packed(headings, bytes, excess, rooms)
  proof turns_are_in_order(turns, size)
  Sites { size, total, turns, headings, excess, rooms: proof_only(rooms) }
}

// Adds a whole block of excesses, even if there are fewer rooms, and returns their width.
inline fn pack_block(edit excess: List<u8>, rooms: [Amount], least: Amount) -> Width {
  proved require 0 < rooms.size <= block_size, every room in rooms { least <= room <= rooms[0] }
  claim (old excess).is_prefix_of(excess) and excess.size == old excess.size + block_size * result
  claim every step, room in rooms {
    room == least + packed.number_at(excess, old excess.size + step * result, result)
  }

  width = packed.width_for(rooms[0] - least)
  var bytes = [u8(0); 8 * block_size]
  for step, room in rooms {
    packed.store_last(edit bytes, step * width, width, room - least)
  }

  excess.extend(bytes[..block_size * width])

  width
}

pub spec fn turn_in(turns: Turns, site: Int) -> Int {
  match turns {
    :from(first) => first + site
    :only(list) => list.get(site) else 0
  }
}

pub spec fn Sites.turn_at(self, site: Int) -> Int { turn_in(@turns, site) }

pub inline fn Sites.turn(self, site: Int) -> Int {
  claim result == @turn_at(site)

  match @turns {
    :from(first) => first + site
    :only(turns) => turns[site]
  }
}

// Whether no site before this one has this turn, or a later one.
pub spec fn Sites.starts_by(self, site: Int, turn: Int) -> Bool {
  0 <= site <= @size and (site == 0 or @turn_at(site - 1) < turn)
}

// Returns the site that has this turn, if any. The search starts from `cursor`, which begins as 0,
// so turns have to be asked for in order.
pub inline fn Sites.find(self, turn: Int, edit cursor: Int) -> Int? {
  spec is_in_order = @starts_by(old cursor, turn)
  claim if is_in_order { @starts_by(cursor, turn) }
  claim if result is some(site) {
    0 <= site < @size and @turn_at(site) == turn
  } else if is_in_order {
    every site in 0..@size { @turn_at(site) != turn }
  }

  match @turns {
    :from(first) => if first <= turn < first + @size { turn - first } else { none }
    :only(turns) => {
      while cursor < turns.size and turns[cursor] < turn { cursor += 1 }

      if turns.get(cursor) == turn { cursor } else { none }
    }
  }
}

// The rooms of one block's sites.
pub data Rooms { least: Amount, width: Width, excess: [u8] }

pub spec fn Rooms.room(self, step: Int) -> Int {
  @least + packed.number_at(@excess, step * @width, @width)
}

pub spec fn Rooms.are_of(self, sites: Sites, first: Int) -> Bool {
  first >= 0 and every site in first..min(first + block_size, sites.size) {
    @room(site - first) == sites.rooms[site]
  }
}

// Returns the rooms in the block that starts at this site.
pub inline fn Sites.block(self, first: Int) -> Rooms {
  claim if first >= 0 and first % block_size == 0 { result.are_of(self, first) }

  (heading, next) = (@headings[first / block_size], @headings[first / block_size + 1])
  rooms = Rooms {
    least: heading.least,
    width: (next.excess_at - heading.excess_at) / block_size,
    excess: @excess[heading.excess_at..next.excess_at + 8],
  }

  rooms
}

pub inline fn Sites.room(self, site: Int) -> Amount {
  claim if 0 <= site < @size { result == @rooms[site] }

  @block(site - site % block_size).at(site % block_size)
}

// Starts to load the blocks that follow this one.
pub inline fn Sites.prefetch_after(self, first: Int) {
  @headings.prefetch(first / block_size + 16)
  at = @headings[first / block_size].excess_at
  @excess.prefetch(at + 512)
  @excess.prefetch(at + 576)
}

pub inline fn Rooms.at(self, step: Int) -> Amount {
  claim result == @room(step)

  @least + packed.load(@excess, step * @width, @width)
}

pub spec fn Rooms.exceeds(self, step: Int, least: Int, more: u16) -> Bool {
  if @room(step) >= least { @room(step) == least + more }
}

// Gives how far the rooms from this step on are above `least`, in a block that's 1 or 2 bytes wide.
pub inline fn Rooms.excess_over<size>(self, first: Int, least: Amount, edit excess: [u16; size]) {
  require 1 <= @width <= 2
  claim every step in 0..size { @exceeds(first + step, least, excess[step]) }

  less = u16(least - @least)
  if @width == 1 {
    bytes = @excess[first..][..size]
    for step in 0..size { excess[step] = u16(bytes[step]) -% less }
  } else {
    bytes = @excess[2 * first..][..2 * size]
    for step in 0..size { excess[step] = bytes.load_le16(2 * step) -% less }
  }
}
