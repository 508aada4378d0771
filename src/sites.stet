// The invoices that can be wrong under one pattern, and by how much, in the order of planting.
//
// The rooms never grow, and those in a block are close together. So a block holds its least room,
// and a byte or so for each site's excess over that.
import ./draws { block_size }
import ./money { Amount, Cents }
import ./packed { Width }

// Which turns have a site: all of them from one on, or just some.
pub type Turns = from(Int) | only(List<Int>)

data Heading { least: Int, excess_at: Size }

pub type Sites {
  pub readonly size: Size,
  pub readonly total: Cents,  // of their rooms
  turns: Turns,
  headings: List<Heading>,  // for each block, and one more to end the last
  excess: List<u8>,
}

// `room` gives each site's room, which can't be more than that of the site before.
pub fn Sites.new(size: Size, take turns: Turns, room: fn(Int) -> Amount) -> Sites {
  var headings = List<Heading>(), excess = List<u8>(), total = 0
  headings.reserve(size / block_size + 2)
  for first in 0..size by block_size {
    count = min(block_size, size - first)
    least = room(first + count - 1)
    width = packed.width_for(room(first) - least)
    headings.push(Heading { least, excess_at: excess.size })
    total += least * count
    if width == 0 { continue }

    var bytes = [u8(0); 8 * block_size]
    for step in 0..count {
      more = room(first + step) - least
      bytes.store_le64(step * width, u64(more))
      total += more
    }

    excess.extend(bytes[..block_size * width])
  }

  headings.push(Heading { least: 0, excess_at: excess.size })
  excess.grow_by(8, 0)
  Sites { size, total, turns, headings, excess }
}

pub inline fn Sites.turn(self, site: Int) -> Int {
  match @turns {
    :from(first) => first + site
    :only(turns) => turns[site]
  }
}

// Returns the site that has this turn, if any. The search starts from `cursor`, which begins as 0,
// so turns have to be asked for in order.
pub inline fn Sites.find(self, turn: Int, edit cursor: Int) -> Int? {
  match @turns {
    :from(first) => if first <= turn < first + @size { turn - first } else { none }
    :only(turns) => {
      while cursor < turns.size and turns[cursor] < turn { cursor += 1 }
      if turns.get(cursor) == turn { cursor } else { none }
    }
  }
}

// The rooms of one block's sites.
pub data Rooms { least: Amount, width: Width, excess: [u8] }

// Returns the rooms in the block that starts at this site.
pub inline fn Sites.block(self, first: Int) -> Rooms {
  (heading, next) = (@headings[first / block_size], @headings[first / block_size + 1])
  Rooms {
    least: heading.least,
    width: (next.excess_at - heading.excess_at) / block_size,
    excess: @excess[heading.excess_at..next.excess_at + 8],
  }
}

pub inline fn Sites.room(self, site: Int) -> Amount {
  @block(site - site % block_size).at(site % block_size)
}

// Starts to load the blocks that follow this one.
pub inline fn Sites.prefetch_after(self, first: Int) {
  @headings.prefetch(first / block_size + 16)
  at = @headings[first / block_size].excess_at
  @excess.prefetch(at + 512)
  @excess.prefetch(at + 576)
}

pub inline fn Rooms.at(self, step: Int) -> Amount {
  @least + packed.load(@excess, step * @width, @width)
}

// Gives how far the rooms from this step on are above `least`, in a block that's 1 or 2 bytes wide.
pub inline fn Rooms.excess_over<size>(self, first: Int, least: Amount, edit excess: [u16; size]) {
  require 1 <= @width <= 2

  // Nothing wraps, since `least` is the last of these rooms, and they never grow.
  less = u16(least - @least)
  if @width == 1 {
    bytes = @excess[first..][..size]
    for step in 0..size { excess[step] = u16(bytes[step]) -% less }
  } else {
    bytes = @excess[2 * first..][..2 * size]
    for step in 0..size { excess[step] = bytes.load_le16(2 * step) -% less }
  }
}
