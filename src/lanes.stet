// Trials run side by side, one in each lane of a few vectors.
import masks

pub const width = 128

// One number for each lane.
pub type Row = [Int; width]
pub type Shorts = [u16; width]

pub inline fn most(row: Row) -> Int {
  claim every number in row { number <= result }

  var high = Int.min_value()
  for lane in 0..width { high = max(high, row[lane]) }

  high
}

// A set of lanes, with a bit for each.
pub data Mask { low: u64 = 0, high: u64 = 0 }

pub inline fn Mask.of(has: fn(Int) -> Bool) -> Mask {
  claim every lane in 0..width { result.has(lane) == has(lane) }

  Mask {
    low: masks.bitmask_x64(lane => has(lane)),
    high: masks.bitmask_x64(lane => has(64 + lane)),
  }
}

pub inline fn Mask.is_empty(self) -> Bool {
  claim if result {
    every lane in 0..width { not @has(lane) }
  }

  @low | @high == 0
}

pub fn Mask.count(self) -> Int {
  claim result == range_list(0, width).count(lane => @has(lane))

  proof ones_are_lanes(self, width)
  @low.count_ones() + @high.count_ones()
}

spec fn ones_below(word: u64, end: Int) -> Int {
  if end <= 0 {
    0
  } else if end >= 64 {
    word.count_ones()
  } else {
    (word <<% (64 - end)).count_ones()
  }
}

proof fn one_more_one(word: u64, at: Int) {
  require 0 <= at < 64
  claim ones_below(word, at + 1) == ones_below(word, at) + Int(has_bit(word, at))
}

proof fn ones_are_lanes(mask: Mask, end: Int) {
  require 0 <= end <= width
  claim ones_below(mask.low, end) + ones_below(mask.high, end - 64)
    == range_list(0, end).count(lane => mask.has(lane))

  if end > 0 {
    ones_are_lanes(mask, end - 1)
    if end <= 64 { one_more_one(mask.low, end - 1) } else { one_more_one(mask.high, end - 65) }
  }
}

pub inline fn Mask.has(self, lane: Int) -> Bool {
  ((if lane < 64 { @low } else { @high }) >> (lane & 63)) & 1 == 1
}

// This takes no branch, for a condition that's hard to predict.
pub inline fn Mask.remove_if(edit self, lane: Int, condition: Bool) {
  claim if 0 <= lane < width {
    every each in 0..width {
      @has(each) == ((old self).has(each) and not (each == lane and condition))
    }
  }

  @low &= ~(u64(condition & (lane < 64)) << (lane & 63))
  @high &= ~(u64(condition & (lane >= 64)) << (lane & 63))
}

pub inline fn Mask.in_both(self, other: Mask) -> Mask {
  claim every lane in 0..width { result.has(lane) == (@has(lane) and other.has(lane)) }

  Mask { low: @low & other.low, high: @high & other.high }
}

// Removes the lowest lane, and returns it.
pub inline fn Mask.pop(edit self) -> Int? {
  claim if result is some(lane) { 0 <= lane < width and (old self).has(lane) }
  claim every lane in 0..width {
    @has(lane) == ((old self).has(lane) and result != lane)
      and (result is not none or not @has(lane))
  }

  if @is_empty() { return none }

  is_high = @low == 0
  lane = 64 * Int(is_high) + masks.first_set_bit(if is_high { @high } else { @low })
  @high = if is_high { masks.clear_first_set_bit(@high) } else { @high }
  @low = masks.clear_first_set_bit(@low)
  lane
}

test "a mask gives back its lanes in order" (chosen: [Bool; width]) {
  var mask = Mask.of(lane => chosen[lane])
  expect mask.count() == chosen.count(is_chosen => is_chosen)
  for lane, is_chosen in chosen {
    expect mask.has(lane) == is_chosen
    if is_chosen { expect mask.pop() == lane }
  }

  expect mask.pop() is none
}
