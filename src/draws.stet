// Each lane's random numbers. A trial's nth site takes its nth draw under every pattern, so they're
// drawn once for all the patterns, a block at a time.
import cpu/simd512
import ./lanes

pub const block_size = 64

// How many lanes of 64 bits are kept in registers at once.
pub const group_size = 32

// The state of one lane's xorshift128+ generator, which needs no multiplication.
pub data Seed { older: u64, newer: u64 }

pub inline fn next_bits(edit older: u64, edit newer: u64) -> u32 {
  bits = u32((older +% newer) >> 32)
  mixed = older ^ (older <<% 23)
  (older, newer) = (newer, mixed ^ newer ^ (mixed >> 18) ^ (newer >> 5))
  bits
}

pub type Draws {
  // The site that takes the first draw of this block.
  pub readonly first: Int = -block_size,
  pub readonly bits: List<[u32; lanes.width]>,
  seeds: [Seed; lanes.width],
}

pub fn Draws.new(seeds: [Seed; lanes.width]) -> Draws {
  Draws { bits: List.filled(block_size, [u32(0); lanes.width]), seeds }
}

// Draws the next block.
pub simd fn Draws.advance(edit self) {
  simd512.enable()
  @first += block_size
  for group in 0..lanes.width by group_size {
    var older = [u64(0); group_size], newer = [u64(0); group_size]
    for k, seed in @seeds[group..group + group_size] {
      (older[k], newer[k]) = (seed.older, seed.newer)
    }

    for edit bits in @bits {
      for k in 0..group_size { bits[group + k] = next_bits(edit older[k], edit newer[k]) }
    }

    for k in 0..group_size {
      @seeds[group + k] = Seed { older: older[k], newer: newer[k] }
    }
  }
}
