// Each lane's random numbers. A trial's nth site takes its nth draw under every pattern, so they're
// drawn once for all the patterns, a block at a time.
//
// The top 16 bits of a draw nearly always decide it. So each generator is kept as 16-bit limbs, 32
// lanes to a vector, and only those bits are worked out, unless someone asks for the rest.
import masks
import cpu/simd512
import ./lanes { Mask, Shorts }

pub const block_size = 64

// How many lanes' generators are kept in registers at once.
pub const group_size = 32

// The state of one lane's xorshift128+ generator, which needs no multiplication.
pub data Seed { older: u64, newer: u64 }

inline fn Seed.next(edit self) -> u32 { next_bits(edit @older, edit @newer) }

inline fn next_bits(edit older: u64, edit newer: u64) -> u32 {
  bits = u32((older +% newer) >> 32)
  mixed = older ^ (older <<% 23)
  (older, newer) = (newer, mixed ^ newer ^ (mixed >> 18) ^ (newer >> 5))
  bits
}

// One half of a group's generators, from the lowest limb up.
type Limbs = [[u16; group_size]; 4]

data Group { older: Limbs, newer: Limbs }

inline fn joined(limbs: Limbs, k: Int) -> u64 {
  low = u32(limbs[0][k]) | (u32(limbs[1][k]) << 16)
  high = u32(limbs[2][k]) | (u32(limbs[3][k]) << 16)
  u64(low) | (u64(high) << 32)
}

// Returns a limb of a number that's shifted down, given the limb above it.
inline fn down(limb: u16, above: u16, bits: Int) -> u16 { (limb >> bits) | (above <<% (16 - bits)) }

// Does what `next_bits` does, and returns the sum of just the top limbs.
inline fn next_tops(edit older: Limbs, edit newer: Limbs) -> [u16; group_size] {
  var tops = [u16(0); group_size], next = [[u16(0); group_size]; 4]
  for k in 0..group_size {
    (o0, o1, o2, o3) = (older[0][k], older[1][k], older[2][k], older[3][k])
    (n0, n1, n2, n3) = (newer[0][k], newer[1][k], newer[2][k], newer[3][k])
    tops[k] = o3 +% n3
    (m1, m2, m3) = (o1 ^ (o0 <<% 7), o2 ^ down(o0, o1, 9), o3 ^ down(o1, o2, 9))
    next[0][k] = o0 ^ n0 ^ down(m1, m2, 2) ^ down(n0, n1, 5)
    next[1][k] = m1 ^ n1 ^ down(m2, m3, 2) ^ down(n1, n2, 5)
    next[2][k] = m2 ^ n2 ^ (m3 >> 2) ^ down(n2, n3, 5)
    next[3][k] = m3 ^ n3 ^ (n3 >> 5)
  }

  copy_limbs(edit older, newer)
  copy_limbs(edit newer, next)
  tops
}

// An assignment of the whole would go through memory.
inline fn copy_limbs(edit to: Limbs, from: Limbs) {
  for limb in 0..4 { to[limb] = from[limb] }
}

inline fn Group.store(edit self, older: Limbs, newer: Limbs) {
  copy_limbs(edit @older, older)
  copy_limbs(edit @newer, newer)
}

const group_count = lanes.width / group_size

pub type Draws {
  // The site that takes the first draw of this block.
  pub readonly first: Int = -block_size,
  // Each draw's top 16 bits, or one less than that, since the carry into them is left out.
  pub readonly tops: List<Shorts>,
  // All 32 bits of each draw, after a call of `need_bits`.
  pub readonly bits: List<[u32; lanes.width]>,
  has_bits: Bool = false,
  // The generators before this block, so that its draws can be repeated, and after it.
  before: [Group; group_count],
  after: [Group; group_count],
}

pub fn Draws.new(seeds: [Seed; lanes.width]) -> Draws {
  blank = [[u16(0); group_size]; 4]
  var groups = [Group { older: blank, newer: blank }; group_count]
  for lane, seed in seeds {
    edit group = groups[lane / group_size]
    for limb in 0..4 {
      group.older[limb][lane % group_size] = u16.wrap(seed.older >> (16 * limb))
      group.newer[limb][lane % group_size] = u16.wrap(seed.newer >> (16 * limb))
    }
  }

  Draws {
    tops: List.filled(block_size, [u16(0); lanes.width]),
    bits: List.filled(block_size, [u32(0); lanes.width]),
    before: groups,
    after: groups,
  }
}

// Draws the next block.
pub simd fn Draws.advance(edit self) {
  simd512.enable()
  (@first, @has_bits) = (@first + block_size, false)
  for group in 0..group_count {
    var older = [[u16(0); group_size]; 4], newer = [[u16(0); group_size]; 4]
    copy_limbs(edit older, @after[group].older)
    copy_limbs(edit newer, @after[group].newer)
    var highest = [u16(0); group_size]
    @before[group].store(older, newer)

    // With 8 steps unrolled, the limbs change places without being moved.
    for first in 0..@tops.size by 8 {
      edit rows = @tops[first..][..8]
      for step in 0..8 {
        tops = next_tops(edit older, edit newer)
        for k in 0..group_size {
          rows[step][group * group_size + k] = tops[k]
          highest[k] = max(highest[k], tops[k])
        }
      }
    }

    @after[group].store(older, newer)

    // A carry would take the highest sum around to 0.
    var wrapping = u64(masks.bitmask_x32(k => highest[k] == 0xffff))
    while wrapping != 0 {
      @add_carries(group * group_size + masks.first_set_bit(wrapping))
      wrapping = masks.clear_first_set_bit(wrapping)
    }
  }
}

fn Draws.add_carries(edit self, lane: Int) {
  var seed = @seed_of(lane)
  for edit tops in @tops { tops[lane] = u16(seed.next() >> 16) }
}

// Returns a lane's generator as it was before this block.
inline fn Draws.seed_of(self, lane: Int) -> Seed {
  require 0 <= lane < lanes.width

  group = @before[lane / group_size]
  Seed {
    older: joined(group.older, lane % group_size),
    newer: joined(group.newer, lane % group_size),
  }
}

// Returns all 32 bits of one draw.
pub fn Draws.bits_at(self, step: Int, lane: Int) -> u32 {
  var seed = @seed_of(lane)
  for _ in 0..step { _ = seed.next() }
  seed.next()
}

pub simd fn Draws.need_bits(edit self) {
  simd512.enable()
  if @has_bits { return }

  @has_bits = true
  for group, limbs in @before {
    var older = [u64(0); group_size], newer = [u64(0); group_size]
    for k in 0..group_size {
      (older[k], newer[k]) = (joined(limbs.older, k), joined(limbs.newer, k))
    }

    for edit bits in @bits {
      for k in 0..group_size {
        bits[group * group_size + k] = next_bits(edit older[k], edit newer[k])
      }
    }
  }
}
