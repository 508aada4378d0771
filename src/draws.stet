// Each lane's random numbers. A trial's nth site takes its nth draw under every pattern, so they're
// drawn once for all the patterns, a block at a time.
//
// The top 16 bits of a draw nearly always decide it. So each generator is kept as 16-bit limbs, 32
// lanes to a vector, and only those bits are worked out, unless someone asks for the rest.
part proofs/draws

import masks
import cpu/simd512
import ./lanes { Mask, Shorts }

pub const block_size = 64

// How many lanes' generators are kept in registers at once.
pub const group_size = 32

// The state of one lane's xorshift128+ generator, which needs no multiplication.
pub data Seed { older: u64, newer: u64 }

// The generator after so many draws.
spec fn Seed.after(self, count: Int) -> Seed {
  if count <= 0 { self } else { @after(count - 1).stepped() }
}

spec fn Seed.stepped(self) -> Seed {
  mixed = @older ^ (@older <<% 23)
  Seed { older: @newer, newer: mixed ^ @newer ^ (mixed >> 18) ^ (@newer >> 5) }
}

spec fn Seed.bits(self) -> u32 { u32((@older +% @newer) >> 32) }

// The random number that a site gets from this seed.
pub spec fn Seed.draw(self, site: Int) -> u32 { @after(site).bits() }

pub spec fn is_top_of(top: u16, bits: u32) -> Bool { top * 0x1_0000 <= bits < (top + 2) * 0x1_0000 }

inline fn Seed.next(edit self) -> u32 { next_bits(edit @older, edit @newer) }

inline fn next_bits(edit older: u64, edit newer: u64) -> u32 {
  spec seed = Seed { older: old older, newer: old newer }
  claim result == seed.bits() and Seed { older, newer } == seed.stepped()

  bits = u32((older +% newer) >> 32)
  mixed = older ^ (older <<% 23)
  (older, newer) = (newer, mixed ^ newer ^ (mixed >> 18) ^ (newer >> 5))
  bits
}

// One half of a group's generators, from the lowest limb up.
type Limbs = [[u16; group_size]; 4]

data Group { older: Limbs, newer: Limbs }

inline fn joined(limbs: Limbs, k: Int) -> u64 {
  low = u32(limbs[0][k]) | (u32(limbs[1][k]) << 16)
  high = u32(limbs[2][k]) | (u32(limbs[3][k]) << 16)
  u64(low) | (u64(high) << 32)
}

// Returns a limb of a number that's shifted down, given the limb above it.
inline fn down(limb: u16, above: u16, bits: Int) -> u16 { (limb >> bits) | (above <<% (16 - bits)) }

// Does what `next_bits` does, and returns the sum of just the top limbs.
inline fn next_tops(edit older: Limbs, edit newer: Limbs) -> [u16; group_size] {
  claim every k in 0..group_size {
    seed_in(older, newer, k) == seed_in(old older, old newer, k).stepped()
      and result[k] == seed_in(old older, old newer, k).rough_top()
  }

  var tops = [u16(0); group_size], next = [[u16(0); group_size]; 4]
  for k in 0..group_size {
    (o0, o1, o2, o3) = (older[0][k], older[1][k], older[2][k], older[3][k])
    (n0, n1, n2, n3) = (newer[0][k], newer[1][k], newer[2][k], newer[3][k])
    tops[k] = o3 +% n3
    (m1, m2, m3) = (o1 ^ (o0 <<% 7), o2 ^ down(o0, o1, 9), o3 ^ down(o1, o2, 9))
    next[0][k] = o0 ^ n0 ^ down(m1, m2, 2) ^ down(n0, n1, 5)
    next[1][k] = m1 ^ n1 ^ down(m2, m3, 2) ^ down(n1, n2, 5)
    next[2][k] = m2 ^ n2 ^ (m3 >> 2) ^ down(n2, n3, 5)
    next[3][k] = m3 ^ n3 ^ (n3 >> 5)
    prove seed_in(newer, next, k) == seed_in(older, newer, k).stepped() by bits
    prove tops[k] == seed_in(older, newer, k).rough_top() by bits
  }

  copy_limbs(edit older, newer)
  copy_limbs(edit newer, next)
  tops
}

// An assignment of the whole would go through memory.
inline fn copy_limbs(edit to: Limbs, from: Limbs) {
  claim to == from

  for limb in 0..4 { to[limb] = from[limb] }
}

inline fn Group.store(edit self, older: Limbs, newer: Limbs) {
  copy_limbs(edit @older, older)
  copy_limbs(edit @newer, newer)
}

const group_count = lanes.width / group_size

pub type Draws {
  // The site that takes the first draw of this block.
  pub readonly first: Int = -block_size,
  // Each draw's top 16 bits, or one less than that, since the carry into them is left out.
  pub readonly tops: List<Shorts>,
  // All 32 bits of each draw, after a call of `need_bits`.
  pub readonly bits: List<[u32; lanes.width]>,
  has_bits: Bool = false,
  // The generators before this block, so that its draws can be repeated, and after it.
  before: [Group; group_count],
  after: [Group; group_count],
  pub readonly seeds: ProofOnly<[Seed; lanes.width]>,
}
  claim @first >= -block_size and @first % block_size == 0
  claim @tops.size == block_size and @bits.size == block_size
  claim are_at(@after, @seeds, @first + block_size)
  claim if @first >= 0 { are_at(@before, @seeds, @first) }
  claim if @first >= 0 {
    every lane in 0..lanes.width { has_tops(@tops, lane, @seeds[lane], @first) }
  }
  claim if @has_bits and @first >= 0 {
    every lane in 0..lanes.width { has_bits(@bits, lane, @seeds[lane], @first) }
  }

pub spec fn Draws.are_whole(self) -> Bool { @has_bits }

pub spec fn has_tops(tops: [Shorts], lane: Int, seed: Seed, first: Int) -> Bool {
  0 <= lane < lanes.width
    and every step in 0..tops.size { is_top_of(tops[step][lane], seed.draw(first + step)) }
}

pub spec fn has_bits(bits: [[u32; lanes.width]], lane: Int, seed: Seed, first: Int) -> Bool {
  0 <= lane < lanes.width
    and every step in 0..bits.size { bits[step][lane] == seed.draw(first + step) }
}

pub fn Draws.new(seeds: [Seed; lanes.width]) -> Draws {
  claim result.seeds == seeds and result.first == -block_size

  blank = [[u16(0); group_size]; 4]
  var groups = [Group { older: blank, newer: blank }; group_count]
  for lane, seed in seeds {
    edit group = groups[lane / group_size]
    split(seed.older, edit group.older, lane % group_size)
    split(seed.newer, edit group.newer, lane % group_size)
  }

  Draws {
    tops: List.filled(block_size, [u16(0); lanes.width]),
    bits: List.filled(block_size, [u32(0); lanes.width]),
    before: groups,
    after: groups,
    seeds: proof_only(seeds),
  }
}

inline fn split(number: u64, edit limbs: Limbs, k: Int) {
  require 0 <= k < group_size
  claim every each in 0..group_size {
    joined(limbs, each) == if each == k { number } else { joined(old limbs, each) }
  }

  (limbs[0][k], limbs[1][k]) = (u16.wrap(number), u16.wrap(number >> 16))
  (limbs[2][k], limbs[3][k]) = (u16.wrap(number >> 32), u16.wrap(number >> 48))
}

// Draws the next block.
pub simd fn Draws.advance(edit self) {
  claim @first == old @first + block_size and @seeds == old @seeds

  simd512.enable()
  (@first, @has_bits) = (@first + block_size, false)
  for group in 0..group_count {
    invariant @tops.size == block_size
    invariant every lane in 0..group * group_size {
      has_tops(@tops, lane, @seeds[lane], @first)
        and seed_of(@before, lane) == @seeds[lane].after(@first)
        and seed_of(@after, lane) == @seeds[lane].after(@first + block_size)
    }

    invariant every lane in group * group_size..lanes.width {
      seed_of(@after, lane) == @seeds[lane].after(@first)
    }

    spec tops = @tops
    spec seeds = @seeds[group * group_size..][..group_size]
    prove every k, seed in seeds { @after[group].seed(k) == seed.after(@first) } by {
      prove seed_of(@after, group * group_size + k) == seed.after(@first)
    }

    highest = draw_group(
      edit @tops,
      edit @before[group],
      edit @after[group],
      group,
      proof_only(seeds),
      proof_only(@first),
    )
    add_carries(edit @tops, @before[group], group, highest, proof_only(seeds), proof_only(@first))
    prove every lane in 0..group * group_size { has_tops(@tops, lane, @seeds[lane], @first) } by {
      prove has_tops(tops, lane, @seeds[lane], @first)
    }

    prove every lane in group * group_size..(group + 1) * group_size {
      has_tops(@tops, lane, @seeds[lane], @first)
        and seed_of(@before, lane) == @seeds[lane].after(@first)
        and seed_of(@after, lane) == @seeds[lane].after(@first + block_size)
    } by {
      prove lane / group_size == group and @seeds[lane] == seeds[lane % group_size]
    }
  }
}

// Saves one group's state, fills in its tops with no carries, and returns each lane's highest.
inline fn draw_group(
  edit tops: [Shorts],
  edit saved: Group,
  edit state: Group,
  group: Int,
  seeds: ProofOnly<List<Seed>>,
  first: ProofOnly<Int>,
) -> [u16; group_size] {
  require 0 <= group < group_count
  proved require tops.size == block_size, first >= 0, seeds.size == group_size
  proved require every k, seed in seeds { state.seed(k) == seed.after(first) }
  claim every k, seed in seeds { state.seed(k) == seed.after(first + block_size) }
  claim saved == old state
  claim are_rough(tops, group, seeds, first, block_size, result)
  claim keeps_earlier(old tops, tops, group)

  var older = [[u16(0); group_size]; 4], newer = [[u16(0); group_size]; 4]
  copy_limbs(edit older, state.older)
  copy_limbs(edit newer, state.newer)
  var highest = [u16(0); group_size]
  saved.store(older, newer)

  // With 8 steps unrolled, the limbs change places without being moved. If the number of tops were
  // a constant here, all the steps would be unrolled, which is slower.
  for eighth in 0..tops.size / 8 {
    for offset in 0..8 {
      spec step = 8 * eighth + offset

      invariant every k, seed in seeds { seed_in(older, newer, k) == seed.after(first + step) }
      invariant are_rough(tops, group, seeds, first, step, highest)
      invariant keeps_earlier(old tops, tops, group)

      next = next_tops(edit older, edit newer)
      put_tops(edit tops[8 * eighth + offset], group, next, edit highest)
    }
  }

  state.store(older, newer)
  highest
}

inline fn put_tops(
  edit row: Shorts,
  group: Int,
  tops: [u16; group_size],
  edit highest: [u16; group_size],
) {
  require 0 <= group < group_count
  claim every k, top in tops {
    row[group * group_size + k] == top and highest[k] == max((old highest)[k], top)
  }

  claim every lane in 0..group * group_size { row[lane] == (old row)[lane] }

  for k in 0..group_size {
    row[group * group_size + k] = tops[k]
    highest[k] = max(highest[k], tops[k])
  }
}

// A carry would take the highest sum around to 0, so a lane that has one gets its exact tops.
inline fn add_carries(
  edit tops: [Shorts],
  state: Group,
  group: Int,
  highest: [u16; group_size],
  seeds: ProofOnly<List<Seed>>,
  first: ProofOnly<Int>,
) {
  proved require first >= 0, are_rough(tops, group, seeds, first, tops.size, highest)
  proved require every k, seed in seeds { state.seed(k) == seed.after(first) }
  claim every k, seed in seeds { has_tops(tops, group * group_size + k, seed, first) }
  claim keeps_earlier(old tops, tops, group)

  var wrapping = u64(masks.bitmask_x32(k => highest[k] == 0xffff))

  while wrapping != 0 {
    invariant every k, seed in seeds {
      has_bit(wrapping, k) or has_tops(tops, group * group_size + k, seed, first)
    }

    lane = masks.first_set_bit(wrapping)
    seed = Seed { older: joined(state.older, lane), newer: joined(state.newer, lane) }
    exact_tops(edit tops, group * group_size + lane, seed, proof_only(seeds[lane]), first)
    wrapping = masks.clear_first_set_bit(wrapping)
  }
}

fn exact_tops(
  edit tops: [Shorts],
  lane: Int,
  start: Seed,
  seed: ProofOnly<Seed>,
  first: ProofOnly<Int>,
) {
  require 0 <= lane < lanes.width
  proved require first >= 0, start == seed.after(first)
  claim has_tops(tops, lane, seed, first)
  claim every step in 0..tops.size {
    every other in 0..lanes.width {
      other == lane or tops[step][other] == (old tops)[step][other]
    }
  }

  var state = start
  for step in 0..tops.size {
    invariant state == seed.after(first + step)

    tops[step][lane] = u16(state.next() >> 16)
  }
}

inline fn seed_of(groups: [Group; group_count], lane: Int) -> Seed {
  require 0 <= lane < lanes.width

  group = groups[lane / group_size]
  Seed {
    older: joined(group.older, lane % group_size),
    newer: joined(group.newer, lane % group_size),
  }
}

// Returns all 32 bits of one draw.
pub fn Draws.bits_at(self, step: Int, lane: Int) -> u32 {
  require 0 <= lane < lanes.width
  claim if @first >= 0 and step >= 0 { result == @seeds[lane].draw(@first + step) }

  var seed = seed_of(@before, lane)
  for done in 0..step {
    invariant if @first >= 0 { seed == @seeds[lane].after(@first + done) }

    _ = seed.next()
  }

  seed.next()
}

pub simd fn Draws.need_bits(edit self) {
  claim @are_whole() and @first == old @first and @seeds == old @seeds and @tops == old @tops

  simd512.enable()
  if replace(edit @has_bits, true) or @first < 0 { return }

  for group, limbs in @before {
    var older = [u64(0); group_size], newer = [u64(0); group_size]
    for k in 0..group_size {
      (older[k], newer[k]) = (joined(limbs.older, k), joined(limbs.newer, k))
    }

    spec base = group * group_size
    for step in 0..@bits.size {
      invariant @bits.size == block_size
      invariant every k in 0..group_size {
        Seed { older: older[k], newer: newer[k] } == @seeds[base + k].after(@first + step)
      }

      invariant every lane in 0..base { has_bits(@bits, lane, @seeds[lane], @first) }

      next_row(edit @bits[step], group, edit older, edit newer)
    }
  }
}

inline fn next_row(
  edit bits: [u32; lanes.width],
  group: Int,
  edit older: [u64; group_size],
  edit newer: [u64; group_size],
) {
  require 0 <= group < group_count
  claim every lane in 0..group * group_size { bits[lane] == (old bits)[lane] }
  claim every k in 0..group_size {
    is_step((old older)[k], (old newer)[k], bits[group * group_size + k], older[k], newer[k])
  }

  for k in 0..group_size {
    bits[group * group_size + k] = next_bits(edit older[k], edit newer[k])
  }
}
