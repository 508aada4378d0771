// How the limbs and the tops stand for each lane's generator and its draws.
part of draws

spec fn seed_in(older: Limbs, newer: Limbs, k: Int) -> Seed {
  if not 0 <= k < group_size { return Seed { older: 0, newer: 0 } }
  Seed { older: joined(older, k), newer: joined(newer, k) }
}

spec fn Group.seed(self, k: Int) -> Seed { seed_in(@older, @newer, k) }

spec fn are_at(groups: [Group; group_count], seeds: [Seed; lanes.width], site: Int) -> Bool {
  every lane in 0..lanes.width { seed_of(groups, lane) == seeds[lane].after(site) }
}

spec fn is_step(older: u64, newer: u64, bits: u32, next_older: u64, next_newer: u64) -> Bool {
  seed = Seed { older, newer }
  bits == seed.bits() and Seed { older: next_older, newer: next_newer } == seed.stepped()
}

// The next draw's top 16 bits, without the carry into them.
spec fn Seed.rough_top(self) -> u16 { u16(@older >> 48) +% u16(@newer >> 48) }

proof fn rough_top_does(seed: Seed) {
  require seed.rough_top() != 0xffff
  claim is_top_of(seed.rough_top(), seed.bits())
}

// Whether a group's lanes have their rough tops in the first `count` rows, and none above
// `highest`.
spec fn are_rough(
  tops: [Shorts],
  group: Int,
  seeds: [Seed],
  first: Int,
  count: Int,
  highest: [u16; group_size],
) -> Bool {
  0 <= group < group_count
    and seeds.size == group_size
    and count <= tops.size
    and every step in 0..count {
      every k in 0..group_size {
        tops[step][group * group_size + k] == seeds[k].after(first + step).rough_top()
          and tops[step][group * group_size + k] <= highest[k]
      }
    }
}

proof fn rough_tops_do(
  tops: [Shorts],
  group: Int,
  seeds: [Seed],
  first: Int,
  highest: [u16; group_size],
  k: Int,
) {
  require are_rough(tops, group, seeds, first, tops.size, highest)
  require 0 <= k < group_size, highest[k] != 0xffff
  claim has_tops(tops, group * group_size + k, seeds[k], first)

  prove every step in 0..tops.size {
    is_top_of(tops[step][group * group_size + k], seeds[k].draw(first + step))
  } by {
    rough_top_does(seeds[k].after(first + step))
  }
}

// Whether the lanes before this group's are as they were.
spec fn keeps_earlier(before: [Shorts], after: [Shorts], group: Int) -> Bool {
  after.size == before.size and group < group_count and every step in 0..after.size {
    every lane in 0..group * group_size { after[step][lane] == before[step][lane] }
  }
}
