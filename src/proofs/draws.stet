// How the limbs and the tops stand for each lane's generator and its draws.
part of draws

spec fn seed_in(older: Limbs, newer: Limbs, k: Int) -> Seed {
  if not 0 <= k < group_size { return Seed { older: 0, newer: 0 } }
  Seed { older: joined(older, k), newer: joined(newer, k) }
}

spec fn Group.seed(self, k: Int) -> Seed { seed_in(@older, @newer, k) }

spec fn are_at(groups: [Group; group_count], seeds: [Seed; lanes.width], site: Int) -> Bool {
  every lane in 0..lanes.width { seed_of(groups, lane) == seeds[lane].after(site) }
}

spec fn is_step(older: u64, newer: u64, bits: u32, next_older: u64, next_newer: u64) -> Bool {
  seed = Seed { older, newer }
  bits == seed.bits() and Seed { older: next_older, newer: next_newer } == seed.stepped()
}

// The next draw's top 16 bits, without the carry into them.
spec fn Seed.rough_top(self) -> u16 { u16(@older >> 48) +% u16(@newer >> 48) }

// Whether a group's lanes have their rough tops in the first `count` rows, and none above
// `highest`.
spec fn are_rough(
  tops: [Shorts],
  group: Int,
  seeds: [Seed],
  first: Int,
  count: Int,
  highest: [u16; group_size],
) -> Bool {
  0 <= group < group_count
    and seeds.size == group_size
    and count <= tops.size
    and every step in 0..count {
      every k in 0..group_size {
        tops[step][group * group_size + k] == seeds[k].after(first + step).rough_top()
          and tops[step][group * group_size + k] <= highest[k]
      }
    }
}

// Whether the lanes before this group's are as they were.
spec fn keeps_earlier(before: [Shorts], after: [Shorts], group: Int) -> Bool {
  after.size == before.size and group < group_count and every step in 0..after.size {
    every lane in 0..group * group_size { after[step][lane] == before[step][lane] }
  }
}
