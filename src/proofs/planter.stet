// Why the planter gives each lane the errors that `Planting` describes.
part of planter

proof fn scale_is_exact(bits: u32, limit: Int, dropped: Int) {
  require 0 <= limit <= 2 * money.max_cents, dropped == max(u64(limit).bit_width() - 32, 0)
  claim 0 <= dropped < 30 and limit >> dropped < 1 << 32
  claim (bits * (limit >> dropped)) >> (32 - dropped) == scaled(bits, limit) by { cases dropped }

  prove 0 <= dropped < 30
  prove limit >> dropped < 1 << 32 by { cases dropped }

  unfold scaled(bits, limit)
}
