// Why a draw that's at or above a lane's ceiling leaves its site right, and one that's below the
// floor makes it wholly wrong, however the floats round.
part of planter

// Whether the terms are good for a stretch with no room above this one.
spec fn Terms.cover(self, room: Int) -> Bool {
  (@size == 16 or @size == 32 or @size == 64)
    and @likely_count >= 1
    and @least_rest >= 1
    and @rise <= 4400
    and room * @size * 65_536 <= @rise * @least_rest
    and room * (1 << 32) <= (@lowest_ceiling * 65_536 - 2) * @least_rest
}

// Whether they're good for a lane that has this much left.
spec fn Terms.allow(self, left: Int) -> Bool {
  left >= 0 and 8 * (left << @fine_bits) <= 7 * @least_rest
}

spec fn Terms.ceiling(self, level: u16) -> u16 {
  ceiling_of(level, @rise, @fine_bits, @lowest_ceiling)
}

spec fn Terms.floor(self, level: u16) -> u16 { floor_of(level, @rise, @fine_bits) }

// Whether `left / whole` is at least this level, and less than it plus `level_slack`.
spec fn Terms.is_level(self, level: u16, left: Int, whole: Int) -> Bool {
  opaque
  unit = 65_536 << @fine_bits
  (level == 0 or level * whole <= left * unit) and 8 * left * unit < (8 * level + 9) * whole
}

// `level_of` is within its slack, and never too high.
proof fn level_is_near(terms: Terms, left: Int, spent: i32, whole: Cents) {
  require terms.allow(left), 1 <= terms.least_rest <= whole, spent >= 0

  spec level = level_of(F32(left), spent, level_per_cent(terms.fine_bits, whole))
  claim terms.is_level(level, left - spent, whole)

  unit = 65_536 << terms.fine_bits
  level_is_high_enough(left, spent, unit, whole)
  if level > 0 { level_is_low_enough(left, spent, unit, whole, Int(level)) }
}

proof fn level_is_high_enough(left: Int, spent: i32, unit: Int, whole: Int) {
  require 0 <= left <= money.max_cents, 1 <= whole <= money.max_cents, 0 <= spent
  require 65_536 <= unit <= 16_777_216, left * unit <= 57_344 * whole

  spec level = level_of(F32(left), spent, F32(unit) / F32(whole))
  claim 8 * (left - spent) * unit < (8 * level + 9) * whole
}

proof fn level_is_low_enough(left: Int, spent: i32, unit: Int, whole: Int, level: Int) {
  require 0 <= left <= money.max_cents, 1 <= whole <= money.max_cents, 0 <= spent
  require 65_536 <= unit <= 16_777_216, left * unit <= 57_344 * whole, 1 <= level <= 65_535
  require F32(level) <= (F32(left) - F32(spent)).mul_add(F32(unit) / F32(whole), -0.0625)
  claim 64 * level * whole + whole < 64 * (left - spent) * unit
}

proof fn scaled_is_near(bits: u32, limit: Int) {
  require 1 <= limit <= money.max_cents
  claim (bits - 2) * limit < (scaled(bits, limit) + 1) * (1 << 32)
  claim 0 <= scaled(bits, limit) * (1 << 32) <= bits * limit
}

// The error can only fall as the draw rises.
proof fn error_falls(left: Int, room: Int, whole: Int, low: u32, high: u32) {
  require 0 <= left <= whole <= money.max_cents, 0 < room <= whole, low <= high
  claim fair_error(left, room, whole, low) >= fair_error(left, room, whole, high)

  prove scaled(low, whole) <= scaled(high, whole)
}

// A stretch starts with `most` left and `before` of room to come. Later on, one of its sites has
// `left` and `whole`.
proof fn is_right_from_ceiling(
  terms: Terms,
  level: u16,
  most: Int,
  before: Int,
  left: Int,
  room: Int,
  whole: Int,
  bits: u32,
) {
  require terms.cover(room), terms.allow(most), terms.is_level(level, most, before)
  require 0 <= left <= most, room > 0, terms.least_rest <= whole - room
  require whole <= before <= money.max_cents,
    (before - whole) * 65_536 <= terms.rise * terms.least_rest
  require bits >= terms.ceiling(level) * 65_536
  claim fair_error(left, room, whole, bits) == 0

  (fine, rise, ceiling) = (1 << terms.fine_bits, Int(terms.rise), Int(terms.ceiling(level)))

  // The level is at most 7/8 of its range, so the ceiling's sums don't wrap.
  prove level * before <= 57_344 * before

  line = (bits - 2) * fine

  // The draw is above all that the level, with its slack, can rise to in the stretch.
  prove 8 * line >= (8 * level + 9) * (65_536 + rise)
  chain_up(8 * most * fine * 65_536, 8 * level + 9, before, 65_536 + rise, whole, 8 * line)
  prove most * (1 << 32) <= (bits - 2) * whole

  product_grows(terms.lowest_ceiling * 65_536 - 2, terms.least_rest, bits - 2, whole)
  scaled_is_near(bits, whole)
}

proof fn product_grows(a: Int, b: Int, c: Int, d: Int) {
  require 0 <= a <= c, 0 <= b <= d
  claim a * b <= c * d
}

proof fn chain_up(cents: Int, level: Int, before: Int, growth: Int, whole: Int, line: Int) {
  require cents <= level * before, before * 65_536 <= growth * whole, level * growth <= line
  require level >= 0, whole >= 0
  claim cents * 65_536 <= line * whole
}

// A stretch ends with at least `least` left, and with `after` of room to come.
proof fn is_wrong_below_floor(
  terms: Terms,
  level: u16,
  least: Int,
  after: Int,
  left: Int,
  room: Int,
  whole: Int,
  bits: u32,
) {
  require terms.rise <= 4400, terms.is_level(level, least, after), 1 <= terms.least_rest <= after
  require 0 <= left <= after <= whole - room, room > 0, whole <= money.max_cents
  require (whole - after) * 65_536 <= terms.rise * terms.least_rest
  require least <= left - fair_error(left, room, whole, bits)
  require terms.floor(level) > 0, bits < (terms.floor(level) + 1) * 65_536
  claim fair_error(left, room, whole, bits) == room

  (fine, rise, floor) = (1 << terms.fine_bits, Int(terms.rise), Int(terms.floor(level)))
  planting.by_odds(left, room, whole, bits)
  prove (floor + 1) * fine <= level - level * rise / 65_536 - 1

  // The draw is below the least that the level can have been in the stretch.
  line = (bits + 1) * fine
  prove (65_536 - rise) * whole <= 65_536 * after
  prove line * whole <= level * (65_536 - rise) * whole
  prove (bits + 1) * whole <= least * (1 << 32)
}
