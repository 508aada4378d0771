import ./inputs
import ./plain

test "every form of a draw agrees with the plain generator" {
  var seeds = inputs.seeds_from(1)

  // The first sum of top limbs is the highest there is, with a carry into it and without.
  seeds[40] = Seed { older: 0xffff_8000_0000_0000, newer: 0x8000_0000_0000 }
  seeds[127] = Seed { older: 0xffff_0000_0000_0000, newer: 1 }

  var draws = Draws(seeds)
  for block in 0..3 {
    draws.advance()
    draws.need_bits()
    expect draws.first == block * block_size
    for lane, edit seed in seeds {
      for step in 0..block_size {
        bits = plain.xorshift(edit seed) >> 32
        expect draws.bits[step][lane] == bits
        expect draws.bits_at(step, lane) == bits
        expect Int(bits >> 16) - draws.tops[step][lane] is 0 | 1
      }
    }
  }
}
