// Words for claims about the set bits of a mask. None of this is built.

import masks

// The mask of the bits below bit k.
pub spec fn low_bits(k: Int) -> u64 {
  if k <= 0 { 0 } else if k >= 64 { u64.max_value() } else { (u64(1) <<% k) -% 1 }
}

// How many bits are set below bit k.
pub spec fn ones_below(mask: u64, k: Int) -> Int {
  opaque

  claim 0 <= result <= 64
  claim if k == 0 { result == 0 }
  claim if k == 64 { result == mask.count_ones() }

  (mask & low_bits(k)).count_ones()
}

pub proof fn one_more_bit(mask: u64, k: masks.Lane64) {
  claim ones_below(mask, k + 1) == ones_below(mask, k) + Int(has_bit(mask, k))

  unfold ones_below(mask, k)
  unfold ones_below(mask, k + 1)
  prove (mask & low_bits(k + 1)).count_ones()
      == (mask & low_bits(k)).count_ones() + Int(has_bit(mask, k)) by {
    cases k
  }
}
