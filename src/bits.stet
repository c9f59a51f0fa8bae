// Words for claims about the set bits of a mask. None of this is built.

import masks

// The mask of the bits below bit k.
pub spec fn low_bits(k: Int) -> u64 {
  if k <= 0 { 0 } else if k >= 64 { u64.max_value() } else { (u64(1) <<% k) -% 1 }
}

// How many bits are set below bit k.
pub spec fn ones_below(mask: u64, k: Int) -> Int {
  opaque

  claim 0 <= result <= 64
  claim if k == 0 { result == 0 }
  claim if k == 64 { result == mask.count_ones() }

  (mask & low_bits(k)).count_ones()
}

pub proof fn one_more_bit(mask: u64, k: masks.Lane64) {
  claim ones_below(mask, k + 1) == ones_below(mask, k) + Int(has_bit(mask, k))

  prove (mask & low_bits(k + 1)).count_ones()
    == (mask & low_bits(k)).count_ones() + Int(has_bit(mask, k))
}

pub proof fn ones_grow(mask: u64, from: Int, to: Int) {
  require 0 <= from <= to <= 64
  decreases to - from
  claim 0 <= ones_below(mask, to) - ones_below(mask, from) <= to - from

  if from < to {
    ones_grow(mask, from, to - 1)
    one_more_bit(mask, to - 1)
  }
}

// Whether `left` is what remains of `mask` once its first set bit has been cleared `n` times.
pub spec fn is_left(mask: u64, n: Int, left: u64) -> Bool {
  opaque
  first = masks.first_set_bit(left)
  left == (mask & ~low_bits(first)) and ones_below(mask, first) == min(n, mask.count_ones())
}

pub proof fn all_is_left(mask: u64) {
  claim is_left(mask, 0, mask)

  first = masks.first_set_bit(mask)
  prove (mask & low_bits(first)) == 0 and mask == (mask & ~low_bits(first)) by bits
}

// One pass of a loop over the set bits.
pub proof fn next_bit(mask: u64, n: Int, left: u64) {
  spec first = masks.first_set_bit(left)

  require is_left(mask, n, left)

  claim is_left(mask, n + 1, masks.clear_first_set_bit(left))
  claim (left != 0) == (n < mask.count_ones())
  claim if left != 0 {
    0 <= first < 64 and has_bit(mask, first) and ones_below(mask, first) == n
  }

  rest = masks.clear_first_set_bit(left)
  second = masks.first_set_bit(rest)
  unfold is_left(mask, n, left)
  if left != 0 {
    bits_after_first(mask, left)
    one_more_bit(mask, first)
    ones_grow(mask, first + 1, 64)
    prove ones_below(mask, second) == ones_below(mask, first + 1)
  }
}

proof fn bits_after_first(mask: u64, left: u64) {
  spec first = masks.first_set_bit(left)
  spec rest = masks.clear_first_set_bit(left)

  require left != 0, left == (mask & ~low_bits(first))

  claim has_bit(mask, first) by bits
  claim rest == (mask & ~low_bits(masks.first_set_bit(rest))) by bits
  claim (mask & low_bits(masks.first_set_bit(rest))) == (mask & low_bits(first + 1)) by bits
}

// The usual way to mask all the bits up to the first that's set.
pub proof fn through_first(left: u64, other: u64) {
  spec first = masks.first_set_bit(left)
  spec part = left ^ (left -% 1)

  require left != 0

  claim part == low_bits(first + 1) by bits
  claim ((other & part & left) != 0) == has_bit(other, first) by bits
}

pub proof fn masked_ones(mask: u64, size: Int) {
  require 0 <= size <= 64
  claim (mask & low_bits(size)).count_ones() == ones_below(mask, size)

  claim low_bits(size).count_ones() == size
}

pub proof fn masked_bit(mask: u64, size: Int, k: masks.Lane64) {
  spec masked = mask & low_bits(size)

  require 0 <= size <= 64

  claim has_bit(masked, k) == (k < size and has_bit(mask, k)) by bits
  claim if k < size { ones_below(masked, k) == ones_below(mask, k) }

  prove if k < size { (masked & low_bits(k)) == (mask & low_bits(k)) } by bits
}

// The usual way to keep just the first bit that's set.
pub proof fn only_first(mask: u64, other: u64) {
  spec bit = mask & (0 -% mask)

  require mask != 0

  claim bit != 0 and bit -% 1 == low_bits(masks.first_set_bit(mask)) by bits
  claim ((other & bit) != 0) == has_bit(other, masks.first_set_bit(mask)) by bits
}
