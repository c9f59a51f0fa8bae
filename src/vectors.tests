import random

fn is_set(mask: Words, offset: Int) -> Bool { ((mask[offset / 64] >> (offset % 64)) & 1) == 1 }

test "each lane gets the sum of those up to it" (numbers: [u16; lanes]) {
  sums = running_sums(words(k => numbers[k]))
  for k in 0..lanes { expect sums[k] == numbers[..k + 1].sum(n => u64(n)) }
}

test "a bit in any lane is noticed" {
  lane = each(0..lanes)
  expect has_any(words(k => if k == lane { u64(1) << each(0, 63) } else { 0 }))
  expect not has_any([0; lanes])
}

test "every set bit is found, in masks from empty to full" (seed: u64, first_number: u8) {
  var rng = random.new(seed), mask = [u64(0); lanes], other = [u64(0); lanes]
  for k in 0..lanes {
    density = [0.0, 0.03, 0.3, 0.9, 1.0][rng.below(5)]
    for bit in 0..64 {
      if rng.chance(density) { mask[k] |= u64(1) << bit }
      if rng.chance(0.5) { other[k] |= u64(1) << bit }
    }
  }

  offsets = List.filled_by(512, k => k).filter(offset => is_set(mask, offset))
  first_numbers = words(k => u64(first_number + offsets.count(at => at < 64 * k)))
  for skipped in 0..offsets.size by 64 {
    places = find_set_bits(mask, bits_below(mask), first_numbers, u16(first_number + skipped))
    for lane, offset in offsets[skipped..].first_items(64) {
      expect places.offset(lane) == offset
      expect (places.bits_of(other)[lane] == 1) == is_set(other, offset)
    }
  }
}
