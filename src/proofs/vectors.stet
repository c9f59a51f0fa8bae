part of vectors

proof fn bit_of_byte(word: u64, k: Lane, bit: Lane) {
  claim has_bit(byte_of(word, k), bit) == has_bit(word, 8 * k + bit)
}

proof fn ones_of_byte(word: u64, k: Lane, size: Int) {
  require 0 <= size <= 8
  decreases size
  claim ones_below(word, 8 * k + size)
    == ones_below(word, 8 * k) + ones_below(byte_of(word, k), size)

  if size > 0 {
    ones_of_byte(word, k, size - 1)
    bit_of_byte(word, k, size - 1)
    bits.one_more_bit(word, 8 * k + size - 1)
    bits.one_more_bit(byte_of(word, k), size - 1)
  }
}

proof fn loaded_byte(source: Bytes64, lane: Lane, k: Lane) {
  claim byte_of(source.load_le64(8 * lane), k) == source[8 * lane + k]
}

proof fn product_adds_bytes(counts: u64, k: Lane) {
  spec sums = counts *% 0x0101_0101_0101_0100

  require every j in 0..8 { byte_of(counts, j) <= 8 }

  claim byte_of(sums, k) == if k == 0 { 0 } else { byte_of(sums, k - 1) + byte_of(counts, k - 1) }
}

proof fn word_counts_below(mask: Words, counts: Bytes64, lane: Lane) {
  spec word = counts.load_le64(8 * lane)
  spec sums = word *% 0x0101_0101_0101_0100

  require every k in 0..64 { counts[k] == byte_of(mask[k / 8], k % 8).count_ones() }

  claim counts_below(sums, mask[lane])

  prove every k in 0..8 {
    byte_of(word, k) <= 8
      and byte_of(word, k) == ones_below(mask[lane], 8 * k + 8) - ones_below(mask[lane], 8 * k)
  } by {
    loaded_byte(counts, lane, k)
    ones_of_byte(mask[lane], k, 8)
  }

  prove every k in 0..8 { byte_of(sums, k) == ones_below(mask[lane], 8 * k) } by {
    sum_counts_below(mask[lane], word, k)
  }
}

proof fn sum_counts_below(mask: u64, counts: u64, k: Lane) {
  require every j in 0..8 {
    byte_of(counts, j) <= 8
      and byte_of(counts, j) == ones_below(mask, 8 * j + 8) - ones_below(mask, 8 * j)
  }

  decreases k
  claim byte_of(counts *% 0x0101_0101_0101_0100, k) == ones_below(mask, 8 * k)

  product_adds_bytes(counts, k)
  if k > 0 { sum_counts_below(mask, counts, k - 1) }
}

// The number that `find_set_bits` gives to a byte of the mask.
spec fn moved_number(mask: Words, first_numbers: Words, wanted: Int, byte: Lane64) -> Int {
  min(max(Int(first_numbers[byte / 8]) - wanted + 64, 0), 128)
    + ones_below(mask[byte / 8], 8 * (byte % 8))
}

proof fn number_is_moved(mask: Words, below: Words, first_numbers: Words, wanted: u16, k: Lane64) {
  spec moved = u64(Int.wrap(first_numbers[k / 8] -% wanted +% 64).clamp(0, 128))

  require counts_below(below[k / 8], mask[k / 8]), first_numbers[k / 8] <= 0xFFFF

  claim byte_of(moved, 0) +% byte_of(below[k / 8], k % 8)
    == moved_number(mask, first_numbers, wanted, k)
}

proof fn half_brackets(numbers: Bytes64, at: u8, step: u8, lane: Lane64) {
  require step is 32 | 16 | 8 | 4 | 2 | 1, brackets(numbers, at, 2 * step, 64 + lane)
  claim brackets(numbers, halved(numbers, at, step, lane), step, 64 + lane)
}

proof fn place_is_found(byte: u8, rank: u8) {
  spec place = Int(place_in_byte(byte, rank))

  require rank < byte.count_ones()

  claim place < 8 and has_bit(byte, place) and ones_below(byte, place) == rank

  prove place < 8
    and has_bit(byte, place)
    and (u64(byte) & bits.low_bits(place)).count_ones() == rank by bits
}

proof fn lane_finds(
  places: Places,
  k: Lane64,
  mask: Words,
  first_numbers: Words,
  wanted: u16,
  numbers: Bytes64,
) {
  spec at = Int(places.byte[k])

  require numbers_bits(first_numbers, mask), wanted + k < first_numbers[7] + mask[7].count_ones()
  require every j in 0..64 { numbers[j] == moved_number(mask, first_numbers, wanted, j) }
  require brackets(numbers, places.byte[k], 1, 64 + k)
  require places.bit[k] == place_in_byte(byte_of(mask[at / 8], at % 8), u8(64 + k) -% numbers[at])

  claim places.finds(k, mask, first_numbers, wanted + k)

  word = mask[at / 8]
  first = Int(first_numbers[at / 8])
  low = 8 * (at % 8)
  prove wanted + k < first + ones_below(word, low + 8)

  rank = u8(64 + k) -% numbers[at]
  ones_of_byte(word, at % 8, 8)
  place_is_found(byte_of(word, at % 8), rank)
  ones_of_byte(word, at % 8, places.bit[k])
  bit_of_byte(word, at % 8, places.bit[k])
}
