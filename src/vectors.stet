// Works on the masks of eight blocks at once. These arrays are vectors, once they're inlined into
// a `simd fn`.

part proofs/vectors

must only panic explicitly

import masks { Lane64 }
import ./bits { ones_below }

pub const lanes = 8

pub type Lane = Int where 0 <= it < lanes
pub type Words = [u64; lanes]
pub type Bytes64 = [u8; 64]

pub inline fn words(value: fn(Lane) -> u64) -> Words {
  var filled = [u64(0); lanes]
  for k in 0..lanes { filled[k] = value(k) }
  filled
}

pub inline fn bytes(value: fn(Lane64) -> u8) -> Bytes64 {
  var filled = [u8(0); 64]
  for k in 0..64 { filled[k] = value(k) }
  filled
}

// This costs nothing, since it's the same vector.
inline fn bytes_of(source: Words) -> Bytes64 {
  claim every k in 0..64 { result[k] == byte_of(source[k / 8], k % 8) }

  var filled = [u8(0); 64]
  for k in 0..lanes { filled.store_le64(8 * k, source[k]) }
  filled
}

pub inline fn has_any(source: Words) -> Bool {
  claim result == any k in 0..lanes { source[k] != 0 }

  masks.bitmask_x16(k => k < lanes and source[k % lanes] != 0) != 0
}

// The place of the first of all 512 bits that's set.
pub inline fn first_set_bit(source: Words) -> Int {
  proved require any k in 0..lanes { source[k] != 0 }
  claim 0 <= result < 512 and has_bit(source[result / 64], result % 64)
  claim every k in 0..result / 64 { source[k] == 0 }
  claim every k in 0..result % 64 { not has_bit(source[result / 64], k) }

  lane = source.find_where(word => word != 0) else panic("no bit is set")
  lane * 64 + masks.first_set_bit(source[lane])
}

// Adds to each lane all those before it, modulo 2^64.
pub inline fn running_sums(ones: Words) -> Words {
  claim result[0] == ones[0]
  claim every k in 1..lanes { result[k] == result[k - 1] +% ones[k] }

  twos = words(k => ones[k] +% if k < 1 { 0 } else { ones[k - 1] })
  fours = words(k => twos[k] +% if k < 2 { 0 } else { twos[k - 2] })
  words(k => fours[k] +% if k < 4 { 0 } else { fours[k - 4] })
}

// Whether each byte of `below` counts the set bits in the lower bytes of `mask`.
pub spec fn counts_below(below: u64, mask: u64) -> Bool {
  opaque
  every k in 0..8 { byte_of(below, k) == ones_below(mask, 8 * k) }
}

pub inline fn bits_below(mask: Words) -> Words {
  claim every k in 0..lanes { counts_below(result[k], mask[k]) }

  mask_bytes = bytes_of(mask)
  counts = bytes(k => u8(mask_bytes[k].count_ones()))
  prove every k in 0..lanes {
    counts_below(counts.load_le64(8 * k) *% 0x0101_0101_0101_0100, mask[k])
  } by {
    word_counts_below(mask, counts, k)
  }

  words(k => counts.load_le64(8 * k) *% 0x0101_0101_0101_0100)
}

// 64 places in a mask of 512 bits, each as a byte and a bit in that byte.
pub type Places { byte: Bytes64, bit: Bytes64 }

pub spec fn Places.word(self, lane: Lane64) -> Int { Int(@byte[lane]) / 8 }
pub spec fn Places.bit_in_word(self, lane: Lane64) -> Int { Int(@byte[lane]) % 8 * 8 + @bit[lane] }
pub spec fn Places.is_inside(self, lane: Lane64) -> Bool { @byte[lane] < 64 and @bit[lane] < 8 }

// Whether a lane has the place of the set bit that has that number.
pub spec fn Places.finds(
  self,
  lane: Lane64,
  mask: Words,
  first_numbers: Words,
  number: Int,
) -> Bool {
  @is_inside(lane)
    and has_bit(mask[@word(lane)], @bit_in_word(lane))
    and first_numbers[@word(lane)] + ones_below(mask[@word(lane)], @bit_in_word(lane)) == number
}

pub spec fn numbers_bits(first_numbers: Words, mask: Words) -> Bool {
  (every k in 0..lanes { first_numbers[k] <= 0xFFFF }) and every k in 1..lanes {
    first_numbers[k] == first_numbers[k - 1] + mask[k - 1].count_ones()
  }
}

// Entry 4 * n + r is the place of the set bit in the number n that has r others below it.
const nibble_places: Bytes64 = bytes(entry => {
  var nibble = u64(entry / 4)
  for _ in 0..entry % 4 { nibble = masks.clear_first_set_bit(nibble) }
  u8(masks.first_set_bit(nibble) % 4)
})

const single_bits: Bytes64 = bytes(k => u8(1) << (k % 8))

// Finds 64 set bits of a mask, with no branches: each lane does a binary search for its own bit.
// `below` is `bits_below(mask)`. The set bits are numbered in order, and `first_numbers` has the
// number that each word starts at. Lane k finds the bit numbered `wanted + k`, and holds nonsense
// if there isn't one.
pub inline fn find_set_bits(
  mask: Words,
  below: Words,
  first_numbers: Words,
  wanted: u16,
) -> Places {
  proved require every k in 0..lanes { counts_below(below[k], mask[k]) }
  proved require numbers_bits(first_numbers, mask) and first_numbers[0] <= wanted
  claim every k in 0..64 {
    if wanted + k < first_numbers[7] + mask[7].count_ones() {
      result.finds(k, mask, first_numbers, wanted + k)
    }
  }

  // The numbers are moved so that lane k wants 64 + k. A word that starts outside 0 to 128 has no
  // wanted bit, so it can move to that range's edge, and then every number fits a byte.
  moved = words(k => first_numbers[k] -% wanted +% 64)
  word_numbers = bytes_of(words(k => u64(Int.wrap(moved[k]).clamp(0, 128))))
  below_bytes = bytes_of(below)
  numbers = bytes(k => word_numbers[k / 8 * 8] +% below_bytes[k])
  prove every k in 0..64 { numbers[k] == moved_number(mask, first_numbers, wanted, k) } by {
    number_is_moved(mask, below, first_numbers, wanted, k)
  }

  byte = search(numbers)
  mask_bytes = bytes_of(mask)
  bit = bytes(k => {
    at = Int(byte[k] & 63)
    place_in_byte(mask_bytes[at], u8(64 + k) -% numbers[at])
  })

  places = Places { byte, bit }
  prove every k in 0..64 {
    if wanted + k < first_numbers[7] + mask[7].count_ones() {
      places.finds(k, mask, first_numbers, wanted + k)
    }
  } by {
    prove brackets(numbers, byte[k], 1, 64 + k)
    lane_finds(places, k, mask, first_numbers, wanted, numbers)
  }

  places
}

// Whether the numbers pass `wanted` within that many places after `at`.
spec fn brackets(numbers: Bytes64, at: u8, size: u8, wanted: Int) -> Bool {
  size > 0
    and at + size <= 64
    and (at & (size - 1)) == 0
    and numbers[at] <= wanted
    and (at + size == 64 or wanted < numbers[at + size])
}

// Lane k finds the last number that's at most 64 + k.
inline fn search(numbers: Bytes64) -> Bytes64 {
  proved require numbers[0] <= 64
  claim every k in 0..64 { brackets(numbers, result[k], 1, 64 + k) }

  var byte = [u8(0); 64]
  for done, step in [u8(32), 16, 8, 4, 2, 1] {
    // Each pass halves the range that a lane's answer is in.
    invariant every k in 0..64 { brackets(numbers, byte[k], u8(64) >> done, 64 + k) }

    prove every k in 0..64 {
      brackets(numbers, halved(numbers, byte[k], step, k), step, 64 + k)
    } by {
      half_brackets(numbers, byte[k], step, k)
    }

    byte = bytes(k => halved(numbers, byte[k], step, k))
  }

  byte
}

inline fn halved(numbers: Bytes64, at: u8, step: u8, lane: Lane64) -> u8 {
  further = at | step
  if numbers[Int(further & 63)] <= u8(64 + lane) { further } else { at }
}

// The place of the set bit that has `rank` others below it, or nonsense if there isn't one.
inline fn place_in_byte(byte: u8, rank: u8) -> u8 {
  low_count = u8((byte & 15).count_ones())
  is_high = rank >= low_count
  entry = if is_high { ((byte >> 2) & 60) +% rank -% low_count } else { (byte <<% 2) +% rank }
  place = nibble_places[Int(entry & 63)]
  if is_high { place +% 4 } else { place }
}

pub inline fn Places.offset(self, lane: Lane64) -> u16 { (u16(@byte[lane]) << 3) + u16(@bit[lane]) }

// Another mask's bit at each of the places, as 0 or 1.
pub inline fn Places.bits_of(self, mask: Words) -> Bytes64 {
  claim every k in 0..64 {
    if @is_inside(k) { result[k] == Int(has_bit(mask[@word(k)], @bit_in_word(k))) }
  }

  mask_bytes = bytes_of(mask)
  prove every k in 0..64 {
    if @is_inside(k) {
      min(1, mask_bytes[Int(@byte[k] & 63)] & single_bits[Int(@bit[k] & 63)])
        == Int(has_bit(mask[@word(k)], @bit_in_word(k)))
    }
  }

  bytes(k => min(1, mask_bytes[Int(@byte[k] & 63)] & single_bits[Int(@bit[k] & 63)]))
}
