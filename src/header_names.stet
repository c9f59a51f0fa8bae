// All of a header's names, for telling whether a later row has just the same ones in any order. A
// header can have a name for each of its bytes, so nothing here keeps a number or a list for each.

must only panic explicitly

import ./names { slot, trimmed }
import ./records { Row }

// A list of keys is one run of bytes, with this after each. No key has a capital letter.
const key_end: u8 = 'A'

// With a narrow header, this lets only about one field in a hundred through the filter.
const min_filter_size = 1024
const max_filter_size = 65_536

pub type HeaderNames {
  width: Int,
  keys: List<u8>,  // Sorted. The empty ones are left out, since the width settles their number.

  // True at each name's slot, which rules out nearly every data row at its first field.
  filter: List<Bool>,
} where filter.size > 0

pub fn HeaderNames.new(header: Row) -> HeaderNames {
  keys = sorted(keys_of(header))
  var filter = List.filled(keys.size.clamp(min_filter_size, max_filter_size), false)
  for field in 0..header.field_count() {
    filter[slot(trimmed(header.field(field)), filter.size)] = true
  }

  HeaderNames { width: header.field_count(), keys, filter }
}

// Whether the row has just these names, each as often.
pub inline fn HeaderNames.are_those_of(self, row: Row) -> Bool {
  if row.field_count() != @width { return false }
  for field in 0..row.field_count() {
    if not @filter[slot(trimmed(row.field(field)), @filter.size)] { return false }
  }

  keys = keys_of(row)
  keys.size == @keys.size and sorted(keys) == @keys
}

fn keys_of(row: Row) -> List<u8> {
  var keys = List<u8>()
  keys.reserve_exact(row.raw.size + 1)
  for field in 0..row.field_count() {
    name = trimmed(row.field(field))
    for byte in name { keys.push(byte.lower_ascii()) }
    if not name.is_empty() { keys.push(key_end) }
  }

  keys
}

// A merge sort, which needs only one more copy of the bytes.
fn sorted(take keys: List<u8>) -> List<u8> {
  count = keys.count(byte => byte == key_end)
  var merged = List<u8>(), run = 1
  merged.reserve_exact(keys.size)
  while run < count {
    merged.clear()
    var rest = keys[..]
    for _ in 0..count.ceil_div(2 * run) {
      (left, after_left) = cut_after(rest, run)
      (right, after_right) = cut_after(after_left, run)
      merge(left, right, edit merged)
      rest = after_right
    }

    swap(edit keys, edit merged)
    run *= 2
  }

  keys
}

// The first `count` keys, or as many as there are, and the rest.
inline fn cut_after(keys: [u8], count: Int) -> ([u8], [u8]) {
  claim keys.is_empty() or result.1.size < keys.size

  var passed = 0
  for at, byte in keys {
    passed += Int(byte == key_end)
    if passed == count { return (keys[..at + 1], keys[at + 1..]) }
  }

  (keys, [])
}

fn merge(first_run: [u8], second_run: [u8], edit merged: List<u8>) {
  claim terminates

  var left = first_run, right = second_run
  while not left.is_empty() and not right.is_empty() {
    decreases left.size + right.size

    if starts_lower(right, left) { (left, right) = (right, left) }
    (key, rest) = cut_after(left, 1)
    merged.extend(key)
    left = rest
  }

  merged.extend(left)
  merged.extend(right)
}

// Compares the first key of each. It stops at the shorter one's end, so that one long key can't
// make a merge slow.
inline fn starts_lower(keys: [u8], others: [u8]) -> Bool {
  for at in 0..min(keys.size, others.size) {
    if keys[at] != others[at] { return keys[at] < others[at] }
    if keys[at] == key_end { break }
  }

  false
}
