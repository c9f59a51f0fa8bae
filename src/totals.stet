// Four running counts in one number, so that one vector addition adds them all for eight blocks.
// Each has 16 bits, which is why an index covers less than 64 KB. No count can pass the number of
// bytes covered, so none carries into the next, and they're added with `+%` since vectors have no
// test for overflow. `Batch.classify` and `Batch.list_rows` prove that the sums are exact.

pub type Totals = u64

// The sum that holds four counts. It's exact, so a claim that equals it rules out any wrapping.
pub spec fn packed(first: Int, fields: Int, lines: Int, escapes: Int) -> Int {
  first + fields * (1 << 16) + lines * (1 << 32) + escapes * (1 << 48)
}

// Counts the set bits of a mask for each. `first` counts rows in a block's totals, and bytes in a
// row's.
pub inline fn of_masks(first: u64, fields: u64, lines: u64, escapes: u64) -> Totals {
  claim result
    == packed(first.count_ones(), fields.count_ones(), lines.count_ones(), escapes.count_ones())

  ones(first) | (ones(fields) << 16) | (ones(lines) << 32) | (ones(escapes) << 48)
}

inline fn ones(mask: u64) -> u64 { u64(mask.count_ones()) }

pub inline fn first(totals: Totals) -> u16 { u16.wrap(totals) }
pub inline fn fields(totals: Totals) -> u16 { u16.wrap(totals >> 16) }
pub inline fn lines(totals: Totals) -> u16 { u16.wrap(totals >> 32) }
pub inline fn escapes(totals: Totals) -> u16 { u16.wrap(totals >> 48) }

pub const field_bits: Totals = 0xFFFF << 16
pub const escape_bits: Totals = u64(0xFFFF) << 48

pub inline fn of_fields(count: u16) -> Totals { u64(count) << 16 }

// While each count fits in 16 bits, it's read back as it was.
pub proof fn unpacks(totals: Totals, a: Int, b: Int, c: Int, d: Int) {
  require 0 <= a <= 0xFFFF, 0 <= b <= 0xFFFF, 0 <= c <= 0xFFFF, 0 <= d <= 0xFFFF
  require totals == packed(a, b, c, d)
  claim first(totals) == a and fields(totals) == b and lines(totals) == c and escapes(totals) == d
  claim (totals & 0xFFFF) == a and (totals & ~0xFFFF) == totals - a
}
