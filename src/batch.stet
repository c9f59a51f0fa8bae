// Lists the rows and fields of sound text, 4 KB at a time. Each stage is a short loop of its own
// over groups of eight blocks, with a block in each lane, and none branches on a row or a field.

import masks
import ./blocks { Matches, block_size }
import ./records { Span }
import ./totals { Totals }
import ./vectors { Words, lanes, words }

pub const group_size = lanes * block_size
const max_groups = 8
const max_blocks = max_groups * lanes
pub const batch_size = max_groups * group_size

type Block = Int where 0 <= it < max_blocks
type Group = Int where 0 <= it < max_groups
type GroupCount = Int where 0 <= it <= max_groups

type Masks = [u64; max_blocks]

// Block b is at `margin + b`, with room on both sides for the neighboring batches' blocks. The
// margin is a whole vector, to keep the loads aligned.
const margin = lanes
type MasksWithMargins = [u64; max_blocks + 2 * margin]

pub type Batch {
  start: u16 = 0,  // Like every offset here, this counts from the first batch's start.
  group_count: GroupCount = 0,
  in_quotes: u64 = 0,
  field_start: u16 = 0,

  // What `match_text` finds.
  quotes: MasksWithMargins = [0; max_blocks + 2 * margin],
  separators: MasksWithMargins = [0; max_blocks + 2 * margin],
  returns: MasksWithMargins = [0; max_blocks + 2 * margin],
  feeds: MasksWithMargins = [0; max_blocks + 2 * margin],

  // What `mark` finds.
  field_ends: Masks = [0; max_blocks],
  row_ends: Masks = [0; max_blocks],
  line_breaks: Masks = [0; max_blocks],
  escapes: Masks = [0; max_blocks],
  after_quotes: Masks = [0; max_blocks],
  cr_lfs: Masks = [0; max_blocks],
  ends_below: Masks = [0; max_blocks],
  sums: MasksWithMargins = [0; max_blocks + 2 * margin],  // The totals up to each block's end.
}

// The first batch starts a row, as if a line had just ended.
pub inline fn Batch.new() -> Batch {
  var batch = Batch {}
  batch.feeds[margin - 1] = 1 << 63
  batch
}

// The next batch's bytes are fetched from memory while this one is worked on. Each stage asks for a
// share of its blocks, in step with the time that it takes, because a burst would stall.
inline fn prefetch(upcoming: [u8], first_block: Block, per_group: Group, group: Group) {
  for k in 0..per_group {
    upcoming.prefetch((first_block + group * per_group + k) * block_size)
  }
}

inline fn Batch.set_matches(edit self, block: Block, found: Matches) {
  @quotes[margin + block] = found.quotes
  @separators[margin + block] = found.separators
  @returns[margin + block] = found.returns
  @feeds[margin + block] = found.feeds
}

inline fn Batch.matches_at(self, slot: Size) -> Matches {
  Matches {
    quotes: @quotes[slot],
    separators: @separators[slot],
    returns: @returns[slot],
    feeds: @feeds[slot],
  }
}

// Stage one compares the bytes of the batch that `text` starts with. It gives each block and its
// offset to `keep`, since a block that's already loaded costs almost nothing to copy.
pub inline fn Batch.match_text(
  edit self,
  text: [u8],
  separator: u8,
  upcoming: [u8],
  keep: fn(Size, [u8]),
) {
  size = min(text.size, batch_size)
  whole_blocks = size / block_size
  for block in 0..whole_blocks {
    at = block * block_size
    if block % 4 == 0 { upcoming.prefetch(at / 4) }
    bytes = vectors.bytes(k => text[at + k])
    keep(at, bytes)
    @set_matches(block, blocks.match_bytes(bytes, separator))
  }

  rest = text[whole_blocks * block_size..size]
  keep(whole_blocks * block_size, rest)

  // The padding has no line breaks, so it can't end a row.
  @group_count = size.ceil_div(group_size)
  for block in whole_blocks..@group_count * lanes {
    var padded = [u8(0); block_size]
    if block == whole_blocks { padded[..rest.size].copy_from(rest) }
    @set_matches(block, blocks.match_bytes(padded, separator))
  }

  @feeds[margin + @group_count * lanes] = if text.get(size) == '\n' { 1 } else { 0 }
}

// Stage two works out what the bytes mean. If it meets a misplaced quote, it ends the batch with
// that group, and returns the fault's offset.
pub inline fn Batch.mark(edit self, upcoming: [u8]) -> Int? {
  var in_quotes = [@in_quotes; lanes], sum = [@sums[margin - 1]; lanes]
  for group in 0..@group_count {
    prefetch(upcoming, 16, 2, group)
    first = group * lanes
    quote_counts = words(k => u64(@quotes[margin + first + k].count_ones()))
    quote_sums = vectors.running_sums(quote_counts)

    var faults = [u64(0); lanes], own = [u64(0); lanes]
    for k in 0..lanes {
      (faults[k], own[k]) =
        @mark_block(first + k, (in_quotes[k] ^ quote_sums[k] ^ quote_counts[k]) & 1)
    }

    own_sums = vectors.running_sums(own)
    ends_below = vectors.bits_below(words_at(@field_ends, group))
    for k in 0..lanes {
      @sums[margin + first + k] = sum[k] +% own_sums[k]
      @ends_below[first + k] = ends_below[k]
    }

    sum = words(k => sum[k] +% own_sums[lanes - 1])
    in_quotes = words(k => in_quotes[k] ^ quote_sums[lanes - 1])
    if vectors.has_any(faults) {
      @group_count = group + 1
      return @start + group * group_size + vectors.first_set_bit(faults)
    }
  }

  @in_quotes = in_quotes[0] & 1
  none
}

// Returns the block's faults and its totals.
inline fn Batch.mark_block(edit self, block: Block, in_quotes: blocks.Bit) -> (u64, Totals) {
  before = @matches_at(margin + block - 1)
  found = @matches_at(margin + block)
  marks = blocks.mark(found, blocks.carry_after(before, in_quotes), block_size - 1)
  @field_ends[block] = marks.field_ends
  @row_ends[block] = marks.row_ends
  @line_breaks[block] = marks.line_breaks
  @escapes[block] = marks.escapes
  @after_quotes[block] = (found.quotes <<% 1) | (before.quotes >> 63)
  @cr_lfs[block] = found.returns & ((found.feeds >> 1) | (@feeds[margin + block + 1] <<% 63))

  (
    marks.stray_quotes | marks.trailing_text,
    totals.of_masks(marks.row_ends, marks.field_ends, marks.line_breaks, marks.escapes),
  )
}

inline fn words_at(source: Masks, group: Group) -> Words { words(k => source[group * lanes + k]) }

// The totals of this batch and all those before it.
pub inline fn Batch.sum(self) -> Totals { @sums[margin + @group_count * lanes - 1] }

// `list_fields` writes this many at a time, so it needs that much room after the last field.
pub const spans_per_pass = 64

inline fn offsets(value: fn(masks.Lane64) -> u16) -> [u16; spans_per_pass] {
  var filled = [u16(0); spans_per_pass]
  for k in 0..spans_per_pass { filled[k] = value(k) }
  filled
}

// Stage three writes where each field's value is.
pub inline fn Batch.list_fields(edit self, edit spans: [Span], upcoming: [u8]) {
  var field_start = @field_start
  for group in 0..@group_count {
    prefetch(upcoming, 32, 3, group)
    before = margin + group * lanes - 1
    group_start = @start + u16(group * group_size)
    var listed = Int(totals.fields(@sums[before]))
    last = Int(totals.fields(@sums[before + lanes]))
    while listed < last {
      ends = vectors.find_set_bits(
        words_at(@field_ends, group),
        words_at(@ends_below, group),
        words(k => totals.fields(@sums[before + k])),
        u16(listed),
      )

      // A sound field that ends with a quote starts with one too. The lanes past the last field
      // hold nonsense, which may wrap.
      is_quoted = ends.bits_of(words_at(@after_quotes, group))
      is_cr_lf = ends.bits_of(words_at(@cr_lfs, group))
      end_offsets = offsets(k => group_start +% ends.offset(k))
      next_starts = offsets(k => end_offsets[k] +% 1 +% u16(is_cr_lf[k]))
      starts =
        offsets(k => (if k == 0 { field_start } else { next_starts[k - 1] }) +% u16(is_quoted[k]))
      edit slots = spans[listed..listed + spans_per_pass]
      for k in 0..spans_per_pass {
        slots[k] = Span { start: starts[k], size: end_offsets[k] -% u16(is_quoted[k]) -% starts[k] }
      }

      count = min(last - listed, spans_per_pass)
      field_start = next_starts[count - 1]
      listed += count
    }
  }

  @field_start = field_start
}

// Stage four writes the totals up to the end of row n at `rows[n + 1]`. Each pass takes one row
// from every block, and a block that has none left writes nonsense at `rows[0]`.
pub inline fn Batch.list_rows(self, edit rows: [Totals], upcoming: [u8]) {
  for group in 0..@group_count {
    prefetch(upcoming, 56, 1, group)
    first = group * lanes
    var left = words_at(@row_ends, group)
    if not vectors.has_any(left) { continue }

    group_start = u64(@start) + u64(group * group_size)
    var slots = words(k => @sums[margin + first + k - 1] & 0xFFFF)
    before =
      words(k => (@sums[margin + first + k - 1] & ~0xFFFF) +% group_start +% u64(k * block_size))
    loop {
      after = words(k => {
        block = first + k
        part = left[k] ^ (left[k] -% 1)
        own = totals.of_masks(
          part,
          @field_ends[block] & part,
          @line_breaks[block] & part,
          @escapes[block] & part,
        )

        before[k] +% own +% if (@cr_lfs[block] & part & left[k]) != 0 { 1 } else { 0 }
      })

      slots = words(k => slots[k] +% 1)
      targets = words(k => if left[k] != 0 { slots[k] } else { 0 })
      for k in 0..lanes { rows[Int.wrap(targets[k])] = after[k] }

      left = words(k => masks.clear_first_set_bit(left[k]))
      if not vectors.has_any(left) { break }
    }
  }
}

// Moves on from a full batch to the one after it.
pub inline fn Batch.advance(edit self) {
  last = margin + max_blocks - 1
  @quotes[margin - 1] = @quotes[last]
  @separators[margin - 1] = @separators[last]
  @returns[margin - 1] = @returns[last]
  @feeds[margin - 1] = @feeds[last]
  @sums[margin - 1] = @sums[last]
  @start += batch_size
}
