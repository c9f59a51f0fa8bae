// Lists the rows and fields of sound text, for the index, in batches of 4 KB. Each stage is a short
// loop of its own over groups of eight blocks, with a block in each lane, and none branches on a
// row or a field.

part proofs/batch, proofs/batch_fields, proofs/batch_rows

must only panic explicitly

import masks
import ./bits
import ./blocks { Matches, block_size, is_mask_of }
import ./records { Span }
import ./syntax { Source }
import ./totals { Totals }
import ./vectors { Words, counts_below, lanes, words }

pub const group_size = lanes * block_size
const max_groups = 8
const max_blocks = max_groups * lanes
pub const batch_size = max_groups * group_size

type Block = Int where 0 <= it < max_blocks
type Group = Int where 0 <= it < max_groups
type GroupCount = Int where 0 <= it <= max_groups

type Masks = [u64; max_blocks]

// Block b is at `margin + b`, with room on both sides for the neighboring batches' blocks. The
// margin is a whole vector, to keep the loads aligned.
const margin = lanes
type MasksWithMargins = [u64; max_blocks + 2 * margin]

// The most whole groups whose offsets and totals fit in 16 bits.
pub const max_window_size = 65_535 / group_size * group_size

pub type Batch {
  pub readonly source: ProofOnly<Source>,  // The text of all the batches.
  pub readonly start: u16 = 0,  // Like every offset here, this counts from the first batch's start.
  group_count: GroupCount = 0,
  in_quotes: u64 = 0,
  pub readonly field_start: u16 = 0,

  // What `match_text` finds.
  quotes: MasksWithMargins = [0; max_blocks + 2 * margin],
  separators: MasksWithMargins = [0; max_blocks + 2 * margin],
  returns: MasksWithMargins = [0; max_blocks + 2 * margin],
  feeds: MasksWithMargins = [0; max_blocks + 2 * margin],

  // What `classify` finds.
  field_ends: Masks = [0; max_blocks],
  row_ends: Masks = [0; max_blocks],
  line_breaks: Masks = [0; max_blocks],
  escapes: Masks = [0; max_blocks],
  after_quotes: Masks = [0; max_blocks],
  cr_lfs: Masks = [0; max_blocks],
  ends_below: Masks = [0; max_blocks],
  sums: MasksWithMargins = [0; max_blocks + 2 * margin],  // The totals up to each block's end.
}

// The plain counts of what comes before `at`, as `sums` has them.
pub spec fn sum_at(source: Source, at: Int) -> Int {
  totals.packed(
    source.count(:row_end, at),
    source.count(:field_end, at),
    source.count(:line_break, at),
    source.count(:escape, at),
  )
}

spec fn Batch.offset_of(self, block: Int) -> Int { @start + block * block_size }

// This is past the text's end if the last group is padded.
pub spec fn Batch.end(self) -> Int { @start + @group_count * group_size }

spec fn Batch.is_in_window(self) -> Bool {
  @source.start == 0 and @start < @source.bytes.size <= max_window_size and @start % batch_size == 0
}

// What a batch has to know of the text before it.
pub spec fn Batch.is_ready(self) -> Bool {
  @is_in_window()
    and @matches_at(margin - 1).agree_at(63, @source.byte(@start - 1), @source.separator)
    and @in_quotes == Int(@source.in_quotes(@start))
    and @sums[margin - 1] == sum_at(@source, @start)
}

// What stage one finds.
pub spec fn Batch.is_matched(self) -> Bool {
  1 <= @group_count
    and @end() <= max_window_size
    and (every block in 0..@group_count * lanes { @has_matches(block) })
    and has_bit(@feeds[margin + @group_count * lanes], 0) == (@source.byte(@end()) == '\n')
}

spec fn Batch.has_matches(self, block: Block) -> Bool {
  @matches_at(margin + block).are_of(@source, @offset_of(block))
}

// What stage two finds.
pub spec fn Batch.is_classified(self) -> Bool {
  @is_in_window()
    and 1 <= @group_count
    and @end() <= max_window_size
    and (every block in 0..@group_count * lanes { @has_structure(block) })
    and (every block in 0..@group_count * lanes {
      counts_below(@ends_below[block], @field_ends[block])
    })
    and every block in 0..=@group_count * lanes { @has_sum_before(block) }
}

spec fn Batch.has_structure(self, block: Block) -> Bool {
  is_mask_of(@field_ends[block], :field_end, @source, @offset_of(block))
    and is_mask_of(@row_ends[block], :row_end, @source, @offset_of(block))
    and is_mask_of(@line_breaks[block], :line_break, @source, @offset_of(block))
    and is_mask_of(@escapes[block], :escape, @source, @offset_of(block))
    and is_mask_of(@after_quotes[block], :after_quote, @source, @offset_of(block))
    and is_mask_of(@cr_lfs[block], :cr_lf, @source, @offset_of(block))
}

spec fn Batch.has_sum_before(self, block: Int) -> Bool {
  0 <= block <= max_blocks and @sums[margin + block - 1] == sum_at(@source, @offset_of(block))
}

spec fn is_fault_mask(mask: u64, source: Source, start: Int) -> Bool {
  opaque
  every k in 0..64 { has_bit(mask, k) == source.is_fault(start + k) }
}

// The first batch starts a row, as if a line had just ended.
pub inline fn Batch.new(source: ProofOnly<Source>) -> Batch {
  proved require source.start == 0 and 1 <= source.bytes.size <= max_window_size
  claim result.source == source
    and result.start == 0
    and result.field_start == 0
    and result.is_ready()

  var batch = Batch { source }
  batch.feeds[margin - 1] = 1 << 63
  batch
}

// The next batch's bytes are fetched from memory while this one is worked on. Each stage asks for a
// share of its blocks, in step with the time that it takes, because a burst would stall.
inline fn prefetch(upcoming: [u8], first_block: Block, per_group: Group, group: Group) {
  for k in 0..per_group {
    upcoming.prefetch((first_block + group * per_group + k) * block_size)
  }
}

inline fn Batch.match_block(edit self, block: Block, bytes: vectors.Bytes64, separator: u8) {
  proved require @is_ready() and separator == @source.separator
  proved require every k in 0..64 { bytes[k] == @source.byte(@offset_of(block) + k) }
  proved require every done in 0..block { @has_matches(done) }
  claim @is_ready()
  claim every done in 0..=block { @has_matches(done) }

  found = blocks.match_bytes(bytes, separator)
  @quotes[margin + block] = found.quotes
  @separators[margin + block] = found.separators
  @returns[margin + block] = found.returns
  @feeds[margin + block] = found.feeds
}

inline fn Batch.matches_at(self, slot: Size) -> Matches {
  Matches {
    quotes: @quotes[slot],
    separators: @separators[slot],
    returns: @returns[slot],
    feeds: @feeds[slot],
  }
}

// Stage one compares the bytes of the batch that `text` starts with. It gives each block and its
// offset to `keep`, since a block that's already loaded costs almost nothing to copy.
pub inline fn Batch.match_text(
  edit self,
  text: [u8],
  separator: u8,
  upcoming: [u8],
  keep: fn(Int, [u8]),
) {
  proved require @is_ready() and separator == @source.separator
  proved require text.size == @source.bytes.size - @start
  proved require every k in 0..min(text.size, batch_size + 1) {
    text[k] == @source.bytes[@start + k]
  }

  claim @is_ready() and @is_matched()
  claim @end() >= min(@source.bytes.size, @start + batch_size)

  size = min(text.size, batch_size)
  whole_blocks = size / block_size
  for block in 0..whole_blocks {
    invariant @is_ready()

    at = block * block_size
    if block % 4 == 0 { upcoming.prefetch(at / 4) }
    bytes = vectors.bytes(k => text[at + k])
    keep(at, bytes)
    @match_block(block, bytes, separator)
  }

  rest = text[whole_blocks * block_size..size]
  keep(whole_blocks * block_size, rest)

  // The padding has no line breaks, so it can't end a row.
  @group_count = size.ceil_div(group_size)
  for block in whole_blocks..@group_count * lanes {
    invariant @is_ready()
    invariant every done in 0..block { @has_matches(done) }

    var padded = [u8(0); block_size]
    if block == whole_blocks { padded[..rest.size].copy_from(rest) }
    @match_block(block, padded, separator)
  }

  @feeds[margin + @group_count * lanes] = if text.get(size) == '\n' { 1 } else { 0 }
}

// Stage two works out what the bytes mean. If it meets a misplaced quote, it ends the batch with
// that group, and returns the fault's offset.
pub inline fn Batch.classify(edit self, upcoming: [u8]) -> Int? {
  proved require @is_ready() and @is_matched() and @source.is_sound_to(@start)
  claim @is_classified() and @group_count <= old @group_count
  claim if result is some(fault) {
    @start <= fault < @end() and @source.is_fault(fault) and @source.is_sound_to(fault)
  } else {
    @group_count == old @group_count
      and @source.is_sound_to(@end())
      and @in_quotes == Int(@source.in_quotes(@end()))
  }

  var in_quotes = [@in_quotes; lanes], sum = [@sums[margin - 1]; lanes]
  for group in 0..@group_count {
    // The groups so far have their true structure.
    invariant every block in 0..group * lanes { @has_structure(block) }
    invariant @source.is_sound_to(@offset_of(group * lanes))  // None of them has a fault.

    invariant every block in 0..=group * lanes { @has_sum_before(block) }
    invariant every k in 0..lanes { sum[k] == sum_at(@source, @offset_of(group * lanes)) }
    invariant every k in 0..lanes {
      has_bit(in_quotes[k], 0) == @source.in_quotes(@offset_of(group * lanes))
    }

    prefetch(upcoming, 16, 2, group)
    first = group * lanes
    quote_counts = words(k => u64(@quotes[margin + first + k].count_ones()))
    quote_sums = vectors.running_sums(quote_counts)
    spec group_start = @offset_of(first)
    prove every k in 0..lanes {
      flips_quotes(quote_counts[k], @source, group_start + k * block_size)
    } by {
      odd_block_flips(@matches_at(margin + first + k), @source, @offset_of(first + k))
    }

    proof odd_sums_flip(quote_counts, quote_sums, @source, group_start)

    var faults = [u64(0); lanes], own = [u64(0); lanes]
    for k in 0..lanes {
      invariant every block in 0..first + k { @has_structure(block) }

      proof lowest_bits(in_quotes[k], quote_sums[k], quote_counts[k])
      (faults[k], own[k]) =
        @classify_block(first + k, (in_quotes[k] ^ quote_sums[k] ^ quote_counts[k]) & 1)
    }

    own_sums = vectors.running_sums(own)
    proof sums_are_exact(own, own_sums, @source, group_start)
    ends_below = vectors.bits_below(words_at(@field_ends, group))
    for k in 0..lanes {
      invariant every block in 0..first + k { counts_below(@ends_below[block], @field_ends[block]) }

      @sums[margin + first + k] = sum[k] +% own_sums[k]
      @ends_below[first + k] = ends_below[k]
    }

    sum = words(k => sum[k] +% own_sums[lanes - 1])
    in_quotes = words(k => in_quotes[k] ^ quote_sums[lanes - 1])
    proof first_fault(faults, @source, group_start)
    if vectors.has_any(faults) {
      @group_count = group + 1
      return @start + group * group_size + vectors.first_set_bit(faults)
    }
  }

  @in_quotes = in_quotes[0] & 1
  none
}

// Returns the block's faults and its totals.
inline fn Batch.classify_block(edit self, block: Block, in_quotes: blocks.Bit) -> (u64, Totals) {
  proved require @is_in_window() and @is_matched() and block < @group_count * lanes
  proved require @matches_at(margin - 1).agree_at(63, @source.byte(@start - 1), @source.separator)
  proved require (in_quotes == 1) == @source.in_quotes(@offset_of(block))
  proved require every done in 0..block { @has_structure(done) }
  claim every done in 0..=block { @has_structure(done) }
  claim every done in 0..block { @field_ends[done] == (old @field_ends)[done] }
  claim is_fault_mask(result.0, @source, @offset_of(block))
  claim is_block_sum(result.1, @source, @offset_of(block))

  before = @matches_at(margin + block - 1)
  found = @matches_at(margin + block)
  structure = blocks.classify(found, blocks.carry_after(before, in_quotes), block_size - 1)
  spec start = @offset_of(block)
  proof {
    neighbors_agree(self, block)
    blocks.carry_is_plain(before, in_quotes, @source, start)
    blocks.structure_is_plain(found, blocks.carry_after(before, in_quotes), 63, @source, start)
    block_is_plain(structure, @source, start)
    shifts_are_plain(found, before.quotes, @feeds[margin + block + 1], @source, start)
  }

  @field_ends[block] = structure.field_ends
  @row_ends[block] = structure.row_ends
  @line_breaks[block] = structure.line_breaks
  @escapes[block] = structure.escapes
  @after_quotes[block] = (found.quotes <<% 1) | (before.quotes >> 63)
  @cr_lfs[block] = found.returns & ((found.feeds >> 1) | (@feeds[margin + block + 1] <<% 63))

  (
    structure.stray_quotes | structure.trailing_text,
    totals.of_masks(
      structure.row_ends, structure.field_ends, structure.line_breaks, structure.escapes,
    ),
  )
}

inline fn words_at(source: Masks, group: Group) -> Words { words(k => source[group * lanes + k]) }

// The totals of this batch and all those before it.
pub inline fn Batch.sum(self) -> Totals {
  proved require @is_classified()
  claim totals.first(result) == @source.count(:row_end, @end())
  claim totals.fields(result) == @source.count(:field_end, @end())

  @sums[margin + @group_count * lanes - 1]
}

// `list_fields` writes this many at a time, so it needs that much room after the last field.
pub const spans_per_pass = 64

inline fn offsets(value: fn(masks.Lane64) -> u16) -> [u16; spans_per_pass] {
  var filled = [u16(0); spans_per_pass]
  for k in 0..spans_per_pass { filled[k] = value(k) }
  filled
}

// Whether this is where field n's value is, without its quotes. It says nothing of the fields that
// a separator of 0 makes of the padding, or of the size of one that's just a misplaced quote.
pub spec fn spans_field(source: Source, n: Int, span: Span) -> Bool {
  opaque
  end = source.end_of_field(n)
  quotes = Int(source.has(:after_quote, end))
  n >= source.count(:field_end, source.end())
    or (span.start == source.start_of_field(n) + quotes
      and (span.start > end - quotes or span.start + span.size == end - quotes))
}

pub spec fn lists_fields(spans: [Span], source: Source, count: Int) -> Bool {
  count <= spans.size and every n in 0..count { spans_field(source, n, spans[n]) }
}

pub spec fn starts_field(source: Source, n: Int, start: u16) -> Bool {
  n > source.count(:field_end, source.end()) or start == source.start_of_field(n)
}

// Stage three writes where each field's value is.
pub inline fn Batch.list_fields(edit self, edit spans: [Span], upcoming: [u8]) {
  spec first = (old @source).count(:field_end, old @start)
  spec total = (old @source).count(:field_end, (old self).end())
  proved require @is_classified() and total + spans_per_pass <= spans.size
  proved require lists_fields(spans, @source, first) and starts_field(@source, first, @field_start)
  claim lists_fields(spans, @source, total) and starts_field(@source, total, @field_start)

  var field_start = @field_start
  for group in 0..@group_count {
    invariant lists_fields(spans, @source, @fields_before(group * lanes))
    invariant starts_field(@source, @fields_before(group * lanes), field_start)

    prefetch(upcoming, 32, 3, group)
    before = margin + group * lanes - 1
    var listed = Int(totals.fields(@sums[before]))
    last = Int(totals.fields(@sums[before + lanes]))
    proof group_has_fields(self, group)
    while listed < last {
      invariant lists_fields(spans, @source, listed) and starts_field(@source, listed, field_start)

      count = min(last - listed, spans_per_pass)
      field_start = @list_some_fields(edit spans, group, listed, count, field_start)
      listed += count
    }
  }

  @field_start = field_start
}

// Lists a group's next `count` fields, and returns where the one after them starts.
inline fn Batch.list_some_fields(
  self,
  edit spans: [Span],
  group: Group,
  listed: Int,
  count: Int,
  field_start: u16,
) -> u16 {
  proved require @is_classified() and group < @group_count and 1 <= count <= spans_per_pass
  proved require @fields_before(group * lanes)
    <= listed
    <= @fields_before(group * lanes + lanes) - count
  proved require listed + spans_per_pass <= spans.size
  proved require lists_fields(spans, @source, listed) and starts_field(@source, listed, field_start)
  claim lists_fields(spans, @source, listed + count)
    and starts_field(@source, listed + count, result)

  ends = @find_field_ends(group, u16(listed))

  // A sound field that ends with a quote starts with one too. The lanes past the last field hold
  // nonsense, which may wrap.
  is_quoted = ends.bits_of(words_at(@after_quotes, group))
  is_cr_lf = ends.bits_of(words_at(@cr_lfs, group))
  group_start = @start + u16(group * group_size)
  end_offsets = offsets(k => group_start +% ends.offset(k))
  next_starts = offsets(k => end_offsets[k] +% 1 +% u16(is_cr_lf[k]))
  prove every k in 0..count {
    ends_field(@source, listed + k, end_offsets[k], is_quoted[k], next_starts[k])
  } by {
    lane_ends_field(self, group, ends, k, listed + k, end_offsets[k], is_quoted[k], is_cr_lf[k])
  }

  starts =
    offsets(k => (if k == 0 { field_start } else { next_starts[k - 1] }) +% u16(is_quoted[k]))
  sizes = offsets(k => end_offsets[k] -% u16(is_quoted[k]) -% starts[k])
  prove every k in 0..count {
    spans_field(@source, listed + k, Span { start: starts[k], size: sizes[k] })
  } by {
    if k > 0 {
      next_field_starts(
        @source,
        listed + k - 1,
        end_offsets[k - 1],
        is_quoted[k - 1],
        next_starts[k - 1],
      )
    }

    lane_spans_field(
      @source,
      listed + k,
      if k == 0 { field_start } else { next_starts[k - 1] },
      end_offsets[k],
      is_quoted[k],
      next_starts[k],
    )
  }

  edit slots = spans[listed..listed + spans_per_pass]
  for k in 0..spans_per_pass { slots[k] = Span { start: starts[k], size: sizes[k] } }

  next_starts[count - 1]
}

// Lane k finds the end of field `wanted + k`, if that's in the group.
inline fn Batch.find_field_ends(self, group: Group, wanted: u16) -> vectors.Places {
  proved require @is_classified()
    and group < @group_count
    and @fields_before(group * lanes) <= wanted
  claim every k in 0..64 {
    if wanted + k < @fields_before(group * lanes + lanes) {
      @is_place_of(result, k, group, wanted + k)
    }
  }

  mask = words_at(@field_ends, group)
  first_numbers = words(k => totals.fields(@sums[margin + group * lanes + k - 1]))
  proof fields_are_numbered(self, group, mask, first_numbers)
  ends = vectors.find_set_bits(mask, words_at(@ends_below, group), first_numbers, wanted)
  prove every k in 0..64 {
    if wanted + k < @fields_before(group * lanes + lanes) {
      @is_place_of(ends, k, group, wanted + k)
    }
  } by {
    place_ends_field(self, group, ends, k, mask, first_numbers, wanted + k)
  }

  ends
}

// Whether these are the plain totals of the text's first `n` rows. They count bytes, and not rows.
pub spec fn sums_rows(source: Source, n: Int, sum: Totals) -> Bool {
  opaque
  end = Int(totals.first(sum))
  source.starts_row(end)
    and source.count(:row_end, end) == n
    and sum == sum_at(source, end) - n + end
}

// Stage four writes the totals up to the end of row n at `rows[n + 1]`.
pub inline fn Batch.list_rows(self, edit rows: [Totals], upcoming: [u8]) {
  proved require @is_classified() and @source.count(:row_end, @end()) < rows.size
  proved require lists_rows(rows, @source, @start)
  claim lists_rows(rows, @source, @end())

  for group in 0..@group_count {
    prefetch(upcoming, 56, 1, group)
    @list_group_rows(edit rows, group)
  }
}

pub spec fn lists_rows(rows: [Totals], source: Source, end: Int) -> Bool {
  source.count(:row_end, end) < rows.size
    and every n in 1..=source.count(:row_end, end) { sums_rows(source, n, rows[n]) }
}

// Each pass takes one row from every block, and a block that has none left writes nonsense at
// `rows[0]`.
inline fn Batch.list_group_rows(self, edit rows: [Totals], group: Group) {
  proved require @is_classified()
    and group < @group_count
    and @rows_before(group * lanes + lanes) < rows.size
  proved require lists_rows(rows, @source, @offset_of(group * lanes))
  claim lists_rows(rows, @source, @offset_of(group * lanes + lanes))

  first = group * lanes
  var left = words_at(@row_ends, group)
  spec var passes = 0
  prove every k in 0..lanes { bits.is_left(@row_ends[first + k], 0, left[k]) } by {
    bits.all_is_left(left[k])
  }

  if not vectors.has_any(left) {
    proof no_row_is_left(self, rows, group, 0, left, lanes)
    return
  }

  group_start = u64(@start) + u64(group * group_size)
  var slots = words(k => @sums[margin + first + k - 1] & 0xFFFF)
  before =
    words(k => (@sums[margin + first + k - 1] & ~0xFFFF) +% group_start +% u64(k * block_size))
  prove every k in 0..lanes {
    slots[k] == @rows_before(first + k) and before[k] == @row_totals_before(first + k)
  } by {
    sum_splits(self, first + k)
  }

  loop {
    invariant every k in 0..lanes { bits.is_left(@row_ends[first + k], passes, left[k]) }
    invariant every k in 0..lanes { slots[k] == @rows_before(first + k) + passes }

    // Each block has listed a row on each pass, for as long as it had one.
    invariant @lists_passes(rows, group, passes)
    decreases 64 - passes

    after = words(k => @through_first_row(first + k, left[k], before[k]))
    slots = words(k => slots[k] +% 1)
    targets = words(k => if left[k] != 0 { slots[k] } else { 0 })
    prove every k in 0..lanes {
      targets[k] == @target_of(first + k, passes)
        and targets[k] < rows.size
        and (targets[k] == 0 or sums_rows(@source, Int(targets[k]), after[k]))
    } by {
      next_row(self, first + k, passes, left[k], before[k])
      syntax.count_grows(@source, :row_end, @offset_of(first + k + 1), @offset_of(first + lanes))
    }

    spec earlier = rows
    scatter(edit rows, targets, after, @source)
    proof one_more_pass(self, earlier, rows, group, passes, targets)

    spec was_left = left
    left = words(k => masks.clear_first_set_bit(left[k]))
    spec passes += 1
    prove every k in 0..lanes {
      bits.is_left(@row_ends[first + k], passes, left[k]) and (passes < 64 or left[k] == 0)
    } by {
      bits.next_bit(@row_ends[first + k], passes - 1, was_left[k])
      bits.next_bit(@row_ends[first + k], passes, left[k])
    }

    if not vectors.has_any(left) { break }
  }

  proof no_row_is_left(self, rows, group, passes, left, lanes)
}

// The totals up to the end of the first row that's `left` in a block.
inline fn Batch.through_first_row(self, block: Block, left: u64, before: Totals) -> Totals {
  part = left ^ (left -% 1)
  own = totals.of_masks(
    part,
    @field_ends[block] & part,
    @line_breaks[block] & part,
    @escapes[block] & part,
  )
  before +% own +% if (@cr_lfs[block] & part & left) != 0 { 1 } else { 0 }
}

inline fn scatter(edit rows: [Totals], targets: Words, sums: Words, source: ProofOnly<Source>) {
  proved require every k in 0..lanes {
    targets[k] < rows.size and (targets[k] == 0 or sums_rows(source, Int(targets[k]), sums[k]))
  }

  claim every n in 1..rows.size {
    if sums_rows(source, n, (old rows)[n]) { sums_rows(source, n, rows[n]) }
  }

  claim every k in 0..lanes {
    targets[k] == 0 or sums_rows(source, Int(targets[k]), rows[Int(targets[k])])
  }

  for k in 0..lanes { rows[Int.wrap(targets[k])] = sums[k] }
}

// Moves on from a full batch to the one after it.
pub inline fn Batch.advance(edit self) {
  proved require @is_matched() and @is_classified() and @in_quotes == Int(@source.in_quotes(@end()))
  proved require @group_count == max_groups and @end() < @source.bytes.size
  claim @start == old @start + batch_size and @is_ready()

  last = margin + max_blocks - 1
  @quotes[margin - 1] = @quotes[last]
  @separators[margin - 1] = @separators[last]
  @returns[margin - 1] = @returns[last]
  @feeds[margin - 1] = @feeds[last]
  @sums[margin - 1] = @sums[last]
  @start += batch_size
}
