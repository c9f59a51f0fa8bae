part of batch

spec fn Batch.fields_before(self, block: Int) -> Int {
  @source.count(:field_end, @offset_of(block))
}

// Whether a lane has the place in the group of the end of field n.
spec fn Batch.is_place_of(
  self,
  ends: vectors.Places,
  lane: masks.Lane64,
  group: Int,
  n: Int,
) -> Bool {
  opaque
  at = @offset_of(group * lanes + ends.word(lane)) + ends.bit_in_word(lane)
  ends.is_inside(lane) and @source.has(:field_end, at) and @source.count(:field_end, at) == n
}

spec fn ends_field(source: Source, n: Int, end: u16, is_quoted: u8, next_start: u16) -> Bool {
  opaque
  n >= source.count(:field_end, source.end())
    or (end == source.end_of_field(n)
      and is_quoted == Int(source.has(:after_quote, end))
      and next_start == source.step_over(end))
}

proof fn group_has_fields(batch: Batch, group: Group) {
  spec first = group * lanes

  require batch.is_classified(), group < batch.group_count

  claim totals.fields(batch.sums[margin + first - 1]) == batch.fields_before(first)
  claim totals.fields(batch.sums[margin + first + lanes - 1]) == batch.fields_before(first + lanes)
  claim batch.fields_before(first)
    <= batch.fields_before(first + lanes)
    <= batch.source.count(:field_end, batch.end())
}

proof fn fields_are_numbered(batch: Batch, group: Group, mask: Words, first_numbers: Words) {
  spec first = group * lanes

  require batch.is_classified(), group < batch.group_count
  require every k in 0..lanes { mask[k] == batch.field_ends[first + k] }
  require every k in 0..lanes {
    first_numbers[k] == totals.fields(batch.sums[margin + first + k - 1])
  }

  claim vectors.numbers_bits(first_numbers, mask)
  claim every k in 0..lanes { first_numbers[k] == batch.fields_before(first + k) }
  claim first_numbers[7] + mask[7].count_ones() == batch.fields_before(first + lanes)

  prove every k in 0..lanes {
    first_numbers[k] == batch.fields_before(first + k)
      and first_numbers[k] + mask[k].count_ones() == batch.fields_before(first + k + 1)
  } by {
    sum_splits(batch, first + k)
    blocks.mask_counts(mask[k], :field_end, batch.source, batch.offset_of(first + k), block_size)
  }
}

proof fn place_ends_field(
  batch: Batch,
  group: Group,
  ends: vectors.Places,
  lane: masks.Lane64,
  mask: Words,
  first_numbers: Words,
  n: Int,
) {
  require batch.is_classified(), group < batch.group_count, ends.finds(lane, mask, first_numbers, n)
  require every k in 0..lanes { mask[k] == batch.field_ends[group * lanes + k] }
  require every k in 0..lanes { first_numbers[k] == batch.fields_before(group * lanes + k) }
  claim batch.is_place_of(ends, lane, group, n)

  block = group * lanes + ends.word(lane)
  (start, bit) = (batch.offset_of(block), ends.bit_in_word(lane))
  blocks.mask_counts(batch.field_ends[block], :field_end, batch.source, start, bit)
}

proof fn lane_ends_field(
  batch: Batch,
  group: Group,
  ends: vectors.Places,
  lane: masks.Lane64,
  n: Int,
  end: u16,
  is_quoted: u8,
  is_cr_lf: u8,
) {
  spec block = group * lanes + ends.word(lane)
  spec bit = ends.bit_in_word(lane)

  require batch.is_classified(), group < batch.group_count, batch.is_place_of(ends, lane, group, n)
  require end == u16(batch.start + group * group_size) +% ends.offset(lane)
  require if ends.is_inside(lane) {
    is_quoted == Int(has_bit(batch.after_quotes[block], bit))
      and is_cr_lf == Int(has_bit(batch.cr_lfs[block], bit))
  }

  claim ends_field(batch.source, n, end, is_quoted, end +% 1 +% u16(is_cr_lf))

  (source, start) = (batch.source, batch.offset_of(block))
  if end < source.end() { syntax.field_ends_at(source, end) }
}

proof fn next_field_starts(source: Source, n: Int, end: u16, is_quoted: u8, next_start: u16) {
  require n >= 0, ends_field(source, n, end, is_quoted, next_start)
  claim starts_field(source, n + 1, next_start)
}

proof fn lane_spans_field(
  source: Source,
  n: Int,
  field_start: u16,
  end: u16,
  is_quoted: u8,
  next_start: u16,
) {
  spec start = field_start +% u16(is_quoted)

  require starts_field(source, n, field_start), ends_field(source, n, end, is_quoted, next_start)
  require source.start == 0, source.end() <= max_window_size

  claim spans_field(source, n, Span { start, size: end -% u16(is_quoted) -% start })
}
