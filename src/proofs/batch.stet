part of batch

spec fn flips_quotes(count: u64, source: Source, start: Int) -> Bool {
  has_bit(count, 0) == (source.in_quotes(start) != source.in_quotes(start + block_size))
}

spec fn is_block_sum(own: u64, source: Source, start: Int) -> Bool {
  own == sum_at(source, start + block_size) - sum_at(source, start)
}

proof fn odd_block_flips(found: Matches, source: Source, start: Int) {
  require source.start <= start, found.are_of(source, start)
  claim flips_quotes(u64(found.quotes.count_ones()), source, start)

  blocks.mask_counts(found.quotes, :quote, source, start, block_size)
  syntax.quotes_are_odd_inside(source, start)
  syntax.quotes_are_odd_inside(source, start + block_size)
}

proof fn odd_sums_flip(counts: Words, sums: Words, source: Source, start: Int) {
  require every k in 0..lanes { flips_quotes(counts[k], source, start + k * block_size) }
  require sums[0] == counts[0], every k in 1..lanes { sums[k] == sums[k - 1] +% counts[k] }
  claim every k in 0..lanes {
    has_bit(sums[k], 0)
      == (source.in_quotes(start) != source.in_quotes(start + k * block_size + block_size))
  }
}

proof fn lowest_bits(a: u64, b: u64, c: u64) {
  claim has_bit(a +% b, 0) == (has_bit(a, 0) != has_bit(b, 0))
  claim has_bit(a ^ b, 0) == (has_bit(a, 0) != has_bit(b, 0))
  claim (((a ^ b ^ c) & 1) == 1) == (has_bit(a, 0) != (has_bit(b, 0) != has_bit(c, 0)))
}

proof fn sums_are_exact(own: Words, sums: Words, source: Source, start: Int) {
  require source.start == 0, 0 <= start <= max_window_size - group_size
  require every k in 0..lanes { is_block_sum(own[k], source, start + k * block_size) }
  require sums[0] == own[0], every k in 1..lanes { sums[k] == sums[k - 1] +% own[k] }
  claim every k in 0..lanes {
    sums[k] == sum_at(source, start + k * block_size + block_size) - sum_at(source, start)
  }
}

proof fn first_fault(faults: Words, source: Source, start: Int) {
  require source.is_sound_to(start)
  require every k in 0..lanes { is_fault_mask(faults[k], source, start + k * block_size) }
  claim if vectors.has_any(faults) {
    source.is_fault(start + vectors.first_set_bit(faults))
      and source.is_sound_to(start + vectors.first_set_bit(faults))
  } else {
    source.is_sound_to(start + group_size)
  }

  prove every at in start..start + group_size {
    source.is_fault(at) == has_bit(faults[(at - start) / 64], (at - start) % 64)
  }
}

proof fn neighbors_agree(batch: Batch, block: Block) {
  spec source = batch.source

  require batch.is_matched(), block < batch.group_count * lanes
  require batch.matches_at(margin - 1).agree_at(63, source.byte(batch.start - 1), source.separator)

  claim batch.has_matches(block)
  claim batch.matches_at(margin + block - 1)
    .agree_at(63, source.byte(batch.offset_of(block) - 1), source.separator)
  claim has_bit(batch.feeds[margin + block + 1], 0)
    == (source.byte(batch.offset_of(block) + block_size) == '\n')
}

proof fn block_is_plain(structure: blocks.Structure, source: Source, start: Int) {
  require source.start <= start, structure.is_of(source, start)
  claim is_fault_mask(structure.stray_quotes | structure.trailing_text, source, start)
  claim is_block_sum(
    totals.of_masks(
      structure.row_ends, structure.field_ends, structure.line_breaks, structure.escapes,
    ),
    source,
    start,
  )

  blocks.mask_counts(structure.row_ends, :row_end, source, start, block_size)
  blocks.mask_counts(structure.field_ends, :field_end, source, start, block_size)
  blocks.mask_counts(structure.line_breaks, :line_break, source, start, block_size)
  blocks.mask_counts(structure.escapes, :escape, source, start, block_size)
  prove every k in 0..64 {
    has_bit(structure.stray_quotes | structure.trailing_text, k) == source.is_fault(start + k)
  }
}

proof fn shifts_are_plain(
  found: Matches,
  quotes_before: u64,
  feeds_after: u64,
  source: Source,
  start: Int,
) {
  spec after_quotes = (found.quotes <<% 1) | (quotes_before >> 63)
  spec cr_lfs = found.returns & ((found.feeds >> 1) | (feeds_after <<% 63))

  require found.are_of(source, start)
  require has_bit(quotes_before, 63) == (source.byte(start - 1) == '"')
  require has_bit(feeds_after, 0) == (source.byte(start + block_size) == '\n')

  claim is_mask_of(after_quotes, :after_quote, source, start)
  claim is_mask_of(cr_lfs, :cr_lf, source, start)
}
