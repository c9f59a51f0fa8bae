part of batch

spec fn Batch.rows_before(self, block: Int) -> Int { @source.count(:row_end, @offset_of(block)) }

spec fn Batch.row_totals_before(self, block: Int) -> Int {
  sum_at(@source, @offset_of(block)) - @rows_before(block) + @offset_of(block)
}

// Where a block writes on the pass after that many.
spec fn Batch.target_of(self, block: Int, passes: Int) -> Int {
  slot = @rows_before(block) + passes + 1
  if slot <= @rows_before(block + 1) { slot } else { 0 }
}

// Whether the earlier groups' rows are listed, and that many rows of each block in this one.
spec fn Batch.lists_passes(self, rows: [Totals], group: Int, passes: Int) -> Bool {
  lists_rows(rows, @source, @offset_of(group * lanes))
    and every k in 0..lanes { @lists_block(rows, group * lanes + k, passes) }
}

spec fn Batch.lists_block(self, rows: [Totals], block: Int, passes: Int) -> Bool {
  every n in 1..rows.size {
    if @rows_before(block) < n <= @rows_before(block) + passes and n <= @rows_before(block + 1) {
      sums_rows(@source, n, rows[n])
    }
  }
}

proof fn sum_splits(batch: Batch, block: Int) {
  spec sum = batch.sums[margin + block - 1]

  require 0 <= block <= batch.group_count * lanes, batch.is_classified()

  claim totals.first(sum) == batch.rows_before(block)
  claim totals.fields(sum) == batch.source.count(:field_end, batch.offset_of(block))
  claim (sum & 0xFFFF) == batch.rows_before(block)
  claim (sum & ~0xFFFF) + batch.offset_of(block) == batch.row_totals_before(block)
  claim batch.row_totals_before(block) <= u64.max_value()
}

proof fn next_row(batch: Batch, block: Block, passes: Int, left: u64, before: Totals) {
  require batch.is_classified(), block < batch.group_count * lanes
  require bits.is_left(batch.row_ends[block], passes, left),
    before == batch.row_totals_before(block)
  claim (left != 0) == (batch.rows_before(block) + passes < batch.rows_before(block + 1))
  claim if left != 0 {
    sums_rows(
      batch.source,
      batch.rows_before(block) + passes + 1,
      batch.through_first_row(block, left, before),
    )
  }

  (source, start) = (batch.source, batch.offset_of(block))
  prove batch.has_structure(block)
  bits.next_bit(batch.row_ends[block], passes, left)
  blocks.mask_counts(batch.row_ends[block], :row_end, source, start, block_size)
  if left != 0 {
    k = masks.first_set_bit(left)
    bits.through_first(left, batch.cr_lfs[block])
    bits.masked_ones(0, k + 1)
    blocks.mask_bit(batch.row_ends[block], :row_end, source, start, k)
    blocks.mask_bit(batch.cr_lfs[block], :cr_lf, source, start, k)
    blocks.mask_counts(batch.row_ends[block], :row_end, source, start, k)
    blocks.mask_counts(batch.field_ends[block], :field_end, source, start, k + 1)
    blocks.mask_counts(batch.line_breaks[block], :line_break, source, start, k + 1)
    blocks.mask_counts(batch.escapes[block], :escape, source, start, k + 1)
    row_is_summed(source, start + k, batch.through_first_row(block, left, before))
  }
}

proof fn row_is_summed(source: Source, at: Int, sum: Totals) {
  spec end = source.step_over(at)

  require source.start == 0, 0 <= at < max_window_size, source.has(:row_end, at)
  require sum == totals.packed(
    end,
    source.count(:field_end, at + 1),
    source.count(:line_break, at + 1),
    source.count(:escape, at + 1),
  )

  claim sums_rows(source, source.count(:row_end, at) + 1, sum)
}

proof fn one_more_pass(
  batch: Batch,
  earlier: [Totals],
  rows: [Totals],
  group: Group,
  passes: Int,
  targets: Words,
) {
  spec source = batch.source

  require rows.size == earlier.size, passes >= 0, batch.lists_passes(earlier, group, passes)
  require every n in 1..rows.size {
    if sums_rows(source, n, earlier[n]) { sums_rows(source, n, rows[n]) }
  }

  require every k in 0..lanes {
    targets[k] == batch.target_of(group * lanes + k, passes) and targets[k] < rows.size
  }

  require every k in 0..lanes {
    targets[k] == 0 or sums_rows(source, Int(targets[k]), rows[Int(targets[k])])
  }

  claim batch.lists_passes(rows, group, passes + 1)
}

// The rows of the group's first `size` blocks are all listed.
proof fn no_row_is_left(
  batch: Batch,
  rows: [Totals],
  group: Group,
  passes: Int,
  left: Words,
  size: Int,
) {
  spec first = group * lanes

  require batch.is_classified(),
    group < batch.group_count,
    batch.rows_before(first + size) < rows.size
  require batch.lists_passes(rows, group, passes), 0 <= size <= lanes
  require every k in 0..lanes {
    left[k] == 0 and bits.is_left(batch.row_ends[first + k], passes, left[k])
  }

  decreases size

  claim lists_rows(rows, batch.source, batch.offset_of(first + size))

  if size > 0 {
    k = size - 1
    blocks.mask_counts(
      batch.row_ends[first + k],
      :row_end,
      batch.source,
      batch.offset_of(first + k),
      block_size,
    )
    no_row_is_left(batch, rows, group, passes, left, k)
  }
}
