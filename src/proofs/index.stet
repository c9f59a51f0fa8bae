part of index

proof fn read_totals(source: Source, n: Int, sum: Totals) {
  spec end = Int(totals.first(sum))

  require source.start == 0, sums_rows(source, n, sum)

  claim source.starts_row(end) and end <= source.end() and source.count(:row_end, end) == n
  claim totals.fields(sum) == source.count(:field_end, end)
  claim totals.lines(sum) == source.count(:line_break, end)
  claim totals.escapes(sum) == source.count(:escape, end)
  claim sum == totals.packed(end, totals.fields(sum), totals.lines(sum), totals.escapes(sum))
}

// What can be known of an index that has been built, without looking into its lists.
pub proof fn about_index(index: Index) {
  spec source = index.source

  require index.is_valid(), index.is_built()

  claim source.start == 0 and source.separator == index.separator
  claim index.cursor() <= index.size() <= source.end() <= max_window_size
  claim index.start <= max_input_size and index.line <= max_input_size + 1
  claim index.has_row() == (index.cursor() < index.size())
  claim source.starts_row(index.size()) and source.is_sound_to(index.size())
  claim index.size() < source.end() or source.byte(index.size() - 1) != '\r'
  claim index.line_after() == index.line + source.count(:line_break, index.size())
}

pub proof fn about_popped_row(index: Index) {
  spec row = index.row()

  require index.is_valid(), index.has_popped()

  claim index.is_built() and row.is_sound() and row.text.step_over(row.to) == index.cursor()
  claim row.text.byte(row.from) != index.comment_byte

  about_index(index)
  read_totals(index.source, index.front - 1, index.after)

  syntax.steps_back(row.text, index.cursor())
}

// No count borrows from the next when the totals on each side of a row are subtracted.
proof fn own_totals(index: Index) {
  spec (row, own) = (index.row(), index.after -% index.before)

  require index.is_valid(), index.has_popped()

  claim totals.first(own) == index.cursor() - row.from
  claim totals.fields(own) == row.field_count()
    and totals.escapes(own) == row.escapes_before(row.to)
  claim totals.fields(index.before) == row.first_field()
  claim totals.lines(index.before) == row.text.count(:line_break, row.from)
  claim lists_fields(index.spans, row.text, row.first_field() + row.field_count())

  (text, from, end) = (row.text, row.from, index.cursor())
  unfold index.is_valid()
  about_popped_row(index)
  about_index(index)
  read_totals(text, index.front - 2, index.before)
  read_totals(text, index.front - 1, index.after)
  syntax.row_follows(text, row.to)
  syntax.count_step(text, :field_end, row.to)
  syntax.count_grows(text, :field_end, from, end)
  syntax.count_grows(text, :line_break, from, end)
  syntax.count_grows(text, :escape, from, end)
  syntax.count_grows(text, :field_end, end, index.size())
  totals.unpacks(
    own,
    end - from,
    text.count(:field_end, end) - text.count(:field_end, from),
    text.count(:line_break, end) - text.count(:line_break, from),
    text.count(:escape, end) - text.count(:escape, from),
  )
}

proof fn span_is_value(row: SourceRow, i: Int, span: Span) {
  require row.is_sound(),
    0 <= i < row.field_count(),
    spans_field(row.text, row.first_field() + i, span)
  claim span.is_value_of(row, i)

  source_rows.field_of_row(row, i)
}

proof fn simple_totals(own: Totals, width: u16) {
  claim ((own & totals.escape_bits) == 0) == (totals.escapes(own) == 0) by bits
  claim ((own & (totals.escape_bits | totals.field_bits)) == totals.of_fields(width))
    == (totals.escapes(own) == 0 and totals.fields(own) == width) by bits
}
