part of records

pub proof fn spans_hold_values(row: SourceRow, text: [u8], spans: [Span]) {
  require row.is_sound(), not row.has_escapes(), are_spans_of(spans, row)
  require has_copy(text, 0, row.text, row.from, row.to)
  claim spans_hold(text, spans, row.values())

  source_rows.no_escape_in(row)
  prove every i in 0..spans.size { spans[i].holds(text, row.values()[i]) } by {
    source_rows.field_of_row(row, i)
    source_rows.nothing_to_unescape(text, 0, row.text, row.value_start(i), row.value_end(i))
  }
}

// `text` starts with the row, less its escapes, and `ends` has moved up to match.
pub proof fn ends_hold_values(row: SourceRow, text: [u8], ends: [Size], origin: Int) {
  require row.is_sound(), unescaped(row.text, row.from, row.to).is_prefix_of(text)
  require ends.size == row.field_count()
  require every i in 0..ends.size { ends[i] - origin == row.kept_before(row.field_end(i)) }
  claim ends.size > 0 and ends_hold(text, ends, origin, row.values())

  prove every i in 0..ends.size {
    spells(
      text,
      if i == 0 { 0 } else { ends[i - 1] - origin + 1 },
      ends[i] - origin,
      row.values()[i],
    )
  } by {
    source_rows.field_of_row(row, i)
    field_is_spelled(row, text, i)
  }
}

proof fn field_is_spelled(row: SourceRow, text: [u8], i: Int) {
  spec (start, end) = (row.field_start(i), row.field_end(i))

  require row.is_sound(), 0 <= i < row.field_count()
  require unescaped(row.text, row.from, row.to).is_prefix_of(text)

  claim spells(text, row.kept_before(start), row.kept_before(end), row.value(i))

  source_rows.field_of_row(row, i)
  source_rows.unescaped_join(row.text, row.from, start, end)
  source_rows.unescaped_join(row.text, row.from, end, row.to)
  source_rows.unescaped_size(row.text, row.from, start)
  field_wraps_value(row, i)
}

proof fn field_wraps_value(row: SourceRow, i: Int) {
  spec (text, start, end) = (row.text, row.field_start(i), row.field_end(i))

  require row.is_sound(), 0 <= i < row.field_count()

  claim if row.is_quoted(i) {
    unescaped(text, start, end) == ['"'] + row.value(i) + ['"']
  } else {
    row.value(i).first() != '"'
  }

  source_rows.field_of_row(row, i)
  if start < end { source_rows.unescaped_join(text, start, start + 1, end) }
}

pub proof fn ends_hold_in_place(row: SourceRow, text: [u8], ends: [Size]) {
  require row.is_sound(), not row.has_escapes(), row.has_list(:field_end, ends)
  require has_copy(text, row.from, row.text, row.from, row.to)
  claim ends.size > 0 and ends_hold(text, ends, row.from, row.values())

  source_rows.no_escape_in(row)
  source_rows.ends_are_listed(row, ends)
  source_rows.nothing_to_unescape(text, row.from, row.text, row.from, row.to)

  ends_hold_values(row, text, ends, row.from)
}
