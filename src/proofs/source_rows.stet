part of source_rows

pub proof fn unescaped_step(text: Source, from: Int, at: Int) {
  require from <= at
  claim unescaped(text, from, at + 1)
    == unescaped(text, from, at) + if text.has(:escape, at) { [] } else { [text.byte(at)] }
}

// A sound field has no quotes at all, or is inside them everywhere but between a doubled pair.
proof fn inside_field(text: Source, start: Int, at: Int) {
  require text.starts_field(start), start < at, text.is_sound_to(at)
  require text.count(:field_end, at) == text.count(:field_end, start)
  decreases at - start
  claim if text.byte(start) == '"' {
    text.in_quotes(at) or text.byte(at - 1) == '"'
  } else {
    not text.in_quotes(at) and not text.is_special(at - 1)
  }

  if at - 1 > start { inside_field(text, start, at - 1) }
}

// Where a sound row's field is, and how it's quoted.
pub proof fn field_of_row(row: SourceRow, i: Int) {
  spec (text, start, end) = (row.text, row.field_start(i), row.field_end(i))

  require row.is_sound(), 0 <= i < row.field_count()

  claim row.first_field() + i < text.count(:field_end, text.end())
  claim row.from <= start and row.value_start(i) <= row.value_end(i) and end <= row.to
  claim start == if i == 0 { row.from } else { row.field_end(i - 1) + 1 }
  claim row.is_quoted(i) == (text.byte(start) == '"')
  claim text.starts_field(start) and text.has(:field_end, end)

  n = row.first_field() + i
  syntax.field_exists(text, n)
  syntax.field_starts_at(text, row.from)
  if row.to < end { syntax.count_grows(text, :field_end, row.to, end) }
  if i > 0 {
    before = row.field_end(i - 1)
    if before < row.from { syntax.count_grows(text, :field_end, before, row.from) }
    syntax.none_between(text, :row_end, row.from, before, row.to)
  }

  if start < end { inside_field(text, start, end) }
}

pub proof fn value_has_pairs(row: SourceRow, i: Int) {
  require row.is_sound(), 0 <= i < row.field_count()
  claim has_pairs(row.text, row.value_start(i), row.value_end(i))

  (text, start, end) = (row.text, row.field_start(i), row.field_end(i))
  field_of_row(row, i)
  syntax.field_exists(text, row.first_field() + i)
  prove every at in row.value_start(i)..row.value_end(i) { is_paired(text, at) } by {
    quote_is_paired(text, start, at, end)
  }
}

proof fn quote_is_paired(text: Source, start: Int, at: Int, end: Int) {
  require text.starts_field(start), start <= at < end, text.is_sound_to(end)
  require text.count(:field_end, end) == text.count(:field_end, start)
  require if text.byte(start) == '"' { start < at < end - 1 }
  claim is_paired(text, at)

  syntax.none_between(text, :field_end, start, at + 1, end)
  inside_field(text, start, at + 1)
}

pub proof fn row_has_fields(row: SourceRow) {
  require row.is_sound()
  claim 1 <= row.field_count() <= row.to - row.from + 1

  syntax.count_grows(row.text, :field_end, row.from, row.to)
}

pub proof fn unescaped_join(text: Source, from: Int, at: Int, to: Int) {
  require from <= at <= to
  decreases to - at
  claim unescaped(text, from, to) == unescaped(text, from, at) + unescaped(text, at, to)

  if at < to { unescaped_join(text, from, at, to - 1) }
}

pub proof fn unescaped_size(text: Source, from: Int, to: Int) {
  require text.start <= from <= to
  decreases to - from
  claim unescaped(text, from, to).size
    == to - from - text.count(:escape, to) + text.count(:escape, from)

  if from < to { unescaped_size(text, from, to - 1) }
}

pub proof fn nothing_to_unescape(bytes: [u8], origin: Int, text: Source, from: Int, to: Int) {
  require has_copy(bytes, origin, text, from, to),
    every at in from..to { not text.has(:escape, at) }
  decreases to - from
  claim unescaped(text, from, to) == bytes[from - origin..to - origin]

  if from < to { nothing_to_unescape(bytes, origin, text, from, to - 1) }
}

pub proof fn no_escape_in(row: SourceRow) {
  require row.is_sound(), not row.has_escapes()
  claim every at in row.from..row.to { not row.text.has(:escape, at) }
}

pub proof fn ends_are_listed(row: SourceRow, ends: [Size]) {
  require row.is_sound(), row.has_list(:field_end, ends)
  claim ends.size == row.field_count() by { syntax.count_step(row.text, :field_end, row.to) }
  claim every i in 0..ends.size {
    ends[i] == row.field_end(i) and row.from <= ends[i] <= row.to
  } by {
    syntax.field_ends_at(row.text, ends[i])
  }
}
