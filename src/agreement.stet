// Shows that the rows and faults of a `Source` are the ones that the plain reader finds. None of it
// is built.

import ./cursor { State }
import ./options
import ./plain { File, Progress, ending_size, is_inside_cr_lf, is_line_break, line_at }
import ./source_rows { SourceRow, unescaped }
import ./syntax { Source }

// How a text lines up with the input. Its offset 0 is the input's `shift`, and from the input's
// offset `stray` on, it has ordinary bytes in place of stray quotes.
pub spec data Mirror { text: Source, shift: Int, stray: Int? }

pub spec fn Mirror.shows(self, input: [u8], from: Int, to: Int) -> Bool {
  0 <= @shift + from
    and @shift + to <= input.size
    and every at in from..to { @shows_byte(at, input[@shift + at]) }
}

pub spec fn Mirror.shows_byte(self, at: Int, byte: u8) -> Bool {
  if @text.byte(at) == byte { return @stray != @shift + at }
  @stray is some(first) and first <= @shift + at and byte == '"' and @text.is_ordinary_outside(at)
}

// Whether a row starts at `from`, and nothing ends or breaks it before `at`.
pub spec fn Mirror.reads(self, file: File, from: Int, at: Int) -> Bool {
  @text.separator == file.separator
    and @text.starts_row(from)
    and from <= at <= @text.end()
    and @text.is_sound_to(at)
    and @text.count(:row_end, at) == @text.count(:row_end, from)
    and @shows(file.bytes, from, at)
    and (@stray else @shift + from) >= @shift + from
    and not file.is_too_long(at - 1 - from)
}

pub spec fn Mirror.agrees(self, read: Progress, from: Int, at: Int) -> Bool {
  field = @text.count(:field_end, at)
  start = @text.start_of_field(field)
  read.state == state_at(@text, at)
    and (read.state is :field_start) == (start == at)
    and read.field_start == @shift + start
    and start <= at
    and read.values.size == field - @text.count(:field_end, from)
    and if @stray is some(first) and first < @shift + at {
      read.stray == first
    } else {
      read.stray is none
    }
}

spec fn state_at(text: Source, at: Int) -> State {
  if text.in_quotes(at) { return :quoted }
  if text.byte(at - 1) == '"' { return :after_quote }
  if text.is_special(at - 1) { :field_start } else { :unquoted }
}

pub proof fn progress_agrees(mirror: Mirror, file: File, from: Int, at: Int) {
  spec start = mirror.shift + from

  require mirror.reads(file, from, at)
  decreases at - from

  claim mirror.agrees(file.progress(start, mirror.shift + at), from, at)
  claim file.stop(start, start) == file.stop(start, mirror.shift + at)

  if at == from {
    syntax.field_starts_at(mirror.text, from)
  } else {
    progress_agrees(mirror, file, from, at - 1)
  }
}

// Whether the row goes on past the byte at `at`.
spec fn goes_on(text: Source, at: Int) -> Bool {
  text.start <= at < text.end()
    and not text.is_fault(at)
    and (text.in_quotes(at) or not is_line_break(text.byte(at)))
}

proof fn reads_less(mirror: Mirror, file: File, from: Int, at: Int) {
  require mirror.reads(file, from, at), from < at
  claim mirror.reads(file, from, at - 1) and goes_on(mirror.text, at - 1)
  claim mirror.shows_byte(at - 1, file.bytes[mirror.shift + at - 1])

  if from < at - 1 { syntax.none_between(mirror.text, :row_end, from, at - 2, at) }
}

// Whether the plain reader has the row's values, as far as `at`.
spec fn has_values(read: Progress, row: SourceRow, at: Int) -> Bool {
  start = row.field_start(read.values.size) + Int(read.state is :quoted | :after_quote)
  end = at - Int(read.state is :after_quote)
  start <= end
    and read.value == unescaped(row.text, start, end)
    and every i in 0..read.values.size { read.values[i] == row.value(i) }
}

proof fn values_agree(mirror: Mirror, file: File, row: SourceRow, at: Int) {
  spec start = mirror.shift + row.from

  require mirror.reads(file, row.from, at), mirror.stray is none, mirror.text == row.text
  decreases at - row.from

  claim has_values(file.progress(start, mirror.shift + at), row, at)

  if row.from < at {
    reads_less(mirror, file, row.from, at)
    progress_agrees(mirror, file, row.from, at - 1)
    values_agree(mirror, file, row, at - 1)
    step_has_values(mirror, file.progress(start, mirror.shift + at - 1), row, at - 1)
  }
}

proof fn step_has_values(mirror: Mirror, read: Progress, row: SourceRow, at: Int) {
  require 0 <= mirror.shift + at < options.max_input_size, mirror.text == row.text
  require mirror.agrees(read, row.from, at), goes_on(row.text, at), has_values(read, row, at)
  claim has_values(
    read.after(row.text.byte(at), mirror.shift + at, row.text.separator),
    row,
    at + 1,
  )

  if row.text.has(:field_end, at) { syntax.field_ends_at(row.text, at) }
}

// The plain reader ends the row at the same place, with the same values.
pub proof fn row_is_plain(mirror: Mirror, file: File, row: SourceRow, start: Int) {
  spec end = mirror.shift + row.to
  spec piece = file.piece(start)

  require mirror.reads(file, row.from, row.to),
    mirror.text == row.text,
    not file.is_too_long(row.to - row.from)
  require 0 <= start < file.bytes.size, file.text_start(start) == mirror.shift + row.from
  require start == 0 or is_line_break(file.bytes[start - 1])
  require not plain.has_comment_byte(file.bytes, file.text_start(start), file.comment_byte)
  require row.is_sound(), end == file.bytes.size or is_line_break(file.bytes[end])

  claim piece.end == end + ending_size(file.bytes, end)
  claim if mirror.stray is some(first) and first < end {
    piece.shape is :stray_quote(at) and at == first
  } else {
    piece.shape == :sound(row.values(), row.from == row.to)
  }

  from = mirror.shift + row.from
  read = file.progress(from, end)
  progress_agrees(mirror, file, row.from, row.to)
  if read.stray is none {
    clean = Mirror { ..mirror, stray: none }
    values_agree(clean, file, row, row.to)
    prove read.values + [read.value] == row.values()
  }
}

// The plain reader finds the same fault in a row that's read as far as `at`.
pub proof fn damage_is_plain(mirror: Mirror, file: File, from: Int, at: Int, start: Int) {
  spec (text, piece) = (mirror.text, file.piece(start))
  spec field_start = text.start_of_field(text.count(:field_end, at))
  spec is_unclosed = at == file.bytes.size and text.in_quotes(at)
  spec is_trailing = file.bytes.get(at) == text.byte(at) and text.has(:trailing_text, at)

  require mirror.reads(file, from, at), mirror.shift == 0
  require 0 <= start < file.bytes.size,
    file.text_start(start) == from,
    start == 0 or is_line_break(file.bytes[start - 1])
  require not plain.has_comment_byte(file.bytes, from, file.comment_byte)

  claim if mirror.stray is some(first) and first < at { piece.shape is not :sound(_, _) }
  claim if file.is_too_long(at - from) or is_unclosed or is_trailing {
    piece.shape is :broken(field, reason)
      and field == field_start
      and from <= field <= at
      and piece.end == file.line_end(from, field)
      and if file.limit is some(limit) and at - from > limit {
        reason == :too_long(limit)
      } else if is_unclosed {
        reason == :unclosed_quote(field)
      } else {
        reason == :text_after_quote(at)
      }
  }

  progress_agrees(mirror, file, from, at)
  plain.stray_stays(file, from, at, file.stop(from, at))
}

pub proof fn lines_agree(mirror: Mirror, input: [u8], from: Int, at: Int) {
  spec text = mirror.text

  require text.start <= from <= at, mirror.shows(input, from, at)
  require from == at or text.has(:cr_lf, from - 1) == is_inside_cr_lf(input, mirror.shift + from)
  decreases at - from

  claim line_at(input, mirror.shift + at) - line_at(input, mirror.shift + from)
    == text.count(:line_break, at) - text.count(:line_break, from)

  if from < at { lines_agree(mirror, input, from, at - 1) }
}
