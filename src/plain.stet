// The plain reader that the package is proved to agree with. It sees the whole input, reads a byte
// at a time, and shares only types with the package. None of it is built, so tests/plain.tests has
// another for the tests to run.

part proofs/plain, proofs/plain_moves

import ./cursor { State }
import ./options { Columns, CommentByte, Options, Positive, Separator, max_input_size }
import ./records { Reason }

pub const mark_size = 3

// The most bytes of a record that the limit doesn't count, which are a byte order mark and a CR LF.
pub const max_uncounted_size = mark_size + 2

pub spec data File {
  bytes: List<u8>,
  separator: Separator,
  limit: Positive?,
  comment_byte: CommentByte?,
} where bytes.size <= max_input_size

pub spec fn file_of(bytes: [u8], options: Options) -> File {
  require bytes.size <= max_input_size

  Options { separator, max_record_bytes, comment_byte, .. } = options
  File { bytes, separator, limit: max_record_bytes, comment_byte }
}

pub spec data Record { start: Int, end: Int, line: Int, outcome: Outcome }
pub spec type Outcome = accepted(List<List<u8>>) | rejected(Reason)

// A record with a broken field, and the lines that it has taken in so far.
pub spec data Damage { start: Int, field_start: Size, reason: Reason }

// The records from `at` on. A whole file's are `records(0, columns, none)`.
pub spec fn File.records(self, at: Int, columns: Columns, damage: Damage?) -> [Record] {
  opaque

  decreases max(@bytes.size - at, 0)

  if at < 0 or at >= @bytes.size { return @rejection(damage, at) }
  (piece, from) = (@piece(at), @text_start(at))
  outcome = piece.outcome(columns)

  // Damage takes in each line until a believable row, and is given in parts if it's over the limit.
  if damage is some(open) and outcome is :rejected(_) {
    end = @line_end(from, from)
    if not @is_too_long(end - open.start) { return @records(end, columns, damage) }
    rest = Damage { start: at, field_start: at, reason: :continued }
    return @rejection(damage, at) + @records(end, columns, rest)
  }

  if piece.shape is :broken(_, :comment) {
    end = @record_end(from, :comment)
    return @parts(at, from, end, :comment) + @records(end, columns, none)
  }

  // None of an overlong record's lines is tried as a row.
  if piece.shape is :broken(_, :too_long(limit)) {
    end = @record_end(from, :field_start)
    return @parts(at, from, end, :too_long(limit)) + @records(end, columns, none)
  }

  if piece.shape is :broken(field_start, reason) {
    return @records(piece.end, columns, Damage { start: at, field_start, reason })
  }

  record = Record { start: at, end: piece.end, line: line_at(@bytes, at), outcome }
  @rejection(damage, at) + [record] + @records(piece.end, piece.columns_after(columns), none)
}

// The record that damage makes, if there is any.
pub spec fn File.rejection(self, damage: Damage?, end: Int) -> [Record] {
  Damage { start, field_start, reason } = damage else return []
  is_unclosed = reason is :text_after_quote(at) and at - 1 >= end
  outcome = Outcome.rejected(if is_unclosed { :unclosed_quote(field_start) } else { reason })
  [Record { start, end, line: line_at(@bytes, start), outcome }]
}

// Where a comment or an overlong record ends, if it's in that state at `at`. If text follows a
// closing quote, it ends before that text, and the rest of the line is damage.
pub spec fn File.record_end(self, at: Int, state: State) -> Int {
  opaque

  require 0 <= at <= @bytes.size
  decreases @bytes.size - at
  claim at <= result <= @bytes.size and (at < result or at == @bytes.size or state is :after_quote)

  if at == @bytes.size or stops_row(state, @bytes[at], @separator) {
    return at + ending_size(@bytes, at)
  }

  @record_end(at + 1, state_after(state, @bytes[at], @separator))
}

// The rejections that such a record comes back in. Only the first has the reason. Its text starts
// at `from`, after any mark.
pub spec fn File.parts(self, start: Int, from: Int, end: Int, reason: Reason) -> [Record] {
  opaque

  require start <= from
  decreases max(end - start, 0)

  if start >= end { return [] }
  cut = @part_end(from, end)
  [Record { start, end: cut, line: line_at(@bytes, start), outcome: :rejected(reason) }]
    + @parts(cut, cut, end, :continued)
}

// A part has as much as the limit allows, and the line ending that follows, if one does.
pub spec fn File.part_end(self, from: Int, end: Int) -> Int {
  limit = @limit else return end
  full = from + limit
  min(end, full + ending_size(@bytes, full))
}

// A row, or a failed attempt at one.
pub spec data Piece { end: Int, shape: Shape }

pub spec type Shape =
  | sound(values: List<List<u8>>, is_blank: Bool)
  | stray_quote(at: Size)
  | broken(field_start: Size, reason: Reason)

pub spec fn Piece.outcome(self, columns: Columns) -> Outcome {
  match @shape {
    :broken(_, reason) => :rejected(reason)
    :stray_quote(at) => :rejected(:stray_quote(at))
    :sound(values, is_blank) => {
      if is_blank and columns != :ragged and columns != :exactly(1) {
        return :rejected(:blank_line)
      }

      if columns is :exactly(expected) and values.size != expected {
        return :rejected(:wrong_field_count(expected, width_of(values)))
      }

      :accepted(values)
    }
  }
}

pub spec fn Piece.columns_after(self, columns: Columns) -> Columns {
  if columns is :like_first and @outcome(columns) is :accepted(values) {
    :exactly(width_of(values))
  } else {
    columns
  }
}

// A proof's lists can be of any size, but every row's width is in this range.
spec fn width_of(values: [List<u8>]) -> Positive { min(max(values.size, 1), max_input_size + 1) }

pub spec fn File.piece(self, start: Int) -> Piece {
  opaque

  require 0 <= start < @bytes.size
  claim start < result.end <= @bytes.size

  // The rest of a line that the limit cut is never a row.
  if start > 0 and not is_line_break(@bytes[start - 1]) {
    return Piece { end: @line_end(start, start), shape: :broken(start, :continued) }
  }

  from = @text_start(start)
  if has_comment_byte(@bytes, from, @comment_byte) {
    return Piece { end: @line_end(from, from), shape: :broken(from, :comment) }
  }

  at = @stop(from, from)
  read = @progress(from, at)
  reason: Reason = if @limit is some(limit) and at - from > limit {
    :too_long(limit)
  } else if read.state is :quoted {
    :unclosed_quote(read.field_start)
  } else if at < @bytes.size and not is_line_break(@bytes[at]) {
    :text_after_quote(at)
  } else if read.stray is some(quote) {
    return Piece { end: @line_end(from, at), shape: :stray_quote(quote) }
  } else {
    return Piece { end: @line_end(from, at), shape: :sound(read.values + [read.value], at == from) }
  }

  Piece { end: @line_end(from, read.field_start), shape: :broken(read.field_start, reason) }
}

// Where reading the row at `from` stops, if it gets as far as `at`.
pub spec fn File.stop(self, from: Int, at: Int) -> Int {
  opaque

  require 0 <= from <= at <= @bytes.size
  decreases @bytes.size - at
  claim at <= result <= @bytes.size

  if at == @bytes.size or @is_too_long(at - from) { return at }
  if stops_row(@progress(from, at).state, @bytes[at], @separator) { return at }
  @stop(from, at + 1)
}

// Whether the byte is a line break outside quotes, or text after a closing quote.
pub spec fn stops_row(state: State, byte: u8, separator: u8) -> Bool {
  (state is not :quoted and is_line_break(byte))
    or (state is :after_quote and byte != '"' and byte != separator)
}

// What has been read of a row.
pub spec data Progress {
  state: State = :field_start,
  field_start: Size,
  value: List<u8> = [],
  values: List<List<u8>> = [],
  stray: Size? = none,  // The first quote in a field that didn't start with one.
}

pub spec fn File.progress(self, from: Int, at: Int) -> Progress {
  opaque

  require 0 <= from <= at <= @bytes.size
  decreases at - from
  claim from <= result.field_start <= at

  if at == from { return Progress { field_start: from } }
  @progress(from, at - 1).after(@bytes[at - 1], at - 1, @separator)
}

pub spec fn Progress.after(self, byte: u8, at: Int, separator: u8) -> Progress {
  require 0 <= at < max_input_size

  if @state is :comment { return self }

  value = @value + [byte]
  if @state is :quoted {
    if byte == '"' { Progress { ..self, state: :after_quote } } else { Progress { ..self, value } }
  } else if byte == separator {
    Progress { field_start: at + 1, values: @values + [@value], stray: @stray }
  } else if @state is :after_quote {
    Progress { ..self, state: :quoted, value }
  } else if @state is :field_start and byte == '"' {
    Progress { ..self, state: :quoted }
  } else if byte == '"' and @stray is none {
    Progress { ..self, value, stray: at }
  } else {
    Progress { ..self, state: :unquoted, value }
  }
}

// The state after a byte doesn't depend on the rest of what has been read.
pub spec fn state_after(state: State, byte: u8, separator: u8) -> State {
  Progress { state, field_start: 0 }.after(byte, 0, separator).state
}

// The end of the line that `at` is on, or the limit of a record at `from` if that's sooner.
pub spec fn File.line_end(self, from: Int, at: Int) -> Int {
  opaque

  require 0 <= from <= at <= @bytes.size
  decreases @bytes.size - at
  claim min(from + 1, @bytes.size) <= result <= @bytes.size

  if @is_too_long(at - from) { return at - 1 }
  if at == @bytes.size or is_line_break(@bytes[at]) { return at + ending_size(@bytes, at) }
  @line_end(from, at + 1)
}

pub spec fn File.is_too_long(self, size: Int) -> Bool { @limit is some(limit) and size > limit }

pub spec fn File.unlimited(self) -> File { File { ..self, limit: none } }

pub spec fn File.text_start(self, start: Int) -> Int {
  if skips_mark(@bytes, start, @separator, @comment_byte) { start + mark_size } else { start }
}

// Whether there's a mark at `at` that's in no field. That's one at the input's start, or one that
// starts a line and has a quote or the comment byte after it.
pub spec fn skips_mark(bytes: [u8], at: Int, separator: u8, comment_byte: u8?) -> Bool {
  opaque

  claim if result { has_mark(bytes, at) }

  has_mark(bytes, at)
    and (at == 0
      or (is_line_break(bytes[at - 1])
        and separator is not 0xEF | 0xBB | 0xBF
        and (bytes.get(at + mark_size) == '"'
          or has_comment_byte(bytes, at + mark_size, comment_byte))))
}

// Whether UTF-8's byte order mark is at `at`.
pub spec fn has_mark(bytes: [u8], at: Int) -> Bool {
  0 <= at <= bytes.size - mark_size
    and bytes[at] == 0xEF
    and bytes[at + 1] == 0xBB
    and bytes[at + 2] == 0xBF
}

pub spec fn has_comment_byte(bytes: [u8], at: Int, comment_byte: u8?) -> Bool {
  0 <= at < bytes.size and bytes[at] == comment_byte
}

pub spec fn is_line_break(byte: u8) -> Bool { byte == '\r' or byte == '\n' }

pub spec fn is_inside_cr_lf(bytes: [u8], at: Int) -> Bool {
  0 < at < bytes.size and bytes[at - 1] == '\r' and bytes[at] == '\n'
}

// The size of the line ending at `at`, if there's one.
pub spec fn ending_size(bytes: [u8], at: Int) -> Int {
  if 0 <= at < bytes.size and is_line_break(bytes[at]) {
    1 + Int(is_inside_cr_lf(bytes, at + 1))
  } else {
    0
  }
}

pub spec fn line_at(bytes: [u8], at: Int) -> Int {
  opaque

  decreases max(at, 0)
  claim 1 <= result <= max(at, 0) + 1

  if at <= 0 or at > bytes.size { return 1 }
  line_at(bytes, at - 1) + Int(is_line_break(bytes[at - 1]) and not is_inside_cr_lf(bytes, at - 1))
}

// Whether each byte from `start` up to `end` is in exactly one of the records, in order.
pub spec fn cover(records: [Record], start: Int, end: Int) -> Bool {
  if records.size == 0 { return start == end }
  records[0].start == start
    and records[records.size - 1].end == end
    and (every record in records { start <= record.start < record.end <= end })
    and every i in 1..records.size { records[i].start == records[i - 1].end }
}
