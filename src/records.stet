// What a reader gives back.

part proofs/records

must only panic explicitly

import ./source_rows { SourceRow, has_copy, unescaped }
import ./syntax

// The bytes from `start` up to `end`, counted from the start of the whole input, and the line that
// they start on. Lines count from 1, and include those inside quotes, as in an editor.
pub data Position { start: Int, end: Int, line: Int }

// A record borrows from its reader, so copy whatever has to outlast the reader's next call.
pub type Record = accepted(Row) | rejected(Rejection)

// A damaged record, or a comment. `raw` has its bytes just as they came, line ending and all.
pub data Rejection { position: Position, raw: [u8], reason: Reason }

// Each `at` is the offset in the whole input of the byte to look at.
pub type Reason =
  | stray_quote(at: Int)
  | text_after_quote(at: Int)
  | unclosed_quote(at: Int)
  | wrong_field_count(expected: Int, found: Int)
  | blank_line
  | too_long(max_record_bytes: Int)
  | continued  // More of the rejection before it, which `max_record_bytes` cut short.
  | comment

pub Reason is Shown {
  fn text(self) -> LogLine {
    match self {
      :stray_quote(at) => "a quote inside an unquoted field, at byte {at}"
      :text_after_quote(at) => "text after a closing quote, at byte {at}"
      :unclosed_quote(at) => "the quote at byte {at} isn't closed"
      :wrong_field_count(expected, found) => "the number of fields is {found}, and not {expected}"
      :blank_line => "a blank line"
      :too_long(limit) => "the record doesn't end within max_record_bytes, which is {limit}"
      :continued => "more of the record before it"
      :comment => "a comment"
    }
  }
}

// An accepted record. `raw` has its bytes just as they came, line ending and all.
pub type Row {
  pub readonly position: Position,
  pub readonly raw: [u8],
  fields: Fields,
  pub readonly values: ProofOnly<Values>,
}
  claim @fields.holds(@values)

pub type Values = List<List<u8>>

// Where a field's value is in some text, without its quotes.
pub data Span { start: u16, size: u16 }

pub spec fn Span.is_value_of(self, row: SourceRow, i: Int) -> Bool {
  @start == row.value_start(i) and @start + @size == row.value_end(i)
}

pub spec fn are_spans_of(spans: [Span], row: SourceRow) -> Bool {
  spans.size == row.field_count() and every i in 0..spans.size { spans[i].is_value_of(row, i) }
}

// A row's text, and its fields in one of two forms. A row from the index has `spans`. One from the
// scanner, which can be of any size, has `ends`, and its field i ends at `ends[i] - origin`.
pub data Fields { text: [u8], spans: [Span] = [], ends: [Size] = [], origin: Size = 0 }

pub spec fn Fields.holds(self, values: [List<u8>]) -> Bool {
  if @ends.size == 0 {
    spans_hold(@text, @spans, values)
  } else {
    ends_hold(@text, @ends, @origin, values)
  }
}

pub spec fn spans_hold(text: [u8], spans: [Span], values: [List<u8>]) -> Bool {
  spans.size == values.size and every i in 0..spans.size { spans[i].holds(text, values[i]) }
}

pub spec fn Span.holds(self, text: [u8], value: [u8]) -> Bool {
  @start + @size <= text.size and text[@start..@start + @size] == value
}

pub spec fn ends_hold(text: [u8], ends: [Size], origin: Int, values: [List<u8>]) -> Bool {
  ends.size == values.size and every i in 0..ends.size {
    spells(text, if i == 0 { 0 } else { ends[i - 1] - origin + 1 }, ends[i] - origin, values[i])
  }
}

// Whether that part of the text is the value, bare or in quotes.
spec fn spells(text: [u8], start: Int, end: Int, value: [u8]) -> Bool {
  0 <= start <= end <= text.size
    and (text[start..end] == ['"'] + value + ['"']
      or (text[start..end] == value and value.first() != '"'))
}

pub inline fn new_row(
  position: Position,
  raw: [u8],
  take fields: Fields,
  values: ProofOnly<Values>,
) -> Row {
  proved require fields.holds(values)

  Row { position, raw, fields, values }
}

pub inline fn Row.field_count(self) -> Int {
  claim result == @values.size

  if @fields.ends.is_empty() { @fields.spans.size } else { @fields.ends.size }
}

// A field's value, without its quoting. The first field is 0. Nothing is copied.
pub inline fn Row.field(self, index: Int) -> [u8] {
  require 0 <= index < @field_count()
  claim result == @values[index]

  if @fields.ends.is_empty() {
    span = @fields.spans[index]
    return @fields.text[Int(span.start)..Int(span.start) + Int(span.size)]
  }

  start = if index == 0 { 0 } else { @fields.ends[index - 1] - @fields.origin + 1 }
  field = @fields.text[start..@fields.ends[index] - @fields.origin]
  if field.first() == '"' { field[1..field.size - 1] } else { field }
}

// Copies the fields as text. Returns none if one of them isn't UTF-8.
pub fn Row.texts(self) -> List<Text>? {
  var texts = List<Text>()
  for index in 0..@field_count() { texts.push(try @field(index).utf8()) }
  texts
}

pub inline fn Record.position(self) -> Position {
  match self {
    :accepted(row) => row.position
    :rejected(rejection) => rejection.position
  }
}

pub inline fn Record.raw(self) -> [u8] {
  match self {
    :accepted(row) => row.raw
    :rejected(rejection) => rejection.raw
  }
}
