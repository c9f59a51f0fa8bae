// The plain reader that the package has to agree with. It sees the whole input, reads a byte at a
// time, and shares no code with the package.

import quotedfields { Columns, Options, Position, Reason }
import ./helpers { Kept, Outcome }

type State = field_start | unquoted | quoted | after_quote

data Attempt { end: Int, outcome: Outcome, broken_field: Int? = none }

pub fn read_all(input: [u8], options: Options) -> List<Kept> { read_from(input, 0, 1, options) }

// The records from one that starts at that byte and on that line.
pub fn read_from(input: [u8], take start: Int, take line: Int, options: Options) -> List<Kept> {
  var records = List<Kept>(), columns = options.columns
  while start < input.size {
    for Attempt { end, outcome, .. } in records_at(input, start, Options { ..options, columns }) {
      if columns is :like_first and outcome is :fields(fields) { columns = :exactly(fields.size) }
      records.push(Kept {
        position: Position { start, end, line },
        raw: input[start..end],
        outcome,
      })

      for at in start..end {
        if input[at] == '\r' or (input[at] == '\n' and input.get(at - 1) != '\r') { line += 1 }
      }

      start = end
    }
  }

  records
}

// Reads one record, which comes in several parts if it's over the limit.
fn records_at(input: [u8], start: Int, options: Options) -> List<Attempt> {
  from = text_start(input, start, options)
  if input.get(from) is some(first) and first == options.comment_byte {
    end = cut(input, start, start, Options {})
    return parts_of(input, from, end, options.max_record_bytes else end, :comment)
  }

  var parts = List<Attempt>(), part = attempt(input, from, options)
  field_start = part.broken_field else return [part]
  var part_start = start
  if part.outcome is :rejected(:too_long(limit)) {
    whole = attempt(input, from, Options { ..options, max_record_bytes: none })
    :rejected(:text_after_quote(text)) = whole.outcome else return parts_of(
      input,
      from,
      if whole.broken_field is none { whole.end } else { input.size },
      limit,
      :too_long(limit),
    )

    parts = parts_of(input, from, text, limit, :too_long(limit))
    part_start = text
    part = Attempt { end: cut(input, text, text, options), outcome: :rejected(:continued) }
  }

  while part.end < input.size and not is_believable(input, part.end, options) {
    line = text_start(input, part.end, options)
    end = cut(input, line, line, options)
    if options.max_record_bytes is some(limit) and end - part_start > limit {
      parts.push(part)
      part_start = part.end
      part.outcome = :rejected(:continued)
    }

    part.end = end
  }

  parts.push(part)
  if parts[0].outcome is :rejected(:text_after_quote(at)) and at - 1 >= parts[0].end {
    parts[0].outcome = :rejected(:unclosed_quote(field_start))
  }

  parts
}

// Each part has as much as the limit allows, and the line ending that follows, if one does.
fn parts_of(input: [u8], from: Int, end: Int, limit: Int, first: Reason) -> List<Attempt> {
  var parts = List<Attempt>(), at = from
  while at < end {
    at += min(limit, end - at)
    if at < end and input[at] is '\r' | '\n' { at += 1 + Int(input[at..].starts_with("\r\n")) }
    reason: Reason = if parts.is_empty() { first } else { :continued }
    parts.push(Attempt { end: at, outcome: :rejected(reason) })
  }

  parts
}

fn is_believable(input: [u8], start: Int, options: Options) -> Bool {
  from = text_start(input, start, options)
  input[start - 1] is '\r' | '\n'
    and input[from] != options.comment_byte
    and attempt(input, from, options).outcome is :fields(_)
}

// Steps over a mark that starts the input, or that starts a line just before a quote or a comment.
fn text_start(input: [u8], start: Int, options: Options) -> Int {
  mark = "\u{FEFF}".bytes
  rest = input[start..].strip_prefix(mark) else return start
  starts_line = input.get(start - 1) is some('\r' | '\n')
  opens = rest is [next, ..] and (next == '"' or next == options.comment_byte)
  is_joined = starts_line and opens and not mark.has(options.separator)
  if start == 0 or is_joined { start + mark.size } else { start }
}

fn attempt(input: [u8], start: Int, options: Options) -> Attempt {
  var fields = List<List<u8>>(), field = List<u8>(), field_start = start, at = start
  var state = State.field_start, stray: Int? = none
  while at < input.size {
    byte = input[at]
    if state != :quoted and byte is '\r' | '\n' { break }

    if state == :quoted {
      if byte == '"' { state = :after_quote } else { field.push(byte) }
    } else if byte == options.separator {
      fields.push(field.take())
      field_start = at + 1
      state = :field_start
    } else if state == :after_quote {
      if byte != '"' {
        return broken(cut(input, start, field_start, options), field_start, :text_after_quote(at))
      }

      field.push('"')
      state = :quoted
    } else if state == :field_start and byte == '"' {
      state = :quoted
    } else {
      if byte == '"' and stray is none { stray = at }
      field.push(byte)
      state = :unquoted
    }

    at += 1
    if options.max_record_bytes is some(limit) and at - start > limit {
      return broken(cut(input, start, field_start, options), field_start, :too_long(limit))
    }
  }

  if state == :quoted {
    return broken(
      cut(input, start, field_start, options),
      field_start,
      :unclosed_quote(field_start),
    )
  }

  fields.push(field)
  outcome: Outcome = if stray is some(quote) {
    :rejected(:stray_quote(quote))
  } else {
    counted(fields, at == start, options.columns)
  }

  Attempt { end: cut(input, start, at, options), outcome }
}

fn counted(take fields: List<List<u8>>, is_blank: Bool, columns: Columns) -> Outcome {
  if is_blank and columns != :ragged and columns != :exactly(1) { return :rejected(:blank_line) }
  if columns is :exactly(expected) and fields.size != expected {
    return :rejected(:wrong_field_count(expected, fields.size))
  }

  :fields(fields)
}

fn broken(end: Int, field_start: Int, reason: Reason) -> Attempt {
  Attempt { end, outcome: :rejected(reason), broken_field: field_start }
}

// The end of the line that `from` is on, or the limit of a record at `start` if that's sooner.
fn cut(input: [u8], start: Int, from: Int, options: Options) -> Int {
  if options.max_record_bytes is some(limit) and from - start > limit { return start + limit }
  for at in from..input.size {
    if input[at..].starts_with("\r\n") { return at + 2 }
    if input[at] is '\r' | '\n' { return at + 1 }
    if options.max_record_bytes == at - start { return at }
  }

  input.size
}
