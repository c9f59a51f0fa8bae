// The words that the main claims are stated in, beyond the plain reader's. None of it is built.

part of proved

// Files and their tables.

// Whether a line starts at `at`, and there are only comments and soundly quoted rows from there on.
spec fn is_sound_from(file: File, at: Int) -> Bool {
  decreases max(file.bytes.size - at, 0)

  if at < 0 or at >= file.bytes.size { return true }
  file.piece(at).shape is :sound(_, _) | :broken(_, :comment)
    and is_sound_from(file, file.piece(at).end)
}

// Whether a row or a comment from `at` on has that start and end. They're found with no limit.
spec fn is_table_row(file: File, at: Int, start: Int, end: Int) -> Bool {
  opaque

  decreases max(file.bytes.size - at, 0)

  if at < 0 or at >= file.bytes.size { return false }
  next = file.unlimited().piece(at).end
  (start == at and end == next) or is_table_row(file, next, start, end)
}

// The rows are found with no limit, and only then measured.
spec fn rows_that_fit(file: File, at: Int, columns: Columns) -> [plain.Record] {
  decreases max(file.bytes.size - at, 0)

  if at < 0 or at >= file.bytes.size { return [] }
  (row, from) = (file.unlimited().piece(at), file.text_start(at))
  size = file.unlimited().stop(from, from) - from
  if file.is_too_long(size) { return rows_that_fit(file, row.end, columns) }

  line = plain.line_at(file.bytes, at)
  accepted([plain.Record { start: at, end: row.end, line, outcome: row.outcome(columns) }])
    + rows_that_fit(file, row.end, row.columns_after(columns))
}

spec fn accepted(records: [plain.Record]) -> [plain.Record] {
  records.filter(record => record.outcome is :accepted(_))
}

spec fn outcomes(records: [plain.Record]) -> [plain.Outcome] {
  records.map(record => record.outcome)
}

// Quoted fields.

// How a spreadsheet writes a value between its quotes.
spec fn doubled(value: [u8]) -> [u8] {
  last = value.last() else return []
  doubled(value[..value.size - 1]) + if last == '"' { ['"', '"'] } else { [last] }
}

spec fn opens_field(file: File, from: Int, start: Int, value: [u8]) -> Bool {
  end = start + 1 + doubled(value).size
  0 <= from <= start
    and end <= file.bytes.size
    and file.progress(from, start).state is :field_start
    and file.bytes[start] == '"'
    and file.bytes[start + 1..end] == doubled(value)
}

// Comments and joined exports.

// Whether a line starts there, and not with the comment byte or with a mark and then that byte.
spec fn starts_data_line(file: File, start: Int) -> Bool {
  0 <= start < file.bytes.size
    and (start == 0 or file.bytes[start - 1] is '\r' | '\n')
    and file.bytes[start] != file.comment_byte
    and if file.bytes[start..] is [0xEF, 0xBB, 0xBF, next, ..] and next == file.comment_byte {
      start > 0 and file.separator is 0xEF | 0xBB | 0xBF
    }
}

// A comment's line, and its place, which is the end of the row or comment at `row_start`.
pub spec data Insertion { row_start: Int, at: Int, line: List<u8> }

// A comment that ends in CR can't go just before an LF, since the two would be one line ending.
spec fn adds_comment(file: File, commented: File, added: Insertion) -> Bool {
  0 < added.at < file.bytes.size
    and commented == File { ..file, bytes: commented.bytes }
    and commented.bytes == file.bytes[..added.at] + added.line + file.bytes[added.at..]
    and is_comment_line(added.line, file)
    and not (added.line.last() == '\r' and file.bytes[added.at] == '\n')
}

spec fn is_comment_line(line: [u8], file: File) -> Bool {
  has_mark = line is [0xEF, 0xBB, 0xBF, ..] and file.separator is not 0xEF | 0xBB | 0xBF
  line.size >= 2
    and plain.has_comment_byte(line, if has_mark { 3 } else { 0 }, file.comment_byte)
    and line[line.size - 1] is '\r' | '\n'
    and every at in 0..text_size(line) { line[at] is not '\r' | '\n' }
}

spec fn text_size(line: [u8]) -> Int {
  line.size - if line is [.., '\r', '\n'] { 2 } else { 1 }
}

spec fn is_joined_at(export: File, joined: File, join: Int) -> Bool {
  joined == File { ..export, bytes: joined.bytes }
    and plain.follows_line_ending(joined.bytes, join)
    and joined.bytes[join..] == export.bytes
    and if export.bytes is [0xEF, 0xBB, 0xBF, ..] {
      export.separator is not 0xEF | 0xBB | 0xBF
        and export.bytes.get(3) is some(next)
        and (next == '"' or next == export.comment_byte)
    }
}

// What `read_in_steps` returns.

spec fn are_first_of(kept: [Kept], expected: [plain.Record], input: [u8]) -> Bool {
  kept.size <= expected.size and every i, record in kept { record.is_copy_of(expected[i], input) }
}

spec fn Kept.is_copy_of(self, record: plain.Record, input: [u8]) -> Bool {
  Position { start, end, line } = @position
  start == record.start
    and end == record.end
    and line == record.line
    and 0 <= start < end <= input.size
    and @raw == input[start..end]
    and match @outcome {
      :fields(values) => record.outcome == :accepted(values)
      :rejected(reason) => record.outcome == :rejected(reason)
    }
}

spec fn joined(kept: [Kept]) -> [u8] {
  last = kept.last() else return []
  joined(kept[..kept.size - 1]) + last.raw
}

// What `read_by_name` returns.

spec fn follow_headers(kept: [NamedKept], wanted: [List<u8>]) -> Bool {
  last = kept.last() else return true
  earlier = kept[..kept.size - 1]
  follow_headers(earlier, wanted)
    and if last.outcome is :row(fields, values) {
      latest_header(earlier) is some(header) and are_values(values, wanted, header, fields)
    }
}

spec fn are_values(
  values: [List<u8>?],
  wanted: [List<u8>],
  header: [List<u8>],
  fields: [List<u8>],
) -> Bool {
  values.size == wanted.size
    and every place, value in values { value == value_under(wanted[place], header, fields) }
}

spec fn latest_header(kept: [NamedKept]) -> List<List<u8>>? {
  last = try kept.last()
  if last.outcome is :header(names) { names } else { latest_header(kept[..kept.size - 1]) }
}

spec fn header_count(kept: [NamedKept]) -> Int {
  kept.count(record => record.outcome is :header(_))
}

spec fn are_in_order(kept: [NamedKept], input: [u8]) -> Bool {
  last = kept.last() else return true
  (earlier, start, end) = (kept[..kept.size - 1], last.position.start, last.position.end)
  are_in_order(earlier, input)
    and start == end_of(earlier)
    and 0 <= start < end <= input.size
    and last.raw == input[start..end]
}

spec fn end_of(kept: [NamedKept]) -> Int { kept.last()?.position.end else 0 }

spec fn are_table_rows(kept: [NamedKept], file: File) -> Bool {
  opaque
  every record in kept {
    record.outcome is :rejected or is_table_row(file, 0, record.position.start, record.position.end)
  }
}

spec fn are_data_lines(kept: [NamedKept], file: File) -> Bool {
  opaque
  every record in kept {
    record.outcome is :rejected or starts_data_line(file, record.position.start)
  }
}
