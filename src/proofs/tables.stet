// Lemmas on a sound file's rows, and on the quoted fields in them.

part of proved

proof fn stays_in_quotes(file: File, from: Int, start: Int, value: [u8]) {
  spec end = start + 1 + doubled(value).size

  require opens_field(file, from, start, value), not file.is_too_long(end - from)
  decreases value.size

  claim file.progress(from, end) == Progress { ..file.progress(from, start), state: :quoted, value }
  claim file.stop(from, start) == file.stop(from, end)

  plain.reads_a_byte(file, from, end - 1)
  if value.last() is some(last) {
    prove file.bytes[end - 1] == last and (last != '"' or file.bytes[end - 2] == '"')
    stays_in_quotes(file, from, start, value[..value.size - 1])
    if last == '"' { plain.reads_a_byte(file, from, end - 2) }
  }
}

// No part of a comment or an overlong record is a row.
proof fn no_part_is_accepted(file: File, start: Int, from: Int, end: Int, reason: Reason) {
  require start <= from
  decreases max(end - start, 0)
  claim accepted(file.parts(start, from, end, reason)) == []

  cut = file.part_end(from, end)
  if start < end { no_part_is_accepted(file, cut, cut, end, :continued) }
}

spec fn accept_table_rows(records: [plain.Record], file: File, at: Int) -> Bool {
  opaque
  every record in records {
    record.outcome is :rejected(_) or is_table_row(file, at, record.start, record.end)
  }
}

proof fn only_table_rows_are_accepted(file: File, at: Int, columns: Columns) {
  require is_sound_from(file.unlimited(), at)
  decreases max(file.bytes.size - at, 0)
  claim accept_table_rows(file.records(at, columns, none), file, at)

  if at < 0 or at >= file.bytes.size { return }

  row = file.unlimited().piece(at)
  plain.row_under_limit(file, at)

  if file.piece(at).shape is :broken(_, reason) {
    no_part_is_accepted(file, at, file.text_start(at), row.end, reason)
    only_table_rows_are_accepted(file, row.end, columns)
  } else {
    only_table_rows_are_accepted(file, row.end, row.columns_after(columns))
  }
}

proof fn table_goes_on(file: File, at: Int, start: Int, end: Int, later: [plain.Record]) {
  require is_sound_from(file.unlimited(), at), is_table_row(file, at, start, end)
  decreases max(file.bytes.size - at, 0)
  claim is_sound_from(file.unlimited(), end)
  claim if accept_table_rows(later, file, end) { accept_table_rows(later, file, at) }

  next = file.unlimited().piece(at).end
  if start != at or end != next { table_goes_on(file, next, start, end, later) }
}

proof fn table_row_is_later(file: File, at: Int, start: Int, end: Int) {
  require is_sound_from(file.unlimited(), at), is_table_row(file, at, start, end)
  decreases max(file.bytes.size - at, 0)
  claim 0 <= at < file.bytes.size and file.unlimited().piece(at).end <= end
  claim end == file.bytes.size or plain.follows_line_ending(file.bytes, end)

  next = file.unlimited().piece(at).end
  if start != at or end != next { table_row_is_later(file, next, start, end) }
}
