// The rules for comments, claimed of the plain reader. `read_in_steps` gives just its records.

part of proved

// Whether a line starts there, and not with the comment byte or with a mark and then that byte.
spec fn starts_data_line(file: File, start: Int) -> Bool {
  0 <= start < file.bytes.size
    and (start == 0 or file.bytes[start - 1] is '\r' | '\n')
    and file.bytes[start] != file.comment_byte
    and if file.bytes[start..] is [0xEF, 0xBB, 0xBF, next, ..] and next == file.comment_byte {
      start > 0 and file.separator is 0xEF | 0xBB | 0xBF
    }
}

spec fn accept_no_comment(records: [plain.Record], file: File) -> Bool {
  opaque
  every record in records {
    record.outcome is :rejected(_) or starts_data_line(file, record.start)
  }
}

proof fn no_comment_is_accepted(file: File, at: Int, columns: Columns, damage: plain.Damage?) {
  decreases max(file.bytes.size - at, 0)
  claim accept_no_comment(file.records(at, columns, damage), file)

  if at < 0 or at >= file.bytes.size { return }

  (piece, from) = (file.piece(at), file.text_start(at))
  if damage is not none and piece.outcome(columns) is :rejected(_) {
    rest = plain.Damage { start: at, field_start: at, reason: :continued }
    no_comment_is_accepted(file, file.line_end(from, from), columns, damage)
    no_comment_is_accepted(file, file.line_end(from, from), columns, rest)
  } else if piece.shape is :broken(_, reason) and reason is :comment | :too_long(_) {
    end = file.record_end(from, if reason is :comment { :comment } else { :field_start })
    parts_are_rejected(file, at, from, end, reason)
    no_comment_is_accepted(file, end, columns, none)
  } else if piece.shape is :broken(field_start, reason) {
    no_comment_is_accepted(file, piece.end, columns, plain.Damage {
      start: at,
      field_start,
      reason,
    })
  } else {
    no_comment_is_accepted(file, piece.end, piece.columns_after(columns), none)
  }
}

proof fn parts_are_rejected(file: File, start: Int, from: Int, end: Int, reason: Reason) {
  require start <= from
  decreases max(end - start, 0)
  claim every record in file.parts(start, from, end, reason) { record.outcome is :rejected(_) }

  cut = file.part_end(from, end)
  if start < end { parts_are_rejected(file, cut, cut, end, :continued) }
}

// Putting a comment after a row or another comment changes none of the accepted rows' values,
// whatever the limit. The quoting stays sound, so that holds for any number of comments.
pub proof fn comment_changes_no_row(
  file: File,
  commented: File,
  added: Insertion,
  columns: Columns,
) {
  require is_sound_from(file.unlimited(), 0), is_table_row(file, 0, added.row_start, added.at)
  require adds_comment(file, commented, added)
  claim outcomes(accepted(commented.records(0, columns, none)))
    == outcomes(accepted(file.records(0, columns, none)))
  claim is_sound_from(commented.unlimited(), 0)

  // Both tables have the same rows that fit, and those are each file's accepted records.
  rows_stay(file, commented, added, 0, columns)
  limit_only_drops_long_rows(file, 0, columns)
  limit_only_drops_long_rows(commented, 0, columns)
}

// A comment's line, and its place, which is the end of the row or comment at `row_start`.
pub spec data Insertion { row_start: Int, at: Int, line: List<u8> }

spec fn Insertion.shift(self, at: Int) -> Int {
  if at < @at { 0 } else { @line.size }
}

// A comment that ends in CR can't go just before an LF, since the two would be one line ending.
spec fn adds_comment(file: File, commented: File, added: Insertion) -> Bool {
  0 < added.at < file.bytes.size
    and commented == File { ..file, bytes: commented.bytes }
    and commented.bytes == file.bytes[..added.at] + added.line + file.bytes[added.at..]
    and is_comment_line(added.line, file)
    and not (added.line.last() == '\r' and file.bytes[added.at] == '\n')
}

spec fn is_comment_line(line: [u8], file: File) -> Bool {
  has_mark = line is [0xEF, 0xBB, 0xBF, ..] and file.separator is not 0xEF | 0xBB | 0xBF
  line.size >= 2
    and plain.has_comment_byte(line, if has_mark { 3 } else { 0 }, file.comment_byte)
    and line[line.size - 1] is '\r' | '\n'
    and every at in 0..text_size(line) { line[at] is not '\r' | '\n' }
}

spec fn text_size(line: [u8]) -> Int {
  line.size - if line is [.., '\r', '\n'] { 2 } else { 1 }
}

spec fn outcomes(records: [plain.Record]) -> [plain.Outcome] {
  records.map(record => record.outcome)
}

proof fn rows_stay(file: File, commented: File, added: Insertion, at: Int, columns: Columns) {
  spec moved = at + added.shift(at)

  require adds_comment(file, commented, added), 0 <= at, is_sound_from(file.unlimited(), at)
  require at >= added.at or is_table_row(file, at, added.row_start, added.at)
  decreases max(file.bytes.size - at, 0)

  claim outcomes(rows_that_fit(commented, moved, columns))
    == outcomes(rows_that_fit(file, at, columns))
  claim is_sound_from(commented.unlimited(), moved)

  if at >= file.bytes.size { return }

  row = file.unlimited().piece(at)
  if at < added.at { table_row_is_later(file, at, added.row_start, added.at) }
  row_stays(file, commented, added, at)
  if row.end == added.at { comment_is_passed(file, commented, added) }
  rows_stay(file, commented, added, row.end, columns)
  rows_stay(file, commented, added, row.end, row.columns_after(columns))
}

proof fn table_row_is_later(file: File, at: Int, start: Int, end: Int) {
  require is_sound_from(file.unlimited(), at), is_table_row(file, at, start, end)
  decreases max(file.bytes.size - at, 0)
  claim 0 <= at < file.bytes.size and file.unlimited().piece(at).end <= end
  claim end == file.bytes.size or plain.follows_line_ending(file.bytes, end)

  next = file.unlimited().piece(at).end
  if start != at or end != next { table_row_is_later(file, next, start, end) }
}

proof fn row_stays(file: File, commented: File, added: Insertion, at: Int) {
  require adds_comment(file, commented, added), 0 <= at < file.bytes.size
  require is_sound_from(file.unlimited(), at)
  require at >= added.at
    or (file.unlimited().piece(at).end <= added.at
      and plain.follows_line_ending(file.bytes, added.at))
  claim plain.is_same_piece(file.unlimited(), commented.unlimited(), at, added.shift(at))

  end = if at < added.at { added.at } else { file.bytes.size }
  plain.piece_moves(file.unlimited(), commented.unlimited(), at, end, added.shift(at))
}

proof fn comment_is_passed(file: File, commented: File, added: Insertion) {
  spec end = added.at + added.line.size

  require adds_comment(file, commented, added), plain.follows_line_ending(file.bytes, added.at)

  claim is_sound_from(commented.unlimited(), added.at) == is_sound_from(commented.unlimited(), end)
  claim every columns: Columns {
    rows_that_fit(commented, added.at, columns) == rows_that_fit(commented, end, columns)
  }

  from = commented.text_start(added.at)
  plain.line_goes_on(commented.unlimited(), from, from, added.at + text_size(added.line))
}
