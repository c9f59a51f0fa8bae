// Lemmas for the rules on comments.

part of proved

spec fn accept_no_comment(records: [plain.Record], file: File) -> Bool {
  opaque
  every record in records {
    record.outcome is :rejected(_) or starts_data_line(file, record.start)
  }
}

proof fn no_comment_is_accepted(file: File, at: Int, columns: Columns, damage: plain.Damage?) {
  decreases max(file.bytes.size - at, 0)
  claim accept_no_comment(file.records(at, columns, damage), file)

  if at < 0 or at >= file.bytes.size { return }

  (piece, from) = (file.piece(at), file.text_start(at))
  if damage is not none and piece.outcome(columns) is :rejected(_) {
    rest = plain.Damage { start: at, field_start: at, reason: :continued }
    no_comment_is_accepted(file, file.line_end(from, from), columns, damage)
    no_comment_is_accepted(file, file.line_end(from, from), columns, rest)
  } else if piece.shape is :broken(_, reason) and reason is :comment | :too_long(_) {
    end = file.record_end(from, if reason is :comment { :comment } else { :field_start })
    no_part_is_accepted(file, at, from, end, reason)
    no_comment_is_accepted(file, end, columns, none)
  } else if piece.shape is :broken(field_start, reason) {
    no_comment_is_accepted(file, piece.end, columns, plain.Damage {
      start: at,
      field_start,
      reason,
    })
  } else {
    no_comment_is_accepted(file, piece.end, piece.columns_after(columns), none)
  }
}

spec fn Insertion.shift(self, at: Int) -> Int {
  if at < @at { 0 } else { @line.size }
}

proof fn rows_stay(file: File, commented: File, added: Insertion, at: Int, columns: Columns) {
  spec moved = at + added.shift(at)

  require adds_comment(file, commented, added), 0 <= at, is_sound_from(file.unlimited(), at)
  require at >= added.at or is_table_row(file, at, added.row_start, added.at)
  decreases max(file.bytes.size - at, 0)

  claim outcomes(rows_that_fit(commented, moved, columns))
    == outcomes(rows_that_fit(file, at, columns))
  claim is_sound_from(commented.unlimited(), moved)

  if at >= file.bytes.size { return }

  row = file.unlimited().piece(at)
  if at < added.at { table_row_is_later(file, at, added.row_start, added.at) }
  row_stays(file, commented, added, at)
  if row.end == added.at { comment_is_passed(file, commented, added) }
  rows_stay(file, commented, added, row.end, columns)
  rows_stay(file, commented, added, row.end, row.columns_after(columns))
}

proof fn row_stays(file: File, commented: File, added: Insertion, at: Int) {
  require adds_comment(file, commented, added), 0 <= at < file.bytes.size
  require is_sound_from(file.unlimited(), at)
  require at >= added.at
    or (file.unlimited().piece(at).end <= added.at
      and plain.follows_line_ending(file.bytes, added.at))
  claim plain.is_same_piece(file.unlimited(), commented.unlimited(), at, added.shift(at))

  end = if at < added.at { added.at } else { file.bytes.size }
  plain.piece_moves(file.unlimited(), commented.unlimited(), at, end, added.shift(at))
}

proof fn comment_is_passed(file: File, commented: File, added: Insertion) {
  spec end = added.at + added.line.size

  require adds_comment(file, commented, added), plain.follows_line_ending(file.bytes, added.at)

  claim is_sound_from(commented.unlimited(), added.at) == is_sound_from(commented.unlimited(), end)
  claim every columns: Columns {
    rows_that_fit(commented, added.at, columns) == rows_that_fit(commented, end, columns)
  }

  from = commented.text_start(added.at)
  plain.line_goes_on(commented.unlimited(), from, from, added.at + text_size(added.line))
}
