// The rules for comments, claimed of the plain reader. `read_in_steps` gives just its records.

part of proved

// Whether a line starts there, and not with the comment byte.
spec fn starts_data_line(file: File, start: Int) -> Bool {
  0 <= start < file.bytes.size
    and (start == 0 or file.bytes[start - 1] is '\r' | '\n')
    and if file.bytes.get(file.text_start(start)) is some(first) { first != file.comment_byte }
}

spec fn accept_no_comment(records: [plain.Record], file: File) -> Bool {
  opaque
  every record in records {
    record.outcome is :rejected(_) or starts_data_line(file, record.start)
  }
}

proof fn no_comment_is_accepted(file: File, at: Int, columns: Columns, damage: plain.Damage?) {
  decreases max(file.bytes.size - at, 0)
  claim accept_no_comment(file.records(at, columns, damage), file)

  if at < 0 or at >= file.bytes.size { return }

  (piece, from) = (file.piece(at), file.text_start(at))
  if damage is not none and piece.outcome(columns) is :rejected(_) {
    rest = plain.Damage { start: at, field_start: at, reason: :continued }
    no_comment_is_accepted(file, file.line_end(from, from), columns, damage)
    no_comment_is_accepted(file, file.line_end(from, from), columns, rest)
  } else if piece.shape is :broken(_, reason) and reason is :comment | :too_long(_) {
    end = file.record_end(from, if reason is :comment { :comment } else { :field_start })
    parts_are_rejected(file, at, end, reason)
    no_comment_is_accepted(file, end, columns, none)
  } else if piece.shape is :broken(field_start, reason) {
    no_comment_is_accepted(file, piece.end, columns, plain.Damage {
      start: at,
      field_start,
      reason,
    })
  } else {
    no_comment_is_accepted(file, piece.end, piece.columns_after(columns), none)
  }
}

proof fn parts_are_rejected(file: File, start: Int, end: Int, reason: Reason) {
  decreases max(end - start, 0)
  claim every record in file.parts(start, end, reason) { record.outcome is :rejected(_) }

  if start < end {
    parts_are_rejected(file, file.part_end(start, end), end, :continued)
  }
}
