part of plain

pub proof fn records_cover(file: File, at: Int, columns: Columns, damage: Damage?) {
  require 0 <= at <= file.bytes.size, if damage is some(open) { open.start < at }
  decreases file.bytes.size - at
  claim cover(file.records(at, columns, damage), damage?.start else at, file.bytes.size)

  if at == file.bytes.size { return }

  (piece, from) = (file.piece(at), file.text_start(at))
  if damage is some(open) and piece.outcome(columns) is :rejected(_) {
    end = file.line_end(from, from)
    rest = Damage { start: at, field_start: at, reason: :continued }
    records_cover(file, end, columns, damage)
    records_cover(file, end, columns, rest)
  } else if piece.shape is :broken(_, :comment) {
    end = file.record_end(from, :comment)
    parts_cover(file, at, from, end, :comment)
    records_cover(file, end, columns, none)
  } else if piece.shape is :broken(_, :too_long(limit)) {
    end = file.record_end(from, :field_start)

    // The parts cover the record, as they do a comment.
    parts_cover(file, at, from, end, :too_long(limit))
    records_cover(file, end, columns, none)
  } else {
    if piece.shape is :broken(field_start, reason) {
      records_cover(file, piece.end, columns, Damage { start: at, field_start, reason })
    } else {
      records_cover(file, piece.end, piece.columns_after(columns), none)
    }
  }
}

proof fn parts_cover(file: File, start: Int, from: Int, end: Int, reason: Reason) {
  require start <= from <= end
  decreases end - start
  claim cover(file.parts(start, from, end, reason), start, end)

  cut = file.part_end(from, end)
  if start < end { parts_cover(file, cut, cut, end, :continued) }
}

// Lines can be counted in any part of the input that doesn't start inside a CR LF.
pub proof fn lines_of_part(input: [u8], part: [u8], start: Int, at: Int) {
  require 0 <= start, 0 <= at <= part.size, start + part.size <= input.size
  require part == input[start..start + part.size], not is_inside_cr_lf(input, start)
  decreases at
  claim line_at(input, start + at) == line_at(input, start) + line_at(part, at) - 1

  if at > 0 { lines_of_part(input, part, start, at - 1) }
}

pub proof fn line_goes_on(file: File, from: Int, at: Int, to: Int) {
  require 0 <= from <= at <= to <= file.bytes.size, not file.is_too_long(to - 1 - from)
  require every other in at..to { not is_line_break(file.bytes[other]) }
  decreases to - at
  claim file.line_end(from, at) == file.line_end(from, to)

  if at < to { line_goes_on(file, from, at + 1, to) }
}

pub proof fn stray_stays(file: File, from: Int, at: Int, to: Int) {
  require 0 <= from <= at <= to <= file.bytes.size
  decreases to - at
  claim if file.progress(from, at).stray is not none { file.progress(from, to).stray is not none }

  if at < to { stray_stays(file, from, at, to - 1) }
}

pub proof fn covers_are_short(records: [Record], start: Int, end: Int, count: Int) {
  require cover(records, start, end), 0 <= count <= records.size
  decreases count
  claim start + count <= end and (count == 0 or start + count <= records[count - 1].end)

  if count > 0 { covers_are_short(records, start, end, count - 1) }
}

pub proof fn reads_a_byte(file: File, from: Int, at: Int) {
  spec read = file.progress(from, at)

  require 0 <= from <= at < file.bytes.size, not file.is_too_long(at - from)

  claim file.progress(from, at + 1) == read.after(file.bytes[at], at, file.separator)
  claim if read.state is :quoted or file.bytes[at] == '"' {
    file.stop(from, at) == file.stop(from, at + 1)
  }
}

// A limit changes nothing about a sound row that fits it, and a longer one still has the same end.
// So does a comment.
pub proof fn row_under_limit(file: File, start: Int) {
  spec (row, from) = (file.unlimited().piece(start), file.text_start(start))
  spec stop = file.unlimited().stop(from, from)

  require 0 <= start < file.bytes.size, row.shape is :sound(_, _) | :broken(_, :comment)

  claim if row.shape is :broken(_, :comment) {
    file.piece(start).shape is :broken(_, :comment) and file.record_end(from, :comment) == row.end
  } else if file.is_too_long(stop - from) {
    file.piece(start).shape is :broken(_, :too_long(_))
      and file.record_end(from, :field_start) == row.end
  } else {
    file.piece(start) == row
  }

  comment_ends_with_line(file, from, from)
  stop_under_limit(file, from, from)
  record_ends_at_stop(file, from, from)
}

// Whatever the limit, a comment ends where its line does.
pub proof fn comment_ends_with_line(file: File, from: Int, at: Int) {
  require 0 <= from <= at <= file.bytes.size
  decreases file.bytes.size - at
  claim file.record_end(at, :comment) == file.unlimited().line_end(from, at)

  if at < file.bytes.size { comment_ends_with_line(file, from, at + 1) }
}

proof fn stop_under_limit(file: File, from: Int, at: Int) {
  spec stop = file.unlimited().stop(from, at)

  require 0 <= from <= at <= file.bytes.size
  decreases file.bytes.size - at

  claim if file.is_too_long(stop - from) {
    file.is_too_long(file.stop(from, at) - from)
  } else {
    file.stop(from, at) == stop
  }

  if at < file.bytes.size { stop_under_limit(file, from, at + 1) }
}

proof fn record_ends_at_stop(file: File, from: Int, at: Int) {
  spec stop = file.unlimited().stop(from, at)

  require 0 <= from <= at <= file.bytes.size
  decreases file.bytes.size - at

  claim file.record_end(at, file.unlimited().progress(from, at).state)
    == stop + ending_size(file.bytes, stop)

  if at < file.bytes.size { record_ends_at_stop(file, from, at + 1) }
}
