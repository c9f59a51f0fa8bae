// The rules for comments, claimed of the plain reader. `read_in_steps` gives just its records.

part of proved

// Whether a line starts there, and not with the comment byte or with a mark and then that byte.
spec fn starts_data_line(file: File, start: Int) -> Bool {
  0 <= start < file.bytes.size
    and (start == 0 or file.bytes[start - 1] is '\r' | '\n')
    and file.bytes[start] != file.comment_byte
    and if file.bytes[start..] is [0xEF, 0xBB, 0xBF, next, ..] and next == file.comment_byte {
      start > 0 and file.separator is 0xEF | 0xBB | 0xBF
    }
}

// Putting a comment after a row or another comment changes none of the accepted rows' values,
// whatever the limit. The quoting stays sound, so that holds for any number of comments.
pub proof fn comment_changes_no_row(
  file: File,
  commented: File,
  added: Insertion,
  columns: Columns,
) {
  require is_sound_from(file.unlimited(), 0), is_table_row(file, 0, added.row_start, added.at)
  require adds_comment(file, commented, added)
  claim outcomes(accepted(commented.records(0, columns, none)))
    == outcomes(accepted(file.records(0, columns, none)))
  claim is_sound_from(commented.unlimited(), 0)

  // Both tables have the same rows that fit, and those are each file's accepted records.
  rows_stay(file, commented, added, 0, columns)
  limit_only_drops_long_rows(file, 0, columns)
  limit_only_drops_long_rows(commented, 0, columns)
}

// A comment's line, and its place, which is the end of the row or comment at `row_start`.
pub spec data Insertion { row_start: Int, at: Int, line: List<u8> }

// A comment that ends in CR can't go just before an LF, since the two would be one line ending.
spec fn adds_comment(file: File, commented: File, added: Insertion) -> Bool {
  0 < added.at < file.bytes.size
    and commented == File { ..file, bytes: commented.bytes }
    and commented.bytes == file.bytes[..added.at] + added.line + file.bytes[added.at..]
    and is_comment_line(added.line, file)
    and not (added.line.last() == '\r' and file.bytes[added.at] == '\n')
}

spec fn is_comment_line(line: [u8], file: File) -> Bool {
  has_mark = line is [0xEF, 0xBB, 0xBF, ..] and file.separator is not 0xEF | 0xBB | 0xBF
  line.size >= 2
    and plain.has_comment_byte(line, if has_mark { 3 } else { 0 }, file.comment_byte)
    and line[line.size - 1] is '\r' | '\n'
    and every at in 0..text_size(line) { line[at] is not '\r' | '\n' }
}

spec fn text_size(line: [u8]) -> Int {
  line.size - if line is [.., '\r', '\n'] { 2 } else { 1 }
}

spec fn outcomes(records: [plain.Record]) -> [plain.Outcome] {
  records.map(record => record.outcome)
}
