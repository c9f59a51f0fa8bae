// The rule for joined exports, claimed of the plain reader. `read_in_steps` gives just its records.

part of proved

// An export with sound quoting gives the same rows after other lines as it does alone, whatever the
// limit. If it starts with a byte order mark, a quote or a comment has to come next.
pub proof fn joining_changes_no_row(export: File, joined: File, join: Int, columns: Columns) {
  require is_sound_from(export.unlimited(), 0), is_joined_at(export, joined, join)
  claim outcomes(accepted(joined.records(join, columns, none)))
    == outcomes(accepted(export.records(0, columns, none)))
  claim is_sound_from(joined.unlimited(), join)

  // Both tables have the same rows that fit, and those are each file's accepted records.
  joined_rows_stay(export, joined, join, 0, columns)
  limit_only_drops_long_rows(export, 0, columns)
  limit_only_drops_long_rows(joined, join, columns)
}

spec fn is_joined_at(export: File, joined: File, join: Int) -> Bool {
  joined == File { ..export, bytes: joined.bytes }
    and plain.follows_line_ending(joined.bytes, join)
    and joined.bytes[join..] == export.bytes
    and if export.bytes is [0xEF, 0xBB, 0xBF, ..] {
      export.separator is not 0xEF | 0xBB | 0xBF
        and export.bytes.get(3) is some(next)
        and (next == '"' or next == export.comment_byte)
    }
}
