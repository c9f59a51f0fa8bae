// Lemmas for the rule on joined exports.

part of proved

proof fn joined_rows_stay(export: File, joined: File, join: Int, at: Int, columns: Columns) {
  require is_joined_at(export, joined, join), 0 <= at, is_sound_from(export.unlimited(), at)
  decreases max(export.bytes.size - at, 0)

  claim outcomes(rows_that_fit(joined, join + at, columns))
    == outcomes(rows_that_fit(export, at, columns))
  claim is_sound_from(joined.unlimited(), join + at)

  if at >= export.bytes.size { return }

  row = export.unlimited().piece(at)
  joined_row_stays(export, joined, join, at)
  joined_rows_stay(export, joined, join, row.end, columns)
  joined_rows_stay(export, joined, join, row.end, row.columns_after(columns))
}

proof fn joined_row_stays(export: File, joined: File, join: Int, at: Int) {
  require is_joined_at(export, joined, join), 0 <= at < export.bytes.size
  require is_sound_from(export.unlimited(), at)
  claim plain.is_same_piece(export.unlimited(), joined.unlimited(), at, join)

  plain.piece_moves(export.unlimited(), joined.unlimited(), at, export.bytes.size, join)
}
