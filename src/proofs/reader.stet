part of quotedfields

proof fn about_reader(reader: Reader) {
  spec (rows, buffer) = (reader.index, reader.splitter.buffer)
  claim buffer.is_valid() and reader.splitter.scanner.is_valid()
  claim buffer.start <= reader.given_size() <= reader.splitter.start <= buffer.end
  claim if rows.is_built() { rows.cursor() <= rows.size() <= rows.source.end() }
}

proof fn about_popped(rows: Index) {
  spec row = rows.row()

  require rows.is_valid(), rows.has_popped()

  claim rows.is_built()
    and row.is_sound()
    and 0 <= row.from <= row.to < rows.cursor() <= rows.size() <= rows.source.end()
  claim rows.has_row() == (rows.cursor() < rows.size())
  claim (row.from == row.to) == plain.is_line_break(row.text.byte(row.from))

  index.about_popped_row(rows)
  index.about_index(rows)
  syntax.none_between(row.text, :row_end, row.from, row.from, row.to)
}

spec fn outcome_of(piece: Piece, columns: Columns, values: [List<u8>]) -> plain.Outcome {
  if flaw(piece, columns) is some(reason) { :rejected(reason) } else { :accepted(values) }
}

spec fn popped_piece(rows: Index) -> Piece {
  require rows.is_valid(), rows.has_popped()

  is_blank = rows.row().from == rows.row().to
  Piece {
    position: rows.row_position(),
    shape: :sound,
    field_count: rows.row_spans().size,
    is_blank,
  }
}

proof fn indexed_row_is_next(reader: Reader, rows: Index) {
  spec (row, columns) = (rows.row(), reader.columns)

  require reader.index.has_row(), reader.splitter.follows(rows), rows.is_valid(), rows.has_popped()
  require rows.start + row.from == reader.next_line_start(),
    rows.separator == reader.index.separator,
    rows.comment_byte == reader.index.comment_byte

  claim every file: File {
    if reader.could_read(file) {
      reader.remaining(file)
        == [indexed_record(rows, outcome_of(popped_piece(rows), columns, row.values()))]
          + file.records(rows.start + rows.cursor(), columns, none)
    }
  } by {
    splitter.indexed_row_is_plain(reader.splitter, rows, file)
  }
}

proof fn piece_is_judged(reader: Reader, piece: Piece, file: File) {
  spec (columns, start) = (reader.columns, reader.splitter.start)

  require reader.splitter.has_piece(piece), reader.could_read(file), 0 <= start < file.bytes.size

  claim if reader.splitter.gave_up() {
    file.piece(start).outcome(columns) is :rejected(_)
  } else {
    file.piece(start).outcome(columns)
      == outcome_of(piece, columns, reader.splitter.front_row().values())
  }

  splitter.piece_is_plain(reader.splitter, piece, file)
}

// Outside damage, a piece opens some, starts a record that's skipped, or is the next record.
proof fn piece_is_next(reader: Reader, piece: Piece) {
  spec (columns, position, from) = (reader.columns, piece.position, reader.splitter.text_start())
  spec outcome = outcome_of(piece, columns, reader.splitter.front_row().values())

  require reader.is_drained(), reader.mode is :reading
  require reader.splitter.has_piece(piece)

  claim every file: File {
    if reader.could_read(file) {
      reader.remaining(file) == match piece.shape {
        :sound | :stray_quote(_) => [plain_record(position, outcome)]
          + file.records(position.end, columns_after(piece, columns), none)
        :broken(field) =>
          file.records(position.end, columns, plain_damage(Damage { position, field }))
        :overlong(limit) => reader.records_if_skipping(file, from, :field_start, :too_long(limit))
        :comment => reader.records_if_skipping(file, from, :comment, :comment)
      }
    }
  } by {
    splitter.about_piece(reader.splitter, piece)
    splitter.piece_is_plain(reader.splitter, piece, file)
  }
}

spec fn columns_after(piece: Piece, columns: Columns) -> Columns {
  if columns is :like_first and flaw(piece, columns) is none {
    :exactly(max(piece.field_count, 1))
  } else {
    columns
  }
}

proof fn rejection_is_plain(reader: Reader, damage: Damage, file: File) {
  require reader.damage() == damage, reader.could_read(file)
  claim file.rejection(plain_damage(damage), damage.position.end)
    == reader.records_of(:judged(damage.rejection()))
}

spec fn Reader.ends_damage(self, damage: Damage, file: File) -> Bool {
  @remaining(file)
    == @records_of(:judged(damage.rejection())) + file.records(@splitter.start, @columns, none)
}

proof fn input_ends_damage(reader: Reader, damage: Damage) {
  require reader.damage() == damage,
    reader.splitter.is_finished,
    reader.splitter.start == reader.input().size
  claim every file: File {
    if reader.could_read(file) { reader.ends_damage(damage, file) }
  }
}

proof fn row_ends_damage(reader: Reader, damage: Damage, piece: Piece) {
  require reader.damage() == damage,
    reader.splitter.has_piece(piece),
    flaw(piece, reader.columns) is none
  claim every file: File {
    if reader.could_read(file) { reader.ends_damage(damage, file) }
  } by {
    piece_is_judged(reader, piece, file)
    rejection_is_plain(reader, damage, file)
  }
}

// A line that isn't a believable row joins the damage, or starts its next part.
proof fn line_is_damage(reader: Reader, damage: Damage, piece: Piece, end: Int) {
  spec (columns, from) = (reader.columns, reader.splitter.text_start())

  require reader.damage() == damage,
    reader.splitter.has_piece(piece),
    flaw(piece, columns) is not none
  require every file: File {
    if reader.could_read(file) {
      0 <= from <= file.bytes.size and end == file.line_end(from, from)
    }
  }

  claim every file: File {
    if reader.could_read(file) {
      reader.remaining(file)
        == if file.is_too_long(end - damage.position.start) {
          reader.records_of(:judged(damage.rejection()))
            + file.records(end, columns, plain_damage(continuation(piece.position)))
        } else {
          file.records(end, columns, plain_damage(damage))
        }
    }
  } by {
    piece_is_judged(reader, piece, file)
    rejection_is_plain(reader, damage, file)
  }
}
