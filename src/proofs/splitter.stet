part of splitter

pub proof fn about_splitter(splitter: Splitter) {
  require splitter.is_valid()
  claim splitter.buffer.is_valid() and splitter.scanner.is_valid()
  claim splitter.buffer.start <= splitter.start <= splitter.input().size
  claim splitter.start - 1 <= splitter.scanner.offset
  claim if splitter.needs_input() { splitter.holds_one_piece_at_most() }
}

proof fn open(splitter: Splitter) {
  spec (text, cut) = (splitter.scanner.text, splitter.scanner.front_cut())

  require splitter.is_valid()

  claim splitter.buffer.is_valid() and splitter.scanner.is_valid() and splitter.is_in_bounds()
  claim splitter.knows_start() and splitter.is_in_step() and splitter.has_true_shape()
  claim 0 <= text.start <= cut <= splitter.scanner.scanned() and splitter.scanner.has_true_fault()
  claim if splitter.scanner.has_row() {
    cut < splitter.scanner.next_cut() <= splitter.scanner.scanned()
  }
}

// More input changes nothing that's known.
proof fn stays_valid(before: Splitter, after: Splitter) {
  require before.is_valid(),
    after.buffer.is_valid(),
    identical(after, Splitter { ..before, buffer: after.buffer })
  require before.input().is_prefix_of(after.input()), after.buffer.start == before.buffer.start
  require not before.is_finished or before.input().size == after.input().size
  claim after.is_valid()

  open(before)
}

pub proof fn still_follows(before: Splitter, after: Splitter, rows: Index) {
  require before.follows(rows),
    before.input().is_prefix_of(after.input()),
    after.buffer.start <= rows.start
  require after.start == before.start, after.max_record_bytes == before.max_record_bytes
  claim after.follows(rows)
}

spec fn Splitter.has_begun(self) -> Bool {
  @start < @input().size
    and (@scanner.has_row() or @scanner.fault is not none or @text_start() < @scanner.offset)
}

proof fn front_row_starts(splitter: Splitter) {
  spec (row, text) = (splitter.front_row(), splitter.scanner.text)

  require splitter.is_valid(), splitter.has_begun()

  claim text.starts_row(row.from) and row.from <= row.to <= min(splitter.scanner.offset, text.end())
  claim counts_alike(text, splitter.scanner.front_cut(), row.from)
  claim text.count(:row_end, row.to) == text.count(:row_end, row.from) and text.is_sound_to(row.to)
  claim splitter.scans_input()
  claim if splitter.scanner.has_row() { row.is_sound() }

  open(splitter)
  scanner.about_scanner(splitter.scanner)
}

proof fn field_start_is_true(splitter: Splitter) {
  spec (text, offset) = (splitter.scanner.text, splitter.scanner.offset)
  spec start = splitter.field_start()

  require splitter.is_valid(), splitter.has_begun(), splitter.is_in_a_field()

  claim splitter.text_start() <= start <= offset
    and start == text.start_of_field(text.count(:field_end, offset))
  claim start == splitter.text_start()
    or splitter.input().get(start - 1) == splitter.scanner.separator

  front_row_starts(splitter)
  if splitter.scanner.last_separator() is some(at) {
    syntax.none_between(text, :row_end, splitter.text_start(), at, offset)
    syntax.field_ends_at(text, at)
  } else {
    syntax.field_starts_at(text, splitter.text_start())
  }
}

// At the input's end, what's left of it is a row unless it's inside quotes.
proof fn last_row_is_open(splitter: Splitter) {
  spec (text, offset) = (splitter.scanner.text, splitter.scanner.offset)

  require splitter.is_valid(),
    not splitter.has_ending(),
    splitter.start < offset,
    offset == splitter.input().size

  claim if text.in_quotes(offset) {
    splitter.text_start() < offset
  } else {
    text.byte(offset - 1) != '\r'
  }

  cut = splitter.scanner.front_cut()
  if text.start < offset { syntax.quote_step(text, offset - 1) }
  if cut < offset { syntax.none_between(text, :row_end, cut, offset - 1, offset) }
}

proof fn front_row_ends(splitter: Splitter) {
  spec (row, input, scanned) = (splitter.front_row(), splitter.input(), splitter.scanner)

  require splitter.is_valid(), scanned.has_row()

  claim splitter.stops_text(row.to) and scanned.is_closed == (row.to == input.size)
  claim row.field_count()
    == row.text.count(:field_end, scanned.next_cut())
      - row.text.count(:field_end, scanned.front_cut())
  claim row.has_escapes()
    == (row.text.count(:escape, scanned.next_cut()) != row.text.count(:escape, scanned.front_cut()))
  claim if not scanned.is_closed {
    input.get(row.to) == row.text.byte(row.to)
      and is_line_break(row.text.byte(row.to))
      and line_at(input, row.to + ending_size(input, row.to))
        == scanned.first_line + row.text.count(:line_break, row.to + 1)
  }

  open(splitter)
  front_row_starts(splitter)
  if not scanned.is_closed {
    agreement.lines_agree(splitter.mirror(), input, row.from, row.to + 1)
    if row.from != splitter.start { mark_is_on_its_line(input, splitter.start) }
  }
}

proof fn mark_is_on_its_line(input: [u8], at: Int) {
  require plain.has_mark(input, at)
  claim line_at(input, at + plain.mark_size) == line_at(input, at)
}

// A line that ends among the bytes so far ends there whatever follows them.
proof fn line_end_is_plain(splitter: Splitter, file: File, from: Int, at: Int, end: Int) {
  require splitter.could_read(file),
    splitter.ends_line(at, end),
    0 <= splitter.text_start() <= from <= at
  require every other in from..at { not is_line_break(splitter.input()[other]) }
  claim file.line_end(splitter.text_start(), from) == end
}

proof fn front_row_is_read(splitter: Splitter, file: File) {
  spec row = splitter.front_row()

  require splitter.is_valid(),
    splitter.has_begun(),
    splitter.knows_mark(),
    splitter.could_read(file)

  claim splitter.mirror().reads(file, row.from, row.to)
    and file.text_start(splitter.start) == row.from

  open(splitter)
  scanner.about_scanner(splitter.scanner)
}

// The piece that `peek` gives is the plain reader's, whatever input is still to come.
pub proof fn piece_is_plain(splitter: Splitter, piece: Piece, file: File) {
  spec expected = file.piece(splitter.start)

  require splitter.is_valid(),
    splitter.has_piece(piece),
    splitter.could_read(file),
    0 <= splitter.start < file.bytes.size

  claim piece.position.line == line_at(file.bytes, splitter.start)
  claim splitter.gave_up() or expected.end == piece.position.end
  claim match piece.shape {
    :sound => expected.shape == :sound(splitter.front_row().values(), piece.is_blank)
    :stray_quote(at) => expected.shape is :stray_quote(quote) and quote == at
    :broken(_) if splitter.gave_up() => expected.shape is not :sound(_, _)
    else => expected.shape is :broken(start, reason)
      and start == splitter.search_start()
      and reason == piece.shape.reason()
  }

  open(splitter)
  plain.lines_of_part(file.bytes, splitter.input(), 0, splitter.start)
  if piece.shape.is_whole_row() {
    front_row_starts(splitter)
    agreement.row_is_plain(splitter.mirror(), file, splitter.front_row(), splitter.start)
  } else {
    cut_piece_is_plain(splitter, file)
    cut_piece_ends(splitter, piece.position.end, file)
  }
}

proof fn cut_piece_ends(splitter: Splitter, end: Int, file: File) {
  require not splitter.shape.is_whole_row(),
    splitter.has_searched(),
    splitter.ends_at(end),
    splitter.could_read(file)
  claim file.line_end(splitter.text_start(), splitter.search_start()) == end
}

// The plain reader has one shape for all the pieces that aren't whole rows.
proof fn cut_piece_is_plain(splitter: Splitter, file: File) {
  spec expected = file.piece(splitter.start)

  require splitter.is_valid(), not splitter.shape.is_whole_row(), splitter.has_searched()
  require splitter.could_read(file), 0 <= splitter.start < file.bytes.size

  claim if splitter.gave_up() {
    expected.shape is not :sound(_, _)
  } else {
    expected.shape is :broken(start, reason)
      and start == splitter.search_start()
      and reason == splitter.shape.reason()
      and expected.end == file.line_end(splitter.text_start(), start)
  }

  row = splitter.front_row()
  if splitter.shape.reason() is not some(:continued | :comment) {
    front_row_is_read(splitter, file)
    agreement.damage_is_plain(splitter.mirror(), file, row.from, row.to, splitter.start)
  }
}

// A row from the index is the plain reader's too.
pub proof fn indexed_row_is_plain(splitter: Splitter, rows: Index, file: File) {
  spec row = rows.row()
  spec start = rows.start + row.from

  require splitter.follows(rows), splitter.could_read(file), rows.is_valid(), rows.has_popped()
  require rows.separator == file.separator, rows.comment_byte == file.comment_byte

  claim start < file.bytes.size
    and file.piece(start) == plain.Piece {
      end: rows.start + rows.cursor(),
      shape: :sound(row.values(), row.from == row.to),
    }

  claim line_at(file.bytes, start) == rows.line + row.text.count(:line_break, row.from)

  mirror = Mirror { text: row.text, shift: rows.start, stray: none }
  index.about_popped_row(rows)
  index.about_index(rows)
  agreement.row_is_plain(mirror, file, row, start)
  agreement.lines_agree(mirror, file.bytes, 0, row.from)
  plain.lines_of_part(file.bytes, splitter.input(), 0, rows.start)
}

// A row that a scan finds ends after all that was scanned before.
proof fn scan_goes_on(before: Scanner, after: Scanner) {
  spec cut = before.front_cut()

  require before.is_valid(), not before.has_row(), not before.is_closed, after.is_valid()
  require before.text.is_same_to(after.text, before.offset), after.front_cut() == cut

  claim after.text.count(:line_break, cut) == before.text.count(:line_break, cut)
  claim after.text.byte(cut - 1) == before.text.byte(cut - 1)
  claim after.offset > 0 or after.fault is none
  claim if after.has_row() {
    before.offset < after.next_cut() <= after.scanned()
      and after.text.has(:row_end, after.next_cut() - 1)
  }

  scanner.about_scanner(after)
  scanner.same_counts(before.text, after.text, before.offset, cut)
  scanner.same_counts(before.text, after.text, before.offset, before.offset)
  if after.has_row() and after.next_cut() <= before.offset {
    syntax.none_between(after.text, :row_end, cut, after.next_cut() - 1, before.offset)
  }
}

proof fn starts_afresh(splitter: Splitter) {
  spec start = splitter.start

  require splitter.buffer.is_valid(),
    splitter.buffer.start <= start,
    0 <= splitter.mark_end <= start,
    splitter.may_start_at(start)
  require splitter.scanner.is_new_at(start, splitter.line),
    splitter.line == line_at(splitter.input(), start)
  require splitter.first_stray is none, splitter.strays_end == 0, splitter.has_true_shape()
  require splitter.shape is :sound
  require not splitter.exceeds_limit(splitter.no_row_within - start)

  claim splitter.is_valid()
}

// The splitter can go on from the end of the rows that an index has just listed.
proof fn window_ends(splitter: Splitter, rows: Index) {
  spec (input, start) = (splitter.input(), splitter.start)

  require splitter.is_valid(), splitter.can_index(), rows.is_valid(), rows.is_built()
  require start < input.size, start + rows.source.bytes.size <= input.size
  require rows.source.bytes == input[start..start + rows.source.bytes.size],
    rows.line == splitter.line

  claim has_copy(input, -start, rows.source, 0, rows.source.end())
  claim is_line_break(input[start - 1])
    and not is_inside_cr_lf(input, start)
    and rows.line == line_at(input, start)
  claim splitter.may_start_at(start + rows.size()) and is_line_break(input[start + rows.size() - 1])
  claim rows.line_after() == line_at(input, start + rows.size())

  (text, size) = (rows.source, rows.size())
  index.about_index(rows)
  agreement.lines_agree(Mirror { text, shift: start, stray: none }, input, 0, size)
}

pub proof fn about_piece(splitter: Splitter, piece: Piece) {
  require splitter.is_valid(), splitter.has_piece(piece)
  claim splitter.buffer.start
    <= splitter.start
    < piece.position.end
    <= splitter.input().size
    <= max_input_size
  claim piece.position.line == line_at(splitter.input(), splitter.start)
  claim not splitter.exceeds_any_piece(piece.position.end - splitter.start)
  claim if piece.shape is :broken(field) { 0 <= field.start <= max_input_size }
  claim if piece.shape is :sound { 1 <= piece.field_count <= max_input_size + 1 }
}
