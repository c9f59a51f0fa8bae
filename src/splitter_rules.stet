// What holds of a splitter between its calls. None of it is built.

part of splitter

pub spec fn Splitter.is_valid(self) -> Bool {
  opaque
  @buffer.is_valid()
    and @scanner.is_valid()
    and @is_in_bounds()
    and @knows_start()
    and @is_in_step()
    and @has_true_shape()
}

pub spec fn Splitter.input(self) -> [u8] { @buffer.input }

// Whether that could be the whole input, of which the splitter has seen the start.
pub spec fn Splitter.could_read(self, file: File) -> Bool {
  file.separator == @scanner.separator
    and file.limit == @max_record_bytes
    and file.comment_byte == @comment_byte
    and @input().is_prefix_of(file.bytes)
    and (not @is_finished or file.bytes.size == @input().size)
}

spec fn Splitter.exceeds_limit(self, size: Int) -> Bool {
  @max_record_bytes is some(limit) and size > limit
}

// The scanner has looked at the byte at fault too.
spec fn Splitter.seen(self) -> Int { @scanner.offset + Int(@scanner.fault is not none) }

spec fn Splitter.is_in_bounds(self) -> Bool {
  @buffer.start <= min(@start, @scanner.offset)
    and max(@text_start(), @seen()) <= @input().size
    and not @exceeds_limit(@seen() + Int(@scanner.is_closed) - 1 - @text_start())
    and (@start < @input().size or not @has_ending())
    and not @exceeds_limit(@no_row_within - @start)
}

spec fn Splitter.has_ending(self) -> Bool { @scanner.has_row() or not @shape.is_whole_row() }

// A piece that's still `sound` may have a mark that `peek` hasn't looked at yet.
spec fn Splitter.knows_start(self) -> Bool {
  0 <= @mark_end
    and (@start == 0 or @may_start_at(@start))
    and (@knows_mark() or (@shape is :sound and @mark_end <= @start))
}

// Whether the front piece's text starts where the plain reader's does, whatever is still to come.
spec fn Splitter.knows_mark(self) -> Bool {
  @can_tell_mark() and @text_start() == @start + plain.mark_size * Int(@skips_mark())
}

spec fn Splitter.skips_mark(self) -> Bool {
  plain.skips_mark(@input(), @start, @scanner.separator, @comment_byte)
}

// Whether more input couldn't change `skips_mark`.
spec fn Splitter.can_tell_mark(self) -> Bool {
  (input, size) = (@input(), @input().size - @start)
  is_cut_short = 0 <= @start
    and size < plain.mark_size + Int(@start > 0)
    and (size < 1 or input[@start] == 0xEF)
    and (size < 2 or input[@start + 1] == 0xBB)
    and (size < 3 or input[@start + 2] == 0xBF)
  may_have_one = @start == 0
    or (input.get(@start - 1) is some('\r' | '\n') and @scanner.separator is not 0xEF | 0xBB | 0xBF)
  @is_finished or not (is_cut_short and may_have_one)
}

// A piece never ends inside a CR LF, or where more input could make it longer.
spec fn Splitter.may_start_at(self, at: Int) -> Bool {
  1 <= at <= @input().size
    and not is_inside_cr_lf(@input(), at)
    and (at < @input().size or @is_finished or @input()[at - 1] == '\n')
}

// Whether the scanner's front row is the splitter's front piece.
spec fn Splitter.is_in_step(self) -> Bool {
  if @scanner.is_closed {
    if not @is_finished or @scanner.offset != @input().size { return false }
    if not @scanner.has_row() { return @start == @input().size }
    if @scanner.next_cut() != @scanner.scanned() { return false }
  }

  (text, cut) = (@scanner.text, @scanner.front_cut())
  @line == line_at(@input(), @start)
    and @line == @scanner.first_line + text.count(:line_break, cut)
    and (@text_start() == cut
      or (@text_start() == cut + 1 and text.start < cut and is_inside_cr_lf(@input(), cut)))
    and (cut == text.start or @input().get(cut - 1) == text.byte(cut - 1))
    and @scans_input()
}

spec fn Splitter.mirror(self) -> Mirror {
  Mirror { text: @scanner.text, shift: 0, stray: @first_stray }
}

// Whether the scanner has seen the input's own bytes, apart from the front piece's stray quotes.
spec fn Splitter.scans_input(self) -> Bool {
  cut = @scanner.front_cut()
  @mirror().shows(@input(), cut, @seen())
    and has_copy(@input(), 0, @scanner.text, max(cut, @strays_end), @seen())
    and @strays_end <= @front_row().to
    and if @first_stray is some(at) { @text_start() <= at < @strays_end }
}

// As much of the front piece as has been scanned.
pub spec fn Splitter.front_row(self) -> SourceRow {
  to = if @scanner.has_row() { @scanner.next_cut() - 1 } else { @scanner.offset }
  SourceRow { text: @scanner.text, from: @text_start(), to }
}

spec fn Splitter.starts_comment(self) -> Bool {
  plain.has_comment_byte(@input(), @text_start(), @comment_byte)
}

// A piece that's still `sound` may be a comment that `peek` hasn't looked at yet.
spec fn Splitter.has_true_shape(self) -> Bool {
  is_mid_line = 0 < @start < @input().size and not is_line_break(@input()[@start - 1])
  match @shape {
    :sound => not is_mid_line and @first_stray is none
    :stray_quote(at) => not is_mid_line and not @starts_comment() and @first_stray == at
    :broken(field) => is_mid_line == (field.reason is :continued)
      and (is_mid_line or not @starts_comment())
      and @has_searched()
      and @has_true_reason(field)
    :overlong(limit) => not is_mid_line
      and not @starts_comment()
      and @has_searched()
      and @max_record_bytes == limit
      and @exceeds_limit(@scanner.offset - @text_start())
    :comment => not is_mid_line and @starts_comment() and @has_searched()
  }
}

// Where the search for a line's end began, in a piece that isn't a whole row.
pub spec fn Splitter.search_start(self) -> Int {
  match @shape {
    :broken(field) => field.start
    :comment => @text_start()
    else => @latest_field_start()
  }
}

spec fn Splitter.latest_field_start(self) -> Int {
  @scanner.text.start_of_field(@scanner.text.count(:field_end, @scanner.offset))
}

spec fn Splitter.has_searched(self) -> Bool {
  from = @search_start()
  not @scanner.has_row()
    and 0 <= @text_start() <= from <= @searched_to <= @input().size
    and not @exceeds_limit(@searched_to - 1 - @text_start())
    and (from == @text_start() or @input()[from - 1] == @scanner.separator)
    and every at in from..@searched_to { not is_line_break(@input()[at]) }
}

spec fn Splitter.has_true_reason(self, field: BrokenField) -> Bool {
  offset = @scanner.offset
  is_latest = field.start == @latest_field_start()
  match field.reason {
    :continued => field.start == @start
    :stray_quote(_) => @first_stray is not none
    :text_after_quote(at) => is_latest and @scanner.fault == :trailing_text(at)
    :unclosed_quote(at) => is_latest
      and at == field.start
      and not @exceeds_limit(offset - @text_start())
      and @is_finished
      and @text_start() < offset
      and offset == @input().size
      and @scanner.text.in_quotes(offset)
    :too_long(_) | :comment | :wrong_field_count(_, _) | :blank_line => false
  }
}

// Only a search for a believable row gives up on a piece at its stray quote.
pub spec fn Splitter.gave_up(self) -> Bool {
  @shape is :broken(field) and field.reason is :stray_quote(_)
}

// Whether `peek` has settled that the front piece ends there.
pub spec fn Splitter.ends_at(self, end: Int) -> Bool {
  @has_ending() and @ends_line(@text_end(), end)
}

spec fn Splitter.text_end(self) -> Int {
  if @shape.is_whole_row() { return @front_row().to }
  @searched_to - Int(@exceeds_limit(@searched_to - @text_start()))
}

// Whether a line's text stops at `at`, and its line ending, if it has one, at `end`.
spec fn Splitter.ends_line(self, at: Int, end: Int) -> Bool {
  @stops_text(at) and end == at + ending_size(@input(), at) and @knows_ending(at)
}

// Whether the byte at `at` isn't a CR whose LF could be still to come.
spec fn Splitter.knows_ending(self, at: Int) -> Bool {
  @is_finished or at + 1 < @input().size or @input().get(at) != '\r'
}

spec fn Splitter.stops_text(self, at: Int) -> Bool {
  0 <= @text_start() <= at <= @input().size
    and not @exceeds_limit(at - @text_start())
    and if at == @input().size {
      @is_finished
    } else {
      is_line_break(@input()[at]) or @exceeds_limit(at + 1 - @text_start())
    }
}

pub spec fn Splitter.has_piece(self, piece: Piece) -> Bool {
  @ends_at(piece.position.end)
    and @knows_mark()
    and piece.position.start == @start
    and piece.position.line == @line
    and piece.shape == @shape
    and if @shape is :sound {
      not @starts_comment()
        and piece.field_count == @front_row().field_count()
        and piece.is_blank == (@front_row().from == @front_row().to)
    }
}

// Whether the cursor is in the part that's at the front, or one byte past it. That part isn't empty
// unless the input ends.
pub spec fn Splitter.can_resume(self, cursor: Cursor) -> Bool {
  0 <= @text_start() <= cursor.at <= @input().size
    and not @exceeds_limit(cursor.at - 1 - @text_start())
    and if @text_start() == cursor.at {
      cursor.state is not :after_quote
    } else {
      not is_line_break(@input()[cursor.at - 1]) or cursor.state is :quoted
    }
}

// Whether that's the plain reader's next part, whose text starts at `from`, and the cursor is still
// in the same record.
pub spec fn is_plain_part(
  file: File,
  from: Int,
  before: Cursor,
  found: Part?,
  after: Cursor,
) -> Bool {
  if not 0 <= before.at <= file.bytes.size or not 0 <= after.at <= file.bytes.size { return false }
  end = file.record_end(before.at, before.state)
  goes_on = file.record_end(after.at, after.state) == end
  Part { position, is_last } = found else return goes_on
  position.line == line_at(file.bytes, position.start)
    and position.end == file.part_end(from, end)
    and if is_last { position.end == end } else { goes_on }
}

// Whether `fields` can still give the sound row that was there.
pub spec fn Splitter.has_passed(self, start: Int, end: Int) -> Bool {
  @row.is_sound()
    and @row.text == @scanner.text
    and @scanner.has_popped()
    and @row.from == max(start, @mark_end)
    and @row.to + 1 == @scanner.front_cut()
    and @row.to <= end
    and counts_alike(@row.text, @scanner.popped_cut(), @row.from)
    and has_copy(@input(), 0, @row.text, @row.from, @row.to)
}

spec fn counts_alike(text: Source, a: Int, b: Int) -> Bool {
  text.count(:field_end, a) == text.count(:field_end, b)
    and text.count(:escape, a) == text.count(:escape, b)
    and text.count(:row_end, a) == text.count(:row_end, b)
    and text.count(:line_break, a) == text.count(:line_break, b)
}

// Whether the index's window is the input's own bytes, from the start of a line, and its rows lead
// up to the front piece.
pub spec fn Splitter.follows(self, rows: Index) -> Bool {
  size = rows.source.end()
  rows.is_built()
    and @start == rows.start + rows.size()
    and max(1, @buffer.start) <= rows.start < @input().size
    and not @exceeds_limit(size)
    and has_copy(@input(), -rows.start, rows.source, 0, size)
    and is_line_break(@input()[rows.start - 1])
    and not is_inside_cr_lf(@input(), rows.start)
    and rows.line == line_at(@input(), rows.start)
}

// Whether that's more than the limit, a byte order mark and a CR LF.
pub spec fn Splitter.exceeds_any_piece(self, size: Int) -> Bool {
  @exceeds_limit(size - plain.max_uncounted_size)
}

pub spec fn Splitter.holds_one_piece_at_most(self) -> Bool {
  not @exceeds_any_piece(@input().size - @start)
}

// Each step of `peek` makes this smaller.
spec fn Splitter.steps_left(self) -> Int {
  if @has_ending() { 0 } else { 1 + max(2 * @input().size - @scanner.offset - @seen(), 0) }
}
