// A streaming reader for comma-separated text. Give it each chunk with `push`, say `finish` after
// the last, and after either call go through the records that are ready with `next` and `record`.
// A `NamedReader` works the same way, and also finds the header and gives columns by name.

pub module

part src/reader_rules, src/proofs/reader

must only panic explicitly

import ./src/cursor { Cursor, State }
import ./src/headers
import ./src/index { Index }
import ./src/named
import ./src/names
import ./src/options as settings { max_input_size }
import ./src/plain { File, line_at, max_uncounted_size }
import ./src/records { Fields }
import ./src/source_rows
import ./src/splitter { BrokenField, Piece, Splitter }
import ./src/syntax
import ./src/unescape { Unescaper }

pub type Record = records.Record
pub type Row = records.Row
pub type Rejection = records.Rejection
pub type Reason = records.Reason
pub type Position = records.Position

pub type Options = settings.Options
pub type Separator = settings.Separator
pub type CommentByte = settings.CommentByte
pub type Columns = settings.Columns
pub type Positive = settings.Positive

pub type NamedReader = named.NamedReader
pub type NamedRecord = named.NamedRecord
pub type NamedRow = named.NamedRow
pub type NamedRejection = named.NamedRejection
pub type NamedReason = named.NamedReason
pub type Wanted = names.Wanted
pub type ListError = names.ListError
pub type MissingHeader = headers.MissingHeader

pub type Reader {
  index: Index,  // Its rows come before the splitter's.
  splitter: Splitter,
  unescaper: Unescaper,
  columns: Columns,
  current: Current = :nothing,
  mode: Mode = :reading,
}
  claim @is_valid()

// Most records are rows that the index describes just as they are.
type Current = indexed | judged(Judged) | nothing

data Judged { position: Position, verdict: Verdict }

// The reader is between records, or partway through a rejection of one of two kinds.
type Mode = reading | searching(Damage) | skipping(Skipped)

// A record with a broken field, which takes in each line after it until a believable row turns up.
data Damage { position: Position, field: BrokenField }

// A comment, or a record that passed the limit with no field broken. The cursor can tell where it
// ends, so none of its lines is tried as a row. `reason` is for its next part.
data Skipped { cursor: Cursor, reason: Reason }

// Only a row with doubled quotes is copied out of the input.
type Verdict = in_place | unescaped | rejected(Reason)

pub fn Reader.new(options: Options = Options {}) -> Reader {
  // An importer needs this to call `push`, and can't use it if it's joined to a spec function.
  claim not result.is_finished()

  claim result.input() == []
  claim every file: File {
    result.could_read(file) == (file == plain.file_of(file.bytes, options))
      and result.remaining(file) == file.records(0, options.columns, none)
  }

  var rows = Index.new(options.separator, options.comment_byte)
  if options.columns is :exactly(count) { rows.expect_width(count) }
  Reader {
    index: rows,
    splitter: Splitter.new(options),
    unescaper: Unescaper.new(),
    columns: options.columns,
  }
}

// Adds the next bytes of the input. They're copied, so the caller can reuse the chunk.
pub inline fn Reader.push(edit self, chunk: [u8]) {
  require not @is_finished()
  claim @input() == (old self).input() + chunk and @shown() == (old self).shown()
  claim every file: File { @remaining(file) == (old self).remaining(file) }

  // It lets go of what it has given, all but about as much as is still pending.
  claim if (old self).is_drained() {
    @held_size() <= 2 * (old self).pending_size() + 2 + chunk.size
  }

  claim never panics except [check_input_size]
  claim terminates

  check_input_size(@pushed_size() + chunk.size)
  proof about_reader(self)

  // Indexing would disturb a record that the caller can still ask for.
  may_index = @current is :nothing and not @index.has_row() and @can_index()
  @splitter.release(@oldest_needed())
  if may_index {
    @splitter.push_and_index(chunk, edit @index)
  } else {
    @splitter.push(chunk)
    proof if @index.has_row() or @current is :indexed {
      splitter.still_follows(old @splitter, @splitter, @index)
    }
  }

  proof plain.lines_of_part(@input(), (old self).input(), 0, (old self).given_size())
}

// This isn't in `push`'s `require`, since a caller that streams could never prove it.
inline fn check_input_size(size: Int) {
  if size > max_input_size { panic("a reader can't be given more than 2^55 bytes") }
}

fn Reader.pushed_size(self) -> Size {
  claim result == @input().size

  @splitter.buffer.end
}

fn Reader.oldest_needed(self) -> Int {
  if @index.has_row() { return @index.start }
  match @current {
    :indexed => @index.start
    :judged(record) => record.position.start
    :nothing => if @mode is :searching(damage) { damage.position.start } else { @splitter.start }
  }
}

// Says that the input has ended, so that `next` can give its last records.
pub fn Reader.finish(edit self) {
  claim @is_finished() and @shown() == (old self).shown()
  claim every file: File { @remaining(file) == (old self).remaining(file) }

  @splitter.finish()
}

pub fn Reader.is_finished(self) -> Bool { @splitter.is_finished }

// The rows after the current record need that many fields.
internal fn Reader.expect_width(edit self, width: Positive) {
  claim @shown() == (old self).shown()
  claim if @shown() is [row] and row.outcome is :accepted(_) {
    every file: File {
      @remaining(file) == file.records(row.end, :exactly(width), none)
    }
  }

  @columns = :exactly(width)
  @index.expect_width(width)
}

// Moves to the next record. False means that more input is needed, or after `finish`, that there
// are no more records.
pub inline fn Reader.next(edit self) -> Bool {
  // It moves to the plain reader's next record, whatever input is still to come.
  claim every file: File {
    if @could_read(file) { (old self).remaining(file) == @shown() + @remaining(file) }
  }

  claim @shown().size == Int(result) and @input() == (old self).input()
  claim if @is_finished() and not result {
    every file: File {
      if @could_read(file) { @remaining(file) == [] }
    }
  }

  // Under a limit, all that can be left pending is some damage and the row that may end it.
  claim if not result {
    @is_drained()
      and if @limit() is some(limit) { @pending_size() <= 2 * (limit + max_uncounted_size) }
  }

  claim never panics
  claim terminates

  if @index.pop_row_if_simple() {
    proof indexed_row_is_next(old self, @index)

    @current = :indexed
    return true
  }

  @next_with_care()
}

// Being `simd` keeps this out of the caller's loop.
simd fn Reader.next_with_care(edit self) -> Bool {
  claim finds(old self, @current, self) and @input() == (old self).input()

  // Looking for a record overwrites what the last one needs.
  @current = :nothing
  @current = @find_current()
  @current is not :nothing
}

fn Reader.find_current(edit self) -> Current {
  proved require @current is :nothing
  claim finds(old self, result, self) and @input() == (old self).input()

  if not @index.has_row() {
    if @splitter.needs_input() { return :nothing }
    if not (@can_index() and @splitter.advance_by_index(edit @index)) {
      return current_of(@find_record())
    }
  }

  @take_indexed_row()
}

fn current_of(found: Judged?) -> Current {
  if found is some(record) { :judged(record) } else { :nothing }
}

// The record that `next` moved to. It panics unless the latest `next` returned true.
pub inline fn Reader.record(self) -> Record {
  claim [as_plain(result)] == @shown()
  claim if result is :accepted(row) { row.values.size >= 1 }
  claim 0 <= result.position().start < result.position().end <= @input().size
    and result.raw() == @input()[result.position().start..result.position().end]

  if @current is :indexed {
    window = @splitter.buffer.bytes_and_spare(@index.start)
    fields = Fields { text: window, spans: @index.row_spans() }
    proof {
      about_popped(@index)
      records.spans_hold_values(@index.row(), window, fields.spans)
    }

    return :accepted(
      records.new_row(
        @index.row_position(),
        @index.row_bytes(window),
        fields,
        proof_only(@index.row().values()),
      )
    )
  }

  :judged(Judged { position, verdict }) = @current else panic("`next` hasn't found a record")
  raw = @splitter.bytes(position.start, position.end)
  match verdict {
    :in_place => {
      fields = @splitter.fields(position)
      proof records.ends_hold_in_place(@splitter.row, fields.text, fields.ends)
      :accepted(records.new_row(position, raw, fields, proof_only(@splitter.row.values())))
    }
    :unescaped => :accepted(records.new_row(position, raw, @unescaper.fields(), @unescaper.values))
    :rejected(reason) => :rejected(Rejection { position, raw, reason })
  }
}

fn Reader.can_index(self) -> Bool { @mode is :reading and @columns is not :like_first }

fn Reader.take_indexed_row(edit self) -> Current {
  proved require @current is :nothing and @index.has_row()
  claim finds(old self, result, self)

  @index.pop_row()
  proof {
    about_popped(@index)
    indexed_row_is_next(old self, @index)
  }

  window = @splitter.buffer.bytes_and_spare(@index.start)
  raw = @index.row_bytes(window)
  piece = Piece {
    position: @index.row_position(),
    shape: :sound,
    field_count: @index.row_spans().size,
    is_blank: raw is ['\r' | '\n', ..],
  }

  if flaw(piece, @columns) is some(reason) {
    return :judged(Judged { position: piece.position, verdict: :rejected(reason) })
  }

  if not @index.row_has_escapes() { return :indexed }
  @unescaper.load_spans(window, @index.row_spans(), raw.size, proof_only(@index.row()))
  :judged(Judged { position: piece.position, verdict: :unescaped })
}

fn Reader.find_record(edit self) -> Judged? {
  proved require @is_drained()
  claim finds(old self, current_of(result), self)

  match @mode {
    :searching(_) => return @find_end_of_damage()
    :skipping(_) => return @find_skipped_part()
    :reading => {}
  }

  if @columns is :exactly(count) and @splitter.advance_if_simple(count) is some(position) {
    proof {
      row = Piece {
        position,
        shape: :sound,
        field_count: count,
        is_blank: @splitter.row.from == @splitter.row.to,
      }

      piece_is_next(old self, row)
    }

    return Judged { position, verdict: :in_place }
  }

  piece = try @splitter.peek(is_searching: false)
  proof piece_is_next(self, piece)

  match piece.shape {
    :sound | :stray_quote(_) => {
      @splitter.advance(piece.position.end)
      verdict: Verdict = if flaw(piece, @columns) is some(reason) {
        :rejected(reason)
      } else {
        @accept(piece)
      }

      Judged { position: piece.position, verdict }
    }
    :broken(field) => {
      @splitter.advance(piece.position.end)
      @mode = :searching(Damage { position: piece.position, field })
      @find_end_of_damage()
    }
    :overlong(limit) => {
      @mode =
        :skipping(Skipped { cursor: @splitter.cursor(:field_start), reason: :too_long(limit) })
      @find_skipped_part()
    }
    :comment => {
      @mode = :skipping(Skipped { cursor: @splitter.cursor(:comment), reason: :comment })
      @find_skipped_part()
    }
  }
}

fn Reader.find_skipped_part(edit self) -> Judged? {
  proved require @is_drained() and @mode is :skipping(_)
  claim finds(old self, current_of(result), self)

  :skipping(skipped) = edit @mode else never
  part = try @splitter.advance_by_part(edit skipped.cursor)
  reason = replace(edit skipped.reason, :continued)
  if part.is_last { @mode = :reading }
  Judged { position: part.position, verdict: :rejected(reason) }
}

// The believable row that ends the damage stays in the splitter, for the next call.
fn Reader.find_end_of_damage(edit self) -> Judged? {
  proved require @is_drained() and @mode is :searching(_)
  claim finds(old self, current_of(result), self)

  loop {
    invariant @mode is :searching(_) and @splitter.start <= @input().size
    invariant every file: File {
      if @could_read(file) { @remaining(file) == (old self).remaining(file) }
    }

    decreases @splitter.buffer.end - @splitter.start

    :searching(damage) = @mode else never
    piece = @splitter.peek(is_searching: true) else {
      if not @splitter.is_finished { return none }
      proof input_ends_damage(self, damage)
      break
    }

    if flaw(piece, @columns) is none {
      proof row_ends_damage(self, damage, piece)
      break
    }

    if @add_line_to_damage(piece) is some(part) { return part }
  }

  :searching(damage) = replace(edit @mode, :reading) else never
  damage.rejection()
}

// If the piece's first line would take the damage over the limit, it starts the next part, and this
// returns the part before it.
fn Reader.add_line_to_damage(edit self, piece: Piece) -> Judged? {
  proved require @is_drained() and @mode is :searching(_)
  proved require @splitter.has_piece(piece) and flaw(piece, @columns) is not none
  claim @mode is :searching(_) and old @splitter.start < @splitter.start
  claim if result is some(part) {
    finds(old self, :judged(part), self)
  } else {
    every file: File {
      if @could_read(file) { @remaining(file) == (old self).remaining(file) }
    }
  }

  :searching(damage) = @mode else never
  end = @splitter.advance_one_line(piece.position.end)
  proof line_is_damage(old self, damage, piece, end)
  if @splitter.is_too_long(end - damage.position.start) {
    @mode = :searching(continuation(Position { ..piece.position, end }))
    return damage.rejection()
  }

  @mode = :searching(Damage { ..damage, position: Position { ..damage.position, end } })
  none
}

fn continuation(position: Position) -> Damage {
  Damage { position, field: BrokenField { start: position.start, reason: :continued } }
}

fn Damage.rejection(self) -> Judged {
  // If the quote that seemed to close the field is in a later record, this one's is missing.
  reason: Reason = match @field.reason {
    :text_after_quote(at) if at > @position.end => :unclosed_quote(@field.start)
    else => @field.reason
  }

  Judged { position: @position, verdict: :rejected(reason) }
}

// Says why a piece isn't a believable row, or returns none if it is one.
fn flaw(piece: Piece, columns: Columns) -> Reason? {
  if piece.shape.reason() is some(reason) { return reason }

  // A blank line is one empty field, which is how a one-column sheet writes an empty cell.
  match columns {
    :ragged => none
    :exactly(expected) if piece.field_count == expected => none
    _ if piece.is_blank => :blank_line
    :exactly(expected) => :wrong_field_count(expected, piece.field_count)
    :like_first => none
  }
}

// Prepares the row that the splitter has just moved past.
fn Reader.accept(edit self, row: Piece) -> Verdict {
  proved require @is_drained() and @mode is :reading and row.field_count >= 1
  proved require @splitter.buffer.start <= row.position.start < row.position.end
    and row.position.end == @splitter.start
  proved require @splitter.has_passed(row.position.start, row.position.end)
  claim @columns
    == if old @columns is :like_first { :exactly(row.field_count) } else { old @columns }
  claim if @splitter.row.has_escapes() {
    result is :unescaped and @unescaper.values == @splitter.row.values()
  } else {
    result is :in_place
  }

  if @columns is :like_first {
    @columns = :exactly(row.field_count)
    @index.expect_width(row.field_count)
  }

  escapes = @splitter.scanner.row_escapes()
  if escapes.is_empty() { return :in_place }
  @unescaper.load(@splitter.fields(row.position), escapes, @splitter.row)
  :unescaped
}
