// A streaming reader for comma-separated text. Give it each chunk with `push`, say `finish` after
// the last, and after either call go through the records that are ready with `next` and `record`.

pub module

import ./src/index { Index }
import ./src/options as settings
import ./src/records { Fields }
import ./src/splitter { BrokenField, Piece, Splitter }
import ./src/unescape { Unescaper }

pub type Record = records.Record
pub type Row = records.Row
pub type Rejection = records.Rejection
pub type Reason = records.Reason
pub type Position = records.Position

pub type Options = settings.Options
pub type Separator = settings.Separator
pub type Columns = settings.Columns
pub type Positive = settings.Positive

pub type Reader {
  index: Index,  // Its rows come before the splitter's.
  splitter: Splitter,
  unescaper: Unescaper,
  columns: Columns,
  current: Current = :nothing,
  damage: Damage? = none,
}

// Most records are rows that the index describes just as they are.
type Current = indexed | judged(Judged) | nothing

data Judged { position: Position, verdict: Verdict }

// A record with a broken field, which takes in each line after it until a believable row turns up.
data Damage { position: Position, field: BrokenField }

// Only a row with doubled quotes is copied out of the input.
type Verdict = in_place | unescaped | rejected(Reason)

pub fn Reader.new(options: Options = Options {}) -> Reader {
  var reader = Reader {
    index: Index.new(options.separator),
    splitter: Splitter.new(options.separator, options.max_record_bytes),
    unescaper: Unescaper.new(),
    columns: options.columns,
  }

  if options.columns is :exactly(count) { reader.index.expect_width(count) }
  reader
}

// Adds the next bytes of the input. They're copied, so the caller can reuse the chunk.
pub inline fn Reader.push(edit self, chunk: [u8]) {
  require not @is_finished()

  @splitter.release(@oldest_needed())

  // Indexing would disturb a record that the caller can still ask for.
  if @current is :nothing and not @index.has_row() and @can_index() {
    @splitter.push_and_index(chunk, edit @index)
  } else {
    @splitter.push(chunk)
  }
}

fn Reader.oldest_needed(self) -> Int {
  if @index.has_row() { return @index.start }
  match @current {
    :indexed => @index.start
    :judged(record) => record.position.start
    :nothing => @damage?.position.start else @splitter.start
  }
}

// Says that the input has ended, so that `next` can give its last records.
pub fn Reader.finish(edit self) { @splitter.finish() }

pub fn Reader.is_finished(self) -> Bool { @splitter.is_finished }

// Moves to the next record. False means that more input is needed, or after `finish`, that there
// are no more records.
pub inline fn Reader.next(edit self) -> Bool {
  if @index.pop_row_if_simple() {
    @current = :indexed
    return true
  }

  @next_with_care()
}

// Being `simd` keeps this out of the caller's loop.
simd fn Reader.next_with_care(edit self) -> Bool {
  @current = @find_current()
  @current is not :nothing
}

fn Reader.find_current(edit self) -> Current {
  if not @index.has_row() {
    if @splitter.needs_input() { return :nothing }
    if not (@can_index() and @splitter.advance_by_index(edit @index)) {
      return if @find_record() is some(record) { :judged(record) } else { :nothing }
    }
  }

  @take_indexed_row()
}

// The record that `next` moved to. It panics unless the latest `next` returned true.
pub inline fn Reader.record(self) -> Record {
  if @current is :indexed {
    window = @splitter.buffer.bytes_and_spare(@index.start)
    fields = Fields { text: window, spans: @index.row_spans() }
    return :accepted(
      records.new_row(
        @index.row_position(),
        @index.row_bytes(window),
        fields,
        proof_only(@index.row().values()),
      )
    )
  }

  :judged(Judged { position, verdict }) = @current else panic("`next` hasn't found a record")
  raw = @splitter.bytes(position.start, position.end)
  match verdict {
    :in_place => :accepted(
      records.new_row(position, raw, @splitter.fields(position), proof_only(@splitter.row.values()))
    )
    :unescaped => :accepted(records.new_row(position, raw, @unescaper.fields(), @unescaper.values))
    :rejected(reason) => :rejected(Rejection { position, raw, reason })
  }
}

fn Reader.can_index(self) -> Bool { @damage is none and @columns is not :like_first }

fn Reader.take_indexed_row(edit self) -> Current {
  @index.pop_row()
  window = @splitter.buffer.bytes_and_spare(@index.start)
  raw = @index.row_bytes(window)
  piece = Piece {
    position: @index.row_position(),
    shape: :sound,
    field_count: @index.row_spans().size,
    is_blank: raw is ['\r' | '\n', ..],
  }

  if flaw(piece, @columns) is some(reason) {
    return :judged(Judged { position: piece.position, verdict: :rejected(reason) })
  }

  if not @index.row_has_escapes() { return :indexed }
  @unescaper.load_spans(window, @index.row_spans(), raw.size, proof_only(@index.row()))
  :judged(Judged { position: piece.position, verdict: :unescaped })
}

fn Reader.find_record(edit self) -> Judged? {
  if @damage is not none { return @find_end_of_damage() }
  if @columns is :exactly(count) and @splitter.advance_if_simple(count) is some(position) {
    return Judged { position, verdict: :in_place }
  }

  piece = try @splitter.peek(is_searching: false)
  @splitter.advance(piece.position.end)
  if piece.shape is :broken(field) {
    @damage = Damage { position: piece.position, field }
    return @find_end_of_damage()
  }

  verdict: Verdict = if flaw(piece, @columns) is some(reason) {
    :rejected(reason)
  } else {
    @accept(piece)
  }

  Judged { position: piece.position, verdict }
}

// The believable row that ends the damage stays in the splitter, for the next call.
fn Reader.find_end_of_damage(edit self) -> Judged? {
  edit damage = @damage else panic("there's no damage to end")
  loop {
    piece = @splitter.peek(is_searching: true) else {
      if @splitter.is_finished { break }
      return none
    }

    if flaw(piece, @columns) is none { break }
    end = @splitter.advance_one_line(piece.position.end)
    if @splitter.is_too_long(end - damage.position.start) {
      field = BrokenField { start: piece.position.start, reason: :continued }
      rest = Damage { position: Position { ..piece.position, end }, field }
      return replace(edit damage, rest).rejection()
    }

    damage.position.end = end
  }

  rejection = damage.rejection()
  @damage = none
  rejection
}

fn Damage.rejection(self) -> Judged {
  // If the quote that seemed to close the field is in a later record, this one's is missing.
  reason: Reason = match @field.reason {
    :text_after_quote(at) if at > @position.end => :unclosed_quote(@field.start)
    else => @field.reason
  }

  Judged { position: @position, verdict: :rejected(reason) }
}

// Says why a piece isn't a believable row, or returns none if it is one.
fn flaw(piece: Piece, columns: Columns) -> Reason? {
  match piece.shape {
    :broken(field) => return field.reason
    :stray_quote(at) => return :stray_quote(at)
    :sound => {}
  }

  // A blank line is one empty field, which is how a one-column sheet writes an empty cell.
  match columns {
    :ragged => none
    :exactly(expected) if piece.field_count == expected => none
    _ if piece.is_blank => :blank_line
    :exactly(expected) => :wrong_field_count(expected, piece.field_count)
    :like_first => none
  }
}

// Prepares the row that the splitter has just moved past.
fn Reader.accept(edit self, row: Piece) -> Verdict {
  if @columns is :like_first {
    @columns = :exactly(row.field_count)
    @index.expect_width(row.field_count)
  }

  escapes = @splitter.scanner.row_escapes()
  if escapes.is_empty() { return :in_place }
  @unescaper.load(@splitter.fields(row.position), escapes, @splitter.row)
  :unescaped
}
