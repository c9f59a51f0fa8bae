// A streaming reader for comma-separated text. Give it each chunk with `push`, say `finish` after
// the last, and after either call go through the records that are ready with `next` and `record`.

pub module

import ./src/records
import ./src/splitter { BrokenField, Piece, Splitter }
import ./src/unescape { Unescaper }

pub type Record = records.Record
pub type Row = records.Row
pub type Rejection = records.Rejection
pub type Reason = records.Reason
pub type Position = records.Position

pub type Separator = u8 where it != '"' and it != '\r' and it != '\n'

pub type Positive = Int where it >= 1

// How many fields a row must have. With `like_first`, the first accepted row decides.
pub type Columns = like_first | exactly(Positive) | ragged

pub data Options {
  separator: Separator = ',',
  columns: Columns = :like_first,

  // Bounds the reader's memory. A record's line ending and a byte order mark aren't counted.
  max_record_bytes: Positive? = none,
}

pub type Reader {
  splitter: Splitter,
  unescaper: Unescaper,
  columns: Columns,
  current: Current? = none,
  damage: Damage? = none,
}

data Current { position: Position, verdict: Verdict }

// A record with a broken field, which takes in each line after it until a believable row turns up.
data Damage { position: Position, field: BrokenField }

// Only a row with doubled quotes is copied out of the input.
type Verdict = in_place | unescaped | rejected(Reason)

pub fn Reader.new(options: Options = Options {}) -> Reader {
  Reader {
    splitter: Splitter.new(options.separator, options.max_record_bytes),
    unescaper: Unescaper.new(),
    columns: options.columns,
  }
}

// Adds the next bytes of the input. They're copied, so the caller can reuse the chunk.
pub fn Reader.push(edit self, chunk: [u8]) {
  require not @is_finished()

  oldest_needed = @current?.position.start else @damage?.position.start else @splitter.start
  @splitter.push(chunk, oldest_needed)
}

// Says that the input has ended, so that `next` can give its last records.
pub fn Reader.finish(edit self) { @splitter.finish() }

pub fn Reader.is_finished(self) -> Bool { @splitter.is_finished }

// Moves to the next record. False means that more input is needed, or after `finish`, that there
// are no more records.
pub inline fn Reader.next(edit self) -> Bool {
  if @damage is none
      and @columns is :exactly(count)
      and @splitter.advance_if_simple(count) is some(position) {
    @current = Current { position, verdict: :in_place }
    return true
  }

  @current = @find_record()
  @current is not none
}

// The record that `next` moved to. It panics unless the latest `next` returned true.
pub inline fn Reader.record(self) -> Record {
  Current { position, verdict } = @current else panic("`next` hasn't found a record")
  raw = @splitter.bytes(position.start, position.end)
  match verdict {
    :in_place => :accepted(records.new_row(position, raw, @splitter.fields(position)))
    :unescaped => :accepted(records.new_row(position, raw, @unescaper.fields()))
    :rejected(reason) => :rejected(Rejection { position, raw, reason })
  }
}

fn Reader.find_record(edit self) -> Current? {
  if @damage is not none { return @find_end_of_damage() }

  piece = try @splitter.peek(is_searching: false)
  @splitter.advance(piece.position.end)
  if piece.shape is :broken(field) {
    @damage = Damage { position: piece.position, field }
    return @find_end_of_damage()
  }

  verdict: Verdict = if flaw(piece, @columns) is some(reason) {
    :rejected(reason)
  } else {
    @accept(piece)
  }

  Current { position: piece.position, verdict }
}

// The believable row that ends the damage stays in the splitter, for the next call.
fn Reader.find_end_of_damage(edit self) -> Current? {
  edit damage = @damage else panic("there's no damage to end")
  loop {
    piece = @splitter.peek(is_searching: true) else {
      if @splitter.is_finished { break }
      return none
    }

    if flaw(piece, @columns) is none { break }
    end = @splitter.advance_one_line(piece.position.end)
    if @splitter.is_too_long(end - damage.position.start) {
      field = BrokenField { start: piece.position.start, reason: :continued }
      rest = Damage { position: Position { ..piece.position, end }, field }
      return replace(edit damage, rest).rejection()
    }

    damage.position.end = end
  }

  rejection = damage.rejection()
  @damage = none
  rejection
}

fn Damage.rejection(self) -> Current {
  // If the quote that seemed to close the field is in a later record, this one's is missing.
  reason: Reason = match @field.reason {
    :text_after_quote(at) if at > @position.end => :unclosed_quote(@field.start)
    else => @field.reason
  }

  Current { position: @position, verdict: :rejected(reason) }
}

// Says why a piece isn't a believable row, or returns none if it is one.
fn flaw(piece: Piece, columns: Columns) -> Reason? {
  match piece.shape {
    :broken(field) => return field.reason
    :stray_quote(at) => return :stray_quote(at)
    :sound => {}
  }

  // A blank line is one empty field, which is how a one-column sheet writes an empty cell.
  match columns {
    :ragged => none
    :exactly(expected) if piece.field_count == expected => none
    _ if piece.is_blank => :blank_line
    :exactly(expected) => :wrong_field_count(expected, piece.field_count)
    :like_first => none
  }
}

// Prepares the row that the splitter has just moved past.
fn Reader.accept(edit self, row: Piece) -> Verdict {
  if @columns is :like_first { @columns = :exactly(row.field_count) }
  escapes = @splitter.scanner.row_escapes()
  if escapes.is_empty() { return :in_place }
  @unescaper.load(@splitter.fields(row.position), escapes)
  :unescaped
}
