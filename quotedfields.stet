// A streaming reader for comma-separated text. Give it each chunk with `push`, say `finish` after
// the last, and after either call go through the records that are ready with `next` and `record`.

pub module

import ./src/records
import ./src/splitter { Splitter }
import ./src/unescape { Unescaper }

pub type Record = records.Record
pub type Row = records.Row
pub type Rejection = records.Rejection
pub type Reason = records.Reason
pub type Position = records.Position

pub type Separator = u8 where it != '"' and it != '\r' and it != '\n'

pub data Options { separator: Separator = ',' }

pub type Reader { splitter: Splitter, unescaper: Unescaper, current: Current? = none }

data Current { position: Position, verdict: Verdict }

// Only a row with doubled quotes is copied out of the input.
type Verdict = in_place | unescaped | rejected(Reason)

pub fn Reader.new(options: Options = Options {}) -> Reader {
  Reader { splitter: Splitter.new(options.separator), unescaper: Unescaper.new() }
}

// Adds the next bytes of the input. They're copied, so the caller can reuse the chunk.
pub fn Reader.push(edit self, chunk: [u8]) {
  require not @is_finished()

  @splitter.push(chunk, @current?.position.start else @splitter.start)
}

// Says that the input has ended, so that `next` can give its last records.
pub fn Reader.finish(edit self) { @splitter.finish() }

pub fn Reader.is_finished(self) -> Bool { @splitter.is_finished }

// Moves to the next record. False means that more input is needed, or after `finish`, that there
// are no more records.
pub fn Reader.next(edit self) -> Bool {
  @current = none
  piece = @splitter.peek() else return false
  @splitter.advance(piece.position.end)
  verdict: Verdict = match piece.shape {
    :sound => @accept(piece.position)
    :stray_quote(at) => :rejected(:stray_quote(at))
    :broken(field) => :rejected(field.reason)
  }

  @current = Current { position: piece.position, verdict }
  true
}

// The record that `next` moved to. It panics unless the latest `next` returned true.
pub fn Reader.record(self) -> Record {
  Current { position, verdict } = @current else panic("`next` hasn't found a record")
  raw = @splitter.bytes(position.start, position.end)
  match verdict {
    :in_place => :accepted(records.new_row(position, raw, @splitter.fields(position)))
    :unescaped => :accepted(records.new_row(position, raw, @unescaper.fields()))
    :rejected(reason) => :rejected(Rejection { position, raw, reason })
  }
}

// Prepares the row that the splitter has just moved past.
fn Reader.accept(edit self, position: Position) -> Verdict {
  escapes = @splitter.scanner.row_escapes()
  if escapes.is_empty() { return :in_place }
  @unescaper.load(@splitter.fields(position), escapes)
  :unescaped
}
