// Ways to read an input and check its records, for the tests in this folder.

import quotedfields { Options, Position, Reader, Reason, Record }
import random { Rng }
import ./plain

pub const mark = "\u{FEFF}"
pub const hash_comments = Options { comment_byte: '#' }

// A record that owns its contents, so that tests can keep and compare it.
pub data Kept { position: Position, raw: List<u8>, outcome: Outcome }
pub type Outcome = fields(List<List<u8>>) | rejected(Reason)

pub fn keep(record: Record) -> Kept {
  outcome: Outcome = match record {
    :accepted(row) => :fields(List.filled_by(row.field_count(), index => copy row.field(index)))
    :rejected(rejection) => :rejected(rejection.reason)
  }

  Kept { position: record.position(), raw: record.raw(), outcome }
}

pub fn drain(edit reader: Reader) -> List<Kept> {
  var kept = List<Kept>()
  while reader.next() { kept.push(keep(reader.record())) }
  kept
}

pub fn read_in_chunks(input: [u8], chunk_size: Int, options: Options = Options {}) -> List<Kept> {
  var reader = Reader.new(options), kept = List<Kept>()
  for chunk in input.chunks(chunk_size) {
    reader.push(chunk)
    kept.append(drain(edit reader))
  }

  reader.finish()
  kept + drain(edit reader)
}

// Cuts the input at random, with some empty chunks, and doesn't always read between pushes.
pub fn read_cut_at_random(
  edit rng: Rng,
  input: [u8],
  options: Options,
  longest: Int = 200,
) -> List<Kept> {
  var reader = Reader.new(options), kept = List<Kept>(), at = 0
  while at < input.size {
    chunk = input[at..].first_items(rng.below(if rng.chance(0.5) { 4 } else { longest }))
    reader.push(chunk)
    at += chunk.size
    if rng.chance(0.8) { kept.append(drain(edit reader)) }
  }

  reader.finish()
  kept + drain(edit reader)
}

// Reads the input in chunks of every size, which all have to give the same records. Each has to
// have the bytes and the line that go with its offsets.
pub fn read_at_every_size(input: [u8], options: Options) -> List<Kept> {
  whole = read_in_chunks(input, input.size + 1, options)
  for size in 1..=input.size { expect read_in_chunks(input, size, options) == whole }
  for record in whole {
    Position { start, end, line } = record.position
    expect record.raw == input[start..end] and line == 1 + line_breaks_in(input[..start])
  }

  whole
}

pub fn line_breaks_in(text: [u8]) -> Int {
  text.replace("\r\n", "\n").count(byte => byte is '\r' | '\n')
}

// A record in brief: its start, its end, and then its fields joined by | or its reason.
pub type Seen = row(Int, Int, Text) | bad(Int, Int, Reason)

pub fn Kept.in_brief(self) -> Seen {
  match @outcome {
    :fields(fields) => :row(@position.start, @position.end, fields.join(['|']).utf8_lossy())
    :rejected(reason) => :bad(@position.start, @position.end, reason)
  }
}

pub fn seen(input: [u8], options: Options = Options {}) -> List<Seen> {
  read_at_every_size(input, options).map(record => record.in_brief())
}

pub fn expect_plain_records(input: [u8], options: Options, chunk_sizes: [Int]) {
  expected = plain.read_all(input, options)
  for size in chunk_sizes {
    records = read_in_chunks(input, size, options)
    expect_every_byte_once(input, records)
    expect records == expected
    if options.max_record_bytes is some(limit) {
      // The limit doesn't count a byte order mark or a CR LF.
      expect records.all(record => record.raw.size - mark.size - 2 <= limit)
    }
  }
}

fn expect_every_byte_once(input: [u8], records: [Kept]) {
  var covered = 0
  for record in records {
    expect record.position.start == covered and record.position.end > covered
    expect record.raw == input[covered..record.position.end]
    covered = record.position.end
  }

  expect covered == input.size
}
