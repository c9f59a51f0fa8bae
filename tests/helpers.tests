// Ways to read an input, for the tests in this folder.

import quotedfields { Options, Position, Reader, Reason, Record }

// A record that owns its contents, so that tests can keep and compare it.
pub data Kept { position: Position, raw: List<u8>, outcome: Outcome }
pub type Outcome = fields(List<List<u8>>) | rejected(Reason)

pub fn keep(record: Record) -> Kept {
  outcome: Outcome = match record {
    :accepted(row) => :fields(List.filled_by(row.field_count(), index => copy row.field(index)))
    :rejected(rejection) => :rejected(rejection.reason)
  }

  Kept { position: record.position(), raw: record.raw(), outcome }
}

pub fn drain(edit reader: Reader) -> List<Kept> {
  var kept = List<Kept>()
  while reader.next() { kept.push(keep(reader.record())) }
  kept
}

pub fn read_in_chunks(input: [u8], chunk_size: Int, options: Options = Options {}) -> List<Kept> {
  var reader = Reader.new(options), kept = List<Kept>()
  for chunk in input.chunks(chunk_size) {
    reader.push(chunk)
    kept.append(drain(edit reader))
  }

  reader.finish()
  kept + drain(edit reader)
}

// Reads the input in chunks of every size, which all have to give the same records. Each has to
// have the bytes and the line that go with its offsets.
pub fn read_at_every_size(input: [u8], options: Options) -> List<Kept> {
  whole = read_in_chunks(input, input.size + 1, options)
  for size in 1..=input.size { expect read_in_chunks(input, size, options) == whole }
  for record in whole {
    Position { start, end, line } = record.position
    expect record.raw == input[start..end] and line == 1 + line_breaks_in(input[..start])
  }

  whole
}

pub fn line_breaks_in(text: [u8]) -> Int {
  text.replace("\r\n", "\n").count(byte => byte is '\r' | '\n')
}

// A record in brief: its start, its end, and then its fields joined by | or its reason.
pub type Seen = row(Int, Int, Text) | bad(Int, Int, Reason)

pub fn Kept.in_brief(self) -> Seen {
  match @outcome {
    :fields(fields) => :row(@position.start, @position.end, fields.join(['|']).utf8_lossy())
    :rejected(reason) => :bad(@position.start, @position.end, reason)
  }
}

pub fn seen(input: [u8], options: Options = Options {}) -> List<Seen> {
  read_at_every_size(input, options).map(record => record.in_brief())
}

pub const mark = "\u{FEFF}"
pub const hash_comments = Options { comment_byte: '#' }
