import quotedfields { Options, Position, Reader, Reason, Record }

// A record that owns its contents, so that tests can keep and compare it.
pub data Kept { position: Position, raw: List<u8>, outcome: Outcome }
pub type Outcome = fields(List<List<u8>>) | rejected(Reason)

pub fn keep(record: Record) -> Kept {
  outcome: Outcome = match record {
    :accepted(row) => :fields(List.filled_by(row.field_count(), index => copy row.field(index)))
    :rejected(rejection) => :rejected(rejection.reason)
  }

  Kept { position: record.position(), raw: record.raw(), outcome }
}

pub fn drain(edit reader: Reader) -> List<Kept> {
  var kept = List<Kept>()
  while reader.next() { kept.push(keep(reader.record())) }
  kept
}

pub fn read_in_chunks(input: [u8], chunk_size: Int, options: Options = Options {}) -> List<Kept> {
  var reader = Reader.new(options), kept = List<Kept>()
  for chunk in input.chunks(chunk_size) {
    reader.push(chunk)
    kept.append(drain(edit reader))
  }

  reader.finish()
  kept + drain(edit reader)
}
