import quotedfields { Options, Position, Reader, Reason }

// A record that owns its contents, so that tests can keep and compare it.
pub data Kept { position: Position, raw: List<u8>, outcome: Outcome }
pub type Outcome = fields(List<List<u8>>) | rejected(Reason)

pub fn drain(edit reader: Reader) -> List<Kept> {
  var kept = List<Kept>()
  while reader.next() {
    record = reader.record()
    outcome: Outcome = match record {
      :accepted(row) => :fields(List.filled_by(row.field_count(), index => copy row.field(index)))
      :rejected(rejection) => :rejected(rejection.reason)
    }

    kept.push(Kept { position: record.position(), raw: record.raw(), outcome })
  }

  kept
}

pub fn read_in_chunks(input: [u8], chunk_size: Int, options: Options = Options {}) -> List<Kept> {
  var reader = Reader.new(options), kept = List<Kept>()
  for chunk in input.chunks(chunk_size) {
    reader.push(chunk)
    kept.append(drain(edit reader))
  }

  reader.finish()
  kept + drain(edit reader)
}
