// The steps of the two callers in proved.stet, and the copies of records that they return.

part of proved

// Push that many bytes, and then read at most that many records.
pub data Step { chunk_size: Size, most_records: Size }

// A copy of all that a record says.
pub data Kept { position: Position, raw: List<u8>, outcome: Outcome }
pub type Outcome = fields(List<List<u8>>) | rejected(Reason)

pub data NamedKept { position: Position, raw: List<u8>, outcome: NamedOutcome }

pub type NamedOutcome =
  | header(names: List<List<u8>>)
  | row(fields: List<List<u8>>, values: List<List<u8>?>)
  | rejected

fn read_some(
  edit reader: Reader,
  edit kept: List<Kept>,
  most: Size,
  file: ProofOnly<File>,
  expected: ProofOnly<List<plain.Record>>,
) {
  proved require reader.could_read(file) and has_read(reader, kept, file, expected)
  claim has_read(reader, kept, file, expected) and reader.input() == (old reader).input()
  claim if reader.is_finished() { kept.size == min((old kept).size + most, expected.size) }
  claim never panics
  claim terminates

  for count in 0..most {
    invariant has_read(reader, kept, file, expected) and reader.input() == (old reader).input()
    invariant kept.size == (old kept).size + count

    if not reader.next() { return }
    record = keep(shown_record(reader))
    kept.push(record)
  }
}

pub fn keep(record: Record) -> Kept {
  claim result.position == record.position() and result.raw == record.raw()
  claim match record {
    :accepted(row) => result.outcome is :fields(values) and values == row.values
    :rejected(rejection) => result.outcome == :rejected(rejection.reason)
  }

  outcome: Outcome = match record {
    :accepted(row) => :fields(List.filled_by(row.field_count(), index => copy row.field(index)))
    :rejected(rejection) => :rejected(rejection.reason)
  }

  Kept { position: record.position(), raw: record.raw(), outcome }
}

// These two say when a call can't panic, which is far quicker to prove apart from the other rules.
fn push_chunk(edit reader: Reader, chunk: [u8]) {
  proved require not reader.is_finished() and reader.input().size + chunk.size <= max_input_size
  claim never panics

  reader.push(chunk)
}

fn shown_record(reader: Reader) -> Record {
  proved require reader.shown().size == 1
  claim never panics

  reader.record()
}

fn read_some_by_name(
  edit reader: NamedReader,
  edit kept: List<NamedKept>,
  wanted_count: Size,
  most: Size,
  file: ProofOnly<File>,
) {
  proved require has_read_by_name(reader, kept, file) and wanted_count == reader.wanted().size
  claim has_read_by_name(reader, kept, file) and is_same_stream(old reader, reader)
  claim if reader.is_finished() { end_of(kept) >= min(most, file.bytes.size) }
  claim never panics
  claim terminates

  for count in 0..most {
    invariant has_read_by_name(reader, kept, file) and is_same_stream(old reader, reader)
    invariant end_of(kept) >= count

    spec before = reader.inner().remaining(file)
    if not reader.next() { return }
    record = keep_by_name(record_by_name(reader), wanted_count)
    proof {
      (shown, after) = (reader.inner().shown()[0], reader.inner().remaining(file))
      step_covers(file, before, shown, after, end_of(kept))
      step_accepts_no_comment(file, before, shown, after)
      if is_sound_from(file.unlimited(), 0) { step_stays_in_table(file, before, shown, after) }
    }

    kept.push(record)
  }
}

fn keep_by_name(record: NamedRecord, wanted_count: Size) -> NamedKept {
  proved require if record is :accepted(named) { wanted_count == named.wanted().size }
  claim result.position == record.position() and result.raw == record.raw()
  claim match record {
    :header(row) => result.outcome is :header(names) and names == row.values
    :accepted(named) => result.outcome is :row(fields, values)
      and fields == named.row.values
      and are_values(values, named.wanted(), named.header(), fields)
    :rejected(_) => result.outcome is :rejected
  }

  outcome: NamedOutcome = match record {
    :header(row) => :header(fields_of(row))
    :accepted(named) => {
      values = List.filled_by(wanted_count, place => named.value_at(place).map(value => copy value))
      :row(fields_of(named.row), values)
    }
    :rejected(_) => :rejected
  }

  NamedKept { position: record.position(), raw: record.raw(), outcome }
}

fn fields_of(row: Row) -> List<List<u8>> {
  claim result == row.values

  List.filled_by(row.field_count(), index => copy row.field(index))
}

// These two do for a `NamedReader` what `push_chunk` and `shown_record` do for a `Reader`.
fn push_by_name(edit reader: NamedReader, chunk: [u8]) {
  proved require not reader.is_finished()
  proved require reader.inner().input().size + chunk.size <= max_input_size
  claim never panics

  reader.push(chunk)
}

fn record_by_name(reader: NamedReader) -> NamedRecord {
  proved require reader.inner().shown().size == 1
  claim never panics

  reader.record()
}
