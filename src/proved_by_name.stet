// The main rules of reading by name, claimed of a caller that reads a whole input.

part of proved

pub data NamedKept { position: Position, raw: List<u8>, outcome: NamedOutcome }

pub type NamedOutcome =
  | header(names: List<List<u8>>)
  | row(fields: List<List<u8>>, values: List<List<u8>?>)
  | rejected

// Takes the steps, pushes what's left of the input, and reads to its end.
pub fn read_by_name(
  input: [u8],
  wanted: [Wanted],
  steps: [Step],
  options: Options,
  is_single_export: Bool = false,
) -> List<NamedKept> fails ListError {
  spec file = plain.file_of(input, options)
  spec names = wanted.map(one => one.spelling())

  // Each data row comes after a header, and its values are under their names in the latest one.
  claim if succeeds { follow_headers(result, names) }

  // A single export has one header at most, so all of its values are under their names in that one.
  claim if succeeds and is_single_export { header_count(result) <= 1 }

  // With sound quoting, whatever the limit, each header and data row is a whole row of the table,
  // and so is never a line inside a value.
  claim if succeeds and is_sound_from(file.unlimited(), 0) { are_table_rows(result, file) }

  // Every byte comes back in exactly one record, in order and with its true position.
  claim if succeeds { are_in_order(result, input) and end_of(result) == input.size }

  // No comment, or piece of one, comes back as a header or a data row.
  claim if succeeds { are_data_lines(result, file) }

  // No input crashes or hangs the reader.
  claim never panics
  claim terminates

  var reader = NamedReader.new(wanted, options, is_single_export)
  var kept = List<NamedKept>(), at: Size = 0
  proof {
    plain.records_cover(file, 0, :ragged, none)
    no_comment_is_accepted(file, 0, :ragged, none)
    if is_sound_from(file.unlimited(), 0) { only_table_rows_are_accepted(file, 0, :ragged) }
  }

  for step in steps {
    invariant at <= input.size
      and reader.inner().input() == input[..at]
      and not reader.is_finished()
    invariant reader.wanted() == names and reader.is_single_export() == is_single_export
    invariant has_read_by_name(reader, kept, file)

    end = min(at + step.chunk_size, input.size)
    push_by_name(edit reader, input[at..end])
    at = end
    read_some_by_name(edit reader, edit kept, wanted.size, step.most_records, proof_only(file))
  }

  push_by_name(edit reader, input[at..])
  reader.finish()

  // No input has more records than bytes.
  read_some_by_name(edit reader, edit kept, wanted.size, input.size, proof_only(file))
  kept
}

spec fn follow_headers(kept: [NamedKept], wanted: [List<u8>]) -> Bool {
  last = kept.last() else return true
  earlier = kept[..kept.size - 1]
  follow_headers(earlier, wanted)
    and if last.outcome is :row(fields, values) {
      latest_header(earlier) is some(header) and are_values(values, wanted, header, fields)
    }
}

spec fn are_values(
  values: [List<u8>?],
  wanted: [List<u8>],
  header: [List<u8>],
  fields: [List<u8>],
) -> Bool {
  values.size == wanted.size
    and every place, value in values { value == value_under(wanted[place], header, fields) }
}

spec fn latest_header(kept: [NamedKept]) -> List<List<u8>>? {
  last = try kept.last()
  if last.outcome is :header(names) { names } else { latest_header(kept[..kept.size - 1]) }
}

spec fn header_count(kept: [NamedKept]) -> Int {
  kept.count(record => record.outcome is :header(_))
}

spec fn are_in_order(kept: [NamedKept], input: [u8]) -> Bool {
  last = kept.last() else return true
  (earlier, start, end) = (kept[..kept.size - 1], last.position.start, last.position.end)
  are_in_order(earlier, input)
    and start == end_of(earlier)
    and 0 <= start < end <= input.size
    and last.raw == input[start..end]
}

spec fn end_of(kept: [NamedKept]) -> Int { kept.last()?.position.end else 0 }

spec fn are_table_rows(kept: [NamedKept], file: File) -> Bool {
  opaque
  every record in kept {
    record.outcome is :rejected or is_table_row(file, 0, record.position.start, record.position.end)
  }
}

spec fn are_data_lines(kept: [NamedKept], file: File) -> Bool {
  opaque
  every record in kept {
    record.outcome is :rejected or starts_data_line(file, record.position.start)
  }
}

// Whether a row or a comment from `at` on has that start and end. They're found with no limit.
spec fn is_table_row(file: File, at: Int, start: Int, end: Int) -> Bool {
  opaque

  decreases max(file.bytes.size - at, 0)

  if at < 0 or at >= file.bytes.size { return false }
  next = file.unlimited().piece(at).end
  (start == at and end == next) or is_table_row(file, next, start, end)
}

fn read_some_by_name(
  edit reader: NamedReader,
  edit kept: List<NamedKept>,
  wanted_count: Size,
  most: Size,
  file: ProofOnly<File>,
) {
  proved require has_read_by_name(reader, kept, file) and wanted_count == reader.wanted().size
  claim has_read_by_name(reader, kept, file) and is_same_stream(old reader, reader)
  claim if reader.is_finished() { end_of(kept) >= min(most, file.bytes.size) }
  claim never panics
  claim terminates

  for count in 0..most {
    invariant has_read_by_name(reader, kept, file) and is_same_stream(old reader, reader)
    invariant end_of(kept) >= count

    spec before = reader.inner().remaining(file)
    if not reader.next() { return }
    record = keep_by_name(record_by_name(reader), wanted_count)
    proof {
      (shown, after) = (reader.inner().shown()[0], reader.inner().remaining(file))
      step_covers(file, before, shown, after, end_of(kept))
      step_accepts_no_comment(file, before, shown, after)
      if is_sound_from(file.unlimited(), 0) { step_stays_in_table(file, before, shown, after) }
    }

    kept.push(record)
  }
}

// These two do for a `NamedReader` what `push_chunk` and `shown_record` do for a `Reader`.
fn push_by_name(edit reader: NamedReader, chunk: [u8]) {
  proved require not reader.is_finished()
  proved require reader.inner().input().size + chunk.size <= max_input_size
  claim never panics

  reader.push(chunk)
}

fn record_by_name(reader: NamedReader) -> NamedRecord {
  proved require reader.inner().shown().size == 1
  claim never panics

  reader.record()
}

fn keep_by_name(record: NamedRecord, wanted_count: Size) -> NamedKept {
  proved require if record is :accepted(named) { wanted_count == named.wanted().size }
  claim result.position == record.position() and result.raw == record.raw()
  claim match record {
    :header(row) => result.outcome is :header(names) and names == row.values
    :accepted(named) => result.outcome is :row(fields, values)
      and fields == named.row.values
      and are_values(values, named.wanted(), named.header(), fields)
    :rejected(_) => result.outcome is :rejected
  }

  outcome: NamedOutcome = match record {
    :header(row) => :header(fields_of(row))
    :accepted(named) => {
      values = List.filled_by(wanted_count, place => named.value_at(place).map(value => copy value))
      :row(fields_of(named.row), values)
    }
    :rejected(_) => :rejected
  }

  NamedKept { position: record.position(), raw: record.raw(), outcome }
}

fn fields_of(row: Row) -> List<List<u8>> {
  claim result == row.values

  List.filled_by(row.field_count(), index => copy row.field(index))
}
