// The package's main rules, claimed of a caller that reads a whole input through the public calls.

part src/proved_by_name, src/proved_comments, src/proved_joins
part src/proofs/callers, src/proofs/comments, src/proofs/joins, src/proofs/tables

import ./quotedfields {
  Columns, ListError, NamedReader, NamedRecord, Options, Position, Positive, Reader, Reason, Record,
  Row, Wanted,
}
import ./src/options as settings { max_input_size }
import ./src/plain { File, Progress }
import ./src/plain_names { value_under }

// Push that many bytes, and then read at most that many records.
pub data Step { chunk_size: Size, most_records: Size }

// A copy of all that a record says.
pub data Kept { position: Position, raw: List<u8>, outcome: Outcome }
pub type Outcome = fields(List<List<u8>>) | rejected(Reason)

// Takes the steps, pushes what's left of the input, and reads to its end.
pub fn read_in_steps(input: [u8], steps: [Step], options: Options) -> List<Kept> {
  spec file = plain.file_of(input, options)
  spec expected = file.records(0, options.columns, none)

  // The records are the plain reader's, wherever the chunks are cut.
  claim result.size == expected.size and are_first_of(result, expected, input)

  // Every byte comes back in exactly one record, in order and with its true position.
  claim joined(result) == input
  claim every i, record in result {
    record.position.start == joined(result[..i]).size
      and record.raw.size > 0
      and record.position.end == record.position.start + record.raw.size
  }

  // No comment, or piece of one, comes back as a row.
  claim every record in result {
    record.outcome is :rejected(_) or starts_data_line(file, record.position.start)
  }

  // No input crashes or hangs the reader.
  claim never panics
  claim terminates

  var reader = Reader.new(options), kept = List<Kept>(), at: Size = 0
  for step in steps {
    invariant at <= input.size and reader.input() == input[..at] and not reader.is_finished()
    invariant reader.could_read(file) and has_read(reader, kept, file, expected)

    end = min(at + step.chunk_size, input.size)
    push_chunk(edit reader, input[at..end])
    at = end
    read_some(edit reader, edit kept, step.most_records, proof_only(file), proof_only(expected))
  }

  push_chunk(edit reader, input[at..])
  reader.finish()

  // No input has more records than bytes.
  read_some(edit reader, edit kept, input.size, proof_only(file), proof_only(expected))
  proof {
    plain.records_cover(file, 0, options.columns, none)
    no_comment_is_accepted(file, 0, options.columns, none)
    plain.covers_are_short(expected, 0, input.size, expected.size)
    raws_join(kept, expected, input, kept.size)
  }

  kept
}

spec fn are_first_of(kept: [Kept], expected: [plain.Record], input: [u8]) -> Bool {
  kept.size <= expected.size and every i, record in kept { record.is_copy_of(expected[i], input) }
}

spec fn Kept.is_copy_of(self, record: plain.Record, input: [u8]) -> Bool {
  Position { start, end, line } = @position
  start == record.start
    and end == record.end
    and line == record.line
    and 0 <= start < end <= input.size
    and @raw == input[start..end]
    and match @outcome {
      :fields(values) => record.outcome == :accepted(values)
      :rejected(reason) => record.outcome == :rejected(reason)
    }
}

spec fn joined(kept: [Kept]) -> [u8] {
  last = kept.last() else return []
  joined(kept[..kept.size - 1]) + last.raw
}

fn read_some(
  edit reader: Reader,
  edit kept: List<Kept>,
  most: Size,
  file: ProofOnly<File>,
  expected: ProofOnly<List<plain.Record>>,
) {
  proved require reader.could_read(file) and has_read(reader, kept, file, expected)
  claim has_read(reader, kept, file, expected) and reader.input() == (old reader).input()
  claim if reader.is_finished() { kept.size == min((old kept).size + most, expected.size) }
  claim never panics
  claim terminates

  for count in 0..most {
    invariant has_read(reader, kept, file, expected) and reader.input() == (old reader).input()
    invariant kept.size == (old kept).size + count

    if not reader.next() { return }
    record = keep(shown_record(reader))
    kept.push(record)
  }
}

// These two say when a call can't panic, which is far quicker to prove apart from the other rules.
fn push_chunk(edit reader: Reader, chunk: [u8]) {
  proved require not reader.is_finished() and reader.input().size + chunk.size <= max_input_size
  claim never panics

  reader.push(chunk)
}

fn shown_record(reader: Reader) -> Record {
  proved require reader.shown().size == 1
  claim never panics

  reader.record()
}

pub fn keep(record: Record) -> Kept {
  claim result.position == record.position() and result.raw == record.raw()
  claim match record {
    :accepted(row) => result.outcome is :fields(values) and values == row.values
    :rejected(rejection) => result.outcome == :rejected(rejection.reason)
  }

  outcome: Outcome = match record {
    :accepted(row) => :fields(List.filled_by(row.field_count(), index => copy row.field(index)))
    :rejected(rejection) => :rejected(rejection.reason)
  }

  Kept { position: record.position(), raw: record.raw(), outcome }
}

// How a spreadsheet writes a value between its quotes.
spec fn doubled(value: [u8]) -> [u8] {
  last = value.last() else return []
  doubled(value[..value.size - 1]) + if last == '"' { ['"', '"'] } else { [last] }
}

// Whatever a quoted field holds, it's read as one value, and nothing in it ends a field or the row.
// The row starts at `from`, and the field at `start`.
pub proof fn quoted_field_is_whole(file: File, from: Int, start: Int, value: [u8]) {
  spec end = start + doubled(value).size + 2

  require opens_field(file, from, start, value),
    file.bytes.get(end - 1) == '"',
    not file.is_too_long(end - from)

  claim file.progress(from, end)
    == Progress { ..file.progress(from, start), state: :after_quote, value }
  claim file.stop(from, start) == file.stop(from, end)

  stays_in_quotes(file, from, start, value)
}

spec fn opens_field(file: File, from: Int, start: Int, value: [u8]) -> Bool {
  end = start + 1 + doubled(value).size
  0 <= from <= start
    and end <= file.bytes.size
    and file.progress(from, start).state is :field_start
    and file.bytes[start] == '"'
    and file.bytes[start + 1..end] == doubled(value)
}

// In a file with sound quoting, a limit makes up no row, and costs none that fits it. The accepted
// records are just those of the table's own rows that fit the limit and have the expected width.
pub proof fn limit_only_drops_long_rows(file: File, at: Int, columns: Columns) {
  require is_sound_from(file.unlimited(), at)
  decreases max(file.bytes.size - at, 0)
  claim accepted(file.records(at, columns, none)) == rows_that_fit(file, at, columns)

  if at < 0 or at >= file.bytes.size { return }

  row = file.unlimited().piece(at)
  plain.row_under_limit(file, at)
  if file.piece(at).shape is :broken(_, reason) {
    no_part_is_accepted(file, at, file.text_start(at), row.end, reason)
    limit_only_drops_long_rows(file, row.end, columns)
  } else {
    limit_only_drops_long_rows(file, row.end, row.columns_after(columns))
  }
}

spec fn accepted(records: [plain.Record]) -> [plain.Record] {
  records.filter(record => record.outcome is :accepted(_))
}

// Whether a line starts at `at`, and there are only comments and soundly quoted rows from there on.
spec fn is_sound_from(file: File, at: Int) -> Bool {
  decreases max(file.bytes.size - at, 0)

  if at < 0 or at >= file.bytes.size { return true }
  file.piece(at).shape is :sound(_, _) | :broken(_, :comment)
    and is_sound_from(file, file.piece(at).end)
}

// The rows are found with no limit, and only then measured.
spec fn rows_that_fit(file: File, at: Int, columns: Columns) -> [plain.Record] {
  decreases max(file.bytes.size - at, 0)

  if at < 0 or at >= file.bytes.size { return [] }
  (row, from) = (file.unlimited().piece(at), file.text_start(at))
  size = file.unlimited().stop(from, from) - from
  if file.is_too_long(size) { return rows_that_fit(file, row.end, columns) }

  line = plain.line_at(file.bytes, at)
  accepted([plain.Record { start: at, end: row.end, line, outcome: row.outcome(columns) }])
    + rows_that_fit(file, row.end, row.columns_after(columns))
}
