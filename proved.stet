// The package's main claims, and nothing else. The first two are about callers that read a whole
// input through the public calls. src/proved_words.stet defines their words, and the lemmas are in
// src/proofs/.

part src/proved_callers, src/proved_words
part src/proofs/callers, src/proofs/comments, src/proofs/joins, src/proofs/tables

import ./quotedfields {
  Columns, ListError, NamedReader, NamedRecord, Options, Position, Positive, Reader, Reason, Record,
  Row, Wanted,
}
import ./src/options as settings { max_input_size }
import ./src/plain { File, Progress }
import ./src/plain_names { value_under }

// Takes the steps, pushes what's left of the input, and reads to its end.
pub fn read_in_steps(input: [u8], steps: [Step], options: Options) -> List<Kept> {
  spec file = plain.file_of(input, options)
  spec expected = file.records(0, options.columns, none)

  // The records are the plain reader's, wherever the chunks are cut.
  claim result.size == expected.size and are_first_of(result, expected, input)

  // Every byte comes back in exactly one record, in order and with its true position.
  claim joined(result) == input
  claim every i, record in result {
    record.position.start == joined(result[..i]).size
      and record.raw.size > 0
      and record.position.end == record.position.start + record.raw.size
  }

  // No comment, or piece of one, comes back as a row.
  claim every record in result {
    record.outcome is :rejected(_) or starts_data_line(file, record.position.start)
  }

  // No input crashes or hangs the reader.
  claim never panics
  claim terminates

  var reader = Reader.new(options), kept = List<Kept>(), at: Size = 0
  for step in steps {
    invariant at <= input.size and reader.input() == input[..at] and not reader.is_finished()

    // What's kept and what the reader has yet to give are always the plain reader's records.
    invariant reader.could_read(file) and has_read(reader, kept, file, expected)

    end = min(at + step.chunk_size, input.size)
    push_chunk(edit reader, input[at..end])
    at = end
    read_some(edit reader, edit kept, step.most_records, proof_only(file), proof_only(expected))
  }

  push_chunk(edit reader, input[at..])
  reader.finish()

  // No input has more records than bytes.
  read_some(edit reader, edit kept, input.size, proof_only(file), proof_only(expected))
  proof {
    plain.records_cover(file, 0, options.columns, none)
    no_comment_is_accepted(file, 0, options.columns, none)
    plain.covers_are_short(expected, 0, input.size, expected.size)
    raws_join(kept, expected, input, kept.size)
  }

  kept
}

// Does the same through a `NamedReader`.
pub fn read_by_name(
  input: [u8],
  wanted: [Wanted],
  steps: [Step],
  options: Options,
  is_single_export: Bool = false,
) -> List<NamedKept> fails ListError {
  spec file = plain.file_of(input, options)
  spec names = wanted.map(one => one.spelling())

  // Each data row comes after a header, and its values are under their names in the latest one.
  claim if succeeds { follow_headers(result, names) }

  // A single export has one header at most, so all of its values are under their names in that one.
  claim if succeeds and is_single_export { header_count(result) <= 1 }

  // With sound quoting, whatever the limit, each header and data row is a whole row of the table,
  // and so is never a line inside a value.
  claim if succeeds and is_sound_from(file.unlimited(), 0) { are_table_rows(result, file) }

  // Every byte comes back in exactly one record, in order and with its true position.
  claim if succeeds { are_in_order(result, input) and end_of(result) == input.size }

  // No comment, or piece of one, comes back as a header or a data row.
  claim if succeeds { are_data_lines(result, file) }

  // No input crashes or hangs the reader.
  claim never panics
  claim terminates

  var reader = NamedReader.new(wanted, options, is_single_export)
  var kept = List<NamedKept>(), at: Size = 0
  proof {
    plain.records_cover(file, 0, :ragged, none)
    no_comment_is_accepted(file, 0, :ragged, none)
    if is_sound_from(file.unlimited(), 0) { only_table_rows_are_accepted(file, 0, :ragged) }
  }

  for step in steps {
    invariant at <= input.size
      and reader.inner().input() == input[..at]
      and not reader.is_finished()
    invariant reader.wanted() == names and reader.is_single_export() == is_single_export
    invariant has_read_by_name(reader, kept, file)

    end = min(at + step.chunk_size, input.size)
    push_by_name(edit reader, input[at..end])
    at = end
    read_some_by_name(edit reader, edit kept, wanted.size, step.most_records, proof_only(file))
  }

  push_by_name(edit reader, input[at..])
  reader.finish()

  // No input has more records than bytes.
  read_some_by_name(edit reader, edit kept, wanted.size, input.size, proof_only(file))
  kept
}

// The rest are claimed of the plain reader. They hold for the package too, since `read_in_steps`
// gives just its records.

// Whatever a quoted field holds, it's read as one value, and nothing in it ends a field or the row.
// The row starts at `from`, and the field at `start`.
pub proof fn quoted_field_is_whole(file: File, from: Int, start: Int, value: [u8]) {
  spec end = start + doubled(value).size + 2

  require opens_field(file, from, start, value),
    file.bytes.get(end - 1) == '"',
    not file.is_too_long(end - from)

  claim file.progress(from, end)
    == Progress { ..file.progress(from, start), state: :after_quote, value }
  claim file.stop(from, start) == file.stop(from, end)

  stays_in_quotes(file, from, start, value)
}

// In a file with sound quoting, a limit makes up no row, and costs none that fits it. The accepted
// records are just those of the table's own rows that fit the limit and have the expected width.
pub proof fn limit_only_drops_long_rows(file: File, at: Int, columns: Columns) {
  require is_sound_from(file.unlimited(), at)
  decreases max(file.bytes.size - at, 0)
  claim accepted(file.records(at, columns, none)) == rows_that_fit(file, at, columns)

  if at < 0 or at >= file.bytes.size { return }

  row = file.unlimited().piece(at)
  plain.row_under_limit(file, at)
  if file.piece(at).shape is :broken(_, reason) {
    no_part_is_accepted(file, at, file.text_start(at), row.end, reason)
    limit_only_drops_long_rows(file, row.end, columns)
  } else {
    limit_only_drops_long_rows(file, row.end, row.columns_after(columns))
  }
}

// Putting a comment after a row or another comment changes none of the accepted rows' values,
// whatever the limit. The quoting stays sound, so that holds for any number of comments.
pub proof fn comment_changes_no_row(
  file: File,
  commented: File,
  added: Insertion,
  columns: Columns,
) {
  require is_sound_from(file.unlimited(), 0), is_table_row(file, 0, added.row_start, added.at)
  require adds_comment(file, commented, added)
  claim outcomes(accepted(commented.records(0, columns, none)))
    == outcomes(accepted(file.records(0, columns, none)))
  claim is_sound_from(commented.unlimited(), 0)

  rows_stay(file, commented, added, 0, columns)      // The same rows fit in both tables.
  limit_only_drops_long_rows(file, 0, columns)       // Those are one file's accepted records.
  limit_only_drops_long_rows(commented, 0, columns)  // They're the other's too.
}

// An export with sound quoting gives the same rows after other lines as it does alone, whatever the
// limit. If it starts with a byte order mark, a quote or a comment has to come next.
pub proof fn joining_changes_no_row(export: File, joined: File, join: Int, columns: Columns) {
  require is_sound_from(export.unlimited(), 0), is_joined_at(export, joined, join)
  claim outcomes(accepted(joined.records(join, columns, none)))
    == outcomes(accepted(export.records(0, columns, none)))
  claim is_sound_from(joined.unlimited(), join)

  joined_rows_stay(export, joined, join, 0, columns)  // The same rows fit in both tables.
  limit_only_drops_long_rows(export, 0, columns)      // Those are one file's accepted records.
  limit_only_drops_long_rows(joined, join, columns)   // They're the other's too.
}
