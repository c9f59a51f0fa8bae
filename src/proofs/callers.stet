// What `read_in_steps` and `read_by_name` know after each record, and why the next keeps it true.

part of proved

spec fn has_read(reader: Reader, kept: [Kept], file: File, expected: [plain.Record]) -> Bool {
  are_first_of(kept, expected, file.bytes) and reader.remaining(file) == expected[kept.size..]
}

proof fn raws_join(kept: [Kept], expected: [plain.Record], input: [u8], count: Int) {
  require kept.size == expected.size, are_first_of(kept, expected, input)
  require plain.cover(expected, 0, input.size), 0 <= count <= kept.size
  decreases count
  claim joined(kept[..count])
    == input[..if count < kept.size { expected[count].start } else { input.size }]

  if count > 0 { raws_join(kept, expected, input, count - 1) }
}

spec fn has_read_by_name(reader: NamedReader, kept: [NamedKept], file: File) -> Bool {
  reader.inner().could_read(file)
    and reader.latest_header() == latest_header(kept)
    and (not reader.is_single_export()
      or header_count(kept) == Int(latest_header(kept) is not none))
    and follow_headers(kept, reader.wanted())
    and are_in_order(kept, file.bytes)
    and plain.cover(reader.inner().remaining(file), end_of(kept), file.bytes.size)
    and are_data_lines(kept, file)
    and accept_no_comment(reader.inner().remaining(file), file)
    and if is_sound_from(file.unlimited(), 0) {
      are_table_rows(kept, file) and accept_table_rows(reader.inner().remaining(file), file, 0)
    }
}

spec fn is_same_stream(before: NamedReader, after: NamedReader) -> Bool {
  after.inner().input() == before.inner().input()
    and after.wanted() == before.wanted()
    and after.is_single_export() == before.is_single_export()
}

proof fn step_covers(
  file: File,
  before: [plain.Record],
  shown: plain.Record,
  after: [plain.Record],
  start: Int,
) {
  require plain.cover(before, start, file.bytes.size), 0 <= start
  require plain_names.is_step(file, before, [shown], after)
  claim shown.start == start and plain.cover(after, shown.end, file.bytes.size)

  if shown.outcome is :accepted(values) and Positive.of(values.size) is some(width) {
    plain.records_cover(file, shown.end, :exactly(width), none)
  }
}

proof fn step_accepts_no_comment(
  file: File,
  before: [plain.Record],
  shown: plain.Record,
  after: [plain.Record],
) {
  require accept_no_comment(before, file), plain_names.is_step(file, before, [shown], after)
  claim shown.outcome is :rejected(_) or starts_data_line(file, shown.start)
  claim accept_no_comment(after, file)

  if shown.outcome is :accepted(values) and Positive.of(values.size) is some(width) {
    no_comment_is_accepted(file, shown.end, :exactly(width), none)
  }
}

proof fn step_stays_in_table(
  file: File,
  before: [plain.Record],
  shown: plain.Record,
  after: [plain.Record],
) {
  require is_sound_from(file.unlimited(), 0), accept_table_rows(before, file, 0)
  require plain_names.is_step(file, before, [shown], after)
  claim shown.outcome is :rejected(_) or is_table_row(file, 0, shown.start, shown.end)
  claim accept_table_rows(after, file, 0)

  if before != [shown] + after
      and shown.outcome is :accepted(values)
      and Positive.of(values.size) is some(width) {
    table_goes_on(file, 0, shown.start, shown.end, after)
    only_table_rows_are_accepted(file, shown.end, :exactly(width))
  }
}
