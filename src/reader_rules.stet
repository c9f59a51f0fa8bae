// What holds of a reader between its calls, and the words that its claims use. None of it is built.

part of quotedfields

// All that has been pushed.
internal spec fn Reader.input(self) -> [u8] { @splitter.input() }

// Whether that could be the whole input: it has this reader's separator, limit and comment byte, it
// starts with what has been pushed, and after `finish` it has no more.
internal spec fn Reader.could_read(self, file: File) -> Bool { @splitter.could_read(file) }

// The plain reader's records of that file, from where this reader has got to.
internal spec fn Reader.remaining(self, file: File) -> [plain.Record] {
  if @mode is :skipping(Skipped { cursor, reason }) and 0 <= cursor.at <= file.bytes.size {
    return @records_if_skipping(file, cursor.at, cursor.state, reason)
  }

  file.records(@next_line_start(), @columns, plain_damage(@damage()))
}

// The same, if the front record is skipped and is in that state at `at`.
spec fn Reader.records_if_skipping(
  self,
  file: File,
  at: Int,
  state: State,
  reason: Reason,
) -> [plain.Record] {
  require 0 <= at <= file.bytes.size

  end = file.record_end(at, state)
  file.parts(@splitter.start, @splitter.text_start(), end, reason)
    + file.records(end, @columns, none)
}

// The record that `next` moved to, or no record.
internal spec fn Reader.shown(self) -> [plain.Record] { @records_of(@current) }

spec fn Reader.records_of(self, current: Current) -> [plain.Record] {
  match current {
    :nothing => []
    :judged(Judged { position, verdict }) => [
      plain_record(position, match verdict {
        :in_place => :accepted(@splitter.row.values())
        :unescaped => :accepted(@unescaper.values)
        :rejected(reason) => :rejected(reason)
      }),
    ]
    :indexed => [indexed_record(@index, :accepted(@index.row().values()))]
  }
}

spec fn indexed_record(rows: Index, outcome: plain.Outcome) -> plain.Record {
  from = rows.row().from
  line = rows.line + rows.source.count(:line_break, from)
  plain.Record { start: rows.start + from, end: rows.start + rows.cursor(), line, outcome }
}

spec fn plain_record(position: Position, outcome: plain.Outcome) -> plain.Record {
  plain.Record { start: position.start, end: position.end, line: position.line, outcome }
}

internal spec fn as_plain(record: Record) -> plain.Record {
  match record {
    :accepted(row) => plain_record(row.position, :accepted(row.values))
    :rejected(rejection) => plain_record(rejection.position, :rejected(rejection.reason))
  }
}

spec fn Reader.damage(self) -> Damage? {
  if @mode is :searching(damage) { damage } else { none }
}

spec fn plain_damage(damage: Damage?) -> plain.Damage? {
  Damage { position, field } = try damage
  plain.Damage {
    start: position.start,
    field_start: try Size.of(field.start),
    reason: field.reason,
  }
}

spec fn Reader.next_line_start(self) -> Int {
  if @index.has_row() { @index.start + @index.cursor() } else { @splitter.start }
}

// How much of the input is in the records that have been given.
internal spec fn Reader.given_size(self) -> Int {
  @damage()?.position.start else @next_line_start()
}

internal spec fn Reader.pending_size(self) -> Int { @input().size - @given_size() }

// How much of the input is still kept.
internal spec fn Reader.held_size(self) -> Int { @input().size - @splitter.buffer.start }

internal spec fn Reader.limit(self) -> Int? { @splitter.max_record_bytes }

spec fn Reader.is_valid(self) -> Bool {
  @splitter.is_valid()
    and @index.is_valid()
    and @index.separator == @splitter.scanner.separator
    and @index.comment_byte == @splitter.comment_byte
    and (if @columns is :exactly(count) { @index.width == count } else { @index.width is none })
    and (not @index.has_row() or (@splitter.follows(@index) and @can_index()))
    and match @mode {
      :reading => not @splitter.gave_up()
      :searching(damage) => @holds_damage(damage)
      :skipping(skipped) => not @splitter.gave_up() and @splitter.can_resume(skipped.cursor)
    }
    and @can_show(@current)
}

spec fn Reader.holds_damage(self, damage: Damage) -> Bool {
  Damage { position, field } = damage
  @splitter.buffer.start <= position.start < position.end
    and position.end == @splitter.start
    and position.line == line_at(@input(), position.start)
    and 0 <= field.start <= max_input_size
    and not @splitter.exceeds_any_piece(position.end - position.start)
}

spec fn Reader.can_show(self, current: Current) -> Bool {
  match current {
    :nothing => true
    :indexed => @splitter.follows(@index)
      and @index.has_popped()
      and not @index.row().has_escapes()
      and @mode is :reading
    :judged(Judged { position, verdict }) => @splitter.buffer.start <= position.start < position.end
      and position.end == @given_size()
      and (not @index.has_row() or @index.start <= position.start)
      and (verdict is :rejected(_) or @mode is :reading)
      and (verdict is not :unescaped or @unescaper.values.size >= 1)
      and (verdict is not :in_place
        or (@splitter.has_passed(position.start, position.end) and not @splitter.row.has_escapes()))
  }
}

// Whether `found` is all that the plain reader finds between two states of a reader.
spec fn finds(before: Reader, found: Current, after: Reader) -> Bool {
  after.can_show(found)
    and (found is not :nothing or after.is_out_of_records())
    and every file: File {
      if before.could_read(file) {
        before.remaining(file) == after.records_of(found) + after.remaining(file)
      }
    }
}

spec fn Reader.is_out_of_records(self) -> Bool {
  not @index.has_row()
    and @splitter.holds_one_piece_at_most()
    and (not @splitter.is_finished or (@damage() is none and @splitter.start == @input().size))
}

// Whether no record is shown, and none is waiting in the index.
internal spec fn Reader.is_drained(self) -> Bool { @current is :nothing and not @index.has_row() }
