// A reader that finds the header, and gives columns by name. A `Reader` divides the input, so
// reading without names pays nothing for this.

must only panic explicitly

import ../quotedfields { Reader }
import ./headers { Headers, MissingHeader, Role }
import ./names { ListError, Wanted, WantedList }
import ./options { Options }
import ./plain { File, max_uncounted_size }
import ./plain_names { is_step, value_under }
import ./records { Position, Reason, Row, Values }

// A record borrows from its reader. A header's fields are its names, as they were written.
pub type NamedRecord = header(Row) | accepted(NamedRow) | rejected(NamedRejection)

pub data NamedRejection { position: Position, raw: [u8], reason: NamedReason }

// `damaged` has any of a `Reader`'s reasons but `comment`. `name` is spelled as in the wanted list.
pub type NamedReason = before_header | duplicate_column(name: List<u8>) | damaged(Reason) | comment

pub NamedReason is Shown {
  fn text(self) -> LogLine {
    match self {
      :before_header => "a row before the header"
      :duplicate_column(name) => "more than one column is named {name.utf8_lossy()}"
      :damaged(reason) => "{reason}"
      :comment => "{Reason.comment}"
    }
  }
}

// A data row. `row` has its position, its bytes and its fields by number.
pub type NamedRow { pub readonly row: Row, headers: read Headers }
  claim @headers.latest is not none

// The latest header's names.
pub spec fn NamedRow.header(self) -> [List<u8>] { @headers.latest else [] }

pub spec fn NamedRow.wanted(self) -> [List<u8>] { @headers.wanted.spellings() }

// The value of the column at that place in the wanted list, whose first is 0. It's none if the
// header lacks that column, or if a ragged row is too short. Nothing is copied.
pub inline fn NamedRow.value_at(self, place: Int) -> [u8]? {
  claim 0 <= place < @wanted().size
    and result == value_under(@wanted()[place], @header(), @row.values)

  numbers = @headers.field_numbers.by_place
  if not 0 <= place < numbers.size { panic("the list of columns has no such place") }

  field = try numbers[place]
  if field < @row.field_count() { @row.field(field) } else { none }
}

// The same, for the wanted column that has this name. It panics if there's none.
pub inline fn NamedRow.value(self, name: [u8]) -> [u8]? {
  from self
  claim result == value_under(name, @header(), @row.values)

  @value_at(
    @headers.wanted.place_of_listed(name) else panic("the list of columns has no such name")
  )
}

pub inline fn NamedRecord.position(self) -> Position {
  match self {
    :header(row) => row.position
    :accepted(named) => named.row.position
    :rejected(rejection) => rejection.position
  }
}

pub inline fn NamedRecord.raw(self) -> [u8] {
  match self {
    :header(row) => row.raw
    :accepted(named) => named.row.raw
    :rejected(rejection) => rejection.raw
  }
}

// Its `push`, `finish`, `is_finished`, `next` and `record` are used just as a `Reader`'s are.
pub type NamedReader {
  reader: Reader,
  headers: Headers,
  role: Role = :before_header,  // Of the latest row that `reader` accepted.
}
  claim @headers.allows(@role)

pub spec fn NamedReader.inner(self) -> Reader { @reader }
pub spec fn NamedReader.wanted(self) -> [List<u8>] { @headers.wanted.spellings() }
pub spec fn NamedReader.is_single_export(self) -> Bool { @headers.is_single_export }
pub spec fn NamedReader.latest_header(self) -> Values? { @headers.latest }

// The names in the record that `next` moved to, if that's a header.
pub spec fn NamedReader.shown_header(self) -> Values? {
  shown = try @reader.shown().first()
  if @role is :header and shown.outcome is :accepted(values) { values } else { none }
}

// If the input is a single export, no row after its header is taken for another. Say so if other
// people write its values, since a row that has just the columns' names would change their order.
pub fn NamedReader.new(
  wanted: [Wanted],
  options: Options = Options {},
  is_single_export: Bool = false,
) -> NamedReader fails ListError {
  claim if succeeds { not result.is_finished() }
  claim if succeeds {
    result.inner().input() == []
      and result.wanted() == wanted.map(one => one.spelling())
      and result.is_single_export() == is_single_export
      and result.latest_header() is none
      and every file: File {
        result.inner().could_read(file) == (file == plain.file_of(file.bytes, options))
          and result.inner().remaining(file) == file.records(0, :ragged, none)
      }
  }

  NamedReader {
    reader: Reader.new(Options { ..options, columns: :ragged }),
    headers: Headers.new(WantedList.new(wanted), options.columns, is_single_export),
  }
}

pub inline fn NamedReader.push(edit self, chunk: [u8]) {
  require not @is_finished()
  claim @reader.input() == (old @reader).input() + chunk
  claim every file: File { @reader.remaining(file) == (old @reader).remaining(file) }
  claim if (old @reader).is_drained() {
    @reader.held_size() <= 2 * (old @reader).pending_size() + 2 + chunk.size
  }

  @reader.push(chunk)
}

pub fn NamedReader.finish(edit self) { @reader.finish() }

pub fn NamedReader.is_finished(self) -> Bool { @reader.is_finished() }

pub inline fn NamedReader.next(edit self) -> Bool {
  claim @latest_header() == (@shown_header() else (old self).latest_header())
  claim if @is_single_export() and (old self).latest_header() is not none {
    @shown_header() is none
  }

  claim @reader.shown().size == Int(result) and @reader.input() == (old @reader).input()
  claim every file: File {
    if @reader.could_read(file) {
      is_step(file, (old @reader).remaining(file), @reader.shown(), @reader.remaining(file))
        and (result or not @is_finished() or @reader.remaining(file) == [])
    }
  }

  claim if not result {
    @reader.is_drained()
      and if @reader.limit() is some(limit) {
        @reader.pending_size() <= 2 * (limit + max_uncounted_size)
      }
  }

  claim never panics
  claim terminates

  if not @reader.next() { return false }
  :accepted(row) = @reader.record() else return true
  @role = @headers.judge(row)
  if @role is :header and @headers.columns is not :ragged {
    width = row.field_count()
    @reader.expect_width(width)
  }

  true
}

pub inline fn NamedReader.record(self) -> NamedRecord {
  claim @reader.shown() is [shown]
    and result.position().start == shown.start
    and result.position().end == shown.end
    and 0 <= shown.start < shown.end <= @reader.input().size
    and result.raw() == @reader.input()[shown.start..shown.end]
    and match result {
      :header(row) => shown.outcome == :accepted(row.values) and @shown_header() == row.values
      :accepted(named) => shown.outcome == :accepted(named.row.values)
        and @shown_header() is none
        and @latest_header() == named.header()
        and named.wanted() == @wanted()
      :rejected(_) => @shown_header() is none
    }

  row = match @reader.record() {
    :accepted(sound) => sound
    :rejected(bad) if bad.reason is :comment => return rejected(bad.position, bad.raw, :comment)
    :rejected(bad) => return rejected(bad.position, bad.raw, :damaged(bad.reason))
  }

  reason: NamedReason = match @role {
    :data_row => return :accepted(NamedRow { row, headers: @headers })
    :header => return :header(row)
    :before_header => :before_header
    :wrong_width(expected) => :damaged(:wrong_field_count(expected, row.field_count()))
    :duplicate(place) => :duplicate_column(@headers.wanted.columns[place].name)
  }

  rejected(row.position, row.raw, reason)
}

inline fn rejected(position: Position, raw: [u8], take reason: NamedReason) -> NamedRecord {
  :rejected(NamedRejection { position, raw, reason })
}

// Says why no header has turned up, or returns none if one has. It goes by the records so far, so
// ask once `next` has returned false after `finish`.
pub fn NamedReader.missing_header(self) -> MissingHeader? { @headers.missing() }
