// Says which rows are headers, and where the latest one has each wanted column.

must only panic explicitly

import ./header_names { HeaderNames }
import ./names { WantedList }
import ./options { Columns }
import ./records { Row }

// What a soundly quoted row turns out to be. `place` is a place in the wanted list.
pub type Role =
  | data_row
  | header
  | before_header
  | wrong_width(expected: Int)
  | duplicate(place: Size)

// Why there's no header: the line of the row that came nearest, and the required names that it
// lacks, in the list's order. If no row has any of them, there's no line.
pub data MissingHeader { line: Int?, names: List<List<u8>> }

pub MissingHeader is Shown {
  fn text(self) -> LogLine {
    lacking = @names.map(name => name.utf8_lossy()).join(", ")
    line = @line else return "no row has any of the columns {lacking}"
    if @names.is_empty() {
      return "line {line} has every required column, but was rejected"
    }

    "line {line} is the nearest to a header, and lacks {lacking}"
  }
}

pub type Headers {
  pub readonly wanted: WantedList,
  pub readonly columns: Columns,
  header_names: HeaderNames? = none,  // The first header's, which every later one shares.
  nearest: Found? = none,

  // The number of each wanted column's field, if the latest header has it.
  pub readonly fields: List<Size?> = [],
}

pub fn Headers.new(take wanted: WantedList, columns: Columns) -> Headers {
  Headers { wanted, columns }
}

// Takes the input's next accepted row.
pub inline fn Headers.judge(edit self, row: Row) -> Role {
  known = @header_names else return @try_as_first(row)
  if not known.are_those_of(row) { return :data_row }

  @follow(find_wanted(@wanted, row))
  :header
}

fn Headers.try_as_first(edit self, row: Row) -> Role {
  found = find_wanted(@wanted, row)
  if found.required_count > (@nearest?.required_count else 0) { @nearest = found }
  if found.required_count < @wanted.required_count { return :before_header }
  if @columns is :exactly(width) and row.field_count() != width { return :wrong_width(width) }
  if found.first_repeated is some(place) { return :duplicate(place) }

  @header_names = HeaderNames.new(row)
  @follow(found)
  :header
}

fn Headers.follow(edit self, header: Found) {
  @fields = List.filled_by(@wanted.columns.size, place => header.fields.get(place))
}

pub fn Headers.missing(self) -> MissingHeader? {
  if @header_names is not none { return none }

  var lacking = List<List<u8>>()
  for place, column in @wanted.columns {
    is_present = @nearest is some(found) and found.fields.has(place)
    if column.is_required and not is_present { lacking.push(column.name) }
  }

  MissingHeader { line: @nearest?.line, names: lacking }
}

// The wanted names that a row has. It only lists those, so a short row is quick however long the
// wanted list is.
data Found {
  line: Int,
  fields: Map<Size, Size> = Map(),  // From a place in the list to its first field in the row.
  required_count: Int = 0,
  first_repeated: Size? = none,  // The first in the list, and not in the row.
}

fn find_wanted(wanted: WantedList, row: Row) -> Found {
  var found = Found { line: row.position.line }
  for field in 0..row.field_count() {
    place = wanted.place_of(row.field(field)) else continue
    if found.fields.has(place) {
      found.first_repeated = min(place, found.first_repeated else place)
    } else {
      found.fields[place] = field
      found.required_count += Int(wanted.columns[place].is_required)
    }
  }

  found
}
