// Says which rows are headers, and where the latest one has each wanted column.

must only panic explicitly

import ./field_numbers { FieldNumbers }
import ./header_names { HeaderNames }
import ./names { WantedList }
import ./options { Columns }
import ./plain_names { is_field_of }
import ./records { Row, Values }

// What a soundly quoted row turns out to be. `place` is a place in the wanted list.
pub type Role =
  | data_row
  | header
  | before_header
  | wrong_width(expected: Int)
  | duplicate(place: Size)

// Why there's no header: the line of the row that came nearest, and the required names that it
// lacks, in the list's order. If no row has any of them, there's no line. Only the soundly quoted
// rows within the limit are looked at, and no comments.
pub data MissingHeader { line: Int?, names: List<List<u8>> }

pub MissingHeader is Shown {
  fn text(self) -> LogLine {
    lacking = @names.map(name => name.utf8_lossy()).join(", ")
    finding: LogLine = match @line {
      none => "none of the rows that were looked at has any of the columns {lacking}"
      some(line) if @names.is_empty() => "line {line} has every required column, but was rejected"
      some(line) => "line {line} is the nearest to a header, and lacks {lacking}"
    }

    "{finding}; damaged rows, overlong rows and comments weren't looked at"
  }
}

pub type Headers {
  pub readonly wanted: WantedList,
  pub readonly columns: Columns,
  pub readonly is_single_export: Bool,
  header_names: HeaderNames? = none,  // The first header's, which every later one shares.
  nearest: Found? = none,

  // The latest header: where it has the wanted columns, and its names.
  pub readonly field_numbers: FieldNumbers,
  pub readonly latest: ProofOnly<Values?> = proof_only(none),
}
  claim (@latest is none) == (@header_names is none)
  claim @field_numbers.by_place.size == @wanted.columns.size
  claim if @latest is some(header) { are_fields_of(@wanted, header, @field_numbers.by_place) }

spec fn are_fields_of(wanted: WantedList, header: [List<u8>], fields: [Size?]) -> Bool {
  fields.size == wanted.columns.size
    and every place, column in wanted.columns { is_field_of(column.name, header, fields[place]) }
}

pub spec fn Headers.allows(self, role: Role) -> Bool {
  (role is not :data_row or @latest is not none)
    and if role is :duplicate(place) { place < @wanted.columns.size }
}

pub fn Headers.new(take wanted: WantedList, columns: Columns, is_single_export: Bool) -> Headers {
  field_numbers = FieldNumbers.new(wanted.columns.size)
  Headers { wanted, columns, is_single_export, field_numbers }
}

// Takes the input's next accepted row.
pub inline fn Headers.judge(edit self, row: Row) -> Role {
  claim @allows(result) and @latest == if result is :header { row.values } else { old @latest }
  claim if @is_single_export and old @latest is not none { result is :data_row }

  known = @header_names else return @try_as_first(row)
  if @is_single_export or not known.are_those_of(row) { return :data_row }

  @adopt(row, find_wanted(@wanted, row))
  :header
}

fn Headers.try_as_first(edit self, row: Row) -> Role {
  claim @allows(result) and @latest == if result is :header { row.values } else { old @latest }

  found = find_wanted(@wanted, row)
  if found.required_count > (@nearest?.required_count else 0) { @nearest = found }
  if found.required_count < @wanted.required_count { return :before_header }
  if @columns is :exactly(width) and row.field_count() != width { return :wrong_width(width) }
  if found.first_repeated is some(place) { return :duplicate(place) }

  @adopt(row, found)
  :header
}

// Makes the row the latest header.
inline fn Headers.adopt(edit self, header: Row, found: Found) {
  proved require found.is_of(@wanted, header.values)
  claim @latest == header.values

  if @header_names is none { @header_names = HeaderNames.new(header) }
  @field_numbers.replace(found.field_of_place)
  @latest = proof_only(header.values)
}

pub fn Headers.missing(self) -> MissingHeader? {
  if @header_names is not none { return none }

  var lacking = List<List<u8>>()
  for place, column in @wanted.columns {
    is_present = @nearest is some(found) and found.field_of_place.has(place)
    if column.is_required and not is_present { lacking.push(column.name) }
  }

  MissingHeader { line: @nearest?.line, names: lacking }
}

// The wanted names that a row has. It only lists those, so a short row is quick however long the
// wanted list is.
data Found {
  line: Int,
  field_of_place: Map<Size, Size> = Map(),  // The first field that has the name at that place.
  required_count: Int = 0,
  first_repeated: Size? = none,  // The first in the list, and not in the row.
}

spec fn Found.is_of(self, wanted: WantedList, row: [List<u8>]) -> Bool {
  (every place, _ in @field_of_place { place < wanted.columns.size })
    and every place, column in wanted.columns {
      is_field_of(column.name, row, @field_of_place.get(place))
    }
}

fn find_wanted(wanted: WantedList, row: Row) -> Found {
  claim result.is_of(wanted, row.values)

  var found = Found { line: row.position.line }
  for field in 0..row.field_count() {
    // It's right about the fields so far.
    invariant found.is_of(wanted, row.values[..field]) and 0 <= found.required_count <= field

    place = wanted.place_of(row.field(field)) else continue
    if found.field_of_place.has(place) {
      found.first_repeated = min(place, found.first_repeated else place)
    } else {
      found.field_of_place[place] = field
      found.required_count += Int(wanted.columns[place].is_required)
    }
  }

  found
}
