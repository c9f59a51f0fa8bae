// When two column names match, and the list of those that a caller wants.

must only panic explicitly

const padding = ascii_set(" \t")

// The part of a name that counts, still in its own case.
pub inline fn trimmed(name: [u8]) -> [u8] {
  (name.strip_prefix("\u{FEFF}") else name).trim_chars(padding)
}

// Two names match if they have the same key.
pub fn key(name: [u8]) -> List<u8> { trimmed(name).lower_ascii() }

// A column to read, by its name. That's bytes, as fields are, and text can be passed for it.
pub type Wanted = required([u8]) | optional([u8])

fn Wanted.column(self) -> Column {
  match self {
    :required(name) => Column { name, is_required: true }
    :optional(name) => Column { name, is_required: false }
  }
}

// Why a list of wanted columns is refused. The numbers are places in it, and count from 0.
pub type ListError = no_required_name | empty_name(place: Int) | same_name(first: Int, second: Int)

pub ListError is Shown {
  fn text(self) -> LogLine {
    match self {
      :no_required_name => "the list of columns has no required name"
      :empty_name(place) => "name {place} in the list of columns is empty"
      :same_name(first, second) => "names {first} and {second} in the list of columns match"
    }
  }
}

pub data Column { name: List<u8>, is_required: Bool }

pub type WantedList {
  pub readonly columns: List<Column>,
  pub readonly required_count: Size,
  places: Map<List<u8>, Size>,  // By each name's key.
}

pub fn WantedList.new(wanted: [Wanted]) -> WantedList fails ListError {
  columns = wanted.map(one => one.column())
  var places = Map<List<u8>, Size>()
  for place, column in columns {
    name_key = key(column.name)
    if name_key.is_empty() { fail :empty_name(place) }
    if places.get(name_key) is some(first) { fail :same_name(first, place) }
    places[name_key] = place
  }

  required_count = columns.count(column => column.is_required)
  if required_count == 0 { fail :no_required_name }
  WantedList { columns, required_count, places }
}

// Where the list has a name that matches this one.
pub fn WantedList.place_of(self, name: [u8]) -> Size? { @places.get(key(name)) }
