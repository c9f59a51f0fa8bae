// When two column names match, and the list of those that a caller wants.

must only panic explicitly

import ./byte_order_mark
import ./plain_names { folded, matches }

const padding = ascii_set(" \t")

// The part of a name that counts, still in its own case.
pub inline fn trimmed(name: [u8]) -> [u8] {
  // A shortcut for most names. No padding is above a space, and a name whose first byte is below a
  // mark's can't start with one.
  if name is [first, .., last] and ' ' < first < byte_order_mark.first_byte and last > ' ' {
    return name
  }

  (byte_order_mark.text_after(name) else name).trim_chars(padding)
}

// Two names match if they have the same key.
pub fn key(name: [u8]) -> List<u8> {
  claim result == folded(name)

  trimmed(name).lower_ascii()
}

// A quick hash of a name's size and its two ends, which ignores case. A collision only costs time.
pub inline fn slot(name: [u8], slot_count: Size) -> Size {
  require slot_count > 0
  claim result < slot_count

  ends: u64 = if name.le32(0) is some(head) and name.le32(name.size - 4) is some(tail) {
    (u64(head) << 32) | u64(tail)
  } else if name.is_empty() {
    0
  } else {
    (u64(name[0]) << 16) | (u64(name[name.size / 2]) << 8) | u64(name[name.size - 1])
  }

  hash = ((ends | 0x2020_2020_2020_2020) ^ (u64(name.size) <<% 27)) *% 0x9E37_79B9_7F4A_7C15
  Int(hash.mul_high(u64(slot_count)))
}

// A column to read, by its name. That's bytes, as fields are, and text can be passed for it.
pub type Wanted = required([u8]) | optional([u8])

pub spec fn Wanted.spelling(self) -> List<u8> {
  match self {
    :required(name) | :optional(name) => name
  }
}

fn Wanted.column(self) -> Column {
  match self {
    :required(name) => Column { name, is_required: true }
    :optional(name) => Column { name, is_required: false }
  }
}

// Why a list of wanted columns is refused. The numbers are places in it, and count from 0.
pub type ListError = no_required_name | empty_name(place: Int) | same_name(first: Int, second: Int)

pub ListError is Shown {
  fn text(self) -> LogLine {
    match self {
      :no_required_name => "the list of columns has no required name"
      :empty_name(place) => "name {place} in the list of columns is empty"
      :same_name(first, second) => "names {first} and {second} in the list of columns match"
    }
  }
}

pub data Column { name: List<u8>, is_required: Bool }

pub type WantedList {
  pub readonly columns: List<Column>,
  pub readonly required_count: Size,
  places: Map<List<u8>, Size>,  // By each name's key.
  guesses: List<Size>,          // By each name's slot. Only one of those that share a slot is here.
} where guesses.size > 0
  claim every name_key, place in @places {
    place < @columns.size and folded(@columns[place].name) == name_key
  }
  claim every place, column in @columns { @places.get(folded(column.name)) == place }
  claim every place in @guesses { place < @columns.size }

const slots_per_name = 64

pub fn WantedList.new(wanted: [Wanted]) -> WantedList fails ListError {
  claim if succeeds { result.spellings() == wanted.map(one => one.spelling()) }

  columns = wanted.map(one => one.column())
  var places = Map<List<u8>, Size>()
  for place, column in columns {
    name_key = key(column.name)
    if name_key.is_empty() { fail :empty_name(place) }
    if places.get(name_key) is some(first) { fail :same_name(first, place) }
    places[name_key] = place
  }

  required_count = columns.count(column => column.is_required)
  if required_count == 0 { fail :no_required_name }

  var guesses: List<Size> = List.filled(slots_per_name * columns.size, 0)
  for place, column in columns { guesses[slot(column.name, guesses.size)] = place }
  WantedList { columns, required_count, places, guesses }
}

pub spec fn WantedList.spellings(self) -> [List<u8>] { @columns.map(column => column.name) }

// Whether that's the one place whose name matches, or is none and no name does.
pub spec fn WantedList.is_place_of(self, name: [u8], found: Int?) -> Bool {
  (if found is some(place) {
    0 <= place < @columns.size and matches(name, @columns[place].name)
  }) and every place, column in @columns { matches(name, column.name) == (found == place) }
}

// Where the list has a name that matches this one.
pub fn WantedList.place_of(self, name: [u8]) -> Size? {
  claim @is_place_of(name, result)

  @places.get(key(name))
}

// The same, and much quicker for a name that's spelled just as in the list.
pub inline fn WantedList.place_of_listed(self, name: [u8]) -> Size? {
  claim @is_place_of(name, result)

  guess = @guesses[slot(name, @guesses.size)]
  if @columns[guess].name == name { guess } else { @place_of(name) }
}
