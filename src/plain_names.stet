// The words that the claims on reading by name use. None of it is built.

import ./options { Positive }
import ./plain { File }

const padding = ascii_set(" \t")

// A name with no leading byte order mark, then no spaces or tabs at either end, in lower case.
pub spec fn folded(name: [u8]) -> [u8] {
  opaque
  (if plain.has_mark(name, 0) { name[plain.mark_size..] } else { name }).trim_chars(padding)
    .lower_ascii()
}

pub spec fn matches(name: [u8], other: [u8]) -> Bool { folded(name) == folded(other) }

// Whether `field` is the header's first that has the name, or is none and no field has it.
pub spec fn is_field_of(name: [u8], header: [List<u8>], field: Int?) -> Bool {
  end = field else header.size
  (field is none or (0 <= end < header.size and matches(header[end], name)))
    and every other in 0..end { not matches(header[other], name) }
}

// The row's field under that name, unless the header lacks the name or the row is too short.
pub spec fn value_under(name: [u8], header: [List<u8>], row: [List<u8>]) -> List<u8>? {
  opaque
  row.get(try header.find_where(other => matches(other, name)))
}

// Whether `shown` is the first of the plain reader's records, and `after` is those that follow it.
// A row may change the width that they need.
pub spec fn is_step(
  file: File,
  before: [plain.Record],
  shown: [plain.Record],
  after: [plain.Record],
) -> Bool {
  before == shown + after
    or (shown is [row]
      and before.first() == row
      and row.outcome is :accepted(values)
      and Positive.of(values.size) is some(width)
      and after == file.records(row.end, :exactly(width), none))
}
