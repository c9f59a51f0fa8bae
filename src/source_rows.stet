// What a sound row of a `Source` holds. The index and the scanner both describe their rows this
// way. None of it is built.

part proofs/source_rows

import ./syntax { Kind, Source }

// The row from `from` up to its line break at `to`.
pub spec data SourceRow { text: Source, from: Int, to: Int }

pub spec fn SourceRow.is_sound(self) -> Bool {
  @text.starts_row(@from)
    and @from <= @to < @text.end()
    and @text.has(:row_end, @to)
    and @text.count(:row_end, @to) == @text.count(:row_end, @from)
    and @text.is_sound_to(@to)
}

pub spec fn SourceRow.first_field(self) -> Int { @text.count(:field_end, @from) }

pub spec fn SourceRow.field_count(self) -> Int { @text.count(:field_end, @to) - @first_field() + 1 }

pub spec fn SourceRow.field_start(self, i: Int) -> Int { @text.start_of_field(@first_field() + i) }

pub spec fn SourceRow.field_end(self, i: Int) -> Int { @text.end_of_field(@first_field() + i) }

// A value is what's inside a field's quotes, if it has any.
pub spec fn SourceRow.is_quoted(self, i: Int) -> Bool { @text.byte(@field_end(i) - 1) == '"' }

pub spec fn SourceRow.value_start(self, i: Int) -> Int { @field_start(i) + Int(@is_quoted(i)) }

pub spec fn SourceRow.value_end(self, i: Int) -> Int { @field_end(i) - Int(@is_quoted(i)) }

pub spec fn SourceRow.value(self, i: Int) -> [u8] {
  unescaped(@text, @value_start(i), @value_end(i))
}

pub spec fn SourceRow.values(self) -> [List<u8>] {
  opaque

  claim result.size == max(@field_count(), 0)
  claim every i in 0..result.size { result[i] == @value(i) }

  range_list(0, max(@field_count(), 0)).map(i => @value(i))
}

pub spec fn SourceRow.escapes_before(self, at: Int) -> Int {
  @text.count(:escape, at) - @text.count(:escape, @from)
}

pub spec fn SourceRow.kept_before(self, at: Int) -> Int { at - @from - @escapes_before(at) }

pub spec fn SourceRow.has_escapes(self) -> Bool { @escapes_before(@to) != 0 }

// Whether these are the offsets of all the row's bytes of that kind, up to its line break.
pub spec fn SourceRow.has_list(self, kind: Kind, items: [Size]) -> Bool {
  first = @text.count(kind, @from)
  items.size == @text.count(kind, @to + 1) - first
    and @text.is_listed(kind, first, items, items.size)
}

// Those bytes, without the second quote of each doubled pair.
pub spec fn unescaped(text: Source, from: Int, to: Int) -> [u8] {
  opaque

  decreases max(to - from, 0)
  claim result.size <= max(to - from, 0)

  if to <= from { return [] }
  unescaped(text, from, to - 1) + if text.has(:escape, to - 1) { [] } else { [text.byte(to - 1)] }
}

// Whether the quotes among those bytes come in doubled pairs.
pub spec fn has_pairs(text: Source, from: Int, to: Int) -> Bool {
  not text.has(:escape, from)
    and not text.has(:escape, to)
    and every at in from..to { is_paired(text, at) }
}

pub spec fn is_paired(text: Source, at: Int) -> Bool {
  text.byte(at) != '"' or text.has(:escape, at) or text.has(:escape, at + 1)
}

// Whether `bytes` has that part of the text, when its first byte is the one at `origin`.
pub spec fn has_copy(bytes: [u8], origin: Int, text: Source, from: Int, to: Int) -> Bool {
  origin <= from <= to <= origin + bytes.size
    and every at in from..to { bytes[at - origin] == text.byte(at) }
}
