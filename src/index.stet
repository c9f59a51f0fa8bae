// A table of the sound rows in a window of the input, and of the fields in them. It's the fast way
// to read, and stops at anything that's in doubt.

import ./batch { Batch, batch_size, group_size, spans_per_pass }
import ./records { Span }
import ./totals { Totals }

// The most whole groups whose offsets and totals fit in 16 bits.
pub const max_window_size = 65_535 / group_size * group_size

pub type Index {
  separator: u8,
  rows: List<Totals> = [],  // Row n lies between the totals at n and n + 1.
  spans: List<Span> = [],   // Past the last row's fields, this is spare room.
}

pub fn Index.new(separator: u8) -> Index { Index { separator } }

// Lists the rows of a window that starts with one, up to the first misplaced quote. Returns whether
// there was none.
pub simd fn Index.build(edit self, window: [u8]) -> Bool {
  require 1 <= window.size <= max_window_size

  var batch = Batch.new(), at: Size = 0, sound_size = window.size
  @rows.clear()
  loop {
    batch.match_text(window[at..], @separator)
    if batch.mark() is some(fault) { sound_size = min(fault, window.size) }
    @spans.grow_to(Int(totals.fields(batch.sum())) + spans_per_pass, Span { start: 0, size: 0 })
    batch.list_fields(edit @spans)
    @rows.grow_to(Int(totals.first(batch.sum())) + 1, 0)
    batch.list_rows(edit @rows)

    at += batch_size
    if at >= window.size or sound_size < window.size { break }
    batch.advance()
  }

  // A CR at the window's end could be the first half of a CR LF.
  @rows[0] = 0
  known_size = min(sound_size, window.size - Int(window.last() == '\r'))
  while @size() > known_size { @rows.pop() }
  sound_size == window.size
}

// How many of the window's bytes its rows cover.
pub fn Index.size(self) -> Int { totals.first(@rows[@rows.size - 1]) }
