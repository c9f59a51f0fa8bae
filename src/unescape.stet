// Makes doubled quotes single, so that each field's value is one run of bytes.

import masks
import ./blocks { block_size }
import ./records { Fields, Span }
import ./vectors { Bytes64 }

// Its lists are reused from row to row.
pub type Unescaper { text: List<u8> = [], spans: List<Span> = [], ends: List<Size> = [] }

pub fn Unescaper.new() -> Unescaper { Unescaper {} }

// Leaves out the bytes at `escapes`, which count from the same origin as the fields' ends.
pub fn Unescaper.load(edit self, fields: Fields, escapes: [Size]) {
  @text.clear()
  var copied = 0
  for escape in escapes {
    @text.extend(fields.text[copied..escape - fields.origin])
    copied = escape - fields.origin + 1
  }

  @text.extend(fields.text[copied..])

  @spans.clear()
  @ends.clear()
  var removed = 0
  for end in fields.ends {
    while removed < escapes.size and escapes[removed] < end { removed += 1 }
    @ends.push(end - fields.origin - removed)
  }
}

// Does the same for a row from the index, which is `row_size` bytes long. Each quote in a sound
// value is the first of a pair, so the byte after it is left out.
pub simd fn Unescaper.load_spans(edit self, text: [u8], spans: [Span], row_size: Size) {
  @ends.clear()
  @spans.clear()
  @spans.extend(spans)
  @text.grow_to(row_size + block_size, 0)

  // Whole blocks are copied, and what's copied past a value's end is then written over.
  var written: Size = 0
  for edit span in @spans {
    var at: Size = span.start
    end = at + span.size
    start = written
    loop {
      block = block_at(text, at)
      @text[written..written + block_size].copy_from(block)
      run = masks.first_set_bit(masks.bitmask_x64(k => block[k] == '"'))
      if run >= end - at { break }
      if run == block_size {
        (at, written) = (at + block_size, written + block_size)
      } else {
        (at, written) = (at + run + 2, written + run + 1)
      }
    }

    written += end - at
    span = Span { start: u16(start), size: u16(written - start) }
  }
}

inline fn block_at(text: [u8], at: Size) -> Bytes64 {
  if at + block_size <= text.size { return vectors.bytes(k => text[at + k]) }

  var padded = [u8(0); block_size]
  padded[..text.size - at].copy_from(text[at..])
  padded
}

pub inline fn Unescaper.fields(self) -> Fields {
  Fields { text: @text, spans: @spans, ends: @ends }
}
