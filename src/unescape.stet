// Makes doubled quotes single, so that each field's value is one run of bytes.

import masks
import ./blocks { block_size }
import ./records { Fields, Span }

// Its lists are reused from row to row.
pub type Unescaper { text: List<u8> = [], spans: List<Span> = [], ends: List<Size> = [] }

pub fn Unescaper.new() -> Unescaper { Unescaper {} }

// Leaves out the bytes at `escapes`, which count from the same origin as the fields' ends.
pub fn Unescaper.load(edit self, fields: Fields, escapes: [Size]) {
  @text.clear()
  var copied = 0
  for escape in escapes {
    @text.extend(fields.text[copied..escape - fields.origin])
    copied = escape - fields.origin + 1
  }

  @text.extend(fields.text[copied..])

  @spans.clear()
  @ends.clear()
  var removed = 0
  for end in fields.ends {
    while removed < escapes.size and escapes[removed] < end { removed += 1 }
    @ends.push(end - fields.origin - removed)
  }
}

// Does the same for a row from the index, which is `row_size` bytes long. Whole blocks are copied,
// so it reads up to a block past the row's end, and each value overwrites what the last one
// spilled.
pub simd fn Unescaper.load_spans(edit self, text: [u8], spans: [Span], row_size: Size) {
  @ends.clear()
  @spans.truncate(spans.size)
  @spans.grow_to(spans.size, Span { start: 0, size: 0 })
  @text.grow_to(row_size + block_size, 0)

  var written: u16 = 0
  for index, span in spans {
    quotes = copy_block(text, span.start, edit @text, written)
    is_copied = span.size <= masks.first_set_bit(quotes)
    size = if is_copied {
      span.size
    } else {
      u16(copy_value(text, span, edit @text, written) - written)
    }

    @spans[index] = Span { start: written, size }
    written += size
  }
}

// Returns the block's quotes.
inline fn copy_block(text: [u8], from: Size, edit out: [u8], to: Size) -> u64 {
  block = text[from..from + block_size]
  quotes = masks.bitmask_x64(k => block[k] == '"')
  out[to..to + block_size].copy_from(block)
  quotes
}

// Copies a value to `out` at `to`, with its quotes made single, and returns where it ends there.
inline fn copy_value(text: [u8], value: Span, edit out: [u8], to: Size) -> Size {
  var at: Size = value.start, written = to
  end = at + value.size
  loop {
    var quotes = copy_block(text, at, edit out, written)
    if end - at < block_size { quotes &= (u64(1) << (end - at)) - 1 }

    // A sound value's quotes come in pairs. The first of each is kept.
    var from = at
    while quotes != 0 {
      second = at + masks.first_set_bit(quotes) + 1
      written += second - from
      from = second + 1
      _ = copy_block(text, from, edit out, written)
      quotes = masks.clear_first_set_bit(masks.clear_first_set_bit(quotes))
    }

    if at + block_size >= end { return written + end - from }
    at = max(from, at + block_size)
    written += at - from
  }
}

pub inline fn Unescaper.fields(self) -> Fields {
  Fields { text: @text, spans: @spans, ends: @ends }
}
