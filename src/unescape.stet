// Makes doubled quotes single, so that each field's value is one run of bytes.

part proofs/unescape

must only panic explicitly

import masks
import ./bits
import ./blocks { block_size }
import ./records { Fields, Span }
import ./source_rows { SourceRow, has_copy, has_pairs, unescaped }
import ./syntax { Source }

// Its lists are reused from row to row.
pub type Unescaper {
  text: List<u8> = [],
  spans: List<Span> = [],
  ends: List<Size> = [],
  pub readonly values: ProofOnly<records.Values> = proof_only([]),
}
  claim if @ends.size == 0 {
    records.spans_hold(@text, @spans, @values)
  } else {
    records.ends_hold(@text, @ends, 0, @values)
  }

pub fn Unescaper.new() -> Unescaper { Unescaper {} }

// Leaves out the bytes at `escapes`, which count from the same origin as the fields' ends.
pub fn Unescaper.load(edit self, fields: Fields, escapes: [Size], row: ProofOnly<SourceRow>) {
  proved require row.is_sound()
    and row.has_list(:field_end, fields.ends)
    and row.has_list(:escape, escapes)
  proved require fields.origin == row.from
    and has_copy(fields.text, row.from, row.text, row.from, row.to)
  claim @values == row.values()

  @text.clear()
  var copied = 0
  for done, escape in escapes {
    invariant @text == unescaped(row.text, row.from, row.from + copied)

    proof copy_to_escape(row, fields.text, copied, escapes, done)
    @text.extend(fields.text[copied..escape - fields.origin])
    copied = escape - fields.origin + 1
  }

  @text.extend(fields.text[copied..])
  proof {
    copy_the_rest(row, fields.text, copied)
    source_rows.ends_are_listed(row, fields.ends)
  }

  @spans.clear()
  @ends.clear()
  var removed = 0
  for done, end in fields.ends {
    invariant removed == if done == 0 { 0 } else { row.escapes_before(fields.ends[done - 1]) }
    invariant @ends.size == done
      and every i in 0..done { @ends[i] == row.kept_before(row.field_end(i)) }

    proof escapes_before_end(row, fields.ends, escapes, done)
    while removed < escapes.size and escapes[removed] < end {
      invariant 0 <= removed <= row.escapes_before(end)

      removed += 1
    }

    @ends.push(end - fields.origin - removed)
  }

  proof records.ends_hold_values(row, @text, @ends, 0)
  @values = proof_only(row.values())
}

// Does the same for a row from the index, which is `row_size` bytes long. Whole blocks are copied,
// so it reads up to a block past the row's end, and each value overwrites what the last one
// spilled.
pub simd fn Unescaper.load_spans(
  edit self,
  text: [u8],
  spans: [Span],
  row_size: Size,
  row: ProofOnly<SourceRow>,
) {
  proved require row.is_sound()
    and records.are_spans_of(spans, row)
    and row.to - row.from <= row_size <= 0xFFFF
  proved require has_copy(text, 0, row.text, row.from, row.to) and row.to + block_size <= text.size
  claim @values == row.values()

  @ends.clear()
  @spans.truncate(spans.size)
  @spans.grow_to(spans.size, Span { start: 0, size: 0 })
  @text.grow_to(row_size + block_size, 0)

  var written: u16 = 0
  for index, span in spans {
    invariant written <= if index == 0 { 0 } else { row.field_end(index - 1) - row.from }
    invariant every i in 0..index {
      @spans[i].start + @spans[i].size <= written and @spans[i].holds(@text, row.values()[i])
    }

    proof {
      source_rows.field_of_row(row, index)
      source_rows.value_has_pairs(row, index)
    }

    size = copy_span(text, span, edit @text, written, proof_only(row.text))
    @spans[index] = Span { start: written, size }
    written += size
  }

  @values = proof_only(row.values())
}

// Whether a sound value is there to be read, and there's room to copy it in whole blocks.
spec fn can_copy(text: [u8], value: Span, room: Int, source: Source) -> Bool {
  end = value.start + value.size
  has_copy(text, 0, source, value.start, end)
    and has_pairs(source, value.start, end)
    and end + block_size <= text.size
    and value.size + block_size <= room
}

// Copies a value as `copy_value` does, but quickly if it's short and has no quotes. Returns its
// size.
inline fn copy_span(
  text: [u8],
  value: Span,
  edit out: [u8],
  to: Size,
  source: ProofOnly<Source>,
) -> u16 {
  proved require can_copy(text, value, out.size - to, source)
  claim result <= value.size and out[..to] == (old out)[..to]
  claim out[to..to + result] == unescaped(source, value.start, value.start + value.size)

  quotes = copy_block(text, value.start, edit out, to)
  if value.size <= masks.first_set_bit(quotes) {
    proof copy_run(text, source, value.start, value.start, value.start + value.size)
    return value.size
  }

  u16(copy_value(text, value, edit out, to, source) - to)
}

// Returns the block's quotes.
inline fn copy_block(text: [u8], from: Size, edit out: [u8], to: Size) -> u64 {
  proved require from + block_size <= text.size and to + block_size <= out.size
  claim out[..to] == (old out)[..to] and out[to..to + block_size] == text[from..from + block_size]
  claim every k in 0..64 { has_bit(result, k) == (text[from + k] == '"') }

  block = text[from..from + block_size]
  quotes = masks.bitmask_x64(k => block[k] == '"')
  out[to..to + block_size].copy_from(block)
  quotes
}

// Copies a value to `out` at `to`, with its quotes made single, and returns where it ends there.
inline fn copy_value(
  text: [u8],
  value: Span,
  edit out: [u8],
  to: Size,
  source: ProofOnly<Source>,
) -> Size {
  proved require can_copy(text, value, out.size - to, source)
  claim to <= result <= to + value.size
  claim out[..result] == (old out)[..to] + unescaped(source, value.start, value.start + value.size)

  var at: Size = value.start, written = to
  end = at + value.size
  spec lead = out[..to]
  loop {
    invariant value.start <= at <= end and not source.has(:escape, at)
    invariant is_copied(out, written, lead, source, value.start, at)

    var quotes = copy_block(text, at, edit out, written)
    if end - at < block_size { quotes &= (u64(1) << (end - at)) - 1 }

    // A sound value's quotes come in pairs. The first of each is kept.
    var from = at
    while quotes != 0 {
      invariant at <= from <= end and not source.has(:escape, from)
      invariant is_copied(out, written, lead, source, value.start, from)
      invariant out[written..written + block_size] == text[from..from + block_size]
      invariant is_quote_mask(quotes, text, at, from, end)

      second = at + masks.first_set_bit(quotes) + 1
      proof {
        next_pair(quotes, text, source, value.start, at, from, end)
        copy_more(out, written, lead, text, source, value.start, from, second)
        source_rows.unescaped_step(source, value.start, second)
      }

      written += second - from
      from = second + 1
      _ = copy_block(text, from, edit out, written)
      quotes = masks.clear_first_set_bit(masks.clear_first_set_bit(quotes))
    }

    proof {
      copy_more(
        out,
        written,
        lead,
        text,
        source,
        value.start,
        from,
        max(from, min(at + block_size, end)),
      )
    }

    if at + block_size >= end { return written + end - from }
    at = max(from, at + block_size)
    written += at - from
  }
}

pub inline fn Unescaper.fields(self) -> Fields {
  Fields { text: @text, spans: @spans, ends: @ends }
}
