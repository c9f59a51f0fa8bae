part of unescape

proof fn copy_without_escapes(row: SourceRow, text: [u8], copied: Int, end: Int) {
  require row.is_sound(), has_copy(text, row.from, row.text, row.from, row.to)
  require row.from <= row.from + copied <= end <= row.to,
    row.escapes_before(row.from + copied) == row.escapes_before(end)
  claim unescaped(row.text, row.from, end)
    == unescaped(row.text, row.from, row.from + copied) + text[copied..end - row.from]

  from = row.from + copied
  prove every at in from..end { not row.text.has(:escape, at) }
}

proof fn copy_to_escape(row: SourceRow, text: [u8], copied: Int, escapes: [Size], n: Int) {
  require row.is_sound(), has_copy(text, row.from, row.text, row.from, row.to)
  require row.has_list(:escape, escapes), 0 <= n < escapes.size
  require 0 <= copied, row.escapes_before(row.from + copied) == n
  claim row.from + copied <= escapes[n] < row.to and row.escapes_before(escapes[n] + 1) == n + 1
  claim unescaped(row.text, row.from, escapes[n] + 1)
    == unescaped(row.text, row.from, row.from + copied) + text[copied..escapes[n] - row.from]

  number = row.text.count(:escape, row.from) + n
  syntax.nth_is_before(row.text, :escape, number, escapes[n], row.from + copied)
  copy_without_escapes(row, text, copied, escapes[n])
}

proof fn copy_the_rest(row: SourceRow, text: [u8], copied: Int) {
  require row.is_sound(), has_copy(text, row.from, row.text, row.from, row.to)
  require 0 <= copied <= row.to - row.from,
    row.escapes_before(row.from + copied) == row.escapes_before(row.to + 1)
  claim unescaped(row.text, row.from, row.to)
    .is_prefix_of(unescaped(row.text, row.from, row.from + copied) + text[copied..])

  copy_without_escapes(row, text, copied, row.to)
}

proof fn escapes_before_end(row: SourceRow, ends: [Size], escapes: [Size], i: Int) {
  spec count = row.escapes_before(ends[i])

  require row.is_sound(),
    row.has_list(:field_end, ends),
    row.has_list(:escape, escapes),
    0 <= i < ends.size

  claim 0 <= count <= min(escapes.size, ends[i] - row.from)
  claim i == 0 or 0 <= row.escapes_before(ends[i - 1]) <= count
  claim every n in 0..escapes.size { (escapes[n] < ends[i]) == (n < count) } by {
    syntax.nth_is_before(
      row.text,
      :escape,
      row.text.count(:escape, row.from) + n,
      escapes[n],
      ends[i],
    )
  }

  source_rows.ends_are_listed(row, ends)
  syntax.count_grows(row.text, :escape, row.from, ends[i])
}

// Whether `out` has the value from `start` up to `at`, after what was there before it.
spec fn is_copied(
  out: [u8],
  written: Int,
  lead: [u8],
  source: Source,
  start: Int,
  at: Int,
) -> Bool {
  lead.size <= written <= min(out.size, lead.size + at - start)
    and out[..written] == lead + unescaped(source, start, at)
}

// Whether the mask has the quotes between `from` and `end`, of the block at `at`.
spec fn is_quote_mask(quotes: u64, text: [u8], at: Int, from: Int, end: Int) -> Bool {
  opaque
  0 <= at and at + block_size <= text.size and every k in 0..64 {
    has_bit(quotes, k) == (from <= at + k < end and text[at + k] == '"')
  }
}

proof fn next_pair(
  quotes: u64,
  text: [u8],
  source: Source,
  start: Int,
  at: Int,
  from: Int,
  end: Int,
) {
  spec second = at + masks.first_set_bit(quotes) + 1
  spec rest = masks.clear_first_set_bit(quotes)

  require is_quote_mask(quotes, text, at, from, end), quotes != 0, start <= at <= from
  require has_copy(text, 0, source, start, end),
    has_pairs(source, start, end),
    not source.has(:escape, from)

  claim from < second < end and source.has(:escape, second) and not source.has(:escape, second + 1)
  claim every other in from..second - 1 { text[other] != '"' }
  claim is_quote_mask(masks.clear_first_set_bit(rest), text, at, second + 1, end)

  first = masks.first_set_bit(quotes)
  prove has_bit(quotes, first) and source_rows.is_paired(source, second - 1)
  prove source.has(:escape, second)
  prove if first < 63 {
    has_bit(rest, first + 1) and masks.first_set_bit(rest) == first + 1
  }
}

// Bytes are kept as they are up to the first quote.
proof fn copy_run(text: [u8], source: Source, start: Int, from: Int, to: Int) {
  require start <= from, has_copy(text, 0, source, from, to), not source.has(:escape, from)
  require every at in from..to - 1 { text[at] != '"' }
  claim unescaped(source, start, to) == unescaped(source, start, from) + text[from..to]
}

proof fn copy_more(
  out: [u8],
  written: Int,
  lead: [u8],
  text: [u8],
  source: Source,
  start: Int,
  from: Int,
  to: Int,
) {
  require start <= from, has_copy(text, 0, source, from, to), not source.has(:escape, from)
  require every at in from..to - 1 { text[at] != '"' }
  require is_copied(out, written, lead, source, start, from), to <= from + block_size <= text.size
  require written + block_size <= out.size,
    out[written..written + block_size] == text[from..from + block_size]
  claim is_copied(out, written + to - from, lead, source, start, to)
}
