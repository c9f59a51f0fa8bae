part of scanner

// What can be known of a scanner without looking into its lists.
pub proof fn about_scanner(scanner: Scanner) {
  spec (text, cut) = (scanner.text, scanner.front_cut())
  spec end = if scanner.has_row() { scanner.next_cut() - 1 } else { scanner.scanned() }

  require scanner.is_valid()

  claim 0 <= scanner.front < scanner.bounds.size == scanner.cuts.size
  claim text.separator == scanner.separator and 1 <= scanner.first_line <= text.start + 1
  claim 0 <= text.start <= cut <= end <= scanner.scanned() <= text.end()
  claim scanner.offset <= max_input_size
    and scanner.has_true_fault()
    and text.is_sound_to(scanner.scanned())
  claim cut == text.start or text.has(:row_end, cut - 1)
  claim text.count(:row_end, end) == text.count(:row_end, cut)
  claim if scanner.has_row() { end < scanner.scanned() and text.has(:row_end, end) }
}

proof fn about_bound(scanner: Scanner, r: Int) {
  spec (text, cut, bound) = (scanner.text, scanner.cuts[r], scanner.bounds[r])

  require scanner.is_valid(), r == 0 or 0 <= r < scanner.bounds.size

  claim scanner.lists_to(scanner.scanned(), scanner.found)
  claim scanner.base() <= cut <= scanner.scanned()
    and (cut == text.start or text.has(:row_end, cut - 1))
  claim r == scanner.listed(:row_end, cut)
  claim bound.ends == scanner.listed(:field_end, cut) and 0 <= bound.ends <= scanner.found.ends
  claim bound.escapes == scanner.listed(:escape, cut)
    and 0 <= bound.escapes <= scanner.found.escapes
}

proof fn about_row(scanner: Scanner, r: Int) {
  spec (before, after) = (scanner.bounds[r], scanner.bounds[r + 1])
  spec (text, cut, next) = (scanner.text, scanner.cuts[r], scanner.cuts[r + 1])

  require scanner.is_valid(), 0 <= r < scanner.bounds.size - 1

  claim scanner.lists_to(scanner.scanned(), scanner.found)
  claim cut < next <= scanner.scanned() and text.has(:row_end, next - 1)
  claim text.count(:row_end, next - 1) == text.count(:row_end, cut)
  claim before.ends == scanner.listed(:field_end, cut)
    and after.ends == scanner.listed(:field_end, next)
  claim before.escapes == scanner.listed(:escape, cut)
    and after.escapes == scanner.listed(:escape, next)
  claim 0 <= before.ends < after.ends <= scanner.found.ends
  claim 0 <= before.escapes <= after.escapes <= scanner.found.escapes
  claim scanner.ends[after.ends - 1] == next - 1 and scanner.has_bound(r + 1, scanner.scanned())

  about_bound(scanner, r)
  about_bound(scanner, r + 1)
  if next <= cut { counts_grow(text, next, cut) }
  syntax.nth_is_before(
    text,
    :field_end,
    text.count(:field_end, next - 1),
    scanner.ends[after.ends - 1],
    next - 1,
  )
}

proof fn counts_grow(text: Source, from: Int, to: Int) {
  require text.start <= from <= to
  claim 0 <= text.count(:field_end, to) - text.count(:field_end, from) <= to - from
  claim text.count(:escape, from) <= text.count(:escape, to)
  claim text.count(:row_end, from) <= text.count(:row_end, to)
}

pub proof fn one_more_byte(text: Source, at: Int) {
  require text.start <= at
  claim text.count(:field_end, at + 1) == text.count(:field_end, at) + Int(text.has(:field_end, at))
  claim text.count(:escape, at + 1) == text.count(:escape, at) + Int(text.has(:escape, at))
  claim text.count(:row_end, at + 1) == text.count(:row_end, at) + Int(text.has(:row_end, at))
  claim text.count(:line_break, at + 1) == text.count(:line_break, at) + Int(text.breaks_line(at))
  claim text.in_quotes(at + 1) == (text.in_quotes(at) != (text.byte(at) == '"'))
}

// Changing the text past `offset` leaves the lists true.
proof fn lists_survive(before: Scanner, after: Scanner) {
  spec (a, b, end) = (before.text, after.text, before.offset)

  require before.is_valid(), not before.is_closed, a.is_same_to(b, end)
  require identical(after, Scanner { ..before, text: after.text })

  claim after.lists_to(end, after.found) and b.is_sound_to(end)
  claim a.in_quotes(end) == b.in_quotes(end) and a.byte(end - 1) == b.byte(end - 1)
  claim after.fault is not none or after.carry.is_at(b, end)

  same_counts(a, b, end, end)
  same_counts(a, b, end, before.base())
  syntax.same_soundness(a, b, end)
  syntax.same_list(
    a,
    b,
    end,
    :field_end,
    a.count(:field_end, before.base()),
    before.ends,
    before.found.ends,
  )
  syntax.same_list(
    a,
    b,
    end,
    :escape,
    a.count(:escape, before.base()),
    before.escapes,
    before.found.escapes,
  )
  prove every r in 0..after.bounds.size { after.has_bound(r, end) } by {
    cut = before.cuts[r]
    same_counts(a, b, end, cut)
  }
}

pub proof fn same_counts(a: Source, b: Source, end: Int, at: Int) {
  require a.is_same_to(b, end), a.start <= at <= end
  claim a.in_quotes(at) == b.in_quotes(at) and a.byte(at - 1) == b.byte(at - 1)
  claim a.count(:field_end, at) == b.count(:field_end, at)
    and a.count(:escape, at) == b.count(:escape, at)
  claim a.count(:row_end, at) == b.count(:row_end, at)
    and a.count(:line_break, at) == b.count(:line_break, at)
}

proof fn extent_after(
  scanner: Scanner,
  structure: Structure,
  start: Int,
  size: Int,
  before: Extent,
) {
  spec after = before.after(structure, low_bits(size))

  require structure.is_of(scanner.text, start), 0 <= size <= 64, scanner.is_extent_at(before, start)
  require 0 <= scanner.text.start <= scanner.base() <= start <= max_input_size,
    1 <= scanner.first_line <= scanner.text.start + 1

  claim scanner.is_extent_at(after, start + size)
    and before.ends <= after.ends <= before.ends + size

  blocks.mask_counts(structure.field_ends, :field_end, scanner.text, start, size)
  blocks.mask_counts(structure.escapes, :escape, scanner.text, start, size)
  blocks.mask_counts(structure.line_breaks, :line_break, scanner.text, start, size)
  counts_grow(scanner.text, start, start + size)
}

proof fn next_bound(
  scanner: Scanner,
  structure: Structure,
  start: Int,
  size: Int,
  before: Extent,
  n: Int,
  left: u64,
) {
  spec (text, first) = (scanner.text, masks.first_set_bit(left))
  spec after = before.after(structure, left ^ (left -% 1))

  require 0 <= size <= 64,
    scanner.can_queue(structure, low_bits(size), start),
    scanner.is_extent_at(before, start)
  require is_left(structure.row_ends & low_bits(size), n, left), left != 0

  claim is_left(structure.row_ends & low_bits(size), n + 1, masks.clear_first_set_bit(left))
  claim first < size and text.count(:row_end, start) + n < text.count(:row_end, start + size)
  claim is_bound(
    text,
    scanner.base(),
    scanner.listed(:row_end, start) + n + 1,
    start + first + 1,
    after,
  )
  claim after.line == scanner.first_line + text.count(:line_break, start + first + 1)

  blocks.next_of_kind(structure.row_ends, :row_end, text, start, size, n, left)
  syntax.nth_is_before(text, :row_end, text.count(:row_end, start) + n, start + first, start)
  syntax.count_step(text, :row_end, start + first)
  bits.through_first(left, 0)
  extent_after(scanner, structure, start, first + 1, before)
}
