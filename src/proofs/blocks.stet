part of blocks

// Every bit that `classify` gives, and its carry, are what a byte-by-byte reader finds.
pub proof fn structure_is_plain(
  found: Matches,
  before: Carry,
  last: masks.Lane64,
  text: Source,
  start: Int,
) {
  require text.start <= start, found.are_of(text, start), before.is_at(text, start)
  claim classify(found, before, last).is_of(text, start)
  claim classify(found, before, last).carry.is_at(text, start + last + 1)

  structure = classify(found, before, last)
  quoted = quoted_stretches(found.quotes, before.in_quotes)
  stretches_are_plain(found.quotes, before.in_quotes, quoted, text, start)
  prove every k in 0..64 { structure.agrees_at(k, text, start + k) } by {
    bit_of_structure(found, before, last, k)
    prove found.agree_at(k, text.byte(start + k), text.separator)
    if k > 0 {
      prove found.agree_at(k - 1, text.byte(start + k - 1), text.separator)
    }
  }
}

spec fn Structure.agrees_at(self, k: Int, text: Source, at: Int) -> Bool {
  has_bit(@field_ends, k) == text.has(:field_end, at)
    and has_bit(@row_ends, k) == text.has(:row_end, at)
    and has_bit(@line_breaks, k) == text.has(:line_break, at)
    and has_bit(@escapes, k) == text.has(:escape, at)
    and has_bit(@stray_quotes, k) == text.has(:stray_quote, at)
    and has_bit(@trailing_text, k) == text.has(:trailing_text, at)
}

proof fn stretches_are_plain(quotes: u64, in_quotes: Bit, quoted: u64, text: Source, start: Int) {
  require text.start <= start, (in_quotes == 1) == text.in_quotes(start)
  require every k in 0..64 { has_bit(quotes, k) == (text.byte(start + k) == '"') }
  require has_bit(quoted, 0) == ((in_quotes == 1) != has_bit(quotes, 0))
  require every k in 1..64 {
    has_bit(quoted, k) == (has_bit(quoted, k - 1) != has_bit(quotes, k))
  }

  claim every k in 0..64 { has_bit(quoted, k) == text.in_quotes(start + k + 1) }
}

proof fn bit_of_structure(found: Matches, before: Carry, last: masks.Lane64, k: masks.Lane64) {
  spec structure = classify(found, before, last)
  spec quoted = quoted_stretches(found.quotes, before.in_quotes)
  spec opens = has_bit(found.quotes, k) and has_bit(quoted, k)
  spec after_return = if k == 0 { before.after_return == 1 } else { has_bit(found.returns, k - 1) }
  spec may_open = if k == 0 { before.may_open == 1 } else { found.is_special(k - 1) }
  spec after_close = if k == 0 {
    before.after_close == 1
  } else {
    has_bit(found.quotes, k - 1) and not has_bit(quoted, k - 1)
  }

  claim has_bit(structure.line_breaks, k)
    == (has_bit(found.returns, k) or (has_bit(found.feeds, k) and not after_return)) by bits
  claim has_bit(structure.row_ends, k)
    == (has_bit(structure.line_breaks, k) and not has_bit(quoted, k)) by bits
  claim has_bit(structure.field_ends, k)
    == ((has_bit(structure.line_breaks, k) or has_bit(found.separators, k))
      and not has_bit(quoted, k)) by bits
  claim has_bit(structure.escapes, k) == (opens and after_close) by bits
  claim has_bit(structure.stray_quotes, k) == (opens and not may_open) by bits
  claim has_bit(structure.trailing_text, k) == (after_close and not found.is_special(k)) by bits
}

pub proof fn mask_counts(mask: u64, kind: Kind, text: Source, start: Int, size: Int) {
  require text.start <= start, is_mask_of(mask, kind, text, start), 0 <= size <= 64
  decreases size
  claim text.count(kind, start + size) == text.count(kind, start) + ones_below(mask, size)
  claim (mask & bits.low_bits(size)).count_ones() == ones_below(mask, size)

  if size > 0 {
    mask_counts(mask, kind, text, start, size - 1)
    bits.one_more_bit(mask, size - 1)
  }
}

pub proof fn carry_is_plain(found: Matches, in_quotes: Bit, text: Source, at: Int) {
  require found.agree_at(63, text.byte(at - 1), text.separator),
    (in_quotes == 1) == text.in_quotes(at)
  claim carry_after(found, in_quotes).is_at(text, at)

  carry = carry_after(found, in_quotes)
  prove (carry.may_open == 1) == found.is_special(63) by bits
}

pub proof fn match_bit(found: Matches, text: Source, start: Int, k: masks.Lane64) {
  require found.are_of(text, start)
  claim found.agree_at(k, text.byte(start + k), text.separator)
}

pub proof fn mask_bit(mask: u64, kind: Kind, text: Source, start: Int, k: masks.Lane64) {
  require is_mask_of(mask, kind, text, start)
  claim has_bit(mask, k) == text.has(kind, start + k)
}

pub proof fn fault_bit(structure: Structure, text: Source, start: Int, k: masks.Lane64) {
  require structure.is_of(text, start)
  claim has_bit(structure.stray_quotes | structure.trailing_text, k) == text.is_fault(start + k)
}

// One pass of a loop over a mask's set bits in a block's first `size` bytes.
pub proof fn next_of_kind(
  mask: u64,
  kind: Kind,
  text: Source,
  start: Int,
  size: Int,
  n: Int,
  left: u64,
) {
  spec first = masks.first_set_bit(left)

  require text.start <= start, is_mask_of(mask, kind, text, start), 0 <= size <= 64
  require bits.is_left(mask & bits.low_bits(size), n, left)

  claim bits.is_left(mask & bits.low_bits(size), n + 1, masks.clear_first_set_bit(left))
  claim (left != 0) == (text.count(kind, start) + n < text.count(kind, start + size))
  claim if left != 0 {
    first < size and text.is_nth(kind, text.count(kind, start) + n, start + first)
  }

  bits.next_bit(mask & bits.low_bits(size), n, left)
  mask_counts(mask, kind, text, start, size)
  if left != 0 {
    bits.masked_bit(mask, size, first)
    mask_bit(mask, kind, text, start, first)
    mask_counts(mask, kind, text, start, first)
  }
}

// The text is sound up to the first fault in a block's first `size` bytes.
pub proof fn first_fault(structure: Structure, text: Source, start: Int, size: Int) {
  spec faults = (structure.stray_quotes | structure.trailing_text) & bits.low_bits(size)
  spec first = masks.first_set_bit(faults)

  require structure.is_of(text, start), text.is_sound_to(start), 0 <= size <= 64

  claim text.is_sound_to(start + min(first, size))
  claim if faults != 0 {
    first < size
      and text.is_fault(start + first)
      and has_bit(structure.stray_quotes, first) == text.has(:stray_quote, start + first)
  }

  prove every at in start..start + min(first, size) { not text.is_fault(at) } by {
    bits.masked_bit(structure.stray_quotes | structure.trailing_text, size, at - start)
  }
}
