// Finds the structure of 64 bytes at once. In every mask, bit k stands for the block's byte k.

part proofs/blocks

must only panic explicitly

import masks
import ./bits { ones_below }
import ./syntax { Kind, Source }

pub const block_size = 64

// Where a block has each of the bytes that matter, whether or not they're inside quotes.
pub data Matches { quotes: u64, separators: u64, returns: u64, feeds: u64 }

// What a block has to know about the byte before it. The defaults suit the start of a record.
pub data Carry {
  in_quotes: Bit = 0,
  may_open: Bit = 1,
  after_close: Bit = 0,
  after_return: Bit = 0,
}

pub type Bit = u64 where it <= 1

// What a block's bytes mean. Bits after the first fault mean nothing, since a misplaced quote turns
// the quoted stretches inside out.
pub data Structure {
  field_ends: u64,     // Separators and line breaks outside quotes.
  row_ends: u64,       // Line breaks outside quotes.
  line_breaks: u64,    // All line breaks. CR LF has one bit, at its CR.
  escapes: u64,        // The second quote of each doubled pair.
  stray_quotes: u64,   // A fault: a quote in a field that didn't begin with one.
  trailing_text: u64,  // A fault: an ordinary byte just after a closing quote.
  carry: Carry,
}

pub inline fn match_bytes(block: [u8], separator: u8) -> Matches {
  require block.size == block_size
  claim every k in 0..64 { has_bit(result.quotes, k) == (block[k] == '"') }
  claim every k in 0..64 { has_bit(result.separators, k) == (block[k] == separator) }
  claim every k in 0..64 { has_bit(result.returns, k) == (block[k] == '\r') }
  claim every k in 0..64 { has_bit(result.feeds, k) == (block[k] == '\n') }

  Matches {
    quotes: masks.bitmask_x64(k => block[k] == '"'),
    separators: masks.bitmask_x64(k => block[k] == separator),
    returns: masks.bitmask_x64(k => block[k] == '\r'),
    feeds: masks.bitmask_x64(k => block[k] == '\n'),
  }
}

// Has a bit for each byte from an opening quote up to, but not including, its closing quote. A
// doubled quote closes one stretch and opens the next, so it needs no special case.
pub inline fn quoted_stretches(quotes: u64, in_quotes: Bit) -> u64 {
  // Each quote, and nothing else, switches between inside and outside.
  claim has_bit(result, 0) == ((in_quotes == 1) != has_bit(quotes, 0))
  claim every k in 1..64 {
    has_bit(result, k) == (has_bit(result, k - 1) != has_bit(quotes, k))
  }

  var parity = quotes
  parity ^= parity <<% 1
  parity ^= parity <<% 2
  parity ^= parity <<% 4
  parity ^= parity <<% 8
  parity ^= parity <<% 16
  parity ^= parity <<% 32
  parity ^ (0 -% in_quotes)
}

// `last` is the block's last real byte, which the next block's carry comes from.
pub inline fn classify(found: Matches, before: Carry, last: masks.Lane64) -> Structure {
  spec inside = quoted_stretches(found.quotes, before.in_quotes)

  // Nothing inside quotes ends a field or a row, and every separator outside them ends a field.
  claim ((result.field_ends | result.row_ends) & inside) == 0
  claim (found.separators & ~inside & ~result.field_ends) == 0
  claim (result.field_ends & ~(found.separators | found.returns | found.feeds)) == 0
  claim (result.carry.in_quotes == 1) == has_bit(inside, last)
  claim (result.carry.may_open == 1) == found.is_special(last)
  claim (result.carry.after_close == 1)
    == (has_bit(found.quotes, last) and not has_bit(inside, last))
  claim (result.carry.after_return == 1) == has_bit(found.returns, last)

  quoted = quoted_stretches(found.quotes, before.in_quotes)
  opens = found.quotes & quoted
  closes = found.quotes & ~quoted
  after_close = (closes <<% 1) | before.after_close
  special = found.quotes | found.separators | found.returns | found.feeds
  line_breaks = found.returns | (found.feeds & ~((found.returns <<% 1) | before.after_return))

  Structure {
    field_ends: (found.separators | line_breaks) & ~quoted,
    row_ends: line_breaks & ~quoted,
    line_breaks,
    escapes: opens & after_close,
    stray_quotes: opens & ~((special <<% 1) | before.may_open),
    trailing_text: after_close & ~special,
    carry: Carry {
      in_quotes: (quoted >> last) & 1,
      may_open: (special >> last) & 1,
      after_close: (closes >> last) & 1,
      after_return: (found.returns >> last) & 1,
    },
  }
}

// The carry out of a whole block, given only whether it ends inside quotes. With that, many blocks
// can be classified side by side.
pub inline fn carry_after(found: Matches, in_quotes: Bit) -> Carry {
  claim every before: Carry {
    if classify(found, before, block_size - 1).carry.in_quotes == in_quotes {
      result == classify(found, before, block_size - 1).carry
    }
  }

  // This lets the proof go by the claims of `classify`, which is much quicker than by its bits.
  prove ((found.quotes | found.separators | found.returns | found.feeds) >> 63 == 1)
    == found.is_special(63)

  Carry {
    in_quotes,
    may_open: (found.quotes | found.separators | found.returns | found.feeds) >> 63,
    after_close: (found.quotes >> 63) & ~in_quotes,
    after_return: found.returns >> 63,
  }
}

// Whether these are the matches of the block of `text` at `start`.
pub spec fn Matches.are_of(self, text: Source, start: Int) -> Bool {
  opaque
  every k in 0..64 { @agree_at(k, text.byte(start + k), text.separator) }
}

pub spec fn Matches.agree_at(self, k: Int, byte: u8, separator: u8) -> Bool {
  has_bit(@quotes, k) == (byte == '"')
    and has_bit(@separators, k) == (byte == separator)
    and has_bit(@returns, k) == (byte == '\r')
    and has_bit(@feeds, k) == (byte == '\n')
}

// Whether this is what a byte-by-byte reader knows when it gets to `at`.
pub spec fn Carry.is_at(self, text: Source, at: Int) -> Bool {
  (@in_quotes == 1) == text.in_quotes(at)
    and (@may_open == 1) == text.is_special(at - 1)
    and (@after_close == 1) == (text.byte(at - 1) == '"' and not text.in_quotes(at))
    and (@after_return == 1) == (text.byte(at - 1) == '\r')
}

pub spec fn is_mask_of(mask: u64, kind: Kind, text: Source, start: Int) -> Bool {
  opaque
  every k in 0..64 { has_bit(mask, k) == text.has(kind, start + k) }
}

pub spec fn Structure.is_of(self, text: Source, start: Int) -> Bool {
  is_mask_of(@field_ends, :field_end, text, start)
    and is_mask_of(@row_ends, :row_end, text, start)
    and is_mask_of(@line_breaks, :line_break, text, start)
    and is_mask_of(@escapes, :escape, text, start)
    and is_mask_of(@stray_quotes, :stray_quote, text, start)
    and is_mask_of(@trailing_text, :trailing_text, text, start)
}

pub spec fn Matches.is_special(self, k: Int) -> Bool {
  has_bit(@quotes, k) or has_bit(@separators, k) or has_bit(@returns, k) or has_bit(@feeds, k)
}
