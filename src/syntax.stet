// What each byte of comma-separated text means, worked out a byte at a time. The claims measure the
// masks, the scanner and the index against this.

part proofs/syntax

import ./options { Separator }
import ./plain { mark_size }

// Text that begins with a row, at the offset `start`.
pub spec data Source { bytes: List<u8>, start: Int, separator: Separator }

pub type Kind =
  | quote
  | after_quote
  | cr_lf
  | field_end
  | row_end
  | line_break
  | escape
  | stray_quote
  | trailing_text

pub spec fn Source.end(self) -> Int { @start + @bytes.size }

// A line has just ended before the text, and zeros follow it.
pub spec fn Source.byte(self, at: Int) -> u8 {
  if at < @start { '\n' } else if at - @start < @bytes.size { @bytes[at - @start] } else { 0 }
}

// Whether a quote is open just before the byte at `at`.
pub spec fn Source.in_quotes(self, at: Int) -> Bool {
  decreases max(at - @start, 0)

  at > @start and @in_quotes(at - 1) != (@byte(at - 1) == '"')
}

pub spec fn Source.is_special(self, at: Int) -> Bool {
  @byte(at) == '"' or @byte(at) == @separator or @byte(at) == '\r' or @byte(at) == '\n'
}

// CR LF is one line break, at its CR.
pub spec fn Source.breaks_line(self, at: Int) -> Bool {
  @byte(at) == '\r' or (@byte(at) == '\n' and @byte(at - 1) != '\r')
}

pub spec fn Source.has(self, kind: Kind, at: Int) -> Bool {
  is_outside = not @in_quotes(at)
  match kind {
    :quote => @byte(at) == '"'
    :after_quote => @byte(at - 1) == '"'
    :cr_lf => @byte(at) == '\r' and @byte(at + 1) == '\n'
    :field_end => is_outside and (@byte(at) == @separator or @breaks_line(at))
    :row_end => is_outside and @breaks_line(at)
    :line_break => @breaks_line(at)
    :escape => is_outside and @byte(at) == '"' and @byte(at - 1) == '"'
    :stray_quote => is_outside and @byte(at) == '"' and not @is_special(at - 1)
    :trailing_text => is_outside and @byte(at - 1) == '"' and not @is_special(at)
  }
}

pub spec fn Source.is_fault(self, at: Int) -> Bool {
  @has(:stray_quote, at) or @has(:trailing_text, at)
}

// Whether every quote before `end` is where a quote may be.
pub spec fn Source.is_sound_to(self, end: Int) -> Bool {
  every at in @start..end { not @is_fault(at) }
}

// How many bytes of that kind come before `at`.
pub spec fn Source.count(self, kind: Kind, at: Int) -> Int {
  opaque

  decreases max(at - @start, 0)
  claim 0 <= result <= max(at - @start, 0)

  if at <= @start { 0 } else { @count(kind, at - 1) + Int(@has(kind, at - 1)) }
}

// A row starts just after a whole line ending that's outside quotes.
pub spec fn Source.starts_row(self, at: Int) -> Bool {
  @start <= at and @byte(at - 1) is '\r' | '\n' and not @has(:cr_lf, at - 1) and not @in_quotes(at)
}

// Whether the comment byte is at `at`, first in its row or just after a mark that is.
pub spec fn Source.starts_comment(self, at: Int, comment_byte: u8?) -> Bool {
  opaque
  @byte(at) == comment_byte
    and (@starts_row(at) or (@starts_row(at - mark_size) and @has_mark(at - mark_size)))
}

pub spec fn Source.has_mark(self, at: Int) -> Bool {
  @byte(at) == 0xEF and @byte(at + 1) == 0xBB and @byte(at + 2) == 0xBF
}

// Fields are numbered from 0, across rows. Field n ends at the last offset that has no more than n
// field ends before it.
pub spec fn Source.end_of_field(self, n: Int) -> Int { @search_back(n, @end()) }

spec fn Source.search_back(self, n: Int, at: Int) -> Int {
  opaque

  decreases max(at - @start, 0)
  claim min(at, @start) <= result <= at

  if at <= @start or @count(:field_end, at) <= n { at } else { @search_back(n, at - 1) }
}

pub spec fn Source.start_of_field(self, n: Int) -> Int {
  if n <= 0 { @start } else { @step_over(@end_of_field(n - 1)) }
}

// The offset after the separator or the line ending at `at`.
pub spec fn Source.step_over(self, at: Int) -> Int { at + 1 + Int(@has(:cr_lf, at)) }

// The offset of the separator or the line ending just before `at`.
pub spec fn Source.step_back(self, at: Int) -> Int { at - 1 - Int(@has(:cr_lf, at - 2)) }

pub spec fn Source.starts_field(self, at: Int) -> Bool {
  @starts_row(at) or (@byte(at - 1) == @separator and not @in_quotes(at))
}

// Whether `at` has a byte of that kind, with n others before it.
pub spec fn Source.is_nth(self, kind: Kind, n: Int, at: Int) -> Bool {
  opaque
  @start <= at and @has(kind, at) and @count(kind, at) == n
}

// Whether the first `size` items are the offsets of the bytes of that kind, from number `first` on.
pub spec fn Source.is_listed(self, kind: Kind, first: Int, items: [Size], size: Int) -> Bool {
  0 <= size <= items.size and every i in 0..size { @is_nth(kind, first + i, items[i]) }
}

pub spec fn Source.is_same_to(self, other: Source, end: Int) -> Bool {
  @start == other.start
    and @separator == other.separator
    and every at in @start..end { @byte(at) == other.byte(at) }
}

// Whether a quote at `at` would have been a stray one, and an ordinary byte is there.
pub spec fn Source.is_ordinary_outside(self, at: Int) -> Bool {
  not @in_quotes(at) and not @is_special(at - 1) and not @is_special(at)
}
