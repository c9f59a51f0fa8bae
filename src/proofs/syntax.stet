part of syntax

pub proof fn count_step(text: Source, kind: Kind, at: Int) {
  require text.start <= at
  claim text.count(kind, at + 1) == text.count(kind, at) + Int(text.has(kind, at))
}

pub proof fn quotes_are_odd_inside(text: Source, at: Int) {
  require text.start <= at
  decreases at - text.start
  claim text.count(:quote, at) % 2 == Int(text.in_quotes(at))

  if at > text.start { quotes_are_odd_inside(text, at - 1) }
}

pub proof fn count_grows(text: Source, kind: Kind, from: Int, to: Int) {
  require text.start <= from <= to
  decreases to - from
  claim 0 <= text.count(kind, to) - text.count(kind, from) <= to - from
  claim if from < to and text.has(kind, from) { text.count(kind, from) < text.count(kind, to) }

  if from < to { count_grows(text, kind, from, to - 1) }
}

// The next row starts after a row's line ending, whose second byte counts for nothing.
pub proof fn row_follows(text: Source, at: Int) {
  spec next = text.step_over(at)

  require text.start <= at, text.has(:row_end, at)

  claim text.starts_row(next)
  claim text.count(:row_end, next) == text.count(:row_end, at) + 1
  claim text.count(:field_end, next) == text.count(:field_end, at + 1)
  claim text.count(:line_break, next) == text.count(:line_break, at + 1)
  claim text.count(:escape, next) == text.count(:escape, at + 1)
}

pub proof fn field_ends_at(text: Source, at: Int) {
  require text.start <= at < text.end(), text.has(:field_end, at)
  claim text.end_of_field(text.count(:field_end, at)) == at

  search_stops_at(text, at, text.end())
}

proof fn search_stops_at(text: Source, at: Int, from: Int) {
  require text.start <= at <= from, text.has(:field_end, at)
  decreases from - at
  claim text.search_back(text.count(:field_end, at), from) == at

  if from > at { search_stops_at(text, at, from - 1) }
}

pub proof fn quote_step(text: Source, at: Int) {
  require text.start <= at
  claim text.in_quotes(at + 1) == (text.in_quotes(at) != (text.byte(at) == '"'))
}

pub proof fn none_between(text: Source, kind: Kind, from: Int, at: Int, to: Int) {
  require text.start <= from <= at <= to, text.count(kind, to) == text.count(kind, from)
  claim text.count(kind, at) == text.count(kind, from) and (at == to or not text.has(kind, at))
}

pub proof fn steps_back(text: Source, at: Int) {
  spec end = text.step_back(at)

  require text.starts_field(at), text.start < at

  claim text.start <= end and text.has(:field_end, end) and text.step_over(end) == at
  claim text.has(:row_end, end) == text.starts_row(at)
}

pub proof fn rows_are_in_order(text: Source, a: Int, b: Int) {
  require text.starts_row(a), text.starts_row(b)
  claim (a < b) == (text.count(:row_end, a) < text.count(:row_end, b))
  claim (a == b) == (text.count(:row_end, a) == text.count(:row_end, b))

  if a != b { steps_back(text, max(a, b)) }
}

pub proof fn comment_is_in_row(text: Source, at: Int, comment_byte: u8) {
  require text.starts_comment(at, comment_byte)
  claim text.starts_row(at)
    or (text.starts_row(at - mark_size)
      and text.has_mark(at - mark_size)
      and text.count(:row_end, at) == text.count(:row_end, at - mark_size))
}

pub proof fn field_starts_at(text: Source, at: Int) {
  require text.starts_field(at), at <= text.end()
  claim text.start_of_field(text.count(:field_end, at)) == at

  if at > text.start { steps_back(text, at) }
}

proof fn search_finds(text: Source, n: Int, from: Int) {
  spec end = text.search_back(n, from)

  require 0 <= n < text.count(:field_end, from)
  decreases max(from - text.start, 0)

  claim text.start <= end < from and text.has(:field_end, end) and text.count(:field_end, end) == n

  if n < text.count(:field_end, from - 1) { search_finds(text, n, from - 1) }
}

pub proof fn field_exists(text: Source, n: Int) {
  spec (start, end) = (text.start_of_field(n), text.end_of_field(n))

  require 0 <= n < text.count(:field_end, text.end())

  claim text.start <= start <= end < text.end()
  claim text.starts_field(start) and text.count(:field_end, start) == n
  claim text.has(:field_end, end) and text.count(:field_end, end) == n

  search_finds(text, n, text.end())
}

// The nth byte of a kind comes before just those offsets that have more than n before them.
pub proof fn nth_is_before(text: Source, kind: Kind, n: Int, at: Int, other: Int) {
  require text.is_nth(kind, n, at), text.start <= other
  claim text.start <= at and text.has(kind, at) and text.count(kind, at) == n
  claim (at < other) == (n < text.count(kind, other))
  claim if text.has(kind, other) and text.count(kind, other) == n { at == other }
}

// What a byte means doesn't depend on those after it, so it doesn't matter where chunks are cut.
pub proof fn same_meaning(a: Source, b: Source, end: Int, kind: Kind, at: Int) {
  require a.is_same_to(b, end), a.start <= at <= end, kind != :cr_lf
  decreases at - a.start
  claim a.in_quotes(at) == b.in_quotes(at) and a.byte(at - 1) == b.byte(at - 1)
  claim a.count(kind, at) == b.count(kind, at)
  claim at == end or a.has(kind, at) == b.has(kind, at)

  if at > a.start { same_meaning(a, b, end, kind, at - 1) }
}

pub proof fn same_list(
  a: Source,
  b: Source,
  end: Int,
  kind: Kind,
  first: Int,
  items: [Size],
  size: Int,
) {
  require a.is_same_to(b, end), a.start <= end, kind != :cr_lf
  require a.is_listed(kind, first, items, size), first + size <= a.count(kind, end)
  claim b.is_listed(kind, first, items, size)

  prove every i in 0..size { b.is_nth(kind, first + i, items[i]) } by {
    same_meaning(a, b, end, kind, items[i])
  }
}

pub proof fn same_soundness(a: Source, b: Source, end: Int) {
  require a.is_same_to(b, end), a.is_sound_to(end)
  claim b.is_sound_to(end)

  prove every at in b.start..end { not b.is_fault(at) }
}
