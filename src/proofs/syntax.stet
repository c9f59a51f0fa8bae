part of syntax

pub proof fn count_step(text: Source, kind: Kind, at: Int) {
  require text.start <= at
  claim text.count(kind, at + 1) == text.count(kind, at) + Int(text.has(kind, at))

  unfold text.count(kind, at + 1)
}

pub proof fn quotes_are_odd_inside(text: Source, at: Int) {
  require text.start <= at
  decreases at - text.start
  claim text.count(:quote, at) % 2 == Int(text.in_quotes(at))

  if at > text.start {
    quotes_are_odd_inside(text, at - 1)
    count_step(text, :quote, at - 1)
  }
}

pub proof fn count_grows(text: Source, kind: Kind, from: Int, to: Int) {
  require text.start <= from <= to
  decreases to - from
  claim 0 <= text.count(kind, to) - text.count(kind, from) <= to - from
  claim if from < to and text.has(kind, from) { text.count(kind, from) < text.count(kind, to) }

  if from < to {
    count_grows(text, kind, from, to - 1)
    count_step(text, kind, to - 1)
  }
}

// The next row starts after a row's line ending, whose second byte counts for nothing.
pub proof fn row_follows(text: Source, at: Int) {
  spec next = text.step_over(at)

  require text.start <= at, text.has(:row_end, at)

  claim text.starts_row(next)
  claim text.count(:row_end, next) == text.count(:row_end, at) + 1
  claim text.count(:field_end, next) == text.count(:field_end, at + 1)
  claim text.count(:line_break, next) == text.count(:line_break, at + 1)
  claim text.count(:escape, next) == text.count(:escape, at + 1)

  count_step(text, :row_end, at)
  count_step(text, :row_end, at + 1)
  count_step(text, :field_end, at + 1)
  count_step(text, :line_break, at + 1)
  count_step(text, :escape, at + 1)
  prove not text.in_quotes(at + 1)
}

pub proof fn field_ends_at(text: Source, at: Int) {
  require text.start <= at < text.end(), text.has(:field_end, at)
  claim text.end_of_field(text.count(:field_end, at)) == at

  search_stops_at(text, at, text.end())
}

proof fn search_stops_at(text: Source, at: Int, from: Int) {
  require text.start <= at <= from, text.has(:field_end, at)
  decreases from - at
  claim text.search_back(text.count(:field_end, at), from) == at

  unfold text.search_back(text.count(:field_end, at), from)
  count_grows(text, :field_end, at, from)
  if from > at { search_stops_at(text, at, from - 1) }
}

pub proof fn quote_step(text: Source, at: Int) {
  require text.start <= at
  claim text.in_quotes(at + 1) == (text.in_quotes(at) != (text.byte(at) == '"'))
}

pub proof fn none_between(text: Source, kind: Kind, from: Int, at: Int, to: Int) {
  require text.start <= from <= at <= to, text.count(kind, to) == text.count(kind, from)
  claim text.count(kind, at) == text.count(kind, from) and (at == to or not text.has(kind, at))

  count_grows(text, kind, from, at)
  count_grows(text, kind, at, to)
}

pub proof fn steps_back(text: Source, at: Int) {
  spec end = text.step_back(at)

  require text.starts_field(at), text.start < at

  claim text.start <= end and text.has(:field_end, end) and text.step_over(end) == at
  claim text.has(:row_end, end) == text.starts_row(at)

  quote_step(text, at - 1)
  quote_step(text, end)
}

pub proof fn field_starts_at(text: Source, at: Int) {
  require text.starts_field(at), at <= text.end()
  claim text.start_of_field(text.count(:field_end, at)) == at

  if at > text.start {
    end = text.step_back(at)
    steps_back(text, at)
    field_ends_at(text, end)
    count_step(text, :field_end, end)
    count_step(text, :field_end, end + 1)
  }
}

proof fn search_finds(text: Source, n: Int, from: Int) {
  spec end = text.search_back(n, from)

  require 0 <= n < text.count(:field_end, from)
  decreases max(from - text.start, 0)

  claim text.start <= end < from and text.has(:field_end, end) and text.count(:field_end, end) == n

  count_step(text, :field_end, from - 1)
  unfold text.search_back(n, from)
  unfold text.search_back(n, from - 1)
  if n < text.count(:field_end, from - 1) { search_finds(text, n, from - 1) }
}

pub proof fn field_exists(text: Source, n: Int) {
  spec (start, end) = (text.start_of_field(n), text.end_of_field(n))

  require 0 <= n < text.count(:field_end, text.end())

  claim text.start <= start <= end < text.end()
  claim text.starts_field(start) and text.count(:field_end, start) == n
  claim text.has(:field_end, end) and text.count(:field_end, end) == n

  search_finds(text, n, text.end())
  if n > 0 {
    before = text.end_of_field(n - 1)
    search_finds(text, n - 1, text.end())
    count_step(text, :field_end, before)
    count_step(text, :field_end, before + 1)
    quote_step(text, before)
    quote_step(text, before + 1)
    if end < start { count_grows(text, :field_end, end, start) }
  }
}
