part of syntax

pub proof fn count_step(text: Source, kind: Kind, at: Int) {
  require text.start <= at
  claim text.count(kind, at + 1) == text.count(kind, at) + Int(text.has(kind, at))

  unfold text.count(kind, at + 1)
}

pub proof fn quotes_are_odd_inside(text: Source, at: Int) {
  require text.start <= at
  decreases at - text.start
  claim text.count(:quote, at) % 2 == Int(text.in_quotes(at))

  if at > text.start {
    quotes_are_odd_inside(text, at - 1)
    count_step(text, :quote, at - 1)
  }
}

pub proof fn count_grows(text: Source, kind: Kind, from: Int, to: Int) {
  require text.start <= from <= to
  decreases to - from
  claim 0 <= text.count(kind, to) - text.count(kind, from) <= to - from
  claim if from < to and text.has(kind, from) { text.count(kind, from) < text.count(kind, to) }

  if from < to {
    count_grows(text, kind, from, to - 1)
    count_step(text, kind, to - 1)
  }
}

// The next row starts after a row's line ending, whose second byte counts for nothing.
pub proof fn row_follows(text: Source, at: Int) {
  spec next = text.step_over(at)

  require text.start <= at, text.has(:row_end, at)

  claim text.starts_row(next)
  claim text.count(:row_end, next) == text.count(:row_end, at) + 1
  claim text.count(:field_end, next) == text.count(:field_end, at + 1)
  claim text.count(:line_break, next) == text.count(:line_break, at + 1)
  claim text.count(:escape, next) == text.count(:escape, at + 1)

  count_step(text, :row_end, at)
  count_step(text, :row_end, at + 1)
  count_step(text, :field_end, at + 1)
  count_step(text, :line_break, at + 1)
  count_step(text, :escape, at + 1)
  prove not text.in_quotes(at + 1)
}

pub proof fn field_ends_at(text: Source, at: Int) {
  require text.start <= at < text.end(), text.has(:field_end, at)
  claim text.end_of_field(text.count(:field_end, at)) == at

  search_stops_at(text, at, text.end())
}

proof fn search_stops_at(text: Source, at: Int, from: Int) {
  require text.start <= at <= from, text.has(:field_end, at)
  decreases from - at
  claim text.search_back(text.count(:field_end, at), from) == at

  unfold text.search_back(text.count(:field_end, at), from)
  count_grows(text, :field_end, at, from)
  if from > at { search_stops_at(text, at, from - 1) }
}
