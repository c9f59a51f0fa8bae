// A table of the sound rows in a window of the input, and of the fields in them. It's the fast way
// to read, and stops at anything that's in doubt.

part proofs/index

must only panic explicitly

import ./batch {
  Batch, batch_size, lists_fields, lists_rows, max_window_size, spans_field, spans_per_pass,
  starts_field, sums_rows,
}
import ./byte_order_mark
import ./options { CommentByte, Separator, max_input_size }
import ./plain
import ./records { Position, Span }
import ./source_rows { SourceRow, has_copy }
import ./syntax { Source }
import ./totals { Totals }

pub type Index {
  pub readonly separator: Separator,
  pub readonly comment_byte: CommentByte?,
  pub readonly source: ProofOnly<Source>,  // The window's bytes.
  pub readonly start: Size = 0,            // The window's offset and line in the whole input.
  pub readonly line: Size = 1,
  rows: List<Totals> = [],  // Row n lies between the totals at n and n + 1.
  spans: List<Span> = [],   // Past the last row's fields, this is spare room.

  front: Size = 1,     // Where the totals after the next row are.
  before: Totals = 0,  // The totals on each side of the popped row.
  after: Totals = 0,

  // A row is simple if these bits of its own totals have this value.
  simple_bits: Totals = totals.escape_bits,
  simple_value: Totals = 0,
  pub readonly width: ProofOnly<Int?> = proof_only(none),
}

// Whether the lists have just the plain rows and fields of a sound stretch of the window.
pub spec fn Index.is_valid(self) -> Bool {
  opaque
  @tests_width() and if @is_built() { @lists_window() and @is_in_step() } else { @front == 1 }
}

spec fn Index.tests_width(self) -> Bool {
  if @width is some(width) {
    @simple_bits == (totals.escape_bits | totals.field_bits)
      and @simple_value == totals.of_fields(u16.of(width) else 0)
  } else {
    @simple_bits == totals.escape_bits and @simple_value == 0
  }
}

spec fn Index.lists_window(self) -> Bool {
  @is_built()
    and @start <= max_input_size
    and @line <= max_input_size + 1
    and @source.start == 0
    and @source.end() <= max_window_size
    and @source.separator == @separator
    and (every n in 0..@rows.size { sums_rows(@source, n, @rows[n]) })
    and lists_fields(@spans, @source, @source.count(:field_end, @size()))
    and @source.is_sound_to(@size())
    and @has_no_comment(@size())
    and (@size() < @source.end() or @source.byte(@size() - 1) != '\r')
}

// Whether none of the rows that start before `end` is a comment.
spec fn Index.has_no_comment(self, end: Int) -> Bool {
  every at in 0..end { not @source.starts_comment(at, @comment_byte) }
}

spec fn Index.is_in_step(self) -> Bool {
  1 <= @front <= @rows.size
    and @after == @rows[@front - 1]
    and (@front == 1 or @before == @rows[@front - 2])
}

pub spec fn Index.is_built(self) -> Bool { @rows.size > 0 }
pub spec fn Index.has_popped(self) -> Bool { @front > 1 }

// Where the next row starts in the window.
pub spec fn Index.cursor(self) -> Int { totals.first(@after) }

pub spec fn Index.row(self) -> SourceRow {
  SourceRow { text: @source, from: totals.first(@before), to: @source.step_back(@cursor()) }
}

pub fn Index.new(separator: Separator, comment_byte: CommentByte? = none) -> Index {
  claim result.is_valid()
    and not result.is_built()
    and result.width is none
    and result.separator == separator
    and result.comment_byte == comment_byte

  Index { separator, comment_byte, source: proof_only(Source { bytes: [], start: 0, separator }) }
}

// A simple row has no doubled quotes. After this, it must also have that many fields.
pub fn Index.expect_width(edit self, field_count: Int) {
  proved require @is_valid()
  claim @is_valid() and @width == field_count

  @width = proof_only(field_count)
  @simple_bits = totals.escape_bits | totals.field_bits

  // No row has no fields, and none in a window has more than a u16 holds.
  @simple_value = totals.of_fields(u16.of(field_count) else 0)
}

// How far ahead of a copy its target is brought into the cache.
const target_lead = 1024

// Lists the rows of a window that starts with one, up to the first misplaced quote or comment.
// Returns whether there was none. The window's last bytes are copied from `incoming` on the way, so
// that the wait for them is spent working.
pub simd fn Index.build(
  edit self,
  edit window: [u8],
  incoming: [u8],
  start: Size,
  line: Size,
) -> Bool {
  require 1 <= window.size <= max_window_size, incoming.size <= window.size
  proved require @is_valid() and start <= max_input_size and line <= max_input_size + 1
  claim window == (old window)[..window.size - incoming.size] + incoming
  claim @is_valid() and @is_built() and @source.bytes == window
  claim @start == start and @line == line and @cursor() == 0

  present = window.size - incoming.size
  spec source = Source { bytes: window[..present] + incoming, start: 0, separator: @separator }
  var batch = Batch.new(proof_only(source))
  var at: Size = 0
  var filled = present
  var sound_size = window.size
  (@start, @line, @front, @after) = (start, line, 1, 0)
  @source = proof_only(source)
  @rows.clear()
  loop {
    invariant batch.source == source and batch.start == at and batch.is_ready()
    invariant sound_size == window.size and source.is_sound_to(at) and @has_no_comment(at)
    invariant filled == max(present, at)
    invariant every k in 0..filled { window[k] == source.bytes[k] }
    invariant lists_fields(@spans, source, source.count(:field_end, at))
    invariant if at == 0 {
      @rows.size == 0
    } else {
      @rows.size == source.count(:row_end, at) + 1 and lists_rows(@rows, source, at)
    }

    end = min(at + batch_size, window.size)
    upcoming = incoming[max(end - present, 0)..]
    if at >= present {
      edit target = window[at..end]
      batch.match_text(incoming[at - present..], @separator, upcoming, (offset, bytes) => {
        invariant every k in 0..min(offset, target.size) { target[k] == source.bytes[at + k] }

        target.prefetch(offset + target_lead)
        target[offset..offset + bytes.size].copy_from(bytes)
      })
    } else {
      // A batch looks at the byte after it too.
      needed = (end + 1).clamp(present, window.size)
      window[present..needed].copy_from(incoming[..needed - present])
      batch.match_text(window[at..], @separator, upcoming, (_, _) => {})
    }

    filled = max(filled, end)
    if batch.classify(upcoming) is some(fault) { sound_size = min(fault, window.size) }
    proof syntax.count_grows(source, :row_end, at, batch.end())
    if @spans.is_empty() { @reserve_for(batch.sum(), window.size.ceil_div(batch_size)) }
    @spans.grow_to(Int(totals.fields(batch.sum())) + spans_per_pass, Span { start: 0, size: 0 })
    batch.list_fields(edit @spans, upcoming)
    open_row = max(@rows.size - 1, 0)
    @rows.grow_to(Int(totals.first(batch.sum())) + 1, 0)
    batch.list_rows(edit @rows, upcoming)
    @rows[0] = 0

    sound = window[..min(end, sound_size)]
    proof syntax.count_grows(source, :row_end, sound.size, batch.end())
    if @find_comment(sound, open_row, proof_only(at)) is some(comment) { sound_size = comment }

    if end == window.size or sound_size < window.size { break }
    batch.advance()
    at = end
  }

  window[filled..].copy_from(incoming[filled - present..])

  // A CR at the window's end could be the first half of a CR LF.
  known_size = min(sound_size, window.size - Int(window.last() == '\r'))
  while @size() > known_size {
    invariant 1 <= @rows.size <= source.count(:row_end, batch.end()) + 1 and @rows[0] == 0
    invariant every n in 0..@rows.size { sums_rows(source, n, @rows[n]) }

    @rows.pop()
  }

  proof syntax.count_grows(source, :field_end, @size(), batch.end())
  prove @tests_width() and @lists_window() and @is_in_step()
  sound_size == window.size
}

// Where the first comment starts in the text, looking at the rows from number `first_row` on. The
// unfinished row counts too, since it may only be a comment's quote that keeps it open. A comment
// may start with a byte order mark.
inline fn Index.find_comment(self, text: [u8], first_row: Size, checked: ProofOnly<Int>) -> Size? {
  proved require @source.start == 0 and has_copy(text, 0, @source, 0, text.size)
  proved require @source.count(:row_end, text.size) < @rows.size
    and every n in 0..@rows.size { sums_rows(@source, n, @rows[n]) }
  proved require 0 <= checked
    and @has_no_comment(checked)
    and first_row == @source.count(:row_end, checked)
  claim @has_no_comment(result else text.size) and if result is some(at) { at < text.size }

  comment_byte = try @comment_byte
  for n in first_row..@rows.size {
    invariant every at in 0..text.size {
      if @source.starts_comment(at, comment_byte) { n <= @source.count(:row_end, at) }
    }

    start = totals.first(@rows[n])
    prove every at in 0..text.size {
      if @source.starts_comment(at, comment_byte) {
        start <= at
          and (at == start
            or (at == start + plain.mark_size and @source.has_mark(start))
            or n < @source.count(:row_end, at))
      }
    } by {
      syntax.comment_is_in_row(@source, at, comment_byte)
      syntax.rows_are_in_order(
        @source,
        start,
        if @source.starts_row(at) { at } else { at - plain.mark_size },
      )
    }

    first = text.get(start) else break
    if first == comment_byte { return start }
    if first == byte_order_mark.first_byte
        and byte_order_mark.is_just_before(comment_byte, text, start) {
      return start
    }
  }

  none
}

// Makes room for that many batches like the first, and an eighth more. Lists that grew by doubling
// would leave as much again behind them in the heap.
fn Index.reserve_for(edit self, first_batch: Totals, batch_count: Size) {
  require batch_count <= max_window_size.ceil_div(batch_size)
  claim @spans == old @spans and @rows == old @rows

  field_count = Int(totals.fields(first_batch)) * batch_count
  row_count = Int(totals.first(first_batch)) * batch_count
  @spans.reserve_exact(field_count + field_count / 8 + spans_per_pass)
  @rows.reserve_exact(row_count + row_count / 8 + 1)
}

// How many of the window's bytes its rows cover.
pub fn Index.size(self) -> Int {
  proved require @is_built()

  totals.first(@rows[@rows.size - 1])
}

pub fn Index.line_after(self) -> Int {
  proved require @is_built()

  @line + totals.lines(@rows[@rows.size - 1])
}

pub inline fn Index.has_row(self) -> Bool { @front < @rows.size }

// Takes the front row off the table. The methods below describe it until the next build.
pub inline fn Index.pop_row(edit self) {
  proved require @is_valid() and @has_row()
  claim @is_valid() and @has_popped() and @row().from == (old self).cursor()

  (@before, @after) = (@after, @rows[@front])
  @front += 1
}

pub inline fn Index.pop_row_if_simple(edit self) -> Bool {
  proved require @is_valid()
  claim @is_valid()
  claim if result {
    (old self).has_row()
      and @has_popped()
      and @row().from == (old self).cursor()
      and not @row().has_escapes()
      and (@width is none or @width == @row().field_count())
  } else {
    identical(self, old self)
  }

  if not @has_row() or ((@rows[@front] -% @after) & @simple_bits) != @simple_value { return false }
  @pop_row()
  proof {
    about_popped_row(self)
    own_totals(self)
    simple_totals(@after -% @before, u16.of(@width else 0) else 0)
  }

  true
}

pub inline fn Index.row_position(self) -> Position {
  proved require @is_valid() and @has_popped()
  claim result.start == @start + @row().from and result.end == @start + @cursor()
  claim result.line == @line + @source.count(:line_break, @row().from)

  Position {
    start: @start + totals.first(@before),
    end: @start + totals.first(@after),
    line: @line + totals.lines(@before),
  }
}

pub inline fn Index.row_bytes(self, window: [u8]) -> [u8] {
  proved require @is_valid() and @has_popped() and @source.end() <= window.size
  claim @row().from <= @cursor() <= window.size and result == window[@row().from..@cursor()]

  proof about_popped_row(self)

  start = Int(totals.first(@before))
  window[start..start + totals.first(@after -% @before)]
}

// Its values still have their doubled quotes.
pub inline fn Index.row_spans(self) -> [Span] {
  proved require @is_valid() and @has_popped()
  claim records.are_spans_of(result, @row())

  first = Int(totals.fields(@before))
  proof {
    about_popped_row(self)
    own_totals(self)
    prove every i in 0..@row().field_count() { @spans[first + i].is_value_of(@row(), i) } by {
      span_is_value(@row(), i, @spans[first + i])
    }
  }

  @spans[first..first + totals.fields(@after -% @before)]
}

pub inline fn Index.row_has_escapes(self) -> Bool {
  proved require @is_valid() and @has_popped()
  claim result == @row().has_escapes()

  proof own_totals(self)
  totals.escapes(@after -% @before) != 0
}
