// The splitter's fast way, which hands a window of the input to the index and moves past all the
// rows that it lists.

part of splitter

// Adds a chunk, and if that's worthwhile, moves past the rows that `rows` can list as it's copied.
pub inline fn Splitter.push_and_index(edit self, chunk: [u8], edit rows: Index) {
  proved require @can_take(chunk) and is_spent(rows)
  claim @has_listed(old @start, rows) and @input() == (old self).input() + chunk

  held = @received() - @start
  size = @window_size(held + chunk.size)
  if not index_policy.suits_push(held, chunk.size, size) or not @can_index() { return @push(chunk) }

  @index_window(edit rows, size, chunk[..size - held])
  @push(chunk[size - held..])
}

// Moves past as many sound rows as `rows` can list at once. Returns false if there are none.
pub fn Splitter.advance_by_index(edit self, edit rows: Index) -> Bool {
  proved require @is_valid() and is_spent(rows)
  claim @has_listed(old @start, rows)
    and @input() == (old self).input()
    and result == rows.has_row()

  size = @window_size(@received() - @start)
  if not @index_policy.suits_window(@start, size) or not @can_index() { return false }

  @index_window(edit rows, size, [])
  rows.has_row()
}

// Says that the index has seen all that's here, so that there's no need to scan for another row.
pub fn Splitter.needs_input(self) -> Bool { @no_row_within == @received() and not @is_finished }

// Whether `rows` has been read to its end, and can be built again.
pub spec fn is_spent(rows: Index) -> Bool { rows.is_valid() and not rows.has_row() }

// Whether the input from `start` up to the front piece is all in `rows`, and none of it is read
// yet.
pub spec fn Splitter.has_listed(self, start: Int, rows: Index) -> Bool {
  @is_valid()
    and rows.is_valid()
    and if rows.has_row() {
      @follows(rows) and rows.start == start and rows.cursor() == 0
    } else {
      @start == start
    }
}

// No row in a window is over the limit, since the whole window isn't.
fn Splitter.window_size(self, available: Int) -> Int {
  min(available, min(max_window_size, @max_record_bytes else Int.max_value()))
}

// The index leaves a byte order mark to the scanner, and also whatever that has already found.
fn Splitter.can_index(self) -> Bool {
  @start > @mark_end and not @scanner.has_row() and @scanner.fault is none and @shape is :sound
}

// The window is the `size` bytes at `start`, once `incoming` is added.
fn Splitter.index_window(edit self, edit rows: Index, size: Size, incoming: [u8]) {
  proved require @can_take(incoming)
    and @can_index()
    and rows.is_valid()
    and not @exceeds_limit(size)
  proved require fits_window(@input().size - @start, size, incoming)
  claim @has_listed(old @start, rows) and @input() == (old self).input() + incoming

  start = @start
  proof open(self)
  is_sound = add_and_index(edit @buffer, edit rows, start, @line, size, incoming)
  proof {
    stays_valid(old self, self)
    index.about_index(rows)
    window_ends(self, rows)
  }

  @index_policy.note_try(start, rows.size(), is_sound)
  if is_sound { @no_row_within = start + size }
  if rows.size() == 0 { return }

  @jump_to(start + rows.size(), rows.line_after())
  proof starts_afresh(self)
}

spec fn fits_window(held: Int, size: Int, incoming: [u8]) -> Bool {
  1 <= size <= max_window_size
    and if incoming.size == 0 { size <= held } else { size == held + incoming.size }
}

fn add_and_index(
  edit buffer: Buffer,
  edit rows: Index,
  start: Size,
  line: Size,
  size: Size,
  incoming: [u8],
) -> Bool {
  require buffer.start <= start <= buffer.end, buffer.end + incoming.size <= max_input_size
  require 1 <= size <= max_window_size, incoming.size <= size <= buffer.end + incoming.size - start
  proved require buffer.is_valid() and line <= start + 1
  proved require rows.is_valid() and fits_window(buffer.end - start, size, incoming)
  claim buffer.is_valid() and buffer.input == old buffer.input + incoming
  claim rows.is_valid()
    and rows.is_built()
    and rows.source.bytes == buffer.input[start..start + size]
  claim rows.start == start and rows.line == line and rows.cursor() == 0

  buffer.add_by(
    incoming,
    start,
    (edit bytes) => rows.build(edit bytes[..size], incoming, start, line),
  )
}
