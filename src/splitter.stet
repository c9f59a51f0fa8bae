// Cuts the input into pieces, each of which is a row or a failed attempt at one. Each piece starts
// where the one before it ended, which is why no byte is lost or given twice.

import ./batch { max_window_size }
import ./buffer { Buffer }
import ./index { Index }
import ./options { Separator }
import ./records { Fields, Position, Reason }
import ./scanner { Scanner }
import ./source_rows { SourceRow }

// How much is scanned at a time, so that the bytes are still in the cache when they're handed out.
// A restart throws a batch away, so batches start small again after one, and double from there.
const max_batch_size = 2048
const min_batch_size = 64

// The index costs more to start than the scanner does, so it isn't tried on less than this.
const min_window_size = 512

// If damage stops the index this soon, there's probably more, so the scanner takes over for a
// while.
const min_useful_size = 1024
const index_pause = 16_384

const line_break = ascii_set("\r\n")
const byte_order_mark: [u8; 3] = [0xEF, 0xBB, 0xBF]

// A broken piece has no fields.
pub data Piece { position: Position, shape: Shape, field_count: Int, is_blank: Bool }

// A stray quote opens nothing, so its row still has a known end. A broken field leaves that
// unknown, and its piece is cut at the end of the line that the field starts on.
pub type Shape = sound | stray_quote(at: Int) | broken(BrokenField)

pub data BrokenField { start: Int, reason: Reason }

pub type Splitter {
  pub readonly scanner: Scanner,
  pub readonly is_finished: Bool = false,
  max_record_bytes: Int?,
  pub readonly buffer: Buffer = Buffer.new(),
  mark_size: Int = 0,
  batch_size: Int = min_batch_size,

  index_from: Int = 0,     // The index isn't tried on a row before this, except on a push.
  no_row_within: Int = 0,  // An input of just this size holds no piece past those in the index.

  // What's known of the front piece so far.
  pub readonly start: Int = 0,
  line: Int = 1,
  shape: Shape = :sound,
  searched_to: Int = 0,  // A broken field's line has no break before this offset.

  pub readonly row: ProofOnly<SourceRow>,  // The one that `advance` last moved past.
}

pub fn Splitter.new(separator: Separator, max_record_bytes: Int?) -> Splitter {
  scanner = Scanner.new(separator)
  row: ProofOnly<SourceRow> = proof_only(SourceRow { text: scanner.text, from: 0, to: 0 })
  Splitter { scanner, max_record_bytes, row }
}

// May forget the bytes before the offset `keep_from`.
pub inline fn Splitter.release(edit self, keep_from: Int) {
  // The scanner can be one byte behind, when a batch ends between CR and LF.
  @buffer.release(min(keep_from, @scanner.offset))
}

pub fn Splitter.push(edit self, chunk: [u8]) { @buffer.add(chunk) }

// Adds a chunk, and if that's worthwhile, moves past the rows that `rows` can list as it's copied.
pub inline fn Splitter.push_and_index(edit self, chunk: [u8], edit rows: Index) {
  // The bytes that are already here get read again, so there mustn't be more than in the chunk.
  held = @received() - @start
  size = @window_size(held + chunk.size)
  if chunk.size < max(held, min_window_size) or size < held + min_window_size or not @can_index() {
    return @push(chunk)
  }

  @index_window(edit rows, size, chunk[..size - held])
  @push(chunk[size - held..])
}

pub fn Splitter.finish(edit self) { @is_finished = true }

pub inline fn Splitter.bytes(self, start: Int, end: Int) -> [u8] { @buffer.bytes(start, end) }

fn Splitter.received(self) -> Int { @buffer.end }

pub fn Splitter.is_too_long(self, size: Int) -> Bool {
  @max_record_bytes is some(limit) and size > limit
}

// How far the front piece may be read. The byte just past the limit could still be its line break.
// Nothing later may count, or the outcome would depend on how much had been pushed.
fn Splitter.horizon(self) -> Int {
  if @max_record_bytes is some(limit) and @received() - @text_start() > limit {
    return @text_start() + limit + 1
  }

  @received()
}

// Moves past as many sound rows as `rows` can list at once. Returns false if there are none.
pub fn Splitter.advance_by_index(edit self, edit rows: Index) -> Bool {
  size = @window_size(@received() - @start)
  if size < min_window_size or @start < @index_from or not @can_index() { return false }

  @index_window(edit rows, size, [])
  rows.has_row()
}

// No row in a window is over the limit, since the whole window isn't.
fn Splitter.window_size(self, available: Int) -> Int {
  min(available, min(max_window_size, @max_record_bytes else Int.max_value()))
}

// The index leaves a byte order mark to the scanner, and also whatever that has already found.
fn Splitter.can_index(self) -> Bool {
  @start > 0 and not @scanner.has_row() and @scanner.fault is none and @shape is :sound
}

// The window is the `size` bytes at `start`, once `incoming` is added.
fn Splitter.index_window(edit self, edit rows: Index, size: Size, incoming: [u8]) {
  (start, line) = (@start, @line)
  is_sound = @buffer.add_by(incoming, start, (edit bytes) => {
    rows.build(edit bytes[..size], incoming, start, line)
  })

  // Another try at the row that stopped the index would stop there again.
  end = start + rows.size()
  is_stuck = not is_sound or end == start
  is_badly_damaged = not is_sound and rows.size() < min_useful_size
  @index_from = end + if is_badly_damaged { index_pause } else { Int(is_stuck) }
  if is_sound { @no_row_within = start + size }
  if end == start { return }

  @line = rows.line_after()
  @scanner.restart(end, @line)
  @batch_size = min_batch_size
  @start = end
}

// Says that the index has seen all that's here, so that there's no need to scan for another row.
pub fn Splitter.needs_input(self) -> Bool { @no_row_within == @received() and not @is_finished }

// Returns the front piece, or none if the input so far doesn't settle it.
//
// A caller that's trying each line in turn says `is_searching`, and then a stray quote breaks its
// field. That keeps a search linear: an attempt can only run past its first line if that has an odd
// number of quotes, and such a line ends any earlier attempt that reaches it.
pub inline fn Splitter.peek(edit self, is_searching: Bool) -> Piece? {
  while not @scanner.has_row() and @shape is not :broken(_) {
    if not @scan_further(is_searching) { return none }
  }

  (text_end, field_count) = if @shape is :broken(_) {
    (try @find_line_end(), 0)
  } else {
    row = @scanner.front_row()
    (Int(row.text_end), row.field_count)
  }

  position = Position { start: @start, end: try @after_line_break(text_end), line: @line }
  Piece { position, shape: @shape, field_count, is_blank: text_end == @text_start() }
}

// Moves past the piece that `peek` returned, which ends at `end`.
pub fn Splitter.advance(edit self, end: Int) {
  if @shape is :broken(_) { return @restart(end) }
  @line = @scanner.front_row().next_line
  @scanner.pop_row()
  @start = end
  @shape = :sound
}

// A shortcut for `peek` and `advance` that suits most rows. It moves past the front piece only if
// that's already scanned, is sound, has `field_count` fields and has no doubled quotes.
pub inline fn Splitter.advance_if_simple(edit self, field_count: Int) -> Position? {
  if not @scanner.has_row() or @shape is not :sound { return none }
  row = @scanner.front_row()
  if row.field_count != field_count or row.has_escapes { return none }

  is_cr_lf = try @bytes(row.text_end, @received()).be16(0) == 0x0D0A
  position = Position { start: @start, end: row.text_end + 1 + Int(is_cr_lf), line: @line }
  @scanner.pop_row()
  @start = position.end
  @line = row.next_line
  position
}

// Moves past just the first line of that piece, and returns where the line ends.
pub fn Splitter.advance_one_line(edit self, end: Int) -> Int {
  piece = @bytes(@start, end)
  line_end = if piece.find_in(line_break) is some(at) {
    @start + at + line_break_size(piece[at..])
  } else {
    end
  }

  if line_end == end { @advance(end) } else { @restart(line_end) }
  line_end
}

fn Splitter.restart(edit self, start: Int) {
  passed = @bytes(@start, start)
  is_mid_line = start < @received() and passed is not [.., '\r' | '\n']
  @line += count_line_breaks(passed)
  @scanner.restart(start, @line)
  @batch_size = min_batch_size
  @start = start
  @shape = :sound

  // The rest of a line that the limit cut must never pass for a row.
  if is_mid_line { @break_field(:continued) }
}

// The fields of the row that `advance` has just moved past, with their doubled quotes.
pub inline fn Splitter.fields(self, position: Position) -> Fields {
  origin = max(position.start, @mark_size)
  Fields { text: @bytes(origin, position.end), ends: @scanner.field_ends(), origin }
}

// Takes one step toward the front piece's end. Returns false if the input has run out.
inline fn Splitter.scan_further(edit self, is_searching: Bool) -> Bool {
  if @scanner.offset == 0 and not @pass_byte_order_mark() { return false }

  scanned = @scanner.offset
  if @scanner.fault is some(:stray_quote(at)) {
    if is_searching { @break_field(:stray_quote(at)) }
    if @shape is :sound { @shape = :stray_quote(at) }
    @scanner.pass_stray_quote()
  } else if @scanner.fault is some(:trailing_text(at)) {
    @break_field(:text_after_quote(at))
  } else if @max_record_bytes is some(limit) and scanned - @text_start() > limit {
    @break_field(:too_long(limit))
  } else if scanned < @received() {
    stop = min(@horizon(), scanned + @batch_size)
    @batch_size = min(2 * @batch_size, max_batch_size)
    @scanner.scan(@buffer.bytes_and_spare(scanned), stop - scanned)
  } else if not @is_finished or @start == scanned {
    return false
  } else if @scanner.is_in_quotes() {
    @break_field(:unclosed_quote(@field_start()))
  } else {
    @scanner.end_last_row()
  }

  true
}

// Returns false if too little has come to tell whether the input starts with a mark.
fn Splitter.pass_byte_order_mark(edit self) -> Bool {
  input = @bytes(0, @received())
  if not input.starts_with(byte_order_mark) {
    return @is_finished or not byte_order_mark.starts_with(input)
  }

  @mark_size = byte_order_mark.size
  @scanner.restart(@mark_size, @line)
  true
}

// A byte order mark is part of the first piece, but not of its first field.
fn Splitter.text_start(self) -> Int { max(@start, @mark_size) }

// Where the field that's being scanned starts.
fn Splitter.field_start(self) -> Int {
  @scanner.last_separator().map(at => at + 1) else @text_start()
}

fn Splitter.break_field(edit self, reason: Reason) {
  @searched_to = @field_start()
  @shape = :broken(BrokenField { start: @searched_to, reason })
}

// Finds the end of a broken field's line, or the place where the limit cuts it.
fn Splitter.find_line_end(edit self) -> Int? {
  rest = @bytes(@searched_to, @horizon())
  @searched_to += rest.find_in(line_break) else rest.size
  if @is_too_long(@searched_to - @text_start()) { return @searched_to - 1 }
  if @searched_to < @received() or @is_finished { @searched_to } else { none }
}

// Steps over the line break at `at`, if there's one. A CR has to wait for the byte after it.
fn Splitter.after_line_break(self, at: Int) -> Int? {
  rest = @bytes(at, @received())
  if rest is ['\r'] and not @is_finished { none } else { at + line_break_size(rest) }
}

fn line_break_size(bytes: [u8]) -> Int {
  match bytes {
    ['\r', '\n', ..] => 2
    ['\r' | '\n', ..] => 1
    else => 0
  }
}

fn count_line_breaks(bytes: [u8]) -> Int {
  var count = 0
  for at, byte in bytes {
    if byte == '\n' or (byte == '\r' and bytes.get(at + 1) != '\n') { count += 1 }
  }

  count
}
