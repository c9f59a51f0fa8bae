// Cuts the input into pieces, each of which is a row, a failed attempt at one or a comment. Each
// piece starts where the one before it ended, which is why no byte is lost or given twice. This
// file finds the front piece and moves past it, and each part says at its top what it adds.

part splitter_index, splitter_opening, splitter_scan, splitter_rules, proofs/splitter

must only panic explicitly

import ./agreement { Mirror }
import ./batch { max_window_size }
import ./buffer { Buffer }
import ./byte_order_mark
import ./cursor { Cursor, State }
import ./index { Index }
import ./index_policy { IndexPolicy }
import ./line_breaks
import ./options { CommentByte, Options, Positive, max_input_size }
import ./plain { File, ending_size, is_inside_cr_lf, is_line_break, line_at }
import ./records { Fields, Position, Reason }
import ./scanner { Scanner }
import ./source_rows { SourceRow, has_copy }
import ./syntax { Source }

// How much is scanned at a time, so that the bytes are still in the cache when they're handed out.
// Scans start small after a jump, and double from there.
const max_scan_size = 2048
const min_scan_size = 64

type ScanSize = Int where min_scan_size <= it <= max_scan_size

// Only a piece that's a whole row has fields.
pub data Piece { position: Position, shape: Shape, field_count: Int, is_blank: Bool }

pub type Shape =
  | sound
  | stray_quote(at: Int)  // It opens nothing, so its row still has a known end.
  | broken(BrokenField)   // Nothing says where its record ends.
  | overlong(limit: Int)  // It passed the limit with no field broken.
  | comment

// A piece that isn't a whole row stops at the end of a line, or at the limit if that's sooner. The
// line is a comment's own, or else the one that the latest field starts on.
pub inline fn Shape.is_whole_row(self) -> Bool { self is :sound | :stray_quote(_) }

// Why a piece of this shape is rejected, whatever its width.
pub inline fn Shape.reason(self) -> Reason? {
  match self {
    :sound => none
    :stray_quote(at) => :stray_quote(at)
    :broken(field) => field.reason
    :overlong(limit) => :too_long(limit)
    :comment => :comment
  }
}

pub data BrokenField { start: Int, reason: Reason }

// Some or all of a record that a cursor follows.
pub data Part { position: Position, is_last: Bool }

pub type Splitter {
  pub readonly scanner: Scanner,
  pub readonly is_finished: Bool = false,
  pub readonly max_record_bytes: Positive?,
  pub readonly comment_byte: CommentByte?,
  pub readonly buffer: Buffer = Buffer.new(),
  mark_end: Int = 0,  // Of the latest byte order mark that's in no field.
  scan_size: ScanSize = min_scan_size,

  index_policy: IndexPolicy = IndexPolicy.new(),
  no_row_within: Int = 0,  // An input of just this size holds no piece past those in the index.

  // What's known of the front piece so far.
  pub readonly start: Int = 0,
  line: Int = 1,
  shape: Shape = :sound,
  searched_to: Int = 0,  // Unless it's a whole row, its last line has no break before this offset.
  first_stray: ProofOnly<Int?> = proof_only(none),
  strays_end: ProofOnly<Int> = proof_only(0),

  pub readonly row: ProofOnly<SourceRow>,  // The one that `advance` last moved past.
}

pub fn Splitter.new(options: Options) -> Splitter {
  claim result.is_valid()
    and result.start == 0
    and result.input() == []
    and not result.is_finished
    and not result.gave_up()
  claim result.scanner.separator == options.separator
    and result.max_record_bytes == options.max_record_bytes
    and result.comment_byte == options.comment_byte

  Options { separator, max_record_bytes, comment_byte, .. } = options
  scanner = Scanner.new(separator)
  row: ProofOnly<SourceRow> = proof_only(SourceRow { text: scanner.text, from: 0, to: 0 })
  Splitter { scanner, max_record_bytes, comment_byte, row }
}

// May forget the bytes before the offset `keep_from`.
pub inline fn Splitter.release(edit self, keep_from: Int) {
  proved require @is_valid() and 0 <= keep_from <= @start
  claim @is_valid() and @buffer.start <= max(keep_from, old @buffer.start)
  claim @input().size - @buffer.start <= 2 * (@input().size - keep_from + 1)

  // The scanner can be one byte behind, when a scan ends between CR and LF.
  @buffer.release(min(keep_from, @scanner.offset))
}

pub fn Splitter.push(edit self, chunk: [u8]) {
  proved require @can_take(chunk)
  claim @is_valid() and @input() == (old self).input() + chunk

  @buffer.add(chunk)
}

pub spec fn Splitter.can_take(self, chunk: [u8]) -> Bool {
  @is_valid()
    and (chunk.size == 0 or not @is_finished)
    and @input().size + chunk.size <= max_input_size
}

pub fn Splitter.finish(edit self) {
  proved require @is_valid()
  claim @is_valid() and @is_finished

  @is_finished = true
}

pub inline fn Splitter.bytes(self, start: Int, end: Int) -> [u8] {
  proved require @buffer.is_valid() and @buffer.start <= start <= end <= @input().size

  @buffer.bytes(start, end)
}

fn Splitter.received(self) -> Int { @buffer.end }

// A byte order mark that was passed is part of its piece, but not of the first field.
pub fn Splitter.text_start(self) -> Int { max(@start, @mark_end) }

pub fn Splitter.is_too_long(self, size: Int) -> Bool {
  @max_record_bytes is some(limit) and size > limit
}

// How far the front piece may be read. The byte just past the limit could still be its line break.
// Nothing later may count, or the outcome would depend on how much had been pushed.
fn Splitter.horizon(self) -> Int {
  proved require 0 <= @text_start()

  if @max_record_bytes is some(limit) and @received() - @text_start() > limit {
    return @text_start() + limit + 1
  }

  @received()
}

// Returns the front piece, or none if the input so far doesn't settle it.
//
// A caller that's trying each line in turn says `is_searching`, and then a stray quote breaks its
// field. That keeps a search linear: an attempt can only run past its first line if that has an odd
// number of quotes, and such a line ends any earlier attempt that reaches it.
pub inline fn Splitter.peek(edit self, is_searching: Bool) -> Piece? {
  proved require @is_valid()
  claim @is_valid() and (is_searching or (old self).gave_up() or not @gave_up())
  claim if result is none { @holds_one_piece_at_most() }
  claim if result is some(piece) {
    @has_piece(piece) and @start < piece.position.end <= @input().size
  } else {
    not @is_finished or (@start == @input().size and not @gave_up())
  }

  if @shape is :sound and not @pass_byte_order_mark() { return none }
  if @is_at_comment_byte() and @shape is :sound { @start_comment() }

  while not @scanner.has_row() and @shape.is_whole_row() {
    decreases @steps_left()

    if not @scan_further(is_searching) { return none }
  }

  proof open(self)
  (text_end, field_count) = if @shape.is_whole_row() {
    proof front_row_ends(self)
    row = @scanner.front_row()
    (Int(row.text_end), row.field_count)
  } else {
    (try @find_line_end(), 0)
  }

  position = Position { start: @start, end: try @after_line_break(text_end), line: @line }
  Piece { position, shape: @shape, field_count, is_blank: text_end == @text_start() }
}

// Moves past the piece that `peek` returned, which ends at `end`.
pub fn Splitter.advance(edit self, end: Int) {
  proved require @is_valid() and @ends_at(end)
  claim @is_valid() and @start == end and not @gave_up()
  claim if old @shape is :sound {
    @has_passed(old @start, end) and @row == (old self).front_row()
  }

  if not @shape.is_whole_row() { return @skip_to(end) }
  @pass_row(end, @scanner.front_row().next_line)
}

inline fn Splitter.pass_row(edit self, end: Int, next_line: Int) {
  proved require @is_valid() and @scanner.has_row() and @ends_line(@front_row().to, end)
  proved require @scanner.is_closed
    or next_line == @scanner.first_line + @scanner.text.count(:line_break, @scanner.next_cut())
  claim @is_valid() and @start == end and @shape is :sound and @row == (old self).front_row()
  claim if old @shape is :sound { @has_passed(old @start, end) }

  proof {
    front_row_starts(self)
    front_row_ends(self)
  }

  @row = proof_only(@front_row())
  @scanner.pop_row()
  @start = end
  @line = next_line
  @shape = :sound
  @first_stray = proof_only(none)
  proof scanner.about_scanner(@scanner)
}

// A shortcut for `peek` and `advance` that suits most rows. It moves past the front piece only if
// that's already scanned, is sound, has `field_count` fields and has no doubled quotes.
pub inline fn Splitter.advance_if_simple(edit self, field_count: Int) -> Position? {
  proved require @is_valid()
  claim if result is some(position) {
    @is_valid()
      and @start == position.end
      and not @gave_up()
      and old @start < @start
      and @has_passed(position.start, position.end)
      and @row == (old self).front_row()
      and not @row.has_escapes()
      and (old self).has_piece(Piece {
        position,
        shape: :sound,
        field_count,
        is_blank: @row.from == @row.to,
      })
  } else {
    identical(self, old self)
  }

  if not @scanner.has_row() or @shape is not :sound { return none }
  if @starts_with_mark() != false or @is_at_comment_byte() { return none }
  proof front_row_ends(self)

  row = @scanner.front_row()
  if row.field_count != field_count or row.has_escapes { return none }

  is_cr_lf = try @bytes(row.text_end, @received()).be16(0) == 0x0D0A
  position = Position { start: @start, end: row.text_end + 1 + Int(is_cr_lf), line: @line }
  @pass_row(position.end, row.next_line)
  position
}

// Moves past just the first line of that piece, and returns where the line ends.
pub fn Splitter.advance_one_line(edit self, end: Int) -> Int {
  spec from = (old self).text_start()
  proved require @is_valid() and @ends_at(end)
  claim @is_valid() and old @start < @start and @start == result and not @gave_up()
  claim not @exceeds_any_piece(result - old @start)
  claim every file: File {
    if @could_read(file) {
      0 <= from <= file.bytes.size and result == file.line_end(from, from)
    }
  }

  piece = @bytes(@text_start(), end)
  size = line_breaks.text_size(piece)
  line_end = @text_start() + size + line_breaks.ending_size(piece[size..])
  prove every file: File {
    if @could_read(file) { line_end == file.line_end(from, from) }
  } by {
    line_end_is_plain(self, file, from, from + size, line_end)
  }

  if line_end == end { @advance(end) } else { @skip_to(line_end) }
  line_end
}

// A cursor that has read none of the front piece's text.
pub fn Splitter.cursor(self, state: State) -> Cursor { Cursor { at: @text_start(), state } }

// Moves past the next part of a comment or an overlong record, or returns none if the input so far
// doesn't settle it. `cursor` says how much of the record has been read.
pub fn Splitter.advance_by_part(edit self, edit cursor: Cursor) -> Part? {
  proved require @is_valid() and @can_resume(cursor) and not @gave_up()
  claim @is_valid() and not @gave_up() and @input() == (old self).input()
  claim (result is some(part) and part.is_last) or @can_resume(cursor)
  claim if result is some(part) {
    part.position.start == old @start and old @start < @start and @start == part.position.end
  } else {
    identical(self, old self)
      and @holds_one_piece_at_most()
      and (not @is_finished or @start == @input().size)
  }

  claim every file: File {
    if @could_read(file) {
      is_plain_part(file, (old self).text_start(), old cursor, result, cursor)
    }
  }

  if @start == @received() { return none }

  cursor = cursor.after(@bytes(cursor.at, @horizon()), @scanner.separator)
  is_last = not @is_too_long(cursor.at - @text_start())
  if is_last and cursor.at == @received() and not @is_finished { return none }

  // Text after a closing quote is left as the rest of a line, which starts a search.
  end = try @after_line_break(if is_last { cursor.at } else { cursor.at - 1 })
  position = Position { start: @start, end, line: @line }
  cursor.at = max(cursor.at, end)
  @skip_to(end)
  Part { position, is_last }
}

// Moves the front to `start`, past bytes whose lines the scanner hasn't counted.
fn Splitter.skip_to(edit self, start: Int) {
  proved require @is_valid() and @start < start and @mark_end <= start and @may_start_at(start)
  claim @is_valid() and @start == start and not @gave_up()

  passed = @bytes(@start, start)
  proof plain.lines_of_part(@input(), passed, @start, passed.size)
  is_mid_line = start < @received() and passed is not [.., '\r' | '\n']
  @jump_to(start, @line + line_breaks.count(passed))

  // The rest of a line that the limit cut must never pass for a row.
  if is_mid_line { @break_field(:continued) }
}

// Starts a new piece that the scanner's rows didn't lead up to. What it had scanned ahead was
// wasted, and may soon be again, so its scans start small.
inline fn Splitter.jump_to(edit self, start: Int, line: Int) {
  (@start, @line, @shape, @first_stray) = (start, line, :sound, proof_only(none))
  @scan_size = min_scan_size
  @restart_scanner()
}

// Drops all that the scanner has found, so that it goes on from the start of the front piece's
// text.
inline fn Splitter.restart_scanner(edit self) {
  @scanner.restart(@text_start(), @line)
  @strays_end = proof_only(0)
}

// The fields of the row that `advance` has just moved past, with their doubled quotes.
pub inline fn Splitter.fields(self, position: Position) -> Fields {
  proved require @is_valid() and @has_passed(position.start, position.end)
  proved require @buffer.start <= position.start and position.end <= @input().size
  claim result.origin == @row.from and @row.has_list(:field_end, result.ends)
  claim has_copy(result.text, @row.from, @row.text, @row.from, @row.to)

  origin = max(position.start, @mark_end)
  Fields { text: @bytes(origin, position.end), ends: @scanner.field_ends(), origin }
}

// Finds where the text of a piece that isn't a whole row stops.
fn Splitter.find_line_end(edit self) -> Int? {
  proved require @is_valid() and not @shape.is_whole_row()
  claim @is_valid()
    and if result is some(at) { at == @text_end() and @stops_text(at) } else { not @is_finished }

  size = line_breaks.text_size(@bytes(@searched_to, @horizon()))
  prove every at in @searched_to..@searched_to + size { not is_line_break(@input()[at]) }

  @searched_to += size
  if @is_too_long(@searched_to - @text_start()) { return @searched_to - 1 }
  if @searched_to < @received() or @is_finished { @searched_to } else { none }
}

// Steps over the line break at `at`, if there's one. A CR has to wait for the byte after it.
fn Splitter.after_line_break(self, at: Int) -> Int? {
  proved require @buffer.is_valid() and @buffer.start <= at <= @input().size
  claim if result is some(end) {
    end == at + ending_size(@input(), at) and @knows_ending(at)
  } else {
    not @is_finished and at + 1 == @input().size
  }

  rest = @bytes(at, @received())
  if rest is ['\r'] and not @is_finished { none } else { at + line_breaks.ending_size(rest) }
}
