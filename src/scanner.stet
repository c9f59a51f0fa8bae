// Turns a stream's masks into a queue of rows. It keeps offsets in the stream and no bytes, so it
// can stop at any byte and go on from there, and its caller is free to move the bytes about.

import masks
import ./blocks { Carry, block_size }

// Each holds the offset of the byte at fault.
pub type Fault = stray_quote(Int) | trailing_text(Int)

// The size of `ends` once this row's fields are in it, and the line that the next row starts on.
data RowEnd { end_count: Int, next_line: Int }

// A block's field ends are written this many at a time, whether or not it has that many. A loop
// that stopped at the last one would be mispredicted in most blocks.
const ends_per_pass = 8

pub type Scanner {
  separator: u8,
  pub readonly offset: Int = 0,       // The next byte to scan.
  pub readonly fault: Fault? = none,  // What stopped the scan, after all the queued rows.
  line: Int = 1,
  carry: Carry = Carry {},

  // Three queues, each with the index of its front. Past `end_count`, `ends` is spare room.
  ends: List<Int> = [],
  end_count: Int = 0,
  first_end: Int = 0,
  rows: List<RowEnd> = [],
  first_row: Int = 0,
  escapes: List<Int> = [],
  first_escape: Int = 0,

  // Where the row that was popped last starts in `ends` and in `escapes`.
  popped_end: Int = 0,
  popped_escape: Int = 0,
}

pub fn Scanner.new(separator: u8) -> Scanner { Scanner { separator } }

// Scans the bytes that start at `offset`, as far as the first fault.
pub simd fn Scanner.scan(edit self, bytes: [u8]) {
  require @fault is none and not @has_row()

  @forget_popped_rows()
  @ends.grow_to(@end_count + bytes.size + ends_per_pass, 0)

  var at: Size = 0
  while at + block_size <= bytes.size {
    if not @scan_block(bytes[at..at + block_size], block_size - 1) { return }
    at += block_size
  }

  tail = bytes[at..]
  if not tail.is_empty() {
    var padded = [u8(0); block_size]
    padded[..tail.size].copy_from(tail)
    _ = @scan_block(padded, tail.size - 1)
  }
}

// Scans a block up to its byte `last`. Returns false if a fault stopped it.
inline fn Scanner.scan_block(edit self, block: [u8], last: masks.Lane64) -> Bool {
  require block.size == block_size

  marks = blocks.mark(blocks.match_bytes(block, @separator), @carry, last)
  var trusted = u64.max_value() >> (63 - last)
  faults = (marks.stray_quotes | marks.trailing_text) & trusted
  if faults != 0 {
    first = faults & (0 -% faults)
    at = @offset + masks.first_set_bit(faults)
    @fault = if (marks.stray_quotes & first) != 0 { :stray_quote(at) } else { :trailing_text(at) }
    trusted = first - 1
  }

  @queue(marks, trusted)
  @line += marks.line_breaks_in(trusted)
  @offset += trusted.count_ones()
  @carry = marks.carry
  faults == 0
}

inline fn Scanner.queue(edit self, marks: blocks.Marks, trusted: u64) {
  offset = @offset
  end_count = @end_count

  var field_ends = marks.field_ends & trusted, slot = end_count
  @end_count += field_ends.count_ones()
  while field_ends != 0 {
    edit slots = @ends[slot..slot + ends_per_pass]
    for k in 0..ends_per_pass {
      slots[k] = offset + masks.first_set_bit(field_ends)
      field_ends = masks.clear_first_set_bit(field_ends)
    }

    slot += ends_per_pass
  }

  var row_ends = marks.row_ends & trusted
  while row_ends != 0 {
    through_end = row_ends ^ (row_ends - 1)
    @rows.push(RowEnd {
      end_count: end_count + (marks.field_ends & through_end).count_ones(),
      next_line: @line + marks.line_breaks_in(through_end),
    })

    row_ends = masks.clear_first_set_bit(row_ends)
  }

  var escapes = marks.escapes & trusted
  while escapes != 0 {
    @escapes.push(offset + masks.first_set_bit(escapes))
    escapes = masks.clear_first_set_bit(escapes)
  }
}

fn Scanner.forget_popped_rows(edit self) {
  if @rows.is_empty() { return }
  @ends.copy_items(@first_end, 0, @end_count - @first_end)
  @end_count -= @first_end
  @escapes.remove_range(0, @first_escape)
  @rows.clear()
  (@first_end, @first_row, @first_escape) = (0, 0, 0)
}

pub fn Scanner.has_row(self) -> Bool { @first_row < @rows.size }

pub fn Scanner.field_count(self) -> Int { @rows[@first_row].end_count - @first_end }

// The line that starts after the front row.
pub fn Scanner.next_line(self) -> Int { @rows[@first_row].next_line }

// The offset of the front row's line break.
pub fn Scanner.row_end(self) -> Int { @ends[@rows[@first_row].end_count - 1] }

// Takes the front row off the queue. `field_ends` and `row_escapes` describe it until the next
// scan.
pub fn Scanner.pop_row(edit self) {
  row_end = @row_end()
  (@popped_end, @popped_escape) = (@first_end, @first_escape)
  while @first_escape < @escapes.size and @escapes[@first_escape] < row_end { @first_escape += 1 }
  @first_end = @rows[@first_row].end_count
  @first_row += 1
}

// The offset of the separator or line break after each field of the popped row.
pub fn Scanner.field_ends(self) -> [Int] { @ends[@popped_end..@first_end] }

// The offset of the second quote of each doubled pair in the popped row.
pub fn Scanner.row_escapes(self) -> [Int] { @escapes[@popped_escape..@first_escape] }

pub fn Scanner.is_in_quotes(self) -> Bool { @carry.in_quotes == 1 }

// Queues the last row of an input that doesn't end with a line break.
pub fn Scanner.end_last_row(edit self) {
  @ends.grow_to(@end_count + 1, 0)
  @ends[@end_count] = @offset
  @end_count += 1
  @rows.push(RowEnd { end_count: @end_count, next_line: @line })
}

// The offset of the unfinished row's latest separator.
pub fn Scanner.last_separator(self) -> Int? {
  require not @has_row()

  if @end_count > @first_end { @ends[@end_count - 1] } else { none }
}

// Goes on as if the quote at fault were an ordinary byte.
pub fn Scanner.pass_stray_quote(edit self) {
  require @fault is some(:stray_quote(_))

  @offset += 1
  @fault = none
  @carry = Carry { may_open: 0 }
}

// Forgets what was found, and expects a row to start at `offset`.
pub fn Scanner.restart(edit self, offset: Int, line: Int) {
  (@offset, @line) = (offset, line)
  @fault = none
  @carry = Carry {}
  @rows.clear()
  @escapes.clear()
  (@end_count, @first_end, @first_row, @first_escape) = (0, 0, 0, 0)
}
