// Turns a stream's masks into a queue of rows. It keeps offsets in the stream and no bytes, so it
// can stop at any byte and go on from there, and its caller is free to move the bytes about.

import masks
import ./blocks { Carry, Marks, block_size }
import ./syntax { Separator }

// Each holds the offset of the byte at fault.
pub type Fault = stray_quote(Int) | trailing_text(Int)

// The sizes of `ends` and `escapes` once a row is in them, and the line that starts after it.
data Totals { ends: Int = 0, escapes: Int = 0, line: Int = 1 }

// This range leaves room to add a place in a block, so that the hot loop needn't test for overflow.
type BlockStart = Int where 0 <= it < (1 << 56) - block_size

// A block's field ends are written this many at a time, whether or not it has that many. A loop
// that stopped at the last one would be mispredicted in most blocks.
const ends_per_pass = 8

pub type Scanner {
  separator: Separator,
  pub readonly offset: Int = 0,       // The next byte to scan.
  pub readonly fault: Fault? = none,  // What stopped the scan, after all the queued rows.
  carry: Carry = Carry {},

  ends: List<Size> = [],  // Past `found.ends`, this is spare room.
  escapes: List<Size> = [],
  found: Totals = Totals {},

  // A row's share of those lists lies between two neighbors here. The front row's starts at
  // `front`.
  bounds: List<Totals> = [Totals {}],
  front: Int = 0,
}

pub fn Scanner.new(separator: Separator) -> Scanner { Scanner { separator } }

// Scans the `size` bytes that start at `offset`, as far as the first fault. `bytes` goes on for a
// block after them, so that a short block needn't be padded.
pub simd fn Scanner.scan(edit self, bytes: [u8], size: Size) {
  require @fault is none and not @has_row(), size + block_size <= bytes.size

  @forget_popped_rows()
  @ends.grow_to(@found.ends + size + ends_per_pass, 0)

  // Nearly all blocks are whole and have no fault.
  separator = @separator
  var at: Size = 0, carry = @carry, found = @found
  while at + block_size <= size {
    matches = blocks.match_bytes(bytes[at..at + block_size], separator)
    marks = blocks.mark(matches, carry, block_size - 1)
    if (marks.stray_quotes | marks.trailing_text) != 0 { break }
    found = @queue(marks, u64.max_value(), @offset + at, found)
    carry = marks.carry
    at += block_size
  }

  (@offset, @carry, @found) = (@offset + at, carry, found)
  if at < size {
    @scan_last_block(bytes[at..at + block_size], min(size - at, block_size))
  }
}

// Scans a block that has a fault, or of which only the first `size` bytes count.
inline fn Scanner.scan_last_block(edit self, block: [u8], size: Size) {
  require block.size == block_size, 1 <= size <= block_size

  marks = blocks.mark(blocks.match_bytes(block, @separator), @carry, size - 1)
  var trusted = u64.max_value() >> (block_size - size)
  faults = (marks.stray_quotes | marks.trailing_text) & trusted
  if faults != 0 {
    first = faults & (0 -% faults)
    at = @offset + masks.first_set_bit(faults)
    @fault = if (marks.stray_quotes & first) != 0 { :stray_quote(at) } else { :trailing_text(at) }
    trusted = first - 1
  }

  @found = @queue(marks, trusted, @offset, @found)
  @offset += trusted.count_ones()
  @carry = marks.carry
}

// The totals after part of a block. None can pass the number of bytes scanned, so none wraps.
inline fn Totals.after(self, marks: Marks, part: u64) -> Totals {
  Totals {
    ends: @ends +% (marks.field_ends & part).count_ones(),
    escapes: @escapes +% (marks.escapes & part).count_ones(),
    line: @line +% (marks.line_breaks & part).count_ones(),
  }
}

// Queues what's in the trusted part of a block, and returns the new totals.
inline fn Scanner.queue(
  edit self,
  marks: Marks,
  trusted: u64,
  start: BlockStart,
  before: Totals,
) -> Totals {
  var field_ends = marks.field_ends & trusted, slot = before.ends
  while field_ends != 0 {
    edit slots = @ends[slot..][..ends_per_pass]
    for k in 0..ends_per_pass {
      slots[k] = start + masks.first_set_bit(field_ends)
      field_ends = masks.clear_first_set_bit(field_ends)
    }

    slot += ends_per_pass
  }

  var row_ends = marks.row_ends & trusted
  while row_ends != 0 {
    @bounds.push(before.after(marks, row_ends ^ (row_ends - 1)))
    row_ends = masks.clear_first_set_bit(row_ends)
  }

  var escapes = marks.escapes & trusted
  while escapes != 0 {
    @escapes.push(start + masks.first_set_bit(escapes))
    escapes = masks.clear_first_set_bit(escapes)
  }

  before.after(marks, trusted)
}

// Moves the unfinished row to the front of the lists.
fn Scanner.forget_popped_rows(edit self) {
  if @front == 0 { return }
  popped = @bounds[@front]
  @found.ends -= popped.ends
  @found.escapes -= popped.escapes
  @ends.copy_items(popped.ends, 0, @found.ends)
  @escapes.remove_range(0, popped.escapes)
  @bounds.truncate(1)
  @front = 0
}

pub fn Scanner.has_row(self) -> Bool { @front < @bounds.size - 1 }

// `text_end` is the offset of the row's line break, and `next_line` is the line after that.
pub data Outline { field_count: Int, has_escapes: Bool, text_end: Size, next_line: Int }

pub inline fn Scanner.front_row(self) -> Outline {
  before = @bounds[@front]
  after = @bounds[@front + 1]
  Outline {
    field_count: after.ends - before.ends,
    has_escapes: after.escapes != before.escapes,
    text_end: @ends[after.ends - 1],
    next_line: after.line,
  }
}

// Takes the front row off the queue. `field_ends` and `row_escapes` describe it until the next
// scan.
pub fn Scanner.pop_row(edit self) { @front += 1 }

// The offset of the separator or line break after each field of the popped row.
pub inline fn Scanner.field_ends(self) -> [Size] {
  @ends[@bounds[@front - 1].ends..@bounds[@front].ends]
}

// The offset of the second quote of each doubled pair in the popped row.
pub fn Scanner.row_escapes(self) -> [Size] {
  @escapes[@bounds[@front - 1].escapes..@bounds[@front].escapes]
}

pub fn Scanner.is_in_quotes(self) -> Bool { @carry.in_quotes == 1 }

// Queues the last row of an input that doesn't end with a line break.
pub fn Scanner.end_last_row(edit self) {
  @ends.grow_to(@found.ends + 1, 0)
  @ends[@found.ends] = @offset
  @found.ends += 1
  @bounds.push(@found)
}

// The offset of the unfinished row's latest separator.
pub fn Scanner.last_separator(self) -> Int? {
  require not @has_row()

  if @found.ends > @bounds[@front].ends { @ends[@found.ends - 1] } else { none }
}

// Goes on as if the quote at fault were an ordinary byte.
pub fn Scanner.pass_stray_quote(edit self) {
  require @fault is some(:stray_quote(_))

  @offset += 1
  @fault = none
  @carry = Carry { may_open: 0 }
}

// Forgets what was found, and expects a row to start at `offset`.
pub fn Scanner.restart(edit self, offset: Int, line: Int) {
  @offset = offset
  @fault = none
  @carry = Carry {}
  @escapes.clear()
  @found = Totals { line }
  @bounds.truncate(1)
  @front = 0
}
