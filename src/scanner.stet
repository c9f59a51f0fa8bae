// Turns a stream's masks into a queue of rows. It keeps offsets in the stream and no bytes, so it
// can stop at any byte and go on from there, and its caller is free to move the bytes about.

part proofs/scanner

must only panic explicitly

import masks
import ./bits { is_left, low_bits }
import ./blocks { Carry, Structure, block_size }
import ./options { Separator, max_input_size }
import ./syntax { Kind, Source }

// Each holds the offset of the byte at fault.
pub type Fault = stray_quote(Int) | trailing_text(Int)

// How far `ends` and `escapes` are filled at some point in the text, and the line that it's on.
data Extent { ends: Int = 0, escapes: Int = 0, line: Int = 1 }

// This range leaves room to add a place in a block, so that the hot loop needn't test for overflow.
type BlockStart = Int where 0 <= it < (1 << 56) - block_size

// A block's field ends are written this many at a time, whether or not it has that many. A loop
// that stopped at the last one would be mispredicted in most blocks.
const ends_per_pass = 8

pub type Scanner {
  pub readonly separator: Separator,
  pub readonly offset: Int = 0,       // The next byte to scan.
  pub readonly fault: Fault? = none,  // What stopped the scan, after all the queued rows.
  carry: Carry = Carry {},

  ends: List<Size> = [],  // Past `found.ends`, this is spare room.
  escapes: List<Size> = [],
  found: Extent = Extent {},

  // A row's share of those lists lies between two neighbors here. The front row's starts at
  // `front`.
  bounds: List<Extent> = [Extent {}],
  front: Int = 0,

  // What has been scanned since the last restart, and the line that it starts on. A stray quote
  // that was passed is another byte here, and the bytes past `scanned()` mean nothing.
  pub readonly text: ProofOnly<Source>,
  pub readonly first_line: ProofOnly<Int> = proof_only(1),
  pub readonly is_closed: ProofOnly<Bool> = proof_only(false),  // By a line break that's made up.
  cuts: ProofOnly<List<Int>> = proof_only([0]),  // The offset that each of `bounds` counts up to.
}

pub spec fn Scanner.scanned(self) -> Int { @offset + Int(@is_closed) }

// The offset just after the line break that's before the front row. For CR LF, that's the LF's.
pub spec fn Scanner.front_cut(self) -> Int { @cuts.get(@front) else 0 }

// The same for the row after it, and for the popped row.
pub spec fn Scanner.next_cut(self) -> Int { @cuts.get(@front + 1) else 0 }
pub spec fn Scanner.popped_cut(self) -> Int { @cuts.get(@front - 1) else 0 }
pub spec fn Scanner.has_popped(self) -> Bool { @front > 0 }

// Whether the scanner knows just what a byte-by-byte reader of its text would.
pub spec fn Scanner.is_valid(self) -> Bool {
  opaque
  @offset <= max_input_size
    and @scanned() <= @text.end()
    and @lists_to(@scanned(), @found)
    and @text.is_sound_to(@scanned())
    and @has_true_fault()
    and (@fault is not none or @is_closed or @carry.is_at(@text, @offset))
}

pub spec fn Scanner.has_true_fault(self) -> Bool {
  match @fault {
    none => true
    some(:stray_quote(at)) => at == @offset and not @is_closed and @text.has(:stray_quote, at)
    some(:trailing_text(at)) => at == @offset and not @is_closed and @text.has(:trailing_text, at)
  }
}

// Whether the lists have each field end, doubled quote and row between the first cut and `end`.
spec fn Scanner.lists_to(self, end: Int, found: Extent) -> Bool {
  @text.separator == @separator
    and 0 <= @text.start <= @base() <= end
    and 1 <= @first_line <= @text.start + 1
    and found.ends == @listed(:field_end, end)
    and found.escapes == @listed(:escape, end)
    and (@is_closed or found.line == @first_line + @text.count(:line_break, end))
    and @lists(:field_end, @ends, found.ends)
    and @lists(:escape, @escapes, found.escapes)
    and @escapes.size == found.escapes
    and @lists_rows(end)
    and @bounds.size == @listed(:row_end, end) + 1
    and 0 <= @front < @bounds.size
}

spec fn Scanner.base(self) -> Int { @cuts.first() else 0 }

spec fn Scanner.listed(self, kind: Kind, end: Int) -> Int {
  @text.count(kind, end) - @text.count(kind, @base())
}

spec fn Scanner.lists(self, kind: Kind, items: [Size], size: Int) -> Bool {
  @text.is_listed(kind, @text.count(kind, @base()), items, size)
}

spec fn Scanner.lists_rows(self, end: Int) -> Bool {
  @cuts.size == @bounds.size >= 1 and every r in 0..@bounds.size { @has_bound(r, end) }
}

spec fn Scanner.has_bound(self, r: Int, end: Int) -> Bool {
  0 <= r < min(@cuts.size, @bounds.size)
    and @cuts[r] <= end
    and is_bound(@text, @base(), r, @cuts[r], @bounds[r])
    and (r == 0
      or @is_closed
      or @bounds[r].line == @first_line + @text.count(:line_break, @cuts[r]))
}

// Whether this is the extent of the first `rows` rows after `base`, which end at `cut`.
spec fn is_bound(text: Source, base: Int, rows: Int, cut: Int, extent: Extent) -> Bool {
  opaque
  base <= cut
    and (cut == text.start or text.has(:row_end, cut - 1))
    and rows == text.count(:row_end, cut) - text.count(:row_end, base)
    and extent.ends == text.count(:field_end, cut) - text.count(:field_end, base)
    and extent.escapes == text.count(:escape, cut) - text.count(:escape, base)
}

pub fn Scanner.new(separator: Separator) -> Scanner {
  claim result.is_new_at(0, 1) and result.separator == separator

  Scanner { separator, text: proof_only(Source { bytes: [], start: 0, separator }) }
}

pub spec fn Scanner.is_new_at(self, offset: Int, line: Int) -> Bool {
  @is_valid()
    and @offset == offset
    and @text.start == offset
    and @front_cut() == offset
    and @first_line == line
    and @fault is none
    and not @has_row()
    and not @is_closed
}

// Tells the proofs what comes at `offset`. It does nothing when it runs.
inline fn Scanner.note_bytes(edit self, bytes: ProofOnly<List<u8>>) {
  proved require @is_valid() and not @is_closed
  claim (old @text).is_same_to(@text, @offset) and @text.end() == @offset + bytes.size
  claim every at in @offset..@text.end() { @text.byte(at) == bytes[at - @offset] }
  claim @lists_to(@offset, @found) and @text.is_sound_to(@offset) and @offset <= max_input_size
  claim @text.in_quotes(@offset) == (old @text).in_quotes(@offset)
  claim @text.byte(@offset - 1) == (old @text).byte(@offset - 1)
  claim @fault is not none or @carry.is_at(@text, @offset)

  @text = proof_only(Source { ..@text, bytes: @text.bytes[..@offset - @text.start] + bytes })
  proof lists_survive(old self, self)
}

// Scans the `size` bytes that start at `offset`, as far as the first fault. `bytes` goes on for a
// block after them, so that a short block needn't be padded.
pub simd fn Scanner.scan(edit self, bytes: [u8], size: Size) {
  require @fault is none and not @has_row(), size + block_size <= bytes.size
  proved require @is_valid() and not @is_closed and 1 <= size <= max_input_size - @offset
  claim @is_valid() and @front_cut() == (old self).front_cut()
  claim (old @text).is_same_to(@text, old @offset)
  claim every at in old @offset..old @offset + size { @text.byte(at) == bytes[at - old @offset] }
  claim old @offset < @offset + Int(@fault is not none) <= old @offset + size

  @forget_popped_rows()
  @note_bytes(proof_only(bytes))
  @ends.grow_to(@found.ends + size + ends_per_pass, 0)

  // Nearly all blocks are whole and have no fault.
  separator = @separator
  var at: Size = 0, carry = @carry, found = @found
  while at + block_size <= size {
    invariant at <= size and carry.is_at(@text, @offset + at) and @text.is_sound_to(@offset + at)

    structure = classify_block(
      bytes[at..at + block_size],
      separator,
      carry,
      block_size,
      @text,
      proof_only(@offset + at),
    )
    if (structure.stray_quotes | structure.trailing_text) != 0 { break }
    found = @queue(structure, u64.max_value(), @offset + at, found)
    carry = structure.carry
    at += block_size
  }

  (@offset, @carry, @found) = (@offset + at, carry, found)
  if at < size {
    @scan_last_block(bytes[at..at + block_size], min(size - at, block_size))
  }
}

// Classifies the block of `text` at `start`, of which the first `size` bytes count.
inline fn classify_block(
  block: [u8],
  separator: u8,
  carry: Carry,
  size: Size,
  text: ProofOnly<Source>,
  start: ProofOnly<Int>,
) -> Structure {
  require block.size == block_size, 1 <= size <= block_size
  proved require text.start <= start and carry.is_at(text, start) and separator == text.separator
  proved require every k in 0..block_size { block[k] == text.byte(start + k) }
  claim result.is_of(text, start) and result.carry.is_at(text, start + size)

  matches = blocks.match_bytes(block, separator)
  proof blocks.structure_is_plain(matches, carry, size - 1, text, start)
  blocks.classify(matches, carry, size - 1)
}

// Scans a block that has a fault, or of which only the first `size` bytes count.
inline fn Scanner.scan_last_block(edit self, block: [u8], size: Size) {
  require block.size == block_size, 1 <= size <= block_size
  proved require @lists_to(@offset, @found)
    and @text.is_sound_to(@offset)
    and @carry.is_at(@text, @offset)
  proved require @fault is none
    and not @is_closed
    and @offset + size <= min(max_input_size, @text.end())
  proved require @found.ends + size + ends_per_pass <= @ends.size
  proved require every k in 0..block_size { block[k] == @text.byte(@offset + k) }
  claim @is_valid() and @front_cut() == (old self).front_cut()
  claim old @offset < @offset + Int(@fault is not none) <= old @offset + size

  structure = classify_block(block, @separator, @carry, size, @text, proof_only(@offset))
  var trusted = u64.max_value() >> (block_size - size)
  prove trusted == low_bits(size) by bits
  proof {
    blocks.first_fault(structure, @text, @offset, size)
    bits.masked_ones(0, size)
  }

  faults = (structure.stray_quotes | structure.trailing_text) & trusted
  if faults != 0 {
    proof {
      bits.only_first(faults, structure.stray_quotes)
      bits.masked_ones(0, masks.first_set_bit(faults))
    }

    first = faults & (0 -% faults)
    at = @offset + masks.first_set_bit(faults)
    @fault = if (structure.stray_quotes & first) != 0 {
      :stray_quote(at)
    } else {
      :trailing_text(at)
    }

    trusted = first - 1
  }

  @found = @queue(structure, trusted, @offset, @found)
  @offset += trusted.count_ones()
  @carry = structure.carry
}

// The extent after part of a block. `extent_after` proves that none wraps.
inline fn Extent.after(self, structure: Structure, part: u64) -> Extent {
  Extent {
    ends: @ends +% (structure.field_ends & part).count_ones(),
    escapes: @escapes +% (structure.escapes & part).count_ones(),
    line: @line +% (structure.line_breaks & part).count_ones(),
  }
}

// Queues what's in the trusted part of a block, and returns the new extent.
inline fn Scanner.queue(
  edit self,
  structure: Structure,
  trusted: u64,
  start: BlockStart,
  before: Extent,
) -> Extent {
  spec size = trusted.count_ones()
  proved require @can_queue(structure, trusted, start) and @lists_to(start, before)
  proved require before.ends + size + ends_per_pass <= @ends.size
  claim @lists_to(start + size, result) and result.ends <= before.ends + size
  claim @front_cut() == (old self).front_cut()

  proof extent_after(self, structure, start, size, before)
  @queue_ends(structure, trusted, start, before.ends)
  @queue_rows(structure, trusted, start, before)
  @queue_escapes(structure, trusted, start)
  before.after(structure, trusted)
}

spec fn Scanner.can_queue(self, structure: Structure, trusted: u64, start: Int) -> Bool {
  structure.is_of(@text, start)
    and trusted == low_bits(trusted.count_ones())
    and not @is_closed
    and 0 <= @text.start <= @base() <= start <= max_input_size
    and 1 <= @first_line <= @text.start + 1
}

spec fn Scanner.is_extent_at(self, extent: Extent, at: Int) -> Bool {
  extent.ends == @listed(:field_end, at)
    and extent.escapes == @listed(:escape, at)
    and extent.line == @first_line + @text.count(:line_break, at)
}

inline fn Scanner.queue_ends(
  edit self,
  structure: Structure,
  trusted: u64,
  start: BlockStart,
  first_slot: Int,
) {
  spec size = trusted.count_ones()
  spec total = (old self).listed(:field_end, start + size)
  proved require @can_queue(structure, trusted, start) and first_slot == @listed(:field_end, start)
  proved require @lists(:field_end, @ends, first_slot)
    and first_slot <= total <= @ends.size - ends_per_pass
  claim @lists(:field_end, @ends, total)

  var field_ends = structure.field_ends & trusted, slot = first_slot
  spec first = @text.count(:field_end, @base())
  proof bits.all_is_left(field_ends)
  while field_ends != 0 {
    invariant @lists(:field_end, @ends, min(slot, total))

    proof blocks.next_of_kind(
      structure.field_ends,
      :field_end,
      @text,
      start,
      size,
      slot - first_slot,
      field_ends,
    )
    edit slots = @ends[slot..][..ends_per_pass]
    for k in 0..ends_per_pass {
      invariant is_left(structure.field_ends & trusted, slot + k - first_slot, field_ends)
      invariant every j in 0..min(k, total - slot) {
        @text.is_nth(:field_end, first + slot + j, slots[j])
      }

      proof blocks.next_of_kind(
        structure.field_ends,
        :field_end,
        @text,
        start,
        size,
        slot + k - first_slot,
        field_ends,
      )
      slots[k] = start + masks.first_set_bit(field_ends)
      field_ends = masks.clear_first_set_bit(field_ends)
    }

    slot += ends_per_pass
  }

  proof blocks.next_of_kind(
    structure.field_ends,
    :field_end,
    @text,
    start,
    size,
    slot - first_slot,
    field_ends,
  )
}

inline fn Scanner.queue_rows(
  edit self,
  structure: Structure,
  trusted: u64,
  start: BlockStart,
  before: Extent,
) {
  spec size = trusted.count_ones()
  proved require @can_queue(structure, trusted, start) and @is_extent_at(before, start)
  proved require @lists_rows(start) and @bounds.size == @listed(:row_end, start) + 1
  claim @lists_rows(start + size) and @bounds.size == @listed(:row_end, start + size) + 1
  claim (old @cuts).is_prefix_of(@cuts)

  var row_ends = structure.row_ends & trusted
  proof bits.all_is_left(row_ends)

  while row_ends != 0 {
    invariant (old @cuts).is_prefix_of(@cuts) and @lists_rows(start + size)
    invariant @bounds.size <= @listed(:row_end, start + size) + 1

    proof next_bound(
      self,
      structure,
      start,
      size,
      before,
      @bounds.size - (old @bounds).size,
      row_ends,
    )
    @bounds.push(before.after(structure, row_ends ^ (row_ends - 1)))
    @cuts = proof_only(@cuts + [start + masks.first_set_bit(row_ends) + 1])
    row_ends = masks.clear_first_set_bit(row_ends)
  }

  proof blocks.next_of_kind(
    structure.row_ends,
    :row_end,
    @text,
    start,
    size,
    @bounds.size - (old @bounds).size,
    row_ends,
  )
}

inline fn Scanner.queue_escapes(edit self, structure: Structure, trusted: u64, start: BlockStart) {
  spec size = trusted.count_ones()
  proved require @can_queue(structure, trusted, start)
  proved require @lists(:escape, @escapes, @escapes.size)
    and @escapes.size == @listed(:escape, start)
  claim @lists(:escape, @escapes, @escapes.size) and @escapes.size == @listed(:escape, start + size)

  var escapes = structure.escapes & trusted
  proof {
    bits.all_is_left(escapes)
    syntax.count_grows(@text, :escape, start, start + size)
  }

  while escapes != 0 {
    proof blocks.next_of_kind(
      structure.escapes,
      :escape,
      @text,
      start,
      size,
      @escapes.size - (old @escapes).size,
      escapes,
    )
    @escapes.push(start + masks.first_set_bit(escapes))
    escapes = masks.clear_first_set_bit(escapes)
  }

  proof blocks.next_of_kind(
    structure.escapes,
    :escape,
    @text,
    start,
    size,
    @escapes.size - (old @escapes).size,
    escapes,
  )
}

// Moves the unfinished row to the front of the lists.
fn Scanner.forget_popped_rows(edit self) {
  proved require @is_valid() and not @has_row()
  claim @is_valid() and @front_cut() == (old self).front_cut()

  if @front == 0 { return }
  proof about_bound(self, @front)

  popped = @bounds[@front]
  @found.ends -= popped.ends
  @found.escapes -= popped.escapes
  @ends.copy_items(popped.ends, 0, @found.ends)
  @escapes.remove_range(0, popped.escapes)
  @bounds.truncate(1)
  @cuts = proof_only([@front_cut()])
  @front = 0
}

pub fn Scanner.has_row(self) -> Bool { @front < @bounds.size - 1 }

// `text_end` is the offset of the row's line break, and `next_line` is the line after that.
pub data Outline { field_count: Int, has_escapes: Bool, text_end: Size, next_line: Int }

pub inline fn Scanner.front_row(self) -> Outline {
  proved require @is_valid() and @has_row()
  claim result.text_end == @next_cut() - 1
  claim result.field_count
    == @text.count(:field_end, @next_cut()) - @text.count(:field_end, @front_cut())
  claim result.has_escapes
    == (@text.count(:escape, @next_cut()) != @text.count(:escape, @front_cut()))
  claim @is_closed or result.next_line == @first_line + @text.count(:line_break, @next_cut())

  proof about_row(self, @front)

  before = @bounds[@front]
  after = @bounds[@front + 1]
  Outline {
    field_count: after.ends - before.ends,
    has_escapes: after.escapes != before.escapes,
    text_end: @ends[after.ends - 1],
    next_line: after.line,
  }
}

// Takes the front row off the queue. `field_ends` and `row_escapes` describe it until the next
// scan.
pub fn Scanner.pop_row(edit self) {
  proved require @is_valid() and @has_row()
  claim @is_valid() and @has_popped()
  claim @popped_cut() == (old self).front_cut() and @front_cut() == (old self).next_cut()

  @front += 1
}

// Whether these are the offsets of all the bytes of that kind in the popped row.
pub spec fn Scanner.are_popped(self, kind: Kind, items: [Size]) -> Bool {
  first = @text.count(kind, @popped_cut())
  items.size == @text.count(kind, @front_cut()) - first
    and @text.is_listed(kind, first, items, items.size)
}

// The offset of the separator or line break after each field of the popped row.
pub inline fn Scanner.field_ends(self) -> [Size] {
  proved require @is_valid() and @has_popped()
  claim @are_popped(:field_end, result)

  proof about_row(self, @front - 1)

  @ends[@bounds[@front - 1].ends..@bounds[@front].ends]
}

// The offset of the second quote of each doubled pair in the popped row.
pub fn Scanner.row_escapes(self) -> [Size] {
  proved require @is_valid() and @has_popped()
  claim @are_popped(:escape, result)

  @escapes[@bounds[@front - 1].escapes..@bounds[@front].escapes]
}

pub fn Scanner.is_in_quotes(self) -> Bool {
  claim if @is_valid() and @fault is none and not @is_closed { result == @text.in_quotes(@offset) }

  @carry.in_quotes == 1
}

// Queues the last row of an input that doesn't end with a line break.
pub fn Scanner.end_last_row(edit self) {
  proved require @is_valid() and @fault is none and not @is_closed and not @has_row()
  proved require not @text.in_quotes(@offset) and @text.byte(@offset - 1) != '\r'
  claim @is_valid() and @is_closed and @has_row() and (old @text).is_same_to(@text, @offset)
  claim @front_cut() == (old self).front_cut() and @next_cut() == @offset + 1

  @note_bytes(proof_only(['\n']))
  proof one_more_byte(@text, @offset)
  @ends.grow_to(@found.ends + 1, 0)
  @ends[@found.ends] = @offset
  @found.ends += 1
  @bounds.push(@found)
  @cuts = proof_only(@cuts + [@offset + 1])
  @is_closed = proof_only(true)
}

// The offset of the unfinished row's latest separator.
pub fn Scanner.last_separator(self) -> Int? {
  require not @has_row()
  spec count = @text.count(:field_end, @offset)
  proved require @is_valid() and not @is_closed
  claim (result is none) == (count == @text.count(:field_end, @front_cut()))
  claim if result is some(at) {
    @front_cut() <= at < @offset and @text.is_nth(:field_end, count - 1, at)
  }

  proof {
    about_bound(self, @front)
    if @found.ends > @bounds[@front].ends {
      syntax.nth_is_before(@text, :field_end, count - 1, @ends[@found.ends - 1], @front_cut())
    }
  }

  if @found.ends > @bounds[@front].ends { @ends[@found.ends - 1] } else { none }
}

// Goes on as if the quote at fault were an ordinary byte.
pub fn Scanner.pass_stray_quote(edit self) {
  require @fault is some(:stray_quote(_))
  proved require @is_valid() and @offset < max_input_size
  claim @is_valid() and @fault is none and @offset == old @offset + 1
  claim (old @text).is_same_to(@text, old @offset) and @text.is_ordinary_outside(old @offset)

  @note_bytes(proof_only([if @separator == 'x' { 'y' } else { 'x' }]))
  @offset += 1
  @fault = none
  @carry = Carry { may_open: 0 }
}

// Forgets what was found, and expects a row to start at `offset`.
pub fn Scanner.restart(edit self, offset: Int, line: Int) {
  proved require @is_valid() and 1 <= line <= offset + 1 and offset <= max_input_size
  claim @is_new_at(offset, line)

  @text = proof_only(Source { bytes: [], start: offset, separator: @separator })
  (@first_line, @is_closed, @cuts) = (proof_only(line), proof_only(false), proof_only([offset]))
  @offset = offset
  @fault = none
  @carry = Carry {}
  @escapes.clear()
  @found = Extent { line }
  @bounds.truncate(1)
  @front = 0
}
