// A sound row or a comment is read the same way wherever its bytes are moved to.

part of plain

pub spec fn follows_line_ending(bytes: [u8], at: Int) -> Bool {
  0 < at <= bytes.size and is_line_break(bytes[at - 1]) and not is_inside_cr_lf(bytes, at)
}

// Whether `b` has those bytes of `a`, `shift` further on, and neither has a limit.
spec fn has_moved(a: File, b: File, from: Int, to: Int, shift: Int) -> Bool {
  a.limit is none
    and b == File { ..a, bytes: b.bytes }
    and 0 <= from <= to <= a.bytes.size
    and 0 <= shift <= b.bytes.size - to
    and every at in from..to { b.bytes[at + shift] == a.bytes[at] }
}

// The same, and what comes at `to` is the same too, whether that's a byte or the input's end.
spec fn has_moved_through(a: File, b: File, from: Int, to: Int, shift: Int) -> Bool {
  has_moved(a, b, from, to, shift) and b.bytes.get(to + shift) == a.bytes.get(to)
}

pub spec fn is_same_piece(a: File, b: File, start: Int, shift: Int) -> Bool {
  (from, moved) = (a.text_start(start), b.text_start(start + shift))
  0 <= start < a.bytes.size
    and 0 <= start + shift < b.bytes.size
    and b.piece(start + shift).end == a.piece(start).end + shift
    and if a.piece(start).shape is :sound(_, _) {
      b.piece(start + shift).shape == a.piece(start).shape
        and b.stop(moved, moved) - moved == a.stop(from, from) - from
    } else {
      b.piece(start + shift).shape is :broken(_, :comment)
    }
}

spec fn File.next_break(self, at: Int) -> Int {
  opaque

  require 0 <= at <= @bytes.size
  decreases @bytes.size - at
  claim at <= result <= @bytes.size and (result == @bytes.size or is_line_break(@bytes[result]))
  claim every other in at..result { not is_line_break(@bytes[other]) }

  if at == @bytes.size or is_line_break(@bytes[at]) { at } else { @next_break(at + 1) }
}

spec fn File.is_whole_piece(self, start: Int) -> Bool {
  @limit is none
    and 0 <= start < @bytes.size
    and @piece(start).shape is :sound(_, _) | :broken(_, :comment)
}

// Where such a piece's line ending is.
spec fn File.text_end(self, start: Int) -> Int {
  require 0 <= start < @bytes.size

  from = @text_start(start)
  if has_comment_byte(@bytes, from, @comment_byte) { @next_break(from) } else { @stop(from, from) }
}

proof fn whole_piece_ends(file: File, start: Int) {
  spec (from, to) = (file.text_start(start), file.text_end(start))

  require file.is_whole_piece(start)

  claim to == file.bytes.size or is_line_break(file.bytes[to])
  claim file.piece(start).end == to + ending_size(file.bytes, to)

  line_goes_on(file, from, from, file.next_break(from))
}

// The piece is among bytes that moved together, up to the end of a line or of both inputs.
pub proof fn piece_moves(a: File, b: File, start: Int, end: Int, shift: Int) {
  require a.is_whole_piece(start), a.piece(start).end <= end, has_moved(a, b, start, end, shift)
  require b.text_start(start + shift) == a.text_start(start) + shift
  require start + shift == 0 or is_line_break(b.bytes[start + shift - 1])
  require (end == a.bytes.size and end + shift == b.bytes.size)
    or (end < a.bytes.size and follows_line_ending(b.bytes, end + shift))
  claim is_same_piece(a, b, start, shift)

  (from, to) = (a.text_start(start), a.text_end(start))
  whole_piece_ends(a, start)
  prove ending_size(b.bytes, to + shift) == ending_size(a.bytes, to)
  if not has_comment_byte(a.bytes, from, a.comment_byte) {
    stop_moves(a, b, from, from, shift)
    progress_moves(a, b, from, to, shift)
  }
}

proof fn stop_moves(a: File, b: File, from: Int, at: Int, shift: Int) {
  require 0 <= from <= at <= a.bytes.size, has_moved_through(a, b, from, a.stop(from, at), shift)
  decreases a.bytes.size - at
  claim b.stop(from + shift, at + shift) == a.stop(from, at) + shift

  progress_moves(a, b, from, at, shift)
  if at < a.stop(from, at) { stop_moves(a, b, from, at + 1, shift) }
}

proof fn progress_moves(a: File, b: File, from: Int, at: Int, shift: Int) {
  spec (read, moved) = (a.progress(from, at), b.progress(from + shift, at + shift))

  require has_moved(a, b, from, at, shift)
  decreases at - from

  claim moved.state == read.state and moved.value == read.value and moved.values == read.values
  claim (moved.stray is none) == (read.stray is none)

  if from < at { progress_moves(a, b, from, at - 1, shift) }
}
