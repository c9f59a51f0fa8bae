// What a piece can open with that the scanner knows nothing of: a byte order mark, and a comment.

part of splitter

// Whether the front piece starts with a byte order mark that's in no field, or none if too little
// has come to tell. After the input's start, a quote or the comment byte has to follow the mark.
inline fn Splitter.starts_with_mark(self) -> Bool? {
  proved require @is_valid() and @shape is :sound
  claim if result is some(is_mark) {
    @can_tell_mark() and is_mark == @skips_mark()
  } else {
    not @is_finished and @input().size - @start <= plain.mark_size
  }

  rest = @bytes(@start, @received())
  if rest is [first, ..] and first != byte_order_mark.first_byte { return false }
  if @start > 0 and byte_order_mark.has(@scanner.separator) { return false }
  match byte_order_mark.text_after(rest) {
    some(_) if @start == 0 => true
    some([next, ..]) => next == '"' or next == @comment_byte
    _ if not @is_finished and byte_order_mark.starts_with(rest) => none
    else => false
  }
}

// Returns false if too little has come to tell whether there's a mark to pass. The scanner may have
// gone on past one, and taken the quote after it for a stray.
inline fn Splitter.pass_byte_order_mark(edit self) -> Bool {
  proved require @is_valid() and @shape is :sound
  claim @is_valid() and @shape is :sound
  claim if result {
    @knows_mark()
  } else {
    not @is_finished and @input().size - @start <= plain.mark_size
  }

  is_mark = @starts_with_mark() else return false
  if is_mark and @mark_end <= @start {
    @mark_end = @start + byte_order_mark.size
    @restart_scanner()
  }

  true
}

inline fn Splitter.is_at_comment_byte(self) -> Bool {
  proved require @is_valid()
  claim result == @starts_comment()

  @comment_byte is some(byte) and @bytes(@text_start(), @received()).first() == byte
}

// The scanner may have gone on into the comment, and taken its quotes for real ones.
fn Splitter.start_comment(edit self) {
  proved require @is_valid() and @knows_mark() and @starts_comment() and @shape is :sound
  claim @is_valid() and @shape is :comment

  @restart_scanner()
  (@shape, @searched_to) = (:comment, @text_start())
}
