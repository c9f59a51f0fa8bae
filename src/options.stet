// What a caller can choose.

pub type Separator = u8 where it != '"' and it != '\r' and it != '\n'

pub type CommentByte = u8 where it < 128 and it != '"' and it != '\r' and it != '\n'

pub type Positive = Int where it >= 1

// How many fields a row must have. With `like_first`, the first accepted row decides.
pub type Columns = like_first | exactly(Positive) | ragged

pub data Options {
  separator: Separator = ',',
  columns: Columns = :like_first,

  // Bounds the reader's memory. A record's line ending isn't counted, nor is a byte order mark
  // that's in no field.
  max_record_bytes: Positive? = none,

  // A line that starts with this, outside a quoted value, is rejected as a `comment`.
  comment_byte: CommentByte? = none,
} where comment_byte != separator

// The most that one reader can be given, which is 36 petabytes. It leaves room to add to any
// offset.
pub const max_input_size = 1 << 55
