// Follows a record that's over the limit to its end. Such a record's fields are never given, so
// this keeps no lists of them, as the scanner does, and its memory doesn't grow.

must only panic explicitly

pub type State = field_start | unquoted | quoted | after_quote

// `at` is the offset of the next byte to read.
pub data Cursor { at: Int, state: State = :field_start }

// Reads the bytes that start at `at`, and stops before one that ends the record or breaks a field.
pub fn Cursor.after(self, bytes: [u8], separator: u8) -> Cursor {
  var state = @state
  for index, byte in bytes {
    state = state.after(byte, separator) else return Cursor { at: @at + index, state }
  }

  Cursor { at: @at + bytes.size, state }
}

inline fn State.after(self, byte: u8, separator: u8) -> State? {
  match self {
    :quoted => if byte == '"' { :after_quote } else { :quoted }
    _ if byte == separator => :field_start
    _ if byte is '\r' | '\n' => none
    :field_start | :after_quote if byte == '"' => :quoted
    :after_quote => none
    else => :unquoted
  }
}
