// Follows a comment, or a record that's over the limit, to its end. Neither has fields to give, so
// unlike the scanner, this keeps no lists of them, and its memory doesn't grow.

must only panic explicitly

import ./options { Separator, max_input_size }
import ./plain { File }

pub type State = field_start | unquoted | quoted | after_quote | comment

// `at` is the offset of the next byte to read.
pub data Cursor { at: Int, state: State = :field_start }

// Reads the bytes that start at `at`, and stops before one that ends the record or breaks a field.
pub fn Cursor.after(self, bytes: [u8], separator: Separator) -> Cursor {
  proved require 0 <= @at <= max_input_size - bytes.size
  claim @at <= result.at <= @at + bytes.size
  claim result.at == @at + bytes.size
    or plain.stops_row(result.state, bytes[result.at - @at], separator)
  claim @may_become(result.state, bytes[..result.at - @at])

  // It only passes bytes that are in the record.
  claim every file: File {
    if @is_at(bytes, file, separator) {
      file.record_end(result.at, result.state) == file.record_end(@at, @state)
    }
  }

  var state = @state
  for index, byte in bytes {
    state = state.after(byte, separator) else return Cursor { at: @at + index, state }
  }

  Cursor { at: @at + bytes.size, state }
}

// Only a line break that's inside quotes is ever passed.
pub spec fn Cursor.may_become(self, state: State, passed: [u8]) -> Bool {
  last = passed.last() else return state == @state
  not plain.is_line_break(last) or state is :quoted
}

// Whether those are the file's next bytes, and that's its separator.
pub spec fn Cursor.is_at(self, bytes: [u8], file: File, separator: u8) -> Bool {
  file.separator == separator
    and 0 <= @at <= file.bytes.size - bytes.size
    and every index, byte in bytes { file.bytes[@at + index] == byte }
}

// Returns none if the byte isn't part of the record's text.
inline fn State.after(self, byte: u8, separator: Separator) -> State? {
  claim (result is none) == plain.stops_row(self, byte, separator)
  claim if result is some(state) { state == plain.state_after(self, byte, separator) }

  match self {
    :quoted => if byte == '"' { :after_quote } else { :quoted }
    :comment => if byte is '\r' | '\n' { none } else { :comment }
    _ if byte == separator => :field_start
    _ if byte is '\r' | '\n' => none
    :field_start | :after_quote if byte == '"' => :quoted
    :after_quote => none
    else => :unquoted
  }
}
