// Finds and counts the line breaks in some bytes. A line ends at LF, CR LF or CR.

must only panic explicitly

import ./plain { is_inside_cr_lf, line_at }

const cr_or_lf = ascii_set("\r\n")

// How many bytes come before the first line break, which is all of them if there's none.
pub inline fn text_size(bytes: [u8]) -> Int { bytes.find_in(cr_or_lf) else bytes.size }

// The size of the line ending that the bytes start with, or 0.
pub fn ending_size(bytes: [u8]) -> Int {
  match bytes {
    ['\r', '\n', ..] => 2
    ['\r' | '\n', ..] => 1
    else => 0
  }
}

pub fn count(bytes: [u8]) -> Int {
  claim result == line_at(bytes, bytes.size) - 1

  var found = 0
  for at, byte in bytes {
    invariant found + Int(is_inside_cr_lf(bytes, at)) == line_at(bytes, at) - 1

    if byte == '\n' or (byte == '\r' and bytes.get(at + 1) != '\n') { found += 1 }
  }

  found
}
