// UTF-8's byte order mark, which is all that "mark" means in this package. The claims and the plain
// readers spell it for themselves, so that a slip here can't change them too.

must only panic explicitly

pub const size = 3
const bytes: [u8; size] = [0xEF, 0xBB, 0xBF]

// Little text starts with this, so testing it first rules a mark out quickly.
pub const first_byte = bytes[0]

// What follows the mark, if the text starts with one.
pub inline fn text_after(text: [u8]) -> [u8]? {
  [first, second, third, ..] = text else return none
  if first == bytes[0] and second == bytes[1] and third == bytes[2] { text[size..] } else { none }
}

// Whether there's a mark at `at` and then that byte, in one comparison.
pub inline fn is_just_before(byte: u8, text: [u8], at: Int) -> Bool {
  text.be32(at) == (u32(bytes[0]) << 24) + (u32(bytes[1]) << 16) + (u32(bytes[2]) << 8) + u32(byte)
}

// Whether the text is a mark or the start of one, and no more.
pub fn starts_with(text: [u8]) -> Bool { bytes.starts_with(text) }

pub inline fn has(byte: u8) -> Bool { byte == bytes[0] or byte == bytes[1] or byte == bytes[2] }
