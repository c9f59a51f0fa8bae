// Draws values, exports and options, for the tests in this folder.

import quotedfields { Columns, Options }
import random { Rng }
import ./helpers { mark }

// An ordinary byte, and each of those that mean something by default.
pub const alphabet: List<u8> = ['a', ',', '"', '\r', '\n']

pub fn pick(edit rng: Rng, bytes: [u8]) -> u8 { bytes[rng.below(bytes.size)] }

pub fn any_line_ending(edit rng: Rng) -> Text { ["\n", "\r\n", "\r"][rng.below(3)] }

pub fn value_of_any_bytes(edit rng: Rng) -> List<u8> {
  size = rng.below(if rng.chance(0.1) { 150 } else { 8 })
  match rng.below(3) {
    0 => rng.bytes(size)
    1 => List.filled(size, u8('x'))
    else => List.filled_by(size, _ => pick(edit rng, alphabet))
  }
}

// Half of these are just letters, and need no quotes.
pub fn value_of_text(edit rng: Rng) -> List<u8> {
  letters = if rng.chance(0.5) { "abc" } else { "abc ,,\"\r\n" }
  size = rng.below(if rng.chance(0.05) { 200 } else { 12 })
  List.filled_by(size, _ => letters[rng.below(letters.size)])
}

// Most long values have lines that look like rows of two fields.
pub fn value_with_false_rows(edit rng: Rng) -> List<u8> {
  scraps = ["a", "bc", ",", `"`, "\n", "\r", "\r\n", "\n8,x\n"]
  size = rng.below(if rng.chance(0.02) { 600 } else { 8 })
  if rng.chance(0.4) { return List.filled(size, u8('a')) }
  List.filled_by(size, _ => scraps[rng.below(scraps.size)]).join("").into_bytes()
}

// Writes a row without its line ending. It quotes the values that need it, and any others that
// `also_quotes` picks, given their column and the value.
pub fn written_row(
  values: [List<u8>],
  separator: u8,
  also_quotes: fn(Int, [u8]) -> Bool,
) -> List<u8> {
  var text = List<u8>()
  for column, value in values {
    if column > 0 { text.push(separator) }
    needs_quotes = value.any(byte => byte == separator or byte is '"' | '\r' | '\n')
    if needs_quotes or also_quotes(column, value) {
      text.extend(concat([`"`, value.replace(`"`, `""`), `"`]))
    } else {
      text.extend(value)
    }
  }

  text
}

pub fn random_table(edit rng: Rng, height: Int) -> List<List<List<u8>>> {
  width = 1 + rng.below(4)
  List.filled_by(height, _ => List.filled_by(width, _ => value_of_any_bytes(edit rng)))
}

// Draws the line endings, which other values are quoted, and whether a mark comes first.
pub fn written_table(edit rng: Rng, rows: [List<List<u8>>], separator: u8) -> List<u8> {
  var out = List<u8>()
  if rng.chance(0.3) { out.extend(mark) }
  for row in rows {
    is_blank_line = row is [only] and only.is_empty()
    out.extend(written_row(row, separator, (_, _) => is_blank_line or rng.chance(0.2)))
    out.extend(any_line_ending(edit rng))
  }

  out
}

// Each slip loses a byte or adds one. Half of these exports are also cut short.
pub fn export_with_slips(edit rng: Rng, height: Int, slips: Int, separator: u8) -> List<u8> {
  rows = random_table(edit rng, height)
  var input = written_table(edit rng, rows, separator)
  for _ in 0..slips {
    at = rng.below(input.size)
    if rng.chance(0.5) { input.remove(at) } else { input.insert(at, pick(edit rng, alphabet)) }
  }

  if rng.chance(0.5) { input.truncate(input.size - rng.below(min(input.size, 20))) }
  input
}

// A zero separator matches the padding of a short block.
pub fn random_options(edit rng: Rng) -> Options {
  Options {
    separator: pick(edit rng, [',', ',', ';', 0, 0xFF]),
    columns: [Columns.like_first, :like_first, :ragged, :exactly(2)][rng.below(4)],
    max_record_bytes: if rng.chance(0.5) { 1 + rng.below(150) } else { none },
  }
}

// The text whose bytes are the digits of `number`, written with `digits`.
pub fn spelled(number: Int, size: Int, digits: [u8] = alphabet) -> List<u8> {
  List.filled_by(size, place => digits[number / digits.size.pow(place) % digits.size])
}

// Some of the limits are large enough for the index.
pub fn options_with_comments(edit rng: Rng) -> Options {
  var options = random_options(edit rng)
  options.comment_byte = if options.separator != 0 and rng.chance(0.3) { 0 } else { '#' }
  if rng.chance(0.2) { options.max_record_bytes = 500 + rng.below(5000) }
  options
}

// Joins the pieces, with a few comments or many after them.
pub fn with_comments(edit rng: Rng, pieces: [List<u8>], options: Options) -> List<u8> {
  comment_byte = options.comment_byte else panic("there's no comment byte")
  rate = if rng.chance(0.5) { 0.01 } else { 0.4 }
  var out = List<u8>()
  for piece in pieces {
    out.extend(piece)
    while rng.chance(rate) { out.extend(random_comment(edit rng, comment_byte)) }
  }

  out
}

fn random_comment(edit rng: Rng, comment_byte: u8) -> List<u8> {
  text = value_of_any_bytes(edit rng).filter(byte => byte is not '\r' | '\n')
  concat([[comment_byte], text, any_line_ending(edit rng)])
}

// Comments can follow any LF, so some are inside values, and some are in damage.
pub fn damaged_export_with_comments(edit rng: Rng, options: Options) -> List<u8> {
  slips = rng.below(if rng.chance(0.5) { 8 } else { 300 })
  export = export_with_slips(edit rng, 300, slips, options.separator)
  with_comments(edit rng, export.split('\n').map(line => concat([line, "\n"])), options)
}
