// A record that's over `max_record_bytes` is rejected whole. The answers here don't come from the
// plain reader, and don't say where the parts are cut.

import quotedfields { Columns, Options, Position }
import random { Rng }
import ./generators { value_with_false_rows, written_row }
import ./helpers { Kept, Outcome, Seen, line_breaks_in, mark, read_at_every_size, read_in_chunks }

// Joins each `continued` part to the rejection before it.
fn joined(records: [Kept]) -> List<Kept> {
  var wholes = List<Kept>()
  for record in records {
    if record.outcome == :rejected(:continued) {
      edit whole = wholes[wholes.size - 1]
      expect whole.outcome is :rejected(_) and whole.position.end == record.position.start
      whole.position.end = record.position.end
      whole.raw.extend(record.raw)
    } else {
      wholes.push(record)
    }
  }

  wholes
}

// Reads two columns under a limit of 15, and joins each rejection's parts.
fn seen_joined(input: Str) -> List<Seen> {
  options = Options { columns: :exactly(2), max_record_bytes: 15 }
  joined(read_at_every_size(input, options)).map(record => record.in_brief())
}

fn too_long(start: Int, end: Int) -> Seen { :bad(start, end, :too_long(15)) }

const long_note = "1,\"a long note\n8,x\n9,y\nend\"\n"

test "no line of a long note is a row" {
  expect seen_joined("{long_note}2,Hull\n") == [too_long(0, 28), :row(28, 35, "2|Hull")]
}

test "a second long record is kept whole too" {
  expect seen_joined("{long_note}{long_note}2,Hull\n")
    == [too_long(0, 28), too_long(28, 56), :row(56, 63, "2|Hull")]
}

test "a quoted field can open after the limit" {
  expect seen_joined("1234567890123456,\"a\n8,x\nb\"\n2,Hull\n")
    == [too_long(0, 27), :row(27, 34, "2|Hull")]
}

test "a doubled quote doesn't end a long note" {
  expect seen_joined("1,\"a long note\"\"\n8,x\n\"\"\n9,y\n\"\n2,Hull\n")
    == [too_long(0, 30), :row(30, 37, "2|Hull")]
}

test "a wrong row after a long record gets its own reason" {
  expect seen_joined("1,{"a".repeat(20)}\n3\n2,Hull\n")
    == [too_long(0, 23), :bad(23, 25, :wrong_field_count(2, 1)), :row(25, 32, "2|Hull")]
}

test "a field that breaks within the limit costs no other row" {
  expect seen_joined("1,\"York\n2,\"Hull\"\n3,Ely\n")
    == [:bad(0, 8, :unclosed_quote(2)), :row(8, 17, "2|Hull"), :row(17, 23, "3|Ely")]
}

test "a lost quote with no other within the limit costs the rows through the next quote's line" {
  input = "1,\"York\n2,Hull\n3,Ely\n4,\"Bath\"\n5,Rye\n"
  expect seen_joined(input) == [too_long(0, 30), :row(30, 36, "5|Rye")]
  expect seen_joined(input[..21]) == [too_long(0, 21)]
}

test "text after a quote that's past the limit starts a search on the next line" {
  expect seen_joined("1,\"a long note\n8,x\n\"y,\"z\n3\n\n2,Hull\n")
    == [too_long(0, 28), :row(28, 35, "2|Hull")]
}

test "a field breaks within the limit if its closing quote is within it" {
  expect seen_joined("1,\"a\n8,x\nbbbbb\"c\n")
    == [:bad(0, 5, :unclosed_quote(2)), :row(5, 9, "8|x"), :bad(9, 17, :stray_quote(14))]

  expect seen_joined("1,\"a\n8,x\nbbbbbb\"c\n") == [too_long(0, 18)]
}

test "a stray quote opens nothing in a long record, before the limit or after it" {
  record = each("5\" disk and so on,\"a\n8,x\n\"\n", "and so on 3 or 5\",\"a\n8,x\n\"\n")
  expect seen_joined("{record}2,Hull\n") == [too_long(0, 27), :row(27, 34, "2|Hull")]
}

// `records` has what each row of the table should give, with its parts joined.
type Export { input: List<u8> = [], records: List<Kept> = [] }

fn valid_export(edit rng: Rng, height: Int, limit: Int, take columns: Columns) -> Export {
  var made = Export {}, line = 1
  for row in 0..height {
    width = if rng.chance(0.9) { 2 } else { 1 + rng.below(3) }
    values = List.filled_by(width, _ => value_with_false_rows(edit rng))
    text = written_row(values, ',', (_, value) => value.is_empty())
    outcome: Outcome = match columns {
      _ if text.size > limit => :rejected(:too_long(limit))
      :exactly(expected) if width != expected => :rejected(:wrong_field_count(expected, width))
      else => :fields(values)
    }

    if columns is :like_first and outcome is :fields(_) { columns = :exactly(width) }
    lead = if row == 0 and rng.chance(0.3) { mark } else { "" }
    ending = ["\n", "\r\n", "\r", ""][rng.below(if row == height - 1 { 4 } else { 3 })]
    raw = concat([lead, text, ending])
    position = Position { start: made.input.size, end: made.input.size + raw.size, line }
    made.records.push(Kept { position, raw, outcome })
    made.input.extend(raw)
    line += line_breaks_in(raw)
  }

  made
}

// The index only reads under the largest of these limits.
test "under any limit, each row of a valid table is one record, and those that fit are read" (
  seed: u64,
) {
  var rng = random.new(seed)
  limit = [1 + rng.below(8), 1 + rng.below(60), 512 + rng.below(500)][rng.below(3)]
  columns = [Columns.like_first, :ragged, :exactly(2)][rng.below(3)]
  height = 1 + rng.below(200)
  made = valid_export(edit rng, height, limit, columns)
  for chunk_size in [1, 2 + rng.below(510), 512 + rng.below(3000), made.input.size] {
    records = read_in_chunks(made.input, chunk_size, Options { columns, max_record_bytes: limit })
    expect joined(records) == made.records
    expect records.all(record => text_size(record.raw) <= limit)
  }
}

// What the limit counts, which leaves out a byte order mark and one line ending.
fn text_size(raw: [u8]) -> Int {
  ending = if raw.ends_with("\r\n") { 2 } else { Int(raw is [.., '\r' | '\n']) }
  raw.size - ending - if raw.starts_with(mark) { mark.size } else { 0 }
}
