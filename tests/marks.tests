// Byte order marks, mostly after the input's start, where exports are joined. A test only takes its
// answers from the plain reader if its title says so.

import quotedfields { NamedReader, Options }
import random { Rng }
import ./generators {
  any_line_ending, damaged_export_with_comments, options_with_comments, pick, spelled, written_row,
}
import ./helpers {
  Outcome, expect_plain_records, hash_comments, mark, read_cut_at_random, read_in_chunks, seen,
}
import ./plain

test "a mark before a row's opening quote is in the row, but in no field" {
  expect seen("{mark}\"id\",\"name\"\n\"1\",\"Ann\"\n{mark}\"name\",\"id\"\n\"Bo\",\"2\"\n") == [
    :row(0, 15, "id|name"),
    :row(15, 25, "1|Ann"),
    :row(25, 40, "name|id"),
    :row(40, 49, "Bo|2"),
  ]
}

test "a comment can follow a mark on any line" {
  input = "id,name\n1,Ann\n{mark}# Logger 7, rev 2\n2,Bo\n"
  expect read_in_chunks(input, 1, hash_comments).map(record => record.position.line) == [1, 2, 3, 4]
  expect seen(input, hash_comments)
    == [:row(0, 8, "id|name"), :row(8, 14, "1|Ann"), :bad(14, 35, :comment), :row(35, 40, "2|Bo")]
  expect seen(input)[2] == :row(14, 35, "{mark}# Logger 7| rev 2")
}

test "a row with a mark before its quote can end a search after damage" {
  expect seen("a,b\n\"x\"y,1\n{mark}\"c,d\",2\n")
    == [:row(0, 4, "a|b"), :bad(4, 11, :text_after_quote(7)), :row(11, 22, "c,d|2")]
}

test "a mark is data before other bytes, inside a value and in a later field" {
  expect seen("a,b\n{mark}c,1\n2,\"x\n{mark}\"\n3,{mark}\"y\"\n") == [
    :row(0, 4, "a|b"),
    :row(4, 11, "{mark}c|1"),
    :row(11, 21, "2|x\n{mark}"),
    :bad(21, 30, :stray_quote(26)),
  ]
}

test "only one whole mark is passed" {
  expect seen("a\n{mark}{mark}\"b\"\n") == [:row(0, 2, "a"), :bad(2, 12, :stray_quote(8))]
  expect seen(concat(["a\n", mark.bytes[..2], "\"b\"\n"]))
    == [:row(0, 2, "a"), :bad(2, 8, :stray_quote(4))]
  expect seen("a\n{mark}") == [:row(0, 2, "a"), :row(2, 5, mark)]
}

test "with ragged columns, a mark alone is a row of one empty field" {
  expect seen(mark, Options { columns: :ragged }) == [:row(0, 3, "")]
}

test "a later mark is ordinary bytes if the separator is one of them" {
  separator = mark.bytes[each(0..3)]
  options = Options { ..hash_comments, separator, columns: :ragged }
  records = read_in_chunks("{mark}#\n{mark}#\n{mark}\"a\"\n", each(1, 20), options)
  (before, after) = mark.bytes.cut(separator)
  rest = after else panic("the separator isn't in the mark")
  expect records.map(record => record.outcome) == [
    :rejected(:comment),
    :fields([before, concat([rest, "#"])]),
    if rest.is_empty() { :fields([before, ['a']]) } else { :rejected(:stray_quote(13)) },
  ]
}

test "the limit doesn't count a mark that's in no field" {
  options = Options { ..hash_comments, max_record_bytes: 4 }
  expect seen("a\n{mark}\"bc\"\n{mark}#345\n{mark}\"bcd\"\n{mark}bc\n", options) == [
    :row(0, 2, "a"),
    :row(2, 10, "bc"),
    :bad(10, 18, :comment),
    :bad(18, 25, :too_long(4)),
    :bad(25, 27, :continued),
    :bad(27, 31, :too_long(4)),
    :bad(31, 33, :continued),
  ]
}

test "a mark that starts a later part of an overlong record is counted" {
  expect seen("\"abc\n{mark}\"\"\"\nd\n", Options { max_record_bytes: 4 }) == [
    :bad(0, 5, :too_long(4)),
    :bad(5, 9, :continued),
    :bad(9, 12, :continued),
    :row(12, 14, "d"),
  ]
}

// `outcomes` has what each record should give.
type Exports { input: Text = "", outcomes: List<Outcome> = [] }

fn Exports.add_line(edit self, edit rng: Rng, text: Str, take outcome: Outcome) {
  @input.add(text + any_line_ending(edit rng))
  @outcomes.push(outcome)
}

fn Exports.add_row(edit self, edit rng: Rng, values: [Text], quotes_first: Bool) {
  fields = values.map(value => copy value.bytes)
  text = written_row(fields, ',', (column, _) => (column == 0 and quotes_first) or rng.chance(0.3))
  @add_line(edit rng, text.utf8_lossy(), :fields(fields))
}

// Each export opens with a comment or a quoted name, and most have a mark before that. Each value
// ends with its column's name, and many have marks that have to stay.
fn joined_exports(edit rng: Rng) -> Exports {
  var made = Exports {}, names: List<Text> = ["id", "name", "note"]
  leads = ["", "", mark, "a\n{mark}", "\n{mark}#", "\n{mark}\"", "{mark}\"\n"]
  for _ in 0..6 {
    if rng.chance(0.8) { made.input.add(mark) }
    has_comment = rng.chance(0.5)
    if has_comment {
      made.add_line(edit rng, any_comment(edit rng), :rejected(:comment))
    }

    rng.shuffle(edit names)
    made.add_row(edit rng, names, quotes_first: not has_comment)
    for _ in 0..rng.below(if rng.chance(0.5) { 3 } else { 150 }) {
      values = names.map(name => "{leads[rng.below(leads.size)]}my {name}")
      made.add_row(edit rng, values, quotes_first: false)
    }
  }

  made
}

fn any_comment(edit rng: Rng) -> Text { ["#", "#a,b,c", "#,\"", "# 5\" disk"][rng.below(4)] }

// The long exports reach the index.
test "joined exports read back as they were written, wherever they're cut" (seed: u64) {
  var rng = random.new(seed)
  made = joined_exports(edit rng)
  options = Options { ..hash_comments, max_record_bytes: [none, some(60), some(900)][rng.below(3)] }
  for chunk_size in [1, 2 + rng.below(50), 512 + rng.below(3000), made.input.size] {
    expect read_in_chunks(made.input, chunk_size, options).map(record => record.outcome)
      == made.outcomes
  }
}

test "by name, the values of joined exports stay in their columns" (seed: u64) {
  var rng = random.new(seed), headers = 0
  var reader = NamedReader.new([:required("id"), :required("name")], hash_comments)

  // The last byte shows that a CR before it has no LF to wait for.
  input = joined_exports(edit rng).input + "#"
  for chunk in input.bytes.chunks(1 + rng.below(2000)) {
    reader.push(chunk)
    while reader.next() {
      match reader.record() {
        :header(_) => headers += 1
        :accepted(row) =>
          expect ["id", "name"].all(name => (row.value(name) else []).ends_with(name))
        :rejected(bad) => expect bad.reason == :comment
      }
    }
  }

  expect headers == 6
}

test "every short input with marks gives the plain reader's records" {
  set_time_limit(120s)
  limit = each(none, some(1), some(4))
  options = Options { max_record_bytes: limit, columns: :ragged, comment_byte: '#' }
  digits: List<u8> = ['M', '#', ',', '"', '\n']
  for number in 0..digits.size.pow(6) {
    expect_plain_records(spelled(number, 6, digits).replace("M", mark), options, [1, 18])
  }
}

// Marks, and pieces of them, can follow any LF. So some are inside values, and some are in damage.
test "a damaged export with marks gives the plain reader's records" (seed: u64) {
  var rng = random.new(seed), options = options_with_comments(edit rng)
  if rng.chance(0.2) { options.separator = pick(edit rng, mark.bytes) }
  commented = damaged_export_with_comments(edit rng, options)
  rate = if rng.chance(0.5) { 0.02 } else { 0.5 }
  var input = List<u8>()
  for byte in commented {
    input.push(byte)
    while byte == '\n' and rng.chance(rate) {
      input.extend(mark.bytes.first_items(1 + rng.below(8)))
    }
  }

  expect_plain_records(input, options, [1, input.size])
  expect read_cut_at_random(edit rng, input, options, longest: 3000)
    == plain.read_all(input, options)
}
