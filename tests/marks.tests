// Byte order marks after the input's start, where exports are joined. The answers here don't come
// from the plain reader.

import quotedfields { Options, Reason }
import ./helpers { read_in_chunks }

// Each has its record's start and end.
type Seen = row(Int, Int, Text) | bad(Int, Int, Reason)

const mark = "\u{FEFF}"
const hash_comments = Options { comment_byte: '#' }

// Reads the input in chunks of every size, which all have to give the same records.
fn seen(input: [u8], options: Options = Options {}) -> List<Seen> {
  whole = read_in_chunks(input, input.size, options)
  for size in 1..input.size { expect read_in_chunks(input, size, options) == whole }
  whole.map(record => {
    (start, end) = (record.position.start, record.position.end)
    expect record.raw == input[start..end]
    match record.outcome {
      :fields(fields) => Seen.row(start, end, fields.join(['|']).utf8_lossy())
      :rejected(reason) => Seen.bad(start, end, reason)
    }
  })
}

test "a mark before a row's opening quote is in the row, but in no field" {
  expect seen("{mark}\"id\",\"name\"\n\"1\",\"Ann\"\n{mark}\"name\",\"id\"\n\"Bo\",\"2\"\n") == [
    :row(0, 15, "id|name"),
    :row(15, 25, "1|Ann"),
    :row(25, 40, "name|id"),
    :row(40, 49, "Bo|2"),
  ]
}

test "a comment can follow a mark on any line" {
  input = "id,name\n1,Ann\n{mark}# Logger 7, rev 2\n2,Bo\n"
  expect read_in_chunks(input, 1, hash_comments).map(record => record.position.line) == [1, 2, 3, 4]
  expect seen(input, hash_comments)
    == [:row(0, 8, "id|name"), :row(8, 14, "1|Ann"), :bad(14, 35, :comment), :row(35, 40, "2|Bo")]
  expect seen(input)[2] == :row(14, 35, "{mark}# Logger 7| rev 2")
}

test "a row with a mark before its quote can end a search after damage" {
  expect seen("a,b\n\"x\"y,1\n{mark}\"c,d\",2\n")
    == [:row(0, 4, "a|b"), :bad(4, 11, :text_after_quote(7)), :row(11, 22, "c,d|2")]
}

test "a mark is data before other bytes, inside a value and in a later field" {
  expect seen("a,b\n{mark}c,1\n2,\"x\n{mark}\"\n3,{mark}\"y\"\n") == [
    :row(0, 4, "a|b"),
    :row(4, 11, "{mark}c|1"),
    :row(11, 21, "2|x\n{mark}"),
    :bad(21, 30, :stray_quote(26)),
  ]
}
