// Examples of reading without names. The answers here don't come from the plain reader.

import quotedfields { Options, Position, Reader, Reason }
import ./helpers { drain, keep, mark, read_at_every_size, read_in_chunks }

// A record without its offsets: a row's values, or a rejection's own text and its reason.
type AsText = row(List<Text>) | bad(Text, Reason)

fn as_text(input: Str, options: Options = Options {}) -> List<AsText> {
  read_at_every_size(input, options).map(record => match record.outcome {
    :fields(fields) => AsText.row(fields.map(field => field.utf8_lossy()))
    :rejected(reason) => AsText.bad(record.raw.utf8_lossy(), reason)
  })
}

test "an address keeps its commas, quotes and line breaks" {
  expect as_text("Ann,\"\"\"Oaks\"\", 1 High St\r\nYork\",7\n")
    == [:row(["Ann", "\"Oaks\", 1 High St\r\nYork", "7"])]
}

test "fields and inputs can be empty" {
  expect as_text("") == []
  expect as_text(`,"","""",`) == [:row(["", "", `"`, ""])]
}

test "a row ends at LF, CR LF, CR or the end of the input" {
  expect as_text("a\nb\r\n\"c\"\rd") == [:row(["a"]), :row(["b"]), :row(["c"]), :row(["d"])]
}

test "the caller can choose the separator" {
  expect as_text(`1,5;"a;b"`, Options { separator: ';' }) == [:row(["1,5", "a;b"])]
}

test "a position counts bytes, and lines inside quotes" {
  expect read_in_chunks("é,\"b\r\nc\rd\"\r\ne,f", 1).map(record => record.position)
    == [Position { start: 0, end: 13, line: 1 }, Position { start: 13, end: 16, line: 4 }]
}

test "a row is ready as soon as its line ending is known" {
  var reader = Reader.new()
  reader.push("a\nb\r")
  expect drain(edit reader).size == 1
  reader.push("")
  expect drain(edit reader).size == 0
  reader.push("\n")
  expect drain(edit reader).size == 1
}

test "a row of a long chunk is also ready as soon as its line ending is known" {
  var reader = Reader.new()
  reader.push("a\n")
  expect drain(edit reader).size == 1
  reader.push("b\n".repeat(1000) + "c\r")
  expect drain(edit reader).size == 1000
  reader.push("")
  expect drain(edit reader).size == 0
  if each(true, false) { reader.push("\n") } else { reader.finish() }
  expect drain(edit reader).size == 1
}

test "fields are bytes, and only become text if they're UTF-8" {
  var reader = Reader.new()
  reader.push("é,b\nc,")
  reader.push([0xE9, '\n'])
  expect reader.next()
  expect reader.record() is :accepted(first) and first.texts() == ["é", "b"]
  expect reader.next()
  expect reader.record() is :accepted(row) and row.texts() is none and row.field(1) == [0xE9]
}

test "a stray quote costs just its own row, with the quoted lines in it" {
  expect as_text("5\" disk,\"a\nb,c\nd\"\n8\" disk,e\nf,g\n") == [
    :bad("5\" disk,\"a\nb,c\nd\"\n", :stray_quote(1)),
    :bad("8\" disk,e\n", :stray_quote(19)),
    :row(["f", "g"]),
  ]
}

test "text after a closing quote is damage" {
  expect as_text("\"a\" ,b\r\nc,d")
    == [:bad("\"a\" ,b\r\n", :text_after_quote(3)), :row(["c", "d"])]
}

test "a quote that never closes doesn't swallow the rows after it" {
  expect as_text("a,\"b\nc,d\ne,f")
    == [:bad("a,\"b\n", :unclosed_quote(2)), :row(["c", "d"]), :row(["e", "f"])]
}

test "the current record survives a push" {
  var reader = Reader.new()
  reader.push("a,b\n")
  expect reader.next()
  reader.push("c,d\n")
  expect reader.record() is :accepted(row) and row.texts() == ["a", "b"]
}

test "each record of a long chunk survives a push" {
  var reader = Reader.new()
  rows = each("a,b\n", "\"a\"\"\",b\n", "a\n").repeat(200)
  reader.push("h,h\n" + rows)
  for _ in 0..each(2, 100, 201) { expect reader.next() }
  before = keep(reader.record())
  reader.push("c,d\n".repeat(1000))
  expect keep(reader.record()) == before
}

test "no row has a width that's too large to count in 16 bits" {
  records = read_in_chunks("a,b\n".repeat(500), 1000, Options { columns: :exactly(65_538) })
  expect records.all(record => record.outcome == :rejected(:wrong_field_count(65_538, 2)))
}

test "a row of the wrong width is rejected whole, with the quoted lines in it" {
  expect as_text("a,b\n\"c\nd,e\nf\"\ng,h,i\nj,k") == [
    :row(["a", "b"]),
    :bad("\"c\nd,e\nf\"\n", :wrong_field_count(2, 1)),
    :bad("g,h,i\n", :wrong_field_count(2, 3)),
    :row(["j", "k"]),
  ]
}

test "the caller can give the width, or allow any" {
  input = "Title\na,b"
  title = AsText.bad("Title\n", :wrong_field_count(2, 1))
  expect as_text(input, Options { columns: :exactly(2) }) == [title, :row(["a", "b"])]
  expect as_text(input, Options { columns: :ragged }) == [:row(["Title"]), :row(["a", "b"])]
}

test "a blank line never sets the width, and is only a row where one field is enough" {
  blank = AsText.bad("\r\n", :blank_line)
  expect as_text("\r\na,b\r\n\r\n") == [blank, :row(["a", "b"]), blank]
  expect as_text("a\n\nb\n") == [:row(["a"]), :row([""]), :row(["b"])]
}

test "a missing quote isn't closed by a later row's" {
  expect as_text("a,b\n1,\"York\n2,Hull\n3,\"Bath\"\n") == [
    :row(["a", "b"]),
    :bad("1,\"York\n", :unclosed_quote(6)),
    :row(["2", "Hull"]),
    :row(["3", "Bath"]),
  ]
}

test "a damaged address of several lines is one rejection" {
  address = "1,\"Flat 2\nThe \"Oaks\"\n\nYork, UK\",x\n"
  header = AsText.row(["a", "b", "c"])
  rejection = AsText.bad(address, :text_after_quote(21))
  expect as_text("a,b,c\n{address}2,Hull,y") == [header, rejection, :row(["2", "Hull", "y"])]
  expect as_text("a,b,c\n{address}") == [header, rejection]
}

test "the last quote of a damaged field doesn't hide the next row" {
  expect as_text("a,b\n1,\"x\"y\n\"\n2,Hull\n3,\",z\"\n") == [
    :row(["a", "b"]),
    :bad("1,\"x\"y\n\"\n", :text_after_quote(9)),
    :row(["2", "Hull"]),
    :row(["3", ",z"]),
  ]
}

test "a byte order mark is in the first record, but not in its first field" {
  expect as_text("{mark}\"a\"\"\",b\n{mark}c,d") == [:row([`a"`, "b"]), :row(["{mark}c", "d"])]
  expect as_text("{mark}\"a") == [:bad("{mark}\"a", :unclosed_quote(3))]
  expect as_text(mark) == [:bad(mark, :blank_line)]
}

test "part of a byte order mark is ordinary bytes" {
  expect read_in_chunks([0xEF, 0xBB], 1).map(record => record.outcome) == [:fields([[0xEF, 0xBB]])]
}

test "a row can be as long as the limit, and no part of a longer one is a row" {
  expect as_text("ab,cd\r\nab,cde\nxxxxxab,cd\nf,g", Options { max_record_bytes: 5 }) == [
    :row(["ab", "cd"]),
    :bad("ab,cd", :too_long(5)),
    :bad("e\n", :continued),
    :bad("xxxxx", :too_long(5)),
    :bad("ab,cd\n", :continued),
    :row(["f", "g"]),
  ]
}

test "with a limit, an unclosed quote comes back in parts, without waiting for its end" {
  var reader = Reader.new(Options { max_record_bytes: 20 })
  reader.push("a,\"b\n" + "c,d\n".repeat(10))
  expect drain(edit reader).map(record => (record.outcome, record.position.end))
    == [(:rejected(:too_long(20)), 21), (:rejected(:continued), 41)]

  // The last part is ready as soon as its line ending is known.
  reader.push("\"\r")
  expect drain(edit reader) == []
  reader.push("\n")
  expect drain(edit reader).map(record => record.position.end) == [48]
}

test "the largest limit is as good as none" {
  expect as_text("a\nb", Options { max_record_bytes: Int.max_value() }) == as_text("a\nb")
}

test "a reason says what's wrong, and where" {
  expect "{Reason.stray_quote(7)}" == "a quote inside an unquoted field, at byte 7"
  expect "{Reason.text_after_quote(7)}" == "text after a closing quote, at byte 7"
  expect "{Reason.blank_line}" == "a blank line"
  expect "{Reason.too_long(9)}" == "the record doesn't end within max_record_bytes, which is 9"
  expect "{Reason.continued}" == "more of the record before it"
}

test "doubled quotes are made single wherever they fall in a long row" {
  value = "x".repeat(each(0..70)) + each(`"`, `"""`, `"y"`) + "z".repeat(each(0, 1, 63, 130))
  line = "\"{value.replace(`"`, `""`)}\",\"\",{"w".repeat(600)},\"\"\"\"\n"
  records = read_in_chunks("a,b,c,d\n" + line.repeat(2), 10_000)
  fields: List<List<u8>> = [value.bytes, [], "w".repeat(600).bytes, ['"']]
  expect records[1..].map(record => record.outcome) == [:fields(fields), :fields(fields)]
}
