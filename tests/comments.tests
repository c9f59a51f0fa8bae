// Examples of comments. The answers here don't come from the plain reader.

import quotedfields { Columns, Options, Reader, Reason }
import sim
import tasks
import ./helpers { Seen, drain, hash_comments, read_in_chunks, seen }

fn comment(start: Int, end: Int) -> Seen { :bad(start, end, :comment) }

fn lines(input: Str) -> List<Int> {
  read_in_chunks(input, each(1, input.size), hash_comments).map(record => record.position.line)
}

test "a comment doesn't set the width, and a row that's struck out isn't data" {
  input = "# Logger 7\nid,name\n1,Ann\n#2,Bo\n3,Cy\n"
  expect lines(input) == [1, 2, 3, 4, 5]
  expect seen(input, hash_comments) == [
    comment(0, 11),
    :row(11, 19, "id|name"),
    :row(19, 25, "1|Ann"),
    comment(25, 31),
    :row(31, 36, "3|Cy"),
  ]
}

test "there's no comment byte by default" {
  too_wide = Reason.wrong_field_count(1, 2)
  expect seen("# Logger 7\nid,name\n1,Ann\n#2,Bo\n3,Cy\n") == [
    :row(0, 11, "# Logger 7"),
    :bad(11, 19, too_wide),
    :bad(19, 25, too_wide),
    :bad(25, 31, too_wide),
    :bad(31, 36, too_wide),
  ]
}

test "quotes and separators in a comment mean nothing" {
  expect seen("a,b\n# was,\"Bo\n1,\"Ann\"\n# 5\" disk\n2,\"Cy\"\n", hash_comments) == [
    :row(0, 4, "a|b"),
    comment(4, 14),
    :row(14, 22, "1|Ann"),
    comment(22, 32),
    :row(32, 39, "2|Cy"),
  ]
}

test "a comment can follow a byte order mark, and ends at any line ending or the input's end" {
  input = "\u{FEFF}#x\r\n#\r#y\na,b\n#end"
  expect lines(input) == [1, 2, 3, 4, 5]
  expect seen(input, hash_comments)
    == [comment(0, 7), comment(7, 9), comment(9, 12), :row(12, 16, "a|b"), comment(16, 20)]
}

test "nothing but one mark may come before the comment byte" {
  expect seen("a,b\n #1,x\n\"#2\",y\n3,#z\n", hash_comments)
    == [:row(0, 4, "a|b"), :row(4, 10, " #1|x"), :row(10, 17, "#2|y"), :row(17, 22, "3|#z")]
  expect seen("a\n\u{FEFF}#b\n", hash_comments) == [:row(0, 2, "a"), comment(2, 8)]
  expect seen("a\n\u{FEFF}\u{FEFF}#b\n", hash_comments)
    == [:row(0, 2, "a"), :row(2, 11, "\u{FEFF}\u{FEFF}#b")]
}

test "a search after damage takes a comment in, and goes on" {
  options = Options { ..hash_comments, columns: each(Columns.like_first, :ragged) }
  expect seen("a,b\n\"x\"y,1\n#c,d\n2,3\n#e\n", options)
    == [:row(0, 4, "a|b"), :bad(4, 16, :text_after_quote(7)), :row(16, 20, "2|3"), comment(20, 23)]
}

fn semicolons(comment_byte: u8) -> Options { Options { separator: ';', comment_byte } }

test "the caller can choose the comment byte" {
  expect seen("%a;b\n#;c\n", semicolons('%')) == [comment(0, 5), :row(5, 9, "#|c")]
  expect seen(",a;b\n", semicolons(',')) == [comment(0, 5)]
}

test "a comment byte is any ASCII byte but a quote, CR, LF or the separator" {
  sim.allow_panics(1)
  byte = u8(each(0..256))
  if byte is ';' | '"' | '\r' | '\n' | 0x80..=0xFF {
    expect tasks.isolated(() => semicolons(byte)) fails tasks.StopReport { .. }
  } else {
    expect read_in_chunks([byte], 1, semicolons(byte))[0].outcome == :rejected(:comment)
  }
}

test "a line inside a quoted value isn't a comment, even in a row that's rejected" {
  expect seen("1,\"Flat\n#2\"\n#3\n", hash_comments) == [:row(0, 12, "1|Flat\n#2"), comment(12, 15)]
  expect seen("5\",\"a\n#2\"\nb\n", hash_comments)
    == [:bad(0, 10, :stray_quote(1)), :row(10, 12, "b")]
  expect seen("\"abc\n#2\"\nb\n", Options { ..hash_comments, max_record_bytes: 4 })
    == [:bad(0, 5, :too_long(4)), :bad(5, 9, :continued), :row(9, 11, "b")]
}

test "a comment that's over the limit comes in parts, and costs no row" {
  options = Options { ..hash_comments, columns: :exactly(2), max_record_bytes: 5 }
  expect seen("#2345\r\n#a,\"b#cdefg,h\n1\n2,3\n", options) == [
    comment(0, 7),
    comment(7, 12),
    :bad(12, 17, :continued),
    :bad(17, 21, :continued),
    :bad(21, 23, :wrong_field_count(2, 1)),
    :row(23, 27, "2|3"),
  ]
}

test "the rest of a line that the limit cut isn't a comment" {
  expect seen("\"a\"b#c\nd\n", Options { ..hash_comments, max_record_bytes: 4 })
    == [:bad(0, 4, :text_after_quote(3)), :bad(4, 7, :continued), :row(7, 9, "d")]
}

test "a quote that opens in a comment holds back no row" {
  (before, after) = (each(0, 1, 1000), each(1, 1000))
  var reader = Reader.new(hash_comments)
  reader.push("a,b\n")
  expect drain(edit reader).size == 1

  // After damage, the comment is part of that rejection.
  reader.push("c,d\n".repeat(before) + each("", "\"x\"y\n") + "#e,\"f\n" + "g,h\n".repeat(after))
  expect drain(edit reader).size == before + 1 + after
}

expect "{Reason.comment}" == "a comment"

test "the words for the rest of a long comment don't speak of damage" {
  expect seen("# checked by hand\n", Options { ..hash_comments, max_record_bytes: 10 })
    == [comment(0, 10), :bad(10, 18, :continued)]
  expect "{Reason.continued}" == "more of the record before it"
}
