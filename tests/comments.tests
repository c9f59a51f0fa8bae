// Comments: examples, and then generated input. A test only takes its answers from the plain reader
// if its title says so.

import quotedfields { Columns, Options, Reader, Reason }
import random
import sim
import tasks
import ./generators {
  alphabet, damaged_export_with_comments, export_with_slips, options_with_comments, spelled,
  with_comments,
}
import ./helpers {
  Kept, Outcome, Seen, drain, expect_plain_records, hash_comments, mark, read_cut_at_random,
  read_in_chunks, seen,
}
import ./plain

fn comment(start: Int, end: Int) -> Seen { :bad(start, end, :comment) }

fn lines(input: Str) -> List<Int> {
  read_in_chunks(input, each(1, input.size), hash_comments).map(record => record.position.line)
}

test "a comment doesn't set the width, and a row that's struck out isn't data" {
  input = "# Logger 7\nid,name\n1,Ann\n#2,Bo\n3,Cy\n"
  expect lines(input) == [1, 2, 3, 4, 5]
  expect seen(input, hash_comments) == [
    comment(0, 11),
    :row(11, 19, "id|name"),
    :row(19, 25, "1|Ann"),
    comment(25, 31),
    :row(31, 36, "3|Cy"),
  ]
}

test "there's no comment byte by default" {
  too_wide = Reason.wrong_field_count(1, 2)
  expect seen("# Logger 7\nid,name\n1,Ann\n#2,Bo\n3,Cy\n") == [
    :row(0, 11, "# Logger 7"),
    :bad(11, 19, too_wide),
    :bad(19, 25, too_wide),
    :bad(25, 31, too_wide),
    :bad(31, 36, too_wide),
  ]
}

test "quotes and separators in a comment mean nothing" {
  expect seen("a,b\n# was,\"Bo\n1,\"Ann\"\n# 5\" disk\n2,\"Cy\"\n", hash_comments) == [
    :row(0, 4, "a|b"),
    comment(4, 14),
    :row(14, 22, "1|Ann"),
    comment(22, 32),
    :row(32, 39, "2|Cy"),
  ]
}

test "a comment can follow a byte order mark, and ends at any line ending or the input's end" {
  input = "{mark}#x\r\n#\r#y\na,b\n#end"
  expect lines(input) == [1, 2, 3, 4, 5]
  expect seen(input, hash_comments)
    == [comment(0, 7), comment(7, 9), comment(9, 12), :row(12, 16, "a|b"), comment(16, 20)]
}

test "nothing but one mark may come before the comment byte" {
  expect seen("a,b\n #1,x\n\"#2\",y\n3,#z\n", hash_comments)
    == [:row(0, 4, "a|b"), :row(4, 10, " #1|x"), :row(10, 17, "#2|y"), :row(17, 22, "3|#z")]
  expect seen("a\n{mark}#b\n", hash_comments) == [:row(0, 2, "a"), comment(2, 8)]
  expect seen("a\n{mark}{mark}#b\n", hash_comments)
    == [:row(0, 2, "a"), :row(2, 11, "{mark}{mark}#b")]
}

test "a search after damage takes a comment in, and goes on" {
  options = Options { ..hash_comments, columns: each(Columns.like_first, :ragged) }
  expect seen("a,b\n\"x\"y,1\n#c,d\n2,3\n#e\n", options)
    == [:row(0, 4, "a|b"), :bad(4, 16, :text_after_quote(7)), :row(16, 20, "2|3"), comment(20, 23)]
}

fn semicolons(comment_byte: u8) -> Options { Options { separator: ';', comment_byte } }

test "the caller can choose the comment byte" {
  expect seen("%a;b\n#;c\n", semicolons('%')) == [comment(0, 5), :row(5, 9, "#|c")]
  expect seen(",a;b\n", semicolons(',')) == [comment(0, 5)]
}

test "a comment byte is any ASCII byte but a quote, CR, LF or the separator" {
  sim.allow_panics(1)
  byte = u8(each(0..256))
  if byte is ';' | '"' | '\r' | '\n' | 0x80..=0xFF {
    expect tasks.isolated(() => semicolons(byte)) fails tasks.StopReport { .. }
  } else {
    expect read_in_chunks([byte], 1, semicolons(byte))[0].outcome == :rejected(:comment)
  }
}

test "a line inside a quoted value isn't a comment, even in a row that's rejected" {
  expect seen("1,\"Flat\n#2\"\n#3\n", hash_comments) == [:row(0, 12, "1|Flat\n#2"), comment(12, 15)]
  expect seen("5\",\"a\n#2\"\nb\n", hash_comments)
    == [:bad(0, 10, :stray_quote(1)), :row(10, 12, "b")]
  expect seen("\"abc\n#2\"\nb\n", Options { ..hash_comments, max_record_bytes: 4 })
    == [:bad(0, 5, :too_long(4)), :bad(5, 9, :continued), :row(9, 11, "b")]
}

test "only the first line of a struck-out row is a comment, so its later lines can be rows" {
  expect seen("id,note\n#1042,\"hi\n99,forged\n#bye\"\n2,Bo\n", hash_comments) == [
    :row(0, 8, "id|note"),
    comment(8, 18),
    :row(18, 28, "99|forged"),
    comment(28, 34),
    :row(34, 39, "2|Bo"),
  ]
}

test "a comment that's over the limit comes in parts, and costs no row" {
  options = Options { ..hash_comments, columns: :exactly(2), max_record_bytes: 5 }
  expect seen("#2345\r\n#a,\"b#cdefg,h\n1\n2,3\n", options) == [
    comment(0, 7),
    comment(7, 12),
    :bad(12, 17, :continued),
    :bad(17, 21, :continued),
    :bad(21, 23, :wrong_field_count(2, 1)),
    :row(23, 27, "2|3"),
  ]
}

test "the rest of a line that the limit cut isn't a comment" {
  expect seen("\"a\"b#c\nd\n", Options { ..hash_comments, max_record_bytes: 4 })
    == [:bad(0, 4, :text_after_quote(3)), :bad(4, 7, :continued), :row(7, 9, "d")]
}

test "a quote that opens in a comment holds back no row" {
  (before, after) = (each(0, 1, 1000), each(1, 1000))
  var reader = Reader.new(hash_comments)
  reader.push("a,b\n")
  expect drain(edit reader).size == 1

  // After damage, the comment is part of that rejection.
  reader.push("c,d\n".repeat(before) + each("", "\"x\"y\n") + "#e,\"f\n" + "g,h\n".repeat(after))
  expect drain(edit reader).size == before + 1 + after
}

expect "{Reason.comment}" == "a comment"

test "the words for the rest of a long comment don't speak of damage" {
  expect seen("# checked by hand\n", Options { ..hash_comments, max_record_bytes: 10 })
    == [comment(0, 10), :bad(10, 18, :continued)]
  expect "{Reason.continued}" == "more of the record before it"
}

test "every short input with comments gives the plain reader's records" {
  set_time_limit(120s)
  options = Options { max_record_bytes: each(none, some(1), some(3)), comment_byte: '#' }
  (lead, digits) = (each("", mark), alphabet + ['#'])
  for number in 0..digits.size.pow(6) {
    expect_plain_records(concat([lead, spelled(number, 6, digits)]), options, [1, 9])
  }
}

test "a damaged export with comments gives the plain reader's records" (seed: u64) {
  var rng = random.new(seed)
  options = options_with_comments(edit rng)
  input = damaged_export_with_comments(edit rng, options)
  expect_plain_records(input, options, [1, input.size])
  expect read_cut_at_random(edit rng, input, options, longest: 3000)
    == plain.read_all(input, options)
}

test "comments between the rows of an undamaged file change none of its rows" (seed: u64) {
  var rng = random.new(seed)
  options = options_with_comments(edit rng)
  export = export_with_slips(edit rng, 300, 0, options.separator)
  table = read_in_chunks(export, export.size, Options { separator: options.separator })

  // The export may have been cut short in one of its last rows. And a row that happens to start
  // with the comment byte isn't one, and would leave its later lines behind as damage.
  lines = table[..280]
    .map(record => record.raw)
    .filter(raw => (raw.strip_prefix(mark) else raw)[0] != options.comment_byte)
  bare = read_in_chunks(lines.join([]), 1000, options)
  expect bare.filter(record => record.outcome == :rejected(:comment)) == []
  commented = with_comments(edit rng, lines, options)
  expect rows_of(read_cut_at_random(edit rng, commented, options, longest: 3000)) == rows_of(bare)
}

fn rows_of(records: [Kept]) -> List<Outcome> {
  records.map(record => record.outcome).filter(outcome => outcome is :fields(_))
}

test "in an undamaged file, no reason speaks of damage, whatever the limit" (seed: u64) {
  var rng = random.new(seed)
  options = Options { max_record_bytes: 1 + rng.below(20), comment_byte: '#' }
  input = with_comments(edit rng, List.filled(50, copy "a,\"b\"\n".bytes), options)
  for record in read_in_chunks(input, 64, options) {
    if record.outcome is :rejected(reason) { expect not "{reason}".contains("damage") }
  }
}
