// Examples of reading by name.

import quotedfields { Columns, NamedReader, NamedReason, NamedRecord, Options, Reason, Wanted }
import sim
import tasks
import ./helpers { hash_comments, mark }

// A record in brief, with its start and end. A header has its names joined by |, and a data row its
// wanted values in the list's order, with - for one that's absent.
type NamedSeen = header(Int, Int, Text) | row(Int, Int, Text) | bad(Int, Int, NamedReason)

const usual_list: List<Wanted> = [:required("id"), :required("name"), :optional("email")]

fn new_reader(options: Options = Options {}) -> NamedReader { NamedReader.new(usual_list, options) }

fn in_brief(record: NamedRecord, wanted: [Wanted]) -> NamedSeen {
  (start, end) = (record.position().start, record.position().end)
  match record {
    :header(row) => :header(start, end, (row.texts() else panic("not UTF-8")).join("|"))
    :rejected(rejection) => :bad(start, end, rejection.reason)
    :accepted(row) => {
      for place, column in wanted {
        match column {
          :required(name) | :optional(name) => expect row.value(name) == row.value_at(place)
        }
      }

      values = List.filled_by(wanted.size, place => row.value_at(place)?.utf8_lossy() else "-")
      :row(start, end, values.join("|"))
    }
  }
}

fn read(
  edit reader: NamedReader,
  input: Str,
  chunk_size: Int,
  wanted: [Wanted] = usual_list,
) -> List<NamedSeen> {
  var records = List<NamedSeen>()
  for chunk in input.bytes.chunks(chunk_size) {
    reader.push(chunk)
    while reader.next() { records.push(in_brief(reader.record(), wanted)) }
  }

  reader.finish()
  while reader.next() { records.push(in_brief(reader.record(), wanted)) }
  records
}

// Reads the input in chunks of every size, which all have to give the same records.
fn by_name(
  input: Str,
  options: Options = Options {},
  wanted: [Wanted] = usual_list,
  is_single_export: Bool = false,
) -> List<NamedSeen> {
  var reader = NamedReader.new(wanted, options, is_single_export)
  whole = read(edit reader, input, input.size + 1, wanted)
  for size in 1..=input.size {
    reader = NamedReader.new(wanted, options, is_single_export)
    expect read(edit reader, input, size, wanted) == whole
  }

  whole
}

fn before(start: Int, end: Int) -> NamedSeen { :bad(start, end, :before_header) }

fn damaged(start: Int, end: Int, reason: Reason) -> NamedSeen { :bad(start, end, :damaged(reason)) }

fn header_line(input: Str) -> Int? {
  var reader = new_reader()
  reader.push(input)
  while reader.next() {
    if reader.record() is :header(row) { return row.position.line }
  }

  none
}

test "the header is found under a title, and sets the width" {
  input = "Customer export\nPeriod,Jan\n\n Name ,city,ID\nAnn,\"York, UK\",1\nBo,2\n,Ely,3\n"
  expect header_line(input) == 4
  expect by_name(input) == [
    before(0, 16),
    before(16, 27),
    before(27, 28),
    :header(28, 43, " Name |city|ID"),
    :row(43, 60, "1|Ann|-"),
    damaged(60, 65, :wrong_field_count(3, 2)),
    :row(65, 72, "3||-"),
  ]
}

test "a bad list is refused" {
  expect NamedReader.new([:required("id"), :optional(" ID")]) fails :same_name(0, 1)
  expect NamedReader.new([:optional("id"), :optional("name")]) fails :no_required_name
}

test "a header can't have a wanted name twice, though others may repeat or be empty" {
  expect by_name("id,name,NAME\n1,a,b\nid,,name,\n2,x,Bo,y\n") == [
    :bad(0, 13, :duplicate_column("name".bytes)),
    before(13, 19),
    :header(19, 29, "id||name|"),
    :row(29, 38, "2|Bo|-"),
  ]
}

test "the repeated name that's given is the first in the list, and may be optional" {
  expect by_name("email,email,name,name,ID,ID") == [:bad(0, 27, :duplicate_column("id".bytes))]
  expect by_name("id,name,email,email") == [:bad(0, 19, :duplicate_column("email".bytes))]
  expect by_name("id,id") == [before(0, 5)]
}

test "no line inside a quoted value is a header, whatever the limit" {
  input = "\"Notes\nid,name\nend\"\nname,id\nAnn,1\n"
  rest: List<NamedSeen> = [:header(20, 28, "name|id"), :row(28, 34, "1|Ann|-")]
  expect header_line(input) == 4
  expect by_name(input) == [before(0, 20)] + rest
  expect by_name(input, Options { max_record_bytes: 10 })
    == [damaged(0, 10, :too_long(10)), damaged(10, 20, :continued)] + rest
}

test "a header needs the exact number of columns, if there is one" {
  expect by_name("id,name\n1\nid,name,email\n2,Bo,b@x\n", Options { columns: :exactly(3) }) == [
    damaged(0, 8, :wrong_field_count(3, 2)),
    before(8, 10),
    :header(10, 24, "id|name|email"),
    :row(24, 33, "2|Bo|b@x"),
  ]
}

test "a wrong width comes before a repeated name" {
  expect by_name("id,name,id,x\nid,name,id\n", Options { columns: :exactly(3) })
    == [damaged(0, 13, :wrong_field_count(3, 4)), :bad(13, 24, :duplicate_column("id".bytes))]
}

test "a ragged row that's too short has absent values" {
  expect by_name("id,name\n1\n2,Bo,x\n", Options { columns: :ragged })
    == [:header(0, 8, "id|name"), :row(8, 10, "1|-|-"), :row(10, 17, "2|Bo|-")]
}

test "with ragged columns, a blank line is a data row" {
  expect by_name("id,name\n1,Ann\n\n", Options { columns: :ragged })
    == [:header(0, 8, "id|name"), :row(8, 14, "1|Ann|-"), :row(14, 15, "|-|-")]
}

test "the rows after a later header follow its order" {
  expect by_name("id,name,email\n1,Ann,a@x\n{mark}Email,ID,Name\nb@x,2,Bo\nc@x,name,id\n") == [
    :header(0, 14, "id|name|email"),
    :row(14, 24, "1|Ann|a@x"),
    :header(24, 41, "{mark}Email|ID|Name"),
    :row(41, 50, "2|Bo|b@x"),
    :row(50, 62, "name|id|c@x"),
  ]
}

test "a header can end a search after damage" {
  expect by_name("\"Report\nid,name\n1,\"Ann\nname,id\n\"Bo\",2\n") == [
    damaged(0, 8, :unclosed_quote(0)),
    :header(8, 16, "id|name"),
    damaged(16, 23, :unclosed_quote(18)),
    :header(23, 31, "name|id"),
    :row(31, 38, "2|Bo|-"),
  ]
}

test "a later header has just the first one's names, each as often" {
  (line, is_header) = each(
    (`B,"a", ,A,name,id`, true),
    ("id,name,a,b,b,", false),
    ("id,name,a,a,c,", false),
    ("id,name,aa,,b,", false),
    ("id,name,a,a,b", false),
    ("id,name,a,a,b,,", false),
  )

  records = by_name("id,name,a,a,b,\n{line}", Options { columns: :ragged })
  expect if is_header { records[1] is :header(_, _, _) } else { records[1] is :row(_, _, _) }
}

test "a joined export's mark can come before a quote even if only its first name has one" {
  expect by_name("{mark}\"id\",name\n{mark}\"name\",id\nBo,2\n")
    == [:header(0, 13, "id|name"), :header(13, 26, "name|id"), :row(26, 31, "2|Bo|-")]
}

test "a joined export's header can have a mark before its opening quote" {
  input = "{mark}\"id\",\"name\"\n\"1\",\"Ann\"\n{mark}\"name\",\"id\"\n\"Bo\",\"2\"\n"
  expect by_name(input) == [
    :header(0, 15, "id|name"),
    :row(15, 25, "1|Ann|-"),
    :header(25, 40, "name|id"),
    :row(40, 49, "2|Bo|-"),
  ]
}

test "a joined log's opening comment isn't data after its mark" {
  input = "id,name\n1,Ann\n{mark}# Logger 7, rev 2\n2,Bo\n"
  expect by_name(input, hash_comments) == [
    :header(0, 8, "id|name"),
    :row(8, 14, "1|Ann|-"),
    :bad(14, 35, :comment),
    :row(35, 40, "2|Bo|-"),
  ]
}

test "a joined export with different names isn't noticed" {
  expect by_name("id,name,town\nname,id,city\n")
    == [:header(0, 13, "id|name|town"), :row(13, 26, "name|id|-")]
}

test "a joined export's title is data if its width fits" {
  expect by_name("id,name\n1,Ann\nPeriod,Feb\nname,id\nBo,2\n") == [
    :header(0, 8, "id|name"),
    :row(8, 14, "1|Ann|-"),
    :row(14, 25, "Period|Feb|-"),
    :header(25, 33, "name|id"),
    :row(33, 38, "2|Bo|-"),
  ]
}

test "joining to an export with no last line ending hides the header" {
  expect by_name("id,name\n1,Annname,id\nBo,2\n")
    == [:header(0, 8, "id|name"), damaged(8, 21, :wrong_field_count(2, 3)), :row(21, 26, "Bo|2|-")]
}

test "a line of account details can be the header if few names are required" {
  input = "Date,2027-01-07\namount,date\n12.50,2027-01-05\n"
  expect by_name(input, wanted: [:required("date")])
    == [:header(0, 16, "Date|2027-01-07"), :row(16, 28, "amount"), :row(28, 45, "12.50")]
  expect by_name(input, wanted: [:required("date"), :required("amount")])
    == [before(0, 16), :header(16, 28, "amount|date"), :row(28, 45, "2027-01-05|12.50")]
}

test "in a single export, a joined export's header is data, without its mark" {
  expect by_name("id,name\n1,Ann\n{mark}\"name\",\"id\"\nBo,2\n", is_single_export: true) == [
    :header(0, 8, "id|name"),
    :row(8, 14, "1|Ann|-"),
    :row(14, 29, "name|id|-"),
    :row(29, 34, "Bo|2|-"),
  ]
}

test "in a single export, a row that has just the header's names is data" {
  input = "name,email\nAnn,a@x\nEmail,Name\nBo,b@x\n"
  wanted: List<Wanted> = [:required("name"), :required("email")]
  start: List<NamedSeen> = [:header(0, 11, "name|email"), :row(11, 19, "Ann|a@x")]
  expect by_name(input, wanted: wanted, is_single_export: true)
    == start + [:row(19, 30, "Email|Name"), :row(30, 37, "Bo|b@x")]
  expect by_name(input, wanted: wanted, is_single_export: false)
    == start + [:header(19, 30, "Email|Name"), :row(30, 37, "b@x|Bo")]
}

test "a single export's header is found under a title, and its name can be a value" {
  input = "Words\nword\nsword\nWord\nward\n"
  expect by_name(input, wanted: [:required("word")], is_single_export: true) == [
    before(0, 6),
    :header(6, 11, "word"),
    :row(11, 17, "sword"),
    :row(17, 22, "Word"),
    :row(22, 27, "ward"),
  ]
}

test "in a single export, a row that was passed over isn't the one header" {
  expect by_name("id,name,id\nid,name\nname,id,x\nid,name\n", is_single_export: true) == [
    :bad(0, 11, :duplicate_column("id".bytes)),
    :header(11, 19, "id|name"),
    damaged(19, 29, :wrong_field_count(2, 3)),
    :row(29, 37, "id|name|-"),
  ]
}

test "a record is ready as soon as its line ending is known" {
  var reader = NamedReader.new(usual_list, is_single_export: each(true, false))
  for byte in "Title\nid,name\n1,Ann\nName,ID\nBo,2\n".bytes {
    reader.push([byte])
    expect reader.next() == (byte == '\n')
  }
}

fn at_first_row() -> NamedReader {
  var reader = new_reader(Options { separator: ';' })
  reader.push("city;\"name\";id\nEly;\"A\"\"nn\";1\n")
  expect reader.next() and reader.next()
  reader
}

test "a row gives a value by any matching name, and its fields by number" {
  reader = at_first_row()
  :accepted(named) = reader.record() else panic("not a data row")
  expect named.value(" NAME") == `A"nn`.bytes
  expect named.row.field_count() == 3 and named.row.field(0) == "Ely".bytes
}

test "a name or a place that isn't in the list is a mistake, and not an absent value" {
  sim.allow_panics(2)
  reader = at_first_row()
  :accepted(named) = reader.record() else panic("not a data row")
  expect tasks.isolated(() => named.value("city") is none) fails tasks.StopReport { .. }
  expect tasks.isolated(() => named.value_at(each(-1, 3)) is none) fails tasks.StopReport { .. }
}

// The nearest row's line, and the names that it lacks.
fn missing(input: Str, options: Options = Options {}) -> (Int?, Text)? {
  var reader = new_reader(options)
  _ = read(edit reader, input, each(1, input.size + 1))
  why = try reader.missing_header()
  (why.line, why.names.join(['|']).utf8_lossy())
}

test "with no header, the nearest row is the earliest of those that lack the fewest names" {
  input = "Report\nid,surname\n1,Lee\nname,x\n"
  expect by_name(input) == [before(0, 7), before(7, 18), before(18, 24), before(24, 31)]
  expect missing(input) == (2, "name")
  expect missing("name\nid,ID,email\n") == (1, "id")
}

test "if no row has a required name, they're all missing and there's no line" {
  expect by_name("") == []
  expect missing(each("", "Report\nemail\n")) == (none, "id|name")
}

test "a damaged or overlong row is never the nearest" {
  expect missing("id,name,5\"\nid,name,and more\nname\n", Options { max_record_bytes: 12 })
    == (3, "id")
}

test "a row that was passed over is the nearest, and lacks nothing" {
  expect missing("id\nid,name,name\n") == (2, "")
  expect missing("id\nid,name\n", Options { columns: :exactly(3) }) == (2, "")
}

test "nothing is missing once there's a header" { expect missing("id\nname,id") is none }

const unseen = "; damaged rows, overlong rows and comments weren't looked at"

// A LogLine puts quotes around text that isn't one plain word.
test "a missing header is explained in words" {
  (input, words) = each(
    ("x", `none of the rows that were looked at has any of the columns "id, name"`),
    ("x\nid", "line 2 is the nearest to a header, and lacks name"),
    ("id,name,id", "line 1 has every required column, but was rejected"),
  )

  var reader = new_reader()
  _ = read(edit reader, input, 1)
  expect "{try reader.missing_header()}" == words + unseen
}

test "the report doesn't deny a header that was damaged, overlong or a comment" {
  damaged_header = "id,5\" size,name\n1,2,3\n"
  expect by_name(damaged_header) == [damaged(0, 16, :stray_quote(4)), before(16, 22)]

  input = each(damaged_header, "id,name,and much more\n1,2,3\n", "#,id,name\n1,2,3\n")
  options = Options { max_record_bytes: 16, comment_byte: '#' }
  expect missing(input, options) == (none, "id|name")

  var reader = new_reader(options)
  _ = read(edit reader, input, 1)
  expect "{try reader.missing_header()}"
    == `none of the rows that were looked at has any of the columns "id, name"` + unseen
}

test "a comment has the same reason on each side of the header, and is never one" {
  input = "#id,name\nReport\nname,id\nAnn,1\n#id,name\nBo,2\n"
  expect by_name(input, hash_comments) == [
    :bad(0, 9, :comment),
    before(9, 16),
    :header(16, 24, "name|id"),
    :row(24, 30, "1|Ann|-"),
    :bad(30, 39, :comment),
    :row(39, 44, "2|Bo|-"),
  ]
}

test "a comment isn't a header even if its names would match" {
  expect by_name(" id,name\nname,id\n id,name\nBo,2\n", Options { comment_byte: ' ' }) == [
    :bad(0, 9, :comment),
    :header(9, 17, "name|id"),
    :bad(17, 26, :comment),
    :row(26, 31, "2|Bo|-"),
  ]
}

test "a comment is never the nearest row" {
  expect missing("#,id,name\nid,x\n", hash_comments) == (2, "name")
}

expect "{NamedReason.comment}" == "a comment"
