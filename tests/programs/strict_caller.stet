// A program that asks for its guards to be proved has to prove each `require` that it meets, and
// can only use the package's public names to do so. `stet prove` fails here if it couldn't.

must only panic explicitly

import quotedfields {
  CommentByte, NamedReader, NamedRecord, Options, Reader, Record, Separator, Wanted,
}

type Call = push(Text) | next | finish

// Uses every public function, in any order and with any options. It only tests for the mistakes
// that README.md warns of.
fn transcript(options: Options, calls: [Call]) -> List<Text> {
  var reader = Reader.new(options), lines = List<Text>()
  for call in calls {
    match call {
      :push(chunk) => if not reader.is_finished() { reader.push(chunk) }
      :next => if reader.next() { lines.push(described(reader.record())) }
      :finish => reader.finish()
    }
  }

  lines
}

fn described(record: Record) -> Text {
  outcome = match record {
    :accepted(row) => {
      fields = row.texts() else List.filled_by(row.field_count(), i => row.field(i).utf8_lossy())
      fields.join("|")
    }
    :rejected(rejection) => "{rejection.reason}"
  }

  "line {record.position().line}, {record.raw().size} bytes: {outcome}"
}

expect transcript(Options {}, [:push("\na,"), :next, :next, :push("b"), :finish, :push("c"), :next])
  == ["line 1, 1 bytes: a blank line", "line 2, 3 bytes: a|b"]

// A comment byte from outside has to be checked, and options without one need no check.
fn options_for(separator: Separator, wanted: u8) -> Options {
  comment_byte = CommentByte.of(wanted)
  if comment_byte == separator {
    Options { separator }
  } else {
    Options { separator, comment_byte }
  }
}

expect transcript(options_for(';', '#'), [:push("#a\n"), :next]) == ["line 1, 3 bytes: a comment"]

// The usual loop needs no test at all, however many chunks there are.
fn lines_of_records(chunks: [Text]) -> List<Int> {
  var reader = Reader.new(), lines = List<Int>()
  for chunk in chunks {
    reader.push(chunk)
    while reader.next() { lines.push(reader.record().position().line) }
  }

  lines
}

expect lines_of_records(["\"a\n", "b\"\nc\n"]) == [1, 3]

// The same by name, with every public function.
fn read_by_name(chunks: [Text], is_single_export: Bool = false) -> List<Text> {
  wanted: List<Wanted> = [:required("id"), :optional("name")]
  var reader = NamedReader.new(wanted, Options {}, is_single_export) catch e { return ["{e}"] }
  var lines = List<Text>()
  for chunk in chunks {
    reader.push(chunk)
    while reader.next() { lines.push(described_by_name(reader.record())) }
  }

  reader.finish()
  while reader.next() { lines.push(described_by_name(reader.record())) }
  if reader.is_finished() and reader.missing_header() is some(why) { lines.push("{why}") }
  lines
}

fn described_by_name(record: NamedRecord) -> Text {
  outcome = match record {
    :header(row) => "{row.field_count()} names"
    :accepted(row) => "{row.value("id")?.utf8_lossy() else "-"} {row.value_at(1) is none}"
    :rejected(rejection) => "{rejection.reason}"
  }

  "line {record.position().line}, {record.raw().size} bytes: {outcome}"
}

expect read_by_name(["x\nid,ID\nx,i", "d\n7\ny,8"]) == [
  "line 1, 2 bytes: a row before the header",
  "line 2, 6 bytes: more than one column is named id",
  "line 3, 5 bytes: 2 names",
  "line 4, 2 bytes: the number of fields is 1, and not 2",
  "line 5, 3 bytes: 8 true",
]

expect read_by_name(["id\nID"], is_single_export: true)
  == ["line 1, 3 bytes: 1 names", "line 2, 2 bytes: ID true"]
