// A program that asks for its guards to be proved has to prove each `require` that it meets, and
// can only use the package's public names to do so. `stet prove` fails here if it couldn't.

must only panic explicitly

import quotedfields { Options, Reader, Record }

type Call = push(Text) | next | finish

// Uses every public function, in any order and with any options. It only tests for the mistakes
// that README.md warns of.
fn transcript(options: Options, calls: [Call]) -> List<Text> {
  var reader = Reader.new(options), lines = List<Text>()
  for call in calls {
    match call {
      :push(chunk) => if not reader.is_finished() { reader.push(chunk) }
      :next => if reader.next() { lines.push(described(reader.record())) }
      :finish => reader.finish()
    }
  }

  lines
}

fn described(record: Record) -> Text {
  outcome = match record {
    :accepted(row) => {
      fields = row.texts() else List.filled_by(row.field_count(), i => row.field(i).utf8_lossy())
      fields.join("|")
    }
    :rejected(rejection) => "{rejection.reason}"
  }

  "line {record.position().line}, {record.raw().size} bytes: {outcome}"
}

expect transcript(Options {}, [:push("\na,"), :next, :next, :push("b"), :finish, :push("c"), :next])
  == ["line 1, 1 bytes: a blank line", "line 2, 3 bytes: a|b"]

// The usual loop needs no test at all, however many chunks there are.
fn lines_of_records(chunks: [Text]) -> List<Int> {
  var reader = Reader.new(), lines = List<Int>()
  for chunk in chunks {
    reader.push(chunk)
    while reader.next() { lines.push(reader.record().position().line) }
  }

  lines
}

expect lines_of_records(["\"a\n", "b\"\nc\n"]) == [1, 3]
