// A program that asks for its guards to be proved has to prove each `require` that it meets, and
// can only use the package's public names to do so. `stet prove` fails here if it couldn't.

must only panic explicitly

import quotedfields { Reader }

// Nothing is known here of how many chunks there are, or how large.
fn lines_of_records(chunks: [Text]) -> List<Int> {
  var reader = Reader.new(), lines = List<Int>()
  for chunk in chunks {
    reader.push(chunk)
    while reader.next() { lines.push(reader.record().position().line) }
  }

  lines
}

expect lines_of_records(["\"a\n", "b\"\nc\n"]) == [1, 3]
