// Streams a valid table with one note of 100 MB, whose lines all look like rows, under the limit of
// 1 MB. The note is skipped, so it has to fit in 20 MB, well within README.md's allowance.

import quotedfields { Options, Reader }
import ../tests/programs/resident { resident_bytes }

const limit = 1_000_000
const note_lines = 25_000_000
const lines_per_chunk = 16_384

// The rows, the reason for each rejection that isn't `continued`, and where the last record ends.
type Transcript { lines: List<Text> = [], end: Int = 0 }

fn Transcript.add_ready(edit self, edit reader: Reader) {
  while reader.next() {
    record = reader.record()
    position = record.position()
    if position.start != @end { panic("a record starts in the wrong place") }
    if record.raw().size > limit + 2 { panic("a part is too large") }
    if @lines.size > 3 { panic("the note's lines came back as records") }
    @end = position.end
    match record {
      :accepted(row) => @lines.push("{position.line}: {row.raw.utf8_lossy()}")
      :rejected(bad) => if bad.reason != :continued { @lines.push("{position.line}: {bad.reason}") }
    }
  }
}

fn main() {
  chunk = "8,x\n".repeat(lines_per_chunk)
  at_first = resident_bytes()
  var reader = Reader.new(Options { columns: :exactly(2), max_record_bytes: limit })
  var seen = Transcript {}
  reader.push("a,b\n1,\"")
  for done in 0..note_lines by lines_per_chunk {
    reader.push(chunk.first_bytes(4 * (note_lines - done)))
    seen.add_ready(edit reader)
  }

  // A reader never gives memory back, so this is the most that it has had.
  growth = resident_bytes() - at_first
  reader.push("\"\n2,Hull\n")
  reader.finish()
  seen.add_ready(edit reader)

  Console.print("{seen.lines}, with {growth} bytes more than at first")
  too_long = "2: the record doesn't end within max_record_bytes, which is {limit}"
  if seen.lines != ["1: a,b\n", too_long, "25000003: 2,Hull\n"] { panic("the records are wrong") }
  if seen.end != 4 * note_lines + 16 { panic("bytes were lost") }
  if growth > 20 * limit { panic("the reader holds too much") }
}
