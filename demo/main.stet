// Reads comma-separated text from standard input, and prints each record with its position. Exits
// with 1 if any was rejected.

import io
import json
import quotedfields { Options, Reader }

fn main() -> u8 {
  // With a limit, a quote that never closes can't make the reader hold the rest of the input.
  var reader = Reader.new(Options { max_record_bytes: 1_000_000 }), rejections = 0
  while io.read_stdin_chunk() is some(chunk) {
    reader.push(chunk)
    rejections += print_ready_records(edit reader)
  }

  reader.finish()
  rejections += print_ready_records(edit reader)
  if rejections == 0 { 0 } else { 1 }
}

// Returns how many of them were rejected.
fn print_ready_records(edit reader: Reader) -> Int {
  var rejections = 0
  while reader.next() {
    record = reader.record()
    position = record.position()
    place = "line {position.line}, bytes {position.start}..{position.end}"
    match record {
      :accepted(row) => {
        fields = List.filled_by(row.field_count(), index => shown(row.field(index)))
        Console.print("{place}: {fields.join(" ")}")
      }
      :rejected(rejection) => {
        Console.print("{place}: rejected, {rejection.reason}: {shown(rejection.raw)}")
        rejections += 1
      }
    }
  }

  rejections
}

fn shown(bytes: [u8]) -> Text { json.quote(bytes.utf8_lossy()) }
