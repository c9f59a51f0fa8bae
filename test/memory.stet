// Streams far more through a reader than it should ever hold, and watches the process's memory.
// That takes in the reader's lists of rows and fields, as well as its copy of the input.

import quotedfields { Options, Reader }
import ../tests/programs/resident { resident_bytes }

const stream_size = 32_000_000
const max_growth = 4_000_000

// The stream is `head`, and then `body` over and over.
data Case { head: Str = "", body: Str, limit: Int? = none, comment_byte: u8? = none }

// Returns the process's memory at the stream's end, while the reader is still alive.
fn memory_after(case: Case, chunk_size: Int) -> Int {
  chunk = case.body.repeat(chunk_size / case.body.size)
  var reader = Reader.new(Options {
    columns: :exactly(2),
    max_record_bytes: case.limit,
    comment_byte: case.comment_byte,
  })

  reader.push(case.head)
  for _ in 0..stream_size / chunk.size {
    reader.push(chunk)
    while reader.next() {}
  }

  memory = resident_bytes()
  reader.finish()
  while reader.next() {}
  memory
}

fn main() {
  limit = 20_000
  cases = [
    Case { body: "a,\"b,\"\"\r\nc\"\r\n" },
    Case { body: "\n" },
    Case { body: "Ann Lee,York\n\"Bo\" Lee,Kingston upon Hull\n" },
    Case { body: "a,b\n", limit },
    Case { body: ",", limit },
    Case { body: `"`, limit },
    Case { head: "a", body: `"`, limit },
    Case { head: "\"\n", body: "a,b\n", limit },
    Case { head: "\"a\"b\n", body: "a line that isn't a row\n", limit },
    Case { body: "# checked by hand,\"\n", comment_byte: '#' },
    Case { head: "#,\"\n", body: "a,b\n", comment_byte: '#' },
    Case { head: "#", body: `,"`, limit, comment_byte: '#' },
  ]

  at_first = resident_bytes()
  for index, case in cases {
    for chunk_size in [100, 65_536] {
      growth = memory_after(case, chunk_size) - at_first
      Console.print("case {index}, in chunks of {chunk_size}: {growth} bytes more than at first")
      if growth > max_growth { panic("the reader holds too much") }
    }
  }
}
