// Runs large inputs that are built to make a reader go back over its work. If it did, they'd take
// hours and not seconds.

import quotedfields { Options, Reader }

const copies = 250_000

// The input is `head`, many copies of `body`, and `tail`.
data Case { head: Str = "", body: Str, tail: Str = "", accepted: Int = 0, rejected: Int = 0 }

type Tally { accepted: Int = 0, rejected: Int = 0, covered: Int = 0 }

fn Tally.add_ready(edit self, edit reader: Reader) {
  while reader.next() {
    record = reader.record()
    if record.position().start != @covered { panic("a record starts in the wrong place") }
    @covered += record.raw().size
    if record is :accepted(_) { @accepted += 1 } else { @rejected += 1 }
  }
}

fn tally_of(input: [u8], chunk_size: Int, options: Options) -> Tally {
  var reader = Reader.new(options), tally = Tally {}
  for chunk in input.chunks(chunk_size) {
    reader.push(chunk)
    tally.add_ready(edit reader)
  }

  reader.finish()
  tally.add_ready(edit reader)
  tally
}

fn run(cases: [Case], options: Options) {
  for index, case in cases {
    input = case.head + case.body.repeat(copies) + case.tail
    expected = Tally { accepted: case.accepted, rejected: case.rejected, covered: input.size }
    start = Clock.monotonic()
    for chunk_size in [1, 512, 65_536, input.size] {
      if tally_of(input, chunk_size, options) != expected { panic("the records are wrong") }
      limited = tally_of(input, chunk_size, Options { ..options, max_record_bytes: 100_000 })
      if limited.covered != input.size { panic("bytes were lost under a limit") }
    }

    Console.print("case {index}: {input.size} bytes, eight times in {Clock.monotonic() - start}")
  }
}

fn main() {
  cases = [
    Case { body: "a,\"b,\"\"\r\nc\"\r\n", accepted: copies },
    Case { head: `a,"`, body: "\"\",\n", tail: `"`, accepted: 1 },
    Case { body: ",,,,", rejected: 1 },
    Case { body: "\r", rejected: copies },
    Case { head: "a", body: `"`, rejected: 1 },
    Case { head: `"a"b`, body: "cccc", rejected: 1 },
    Case { head: "\"\n", body: "a,b\n", accepted: copies, rejected: 1 },
    Case { body: "\"a\nb,c\n", accepted: copies, rejected: copies },
    Case { body: "a\",\"b\n", rejected: 1 },
    Case { head: "\"a\"b\n", body: "a\",\"b\n", rejected: 1 },
    Case { head: "\"a\"b\n", body: "\"\n", rejected: 1 },
    Case { body: "a,b\nc\",d\n", accepted: copies, rejected: copies },
    Case { head: "a,b\nc,", body: "dddddddddddddddd", accepted: 2 },
    Case { body: "\u{FEFF}\"a\",b\n", accepted: copies },
    Case { head: "\"a\"b\n", body: "\u{FEFF}\"a\n", rejected: 1 },
  ]

  comment_cases = [
    Case { body: "#\n", rejected: copies },
    Case { body: "\u{FEFF}#\n", rejected: copies },
    Case { head: "#", body: `,"cc`, tail: "\na,b", accepted: 1, rejected: 1 },
    Case { body: "#,\"\na,b\n", accepted: copies, rejected: copies },
    Case { head: "#,\"\n", body: "a,b\n", accepted: copies, rejected: 1 },
    Case { head: "\"a\"b\n", body: "#,\"\n", rejected: 1 },
  ]

  options = Options { columns: :exactly(2) }
  run(cases, options)
  run(cases[..] + comment_cases, Options { ..options, comment_byte: '#' })
}
