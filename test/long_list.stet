// Reads the same input with a short list of names and a long one, which has to be about as quick.

import quotedfields { NamedReader, Options, Wanted }

const chunk_size = 65_536
const tries = 5
const most_slowdown = 3

fn time_to_read(input: [u8], names: [Text], expected_headers: Int) -> Duration {
  wanted = [Wanted.required("id")] + names.map(name => Wanted.optional(name))
  var reader = NamedReader.new(wanted, Options { max_record_bytes: 1_000_000 }), headers = 0
  start = Clock.monotonic()
  for chunk in input.chunks(chunk_size) {
    reader.push(chunk)
    while reader.next() { headers += Int(reader.record() is :header(_)) }
  }

  if headers != expected_headers { panic("the records are wrong") }
  Clock.monotonic() - start
}

// Other scripts share the machine, so a slow run is tried again.
fn compare(name: Str, input: [u8], headers: Int, short: [Text], long: [Text]) {
  for _ in 0..tries {
    with_short = time_to_read(input, short, headers)
    with_long = time_to_read(input, long, headers)
    Console.print("{name}: {with_short} with a short list, and {with_long} with a long one")
    if with_long <= with_short * most_slowdown { return }
  }

  panic("a long list is slow")
}

fn main() {
  long = List.filled_by(5000, number => "c{number}")
  for body in ["id\n", "id,c7\nc7,id\n"] {
    input = body.repeat(8_000_000 / body.size)
    compare(body.replace("\n", " "), input, input.count("\n"), ["c7"], long)
  }
}
