// What the records don't show: how much of the input a reader holds, and which way it reads.
// test/memory.stet measures all of its memory, in a build.

// Feeds in `head` and many copies of `body`, and returns the most room that the input took.
fn most_room(head: Str, body: Str, chunk_size: Int, options: Options) -> Int {
  input = head + body.repeat(100_000 / body.size)
  var reader = Reader.new(options), most = 0
  for chunk in input.bytes.chunks(chunk_size) {
    reader.push(chunk)
    most = max(most, reader.room())
    while reader.next() {}
  }

  most
}

fn Reader.room(self) -> Int {
  @splitter.buffer.bytes_and_spare(@splitter.buffer.start).size
}

// Finished bytes are dropped once they outnumber those that are needed. A block is kept spare.
fn room_for(needed: Int, chunk_size: Int) -> Int { 2 * needed + chunk_size + 64 }

test "the reader lets go of the records that it has given" {
  body = each("a,b\n", "a,b\r", "\"a\"\"\r\n\",b\r\n", "a\n", "\n", "a\"b,c\n", "\"a\"b\nc\nd,e\n")
  chunk_size = each(1, 100, 512, 5000)
  expect most_room("", body, chunk_size, Options { columns: :exactly(2) })
    <= room_for(body.size, chunk_size)
}

test "a caller that stops at the last ready record doesn't make the reader hold more" {
  rows = each(1, 200)
  chunk = each("a,b\n", "\"a\"\"\",b\n").repeat(rows)
  var reader = Reader.new()
  for _ in 0..100 {
    reader.push(chunk)
    expect reader.room() <= room_for(chunk.size, chunk.size)
    for _ in 0..rows { expect reader.next() }
  }
}

test "under a limit, no record or damage makes the reader hold more than a few times that" {
  head = each("", "a,b\n\"", "a,b\n\"a\"b", "a,b\nc\"")
  body = each("x", ",", `"`, "\r", "a\n", "a,b\n", "a\",\"b\n", "a\n".repeat(499) + "\"")
  limit = each(10, 1000)
  chunk_size = each(7, 600, 5000)

  // A rejection waits for the row after it, and each can reach the limit and have a CR LF.
  expect most_room(head, body, chunk_size, Options { max_record_bytes: limit })
    <= room_for(2 * (limit + 2), chunk_size)
}

// A reader that gave up on the index would only be slower, so no claim would notice.
test "rows go through the index, except at the start and just after damage" {
  row = "Ann,\"4 High St, York\"\r\n"
  damage = each("", "\"Bo,Hull\n", "B\"o,Hull\n")
  input = List.filled(5, row.repeat(2000)).join(damage)
  var reader = Reader.new(Options { max_record_bytes: each(none, some(5000)) }), indexed = 0
  for chunk in input.bytes.chunks(each(4096, 65_536, input.size)) {
    reader.push(chunk)
    while reader.next() { indexed += Int(reader.current is :indexed) }
  }

  // The scanner reads 2 KB at a time, and damage early in a window rests the index for 16 KB.
  most_scanned = 2048 + if damage.is_empty() { 0 } else { 4 * (16_384 + 2048) }
  expect reader.pushed_size() == input.size and input.size - indexed * row.size <= most_scanned
}

test "with a comment byte, the rows between comments still go through the index" {
  row = "Ann,\"Flat\n#4, York\"\r\n"
  input = List.filled(5, row.repeat(2000)).join(each("#\n", "#,\"\n#\n"))
  var reader = Reader.new(Options { comment_byte: '#' }), indexed = 0
  for chunk in input.bytes.chunks(each(4096, 65_536, input.size)) {
    reader.push(chunk)
    while reader.next() { indexed += Int(reader.current is :indexed) }
  }

  expect input.size - indexed * row.size <= 2048 + 4 * (16_384 + 2048)
}

test "under a limit, no comment makes the reader hold more than a few times that" {
  options = Options { max_record_bytes: 1000, comment_byte: '#' }
  chunk_size = each(7, 5000)
  expect most_room(each("#", "\"a\"b\n#"), each("x", `,"`, "\n#"), chunk_size, options)
    <= room_for(2 * (1000 + 2), chunk_size)
}
