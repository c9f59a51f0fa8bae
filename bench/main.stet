// Times the reader on generated exports. Name some of the cases to time just those.

import quotedfields { NamedReader, NamedRow, Options, Reader, Wanted }
import ./exports { Kind }

const export_size = 100_000_000
const chunk_size = 65_536
const rounds = 7

// Adds up the records that are ready, with `weigh` giving each field's share.
inline fn add_ready(edit reader: Reader, weigh: fn([u8]) -> Int) -> Int {
  var total = 0
  while reader.next() {
    record = reader.record()
    position = record.position()
    total += position.start + position.end + position.line
    match record {
      :accepted(row) => {
        for index in 0..row.field_count() { total += weigh(row.field(index)) }
      }
      :rejected(rejection) => total += rejection.raw.size
    }
  }

  total
}

fn read_all(input: [u8], cut: Int, options: Options, weigh: fn([u8]) -> Int) -> Int {
  var reader = Reader.new(options), total = 0
  for chunk in input.chunks(cut) {
    reader.push(chunk)
    total += add_ready(edit reader, weigh)
  }

  reader.finish()
  total + add_ready(edit reader, weigh)
}

// The same by name, with `weigh` giving each data row's share.
inline fn add_named(edit reader: NamedReader, weigh: fn(NamedRow) -> Int) -> Int {
  var total = 0
  while reader.next() {
    record = reader.record()
    position = record.position()
    total += position.start + position.end + position.line
    total += if record is :accepted(row) { weigh(row) } else { record.raw().size }
  }

  total
}

fn read_named(input: [u8], names: [Text], weigh: fn(NamedRow) -> Int) -> Int {
  wanted = names.map(name => Wanted.required(name))
  var reader = NamedReader.new(wanted) catch _ { panic("the names are refused") }
  var total = 0
  for chunk in input.chunks(chunk_size) {
    reader.push(chunk)
    total += add_named(edit reader, weigh)
  }

  reader.finish()
  total + add_named(edit reader, weigh)
}

inline fn add_values(count: Int, weigh: fn(Int) -> Int) -> Int {
  var total = 0
  for place in 0..count { total += weigh(place) }
  total
}

fn byte_sum(field: [u8]) -> Int {
  var sum = 0
  for byte in field { sum += byte }
  sum
}

// Describes the best round. The checksum lets two builds be compared.
fn timed(run: fn() -> Int) -> Text {
  var best = 1h, checksum = 0
  for _ in 0..rounds {
    start = Clock.monotonic()
    checksum = run()
    best = min(best, Clock.monotonic() - start)
  }

  "{(best.float_seconds() * 1000.0).to_fixed(1).pad_start(6)} ms ({(checksum % 65_521).hex(4)})"
}

// Most of the time to read every byte is the caller's own, so the reader is also timed without it.
fn report(name: Str, input: [u8], cut: Int, repeats: Int = 1, base: Options = Options {}) {
  var line = name.pad_end(14)
  for options in [base, Options { ..base, max_record_bytes: 1_000_000 }] {
    line.add(timed(() => repeated(repeats, () => read_all(input, cut, options, byte_sum))))
    line.add(timed(() => repeated(repeats, () => read_all(input, cut, options, f => f.size))))
  }

  Console.print(line)
}

// Wants every column, so that the first two times compare with those of `report`.
fn report_named(input: [u8], names: [Text]) {
  count = names.size
  every_byte = timed(() => read_named(input, names, row => {
    add_values(count, place => byte_sum(row.value_at(place) else []))
  }))

  sizes = timed(() => read_named(input, names, row => {
    add_values(count, place => row.value_at(place)?.size else 0)
  }))

  sizes_by_name = timed(() => read_named(input, names, row => {
    add_values(count, place => row.value(names[place])?.size else 0)
  }))

  Console.print("{"  by place".pad_end(14)}{every_byte}{sizes}")
  Console.print("{"  by name".pad_end(14 + every_byte.size)}{sizes_by_name}")
}

fn repeated(repeats: Int, run: fn() -> Int) -> Int {
  var total = 0
  for _ in 0..repeats { total += run() }
  total
}

fn is_wanted(name: Str) -> Bool { Env.args().is_empty() or Env.args().any(arg => arg == name) }

fn main() {
  Console.print("                    every byte      only sizes   the same, with a 1 MB limit")
  for kind in Kind.all {
    if is_wanted(kind.name) {
      input = exports.generate(kind, export_size)
      report(kind.name, input, chunk_size)
      report_named(input, exports.column_names(kind))
    }
  }

  // Each line says how many rows there are to a comment.
  if is_wanted("comments") {
    for rows in [10_000, 100, 10] {
      input = exports.with_comments(rows, export_size)
      report("comments {rows}", input, chunk_size, base: Options { comment_byte: '#' })
    }
  }

  if is_wanted("one_chunk") {
    input = exports.generate(:customers, export_size)
    report("one_chunk", input, input.size)
  }

  if is_wanted("single_bytes") {
    report("single_bytes", exports.generate(:customers, 1_000_000), 1)
  }

  if is_wanted("tiny_files") {
    report("tiny_files", "id,address\r\n1,\"4 High St, York\"\r\n", chunk_size, repeats: 100_000)
  }
}
