// Reads rows that fill the limit, and checks the reader's memory against an allowance. It runs the
// case that it's given, and test/allowance.sh gives it each. The first are listed, and the rest are
// drawn.

import quotedfields { NamedReader, Options, Reader, Wanted }
import random
import ./resident { resident_bytes }

// A row is its head, and then its body over and over. Between them, these fill each of the reader's
// lists: its input, field ends, doubled quotes, unescaped copy, index and header names.
table Row     | head: Str      | body: Str {
  commas      | `""""`         | ","
  quotes      | ""             | `"`
  long_name   | "id,name,"     | "z"
  empty_names | `id,name,""""` | ","
  short_names | "id,name"      | ",z"
  damaged     | `"a"b`         | "x"
  unclosed    | `"`            | "x"
  blank_lines | ""             | "\n"
}

type Way = plain | named | ragged

data Case {
  limit: Int,
  way: Way,
  rows: List<(Row, Int)>,  // Each has its size, without its LF.
  chunk_size: Int = 65_536,
  optional_names: Int = 0,
}

type AnyReader = plain(Reader) | named(NamedReader)

fn Case.reader(self) -> AnyReader {
  var options = Options { max_record_bytes: @limit }
  if @way is :plain { return :plain(Reader.new(options)) }
  if @way is :ragged { options.columns = :ragged }
  names = List.filled_by(@optional_names, number => "column {number}")
  required: List<Wanted> = [:required("id"), :required("name")]
  :named(NamedReader.new(required + names.map(name => Wanted.optional(name)), options))
}

// Returns the size of the records that the chunk made ready.
fn AnyReader.read(edit self, chunk: [u8], is_last: Bool = false) -> Int {
  var size = 0
  match edit self {
    :plain(reader) => {
      reader.push(chunk)
      if is_last { reader.finish() }
      while reader.next() { size += reader.record().raw().size }
    }
    :named(reader) => {
      reader.push(chunk)
      if is_last { reader.finish() }
      while reader.next() { size += reader.record().raw().size }
    }
  }

  size
}

fn Row.byte(self, at: Int) -> u8 { @head.get(at) else @body[(at - @head.size) % @body.size] }

// The input is made a chunk at a time, so that it's never all in memory.
fn growth(case: Case) -> Int {
  at_first = resident_bytes()
  var reader = case.reader(), chunk = List<u8>(), unread = 0
  for (row, size) in case.rows {
    for at in 0..=size {
      chunk.push(if at < size { row.byte(at) } else { '\n' })
      if chunk.size == case.chunk_size {
        unread += chunk.size - reader.read(chunk)
        chunk.clear()
      }
    }
  }

  unread += chunk.size - reader.read(chunk)

  // A reader never gives memory back, so this is the most that it has had.
  at_last = resident_bytes()
  if unread != reader.read([], is_last: true) { panic("some rows didn't come back") }
  at_last - at_first
}

const listed_count = 12

fn listed_case(number: Int) -> Case {
  limit = [100_000, 1_048_576, 1_100_000][number / 4]
  (way, rows): (Way, List<Row>) = match number % 4 {
    0 => (:plain, [:commas, :quotes])
    1 => (:named, [:commas, :quotes, :long_name, :long_name])
    2 => (:named, [:empty_names])
    else => (:ragged, [:long_name, :commas, :quotes])
  }

  Case { limit, way, rows: rows.map(row => (row, limit)) }
}

// Has each kind of row twice at the limit and once at another size, in any order. Most limits are
// just over a power of two, where a list has just doubled.
fn drawn_case(number: Int) -> Case {
  var rng = random.new(u64(number)), rows = List<(Row, Int)>()
  power = 1 << if rng.chance(0.2) { rng.below(16) } else { 16 + rng.below(6) }
  limit = power + rng.below(1 + if rng.chance(0.7) { power / 16 } else { power })
  for row in Row.all {
    rows.extend([(row, limit), (row, limit), (row, rng.below(2 * limit))])
  }

  rng.shuffle(edit rows)
  Case {
    limit,
    way: Way.all[rng.below(Way.all.size)],
    rows,
    chunk_size: [100, 4096, 65_536, 1_000_000][rng.below(4)],
    optional_names: [0, 998][rng.below(2)],
  }
}

fn main() {
  [multiple, megabytes, number] = Env.args().filter_map(arg => arg.to_int()) else {
    panic("give a multiple of the limit, a fixed amount in MB, and a case's number")
  }

  case = if number < listed_count { listed_case(number) } else { drawn_case(number) }
  bytes = growth(case)
  Console.print("case {number}: {bytes} bytes, under a limit of {case.limit}")
  if bytes > multiple * case.limit + megabytes * 1_000_000 { panic("the reader holds too much") }
}
