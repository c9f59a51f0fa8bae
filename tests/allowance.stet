// Reads rows that fill the limit, and checks the reader's memory against an allowance. It runs the
// case that it's given, and test/allowance.sh gives it each.

import clock { Timer }
import quotedfields { NamedReader, Options, Reader }
import runtime

// A row is its head, and then as much of its body over and over as there's room for.
table Row     | head: Str      | body: Str {
  commas      | `""""`         | ","
  quotes      | ""             | `"`
  long_name   | "id,name,"     | "z"
  empty_names | `id,name,""""` | ","
}

type Way = plain | named | ragged

data Case { limit: Int, way: Way, rows: List<Row>, chunk_size: Int = 65_536 }

type AnyReader = plain(Reader) | named(NamedReader)

fn Case.reader(self) -> AnyReader {
  var options = Options { max_record_bytes: @limit }
  if @way is :plain { return :plain(Reader.new(options)) }
  if @way is :ragged { options.columns = :ragged }
  :named(NamedReader.new([:required("id"), :required("name")], options))
}

// Returns the size of the records that the chunk made ready.
fn AnyReader.read(edit self, chunk: [u8]) -> Int {
  var size = 0
  match edit self {
    :plain(reader) => {
      reader.push(chunk)
      while reader.next() { size += reader.record().raw().size }
    }
    :named(reader) => {
      reader.push(chunk)
      while reader.next() { size += reader.record().raw().size }
    }
  }

  size
}

fn Row.byte(self, at: Int) -> u8 { @head.get(at) else @body[(at - @head.size) % @body.size] }

fn resident_bytes() -> Int {
  _ = Timer.sleep(20ms)  // The runtime's figure can be 10 ms old.
  runtime.read(:resident) else panic("the runtime doesn't know its memory")
}

// The input is made a chunk at a time, so that it's never all in memory.
fn growth(case: Case) -> Int {
  at_first = resident_bytes()
  var reader = case.reader(), chunk = List<u8>(), unread = 0
  for row in case.rows {
    for at in 0..=case.limit {
      chunk.push(if at < case.limit { row.byte(at) } else { '\n' })
      if chunk.size == case.chunk_size {
        unread += chunk.size - reader.read(chunk)
        chunk.clear()
      }
    }
  }

  unread += chunk.size - reader.read(chunk)

  // A reader never gives memory back, so this is the most that it has had.
  at_last = resident_bytes()
  if unread != reader.read([]) { panic("some rows didn't come back") }
  at_last - at_first
}

fn listed_case(number: Int) -> Case {
  limit = [100_000, 1_048_576, 1_100_000][number / 4]
  match number % 4 {
    0 => Case { limit, way: :plain, rows: [:commas, :quotes] }
    1 => Case { limit, way: :named, rows: [:commas, :quotes, :long_name, :long_name] }
    2 => Case { limit, way: :named, rows: [:empty_names] }
    else => Case { limit, way: :ragged, rows: [:long_name, :commas, :quotes] }
  }
}

fn main() {
  [multiple, megabytes, number] = Env.args().filter_map(arg => arg.to_int()) else {
    panic("give a multiple of the limit, a fixed amount in MB, and a case's number")
  }

  case = listed_case(number)
  bytes = growth(case)
  Console.print("case {number}: {bytes} bytes, under a limit of {case.limit}")
  if bytes > multiple * case.limit + megabytes * 1_000_000 { panic("the reader holds too much") }
}
