// Reads very wide headers, and inputs whose header never comes, under a limit of 1 MB. Each has to
// fit in 20 MB, well within README.md's allowance. A reader that compared each name with every
// other would take hours. It runs the case that it's given, and test/headers.sh gives it each.

import quotedfields { MissingHeader, NamedReader, Options }
import random
import ./resident { resident_bytes }

const limit = 1_000_000
const chunk_size = 65_536

data Tally { headers: Int = 0, rows: Int = 0, before: Int = 0, missing: MissingHeader? = none }

// Cuts what's added into chunks, so that the whole input is never in memory.
type Feed { reader: NamedReader, chunk: Text = "", tally: Tally = Tally {}, unread: Int = 0 }

fn Feed.add(edit self, text: Str, copies: Int = 1) {
  for _ in 0..copies {
    for char in text.chars {
      @chunk.push_char(char)
      if @chunk.size == chunk_size { @flush() }
    }
  }
}

fn Feed.flush(edit self, is_last: Bool = false) {
  @reader.push(@chunk)
  @unread += @chunk.size
  @chunk.clear()
  if is_last { @reader.finish() }
  while @reader.next() {
    record = @reader.record()
    @unread -= record.raw().size
    match record {
      :header(_) => @tally.headers += 1
      :accepted(_) => @tally.rows += 1
      :rejected(bad) if bad.reason is :before_header => @tally.before += 1
      :rejected(_) => panic("a sound row was rejected")
    }
  }
}

fn check(name: Str, at_first: Int, expected: Tally, write: fn(edit Feed)) {
  if not Env.args().any(arg => arg == name) { return }

  start = Clock.monotonic()
  options = Options { max_record_bytes: limit }
  reader = NamedReader.new([:required("id"), :required("name"), :optional("email")], options)
  var feed = Feed { reader }
  write(edit feed)
  feed.flush(is_last: true)
  time = Clock.monotonic() - start
  growth = resident_bytes() - at_first

  Console.print("{name}: {time}, with {growth} bytes more than at first")
  feed.tally.missing = feed.reader.missing_header()
  if feed.tally != expected or feed.unread != 0 { panic("the records are wrong") }
  if growth > 20 * limit { panic("the reader holds too much") }
}

fn main() {
  at_first = resident_bytes()
  nearest = MissingHeader { line: 1, names: ["name".bytes] }
  check("no_header", at_first, Tally { before: 10_000_000, missing: nearest }, (edit feed) => {
    feed.add("id,x\n", 10_000_000)
  })

  check("reordered", at_first, Tally { headers: 21 }, (edit feed) => {
    var rng = random.new(1), order = List.filled_by(100_002, place => place - 1)
    for _ in 0..21 {
      for place, number in order {
        feed.add(if number < 0 { "id" } else if number == 0 { "name" } else { "c{number}" })
        feed.add(if place + 1 < order.size { "," } else { "\n" })
      }

      rng.shuffle(edit order)
    }
  })

  check("long_names", at_first, Tally { headers: 3 }, (edit feed) => {
    for _ in 0..3 {
      feed.add("z", 300_000)
      feed.add(",id")
      feed.add(" ", 300_000)
      feed.add(",z", 190_000)
      feed.add(",name\n")
    }
  })

  // A doubled quote makes the reader list the fields twice, so no header takes more memory.
  check("empty_names", at_first, Tally { headers: 2, rows: 1 }, (edit feed) => {
    for names in ["id,name\n", "name,id\n", "id,id\n"] {
      feed.add(`""""`)
      feed.add(",", limit - 11)
      feed.add(names)
    }
  })
}
