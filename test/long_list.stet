// Reads the same input with a short list of names and a long one. No kind of row may be much slower
// with the long one.

import quotedfields { Columns, NamedReader, Options, Wanted }
import random { Rng }

const chunk_size = 65_536
const tries = 5
const most_slowdown = 3

// `id` is required. So are the other names if `requires_all`, and then no header comes.
data Case {
  head: Text = "",
  body: Text,
  size: Int = 1_000_000,
  columns: Columns = :like_first,
  requires_all: Bool = false,
  is_single_export: Bool = false,
}

data Tally { headers: Int = 0, rows: Int = 0, rejected: Int = 0 }

fn timed_reading(case: Case, names: [Text]) -> (Tally, Duration) {
  input = case.head + case.body.repeat(case.size / case.body.size)
  others =
    names.map(name => if case.requires_all { Wanted.required(name) } else { :optional(name) })
  options = Options { columns: case.columns, max_record_bytes: 1_000_000, comment_byte: '#' }
  var reader = NamedReader.new([Wanted.required("id")] + others, options, case.is_single_export)
  var tally = Tally {}
  start = Clock.monotonic()
  for chunk in input.bytes.chunks(chunk_size) {
    reader.push(chunk)
    while reader.next() {
      match reader.record() {
        :header(_) => tally.headers += 1
        :accepted(row) => tally.rows += Int(row.value("id") is not none)
        :rejected(_) => tally.rejected += 1
      }
    }
  }

  (tally, Clock.monotonic() - start)
}

// Other scripts share the machine, so a slow run is tried again.
fn compare(case: Case, short: [Text], long: [Text]) -> Tally {
  for _ in 0..tries {
    (tally, with_short) = timed_reading(case, short)
    (other, with_long) = timed_reading(case, long)
    if other != tally { panic("the records depend on the list") }
    name = (case.head + case.body).replace("\n", " ")
    Console.print("{name}: {with_short} with a short list, and {with_long} with a long one")
    if with_long <= with_short * most_slowdown { return tally }
  }

  panic("a long list is slow")
}

// Half of the rows have the given names in some order, and the others are anything.
fn random_rows(edit rng: Rng, take names: List<Text>, count: Int) -> Text {
  cells: List<Text> = ["id", "ID", "c7", "x", "", `5"`, `"c7"`, "#"]
  var text = ""
  for _ in 0..count {
    rng.shuffle(edit names)
    others = List.filled_by(1 + rng.below(3), _ => cells[rng.below(cells.size)])
    text.add((if rng.chance(0.5) { names } else { others }).join(",") + "\n")
  }

  text
}

fn random_case(edit rng: Rng) -> Case {
  choices: List<Text> = ["id", "c7", "x", "id"]
  names = choices.first_items(1 + rng.below(choices.size))
  Case {
    head: random_rows(edit rng, names, rng.below(2)),
    body: random_rows(edit rng, names, 1 + rng.below(3)),
    columns: [Columns.like_first, :ragged, :exactly(2)][rng.below(3)],
    requires_all: rng.chance(0.2),
    is_single_export: rng.chance(0.2),
  }
}

fn main() {
  long = List.filled_by(5000, number => "c{number}")
  var rng = random.new(1)
  for _ in 0..60 { _ = compare(random_case(edit rng), ["c7", "c8"], long) }

  for body in ["id\n", "id,c7\nc7,id\n"] {
    case = Case { body, size: 8_000_000 }
    headers = body.count("\n") * (case.size / body.size)
    if compare(case, ["c7"], long) != Tally { headers } { panic("the records are wrong") }
  }
}
