// Times the reader on generated exports, beside the `csv` library. Both visit every field.

import csv
import quotedfields { Reader }
import random { Rng }

const input_size = 100_000_000
const chunk_size = 65_536
const rounds = 5

type Kind = addresses | numbers | long_notes

fn row_of(kind: Kind, edit rng: Rng) -> Text {
  id = rng.below(1_000_000)
  match kind {
    :addresses => {
      house = if rng.chance(0.1) { `""The Oaks"", ` } else { "" }
      town = ["York", "Kingston upon Hull", "Bath", "Milton Keynes"][rng.below(4)]
      address = "\"{house}{rng.below(300)} High Street\n{town}, UK\""
      "{id},Customer {id},c{id}@example.com,{address},2026-05-14,{rng.below(5000)}.50\r\n"
    }
    :numbers => List.filled_by(8, _ => "{rng.below(2000)}").join(",") + "\n"
    :long_notes => "{id},\"{"Called, and left a message.\n".repeat(rng.below(40))}\"\n"
  }
}

fn ready_field_bytes(edit reader: Reader) -> Int {
  var total = 0
  while reader.next() {
    :accepted(row) = reader.record() else panic("the generated rows are sound")
    for index in 0..row.field_count() { total += row.field(index).size }
  }

  total
}

fn field_bytes(input: Str) -> Int {
  var reader = Reader.new(), total = 0
  for chunk in input.bytes.chunks(chunk_size) {
    reader.push(chunk)
    total += ready_field_bytes(edit reader)
  }

  reader.finish()
  total + ready_field_bytes(edit reader)
}

fn library_field_bytes(input: Str) -> Int {
  var reader = csv.reader(input, ','), total = 0
  while reader.next() {
    for cell in reader.row { total += cell.size }
  }

  total
}

// Returns the best round's speed in MB/s, and its answer.
fn timed<E>(input: Str, run: fn(Str) -> Int fails E) -> (Int, Int) {
  var best = 0, answer = 0
  for _ in 0..rounds {
    start = Clock.monotonic()
    answer = run(input)
    best = max(best, input.size / (Clock.monotonic() - start).micros())
  }

  (best, answer)
}

fn main() {
  var rng = random.new(1)
  for kind in Kind.all {
    var input = ""
    while input.size < input_size { input.add(row_of(kind, edit rng)) }
    (speed, answer) = timed(input, field_bytes)
    (library_speed, library_answer) = timed(input, library_field_bytes)
    if answer != library_answer { panic("the two readers disagree") }
    Console.print("{kind}: {speed} MB/s, and the csv library {library_speed} MB/s")
  }
}
