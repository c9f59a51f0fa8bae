// The rules in NOTES.md, on generated input. Those for comments, marks and names have their own
// files.

import quotedfields { Columns, Options, Reader }
import random { Rng }
import ../bench/exports
import ./generators {
  alphabet, export_with_slips, random_options, random_table, spelled, written_table,
}
import ./helpers {
  Kept, Outcome, drain, expect_plain_records, mark, read_cut_at_random, read_in_chunks,
}
import ./plain

fn damaged_export(edit rng: Rng, height: Int, separator: u8) -> List<u8> {
  export_with_slips(edit rng, height, rng.below(height), separator)
}

test "any table reads back as it was written" (seed: u64) {
  var rng = random.new(seed)
  separator = random_options(edit rng).separator
  rows = random_table(edit rng, 12)
  input = written_table(edit rng, rows, separator)
  records = read_cut_at_random(edit rng, input, Options { separator })
  expect records.map(record => record.outcome) == rows.map(row => Outcome.fields(row))
}

test "a damaged export gives the plain reader's records, wherever it's cut" (seed: u64) {
  var rng = random.new(seed)
  for _ in 0..10 {
    options = random_options(edit rng)
    input = damaged_export(edit rng, 10, options.separator)
    expect_plain_records(input, options, [1, 64, input.size + 1])
    expect read_cut_at_random(edit rng, input, options) == plain.read_all(input, options)
  }
}

test "a damaged export of many batches gives the plain reader's records" {
  var rng = random.new(each(0..8))
  options = random_options(edit rng)
  input = damaged_export(edit rng, 2000, options.separator)
  expect_plain_records(input, options, [1000, input.size])
}

// The index only reads long stretches of sound rows, under a limit that's large or absent.
test "a lightly damaged export gives the plain reader's records, wherever it's cut" (seed: u64) {
  var rng = random.new(seed), options = random_options(edit rng)
  if options.max_record_bytes is not none { options.max_record_bytes = 500 + rng.below(5000) }
  input = export_with_slips(edit rng, 300, rng.below(8), options.separator)
  expected = plain.read_all(input, options)
  expect read_in_chunks(input, input.size, options) == expected
  expect read_cut_at_random(edit rng, input, options, longest: 3000) == expected
}

// A record that comes late is still the right record, so no claim would notice.
test "a sound row is ready as soon as its line ending is known" (seed: u64) {
  var rng = random.new(seed), reader = Reader.new(), pushed = 0, given = 0
  rows = random_table(edit rng, 300)
  input = written_table(edit rng, rows, ',')
  ends = plain.read_all(input, Options {}).map(record => record.position.end)
  for chunk in input.chunks(1 + rng.below(2000)) {
    reader.push(chunk)
    pushed += chunk.size
    given += drain(edit reader).size
    expect given == ends.count(end => end + Int(input[end - 1] == '\r') <= pushed)
  }
}

test "a long chunk makes the same records ready as its bytes do one at a time" (seed: u64) {
  var rng = random.new(seed), options = random_options(edit rng)
  if options.max_record_bytes is not none { options.max_record_bytes = 500 + rng.below(5000) }
  input = export_with_slips(edit rng, 300, rng.below(8), options.separator)
  var by_chunks = Reader.new(options), by_bytes = Reader.new(options)
  for chunk in input.chunks(512 + rng.below(3000)) {
    var ready = List<Kept>()
    for byte in chunk {
      by_bytes.push([byte])
      ready.append(drain(edit by_bytes))
    }

    by_chunks.push(chunk)
    expect drain(edit by_chunks) == ready
  }
}

test "an export of many windows gives the plain reader's records" {
  var rng = random.new(each(0..4))
  options = Options { max_record_bytes: each(none, some(1_000_000)) }
  input = export_with_slips(edit rng, 10_000, 5, ',')
  expect_plain_records(input, options, [4096, 65_536, input.size])
}

test "the benchmark's exports give the plain reader's records" {
  input = exports.generate(each(exports.Kind.all), 400_000)
  expect_plain_records(input, Options { max_record_bytes: each(none, some(1_000_000)) }, [65_536])
}

test "rows about as long as a window or the limit give the plain reader's records" {
  (size, limit) = each((65_024, none), (65_536, none), (1000, some(1000)))
  long_row = "\"\"\"" + "x".repeat(size - each(3..9)) + "\",\r\n"
  input = "a,b\n" + long_row + long_row + "c,d\n".repeat(300)
  expect_plain_records(input, Options { max_record_bytes: limit }, [65_536, input.size])
}

test "any bytes give the plain reader's records" (input: List<u8>, options: Options) {
  expect_plain_records(input, options, [1, input.size + 1])
}

test "every short input gives the plain reader's records" {
  set_time_limit(120s)
  columns = each(Columns.like_first, :ragged, :exactly(2))
  for size in 0..=7 {
    for number in 0..alphabet.size.pow(size) {
      expect_plain_records(spelled(number, size), Options { columns }, [1, 3, 7])
    }
  }
}

test "every short input gives the plain reader's records under a small limit" {
  options = Options { max_record_bytes: each(1..=5) }
  lead = each("", mark)
  for number in 0..alphabet.size.pow(6) {
    expect_plain_records(concat([lead, spelled(number, 6)]), options, [1, 9])
  }
}

test "every short input gives the plain reader's records across the end of a block" {
  lead = each("x".repeat(62), `"` + "x".repeat(61))
  for number in 0..alphabet.size.pow(5) {
    expect_plain_records(concat([lead, spelled(number, 5)]), Options {}, [128])
  }
}
