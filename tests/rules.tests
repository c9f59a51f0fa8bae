// The rules in NOTES.md, on generated input.

import quotedfields { Columns, Options, Reader }
import random { Rng }
import ../bench/exports
import ./generators {
  alphabet, any_line_ending, export_with_slips, pick, random_options, random_table, spelled,
  value_of_any_bytes, written_table,
}
import ./helpers { Kept, Outcome, drain, read_in_chunks }
import ./plain

fn damaged_export(edit rng: Rng, height: Int, separator: u8) -> List<u8> {
  export_with_slips(edit rng, height, rng.below(height), separator)
}

// Cuts the input at random, with some empty chunks, and doesn't always read between pushes.
fn read_cut_at_random(
  edit rng: Rng,
  input: [u8],
  options: Options,
  longest: Int = 200,
) -> List<Kept> {
  var reader = Reader.new(options), kept = List<Kept>(), at = 0
  while at < input.size {
    chunk = input[at..].first_items(rng.below(if rng.chance(0.5) { 4 } else { longest }))
    reader.push(chunk)
    at += chunk.size
    if rng.chance(0.8) { kept.append(drain(edit reader)) }
  }

  reader.finish()
  kept + drain(edit reader)
}

fn expect_every_byte_once(input: [u8], records: [Kept]) {
  var covered = 0
  for record in records {
    expect record.position.start == covered and record.position.end > covered
    expect record.raw == input[covered..record.position.end]
    covered = record.position.end
  }

  expect covered == input.size
}

fn expect_plain_records(input: [u8], options: Options, chunk_sizes: [Int]) {
  expected = plain.read_all(input, options)
  for size in chunk_sizes {
    records = read_in_chunks(input, size, options)
    expect_every_byte_once(input, records)
    expect records == expected
    if options.max_record_bytes is some(limit) {
      // A byte order mark and a CR LF add five bytes.
      expect records.all(record => record.raw.size - 5 <= limit)
    }
  }
}

test "any table reads back as it was written" (seed: u64) {
  var rng = random.new(seed)
  separator = random_options(edit rng).separator
  rows = random_table(edit rng, 12)
  input = written_table(edit rng, rows, separator)
  records = read_cut_at_random(edit rng, input, Options { separator })
  expect records.map(record => record.outcome) == rows.map(row => Outcome.fields(row))
}

test "a damaged export gives the plain reader's records, wherever it's cut" (seed: u64) {
  var rng = random.new(seed)
  for _ in 0..10 {
    options = random_options(edit rng)
    input = damaged_export(edit rng, 10, options.separator)
    expect_plain_records(input, options, [1, 64, input.size + 1])
    expect read_cut_at_random(edit rng, input, options) == plain.read_all(input, options)
  }
}

test "a damaged export of many batches gives the plain reader's records" {
  var rng = random.new(each(0..8))
  options = random_options(edit rng)
  input = damaged_export(edit rng, 2000, options.separator)
  expect_plain_records(input, options, [1000, input.size])
}

// The index only reads long stretches of sound rows, under a limit that's large or absent.
test "a lightly damaged export gives the plain reader's records, wherever it's cut" (seed: u64) {
  var rng = random.new(seed), options = random_options(edit rng)
  if options.max_record_bytes is not none { options.max_record_bytes = 500 + rng.below(5000) }
  input = export_with_slips(edit rng, 300, rng.below(8), options.separator)
  expected = plain.read_all(input, options)
  expect read_in_chunks(input, input.size, options) == expected
  expect read_cut_at_random(edit rng, input, options, longest: 3000) == expected
}

// A record that comes late is still the right record, so no claim would notice.
test "a sound row is ready as soon as its line ending is known" (seed: u64) {
  var rng = random.new(seed), reader = Reader.new(), pushed = 0, given = 0
  rows = random_table(edit rng, 300)
  input = written_table(edit rng, rows, ',')
  ends = plain.read_all(input, Options {}).map(record => record.position.end)
  for chunk in input.chunks(1 + rng.below(2000)) {
    reader.push(chunk)
    pushed += chunk.size
    given += drain(edit reader).size
    expect given == ends.count(end => end + Int(input[end - 1] == '\r') <= pushed)
  }
}

test "a long chunk makes the same records ready as its bytes do one at a time" (seed: u64) {
  var rng = random.new(seed), options = random_options(edit rng)
  if options.max_record_bytes is not none { options.max_record_bytes = 500 + rng.below(5000) }
  input = export_with_slips(edit rng, 300, rng.below(8), options.separator)
  var by_chunks = Reader.new(options), by_bytes = Reader.new(options)
  for chunk in input.chunks(512 + rng.below(3000)) {
    var ready = List<Kept>()
    for byte in chunk {
      by_bytes.push([byte])
      ready.append(drain(edit by_bytes))
    }

    by_chunks.push(chunk)
    expect drain(edit by_chunks) == ready
  }
}

test "an export of many windows gives the plain reader's records" {
  var rng = random.new(each(0..4))
  options = Options { max_record_bytes: each(none, some(1_000_000)) }
  input = export_with_slips(edit rng, 10_000, 5, ',')
  expect_plain_records(input, options, [4096, 65_536, input.size])
}

test "the benchmark's exports give the plain reader's records" {
  input = exports.generate(each(exports.Kind.all), 400_000)
  expect_plain_records(input, Options { max_record_bytes: each(none, some(1_000_000)) }, [65_536])
}

test "rows about as long as a window or the limit give the plain reader's records" {
  (size, limit) = each((65_024, none), (65_536, none), (1000, some(1000)))
  long_row = "\"\"\"" + "x".repeat(size - each(3..9)) + "\",\r\n"
  input = "a,b\n" + long_row + long_row + "c,d\n".repeat(300)
  expect_plain_records(input, Options { max_record_bytes: limit }, [65_536, input.size])
}

test "any bytes give the plain reader's records" (input: List<u8>, options: Options) {
  expect_plain_records(input, options, [1, input.size + 1])
}

test "every short input gives the plain reader's records" {
  set_time_limit(120s)
  columns = each(Columns.like_first, :ragged, :exactly(2))
  for size in 0..=7 {
    for number in 0..alphabet.size.pow(size) {
      expect_plain_records(spelled(number, size), Options { columns }, [1, 3, 7])
    }
  }
}

test "every short input gives the plain reader's records under a small limit" {
  options = Options { max_record_bytes: each(1..=5) }
  lead = each("", "\u{FEFF}")
  for number in 0..alphabet.size.pow(6) {
    expect_plain_records(concat([lead, spelled(number, 6)]), options, [1, 9])
  }
}

test "every short input gives the plain reader's records across the end of a block" {
  lead = each("x".repeat(62), `"` + "x".repeat(61))
  for number in 0..alphabet.size.pow(5) {
    expect_plain_records(concat([lead, spelled(number, 5)]), Options {}, [128])
  }
}

// This doesn't use the plain reader, which shares the package's idea of how to recover.
test "a quote that's lost or added costs no other row" {
  rows: List<Text> = [
    "id,address,note\n",
    "1,\"Flat 2\nHigh St, York\",ok\r\n",
    "2,Hull,ok\n",
    "3,\"Bath\",ok\n",
  ]
  victim = each(1..rows.size)
  at = each(0..rows[victim].trim_end().size)
  var damaged = copy rows[victim].bytes
  if damaged[at] == '"' { damaged.remove(at) } else { damaged.insert(at, '"') }

  input = concat([rows[..victim].join(""), damaged, rows[victim + 1..].join("")])
  var accepted = List<Text>(), rejected = List<u8>()
  for record in read_in_chunks(input, 5) {
    match record.outcome {
      :fields(_) => accepted.push(record.raw.utf8_lossy())
      :rejected(_) => rejected.extend(record.raw)
    }
  }

  // Two of the changes turn the address's second line into a flawless row of three fields. Those
  // inputs are also just what a row that was cut short and a good one would give (README.md).
  lookalikes: List<Text> = ["High St,\" York\",ok\r\n", "High St, York,ok\r\n"]
  made_up = lookalikes.filter(line => damaged.ends_with(line))
  expect accepted == rows[..victim] + made_up + rows[victim + 1..]
  expect concat([rejected, made_up.join("")]) == damaged
}

test "every short input with comments gives the plain reader's records" {
  set_time_limit(120s)
  options = Options { max_record_bytes: each(none, some(1), some(3)), comment_byte: '#' }
  (lead, digits) = (each("", "\u{FEFF}"), alphabet + ['#'])
  for number in 0..digits.size.pow(6) {
    expect_plain_records(concat([lead, spelled(number, 6, digits)]), options, [1, 9])
  }
}

fn random_comment(edit rng: Rng, comment_byte: u8) -> List<u8> {
  text = value_of_any_bytes(edit rng).filter(byte => byte is not '\r' | '\n')
  concat([[comment_byte], text, any_line_ending(edit rng)])
}

// Some of the limits are large enough for the index.
fn options_with_comments(edit rng: Rng) -> Options {
  var options = random_options(edit rng)
  options.comment_byte = if options.separator != 0 and rng.chance(0.3) { 0 } else { '#' }
  if rng.chance(0.2) { options.max_record_bytes = 500 + rng.below(5000) }
  options
}

// Joins the pieces, with a few comments or many after them.
fn with_comments(edit rng: Rng, pieces: [List<u8>], options: Options) -> List<u8> {
  comment_byte = options.comment_byte else panic("there's no comment byte")
  rate = if rng.chance(0.5) { 0.01 } else { 0.4 }
  var out = List<u8>()
  for piece in pieces {
    out.extend(piece)
    while rng.chance(rate) { out.extend(random_comment(edit rng, comment_byte)) }
  }

  out
}

// Comments can follow any LF, so some are inside values, and some are in damage.
test "a damaged export with comments gives the plain reader's records" (seed: u64) {
  var rng = random.new(seed)
  options = options_with_comments(edit rng)
  slips = rng.below(if rng.chance(0.5) { 8 } else { 300 })
  export = export_with_slips(edit rng, 300, slips, options.separator)
  input = with_comments(edit rng, export.split('\n').map(line => concat([line, "\n"])), options)
  expect_plain_records(input, options, [1, input.size])
  expect read_cut_at_random(edit rng, input, options, longest: 3000)
    == plain.read_all(input, options)
}

// This doesn't use the plain reader.
test "comments between the rows of an undamaged file change none of its rows" (seed: u64) {
  var rng = random.new(seed)
  options = options_with_comments(edit rng)
  export = export_with_slips(edit rng, 300, 0, options.separator)
  table = read_in_chunks(export, export.size, Options { separator: options.separator })

  // The export may have been cut short in one of its last rows. And a row that happens to start
  // with the comment byte isn't one, and would leave its later lines behind as damage.
  lines = table[..280]
    .map(record => record.raw)
    .filter(raw => (raw.strip_prefix("\u{FEFF}") else raw)[0] != options.comment_byte)
  bare = read_in_chunks(lines.join([]), 1000, options)
  expect bare.filter(record => record.outcome == :rejected(:comment)) == []
  commented = with_comments(edit rng, lines, options)
  expect rows_of(read_cut_at_random(edit rng, commented, options, longest: 3000)) == rows_of(bare)
}

fn rows_of(records: [Kept]) -> List<Outcome> {
  records.map(record => record.outcome).filter(outcome => outcome is :fields(_))
}

test "every short input with marks gives the plain reader's records" {
  set_time_limit(120s)
  limit = each(none, some(1), some(4))
  options = Options { max_record_bytes: limit, columns: :ragged, comment_byte: '#' }
  digits: List<u8> = ['M', '#', ',', '"', '\n']
  for number in 0..digits.size.pow(6) {
    expect_plain_records(spelled(number, 6, digits).replace("M", "\u{FEFF}"), options, [1, 18])
  }
}

// Marks, and pieces of them, can follow any LF. So some are inside values, and some are in damage.
test "a damaged export with marks gives the plain reader's records" (seed: u64) {
  var rng = random.new(seed), options = options_with_comments(edit rng)
  mark = "\u{FEFF}".bytes
  if rng.chance(0.2) { options.separator = pick(edit rng, mark) }
  slips = rng.below(if rng.chance(0.5) { 8 } else { 300 })
  export = export_with_slips(edit rng, 300, slips, options.separator)
  commented = with_comments(edit rng, export.split('\n').map(line => concat([line, "\n"])), options)
  rate = if rng.chance(0.5) { 0.02 } else { 0.5 }
  var input = List<u8>()
  for byte in commented {
    input.push(byte)
    while byte == '\n' and rng.chance(rate) { input.extend(mark.first_items(1 + rng.below(8))) }
  }

  expect_plain_records(input, options, [1, input.size])
  expect read_cut_at_random(edit rng, input, options, longest: 3000)
    == plain.read_all(input, options)
}

test "in an undamaged file, no reason speaks of damage, whatever the limit" (seed: u64) {
  var rng = random.new(seed)
  options = Options { max_record_bytes: 1 + rng.below(20), comment_byte: '#' }
  input = with_comments(edit rng, List.filled(50, copy "a,\"b\"\n".bytes), options)
  for record in read_in_chunks(input, 64, options) {
    if record.outcome is :rejected(reason) { expect not "{reason}".contains("damage") }
  }
}
