// When damage costs no other row, and when it does. The answers here come from the table that was
// written, and not from the plain reader, which shares the package's idea of how to recover.

import quotedfields { Columns, Options, Position }
import random { Rng }
import ./generators { any_line_ending, value_of_text, written_row }
import ./helpers { Kept, line_breaks_in, read_in_chunks, seen }

type Slip = lost_quote | added_quote | added_field | cut_short

fn damage(edit rng: Rng, edit text: List<u8>) {
  quotes = List.filled_by(text.size, at => at).filter(at => text[at] == '"')
  match Slip.all[rng.below(Slip.all.size)] {
    :lost_quote => text.remove(quotes[rng.below(quotes.size)])
    :added_quote => text.insert(rng.below(text.size + 1), '"')
    :added_field => text.extend(",v")
    :cut_short => text.truncate(quotes[2 * rng.below(quotes.size / 2)] + 1)
  }
}

// `good` has the record that each undamaged row should give.
type Export { input: List<u8> = [], good: List<Kept> = [], damaged: List<Position> = [] }

// Two slips in turn can cancel out (README.md), so a good row comes before each damaged one.
fn random_export(edit rng: Rng, width: Int, height: Int, damage_rate: F64) -> Export {
  var made = Export {}, line = 1, follows_good_row = false
  for _ in 0..height {
    var values = List.filled_by(width, _ => value_of_text(edit rng))

    // Without this letter, the row's first quote could close a damaged field before it, as in the
    // tests below. And if the row lost that quote, it could start with the LF of a CR LF.
    values[0].insert(0, 'v')

    is_damaged = follows_good_row and rng.chance(damage_rate)

    // The first field is always quoted, so every row has a quote to lose, and one to end the damage
    // before it.
    var raw = written_row(values, ',', (column, _) => column == 0)
    if is_damaged { damage(edit rng, edit raw) }
    raw.extend(any_line_ending(edit rng))

    position = Position { start: made.input.size, end: made.input.size + raw.size, line }
    made.input.extend(raw)
    line += line_breaks_in(raw)
    follows_good_row = not is_damaged
    if is_damaged {
      made.damaged.push(position)
    } else {
      made.good.push(Kept { position, raw, outcome: :fields(values) })
    }
  }

  made
}

fn is_within(record: Kept, row: Position) -> Bool {
  row.start <= record.position.start and record.position.end <= row.end
}

// Rare damage stops the index, and frequent damage keeps the reader on the scanner.
test "every good row of a damaged export is read, and every damaged one is reported" (seed: u64) {
  var rng = random.new(seed)
  width = 2 + rng.below(5)
  made = random_export(edit rng, width, 400, [0.005, 0.02, 0.5][rng.below(3)])
  options = Options {
    columns: [Columns.like_first, :exactly(width)][rng.below(2)],
    max_record_bytes: if rng.chance(0.5) { 3000 } else { none },
  }

  for chunk_size in [1 + rng.below(511), 512 + rng.below(5000), made.input.size] {
    records = read_in_chunks(made.input, chunk_size, options)
    expect records.filter(record => not made.damaged.any(row => is_within(record, row)))
      == made.good

    rejections = records.filter(record => record.outcome is :rejected(_))
    expect made.damaged.all(row => rejections.any(record => is_within(record, row)))
  }
}

test "a quote that's lost or added costs no other row" {
  rows: List<Text> = [
    "id,address,note\n",
    "1,\"Flat 2\nHigh St, York\",ok\r\n",
    "2,Hull,ok\n",
    "3,\"Bath\",ok\n",
  ]
  victim = each(1..rows.size)
  at = each(0..rows[victim].trim_end().size)
  var damaged = copy rows[victim].bytes
  if damaged[at] == '"' { damaged.remove(at) } else { damaged.insert(at, '"') }

  input = concat([rows[..victim].join(""), damaged, rows[victim + 1..].join("")])
  var accepted = List<Text>(), rejected = List<u8>()
  for record in read_in_chunks(input, 5) {
    match record.outcome {
      :fields(_) => accepted.push(record.raw.utf8_lossy())
      :rejected(_) => rejected.extend(record.raw)
    }
  }

  // Two of the changes turn the address's second line into a flawless row of three fields. Those
  // inputs are also just what a row that was cut short and a good one would give (README.md).
  lookalikes: List<Text> = ["High St,\" York\",ok\r\n", "High St, York,ok\r\n"]
  made_up = lookalikes.filter(line => damaged.ends_with(line))
  expect accepted == rows[..victim] + made_up + rows[victim + 1..]
  expect concat([rejected, made_up.join("")]) == damaged
}

// The rest are the limits of recovery that README.md gives.

// The bytes of each record, marked with + if it's accepted and - if it isn't.
fn verdicts(input: Str, options: Options = Options {}) -> List<Text> {
  read_in_chunks(input, 7, options).map(
    record => "{if record.outcome is :fields(_) { "+" } else { "-" }}{record.raw.utf8_lossy()}"
  )
}

test "one lost quote takes good rows with it if the next quoted value starts with a comma" {
  lost_quote = "1,\"York,x\n" + "2,Hull,y\n" + "3,Bath,\",z\"\n"
  expect verdicts("a,b,c\n{lost_quote}4,Ely,w\n") == ["+a,b,c\n", "-{lost_quote}", "+4,Ely,w\n"]

  // A single row with a quote added at its end has the same bytes, and mustn't be split.
  one_row = lost_quote.replace("z\"", "z")
  expect verdicts("a,b,c\n{one_row}") == ["+a,b,c\n", "+{one_row}"]
}

test "rows can be accepted as one if the next quoted value starts with a line break" {
  merged = "1,\"York\n2,Hull\n3,\"\n"
  expect verdicts("a,b\n{merged}Bath\"\n") == ["+a,b\n", "+{merged}", "-Bath\"\n"]
}

test "lines of an overlong field can be accepted as rows if it's met during a search" {
  expect verdicts("\"a\"b\n1,\"a long note\n8,x\nend\"\n", Options { max_record_bytes: 15 })
    == ["-\"a\"b\n", "-1,\"a long note\n", "+8,x\n", "-end\"\n"]
}

test "lines of a sound field that follows a broken one can be accepted as rows" {
  expect verdicts("a,b,c\n1,\"Bo\" Lee,\"Flat 2\nHigh St,York,UK\nYO1\"\n")
    == ["+a,b,c\n", "-1,\"Bo\" Lee,\"Flat 2\n", "+High St,York,UK\n", "-YO1\"\n"]
}

test "a field that lost its opening quote can be accepted cut short, before the rejection" {
  expect verdicts("a,b\n1,Flat 2\nYork\"\n") == ["+a,b\n", "+1,Flat 2\n", "-York\"\n"]
}

test "a line of a damaged first row can set the width, unless the caller gives it" {
  input = "1,\"Flat 2\nYork\n2,Hull\n"
  expect verdicts(input) == ["-1,\"Flat 2\n", "+York\n", "-2,Hull\n"]
  expect verdicts(input, Options { columns: :exactly(2) }) == ["-1,\"Flat 2\nYork\n", "+2,Hull\n"]
}

const limit_of_15 = Options { max_record_bytes: 15 }

test "under a limit, an empty quoted value isn't the next quote after a lost one" {
  input = "id,note\n1,\"York\n2,\"\"\n3,Ely\n4,\"\"\n5,Rye\n"
  expect seen(input, limit_of_15)
    == [:row(0, 8, "id|note"), :bad(8, 23, :too_long(15)), :bad(23, 38, :continued)]
  expect seen(input) == [
    :row(0, 8, "id|note"),
    :bad(8, 16, :unclosed_quote(10)),
    :row(16, 21, "2|"),
    :row(21, 27, "3|Ely"),
    :row(27, 32, "4|"),
    :row(32, 38, "5|Rye"),
  ]
}

test "under a limit, a lost opening quote can cost the good rows after it" {
  expect seen("id,note\n1,York\n\"\n2,Hull\n3,Ely\n4,Rye\n5,Bath\n", limit_of_15) == [
    :row(0, 8, "id|note"),
    :row(8, 15, "1|York"),
    :bad(15, 30, :too_long(15)),
    :bad(30, 43, :continued),
  ]
}

test "a closing quote that's past the rejection's first part is reported as missing" {
  input = "a,b\n1,\"x\ny\"{"z".repeat(15)}\n"
  expect seen(input, limit_of_15) == [
    :row(0, 4, "a|b"),
    :bad(4, 9, :unclosed_quote(6)),
    :bad(9, 24, :continued),
    :bad(24, 27, :continued),
  ]
  expect seen(input) == [:row(0, 4, "a|b"), :bad(4, 27, :text_after_quote(11))]
}
