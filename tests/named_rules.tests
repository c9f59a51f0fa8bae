// Reading by name, on generated input. The model here follows the rules' words, and shares no code
// with the package.

import quotedfields {
  Columns, MissingHeader, NamedReader, NamedReason, NamedRecord, Options, Position, Row, Wanted,
}
import random { Rng }
import ./plain

type Fields = List<List<u8>>
type Outcome = header(Fields) | row(Fields, values: List<List<u8>?>) | rejected(NamedReason)

data Kept { position: Position, raw: List<u8>, outcome: Outcome }
data Answer { records: List<Kept>, missing: MissingHeader? }

const wanted: List<Text> = ["email", "Name", "id"]
const required: List<Text> = ["Name", "id"]

fn fields_of(row: Row) -> Fields { List.filled_by(row.field_count(), i => copy row.field(i)) }

fn keep(record: NamedRecord) -> Kept {
  outcome: Outcome = match record {
    :header(row) => :header(fields_of(row))
    :accepted(named) => {
      :row(fields_of(named.row), wanted.map(name => named.value(name).map(value => copy value)))
    }
    :rejected(rejection) => :rejected(rejection.reason)
  }

  Kept { position: record.position(), raw: record.raw(), outcome }
}

// Sometimes leaves records unread, or pushes between `next` and `record`.
fn read(
  edit rng: Rng,
  input: [u8],
  chunk_size: Int,
  options: Options,
  is_single_export: Bool = false,
) -> Answer {
  list: List<Wanted> = [:optional("email"), :required("Name"), :required("id")]
  var reader = NamedReader.new(list, options, is_single_export)
  var records = List<Kept>()
  for chunk in input.chunks(chunk_size) {
    has_record = rng.chance(0.5) and reader.next()
    reader.push(chunk)
    if has_record { records.push(keep(reader.record())) }
    if rng.chance(0.3) { continue }
    while reader.next() { records.push(keep(reader.record())) }
  }

  reader.finish()
  while reader.next() { records.push(keep(reader.record())) }
  Answer { records, missing: reader.missing_header() }
}

fn folded(name: [u8]) -> List<u8> {
  var rest = if name.starts_with("\u{FEFF}") { name[3..] } else { name }
  while rest is [' ' | '\t', ..] { rest = rest[1..] }
  while rest is [.., ' ' | '\t'] { rest = rest[..rest.size - 1] }
  rest.map(byte => if byte is 'A'..='Z' { byte + 32 } else { byte })
}

fn times(name: [u8], fields: Fields) -> Int { fields.count(field => folded(field) == folded(name)) }

fn lacking(fields: Fields) -> Fields {
  required.filter(name => times(name, fields) == 0).map(name => copy name.bytes)
}

fn before_header(fields: Fields, columns: Columns) -> Outcome {
  if not lacking(fields).is_empty() { return :rejected(:before_header) }
  if columns is :exactly(width) and fields.size != width {
    return :rejected(:damaged(:wrong_field_count(width, fields.size)))
  }

  name = wanted.first_where(name => times(name, fields) > 1) else return :header(fields)
  :rejected(:duplicate_column(name.bytes))
}

fn after_header(fields: Fields, header: Fields, is_single_export: Bool) -> Outcome {
  has_same_names = (fields + header).all(name => times(name, fields) == times(name, header))
  if has_same_names and not is_single_export { return :header(fields) }

  :row(fields, wanted.map(name => value_under(name, header, fields)))
}

fn value_under(name: Str, header: Fields, fields: Fields) -> List<u8>? {
  at = try header.find_where(field => folded(field) == folded(name))
  copy try fields.get(at)
}

fn model(input: [u8], options: Options, is_single_export: Bool) -> Answer {
  var todo = plain.read_all(input, Options { ..options, columns: :ragged }).reversed()
  var records = List<Kept>(), latest: Fields? = none
  var nearest = MissingHeader { line: none, names: lacking([]) }
  while todo.pop() is some(record) {
    outcome: Outcome = match record.outcome {
      :rejected(:comment) => :rejected(:comment)
      :rejected(reason) => :rejected(:damaged(reason))
      :fields(fields) if latest is some(header) => after_header(fields, header, is_single_export)
      :fields(fields) => before_header(fields, options.columns)
    }

    if record.outcome is :fields(fields) and lacking(fields).size < nearest.names.size {
      nearest = MissingHeader { line: record.position.line, names: lacking(fields) }
    }

    if outcome is :header(fields) {
      if latest is none and options.columns != :ragged and todo.last()?.position is some(next) {
        exact = Options { ..options, columns: :exactly(fields.size) }
        todo = plain.read_from(input, next.start, next.line, exact).reversed()
      }

      latest = fields
    }

    records.push(Kept { position: record.position, raw: record.raw, outcome })
  }

  Answer { records, missing: if latest is none { nearest } else { none } }
}

fn pick(edit rng: Rng, choices: [Str]) -> Text { choices[rng.below(choices.size)] }

fn spelled(edit rng: Rng, name: Str) -> Text {
  lead = pick(edit rng, ["", "", " ", "\t", "\u{FEFF}"])
  text =
    lead + (if rng.chance(0.3) { name.upper_ascii() } else { name }) + pick(edit rng, ["", " "])
  if rng.chance(0.3) or name.has('"') { `"` + text.replace(`"`, `""`) + `"` } else { text }
}

fn random_name(edit rng: Rng) -> Text {
  pick(edit rng, ["id", "name", "email", "email", "", "", "a", "a", "ab", "b", `5"`, "@", "`"])
}

// Has headers in several orders, rows that are one name away from being one, data and damage.
fn joined_exports(edit rng: Rng, height: Int) -> List<u8> {
  var names: List<Text> = ["id", "name"], text = ""
  for _ in 0..rng.below(4) { names.push(random_name(edit rng)) }
  for _ in 0..height {
    rng.shuffle(edit names)
    var cells = copy names
    match rng.below(10) {
      0 | 1 => {}
      2 | 3 => cells[0] = random_name(edit rng)
      4 => cells.push(random_name(edit rng))
      5 => cells.truncate(rng.below(cells.size))
      else => cells = cells.map(_ => "{rng.below(1000)}")
    }

    text.add(cells.map(cell => spelled(edit rng, cell)).join(","))
    text.add(pick(edit rng, ["\n", "\r\n", "\r"]))
  }

  var input = text.into_bytes()
  for _ in 0..rng.below(4) { input.insert(rng.below(input.size), '"') }
  input
}

fn expect_models_answer(
  edit rng: Rng,
  input: [u8],
  options: Options,
  is_single_export: Bool = false,
) {
  expected = model(input, options, is_single_export)
  for chunk_size in [1, 2 + rng.below(50), 600 + rng.below(1000), input.size] {
    expect read(edit rng, input, chunk_size, options, is_single_export) == expected
  }
}

// Only the long inputs reach the index.
test "joined and damaged exports give the model's answer, wherever they're cut" (seed: u64) {
  set_time_limit(120s)
  var rng = random.new(seed)
  for height in [2, 5, 10, 20, 200] {
    input = joined_exports(edit rng, height)
    options = Options {
      columns: [Columns.like_first, :like_first, :ragged, :exactly(3)][rng.below(4)],
      max_record_bytes: if rng.chance(0.3) { 5 + rng.below(40) } else { none },
    }

    expect_models_answer(edit rng, input, options)
    expect_models_answer(edit rng, input, options, is_single_export: true)

    // A space strikes out some of the headers, whose names would still match.
    expect_models_answer(edit rng, input, Options { ..options, comment_byte: ' ' })
  }
}

// This doesn't use the model. Each value says which column it was written under, and only the real
// headers start with `note`.
test "under any limit, a note's lines are never headers, and values stay in their columns" (
  seed: u64,
) {
  var rng = random.new(seed), order: List<Text> = ["id", "name", "email"], input = ""
  var header_starts = List<Int>()
  for _ in 0..60 {
    if rng.chance(0.1) {
      rng.shuffle(edit order)
      header_starts.push(input.size)
      input.add("note,{order.join(",")}\n")
    } else {
      note = "\nname,id,note,email\n".repeat(rng.below(5))
      input.add("\"{note}\",{order.map(name => "my {name}").join(",")}\n")
    }
  }

  options = Options { max_record_bytes: 18 + rng.below(100) }
  chunk_size = 1 + rng.below(100)
  records = read(edit rng, input, chunk_size, options).records
  headers = records.filter(record => record.outcome is :header(_))
  expect headers.map(record => record.position.start) == header_starts
  for record in records {
    :row(_, values) = record.outcome else continue
    expect record.position.start > header_starts[0]
    for place, name in wanted {
      expect values[place] == "my {name.lower_ascii()}".into_bytes()
    }
  }
}

// Each is a way to write a row, and the report's words for the rows that it makes.
table Form | lead: Str | tail: Str               | words: Str {
  sound    | ""        | ""                      | ""
  damaged  | ""        | `,5"`                   | "damaged rows"
  overlong | ""        | ",and a good deal more" | "overlong rows"
  comment  | "#,"      | ""                      | "comments"
}

// This doesn't use the model. No sound row here has both names, so there's no header.
test "if a row is nearer to a header than the report says, it says why that wasn't seen" (
  seed: u64,
) {
  var rng = random.new(seed), rows = List<(Form, Fields)>(), input = ""
  for _ in 0..1 + rng.below(4) {
    form = Form.all[rng.below(Form.all.size)]
    names = ["x", "id", "name"].filter(name => name == "x" or rng.chance(0.5))
    if form == :sound and names.size == 3 { continue }
    rows.push((form, names.map(name => copy name.bytes)))
    input.add("{form.lead}{names.join(",")}{form.tail}\n")
  }

  options = Options { max_record_bytes: 15, comment_byte: '#' }
  why = read(edit rng, input, 7, options).missing else panic("there's a header")
  for (form, fields) in rows {
    if lacking(fields).size < why.names.size {
      expect form != :sound and "{why}".contains(form.words)
    }
  }
}
