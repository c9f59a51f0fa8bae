// Generates spreadsheet exports to time the reader on.

import random { Rng }

// The first four are the usual ones. The others check that tuning for those costs the rest nothing.
pub type Kind = customers | all_quoted | numbers | long_notes | json_cells | badly_damaged

const names: List<Text> = [
  "Ann Lee",
  "Bartholomew Higgins",
  "Zoë Müller",
  "José Álvarez",
  "Priya Raman",
  "Tom O'Neill",
  "李 明",
  "Margaret Fairweather",
]

const streets: List<Text> = ["High St", "Station Road", "Mill Lane", "Old Gloucester Crescent"]
const towns: List<Text> = ["York", "Kingston upon Hull", "Bath", "Milton Keynes", "Ely"]

const sentences: List<Text> = [
  "Called, and left a message. ",
  "The parcel came back, so we sent it again to the office.\r\n",
  "Wants a quote for the larger model before the end of the month. ",
  "Paid in full.\r\n",
]

pub fn column_names(kind: Kind) -> List<Text> {
  width = if kind is :long_notes | :json_cells { 3 } else { 12 }
  List.filled_by(width, column => "column {column}")
}

pub fn generate(kind: Kind, size: Int) -> Text {
  var rng = random.new(1), text = ""
  ending = if kind is :numbers { "\n" } else { "\r\n" }
  text.add(column_names(kind).join(",") + ending)
  while text.size < size { text.add(cells(kind, edit rng).join(",") + ending) }
  text
}

pub fn with_comments(rows_per_comment: Int, size: Int) -> Text {
  var rng = random.new(1), text = ""
  while text.size < size {
    if rng.below(rows_per_comment) == 0 { text.add("# checked by hand\r\n") }
    text.add(cells(:customers, edit rng).join(",") + "\r\n")
  }

  text
}

fn cells(kind: Kind, edit rng: Rng) -> List<Text> {
  match kind {
    :customers => customer_cells(edit rng, damage_rate: 0.001)
    :badly_damaged => customer_cells(edit rng, damage_rate: 0.3)
    :all_quoted => customer(edit rng).map(value => quoted(value))
    :numbers => List.filled_by(12, _ => "{rng.below(10.pow(1 + rng.below(5)))}")
    :long_notes => ["{rng.below(1_000_000)}", date(edit rng), quoted(note(edit rng))]
    :json_cells => {
      pairs = List.filled_by(1 + rng.below(8), key => "\"key{key}\":\"{pick(edit rng, towns)}\"")
      ["{rng.below(1_000_000)}", date(edit rng), quoted("\{{pairs.join(",")}}")]
    }
  }
}

const address_column = 4

fn customer(edit rng: Rng) -> List<Text> {
  id = rng.below(1_000_000)
  house = if rng.chance(0.1) { `"The Oaks", ` } else { "" }
  gap = if rng.chance(0.5) { "\r\n" } else { ", " }
  [
    "{id}",
    pick(edit rng, names),
    "customer{id}@example.com",
    "+44 20 {1000 + rng.below(9000)} {1000 + rng.below(9000)}",
    "{house}{rng.below(300)} {pick(edit rng, streets)}{gap}{pick(edit rng, towns)}, UK",
    date(edit rng),
    "{rng.below(5000)}.50",
    if rng.chance(0.3) { "" } else { "{pick(edit rng, towns)} Trading Ltd" },
    if rng.chance(0.5) { "yes" } else { "no" },
    "{rng.below(200)}",
    pick(edit rng, names),
    if rng.chance(0.7) { "" } else { "Prefers a call before any delivery is made to the house" },
  ]
}

fn customer_cells(edit rng: Rng, damage_rate: F64) -> List<Text> {
  var row = customer(edit rng)
  row[address_column] = quoted(row[address_column])
  if rng.chance(damage_rate) {
    match rng.below(4) {
      0 => row[address_column] = row[address_column].trim_prefix(`"`)
      1 => row[address_column] = row[address_column].trim_suffix(`"`)
      2 => row[1].add(`"`)
      else => row.pop()
    }
  }

  row
}

fn note(edit rng: Rng) -> Text {
  var text = List.filled_by(5 + rng.below(50), _ => pick(edit rng, sentences)).join("")
  if rng.chance(0.3) { text.add(`She said "next week".`) }
  text
}

fn date(edit rng: Rng) -> Text {
  "2026-{(1 + rng.below(12)).zero_pad(2)}-{10 + rng.below(19)}"
}

fn pick(edit rng: Rng, choices: [Text]) -> Text { choices[rng.below(choices.size)] }

fn quoted(value: Str) -> Text { `"` + value.replace(`"`, `""`) + `"` }
