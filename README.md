# quotedfields

This Stet package reads comma-separated text, such as a spreadsheet's export, even when a value holds commas, quotes or line breaks. You give it chunks of any size, and it gives back records with their positions. It sets a damaged record aside with a reason, and goes on to the rows after it.

## Reading an export
Add this folder to your project with `stet add DIR local/quotedfields`. Push each chunk, and then read the records that are ready.

```stet
import local/quotedfields { Options, Reader }

fn main() {
  var reader = Reader.new(Options { max_record_bytes: 1_000_000 })
  for chunk in ["name,address\nAnn,\"4 High", " St, York\"\nBo,\"Hull\nCy,Bath"] {
    reader.push(chunk)
    print_ready(edit reader)
  }

  reader.finish()  // The last records only come after this.
  print_ready(edit reader)
}

fn print_ready(edit reader: Reader) {
  while reader.next() {
    match reader.record() {
      :accepted(row) => Console.print("{row.position.line}: {row.field(1).utf8_lossy()}")
      :rejected(bad) => Console.print("{bad.position.line}: {bad.reason}")
    }
  }
}
```
```text
1: address
2: 4 High St, York
3: the quote at byte 38 isn't closed
4: Bath
```

Every record has its `raw` bytes and a `position`, with a `start`, an `end` and a `line`. A row also has `field_count()`, `field(i)` for a value's bytes, and `texts()` for them all as text. A `Reader` treats a header like any other row. Records borrow from the reader, so copy what you keep.

| Option | Default | Meaning |
|-|-|-|
| `separator` | `','` | It can be any byte but a quote, CR or LF. |
| `columns` | `:like_first` | Rows must be as wide as the first accepted one, unless you say `:exactly(n)` or `:ragged`. Give the number if you know it, since recovery relies on it. |
| `max_record_bytes` | none | Longer records are rejected. **Set this limit for input that you don't trust,** or one unclosed quote can make the reader hold all that follows. |
| `comment_byte` | none | Lines that start with it are set aside. It can be any ASCII byte but a quote, CR, LF or the separator. |

Rows end at LF, CR LF or CR. A UTF-8 byte order mark at the input's start is in `raw`, but in no field. So is one that starts a later record just before a quote or the comment byte, as where exports are joined, unless the separator is one of its bytes. Any other mark is data.

The reader panics if you `push` after `finish` or past 2^55 bytes, call `record` unless `next` returned true, or ask for a field that the row doesn't have.

## Reading by name
A `NamedReader` finds the header under any titles, and follows the columns when exports are joined end to end. Give it the columns that you want, and then any options.

```stet
import local/quotedfields { NamedReader }

fn main() {
  var reader = NamedReader.new([:required("id"), :required("name"), :optional("email")])
  reader.push("Customer export\n Name ,city,ID\nAnn,York,1\nid,name,city\n2,Bo,Ely\n")
  reader.finish()
  while reader.next() {
    match reader.record() {
      :header(names) => Console.print("a header on line {names.position.line}")
      :accepted(row) => Console.print("{shown(row.value("name"))}, {shown(row.value("email"))}")
      :rejected(bad) => Console.print("{bad.position.line}: {bad.reason}")
    }
  }

  if reader.missing_header() is some(why) { fail why }
}

fn shown(value: [u8]?) -> Text { value?.utf8_lossy() else "absent" }
```
```text
1: a row before the header
a header on line 2
Ann, absent
a header on line 4
Bo, absent
```

- **Names match** whatever their ASCII case, a leading byte order mark, and spaces or tabs at either end. `new` fails with a `ListError` if your list has no required name, an empty one or two that match.
- **The header** is the first soundly quoted row within the limit that has every required name, no wanted name twice, and the width that `:exactly(n)` gives. The rows before it are rejected.
- **A data row** needs the header's width, unless you chose `:ragged`. Use `value(name)`, or `value_at(place)` with a place in your list, from 0. They give none if the header lacks that column or the row is too short, and panic if it isn't in your list. The position and the other fields are in `row`.
- **A later header** is a row with just the header's names, each as often, in any order. The rows after it follow its order.
- **If no header turns up,** `missing_header()` gives the nearest row's `line` and the required `names` that it lacks. Ask after the last record. It doesn't look at damaged rows, overlong rows or comments, so your header may be one of those.

Values can end up under the wrong names:
- **One data row can swap the values of every row after it.** Under the header `name,email`, the row `Email,Name` is a later header, and nothing is rejected. **If other people write the values, use `NamedReader.new(wanted, is_single_export: true)`.** Then every row after the header is data, even a joined export's header, whose rows are read in the first order.
- **A line of account details can be the header if few names are required.** With only `date` required, `Date,2027-01-07` is one. Requiring more names avoids that.
- **A joined export's title is data if its width fits,** as `Period,Feb` does under `id,name`.
- **A joined export's header can be missed,** and its rows are then read in the earlier order. If its names differ and its width fits, it comes back as data. It's also missed if it's damaged or over the limit, or if the export before it has no last line ending.
- **After a broken field, a line inside a value can be taken for a header,** and the rows after it follow that line's order.

## Comments
With `Options { comment_byte: '#' }`, each line that starts with `#` is rejected with the reason `comment`. Its quotes and separators mean nothing, and it never sets the width. A line inside a quoted value is never a comment, and nor are ` #1` and `"#2"`.

- **A header such as `#id,name` or a row such as `#1042,Ann` is a comment too.** Quote that first field, or choose another byte.
- **A `#` strikes out only the first line of a row.** If `#1042,"hi` goes on for more lines, they can be accepted as rows or headers, with no damage reported.
- **A comment that's over the limit comes in parts,** the first `comment` and the rest `continued`. So `continued` is only damage if what it continues is.

## Damage
| Reason | Example | What's set aside |
|-|-|-|
| `wrong_field_count`, `blank_line` | `4,Di` | That row |
| `stray_quote` | `5" disk` | That row |
| `text_after_quote` | `"The "Oaks"` | Everything up to the next believable row |
| `unclosed_quote` | `"9 Mill Lane` | The same |
| `too_long` | | That record, to its first line ending outside quotes |
| `continued` | | The next part of a rejection that's over the limit |

A `NamedReader` gives these inside `:damaged(…)`. A quote in a field that doesn't start with one is always damage. **`text_after_quote` is given as `unclosed_quote` if the closing quote is past the rejection's first part,** so that reason can name a quote that does close.

Text after a closing quote, or an unclosed quote, *breaks* its field. The reader then searches for a *believable row*, which starts a line, isn't a comment, and has sound quoting and the expected width. That's a guess, so an accepted row isn't always a real one:
- **After a broken field, any number of lines inside a record can be accepted as rows.** That includes other damaged or overlong records that the search meets. If that matters, stop at the first rejection.
- **A lost closing quote can take good rows with it,** if the next quote is followed by a separator or a line break, as in `", York"`. Those rows, and any comments, become part of one field, whose record may be accepted.
- **A field of several lines that lost its opening quote can be accepted cut short.** The rejection only comes at its last line.
- **The default width is the first accepted row's,** even if that's a title, a line of a damaged row, or the row after an overlong one. Every good row may then be rejected.

A record that passes the limit with no field broken is rejected whole, in parts, and none of its lines is tried as a row. That has costs:
- **If a closing quote is lost and no other comes within the limit, the rows through the next quote's line are rejected,** or all the rest if there's none. An empty value written as `""` doesn't count as the next quote.
- **A lost opening quote can cost good rows in the same way,** if its value ends with a separator or a line break.

## Memory
**Allow 40 times the limit plus 8 MB,** for any input and any `max_record_bytes`, with names or without. That's if you read until `next` is false after each `push`. Ordinary exports take far less.

The 8 MB has room for chunks of 1 MB and a list of 1,000 names. If yours are larger, add three times your largest chunk, and about 1 KB for each name. The reader copies each chunk, so very large ones cost speed too.

## What's proved
These hold for every input and all options. The *plain reader*, src/plain.stet, reads a byte at a time. A file has *sound quoting* if that finds no misplaced or unclosed quote with no limit, and the rows that it then finds are the file's *table*. Quotes in comments don't count, so those may not be the rows that were exported.

- **The records are the plain reader's,** wherever the chunks are cut.
- **Every byte comes back in exactly one record,** in order and with its true position.
- **A separator or a line break inside quotes never splits a field,** except in a record that's overlong or has a broken field, or during a search.
- **With sound quoting, you get just the table's rows that fit the limit and have the expected width.**
- **No accepted row starts with a comment, or inside one.**
- **With sound quoting, putting comments between the rows changes no row's values,** and adds or loses no row. The exception is a comment that ends in CR just before a blank line's LF.
- **An export with sound quoting gives the same rows joined as alone,** if the reader comes to it at the start of a record and expects the same width. If it has a byte order mark, a quote or the comment byte has to come next, and the separator can't be one of the mark's bytes.
- **No input crashes or hangs the reader,** short of running out of memory.
- **The reader lets go of input.** If you read until `next` is false, it keeps at most the next chunk, twice the input that hadn't come back, and 2 bytes. Under a limit, that's at most the chunk and `4 * max_record_bytes + 22` bytes.

These hold for a `NamedReader`. They're about the headers that it gives, and don't say that it notices every one.
- **A value is the field under its name in the latest header,** and no data row comes before a header.
- **With `is_single_export`, you get one header at most.**
- **With sound quoting, every header and data row is a whole row of the table.**
- **No header or data row starts with a comment, or inside one.**
- **Every byte comes back once, with its true offsets, and no input crashes or hangs it.** It lets go of input as a `Reader` does.

## What's only tested
- **A valid table reads back as it was written.** The proofs don't show that the plain reader accepts every valid row.
- **Recovery saves the good rows.** The test leaves out damage in the first row or in two rows running, and a row after damage that starts with a quoted separator or line break.
- **A `NamedReader` picks the right headers and rejections,** wherever the chunks are cut. That includes its reasons, its line numbers, `missing_header()` and the lists that it refuses.
- **A comment changes no row** if it's before the first or after the last, or if you read by name.
- **Memory stays within the allowance,** in a native build. The proof counts only the input that's kept.
- **Hostile input finishes quickly,** even a byte at a time or with a list of 5,000 names.
- **A record is ready as soon as its end is known.**
- Tests alone also cover `texts()`, the wording of the reasons, which comment bytes are refused, and importing into a program whose guards are proved.

## Inside the package
Stretches of sound rows go through an index (src/index.stet), which compares 64 bytes at a time, and uses a mask of the quoted stretches to remove the false separators. The first row, damage, long rows and small chunks go through a slower scanner (src/scanner.stet). Comments and overlong records are skipped a byte at a time (src/cursor.stet). src/splitter.stet chooses among the three. A processor with only AVX2 gets about the scanner's speed from the index too.

The main claims are in proved.stet, and on `push`, `next` and `value`. The lemmas are in src/proofs/ and src/agreement.stet. NOTES.md has the rules that must always hold, and the finer ones that are left out here. bench/README.md gives the speed, and demo/main.stet is a command that prints the records of its input.

- **tests/** has the tests of the public calls, which `stet test` runs. They share helpers.tests, generators.tests and a second plain reader, plain.tests. A module's own tests are beside it.
- **test/** has the scripts that need a process of their own, for memory, time and importing. `stet test --scripts` looks for them under that name. What they build or share is in tests/programs/.
