# quotedfields

A streaming reader for comma-separated text, as a Stet package. Feed it chunks of any size, and it gives back records with their positions. It compares 64 bytes at a time, and a mask of the quoted stretches removes the commas and line breaks that are inside a field. A damaged record is set aside with a reason, and reading resumes at the next believable row.

## Using it
Add this folder to your project with `stet add DIR local/quotedfields`.

```stet
import local/quotedfields { Reader }

fn main() {
  var reader = Reader.new()
  for chunk in ["name,address\nAnn,\"4 High", " St, York\"\nBo,\"Hull\nCy,Bath"] {
    reader.push(chunk)
    print_ready(edit reader)
  }

  reader.finish()  // The last records only come after this.
  print_ready(edit reader)
}

fn print_ready(edit reader: Reader) {
  while reader.next() {
    match reader.record() {
      :accepted(row) => Console.print("{row.position.line}: {row.field(1).utf8_lossy()}")
      :rejected(bad) => Console.print("{bad.position.line}: {bad.reason}")
    }
  }
}
```
```text
1: address
2: 4 High St, York
3: the quote at byte 38 isn't closed
4: Bath
```

Every record has its `raw` bytes and a `position`, with `start` and `end` in bytes and a `line`. A row also has `field_count()`, `field(i)` for a value's bytes, and `texts()` for a copy of them all as text. To a `Reader`, a header is a row like any other. Records borrow from the reader, so copy what you keep.

Pass options as in `Reader.new(Options { separator: ';' })`.

| Option | Default | Meaning |
|-|-|-|
| `separator` | `','` | Any byte but a quote, CR or LF. |
| `columns` | `:like_first` | How many fields a row needs: as many as the first accepted row, `:exactly(n)`, or `:ragged` for any number. Give the number if you know it, since recovery relies on it. |
| `max_record_bytes` | none | Rejects longer records. There's no limit unless you set one, so set it for input that you don't trust, or one unclosed quote can make the reader hold all that follows. See Memory for what to allow, and Damage for its cost. |
| `comment_byte` | none | Sets aside the lines that start with it. Any ASCII byte but a quote, CR, LF or the separator. |

Rows end at LF, CR LF or CR. A UTF-8 byte order mark at the input's start is in that record's bytes, but in no field. So is one that starts a later record just before a quote or the comment byte, as where exports are joined, unless the separator is one of the mark's three bytes. Any other mark is ordinary bytes.

## Comments
With `Options { comment_byte: '#' }`, a line that starts with `#` is a comment, up to and including its line ending. Each comes back by itself, rejected with the reason `comment`. Its quotes and separators mean nothing, and it never sets the width. Only a byte order mark may come before the byte, so ` #1`, `"#2"` and `3,#z` are data.

- **A header such as `#id,name` or a row such as `#1042,Ann` is then a comment too.** Quote that first field, or choose another byte.
- **A line inside a quoted value is never a comment,** so an address can have a line such as `#4, High St`.
- **A comment that's over `max_record_bytes` comes in parts,** the first `comment` and the rest `continued`. So `continued` is only damage if what it continues is.
- **A comment is never a believable row.** A search after damage takes it into that rejection, and goes on.

## Reading by name
A `NamedReader` finds the header under any titles, and follows the columns when exports are joined end to end. Give it the columns that you want, and then any options.

```stet
import local/quotedfields { NamedReader }

fn main() {
  var reader = NamedReader.new([:required("id"), :required("name"), :optional("email")])
  reader.push("Customer export\n Name ,city,ID\nAnn,York,1\nid,name,city\n2,Bo,Ely\n")
  reader.finish()
  while reader.next() {
    match reader.record() {
      :header(names) => Console.print("a header on line {names.position.line}")
      :accepted(row) => Console.print("{shown(row.value("name"))}, {shown(row.value("email"))}")
      :rejected(bad) => Console.print("{bad.position.line}: {bad.reason}")
    }
  }

  if reader.missing_header() is some(why) { fail why }
}

fn shown(value: [u8]?) -> Text { value?.utf8_lossy() else "absent" }
```
```text
1: a row before the header
a header on line 2
Ann, absent
a header on line 4
Bo, absent
```

- **Names** match when their bytes are equal, ignoring a leading byte order mark, then spaces and tabs at either end, and ASCII case. `new` fails with a `ListError` if your list has no required name, an empty one or two that match.
- **The header** is the first soundly quoted row within the limit that has every required name. Looking goes on past one that isn't as wide as `:exactly(n)` says (`wrong_field_count`), or that has a wanted name twice (`duplicate_column`). Other sound rows before it are `before_header`. The reasons under Damage come inside `:damaged(…)`, and that includes `wrong_field_count`.
- **A comment** has the reason `:comment`, outside `:damaged(…)`, both before the header and after it. It's never a header or the nearest row. The later parts of one that's over the limit are `:damaged(:continued)`.
- **A data row** needs the header's width, unless you chose `:ragged`. `value(name)` gives a value's bytes without a copy, and `value_at(place)` does so by its place in your list, from 0. They give none if the header lacks that optional column or a ragged row is too short. Its field `row` has the position, the bytes and the fields by number.
- **A later header** is a row that would be accepted and has just the header's names, each as often, in any order. The rows after it follow its order.
- **If the input is a single export,** say so with `NamedReader.new(wanted, is_single_export: true)`. The header is found in the same way, and every row after it is judged as a data row.
- **If no header turns up,** `missing_header()` gives the `line` of the nearest row and the required `names` that it lacks. Ask once you've read the last record. Rows with damaged quoting, overlong rows and comments aren't looked at, so your header may be one of those.

It has these limits:
- **Unless you set `is_single_export`, one data row can swap the values of every row after it.** Under the header `name,email`, the row `Email,Name` is a later header, and nothing is rejected. The bytes can't tell that from a joined export. **So set it if other people write the values,** as in a form. With it, a joined export's header is a data row, and its rows are read in the first order.
- **A joined export with different names isn't noticed.** If its width fits, its header comes back as data, and its rows are read in the earlier order.
- **Nor is one whose header is damaged or over the limit.** That header is rejected, and its rows are read in the earlier order.
- **After a broken field, a line inside a value can be taken for a header,** and the rows after it then follow that line's order.

## Damage
| Reason | Example | What's set aside |
|-|-|-|
| `wrong_field_count`, `blank_line` | `4,Di` | That row |
| `stray_quote` | `5" disk` | That row |
| `text_after_quote` | `"The "Oaks"` | Everything up to the next believable row |
| `unclosed_quote` | `"9 Mill Lane` | The same |
| `too_long` | | That whole record, to its first line ending outside quotes |
| `continued` | | The next part of a rejection that's over `max_record_bytes` |

A believable row is one row that starts a line, isn't a comment, has sound quoting and has the expected number of fields. A quote in a field that doesn't start with one, as in `5" disk`, is always damage.

A record that passes the limit before any of its fields has broken ends where it would with no limit, and none of its lines is tried as a row. It comes back in parts, each of at most the limit and a line ending. So in a file with sound quoting, every row that you're given is a real one, whatever the limit. If text follows a closing quote past the limit, the search for a believable row starts on the next line.

That has a cost. **If a closing quote is really lost and no other quote comes within the limit, the rows up to and including the next quote's line are rejected,** or all the rest if there's no next quote. The bytes can't tell that from one long value.

In a damaged file, recovery is a guess, so an accepted row isn't always a real one:
- **After a broken field, lines inside a record can be accepted as rows,** any number of them. That goes for the damaged record, and for any damaged or overlong ones that the search meets before it ends. If that matters, stop at the first rejection.
- **A lost closing quote can take good rows with it,** if the next quote is followed by a separator or a line break, as in `", York"`. Those rows become part of one field, in a record that may be rejected or accepted, since a soundly quoted row is never searched.
- **A field of several lines that lost its opening quote can be accepted cut short.** The rejection only comes at its last line.
- **The default width is the first accepted row's,** even if that's a title or a line of a damaged first row. Every good row may then be rejected, so give `columns` if you can.

## Memory
**Allow 40 times the limit plus 8 MB,** for any input and any `max_record_bytes`, with names or without. That's if you read until `next` is false after each `push`. Most of it is for rows of commas or quotes that fill the limit, since the reader keeps 8 bytes for each field and doubled quote, and then a second list of the fields. Ordinary exports take far less.

The reader also copies what you give it. The 8 MB has room for chunks of 1 MB and a list of 1,000 names. If yours are larger, add three times your largest chunk, and about 1 KB for each name.

## Demo and speed
    stet build demo/main.stet -o tmp/demo && tmp/demo < demo/customers.csv
    stet build bench/main.stet -o tmp/bench && tmp/bench

The benchmark reads 100 MB exports in 64 KB chunks, and takes every record's position. These are its times on one Xeon core with AVX-512, and a 1 MB record limit doesn't change them.

| Export | Adding up every field's bytes | Taking just the fields' sizes |
|-|-|-|
| Customers, one in a thousand damaged | 82 ms | 25 ms |
| Every field quoted | 76 ms | 23 ms |
| Short numbers | 290 ms | 48 ms |
| Long quoted notes | 21 ms | 17 ms |

The gap between the columns is the caller's own loop. The reader holds 80 to 150 KB for these, of which 64 KB is its copy of the chunk. So very large chunks cost memory and speed.

The benchmark also reads every column through a `NamedReader`. By place, that takes up to a quarter longer than the first column here. With just the sizes it takes up to 1.4 times as long, or twice for the short numbers. Asking by name adds about 3 ns a value, and about 20 if the name isn't spelled as in your list, or shares a hash with another there. Rows before the header take about 100 ns each if they're short. A row that may be a later header has its names sorted, which takes 60 ms for 100,000. The length of your list adds nothing to a row's time, even a header's.

With a comment byte, the customers' sizes take the same 25 ms if one line in 10,000 is a comment. They take 36 ms at one in 100, and 75 ms at one in 10.

There are two ways through the input. Stretches of sound rows go through an index (src/index.stet), which works on eight blocks at once and is built as `push` copies the chunk. The first row, damage, rows among frequent comments, rows of over about 64 KB and chunks of under 512 bytes go through a scanner (src/scanner.stet) that takes a block at a time, at half the speed or less. A processor with only AVX2 gets about the scanner's speed from both. A record that's over the limit is skipped a byte at a time (src/cursor.stet), at 300 to 600 MB a second. Comments go that way too.

## What's proved
These hold for every input and all options. The *plain reader* is src/plain.stet, which reads a byte at a time, and is the file to read if you doubt a rule.
- **The records are the plain reader's,** wherever the chunks are cut and however many records you read between them. That covers their positions, lines, bytes, field values and reasons.
- **Every byte comes back in exactly one record,** in order and with its true position.
- **A separator or a line break inside quotes never splits a field.** Once a field opens with a quote, all up to its closing quote is one value, with doubled quotes made single. This is about records within the limit. It doesn't hold in one that has a broken field, or during the search that follows, since then each line is tried as a new row.
- **In a file with sound quoting, you get just the table's rows that fit the limit and have the expected width.** So a limit makes up no row. But if the first row is over the limit, a later one sets the default width.
- **No accepted row starts with a comment, or inside one,** even if the comment follows a byte order mark. After a lost closing quote, a comment can still end up inside a value.
- **Putting comments between the rows of a file with sound quoting changes no accepted row's values,** and adds or loses no row, whatever the limit. The exception is a comment that ends in CR just before a blank line's LF, since those two bytes are then one line ending.
- **An export with sound quoting gives the same rows when it's joined after other lines as it does alone,** whatever the limit, if the reader comes to it at the start of a record and expects the same width. If it has a byte order mark, a quote or the comment byte has to come next, and the separator can't be one of the mark's bytes.
- **No input crashes or hangs the reader,** short of running out of memory.
- **The reader lets go of input.** If you read until `next` is false, then after the next `push` it keeps that chunk, and at most twice the input that hadn't yet come back in a record, plus 2 bytes. Under a limit, that's at most the chunk and `4 * max_record_bytes + 22` bytes.

These hold for a `NamedReader`. A header here is a row that it gave you as one, so they don't say that it notices every header.
- **A value is the field under its name in the latest header before its row,** whether you ask by name or by place. No data row comes before a header.
- **With `is_single_export`, you get one header at most,** so every value is the field under its name in that one.
- **In a file with sound quoting, every header and data row is a whole row of the table,** whatever the limit. So no line inside a quoted value is taken for one.
- **No header or data row starts with a comment, or inside one.**
- **Every byte comes back in exactly one record,** in order and with its true `start` and `end`.
- **No input crashes or hangs it, and it lets go of input** just as a `Reader` does.

A file has *sound quoting* if the plain reader, with no limit, finds no misplaced or unclosed quote in it. The rows that it then finds are *the table's rows*. **Quotes in a comment don't count, so with a comment byte, those may not be the rows that were exported.** If the row `#1042,"hi` goes on for more lines, it's a comment of one line, and the lines after it can be accepted as rows or headers, even with no damage reported.

The claims are in proved.stet, and on each reader's `push` and `next`, and on `value`. They cover both the index and the scanner. The lemmas are in src/proofs/ and src/agreement.stet.

These are only tested:
- **That a valid table reads back as it was written.** The proof shows that the reader accepts just the rows that the plain reader does, and not that those are all the valid ones. tests/overlong.tests also writes tables and reads them under a limit, and expects each overlong row back as one `too_long` part and then `continued` ones.
- **That recovery saves the good rows.** The proof shows that it follows the plain reader's rule, and not that the rule is a good one. tests/recovery.tests damages long generated tables, and expects every other row back. It leaves out damage in the first row or in two rows running, and a row after damage that starts with a quoted separator or line break.
- **Which rows a `NamedReader` takes for headers, accepts or rejects,** and that this doesn't depend on the chunks. The same goes for its reasons, its line numbers, `missing_header()` and which lists it refuses. tests/named_rules.tests compares it with a plain model on generated exports.
- **That a comment changes no row if it's before the first row or after the last,** or if you read by name.
- **All of the reader's memory.** The proof counts the input that's kept, and not spare room or the lists of rows and fields. test/allowance.sh checks the allowance under Memory in a native build, on rows that fill each of those lists, in many orders and under limits from 1 byte to 4 MB. test/memory.stet streams 32 MB at a time, and allows the process 4 MB of growth. test/long_note.stet streams one record of 100 MB under a 1 MB limit, and allows 20 MB. test/headers.sh allows 20 MB too, under that limit, for headers of up to a million names and for one that never comes.
- **Time.** Large hostile inputs finish quickly, even a byte at a time, and sound rows do go through the index. test/long_list.stet reads rows of every kind with a list of 5,000 names, and allows three times as long as with a short one.
- That a record is ready as soon as its end is known, which comment bytes are refused, `texts()`, and the wording of the reasons.

The tests also compare the built reader with a second plain one, in tests/plain.tests. test/importer.sh checks that a project with `must only panic explicitly` can import the package and use every public function.

A caller's mistakes are checked at run time. It's a panic to `push` after `finish` or past 2^55 bytes in all, to call `record` unless `next` returned true, or to ask for a field that a row doesn't have, or for a name or a place that isn't in your list.

## Where the tests are
- **tests/** has the tests that use only the public calls, in a file for each subject. `stet test` runs them. They share tests/helpers.tests, which reads an input, and tests/generators.tests, which draws one.
- **test/** has the scripts that check memory, time and importing, which need a process of their own. Stet looks for them under that name, and `stet test --scripts` runs them. What they build or share is in tests/programs/.
- **A module's own tests** are beside it, as src/index.tests is.
