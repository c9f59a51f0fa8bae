# quotedfields

A streaming reader for comma-separated text, as a Stet package. Feed it chunks of any size, and it gives back records with their positions. It compares 64 bytes at a time, and a mask of the quoted stretches removes the commas and line breaks that are inside a field. A damaged record is set aside with a reason, and reading resumes at the next believable row.

## Using it
Add this folder to your project with `stet add DIR local/quotedfields`.

```stet
import local/quotedfields { Reader }

fn main() {
  var reader = Reader.new()
  for chunk in ["name,address\nAnn,\"4 High", " St, York\"\nBo,\"Hull\nCy,Bath"] {
    reader.push(chunk)
    print_ready(edit reader)
  }

  reader.finish()  // The last records only come after this.
  print_ready(edit reader)
}

fn print_ready(edit reader: Reader) {
  while reader.next() {
    match reader.record() {
      :accepted(row) => Console.print("{row.position.line}: {row.field(1).utf8_lossy()}")
      :rejected(bad) => Console.print("{bad.position.line}: {bad.reason}")
    }
  }
}
```
```text
1: address
2: 4 High St, York
3: the quote at byte 38 isn't closed
4: Bath
```

Every record has its `raw` bytes and a `position`, with `start` and `end` in bytes and a `line`. A row also has `field_count()`, `field(i)` for a value's bytes, and `texts()` for a copy of them all as text. A header is a row like any other. Records borrow from the reader, so copy what you keep.

Pass options as in `Reader.new(Options { separator: ';' })`.

| Option | Default | Meaning |
|-|-|-|
| `separator` | `','` | Any byte but a quote, CR or LF. |
| `columns` | `:like_first` | How many fields a row needs: as many as the first accepted row, `:exactly(n)`, or `:ragged` for any number. Give the number if you know it, since recovery relies on it. |
| `max_record_bytes` | none | Rejects longer records. Set it for input that you don't trust, or one unclosed quote can make the reader hold all that follows. |

Rows end at LF, CR LF or CR. A UTF-8 byte order mark is kept out of the first field.

## Damage
| Reason | Example | What's set aside |
|-|-|-|
| `wrong_field_count`, `blank_line` | `4,Di` | That row |
| `stray_quote` | `5" disk` | That row |
| `text_after_quote` | `"The "Oaks"` | Everything up to the next believable row |
| `unclosed_quote` | `"9 Mill Lane` | The same |
| `too_long` | | The same |
| `continued` | | The next part of a rejection that's over `max_record_bytes` |

A believable row starts a line, has sound quoting and has the right number of fields. A line from inside a damaged or overlong field can meet that test, so give a second look to a row that follows a rejection.

## Demo and speed
    stet build demo/main.stet -o tmp/demo && tmp/demo < demo/customers.csv
    stet build bench/main.stet -o tmp/bench && tmp/bench

The benchmark reads 100 MB exports in 64 KB chunks, and takes every record's position. These are its times on one Xeon core with AVX-512, and a 1 MB record limit doesn't change them.

| Export | Adding up every field's bytes | Taking just the fields' sizes |
|-|-|-|
| Customers, one in a thousand damaged | 82 ms | 25 ms |
| Every field quoted | 76 ms | 23 ms |
| Short numbers | 290 ms | 48 ms |
| Long quoted notes | 21 ms | 17 ms |

The gap between the columns is the caller's own loop. The reader holds 80 to 150 KB for these, of which 64 KB is its copy of the chunk. So very large chunks cost memory and speed.

There are two ways through the input. Stretches of sound rows go through an index (src/index.stet), which works on eight blocks at once and is built as `push` copies the chunk. The first row, damage, rows of over about 64 KB and chunks of under 512 bytes go through a scanner (src/scanner.stet) that takes a block at a time, at half the speed or less. A processor with only AVX2 gets about the scanner's speed from both.

## What's proved
These are proved for one block of 64 bytes, given whether it starts inside quotes:
- The comparisons mark exactly its quotes, separators, CRs and LFs.
- The quote mask switches at each quote and nowhere else.
- Nothing under that mask is marked as the end of a field or a row, and every separator outside it is marked as the end of a field.
- What the next block needs to know about it is the same whether the blocks are marked in turn or side by side.

Finding whether each block starts inside quotes, and turning the marks into records, are only tested:
- The records match a plain byte-by-byte reader's, wherever the chunks are cut. That's tried on every input of up to seven letters, commas, quotes, CRs and LFs, and on generated exports with damage, some long and clean enough for the index.
- Generated tables read back as they were written, whatever their fields hold.
- Every byte is in exactly one record, and good rows survive a damaged neighbor.
- Large hostile inputs finish quickly, even a byte at a time.

Indexes and sums that the compiler can't prove safe are checked at run time, apart from the index's vector sums and the scanner's counts, which are only tested not to wrap where it matters. It's a panic to `push` after `finish`, to call `record` unless `next` returned true, or to ask for a field that a row doesn't have.
