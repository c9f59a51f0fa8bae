# Reviews

## 2027-01-07, at 45e2cc2
One small bug, in the figures for memory. No record broke a rule, and nothing crashed or was out of proportion in time.

### What I tried
All of it went through a built caller, which isn't committed.
- 7,110 generated inputs (416 MB) against a separate model in Python, each cut three ways, one of which leaves records unread between pushes. They mixed both readers, damage, comments, byte order marks, odd separators, names that nearly match, and limits from 1 up. Every record and `missing_header()` agreed.
- 1,500 tables from Python's `csv` writer, half with comments put in. All read back as written.
- 13 hostile patterns of 8 MB, through both readers, at three limits and in chunks from one byte to the whole. None took a second. Four orders of a header with a million names took 2 to 3 s.
- Memory for rows that fill the limit, at limits from 100,000 to 10,000,000.
- By hand: joined exports, inputs cut short, refused options and lists, and the gaps below.

### Bugs
**1. A reader takes more memory than README.md says to allow.** It's minor, since the inputs are contrived and memory stays bounded. But the figure is the advice for input that isn't trusted.

With a limit of L, take these rows, each of L bytes and then an LF:
- C is `""""` and then commas.
- Q is all quotes.
- H is `id,name,` and then `z`s.
- W is `id,name,""""` and then commas.

They were pushed in 64 KB chunks, reading until `next` was false. By name, `id` and `name` were required. The figure is the growth in resident memory, as the project's tests measure it.

| Input | L | The right answer, by README.md | What it took |
|-|-|-|-|
| By name: C, Q, H, H | 1,000,000 | The worst input takes 23 L, which is what the owner accepted | 26 L |
| The same | 1,048,576 | The same | 28 L |
| The same | 100,000 | The same | 29 L |
| By name, ragged: H, C, Q | 100,000 | The same | 34 L |
| By name: W alone | 1,100,000 | "Any one header fits in 20 times the limit" | 22 L |
| The same | 100,000 | The same | 25 L |
| A `Reader`: C, Q | 1,100,000 | "About 20 times the limit" | 26 L |

To see it quickly, set `limit` to 1,100,000 in tests/large_headers.stet. Its case `empty_names` then panics with "the reader holds too much".

### For the owner to decide
Each of these follows the rules as they're written, but could hurt a user. The comment byte is `#` where there's a comment, and by name, `id` and `name` are required.

README.md didn't warn of these:
1. **With a comment byte, a valid export can give a forged row, with no damage reported.** In `id,note\n#1042,"hi\n99,forged\n#bye"\n2,Bo\n`, the first and last lines of row `#1042` are comments, and `99,forged` is accepted. By name, a line `name,id` there becomes a header, and swaps every later row's values. It takes an unquoted first field that starts with the byte, as when a row of several lines is struck out with one `#`.
2. **Under a limit, a lost quote can cost more than Damage says.** Its warning is for when "no other quote comes within the limit", and ends at the next quote's line. But an empty value written as `""` doesn't count as a quote. With a limit of 15, `id,note\n1,"York\n2,""\n3,Ely\n4,""\n5,Rye\n` loses all four good rows, which all come back with no limit.
3. **A joined export's opening lines can be data.** After `id,name\n1,Ann\n`, the title `Period,Feb` is accepted as a customer. So is `# Logger 7, rev 2` if it follows that export's byte order mark.
4. **A limit can change the default width.** With a limit of 10, `name,address\nnote\n1,a\n2,b\n` accepts only `note`. With none, it accepts the other three rows.

README.md or NOTES.md already gave these, and I saw each:

5. **A later header that isn't noticed puts values in the wrong columns.** `id,name,city\n1,Ann,York\nname,id,town\nBo,2,Ely\n` gives the id `Bo`, and rejects nothing. A byte order mark before `"name","id"` does the same after one rejection, and so does joining to an export that has no last line ending.
6. **A lost quote can give a wrong row.** `a,b\n1,"Ann\n# 5"\n2,Bo\n` accepts a value with the comment in it, and rejects nothing. `a,b\n1,4 High St\nFlat 2,York"\n` accepts the address cut short.
7. **A long comment looks like damage.** With a limit of 10, the second part of `# checked by hand\n` prints as "more of the damaged record before it". This bears on the open question in NOTES.md.

## 2027-01-07, at 245157b
A second review, of what the first left out. One small bug, in time. No record broke a rule, and nothing crashed. The first review's bug is still open.

### What I tried
All of it went through projects that added the package with `stet add`. They aren't committed.
- 3,000 generated inputs (184 MB), each with six random orders of calls. These had empty pushes, `record` again after `push` or `finish`, `finish` twice, and a reader that was copied midway. Every record matched a reading a byte at a time, and was ready just as early.
- The same inputs in a build without AVX-512, and 375 of them in JavaScript. All agreed.
- One stream of 5.4 GB and 5.4 billion lines. Its positions stayed right, and its memory stayed level.
- Time for callers that read nothing until the end, or one record a push, in all three builds. Also lists of up to 5,000 names, and the benchmark.
- 19,399 small tables with one quote taken out, to see which good rows were lost.
- By hand: README.md's examples, importers with proved guards, an importer's release, the demo piped into itself, data that looks like a header, and the wording of the reasons.

### Bugs
**1. With a long list of names, a file of repeated headers takes a minute where other files take a second.** It's minor, since the input is contrived and few lists are that long. The time still grows in step with the input. But anyone who can upload a file can cause it, and `max_record_bytes` doesn't help.

The list requires `id`, and has `c0`, `c1` and so on as optional. The limit is 1,000,000, and the chunks are 64 KB. The input is `id\n` over and over.

The right time is about that of the same input with a short list. Rules 5 and 10 in NOTES.md say that no input takes time out of proportion to its size, and README.md gives no cost for a long list.

| Size | Optional names | `id\n` over and over | One `id\n`, then `77\n` over and over |
|-|-|-|-|
| 100 MB | 0 | 2.8 s | 0.6 s |
| 100 MB | 1,000 | 65 s | 0.8 s |
| 8 MB | 5,000 | 25 s | 0.05 s |

### For the owner to decide
Each of these follows the rules as they're written, but could hurt a user.

README.md doesn't warn of these:
1. **In a valid file, one data row can swap the values of every row after it.** With both names required, `name,email\nAnn,a@x\nEmail,Name\nBo,b@x\n` gives the name `b@x` and the email `Bo`, and rejects nothing. The third line is a later header, and anyone who fills in those two fields of a form could write it. It happens by chance too. `0,1\n1,0\n0,1\n1,0\n` is four headers and no data, and `word\nsword\nWord\nward\n` loses the row `Word`.
2. **A line of account details can be taken for the header.** With only `date` required, `Date,2027-01-07\namount,date\n12.50,2027-01-05\n` gives the dates `amount` and `12.50`, and rejects nothing. If the widths differ, every row is rejected. Requiring more names avoids it.
3. **A lost opening quote can cost good rows too,** if its value ends with a separator or a line break. README.md only says so of a closing quote. With a limit of 15, `id,note\n1,York\n"\n2,Hull\n3,Ely\n4,Rye\n5,Bath\n` accepts `1,York` and loses the other four rows.
4. **An empty sheet can give a row.** A byte order mark alone is accepted as one empty field with ragged columns or exactly one, and is otherwise a `blank_line`.
5. **Two messages can mislead.** With `id` and `name` required, `id,5" size,name\n1,2,3\n` says that "no row has any of the columns", as does a header that's over the limit. With a limit of 15, `a,b\n1,"x\ny"zzzzzzzzzzzzzzz\n` says that the quote at byte 6 isn't closed, though it is. With no limit, that's `text_after_quote`.

NOTES.md gives these, and I saw each:

6. **With ragged columns, a blank line is a data row.** By name, `id,name\n1,Ann\n\n` ends with a row whose required `id` is empty and whose required `name` is absent.
7. **UTF-16 is accepted as rows.** `id,name\n1,Ann\n2,Bo\n` in UTF-16 gives a `Reader` three rows with NULs in their values, and only the last byte is rejected.
