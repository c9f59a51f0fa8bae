# Reviews

## 2027-01-07, at 45e2cc2
One small bug, in the figures for memory. No record broke a rule, and nothing crashed or was out of proportion in time.

### What I tried
All of it went through a built caller, which isn't committed.
- 7,110 generated inputs (416 MB) against a separate model in Python, each cut three ways, one of which leaves records unread between pushes. They mixed both readers, damage, comments, byte order marks, odd separators, names that nearly match, and limits from 1 up. Every record and `missing_header()` agreed.
- 1,500 tables from Python's `csv` writer, half with comments put in. All read back as written.
- 13 hostile patterns of 8 MB, through both readers, at three limits and in chunks from one byte to the whole. None took a second. Four orders of a header with a million names took 2 to 3 s.
- Memory for rows that fill the limit, at limits from 100,000 to 10,000,000.
- By hand: joined exports, inputs cut short, refused options and lists, and the gaps below.

### Bugs
**1. A reader takes more memory than README.md says to allow.** It's minor, since the inputs are contrived and memory stays bounded. But the figure is the advice for input that isn't trusted.

With a limit of L, take these rows, each of L bytes and then an LF:
- C is `""""` and then commas.
- Q is all quotes.
- H is `id,name,` and then `z`s.
- W is `id,name,""""` and then commas.

They were pushed in 64 KB chunks, reading until `next` was false. By name, `id` and `name` were required. The figure is the growth in resident memory, as the project's tests measure it.

| Input | L | The right answer, by README.md | What it took |
|-|-|-|-|
| By name: C, Q, H, H | 1,000,000 | The worst input takes 23 L, which is what the owner accepted | 26 L |
| The same | 1,048,576 | The same | 28 L |
| The same | 100,000 | The same | 29 L |
| By name, ragged: H, C, Q | 100,000 | The same | 34 L |
| By name: W alone | 1,100,000 | "Any one header fits in 20 times the limit" | 22 L |
| The same | 100,000 | The same | 25 L |
| A `Reader`: C, Q | 1,100,000 | "About 20 times the limit" | 26 L |

To see it quickly, set `limit` to 1,100,000 in tests/large_headers.stet. Its case `empty_names` then panics with "the reader holds too much".

### For the owner to decide
Each of these follows the rules as they're written, but could hurt a user. The comment byte is `#` where there's a comment, and by name, `id` and `name` are required.

README.md didn't warn of these:
1. **With a comment byte, a valid export can give a forged row, with no damage reported.** In `id,note\n#1042,"hi\n99,forged\n#bye"\n2,Bo\n`, the first and last lines of row `#1042` are comments, and `99,forged` is accepted. By name, a line `name,id` there becomes a header, and swaps every later row's values. It takes an unquoted first field that starts with the byte, as when a row of several lines is struck out with one `#`.
2. **Under a limit, a lost quote can cost more than Damage says.** Its warning is for when "no other quote comes within the limit", and ends at the next quote's line. But an empty value written as `""` doesn't count as a quote. With a limit of 15, `id,note\n1,"York\n2,""\n3,Ely\n4,""\n5,Rye\n` loses all four good rows, which all come back with no limit.
3. **A joined export's opening lines can be data.** After `id,name\n1,Ann\n`, the title `Period,Feb` is accepted as a customer. So is `# Logger 7, rev 2` if it follows that export's byte order mark.
4. **A limit can change the default width.** With a limit of 10, `name,address\nnote\n1,a\n2,b\n` accepts only `note`. With none, it accepts the other three rows.

README.md or NOTES.md already gave these, and I saw each:

5. **A later header that isn't noticed puts values in the wrong columns.** `id,name,city\n1,Ann,York\nname,id,town\nBo,2,Ely\n` gives the id `Bo`, and rejects nothing. A byte order mark before `"name","id"` does the same after one rejection, and so does joining to an export that has no last line ending.
6. **A lost quote can give a wrong row.** `a,b\n1,"Ann\n# 5"\n2,Bo\n` accepts a value with the comment in it, and rejects nothing. `a,b\n1,4 High St\nFlat 2,York"\n` accepts the address cut short.
7. **A long comment looks like damage.** With a limit of 10, the second part of `# checked by hand\n` prints as "more of the damaged record before it". This bears on the open question in NOTES.md.
