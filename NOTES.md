# Notes

## Rules that must always hold
They hold when I read by name too, even if the header is very wide or never comes.

1. I get the records that a plain byte-by-byte reader would give, wherever my chunks are cut.
2. A comma or a line break inside quotes never splits my field. So in a file with sound quoting, whatever the limit, every row or header that I'm given is a real row of the table, and every real row that fits the limit and has the expected width reaches me.
3. Every byte that I feed in comes back in exactly one record, accepted or rejected, in order and with its true position.
4. A damaged record is set aside with a reason, and the good rows after it still reach me, apart from the costs that README.md gives under Damage.
5. No input, however damaged or finely cut, crashes the reader or takes time out of proportion to its size. That goes for each header too, however long my list of names is.
6. If I read the records as they become ready, the reader lets go of them, and `max_record_bytes` bounds its memory however long the input or one record is. README.md's one allowance holds for every input and limit.
7. A program of mine that has its guards proved can import the package and stream through it.
8. A value that I get by name is the field under that name in the latest header before its row, and I never get a data row before a header. If I say that the input is a single export, I get one header at most.
9. A comment never reaches me as a row or a header. Putting comments between the rows of an undamaged file changes none of the rows that I get, except for their positions.
10. A joined export's opening quote or comment is read as one, with or without a byte order mark before it. A mark inside a quoted value stays in it.

## Other rules
These are the ones that neither SPEC.md nor README.md gives.

### Rows
- Fields are bytes. Nothing is trimmed or checked as UTF-8, so Windows-1252 passes through, and UTF-16 has to be converted first. A space before an opening quote or after a closing one is damage.
- A blank line is a row of one empty field if one field is expected or the rows are ragged, by name too. Otherwise it's rejected, and it never sets the width. An input of just a byte order mark is a blank line, and an empty one has no records.
- A record that ends in CR waits for the next byte or for `finish`, in case an LF follows.

### Damage and the limit
- The search for a believable row starts on the line after the one that the broken field starts on. Comments and damaged or overlong rows that it passes join that rejection a line at a time, and it's only given once the search ends.
- `max_record_bytes` doesn't count a row's line ending, or a byte order mark that's in no field. Any other mark does count, so one before a joined export's unquoted name counts, and stays in that name as written.
- A line that a search tries starts a record, for the rule on marks. A later part of an overlong record or of a line that the limit cut doesn't.
- An overlong record or comment ends where it would with no limit. Each of its parts has at most the limit's bytes and a line ending, and what follows is read as usual, with no search.
- A stray quote doesn't break its field, so an overlong record that has one is `too_long` and is kept whole.
- Text after a closing quote breaks the field within the limit if that quote is within it. Otherwise the search starts on the line after that quote's, and what it passes is `continued`.
- A reader reuses its memory and doesn't give it back, so it stays at its largest size until it's dropped.

### Names
- Names are bytes too, and the rule for matching applies to those in my list and to every field of a row. So a name of only spaces is empty, and a header's empty names all match each other.
- A list with several faults is refused for its first empty or repeated name, and only then for having no required one.
- Before the header, a soundly quoted row that lacks a required name is `before_header`. One that has them all is `wrong_field_count` if it isn't the exact width that I gave, or else `duplicate_column` if it has a wanted name twice.
- A comment has the reason `comment`, outside `damaged`, on both sides of the header. The later parts of an overlong one are `damaged(continued)`.
- A row that was passed over as `wrong_field_count` or `duplicate_column` can be the nearest row, and then it lacks no name.
- Errors give a name as I spelled it in my list. I can ask for a value by any spelling that matches.

### Comments
- A comment includes its line ending, which may be CR LF. Only one byte order mark may come before the comment byte.
- A line inside a quoted value isn't a comment even in an overlong or rejected record. So after a lost closing quote, a quote in what was meant as a comment can close the field, or be the one that `text_after_quote` points at.
