# Notes

## Rules that must always hold
1. I get the records that a plain byte-by-byte reader would give, wherever my chunks are cut.
2. A comma or a line break inside quotes never splits my field. So in a file with sound quoting, whatever the limit, every row that I'm given is a real row of the table, and every real row that fits the limit and has the expected width reaches me.
3. Every byte that I feed in comes back in exactly one record, accepted or rejected, in order and with its true position.
4. A damaged record is set aside with a reason, and the good rows after it still reach me, apart from the costs that README.md gives under Damage.
5. No input, however damaged or finely cut, crashes the reader or takes time out of proportion to its size.
6. If I read the records as they become ready, the reader lets go of them, and `max_record_bytes` bounds its memory however long the input or one record is. README.md's one allowance holds for every input and limit.
7. A program of mine that has its guards proved can import the package and stream through it.
8. A value that I get by name is the field under that name in the latest header before its row. I never get a data row before a header.
9. In a file with sound quoting, whatever the limit, no line inside a quoted value is taken for a header.
10. Rules 1 to 7 hold when I read by name too, even if the header is very wide or never comes.
11. A comment never reaches me as a row or a header.
12. Putting comments between the rows of an undamaged file changes none of the rows that I get, except for their positions.
13. If I give no comment byte, no line is a comment, and the option costs me no speed.
14. A joined export's opening quote or comment is read as one, with or without a byte order mark before it. A mark inside a quoted value stays in it.
15. If I say that the input is a single export, I get one header at most, and every value is the field under its name in that header.
16. A header takes time in proportion to its own size, however long my list of names is.

## Other rules
- Fields are bytes. Nothing is trimmed or checked as UTF-8, so Windows-1252 passes through, and UTF-16 has to be converted first. A space before an opening quote or after a closing one is damage.
- A blank line is a row of one empty field if one field is expected or the rows are ragged. Otherwise it's rejected, and it never sets the width. An empty input has no records.
- A record that ends in CR waits for the next byte or for `finish`, in case an LF follows.
- `5" disk` in a field without quotes is damage, since it looks just like the end of a field that lost its opening quote.
- Without a list of names, the default width is the first accepted row's, even if that's a title or a line of a damaged first row.
- A believable row is one row that starts a line, isn't a comment, has sound quoting and has the expected number of fields. So after a broken field, a line of an address can be taken for a row.
- The search for a believable row starts on the line after the one that the broken field starts on. Damaged or overlong rows that it passes join that rejection a line at a time, and it's only given once the search ends.
- A soundly quoted row is never searched. So one lost quote may cost good rows, when the next quote is followed by a separator or a line break.
- A field of several lines that lost its opening quote is read as separate rows, each judged by itself. So its row can be accepted with the value cut short.
- There's no default limit. Without one, a quote that never closes holds back what follows, until the next quote or the end of the input.
- `max_record_bytes` doesn't count a row's line ending, or a byte order mark that's in no field. Any other mark does count, so one before a joined export's unquoted name counts, and stays in that name as written.
- A line that a search tries starts a record, for the rule on marks. A later part of an overlong record or of a line that the limit cut doesn't.
- A record that passes the limit before any of its fields has broken ends where it would with no limit, and all of it is rejected. It comes back in parts, the first `too_long` and the rest `continued`. Each has at most the limit's bytes and a line ending, wherever the chunks are cut. What follows is read as usual, with no search.
- A stray quote doesn't break its field, so an overlong record that has one is `too_long` and is kept whole.
- Text after a closing quote breaks the field within the limit if that quote is within it. Otherwise the search starts on the line after that quote's, and what it passes is `continued`.
- A reader reuses its memory and doesn't give it back, so it stays at its largest size until it's dropped.
- Names are bytes too, and the rule for matching applies to those in my list and to every field of a row. So a name of only spaces is empty, and a header's empty names all match each other.
- A list with several faults is refused for its first empty or repeated name, and only then for having no required one.
- With an exact number of columns, a row of that width that has every required name, and a wanted one twice, is `duplicate_column`.
- A row that was passed over as `wrong_field_count` or `duplicate_column` can be the nearest row, and then it lacks no name.
- Errors give a name as I spelled it in my list. I can ask for a value by any spelling that matches. Asking for a name or a place that isn't in my list is a panic, so that a slip can't pass for an absent value.
- A line inside a quoted value is never a comment, by rule 2. That goes for an overlong or rejected record too. So after a lost closing quote, a quote in what was meant as a comment can close the field, or be the one that `text_after_quote` points at.
- A comment that's over the limit still ends at its first line ending, and is cut into parts as an overlong record is. What follows is read as usual, with no search.
- A comment's CR and an LF just after it are one line ending, as a row's are, so that LF isn't a blank line.
