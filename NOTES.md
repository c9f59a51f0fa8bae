# Notes

## Open questions
SPEC.md leaves these open. Each has the answer that the package gives today. The first four are where rules 2 and 4 below fall short, and tests/recovery.tests has examples of them.

- **May a sound field that's over `max_record_bytes` be split?** Yes. At the limit it looks just like a quote that never closes, so its lines are tried as rows. Whoever can put a long value in a valid export can therefore forge rows. The alternative is to reject everything up to the closing quote, and then a quote that's really lost would cost the good rows up to the next one.
- **May one lost quote cost good rows?** Yes, if the next quote is followed by a separator or a line break, as in `", York"`, an address whose first line is empty, or `5"`. All that's between the two quotes is read as one field, however many rows that is. They're rejected together, or accepted as one row if that's sound and has the right width. The alternative is to search inside any rejected row of several lines, which would save the first kind, but would make false rows out of real addresses. The same bytes can be either.
- **What is a believable row?** One that starts a line, has sound quoting, and has the expected number of fields. So after a broken quote, a line of an address that happens to have that many commas is taken for a row, even if the address itself is soundly quoted. Asking for two good rows in turn would catch more of those, but would lose a good row between two damaged ones.
- **How many fields are expected?** As many as the first accepted row has, unless the caller says otherwise. A file that opens with a title line or a damaged row needs the caller to give the number, or every good row may be rejected. The alternative is to hold back the first few rows and take their commonest width.
- **Is `5" disk` damaged, in a field without quotes?** Yes. It looks just like the end of a field that lost its opening quote.
- **How long may a record be?** Any length, unless the caller sets a limit. So by default a quote that never closes holds back what follows, until the next quote or the end of the input.

## Rules that must always hold
1. I get the records that a plain byte-by-byte reader would give, wherever my chunks are cut.
2. A comma or a line break inside quotes never splits my field.
3. Every byte that I feed in comes back in exactly one record, accepted or rejected, in order and with its true position.
4. A damaged record is set aside with a reason, and the good rows after it still reach me.
5. No input, however damaged or finely cut, crashes the reader or takes time out of proportion to its size.
6. If I read the records as they become ready, the reader lets go of them, and `max_record_bytes` bounds its memory however long the input is.
7. A program of mine that has its guards proved can import the package and stream through it.

## Other rules
- Fields are bytes. Nothing is trimmed or checked as UTF-8, so Windows-1252 passes through, and UTF-16 has to be converted first. A space before an opening quote or after a closing one is damage.
- A blank line is a row of one empty field if one field is expected or the rows are ragged. Otherwise it's rejected, and it never sets the width. An empty input has no records.
- A record that ends in CR waits for the next byte or for `finish`, in case an LF follows.
- The search for a believable row starts on the line after the one that the broken field starts on. Damaged rows that it passes join that rejection, which is only given once the search ends.
- A field of several lines that lost its opening quote is read as separate rows, each judged by itself. So its row can be accepted with the value cut short.
- `max_record_bytes` doesn't count a row's line ending or a byte order mark. A longer line is cut at the limit, and no part of it is accepted.
- A reader reuses its memory and doesn't give it back, so it stays at its largest size until it's dropped.
