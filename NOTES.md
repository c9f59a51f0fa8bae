# Notes

## Open questions
SPEC.md leaves these open. Each has the answer that the package gives today.

- **What is a believable row?** One that starts a line, has sound quoting, and has the expected number of fields. So after a broken quote, a line of an address that happens to have that many commas is taken for a row. Asking for two good rows in turn would catch more of those, but would lose a good row between two damaged ones.
- **How many fields are expected?** As many as the first accepted row has, unless the caller says otherwise. A file that opens with a title line or a damaged header needs the caller to give the number.
- **Is `5" disk` damaged, in a field without quotes?** Yes. It looks just like the end of a field that lost its opening quote.
- **How long may a record be?** Any length, unless the caller sets a limit. So by default a quote that never closes holds back what follows, until the next quote or the end of the input.

## Rules that must always hold
1. I get the records that a plain byte-by-byte reader would give, wherever my chunks are cut.
2. A comma or a line break inside quotes never splits my field.
3. Every byte that I feed in comes back in exactly one record, accepted or rejected, in order and with its true position.
4. A damaged record is set aside with a reason, and the good rows after it still reach me.
5. No input, however damaged or finely cut, crashes the reader or takes time out of proportion to its size.
6. If I read the records as they become ready, the reader lets go of them, and `max_record_bytes` bounds its memory however long the input is.

## Other rules
- Fields are bytes. Nothing is trimmed or checked as UTF-8, so Windows-1252 passes through, and UTF-16 has to be converted first. A space before an opening quote or after a closing one is damage.
- A blank line is a row of one empty field if one field is expected or the rows are ragged. Otherwise it's rejected, and it never sets the width. An empty input has no records.
- A record that ends in CR waits for the next byte or for `finish`, in case an LF follows.
- The search for a believable row starts on the line after the one that the broken field starts on. Damaged rows that it passes join that rejection, which is only given once the search ends.
- A field of several lines that lost its opening quote is read as separate rows, each judged by itself.
- `max_record_bytes` doesn't count a row's line ending or a byte order mark. A longer line is cut at the limit, and no part of it is accepted.
- Two slips can cancel out. If a field lost its closing quote, and the next quote is followed by a separator or a line break, all that's between them is read as one field.
