import ./batch { group_size }

data Found { values: List<Text>, end: Int, lines: Int, escapes: Int = 0 }

// Some of the window, from none to all, has to be copied in as it's read.
fn Index.load(edit self, text: [u8]) -> Bool {
  present = min(each(0, 10, batch_size, max_window_size), text.size)
  var window = concat([text[..present], List.filled(text.size - present, u8('"'))])
  is_sound = @build(edit window, text[present..], 0, 1)
  expect window == text
  is_sound
}

// The values still have their doubled quotes.
fn rows_of(index: Index, window: [u8]) -> List<Found> {
  List.filled_by(index.rows.size - 1, n => {
    (before, after) = (index.rows[n], index.rows[n + 1])
    spans = index.spans[totals.fields(before)..totals.fields(after)]
    Found {
      values: spans.map(span => window[span.start..][..span.size].utf8_lossy()),
      end: totals.first(after),
      lines: totals.lines(after),
      escapes: totals.escapes(after),
    }
  })
}

// Lengths that put what follows across the end of a block, a group and a batch.
fn any_padding() -> Text { "x".repeat(each(64, group_size, batch_size) - each(0..24)) }

test "rows are listed wherever the blocks, groups and batches end" {
  pad = any_padding()
  window = pad + ",\"a,\n\"\"\"\r\n\"\",\rb\nunfinished,\"\n"
  var index = Index.new(',')
  expect index.load(window)
  expect rows_of(index, window) == [
    Found { values: [pad, "a,\n\"\""], end: pad.size + 10, lines: 2, escapes: 1 },
    Found { values: ["", ""], end: pad.size + 14, lines: 3, escapes: 1 },
    Found { values: ["b"], end: pad.size + 16, lines: 4, escapes: 1 },
  ]
}

test "no row is listed at or after a misplaced quote" {
  pad = any_padding()
  window = pad + "\n" + each("b\"c\",\nd\n", "\"b\"c,\nd\n") + "e\n".repeat(each(0, 3000))
  var index = Index.new(',')
  expect not index.load(window)
  expect rows_of(index, window) == [Found { values: [pad], end: pad.size + 1, lines: 1 }]
}

test "no row is listed at or after a comment" {
  first_row = each("", any_padding() + each("\n", "\r\n"))
  var index = Index.new(',', '#')
  comment = each("#", "#b\n", "#,\"b\n", "\u{FEFF}#b\n")
  expect not index.load(first_row + comment + "e\n".repeat(each(0, 3000)))
  expect index.size() == first_row.size
}

test "a comment byte that doesn't start a row doesn't stop the index" {
  window = each("a#,#\n\"#\n#\"\n", "\u{FEFF}a#\n\"\n\u{FEFF}#\"\n").repeat(1000)
  var index = Index.new(',', '#')
  expect index.load(window)
  expect index.size() == window.size
}

test "a row isn't listed until its line ending is known" {
  var index = Index.new(each(u8(','), 0))
  first_row = any_padding() + "\n"
  expect index.load(first_row + each("b", "b\r", "\r", `"b"`))
  expect index.size() == first_row.size
}

test "every byte of the largest window can end a field or a row" {
  var index = Index.new(',')
  one_row = ",".repeat(max_window_size - 1) + "\n"
  expect index.load(one_row)
  expect rows_of(index, one_row)
    == [Found { values: List.filled(max_window_size, ""), end: max_window_size, lines: 1 }]

  blank_lines = "\n".repeat(max_window_size)
  expect index.load(blank_lines)
  expect rows_of(index, blank_lines)
    == List.filled_by(max_window_size, n => Found { values: [""], end: n + 1, lines: n + 1 })
}
