data Found { field_ends: List<Size>, escapes: List<Size> = [], next_line: Int }

// What follows a piece must never count, whatever it is.
fn Scanner.scan_piece(edit self, piece: [u8]) {
  @scan(concat([piece, "\"\n,\r".repeat(block_size / 4)]), piece.size)
}

fn scan_in_pieces(edit scanner: Scanner, text: [u8], piece_size: Int) -> List<Found> {
  var found = List<Found>()
  for piece in text.chunks(piece_size) {
    if scanner.fault is none { scanner.scan_piece(piece) }
    while scanner.has_row() {
      next_line = scanner.front_row().next_line
      scanner.pop_row()
      found.push(Found {
        field_ends: scanner.field_ends(),
        escapes: scanner.row_escapes(),
        next_line,
      })
    }
  }

  found
}

test "rows are found wherever the blocks and pieces end" {
  pad = each(0..130)
  var scanner = Scanner.new(',')
  text = "x".repeat(pad) + ",\"a,\n\"\"\"\r\nb,c\nunfinished,"
  expect scan_in_pieces(edit scanner, text, each(1, 7, 64, 500)) == [
    Found { field_ends: [pad, pad + 8], escapes: [pad + 6], next_line: 3 },
    Found { field_ends: [pad + 11, pad + 13], next_line: 4 },
  ]
}

test "every byte of a block can end a field" {
  var scanner = Scanner.new(',')
  found = scan_in_pieces(edit scanner, ",".repeat(199) + "\n", each(1, 65, 500))
  expect found == [Found { field_ends: List.filled_by(200, k => k), next_line: 2 }]
}

test "nothing after a fault is trusted" {
  (text, fault) =
    each(("a\nb\"c\",\nd\n", Fault.stray_quote(3)), ("a\n\"b\"c,\nd\n", Fault.trailing_text(5)))
  var scanner = Scanner.new(',')
  expect scan_in_pieces(edit scanner, text, each(1, 500))
    == [Found { field_ends: [1], next_line: 2 }]
  expect scanner.fault == fault
}

test "the last row needs no line break" {
  var scanner = Scanner.new(',')
  scanner.scan_piece(`a,"b`)
  expect scanner.is_in_quotes()
  scanner.scan_piece(`"`)
  expect not scanner.is_in_quotes()
  scanner.end_last_row()
  scanner.pop_row()
  expect scanner.field_ends() == [1, 5]
}
