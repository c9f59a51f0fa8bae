fn structure_of(text: Str, before: Carry = Carry {}) -> Structure {
  classify(match_bytes(text.pad_end(block_size), ','), before, text.size - 1)
}

fn set_bits(mask: u64) -> List<Int> {
  List.filled_by(64, k => k).filter(k => ((mask >> k) & 1) == 1)
}

test "the quoted stretches flip at each quote" (quotes: u64, starts_inside: Bool) {
  quoted = quoted_stretches(quotes, if starts_inside { 1 } else { 0 })
  var is_inside = starts_inside
  for k in 0..64 {
    if ((quotes >> k) & 1) == 1 { is_inside = not is_inside }
    expect (((quoted >> k) & 1) == 1) == is_inside
  }
}

test "separators and line breaks only count outside quotes" {
  structure = structure_of("a,\"b,\n\"\"c\",d\r\n")
  expect set_bits(structure.field_ends) == [1, 10, 12]
  expect set_bits(structure.row_ends) == [12]
  expect set_bits(structure.line_breaks) == [5, 12]
  expect set_bits(structure.escapes) == [7]
  expect structure.stray_quotes == 0 and structure.trailing_text == 0
}

test "misplaced quotes are faults" {
  expect set_bits(structure_of(`a,5" disk`).stray_quotes) == [3]
  expect set_bits(structure_of(`"a"b,c`).trailing_text) == [3]
}

test "a block carries on from the one before" {
  expect set_bits(structure_of(`,",`, structure_of(`"a`).carry).field_ends) == [2]
  expect set_bits(structure_of(`"b`, structure_of(`"a"`).carry).escapes) == [0]
  expect set_bits(structure_of(`b`, structure_of(`"a"`).carry).trailing_text) == [0]
  expect set_bits(structure_of(`"`, structure_of(`a`).carry).stray_quotes) == [0]
  expect structure_of("\n", structure_of("a\r").carry).line_breaks == 0
}

test "a whole block's carry can be found without classifying it" (found: Matches, before: Carry) {
  carry = classify(found, before, block_size - 1).carry
  expect carry_after(found, carry.in_quotes) == carry
}
