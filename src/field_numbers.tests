test "new numbers leave none of the old ones behind" {
  var numbers = FieldNumbers.new(3)
  numbers.replace(Map.of_pairs([(0, 4), (2, 1)]))
  expect numbers.by_place == [some(4), none, some(1)]
  numbers.replace(Map.of_pairs([(1, 0), (2, 3)]))
  expect numbers.by_place == [none, some(0), some(3)]
}
