test "names match whatever their mark, their padding and their ASCII case" {
  expect key(each("id", "ID", " \tId\t ", "\u{FEFF}id", "\u{FEFF} iD ")) == "id".bytes
}

test "nothing else in a name is ignored" {
  name = each("i d", "id\n", "\rid", "\u{A0}id", " \u{FEFF}id", "\u{FEFF}\u{FEFF}id", "id\u{FEFF}")
  expect key(name) != key("id")
  expect key("É") != key("é")
}

test "a list finds a name by any spelling that matches" {
  latin_1: [u8; 4] = ['c', 'a', 'f', 0xE9]
  list = WantedList.new([:optional(" Name"), :required("id"), :optional(latin_1)])
  expect list.place_of("NAME\t") == 0 and list.place_of("id") == 1 and list.place_of(latin_1) == 2
  expect list.place_of(each("", "ids", "café")) is none
}

test "a list needs a required name" {
  expect WantedList.new([]) fails :no_required_name
  expect WantedList.new([:optional("id"), :optional("name")]) fails :no_required_name
}

test "a list can't have an empty name, or two that match" {
  expect WantedList.new([
    :required("id"),
    :optional(each("", " \t", "\u{FEFF}")),
  ]) fails :empty_name(1)
  expect WantedList.new([:required("id"), :required("a"), :optional(" ID")]) fails :same_name(0, 2)
}

test "names that share a slot keep their own places" {
  list = WantedList.new([:required("item 1 price"), :required("item 2 price")])
  expect slot("item 1 price", 1000) == slot("item 2 price", 1000)
  expect list.place_of_listed("item 1 price") == 0 and list.place_of_listed("item 2 price") == 1
  expect list.place_of_listed("item 3 price") is none
}
