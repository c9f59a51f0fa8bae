import random

test "a caller that leaves records unread between pushes loses none" (seed: u64) {
  var rng = random.new(seed)
  input = ("a,\"b,\"\"\r\nc\"\r\n".repeat(200) + "\"d\"e,f\n").repeat(5)
  steps =
    List.filled_by(20, _ => Step { chunk_size: rng.below(1500), most_records: rng.below(120) })
  records = read_in_steps(input, steps, Options {})
  expect records == read_in_steps(input, [], Options {})
  expect records.size == 1005
  expect records.count(record => record.outcome == :fields(["a".bytes, "b,\"\r\nc".bytes])) == 1000
}

test "a caller that reads by name gets each row's values" {
  steps = [Step { chunk_size: 9, most_records: 1 }]
  records = read_by_name("title\nb,a\n1,2\n", [:required("a"), :optional("c")], steps, Options {})
  expect records.map(record => record.outcome) == [
    :rejected,
    :header(["b".bytes, "a".bytes]),
    :row(["1".bytes, "2".bytes], [some("2".bytes), none]),
  ]
}
