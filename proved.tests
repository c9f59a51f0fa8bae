import random

test "a caller that leaves records unread between pushes loses none" (seed: u64) {
  var rng = random.new(seed)
  input = ("a,\"b,\"\"\r\nc\"\r\n".repeat(200) + "\"d\"e,f\n").repeat(5)
  steps =
    List.filled_by(20, _ => Step { chunk_size: rng.below(1500), most_records: rng.below(120) })
  records = read_in_steps(input, steps, Options {})
  expect records == read_in_steps(input, [], Options {})
  expect records.size == 1005
  expect records.count(record => record.outcome == :fields(["a".bytes, "b,\"\r\nc".bytes])) == 1000
}
