import random

test "the merge sort agrees with std's" (seed: u64) {
  var rng = random.new(seed)
  keys = List.filled_by(rng.below(70), _ => {
    List.filled_by(rng.below(4), _ => "1ab"[rng.below(3)]) + [key_end]
  })

  expect sorted(keys.join([])) == keys.sorted().join([])
}
