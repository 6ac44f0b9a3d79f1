import random

test "the order is a plain sort's, however the keys are bunched" (seed: u64) {
  var rng = random.new(seed), sorter = Sorter.new<u64>()
  for _ in 0..3 {
    shifts = [rng.below(34), 33]
    var items = List.filled_by(rng.below(200), _ => u64(rng.below(1 << 31)) << shifts[rng.below(2)])
    expected = items.sorted()
    sorter.sort(edit items, item => item, (a, b) => a < b)
    expect items == expected
  }
}
