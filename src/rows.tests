import random

test "a row keeps the position that it was first given" (added: List<u64>) {
  var rows = Rows.new(64, 2 * added.size)
  for row in added + added { expect rows.masks[rows.add(row)] == row }
  expect rows.masks == Set.of(added).keys()
}

// The rows vary in only a few conditions, so that a pattern with few free ones covers several.
test "finds the covered rows, by looking them up or by comparing" (seed: u64) {
  var rng = random.new(seed)
  count = each(1, 8, 12, 64)
  varying = all_conditions(count) & 0xc000_0000_0000_0c3f
  rows = Rows.of(count, List.filled_by(rng.below(400), _ => rng.next() & varying))
  for _ in 0..20 {
    free = rng.next() & rng.next() & varying
    pattern = Pattern.of(rng.next() & varying, all_conditions(count) ^ free)
    expect rows.covered(pattern).sorted().map(position => rows.masks[position])
      == rows.masks.filter(row => pattern.covers(row))
  }
}
