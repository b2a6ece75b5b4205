import random
import ./plain

fn spelled(count: Size, patterns: [Pattern]) -> List<Text> {
  patterns.map(pattern => plain.spell(count, pattern.fixed, pattern.present)).sorted()
}

fn check_observed(count: ConditionCount, successes: [u64]) {
  expect spelled(count, observed_only(count, successes))
    == plain.merge_all(successes.map(row => plain.spell_row(count, row)))
}

test "a textbook example" {
  expect spelled(4, observed_only(4, [4, 8, 9, 10, 11, 12, 14, 15]))
    == ["--01", "-1-1", "0--1", "001-"]
}

test "equals the plain version on every table of up to three conditions" {
  for count in 1..=3 {
    rows = List.filled_by(1 << count, row => u64(row))
    for chosen in 0..1 << rows.size {
      check_observed(count, rows.filter(row => ((chosen >> Int(row)) & 1) == 1))
    }
  }
}

// Random rows of many conditions would never merge, so these vary in only six, anywhere in the
// mask.
test "equals the plain version on rows that are alike" (count: ConditionCount, seed: u64) {
  var rng = random.new(seed), rows = Set<u64>()
  base = rng.next() & all_conditions(count)
  varying = List.filled_by(6, _ => u64(1) << rng.below(count))
  for _ in 0..rng.below(60) {
    var row = base
    for condition in varying {
      if rng.chance(0.5) { row ^= condition }
    }

    rows.add(row)
  }

  check_observed(count, rows.keys())
}

test "merges across the last of 64 conditions" {
  top = u64(1) << 63
  check_observed(64, [0, 1, top, top | 1, top | 3])
}

test "equals the plain version when the comparisons are shared between threads" {
  var rng = random.new(1)
  rows = rng.sample(List.filled_by(1 << 12, row => u64(row)), min_peers_for_threads + 3)
  check_observed(12, rows)
}
