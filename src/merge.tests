import random
import ./plain
import ./plain_masks

fn check_against_masks(merged: Merged, expected: [Pattern], successes: [u64]) {
  shortest = plain_masks.shortest(expected, successes)
  expect merged.count == expected.size and merged.listed == expected and merged.shortest == shortest
}

fn spelled(count: Size, merged: Merged) -> List<Text> {
  patterns = merged.listed else panic("the test asked for a list")
  expect merged.count == patterns.size
  patterns.map(pattern => plain.spell(count, pattern.fixed, pattern.present)).sorted()
}

fn check_observed(count: ConditionCount, successes: [u64]) {
  expect spelled(count, observed_only(count, successes, list_all: true))
    == plain.merge_all(successes.map(row => plain.spell_row(count, row)))
}

test "a textbook example" {
  expect spelled(4, observed_only(4, [4, 8, 9, 10, 11, 12, 14, 15], list_all: true))
    == ["--01", "-1-1", "0--1", "001-"]
}

test "equals the plain version on every table of up to three conditions" {
  for count in 1..=3 {
    rows = List.filled_by(1 << count, row => u64(row))
    for chosen in 0..1 << rows.size {
      check_observed(count, rows.filter(row => ((chosen >> Int(row)) & 1) == 1))
    }
  }
}

// Random rows of many conditions would never merge, so these vary in only six, anywhere in the
// mask.
test "equals the plain version on rows that are alike" (count: ConditionCount, seed: u64) {
  var rng = random.new(seed), rows = Set<u64>()
  base = rng.next() & all_conditions(count)
  varying = List.filled_by(6, _ => u64(1) << rng.below(count))
  for _ in 0..rng.below(60) {
    var row = base
    for condition in varying {
      if rng.chance(0.5) { row ^= condition }
    }

    rows.add(row)
  }

  check_observed(count, rows.keys())
}

test "merges across the last of 64 conditions" {
  top = u64(1) << 63
  check_observed(64, [0, 1, top, top | 1, top | 3])
}

test "equals the plain version on some hundreds of rows" {
  var rng = random.new(1)
  check_observed(12, rng.sample(List.filled_by(1 << 12, row => u64(row)), 515))
}

test "equals the mask-by-mask version when the merging is shared between threads" {
  var rng = random.new(1)
  rows = rng.sample(List.filled_by(1 << 13, row => u64(row)), min_peers_for_threads + 3)
  merged = observed_only(13, rows, list_all: true)
  expect merged.listed == plain_masks.observed_only(13, rows) and merged.listed == merged.shortest
}

// Nearly all of the rows agree on one half of the conditions, and then on half of the rest.
test "finds every partner when the rows have to be divided again" {
  turn = each(0, 7, 32, 50)
  var rng = random.new(1), found = Set<u64>()
  for _ in 0..3 * min_rows_to_divide {
    rare = if rng.chance(0.2) { u64(1) << (12 + rng.below(52)) } else { 0 }
    found.add(((rng.next() >> 52) | rare).rotate_left(turn))
  }

  rows = found.keys()
  expect with_partners(rows).map(peer => peer.partners)
    == rows.map(row => each_condition(u64.max_value()).filter(bit => found.has(row ^ bit)).sum())
}

fn plain_with_unobserved(count: ConditionCount, successes: [u64], failures: [u64]) -> List<Text> {
  plain.merge_with_unobserved(
    count,
    successes.map(row => plain.spell_row(count, row)),
    failures.map(row => plain.spell_row(count, row)),
  )
}

fn check_with_unobserved(count: ConditionCount, successes: [u64], failures: [u64]) {
  expect spelled(count, with_unobserved(count, successes, failures, list_all: true))
    == plain_with_unobserved(count, successes, failures)
}

// Each digit of `code`, in base 3, makes a row a success, a failure or unobserved.
test "with unobserved rows, equals the plain version on every table of up to three conditions" {
  for count in 1..=3 {
    rows = List.filled_by(1 << count, row => u64(row))
    for code in 0..3.pow(rows.size) {
      check_with_unobserved(
        count,
        rows.filter(row => code / 3.pow(Int(row)) % 3 == 0),
        rows.filter(row => code / 3.pow(Int(row)) % 3 == 1),
      )
    }
  }
}

test "with unobserved rows, equals the plain version on random tables" (seed: u64) {
  var rng = random.new(seed)
  count = 4 + rng.below(3)
  rows = rng.sample(List.filled_by(1 << count, row => u64(row)), rng.below(1 << count))
  split = rng.below(rows.size + 1)
  check_with_unobserved(count, rows[..split], rows[split..])
}

// A condition that's the same in every town is always merged away, so the plain version needn't
// list the 2^64 rows to say what's right.
test "with unobserved rows, the last of 64 conditions merge as the first do" (seed: u64) {
  var rng = random.new(seed)
  rows = rng.sample(List.filled_by(32, row => u64(row)), 16)
  shared = rng.next() >> 5
  wide = rows.map(row => (row << 59) | shared)
  expect spelled(64, with_unobserved(64, wide[..8], wide[8..], list_all: true))
    == plain_with_unobserved(5, rows[..8], rows[8..]).map(word => "-".repeat(59) + word)
}

// Nine conditions vary, anywhere in the mask, so that there can be many rows but few patterns.
test "with unobserved rows, equals the mask-by-mask version on larger tables" (
  count: ConditionCount,
  seed: u64,
) {
  var rng = random.new(seed), varying: u64 = 0
  for _ in 0..9 { varying |= u64(1) << rng.below(count) }
  base = rng.next() & all_conditions(count)
  rows = Set.of(List.filled_by(rng.below(160), _ => base ^ (rng.next() & varying))).keys()
  split = rng.below(rows.size + 1)
  (successes, failures) = (rows[..split], rows[split..])
  check_against_masks(
    with_unobserved(count, successes, failures, list_all: true),
    plain_masks.with_unobserved(count, successes, failures),
    successes,
  )
}
