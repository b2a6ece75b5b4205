// The vector loops, which compare one pattern with many condition masks at a time.
import ./pattern { Pattern }

// Returns each condition that is the only difference between the pattern and one of the others.
pub simd fn sole_differences(pattern: Pattern, others: [u64]) -> u64 {
  var found: u64 = 0
  for other in others {
    differences = (other & pattern.fixed) ^ pattern.present

    // Clearing the lowest bit leaves nothing if there was at most one.
    found |= if (differences & (differences -% 1)) == 0 { differences } else { 0 }
  }

  found
}

test "finds a sole difference in any condition and any lane" {
  size = each(1, 3, 4, 9, 37)
  for bit in 0..64 {
    var others = List.filled(size, u64(0b11))
    others[bit % size] = u64(1) << bit
    expect sole_differences(Pattern.of(0, u64.max_value()), others) == u64(1) << bit
  }
}

test "only the fixed conditions can differ" {
  expect sole_differences(Pattern.of(0b001, 0b011), [0b111, 0b101, 0b110]) == 0b010
}
